// The chart of a peak's level and wind, and the slider that trims it.
import ./desk
import ./passes { Pass, kept }
import ./plot { Axis }
import ./recording { Peak, Reading, loudest }
import ./review { Trim, untrimmed }
import ./trim_slider { TrimSlider }
import ./units { clock, clock_with_tenths, to_float }

pub view Trace(pass: Pass) {
  live peak = desk.recording.peaks[pass.peak]
  live saved_trim = desk.current.decisions[pass.peak].trim
  live readings = plot.trace_of(@peak)
  live times = plot.time_axis(@readings[0].at, @readings[@readings.size - 1].at)

  // The chart follows a handle as it's dragged, but the review changes only when it's let go.
  var dragged: Trim? = none
  live trim = @dragged else @saved_trim

  <figure class="trace">
    <LevelLane pass={pass} readings={@readings} inside={kept(@peak, @trim)} times={@times}/>
    if @readings.any(reading => reading.wind is not none) {
      <WindLane readings={@readings} inside={kept(@peak, @trim)} times={@times}/>
    }
    <div class="times" aria-hidden="true">
      for tick in @times.time_ticks(6) { <span style.left="{@times.x(tick)}%">{clock(tick)}</span> }
    </div>
    <div
      class="trim"
      style.margin-left="{@times.x(@peak.start())}%"
      style.margin-right="{100.0 - @times.x(@peak.end())}%"
    >
      if @peak.readings.size > 1 {
        <TrimSlider
          saved={@saved_trim}
          dragged={edit @dragged}
          last={@peak.readings.size - 1}
          on.trim={desk.trim(pass.peak, value)}
        />
      }
    </div>
    <Caption peak={@peak} trim={@trim} on.restore={desk.trim(pass.peak, untrimmed(@peak))}/>
  </figure>
}

view Caption(peak: Peak, trim: Trim, on.restore) {
  <figcaption>
    if trim == untrimmed(peak) {
      "Drag the handles to trim off another sound."
    } else {
      "Keeping {clock_with_tenths(peak.readings[trim.first].at)} to {clock_with_tenths(peak.readings[trim.last].at)}. "
      <button class="link" on.click={on.restore()}>"Remove the trim"</button>
    }
  </figcaption>
}

view LevelLane(pass: Pass, readings: [Reading], inside: [Reading], times: Axis) {
  live levels = desk.level_axis
  live whole = plot.points(readings, times, reading => @levels.y(reading.level))
  live part = plot.points(inside, times, reading => @levels.y(reading.level))
  live top = loudest(inside)

  <div class="lane levels" role="img" aria-label="Sound level, loudest at {@top.level} dB">
    for level in @levels.multiples(10) {
      <div class="gridline" style.top="{@levels.down(F64(level))}%"><span>"{level}"</span></div>
    }
    <svg viewBox="0 0 100 100" preserveAspectRatio="none">
      <path class="whole" d={plot.line(@whole)}/>
      <path class="kept-area" d={plot.area(@part)}/>
      <path class="kept" d={plot.line(@part)}/>
    </svg>
    <Threshold kind="background" y={@levels.y(pass.background)}>"Background"</Threshold>
    <Threshold kind="margin" y={@levels.y(pass.background + desk.rule.least_margin)}>
      "+{desk.rule.least_margin} dB"
    </Threshold>
    <TrainMarks matched={pass.train} times={times}/>
    <div class="top" style.left="{times.x(@top.at)}%" style.top="{@levels.y(@top.level)}%">
      <span>"{@top.level} dB"</span>
    </div>
  </div>
}

view TrainMarks(matched: Size?, times: Axis) {
  for i, train in desk.recording.trains key i {
    if not times.covers(train.at) { continue }
    <div
      class="train-mark"
      class.is-matched={matched == i}
      class.is-second={i % 2 == 1}
      style.left="{times.x(train.at)}%"
    >
      <span>{train.name}</span>
    </div>
  }
}

view WindLane(readings: [Reading], inside: [Reading], times: Axis) {
  live limit = to_float(desk.rule.most_wind)
  live strongest = readings.filter_map(reading => reading.wind).max() else 0.0
  live speeds = Axis { low: 0.0, high: 1.15 * max(max(@limit * 1.4, to_float(@strongest)), 1.0) }

  fn line_through(part: [Reading]) -> Text {
    plot.line(
      plot.points(part, times, reading => reading.wind.map(wind => @speeds.down(to_float(wind))))
    )
  }

  <div class="lane wind" role="img" aria-label="Wind speed">
    <span class="lane-name">"Wind"</span>
    <svg viewBox="0 0 100 100" preserveAspectRatio="none">
      <path class="whole" d={line_through(readings)}/>
      <path class="kept" d={line_through(inside)}/>
    </svg>
    <Threshold kind="margin" y={@speeds.down(@limit)}>"{desk.rule.most_wind} m/s"</Threshold>
  </div>
}

view Threshold(kind: Literal, y: F64, children: view()) {
  <div class="threshold {kind}" style.top="{y}%"><span>children()</span></div>
}
