// The whole recording at a glance.
import ./desk
import ./library
import ./outcome { Standing }
import ./passes { Pass }
import ./plot { Point }
import ./units { clock, hours_and_minutes, minute }

pub view DayStrip() {
  live times = plot.time_axis(desk.recording.start, desk.recording.end)
  live ticks = @times.time_ticks(7)
  live is_by_minute = @ticks.all(tick => tick % minute == 0)
  live trains = desk.recording.trains.filter(train => @times.covers(train.at))

  fn point_of(pass: Pass) -> Point {
    Point { x: @times.x(pass.at), y: desk.level_axis.y(pass.level) }
  }

  fn select_near(percent: F64) {
    nearest = desk.all_passes.min_by(pass => (@times.x(pass.at) - percent).abs()) else return
    desk.select(nearest.peak)
  }

  <section class="day" aria-label="The whole recording">
    <div
      class="strip"
      role="slider"
      tabindex="0"
      aria-label="Selected peak"
      aria-valuemin="1"
      aria-valuemax={desk.all_passes.size}
      aria-valuenow={(desk.selected?.peak else 0) + 1}
      on.click={select_near(100.0 * event.x / event.width)}
      on.keydown.left={desk.move_by(-1)}
      on.keydown.right={desk.move_by(1)}
    >
      if desk.selected is some(pass) {
        <div class="cursor" style.left="{@times.x(pass.at)}%"></div>
      }
      <svg
        viewBox="0 0 100 100"
        preserveAspectRatio="none"
        role="img"
        aria-label="Every peak's level, by time"
      >
        <path
          class="outline"
          d={plot.area(plot.outline_of(library.open_recording, desk.level_axis))}
        />
        for standing in Standing.all {
          points = desk.all_passes
            .filter(pass => desk.result.standing(pass) == standing)
            .map(pass => point_of(pass))
          <g data-standing={standing} class.is-dense={desk.all_passes.size > 150}>
            <path class="stems" d={plot.stems(points)}/>
            <path class="rings" d={plot.dots(points)}/>
            <path class="centers" d={plot.dots(points)}/>
          </g>
        }
        <path
          class="trains"
          d={plot.dots(@trains.map(train => Point { x: @times.x(train.at), y: 100.0 }))}
        />
      </svg>
    </div>
    <div class="lanes" aria-hidden="true"><span>"Peaks"</span><span>"Trains"</span></div>
    <div class="hours" aria-hidden="true">
      for tick in @ticks {
        <span style.left="{@times.x(tick)}%">
          if @is_by_minute { "{hours_and_minutes(tick)}" } else { "{clock(tick)}" }
        </span>
      }
    </div>
  </section>
}
