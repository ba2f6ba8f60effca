// Shows which train a peak is matched to, and offers the others.
import text_search
import widgets/combobox
import ./desk
import ./passes { Pass }
import ./timetable
import ./units { clock }
import ./wording

const buttons_offered = 2
const most_search_results = 30

pub view TrainPicker(pass: Pass) {
  var query = ""
  live trains = desk.recording.trains
  live nearest = timetable.by_nearness(@trains, pass.at)
  live found = first(
    most_search_results,
    @nearest.filter(i => text_search.contains("{@trains[i].name} {clock(@trains[i].at)}", @query)),
  )

  // A far-off train that has been matched gets a button too.
  live offered = {
    var positions = first(buttons_offered, @nearest)
    if pass.train is some(matched) and not positions.has(matched) { positions.push(matched) }
    positions.sorted()
  }

  <div class="picker" role="group" aria-label="Train">
    for i in @offered {
      <button
        class="plain choice"
        aria-label="Match {@trains[i].name}"
        aria-pressed={pass.train == i}
        on.click={desk.rematch(pass.peak, i)}
      >
        <strong>{@trains[i].name}</strong>
        <small>
          if @trains[i].direction is some(direction) { "{direction.label}, " }
          {wording.timing(@trains[i], pass.at)}
        </small>
      </button>
    }
    <button
      class="plain choice"
      aria-label="Match no train"
      aria-pressed={pass.train is none}
      on.click={desk.rematch(pass.peak, none)}
    >
      "None"
    </button>
    <combobox.Combobox
      class="search"
      aria-label="Find another train"
      placeholder="Find another train"
      mode={:auto_highlight}
      text={@query}
      options={@found}
      on.input={@query = value}
      on.pick={
        desk.rematch(pass.peak, value)
        @query = ""
      }
    >
      view row(i) { "{@trains[i].name}, {clock(@trains[i].at)}" }
    </combobox.Combobox>
  </div>
}

fn first(most: Size, positions: [Size]) -> List<Size> { positions[..min(most, positions.size)] }
