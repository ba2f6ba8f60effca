// The list of peaks, in time order.
import widgets/dialog
import ./badges { FlagBadge }
import ./desk
import ./library
import ./passes { Pass }
import ./units { clock }

table Filter | label: Str  | when_empty: Str {
  everything | "All"       | "No peaks were found."
  waiting    | "To review" | "Every peak has been reviewed."
  flagged    | "Flagged"   | "No peak is flagged."
}

fn Filter.keeps(self, pass: Pass) -> Bool {
  match self {
    :everything => true
    :waiting => pass.verdict == :waiting
    :flagged => not pass.flags().is_empty()
  }
}

action ask_to_reject_strays(count: Int) {
  skip if running

  survey = copy library.open_id
  is_sure = await dialog.confirm(
    "Reject {count} peaks that have no train?",
    detail: "A late train's peak may be among them. The Trains screen shows which trains have no peak.",
    accept: "Reject them",
  )

  if is_sure and library.open_id == survey { desk.reject_strays() }
}

pub view Queue() {
  var filter = Filter.everything
  live shown = desk.all_passes.filter(pass => @filter.keeps(pass))
  live strays = desk.current.decisions.count(decision => decision.is_stray())
  live selected_peak = desk.selected?.peak

  task follow_selection {
    restart on @selected_peak, @filter

    // On a phone, this would scroll the whole page away from the peak.
    if Window.matches_media("(width < 52rem)") { return }
    Window.reveal_row("queue", "{@selected_peak else return}")
  }

  <section class="queue" aria-label="Queue">
    <div class="segmented" role="group" aria-label="Show">
      for choice in Filter.all {
        <button
          class="small"
          aria-label={choice.label}
          aria-pressed={@filter == choice}
          on.click={@filter = choice}
        >
          "{choice.label} " <small>"{desk.all_passes.count(pass => choice.keeps(pass))}"</small>
        </button>
      }
    </div>
    if @shown.is_empty() { <p class="nothing">{@filter.when_empty}</p> }
    <ol id="queue">
      for pass in @shown row_height 54 {
        <li><Row pass={pass} is_selected={pass.peak == @selected_peak}/></li>
      }
    </ol>
    if @strays > 1 {
      <button class="small sweep" on.click={ask_to_reject_strays(@strays)}>
        "Reject the {@strays} with no train…"
      </button>
    }
  </section>
}

view Row(pass: Pass, is_selected: Bool) {
  live standing = desk.result.standing(pass)

  <button
    class="plain peak-row"
    data-standing={@standing}
    aria-current={is_selected}
    on.click={
      desk.select(pass.peak)

      // On a phone, the peak is far above the queue.
      Window.scroll_into_view("peak")
    }
  >
    <span class="name" class.muted={pass.train is none}>{desk.train_name(pass.train)}</span>
    <span class="level">"{pass.level}"</span>
    <span class="detail">
      <time>{clock(pass.at)}</time>
      if pass.verdict is :rejected(rejection) {
        <span class="verdict">{rejection.reason.label}</span>
      } else if @standing != :waiting {
        <span class="verdict">{@standing.label}</span>
      }
    </span>
    <span class="flags">
      for flag in pass.flags() { <FlagBadge flag={flag}/> }
    </span>
  </button>
}
