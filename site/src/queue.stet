// The list of peaks, in time order.
import widgets/dialog
import ./badges { FlagBadge }
import ./desk
import ./library
import ./passes { Pass }
import ./units { clock }

table Filter | label: Str  | when_empty: Str {
  everything | "All"       | "No peaks were found."
  waiting    | "To review" | "Every peak has been reviewed."
  flagged    | "Flagged"   | "No peak is flagged."
}

fn Filter.keeps(self, pass: Pass) -> Bool {
  match self {
    :everything => true
    :waiting => pass.verdict == :waiting
    :flagged => not pass.flags().is_empty()
  }
}

action ask_to_reject_strays(count: Int) {
  skip if running

  survey = copy library.open_id
  is_sure = await dialog.confirm(
    "Reject {count} peaks that have no train?",
    detail: "A late train's peak may be among them. The Trains screen shows which trains have no peak.",
    accept: "Reject them",
  )

  if is_sure and library.open_id == survey { desk.reject_strays() }
}

pub view Queue() {
  var filter = Filter.everything
  live shown = desk.all_passes.filter(pass => @filter.keeps(pass))
  live strays = desk.current.decisions.count(decision => decision.is_stray())
  live selected_peak = desk.selected?.peak

  task follow_selection {
    restart on @selected_peak, @filter

    // On a phone, this would scroll the whole page away from the peak.
    if Window.matches_media("(width < 52rem)") { return }
    Window.reveal_row("queue", "{@selected_peak else return}")
  }

  <section class="queue" aria-label="Queue">
    <div class="segmented" role="group" aria-label="Show">
      for choice in Filter.all {
        <button
          class="small"
          aria-label={choice.label}
          aria-pressed={@filter == choice}
          on.click={@filter = choice}
        >
          "{choice.label} " <small>"{desk.all_passes.count(pass => choice.keeps(pass))}"</small>
        </button>
      }
    </div>
    if @shown.is_empty() { <p class="nothing">{@filter.when_empty}</p> }
    <ol id="queue">
      for pass in @shown row_height 54 {
        <li><Row pass={pass} is_selected={pass.peak == @selected_peak}/></li>
      }
    </ol>
    if desk.unflagged_count > 0 { <AcceptUnflagged count={desk.unflagged_count}/> }
    if @strays > 1 {
      <button class="small bulk-action" on.click={ask_to_reject_strays(@strays)}>
        "Reject the {@strays} with no train…"
      </button>
    }
  </section>
}

// The question is drawn here, and not by `dialog.confirm`, so that its numbers follow what another
// tab does while it's open.
view AcceptUnflagged(count: Size) {
  var is_asking = false
  live left = desk.all_passes.count(pass => pass.verdict == :waiting) - count

  <button class="small bulk-action" on.click={@is_asking = true}>
    "Accept the {count} unflagged…"
  </button>
  if @is_asking {
    <dialog.AlertDialog aria-label="Accept the unflagged peaks?" on.close={@is_asking = false}>
      <form on.submit={if desk.accept_unflagged(count) { @is_asking = false }}>
        <h2>"Accept the unflagged peaks?"</h2>
        <p role="status">
          "{count.with_noun("peak", "peaks")} will be accepted, and {@left} will be left to review."
        </p>
        if @left > 0 {
          <p class="muted">
            "A peak is left for you if it has a flag or no train, or if another with its train is accepted, is still to review, or was rejected as “Wind gust”, “Overlapping trains” or “Other”."
          </p>
        }
        <footer>
          <button type="button" on.click={@is_asking = false}>"Go back"</button>
          <button class="primary">"Accept {count.with_noun("peak", "peaks")}"</button>
        </footer>
      </form>
    </dialog.AlertDialog>
  }
}

view Row(pass: Pass, is_selected: Bool) {
  live standing = desk.result.standing(pass)

  <button
    class="plain peak-row"
    data-standing={@standing}
    aria-current={is_selected}
    on.click={
      desk.select(pass.peak)

      // On a phone, the peak is far above the queue.
      Window.scroll_into_view("peak")
    }
  >
    <span class="name" class.muted={pass.train is none}>{desk.train_name(pass.train)}</span>
    <span class="level">"{pass.level}"</span>
    <span class="detail">
      <time>{clock(pass.at)}</time>
      if pass.verdict is :rejected(rejection) {
        <span class="verdict">{rejection.reason.label}</span>
      } else if @standing != :waiting {
        <span class="verdict">{@standing.label}</span>
      }
    </span>
    <span class="flags">
      for flag in pass.flags() { <FlagBadge flag={flag}/> }
    </span>
  </button>
}
