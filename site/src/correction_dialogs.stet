// The forms that make and remove corrections. Each says what it will do to the peaks.
import unicode
import widgets/dialog
import ./corrections { Change, Corrected, Correction }
import ./desk
import ./library
import ./problem { Problem }
import ./recording { Direction }
import ./typed_corrections { Way }
import ./units { clock }
import ./wording

// What has come of reading a form, or of trying its change.
type Attempt<T> = good(T) | refused(why: Text)

fn attempt<T>(work: fn() -> T fails Problem) -> Attempt<T> {
  Attempt.good(work()) catch problem { :refused(problem.message) }
}

fn forecast(proposed: [Correction]) -> Attempt<Text> {
  attempt(() => wording.effect(desk.effect_of(proposed)))
}

pub view ShiftDialog(on.close) {
  var amount = ""
  var way = Way.later
  var direction: Direction? = none
  var from = ""

  live draft =
    attempt(() => typed_corrections.shift(@amount, @way, @direction, @from, library.open_recording))

  <CorrectionForm title="Shift trains" confirm="Shift them" draft={@draft} on.close={on.close()}>
    <div class="fields">
      <label>"Seconds" <input autofocus inputmode="numeric" value={edit @amount}/></label>
      <label>
        "Earlier or later"
        <select value={edit @way}>
          <option value="later">"Later"</option><option value="earlier">"Earlier"</option>
        </select>
      </label>
      <DirectionField label="Which trains" neither="All" direction={edit @direction}/>
      <label>"Listed at or after" <input placeholder="Any time" value={edit @from}/></label>
    </div>
    if @draft is :good(:shift(shift)) {
      moved = corrections.count_moved(shift, library.open_recording.trains, desk.all_corrections)
      <p class="muted">"This moves {moved.with_noun("train", "trains")}."</p>
    }
  </CorrectionForm>
}

pub view RealTimeDialog(chosen: Corrected, suggested: Str = "", on.close) {
  var time: Text = suggested

  live draft = attempt(() => typed_corrections.real_time(chosen.id, @time, library.open_recording))

  <CorrectionForm
    title="Give {chosen.train.name} its real time"
    confirm="Set the time"
    draft={@draft}
    on.close={on.close()}
  >
    <p class="muted">
      "It's now timed at {clock(chosen.train.at)}. A real time replaces any earlier one, and no shift moves it."
    </p>
    <label>"Real time" <input autofocus value={edit @time}/></label>
  </CorrectionForm>
}

pub view AdditionDialog(on.close) {
  var name = ""
  var time = ""
  var direction: Direction? = none

  live draft = attempt(() => {
    typed_corrections.addition(
      @name, @time, @direction, library.open_recording, desk.all_corrections,
    )
  })

  <CorrectionForm title="Add a train" confirm="Add it" draft={@draft} on.close={on.close()}>
    <label>"Name" <input autofocus value={edit @name}/></label>
    <div class="fields">
      <label>"Real time" <input value={edit @time}/></label>
      <DirectionField label="Its direction" neither="Not known" direction={edit @direction}/>
    </div>
  </CorrectionForm>
}

pub view CancellationDialog(chosen: Corrected, on.close) {
  <CorrectionForm
    title="Cancel {chosen.train.name}"
    confirm="Cancel the train"
    draft={:good(:cancel(chosen.id))}
    on.close={on.close()}
  >
    <p class="muted">
      "It's timed at {clock(chosen.train.at)}. A train that didn't run can't be matched, and overlaps nothing."
    </p>
  </CorrectionForm>
}

view DirectionField(label: Str, neither: Str, edit direction: Direction?) {
  <label>
    {label}
    <select value={edit @direction}>
      <option value="">{neither}</option>
      for choice in Direction.all { <option value={choice.name}>{choice.label}</option> }
    </select>
  </label>
}

view CorrectionForm(title: Str, confirm: Str, draft: Attempt<Change>, on.close, children: view()) {
  var reason = ""
  var was_submitted = false

  // The reason makes no difference to the peaks, so they aren't gone through again as it's typed.
  live outlook: Attempt<Text> = match draft {
    :good(change) => forecast(proposal(change, "To be given"))
    :refused(why) => :refused(why)
  }

  live lacks_reason = unicode.trim(@reason).is_empty()

  fn proposal(change: Change, given: Str) -> List<Correction> {
    corrections.including(desk.all_corrections, Correction { change, reason: given })
  }

  fn submit() {
    @was_submitted = true
    :good(change) = draft else return
    if @lacks_reason { return }

    // The outlook already says why it's refused.
    desk.correct(proposal(change, unicode.trim(@reason))) catch _ { return }
    on.close()
  }

  <dialog.Dialog aria-label={title} on.close={on.close()}>
    <form on.submit={submit()}>
      <h2>{title}</h2>
      children()
      <label>"Reason" <input value={edit @reason}/></label>
      if @was_submitted and @lacks_reason {
        <p class="danger" role="alert">"A correction needs a written reason."</p>
      }
      <Outlook outlook={@outlook} is_urgent={@was_submitted}/>
      <footer>
        <button type="button" on.click={on.close()}>"Go back"</button>
        <button class="primary">{confirm}</button>
      </footer>
    </form>
  </dialog.Dialog>
}

pub view RemovalDialog(position: Size, on.close) {
  live remaining = corrections.without(desk.all_corrections, position)
  live outlook = forecast(@remaining)

  fn submit() {
    // The outlook already says why it's refused.
    desk.correct(copy @remaining) catch _ { return }
    on.close()
  }

  <dialog.Dialog aria-label="Remove this correction?" on.close={on.close()}>
    <form on.submit={submit()}>
      <h2>"Remove this correction?"</h2>
      <p>"{desk.correction_rows[position].change}."</p>
      if @remaining.size + 1 < desk.all_corrections.size {
        <p>"The train's other corrections will be removed with it."</p>
      }
      <Outlook outlook={@outlook} is_urgent={true}/>
      <footer>
        <button type="button" on.click={on.close()}>"Go back"</button>
        <button class="primary" disabled={@outlook is :refused(_)}>"Remove it"</button>
      </footer>
    </form>
  </dialog.Dialog>
}

view Outlook(outlook: Attempt<Text>, is_urgent: Bool) {
  <p class="outlook" class.danger={is_urgent and outlook is :refused(_)} role="status">
    match outlook {
      :good(text) | :refused(text) => "{text}"
    }
  </p>
}
