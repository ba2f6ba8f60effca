// The buttons that accept or reject the selected peak.
import icons { Icon }
import widgets/dialog
import ./desk
import ./keys
import ./passes { Pass }
import ./review { Reason }
import ./units { clock }

// A verdict moves on to the next peak, which the second half of a double click would decide unseen.
fn is_first_click(event: PointerEvent) -> Bool { event.click_count <= 1 }

pub view DecisionBar(pass: Pass) {
  <footer class="decision">
    <div class="reasons" role="group" aria-label="Reject as">
      <span class="caption">"Reject as"</span>
      for reason in Reason.all {
        <button
          class="small"
          aria-label={reason.label}
          aria-pressed={pass.verdict is :rejected(rejection) and rejection.reason == reason}
          on.click={if is_first_click(event) { desk.reject_as(pass.peak, reason) }}
        >
          {reason.short} <kbd>{keys.key_for(reason)}</kbd>
        </button>
      }
    </div>
    <div class="verdicts">
      <AcceptButton pass={pass}/>
      <button disabled={pass.verdict == :waiting} on.click={desk.reopen(pass.peak)}>
        "Reopen"
      </button>
      <button
        class="icon"
        aria-label="Previous peak"
        data-tip="Previous peak"
        data-tip-keys="K"
        disabled={pass.peak == 0}
        on.click={desk.move_by(-1)}
      >
        <Icon name={icons.chevron_up}/>
      </button>
      <button
        class="icon"
        aria-label="Next peak"
        data-tip="Next peak"
        data-tip-keys="J"
        disabled={pass.peak + 1 == desk.all_passes.size}
        on.click={desk.move_by(1)}
      >
        <Icon name={icons.chevron_down}/>
      </button>
    </div>
  </footer>
}

view AcceptButton(pass: Pass) {
  if desk.current.rival_of(pass.peak) is none {
    <button
      class="accept"
      class.primary={pass.meets_rule}
      disabled={not desk.can_accept(pass.peak)}
      on.click={if is_first_click(event) { desk.accept(pass.peak) }}
    >
      <Icon name={icons.check}/>
      if pass.verdict == :accepted {
        "Accepted"
      } else if pass.meets_rule {
        "Accept"
      } else {
        "Accept, though it won't count"
      }
      if desk.can_accept(pass.peak) { <kbd aria-hidden="true">"A"</kbd> }
    </button>
  } else {
    <button class="accept" on.click={if is_first_click(event) { desk.accept_instead(pass.peak) }}>
      <Icon name={icons.replace}/>"Accept this one instead"
    </button>
  }
}

pub view OtherReasonDialog() {
  if desk.awaiting_note is some(peak) and desk.all_passes.get(peak) is some(pass) {
    <NoteForm key={peak} pass={pass}/>
  }
}

view NoteForm(pass: Pass) {
  var note: Text = if pass.verdict is :rejected(rejection) { rejection.note } else { "" }

  fn submit() {
    if @note.is_blank() { return }
    desk.reject_with_note(pass.peak, @note.trim())
  }

  <dialog.Dialog aria-label="Reject the peak" on.close={desk.cancel_note()}>
    <form on.submit={submit()}>
      <h2>"Reject the peak at {clock(pass.at)}"</h2>
      <label>
        "Reason"
        <input autofocus maxlength="200" placeholder="A helicopter overhead" value={edit @note}/>
      </label>
      <footer>
        <button type="button" on.click={desk.cancel_note()}>"Cancel"</button>
        <button class="primary" disabled={@note.is_blank()}>"Reject"</button>
      </footer>
    </form>
  </dialog.Dialog>
}
