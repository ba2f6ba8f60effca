// The review of the open survey, and the peak that's being looked at. Every change to the review is
// made here, saved at once, and can be undone.
import extra/undo { History }
import ./corrections { Correction, Roster }
import ./evidence
import ./library
import ./outcome { conclude }
import ./passes { assess_all }
import ./plot
import ./review { Effect, Reason, Rejection, Review, Trim }
import ./rule { Rule }
import ./unflagged
import ./wording

pub live current = library.survey.review
pub live all_corrections = @current.corrections
pub live correction_rows = evidence.correction_rows(library.open_recording.trains, @all_corrections)

pub live roster = Roster(library.open_recording, @all_corrections) catch _ {
  panic("a review isn't opened unless its corrections are allowed")
}

// Every screen goes by the corrected trains.
pub live recording = Frozen.of(@roster.applied_to(library.open_recording))
pub live rule = @current.rule
pub live all_passes = assess_all(@recording, @current)
pub live result = conclude(@all_passes, @rule)
pub live unflagged_count = unflagged.count(@all_passes)
pub live level_axis = plot.level_axis(library.open_recording)

pub table Screen | label: Str {
  review         | "Review"
  trains         | "Trains"
  evidence       | "Evidence"
}

pub var screen = Screen.review
var chosen: Size = 0

pub live selected = @all_passes.get(@chosen)

// What the last change did to the evidence.
pub var news = ""

// The peak that's being rejected, once the engineer has written down why.
pub var awaiting_note: Size? = none

// Undoing a change goes back to the peak that was selected when it was made.
data Step { review: Review, peak: Size }

var history = History<Step>.new(max_steps: 200)

// The review as this tab's last change left it.
var last_saved: Review? = none

pub live can_undo = @history.can_undo()
pub live can_redo = @history.can_redo()

pub fn train_name(train: Size?) -> Text { wording.train_name(@recording.trains, train) }

pub fn select(peak: Size) { @chosen = peak }

pub fn show(other: Screen) { @screen = other }

pub fn show_peak(peak: Size) { (@screen, @chosen) = (:review, peak) }

pub fn move_by(peaks: Int) {
  if 0 <= @chosen + peaks < @all_passes.size { @chosen += peaks }
}

// Picks up where the survey that has just been opened was left.
pub fn start_over() {
  forget_history()
  cancel_note()
  @screen = :review
  @chosen = first_waiting() else 0
}

fn first_waiting() -> Size? { @all_passes.find_where(pass => pass.verdict == :waiting) }

// To undo after another tab has changed this review would erase its work.
pub fn notice_outside_change() {
  if @last_saved != @current { forget_history() }
}

fn forget_history() {
  @history.clear()
  @news = ""
}

fn change<E>(make_change: fn(edit Review) fails E) fails E {
  var changed = copy @current
  make_change(edit changed)
  if changed == @current { return }
  @history.record(Step { review: @current, peak: @chosen })
  save(changed)
}

fn save(review: Review) {
  proved require review.fits_loaded(library.open_recording)

  before = copy @result
  rule_before = copy @rule
  trains_before = copy @recording.trains
  library.save_review(review)
  @last_saved = review
  @news = wording.changes(before, rule_before, trains_before, @result, @recording.trains)
}

pub fn undo() {
  var step = Step { review: @current, peak: @chosen }
  if @history.undo(edit step) { restore(step) }
}

pub fn redo() {
  var step = Step { review: @current, peak: @chosen }
  if @history.redo(edit step) { restore(step) }
}

fn restore(step: Step) {
  // The history is cleared when another survey is opened, which no proof follows.
  if not step.review.fits_loaded(library.open_recording) {
    panic("this step is from another survey")
  }

  @chosen = step.peak
  save(step.review)
}

// A first verdict moves on to the next peak that's waiting. A change of mind stays, to show what
// came of it.
fn decide<E>(peak: Size, give_verdict: fn(edit Review) fails E) fails E {
  was_waiting = @current.decisions[peak].verdict == :waiting
  change(give_verdict)
  if was_waiting and @current.decisions[peak].verdict != :waiting {
    @chosen = @current.next_waiting(peak) else peak
  }
}

pub fn can_accept(peak: Size) -> Bool {
  decision = @current.decisions[peak]
  decision.verdict != :accepted and decision.train is not none and @current.rival_of(peak) is none
}

pub fn accept(peak: Size) { decide(peak, review => review.accept(peak)) }

pub fn accept_instead(peak: Size) { decide(peak, review => review.accept_instead(peak)) }

// Does nothing, and returns false, if another tab has changed the number since it was shown.
pub fn accept_unflagged(confirmed: Size) -> Bool {
  if confirmed != @unflagged_count { return false }
  change(review => unflagged.accept(edit review, @recording))
  @chosen = first_waiting() else @chosen
  true
}

pub fn reject_as(peak: Size, reason: Reason) {
  if reason == :other {
    @awaiting_note = peak
  } else {
    decide(peak, review => review.reject(peak, Rejection { reason }))
  }
}

pub fn reject_with_note(peak: Size, note: Str) {
  decide(peak, review => review.reject(peak, Rejection { reason: :other, note }))
  cancel_note()
}

pub fn cancel_note() { @awaiting_note = none }

pub fn reject_strays() { decide(@chosen, review => review.reject_strays()) }

pub fn reopen(peak: Size) { change(review => review.reopen(peak)) }

pub fn rematch(peak: Size, train: Size?) {
  if train is some(position) and position >= @recording.trains.size {
    panic("there's no such train")
  }

  change(review => review.rematch(peak, train))
}

pub fn trim(peak: Size, kept: Trim) {
  if kept.last >= library.open_recording.peaks[peak].readings.size {
    panic("a trim can only narrow a peak")
  }

  change(review => review.trim(peak, kept))
}

pub fn correct(proposed: [Correction]) {
  change(review => _ = review.correct(library.open_recording, proposed))
}

// What `correct` would do, or why it would refuse.
pub fn effect_of(proposed: [Correction]) -> Effect {
  var trial = copy @current
  trial.correct(library.open_recording, proposed)
}

pub fn set_rule(new_rule: Rule) { change(review => review.rule = new_rule) }
