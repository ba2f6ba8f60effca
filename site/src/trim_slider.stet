// The two handles that trim a peak.
//
// The browser's sliders jump to wherever they're pressed, even by a finger that goes on to scroll.
// So they only draw the handles and take their keys, and a grip over each takes the pointer.
import widgets/range_slider { Range }
import ./review { Trim }

type Handle = start | end

// `from` is where the pointer was pressed, in pixels across the window.
data Hold { handle: Handle, pointer: Int, from: F64 }

// A handle stops at the other one, and at the peak's end.
fn moved(trim: Trim, handle: Handle, readings: Int, last: Size) -> Trim {
  match handle {
    :start => Trim { ..trim, first: (trim.first + readings).clamp(0, trim.last) }
    :end => Trim { ..trim, last: (trim.last + readings).clamp(trim.first, last) }
  }
}

// `last` is the position of the peak's last reading. `dragged` is none unless a drag is under way.
pub view TrimSlider(saved: Trim, edit dragged: Trim?, last: Size, on.trim: Trim) {
  var hold: Hold? = none
  var range = Range { low: 0, high: 0 }
  live shown = @dragged else saved

  task follow_trim {
    restart on @shown

    @range = Range { low: @shown.first, high: @shown.last }
  }

  // A key or another tab may change the trim in the middle of a drag.
  task yield_to_other_changes {
    restart on saved

    drop()
  }

  fn grab(handle: Handle, event: PointerEvent) {
    if event.button != 0 { return }
    @hold = Hold { handle, pointer: event.id, from: event.client_x }
    @dragged = none
  }

  fn follow(event: PointerEvent) {
    held = @hold else return
    if event.id != held.pointer { return }
    readings = (event.client_x - held.from) / event.width * F64(last)
    @dragged = moved(saved, held.handle, readings.round().to_int_clamped(-last, last), last)
  }

  fn let_go(event: PointerEvent) {
    held = copy @hold else return
    if event.id != held.pointer { return }
    if @dragged is some(trim) { on.trim(trim) }
    drop()
    Window.focus_match(".trim-slider input", Int(held.handle))
  }

  fn drop() { (@hold, @dragged) = (none, none) }

  <div
    class="line"
    on.pointermove={follow(event)}
    on.pointerup={let_go(event)}
    on.pointercancel={drop()}
    on.lostpointercapture={drop()}
  >
    <range_slider.Slider
      class="trim-slider"
      aria-label="Trim"
      low_label="Trim the start"
      high_label="Trim the end"
      max={last}
      value={edit @range}
      on.change={on.trim(Trim { first: @range.low, last: @range.high })}
    />
    for handle in Handle.all {
      position = if handle == :start { @shown.first } else { @shown.last }

      // With both handlers, a grip goes on hearing the pointer outside its edges.
      <div
        class="grip grip-{handle.name}"
        style.left="{100.0 * F64(position) / F64(last)}%"
        on.pointerdown={grab(handle, event)}
        on.pointermove={}
      ></div>
    }
  </div>
}
