// Says how the page is used, and lists its keys.
import widgets/dialog
import widgets/shortcuts
import ./keys

pub view HelpDialog(on.close) {
  <dialog.Dialog aria-label="Help" class="help" on.close={on.close()}>
    // Otherwise the focus would start at "Close", and scroll a phone to the end.
    <h2 tabindex="-1" autofocus>"How a review works"</h2>
    <div class="halves">
      <ol>
        <li>
          <strong>"Load"</strong>
          " a meter's readings and the train times, or try the made-up sample. Each sound that rises above the background becomes a peak in the queue."
        </li>
        <li>
          <strong>"Look at each peak."</strong>
          " A train has a flat top, a truck is a slow hill, and a crow is a row of spikes."
        </li>
        <li>
          <strong>"Trim or rematch it"</strong>
          " if it needs that, and then accept it or reject it with a reason. To trim, drag a handle sideways or use its arrow keys. Pressing the line or scrolling never moves one. Each train supplies at most one pass. If the train times are out, correct them on the Trains screen."
        </li>
        <li>
          <strong>"Accept the unflagged peaks"</strong>
          " in one go, with the button under the queue, once you've looked through them. It asks first, and one Undo takes it back. It leaves you those that have a flag or no train. It also leaves a peak if another with its train is accepted, is still to review, or was rejected as “Wind gust”, “Overlapping trains” or “Other”. It can't tell a truck from a train, so it takes a truck that's a train's only match."
        </li>
        <li>
          <strong>"Read the result."</strong>
          " The first valid passes count, in time order, and later ones wait in reserve. The level is final once no earlier peak is left to review."
        </li>
      </ol>
      <shortcuts.Sheet commands={keys.in_review()}/>
    </div>
    <footer><button class="primary" on.click={on.close()}>"Close"</button></footer>
  </dialog.Dialog>
}
