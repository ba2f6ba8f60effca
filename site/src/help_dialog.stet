// Says how the page is used, and lists its keys.
import widgets/dialog
import widgets/shortcuts
import ./keys

pub view HelpDialog(on.close) {
  <dialog.Dialog aria-label="Help" class="help" on.close={on.close()}>
    // Otherwise the focus would start at "Close", and scroll a phone to the end.
    <h2 tabindex="-1" autofocus>"How a review works"</h2>
    <div class="halves">
      <ol>
        <li>
          <strong>"Load"</strong>
          " a meter's readings and the train times, or try the made-up sample. Each sound that rises above the background becomes a peak in the queue."
        </li>
        <li>
          <strong>"Look at each peak."</strong>
          " A train has a flat top, a truck is a slow hill, and a crow is a row of spikes."
        </li>
        <li>
          <strong>"Trim or rematch it"</strong>
          " if it needs that, and then accept it or reject it with a reason. To trim, drag a handle sideways or use its arrow keys. Pressing the line doesn't move one, and nor does a touch that scrolls or is interrupted. Each train supplies at most one pass. If the train times are out, correct them on the Trains screen."
        </li>
        <li>
          <strong>"Accept the unflagged peaks"</strong>
          " in one go, with the button under the queue, once you've looked through them. It asks first, and one Undo takes it back. It leaves you those that have a flag or no train. It also leaves a peak if another with its train is accepted, is still to review, or was rejected as “Wind gust”, “Overlapping trains” or “Other”. It can't tell a truck from a train, so it takes a truck that's a train's only match."
        </li>
        <li>
          <strong>"Read the result."</strong>
          " The first valid passes count, in time order, and later ones wait in reserve. The level is final once no earlier peak is left to review."
        </li>
      </ol>
      <shortcuts.Sheet commands={keys.in_review()}/>
    </div>
    <FileRules/>
    <footer><button class="primary" on.click={on.close()}>"Close"</button></footer>
  </dialog.Dialog>
}

view FileRules() {
  <h3>"How your files are read"</h3>
  <ul>
    <li>
      <strong>"Gaps."</strong>
      " A level such as --.- is a lost reading. A peak has a Gap if one lies in it or next to it, unless the readings on each side are within half a second. Absent rows and empty levels go by the usual spacing in the three minutes around the peak, so a meter that drops most of those rows is taken for a slow one. 0 dB is a reading."
    </li>
    <li>
      <strong>"Wind."</strong>
      " Each reading carries the strongest wind since the one before it, if that's at most a minute old, or else the latest for a minute. A gust after a pass's last kept reading isn't that pass's. In a merged log, leave the level empty on the anemometer's rows."
    </li>
    <li>
      <strong>"Headings."</strong>
      " A file is refused if two columns are for the same thing, so list down and up trains one under the other. A second list under headings that the page doesn't know isn't noticed."
    </li>
    <li>
      <strong>"Dates."</strong>
      " A file is refused if its first row's only date is in a column that isn't read. Head that “date” or “日付”. Only dates written like 2026-11-12 or 2026/11/12 are noticed."
    </li>
  </ul>
  <p class="muted">
    "A saved survey stays as it was read. To apply these rules to an older one, load its files again."
  </p>
}
