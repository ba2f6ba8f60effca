// The form in which engineers set their own rule.
import widgets/dialog
import ./desk
import ./rule { Margin, OverlapSeconds, PassCount, Rule }
import ./units { Level, WindSpeed }
import ./wording

pub view RuleDialog(on.close) {
  var passes_needed: PassCount? = desk.rule.passes_needed
  var loudest_averaged: PassCount? = desk.rule.loudest_averaged
  var least_margin: Margin? = desk.rule.least_margin
  var most_wind: WindSpeed? = desk.rule.most_wind
  var overlap_seconds: OverlapSeconds? = desk.rule.overlap_seconds
  var counts_overlaps = desk.rule.counts_overlaps
  var counts_unmeasured_wind = desk.rule.counts_unmeasured_wind
  var limit: Level? = desk.rule.limit
  var rounds_to_whole = desk.rule.rounds_to_whole

  live averages_too_many =
    @passes_needed is some(needed) and @loudest_averaged is some(averaged) and averaged > needed

  fn draft() -> Rule? {
    if @averages_too_many { return none }
    Rule {
      passes_needed: try @passes_needed,
      loudest_averaged: try @loudest_averaged,
      least_margin: try @least_margin,
      most_wind: try @most_wind,
      overlap_seconds: try @overlap_seconds,
      counts_overlaps: @counts_overlaps,
      counts_unmeasured_wind: @counts_unmeasured_wind,
      limit: try @limit,
      rounds_to_whole: @rounds_to_whole,
    }
  }

  fn apply() {
    desk.set_rule(draft() else return)
    on.close()
  }

  <dialog.Dialog aria-label="Your rule" on.close={on.close()}>
    <form on.submit={apply()}>
      <h2>"Your rule"</h2>
      <div class="fields">
        <label>
          "Valid passes needed" <input required inputmode="numeric" value={edit @passes_needed}/>
        </label>
        <label>
          "Loudest to average" <input required inputmode="numeric" value={edit @loudest_averaged}/>
        </label>
        <label>
          "Least margin (dB)" <input required inputmode="decimal" value={edit @least_margin}/>
        </label>
        <label>
          "Strongest wind (m/s)" <input required inputmode="decimal" value={edit @most_wind}/>
        </label>
        <label>
          "Trains overlap within (s)"
          <input required inputmode="numeric" value={edit @overlap_seconds}/>
        </label>
        <label>"Site's limit (dB)" <input required inputmode="decimal" value={edit @limit}/></label>
      </div>
      <label>
        <input type="checkbox" checked={edit @counts_overlaps}/>
        "Let overlapping trains count. They stay flagged."
      </label>
      <label>
        <input type="checkbox" checked={edit @counts_unmeasured_wind}/>
        "Let passes with no wind reading count. They stay flagged."
      </label>
      <label>
        <input type="checkbox" checked={edit @rounds_to_whole}/>
        "Round the site's level to a whole decibel."
      </label>
      <p class="summary" class.danger={@averages_too_many} role="status">
        if draft() is some(valid) {
          "{wording.method(valid)}."
        } else if @averages_too_many {
          "You can't average more passes than are needed."
        } else {
          "Every field needs a number that's in range."
        }
      </p>
      <footer>
        <button type="button" on.click={on.close()}>"Cancel"</button>
        <button class="primary">"Apply"</button>
      </footer>
    </form>
  </dialog.Dialog>
}
