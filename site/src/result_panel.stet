// The site's level, and how far the review has got toward it.
import ./desk
import ./library
import ./outcome { Standing }
import ./plot
import ./rule_dialog { RuleDialog }
import ./units { Level, clock }
import ./wording

pub view ResultPanel() {
  var is_editing_rule = false

  <aside class="result" aria-label="Result">
    <SiteLevel/>
    if desk.result.skipped.first() is some(pass) {
      <button on.click={desk.select(pass.peak)}>"Review the peak at {clock(pass.at)}"</button>
    } else if desk.result.finding is :final(_) {
      <button on.click={desk.show(:evidence)}>"See the evidence"</button>
    }
    <CountedBars/>
    <p class="news" role="status">{desk.news}</p>
    <Tally/>
    <section>
      <header>
        <h3>"Your rule"</h3>
        <button class="small" on.click={@is_editing_rule = true}>"Edit the rule"</button>
      </header>
      <p>"{wording.method(desk.rule)}."</p>
      <ul class="conditions">
        for condition in wording.conditions(desk.rule, desk.recording) { <li>{condition}</li> }
      </ul>
    </section>
    if library.open_id == library.sample_id {
      <p class="sample-note">
        "This is a made-up morning, with trucks, crows and gusts to catch. Use "
        <strong>"Load files"</strong>
        " for your own site."
      </p>
    }
    if @is_editing_rule { <RuleDialog on.close={@is_editing_rule = false}/> }
  </aside>
}

pub view SiteLevel() {
  live missing = desk.rule.passes_needed - desk.result.counted.size

  <div class="site-level" class.is-final={desk.result.finding is :final(_)}>
    match desk.result.finding {
      :too_few => {
        <h2>"No result yet"</h2>
        <p class="figure">
          "{desk.result.counted.size}" <small>" of {desk.rule.passes_needed} valid passes"</small>
        </p>
        <p>"The site's level appears after {@missing} more."</p>
      }
      :provisional(level) => {
        <h2>"Provisional level"</h2>
        <Figure level={level}/>
        <p>
          "It isn't final, with {desk.result.skipped.size.with_noun("earlier peak", "earlier peaks")} still to review."
        </p>
      }
      :final(level) => {
        <h2>"Final site level"</h2>
        <Figure level={level}/>
        <p
          class="badge"
          class.danger={level > desk.rule.limit}
          class.success={level <= desk.rule.limit}
        >
          {wording.against_limit(level, desk.rule.limit)}
        </p>
      }
    }
  </div>
}

view Figure(level: Level) {
  <p class="figure">{wording.site_level(level, desk.rule)} <small>" dB"</small></p>
}

// A bar for each pass that counts, in time order, and an empty place for each that's still needed.
view CountedBars() {
  live counted = desk.result.counted
  live levels = plot.axis_around(@counted.map(pass => pass.level) + [desk.rule.limit])

  <figure>
    <div class="bars" class.is-dense={desk.rule.passes_needed > 40}>
      for pass in @counted {
        label = "{desk.train_name(pass.train)} at {clock(pass.at)}, {pass.level} dB"
        <button
          class="plain counted-bar"
          class.is-averaged={desk.result.is_averaged(pass)}
          style.height="{100.0 - @levels.y(pass.level)}%"
          aria-label={label}
          aria-current={desk.selected?.peak == pass.peak}
          data-tip={label}
          on.click={desk.select(pass.peak)}
        ></button>
      }
      for place in @counted.size..desk.rule.passes_needed { <span class="vacant"></span> }
      <div class="line limit" style.top="{@levels.y(desk.rule.limit)}%"></div>
      if desk.result.finding.level() is some(level) {
        <div class="line mean" style.top="{@levels.y(level)}%"></div>
      }
    </div>
    <figcaption>
      <span class="legend limit">"Limit, {desk.rule.limit} dB"</span>
      if not desk.result.averaged.is_empty() {
        <span class="legend mean">"Level"</span>
        <span class="legend averaged">"Averaged"</span>
      }
    </figcaption>
  </figure>
}

view Tally() {
  live standings = desk.all_passes.map(pass => desk.result.standing(pass))

  <dl class="tally">
    for standing in Standing.all {
      <div data-standing={standing}>
        <dt>{standing.label}</dt><dd>"{@standings.count(it => it == standing)}"</dd>
      </div>
    }
  </dl>
}
