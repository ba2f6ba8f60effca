// The peak that's being reviewed.
import ./badges { StandingBadge }
import ./decision_bar { DecisionBar }
import ./desk
import ./passes { Pass }
import ./remarks { Remarks }
import ./trace { Trace }
import ./train_picker { TrainPicker }
import ./units { clock }

pub view PeakPanel(pass: Pass) {
  <article id="peak" class="peak" aria-label="Selected peak">
    <header>
      <h2>{desk.train_name(pass.train)}</h2>
      <StandingBadge standing={desk.result.standing(pass)}/>
      <p class="place">"{clock(pass.at)} · peak {pass.peak + 1} of {desk.all_passes.size}"</p>
    </header>
    <Facts pass={pass}/>
    <Remarks pass={pass}/>
    <Trace key={pass.peak} pass={pass}/>
    <TrainPicker key={pass.peak} pass={pass}/>
    <DecisionBar pass={pass}/>
  </article>
}

view Facts(pass: Pass) {
  <dl class="facts">
    <div><dt>"Peak level"</dt><dd>"{pass.level}" <small>" dB"</small></dd></div>
    <div><dt>"Background"</dt><dd>"{pass.background}" <small>" dB"</small></dd></div>
    <div class.is-off={pass.is_faint}>
      <dt>"Margin"</dt><dd>"{pass.margin()}" <small>" dB"</small></dd>
    </div>
    <div class.is-off={pass.is_windy or pass.lacks_wind}>
      <dt>"Strongest wind"</dt>
      <dd>
        if pass.wind is some(wind) {
          "{wind}" <small>" m/s"</small>
        } else {
          <small>"Not recorded"</small>
        }
      </dd>
    </div>
  </dl>
}
