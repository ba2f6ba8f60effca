// The peak that's being reviewed.
import icons { Icon }
import ./badges { StandingBadge }
import ./correction_dialogs { RealTimeDialog }
import ./corrections { Corrected }
import ./decision_bar { DecisionBar }
import ./desk
import ./passes { Pass }
import ./remarks { Remarks }
import ./trace { Trace }
import ./train_picker { TrainPicker }
import ./units { clock }

pub view PeakPanel(pass: Pass) {
  <article id="peak" class="peak" aria-label="Selected peak">
    <header>
      <h2>{desk.train_name(pass.train)}</h2>
      <StandingBadge standing={desk.result.standing(pass)}/>
      <RealTimeButton key={pass.peak} pass={pass}/>
      <p class="place">"{clock(pass.at)} · peak {pass.peak + 1} of {desk.all_passes.size}"</p>
    </header>
    <Facts pass={pass}/>
    <Remarks pass={pass}/>
    <Trace key={pass.peak} pass={pass}/>
    <TrainPicker key={pass.peak} pass={pass}/>
    <DecisionBar pass={pass}/>
  </article>
}

view RealTimeButton(pass: Pass) {
  var chosen: Corrected? = none

  if pass.train is some(matched) {
    <button
      class="small"
      aria-label="Give {desk.train_name(matched)} its real time"
      on.click={@chosen = desk.roster.running[matched]}
    >
      <Icon name={icons.clock}/>"Real time"
    </button>
  }
  if @chosen is some(train) {
    <RealTimeDialog chosen={train} suggested={clock(pass.at)} on.close={@chosen = none}/>
  }
}

view Facts(pass: Pass) {
  <dl class="facts">
    <div><dt>"Peak level"</dt><dd>"{pass.level}" <small>" dB"</small></dd></div>
    <div><dt>"Background"</dt><dd>"{pass.background}" <small>" dB"</small></dd></div>
    <div class.is-off={pass.is_faint}>
      <dt>"Margin"</dt><dd>"{pass.margin()}" <small>" dB"</small></dd>
    </div>
    <div class.is-off={pass.is_windy or pass.lacks_wind}>
      <dt>"Strongest wind"</dt>
      <dd>
        if pass.wind is some(wind) {
          "{wind}" <small>" m/s"</small>
        } else {
          <small>"Not recorded"</small>
        }
      </dd>
    </div>
  </dl>
}
