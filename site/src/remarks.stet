// What an engineer should know about a peak before deciding on it.
import icons { Icon }
import ./badges { FlagIcon }
import ./desk
import ./passes { Flag, Pass, is_cut_on_slope }
import ./units { clock }
import ./wording

pub view Remarks(pass: Pass) {
  <ul class="remarks">
    for flag in pass.flags() {
      <li class="flagged"><FlagIcon flag={flag}/><span>{explain(flag, pass)}</span></li>
    }
    if is_cut_on_slope(desk.recording.peaks[pass.peak], desk.current.decisions[pass.peak].trim) {
      <li class="flagged">
        <Icon name={icons.scissors}/>
        <span>"The sound is still rising where it's cut, so this level may be too low."</span>
      </li>
    }
    if desk.current.rival_of(pass.peak) is some(rival) {
      <li>
        <Icon name={icons.info}/>
        <span>
          "{desk.train_name(pass.train)} already supplies "
          <button class="link" on.click={desk.select(rival)}>
            "the pass at {clock(desk.all_passes[rival].at)}"
          </button>
          ". Accepting this one instead rejects that one."
        </span>
      </li>
    }
    if pass.train is none and pass.verdict == :waiting {
      <li>
        <Icon name={icons.info}/>
        <span>"A pass needs a train. If one ran late, pick it below."</span>
      </li>
    }
    if pass.verdict is :rejected(rejection) and rejection.note != "" {
      <li><Icon name={icons.message_square}/><span>{rejection.note}</span></li>
    }
  </ul>
}

fn explain(flag: Flag, pass: Pass) -> Text {
  match flag {
    :overlap =>
      "{wording.overlap(desk.recording.trains, pass)}. {effect(desk.rule.counts_overlaps)}"
    :windy => "The wind is over {desk.rule.most_wind} m/s, so it won't count under your rule."
    :no_wind => "There's no wind reading, so it may have been windy. {effect(desk.rule.counts_unmeasured_wind)}"
    :faint => "It's less than {desk.rule.least_margin} dB above the background, so it won't count under your rule."
    :gap => "Readings are missing, and its loudest moment may be too, so it won't count."
  }
}

fn effect(does_count: Bool) -> Str {
  if does_count { "Your rule lets it count." } else { "It won't count under your rule." }
}
