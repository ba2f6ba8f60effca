// Small marks that several screens share.
import icons { Icon }
import ./outcome { Standing }
import ./passes { Flag }

pub view StandingBadge(standing: Standing) {
  <span class="badge standing" data-standing={standing}>{standing.label}</span>
}

pub view FlagIcon(flag: Flag) {
  match flag {
    :overlap => <Icon name={icons.arrow_right_left}/>
    :windy => <Icon name={icons.wind}/>
    :no_wind => <Icon name={icons.circle_question_mark}/>
    :faint => <Icon name={icons.volume_1}/>
    :gap => <Icon name={icons.unplug}/>
  }
}

pub view FlagBadge(flag: Flag) {
  <span class="badge warning flag"><FlagIcon flag={flag}/>{flag.label}</span>
}
