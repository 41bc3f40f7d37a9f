import icons { Icon }
import ../fit { Verdict }

// Each verdict has an icon of its own, and only a guarantee has the shield.
pub view VerdictIcon(verdict: Verdict) {
  match verdict {
    :guaranteed => <Icon name={icons.shield_check}/>
    :likely => <Icon name={icons.dices}/>
    :unreliable => <Icon name={icons.triangle_alert}/>
    :impossible => <Icon name={icons.ban}/>
  }
}
