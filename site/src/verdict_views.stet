// How verdicts are drawn, in the forum and in the digest.
import icons { Icon }
import ../../share/verdicts { Verdict }

table tone(verdict: Verdict) -> Literal {
  :open            => ""
  :resolved        => "success"
  :partly_resolved => "warning"
  :fell_through    => "danger"
}

pub view VerdictBadge(verdict: Verdict) {
  <span class="badge verdict {tone(verdict)}">
    match verdict {
      :open => <Icon name={icons.circle_dashed}/>
      :resolved => <Icon name={icons.circle_check}/>
      :partly_resolved => <Icon name={icons.contrast}/>
      :fell_through => <Icon name={icons.circle_x}/>
    }
    {verdict.label}
  </span>
}
