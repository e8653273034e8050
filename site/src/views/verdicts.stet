// A verdict at a glance.
import icons { Icon }
import ../desk
import ../rules/account { Account, Verdict }
import ../rules/office { shown_name }
import ../rules/wording

pub view Badge(verdict: Verdict) {
  <span class="badge {tone_of(verdict)}">
    match verdict {
      :missed => <Icon name={icons.x}/>
      :kept => <Icon name={icons.check}/>
      :paused => <Icon name={icons.pause}/>
      :running => <Icon name={icons.timer}/>
      else => {}
    }
    {verdict.label}
  </span>
}

table tone_of(verdict: Verdict) -> Literal {
  :missed  => "danger"
  :kept    => "success"
  :paused  => "warning"
  :running => "primary"
  else     => ""
}

pub view VerdictCard(clock: Account) {
  <span class="verdict-card">
    <span class="row"><b>{clock.name}</b><Badge verdict={clock.verdict()}/></span>
    if clock.deciding() is some(tally) {
      <span class="count">{wording.count_text(tally)}</span>
      <small>
        {wording.deadline_text(tally, desk.wall)}
        if tally.round.miss is some(miss) and shown_name(desk.offices, miss.office) is some(name) {
          ", while {name} had it"
        }
      </small>
    } else {
      <span class="count muted">"–"</span>
      <small>"Nothing has started this clock"</small>
    }
  </span>
}
