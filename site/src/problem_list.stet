// The problems that were found, each with its shortest sequence of events.
import icons { Icon }
import ./document
import ./replay
import ./rules/report { Entry, Kind }

pub view ProblemList() {
  live situations = document.findings.reached.size

  <p class="explored muted">
    "Explored {@situations.with_noun("reachable combination", "reachable combinations")} of state and flags."
  </p>
  if document.entries.is_empty() {
    if document.chart.machine.events.is_empty() {
      <p>"There's nothing to check until the table has an event."</p>
    } else {
      <AllClear/>
    }
  }
  <ul class="problems">
    for entry in document.entries row_height 110 { <ProblemCard entry={entry}/> }
  </ul>
  if document.entries.any(entry => entry.kind is :unhandled) {
    <p class="explored muted">
      "Nothing is explored past an unhandled event, so handling one may bring more to light."
    </p>
  }
}

view AllClear() {
  <div class="all-clear">
    <Icon name={icons.shield_check}/>
    <h2>"No problems"</h2>
    <p>
      "Every event that can occur is handled, no rule can be broken, and there's always a way back to "
      "{document.chart.state_name(document.chart.machine.idle)}."
    </p>
  </div>
}

view ProblemCard(entry: Entry) {
  <li>
    <button
      class="plain problem"
      data-kind={entry.kind}
      aria-label="Replay {entry.title}"
      aria-current={replay.entry?.fault == entry.fault}
      on.click={replay.show(entry.fault)}
    >
      <span class="kind">
        <KindIcon kind={entry.kind}/>
        {entry.kind.label}
        <span class="length">{entry.events.size.with_noun("event", "events")}</span>
      </span>
      <strong>{entry.title}</strong>
      if not entry.detail.is_empty() { <span class="detail">{entry.detail}</span> }
      <span class="sequence">{entry.sequence()}</span>
    </button>
  </li>
}

pub view KindIcon(kind: Kind) {
  match kind {
    :forbidden => <Icon name={icons.ban}/>
    :stranded => <Icon name={icons.route_off}/>
    :unhandled => <Icon name={icons.circle_help}/>
  }
}
