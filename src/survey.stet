// Where every port stands, and the count of recoverable ports in each closet.
import unicode
import ./exports { Unit }
import ./ledger { Ledger }
import ./names { key, sort_key }
import ./socket { Circumstances, Mark, Socket, Stage, Status }
import ./switch { Switch }

pub data Finding { unit: Unit, socket: Socket, status: Status }

pub fn findings(ledger: Ledger, now: Moment) -> List<Finding> {
  claim every finding in result { is_sound(ledger, finding, now) }

  // There's one finding for each port, and it has the status that a step is judged by.
  claim result.size == ledger.switches.values().sum(switch => switch.sockets.size)
  claim every _, switch in ledger.switches { has_ports_of(result, switch) }
  claim every finding in result {
    finding.status == finding.socket.status(
      ledger.given(finding.unit, finding.unit.name, finding.socket.name, now)
    )
  }

  holds = ledger.holds(now)
  var found = List<Finding>()
  for _, switch in ledger.switches {
    invariant every done_name, done in ledger.switches {
      _rest.has(done_name) or has_ports_of(found, done)
    }

    invariant every finding in found {
      finding.status == finding.socket.status(
        ledger.given(finding.unit, finding.unit.name, finding.socket.name, now)
      )
    }

    found.append(findings_on(ledger, switch, holds.covers(switch.unit), now))
  }

  found
}

fn findings_on(ledger: Ledger, switch: Switch, is_closet_held: Bool, now: Moment) -> List<Finding> {
  claim result.size == switch.sockets.size and has_ports_of(result, switch)
  claim every finding in result {
    mark = ledger.mark_of(switch.unit.name, finding.socket.name)
    finding.unit == switch.unit
      and finding.status
        == finding.socket.status(Circumstances { policy: ledger.policy, now, mark, is_closet_held })
  }

  switch.sockets.map((_, socket) => {
    mark = ledger.mark_of(switch.unit.name, socket.name)
    status = socket.status(Circumstances { policy: ledger.policy, now, mark, is_closet_held })
    Finding { unit: switch.unit, socket, status }
  })
}

pub spec fn has_ports_of(found: [Finding], switch: Switch) -> Bool {
  every _, socket in switch.sockets {
    any finding in found { finding.unit == switch.unit and finding.socket == socket }
  }
}

// A marked port is only ever reported as marked, and one that's proposed has enough fresh evidence,
// and can't have a marked port's cable.
pub spec fn is_sound(ledger: Ledger, finding: Finding, now: Moment) -> Bool {
  history = finding.socket.history
  if ledger.mark_of(finding.unit.name, finding.socket.name) is not none {
    finding.status is :marked(_)
  } else if finding.status is :ready(_) | :not_shut_down {
    history.quiet() >= 24h * ledger.policy.quiet_days
      and now - finding.socket.answered_at() <= 24h * ledger.policy.fresh_days
      and not ledger.may_hide_marked_cable(finding.unit, now)
  } else {
    true
  }
}

// Each port is counted in exactly one column.
table Column | is_recoverable: Bool {
  marked     | false
  counting   | false
  unobserved | false
  blocked    | false
  candidate  | true
  notice     | true
  trial      | true
  released   | false
}

table column(status: Status, stage: Stage) -> Column {
  :marked(_)        | _            => :marked
  :unobserved       | _            => :unobserved
  :link_up or :held | _            => :blocked
  _                 | :released(_) => :released
  _                 | :on_trial(_) => :trial
  _                 | :noticed(_)  => :notice
  :ready(_)         | :watching    => :candidate
  _                 | :watching    => :counting
}

// A marked port is never counted as recoverable.
claim every mark: Mark, stage: Stage { not column(:marked(mark), stage).is_recoverable }

pub fn summary(ledger: Ledger, now: Moment) -> Text {
  ports = findings(ledger, now)
    .map(finding => (finding.unit.closet, column(finding.status, finding.socket.stage)))
  var rows = ports
    .group_by(((closet, _)) => key(closet))
    .map((_, group) => count_row(group[0].0, group.map(entry => entry.1)))
  rows.sort_by(row => sort_key(row[0]))
  rows.insert(
    0,
    ["closet", "ports"] + Column.all.map(heading => "{heading.name}") + ["recoverable"],
  )
  rows.push(count_row("total", ports.map(entry => entry.1)))
  unicode.format_table(
    rows,
    [unicode.Align.left] + List.filled(Column.all.size + 2, unicode.Align.right),
  )
}

fn count_row(label: Str, ports: [Column]) -> List<Text> {
  var row: List<Text> = [label, "{ports.size}"]
  for heading in Column.all { row.push("{ports.count(counted => counted == heading)}") }
  row.push("{ports.count(counted => counted.is_recoverable)}")
  row
}
