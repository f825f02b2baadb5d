// Where every port stands, and the count of recoverable ports in each closet.
import unicode
import ./exports { Unit }
import ./ledger { Ledger }
import ./names { key, sort_key }
import ./socket { Circumstances, Mark, Socket, Stage, Status }

pub data Finding { unit: Unit, socket: Socket, status: Status }

pub fn findings(ledger: Ledger, now: Moment) -> List<Finding> {
  claim every finding in result { is_sound(ledger, finding, now) }

  holds = ledger.holds(now)
  var found = List<Finding>()
  for _, switch in ledger.switches {
    is_closet_held = holds.covers(switch.unit)
    for _, socket in switch.sockets {
      mark = ledger.mark_of(switch.unit.name, socket.name)
      status = socket.status(Circumstances { policy: ledger.policy, now, mark, is_closet_held })
      found.push(Finding { unit: switch.unit, socket, status })
    }
  }

  found
}

// A marked port is only ever reported as marked, and one that's proposed has enough fresh evidence.
pub spec fn is_sound(ledger: Ledger, finding: Finding, now: Moment) -> Bool {
  history = finding.socket.history
  if ledger.mark_of(finding.unit.name, finding.socket.name) is not none {
    finding.status is :marked(_)
  } else if finding.status is :ready(_) {
    history.quiet() >= 24h * ledger.policy.quiet_days
      and now - finding.socket.answered_at() <= 24h * ledger.policy.fresh_days
  } else {
    true
  }
}

// Each port is counted in exactly one column.
table Column | is_recoverable: Bool {
  marked     | false
  counting   | false
  unobserved | false
  blocked    | false
  candidate  | true
  notice     | true
  trial      | true
  released   | false
}

table column(status: Status, stage: Stage) -> Column {
  :marked(_)        | _            => :marked
  :unobserved       | _            => :unobserved
  :link_up or :held | _            => :blocked
  _                 | :released(_) => :released
  _                 | :on_trial(_) => :trial
  _                 | :noticed(_)  => :notice
  :ready(_)         | :watching    => :candidate
  _                 | :watching    => :counting
}

// A marked port is never counted as recoverable.
claim every mark: Mark, stage: Stage { not column(:marked(mark), stage).is_recoverable }

pub fn summary(ledger: Ledger, now: Moment) -> Text {
  ports = findings(ledger, now)
    .map(finding => (finding.unit.closet, column(finding.status, finding.socket.stage)))
  var rows = ports
    .group_by(((closet, _)) => key(closet))
    .map((_, group) => count_row(group[0].0, group.map(entry => entry.1)))
  rows.sort_by(row => sort_key(row[0]))
  rows.insert(
    0,
    ["closet", "ports"] + Column.all.map(heading => "{heading.name}") + ["recoverable"],
  )
  rows.push(count_row("total", ports.map(entry => entry.1)))
  unicode.format_table(
    rows,
    [unicode.Align.left] + List.filled(Column.all.size + 2, unicode.Align.right),
  )
}

fn count_row(label: Str, ports: [Column]) -> List<Text> {
  var row: List<Text> = [label, "{ports.size}"]
  for heading in Column.all { row.push("{ports.count(counted => counted == heading)}") }
  row.push("{ports.count(counted => counted.is_recoverable)}")
  row
}
