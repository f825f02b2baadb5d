// Where every port stands, and the count of recoverable ports in each closet.
import unicode
import ./exports { Unit }
import ./ledger { Blocks, Ledger }
import ./names { key, sort_key }
import ./socket { Mark, Socket, Stage, Status }
import ./switch { Switch }

pub data Finding { unit: read Unit, socket: read Socket, status: Status }

pub fn findings(ledger: Ledger, now: Moment) -> List<Finding> {
  claim every finding in result { is_sound(ledger, finding, now) }

  // There's one finding for each port, and it has the status that a step is judged by.
  claim result.size == ledger.switches.values().sum(switch => switch.sockets.size)
  claim every _, switch in ledger.switches { has_ports_of(result, switch) }
  claim every finding in result {
    finding.status == finding.socket.status(
      ledger.true_circumstances(finding.unit, finding.unit.name, finding.socket.name, now)
    )
  }

  blocks = ledger.blocks(now)
  var found = List<Finding>()
  for _, switch in ledger.switches {
    invariant every done_name, done in ledger.switches {
      _rest.has(done_name) or has_ports_of(found, done)
    }

    invariant every finding in found {
      finding.status == finding.socket.status(
        ledger.true_circumstances(finding.unit, finding.unit.name, finding.socket.name, now)
      )
    }

    added = findings_on(ledger, switch, blocks, now)
    prove every finding in added {
      finding.status == finding.socket.status(
        ledger.true_circumstances(finding.unit, finding.unit.name, finding.socket.name, now)
      )
    }

    found.append(added)
  }

  found
}

fn findings_on(ledger: Ledger, switch: Switch, blocks: Blocks, now: Moment) -> List<Finding> {
  from switch
  claim result.size == switch.sockets.size and has_ports_of(result, switch)
  claim every finding in result {
    address = (key(switch.unit.name), key(finding.socket.name))
    finding.unit == switch.unit
      and finding.status
        == finding.socket.status(ledger.circumstances(switch.unit, address, blocks, now))
  }

  name = key(switch.unit.name)
  switch.sockets.map((_, socket) => {
    circumstances = ledger.circumstances(switch.unit, (name, key(socket.name)), blocks, now)
    Finding { unit: switch.unit, socket, status: socket.status(circumstances) }
  })
}

pub spec fn has_ports_of(found: [Finding], switch: Switch) -> Bool {
  every _, socket in switch.sockets {
    any finding in found { finding.unit == switch.unit and finding.socket == socket }
  }
}

// A marked port is only ever reported as marked, and one that's proposed has enough fresh evidence,
// and can't have a marked port's cable.
pub spec fn is_sound(ledger: Ledger, finding: Finding, now: Moment) -> Bool {
  history = finding.socket.history
  if ledger.mark_of(finding.unit.name, finding.socket.name) is not none {
    finding.status is :marked(_)
  } else if finding.status is :ready(_) | :not_shut_down {
    history.quiet() >= 24h * ledger.policy.quiet_days
      and now - finding.socket.answered_at() <= 24h * ledger.policy.fresh_days
      and not ledger.is_marked_by_any_name(finding.unit, finding.socket.name)
      and not ledger.may_hide_marked_cable(finding.unit, now)
  } else {
    true
  }
}

// Each port is counted in exactly one column.
table Column | is_recoverable: Bool {
  marked     | false
  counting   | false
  unobserved | false
  blocked    | false
  candidate  | true
  notice     | true
  trial      | true
  released   | false
}

table column(status: Status, stage: Stage) -> Column {
  :marked(_)        | _            => :marked
  :unobserved       | _            => :unobserved
  :link_up or :held | _            => :blocked
  :marked_elsewhere | _            => :blocked
  :used_elsewhere   | _            => :blocked
  _                 | :released(_) => :released
  _                 | :on_trial(_) => :trial
  _                 | :noticed(_)  => :notice
  :ready(_)         | :watching    => :candidate
  _                 | :watching    => :counting
}

// A marked port is never counted as recoverable.
claim every mark: Mark, stage: Stage { not column(:marked(mark), stage).is_recoverable }

// Nor is one that's held, in no current export, plugged in, or marked or used under another name.
claim every status: Status, stage: Stage {
  if status is :held | :unobserved | :link_up | :marked_elsewhere | :used_elsewhere {
    not column(status, stage).is_recoverable
  }
}

// A port is a candidate only if it's ready for a step.
claim every status: Status, stage: Stage {
  if column(status, stage) is :candidate { status is :ready(_) and stage is :watching }
}

// A port's closet, and the column that it's counted in.
data Entry { closet: Text, column: Column }

// One row of the summary, which has a count for each column.
data Tally { label: Text, ports: Int, counts: List<Int>, recoverable: Int }

// Whether a row counts just these ports, each of them once.
spec fn Tally.is_of(self, entries: [Entry]) -> Bool {
  @ports == entries.size
    and @counts.size == Column.all.size
    and @counts.sum() == @ports
    and (every heading: Column {
      @counts[Int(heading)] == entries.count(entry => entry.column == heading)
    })
    and @recoverable
      == @counts[Int(Column.candidate)] + @counts[Int(Column.notice)] + @counts[Int(Column.trial)]
}

fn Tally.new(label: Str, entries: [Entry]) -> Tally {
  claim result.label == label and result.is_of(entries)

  var tally = Tally {
    label,
    ports: entries.size,
    counts: List.filled(Column.all.size, 0),
    recoverable: 0,
  }

  for entry in entries {
    tally.counts[Int(entry.column)] += 1
    if entry.column.is_recoverable { tally.recoverable += 1 }
  }

  tally
}

fn Tally.cells(self) -> List<Text> {
  [@label, "{@ports}"] + @counts.map(count => "{count}") + ["{@recoverable}"]
}

fn tally_closets(entries: [Entry]) -> List<Tally> {
  claim every tally in result {
    tally.is_of(entries.filter(entry => key(entry.closet) == key(tally.label)))
  }

  claim every entry in entries {
    any tally in result { key(tally.label) == key(entry.closet) }
  }

  entries.group_by(entry => key(entry.closet)).map((_, group) => Tally(group[0].closet, group))
}

pub fn summary(ledger: Ledger, now: Moment) -> Text {
  entries = findings(ledger, now).map(finding => Entry {
    closet: finding.unit.closet,
    column: column(finding.status, finding.socket.stage),
  })

  var tallies = tally_closets(entries)
  tallies.sort_by(tally => sort_key(tally.label))
  tallies.push(Tally("total", entries))
  var rows = tallies.map(tally => tally.cells())
  rows.insert(
    0,
    ["closet", "ports"] + Column.all.map(heading => "{heading.name}") + ["recoverable"],
  )
  unicode.format_table(
    rows,
    [unicode.Align.left] + List.filled(Column.all.size + 2, unicode.Align.right),
  )
}
