// Gives ports the labels in the cabling records.
part of ledger

// What a file of cabling records did. It counts rows.
pub data Labeling { set: Int = 0, cleared: Int = 0, alerts: List<LabelAlert> = [] }

pub type LabelAlert = unknown(switch_name: Text, port_name: Text) | canceled(Unit, Cancellation)

// For each place, the rows that changed or blanked a filled part, each with its position.
type Relabeled = Map<Place, List<(Size, Label)>>

// Whether a port has kept its quiet time, and has no notice or trial that was for another label.
spec fn is_relabeling(before: Socket, after: Socket) -> Bool {
  after.history == before.history
    and if before.is_pending() {
      after.stage is :watching
        or (after.stage == before.stage and not after.label.departs_from(before.label))
    } else {
      after.stage == before.stage
    }
}

spec fn is_relabeled(before: Switch, after: Switch) -> Bool {
  every port_key, was in before.sockets {
    after.sockets.get(port_key) is some(socket) and is_relabeling(was, socket)
  }
}

spec fn are_relabeled(before: Map<NameKey, Switch>, after: Map<NameKey, Switch>) -> Bool {
  every name, was in before {
    after.get(name) is some(switch) and is_relabeled(was, switch)
  }
}

pub fn Ledger.label_ports(edit self, ports: [LabeledPort], now: Moment) -> Labeling {
  claim are_relabeled(old @switches, @switches)

  var set = 0, cleared = 0, alerts = List<(Size, LabelAlert)>(), relabeled: Relabeled = Map()
  for row, LabeledPort { switch_name, port_name, label } in ports {
    if edit @switches.get(key(switch_name)) is some(switch)
        and edit switch.sockets.get(key(port_name)) is some(socket) {
      earlier = copy socket.label
      if socket.relabel(label, now) is some(was) {
        canceled = Cancellation { port_name: socket.name, was, label: earlier }
        alerts.push((row, :canceled(switch.unit, canceled)))
      }

      if label.is_blank() { cleared += 1 } else { set += 1 }
      if not label.keeps(earlier) {
        relabeled.get_or_insert(switch.unit.place(key(port_name)), []).push((row, label))
      }
    } else {
      alerts.push((row, :unknown(switch_name, port_name)))
    }
  }

  for edit switch in @outgoing { withdraw_relabeled(edit switch, relabeled, now, edit alerts) }
  for _, edit switch in @switches {
    invariant are_relabeled(old @switches, @switches)

    withdraw_relabeled(edit switch, relabeled, now, edit alerts)
  }

  alerts.sort_by(((row, _)) => row)
  Labeling { set, cleared, alerts: alerts.map(((_, alert)) => alert) }
}

// A socket that's relabeled under one of its switch's names may be on notice under another.
fn withdraw_relabeled(
  edit switch: Switch,
  relabeled: Relabeled,
  now: Moment,
  edit alerts: List<(Size, LabelAlert)>,
) {
  claim is_relabeled(old switch, switch)

  serial = key(switch.unit.serial)
  for port_key, edit socket in switch.sockets {
    invariant is_relabeled(old switch, switch)

    changes = relabeled.get(Place { serial, port_key }) else continue
    spec before = socket
    for (row, label) in changes {
      invariant is_relabeling(before, socket)

      was = socket.withdraw_unless_for(label, now) else continue
      canceled = Cancellation { port_name: socket.name, was, label: socket.label }
      alerts.push((row, :canceled(switch.unit, canceled)))
    }
  }
}

pub fn Ledger.has_department(self, department: NameKey) -> Bool {
  @records().any(switch => switch.sockets.any((_, socket) => socket.label.belongs_to(department)))
}
