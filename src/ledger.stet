// Everything that's remembered between runs, and the changes that can be made to it. A change that
// fails may be half made, so its ledger is dropped and not saved.
import bytes { Bytes }
import ./exports { Snapshot }
import ./names { NameKey, key }
import ./policy { Policy, days }
import ./socket { Socket }
import ./switch { Receipt, Switch }

pub type Ledger {
  pub policy: Policy = Policy {},
  pub readonly switches: Map<NameKey, Switch> = Map(),
  // Switches whose names have been taken by other units, oldest first.
  pub readonly outgoing: List<Switch> = [],
}

pub Ledger is Bytes { is_saved = true }

pub data Refusal { message: Text }

pub fn Ledger.new() -> Ledger { Ledger {} }

pub fn Ledger.switch_named(self, name: Str) -> read Switch {
  @switches.get(key(name)) else fail Refusal { message: "there's no switch named {name}" }
}

pub fn Ledger.socket_named(self, switch_name: Str, port_name: Str) -> read Socket {
  @switch_named(switch_name).sockets.get(key(port_name))
    else fail Refusal { message: "{switch_name} has no port named {port_name}" }
}

// The snapshots may be in any order.
pub fn Ledger.add_snapshots(edit self, take snapshots: List<Snapshot>) -> Receipt {
  snapshots.sort_by_int(snapshot => snapshot.at.micros())
  var receipt = Receipt {}
  for snapshot in snapshots { @add_snapshot(snapshot, edit receipt) }
  receipt
}

fn Ledger.add_snapshot(edit self, snapshot: Snapshot, edit receipt: Receipt) {
  unit = snapshot.unit
  max_gap = days(@policy.max_gap_days)
  edit current = @switches.get_or_insert_by(key(unit.name), () => Switch(snapshot))
  if current.is_unit(unit) {
    current.observe(snapshot, max_gap, edit receipt)
  } else if snapshot.at > current.last_seen {
    receipt.alerts.push(:changed_unit(current.unit, unit))
    @outgoing.push(replace(edit current, Switch(snapshot)))
    current.observe(snapshot, max_gap, edit receipt)
  } else if snapshot.at == current.last_seen {
    fail Refusal {
      message: "two switches are named {unit.name} at once: {current.unit.serial} in "
        + "{current.unit.closet}, and {unit.serial} in {unit.closet}",
    }
  } else if edit @outgoing.last_where(former => former.is_unit(unit)) is some(former) {
    former.observe(snapshot, max_gap, edit receipt)
  } else {
    receipt.from_former_switches += snapshot.readings.size
  }
}
