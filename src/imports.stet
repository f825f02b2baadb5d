// Takes each snapshot to the switch that keeps the evidence about its cables.
part of ledger

// The snapshots may be in any order.
pub fn Ledger.add_snapshots(edit self, take snapshots: List<Snapshot>) -> Receipt {
  snapshots.sort_by_int(snapshot => snapshot.at.micros())
  var receipt = Receipt {}
  for snapshot in snapshots { @add_snapshot(snapshot, edit receipt) }
  trails = @trails()
  for _, edit switch in @switches { switch.prune_absences(trails) }
  for edit switch in @outgoing { switch.prune_absences(trails) }
  receipt
}

fn Ledger.add_snapshot(edit self, snapshot: Snapshot, edit receipt: Receipt) {
  max_gap = days(@policy.max_gap_days)
  match @home_of(snapshot) {
    some(:current) => @switches[key(snapshot.unit.name)].observe(snapshot, max_gap, edit receipt)
    some(:outgoing(position)) => @outgoing[position].observe(snapshot, max_gap, edit receipt)
    some(:retired(position)) => @review_retired(@retired[position], snapshot, edit receipt)
    none => @add_switch(snapshot, max_gap, edit receipt)
  }
}

// Where a switch's stay under one name is on record.
type Home = current | outgoing(Size) | retired(Size)

// A switch may have left its name and come back. A snapshot belongs to the latest of its stays that
// had begun by then, or else to the first.
fn Ledger.home_of(self, snapshot: Snapshot) -> Home? {
  (unit, at) = (snapshot.unit, snapshot.at)
  var stays = List<(Moment, Home)>()
  if @switches.get(key(unit.name)) is some(current) {
    if current.unit.is_same(unit) {
      if at >= current.first_seen { return :current }
      stays.push((current.first_seen, :current))
    }

    for position, former in @outgoing {
      if at < current.last_seen and former.unit.is_same(unit) {
        stays.push((former.first_seen, :outgoing(position)))
      }
    }
  }

  for position, gone in @retired {
    if at <= gone.at and gone.unit.is_same(unit) {
      stays.push((gone.stay?.span.from else Moment.epoch(), :retired(position)))
    }
  }

  stays.min_by(((began, _)) => (began > at, (began - at).abs()))?.1
}

// A switch that isn't on record takes its name, unless another has been exported under it since.
fn Ledger.add_switch(edit self, snapshot: Snapshot, max_gap: Duration, edit receipt: Receipt) {
  unit = snapshot.unit
  if edit @switches.get(key(unit.name)) is some(current) {
    if snapshot.at < current.last_seen {
      receipt.from_former_switches += snapshot.readings.size
      return
    }

    if snapshot.at == current.last_seen {
      fail Refusal {
        message: "two switches are named {unit.name} at once: {current.unit.serial} in "
          + "{current.unit.closet}, and {unit.serial} in {unit.closet}",
      }
    }

    receipt.alerts.push(:changed_unit(current.unit, unit))
    @outgoing.push(replace(edit current, Switch(snapshot)))
  }

  edit added = @switches.get_or_insert_by(key(unit.name), () => Switch(snapshot))
  added.observe(snapshot, max_gap, edit receipt)
}

// A switch's last export may turn up after it was replaced, and its traffic still counts.
fn Ledger.review_retired(edit self, gone: Retired, snapshot: Snapshot, edit receipt: Receipt) {
  if gone.successor is some(unit)
      and edit @switches.get(key(unit.name)) is some(current)
      and gone.went_to(current) {
    current.review(snapshot, gone.routes, edit receipt)
  } else if edit @outgoing.last_where(former => gone.went_to(former)) is some(former) {
    former.review(snapshot, gone.routes, edit receipt)
  } else {
    receipt.from_former_switches += snapshot.readings.size
  }
}
