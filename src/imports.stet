// Takes each snapshot to the switch that keeps the evidence about its cables.
part of ledger

// Whether every row of a snapshot has reached its port, on a switch that's the one it came from.
spec fn Ledger.has_taken(self, snapshot: Snapshot) -> Bool {
  opaque
  unit = snapshot.unit
  (@switches.get(key(unit.name)) is some(current)
      and current.unit.is_same(unit)
      and current.has_taken(snapshot))
    or any former in @outgoing { former.unit.is_same(unit) and former.has_taken(snapshot) }
}

// Whether each row of a snapshot has reached its port, or else repeats a switch that's gone.
spec fn Ledger.has_imported(self, snapshot: Snapshot) -> Bool {
  opaque
  unit = snapshot.unit
  every row in snapshot.readings {
    (@switches.get(key(unit.name)) is some(current) and has_row(current, unit, row))
      or (any former in @outgoing { has_row(former, unit, row) })
      or @repeats_gone_switch(unit, row)
  }
}

spec fn has_row(switch: Switch, unit: Unit, row: (Text, Reading)) -> Bool {
  switch.unit.is_same(unit)
    and switch.sockets.get(key(row.0)) is some(socket)
    and socket.has_taken(row.1)
}

// Whether a row is of a switch that's gone, and is newer than its port's last, with the same
// uptime.
spec fn Ledger.repeats_gone_switch(self, unit: Unit, row: (Text, Reading)) -> Bool {
  any gone in @retired {
    gone.unit.is_same(unit) and any last in gone.last_readings {
      last.0 == key(row.0) and last.1.at < row.1.at and last.1.uptime() == row.1.uptime()
    }
  }
}

// Whether every switch is still there, and each of its ports has its count or has started over.
spec fn Ledger.descends_from(self, before: Ledger) -> Bool {
  opaque
  keeps_current = every name, was in before.switches {
    (@switches.get(name) is some(current) and current.descends_from(was))
      or any former in @outgoing { former.descends_from(was) }
  }

  keeps_current
    and @retired.size == before.retired.size
    and (every position, was in before.retired { @retired[position].descends_from(was) })
    and @outgoing.size >= before.outgoing.size
    and every position, was in before.outgoing { @outgoing[position].descends_from(was) }
}

// Whether a snapshot is of a switch that was retired or replaced later, or of an unknown one whose
// name was exported later by another.
spec fn Ledger.has_outlived(self, snapshot: Snapshot) -> Bool {
  opaque
  unit = snapshot.unit
  is_unknown = @switches.get(key(unit.name)) is some(current)
    and snapshot.at < current.last_seen
    and not current.unit.is_same(unit)
    and every former in @outgoing { not former.unit.is_same(unit) }
  is_unknown or any gone in @retired { snapshot.at <= gone.at and gone.unit.is_same(unit) }
}

// The snapshots may be in any order.
pub fn Ledger.add_snapshots(edit self, take snapshots: List<Snapshot>, now: Moment) -> Receipt {
  claim if succeeds {
    every snapshot in old snapshots { @has_imported(snapshot) or (old self).has_outlived(snapshot) }
  }

  claim if succeeds { @descends_from(old self) }

  snapshots.sort_by_int(snapshot => snapshot.at.micros())
  receipt = @add_in_order(snapshots, now)
  spec added = self
  @prune_absences()
  proof descent_is_transitive(old self, added, self)
  prove every snapshot in snapshots {
    if added.has_imported(snapshot) { @has_imported(snapshot) }
  } by {
    taken_stays_taken(added, self, snapshot)
  }

  receipt
}

fn Ledger.add_in_order(edit self, snapshots: [Snapshot], now: Moment) -> Receipt {
  proved require every i in 1..snapshots.size { snapshots[i - 1].at <= snapshots[i].at }
  claim if succeeds {
    every snapshot in snapshots { @has_imported(snapshot) or (old self).has_outlived(snapshot) }
  }

  claim if succeeds { @descends_from(old self) }

  var receipt = Receipt {}
  for position, snapshot in snapshots {
    // Whichever switch has been exported after this snapshot was so before the import.
    invariant every name, current in @switches {
      (position > 0 and current.last_seen <= snapshots[position - 1].at)
        or ((old @switches).get(name) is some(was)
          and was.unit == current.unit
          and was.last_seen == current.last_seen)
    }

    spec before = self
    @add_snapshot(snapshot, now, edit receipt)
    proof descent_is_transitive(old self, before, self)
    prove if before.has_outlived(snapshot) { (old self).has_outlived(snapshot) }
    prove every done in snapshots[..position] {
      if before.has_imported(done) { @has_imported(done) }
    } by {
      taken_stays_taken(before, self, done)
    }
  }

  receipt
}

fn Ledger.prune_absences(edit self) {
  claim @descends_from(old self)

  trails = renaming.trails_by_serial(@stays())
  for _, edit switch in @switches { switch.prune_absences(trails) }
  for edit switch in @outgoing { switch.prune_absences(trails) }
}

fn Ledger.add_snapshot(edit self, snapshot: Snapshot, now: Moment, edit receipt: Receipt) {
  claim if succeeds { @has_imported(snapshot) or (old self).has_outlived(snapshot) }
  claim if succeeds {
    @descends_from(old self) and @has_only_seen(snapshot.at, old self)
  }

  // Repeats don't bring back a switch that's gone, or change anything else.
  claim if (old self).home_of(snapshot) is none
      and every row in snapshot.readings { (old self).repeats_gone_switch(snapshot.unit, row) } {
    succeeds and identical(self, old self)
  }

  home = @home_of(snapshot)
  if @had_arrived(home, snapshot) { return @take_home(snapshot, now, edit receipt) }
  news = @without_repeats(snapshot, may_have_cables: home is not none)
  receipt.from_former_switches += snapshot.readings.size - news.readings.size
  if not news.readings.is_empty() { @take_home(news, now, edit receipt) }
}

// Whether each switch was last seen at this time, or else is the one that it was before.
spec fn Ledger.has_only_seen(self, at: Moment, before: Ledger) -> Bool {
  every name, current in @switches {
    current.last_seen == at
      or (before.switches.get(name) is some(was)
        and was.unit == current.unit
        and was.last_seen == current.last_seen)
  }
}

// Whether a snapshot's switch isn't gone, and was there before it. The rows of the export that
// brings one back may come in any order.
fn Ledger.had_arrived(self, home: Home?, snapshot: Snapshot) -> Bool {
  match home {
    some(:current) => @switches[key(snapshot.unit.name)].first_seen < snapshot.at
    some(:outgoing(position)) => @outgoing[position].first_seen < snapshot.at
    some(:retired(_)) | none => false
  }
}

// Leaves out the rows that repeat what a switch answered before it was replaced or retired. If it
// may have had its cables at the time, their traffic still counts, as any repeat's does.
fn Ledger.without_repeats(self, snapshot: Snapshot, may_have_cables: Bool) -> Snapshot {
  claim result.unit == snapshot.unit and result.at == snapshot.at
  claim every row in snapshot.readings {
    result.readings.has(row) or @repeats_gone_switch(snapshot.unit, row)
  }

  claim every row in result.readings {
    snapshot.readings.has(row) and (may_have_cables or not @repeats_gone_switch(snapshot.unit, row))
  }

  heard =
    @retired.filter(gone => gone.unit.is_same(snapshot.unit)).flat_map(gone => gone.last_readings)
  readings = snapshot.readings.filter(((name, row)) => {
    port_key = key(name)
    not heard.any(((kept, last)) => {
      is_repeat = last.at < row.at and last.uptime() == row.uptime() and kept == port_key
      has_counted = row.counters != last.counters and not row.counters.are_zero()
      is_repeat and not (may_have_cables and has_counted)
    })
  })

  Snapshot { ..snapshot, readings }
}

fn Ledger.take_home(edit self, snapshot: Snapshot, now: Moment, edit receipt: Receipt) {
  claim if succeeds { @has_taken(snapshot) or (old self).has_outlived(snapshot) }
  claim if succeeds {
    @descends_from(old self) and @has_only_seen(snapshot.at, old self)
  }

  claim before Socket.observe(_, _, gap, _) { gap == 24h * old @policy.max_gap_days }

  max_gap = days(@policy.max_gap_days)
  match @home_of(snapshot) {
    some(:current) =>
      @switches[key(snapshot.unit.name)].observe(snapshot, max_gap, now, edit receipt)
    some(:outgoing(position)) => @outgoing[position].observe(snapshot, max_gap, now, edit receipt)
    some(:retired(position)) => @pass_to_successor(position, snapshot, now, edit receipt)
    none => @add_switch(snapshot, max_gap, now, edit receipt)
  }
}

// Where a switch's stay under one name is on record.
type Home = current | outgoing(Size) | retired(Size)

spec fn Ledger.is_home(self, home: Home, snapshot: Snapshot) -> Bool {
  unit = snapshot.unit
  match home {
    :current => @switches.get(key(unit.name)) is some(current) and current.unit.is_same(unit)
    :outgoing(position) => @outgoing.get(position) is some(former) and former.unit.is_same(unit)
    :retired(position) =>
      @retired.get(position) is some(gone) and gone.unit.is_same(unit) and snapshot.at <= gone.at
  }
}

// A switch may have left its name and come back. A snapshot belongs to the latest of its stays that
// had begun by then, or else to the first.
fn Ledger.home_of(self, snapshot: Snapshot) -> Home? {
  claim if result is some(home) { @is_home(home, snapshot) }
  claim if result is none and @switches.get(key(snapshot.unit.name)) is some(current) {
    snapshot.at >= current.last_seen or @has_outlived(snapshot)
  }

  (unit, at) = (snapshot.unit, snapshot.at)
  var stays = List<(Moment, Home)>()
  if @switches.get(key(unit.name)) is some(current) {
    if current.unit.is_same(unit) {
      if at >= current.first_seen { return :current }
      stays.push((current.first_seen, :current))
    }

    for position, former in @outgoing {
      invariant every stay in stays { @is_home(stay.1, snapshot) }
      invariant if stays.is_empty() {
        not current.unit.is_same(unit)
          and (at >= current.last_seen
            or every other in @outgoing[..position] { not other.unit.is_same(unit) })
      }

      if at < current.last_seen and former.unit.is_same(unit) {
        stays.push((former.first_seen, :outgoing(position)))
      }
    }
  }

  spec live_stays = stays.size
  prove if live_stays == 0
      and @switches.get(key(unit.name)) is some(current)
      and at < current.last_seen {
    every former in @outgoing { not former.unit.is_same(unit) }
  }

  prove if live_stays == 0
      and @switches.get(key(unit.name)) is some(current)
      and at < current.last_seen {
    @has_outlived(snapshot)
  }

  for position, gone in @retired {
    invariant stays.size >= live_stays and every stay in stays { @is_home(stay.1, snapshot) }

    if at <= gone.at and gone.unit.is_same(unit) {
      stays.push((gone.stay?.span.from else Moment.epoch(), :retired(position)))
    }
  }

  stays.min_by(((began, _)) => (began > at, (began - at).abs()))?.1
}

// A switch that isn't on record takes its name, unless another has been exported under it since.
fn Ledger.add_switch(
  edit self,
  snapshot: Snapshot,
  max_gap: Duration,
  now: Moment,
  edit receipt: Receipt,
) {
  claim if succeeds {
    @has_taken(snapshot)
      or ((old @switches).get(key(snapshot.unit.name)) is some(was) and snapshot.at < was.last_seen)
  }

  claim if succeeds { @descends_from(old self) }

  unit = snapshot.unit
  if edit @switches.get(key(unit.name)) is some(current) {
    if snapshot.at < current.last_seen {
      current.review(snapshot, busy_namesakes(snapshot), :unknown_switch, now, edit receipt)
      return
    }

    if snapshot.at == current.last_seen {
      fail Refusal {
        message: "two switches are named {unit.name} at once: {current.unit.serial} in "
          + "{current.unit.closet}, and {unit.serial} in {unit.closet}",
      }
    }

    receipt.alerts.push(:changed_unit(current.unit, unit))
    @outgoing.push(replace(edit current, Switch(snapshot)))
  }

  edit added = @switches.get_or_insert_by(key(unit.name), () => Switch(snapshot))
  added.observe(snapshot, max_gap, now, edit receipt)
}

// A switch that had another's name for a while may have had its cables too, in the same ports. Its
// counters say nothing about them if they're zero.
fn busy_namesakes(snapshot: Snapshot) -> Map<NameKey, NameKey> {
  busy = snapshot.readings.filter(((_, reading)) => not reading.counters.are_zero())
  Map.of(busy, ((name, _)) => (key(name), key(name)))
}

// A switch's last export may turn up after it was replaced, and its traffic still counts.
fn Ledger.pass_to_successor(
  edit self,
  position: Size,
  late: Snapshot,
  now: Moment,
  edit receipt: Receipt,
) {
  news = @retired[position].take_news(late)
  gone = @retired[position]
  edit heir = if gone.successor is some(Successor { unit, .. })
      and @switches.get(key(unit.name)) is some(current)
      and gone.went_to(current) {
    @switches[key(unit.name)]
  } else if @outgoing.find_last_where(former => gone.went_to(former)) is some(at) {
    @outgoing[at]
  } else {
    receipt.from_former_switches += late.readings.size
    return
  }

  heir.review(news, gone.routes, gone.as_source(heir.unit), now, edit receipt)

  // The rows that it has had before are tallied as any others are that come a second time.
  receipt.count_as_late(late.readings.size - news.readings.size)
}
