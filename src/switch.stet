// One switch and its ports.
import bytes { Bytes }
import ./exports { Snapshot, Unit }
import ./labels { Label }
import ./names { Address, NameKey, Place, key }
import ./renaming { Stay, Trail }
import ./socket { Outcome, Socket, Source, Stage }
import ./span { Span }

pub data Switch {
  unit: Unit,
  first_seen: Moment,
  last_seen: Moment,
  sockets: Map<NameKey, Socket> = Map(),
  // Times between two of its answers. Only those that it spent under another name are saved.
  absences: List<Span> = [],
}

pub Switch is Bytes {
  version = 2

  // Its oldest count is the earliest sign of it that's left.
  fn upgrade(take old: SwitchV1) -> Switch {
    var first_seen = old.last_seen
    for _, socket in old.sockets { first_seen = min(first_seen, socket.history.first.at) }
    Switch { unit: old.unit, first_seen, last_seen: old.last_seen, sockets: old.sockets }
  }
}

data SwitchV1 { unit: Unit, last_seen: Moment, sockets: Map<NameKey, Socket> = Map() }

pub SwitchV1 is Bytes

pub fn Switch.new(first: Snapshot) -> Switch {
  Switch { unit: first.unit, first_seen: first.at, last_seen: first.at }
}

// The time of its latest reading that isn't a repeat.
pub fn Switch.answered_at(self) -> Moment {
  claim every _, socket in @sockets { socket.answered_at() <= result }
  claim @sockets.is_empty() or any _, socket in @sockets { socket.answered_at() == result }

  var latest: Moment? = none
  for _, socket in @sockets {
    at = socket.answered_at()
    latest = max(latest else at, at)
  }

  latest else @last_seen
}

// A poller may go on repeating a switch's last answer under a name that it no longer has.
fn Switch.span(self) -> Span {
  Span { from: @first_seen, to: max(@first_seen, @answered_at()) }
}

pub fn Switch.stay(self) -> Stay {
  claim result.unit == @unit and result.absences == @absences
  claim result.span.from == @first_seen and result.span.to == max(@first_seen, @answered_at())

  Stay { unit: @unit, span: @span(), absences: @absences }
}

pub fn Switch.prune_absences(edit self, trails: Map<NameKey, Trail>) {
  trail = trails[key(@unit.serial)]
  @absences.retain(absence => trail.has_stay_within(absence))
}

// Something in an import that an administrator has to act on.
pub type Alert =
  | canceled(unit: Unit, port_name: Text, was: Stage, label: Label)
  | changed_unit(was: Unit, now: Unit)

// What an import did.
pub data Receipt {
  new_ports: Int = 0,
  outcomes: Map<Outcome, Int> = Map(),
  from_former_switches: Int = 0,
  alerts: List<Alert> = [],
}

pub fn Receipt.record(edit self, outcome: Outcome, unit: Unit, socket: Socket, was: Stage) {
  @outcomes.increment(outcome)
  if socket.stage != was {
    @alerts.push(:canceled(unit, socket.name, was, socket.label))
  }
}

pub fn Receipt.count_as_late(edit self, rows: Int) {
  if rows > 0 { @outcomes.get_or_insert(:late, 0) += rows }
}

pub spec fn Switch.descends_from(self, before: Switch) -> Bool {
  @unit == before.unit and every port_key, was in before.sockets {
    @sockets.get(port_key) is some(socket) and socket.descends_from(was)
  }
}

pub spec fn Switch.has_labels_of(self, before: Switch) -> Bool {
  every port_key: NameKey {
    @sockets.get(port_key)?.label == before.sockets.get(port_key)?.label
  }
}

// Whether it's the same switch with the same ports, whatever has become of their counts.
pub spec fn Switch.has_ports_of(self, before: Switch) -> Bool {
  @unit == before.unit and every port_key: NameKey {
    @sockets.get(port_key)?.name == before.sockets.get(port_key)?.name
  }
}

pub spec fn Switch.has_stages_of(self, before: Switch) -> Bool {
  every port_key: NameKey {
    @sockets.get(port_key)?.stage == before.sockets.get(port_key)?.stage
  }
}

pub spec fn Switch.has_shutdowns_of(self, other: Switch) -> Bool {
  if key(@unit.serial) == key(other.unit.serial) {
    every port_key, socket in @sockets {
      if other.sockets.get(port_key) is some(twin) { socket.has_shutdown_of(twin) }
    }
  }
}

pub spec fn Switch.has_taken(self, snapshot: Snapshot) -> Bool {
  every row in snapshot.readings {
    @sockets.get(key(row.0)) is some(socket) and socket.has_taken(row.1)
  }
}

pub fn Switch.observe(
  edit self,
  snapshot: Snapshot,
  max_gap: Duration,
  now: Moment,
  edit receipt: Receipt,
) {
  claim @has_taken(snapshot) and @descends_from(old self)
  claim @last_seen == max(old @last_seen, snapshot.at)

  // No port gets another's row.
  claim every port_key: NameKey {
    @sockets.get(port_key) == (old @sockets).get(port_key)
      or any row in snapshot.readings { key(row.0) == port_key }
  }

  from = @span().to
  var to = from
  @first_seen = min(@first_seen, snapshot.at)
  @last_seen = max(@last_seen, snapshot.at)
  for position, (name, reading) in snapshot.readings {
    invariant every row in snapshot.readings[..position] {
      @sockets.get(key(row.0)) is some(socket) and socket.has_taken(row.1)
    }

    port_key = key(name)
    if edit @sockets.get(port_key) is some(socket) {
      was = socket.stage
      outcome = socket.observe(reading, max_gap, now)
      to = max(to, socket.answered_at())
      receipt.record(outcome, snapshot.unit, socket, was)
    } else {
      @sockets[port_key] = Socket(name, reading)
      to = max(to, reading.at)
      receipt.new_ports += 1
    }
  }

  if to > from { @absences.push(Span { from, to }) }
}

// Checks the counts against a late snapshot of the switch whose cables this one has now.
pub fn Switch.review(
  edit self,
  late: Snapshot,
  routes: Map<NameKey, NameKey>,
  source: Source,
  now: Moment,
  edit receipt: Receipt,
) {
  claim @descends_from(old self) and @last_seen == old @last_seen

  // Traffic on the old port starts its cable's present port over.
  claim every row in late.readings {
    if routes.get(key(row.0)) is some(to)
        and (old @sockets).get(to) is some(was)
        and was.history.is_broken_by(row.1)
        and source.fit(key(row.0), row.1) is :unknown {
      @sockets.get(to) is some(socket) and socket.is_starting_over()
    }
  }

  for position, (name, reading) in late.readings {
    invariant @descends_from(old self)
    invariant every to, was in old @sockets {
      @sockets.get(to) is some(socket)
        and (socket.history.has_count_of(was.history) or socket.is_starting_over())
    }

    invariant every row in late.readings[..position] {
      if routes.get(key(row.0)) is some(to)
          and (old @sockets).get(to) is some(was)
          and was.history.is_broken_by(row.1)
          and source.fit(key(row.0), row.1) is :unknown {
        @sockets.get(to) is some(socket) and socket.is_starting_over()
      }
    }

    from = key(name)
    if routes.get(from) is some(port_key) and edit @sockets.get(port_key) is some(socket) {
      was = socket.stage
      outcome = socket.review(reading, now, source.fit(from, reading))
      receipt.record(outcome, @unit, socket, was)
    } else {
      receipt.from_former_switches += 1
    }
  }
}

// Starts over each port whose cable was used on a switch that it passed on its way here, in its old
// place or its new one. Each port takes that switch's limits too.
pub fn Switch.inherit_use(edit self, skipped: Switch, routes: Map<NameKey, NameKey>, now: Moment) {
  claim @has_labels_of(old self)

  for from, to in routes {
    edit socket = @sockets.get(to) else panic("a route ends at a known port")
    for port_key in [from, to] {
      twin = skipped.sockets.get(port_key) else continue
      if socket.is_outdated_by(twin) { socket.start_over(:traffic, now) }
      socket.take_limits(twin, now)
    }
  }
}

// Takes over what's left to undo on the sockets that it shares with a switch that's gone.
pub fn Switch.inherit_shutdowns(edit self, gone: Switch, now: Moment) {
  claim @has_shutdowns_of(gone)
  claim @has_ports_of(old self) and @has_stages_of(old self) and @has_labels_of(old self)

  if key(@unit.serial) != key(gone.unit.serial) { return }
  for port_key, edit socket in @sockets {
    invariant every done, heir in @sockets {
      _rest.has(done) or if gone.sockets.get(done) is some(twin) { heir.has_shutdown_of(twin) }
    }

    if gone.sockets.get(port_key) is some(twin) { socket.inherit_shutdown(twin, now) }
  }
}

// Takes over the limits on the sockets that it shares with another switch.
pub fn Switch.take_limits(edit self, other: Switch, now: Moment) {
  claim @has_ports_of(old self) and @has_labels_of(old self)

  if key(@unit.serial) != key(other.unit.serial) { return }
  for port_key, edit socket in @sockets {
    if other.sockets.get(port_key) is some(twin) { socket.take_limits(twin, now) }
  }
}

// The mark was at one address, and also blocked these other places.
pub fn Switch.note_unmark(edit self, marked: Address, others: Set<Place>, now: Moment) {
  (marked_name, marked_port) = marked
  serial = key(@unit.serial)
  var ports = others.filter_map(place => if place.serial == serial { place.port_key } else { none })
  if key(@unit.name) == marked_name { ports.push(marked_port) }
  for port_key in ports {
    if edit @sockets.get(port_key) is some(socket) { socket.note_unmark(now) }
  }
}
