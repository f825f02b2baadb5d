// A switch's ports are on record under each of its names, until `replace` joins them. Those with
// the same serial and port name are one socket.
part of ledger

fn Ledger.records(self) -> List<read Switch> {
  var records = List<read Switch>()
  for switch in @outgoing { records.push(switch) }
  for _, switch in @switches { records.push(switch) }
  records
}

fn positions_by_serial(records: [read Switch]) -> Map<NameKey, List<Size>> {
  var positions = Map<NameKey, List<Size>>()
  for position, switch in records {
    positions.get_or_insert(key(switch.unit.serial), []).push(position)
  }

  positions
}

// Whether a port is marked under any name that its serial is on record under.
pub spec fn Ledger.is_marked_by_any_name(self, unit: Unit, port_name: Str) -> Bool {
  opaque
  (any _, switch in @switches { @marks_twin(switch, unit, key(port_name)) })
    or any switch in @outgoing { @marks_twin(switch, unit, key(port_name)) }
}

spec fn Ledger.marks_twin(self, switch: Switch, unit: Unit, port_key: NameKey) -> Bool {
  key(switch.unit.serial) == key(unit.serial)
    and switch.sockets.has(port_key)
    and @marks.has((key(switch.unit.name), port_key))
}

// The place of each socket that's marked, under whichever name.
pub fn Ledger.marked_sockets(self) -> Set<Place> {
  claim every unit: Unit, port_name: Text {
    if @is_marked_by_any_name(unit, port_name) {
      result.has(Place { serial: key(unit.serial), port_key: key(port_name) })
    }
  }

  var sockets = Set<Place>()
  for position, switch in @outgoing {
    invariant every done in @outgoing[..position] { @has_marks_in(sockets, done) }

    sockets.extend(@sockets_marked_on(switch))
  }

  for _, switch in @switches {
    invariant every done in @outgoing { @has_marks_in(sockets, done) }
    invariant every name, done in @switches { _rest.has(name) or @has_marks_in(sockets, done) }

    sockets.extend(@sockets_marked_on(switch))
  }

  @add_other_places(edit sockets)
  sockets
}

spec fn Ledger.has_marks_in(self, sockets: Set<Place>, switch: Switch) -> Bool {
  every port_key, _ in switch.sockets {
    if @marks.has((key(switch.unit.name), port_key)) {
      sockets.has(Place { serial: key(switch.unit.serial), port_key })
    }
  }
}

fn Ledger.sockets_marked_on(self, switch: Switch) -> List<Place> {
  claim every port_key, _ in switch.sockets {
    if @marks.has((key(switch.unit.name), port_key)) {
      result.has(Place { serial: key(switch.unit.serial), port_key })
    }
  }

  (name, serial) = (key(switch.unit.name), key(switch.unit.serial))
  marked = switch.sockets.keys().filter(port_key => @marks.has((name, port_key)))
  marked.map(port_key => Place { serial, port_key })
}

// If a switch is replaced under just one of its names, each socket is on record twice: in its old
// place under the other name, and in its new one.
fn Ledger.add_other_places(self, edit sockets: Set<Place>) {
  claim every socket in old sockets { sockets.has(socket) }

  moves = @unsettled_moves()
  if moves.is_empty() { return }
  for switch in @records() {
    for place in @sockets_marked_on(switch) { sockets.add_all(@places_of(switch, place, moves)) }
  }
}

// Where a cable went, by the replacement that's at this position among the retired switches.
data Move { replacement: Size, from: Place, to: Place }

// The moves of each replacement that has left another name on record, by either of their ends.
fn Ledger.unsettled_moves(self) -> Map<Place, List<Move>> {
  records = @records()
  by_serial = positions_by_serial(records)
  var moves = Map<Place, List<Move>>()
  for replacement, gone in @retired {
    successor = gone.successor?.unit else continue
    (old_serial, new_serial) = (key(gone.unit.serial), key(successor.serial))
    left = by_serial.get(old_serial) else continue
    if not left.any(at => gone.is_survived_by(records[at])) { continue }
    for from, to in gone.routes {
      move = Move {
        replacement,
        from: Place { serial: old_serial, port_key: from },
        to: Place { serial: new_serial, port_key: to },
      }

      for end in [move.from, move.to] { moves.get_or_insert(end, []).push(move) }
    }
  }

  moves
}

// Every place where the socket in one of this switch's ports is on record.
fn Ledger.places_of(self, switch: Switch, own: Place, moves: Map<Place, List<Move>>) -> Set<Place> {
  var places = Set<Place>(), pending: List<Place> = [own], crossed = Set<Size>()
  while pending.pop() is some(place) {
    places.add(place)
    for Move { replacement, from, to } in moves.get(place) else continue {
      // Within one serial, a port may be where one cable was and where another has gone.
      is_anothers = from.serial == own.serial
        and to.serial == own.serial
        and (place == from) != @retired[replacement].is_survived_by(switch)
      if not is_anothers and crossed.add(replacement) {
        pending.push(if place == from { to } else { from })
      }
    }
  }

  places
}

// Notes the end of a mark on the ports that had it, and in their sockets' other places. The same
// place under another name is left to `last_unmarks`, since `replace` may give it another cable.
fn Ledger.note_unmark(edit self, name: NameKey, port_key: NameKey, now: Moment) {
  moves = @unsettled_moves()
  var places = Set<Place>()
  for switch in @records() {
    if key(switch.unit.name) != name or not switch.sockets.has(port_key) { continue }
    own = switch.unit.place(port_key)
    places.add_all(@places_of(switch, own, moves).filter(place => place != own))
  }

  for edit former in @outgoing { former.note_unmark((name, port_key), places, now) }
  for _, edit switch in @switches { switch.note_unmark((name, port_key), places, now) }
}

// When each socket was last unmarked. That goes for names that have come on record since.
pub fn Ledger.last_unmarks(self) -> Map<Place, Moment> {
  var times = Map<Place, Moment>()
  for switch in @records() {
    for port_key, socket in switch.sockets {
      at = socket.unmarked_at else continue
      edit last = times.get_or_insert(switch.unit.place(port_key), at)
      last = max(last, at)
    }
  }

  times
}

// The ports that have been in use under another name during their counts. Those counts are left
// alone until `replace`.
pub fn Ledger.ports_used_elsewhere(self) -> Set<(Unit, NameKey)> {
  records = @records()
  by_serial = positions_by_serial(records)
  var ports = Set<(Unit, NameKey)>()
  for own, switch in records {
    others = by_serial[key(switch.unit.serial)].filter(other => other != own)
    for port_key, socket in switch.sockets {
      is_used = others.any(
        other => records[other].sockets.get(port_key) is some(twin) and socket.is_in_use_as(twin)
      )
      if is_used { ports.add((switch.unit, port_key)) }
    }
  }

  ports
}

// Calls off a port's release under its switch's other names, and on the former switches of this
// name. Returns a stage that it had reached there.
fn Ledger.cancel_elsewhere(edit self, switch_name: Str, port_name: Str, now: Moment) -> Stage {
  unit = copy @switch_named(switch_name).unit
  port_key = key(port_name)
  var was = Stage.watching
  for edit former in @outgoing {
    if former.unit.is_tied_to(unit) and edit former.sockets.get(port_key) is some(socket) {
      was = socket.cancel_release(now) else was
    }
  }

  for name, edit other in @switches {
    if name == key(switch_name) or key(other.unit.serial) != key(unit.serial) { continue }
    if edit other.sockets.get(port_key) is some(socket) {
      was = socket.cancel_release(now) else was
    }
  }

  was
}
