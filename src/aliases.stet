// Until a renaming is confirmed, a switch's ports are on record under each of its names.
part of ledger

// A switch's record, and another of the same hardware from before or after a renaming.
data Alias { own: read Switch, other: read Switch }

fn Ledger.records(self) -> List<read Switch> {
  var records = List<read Switch>()
  for switch in @outgoing { records.push(switch) }
  for _, switch in @switches { records.push(switch) }
  records
}

fn Ledger.aliases(self) -> List<Alias> {
  records = @records()
  stays = records.map(switch => switch.stay())
  var by_serial = Map<NameKey, List<Size>>(), aliases = List<Alias>()
  for position, stay in stays {
    by_serial.get_or_insert(key(stay.unit.serial), []).push(position)
  }

  for own, stay in stays {
    for other in by_serial[key(stay.unit.serial)] {
      if stay.is_alias_of(stays[other]) {
        aliases.push(Alias { own: records[own], other: records[other] })
      }
    }
  }

  aliases
}

// Whether a port is marked under any name that its serial is on record under.
pub spec fn Ledger.is_marked_by_any_name(self, unit: Unit, port_name: Str) -> Bool {
  opaque
  (any _, switch in @switches { @marks_twin(switch, unit, key(port_name)) })
    or any switch in @outgoing { @marks_twin(switch, unit, key(port_name)) }
}

spec fn Ledger.marks_twin(self, switch: Switch, unit: Unit, port_key: NameKey) -> Bool {
  key(switch.unit.serial) == key(unit.serial)
    and switch.sockets.has(port_key)
    and @marks.has((key(switch.unit.name), port_key))
}

// The ports that have been in use under another name during their counts. Those counts are left
// alone, since a stack's new member looks like a renaming until it's all exported again.
pub fn Ledger.ports_used_elsewhere(self) -> Set<(Unit, NameKey)> {
  var ports = Set<(Unit, NameKey)>()
  for Alias { own, other } in @aliases() {
    for port_key, socket in own.sockets {
      if other.sockets.get(port_key) is some(twin) and socket.is_in_use_as(twin) {
        ports.add((own.unit, port_key))
      }
    }
  }

  ports
}

// Calls off a port's release under its switch's other names, and on the former switches of this
// name. Returns a stage that it had reached there.
fn Ledger.cancel_elsewhere(edit self, switch_name: Str, port_name: Str, now: Moment) -> Stage {
  (stay, port_key) = (@switch_named(switch_name).stay(), key(port_name))
  var was = Stage.watching
  for edit former in @outgoing {
    if key(former.unit.name) != key(switch_name) and not former.stay().is_alias_of(stay) {
      continue
    }

    if edit former.sockets.get(port_key) is some(socket) {
      was = socket.cancel_release(now) else was
    }
  }

  for _, edit other in @switches {
    if not other.stay().is_alias_of(stay) { continue }
    if edit other.sockets.get(port_key) is some(socket) {
      was = socket.cancel_release(now) else was
    }
  }

  was
}

// The switches that may have had the cables between two stays. Each is tied to one of those by its
// name or its serial, or else to another that is.
fn Ledger.records_between(self, earlier: Stay, later: Stay) -> List<Switch> {
  var rest = @records(), tied = List<Switch>(), units: List<Unit> = [earlier.unit, later.unit]
  rest.retain(switch => switch.stay().ends_between(earlier, later))
  while rest.find_where(switch => units.any(unit => unit.is_tied_to(switch.unit))) is some(at) {
    units.push(rest[at].unit)
    tied.push(rest.swap_remove(at))
  }

  tied
}
