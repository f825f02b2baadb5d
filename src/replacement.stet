// Carries a switch's marks, labels and evidence to the one that has its cables now.
part of ledger

pub data Handover {
  from: Unit,
  to: Unit,
  moved: Int,
  dropped: Int,
  marked: List<MarkedPort>,
  canceled: List<Cancellation>,  // By their ports on the new switch.
}

// A release that was called off, with the label that it was under.
pub data Cancellation { port_name: Text, was: Stage, label: Label }

// Moves each port's mark, count and stage to where its cable went. The two names are the same if
// the new switch took the old one's. With `may_drop`, an unmarked port needn't have a new place.
pub fn Ledger.replace_switch(
  edit self,
  old_name: Str,
  new_name: Str,
  cabling: Cabling,
  may_drop: Bool,
  now: Moment,
) -> Handover {
  // No replacement goes through without its marks and its counts, which take the planned routes.
  claim if succeeds { Ledger.carry_marks(new_name: new_name) returned _ }
  claim if succeeds { carry_counts returned _ }
  claim before Ledger.carry_marks(_, _, _, routes) {
    last plan_routes returned planned and identical(routes, planned)
  }

  claim before carry_counts(_, _, _, _, routes, _, _) {
    last plan_routes returned planned and identical(routes, planned)
  }

  // No release is carried onto a marked port.
  claim if succeeds {
    @switches.get(key(new_name)) is some(switch) and every port_key, socket in switch.sockets {
      if @marks.has((key(new_name), port_key)) { socket.stage is :watching }
    }
  }

  // No release is called off silently, whichever switch had it.
  claim if succeeds {
    last Ledger.take_replaced returned taken
      and last plan_routes returned planned
      and @switches.get(key(new_name)) is some(switch)
      and tells_of_carried(result.canceled, taken, switch, planned)
  }

  claim if succeeds {
    (old @switches).get(key(new_name)) is some(was)
      and @switches.get(key(new_name)) is some(switch)
      and tells_of_own(result.canceled, was, switch)
  }

  // A label follows its cable, and never lands on another.
  claim if succeeds {
    last Ledger.take_replaced returned taken
      and last plan_routes returned planned
      and (old @switches).get(key(new_name)) is some(was)
      and @switches.get(key(new_name)) is some(switch)
      and has_cables_labels(switch, was, taken, planned)
  }

  earlier = @take_replaced(old_name, new_name)
  incoming = copy @switch_named(new_name)
  routes = plan_routes(earlier, incoming, cabling)
  skipped = @records_between(earlier.stay(), incoming.stay())
  counts = @counts_for(incoming.unit, earlier, now)
  @carry_marks(earlier, new_name, routes)
  edit successor = @switches.get(key(new_name)) else panic("its routes have just been planned")
  carry_counts(counts, old_name, edit successor, new_name, routes, may_drop, now)
  spec carried = successor
  for between in skipped {
    invariant successor.has_labels_of(carried)

    successor.inherit_use(between, routes, now)
  }

  call_off_marked(edit successor, key(new_name), @marks, now)
  spec settled = successor
  @record_replacement(earlier, incoming, routes, now)
  @hand_down(left_behind(earlier, incoming.unit, routes), key(new_name), now)
  current = @switch_named(new_name)
  prove current.has_stages_of(settled) and current.has_labels_of(settled)
  proof labels_stay_carried(carried, current, incoming, counts, earlier, routes)
  Handover {
    from: earlier.unit,
    to: current.unit,
    moved: routes.size,
    dropped: earlier.sockets.size - routes.size,
    marked: @marked_ports(current, _ => true),
    canceled: cancellations(earlier, incoming, current, routes),
  }
}

// Switches that shared a name are taken newest first, so that no count skips over one's traffic.
fn Ledger.take_replaced(edit self, old_name: Str, new_name: Str) -> Switch {
  position = @outgoing.find_last_where(switch => key(switch.unit.name) == key(old_name))
  if key(old_name) == key(new_name) {
    return @outgoing.remove(position
      else fail Refusal { message: "no export has shown a new switch named {new_name}" })
  }

  if position is none {
    return @switches.swap_remove(key(old_name)) else fail no_such_switch(old_name)
  }

  // If other hardware has taken a renamed switch's old name, the serial says which one is meant.
  serial = key(@switch_named(new_name).unit.serial)
  if key(@switch_named(old_name).unit.serial) != serial
      and @outgoing.find_last_where(
        former => key(former.unit.name) == key(old_name) and key(former.unit.serial) == serial
      ) is some(renamed) {
    return @outgoing.remove(renamed)
  }

  fail Refusal { message: "replace or retire the earlier switch named {old_name} first" }
}

// The new port for each old one that has a place.
fn plan_routes(earlier: Switch, successor: Switch, cabling: Cabling) -> Map<NameKey, NameKey> {
  claim if succeeds {
    every from, _ in earlier.sockets {
      if cabling.destination(from) is some(to) and successor.sockets.has(to) {
        result.get(from) == to
      } else {
        not result.has(from)
      }
    }
  }

  for from, to in cabling.moves {
    if not earlier.sockets.has(from) {
      fail Refusal { message: "the old switch has no port named {Text(from)}" }
    }

    if not successor.sockets.has(to) {
      fail Refusal { message: "the new switch has no port named {Text(to)}" }
    }
  }

  var routes = Map<NameKey, NameKey>()
  for from, _ in earlier.sockets {
    invariant every done: NameKey {
      routes.get(done)
        == if earlier.sockets.has(done)
            and not _rest.has(done)
            and cabling.destination(done) is some(to)
            and successor.sockets.has(to) {
              to
            } else {
              none
            }
    }

    if cabling.destination(from) is some(to) and successor.sockets.has(to) { routes[from] = to }
  }

  routes
}

// The switches that may have had the cables between two stays. Each is tied to one of those by its
// name or its serial, or else to another that is.
fn Ledger.records_between(self, earlier: Stay, later: Stay) -> List<Switch> {
  var rest = @records(), tied = List<Switch>(), units: List<Unit> = [earlier.unit, later.unit]
  rest.retain(switch => switch.stay().ends_between(earlier, later))
  while rest.find_where(switch => units.any(unit => unit.is_tied_to(switch.unit))) is some(at) {
    units.push(rest[at].unit)
    tied.push(rest.swap_remove(at))
  }

  tied
}

// A switch's counts as its successor takes them over. Its other names can't block the ports of
// another serial, so their limits go with the cables, and traffic beside it restarts them.
fn Ledger.counts_for(self, successor: Unit, earlier: Switch, now: Moment) -> Switch {
  claim result.has_labels_of(earlier)

  var counts = copy earlier
  if key(successor.serial) == key(earlier.unit.serial) { return counts }
  stay = earlier.stay()
  same_ports = Map.of(earlier.sockets.keys(), port_key => (port_key, port_key))
  for other in @records() {
    if other.stay().is_beside(stay) { counts.inherit_use(other, same_ports, now) }
    counts.take_limits(other, now)
  }

  counts
}

fn Ledger.carry_marks(edit self, earlier: Switch, new_name: Str, routes: Map<NameKey, NameKey>) {
  // Every marked port has a place on the new switch, and that place is marked.
  claim if succeeds {
    every from, _ in earlier.sockets {
      if (old @marks).has((key(earlier.unit.name), from)) {
        routes.get(from) is some(to) and @marks.has((key(new_name), to))
      }
    }
  }

  before = copy @marks
  (old_key, new_key) = (key(earlier.unit.name), key(new_name))
  for from, socket in earlier.sockets {
    mark = before.get((old_key, from)) else continue
    to = routes.get(from) else fail Refusal {
      message: "{earlier.unit.name} {socket.name} is marked {mark.name}: give its new port with --map",
    }

    @marks[(new_key, to)] = mark
  }
}

// Whether each port that got a cable has that cable's label, and the rest have their own.
spec fn has_cables_labels(
  current: Switch,
  incoming: Switch,
  earlier: Switch,
  routes: Map<NameKey, NameKey>,
) -> Bool {
  opaque
  every to, target in current.sockets {
    if any from, _ in earlier.sockets { routes.get(from) == to } {
      any from, socket in earlier.sockets {
        routes.get(from) == to and target.label == socket.label
      }
    } else {
      incoming.sockets.get(to)?.label == target.label
    }
  }
}

fn carry_counts(
  earlier: Switch,
  old_name: Str,
  edit successor: Switch,
  new_name: Str,
  routes: Map<NameKey, NameKey>,
  may_drop: Bool,
  now: Moment,
) {
  // Each port that gets a cable takes over from the one that had it, and the rest are left alone.
  claim if succeeds {
    every to, target in successor.sockets {
      if any from, _ in earlier.sockets { routes.get(from) == to } {
        any from, socket in earlier.sockets { routes.get(from) == to and target.is_heir_of(socket) }
      } else {
        (old successor).sockets.get(to) == target
      }
    }
  }

  claim if succeeds { has_cables_labels(successor, old successor, earlier, routes) }

  for old_port, socket in earlier.sockets {
    invariant every to, target in successor.sockets {
      if any from, _ in earlier.sockets { not _rest.has(from) and routes.get(from) == to } {
        any from, done in earlier.sockets { routes.get(from) == to and target.is_heir_of(done) }
      } else {
        (old successor).sockets.get(to) == target
      }
    }

    if routes.get(old_port) is some(new_port) {
      edit target = successor.sockets.get(new_port) else panic("a route ends at a known port")
      if target.history.latest.at < socket.history.latest.at {
        fail Refusal { message: "import a newer reading of {new_name} {target.name} first" }
      }

      target.follow(socket, now)
      if key(old_name) == key(new_name) and earlier.sockets.get(new_port) is some(namesake) {
        target.note_labels_of(namesake, now)
      }
    } else if not may_drop {
      fail Refusal {
        message: "{old_name} {socket.name} has no place on the new switch: use --map or --drop-rest",
      }
    }
  }
}

fn call_off_marked(edit switch: Switch, name: NameKey, marks: Map<Address, Mark>, now: Moment) {
  claim every port_key, socket in switch.sockets {
    if marks.has((name, port_key)) {
      socket.stage is :watching
    } else {
      (old switch).sockets.get(port_key) == socket
    }
  }

  claim switch.has_labels_of(old switch)

  for port_key, edit socket in switch.sockets {
    invariant every done, was in switch.sockets {
      if marks.has((name, done)) and not _rest.has(done) {
        was.stage is :watching
      } else {
        (old switch).sockets.get(done) == was
      }
    }

    if marks.has((name, port_key)) { _ = socket.cancel_release(now) }
  }
}

// Keeps what a replaced switch's late exports and its other names still need.
fn Ledger.record_replacement(
  edit self,
  earlier: Switch,
  successor: Switch,
  routes: Map<NameKey, NameKey>,
  now: Moment,
) {
  claim identical(self, Ledger { ..old self, retired: @retired })

  for edit gone in @retired {
    if not gone.went_to(earlier) { continue }
    onward = gone.routes.filter_map((from, via) => (from, try routes.get(via)))
    gone.hand_to(successor, Map.of_pairs(onward))
  }

  var replaced = @retirement_of(earlier, successor.unit, now)
  replaced.hand_to(successor, routes)
  replaced.first_successor = Successor(successor)
  replaced.other_names = @names_left_by(replaced)
  for port_key, socket in earlier.sockets {
    replaced.counts[port_key] = socket.set_aside + [socket.history]
  }

  @retired.push(replaced)
  @forget_other_names(key(earlier.unit.serial))
}

// A replaced switch, with just the sockets that don't go on as themselves in its successor.
fn left_behind(earlier: Switch, successor: Unit, routes: Map<NameKey, NameKey>) -> Switch {
  var left = copy earlier
  if key(successor.serial) == key(earlier.unit.serial) {
    left.sockets.retain((port_key, _) => routes.get(port_key) != port_key)
  }

  left
}

// Whether a port's release, if it had one, either goes on or is listed.
spec fn tells_of(canceled: [Cancellation], was: Socket, socket: Socket) -> Bool {
  was.stage is :watching
    or socket.stage == was.stage
    or canceled.has(Cancellation { port_name: socket.name, was: was.stage, label: was.label })
}

spec fn tells_of_carried(
  canceled: [Cancellation],
  earlier: Switch,
  current: Switch,
  routes: Map<NameKey, NameKey>,
) -> Bool {
  every from, was in earlier.sockets {
    if routes.get(from) is some(to) and current.sockets.get(to) is some(socket) {
      tells_of(canceled, was, socket)
    }
  }
}

spec fn tells_of_own(canceled: [Cancellation], incoming: Switch, current: Switch) -> Bool {
  every port_key, was in incoming.sockets {
    current.sockets.get(port_key) is some(socket) and tells_of(canceled, was, socket)
  }
}

// Compares both switches' stages from before a replacement with those that it has left, so that no
// reason for calling one off is missed.
fn cancellations(
  earlier: Switch,
  incoming: Switch,
  current: Switch,
  routes: Map<NameKey, NameKey>,
) -> List<Cancellation> {
  claim tells_of_carried(result, earlier, current, routes)
  claim tells_of_own(result, incoming, current)

  carried = earlier.sockets.filter_map((from, was) => {
    socket = current.sockets[try routes.get(from)]
    if was.stage is :watching or socket.stage == was.stage { return none }
    Cancellation { port_name: socket.name, was: was.stage, label: was.label }
  })

  // A port that gets a cable loses its own release, even if the cable's is just like it.
  recabled = Set.of(routes.values())
  own = incoming.sockets.filter_map((port_key, was) => {
    socket = current.sockets[port_key]
    goes_on = socket.stage == was.stage and not recabled.has(port_key)
    if was.stage is :watching or goes_on { return none }
    Cancellation { port_name: socket.name, was: was.stage, label: was.label }
  })

  (carried + own).sorted_by(canceled => sort_key(canceled.port_name))
}
