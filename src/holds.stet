// Marked ports that can't be accounted for, and the proposals that they hold.
part of ledger

pub data MarkedPort { unit: Unit, name: Text, mark: Mark, label: Label, answered_at: Moment }

pub type Holds {
  // The marked ports that have dropped out of the exports or missed one, or whose switch has been
  // renamed.
  pub readonly missing: List<MarkedPort> = [],
  closets: Set<NameKey> = Set(),
  switch_names: Set<NameKey> = Set(),
}

pub fn Holds.covers(self, unit: Unit) -> Bool {
  @closets.has(key(unit.closet)) or @switch_names.has(key(unit.name))
}

// A missing port's cable may now be in any port nearby, so none of those can be proposed.
fn Holds.cover(edit self, unit: Unit) {
  claim @includes(old self) and @surrounds(unit)

  @closets.add(key(unit.closet))
  @switch_names.add(key(unit.name))
}

spec fn is_near(unit: Unit, other: Unit) -> Bool {
  key(unit.closet) == key(other.closet) or key(unit.name) == key(other.name)
}

spec fn Ledger.is_marked(self, switch: Switch, socket: Socket) -> Bool {
  @marks.has((key(switch.unit.name), key(socket.name)))
}

spec fn Ledger.has_marked_port(self, switch: Switch) -> Bool {
  any _, socket in switch.sockets { @is_marked(switch, socket) }
}

spec fn is_renamed_at_all(stays: [Stay], left: Stay) -> Bool {
  any later in stays { renaming.was_renamed(stays, left, key(later.unit.name)) }
}

// Whether a switch has been renamed, and its sockets may now be on this unit or in its closet.
spec fn Ledger.has_moved_near(self, stays: [Stay], left: Stay, unit: Unit) -> Bool {
  opaque
  is_near_last = any last in stays {
    key(last.unit.serial) == key(left.unit.serial)
      and renaming.is_last(stays, last)
      and is_near(last.unit, unit)
  }

  is_renamed_at_all(stays, left)
    and (is_near(left.unit, unit)
      or is_near_last
      or renaming.was_renamed(stays, left, key(unit.name)))
}

// Whether a marked cable that's in no current export could be in one of this unit's ports.
pub spec fn Ledger.may_hide_marked_cable(self, unit: Unit, now: Moment) -> Bool {
  opaque
  (any _, switch in @switches { @has_stale_mark(switch, now) and is_near(switch.unit, unit) })
    or (any switch in @outgoing { @has_marked_port(switch) and is_near(switch.unit, unit) })
    or (any _, switch in @switches {
      @has_marked_port(switch) and @has_moved_near(@stays(), switch.stay(), unit)
    })
    or (any switch in @outgoing {
      @has_marked_port(switch) and @has_moved_near(@stays(), switch.stay(), unit)
    })
}

spec fn Ledger.has_stale_mark(self, switch: Switch, now: Moment) -> Bool {
  any _, socket in switch.sockets {
    @is_marked(switch, socket)
      and (now - socket.answered_at() > 24h * @policy.fresh_days
        or @has_export_since(key(switch.unit.closet), socket.answered_at()))
  }
}

// Whether a port in this closet, whose latest true answer is from this time, has missed an export.
spec fn Ledger.has_export_since(self, closet: NameKey, answer: Moment) -> Bool {
  opaque
  (any _, switch in @switches { polling.shows_export_since(switch, closet, answer) })
    or any switch in @outgoing { polling.shows_export_since(switch, closet, answer) }
}

fn Ledger.rounds(self) -> Rounds {
  claim every closet: NameKey, answer: Moment {
    if @has_export_since(closet, answer) { result.have_passed(closet, answer) }
  }

  var rounds = Rounds()
  for position, switch in @outgoing {
    invariant every done in @outgoing[..position] { rounds.include(done) }

    rounds.add(switch)
  }

  for _, switch in @switches {
    invariant every done in @outgoing { rounds.include(done) }
    invariant every name, done in @switches { _rest.has(name) or rounds.include(done) }

    rounds.add(switch)
  }

  for gone in @retired {
    if gone.passed is some(answer) { rounds.pass(key(gone.unit.closet), answer) }
  }

  rounds
}

pub fn Ledger.holds(self, now: Moment) -> Holds {
  claim every unit: Unit {
    if @may_hide_marked_cable(unit, now) { result.covers(unit) }
  } by {
    guards_are_enough(self, result, unit, now)
  }

  trails = renaming.trails_by_serial(@stays())
  rounds = @rounds()
  var holds = Holds {}
  for position, switch in @outgoing {
    invariant every done in @outgoing[..position] {
      holds.guards(self, done, @has_marked_port(done))
    }

    @hold_for(switch, _ => true, trails, edit holds)
  }

  for name, switch in @switches {
    invariant every done in @outgoing { holds.guards(self, done, @has_marked_port(done)) }
    invariant every done_name, done in @switches {
      _rest.has(done_name) or holds.guards(self, done, @has_stale_mark(done, now))
    }

    closet = key(switch.unit.closet)
    @hold_for(
      switch,
      socket => not socket.is_observed(@policy, now)
        or rounds.have_passed(closet, socket.answered_at()),
      trails,
      edit holds,
    )
    prove holds.guards(self, switch, @has_stale_mark(switch, now))
    spec before = holds
    if @is_marked_under_new_name(switch, trails) { holds.switch_names.add(name) }
    prove holds.includes(before)
  }

  spec before = holds
  holds.closets.add_all(@closets_moved_to(holds.missing))
  prove holds.includes(before)
  holds
}

// Where the switches are now that have left a missing port's closet since it last answered.
fn Ledger.closets_moved_to(self, missing: [MarkedPort]) -> Set<NameKey> {
  if missing.is_empty() { return Set() }
  var since = Map<NameKey, Moment>()
  for port in missing {
    edit earliest = since.get_or_insert(key(port.unit.closet), port.answered_at)
    earliest = min(earliest, port.answered_at)
  }

  stops = @records().map(switch => Stop { stay: switch.stay() })
    + @retired.filter_map(gone => Stop { stay: try gone.stay, successor: gone.next_switch() })
  departures.present_closets(stops, since)
}

fn Ledger.is_marked_under_new_name(self, switch: Switch, trails: Map<NameKey, Trail>) -> Bool {
  trails[key(switch.unit.serial)].later_names(switch.stay()).any(later => {
    switch.sockets.any((port_key, _) => @marks.has((later, port_key)))
  })
}

// Adds one switch's missing marked ports, and what they hold.
fn Ledger.hold_for(
  self,
  switch: Switch,
  is_missing: pure fn(Socket) -> Bool,
  trails: Map<NameKey, Trail>,
  edit holds: Holds,
) {
  proved require renaming.are_trails_of(trails, @stays()) and @stays().has(switch.stay())
  claim holds.includes(old holds)
  claim holds.guards(
    self,
    switch,
    switch.sockets.any((_, socket) => @is_marked(switch, socket) and is_missing(socket)),
  )

  trail = trails[key(switch.unit.serial)]
  later_names = trail.later_names(switch.stay())
  is_renamed = not later_names.is_empty()
  prove trail.gathers(@stays(), key(switch.stay().unit.serial))
  prove if is_renamed_at_all(@stays(), switch.stay()) { is_renamed }
  missing = @marked_ports(switch, socket => is_renamed or is_missing(socket))
  prove every _, socket in switch.sockets {
    if @is_marked(switch, socket) and (is_renamed or is_missing(socket)) { not missing.is_empty() }
  }

  if missing.is_empty() { return }
  holds.missing += missing
  holds.cover(switch.unit)
  prove holds.includes(old holds) and holds.surrounds(switch.unit)

  // Once the whole switch is missing, a name that was exported beside it may have been its next.
  has_stopped = switch.sockets.all((_, socket) => is_missing(socket))
  outlasting = trail.names_outlasting(switch.stay())
  if not is_renamed and (not has_stopped or outlasting.is_empty()) { return }
  latest = trail.latest_units()
  prove trail.gathers(@stays(), key(switch.unit.serial))
  prove renaming.has_last_units(latest, @stays(), key(switch.unit.serial))
  var traced = Holds { switch_names: Set.of(outlasting) }
  @hold_later_places(later_names, latest, edit traced)
  prove traced.follows(@stays(), switch.stay())
  @hold_onward(switch.stay(), trails, edit traced)
  holds.closets.add_all(traced.closets)
  holds.switch_names.add_all(traced.switch_names)
  prove holds.includes(traced)
  prove holds.follows(@stays(), switch.stay())
}

fn Ledger.hold_later_places(self, names: [NameKey], latest: [Unit], edit holds: Holds) {
  claim holds.includes(old holds)
  claim every name in names { holds.switch_names.has(name) }
  claim every unit in latest { holds.surrounds(unit) }

  // Under each later name the marked sockets themselves have no mark.
  holds.switch_names.extend(names)
  for position, unit in latest {
    invariant every done in latest[..position] { holds.surrounds(done) }

    holds.cover(unit)
    for gone in @retired {
      if gone.unit == unit and gone.successor is some(successor) { holds.cover(successor.unit) }
    }
  }
}

// Other hardware may have taken over a traced name with its cables, and been renamed in its turn.
fn Ledger.hold_onward(self, left: Stay, trails: Map<NameKey, Trail>, edit traced: Holds) {
  claim traced.includes(old traced)

  var done = Set<NameKey>()
  while traced.switch_names.difference(done).keys().first() is some(name) {
    done.add(name)
    for heir in @stays_under(name) {
      if key(heir.unit.serial) == key(left.unit.serial) or not heir.follows(left.span) { continue }
      trail = trails[key(heir.unit.serial)]
      onward = trail.later_names(heir) + trail.names_outlasting(heir)
      if not onward.is_empty() {
        @hold_later_places(onward, trail.latest_units(), edit traced)
      }
    }
  }
}

fn Ledger.stays_under(self, name: NameKey) -> List<Stay> {
  var stays = @outgoing.filter(former => key(former.unit.name) == name).map(former => former.stay())
  if @switches.get(name) is some(current) { stays.push(current.stay()) }
  stays
}

fn Ledger.stays(self) -> List<Stay> {
  claim every _, switch in @switches { result.has(switch.stay()) }
  claim every switch in @outgoing { result.has(switch.stay()) }
  claim every gone in @retired {
    if gone.stay is some(stay) { result.has(stay) }
  }

  claim result.size
    == @switches.size + @outgoing.size + @retired.count(gone => gone.stay is not none)

  @switches.map((_, switch) => switch.stay())
    + @outgoing.map(switch => switch.stay())
    + @retired.filter_map(gone => gone.stay)
}

fn Ledger.marked_ports(
  self,
  switch: Switch,
  is_wanted: pure fn(Socket) -> Bool,
) -> List<MarkedPort> {
  claim every _, socket in switch.sockets {
    if @is_marked(switch, socket) and is_wanted(socket) {
      any port in result { port.unit == switch.unit and port.name == socket.name }
    }
  }

  switch.sockets.filter_map((_, socket) => {
    if not is_wanted(socket) { return none }
    MarkedPort {
      unit: switch.unit,
      name: socket.name,
      mark: try @mark_of(switch.unit.name, socket.name),
      label: socket.label,
      answered_at: socket.answered_at(),
    }
  })
}
