// Marked ports that can't be accounted for, and the proposals that they hold.
part of ledger

pub data MarkedPort { unit: Unit, name: Text, mark: Mark }

pub type Holds {
  // The marked ports that have dropped out of the exports, or whose switch has been renamed.
  pub readonly missing: List<MarkedPort> = [],
  closets: Set<NameKey> = Set(),
  switch_names: Set<NameKey> = Set(),
}

pub fn Holds.covers(self, unit: Unit) -> Bool {
  @closets.has(key(unit.closet)) or @switch_names.has(key(unit.name))
}

// A missing port's cable may now be in any port nearby, so none of those can be proposed.
fn Holds.cover(edit self, unit: Unit) {
  @closets.add(key(unit.closet))
  @switch_names.add(key(unit.name))
}

pub fn Ledger.holds(self, now: Moment) -> Holds {
  trails = @trails()
  var holds = Holds {}
  for switch in @outgoing { @hold_for(switch, _ => true, trails, edit holds) }
  for name, switch in @switches {
    @hold_for(switch, socket => not socket.is_observed(@policy, now), trails, edit holds)
    if @is_marked_under_new_name(switch, trails) { holds.switch_names.add(name) }
  }

  holds
}

fn Ledger.is_marked_under_new_name(self, switch: Switch, trails: Map<NameKey, Trail>) -> Bool {
  trails[key(switch.unit.serial)].later_names(switch.stay()).any(later => {
    later.is_new and switch.sockets.any((port_key, _) => @marks.has((later.name, port_key)))
  })
}

// Adds one switch's missing marked ports, and what they hold.
fn Ledger.hold_for(
  self,
  switch: Switch,
  is_missing: pure fn(Socket) -> Bool,
  trails: Map<NameKey, Trail>,
  edit holds: Holds,
) {
  trail = trails[key(switch.unit.serial)]
  later_names = trail.later_names(switch.stay())
  is_renamed = not later_names.is_empty()
  missing = @marked_ports(switch, socket => is_renamed or is_missing(socket))
  if missing.is_empty() { return }
  holds.missing += missing
  holds.cover(switch.unit)
  if not is_renamed { return }

  // Under each later name the marked sockets themselves have no mark.
  holds.switch_names.extend(later_names.map(later => later.name))
  for unit in trail.latest_units() {
    holds.cover(unit)
    for gone in @retired {
      if gone.unit == unit and gone.successor is some(successor) { holds.cover(successor) }
    }
  }
}

fn Ledger.trails(self) -> Map<NameKey, Trail> {
  renaming.trails_by_serial(
    @switches.map((_, switch) => switch.stay())
      + @outgoing.map(switch => switch.stay())
      + @retired.filter_map(gone => gone.stay)
  )
}

fn Ledger.marked_ports(
  self,
  switch: Switch,
  is_wanted: pure fn(Socket) -> Bool,
) -> List<MarkedPort> {
  switch.sockets.filter_map((_, socket) => {
    if not is_wanted(socket) { return none }
    MarkedPort {
      unit: switch.unit,
      name: socket.name,
      mark: try @mark_of(switch.unit.name, socket.name),
    }
  })
}
