// What blocks a port from elsewhere in the ledger. Steps, the work list and the summary all get a
// port's circumstances here.
part of ledger

// It takes a pass over every port to find these, so a command does that once.
pub type Blocks {
  holds: Holds,
  marked: Set<Place>,
  used: Set<(Unit, NameKey)>,
  unmarked: Map<Place, Moment>,
}

pub fn Ledger.blocks(self, now: Moment) -> Blocks {
  Blocks {
    holds: @holds(now),
    marked: @marked_sockets(),
    used: @ports_used_elsewhere(),
    unmarked: @last_unmarks(),
  }
}

pub fn Ledger.circumstances(
  self,
  unit: Unit,
  address: Address,
  blocks: Blocks,
  now: Moment,
) -> Circumstances {
  (_, port_key) = address
  place = unit.place(port_key)
  Circumstances {
    policy: @policy,
    now,
    mark: @marks.get(address),
    is_closet_held: blocks.holds.covers(unit),
    is_marked_anywhere: blocks.marked.has(place),
    is_used_elsewhere: blocks.used.has((unit, port_key)),
    unmarked_at: blocks.unmarked.get(place),
  }
}

fn Ledger.circumstances_of(
  self,
  switch_name: Str,
  port_name: Str,
  blocks: Blocks,
  now: Moment,
) -> Circumstances {
  @circumstances(@switch_named(switch_name).unit, (key(switch_name), key(port_name)), blocks, now)
}

// What a port's circumstances have to be, for claims.
pub spec fn Ledger.true_circumstances(
  self,
  unit: Unit,
  switch_name: Str,
  port_name: Str,
  now: Moment,
) -> Circumstances {
  place = Place { serial: key(unit.serial), port_key: key(port_name) }
  Circumstances {
    policy: @policy,
    now,
    mark: @marks.get((key(switch_name), key(port_name))),
    is_closet_held: @holds(now).covers(unit),
    is_marked_anywhere: @marked_sockets().has(place),
    is_used_elsewhere: @ports_used_elsewhere().has((unit, key(port_name))),
    unmarked_at: @last_unmarks().get(place),
  }
}
