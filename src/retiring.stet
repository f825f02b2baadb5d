// Takes a switch off the record. `retire` does just that, and `replace` ends with the same steps.
part of ledger

// Forgets a switch that has no successor.
pub fn Ledger.retire(edit self, name: Str, now: Moment) -> Unit {
  // A switch with a marked port is never forgotten, since that would end its hold.
  claim if succeeds {
    every name_key, was in old @switches {
      if @has_marked_port(was) { @switches.has(name_key) }
    }
  }

  claim if succeeds {
    every was in old @outgoing {
      if @has_marked_port(was) {
        any former in @outgoing { former.has_ports_of(was) }
      }
    }
  }

  // Nor is a port that's shut down, if its socket is on record under another name.
  claim if succeeds {
    last Ledger.take_retired returned taken and taken.unit == result and @keeps_shutdowns_of(taken)
  }

  switch = @take_retired(name)
  if @marked_ports(switch, _ => true).first() is some(marked) {
    fail Refusal {
      message: "{name} {marked.name} is marked {marked.mark.name}: trace its cable, and unmark it first",
    }
  }

  @retired.push(@retirement_of(switch, none, now))
  @forget_other_names(key(switch.unit.serial))
  @hand_down(switch, none, now)
  switch.unit
}

// Of several switches that shared a name, it's the oldest.
fn Ledger.take_retired(edit self, name: Str) -> Switch {
  if @outgoing.find_where(former => key(former.unit.name) == key(name)) is some(position) {
    @outgoing.remove(position)
  } else {
    @switches.swap_remove(key(name)) else fail no_such_switch(name)
  }
}

fn Ledger.retirement_of(self, switch: Switch, successor: Unit?, now: Moment) -> Retired {
  (serial, closet) = (key(switch.unit.serial), key(switch.unit.closet))
  has_left_closet = (successor is some(next) and key(next.closet) != closet)
    or @records()
      .any(other => key(other.unit.serial) == serial and key(other.unit.closet) != closet)
  Retired {
    unit: switch.unit,
    at: max(now, switch.last_seen),
    stay: switch.stay(),
    last_readings: switch.sockets.map((port_key, socket) => (port_key, socket.history.latest)),
    passed: if has_left_closet { polling.newest_passed_on(switch) } else { none },
  }
}

// The names that a switch which is gone still has on record, other than its successor's.
fn Ledger.names_left_by(self, gone: Retired) -> List<NameKey> {
  serial = key(gone.unit.serial)
  left = @records().filter(switch => key(switch.unit.serial) == serial and not gone.went_to(switch))
  left.map(switch => key(switch.unit.name))
}

// A name that's been replaced or retired no longer stands for the sockets that it had, even if the
// hardware comes back under it.
fn Ledger.forget_other_names(edit self, serial: NameKey) {
  claim identical(self, Ledger { ..old self, retired: @retired })

  for position in 0..@retired.size {
    if key(@retired[position].unit.serial) != serial { continue }
    left = Set.of(@names_left_by(@retired[position]))
    if edit @retired[position].other_names is some(names) { names.retain(name => left.has(name)) }
  }
}

spec fn Ledger.keeps_shutdowns_of(self, gone: Switch) -> Bool {
  opaque
  (every former in @outgoing { former.has_shutdowns_of(gone) })
    and every _, switch in @switches { switch.has_shutdowns_of(gone) }
}

// Gives a switch's other names what they mustn't forget with it. A port stays shut down wherever
// its cable has gone, but a successor's limits are those of the cables that it got.
fn Ledger.hand_down(edit self, gone: Switch, successor: NameKey?, now: Moment) {
  claim @keeps_shutdowns_of(gone)
  claim @outgoing.size == old @outgoing.size
    and every position, was in old @outgoing { @outgoing[position].has_ports_of(was) }
  claim every name, was in old @switches {
    @switches.get(name) is some(switch)
      and switch.has_ports_of(was)
      and switch.has_labels_of(was)
      and if name == successor { switch.has_stages_of(was) }
  }

  for edit former in @outgoing {
    former.take_limits(gone, now)
    former.inherit_shutdowns(gone, now)
  }

  for name, edit other in @switches {
    invariant every former in @outgoing { former.has_shutdowns_of(gone) }
    invariant every done, switch in @switches { _rest.has(done) or switch.has_shutdowns_of(gone) }

    if name != successor { other.take_limits(gone, now) }
    other.inherit_shutdowns(gone, now)
  }
}
