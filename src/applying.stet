// Records the steps on a saved work list.
part of ledger

// It's optional so that proofs needn't show that `key` returns.
fn place_of(listed: ListedStep) -> (NameKey, NameKey)? {
  (key(listed.switch_name), key(listed.port_name))
}

spec fn Ledger.socket_at(self, place: (NameKey, NameKey)) -> Socket? {
  (try @switches.get(place.0)).sockets.get(place.1)
}

// Whether a row has its port's label, and `advance` would take its step.
spec fn Ledger.allows(self, listed: ListedStep, now: Moment) -> Bool {
  opaque
  place_of(listed) is some(place)
    and @switches.get(place.0) is some(switch)
    and @socket_at(place) is some(socket)
    and listed.is_for(socket.label)
    and socket.may_take(listed.step, @given(switch.unit, listed.switch_name, listed.port_name, now))
}

// Whether these steps have been taken, and no other port has changed.
spec fn Ledger.has_recorded(self, steps: [ListedStep], before: Ledger) -> Bool {
  (every listed in steps {
    place_of(listed) is some(place)
      and @socket_at(place) is some(socket)
      and socket.has_just_taken(listed.step)
  })
    and every place: (NameKey, NameKey) {
      identical(@socket_at(place), before.socket_at(place))
        or any listed in steps { place_of(listed) == place }
    }
}

spec fn Ledger.allows_all(self, steps: [ListedStep], now: Moment) -> Bool {
  every position, listed in steps {
    @allows(listed, now)
      and every earlier in 0..position { place_of(steps[earlier]) != place_of(listed) }
  }
}

pub fn Ledger.apply(edit self, list: Checklist, now: Moment, noticed_at: Moment? = none) {
  // A list is accepted exactly when each of its steps would be by itself, and no port has two.
  claim succeeds == (list.unreadable is none and (old self).allows_all(list.steps, now))
  claim if succeeds { @has_recorded(list.steps, old self) }

  refuse_future(noticed_at, now)
  blocks = @blocks(now)  // No step changes them.
  for position, listed in list.steps {
    // Each port that's still to come is as it was, so its step is judged as if it were the first.
    invariant @has_recorded(list.steps[..position], old self)
    invariant (old self).allows_all(list.steps[..position], now)

    proof next_step_is_judged_alone(old self, self, list.steps[..position], listed, blocks, now)
    prove (old self).allows_under(blocks, listed, now) == (old self).allows(listed, now)
    @take_listed(listed, blocks, now, noticed_at) catch Refusal(refusal) {
      fail BadLine { line: listed.line, problem: refusal.message }
    }
  }

  if list.unreadable is some(bad) { fail bad }
}

fn Ledger.take_listed(
  edit self,
  listed: ListedStep,
  blocks: Blocks,
  now: Moment,
  noticed_at: Moment?,
) {
  claim succeeds == (old self).allows_under(blocks, listed, now)
  claim if succeeds {
    @has_setting_of(old self) and @has_recorded([listed], old self)
  }

  ListedStep { step, switch_name, port_name, .. } = listed
  label = @socket_named(switch_name, port_name).label
  if not listed.is_for(label) {
    current = if label.is_blank() { " none" } else { wording.label(label) }
    fail Refusal { message: "the label differs: {switch_name} {port_name} now has{current}" }
  }

  given = @circumstances(switch_name, port_name, blocks, now)
  @take_step(switch_name, port_name, step, given, noticed_at)
}
