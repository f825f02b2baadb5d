// Records the steps on a saved work list.
part of ledger

// It's optional so that proofs needn't show that `key` returns.
fn address_of(listed: ListedStep) -> Address? { (key(listed.switch_name), key(listed.port_name)) }

spec fn Ledger.socket_at(self, address: Address) -> Socket? {
  (try @switches.get(address.0)).sockets.get(address.1)
}

// Whether a row has its port's label, and `advance` would take its step.
spec fn Ledger.allows(self, listed: ListedStep, now: Moment, noticed_at: Moment?) -> Bool {
  opaque
  address_of(listed) is some(address)
    and @switches.get(address.0) is some(switch)
    and @socket_at(address) is some(socket)
    and listed.is_for(socket.label)
    and socket.may_record(
      listed.step,
      @true_circumstances(switch.unit, listed.switch_name, listed.port_name, now),
      noticed_at,
    )
}

// Whether a row is a trial that has its port's label, and a full wait behind it since `noticed_at`.
spec fn Ledger.has_served_notice(self, listed: ListedStep, noticed_at: Moment?) -> Bool {
  opaque
  listed.step is :trial
    and noticed_at is some(at)
    and address_of(listed) is some(address)
    and @socket_at(address) is some(socket)
    and listed.is_for(socket.label)
    and socket.history.quiet_after(at) >= 24h * @policy.notice_days
}

// The last of these steps that's for a port.
spec fn last_step_at(steps: [ListedStep], address: Address?) -> Step? {
  listed = try steps.last()
  if address_of(listed) == address {
    listed.step
  } else {
    last_step_at(steps[..steps.size - 1], address)
  }
}

// Whether these steps have been taken, and no other port has changed.
spec fn Ledger.has_recorded(
  self,
  steps: [ListedStep],
  before: Ledger,
  noticed_at: Moment?,
) -> Bool {
  every address: Address {
    if last_step_at(steps, address) is some(step) {
      @socket_at(address) is some(socket)
        and before.socket_at(address) is some(was)
        and socket.has_just_taken(step, noticed_at)
        and socket.history == was.history
        and socket.answered_at() == was.answered_at()
        and socket.label == was.label
    } else {
      identical(@socket_at(address), before.socket_at(address))
    }
  }
}

spec fn Ledger.allows_next(
  self,
  done: [ListedStep],
  next: ListedStep,
  now: Moment,
  noticed_at: Moment?,
) -> Bool {
  opaque
  earlier = last_step_at(done, address_of(next)) else return @allows(next, now, noticed_at)
  earlier is :notice and @has_served_notice(next, noticed_at)
}

spec fn Ledger.allows_all(self, steps: [ListedStep], now: Moment, noticed_at: Moment?) -> Bool {
  every position, listed in steps { @allows_next(steps[..position], listed, now, noticed_at) }
}

pub fn Ledger.apply(edit self, list: Checklist, now: Moment, noticed_at: Moment? = none) {
  // A list is accepted exactly when each port's first step would be by itself, and no port has
  // another, except for a trial after a notice that has been served since `noticed_at`.
  claim succeeds
    == (list.unreadable is none
      and (noticed_at else now) <= now
      and (old self).allows_all(list.steps, now, noticed_at))
  claim if succeeds { @has_recorded(list.steps, old self, noticed_at) }

  refuse_future(noticed_at, now)
  blocks = @blocks(now)  // No step changes them.
  for position, listed in list.steps {
    // Each port that's still to come is as it was, so its step is judged as if it were the first.
    invariant @has_recorded(list.steps[..position], old self, noticed_at)
    invariant (old self).allows_all(list.steps[..position], now, noticed_at)
    invariant (old self).has_eligible_ports(list.steps[..position], blocks, now)

    proof next_step_is_judged_alone(
      old self,
      self,
      list.steps[..position],
      listed,
      blocks,
      now,
      noticed_at,
    )
    prove (old self).allows_under(blocks, listed, now, noticed_at)
      == (old self).allows(listed, now, noticed_at)
    @take_listed(listed, blocks, now, noticed_at) catch Refusal(refusal) {
      fail BadLine { line: listed.line, problem: refusal.message }
    }
  }

  if list.unreadable is some(bad) { fail bad }
}

fn Ledger.take_listed(
  edit self,
  listed: ListedStep,
  blocks: Blocks,
  now: Moment,
  noticed_at: Moment?,
) {
  claim succeeds == (old self).allows_under(blocks, listed, now, noticed_at)
  claim if succeeds {
    @has_setting_of(old self) and @has_recorded([listed], old self, noticed_at)
  }

  ListedStep { step, switch_name, port_name, .. } = listed
  label = @socket_named(switch_name, port_name).label
  if not listed.is_for(label) {
    current = if label.is_blank() { " none" } else { wording.label(label) }
    fail Refusal { message: "the label differs: {switch_name} {port_name} now has{current}" }
  }

  circumstances = @circumstances_of(switch_name, port_name, blocks, now)
  @take_step(switch_name, port_name, step, circumstances, noticed_at)
}
