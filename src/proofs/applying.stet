// Terms and a lemma for the proof of `Ledger.apply`.
part of ledger

spec fn Ledger.has_setting_of(self, before: Ledger) -> Bool {
  @policy == before.policy
    and identical(@marks, before.marks)
    and every name: NameKey { @switches.get(name)?.unit == before.switches.get(name)?.unit }
}

spec fn Ledger.circumstances_at(
  self,
  address: Address,
  blocks: Blocks,
  now: Moment,
) -> Circumstances? {
  unit = (try @switches.get(address.0)).unit
  place = Place { serial: key(unit.serial), port_key: address.1 }
  Circumstances {
    policy: @policy,
    now,
    mark: @marks.get(address),
    is_closet_held: blocks.holds.covers(unit),
    is_marked_anywhere: blocks.marked.has(place),
    is_used_elsewhere: blocks.used.has((unit, address.1)),
    unmarked_at: blocks.unmarked.get(place),
  }
}

spec fn Ledger.allows_under(
  self,
  blocks: Blocks,
  listed: ListedStep,
  now: Moment,
  noticed_at: Moment?,
) -> Bool {
  opaque
  address = address_of(listed) else return false
  @circumstances_at(address, blocks, now) is some(circumstances)
    and @socket_at(address) is some(socket)
    and listed.is_for(socket.label)
    and socket.may_record(listed.step, circumstances, noticed_at)
}

spec fn Ledger.is_eligible_at(self, address: Address, blocks: Blocks, now: Moment) -> Bool {
  opaque
  @circumstances_at(address, blocks, now) is some(circumstances)
    and @socket_at(address) is some(socket)
    and socket.is_eligible(circumstances)
}

spec fn Ledger.has_eligible_ports(self, steps: [ListedStep], blocks: Blocks, now: Moment) -> Bool {
  every address: Address {
    if last_step_at(steps, address) is not none { @is_eligible_at(address, blocks, now) }
  }
}

proof fn next_step_is_judged_alone(
  before: Ledger,
  after: Ledger,
  done: [ListedStep],
  next: ListedStep,
  blocks: Blocks,
  now: Moment,
  noticed_at: Moment?,
) {
  require after.has_setting_of(before), after.has_recorded(done, before, noticed_at)
  require before.has_eligible_ports(done, blocks, now)
  claim after.allows_under(blocks, next, now, noticed_at)
    == if last_step_at(done, address_of(next)) is some(earlier) {
      earlier is :notice and before.has_served_notice(next, noticed_at)
    } else {
      before.allows_under(blocks, next, now, noticed_at)
    }

  claim if after.allows_under(blocks, next, now, noticed_at) {
    address_of(next) is some(address) and before.is_eligible_at(address, blocks, now)
  }

  // Each wait needs a newer reading, unless it's for a notice that was given earlier.
  prove every socket: Socket, taken: Step, circumstances: Circumstances {
    if socket.has_just_taken(taken, none) { not socket.may_take(next.step, circumstances) }
  }
}
