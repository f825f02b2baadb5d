// Terms and a lemma for the proof of `Ledger.apply`.
part of ledger

spec fn Ledger.has_setting_of(self, before: Ledger) -> Bool {
  @policy == before.policy
    and identical(@marks, before.marks)
    and every name: NameKey { @switches.get(name)?.unit == before.switches.get(name)?.unit }
}

spec fn Ledger.allows_under(self, blocks: Blocks, listed: ListedStep, now: Moment) -> Bool {
  opaque
  place = place_of(listed) else return false
  @switches.get(place.0) is some(switch)
    and @socket_at(place) is some(socket)
    and listed.is_for(socket.label)
    and socket.may_take(listed.step, Circumstances {
      policy: @policy,
      now,
      mark: @marks.get(place),
      is_closet_held: blocks.holds.covers(switch.unit),
      is_marked_anywhere: blocks.marked.has((key(switch.unit.serial), place.1)),
      is_used_elsewhere: blocks.used.has((switch.unit, place.1)),
    })
}

proof fn next_step_is_judged_alone(
  before: Ledger,
  after: Ledger,
  done: [ListedStep],
  next: ListedStep,
  blocks: Blocks,
  now: Moment,
) {
  require after.has_setting_of(before), after.has_recorded(done, before)
  claim if any listed in done { place_of(listed) == place_of(next) } {
    not after.allows_under(blocks, next, now)
  } else {
    after.allows_under(blocks, next, now) == before.allows_under(blocks, next, now)
  }

  // Each wait needs a newer reading.
  prove every socket: Socket, taken: Step, given: Circumstances {
    if socket.has_just_taken(taken) { not socket.may_take(next.step, given) }
  }
}
