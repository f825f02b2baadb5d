// Terms and a lemma for the proof of `Ledger.holds`.
part of ledger

spec fn Holds.includes(self, before: Holds) -> Bool {
  (every closet: NameKey {
    if before.closets.has(closet) { @closets.has(closet) }
  })
    and every name: NameKey {
      if before.switch_names.has(name) { @switch_names.has(name) }
    }
}

spec fn Holds.surrounds(self, unit: Unit) -> Bool {
  @closets.has(key(unit.closet)) and @switch_names.has(key(unit.name))
}

spec fn Holds.follows(self, stays: [Stay], left: Stay) -> Bool {
  (every name: NameKey {
    if renaming.was_renamed(stays, left, name) { @switch_names.has(name) }
  })
    and every last in stays {
      if key(last.unit.serial) == key(left.unit.serial) and renaming.is_last(stays, last) {
        @surrounds(last.unit)
      }
    }
}

// Whether everything is held that has to be for one switch.
spec fn Holds.guards(self, ledger: Ledger, switch: Switch, has_lost_mark: Bool) -> Bool {
  (if has_lost_mark { @surrounds(switch.unit) })
    and if ledger.has_marked_port(switch) and is_renamed_at_all(ledger.stays(), switch.stay()) {
      @surrounds(switch.unit) and @follows(ledger.stays(), switch.stay())
    }
}

proof fn guards_are_enough(ledger: Ledger, holds: Holds, unit: Unit, now: Moment) {
  require every switch in ledger.outgoing {
    holds.guards(ledger, switch, ledger.has_marked_port(switch))
  }

  require every _, switch in ledger.switches {
    holds.guards(ledger, switch, ledger.has_stale_mark(switch, now))
  }

  claim if ledger.may_hide_marked_cable(unit, now) { holds.covers(unit) }
}
