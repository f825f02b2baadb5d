// Tells a switch that was renamed from names that share a serial, as a stack's members may.
import ./exports { Unit }
import ./names { NameKey, key }
import ./reading { clock_tolerance }
import ./span { Span }

// When a serial was exported under one name, in one closet.
pub data Stay { unit: Unit, span: Span, absences: List<Span> }

// Whether it was exported after this time, and never during it.
pub fn Stay.follows(self, earlier: Span) -> Bool {
  @span.from > earlier.to or @absences.any(absence => absence.surrounds(earlier))
}

// When it began, or last came back.
pub fn Stay.last_arrival(self) -> Moment { @absences.last()?.to else @span.from }

// The first time that it began or came back, from this one on.
pub fn Stay.first_arrival_from(self, start: Moment) -> Moment? {
  if @span.from >= start { return @span.from }
  @absences.first_where(absence => absence.to >= start)?.to
}

// Whether the two are of one serial, and were exported side by side.
pub fn Stay.is_beside(self, other: Stay) -> Bool {
  not (@follows(other.span) or other.follows(@span)) and key(@unit.serial) == key(other.unit.serial)
}

// Whether its last export came after one stay, or in a break in it, and before another. The order
// within one polling run doesn't count.
pub fn Stay.ends_between(self, earlier: Stay, later: Stay) -> Bool {
  run = Span { from: @span.to - clock_tolerance, to: @span.to + clock_tolerance }
  later.follows(run)
    and (earlier.span.to < run.from or earlier.absences.any(absence => absence.surrounds(run)))
}

// All of one serial's stays, by switch name.
pub type Trail { stays: Map<NameKey, List<Stay>> }

spec fn Stay.is_of(self, serial: NameKey, name: NameKey) -> Bool {
  key(@unit.serial) == serial and key(@unit.name) == name
}

spec fn Trail.has(self, stay: Stay) -> Bool {
  @stays.get(key(stay.unit.name)) is some(named) and named.has(stay)
}

spec fn Trail.is_from(self, all: [Stay], serial: NameKey) -> Bool {
  every name, named in @stays {
    every stay in named { all.has(stay) and stay.is_of(serial, name) }
  }
}

// Whether this trail has just the stays that have this serial.
pub spec fn Trail.gathers(self, all: [Stay], serial: NameKey) -> Bool {
  opaque
  @is_from(all, serial) and every stay in all {
    if key(stay.unit.serial) == serial { @has(stay) }
  }
}

pub spec fn are_trails_of(trails: Map<NameKey, Trail>, all: [Stay]) -> Bool {
  (every stay in all { trails.has(key(stay.unit.serial)) })
    and every serial, trail in trails { trail.gathers(all, serial) }
}

// Whether `later` was exported after all of the stays under `left`'s name, and not during `left`.
spec fn comes_after(all: [Stay], left: Stay, later: Stay) -> Bool {
  (serial, name) = (key(left.unit.serial), key(left.unit.name))
  (every own in all {
    if own.is_of(serial, name) { own.span.to < later.span.from }
  })
    or any absence in later.absences {
      absence.from < left.span.from and every own in all {
        if own.is_of(serial, name) { own.span.to < absence.to }
      }
    }
}

// Whether a stay's serial has since been exported under this name, and never side by side with it.
pub spec fn was_renamed(all: [Stay], left: Stay, name: NameKey) -> Bool {
  opaque
  serial = key(left.unit.serial)
  (any later in all { later.is_of(serial, name) and comes_after(all, left, later) })
    and every other in all {
      if other.is_of(serial, name) {
        other.span.to < left.span.from or comes_after(all, left, other)
      }
    }
}

// Whether none of a stay's serial's others began, or came back, after it.
pub spec fn is_last(all: [Stay], stay: Stay) -> Bool {
  opaque
  every other in all {
    if key(other.unit.serial) == key(stay.unit.serial) {
      other.span.from <= stay.span.to and every absence in other.absences {
        absence.from >= stay.span.from or absence.to <= stay.span.to
      }
    }
  }
}

pub spec fn has_last_units(units: [Unit], all: [Stay], serial: NameKey) -> Bool {
  opaque
  every stay in all {
    if key(stay.unit.serial) == serial and is_last(all, stay) { units.has(stay.unit) }
  }
}

pub fn trails_by_serial(stays: [Stay]) -> Map<NameKey, Trail> {
  claim are_trails_of(result, stays)

  var trails = Map<NameKey, Trail>()
  for position, stay in stays {
    invariant every serial, trail in trails { trail.is_from(stays, serial) }
    invariant every done in stays[..position] {
      trails.get(key(done.unit.serial)) is some(trail) and trail.has(done)
    }

    edit trail = trails.get_or_insert(key(stay.unit.serial), Trail { stays: Map() })
    trail.stays.get_or_insert(key(stay.unit.name), []).push(stay)
  }

  trails
}

// The names that a switch has been renamed to since this stay.
pub fn Trail.later_names(self, stay: Stay) -> List<NameKey> {
  claim every all: List<Stay>, name: NameKey {
    if all.has(stay) and @gathers(all, key(stay.unit.serial)) and was_renamed(all, stay, name) {
      result.has(name)
    }
  }

  // An export under its name is its own, whatever the closet.
  var own = stay.span
  for other in @stays[key(stay.unit.name)] {
    invariant own.from == stay.span.from
    invariant own.to == stay.span.to
      or any seen in @stays[key(stay.unit.name)] { seen.span.to == own.to }

    own.to = max(own.to, other.span.to)
  }

  names = @stays.filter_map((name, others) => if are_later(others, own) { name } else { none })
  prove every name, others in @stays {
    if are_later(others, own) { names.has(name) }
  }

  prove every all: List<Stay>, name: NameKey {
    if all.has(stay) and @gathers(all, key(stay.unit.serial)) and was_renamed(all, stay, name) {
      @stays.get(name) is some(others) and are_later(others, own)
    }
  } by {
    prove any last in all {
      last.is_of(key(stay.unit.serial), key(stay.unit.name)) and last.span.to == own.to
    }

    renamed_stays_are_later(all, self, stay, name, own)
  }

  names
}

// Whether some of these stays came after a span, and the rest before it.
fn are_later(stays: [Stay], own: Span) -> Bool {
  stays.any(stay => stay.follows(own))
    and stays.all(stay => stay.span.to < own.from or stay.follows(own))
}

proof fn renamed_stays_are_later(all: [Stay], trail: Trail, left: Stay, name: NameKey, own: Span) {
  require trail.gathers(all, key(left.unit.serial)), was_renamed(all, left, name)
  require own.from == left.span.from
  require any last in all {
    last.is_of(key(left.unit.serial), key(left.unit.name)) and last.span.to == own.to
  }

  claim trail.stays.get(name) is some(others) and are_later(others, own)

  prove every later in all {
    if comes_after(all, left, later) { later.follows(own) }
  }
}

// The other names that its serial has been exported under since a stay ended, even if they overlap.
pub fn Trail.names_outlasting(self, stay: Stay) -> List<NameKey> {
  @stays.filter_map((name, others) => {
    outlasts = name != key(stay.unit.name) and others.any(other => other.span.to > stay.span.to)
    if outlasts { name } else { none }
  })
}

// Where the serial is now, or was last seen.
pub fn Trail.latest_units(self) -> List<Unit> {
  claim every all: List<Stay>, serial: NameKey {
    if @gathers(all, serial) { has_last_units(result, all, serial) }
  }

  stays = @stays.values().flat_map(named => named)
  latest = stays.filter(stay => not stays.any(other => other.follows(stay.span)))
  units = latest.map(stay => stay.unit)
  prove every _, named in @stays {
    every stay in named { stays.has(stay) }
  }

  prove every all: List<Stay>, serial: NameKey {
    if @gathers(all, serial) { has_last_units(units, all, serial) }
  } by {
    prove every other in stays { all.has(other) and key(other.unit.serial) == serial }
    prove every stay in all {
      if key(stay.unit.serial) == serial and is_last(all, stay) { units.has(stay.unit) }
    } by {
      prove stays.has(stay)
    }
  }

  units
}

pub fn Trail.has_stay_within(self, span: Span) -> Bool {
  @stays.any((_, named) => named.any(stay => span.surrounds(stay.span)))
}
