// Tells a switch that was renamed from names that share a serial, as a stack's members may.
import ./exports { Unit }
import ./names { NameKey, key }

// The time from one export to another.
pub data Span { from: Moment, to: Moment }

fn Span.surrounds(self, inner: Span) -> Bool { @from < inner.from and inner.to < @to }

// When a serial was exported under one name, in one closet.
pub data Stay { unit: Unit, span: Span, absences: List<Span> }

// Whether it was exported after this time, and never during it.
fn Stay.follows(self, earlier: Span) -> Bool {
  @span.from > earlier.to or @absences.any(absence => absence.surrounds(earlier))
}

// All of one serial's stays, by switch name.
pub type Trail { stays: Map<NameKey, List<Stay>> }

pub fn trails_by_serial(stays: [Stay]) -> Map<NameKey, Trail> {
  var trails = Map<NameKey, Trail>()
  for stay in stays {
    edit trail = trails.get_or_insert(key(stay.unit.serial), Trail { stays: Map() })
    trail.stays.get_or_insert(key(stay.unit.name), []).push(stay)
  }

  trails
}

// A name that isn't new is one that the switch has gone back to.
pub data LaterName { name: NameKey, is_new: Bool }

// The names that a switch has been renamed to since this stay.
pub fn Trail.later_names(self, stay: Stay) -> List<LaterName> {
  // An export under its name is its own, whatever the closet.
  var own = stay.span
  for other in @stays[key(stay.unit.name)] { own.to = max(own.to, other.span.to) }
  @stays.filter_map((name, others) => {
    before = others.count(other => other.span.to < own.from)
    after = others.count(other => other.follows(own))
    if after == 0 or before + after < others.size { return none }
    LaterName { name, is_new: before == 0 }
  })
}

// Where the serial is now, or was last seen.
pub fn Trail.latest_units(self) -> List<Unit> {
  stays = @stays.values().flat_map(named => named)
  stays.filter(stay => not stays.any(other => other.follows(stay.span))).map(stay => stay.unit)
}

pub fn Trail.has_stay_within(self, span: Span) -> Bool {
  @stays.any((_, named) => named.any(stay => span.surrounds(stay.span)))
}
