// Tells a switch that was renamed from names that share a serial, as a stack's members may.
import ./exports { Unit }
import ./names { NameKey, key }

// The time in which a serial was exported under one name, in one closet.
pub data Stay { unit: Unit, from: Moment, to: Moment }

fn Stay.follows(self, earlier: Stay) -> Bool { @from > earlier.to }

// All of one serial's stays, by switch name.
pub type Trail { stays: Map<NameKey, List<Stay>> }

pub fn trails_by_serial(stays: [Stay]) -> Map<NameKey, Trail> {
  var trails = Map<NameKey, Trail>()
  for stay in stays {
    edit trail = trails.get_or_insert(key(stay.unit.serial), Trail { stays: Map() })
    trail.stays.get_or_insert(key(stay.unit.name), []).push(stay)
  }

  trails
}

// The names that a switch has been renamed to since this stay.
pub fn Trail.later_names(self, stay: Stay) -> List<NameKey> {
  // An export under its name is its own, whatever the closet.
  var own = stay
  for other in @stays[key(stay.unit.name)] { own.to = max(own.to, other.to) }
  @stays.filter_map((name, others) => if others.all(other => other.follows(own)) {
    name
  } else {
    none
  })
}

// Where the serial is now, or was last seen.
pub fn Trail.latest_units(self) -> List<Unit> {
  stays = @stays.values().flat_map(named => named)
  stays.filter(stay => not stays.any(other => other.follows(stay))).map(stay => stay.unit)
}
