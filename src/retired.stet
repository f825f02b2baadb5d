// What's kept of a switch once it has been replaced or retired.
import bytes { Bytes }
import ./exports { Snapshot, Unit }
import ./history { History }
import ./names { NameKey, key }
import ./reading { Reading }
import ./renaming { Stay }
import ./socket { Source }
import ./switch { Switch }

// A switch that's gone. Its exports up to this time don't bring it back, and nor do repeats.
pub data Retired {
  unit: Unit,
  at: Moment,
  successor: Successor? = none,           // The switch that has its cables now.
  routes: Map<NameKey, NameKey> = Map(),  // The port there for each of its own.
  // Older ledgers didn't keep the rest.
  stay: Stay? = none,
  // Each port's last reading, and any newer ones that have come in late exports.
  last_readings: List<(NameKey, Reading)> = [],
  // The other names that its serial had on record when it was replaced, and still has.
  other_names: List<NameKey>? = none,
  first_successor: Successor? = none,  // The one that its cables went to from here.
  // If it went on in another closet, the newest answer in its own that had missed an export by
  // then.
  passed: Moment? = none,
  // If it was replaced, the counts that each port had set aside, and then its last.
  counts: Map<NameKey, List<History>> = Map(),
}

// A switch that got another's cables.
pub data Successor {
  unit: Unit,
  seen: Moment?,  // A time within its stay, as it may have several. The oldest ledgers have none.
}

pub fn Successor.new(switch: Switch) -> Successor {
  Successor { unit: switch.unit, seen: switch.last_seen }
}

pub fn Retired.went_to(self, switch: Switch) -> Bool {
  Successor { unit, seen } = @successor else return false
  if seen is some(at) and not (switch.first_seen <= at <= switch.last_seen) { return false }
  unit.is_same(switch.unit)
}

// Where its cables went from here. An older ledger knows at most where they are now.
pub fn Retired.next_switch(self) -> Successor? {
  @first_successor else if @successor?.seen is none { none } else { @successor }
}

pub fn Retired.hand_to(edit self, successor: Switch, take routes: Map<NameKey, NameKey>) {
  @successor = Successor(successor)
  @routes = routes
}

// Whether a record of this switch's serial still has the sockets whose cables went to its
// successor.
pub fn Retired.is_survived_by(self, record: Switch) -> Bool {
  stay = @stay else return false
  was_on_record = if @other_names is some(names) {
    names.has(key(record.unit.name))
  } else {
    record.first_seen <= @at  // An older ledger has only its dates to tell.
  }

  (was_on_record or record.stay().is_beside(stay)) and not @went_to(record)
}

pub spec fn Retired.descends_from(self, before: Retired) -> Bool {
  @unit == before.unit
    and @at == before.at
    and every last in before.last_readings { @last_readings.has(last) }
}

// Returns the rows of a late export that its successor hasn't had yet. It keeps any that's newer
// than a last reading, since that may be the answer that a poller goes on repeating.
pub fn Retired.take_news(edit self, late: Snapshot) -> Snapshot {
  claim @descends_from(old self)

  var news = List<(Text, Reading)>()
  for (name, reading) in late.readings {
    port_key = key(name)
    if @last_readings.any(((kept, last)) => last == reading and kept == port_key) {
      if @routes.has(port_key) { continue }
    } else if @last_readings.any(((kept, last)) => last.at < reading.at and kept == port_key) {
      @last_readings.push((port_key, reading))
    }

    news.push((name, reading))
  }

  Snapshot { ..late, readings: news }
}

// What its late rows are compared with, by the switch that has its cables now.
pub fn Retired.as_source(self, heir: Unit) -> Source {
  from self

  successors = [heir, @next_switch()?.unit else heir]
  is_other_hardware = successors.all(unit => key(unit.serial) != key(@unit.serial))
  :replaced_switch(@counts, is_other_hardware)
}

pub Retired is Bytes {
  version = 2

  fn upgrade(take old: RetiredV1) -> Retired {
    seen = old.successor_seen
    Retired {
      unit: old.unit,
      at: old.at,
      successor: if old.successor is some(unit) { Successor { unit, seen } } else { none },
      routes: old.routes,
      stay: old.stay,
      last_readings: old.last_readings,
      other_names: old.other_names,
      first_successor: old.first_successor,
      passed: old.passed,
      counts: old.counts,
    }
  }
}

// As it was saved while its successor was kept in two fields.
data RetiredV1 {
  unit: Unit,
  at: Moment,
  successor: Unit? = none,
  routes: Map<NameKey, NameKey> = Map(),
  stay: Stay? = none,
  successor_seen: Moment? = none,
  last_readings: List<(NameKey, Reading)> = [],
  other_names: List<NameKey>? = none,
  first_successor: Successor? = none,
  passed: Moment? = none,
  counts: Map<NameKey, List<History>> = Map(),
}

pub RetiredV1 is Bytes
