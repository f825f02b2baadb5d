// Reads the CSV files that administrators export, which have a row for each reading of a port.
import time
import ./names { NameKey, Place, key }
import ./reading { Counters, Link, Reading, clock_tolerance }
import ./rows { Row }

// One piece of hardware, under one name, in one closet.
pub data Unit { closet: Text, name: Text, serial: Text }

pub fn Unit.is_same(self, other: Unit) -> Bool {
  key(@name) == key(other.name)
    and key(@serial) == key(other.serial)
    and key(@closet) == key(other.closet)
}

pub fn Unit.is_tied_to(self, other: Unit) -> Bool {
  key(@name) == key(other.name) or key(@serial) == key(other.serial)
}

pub fn Unit.place(self, port_key: NameKey) -> Place { Place { serial: key(@serial), port_key } }

// Readings that were taken from one switch at one time.
pub data Snapshot { unit: Unit, at: Moment, readings: List<(Text, Reading)> }

const required_columns: [Str] = [
  "time", "closet", "switch", "serial", "port", "link", "uptime", "in", "out",
]

pub fn parse(text: Str, now: Moment) -> List<Snapshot> {
  var snapshots = List<Snapshot>()
  rows.each_row(text, required_columns, row => {
    unit = Unit { closet: row.name("closet"), name: row.name("switch"), serial: row.name("serial") }

    taken = read_reading(row, now)
    if not (snapshots.last() is some(last) and last.unit == unit and last.at == taken.at) {
      snapshots.push(Snapshot { unit, at: taken.at, readings: [] })
    }

    snapshots[snapshots.size - 1].readings.push((row.name("port"), taken))
  })

  snapshots
}

fn read_reading(row: Row, now: Moment) -> Reading {
  at = time.parse(row.cell("time"))
    else fail row.bad_cell("time", "must be like 2027-01-08T06:00:00Z")

  // A reading from the future would make every true one after it look late.
  if at > now + clock_tolerance { fail row.bad_cell("time", "is in the future") }
  link = Link.from_name(row.cell("link").lower_ascii())
    else fail row.bad_cell("link", "must be up, down or disabled")
  booted_at = seconds_before(at, row, "uptime")
  zeroed_at = if row.has("cleared") {
    max(booted_at, seconds_before(at, row, "cleared"))
  } else {
    booted_at
  }

  counters = Counters { received: row.number("in"), sent: row.number("out") }
  Reading { at, booted_at, zeroed_at, link, counters }
}

fn seconds_before(at: Moment, row: Row, column: Str) -> Moment {
  // Switches keep these times in 32 bits, which is 136 years.
  seconds = u32.of(row.number(column)) else fail row.bad_cell(column, "is too large to be seconds")
  at - Duration.from_seconds(seconds)
}
