// Reads the CSV files that administrators export, which have a row for each reading of a port.
import csv
import time
import unicode
import ./reading { Counters, Link, Reading, clock_tolerance }

// One piece of hardware, under one name, in one closet.
pub data Unit { closet: Text, name: Text, serial: Text }

// Readings that were taken from one switch at one time.
pub data Snapshot { unit: Unit, at: Moment, readings: List<(Text, Reading)> }

pub data BadExport { line: Int, problem: Text }

const required_columns: [Str] = [
  "time", "closet", "switch", "serial", "port", "link", "uptime", "in", "out",
]

pub fn parse(text: Str, now: Moment) -> List<Snapshot> {
  read_rows(text, now) catch csv.ParseError(e) {
    fail BadExport { line: e.line, problem: "{e.kind.message()}" }
  }
}

fn read_rows(text: Str, now: Moment) -> List<Snapshot> {
  var row = csv.named_reader(text, csv.guess_separator(text))
  row.rename_columns(column => column.trim().lower_ascii())
  for column in required_columns {
    if not row.names.has(column) {
      fail BadExport { line: 1, problem: "there's no column \"{column}\"" }
    }
  }

  var snapshots = List<Snapshot>()
  while row.next() {
    unit = Unit {
      closet: name(row, "closet"),
      name: name(row, "switch"),
      serial: name(row, "serial"),
    }

    taken = read_reading(row, now)
    if not (snapshots.last() is some(last) and last.unit == unit and last.at == taken.at) {
      snapshots.push(Snapshot { unit, at: taken.at, readings: [] })
    }

    snapshots[snapshots.size - 1].readings.push((name(row, "port"), taken))
  }

  snapshots
}

fn read_reading(row: csv.Reader, now: Moment) -> Reading {
  at = time.parse(cell(row, "time"))
    else fail bad_cell(row, "time", "must be like 2027-01-08T06:00:00Z")

  // A reading from the future would make every true one after it look late.
  if at > now + clock_tolerance { fail bad_cell(row, "time", "is in the future") }
  link = Link.from_name(cell(row, "link").lower_ascii())
    else fail bad_cell(row, "link", "must be up, down or disabled")
  booted_at = seconds_before(at, row, "uptime")
  zeroed_at = if row.get("cleared") is some(cleared) and not cleared.is_blank() {
    max(booted_at, seconds_before(at, row, "cleared"))
  } else {
    booted_at
  }

  counters = Counters { received: number(row, "in"), sent: number(row, "out") }
  Reading { at, booted_at, zeroed_at, link, counters }
}

fn cell(row: csv.Reader, column: Str) -> Str {
  unicode.trim(row.get(column) else panic("the header has every required column"))
}

fn name(row: csv.Reader, column: Str) -> Text {
  text = cell(row, column)
  if text.is_empty() { fail bad_cell(row, column, "is blank") }
  for char in text.chars {
    if char.is_unsafe_to_print() { fail bad_cell(row, column, "has a control character") }
  }

  text
}

fn number(row: csv.Reader, column: Str) -> u64 {
  cell(row, column).to_u64()
    else fail bad_cell(row, column, "must be a whole number from 0 to 2^64 - 1")
}

fn seconds_before(at: Moment, row: csv.Reader, column: Str) -> Moment {
  // Switches keep these times in 32 bits, which is 136 years.
  seconds =
    u32.of(number(row, column)) else fail bad_cell(row, column, "is too large to be seconds")
  at - Duration.from_seconds(seconds)
}

fn bad_cell(row: csv.Reader, column: Str, problem: Str) -> BadExport {
  BadExport { line: row.line, problem: "\"{column}\" {problem}" }
}
