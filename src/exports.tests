import ./rows { BadLine }
import ./samples { day, seen }

const header = "time,closet,switch,serial,port,link,uptime,in,out,cleared\n"
const good_row = "2026-01-11T00:00:00Z,3W,sw1,A,Gi1,down,864000,55,77,\n"

test "rows are grouped by switch and time" {
  text = header + good_row + good_row.replace("Gi1", "Gi2") + good_row.replace("sw1", "sw2")
  snapshots = parse(text, day(10))
  expect snapshots.size == 2
  expect snapshots[0] == Snapshot {
    unit: Unit { closet: "3W", name: "sw1", serial: "A" },
    at: day(10),
    readings: [("Gi1", seen(10, 55, 77, booted: 0)), ("Gi2", seen(10, 55, 77, booted: 0))],
  }
}

// With so few values, neighboring rows often differ in just one cell.
data Line {
  closet: Bool,
  switch: Bool,
  serial: Bool,
  port: Bool,
  is_later: Bool,
  link: Link,
  counters: Counters,
}

test "every row is read, under its own switch and time" (lines: List<Line>) {
  var text: Text = header, written = List<(Unit, Moment, Text, Reading)>()
  for line in lines {
    unit = Unit { closet: "c-{line.closet}", name: "sw-{line.switch}", serial: "s-{line.serial}" }
    on = if line.is_later { 2 } else { 1 }
    Counters { received, sent } = line.counters
    text += "{day(on)},{unit.closet},{unit.name},{unit.serial},p-{line.port},{line.link.name},"
    text += "{on * 86_400},{received},{sent},\n"
    written.push(
      (unit, day(on), "p-{line.port}", seen(on, received, sent, booted: 0, link: line.link))
    )
  }

  rows_read = parse(text, day(2))
    .flat_map(snapshot => snapshot.readings.map(row => (snapshot.unit, snapshot.at, row.0, row.1)))
  expect rows_read == written
}

test "a spreadsheet's way of writing is accepted" {
  text = "\u{feff}Port;Note;Time;Closet;Switch;Serial;Link;Uptime;In; Out\r\n"
    + "Gi1;x;2026-01-11T01:00:00+01:00;3W; sw1 ;A;DOWN;864000;55;77\r\n"
  expect parse(text, day(10)) == parse(header + good_row, day(10))
}

test "the counters date from the boot or the last clearing, whichever is later" {
  (cleared, zeroed_on) = each(("86400", 9), ("9999999", 0))
  snapshots = parse(header + good_row.replace("77,", "77,{cleared}"), day(10))
  expect snapshots[0].readings[0].1.zeroed_at == day(zeroed_on)
}

test "a bad cell is refused with its line" {
  (good, bad, problem) = each(
    ("00Z", "00", `"time" must be like 2027-01-08T06:00:00Z`),
    ("2026", "2062", `"time" is in the future`),
    ("down", "dormant", `"link" must be up, down or disabled`),
    ("55", "", `"in" must be a whole number from 0 to 2^64 - 1`),
    ("77", "-1", `"out" must be a whole number from 0 to 2^64 - 1`),
    ("77", "1.2E+15", `"out" must be a whole number from 0 to 2^64 - 1`),
    ("864000", "4294967296", `"uptime" is too large to be seconds`),
    ("Gi1", " ", `"port" is blank`),
    ("3W", "3\u{1b}W", `"closet" has a control character`),
  )
  expect parse(header + good_row + good_row.replace(good, bad), day(10)) fails BadLine {
    line: 3,
    problem,
  }
}

test "a missing column is refused" {
  expect parse(header.replace("serial", "x"), day(0)) fails BadLine {
    line: 1,
    problem: `there's no column "serial"`,
  }

  expect parse("", day(0)) fails BadLine { line: 1, .. }
}

test "a damaged export is read or refused, without a crash" (position: u16, byte: u8?) {
  var damaged = concat([header, good_row])
  at = Int(position) % damaged.size
  if byte is some(new) { damaged[at] = new } else { damaged.truncate(at) }
  _ = parse(damaged.utf8_lossy(), day(10)) catch e { expect 1 <= e.line <= 3 }
}
