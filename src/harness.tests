// How tests put readings into a ledger, and read its work list back.
import csv
import ./exports { Snapshot, Unit }
import ./ledger { Ledger }
import ./reading { Reading }
import ./worklist

// An export with a reading for each port, all from one time.
pub fn snapshot_of_rows(unit: Unit, rows: [(Text, Reading)]) -> Snapshot {
  Snapshot { unit, at: rows[0].1.at, readings: rows }
}

// An export in which these ports all have the same reading.
pub fn snapshot_of(unit: Unit, ports: [Text], reading: Reading) -> Snapshot {
  snapshot_of_rows(unit, ports.map(port => (port, reading)))
}

// Imports such an export. Without `now`, that's done as soon as it's taken.
pub fn see(edit ledger: Ledger, unit: Unit, ports: [Text], reading: Reading, now: Moment? = none) {
  _ = ledger.add_snapshots([snapshot_of(unit, ports, reading)], now else reading.at)
}

pub fn see_rows(edit ledger: Ledger, unit: Unit, rows: [(Text, Reading)], now: Moment? = none) {
  snapshot = snapshot_of_rows(unit, rows)
  _ = ledger.add_snapshots([snapshot], now else snapshot.at)
}

// One row of `worklist --csv`.
pub data ListedTask {
  closet: Text,
  action: Text,
  switch: Text,
  port: Text,
  reason: Text,
  label: List<Text>,
}

pub fn read_tasks(sheet: Str) -> List<ListedTask> {
  csv.rows(sheet, ',')[1..].map(cells => ListedTask {
    closet: cells[0],
    action: cells[1],
    switch: cells[2],
    port: cells[3],
    reason: cells[4],
    label: cells[5..],
  })
}

pub fn listed_tasks(ledger: Ledger, now: Moment, closet: Text? = none) -> List<ListedTask> {
  read_tasks(worklist.report(ledger, now, closet, as_csv: true))
}
