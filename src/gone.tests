// A poller may go on repeating a switch that's gone. The ledger has to end up as it would have
// without those rows.
import ./cabling { Cabling }
import ./exports { Unit }
import ./harness { see, snapshot_of_rows }
import ./ledger { Ledger }
import ./samples { day, repeated, seen }

const old_unit = Unit { closet: "3W", name: "sw1", serial: "A" }

// The switch is last exported on day 90, and is replaced or retired on this day.
const gone_on = 93

// Each export is imported after they were all taken.
const today = day(200)

const ports: List<Text> = ["p0", "p1"]

type Exit = retired | renamed | moved | new_hardware | new_name_and_hardware

fn Exit.successor(self) -> Unit? {
  match self {
    :retired => none
    :renamed => Unit { ..old_unit, name: "sw2" }
    :moved => Unit { ..old_unit, closet: "4E" }
    :new_hardware => Unit { ..old_unit, serial: "B" }
    :new_name_and_hardware => Unit { ..old_unit, name: "sw2", serial: "B" }
  }
}

// p0 was on notice, and p1 was marked.
fn ledger_after(exit: Exit) -> Ledger {
  var ledger = Ledger()
  for on in [0, 30, 60, 90] { see(edit ledger, old_unit, ports, seen(on, 5), today) }
  ledger.advance("sw1", "p0", :notice, day(90))
  if exit.successor() is some(unit) {
    _ = ledger.mark("sw1", "p1", :uplink, day(90))
    for on in [91, gone_on] { see(edit ledger, unit, ports, seen(on, booted: 91), today) }
    _ = ledger.replace_switch("sw1", unit.name, Cabling {}, false, day(gone_on))
  } else {
    _ = ledger.retire("sw1", day(gone_on))
  }

  ledger
}

// The port that gives a true answer in a day's export, if one does. The other repeats its last.
data Round { answering: Port?, is_split: Bool }

type Port = Int where 0 <= it <= 1
type Rounds = List<Round> where it.size <= 8

test "only a true answer changes anything once a switch is gone" (exit: Exit, rounds: Rounds) {
  var ledger = ledger_after(exit), plain = ledger_after(exit), answers = [seen(90, 5); 2]
  for number, Round { answering, is_split } in rounds {
    on = 91 + number
    if answering is some(port) { answers[port] = seen(on, 5) }
    rows = [0, 1].map(port => ("P{port}", repeated(answers[port], on)))
    whole = snapshot_of_rows(old_unit, rows)
    parts = rows.map(row => snapshot_of_rows(old_unit, [row]))
    receipt = ledger.add_snapshots(if is_split { parts } else { [whole] }, today)
    skipped = if answering is some(port) {
      1 + plain.add_snapshots([parts[port]], today).from_former_switches
    } else {
      2
    }

    expect ledger == plain and receipt.from_former_switches == skipped
    is_back = ledger.switches.any((_, switch) => switch.unit == old_unit)
    expect is_back == (answering is not none and on > gone_on)
    if is_back { return }
  }
}

test "a repeat's counters matter only if it's from before the replacement" {
  var ledger = ledger_after(:new_name_and_hardware)
  see(edit ledger, old_unit, ports, repeated(seen(90, 64), gone_on + 1), today)
  expect ledger == ledger_after(:new_name_and_hardware)
  see(edit ledger, old_unit, ports, repeated(seen(90, 64), gone_on), today)
  expect ledger.socket_named("sw2", "p0").stage == :watching
}
