import ./reading { Reading }
import ./samples { day, seen }

const unit_a = Unit { closet: "3W", name: "sw1", serial: "A" }
const unit_b = Unit { closet: "3W", name: "sw1", serial: "B" }

// Both of the switch's ports, p1 and p2, get the same reading.
fn snapshot_of(unit: Unit, reading: Reading) -> Snapshot {
  Snapshot { unit, at: reading.at, readings: [("p1", reading), ("p2", reading)] }
}

fn Ledger.see(edit self, unit: Unit, readings: [Reading]) {
  _ = @add_snapshots(readings.map(reading => snapshot_of(unit, reading)))
}

fn Ledger.quiet_days(self, switch_name: Str, port_name: Str) -> Int {
  @socket_named(switch_name, port_name).history.quiet() / 24h
}

fn quiet_for_90_days() -> Ledger {
  var ledger = Ledger()
  ledger.see(unit_a, [seen(60), seen(0), seen(90), seen(30)])
  ledger
}

test "snapshots are put in order, and repeating one changes nothing" {
  var ledger = quiet_for_90_days()
  expect ledger.quiet_days("SW1", "P1") == 90
  ledger.see(unit_a, [seen(30), seen(90)])
  expect ledger == quiet_for_90_days()
}

test "other hardware, or another closet, doesn't inherit evidence by having the same name" {
  var ledger = quiet_for_90_days()
  ledger.see(each(unit_b, Unit { ..unit_a, closet: "4E" }), [seen(95), seen(97)])
  expect ledger.quiet_days("sw1", "p1") == 2
  expect ledger.outgoing == [quiet_for_90_days().switch_named("sw1")]
}

test "the old switch's last export may arrive after the new one's first" {
  var ledger = quiet_for_90_days()
  ledger.see(unit_b, [seen(95)])
  ledger.see(unit_a, [seen(92, 1)])
  expect ledger.switch_named("sw1").unit == unit_b
  expect ledger.outgoing[0].sockets.all((_, socket) => socket.history.quiet() == 0s)
}

test "two switches can't have one name at once" {
  var ledger = quiet_for_90_days()
  expect ledger.see(unit_b, [seen(90)]) fails Refusal {
    message: "two switches are named sw1 at once: A in 3W, and B in 3W",
  }
}

test "a marked port that goes missing holds its own closet, and no other" {
  var ledger = Ledger()
  ledger.see(unit_a, [seen(0)])
  _ = ledger.mark("sw1", "p1", :emergency)
  successor = each(unit_b, Unit { ..unit_b, name: "sw2" }, Unit { ..unit_b, closet: "3 West" })
  for unit in [successor, Unit { closet: "4E", name: "far", serial: "C" }] {
    ledger.see(unit, [seen(10), seen(40), seen(70), seen(100)])
  }

  expect ledger.status(successor.name, "p2", day(100)) == :held
  expect ledger.status("far", "p2", day(100)) == :ready(:notice)
  ledger.unmark("sw1", "p1")
  expect ledger.status(successor.name, "p2", day(100)) == :ready(:notice)
}

test "when two cables trade places, both ports end up marked" {
  var ledger = quiet_for_90_days()
  _ = ledger.mark("sw1", "p1", :emergency)
  ledger.see(unit_b, [seen(95)])
  _ = ledger.replace_switch("sw1", "sw1", cabling.parse("old,new\np1,p2\np2,p1"), false, day(95))
  expect ledger.status("sw1", each("p1", "p2"), day(95)) == :marked(:emergency)
}

test "a count can't skip the traffic on a switch in between" {
  var ledger = quiet_for_90_days()
  ledger.see(unit_b, [seen(91), seen(92, 64)])
  ledger.see(Unit { ..unit_a, serial: "C" }, [seen(95)])
  for _ in 0..2 {
    _ = ledger.replace_switch("sw1", "sw1", Cabling {}, false, day(95))
  }

  expect ledger.quiet_days("sw1", "p1") == 0 and ledger.outgoing.is_empty()
}

test "a replaced switch's late export still cancels the release of its cable" {
  var ledger = quiet_for_90_days()
  for name in ["p1", "p2"] { ledger.advance("sw1", name, :notice, day(90)) }
  ledger.see(unit_b, [seen(95)])
  _ = ledger.replace_switch("sw1", "sw1", Cabling {}, false, day(95))
  ledger.see(Unit { closet: "3W", name: "sw2", serial: "C" }, [seen(97)])
  _ = ledger.replace_switch("sw1", "sw2", cabling.parse("old,new\np1,p2\np2,p1"), false, day(97))

  ledger.see(unit_a, [seen(90)])
  late = Snapshot { unit: unit_a, at: day(92), readings: [("p1", seen(92, 64)), ("p2", seen(92))] }
  expect ledger.add_snapshots([late]).alerts.size == 1
  expect ledger.status("sw2", "p2", day(97)) == :waiting(:notice, days(90))
  expect ledger.status("sw2", "p1", day(97)) == :waiting(:trial, days(14))
}
