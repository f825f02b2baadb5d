// What `replace` carries over, and the traffic that it must not skip.
import ./samples { day, seen }

test "when two cables trade places, both ports end up marked" {
  var ledger = quiet_for_90_days()
  ledger.protect("sw1", "p1")
  ledger.see(unit_b, [seen(95)])
  _ = ledger.replace_switch("sw1", "sw1", cabling.parse("old,new\np1,p2\np2,p1"), false, day(95))
  expect ledger.status("sw1", each("p1", "p2"), day(95)) == :marked(:emergency)
}

test "a port that's marked before its replacement is confirmed doesn't inherit a trial" {
  var ledger = on_trial()
  successor = each(unit_b, Unit { ..unit_b, name: "sw2" }, renamed)
  ledger.see(successor, [seen(106, link: :disabled)])
  ledger.protect(successor.name, "p1")
  _ = ledger.replace_switch("sw1", successor.name, Cabling {}, false, day(106))
  marked = ledger.socket_named(successor.name, "p1")
  expect marked.stage == :watching and marked.needs_enabling
  expect ledger.socket_named(successor.name, "p2").stage == :on_trial(day(104))
}

test "a count can't skip the traffic on a switch in between" {
  var ledger = quiet_for_90_days()
  ledger.see(unit_b, [seen(91), seen(92, 64)])
  ledger.see(Unit { ..unit_a, serial: "C" }, [seen(95)])
  for _ in 0..2 {
    _ = ledger.replace_switch("sw1", "sw1", Cabling {}, false, day(95))
  }

  expect ledger.quiet_days("sw1", "p1") == 0 and ledger.outgoing.is_empty()
}

test "traffic on a loaned switch counts when the first one comes back with its counters" {
  var ledger = on_notice()
  ledger.see(unit_b, [seen(95, 64, booted: 92)])
  ledger.see(unit_a, [seen(97, 5)])
  for _ in 0..2 { ledger.confirm("sw1", "sw1") }
  expect ledger.status("sw1", "p1", day(97)) == :waiting(:notice, days(90))
}

test "replace can't skip the traffic on a switch that had the new name first" {
  var ledger = on_notice()
  ledger.see(Unit { ..unit_b, name: "sw2" }, [seen(95, 64, booted: 92)])
  ledger.see(Unit { ..unit_b, name: "sw2", serial: "C" }, [seen(97, booted: 96)])
  ledger.confirm("sw1", "sw2")
  expect ledger.status("sw2", "p1", day(97)) == :waiting(:notice, days(90))
}

test "a stack's busy member isn't taken for a switch in between when they're all renamed" {
  var ledger = on_notice()
  lag = each(-1m, 1m)
  ledger.see(Unit { ..unit_a, name: "member" }, [Reading { ..seen(90, 64), at: day(90) + lag }])
  ledger.see(Unit { ..renamed, name: "member2" }, [Reading { ..seen(97, 99), at: day(97) + lag }])
  ledger.see(renamed, [seen(97, 5)])
  ledger.confirm("sw1", renamed.name)
  ledger.confirm("member", "member2")
  expect ledger.socket_named(renamed.name, "p1").stage == :noticed(day(90))
}

test "a renaming can be confirmed after other hardware has taken the old name" {
  var ledger = just_renamed()
  ledger.see(unit_b, [seen(92)])
  ledger.confirm("sw1", "sw-3west")
  expect ledger.status("sw-3west", "p1", day(97)) == :marked(:emergency)
  expect ledger.status("sw-3west", "p2", day(97)) == :ready(:notice)
  expect ledger.switch_named("sw1").unit == unit_b and ledger.held_closets() == ""
}

type Slot = Int where 0 <= it <= 4

test "however switches trade names, replace gives each its own marks and counts" (
  trades: List<(Slot, Slot)>,
) {
  var ledger = Ledger(), slots = [0, 1, 2, 3, 4]
  for (one, other) in trades { slots.swap(one, other) }
  for number in 0..3 {
    unit = Unit { closet: "3W", name: "sw{number}", serial: "S{number}" }
    ledger.see(unit, [seen(80 - number), seen(90)])
  }

  ledger.protect("sw0", "p1")
  for number in 0..3 {
    ledger.see(Unit { closet: "3W", name: "sw{slots[number]}", serial: "S{number}" }, [seen(97)])
  }

  for number in 0..3 {
    if slots[number] != number { ledger.confirm("sw{number}", "sw{slots[number]}") }
  }

  expect ledger.mark_of("sw{slots[0]}", "p1") == :emergency
  expect ledger.switches.size == 3 and ledger.outgoing.is_empty()
  for number in 0..3 {
    last_week = if slots[number] == number { 7 } else { 0 }
    expect ledger.quiet_days("sw{slots[number]}", "p2") == 10 + number + last_week
  }
}
