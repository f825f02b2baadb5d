// Which switch a snapshot goes to, even if it comes late.
import ./harness { see, snapshot_of_rows }
import ./samples { day, seen }

test "snapshots are put in order, and repeating one changes nothing" {
  var ledger = quiet_for_90_days()
  expect ledger.quiet_days("SW1", "P1") == 90
  ledger.see(unit_a, [seen(30), seen(90)])
  expect ledger == quiet_for_90_days()
}

test "other hardware, or another closet, doesn't inherit evidence by having the same name" {
  var ledger = quiet_for_90_days()
  ledger.see(each(unit_b, Unit { ..unit_a, closet: "4E" }), [seen(95), seen(97)])
  expect ledger.quiet_days("sw1", "p1") == 2
  expect ledger.outgoing == [quiet_for_90_days().switch_named("sw1")]
}

test "two switches can't have one name at once" {
  var ledger = quiet_for_90_days()
  expect ledger.see(unit_b, [seen(90)]) fails Refusal {
    message: "two switches are named sw1 at once: A in 3W, and B in 3W",
  }
}

test "the old switch's last export may arrive after the new one's first" {
  var ledger = quiet_for_90_days()
  ledger.see(unit_b, [seen(95)])
  ledger.see(unit_a, [seen(92, 1)])
  expect ledger.switch_named("sw1").unit == unit_b
  expect ledger.outgoing[0].sockets.all((_, socket) => socket.history.quiet() == 0s)
}

test "a replaced switch's late export still cancels the release of its cable" {
  var ledger = quiet_for_90_days()
  for name in ["p1", "p2"] { ledger.advance("sw1", name, :notice, day(90)) }
  ledger.see(unit_b, [seen(95)])
  _ = ledger.replace_switch("sw1", "sw1", Cabling {}, false, day(95))
  ledger.see(Unit { closet: "3W", name: "sw2", serial: "C" }, [seen(97)])
  _ = ledger.replace_switch("sw1", "sw2", cabling.parse("old,new\np1,p2\np2,p1"), false, day(97))

  ledger.see(unit_a, [seen(90)])
  late = snapshot_of_rows(unit_a, [("p1", seen(92, 64)), ("p2", seen(92))])
  expect ledger.add_snapshots([late], today).alerts.size == 1
  expect ledger.status("sw2", "p2", day(97)) == :waiting(:notice, days(90))
  expect ledger.status("sw2", "p1", day(97)) == :waiting(:trial, days(14))
}

test "a late export reaches a successor that has since lost its own name" {
  var ledger = quiet_for_90_days()
  ledger.advance("sw1", "p1", :notice, day(90))
  ledger.see(unit_b, [seen(95)])
  _ = ledger.replace_switch("sw1", "sw1", Cabling {}, false, day(95))
  ledger.see(Unit { ..unit_a, serial: "C" }, [seen(97)])
  ledger.see(unit_a, [seen(92, 64)])
  _ = ledger.replace_switch("sw1", "sw1", Cabling {}, false, day(97))
  expect ledger.status("sw1", "p1", day(97)) == :waiting(:notice, days(90))
}

test "a late export reaches its cable after its switch has left and come back" {
  var ledger = quiet_for_90_days()
  for name in ["p1", "p2"] { ledger.advance("sw1", name, :notice, day(90)) }
  ledger.see(unit_b, [seen(95)])
  ledger.see(unit_a, [seen(97)])

  // The cables trade places when they go back to the first switch.
  traded = cabling.parse("old,new\np1,p2\np2,p1")
  (unit, on) = each((unit_a, 80), (unit_b, 96))
  late = snapshot_of_rows(unit, [("p1", seen(on, 64)), ("p2", seen(on))])
  arrives_after = each(0..=2)
  for replacements in 0..=2 {
    if replacements > 0 {
      _ = ledger.replace_switch("sw1", "sw1", traded, false, day(97))
    }

    if replacements == arrives_after { _ = ledger.add_snapshots([late], today) }
  }

  expect ledger.status("sw1", "p2", day(97)) == :waiting(:notice, days(90))
  expect ledger.status("sw1", "p1", day(97)) is :waiting(:trial, _)
}

test "a new switch's late export counts, even if it's imported before replace" {
  var ledger = on_notice()
  ledger.see(unit_b, [seen(97, booted: 96)])
  ledger.see(unit_b, [seen(95, 64, booted: 92)])
  ledger.confirm("sw1", "sw1")
  expect ledger.status("sw1", "p1", day(97)) == :waiting(:notice, days(90))
}

test "a late export's traffic counts, even if its serial or closet isn't on record" {
  var ledger = on_notice()
  ledger.see(unit_a, [seen(97, booted: 96)])
  ledger.see(each(unit_b, Unit { ..unit_a, closet: "3 West" }), [seen(95, 64)])
  expect ledger.status("sw1", "p1", day(97)) == :waiting(:notice, days(90))
}

test "a late export from the start of a switch's second stay doesn't go to its first" {
  var ledger = on_notice()
  ledger.see(unit_b, [seen(92, booted: 91)])
  ledger.see(unit_a, [seen(97, booted: 95)])

  // The cable from p1 is in p2 once the first switch is back.
  see(edit ledger, unit_a, ["p2"], seen(94, 64, booted: 93), today)
  for _ in 0..2 {
    _ = ledger.replace_switch("sw1", "sw1", cabling.parse("old,new\np1,p2\np2,p1"), false, day(97))
  }

  expect ledger.status("sw1", "p2", day(97)) == :waiting(:notice, days(90))
}
