// What a missing marked port holds, as switches are renamed and moved.
import ./harness { see }
import ./samples { day, repeated, seen }

test "a marked port that goes missing holds its own closet, and no other" {
  var ledger = Ledger()
  ledger.see(unit_a, [seen(0)])
  ledger.protect("sw1", "p1")
  successor = each(unit_b, Unit { ..unit_b, name: "sw2" }, Unit { ..unit_b, closet: "3 West" })
  for unit in [successor, Unit { closet: "4E", name: "far", serial: "C" }] {
    ledger.see(unit, [seen(10), seen(40), seen(70), seen(100)])
  }

  expect ledger.status(successor.name, "p2", day(100)) == :held
  expect ledger.status("far", "p2", day(100)) == :ready(:notice)
  ledger.unmark("sw1", "p1", today)
  expect ledger.status(successor.name, "p2", day(100)) == :ready(:notice)
}

test "a neighbor's reading that comes by replace shows that a marked port has missed an export" {
  var ledger = quiet_for_90_days()
  ledger.protect("sw1", "p1")
  ledger.see(Unit { ..unit_b, name: "sw2" }, [seen(90)])
  ledger.see(Unit { ..unit_b, name: "sw3" }, [seen(97)])
  expect ledger.status("sw1", "p2", day(97)) == :ready(:notice)
  ledger.confirm("sw2", "sw3")
  expect ledger.status("sw1", "p2", day(97)) == :held
}

test "a renaming holds the old closet and the serial's present one at once" {
  var ledger = just_renamed()
  expect ledger.holds(day(91)).missing == [
    MarkedPort {
      unit: unit_a,
      name: "p1",
      mark: :emergency,
      label: Label {},
      answered_at: day(90),
    },
  ]
  expect ledger.held_closets() == "3W 3-West"
  ledger.see(Unit { closet: "4E", name: each("sw-3west", "sw-4e"), serial: "A" }, [seen(92)])
  expect ledger.held_closets() == "3W 4E"
}

test "replace, unmark and a newer export under the old name each end a renaming's hold" {
  var replaced = just_renamed(), unmarked = just_renamed(), exported = just_renamed()
  _ = replaced.replace_switch("sw1", "sw-3west", Cabling {}, false, day(91))
  unmarked.unmark("sw1", "p1", today)
  exported.see(unit_a, [seen(each(91, 92))])
  for ledger in [replaced, unmarked, exported] {
    expect ledger.held_closets() == "" and ledger.holds(day(95)).missing.is_empty()
  }
}

test "an export from before the renaming, or of other hardware, doesn't end its hold" {
  var ledger = just_renamed()
  ledger.see(unit_a, [Reading { ..seen(90), at: day(90) + 1h }])
  expect ledger.held_closets() == "3W 3-West"
  ledger.see(unit_b, [seen(92)])
  expect ledger.held_closets() == "3W 3-West"
}

test "retiring or replacing the new name doesn't account for the old one's marks" {
  var retired = just_renamed(), replaced = just_renamed()
  _ = retired.retire("sw-3west", day(92))
  expect retired.held_closets() == "3W 3-West"
  replaced.see(Unit { closet: "4E", name: "sw-4e", serial: "B" }, [seen(92)])
  _ = replaced.replace_switch("sw-3west", "sw-4e", Cabling {}, false, day(92))
  expect replaced.held_closets() == "3W 3-West 4E"
}

test "a renaming's hold goes on to hardware that took the new name, if that's renamed too" {
  var ledger = just_renamed()
  ledger.see(Unit { ..renamed, serial: "B" }, [seen(92)])
  if each(false, true) {
    _ = ledger.replace_switch("sw-3west", "sw-3west", Cabling {}, false, day(92))
  }

  expect ledger.held_closets() == "3W 3-West"
  ledger.see(Unit { closet: "4E", name: "sw-4e", serial: "B" }, [seen(93)])
  expect ledger.held_closets() == "3W 3-West 4E"
}

test "a renaming's hold doesn't go on to hardware that had left the new name before" {
  var ledger = just_renamed()
  ledger.see(Unit { closet: "4E", name: "spare", serial: "B" }, [seen(80)])
  ledger.see(Unit { closet: "4E", name: "sw-4e", serial: "B" }, [seen(85)])
  ledger.see(Unit { ..renamed, name: "spare" }, [seen(92)])
  expect ledger.held_closets() == "3W 3-West"
}

test "a port that's marked under a new name isn't proposed under the old one" {
  var ledger = just_renamed()
  ledger.unmark("sw1", "p1", today)
  expect ledger.status("sw1", "p1", day(91)) == :ready(:notice)
  ledger.protect("sw-3west", "p1")
  expect ledger.status("sw1", "p1", day(91)) == :held
  expect ledger.held_closets() == ""
}

test "going back to an earlier name is a renaming too" {
  var ledger = just_renamed()
  ledger.unmark("sw1", "p1", today)
  if each(false, true) {
    _ = ledger.replace_switch("sw1", "sw-3west", Cabling {}, false, day(91))
  }

  ledger.protect("sw-3west", "p1")
  ledger.see(unit_a, [seen(92)])
  expect ledger.held_closets() == "3W 3-West"
  ledger.see(unit_a, [seen(122), seen(152), seen(182)])
  expect ledger.status("sw1", "p1", day(182)) == :held
}

test "importing the first name's old exports again doesn't hide that a switch went back to it" {
  var ledger = just_renamed()
  ledger.unmark("sw1", "p1", today)
  _ = ledger.replace_switch("sw1", "sw-3west", Cabling {}, false, day(91))
  ledger.protect("sw-3west", "p1")
  ledger.see(unit_a, [seen(92), seen(122), seen(152), seen(182)])
  ledger.see(unit_a, [seen(each(0, 90))])
  expect ledger.status("sw1", "p1", day(182)) == :held
}

test "names that are exported side by side with one serial aren't a renaming" {
  var ledger = Ledger()
  lag = each(-1h, 0s, 1m)
  for on in [0, 30, 60, 90] {
    ledger.see(unit_a, [seen(on)])
    ledger.see(renamed, [Reading { ..seen(on), at: day(on) + lag }])
  }

  ledger.protect("sw1", "p1")
  ledger.see(renamed, [seen(94)])
  expect ledger.status("sw-3west", "p1", day(94)) == :marked_elsewhere
  expect ledger.status("sw-3west", "p2", day(94)) == :ready(:notice)
  ledger.see(Unit { ..renamed, closet: "4E" }, [seen(95)])
  expect ledger.holds(day(95)).missing.is_empty()
}

test "once the marked one of two overlapping names stops, the other is held" {
  var ledger = Ledger()
  ledger.see(unit_a, [seen(-7), seen(0)])
  ledger.protect("sw1", "p1")
  ledger.see(renamed, [seen(0), seen(30), seen(60), seen(90)])
  expect ledger.status("sw-3west", "p1", day(90)) == :held
  ledger.see(unit_a, [seen(90)])
  expect ledger.status("sw-3west", "p2", day(90)) == :ready(:notice)
}

test "a marked port that drops out of a stack's exports holds only its own member's closet" {
  var ledger = quiet_for_90_days()
  ledger.protect("sw1", "p1")
  ledger.see(renamed, [seen(0), seen(30), seen(60), seen(90), seen(111)])
  see(edit ledger, unit_a, ["p2"], seen(110), today)
  expect ledger.status("sw1", "p2", day(111)) == :held
  expect ledger.status("sw-3west", "p1", day(111)) == :marked_elsewhere
  expect ledger.status("sw-3west", "p2", day(111)) == :ready(:notice)
}

// sw1's marked port last answered on day 90, and is missing by day 120. sw2 is in its closet until
// it's first exported in 4E, on this day.
fn left_on(on: Int) -> Ledger {
  var ledger = quiet_for_90_days()
  ledger.protect("sw1", "p1")
  ledger.see(Unit { closet: "3W", name: "sw2", serial: "B" }, [seen(0)])
  ledger.see(Unit { closet: "4E", name: "sw2", serial: "B" }, [seen(on)])
  ledger
}

fn Ledger.holds_closet(self, closet: Str) -> Bool {
  @holds(day(120)).covers(Unit { closet, name: "any", serial: "any" })
}

test "a switch that had left by a missing port's last true answer takes no hold with it" {
  on = each(89, 90, 91)
  var ledger = left_on(on)
  ledger.see(unit_a, [repeated(seen(90), 95)])
  expect ledger.holds_closet("4E") == (on > 90)
}

test "retiring a switch that has left, under either closet, doesn't end the hold there" {
  var ledger = left_on(91)
  for _ in 0..2 {
    _ = ledger.retire("sw2", day(92))
    expect ledger.holds_closet("4E")
  }
}

test "replacing a missing port's switch ends the hold on a switch that has left" {
  var ledger = left_on(91)
  ledger.see(Unit { ..unit_a, closet: "4E" }, [seen(120)])
  expect ledger.holds_closet("4E")
  ledger.confirm("sw1", "sw1")
  expect not ledger.holds_closet("4E")
}
