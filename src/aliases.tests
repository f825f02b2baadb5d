// Sockets that are on record under more than one name.
import ./harness { see, see_rows }
import ./samples { day, seen }

// Both ports have served their trial by day 135.
fn due_for_release() -> Ledger {
  var ledger = on_trial()
  ledger.see(unit_a, [seen(135, link: :disabled)])
  ledger
}

test "a port that's in use under its switch's new name isn't released under the old one" {
  var ledger = due_for_release()
  in_use = each(seen(136, 64), seen(136, link: :up))
  see_rows(edit ledger, renamed, [("p1", in_use), ("p2", seen(136, link: :disabled))], today)
  expect ledger.advance("sw1", "p1", :release, day(136)) fails Refusal { .. }
  ledger.advance("sw1", "p2", :release, day(136))
}

test "a busy port on a stack's new member costs the other members no evidence" {
  var ledger = quiet_for_90_days()
  ledger.see(renamed, [seen(91, 64)])
  expect ledger.status("sw1", "p1", day(91)) == :used_elsewhere
  ledger.see(unit_a, [seen(92)])
  ledger.see(renamed, [seen(92, 128)])
  expect ledger.status("sw1", "p1", day(92)) == :used_elsewhere
  _ = ledger.retire("sw-3west", day(92))
  expect ledger.status("sw1", "p1", day(92)) == :ready(:notice)
}

// sw1 is also exported as sw-3west, and p1 is on notice under both names.
fn side_by_side() -> Ledger {
  var ledger = on_notice()
  ledger.see(renamed, [0, 30, 60, 90].map(on => seen(on, 5)))
  ledger.advance("sw-3west", "p1", :notice, day(90))
  ledger
}

test "traffic or a live link blocks a port under a name that's exported beside its own" {
  var ledger = side_by_side()
  ledger.see(renamed, [each(seen(91, 64), seen(93, booted: 92, link: :up))])
  ledger.see(unit_a, [seen(93, booted: 92)])
  expect ledger.status("sw1", "p1", day(93)) == :used_elsewhere
}

test "a mark calls off the release under a name that's exported beside its own" {
  var ledger = side_by_side()
  ledger.protect("sw1", "p1")
  expect ledger.socket_named("sw-3west", "p1").stage == :watching
}

test "traffic that a repeat hid cancels a release, even if it's reported late or by a new name" {
  var ledger = on_notice()
  ledger.see(unit_a, [seen(94, 5, booted: -96)])
  unit = each(unit_a, renamed)
  if each(false, true) { ledger.see(unit, [seen(97, booted: 96)]) }
  ledger.see(unit, [seen(95, 5, booted: 92)])
  if unit == renamed {
    expect ledger.status("sw1", "p1", day(97)) == :used_elsewhere
    ledger.confirm("sw1", unit.name)
  }

  expect ledger.socket_named(unit.name, "p1").stage == :watching
}

test "a marked socket isn't proposed under its other name once the marked one is replaced" {
  var ledger = quiet_for_90_days()
  ledger.see(renamed, [0, 30, 60, 90].map(on => seen(on)))
  ledger.protect("sw1", "p1")
  ledger.see(unit_b, [seen(95)])
  ledger.confirm("sw1", "sw1")
  expect ledger.status("sw-3west", "p1", day(97)) == :marked_elsewhere
}

// sw1 was renamed sw-3west, and was then replaced by sw3, whose p1 is marked.
fn half_replaced() -> Ledger {
  var ledger = quiet_for_90_days()
  ledger.policy = Policy { quiet_days: 1, fresh_days: 1000 }
  ledger.see(renamed, [seen(91), seen(92)])
  ledger.see(Unit { closet: "4E", name: "sw3", serial: "B" }, [seen(95)])
  ledger.confirm("sw1", "sw3")
  ledger.protect("sw3", "p1")
  ledger
}

test "a mark blocks the name that replace left, whatever that one's closet is renamed to" {
  var ledger = half_replaced()
  expect ledger.status("sw-3west", "p1", day(97)) == :marked_elsewhere
  ledger.see(Unit { ..renamed, closet: "5S" }, [seen(96)])
  ledger.confirm("sw-3west", "sw-3west")
  expect ledger.status("sw-3west", "p1", day(97)) == :marked_elsewhere
}

test "an unmark limits notices under the name that replace left, even after a retire" {
  var ledger = half_replaced()
  ledger.unmark("sw3", "p1", day(98))
  _ = ledger.retire("sw3", day(98))
  expect ledger.advance("sw-3west", "p1", :notice, day(99), day(97)) fails Refusal { .. }
  ledger.advance("sw-3west", "p2", :notice, day(99), day(97))
  ledger.advance("sw-3west", "p1", :notice, day(99), day(98))
}

test "a mark doesn't block old hardware that comes back once its last name is gone" {
  var ledger = half_replaced()
  if each(false, true) {
    _ = ledger.retire("sw-3west", day(97))
  } else {
    ledger.see(Unit { closet: "5S", name: "sw4", serial: "C" }, [seen(96)])
    ledger.confirm("sw-3west", "sw4")
  }

  name = each("sw-3west", "spare")
  ledger.see(Unit { ..renamed, name }, [seen(98), seen(99)])
  expect ledger.status(name, "p1", day(99)) == :ready(:notice)
}

test "a mark doesn't block old hardware under a name that wasn't on record at replace" {
  var ledger = quiet_for_90_days()
  ledger.policy = Policy { quiet_days: 1 }
  ledger.protect("sw1", "p1")
  ledger.see(unit_b, [seen(95)])
  ledger.confirm("sw1", "sw1")
  ledger.see(renamed, [seen(97), seen(98)])
  expect ledger.status("sw-3west", "p1", day(98)) == :ready(:notice)
}

test "a map between two of three names blocks a marked socket's old port and its new one alone" {
  var ledger = Ledger()
  ports: List<Text> = ["p1", "p2", "p3", "p4"]
  for on in [0, 30, 60, 90] {
    for name in ["from", "to", "left"] {
      see(edit ledger, Unit { ..unit_a, name }, ports, seen(on), today)
    }
  }

  ledger.protect(each("from", "left"), "p2")
  rotated = cabling.parse("old,new\np1,p2\np2,p3\np3,p4\np4,p1")
  _ = ledger.replace_switch("from", "to", rotated, false, day(90))
  expect ports.filter(port => ledger.status("to", port, day(90)) is not :ready(_)) == ["p2", "p3"]
}

test "once two names are joined, a mark blocks no other port" {
  var ledger = quiet_for_90_days()
  ledger.see(renamed, [seen(90), seen(95)])
  ledger.protect("sw1", "p1")
  traded = cabling.parse("old,new\np1,p2\np2,p1")
  _ = ledger.replace_switch("sw1", "sw-3west", traded, false, day(95))
  expect ledger.status("sw-3west", "p1", day(95)) == :ready(:notice)
}
