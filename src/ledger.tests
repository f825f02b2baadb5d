import ./harness { see, see_rows, snapshot_of, snapshot_of_rows }
import ./reading { Reading }
import ./samples { day, repeated, seen }

const unit_a = Unit { closet: "3W", name: "sw1", serial: "A" }
const unit_b = Unit { closet: "3W", name: "sw1", serial: "B" }

const both_ports: List<Text> = ["p1", "p2"]

// These tests import and mark after all of their readings were taken.
const today = day(200)

fn Ledger.protect(edit self, switch_name: Str, port_name: Str) {
  _ = @mark(switch_name, port_name, :emergency, today)
}

// Imports an export for each reading, in which both of the switch's ports have it.
fn Ledger.see(edit self, unit: Unit, readings: [Reading]) {
  _ = @add_snapshots(readings.map(reading => snapshot_of(unit, both_ports, reading)), today)
}

fn Ledger.quiet_days(self, switch_name: Str, port_name: Str) -> Int {
  @socket_named(switch_name, port_name).history.quiet() / 24h
}

fn quiet_for_90_days() -> Ledger {
  var ledger = Ledger()
  ledger.see(unit_a, [seen(60), seen(0), seen(90), seen(30)])
  ledger
}

test "snapshots are put in order, and repeating one changes nothing" {
  var ledger = quiet_for_90_days()
  expect ledger.quiet_days("SW1", "P1") == 90
  ledger.see(unit_a, [seen(30), seen(90)])
  expect ledger == quiet_for_90_days()
}

test "other hardware, or another closet, doesn't inherit evidence by having the same name" {
  var ledger = quiet_for_90_days()
  ledger.see(each(unit_b, Unit { ..unit_a, closet: "4E" }), [seen(95), seen(97)])
  expect ledger.quiet_days("sw1", "p1") == 2
  expect ledger.outgoing == [quiet_for_90_days().switch_named("sw1")]
}

test "the old switch's last export may arrive after the new one's first" {
  var ledger = quiet_for_90_days()
  ledger.see(unit_b, [seen(95)])
  ledger.see(unit_a, [seen(92, 1)])
  expect ledger.switch_named("sw1").unit == unit_b
  expect ledger.outgoing[0].sockets.all((_, socket) => socket.history.quiet() == 0s)
}

test "two switches can't have one name at once" {
  var ledger = quiet_for_90_days()
  expect ledger.see(unit_b, [seen(90)]) fails Refusal {
    message: "two switches are named sw1 at once: A in 3W, and B in 3W",
  }
}

test "a marked port that goes missing holds its own closet, and no other" {
  var ledger = Ledger()
  ledger.see(unit_a, [seen(0)])
  ledger.protect("sw1", "p1")
  successor = each(unit_b, Unit { ..unit_b, name: "sw2" }, Unit { ..unit_b, closet: "3 West" })
  for unit in [successor, Unit { closet: "4E", name: "far", serial: "C" }] {
    ledger.see(unit, [seen(10), seen(40), seen(70), seen(100)])
  }

  expect ledger.status(successor.name, "p2", day(100)) == :held
  expect ledger.status("far", "p2", day(100)) == :ready(:notice)
  ledger.unmark("sw1", "p1", today)
  expect ledger.status(successor.name, "p2", day(100)) == :ready(:notice)
}

const renamed = Unit { closet: "3-West", name: "sw-3west", serial: "a" }

// sw1 has a marked port, and is renamed on day 91. Each closet has a neighbor that's named after
// it.
fn just_renamed() -> Ledger {
  var ledger = quiet_for_90_days()
  ledger.protect("sw1", "p1")
  for closet in ["3W", "3-West", "4E"] {
    ledger.see(Unit { closet, name: closet, serial: closet }, [
      seen(0),
      seen(30),
      seen(60),
      seen(90),
    ])
  }

  ledger.see(renamed, [seen(91)])
  ledger
}

fn Ledger.held_closets(self) -> Text {
  ["3W", "3-West", "4E"].filter(neighbor => @status(neighbor, "p1", day(95)) == :held).join(" ")
}

test "a renaming holds the old closet and the serial's present one at once" {
  var ledger = just_renamed()
  expect ledger.holds(day(91)).missing == [
    MarkedPort {
      unit: unit_a,
      name: "p1",
      mark: :emergency,
      label: Label {},
      answered_at: day(90),
    },
  ]
  expect ledger.held_closets() == "3W 3-West"
  ledger.see(Unit { closet: "4E", name: each("sw-3west", "sw-4e"), serial: "A" }, [seen(92)])
  expect ledger.held_closets() == "3W 4E"
}

test "replace, unmark and a newer export under the old name each end a renaming's hold" {
  var replaced = just_renamed(), unmarked = just_renamed(), exported = just_renamed()
  _ = replaced.replace_switch("sw1", "sw-3west", Cabling {}, false, day(91))
  unmarked.unmark("sw1", "p1", today)
  exported.see(unit_a, [seen(each(91, 92))])
  for ledger in [replaced, unmarked, exported] {
    expect ledger.held_closets() == "" and ledger.holds(day(95)).missing.is_empty()
  }
}

test "an export from before the renaming, or of other hardware, doesn't end its hold" {
  var ledger = just_renamed()
  ledger.see(unit_a, [Reading { ..seen(90), at: day(90) + 1h }])
  expect ledger.held_closets() == "3W 3-West"
  ledger.see(unit_b, [seen(92)])
  expect ledger.held_closets() == "3W 3-West"
}

test "retiring or replacing the new name doesn't account for the old one's marks" {
  var retired = just_renamed(), replaced = just_renamed()
  _ = retired.retire("sw-3west", day(92))
  expect retired.held_closets() == "3W 3-West"
  replaced.see(Unit { closet: "4E", name: "sw-4e", serial: "B" }, [seen(92)])
  _ = replaced.replace_switch("sw-3west", "sw-4e", Cabling {}, false, day(92))
  expect replaced.held_closets() == "3W 3-West 4E"
}

test "a renaming's hold goes on to hardware that took the new name, if that's renamed too" {
  var ledger = just_renamed()
  ledger.see(Unit { ..renamed, serial: "B" }, [seen(92)])
  if each(false, true) {
    _ = ledger.replace_switch("sw-3west", "sw-3west", Cabling {}, false, day(92))
  }

  expect ledger.held_closets() == "3W 3-West"
  ledger.see(Unit { closet: "4E", name: "sw-4e", serial: "B" }, [seen(93)])
  expect ledger.held_closets() == "3W 3-West 4E"
}

test "a renaming's hold doesn't go on to hardware that had left the new name before" {
  var ledger = just_renamed()
  ledger.see(Unit { closet: "4E", name: "spare", serial: "B" }, [seen(80)])
  ledger.see(Unit { closet: "4E", name: "sw-4e", serial: "B" }, [seen(85)])
  ledger.see(Unit { ..renamed, name: "spare" }, [seen(92)])
  expect ledger.held_closets() == "3W 3-West"
}

test "a port that's marked under a new name isn't proposed under the old one" {
  var ledger = just_renamed()
  ledger.unmark("sw1", "p1", today)
  expect ledger.status("sw1", "p1", day(91)) == :ready(:notice)
  ledger.protect("sw-3west", "p1")
  expect ledger.status("sw1", "p1", day(91)) == :held
  expect ledger.held_closets() == ""
}

test "going back to an earlier name is a renaming too" {
  var ledger = just_renamed()
  ledger.unmark("sw1", "p1", today)
  if each(false, true) {
    _ = ledger.replace_switch("sw1", "sw-3west", Cabling {}, false, day(91))
  }

  ledger.protect("sw-3west", "p1")
  ledger.see(unit_a, [seen(92)])
  expect ledger.held_closets() == "3W 3-West"
  ledger.see(unit_a, [seen(122), seen(152), seen(182)])
  expect ledger.status("sw1", "p1", day(182)) == :held
}

test "importing the first name's old exports again doesn't hide that a switch went back to it" {
  var ledger = just_renamed()
  ledger.unmark("sw1", "p1", today)
  _ = ledger.replace_switch("sw1", "sw-3west", Cabling {}, false, day(91))
  ledger.protect("sw-3west", "p1")
  ledger.see(unit_a, [seen(92), seen(122), seen(152), seen(182)])
  ledger.see(unit_a, [seen(each(0, 90))])
  expect ledger.status("sw1", "p1", day(182)) == :held
}

test "names that are exported side by side with one serial aren't a renaming" {
  var ledger = Ledger()
  lag = each(-1h, 0s, 1m)
  for on in [0, 30, 60, 90] {
    ledger.see(unit_a, [seen(on)])
    ledger.see(renamed, [Reading { ..seen(on), at: day(on) + lag }])
  }

  ledger.protect("sw1", "p1")
  ledger.see(renamed, [seen(94)])
  expect ledger.status("sw-3west", "p1", day(94)) == :marked_elsewhere
  expect ledger.status("sw-3west", "p2", day(94)) == :ready(:notice)
  ledger.see(Unit { ..renamed, closet: "4E" }, [seen(95)])
  expect ledger.holds(day(95)).missing.is_empty()
}

test "once the marked one of two overlapping names stops, the other is held" {
  var ledger = Ledger()
  ledger.see(unit_a, [seen(-7), seen(0)])
  ledger.protect("sw1", "p1")
  ledger.see(renamed, [seen(0), seen(30), seen(60), seen(90)])
  expect ledger.status("sw-3west", "p1", day(90)) == :held
  ledger.see(unit_a, [seen(90)])
  expect ledger.status("sw-3west", "p2", day(90)) == :ready(:notice)
}

test "a marked port that drops out of a stack's exports holds only its own member's closet" {
  var ledger = quiet_for_90_days()
  ledger.protect("sw1", "p1")
  ledger.see(renamed, [seen(0), seen(30), seen(60), seen(90), seen(111)])
  see(edit ledger, unit_a, ["p2"], seen(110), today)
  expect ledger.status("sw1", "p2", day(111)) == :held
  expect ledger.status("sw-3west", "p1", day(111)) == :marked_elsewhere
  expect ledger.status("sw-3west", "p2", day(111)) == :ready(:notice)
}

test "when two cables trade places, both ports end up marked" {
  var ledger = quiet_for_90_days()
  ledger.protect("sw1", "p1")
  ledger.see(unit_b, [seen(95)])
  _ = ledger.replace_switch("sw1", "sw1", cabling.parse("old,new\np1,p2\np2,p1"), false, day(95))
  expect ledger.status("sw1", each("p1", "p2"), day(95)) == :marked(:emergency)
}

// Both ports are on trial, and shut down.
fn on_trial() -> Ledger {
  var ledger = quiet_for_90_days()
  for name in ["p1", "p2"] { ledger.advance("sw1", name, :notice, day(90)) }
  ledger.see(unit_a, [seen(104)])
  for name in ["p1", "p2"] { ledger.advance("sw1", name, :trial, day(104)) }
  ledger.see(unit_a, [seen(105, link: :disabled)])
  ledger
}

test "a port that's marked before its replacement is confirmed doesn't inherit a trial" {
  var ledger = on_trial()
  successor = each(unit_b, Unit { ..unit_b, name: "sw2" }, renamed)
  ledger.see(successor, [seen(106, link: :disabled)])
  ledger.protect(successor.name, "p1")
  _ = ledger.replace_switch("sw1", successor.name, Cabling {}, false, day(106))
  marked = ledger.socket_named(successor.name, "p1")
  expect marked.stage == :watching and marked.needs_enabling
  expect ledger.socket_named(successor.name, "p2").stage == :on_trial(day(104))
}

test "a trial that goes on in its own socket is left alone under a third name" {
  var ledger = on_trial()
  for name in ["sw2", "sw3"] {
    ledger.see(Unit { ..unit_a, name }, [seen(106, link: :disabled)])
  }

  _ = ledger.replace_switch("sw1", "sw2", Cabling {}, false, day(106))
  expect not ledger.socket_named(each("sw2", "sw3"), "p1").needs_enabling
}

test "retiring a name lists no port that was released, or is on trial under the other" {
  var ledger = Ledger()
  ledger.policy = Policy { quiet_days: 1, notice_days: 1, trial_days: 1 }
  for on in 0..=3 {
    for unit in [unit_a, renamed] { ledger.see(unit, [seen(on, link: :disabled)]) }
    if on == 0 { continue }
    step = Step.all[on - 1]
    ledger.advance("sw1", "p1", step, day(on))
    if step is :release { continue }
    for name in ["sw1", "sw-3west"] { ledger.advance(name, "p2", step, day(on)) }
  }

  _ = ledger.retire("sw1", day(3))
  expect not ledger.socket_named("sw-3west", each("p1", "p2")).needs_enabling
}

test "a task that's handed down ends with a reading from after its trial was called off" {
  var ledger = on_trial()
  ledger.see(renamed, [seen(106, link: :disabled)])
  _ = ledger.cancel("sw1", "p1", day(107))
  _ = ledger.retire("sw1", day(109))
  for (on, still_listed) in [(107, 2), (108, 1), (109, 1), (110, 0)] {
    ledger.see(renamed, [seen(on)])
    expect ledger.switch_named("sw-3west").sockets.count((_, socket) => socket.needs_enabling)
      == still_listed
  }
}

test "a count can't skip the traffic on a switch in between" {
  var ledger = quiet_for_90_days()
  ledger.see(unit_b, [seen(91), seen(92, 64)])
  ledger.see(Unit { ..unit_a, serial: "C" }, [seen(95)])
  for _ in 0..2 {
    _ = ledger.replace_switch("sw1", "sw1", Cabling {}, false, day(95))
  }

  expect ledger.quiet_days("sw1", "p1") == 0 and ledger.outgoing.is_empty()
}

test "a replaced switch's late export still cancels the release of its cable" {
  var ledger = quiet_for_90_days()
  for name in ["p1", "p2"] { ledger.advance("sw1", name, :notice, day(90)) }
  ledger.see(unit_b, [seen(95)])
  _ = ledger.replace_switch("sw1", "sw1", Cabling {}, false, day(95))
  ledger.see(Unit { closet: "3W", name: "sw2", serial: "C" }, [seen(97)])
  _ = ledger.replace_switch("sw1", "sw2", cabling.parse("old,new\np1,p2\np2,p1"), false, day(97))

  ledger.see(unit_a, [seen(90)])
  late = snapshot_of_rows(unit_a, [("p1", seen(92, 64)), ("p2", seen(92))])
  expect ledger.add_snapshots([late], today).alerts.size == 1
  expect ledger.status("sw2", "p2", day(97)) == :waiting(:notice, days(90))
  expect ledger.status("sw2", "p1", day(97)) == :waiting(:trial, days(14))
}

test "a late export reaches a successor that has since lost its own name" {
  var ledger = quiet_for_90_days()
  ledger.advance("sw1", "p1", :notice, day(90))
  ledger.see(unit_b, [seen(95)])
  _ = ledger.replace_switch("sw1", "sw1", Cabling {}, false, day(95))
  ledger.see(Unit { ..unit_a, serial: "C" }, [seen(97)])
  ledger.see(unit_a, [seen(92, 64)])
  _ = ledger.replace_switch("sw1", "sw1", Cabling {}, false, day(97))
  expect ledger.status("sw1", "p1", day(97)) == :waiting(:notice, days(90))
}

test "a late export reaches its cable after its switch has left and come back" {
  var ledger = quiet_for_90_days()
  for name in ["p1", "p2"] { ledger.advance("sw1", name, :notice, day(90)) }
  ledger.see(unit_b, [seen(95)])
  ledger.see(unit_a, [seen(97)])

  // The cables trade places when they go back to the first switch.
  traded = cabling.parse("old,new\np1,p2\np2,p1")
  (unit, on) = each((unit_a, 80), (unit_b, 96))
  late = snapshot_of_rows(unit, [("p1", seen(on, 64)), ("p2", seen(on))])
  arrives_after = each(0..=2)
  for replacements in 0..=2 {
    if replacements > 0 {
      _ = ledger.replace_switch("sw1", "sw1", traded, false, day(97))
    }

    if replacements == arrives_after { _ = ledger.add_snapshots([late], today) }
  }

  expect ledger.status("sw1", "p2", day(97)) == :waiting(:notice, days(90))
  expect ledger.status("sw1", "p1", day(97)) is :waiting(:trial, _)
}

// Both ports have served their trial by day 135.
fn due_for_release() -> Ledger {
  var ledger = on_trial()
  ledger.see(unit_a, [seen(135, link: :disabled)])
  ledger
}

test "a port that's in use under its switch's new name isn't released under the old one" {
  var ledger = due_for_release()
  in_use = each(seen(136, 64), seen(136, link: :up))
  see_rows(edit ledger, renamed, [("p1", in_use), ("p2", seen(136, link: :disabled))], today)
  expect ledger.advance("sw1", "p1", :release, day(136)) fails Refusal { .. }
  ledger.advance("sw1", "p2", :release, day(136))
}

test "a busy port on a stack's new member costs the other members no evidence" {
  var ledger = quiet_for_90_days()
  ledger.see(renamed, [seen(91, 64)])
  expect ledger.status("sw1", "p1", day(91)) == :used_elsewhere
  ledger.see(unit_a, [seen(92)])
  ledger.see(renamed, [seen(92, 128)])
  expect ledger.status("sw1", "p1", day(92)) == :used_elsewhere
  _ = ledger.retire("sw-3west", day(92))
  expect ledger.status("sw1", "p1", day(92)) == :ready(:notice)
}

// p1 is on notice from day 90.
fn on_notice() -> Ledger {
  var ledger = Ledger()
  ledger.see(unit_a, [0, 30, 60, 90].map(on => seen(on, 5)))
  ledger.advance("sw1", "p1", :notice, day(90))
  ledger
}

fn Ledger.confirm(edit self, old_name: Str, new_name: Str) {
  _ = @replace_switch(old_name, new_name, Cabling {}, false, day(97))
}

test "a new switch's late export counts, even if it's imported before replace" {
  var ledger = on_notice()
  ledger.see(unit_b, [seen(97, booted: 96)])
  ledger.see(unit_b, [seen(95, 64, booted: 92)])
  ledger.confirm("sw1", "sw1")
  expect ledger.status("sw1", "p1", day(97)) == :waiting(:notice, days(90))
}

test "traffic on a loaned switch counts when the first one comes back with its counters" {
  var ledger = on_notice()
  ledger.see(unit_b, [seen(95, 64, booted: 92)])
  ledger.see(unit_a, [seen(97, 5)])
  for _ in 0..2 { ledger.confirm("sw1", "sw1") }
  expect ledger.status("sw1", "p1", day(97)) == :waiting(:notice, days(90))
}

test "replace can't skip the traffic on a switch that had the new name first" {
  var ledger = on_notice()
  ledger.see(Unit { ..unit_b, name: "sw2" }, [seen(95, 64, booted: 92)])
  ledger.see(Unit { ..unit_b, name: "sw2", serial: "C" }, [seen(97, booted: 96)])
  ledger.confirm("sw1", "sw2")
  expect ledger.status("sw2", "p1", day(97)) == :waiting(:notice, days(90))
}

test "a stack's busy member isn't taken for a switch in between when they're all renamed" {
  var ledger = on_notice()
  lag = each(-1m, 1m)
  ledger.see(Unit { ..unit_a, name: "member" }, [Reading { ..seen(90, 64), at: day(90) + lag }])
  ledger.see(Unit { ..renamed, name: "member2" }, [Reading { ..seen(97, 99), at: day(97) + lag }])
  ledger.see(renamed, [seen(97, 5)])
  ledger.confirm("sw1", renamed.name)
  ledger.confirm("member", "member2")
  expect ledger.socket_named(renamed.name, "p1").stage == :noticed(day(90))
}

test "a late export's traffic counts, even if its serial or closet isn't on record" {
  var ledger = on_notice()
  ledger.see(unit_a, [seen(97, booted: 96)])
  ledger.see(each(unit_b, Unit { ..unit_a, closet: "3 West" }), [seen(95, 64)])
  expect ledger.status("sw1", "p1", day(97)) == :waiting(:notice, days(90))
}

test "a late export from the start of a switch's second stay doesn't go to its first" {
  var ledger = on_notice()
  ledger.see(unit_b, [seen(92, booted: 91)])
  ledger.see(unit_a, [seen(97, booted: 95)])

  // The cable from p1 is in p2 once the first switch is back.
  see(edit ledger, unit_a, ["p2"], seen(94, 64, booted: 93), today)
  for _ in 0..2 {
    _ = ledger.replace_switch("sw1", "sw1", cabling.parse("old,new\np1,p2\np2,p1"), false, day(97))
  }

  expect ledger.status("sw1", "p2", day(97)) == :waiting(:notice, days(90))
}

test "a renaming can be confirmed after other hardware has taken the old name" {
  var ledger = just_renamed()
  ledger.see(unit_b, [seen(92)])
  ledger.confirm("sw1", "sw-3west")
  expect ledger.status("sw-3west", "p1", day(97)) == :marked(:emergency)
  expect ledger.status("sw-3west", "p2", day(97)) == :ready(:notice)
  expect ledger.switch_named("sw1").unit == unit_b and ledger.held_closets() == ""
}

type Slot = Int where 0 <= it <= 4

test "however switches trade names, replace gives each its own marks and counts" (
  trades: List<(Slot, Slot)>,
) {
  var ledger = Ledger(), slots = [0, 1, 2, 3, 4]
  for (one, other) in trades { slots.swap(one, other) }
  for number in 0..3 {
    unit = Unit { closet: "3W", name: "sw{number}", serial: "S{number}" }
    ledger.see(unit, [seen(80 - number), seen(90)])
  }

  ledger.protect("sw0", "p1")
  for number in 0..3 {
    ledger.see(Unit { closet: "3W", name: "sw{slots[number]}", serial: "S{number}" }, [seen(97)])
  }

  for number in 0..3 {
    if slots[number] != number { ledger.confirm("sw{number}", "sw{slots[number]}") }
  }

  expect ledger.mark_of("sw{slots[0]}", "p1") == :emergency
  expect ledger.switches.size == 3 and ledger.outgoing.is_empty()
  for number in 0..3 {
    last_week = if slots[number] == number { 7 } else { 0 }
    expect ledger.quiet_days("sw{slots[number]}", "p2") == 10 + number + last_week
  }
}

// sw1 is also exported as sw-3west, and p1 is on notice under both names.
fn side_by_side() -> Ledger {
  var ledger = on_notice()
  ledger.see(renamed, [0, 30, 60, 90].map(on => seen(on, 5)))
  ledger.advance("sw-3west", "p1", :notice, day(90))
  ledger
}

test "traffic or a live link blocks a port under a name that's exported beside its own" {
  var ledger = side_by_side()
  ledger.see(renamed, [each(seen(91, 64), seen(93, booted: 92, link: :up))])
  ledger.see(unit_a, [seen(93, booted: 92)])
  expect ledger.status("sw1", "p1", day(93)) == :used_elsewhere
}

test "a mark calls off the release under a name that's exported beside its own" {
  var ledger = side_by_side()
  ledger.protect("sw1", "p1")
  expect ledger.socket_named("sw-3west", "p1").stage == :watching
}

test "traffic that a repeat hid cancels a release, even if it's reported late or by a new name" {
  var ledger = on_notice()
  ledger.see(unit_a, [seen(94, 5, booted: -96)])
  unit = each(unit_a, renamed)
  if each(false, true) { ledger.see(unit, [seen(97, booted: 96)]) }
  ledger.see(unit, [seen(95, 5, booted: 92)])
  if unit == renamed {
    expect ledger.status("sw1", "p1", day(97)) == :used_elsewhere
    ledger.confirm("sw1", unit.name)
  }

  expect ledger.socket_named(unit.name, "p1").stage == :watching
}

test "a marked socket isn't proposed under its other name once the marked one is replaced" {
  var ledger = quiet_for_90_days()
  ledger.see(renamed, [0, 30, 60, 90].map(on => seen(on)))
  ledger.protect("sw1", "p1")
  ledger.see(unit_b, [seen(95)])
  ledger.confirm("sw1", "sw1")
  expect ledger.status("sw-3west", "p1", day(97)) == :marked_elsewhere
}

// sw1 was renamed sw-3west, and was then replaced by sw3, whose p1 is marked.
fn half_replaced() -> Ledger {
  var ledger = quiet_for_90_days()
  ledger.policy = Policy { quiet_days: 1, fresh_days: 1000 }
  ledger.see(renamed, [seen(91), seen(92)])
  ledger.see(Unit { closet: "4E", name: "sw3", serial: "B" }, [seen(95)])
  ledger.confirm("sw1", "sw3")
  ledger.protect("sw3", "p1")
  ledger
}

test "a mark blocks the name that replace left, whatever that one's closet is renamed to" {
  var ledger = half_replaced()
  expect ledger.status("sw-3west", "p1", day(97)) == :marked_elsewhere
  ledger.see(Unit { ..renamed, closet: "5S" }, [seen(96)])
  ledger.confirm("sw-3west", "sw-3west")
  expect ledger.status("sw-3west", "p1", day(97)) == :marked_elsewhere
}

test "an unmark limits notices under the name that replace left, even after a retire" {
  var ledger = half_replaced()
  ledger.unmark("sw3", "p1", day(98))
  _ = ledger.retire("sw3", day(98))
  expect ledger.advance("sw-3west", "p1", :notice, day(99), day(97)) fails Refusal { .. }
  ledger.advance("sw-3west", "p2", :notice, day(99), day(97))
  ledger.advance("sw-3west", "p1", :notice, day(99), day(98))
}

test "a mark doesn't block old hardware that comes back once its last name is gone" {
  var ledger = half_replaced()
  if each(false, true) {
    _ = ledger.retire("sw-3west", day(97))
  } else {
    ledger.see(Unit { closet: "5S", name: "sw4", serial: "C" }, [seen(96)])
    ledger.confirm("sw-3west", "sw4")
  }

  name = each("sw-3west", "spare")
  ledger.see(Unit { ..renamed, name }, [seen(98), seen(99)])
  expect ledger.status(name, "p1", day(99)) == :ready(:notice)
}

test "a mark doesn't block old hardware under a name that wasn't on record at replace" {
  var ledger = quiet_for_90_days()
  ledger.policy = Policy { quiet_days: 1 }
  ledger.protect("sw1", "p1")
  ledger.see(unit_b, [seen(95)])
  ledger.confirm("sw1", "sw1")
  ledger.see(renamed, [seen(97), seen(98)])
  expect ledger.status("sw-3west", "p1", day(98)) == :ready(:notice)
}

test "a map between two of three names blocks a marked socket's old port and its new one alone" {
  var ledger = Ledger()
  ports: List<Text> = ["p1", "p2", "p3", "p4"]
  for on in [0, 30, 60, 90] {
    for name in ["from", "to", "left"] {
      see(edit ledger, Unit { ..unit_a, name }, ports, seen(on), today)
    }
  }

  ledger.protect(each("from", "left"), "p2")
  rotated = cabling.parse("old,new\np1,p2\np2,p3\np3,p4\np4,p1")
  _ = ledger.replace_switch("from", "to", rotated, false, day(90))
  expect ports.filter(port => ledger.status("to", port, day(90)) is not :ready(_)) == ["p2", "p3"]
}

test "once two names are joined, a mark blocks no other port" {
  var ledger = quiet_for_90_days()
  ledger.see(renamed, [seen(90), seen(95)])
  ledger.protect("sw1", "p1")
  traded = cabling.parse("old,new\np1,p2\np2,p1")
  _ = ledger.replace_switch("sw1", "sw-3west", traded, false, day(95))
  expect ledger.status("sw-3west", "p1", day(95)) == :ready(:notice)
}

test "a neighbor's reading that comes by replace shows that a marked port has missed an export" {
  var ledger = quiet_for_90_days()
  ledger.protect("sw1", "p1")
  ledger.see(Unit { ..unit_b, name: "sw2" }, [seen(90)])
  ledger.see(Unit { ..unit_b, name: "sw3" }, [seen(97)])
  expect ledger.status("sw1", "p2", day(97)) == :ready(:notice)
  ledger.confirm("sw2", "sw3")
  expect ledger.status("sw1", "p2", day(97)) == :held
}

// sw1's marked port last answered on day 90, and is missing by day 120. sw2 is in its closet until
// it's first exported in 4E, on this day.
fn left_on(on: Int) -> Ledger {
  var ledger = quiet_for_90_days()
  ledger.protect("sw1", "p1")
  ledger.see(Unit { closet: "3W", name: "sw2", serial: "B" }, [seen(0)])
  ledger.see(Unit { closet: "4E", name: "sw2", serial: "B" }, [seen(on)])
  ledger
}

fn Ledger.holds_closet(self, closet: Str) -> Bool {
  @holds(day(120)).covers(Unit { closet, name: "any", serial: "any" })
}

test "a switch that had left by a missing port's last true answer takes no hold with it" {
  on = each(89, 90, 91)
  var ledger = left_on(on)
  ledger.see(unit_a, [repeated(seen(90), 95)])
  expect ledger.holds_closet("4E") == (on > 90)
}

test "retiring a switch that has left, under either closet, doesn't end the hold there" {
  var ledger = left_on(91)
  for _ in 0..2 {
    _ = ledger.retire("sw2", day(92))
    expect ledger.holds_closet("4E")
  }
}

test "replacing a missing port's switch ends the hold on a switch that has left" {
  var ledger = left_on(91)
  ledger.see(Unit { ..unit_a, closet: "4E" }, [seen(120)])
  expect ledger.holds_closet("4E")
  ledger.confirm("sw1", "sw1")
  expect not ledger.holds_closet("4E")
}
