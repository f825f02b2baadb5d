// Helpers for the tests of the ledger's parts, which are in the .tests file beside each.
import ./harness { snapshot_of }
import ./samples { day, seen }

const unit_a = Unit { closet: "3W", name: "sw1", serial: "A" }
const unit_b = Unit { closet: "3W", name: "sw1", serial: "B" }
const renamed = Unit { closet: "3-West", name: "sw-3west", serial: "a" }

const both_ports: List<Text> = ["p1", "p2"]

// These tests import and mark after all of their readings were taken.
const today = day(200)

// Imports an export for each reading, in which both of the switch's ports have it.
fn Ledger.see(edit self, unit: Unit, readings: [Reading]) {
  _ = @add_snapshots(readings.map(reading => snapshot_of(unit, both_ports, reading)), today)
}

fn Ledger.protect(edit self, switch_name: Str, port_name: Str) {
  _ = @mark(switch_name, port_name, :emergency, today)
}

fn Ledger.confirm(edit self, old_name: Str, new_name: Str) {
  _ = @replace_switch(old_name, new_name, Cabling {}, false, day(97))
}

fn Ledger.quiet_days(self, switch_name: Str, port_name: Str) -> Int {
  @socket_named(switch_name, port_name).history.quiet() / 24h
}

fn Ledger.held_closets(self) -> Text {
  ["3W", "3-West", "4E"].filter(neighbor => @status(neighbor, "p1", day(95)) == :held).join(" ")
}

fn quiet_for_90_days() -> Ledger {
  var ledger = Ledger()
  ledger.see(unit_a, [seen(60), seen(0), seen(90), seen(30)])
  ledger
}

// p1 is on notice from day 90.
fn on_notice() -> Ledger {
  var ledger = Ledger()
  ledger.see(unit_a, [0, 30, 60, 90].map(on => seen(on, 5)))
  ledger.advance("sw1", "p1", :notice, day(90))
  ledger
}

// Both ports are on trial, and shut down.
fn on_trial() -> Ledger {
  var ledger = quiet_for_90_days()
  for name in ["p1", "p2"] { ledger.advance("sw1", name, :notice, day(90)) }
  ledger.see(unit_a, [seen(104)])
  for name in ["p1", "p2"] { ledger.advance("sw1", name, :trial, day(104)) }
  ledger.see(unit_a, [seen(105, link: :disabled)])
  ledger
}

// sw1 has a marked port, and is renamed on day 91. Each closet has a neighbor that's named after
// it.
fn just_renamed() -> Ledger {
  var ledger = quiet_for_90_days()
  ledger.protect("sw1", "p1")
  for closet in ["3W", "3-West", "4E"] {
    ledger.see(Unit { closet, name: closet, serial: closet }, [
      seen(0),
      seen(30),
      seen(60),
      seen(90),
    ])
  }

  ledger.see(renamed, [seen(91)])
  ledger
}
