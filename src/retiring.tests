// The shutdowns that a name leaves to the others when it goes.
import ./samples { day, seen }

test "a trial that goes on in its own socket is left alone under a third name" {
  var ledger = on_trial()
  for name in ["sw2", "sw3"] {
    ledger.see(Unit { ..unit_a, name }, [seen(106, link: :disabled)])
  }

  _ = ledger.replace_switch("sw1", "sw2", Cabling {}, false, day(106))
  expect not ledger.socket_named(each("sw2", "sw3"), "p1").needs_enabling
}

test "retiring a name lists no port that was released, or is on trial under the other" {
  var ledger = Ledger()
  ledger.policy = Policy { quiet_days: 1, notice_days: 1, trial_days: 1 }
  for on in 0..=3 {
    for unit in [unit_a, renamed] { ledger.see(unit, [seen(on, link: :disabled)]) }
    if on == 0 { continue }
    step = Step.all[on - 1]
    ledger.advance("sw1", "p1", step, day(on))
    if step is :release { continue }
    for name in ["sw1", "sw-3west"] { ledger.advance(name, "p2", step, day(on)) }
  }

  _ = ledger.retire("sw1", day(3))
  expect not ledger.socket_named("sw-3west", each("p1", "p2")).needs_enabling
}

test "a task that's handed down ends with a reading from after its trial was called off" {
  var ledger = on_trial()
  ledger.see(renamed, [seen(106, link: :disabled)])
  _ = ledger.cancel("sw1", "p1", day(107))
  _ = ledger.retire("sw1", day(109))
  for (on, still_listed) in [(107, 2), (108, 1), (109, 1), (110, 0)] {
    ledger.see(renamed, [seen(on)])
    expect ledger.switch_named("sw-3west").sockets.count((_, socket) => socket.needs_enabling)
      == still_listed
  }
}
