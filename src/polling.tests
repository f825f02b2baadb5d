// Switches that are polled at different times, and the holds that come of a missed export.
import ./exports { Unit }
import ./harness { see }
import ./ledger { Ledger }
import ./policy { Policy }
import ./reading { Reading }
import ./samples { day, seen }

table Port | closet: Str | switch: Str {
  marked   | "3W"        | "sw1"
  sibling  | "3W"        | "sw1"
  neighbor | "3w"        | "sw2"
  far      | "4E"        | "sw3"
}

// The time since the poll before, on each side of the two limits.
table Wait     | length: Duration {
  second       | 1s
  quarter_hour | 15m
  half_day     | 12h
  week         | 24h * 7
}

// A late reading is from just before its port's latest.
type Reply = answer | repeat | late

data Poll { wait: Wait, port: Port, reply: Reply }

// A port's latest true answer, its reading before that, and its latest reading.
data Times { before: Moment, answer: Moment, latest: Moment }

fn Ledger.poll(edit self, port: Port, at: Moment, answer: Moment) {
  booted_at = day(-100) + (at - answer)
  reading = Reading { ..seen(0), at, booted_at, zeroed_at: booted_at }
  unit = Unit { closet: port.closet, name: port.switch, serial: port.switch }
  see(edit self, unit, [port.name], reading)
}

// Each port is read on days 0 and 1, which is enough for a notice. No reading gets too old.
fn quiet_ports() -> Ledger {
  var ledger = Ledger()
  ledger.policy = Policy { quiet_days: 1, fresh_days: 100_000 }
  for port in Port.all {
    for on in [0, 1] { ledger.poll(port, day(on), day(on)) }
  }

  _ = ledger.mark("sw1", "marked", :emergency, day(1))
  ledger
}

fn check_polls(polls: [Poll]) {
  var ledger = quiet_ports(), now = day(1)
  var times = List.filled(Port.all.size, Times { before: day(0), answer: now, latest: now })
  for Poll { wait, port, reply } in polls {
    now += wait.length
    edit polled = times[Int(port)]
    match reply {
      :answer => polled = Times { before: polled.latest, answer: now, latest: now }
      :repeat => polled.latest = now
      :late => ledger.poll(port, polled.latest - 1ms, polled.latest - 1ms)
    }

    ledger.poll(port, polled.latest, polled.answer)
    own = times[Int(Port.marked)].answer
    has_missed = [Port.sibling, :neighbor].any(other => {
      times[Int(other)].answer > own + 12h and times[Int(other)].before >= own - 15m
    })

    expect ledger.holds(now).missing.size == if has_missed { 1 } else { 0 }
    for other in [Port.sibling, :neighbor, :far] {
      expect ledger.status(other.switch, other.name, now)
        == if has_missed and other is not :far { :held } else { :ready(:notice) }
    }
  }
}

test "a closet is held exactly while its marked port has missed an export" (polls: List<Poll>) {
  check_polls(polls)
}

test "a missed export is judged rightly on each side of the 15 minutes and of the 12 hours" {
  var polls = List<Poll>()
  for port in [Port.neighbor, :far, :marked, :far, :neighbor] {
    if port is :far and each(false, true) { continue }
    polls.push(Poll {
      wait: if port is :far { :second } else { each(Wait.all) },
      port,
      reply: :answer,
    })
  }

  check_polls(polls)
}

test "weekly switches that are polled minutes or days apart hold nothing" {
  var ledger = quiet_ports()
  lag = each(1m, 20m, 13h, 24h * 6)
  for week in 1..=4 {
    at = day(7 * week)
    for port in [Port.marked, :sibling] { ledger.poll(port, at, at) }
    expect ledger.holds(at).missing.is_empty()
    ledger.poll(:neighbor, at + lag, at + lag)
    expect ledger.holds(at + lag).missing.is_empty()
  }
}
