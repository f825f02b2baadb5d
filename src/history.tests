import ./samples { day, seen }

fn history_of(readings: [Reading]) -> History {
  var history = History(readings[0], :first_seen)
  for next in readings[1..] { _ = history.record(next, 24h * 35) }
  history
}

test "the count begins at the first reading, however long the switch has been up" {
  expect history_of([seen(0)]).quiet() == 0s
  history = history_of([seen(0), seen(7), seen(14)])
  expect history.quiet() == 24h * 14 and history.periods.size == 1
  expect history.quiet_after(day(10)) == 24h * 4
  expect history.quiet_after(day(20)) == 0s
}

test "a restart, a clearing and a gap each pause the count" {
  expect history_of([seen(0, 5), seen(7, 5), seen(14, booted: 12)]).quiet() == 24h * 9
  expect history_of([seen(0, 5), seen(7, 5), seen(14), seen(15)]).quiet() == 24h * 8
  expect history_of([seen(0), seen(7), seen(50), seen(53)]).quiet() == 24h * 10
}

test "traffic restarts the count from the reading that shows it" {
  history = history_of([seen(0), seen(30), seen(37, 1), seen(40, 1)])
  expect history.quiet() == 24h * 3 and history.origin == :traffic
}

test "a late reading can reveal traffic that a restart or a clearing hid" {
  history = history_of([seen(0, 5), seen(7, 5), seen(14, booted: 12)])
  expect history.is_contradicted_by(seen(each(0, 3, 7, 10, 13, 14), 6))
  expect history.is_contradicted_by(seen(3))
  expect not history.is_contradicted_by(seen(10, each(0, 5)))
  expect not history.is_contradicted_by(seen(-1, 4))
}

test "a late reading whose counters have climbed back after a reset shows traffic" {
  restarted_twice = history_of([seen(0, 5), seen(7, 5), seen(14, booted: 12)])
  expect restarted_twice.is_contradicted_by(seen(10, 5, booted: 9))

  // Only the late export has the column `cleared`.
  unbroken = history_of([seen(0, 5), seen(7, 5)])
  expect unbroken.is_contradicted_by(Reading { ..seen(4, 5), zeroed_at: day(2) })
}

test "a reading can be imported again, though its clock puts the boot just inside the count" {
  boot = day(0) + 10m
  again = Reading { ..seen(14, 5), booted_at: boot, zeroed_at: boot }
  history = history_of([seen(0, 5, booted: 0), seen(7, 5, booted: 0), again])
  expect history.quiet() == 24h * 14 and not history.is_contradicted_by(again)
}

// What happens to a real port in one day. Only an export is seen by the program.
type Event = idle | frame | restart | clear | export

test "no day on which a simulated port was used is ever counted" (events: List<Event>) {
  var real = seen(0), exported: List<Reading> = [real], used = List<Moment>()
  var history = History(real, :first_seen)
  for number, event in events {
    now = day(number + 1)
    real.at = now
    match event {
      :idle => {}
      :frame => {
        real.counters.received += 64
        used.push(now)
      }
      :restart => real = seen(number + 1, booted: number + 1)
      :clear => real = Reading { ..real, zeroed_at: now, counters: seen(0).counters }
      :export => {
        _ = history.record(real, 24h * 5)
        exported.push(real)
      }
    }

    for period in history.periods { expect not used.any(at => period.from <= at <= period.to) }
  }

  // Feeding in the same exports again is harmless.
  expect not exported.any(again => history.is_contradicted_by(again))
}

test "a count follows its cable, without the time of the changeover" {
  var history = history_of([seen(40, booted: 35), seen(45, booted: 35)])
  expect history.follow(history_of([seen(0, 5), seen(30, 5)]))
  expect history.quiet() == 24h * 35
}

test "a count follows a switch that was only renamed" {
  var history = history_of([seen(40, 5)])
  expect history.follow(history_of([seen(0, 5), seen(30, 5)]))
  expect history.quiet() == 24h * 30
}

test "traffic on the new switch voids the old count, even before its first export" {
  var history = history_of([seen(40, each(0, 5), booted: 35), seen(45, 5, booted: 35)])
  expect not history.follow(history_of([seen(0, 5), seen(30, 5)]))
  expect history.first.at >= day(40)
}

test "a new switch that stood idle lends no quiet time to a busy cable" {
  var history = history_of([seen(0), seen(30), seen(60)])
  _ = history.follow(history_of([seen(0, 5), seen(30, 900)]))
  expect history.quiet() == 0s
}
