import ./samples { day, seen }

fn verdict(before: Reading, after: Reading) -> Verdict { judge(before, after, 24h * 35) }

fn booted(at: Moment, booted_at: Moment) -> Reading {
  Reading { ..seen(0), at, booted_at, zeroed_at: booted_at }
}

test "unchanged counters on a switch that kept running are quiet" {
  expect verdict(seen(0, 5, 9), seen(7, 5, 9)) == :quiet
  expect verdict(seen(0), seen(35)) == :quiet
}

test "a change in either direction is traffic, even after a wrap or a long gap" {
  expect verdict(seen(0, 5, 9), seen(7, 6, 9)) == :traffic
  expect verdict(seen(0, 5, 9), seen(7, 5, 10)) == :traffic
  expect verdict(seen(0, 4_294_967_000), seen(7, 12)) == :traffic
  expect verdict(seen(0, 5), seen(400, 6)) == :traffic
}

test "a restart is noticed even if the uptime has grown" {
  expect verdict(seen(0, booted: -1), seen(10, booted: 5)) == :quiet_since_reset
}

test "counters that are the same after a restart have climbed back" {
  expect verdict(seen(0, 640), seen(7, 640, booted: 3)) == :traffic
}

test "a clearing proves quiet only if its time is known" {
  expect verdict(seen(0, 5), seen(7)) == :cleared
  expect verdict(seen(0, 5), Reading { ..seen(7), zeroed_at: day(4) }) == :quiet_since_reset
}

test "readings that are too far apart prove nothing" {
  expect verdict(seen(0), seen(36)) == :gap
  expect verdict(seen(0), seen(36, booted: 1)) == :gap
}

test "an uptime may drift a little, but not jump" {
  sign = each(-1, 1)
  expect verdict(seen(0), booted(day(7), day(-100) + 15m * sign)) == :quiet
  expect verdict(seen(0), booted(day(7), day(-100) + 16m * sign)) == :odd_uptime
}

test "an answer that a poller repeats proves nothing" {
  expect verdict(seen(0, booted: -1), seen(7, booted: 6)) == :odd_uptime
  repeated = booted(day(0) + 5m, day(-100) + 5m)
  expect verdict(seen(0), repeated) == :odd_uptime
}
