// Readings for tests, with times counted in days from the start of 2026.
import ./reading { Counters, Link, Reading }

pub fn day(number: Int) -> Moment { Moment.from_seconds(1_767_225_600) + 24h * number }

pub fn seen(
  on: Int,
  received: u64 = 0,
  sent: u64 = 0,
  booted: Int = -100,
  link: Link = :down,
) -> Reading {
  Reading {
    at: day(on),
    booted_at: day(booted),
    zeroed_at: day(booted),
    link,
    counters: Counters { received, sent },
  }
}

// What a poller writes when it can't reach the switch: an old answer, under a new time.
pub fn repeated(answer: Reading, on: Int) -> Reading {
  delay = day(on) - answer.at
  Reading {
    ..answer,
    at: day(on),
    booted_at: answer.booted_at + delay,
    zeroed_at: answer.zeroed_at + delay,
  }
}
