// One look at a port's counters, and what two of them prove about the time in between.

// How far two clocks may disagree. An export's time is often that of the whole polling run, and a
// switch's clock drifts.
pub const clock_tolerance = 15m

// `disabled` means that an administrator has shut the port down.
pub type Link = up | down | disabled

pub data Counters { received: u64, sent: u64 }

pub fn Counters.are_zero(self) -> Bool { @received == 0 and @sent == 0 }

pub data Reading {
  at: Moment,
  booted_at: Moment,
  zeroed_at: Moment,  // The boot, or a later clearing of the counters if the export tells of one.
  link: Link,
  counters: Counters,
} where booted_at <= zeroed_at <= at

pub fn Reading.uptime(self) -> Duration { @at - @booted_at }

// What happened on a port between two readings.
pub type Verdict =
  | traffic
  | quiet
  | quiet_since_reset  // The counters were zeroed at a known time, and have stayed at zero.
  | cleared            // The counters fell to zero, and nothing says when.
  | gap                // The readings are too far apart to rule out an unreported clearing.
  | odd_uptime         // The uptime doesn't fit the time that has passed.

// Counters that look unchanged after a reset have climbed back, which is traffic too.
pub fn shows_traffic(before: Reading, after: Reading) -> Bool {
  not after.counters.are_zero()
    and (after.counters != before.counters or after.zeroed_at > before.at)
}

pub fn judge(before: Reading, after: Reading, max_gap: Duration) -> Verdict {
  // No rise in a counter is missed, whatever the clocks say.
  claim if after.counters.received > before.counters.received { result is :traffic }
  claim if after.counters.sent > before.counters.sent { result is :traffic }

  // Nor is anything that was counted after a wrap or a reset, and nothing else is called traffic.
  claim (result is :traffic)
    == ((after.counters.received > 0 or after.counters.sent > 0)
      and (after.counters != before.counters or after.zeroed_at > before.at))

  if shows_traffic(before, after) { return :traffic }
  if after.at - before.at > max_gap { return :gap }

  // A poller that can't reach a switch may repeat its last answer under a new time.
  if after.uptime() == before.uptime() { return :odd_uptime }
  if after.zeroed_at > before.at { return :quiet_since_reset }
  if after.counters != before.counters { return :cleared }
  if (after.booted_at - before.booted_at).abs() > clock_tolerance { return :odd_uptime }
  :quiet
}
