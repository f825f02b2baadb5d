// How much evidence the hospital asks for.

pub type Days = Int where it >= 1

pub fn days(count: Days) -> Duration { 24h * count }

pub data Policy {
  quiet_days: Days = 90,    // Quiet time before a notice.
  notice_days: Days = 14,   // Quiet time after the notice, before a trial shutdown.
  trial_days: Days = 30,    // Quiet time while shut down, before a release.
  max_gap_days: Days = 35,  // Readings that are further apart prove nothing.
  fresh_days: Days = 10,    // A port whose latest reading is older isn't proposed.
}
