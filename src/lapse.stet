// The time from one true answer to the next, if they don't prove it quiet. A repeat knows nothing
// of a reset in that time, after which the counters may have climbed back to their old values.
import ./reading { Reading }

pub data Lapse {
  uptime: Duration,  // That of the earlier answer.
  from: Moment,      // When that answer was first given, as far as is known.
  to: Moment,
  // Of the other answers in it that have counted something, the one that was zeroed last.
  witness: Reading? = none,
  differed_at: Moment? = none,  // The last reading before it with another uptime.
}

// Takes in a reading, which may come in any order.
pub fn Lapse.add(edit self, reading: Reading) {
  @backdate(reading.uptime(), reading.at)
  if reading.uptime() == @uptime or reading.counters.are_zero() { return }
  if @witness is some(kept) and kept.zeroed_at >= reading.zeroed_at { return }
  if @from < reading.at <= @to { @witness = reading }
}

// The answer just before, if it has the same uptime, shows that this lapse began with a repeat.
pub fn Lapse.is_backdated_by(self, uptime: Duration, at: Moment) -> Bool {
  uptime == @uptime and at < @from and not (@differed_at is some(between) and at <= between)
}

pub fn Lapse.backdate(edit self, uptime: Duration, at: Moment) {
  if @is_backdated_by(uptime, at) { @from = at }
}

pub fn Lapse.shows_traffic_with(self, reading: Reading) -> Bool {
  claim if reading.at <= @to
      and reading.uptime() != @uptime
      and not reading.counters.are_zero()
      and reading.zeroed_at > @from {
    result
  }

  var known = self
  known.add(reading)
  known.witness is some(witness) and witness.zeroed_at > known.from
}

// Whether a reading is from this lapse, and tells of no later reset than those it has taken in.
pub fn Lapse.allows_for(self, reading: Reading) -> Bool {
  @from <= reading.at <= @to
    and (reading.uptime() == @uptime
      or (@witness is some(kept) and kept.zeroed_at >= reading.zeroed_at))
}
