// A port's count: the periods in which it's known to have been quiet since it was last used.
import bytes { Bytes }
import ./reading { Counters, Reading, Verdict, clock_tolerance }
import ./span { Span }

// The counters stood still from one moment to the other. A reading that proves no quiet gets a
// period of no length, so that every reading's counters are on record.
pub data Period { from: Moment, to: Moment, counters: Counters }

// Why a count began.
pub type Origin = first_seen | traffic | contradiction | canceled | recabled

pub type History {
  pub readonly origin: Origin,
  pub readonly first: Reading,
  pub readonly latest: Reading,
  pub readonly periods: List<Period>,
  // The first of the unbroken run of readings, up to the latest, that show the port shut down.
  pub readonly disabled_since: Moment?,
  // When the count was last canceled. Readings from before then may still come, and their periods
  // are kept as evidence, but add no quiet time.
  pub readonly canceled_at: Moment? = none,
}
  claim @first.at <= @latest.at

  // No cancellation is forgotten.
  claim every method { @has_cancellation_of(old self) }

  // Nothing counts from before the count began, or from after the latest reading.
  claim every period in @periods { @first.at <= period.from <= period.to <= @latest.at }

  // No time counts twice.
  claim every i in 1..@periods.size { @periods[i - 1].to <= @periods[i].from }

  // No count spans a change in the counters, other than their being zeroed.
  claim @latest.counters.are_zero() or @latest.counters == @first.counters
  claim every period in @periods {
    period.counters.are_zero() or period.counters == @first.counters
  }

pub History is Bytes

pub fn History.new(first: Reading, origin: Origin) -> History {
  claim result.is_empty() and result.latest == first

  History {
    origin,
    first,
    latest: first,
    periods: [Period { from: first.at, to: first.at, counters: first.counters }],
    disabled_since: if first.link is :disabled { first.at } else { none },
  }
}

pub fn History.restart(edit self, first: Reading, origin: Origin) {
  claim @is_empty() and @latest == first

  self = History { ..History(first, origin), canceled_at: @canceled_at }
}

pub fn History.discount_before(edit self, at: Moment) { @canceled_at = @unless_canceled(at) }

// This time, or that of a later cancellation.
fn History.unless_canceled(self, start: Moment) -> Moment { max(start, @canceled_at else start) }

// When quiet time began to count.
pub fn History.start(self) -> Moment { @unless_canceled(@first.at) }

pub spec fn History.is_canceled_since(self, at: Moment) -> Bool {
  @canceled_at is some(last) and last >= at
}

pub spec fn History.has_cancellation_of(self, other: History) -> Bool {
  if other.canceled_at is some(at) { @is_canceled_since(at) }
}

// Whether another record of the same cable was canceled during this count.
pub fn History.is_canceled_by(self, other: History) -> Bool {
  other.canceled_at is some(at) and at > @start()
}

pub spec fn History.is_empty(self) -> Bool { @first.at == @latest.at }

pub spec fn History.counts(self, moment: Moment) -> Bool {
  any period in @periods { period.from <= moment < period.to }
}

// Whether two readings vouch for a moment: the counters were running by then, and stood still.
pub spec fn vouch_for(before: Reading, after: Reading, max_gap: Duration, moment: Moment) -> Bool {
  stood_still = if after.zeroed_at > before.at {
    after.counters.received == 0 and after.counters.sent == 0
  } else {
    after.counters == before.counters and -15m <= after.booted_at - before.booted_at <= 15m
  }

  stood_still
    and before.at <= moment < after.at
    and after.zeroed_at <= moment
    and after.at - before.at <= max_gap
    and after.at - after.booted_at != before.at - before.booted_at
}

// The proven quiet time that falls after `start`, and after any cancellation.
pub fn History.quiet_after(self, start: Moment) -> Duration {
  claim result.micros() == @periods.sum(
    period => max(0, period.to.micros() - max(period.from, @unless_canceled(start)).micros())
  )

  // It's never more than the time that has been observed since then.
  claim result <= max(@latest.at - start, 0s)
  claim if @canceled_at is some(at) { result <= max(@latest.at - at, 0s) }

  from = @unless_canceled(start)
  var total = 0s
  for i, period in @periods {
    invariant 0s <= total <= if i == 0 { 0s } else { max(@periods[i - 1].to - from, 0s) }

    if period.to > from { total += period.to - max(period.from, from) }
  }

  total
}

pub fn History.quiet(self) -> Duration {
  claim if @is_empty() { result == 0s }
  claim result.micros()
    == @periods.sum(period => max(0, period.to.micros() - max(period.from, @start()).micros()))

  @quiet_after(@first.at)
}

pub fn History.quiet_before(self, end: Moment) -> Duration {
  claim result.micros() == @periods.sum(
    period => max(0, min(period.to, end).micros() - max(period.from, @start()).micros())
  )

  @quiet() - @quiet_after(end)
}

// The stretches that make up its quiet time.
pub fn History.quiet_spans(self) -> List<Span> {
  var spans = List<Span>()
  for period in @periods {
    from = @unless_canceled(period.from)
    if from >= period.to { continue }
    if edit spans.last() is some(last) and last.to == from {
      last.to = period.to
    } else {
      spans.push(Span { from, to: period.to })
    }
  }

  spans
}

// Adds a reading that's newer than all the others.
pub fn History.record(edit self, next: Reading, max_gap: Duration) -> Verdict {
  require next.at > @latest.at
  claim @latest == next and result == reading.judge(old @latest, next, max_gap)
  claim if result is :traffic { @is_empty() }

  // Otherwise the count gains just what the counters vouch for, and loses nothing.
  claim if result is not :traffic {
    every moment: Moment {
      @counts(moment)
        == ((old self).counts(moment) or vouch_for(old @latest, next, max_gap, moment))
    }
  }

  // A shutdown dates from before this reading only if it's unbroken.
  claim if @disabled_since is some(since) {
    next.link is :disabled and (since == next.at or old @disabled_since == since)
  }

  verdict = reading.judge(@latest, next, max_gap)
  from = match verdict {
    :traffic => {
      @restart(next, :traffic)
      return verdict
    }
    :quiet => @latest.at
    :quiet_since_reset => next.zeroed_at
    :cleared | :gap | :odd_uptime => next.at
  }

  add_period(edit @periods, Period { from, to: next.at, counters: next.counters }, next)
  @latest = next
  @disabled_since = if next.link is :disabled { @disabled_since else next.at } else { none }
  verdict
}

// Joins periods that touch, so that months of unbroken quiet take up one entry. A slow clock moves
// the last reset on, and a reading mustn't end up in a period that it would contradict.
fn add_period(edit periods: List<Period>, period: Period, next: Reading) {
  last = periods.size - 1
  if last >= 0 and periods[last].to == period.from and periods[last].has_room_for(next) {
    periods[last].to = period.to
  } else {
    periods.push(period)
  }
}

// A late reading that shows the port enabled breaks its shutdown. The readings in between aren't
// kept, so that begins again from the latest.
pub fn History.review_link(edit self, late: Reading) {
  if late.link is not :disabled and @disabled_since is some(since) and since <= late.at {
    @disabled_since = @latest.at
  }
}

pub spec fn History.has_count_of(self, other: History) -> Bool {
  @origin == other.origin
    and @first == other.first
    and @latest == other.latest
    and @periods == other.periods
    and @canceled_at == other.canceled_at
}

// Whether a late reading proves that the port was used during this count.
pub spec fn History.is_broken_by(self, late: Reading) -> Bool {
  has_counted = late.counters.received > 0 or late.counters.sent > 0

  // Inside a period, its own readings may disagree a little about the time of the last reset.
  was_reset_since_last_seen = every period in @periods {
    if period.from <= late.at {
      late.zeroed_at > if late.at <= period.to { period.from + 15m } else { period.to }
    }
  }

  late.at >= @first.at
    and has_counted
    and (late.counters != @first.counters or was_reset_since_last_seen)
}

// Whether a late reading is from before this count, or only confirms one of its periods.
pub spec fn History.explains(self, late: Reading) -> Bool {
  late.at < @first.at or any period in @periods {
    period.from <= late.at <= period.to
      and late.counters == period.counters
      and late.zeroed_at <= period.from
  }
}

// Whether a reading that arrives late shows counters that this count can't explain. It may fall
// just before a restart, and be the only witness to traffic that the restart wiped out.
pub fn History.is_contradicted_by(self, late: Reading) -> Bool {
  claim if @is_broken_by(late) { result }
  claim if @explains(late) { not result }

  if late.at < @first.at { return false }
  around = @periods.filter(period => period.from <= late.at <= period.to)
  if not around.is_empty() { return not around.any(period => period.has_room_for(late)) }

  // Between periods the counters may have been zeroed.
  if late.counters.are_zero() { return false }
  previous = @periods.last_where(period => period.to < late.at) else return true
  not previous.is_kept_by(late, previous.to)
}

// Whether another record of the same cable has restarted, or counted traffic, during this count.
pub fn History.is_outdated_by(self, other: History) -> Bool {
  if other.first.at <= @first.at { return false }
  other.origin is not :first_seen
    or (not other.first.counters.are_zero() and @is_contradicted_by(other.first))
}

fn Period.has_room_for(self, reading: Reading) -> Bool {
  @is_kept_by(reading, @from + clock_tolerance)
}

// Whether a reading has this period's counters, without having climbed back to them after `since`.
fn Period.is_kept_by(self, late: Reading, since: Moment) -> Bool {
  late.counters == @counters and (late.counters.are_zero() or late.zeroed_at <= since)
}

// Whether this port's count has never restarted, and it has counted nothing of its own. A renamed
// switch's counters carry on from where they were.
pub spec fn History.is_silent_since(self, last: Reading) -> Bool {
  @origin is :first_seen
    and ((@first.counters.received == 0 and @first.counters.sent == 0)
      or (@first.counters == last.counters and @first.zeroed_at <= last.at))
}

// Continues the count that this port's cable had on an earlier switch. Returns false if this port
// has had a reason of its own to restart, or the cable `was_used`, which makes the earlier count
// void.
pub fn History.follow(edit self, earlier: History, was_used: Bool = false) -> Bool {
  require earlier.latest.at <= @latest.at

  claim result == ((old self).is_silent_since(earlier.latest) and not was_used)
  claim @latest == old @latest and @has_cancellation_of(earlier)
  claim if result {
    @first == earlier.first and @origin == earlier.origin
  } else {
    @first.at >= earlier.latest.at
  }

  // A restart of either count also voids any count from before them both.
  claim if old @origin is not :first_seen or earlier.origin is not :first_seen {
    @origin is not :first_seen
  }

  // A shutdown on the old switch doesn't count toward a trial on this one.
  claim if @disabled_since is some(since) { since == @latest.at or old @disabled_since == since }

  // The changeover adds no quiet time, and nor does the new port's wait for its cable.
  claim every moment: Moment {
    if @counts(moment) {
      (result and earlier.counts(moment))
        or ((old self).counts(moment) and moment > earlier.latest.at)
    }
  }

  claim every moment: Moment {
    if result and earlier.counts(moment) { @counts(moment) }
  }

  is_unbroken =
    @origin is :first_seen and not was_used and not reading.shows_traffic(earlier.latest, @first)

  // If the two switches ran side by side, nothing says when the cable moved.
  if @first.at <= earlier.latest.at { @restart(copy @latest, :recabled) }
  if earlier.canceled_at is some(at) { @discount_before(at) }
  if is_unbroken {
    self = History {
      ..self,
      origin: earlier.origin,
      first: earlier.first,
      periods: earlier.periods + @periods,
    }
  } else if @origin is :first_seen and earlier.origin is not :first_seen {
    @origin = :traffic
  }

  is_unbroken
}
