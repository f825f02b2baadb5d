// Takes in a port's newer readings, and tells its true answers from repeats.
part of socket

// The time of the latest reading that isn't a repeat.
pub fn Socket.answered_at(self) -> Moment { @repeats_from else @history.latest.at }

// The time of the reading before that one, leaving out any that came late.
pub fn Socket.read_before_answer(self) -> Moment? { @differed_at }

// Whether this port is up to date with a reading, and has no count that runs past its traffic.
pub spec fn Socket.has_taken(self, row: Reading) -> Bool {
  first = @history.first
  row.at <= @history.latest.at
    and (row.at <= first.at or row.counters.are_zero() or row.counters == first.counters)
}

// Whether a reading isn't a repeat, and has counted something since the latest true answer.
spec fn Socket.is_used_by(self, next: Reading) -> Bool {
  next.at - next.booted_at != @history.latest.at - @history.latest.booted_at
    and (next.counters.received > 0 or next.counters.sent > 0)
    and next.zeroed_at > @answered_at()
}

// What became of a reading. A `late` one is no newer than the latest, and leaves the count alone.
pub type Outcome = judged(Verdict) | late | contradiction

pub fn Socket.observe(edit self, next: Reading, max_gap: Duration, now: Moment) -> Outcome {
  // Any traffic cancels a pending release and restarts the count.
  claim if next.at > old @history.latest.at {
    if reading.judge(old @history.latest, next, max_gap) is :traffic
        or (old self).is_used_by(next) {
      @is_starting_over()
    } else {
      @stage == old @stage
    }
  } else if (old @history).is_broken_by(next) and (old self).own_fit(next) is :unknown {
    @is_starting_over()
  }

  claim @has_taken(next) and @descends_from(old self)

  // A port whose shutdown it calls off is flagged to be enabled.
  claim if old @stage is :on_trial(_) | :released(_) { @may_be_shut_down() }

  // The flag stays until a reading from after that shows the port enabled.
  claim if old @needs_enabling and not @needs_enabling {
    next.link is not :disabled and next.at > (old @called_off_at else old @history.latest.at)
  }

  // A newer reading without traffic adds just what the counters vouch for.
  claim if result is :judged(verdict) and verdict is not :traffic {
    every moment: Moment {
      @history.counts(moment)
        == ((old @history).counts(moment)
          or history.vouch_for(old @history.latest, next, max_gap, moment))
    }
  }

  claim if next.at > old @history.latest.at {
    if (old self).is_used_by(next) {
      result == :judged(:traffic)
    } else {
      result == :judged(reading.judge(old @history.latest, next, max_gap))
    }
  }

  // A late reading adds no quiet time.
  claim if next.at <= old @history.latest.at {
    @history.has_count_of(old @history) or @is_starting_over()
  }

  // A reading never moves a port toward release.
  claim @stage == old @stage or @is_starting_over()

  // A newer reading with a different uptime makes the port current, and no other does.
  claim if next.at <= old @history.latest.at {
    @answered_at() <= (old self).answered_at()
  } else if next.at - next.booted_at == old @history.latest.at - old @history.latest.booted_at {
    @answered_at() == (old self).answered_at()
  } else {
    @answered_at() == next.at
  }

  // The reading before a true answer is the one that was latest when it came.
  claim if next.at > old @history.latest.at and @answered_at() == next.at {
    @differed_at == old @history.latest.at
  } else {
    @differed_at == old @differed_at
  }

  if next.at <= @history.latest.at { return @review(next, now, @own_fit(next)) }

  (last, since_answer) = (@history.latest, @lapse_until(next.at))
  is_repeat = next.uptime() == last.uptime()
  if is_repeat {
    @repeats_from = @answered_at()
  } else {
    @repeats_from = none
    @differed_at = @history.latest.at
    is_news = next.at > (@called_off_at else @history.latest.at)
    if is_news and next.link is not :disabled { @needs_enabling = false }
  }

  verdict = @history.record(next, max_gap)
  if verdict is :traffic or since_answer.shows_traffic_with(next) {
    @start_over(:traffic, now)
    return :judged(:traffic)
  }

  // A count that began with its counters at zero has nothing for them to climb back to.
  is_vouched_for = verdict is :quiet and since_answer.from == last.at
  if not is_repeat and not is_vouched_for and not @history.first.counters.are_zero() {
    @keep_lapse(since_answer, [next])
  }

  :judged(verdict)
}

// An earlier reading with the same uptime shows that the latest one is only a repeat.
fn Socket.backdate_answer(edit self, uptime: Duration, at: Moment) {
  if @open_lapse().is_backdated_by(uptime, at) { @repeats_from = at }
}

// The time from the latest true answer to the latest reading.
fn Socket.open_lapse(self) -> Lapse { @lapse_until(@history.latest.at) }

fn Socket.lapse_until(self, to: Moment) -> Lapse {
  Lapse { uptime: @history.latest.uptime(), from: @answered_at(), to, differed_at: @differed_at }
}

fn Socket.keep_lapse(edit self, take kept: Lapse, readings: [Reading]) {
  for known in readings { kept.add(known) }
  @lapses.push(kept)
}

// Whether a reading that's late, or of another record, shows traffic that repeats hid in this
// count.
fn Socket.has_hidden_traffic_in(self, other: Reading) -> Bool {
  other.at > @history.first.at
    and (@lapse_until(other.at).shows_traffic_with(other)
      or @lapses.any(kept => kept.shows_traffic_with(other)))
}

fn Socket.is_contradicted_by(self, other: Reading) -> Bool {
  @history.is_contradicted_by(other) or @has_hidden_traffic_in(other)
}
