// Compares a port with another record of its cable, and takes over from one.
part of socket

// Whether this port has the earlier one's label, and has started over since its last reading or
// else has its count and stage, with nothing counted since.
pub spec fn Socket.is_heir_of(self, earlier: Socket) -> Bool {
  (last, counters) = (earlier.history.latest, @history.latest.counters)
  @label == earlier.label
    and ((@stage is :watching and @history.first.at >= last.at)
      or (@stage == earlier.stage
        and @history.first == earlier.history.first
        and (counters.are_zero() or counters == last.counters)))
}

// Takes over from the port that this one's cable came from.
pub fn Socket.follow(edit self, earlier: Socket, now: Moment) {
  require earlier.history.latest.at <= @history.latest.at

  // Traffic across a replacement cancels the pending release, and none of the old count is kept.
  claim if not (old @history).is_silent_since(earlier.history.latest)
      or earlier.has_hidden_traffic_on(old self)
      or earlier.history.is_canceled_by(old @history)
      or any _, early in old @early_readings { earlier.history.is_broken_by(early) } {
    @stage is :watching and @history.first.at >= earlier.history.latest.at
  } else if every _, early in old @early_readings { not earlier.is_contradicted_by(early) } {
    @stage == earlier.stage and @history.first == earlier.history.first
  }

  claim @history.latest == old @history.latest and @name == old @name
  claim @is_heir_of(earlier) and @has_limits_of(earlier)
  claim @knows_labels_of(earlier) and @has_dated_change_from(old self, now)

  // An answer that's only repeated under a new name is no newer for it.
  claim if old @differed_at is none
      and @history.latest.uptime() == earlier.history.latest.uptime() {
    @answered_at() <= earlier.answered_at()
  }

  // A port that may have been left shut down isn't forgotten.
  claim if earlier.may_be_shut_down() { @may_be_shut_down() }

  // Any release or label of this port was about another cable.
  _ = @withdraw_unless_for(earlier.label, now)
  @call_off(now)
  @stage = earlier.stage
  @label = earlier.label
  @note_labels_of(earlier, now)
  prove @knows_labels_of(earlier)
  @merge_flag(earlier.needs_enabling, earlier.called_off_at)
  @follow_answer(earlier)

  first = @history.first
  @set_aside.push(@history)
  was_used = earlier.has_hidden_traffic_on(self) or earlier.history.is_canceled_by(@history)
  if not @history.follow(earlier.history, was_used) {
    @call_off(now)
  } else if earlier.is_contradicted_early(self) {
    @start_over(:contradiction, now)
  } else {
    @follow_lapses(earlier, first)
  }

  prove @knows_labels_of(earlier)

  // This comes after the counts are joined, so that an old cancellation calls off nothing.
  @take_limits(earlier, now)

  // A switch that had the cable before the earlier one may be confirmed next.
  for _, early in earlier.early_readings { @keep_early(early) }
  if earlier.history.first.at < @history.first.at { @keep_early(earlier.history.first) }
}

// If this port has given only one answer, the reading before it was the earlier port's.
fn Socket.follow_answer(edit self, earlier: Socket) {
  last = earlier.history.latest
  @backdate_answer(last.uptime(), earlier.answered_at())
  if @differed_at is not none { return }
  if last.uptime() == @history.latest.uptime() {
    @differed_at = earlier.differed_at
  } else if last.at < @answered_at() {
    @differed_at = last.at
  }
}

// The changeover is a lapse too. It ends at this port's first reading, unless the two overlapped.
fn Socket.follow_lapses(edit self, earlier: Socket, first: Reading) {
  last = earlier.history.latest
  for edit kept in @lapses { kept.backdate(last.uptime(), earlier.answered_at()) }
  @lapses += earlier.lapses
  changeover = earlier.lapse_until(if first.at > last.at { first.at } else { @history.latest.at })
  during = (@early_readings.values() + [first]).filter(known => known.at > @history.first.at)
  @keep_lapse(changeover, during)
}

// Whether another record of this port's cable has an early reading that shows traffic in this
// count.
fn Socket.is_contradicted_early(self, other: Socket) -> Bool {
  other.early_readings.any((_, early) => @is_contradicted_by(early))
}

// Whether another record of this port's cable shows traffic that repeats hid in this count.
fn Socket.has_hidden_traffic_on(self, other: Socket) -> Bool {
  @has_hidden_traffic_in(other.history.first)
    or other.lapses.any(kept => kept.witness is some(witness) and @has_hidden_traffic_in(witness))
}

// Whether another record of this port's cable shows that it was used during this count.
pub fn Socket.is_outdated_by(self, other: Socket) -> Bool {
  @history.is_outdated_by(other.history)
    or @is_contradicted_early(other)
    or @has_hidden_traffic_on(other)
}

// Whether this port's record under another switch name shows traffic, a cancellation, or a link
// that's now up.
pub fn Socket.is_in_use_as(self, twin: Socket) -> Bool {
  @is_outdated_by(twin)
    or @history.is_canceled_by(twin.history)
    or (twin.history.latest.link is :up and twin.answered_at() >= @answered_at())
}
