// Checks a port's count against readings that come too late to add to it.
part of socket

fn Socket.fit_of(self, late: Reading) -> Fit {
  is_unused = late.counters.are_zero() or late.counters == @history.first.counters
  if is_unused { history.fit(@set_aside, late) } else { :unknown }
}

// Whether a late reading is one that its own switch's record has already allowed for.
fn Socket.tells_lapses_nothing(self, late: Reading, fit: Fit) -> Bool {
  is_heard = match fit {
    :unknown => false
    :unchanged => @open_lapse().allows_for(late) or @lapses.any(kept => kept.allows_for(late))
    :quiet => true
  }

  is_heard and not @lapses.any(kept => kept.is_backdated_by(late.uptime(), late.at))
}

spec fn Socket.is_unmoved_from(self, before: Socket) -> Bool {
  @history.has_count_of(before.history) and @stage == before.stage
}

// Checks the count against a reading that's too late to add to it. The count may be partly another
// switch's, so it isn't compared with what the reading's own switch has already accounted for.
pub fn Socket.review(edit self, late: Reading, now: Moment, fit: Fit = :unknown) -> Outcome {
  // Traffic cancels a pending release and restarts the count, however late it's reported.
  claim if fit is :unknown and (old @history).is_broken_by(late) { @is_starting_over() }
  claim if fit is :unknown and late.at > old @history.first.at and (old self).is_used_by(late) {
    @is_starting_over()
  }

  claim if (fit is not :unknown or (old @history).explains(late))
      and not (old self).has_hidden_traffic_in(late) {
    @is_unmoved_from(old self)
  }

  claim @is_unmoved_from(old self) or @is_starting_over()
  claim @descends_from(old self)

  // No shutdown runs back past a reading that shows the port enabled.
  claim if late.link is not :disabled and @history.disabled_since is some(since) {
    since >= min(late.at, @history.latest.at)
  }

  claim @history.disabled_since == old @history.disabled_since
    or @is_starting_over()
    or (late.link is not :disabled and @history.disabled_since == @history.latest.at)

  // It may also be the answer that the latest reading only repeats.
  claim if late.uptime() == @history.latest.uptime()
      and (old @differed_at is none or old @differed_at is some(between) and between < late.at) {
    @answered_at() <= late.at
  }

  is_known = @tells_lapses_nothing(late, fit)
  is_contradicted = (fit is :unknown and @history.is_contradicted_by(late))
    or (not is_known and @has_hidden_traffic_in(late))
  @backdate_answer(late.uptime(), late.at)
  @history.review_link(late)
  if late.at < @history.first.at { @keep_early(late) }
  if late.at > @history.first.at and not is_known { @add_to_lapses(late) }

  if not is_contradicted { return :late }
  @start_over(:contradiction, now)
  :contradiction
}

// A reading from among the latest repeats is kept too, since their answer may yet be backdated.
fn Socket.add_to_lapses(edit self, late: Reading) {
  for edit kept in @lapses { kept.add(late) }
  var open = @open_lapse()
  open.add(late)
  if open.witness is not none and not @lapses.any(kept => kept.allows_for(late)) {
    @lapses.push(open)
  }
}

fn Socket.keep_early(edit self, early: Reading) {
  if @history.origin is not :first_seen or early.counters.are_zero() { return }
  edit kept = @early_readings.get_or_insert(early.counters, early)
  if early.at > kept.at { kept = early }
}
