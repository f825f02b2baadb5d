// The rule for a late row, which is one that's no newer than its port's latest reading, or is from
// a switch that has lost its cables since. It adds no quiet time, but it may show traffic.
//
// 1. It goes to the port that has its cable now, which imports.stet finds. That's its own port, or
//    the one that `replace` moved the cable to, or for an unknown switch the port of the same name.
//    It's skipped if there's none, or if it's a replaced switch's last reading, which that port
//    has already had.
// 2. That port's count may be partly another switch's, with other counters. So the row is first
//    compared with its own switch's counts, which gives its `Fit`.
// 3. A row that doesn't fit shows traffic if the port's count can't explain its counters. A row
//    also does if it tells of a reset that repeats hid, unless its fit rules that out
//    (`judge_late`).
// 4. Traffic starts the port over. Otherwise the count stands, and the port notes what the row says
//    of its repeats, its link and its earlier counters (`review`).
part of socket

// What its own switch's counts say of a late row.
pub type Fit =
  | unknown    // Nothing, or that it shows traffic.
  | unchanged  // Its counters hadn't moved, but it may still show a reset that repeats hid.
  | quiet      // It's inside a quiet period, so it can't show that either.

// For a row of this port's own switch. Its own counts were set aside if it has taken one over.
fn Socket.own_fit(self, late: Reading) -> Fit {
  is_unused = late.counters.are_zero() or late.counters == @history.first.counters
  if is_unused { fit_among(@set_aside, late) } else { :unknown }
}

// The switch that a late row is from, if that's not its port's own. A replaced one has left each of
// its ports' counts.
pub type Source =
  | unknown_switch
  | replaced_switch(counts: read Map<NameKey, List<History>>, is_other_hardware: Bool)

pub fn Source.fit(self, port_key: NameKey, late: Reading) -> Fit {
  :replaced_switch(counts, is_other_hardware) = self else return :unknown
  own = counts.get(port_key) else return :unknown
  last = own.last()?.latest else return :unknown
  if late.at <= last.at { return fit_among(own, late) }

  // After a renaming the counters go on in the successor, whose readings say more about a newer
  // row.
  if is_other_hardware and not reading.shows_traffic(last, late) { :unchanged } else { :unknown }
}

fn fit_among(own: [History], late: Reading) -> Fit {
  claim if result is not :unknown {
    any count in own { late.at <= count.latest.at and not count.is_broken_by(late) }
  }

  count = own.first_where(count => agrees_with(count, late)) else return :unknown
  is_quiet =
    count.periods.any(period => period.from < period.to and period.from <= late.at <= period.to)
  if is_quiet { :quiet } else { :unchanged }
}

// Counters that began at zero may have been so for longer.
fn agrees_with(count: History, late: Reading) -> Bool {
  first = count.first
  has_begun = late.at >= first.at or (late.counters.are_zero() and first.counters.are_zero())
  has_begun and late.at <= count.latest.at and not count.is_contradicted_by(late)
}

type LateVerdict =
  | traffic
  | undecided  // Another late row may yet show traffic with it, so the lapses take it in.
  | harmless

fn Socket.judge_late(self, late: Reading, fit: Fit) -> LateVerdict {
  if fit is :unknown and @history.is_contradicted_by(late) { return :traffic }
  if late.at <= @history.first.at { return :harmless }

  is_allowed_for = match fit {
    :unknown => false
    :unchanged => @open_lapse().allows_for(late) or @lapses.any(kept => kept.allows_for(late))
    :quiet => true
  }

  // Even so, it may be the answer that a lapse only repeated, which makes that lapse longer.
  if is_allowed_for and not @lapses.any(kept => kept.is_backdated_by(late.uptime(), late.at)) {
    return :harmless
  }

  if @has_hidden_traffic_in(late) { :traffic } else { :undecided }
}

spec fn Socket.is_unmoved_from(self, before: Socket) -> Bool {
  @history.has_count_of(before.history) and @stage == before.stage
}

pub fn Socket.review(edit self, late: Reading, now: Moment, fit: Fit = :unknown) -> Outcome {
  // Traffic cancels a pending release and restarts the count, however late it's reported.
  claim if fit is :unknown and (old @history).is_broken_by(late) { @is_starting_over() }
  claim if fit is :unknown and late.at > old @history.first.at and (old self).is_used_by(late) {
    @is_starting_over()
  }

  claim if (fit is not :unknown or (old @history).explains(late))
      and not (old self).has_hidden_traffic_in(late) {
    @is_unmoved_from(old self)
  }

  claim @is_unmoved_from(old self) or @is_starting_over()
  claim @descends_from(old self)

  // No shutdown runs back past a reading that shows the port enabled.
  claim if late.link is not :disabled and @history.disabled_since is some(since) {
    since >= min(late.at, @history.latest.at)
  }

  claim @history.disabled_since == old @history.disabled_since
    or @is_starting_over()
    or (late.link is not :disabled and @history.disabled_since == @history.latest.at)

  // It may also be the answer that the latest reading only repeats.
  claim if late.uptime() == @history.latest.uptime()
      and (old @differed_at is none or old @differed_at is some(between) and between < late.at) {
    @answered_at() <= late.at
  }

  verdict = @judge_late(late, fit)
  @backdate_answer(late.uptime(), late.at)
  @history.review_link(late)
  if late.at < @history.first.at { @keep_early(late) }
  if verdict is :undecided { @add_to_lapses(late) }

  if verdict is not :traffic { return :late }
  @start_over(:contradiction, now)
  :contradiction
}

// A reading from among the latest repeats is kept too, since their answer may yet be backdated.
fn Socket.add_to_lapses(edit self, late: Reading) {
  for edit kept in @lapses { kept.add(late) }
  var open = @open_lapse()
  open.add(late)
  if open.witness is not none and not @lapses.any(kept => kept.allows_for(late)) {
    @lapses.push(open)
  }
}

fn Socket.keep_early(edit self, early: Reading) {
  if @history.origin is not :first_seen or early.counters.are_zero() { return }
  edit kept = @early_readings.get_or_insert(early.counters, early)
  if early.at > kept.at { kept = early }
}
