// One switch port, and its way through notice, trial shutdown and release.
import bytes { Bytes }
import ./history { Fit, History, Origin }
import ./labels { Label }
import ./lapse { Lapse }
import ./policy { Policy, days }
import ./reading { Counters, Reading, Verdict, clock_tolerance }
import ./renaming { Span }

pub type Mark = emergency | uplink

pub type Stage = watching | noticed(Moment) | on_trial(Moment) | released(Moment)

pub type Step = notice | trial | release

pub type Socket {
  pub readonly name: Text,
  pub readonly history: History,
  pub readonly stage: Stage = :watching,
  // Its shutdown was called off, and no export has shown it enabled since.
  pub readonly needs_enabling: Bool = false,
  // If the latest reading is a repeat, when its answer was first given.
  repeats_from: Moment? = none,
  // The time of the last reading whose uptime isn't the latest one's.
  differed_at: Moment? = none,
  // The last reading of each value that the counters had before the port was first seen. They may
  // show traffic in a count that it takes over.
  early_readings: Map<Counters, Reading> = Map(),
  // When staff were told that its shutdown was off. They may have shut it down at any time before.
  called_off_at: Moment? = none,
  // Those in this count. A reading that comes late, or under another name, may show traffic in one.
  lapses: List<Lapse> = [],
  pub readonly label: Label = Label {},
  // The times at which a notice would have been given for another label, each up to its change.
  other_labels: List<Span> = [],
  pub readonly unmarked_at: Moment? = none,  // When its socket was last unmarked.
  // Its own count, each time that it took one over. A late reading of this port is judged by these,
  // since the periods that it has now may be another switch's.
  pub readonly set_aside: List<History> = [],
}
  claim if @repeats_from is some(first) { first <= @history.latest.at }

  // Only a reading can make a port more current.
  claim every method except [observe] { @answered_at() <= (old self).answered_at() }

  // A port whose shutdown is called off is flagged to be enabled. Only a reading clears that.
  claim every method except [observe] {
    if (old self).may_be_shut_down() { @may_be_shut_down() }
  }

  // Traffic, marks, steps and cancellations leave the label alone.
  claim every method except [relabel, follow] { @label == old @label }

  // No notice or trial goes on for another socket, room or department.
  claim every method except [follow] {
    if (old self).is_pending() and @stage is not :watching { not @label.departs_from(old @label) }
  }

  // No change of label is forgotten, and no cancellation or mark.
  claim every method { @knows_labels_of(old self) and @has_limits_of(old self) }

pub Socket is Bytes

pub fn Socket.new(name: Str, first: Reading) -> Socket {
  claim result.is_starting_over()

  Socket { name, history: History(first, :first_seen) }
}

pub spec fn Socket.is_starting_over(self) -> Bool { @stage is :watching and @history.is_empty() }

pub spec fn Socket.is_pending(self) -> Bool { @stage is :noticed(_) | :on_trial(_) }

spec fn Socket.had_other_label(self, at: Moment) -> Bool {
  any span in @other_labels { span.from <= at < span.to }
}

spec fn Socket.knows_labels_of(self, former: Socket) -> Bool {
  every span in former.other_labels { @other_labels.has(span) }
}

pub spec fn Socket.has_limits_of(self, former: Socket) -> Bool {
  @history.heeds(former.history)
    and if former.unmarked_at is some(at) { @unmarked_at is some(last) and last >= at }
}

// Whether a change of label, if it has just had one, rules out any earlier notice in that count.
spec fn Socket.has_dated_change_from(self, before: Socket, now: Moment) -> Bool {
  if @label.departs_from(before.label) {
    every at: Moment {
      if before.history.first.at <= at < now { @had_other_label(at) }
    }
  }
}

spec fn Socket.is_unmoved_from(self, before: Socket) -> Bool {
  @history.has_count_of(before.history) and @stage == before.stage
}

// Whether this port still has the count and the stage that it had, or else has started over since.
pub spec fn Socket.descends_from(self, before: Socket) -> Bool {
  @name == before.name
    and @label == before.label
    and @history.latest.at >= before.history.latest.at
    and ((@history.first == before.history.first and @stage == before.stage)
      or (@stage is :watching and @history.first.at >= before.history.latest.at))
}

// Whether this port is up to date with a reading, and has no count that runs past its traffic.
pub spec fn Socket.has_taken(self, row: Reading) -> Bool {
  first = @history.first
  row.at <= @history.latest.at
    and (row.at <= first.at or row.counters.are_zero() or row.counters == first.counters)
}

// The time of the latest reading that isn't a repeat.
pub fn Socket.answered_at(self) -> Moment { @repeats_from else @history.latest.at }

// The time of the reading before that one, leaving out any that came late.
pub fn Socket.read_before_answer(self) -> Moment? { @differed_at }

// Whether a reading isn't a repeat, and has counted something since the latest true answer.
spec fn Socket.is_used_by(self, next: Reading) -> Bool {
  next.at - next.booted_at != @history.latest.at - @history.latest.booted_at
    and (next.counters.received > 0 or next.counters.sent > 0)
    and next.zeroed_at > @answered_at()
}

// What became of a reading. A `late` one is no newer than the latest, and leaves the count alone.
pub type Outcome = judged(Verdict) | late | contradiction

pub fn Socket.observe(edit self, next: Reading, max_gap: Duration, now: Moment) -> Outcome {
  // Any traffic cancels a pending release and restarts the count.
  claim if next.at > old @history.latest.at {
    if reading.judge(old @history.latest, next, max_gap) is :traffic
        or (old self).is_used_by(next) {
      @is_starting_over()
    } else {
      @stage == old @stage
    }
  } else if (old @history).is_broken_by(next) and (old self).fit_of(next) is :unknown {
    @is_starting_over()
  }

  claim @has_taken(next) and @descends_from(old self)

  // A port whose shutdown it calls off is flagged to be enabled.
  claim if old @stage is :on_trial(_) | :released(_) { @may_be_shut_down() }

  // The flag stays until a reading from after that shows the port enabled.
  claim if old @needs_enabling and not @needs_enabling {
    next.link is not :disabled and next.at > (old @called_off_at else old @history.latest.at)
  }

  // A newer reading without traffic adds just what the counters vouch for.
  claim if result is :judged(verdict) and verdict is not :traffic {
    every moment: Moment {
      @history.counts(moment)
        == ((old @history).counts(moment)
          or history.vouch_for(old @history.latest, next, max_gap, moment))
    }
  }

  claim if next.at > old @history.latest.at {
    if (old self).is_used_by(next) {
      result == :judged(:traffic)
    } else {
      result == :judged(reading.judge(old @history.latest, next, max_gap))
    }
  }

  // A late reading adds no quiet time.
  claim if next.at <= old @history.latest.at {
    @history.has_count_of(old @history) or @is_starting_over()
  }

  // A reading never moves a port toward release.
  claim @stage == old @stage or @is_starting_over()

  // A newer reading with a different uptime makes the port current, and no other does.
  claim if next.at <= old @history.latest.at {
    @answered_at() <= (old self).answered_at()
  } else if next.at - next.booted_at == old @history.latest.at - old @history.latest.booted_at {
    @answered_at() == (old self).answered_at()
  } else {
    @answered_at() == next.at
  }

  // The reading before a true answer is the one that was latest when it came.
  claim if next.at > old @history.latest.at and @answered_at() == next.at {
    @differed_at == old @history.latest.at
  } else {
    @differed_at == old @differed_at
  }

  if next.at <= @history.latest.at { return @review(next, now, @fit_of(next)) }

  (last, since_answer) = (@history.latest, @lapse_until(next.at))
  is_repeat = next.uptime() == last.uptime()
  if is_repeat {
    @repeats_from = @answered_at()
  } else {
    @repeats_from = none
    @differed_at = @history.latest.at
    is_news = next.at > (@called_off_at else @history.latest.at)
    if is_news and next.link is not :disabled { @needs_enabling = false }
  }

  verdict = @history.record(next, max_gap)
  if verdict is :traffic or since_answer.shows_traffic_with(next) {
    @start_over(:traffic, now)
    return :judged(:traffic)
  }

  // A count that began with its counters at zero has nothing for them to climb back to.
  is_vouched_for = verdict is :quiet and since_answer.from == last.at
  if not is_repeat and not is_vouched_for and not @history.first.counters.are_zero() {
    @keep_lapse(since_answer, [next])
  }

  :judged(verdict)
}

fn Socket.fit_of(self, late: Reading) -> Fit {
  is_unused = late.counters.are_zero() or late.counters == @history.first.counters
  if is_unused { history.fit(@set_aside, late) } else { :unknown }
}

fn Socket.lapse_until(self, to: Moment) -> Lapse {
  Lapse { uptime: @history.latest.uptime(), from: @answered_at(), to, differed_at: @differed_at }
}

fn Socket.keep_lapse(edit self, take kept: Lapse, readings: [Reading]) {
  for known in readings { kept.add(known) }
  @lapses.push(kept)
}

// Whether a reading that's late, or of another record, shows traffic that repeats hid in this
// count.
fn Socket.has_hidden_traffic_in(self, other: Reading) -> Bool {
  other.at > @history.first.at
    and (@lapse_until(other.at).shows_traffic_with(other)
      or @lapses.any(kept => kept.shows_traffic_with(other)))
}

// Whether a late reading is one that its own switch's record has already allowed for.
fn Socket.tells_lapses_nothing(self, late: Reading, fit: Fit) -> Bool {
  is_heard = match fit {
    :unknown => false
    :unchanged =>
      @lapse_until(@history.latest.at).has_heard(late) or @lapses.any(kept => kept.has_heard(late))
    :quiet => true
  }

  is_heard and not @lapses.any(kept => kept.is_backdated_by(late.uptime(), late.at))
}

fn Socket.is_contradicted_by(self, other: Reading) -> Bool {
  @history.is_contradicted_by(other) or @has_hidden_traffic_in(other)
}

// An earlier reading with the same uptime shows that the latest one is only a repeat.
fn Socket.backdate_answer(edit self, uptime: Duration, at: Moment) {
  if @differed_at is some(between) and at <= between { return }
  if uptime == @history.latest.uptime() and at < @answered_at() { @repeats_from = at }
}

// Checks the count against a reading that's too late to add to it. The count may be partly another
// switch's, so it isn't compared with what the reading's own switch has already accounted for.
pub fn Socket.review(edit self, late: Reading, now: Moment, fit: Fit = :unknown) -> Outcome {
  // Traffic cancels a pending release and restarts the count, however late it's reported.
  claim if fit is :unknown and (old @history).is_broken_by(late) { @is_starting_over() }
  claim if fit is :unknown and late.at > old @history.first.at and (old self).is_used_by(late) {
    @is_starting_over()
  }

  claim if (fit is not :unknown or (old @history).explains(late))
      and not (old self).has_hidden_traffic_in(late) {
    @is_unmoved_from(old self)
  }

  claim @is_unmoved_from(old self) or @is_starting_over()
  claim @descends_from(old self)

  // No shutdown runs back past a reading that shows the port enabled.
  claim if late.link is not :disabled and @history.disabled_since is some(since) {
    since >= min(late.at, @history.latest.at)
  }

  claim @history.disabled_since == old @history.disabled_since
    or @is_starting_over()
    or (late.link is not :disabled and @history.disabled_since == @history.latest.at)

  // It may also be the answer that the latest reading only repeats.
  claim if late.uptime() == @history.latest.uptime()
      and (old @differed_at is none or old @differed_at is some(between) and between < late.at) {
    @answered_at() <= late.at
  }

  is_known = @tells_lapses_nothing(late, fit)
  is_contradicted = (fit is :unknown and @history.is_contradicted_by(late))
    or (not is_known and @has_hidden_traffic_in(late))
  @backdate_answer(late.uptime(), late.at)
  @history.review_link(late)
  if late.at < @history.first.at { @keep_early(late) }
  if late.at > @history.first.at and not is_known { @add_to_lapses(late) }

  if not is_contradicted { return :late }
  @start_over(:contradiction, now)
  :contradiction
}

// A reading from among the latest repeats is kept too, since their answer may yet be backdated.
fn Socket.add_to_lapses(edit self, late: Reading) {
  for edit kept in @lapses { kept.add(late) }
  var open = @lapse_until(@history.latest.at)
  open.add(late)
  if open.witness is not none and not @lapses.any(kept => kept.has_heard(late)) {
    @lapses.push(open)
  }
}

fn Socket.keep_early(edit self, early: Reading) {
  if @history.origin is not :first_seen or early.counters.are_zero() { return }
  edit kept = @early_readings.get_or_insert(early.counters, early)
  if early.at > kept.at { kept = early }
}

pub fn Socket.start_over(edit self, origin: Origin, now: Moment) {
  claim @is_starting_over()
  claim if origin is :canceled { @history.is_canceled_since(now) }

  @history.restart(copy @history.latest, origin)
  if origin is :canceled { @history.discount_before(now) }
  @lapses.clear()
  @set_aside.clear()
  @call_off(now)
}

// If the port has a release pending or done, starts it over and returns the stage that it was at.
pub fn Socket.cancel_release(edit self, now: Moment) -> Stage? {
  claim @stage is :watching
  claim if old @stage is not :watching { @history.is_canceled_since(now) }

  was = @stage
  if was is :watching { return none }
  @start_over(:canceled, now)
  was
}

// Its socket was canceled under another name, so it keeps only the quiet time since then.
pub fn Socket.discount_before(edit self, at: Moment, now: Moment) {
  claim @history.is_canceled_since(at)

  if at > @history.start() { @call_off(now) }
  @history.discount_before(at)
}

pub fn Socket.note_unmark(edit self, at: Moment) { @unmarked_at = max(at, @unmarked_at else at) }

// Takes over the last cancellation and unmarking of another record of this port's cable.
pub fn Socket.take_limits(edit self, other: Socket, now: Moment) {
  claim @has_limits_of(other)

  if other.unmarked_at is some(at) { @note_unmark(at) }
  if other.history.canceled_at is some(at) { @discount_before(at, now) }
}

// Returns the stage of any release that it calls off.
pub fn Socket.relabel(edit self, label: Label, now: Moment) -> Stage? {
  claim @label == label and @history == old @history
  claim @has_dated_change_from(old self, now)
  claim if (old self).is_pending() and label.departs_from(old @label) {
    @stage is :watching and result == old @stage
  } else {
    @stage == old @stage and result is none
  }

  was = @withdraw_unless_for(label, now)
  @label = label
  was
}

// Calls off a notice or a trial if the wrong people were told, and returns the stage that it was
// at. That goes for a notice that hasn't been recorded yet too.
pub fn Socket.withdraw_unless_for(edit self, label: Label, now: Moment) -> Stage? {
  (was, span) = (@stage, @count_until(now))
  if not @other_labels.has(span) and not label.keeps(@label) { @other_labels.push(span) }
  if was is :watching | :released(_) or label.keeps(@label) { return none }
  @call_off(now)
  was
}

fn Socket.count_until(self, now: Moment) -> Span { Span { from: @history.first.at, to: now } }

fn Socket.call_off(edit self, now: Moment) {
  if @stage is :on_trial(_) | :released(_) {
    @needs_enabling = true
    @called_off_at = now
  }

  @stage = :watching
}

// Another record of this socket is giving up its trial, or its flag to be enabled.
pub fn Socket.inherit_shutdown(edit self, other: Socket, now: Moment) {
  claim @has_shutdown_of(other)

  if @stage is :on_trial(_) | :released(_) { return }
  if other.needs_enabling { @flag_for_enabling(other.called_off_at) }
  if other.stage is :on_trial(_) { @flag_for_enabling(now) }
}

fn Socket.flag_for_enabling(edit self, told_at: Moment?) {
  @needs_enabling = true
  if told_at is some(told) { @called_off_at = max(told, @called_off_at else told) }
}

// Whether this port has the earlier one's label, and has started over since its last reading or
// else has its count and stage, with nothing counted since.
pub spec fn Socket.is_heir_of(self, earlier: Socket) -> Bool {
  (last, counters) = (earlier.history.latest, @history.latest.counters)
  @label == earlier.label
    and ((@stage is :watching and @history.first.at >= last.at)
      or (@stage == earlier.stage
        and @history.first == earlier.history.first
        and (counters.are_zero() or counters == last.counters)))
}

spec fn Socket.may_be_shut_down(self) -> Bool {
  @needs_enabling or @stage is :on_trial(_) | :released(_)
}

pub spec fn Socket.has_shutdown_of(self, twin: Socket) -> Bool {
  if twin.needs_enabling or twin.stage is :on_trial(_) { @may_be_shut_down() }
}

// Takes over from the port that this one's cable came from.
pub fn Socket.follow(edit self, earlier: Socket, now: Moment) {
  require earlier.history.latest.at <= @history.latest.at

  // Traffic across a replacement cancels the pending release, and none of the old count is kept.
  claim if not (old @history).is_silent_since(earlier.history.latest)
      or earlier.has_hidden_traffic_on(old self)
      or earlier.history.is_canceled_by(old @history)
      or any _, early in old @early_readings { earlier.history.is_broken_by(early) } {
    @stage is :watching and @history.first.at >= earlier.history.latest.at
  } else if every _, early in old @early_readings { not earlier.is_contradicted_by(early) } {
    @stage == earlier.stage and @history.first == earlier.history.first
  }

  claim @history.latest == old @history.latest and @name == old @name
  claim @is_heir_of(earlier) and @has_limits_of(earlier)
  claim @knows_labels_of(earlier) and @has_dated_change_from(old self, now)

  // An answer that's only repeated under a new name is no newer for it.
  claim if old @differed_at is none
      and @history.latest.uptime() == earlier.history.latest.uptime() {
    @answered_at() <= earlier.answered_at()
  }

  // A port that may have been left shut down isn't forgotten.
  claim if earlier.may_be_shut_down() { @may_be_shut_down() }

  // Any release or label of this port was about another cable.
  _ = @withdraw_unless_for(earlier.label, now)
  @call_off(now)
  @stage = earlier.stage
  @label = earlier.label
  @note_labels_of(earlier, now)
  if earlier.unmarked_at is some(at) { @note_unmark(at) }
  @needs_enabling = @needs_enabling or earlier.needs_enabling
  if earlier.called_off_at is some(told) { @called_off_at = max(told, @called_off_at else told) }
  @follow_answer(earlier)
  first = @history.first
  @set_aside.push(@history)
  was_used = earlier.has_hidden_traffic_on(self) or earlier.history.is_canceled_by(@history)
  if not @history.follow(earlier.history, was_used) {
    @call_off(now)
  } else if earlier.is_contradicted_early(self) {
    @start_over(:contradiction, now)
  } else {
    @follow_lapses(earlier, first)
  }

  // A switch that had the cable before the earlier one may be confirmed next.
  for _, early in earlier.early_readings { @keep_early(early) }
  if earlier.history.first.at < @history.first.at { @keep_early(earlier.history.first) }
}

// A notice that's recorded here may have been given for a port that had this one's cable or names.
pub fn Socket.note_labels_of(edit self, former: Socket, now: Moment) {
  for span in former.other_labels { @other_labels.push_unique(span) }
  if not @label.keeps(former.label) { @other_labels.push_unique(@count_until(now)) }
}

// The changeover is a lapse too. It ends at this port's first reading, unless the two overlapped.
fn Socket.follow_lapses(edit self, earlier: Socket, first: Reading) {
  last = earlier.history.latest
  for edit kept in @lapses { kept.backdate(last.uptime(), earlier.answered_at()) }
  @lapses += earlier.lapses
  changeover = earlier.lapse_until(if first.at > last.at { first.at } else { @history.latest.at })
  during = (@early_readings.values() + [first]).filter(known => known.at > @history.first.at)
  @keep_lapse(changeover, during)
}

// Whether another record of this port's cable has an early reading that shows traffic in this
// count.
fn Socket.is_contradicted_early(self, other: Socket) -> Bool {
  other.early_readings.any((_, early) => @is_contradicted_by(early))
}

// Whether another record of this port's cable shows traffic that repeats hid in this count.
fn Socket.has_hidden_traffic_on(self, other: Socket) -> Bool {
  @has_hidden_traffic_in(other.history.first)
    or other.lapses.any(kept => kept.witness is some(witness) and @has_hidden_traffic_in(witness))
}

// Whether another record of this port's cable shows that it was used during this count.
pub fn Socket.is_outdated_by(self, other: Socket) -> Bool {
  @history.is_outdated_by(other.history)
    or @is_contradicted_early(other)
    or @has_hidden_traffic_on(other)
}

// If this port has given only one answer, the reading before it was the earlier port's.
fn Socket.follow_answer(edit self, earlier: Socket) {
  last = earlier.history.latest
  @backdate_answer(last.uptime(), earlier.answered_at())
  if @differed_at is not none { return }
  if last.uptime() == @history.latest.uptime() {
    @differed_at = earlier.differed_at
  } else if last.at < @answered_at() {
    @differed_at = last.at
  }
}

// Whether this port's record under another switch name shows traffic, a cancellation, or a link
// that's now up.
pub fn Socket.is_in_use_as(self, twin: Socket) -> Bool {
  @is_outdated_by(twin)
    or @history.is_canceled_by(twin.history)
    or (twin.history.latest.link is :up and twin.answered_at() >= @answered_at())
}

// Everything outside a port that bears on its next step.
pub data Circumstances {
  policy: Policy,
  now: Moment,
  mark: Mark?,
  is_closet_held: Bool,
  is_marked_anywhere: Bool,
  is_used_elsewhere: Bool,
  unmarked_at: Moment? = none,  // Under any of its switch's names. It only limits a notice's date.
}

pub type Status =
  | marked(Mark)
  | released
  | unobserved
  | link_up
  | not_shut_down
  | waiting(step: Step, left: Duration)
  | held
  | marked_elsewhere
  | used_elsewhere
  | ready(Step)

pub fn Socket.is_observed(self, policy: Policy, now: Moment) -> Bool {
  -clock_tolerance <= now - @answered_at() <= days(policy.fresh_days)
}

pub fn Socket.status(self, given: Circumstances) -> Status {
  claim every step: Step { (result == :ready(step)) == @may_take(step, given) }

  // Nothing is released unless exports that are a whole trial apart both show it shut down.
  claim if result == :ready(:release) {
    @history.disabled_since is some(since)
      and @history.latest.at - since >= 24h * given.policy.trial_days
  }

  // Nothing is proposed until a whole quiet time has been observed since the last cancellation.
  claim if result is :ready(_) | :not_shut_down and @history.canceled_at is some(at) {
    @history.latest.at - at >= 24h * given.policy.quiet_days
  }

  // A shutdown is asked for again only on the evidence that a trial needs, and a mark always shows.
  claim if result is :not_shut_down { @stage is :on_trial(_) and @is_eligible(given) }
  claim (result is :marked(_)) == (given.mark is not none)

  if given.mark is some(mark) { return :marked(mark) }
  policy = given.policy
  (step, stage_left) = match @stage {
    :watching => (Step.notice, 0s)
    :noticed(since) => (Step.trial, days(policy.notice_days) - @history.quiet_after(since))
    :on_trial(since) => (Step.release, days(policy.trial_days) - @time_shut_down(since))
    :released(_) => return :released
  }

  if not @is_observed(policy, given.now) { return :unobserved }
  quiet_left = days(policy.quiet_days) - @history.quiet()
  if quiet_left > 0s { return :waiting(step, max(quiet_left, stage_left)) }
  if @history.latest.link is :up { return :link_up }
  if given.is_closet_held { return :held }
  if given.is_marked_anywhere { return :marked_elsewhere }
  if given.is_used_elsewhere { return :used_elsewhere }
  if step is :release and @history.latest.link is not :disabled { return :not_shut_down }
  if stage_left > 0s { :waiting(step, stage_left) } else { :ready(step) }
}

// A trial runs only while the exports show the port shut down, and begins again if it's enabled.
fn Socket.time_shut_down(self, trial_start: Moment) -> Duration {
  since = @history.disabled_since else return 0s
  @history.quiet_after(max(trial_start, since))
}

pub spec fn Socket.may_take(self, step: Step, given: Circumstances) -> Bool {
  has_served_stage = match step {
    :notice => @stage is :watching
    :trial =>
      @stage is :noticed(since) and @history.quiet_after(since) >= 24h * given.policy.notice_days
    :release => @stage is :on_trial(since)
      and @history.latest.link is :disabled
      and @history.disabled_since is some(shut)
      and @history.quiet_after(max(since, shut)) >= 24h * given.policy.trial_days
  }

  has_served_stage and @is_eligible(given)
}

// Whether a step is allowed, if any notice is to date from `noticed_at`.
pub spec fn Socket.may_record(self, step: Step, given: Circumstances, noticed_at: Moment?) -> Bool {
  @may_take(step, given)
    and if step is :notice and noticed_at is some(at) {
      @history.quiet_before(at) >= 24h * given.policy.quiet_days
        and not @had_other_label(at)
        and at >= (given.unmarked_at else at)
    }
}

// What every proposal needs, whatever the stage.
pub spec fn Socket.is_eligible(self, given: Circumstances) -> Bool {
  @history.quiet_after(@history.first.at) >= 24h * given.policy.quiet_days
    and -15m <= given.now - @answered_at() <= 24h * given.policy.fresh_days
    and @history.latest.link is not :up
    and given.mark is none
    and not given.is_closet_held
    and not given.is_marked_anywhere
    and not given.is_used_elsewhere
}

// Whether this port has taken a step, which dates from `noticed_at` or has had no reading since.
pub spec fn Socket.has_just_taken(self, step: Step, noticed_at: Moment?) -> Bool {
  if step is :notice and noticed_at is some(given_at) { return @stage == :noticed(given_at) }
  match step {
    :notice => @stage is :noticed(at) and at >= @history.latest.at
    :trial => @stage is :on_trial(at) and at >= @history.latest.at
    :release => @stage is :released(at) and at >= @history.latest.at
  }
}

// Why a notice can't date from some time.
pub type DateFault =
  | before_count(began: Moment)
  | too_early(left: Duration)
  | marked(until: Moment)
  | relabeled(at: Moment)

pub fn Socket.fault_in_date(self, noticed_at: Moment, given: Circumstances) -> DateFault? {
  if noticed_at < @history.first.at { return :before_count(@history.first.at) }
  left = days(given.policy.quiet_days) - @history.quiet_before(noticed_at)
  if left > 0s { return :too_early(left) }
  if given.unmarked_at is some(until) and noticed_at < until { return :marked(until) }
  other = try @other_labels.last_where(span => span.from <= noticed_at < span.to)
  :relabeled(other.to)
}

// Returns false, and changes nothing, if the port isn't ready for this step, or it's a notice that
// can't date from `noticed_at`. The other steps ignore that time.
pub fn Socket.advance(
  edit self,
  step: Step,
  given: Circumstances,
  noticed_at: Moment? = none,
) -> Bool {
  claim result == (old self).may_record(step, given, noticed_at)
  claim @history == old @history
  claim if result {
    match step {
      :notice => @stage is :noticed(at)
        and if noticed_at is none { at >= given.now } else { at == noticed_at }
      :trial => @stage is :on_trial(at) and at >= given.now
      :release => @stage is :released(_)
    }
  } else {
    @stage == old @stage
  }

  claim if result { @has_just_taken(step, noticed_at) }

  // No notice dates from before the port's last traffic.
  claim if result and @stage is :noticed(at) { at > @history.first.at }

  if @status(given) != :ready(step) { return false }
  if step is :notice and noticed_at is some(at) and @fault_in_date(at, given) is not none {
    return false
  }

  if step is :trial { @needs_enabling = false }

  // The exporter's clock may be a little ahead of ours.
  start = max(given.now, @history.latest.at)
  @stage = match step {
    :notice => :noticed(noticed_at else start)
    :trial => :on_trial(start)
    :release => :released(start)
  }

  true
}
