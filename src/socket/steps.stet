// What a port is waiting for, and when it may take its notice, trial and release.
part of socket

// Everything outside a port that bears on its next step.
pub data Circumstances {
  policy: Policy,
  now: Moment,
  mark: Mark?,
  is_closet_held: Bool,
  is_marked_anywhere: Bool,
  is_used_elsewhere: Bool,
  unmarked_at: Moment?,  // Under any of its switch's names. It only limits a notice's date.
}

pub type Status =
  | marked(Mark)
  | released
  | unobserved
  | link_up
  | not_shut_down
  | waiting(step: Step, left: Duration)
  | held
  | marked_elsewhere
  | used_elsewhere
  | ready(Step)

pub fn Socket.is_observed(self, policy: Policy, now: Moment) -> Bool {
  -clock_tolerance <= now - @answered_at() <= days(policy.fresh_days)
}

pub fn Socket.status(self, circumstances: Circumstances) -> Status {
  claim every step: Step { (result == :ready(step)) == @may_take(step, circumstances) }

  // Nothing is released unless exports that are a whole trial apart both show it shut down.
  claim if result == :ready(:release) {
    @history.disabled_since is some(since)
      and @history.latest.at - since >= 24h * circumstances.policy.trial_days
  }

  // Nothing is proposed until a whole quiet time has been observed since the last cancellation.
  claim if result is :ready(_) | :not_shut_down and @history.canceled_at is some(at) {
    @history.latest.at - at >= 24h * circumstances.policy.quiet_days
  }

  // A shutdown is asked for again only on the evidence that a trial needs, and a mark always shows.
  claim if result is :not_shut_down { @stage is :on_trial(_) and @is_eligible(circumstances) }
  claim (result is :marked(_)) == (circumstances.mark is not none)

  if circumstances.mark is some(mark) { return :marked(mark) }
  policy = circumstances.policy
  (step, stage_left) = match @stage {
    :watching => (Step.notice, 0s)
    :noticed(since) => (Step.trial, days(policy.notice_days) - @history.quiet_after(since))
    :on_trial(since) => (Step.release, days(policy.trial_days) - @time_shut_down(since))
    :released(_) => return :released
  }

  if not @is_observed(policy, circumstances.now) { return :unobserved }
  quiet_left = days(policy.quiet_days) - @history.quiet()
  if quiet_left > 0s { return :waiting(step, max(quiet_left, stage_left)) }
  if @history.latest.link is :up { return :link_up }
  if circumstances.is_closet_held { return :held }
  if circumstances.is_marked_anywhere { return :marked_elsewhere }
  if circumstances.is_used_elsewhere { return :used_elsewhere }
  if step is :release and @history.latest.link is not :disabled { return :not_shut_down }
  if stage_left > 0s { :waiting(step, stage_left) } else { :ready(step) }
}

// A trial runs only while the exports show the port shut down, and begins again if it's enabled.
fn Socket.time_shut_down(self, trial_start: Moment) -> Duration {
  since = @history.disabled_since else return 0s
  @history.quiet_after(max(trial_start, since))
}

pub spec fn Socket.may_take(self, step: Step, circumstances: Circumstances) -> Bool {
  has_served_stage = match step {
    :notice => @stage is :watching
    :trial => @stage is :noticed(since)
      and @history.quiet_after(since) >= 24h * circumstances.policy.notice_days
    :release => @stage is :on_trial(since)
      and @history.latest.link is :disabled
      and @history.disabled_since is some(shut)
      and @history.quiet_after(max(since, shut)) >= 24h * circumstances.policy.trial_days
  }

  has_served_stage and @is_eligible(circumstances)
}

// Whether a step is allowed, if any notice is to date from `noticed_at`.
pub spec fn Socket.may_record(
  self,
  step: Step,
  circumstances: Circumstances,
  noticed_at: Moment?,
) -> Bool {
  @may_take(step, circumstances)
    and if step is :notice and noticed_at is some(at) {
      @history.quiet_before(at) >= 24h * circumstances.policy.quiet_days
        and not @had_other_label(at)
        and at >= (circumstances.unmarked_at else at)
    }
}

// What every proposal needs, whatever the stage.
pub spec fn Socket.is_eligible(self, circumstances: Circumstances) -> Bool {
  @history.quiet_after(@history.first.at) >= 24h * circumstances.policy.quiet_days
    and -15m <= circumstances.now - @answered_at() <= 24h * circumstances.policy.fresh_days
    and @history.latest.link is not :up
    and circumstances.mark is none
    and not circumstances.is_closet_held
    and not circumstances.is_marked_anywhere
    and not circumstances.is_used_elsewhere
}

// Whether this port has taken a step, which dates from `noticed_at` or has had no reading since.
pub spec fn Socket.has_just_taken(self, step: Step, noticed_at: Moment?) -> Bool {
  if step is :notice and noticed_at is some(given_at) { return @stage == :noticed(given_at) }
  match step {
    :notice => @stage is :noticed(at) and at >= @history.latest.at
    :trial => @stage is :on_trial(at) and at >= @history.latest.at
    :release => @stage is :released(at) and at >= @history.latest.at
  }
}

// Why a notice can't date from some time.
pub type DateFault =
  | before_count(began: Moment)
  | too_early(left: Duration)
  | marked(until: Moment)
  | relabeled(at: Moment)

pub fn Socket.fault_in_date(self, noticed_at: Moment, circumstances: Circumstances) -> DateFault? {
  if noticed_at < @history.first.at { return :before_count(@history.first.at) }
  left = days(circumstances.policy.quiet_days) - @history.quiet_before(noticed_at)
  if left > 0s { return :too_early(left) }
  if circumstances.unmarked_at is some(until) and noticed_at < until { return :marked(until) }
  other = try @other_labels.last_where(span => span.from <= noticed_at < span.to)
  :relabeled(other.to)
}

// Returns false, and changes nothing, if the port isn't ready for this step, or it's a notice that
// can't date from `noticed_at`. The other steps ignore that time.
pub fn Socket.advance(
  edit self,
  step: Step,
  circumstances: Circumstances,
  noticed_at: Moment? = none,
) -> Bool {
  claim result == (old self).may_record(step, circumstances, noticed_at)
  claim @history == old @history
  claim if result {
    match step {
      :notice => @stage is :noticed(at)
        and if noticed_at is none { at >= circumstances.now } else { at == noticed_at }
      :trial => @stage is :on_trial(at) and at >= circumstances.now
      :release => @stage is :released(_)
    }
  } else {
    @stage == old @stage
  }

  claim if result { @has_just_taken(step, noticed_at) }

  // No notice dates from before the port's last traffic.
  claim if result and @stage is :noticed(at) { at > @history.first.at }

  if @status(circumstances) != :ready(step) { return false }
  if step is :notice and noticed_at is some(at) and @fault_in_date(at, circumstances) is not none {
    return false
  }

  if step is :trial { @needs_enabling = false }

  // The exporter's clock may be a little ahead of ours.
  start = max(circumstances.now, @history.latest.at)
  @stage = match step {
    :notice => :noticed(noticed_at else start)
    :trial => :on_trial(start)
    :release => :released(start)
  }

  true
}
