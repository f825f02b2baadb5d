// A port's label, and the times at which a notice would have gone to the wrong people.
part of socket

spec fn Socket.had_other_label(self, at: Moment) -> Bool {
  any span in @other_labels { span.from <= at < span.to }
}

spec fn Socket.knows_labels_of(self, former: Socket) -> Bool {
  every span in former.other_labels { @other_labels.has(span) }
}

// Whether a change of label, if it has just had one, rules out any earlier notice in that count.
spec fn Socket.has_dated_change_from(self, before: Socket, now: Moment) -> Bool {
  if @label.departs_from(before.label) {
    every at: Moment {
      if before.history.first.at <= at < now { @had_other_label(at) }
    }
  }
}

// Returns the stage of any release that it calls off.
pub fn Socket.relabel(edit self, label: Label, now: Moment) -> Stage? {
  claim @label == label and @history == old @history
  claim @has_dated_change_from(old self, now)
  claim if (old self).is_pending() and label.departs_from(old @label) {
    @stage is :watching and result == old @stage
  } else {
    @stage == old @stage and result is none
  }

  was = @withdraw_unless_for(label, now)
  @label = label
  was
}

// Calls off a notice or a trial if the wrong people were told, and returns the stage that it was
// at. That goes for a notice that hasn't been recorded yet too.
pub fn Socket.withdraw_unless_for(edit self, label: Label, now: Moment) -> Stage? {
  (was, span) = (@stage, @count_until(now))
  if not @other_labels.has(span) and not label.keeps(@label) { @other_labels.push(span) }
  if was is :watching | :released(_) or label.keeps(@label) { return none }
  @call_off(now)
  was
}

// A notice that's recorded here may have been given for a port that had this one's cable or names.
pub fn Socket.note_labels_of(edit self, former: Socket, now: Moment) {
  for span in former.other_labels { @other_labels.push_unique(span) }
  if not @label.keeps(former.label) { @other_labels.push_unique(@count_until(now)) }
}

fn Socket.count_until(self, now: Moment) -> Span { Span { from: @history.first.at, to: now } }
