// One switch port, and its way through notice, trial shutdown and release. This file has its record
// and the ways in which it starts over. The claims on the record bind the methods in every part.
part socket/following
part socket/late
part socket/readings
part socket/relabeling
part socket/shutdowns
part socket/steps

import bytes { Bytes }
import ./history { History, Origin }
import ./labels { Label }
import ./lapse { Lapse }
import ./names { NameKey }
import ./policy { Policy, days }
import ./reading { Counters, Reading, Verdict, clock_tolerance }
import ./span { Span }

pub type Mark = emergency | uplink

pub type Stage = watching | noticed(Moment) | on_trial(Moment) | released(Moment)

pub type Step = notice | trial | release

pub type Socket {
  pub readonly name: Text,
  pub readonly history: History,
  pub readonly stage: Stage = :watching,
  // Its shutdown was called off, and no export has shown it enabled since.
  pub readonly needs_enabling: Bool = false,
  // If the latest reading is a repeat, when its answer was first given.
  repeats_from: Moment? = none,
  // The time of the last reading whose uptime isn't the latest one's.
  differed_at: Moment? = none,
  // The last reading of each value that the counters had before the port was first seen. They may
  // show traffic in a count that it takes over.
  early_readings: Map<Counters, Reading> = Map(),
  // When staff were told that its shutdown was off. They may have shut it down at any time before.
  called_off_at: Moment? = none,
  // Those in this count. A reading that comes late, or under another name, may show traffic in one.
  lapses: List<Lapse> = [],
  pub readonly label: Label = Label {},
  // The times at which a notice would have been given for another label, each up to its change.
  other_labels: List<Span> = [],
  pub readonly unmarked_at: Moment? = none,  // When its socket was last unmarked.
  // Its own count, each time that it took one over. A late reading of this port is judged by these,
  // since the periods that it has now may be another switch's.
  pub readonly set_aside: List<History> = [],
}
  claim if @repeats_from is some(first) { first <= @history.latest.at }

  // Only a reading can make a port more current.
  claim every method except [observe] { @answered_at() <= (old self).answered_at() }

  // A port whose shutdown is called off is flagged to be enabled. Only a reading clears that.
  claim every method except [observe] {
    if (old self).may_be_shut_down() { @may_be_shut_down() }
  }

  // Traffic, marks, steps and cancellations leave the label alone.
  claim every method except [relabel, follow] { @label == old @label }

  // No notice or trial goes on for another socket, room or department.
  claim every method except [follow] {
    if (old self).is_pending() and @stage is not :watching { not @label.departs_from(old @label) }
  }

  // No change of label is forgotten, and no cancellation or mark.
  claim every method { @knows_labels_of(old self) and @has_limits_of(old self) }

pub Socket is Bytes

pub fn Socket.new(name: Str, first: Reading) -> Socket {
  claim result.is_starting_over()

  Socket { name, history: History(first, :first_seen) }
}

pub spec fn Socket.is_starting_over(self) -> Bool { @stage is :watching and @history.is_empty() }

pub spec fn Socket.is_pending(self) -> Bool { @stage is :noticed(_) | :on_trial(_) }

pub spec fn Socket.has_limits_of(self, former: Socket) -> Bool {
  @history.has_cancellation_of(former.history)
    and if former.unmarked_at is some(at) { @unmarked_at is some(last) and last >= at }
}

// Whether this port still has the count and the stage that it had, or else has started over since.
pub spec fn Socket.descends_from(self, before: Socket) -> Bool {
  @name == before.name
    and @label == before.label
    and @history.latest.at >= before.history.latest.at
    and ((@history.first == before.history.first and @stage == before.stage)
      or (@stage is :watching and @history.first.at >= before.history.latest.at))
}

pub fn Socket.start_over(edit self, origin: Origin, now: Moment) {
  claim @is_starting_over()
  claim if origin is :canceled { @history.is_canceled_since(now) }

  @history.restart(copy @history.latest, origin)
  if origin is :canceled { @history.discount_before(now) }
  @lapses.clear()
  @set_aside.clear()
  @call_off(now)
}

// If the port has a release pending or done, starts it over and returns the stage that it was at.
pub fn Socket.cancel_release(edit self, now: Moment) -> Stage? {
  claim @stage is :watching
  claim if old @stage is not :watching { @history.is_canceled_since(now) }

  was = @stage
  if was is :watching { return none }
  @start_over(:canceled, now)
  was
}

// Its socket was canceled at this time, perhaps under another name. It keeps only the quiet time
// since then, and if its count began earlier, any release is called off.
pub fn Socket.cancel_as_of(edit self, at: Moment, now: Moment) {
  claim @history.is_canceled_since(at)

  if at > @history.start() { @call_off(now) }
  @history.discount_before(at)
}

pub fn Socket.note_unmark(edit self, at: Moment) { @unmarked_at = max(at, @unmarked_at else at) }

// Takes over the last cancellation and unmarking of another record of this port's cable. A
// cancellation that's news to this count calls off its release.
pub fn Socket.take_limits(edit self, other: Socket, now: Moment) {
  claim @has_limits_of(other)

  if other.unmarked_at is some(at) { @note_unmark(at) }
  if other.history.canceled_at is some(at) { @cancel_as_of(at, now) }
}
