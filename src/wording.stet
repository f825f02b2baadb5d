// How times, switches and stages are put into words.
import time
import ./exports { Unit }
import ./labels { Label }
import ./socket { DateFault, Stage, Status, Step }

pub fn moment(at: Moment) -> Text {
  clock = time.time_of_day(at)
  "{time.date(at)} {clock.hour.zero_pad(2)}:{clock.minute.zero_pad(2)} UTC"
}

// Rounds down, so that evidence is never overstated.
pub fn whole_days(length: Duration) -> Text { (length / 24h).with_noun("day", "days") }

pub fn unit(switch: Unit) -> Text {
  "{switch.name} (serial {switch.serial}, closet {switch.closet})"
}

pub fn stage(reached: Stage) -> Text {
  match reached {
    :watching => "watching"
    :noticed(at) => "on notice since {time.date(at)}"
    :on_trial(at) => "on trial shutdown since {time.date(at)}"
    :released(at) => "released on {time.date(at)}"
  }
}

// What's left to undo when a release is called off, to follow another sentence.
pub fn undoing(was: Stage) -> Text {
  match was {
    :watching => ""
    :noticed(_) => " It was {stage(was)}: withdraw the notice."
    :on_trial(_) | :released(_) => " It was {stage(was)}: make sure that it's enabled and patched."
  }
}

// The end of a line about a port.
pub fn label(shown: Label) -> Text {
  if shown.is_blank() { "" } else { " [{shown.text()}]" }
}

pub fn status(current: Status) -> Text {
  match current {
    :marked(mark) => "marked {mark.name}"
    :released => "released"
    :unobserved => "no current export"
    :link_up => "quiet, but its link is up"
    :not_shut_down => "the latest export doesn't show it shut down"
    :waiting(step, left) => "needs {more_quiet_days(left)} before {step.name}"
    :held => "held until the closet's marked ports are accounted for"
    :marked_elsewhere => "marked under its switch's other name"
    :used_elsewhere => "used under its switch's other name: run `replace`"
    :ready(step) => "ready for {step.name}"
  }
}

fn more_quiet_days(left: Duration) -> Text {
  left.micros().ceil_div(24h.micros()).with_noun("more quiet day", "more quiet days")
}

pub fn date_fault(noticed_at: Moment, fault: DateFault) -> Text {
  match fault {
    :before_count(began) => "its count began at {moment(began)}, after the notice was given"
    :too_early(left) => "at {moment(noticed_at)} it still needed {more_quiet_days(left)}"
    :marked(until) => "it was marked until {moment(until)}, after the notice was given"
    :relabeled(at) => "its label changed at {moment(at)}, after the notice was given"
  }
}

pub fn step_taken(
  switch_name: Str,
  port_name: Str,
  step: Step,
  under: Label,
  noticed_at: Moment?,
) -> Text {
  outcome = if step is :notice and noticed_at is some(at) {
    "is {stage(:noticed(at))}."
  } else {
    describe_step(step)
  }

  "{switch_name} {port_name} {outcome}{label(under)}"
}

table describe_step(step: Step) -> Str {
  :notice  => "is on notice. Tag its socket and tell the department."
  :trial   => "is on trial. Shut it down: the trial counts from the first export that shows that."
  :release => "is released. Its cable can be removed."
}
