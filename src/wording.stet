// How times, switches and stages are put into words.
import time
import ./exports { Unit }
import ./socket { Stage }

pub fn moment(at: Moment) -> Text {
  clock = time.time_of_day(at)
  "{time.date(at)} {clock.hour.zero_pad(2)}:{clock.minute.zero_pad(2)} UTC"
}

// Rounds down, so that evidence is never overstated.
pub fn whole_days(length: Duration) -> Text { (length / 24h).with_noun("day", "days") }

pub fn unit(switch: Unit) -> Text {
  "{switch.name} (serial {switch.serial}, closet {switch.closet})"
}

pub fn stage(reached: Stage) -> Text {
  match reached {
    :watching => "watching"
    :noticed(at) => "on notice since {time.date(at)}"
    :on_trial(at) => "on trial shutdown since {time.date(at)}"
    :released(at) => "released on {time.date(at)}"
  }
}

// What's left to undo when a release is called off, to follow another sentence.
pub fn undoing(was: Stage) -> Text {
  match was {
    :watching => ""
    :noticed(_) => " It was {stage(was)}: withdraw the notice."
    :on_trial(_) | :released(_) => " It was {stage(was)}: make sure that it's enabled and patched."
  }
}
