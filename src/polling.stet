// Tells a port that has missed an export from one that's only polled at another time.
import ./names { NameKey, key }
import ./reading { clock_tolerance }
import ./socket { Socket }
import ./switch { Switch }

// Answers that are no further apart than this may be of one export.
const export_length = 12h

// Whether a switch shows that a port in this closet, whose latest true answer is from this time,
// has missed an export.
pub spec fn shows_export_since(switch: Switch, closet: NameKey, answer: Moment) -> Bool {
  key(switch.unit.closet) == closet and any _, other in switch.sockets {
    other.answered_at() - answer > 12h
      and other.read_before_answer() is some(before)
      and answer - before <= 15m
  }
}

// For each closet, the newest answer that has missed an export if it's a port's latest.
pub type Rounds { passed: Map<NameKey, Moment> }

pub fn Rounds.new() -> Rounds { Rounds { passed: Map() } }

pub fn Rounds.have_passed(self, closet: NameKey, answer: Moment) -> Bool {
  @passed.get(closet) is some(newest) and answer <= newest
}

pub spec fn Rounds.include(self, switch: Switch) -> Bool {
  every closet: NameKey, answer: Moment {
    if shows_export_since(switch, closet, answer) { @have_passed(closet, answer) }
  }
}

pub fn Rounds.add(edit self, switch: Switch) {
  claim @include(switch)
  claim every closet: NameKey, answer: Moment {
    if (old self).have_passed(closet, answer) { @have_passed(closet, answer) }
  }

  closet_key = key(switch.unit.closet)
  for _, socket in switch.sockets {
    invariant every port_key, done in switch.sockets {
      if not _rest.has(port_key) and newest_passed_by(done) is some(answer) {
        @have_passed(closet_key, answer)
      }
    }

    if newest_passed_by(socket) is some(passed) { @pass(closet_key, passed) }
  }
}

pub fn Rounds.pass(edit self, closet: NameKey, answer: Moment) {
  edit newest = @passed.get_or_insert(closet, answer)
  newest = max(newest, answer)
}

// The newest answer in its closet that a switch shows to have missed an export.
pub fn newest_passed_on(switch: Switch) -> Moment? {
  switch.sockets.filter_map((_, socket) => newest_passed_by(socket)).max()
}

fn newest_passed_by(socket: Socket) -> Moment? {
  before = try socket.read_before_answer()
  min(socket.answered_at() - export_length - 1us, before + clock_tolerance)
}
