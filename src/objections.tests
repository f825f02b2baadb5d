// A socket is canceled or unmarked on day 10, under one of its switch's names. Each name's exports
// may be days behind, and its cable may then go to another switch. Nothing happens to the other.
import ./cabling
import ./exports { Unit }
import ./harness { see }
import ./ledger { Ledger, Refusal }
import ./policy { Policy }
import ./samples { day, seen }

const objected_on = 10
const quiet_days = 4

type Objection = cancel | mark_and_unmark

// How far a name's exports have been imported by then. The other name may not be on record at all.
type Backlog = Int where 0 <= it <= objected_on

type Sequel =
  | nothing
  | retired                  // The name that was used.
  | joined(is_traded: Bool)  // That name is replaced by the other.
  | new_hardware(replaces_other: Bool, is_traded: Bool)

data Story { objection: Objection, own: Backlog, other: Backlog?, sequel: Sequel }

fn Ledger.catch_up(edit self, name: Str, from: Int, to: Int) {
  unit = Unit { closet: "3W", name, serial: if name == "new" { "B" } else { "A" } }
  for on in from..=to { see(edit self, unit, ["p1", "p2"], seen(on), now: day(to)) }
}

fn Ledger.move(edit self, from: Str, to: Str, is_traded: Bool) {
  cables = cabling.parse(if is_traded { "old,new\np1,p2\np2,p1" } else { "old,new" })
  _ = @replace_switch(from, to, cables, false, day(objected_on + 1))
}

fn Ledger.accepts(self, name: Str, port: Str, given_on: Int, today: Int) -> Bool {
  var tried = copy self
  tried.advance(name, port, :notice, day(today), day(given_on)) catch Refusal(_) { return false }
  true
}

fn Story.play(self) {
  var ledger = Ledger()
  ledger.policy = Policy { quiet_days }
  ledger.catch_up("own", 0, @own)
  if @other is some(last) { ledger.catch_up("other", 0, last) }
  if @objection is :cancel {
    _ = ledger.cancel("own", "p1", day(objected_on))
  } else {
    _ = ledger.mark("own", "p1", :emergency, day(objected_on - 2))
    ledger.unmark("own", "p1", day(objected_on))
  }

  ledger.catch_up("own", @own + 1, objected_on)
  ledger.catch_up("other", (@other else -1) + 1, objected_on)
  var last = "own", is_traded = false
  match @sequel {
    :nothing => {}
    :retired => {
      _ = ledger.retire("own", day(objected_on))
      last = "other"
    }
    :joined(traded) => {
      ledger.move("own", "other", traded)
      (last, is_traded) = ("other", traded)
    }
    :new_hardware(replaces_other, traded) => {
      ledger.catch_up("new", objected_on + 1, objected_on + 1)
      ledger.move(if replaces_other { "other" } else { "own" }, "new", traded)
      (last, is_traded) = ("new", traded)
    }
  }

  // Every name that's left goes on being exported, long enough for any count.
  today = objected_on + 2 * quiet_days
  names = ledger.switches.map((_, switch) => switch.unit.name)
  for name in names { ledger.catch_up(name, objected_on + 1, today) }
  earliest = if @objection is :cancel { objected_on + quiet_days } else { objected_on }
  for name in names {
    (watched, idle) = if name == last and is_traded { ("p2", "p1") } else { ("p1", "p2") }
    expect not ledger.accepts(name, watched, earliest - 1, today)
    expect ledger.accepts(name, idle, quiet_days, today)
    if name != last { continue }

    // The changeover to new hardware takes a day, which doesn't count.
    is_late = name == "new" and @objection is :cancel
    expect ledger.accepts(name, watched, earliest + if is_late { 1 } else { 0 }, today)
  }
}

test "no notice dates from before an objection allows, under any name or on any successor" (
  story: Story,
) {
  story.play()
}
