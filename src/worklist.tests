// The harm that a work list must never do, tried on generated histories.
import ./cabling { Cabling }
import ./exports { Snapshot }
import ./policy { Policy }
import ./reading { Reading }
import ./samples { day, seen }

fn Ledger.feed(edit self, unit: Unit, reading: Reading) {
  readings: List<(Text, Reading)> = [("p1", reading), ("p2", reading)]
  _ = @add_snapshots([Snapshot { unit, at: reading.at, readings }])
}

fn proposals(ledger: Ledger, today: Int) -> List<Task> {
  tasks(ledger, day(today)).filter(task => task.action.is_proposal)
}

type Closet = east | west | north

type Change =
  | nothing
  | rename(Closet)
  | rename_closet(Closet)
  | rename_back      // To its first name, once it has been marked under another.
  | repeat_old_name  // The poller writes its last answer under the name before this one.
  | reuse_old_name   // Other hardware takes it.
  | confirm          // The administrator runs `replace` for the oldest renaming.

type Changes = List<Change> where it.size <= 12

const first_unit = Unit { closet: "east", name: "sw0", serial: "A" }

// Switch A has the emergency socket in p1, whatever it's called.
type Site {
  ledger: Ledger = Ledger(),
  today: Int = 0,
  unit: Unit = first_unit,
  old_names: List<Text> = [],
  can_rename_back: Bool = false,
}

fn Site.apply(edit self, change: Change) {
  match change {
    :nothing => {}
    :rename(closet) => {
      @old_names.push(@unit.name)
      @unit = Unit { ..@unit, closet: closet.name, name: "sw{@today + 1}" }
    }
    :rename_closet(closet) => @unit.closet = closet.name
    :rename_back => if replace(edit @can_rename_back, false) {
      @old_names.retain(name => name != first_unit.name)
      @old_names.push(@unit.name)
      @unit = first_unit
    }
    :repeat_old_name => if @old_names.last() is some(name) {
      stuck = copy @ledger.switch_named(name)
      @ledger.feed(stuck.unit, repeated(stuck.sockets[key("p1")].history.latest, @today))
    }
    :reuse_old_name => if @old_names.last() is some(name) {
      @ledger.feed(Unit { closet: "store", name, serial: "B{@today}" }, seen(@today))
    }
    :confirm => if @old_names.first() is some(name) {
      var changed = copy @ledger
      next_name = @old_names.get(1) else @unit.name
      _ = changed.replace_switch(name, next_name, Cabling {}, false, day(@today)) catch _ { return }
      @ledger = changed
      _ = @old_names.remove(0)
    }
  }
}

// Exports switch A, and one in a closet where A has never been.
fn Site.next_day(edit self) -> List<Task> {
  @today += 1
  @ledger.feed(@unit, seen(@today))
  @ledger.feed(Unit { closet: "far", name: "far", serial: "F" }, seen(@today))
  proposals(@ledger, @today)
}

test "a marked socket is never proposed, however its switch is renamed" (
  before_marking: Changes,
  changes: Changes,
  is_lenient: Bool,
) {
  var site = Site {}
  site.ledger.policy = Policy { quiet_days: 1, fresh_days: if is_lenient { 1000 } else { 1 } }
  _ = site.next_day()
  for change in before_marking {
    site.apply(change)
    for _ in 0..2 { _ = site.next_day() }
  }

  _ = site.ledger.mark(site.unit.name, "p1", :emergency)
  site.can_rename_back = site.unit.name != first_unit.name
  for change in changes {
    site.apply(change)
    for _ in 0..3 {
      proposed = site.next_day()
      expect not proposed.any(task => task.unit.serial == "A" and task.port_name == "p1")
      expect proposed.any(task => task.unit.name == "far")
      expect site.ledger.advance(site.unit.name, "p1", :notice, day(site.today)) fails Refusal {
        ..,
      }
    }
  }

  // Nothing but the mark kept it off the list.
  for (name, _) in site.ledger.marks.keys() { site.ledger.unmark(Text(name), "p1") }
  expect site.next_day().any(task => task.unit == site.unit and task.port_name == "p1")
}

// What a poller writes when it can't reach the switch: an old answer, under a new time.
fn repeated(answer: Reading, on: Int) -> Reading {
  delay = day(on) - answer.at
  Reading {
    ..answer,
    at: day(on),
    booted_at: answer.booted_at + delay,
    zeroed_at: answer.zeroed_at + delay,
  }
}

// Each takes a day, and ends with an export of the poller's latest answer.
type Poll =
  | answer
  | busy_answer
  | late_answer  // It's imported only after the next day's repeat of it.
  | repeat
  | repeat_and_cancel
  | repeat_and_replace
  | late_answer_and_replace  // The old name's answer is imported only after the `replace`.

test "only a true answer makes a port current" (polls: List<Poll>) {
  var ledger = Ledger(), unit = first_unit, today = 1, answer = seen(1)
  ledger.policy = Policy { quiet_days: 1, fresh_days: 2 }
  neighbor = Unit { ..unit, name: "neighbor", serial: "N" }
  for polled in [unit, neighbor] {
    for on in [0, 1] { ledger.feed(polled, seen(on)) }
  }

  _ = ledger.mark(unit.name, "p2", :uplink)
  for poll in polls {
    today += 1
    old_unit = copy unit
    match poll {
      :answer | :late_answer => answer = seen(today, answer.counters.received)
      :busy_answer => answer = seen(today, answer.counters.received + 64)
      :repeat_and_replace => unit.name = "sw{today}"
      :late_answer_and_replace => {
        answer = seen(today, answer.counters.received)
        unit.name = "sw{today}"
      }
      :repeat | :repeat_and_cancel => {}
    }

    if poll is :late_answer | :late_answer_and_replace { today += 1 }
    ledger.feed(unit, repeated(answer, today))
    ledger.feed(neighbor, seen(today))
    match poll {
      :late_answer => ledger.feed(unit, answer)
      :repeat_and_cancel => _ = ledger.cancel(unit.name, "p1")
      :repeat_and_replace | :late_answer_and_replace => {
        _ = ledger.replace_switch(old_unit.name, unit.name, Cabling {}, false, day(today))
        if poll is :late_answer_and_replace { ledger.feed(old_unit, answer) }
      }
      :answer | :busy_answer | :repeat => {}
    }

    is_old = day(today) - answer.at > 48h
    expect (ledger.status(unit.name, "p1", day(today)) == :unobserved) == is_old
    expect proposals(ledger, today).is_empty() == is_old
    last_seen = "last seen {wording.moment(answer.at)}"
    expect tasks(ledger, day(today)).any(task => task.reason.starts_with(last_seen)) == is_old
  }
}
