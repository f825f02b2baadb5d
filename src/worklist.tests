// The harm that a work list must never do, tried on generated histories.
import ./cabling { Cabling }
import ./exports
import ./harness { see }
import ./policy { Policy }
import ./samples { day, repeated, seen }

const ports: List<Text> = ["p1", "p2"]

fn proposals(ledger: Ledger, today: Int) -> List<Task> {
  tasks(ledger, day(today)).filter(task => task.action.is_proposal)
}

type Closet = east | west | north

type Change =
  | nothing
  | rename(Closet, moves_cable: Bool)
  | rename_closet(Closet, moves_cable: Bool)
  | rename_with_overlap(Closet)  // Once it's marked. Both names are in one export.
  | rename_back  // To its first name, once it has been marked under another.
  | new_hardware(moves_cable: Bool)  // It takes the switch's name and cables.
  | repeat_old_name  // The poller writes its last answer under the name before this one.
  | reuse_old_name  // Other hardware takes it, without the cables.
  | confirm  // The administrator accounts for the oldest name.

type Changes = List<Change> where it.size <= 12

const first_unit = Unit { closet: "east", name: "sw0", serial: "A" }

// A unit that has been exported under a name, and the emergency socket's port there, if it had it.
data Holder { unit: Unit, port: Text? }

// The emergency socket's cable is in `port` of `unit`.
type Site {
  ledger: Ledger = Ledger(),
  today: Int = 0,
  unit: Unit = first_unit,
  port: Text = "p1",
  old_names: List<Text> = [],
  holders: Map<Text, List<Holder>> = Map(),  // Those that aren't accounted for, oldest first.
  is_marked: Bool = false,
  can_rename_back: Bool = false,
}

fn Site.export(edit self, holder: Holder) {
  see(edit @ledger, holder.unit, ports, seen(@today))
  edit holders = @holders.get_or_insert(holder.unit.name, [])
  if holders.last()?.unit == holder.unit { _ = holders.pop() }
  holders.push(holder)
}

fn Site.move_to(edit self, unit: Unit, moves_cable: Bool) {
  // No export could show that a cable has moved on a switch that's otherwise as it was.
  if moves_cable and unit != @unit {
    @port = if @port == "p1" { "p2" } else { "p1" }
  }

  if unit.name != @unit.name {
    @old_names.retain(name => name != unit.name)
    @old_names.push(@unit.name)
  }

  @unit = unit
}

fn Site.apply(edit self, change: Change) {
  match change {
    :nothing => {}
    :rename(closet, moves_cable) =>
      @move_to(Unit { ..@unit, closet: closet.name, name: "sw{@today + 1}" }, moves_cable)
    :rename_closet(closet, moves_cable) =>
      @move_to(Unit { ..@unit, closet: closet.name }, moves_cable)
    :rename_with_overlap(closet) => if @is_marked {
      @today += 1
      @export(Holder { unit: @unit, port: @port })
      @apply(:rename(closet, moves_cable: false))
      @export(Holder { unit: @unit, port: @port })

      // The cable may move next, and the new closet is held only once the old name is missing.
      @today += @ledger.policy.fresh_days
    }
    :rename_back => if replace(edit @can_rename_back, false) {
      @move_to(Unit { ..first_unit, serial: @unit.serial }, moves_cable: false)
    }
    :new_hardware(moves_cable) => @move_to(Unit { ..@unit, serial: "A{@today}" }, moves_cable)
    :repeat_old_name => if @old_names.last() is some(name) {
      stuck = copy @ledger.switch_named(name)
      see(
        edit @ledger,
        stuck.unit,
        ports,
        repeated(stuck.sockets[key("p1")].history.latest, @today),
      )
    }
    :reuse_old_name => if @old_names.last() is some(name) {
      @export(Holder { unit: Unit { closet: "store", name, serial: "B{@today}" }, port: none })
    }
    :confirm => @confirm()
  }
}

// Runs `replace` for the oldest renaming. That's refused just when several units have had the old
// name, unless the serial picks out a former one. The administrator then takes them one by one.
fn Site.confirm(edit self) {
  if @old_names.is_empty() {
    if @has_only_had_cable(@unit.name) { @replace_within(copy @unit.name) }
    return
  }

  name = @old_names.remove(0)
  next_name = copy @old_names.first() else @unit.name
  holders = @holders[name]
  if holders.size > 1 {
    var tried = copy @ledger
    serial = @ledger.switch_named(next_name).unit.serial
    if holders.find_last_where(holder => holder.unit.serial == serial) is some(at)
        and at < holders.size - 1 {
      expect tried.replace_switch(name, next_name, Cabling {}, false, day(@today)).from
        == holders[at].unit
    } else {
      expect tried.replace_switch(name, next_name, Cabling {}, false, day(@today)) fails Refusal {
        message: "replace or retire the earlier switch named {name} first",
      }
    }
  }

  if @has_only_had_cable(name) {
    @replace_within(name)
    @replace(@holders[name][0], next_name)
  } else {
    @give_up(name)
  }

  _ = @holders.swap_remove(name)
}

fn Site.has_only_had_cable(self, name: Str) -> Bool {
  @holders[name].all(holder => holder.port is not none)
}

fn Site.replace_within(edit self, name: Str) {
  while @holders[name].size > 1 {
    former = @holders[name].remove(@holders[name].size - 2)
    @replace(former, name)
  }
}

fn Site.replace(edit self, former: Holder, new_name: Str) {
  has_moved = former.port != @holders[new_name].last_where(holder => holder.port is not none)?.port
  cables = if has_moved { cabling.parse("old,new\np1,p2\np2,p1") } else { Cabling {} }
  _ = @ledger.replace_switch(former.unit.name, new_name, cables, false, day(@today))
}

// `replace` can't reach past other hardware, so the socket is marked where it is now.
fn Site.give_up(edit self, name: Str) {
  if @is_marked { @mark() }
  for port in ["p1", "p2"] {
    if @ledger.mark_of(name, port) is not none { @ledger.unmark(name, port, day(@today)) }
  }

  for holder in @holders[name] { expect @ledger.retire(name, day(@today)) == holder.unit }
}

fn Site.mark(edit self) {
  _ = @ledger.mark(@unit.name, @port, :emergency, day(@today))
  @is_marked = true
}

// Exports the emergency socket's switch, and one in a closet where it has never been.
fn Site.next_day(edit self) -> List<Task> {
  @today += 1
  @export(Holder { unit: @unit, port: @port })
  see(edit @ledger, Unit { closet: "far", name: "far", serial: "F" }, ports, seen(@today))
  proposals(@ledger, @today)
}

// Whether a task is for the emergency socket, by any name that its switch has had.
fn Site.is_for_socket(self, task: Task) -> Bool {
  task.unit.serial == @unit.serial
    and @holders[task.unit.name].has(Holder { unit: task.unit, port: task.port_name })
}

fn check_renamings(before_marking: [Change], changes: [Change], is_lenient: Bool) {
  var site = Site {}
  site.ledger.policy = Policy {
    quiet_days: 1,
    max_gap_days: 2000,
    fresh_days: if is_lenient { 1000 } else { 1 },
  }

  _ = site.next_day()
  for change in before_marking {
    site.apply(change)
    for _ in 0..2 { _ = site.next_day() }
  }

  site.mark()
  site.can_rename_back = site.unit.name != first_unit.name
  for change in changes {
    site.apply(change)
    for _ in 0..3 {
      proposed = site.next_day()
      expect not proposed.any(task => site.is_for_socket(task))
      expect proposed.any(task => task.unit.name == "far")
      expect site.ledger.advance(
        site.unit.name,
        site.port,
        :notice,
        day(site.today),
      ) fails Refusal { .. }
    }
  }

  // Once every name is accounted for, the mark is where the cable is.
  var settled = copy site
  for _ in 0..=site.old_names.size { settled.confirm() }
  if settled.holders[site.unit.name].size == 1 {
    expect settled.ledger.status(site.unit.name, site.port, day(site.today)) == :marked(:emergency)
    expect settled.ledger.holds(day(site.today)).missing.is_empty()
  }

  // Nothing but the mark kept it off the list.
  for (name, port) in site.ledger.marks.keys() {
    site.ledger.unmark(Text(name), Text(port), day(site.today))
  }

  expect site.next_day().any(task => task.unit == site.unit and task.port_name == site.port)
}

test "a marked socket is never proposed, however its switch is renamed or its cable is moved" (
  before_marking: Changes,
  changes: Changes,
  is_lenient: Bool,
) {
  check_renamings(before_marking, changes, is_lenient)
}

test "a marked socket isn't proposed under a name that its switch has left for an earlier one" {
  check_renamings(
    [:rename(:east, false)],
    [:confirm, :rename(:east, false), :reuse_old_name, :rename_back, :confirm],
    is_lenient: true,
  )
}

// Each takes a day, and ends with an export of the poller's latest answer.
type Poll =
  | answer
  | busy_answer
  | late_answer  // It's imported only after the next day's repeat of it.
  | repeat
  | repeat_and_cancel
  | repeat_and_replace
  | late_answer_and_replace  // The old name's answer is imported only after the `replace`.

test "only a true answer makes a port current" (polls: List<Poll>) {
  var ledger = Ledger(), unit = first_unit, today = 1, answer = seen(1)
  ledger.policy = Policy { quiet_days: 1, fresh_days: 2 }
  neighbor = Unit { ..unit, name: "neighbor", serial: "N" }
  for polled in [unit, neighbor] {
    for on in [0, 1] { see(edit ledger, polled, ports, seen(on)) }
  }

  _ = ledger.mark(unit.name, "p2", :uplink, day(today))
  for poll in polls {
    today += 1
    old_unit = copy unit
    match poll {
      :answer | :late_answer => answer = seen(today, answer.counters.received)
      :busy_answer => answer = seen(today, answer.counters.received + 64)
      :repeat_and_replace => unit.name = "sw{today}"
      :late_answer_and_replace => {
        answer = seen(today, answer.counters.received)
        unit.name = "sw{today}"
      }
      :repeat | :repeat_and_cancel => {}
    }

    if poll is :late_answer | :late_answer_and_replace { today += 1 }
    see(edit ledger, unit, ports, repeated(answer, today))
    see(edit ledger, neighbor, ports, seen(today))
    match poll {
      :late_answer => see(edit ledger, unit, ports, answer)
      :repeat_and_cancel => _ = ledger.cancel(unit.name, "p1", day(today))
      :repeat_and_replace | :late_answer_and_replace => {
        _ = ledger.replace_switch(old_unit.name, unit.name, Cabling {}, false, day(today))
        if poll is :late_answer_and_replace { see(edit ledger, old_unit, ports, answer) }
      }
      :answer | :busy_answer | :repeat => {}
    }

    is_old = day(today) - answer.at > 48h
    expect (ledger.status(unit.name, "p1", day(today)) == :unobserved) == is_old
    has_missed_export = poll is :repeat | :repeat_and_cancel | :repeat_and_replace
    expect proposals(ledger, today).is_empty() == (is_old or has_missed_export)
    last_seen = "last seen {wording.moment(answer.at)}"
    expect tasks(ledger, day(today)).any(task => task.reason.starts_with(last_seen)) == is_old
  }
}
