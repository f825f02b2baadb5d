// A switch with three cables, which feeds the ledger its counters and tells the model the truth.
import ./cabling { Cabling }
import ./exports { Snapshot, Unit }
import ./harness { listed_tasks, snapshot_of_rows }
import ./labels
import ./ledger { Ledger, Refusal }
import ./model { Count, Export, Model, Sighting }
import ./names { key }
import ./policy { Policy }
import ./reading { Link, Reading }
import ./samples { day, seen }
import ./socket { Step }

type Cable = Int where 0 <= it <= 2
type Delay = Int where -1 <= it <= 5  // In days.

table Part  | text: Str {
  blank     | ""
  lab       | "Lab"
  upper_lab | "LAB"
  ward      | "Ward"
}

// An export comes a day after whatever preceded it.
type Event =
  | export
  | steady_week
  | missed_day
  | frame(Cable)
  | restart
  | clear
  | link(Cable, Link)
  | mark(Cable)
  | unmark(Cable)
  | objection(Cable)
  | relabel(Cable, [Part; 3])
  | delay_sheets(Delay?)  // From now on, each notice is recorded this long after it's given.
  | delayed_export
  | hidden_frame(Cable)  // Only a delayed export sees it, since the switch then restarts.
  | late_import(is_oldest: Bool)
  | import_again(days_back: u8)
  | swap(Successor, Meanwhile)

type Successor = renamed | moved_closet | hardware(Ports, keeps_name: Bool)
type Ports = same | rotated | two_traded | other_names

// What happens on a new switch before `replace` is run.
type Meanwhile = nothing | frame(Cable) | mark(Cable) | late_import

// One export, as the ledger and the model each get it.
data Taken { snapshot: Snapshot, truth: Export }

type World {
  ledger: Ledger = Ledger(),
  model: Model,
  today: Int = 0,
  unit: Unit = Unit { closet: "3W", name: "sw", serial: "A" },
  booted_on: Int = -100,
  zeroed_on: Int = -100,
  ports: List<Text>,
  cables: List<Sighting> = List.filled(3, Sighting {}),
  received: List<u64> = [0, 0, 0],
  delayed: List<Taken> = [],
  imported: List<Taken> = [],
  sheet_delay: Delay? = none,
}

fn World.new() -> World {
  ports: List<Text> = ["p1", "p2", "p3"]
  var world = World { model: Model { counts: ports.map(port => Count { port }) }, ports }
  world.ledger.policy = Policy {
    quiet_days: model.quiet_days,
    notice_days: model.notice_days,
    trial_days: model.trial_days,
    max_gap_days: model.max_gap_days,
    fresh_days: model.fresh_days,
  }

  world.add(world.look())
  world.relabel(0, [:lab, :lab, :lab])
  world.relabel(1, [:ward, :blank, :blank])
  world
}

fn World.look(self) -> Taken {
  var readings = List<(Text, Reading)>()
  for cable, port in @ports {
    reading = seen(@today, @received[cable], booted: @booted_on, link: @cables[cable].link)
    readings.push((port, Reading { ..reading, zeroed_at: day(@zeroed_on) }))
  }

  Taken {
    snapshot: snapshot_of_rows(@unit, readings),
    truth: Export { on: @today, booted_on: @booted_on, zeroed_on: @zeroed_on, cables: @cables },
  }
}

fn World.add(edit self, taken: Taken) {
  _ = @ledger.add_snapshots([taken.snapshot], day(@today))
  @model.add(taken.truth, @today)
  @imported.push(taken)
}

fn World.count_frame(edit self, cable: Cable) {
  @received[cable] += 64
  @cables[cable].last_frame_on = @today
}

fn World.zero_counters(edit self, is_restart: Bool) {
  @today += 1
  @zeroed_on = @today
  if is_restart { @booted_on = @today }
  @received = [0, 0, 0]
  for edit sighting in @cables { sighting.last_frame_on = none }
}

fn World.relabel(edit self, cable: Cable, parts: [Part]) {
  label = parts.map(part => "{part.text}")
  records = "switch,port,socket,room,department\n{@unit.name},{@ports[cable]},{label.join(",")}"
  _ = @ledger.label_ports(labels.parse(records), day(@today))
  @model.relabel(cable, label, @today)
}

fn World.apply(edit self, event: Event) {
  match event {
    :export | :delayed_export => {
      @today += 1
      if event is :export { @add(@look()) } else { @delayed.push(@look()) }
    }
    :steady_week => for _ in 0..7 { @apply(:export) }
    :missed_day => @today += 1
    :frame(cable) => @count_frame(cable)
    :clear | :restart => @zero_counters(is_restart: event is :restart)
    :link(cable, link) => @cables[cable].link = link
    :mark(cable) => {
      _ = @ledger.mark(@unit.name, @ports[cable], :emergency, day(@today))
      @model.marked_ports.add(@ports[cable])
      @model.call_off_marked(@today)
    }
    :unmark(cable) => if @model.marked_ports.swap_remove(@ports[cable]) {
      @ledger.unmark(@unit.name, @ports[cable], day(@today))
      @model.counts[cable].unmarked_on = @today
    }
    :objection(cable) => {
      _ = @ledger.cancel(@unit.name, @ports[cable], day(@today))
      @model.cancel(cable, @today)
    }
    :relabel(cable, parts) => @relabel(cable, parts)
    :delay_sheets(delay) => @sheet_delay = delay
    :hidden_frame(cable) => for part in [Event.frame(cable), :delayed_export, :restart, :export] {
      @apply(part)
    }
    :late_import(is_oldest) => if not @delayed.is_empty() {
      @add(@delayed.remove(if is_oldest { 0 } else { @delayed.size - 1 }))
    }
    :import_again(back) => @add(copy @imported[@imported.size - 1 - Int(back) % @imported.size])
    :swap(successor, meanwhile) => @swap(successor, meanwhile)
  }

  @compare()
  for cable in 0..3 { @try_every_step(cable) }
}

fn World.install(edit self, successor: Successor) {
  match successor {
    :renamed => @unit.name += "x"
    :moved_closet => @unit.closet += "x"
    :hardware(ports, keeps_name) => {
      @zero_counters(is_restart: true)
      @unit.serial += "x"
      if not keeps_name { @unit.name += "x" }
      match ports {
        :same => {}
        :rotated => @ports.push(@ports.remove(0))
        :two_traded => @ports.swap(0, 1)
        :other_names => @ports = @ports.map(port => "{port}x")
      }
    }
  }
}

fn World.swap(edit self, successor: Successor, meanwhile: Meanwhile) {
  old_name = copy @unit.name
  @install(successor)
  if meanwhile is :frame(cable) { @count_frame(cable) }
  @today += 1
  first = @look()
  _ = @ledger.add_snapshots([first.snapshot], day(@today))
  @imported.push(first)

  // Until `replace` is run, the old switch's exports count as if the new one weren't there.
  if meanwhile is :late_import {
    while not @delayed.is_empty() { @add(@delayed.remove(0)) }
  }

  keeps_name = @unit.name == old_name
  var cancels_another = false  // The mark's port had another cable, whose release it called off.
  if meanwhile is :mark(cable) {
    was = @ledger.mark(@unit.name, @ports[cable], :emergency, day(@today))
    cancels_another = was is not :watching and @model.counts[cable].port != @ports[cable]

    // The mark reaches the old switch's port at once, if they share a name or a serial.
    if keeps_name or successor is :renamed {
      @model.marked_ports.add(@ports[cable])
      @model.call_off_marked(@today)
    }
  }

  var cabling = Cabling {}
  for cable, count in @model.counts {
    if count.port != @ports[cable] { cabling.moves[key(count.port)] = key(@ports[cable]) }
  }

  _ = @ledger.replace_switch(old_name, @unit.name, cabling, false, day(@today))
  @model.add(first.truth, @today, is_new_switch: true)
  if keeps_name { @model.reuse_names(@ports, @today) }
  @model.move_cables(@ports, keeps_name)
  if meanwhile is :mark(cable) {
    @model.marked_ports.add(@ports[cable])
    if cancels_another { @model.cancel(cable, @today) }
  }

  @model.call_off_marked(@today)
}

fn World.compare(self) {
  for cable, count in @model.counts {
    expect @ledger.socket_named(@unit.name, count.port).history.quiet() == 24h * count.quiet.size
    expect (@ledger.mark_of(@unit.name, count.port) is not none) == @model.is_marked(cable)
    expect @ledger.socket_named(@unit.name, count.port).label.parts() == count.label
  }

  listed = listed_tasks(@ledger, day(@today))
  for task in listed {
    count = @model.counts.first_where(count => count.port == task.port)
    expect task.label == (count?.label else ["", "", ""])
  }

  expect listed.map(task => (task.action, task.port)).sorted() == @model.tasks(@today)
}

// An eager administrator, who is stopped only by the program.
fn World.try_every_step(edit self, cable: Cable) {
  for step in Step.all {
    given_on = if step is :notice { @sheet_delay.map(delay => @today - delay) } else { none }
    noticed_at = given_on.map(on => day(on))
    is_misdated = given_on is some(on) and not @model.may_date_notice(cable, on, @today)
    if @model.next_step(cable, @today) == step and not is_misdated {
      @ledger.advance(@unit.name, @ports[cable], step, day(@today), noticed_at)
      @model.take_step(cable, given_on else @today)
      if step is :trial { @cables[cable].link = :disabled }
    } else {
      expect @ledger.advance(
        @unit.name,
        @ports[cable],
        step,
        day(@today),
        noticed_at,
      ) fails Refusal { .. }
    }
  }
}

fn play(events: [Event]) -> World {
  var world = World()
  for event in events { world.apply(event) }
  world
}

test "the ledger agrees with a day-by-day model" (events: List<Event>) { _ = play(events) }

test "the ledger agrees with the model when every sheet comes back late" (
  delay: Delay,
  events: List<Event>,
) {
  _ = play([Event.delay_sheets(delay), :steady_week] + events)
}

// The days of each cable's steps.
fn steps_after(events: [Event]) -> List<List<Int>> {
  play(events).model.counts.map(count => count.steps_taken_on)
}

test "a release goes on across a renumbering, but not for the cable that had traffic" {
  swap = Event.swap(:hardware(each(Ports.all), each(false, true)), :frame(1))
  expect steps_after([:steady_week, swap, :steady_week]) == [[4, 6, 12], [13, 15], [4, 6, 12]]
}

test "a late export cancels the release of its own cable, wherever that has gone" {
  swap = Event.swap(:hardware(:rotated, keeps_name: each(false, true)), :nothing)
  expect steps_after([:steady_week, :hidden_frame(0), swap, swap, :late_import(is_oldest: true)])
    == [[], [4, 6], [4, 6]]
}

test "traffic that's first seen in a repeat restarts the count again at the next true answer" {
  expect play([:hidden_frame(0), :restart, :frame(0), :steady_week]).model.counts[0].began_on == 6
}

test "a late true answer restarts a count whose traffic was first seen in a repeat" {
  swap = Event.swap(:hardware(:rotated, keeps_name: false), :frame(1))
  world = play([:hidden_frame(0), swap, :hidden_frame(0), :export, :late_import(is_oldest: false)])
  expect world.model.counts[1].quiet.is_empty()
}

test "a late export restarts a count that a mark began on the old switch" {
  swap = Event.swap(:hardware(:rotated, keeps_name: true), :mark(1))
  world = play([:steady_week, :frame(2), :delayed_export, swap, :export, :late_import(true)])
  expect world.model.counts[2].quiet.is_empty()
}

test "a change to any one part of a label makes its port serve a whole new notice" {
  var parts = [Part.upper_lab; 3]
  expect steps_after([:steady_week, :relabel(0, parts), :export, :export])[0] == [4, 6]
  parts[each(0..3)] = each(Part.blank, Part.ward)
  expect steps_after([:steady_week, :relabel(0, parts), :export, :export])[0] == [7, 9]
}
