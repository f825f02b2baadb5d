// No release may outlast traffic that has been imported, whatever name it was exported under.
// The cable in p1 is sometimes used, and the one in p2 never is.
import ./cabling { Cabling }
import ./exports { Snapshot, Unit }
import ./harness { snapshot_of_rows }
import ./ledger { Ledger, Refusal }
import ./policy { Policy }
import ./reading { Link, Reading }
import ./samples { day, seen }
import ./worklist

const first_unit = Unit { closet: "3W", name: "sw", serial: "A" }

// What happens between one export and the next.
data Day<T> { change: T, restarts: Bool, has_frame: Bool }

type Site {
  ledger: Ledger = Ledger(),
  today: Int = 0,
  unit: Unit = first_unit,
  booted_at: Moment = day(-100),
  received: [u64; 2] = [5, 5],
  link: Link = :down,
  was_used: Bool = false,
}

// Both ports are due for their trial, and their readings never get too old.
fn Site.new() -> Site {
  var site = Site {}
  site.ledger.policy = Policy { quiet_days: 1, notice_days: 1, fresh_days: 1000 }
  for on in 1..=3 {
    site.add(site.next_export(restarts: false, has_frame: false))
    if on != 2 { continue }
    for port in ["p1", "p2"] { site.ledger.advance("sw", port, :notice, day(on)) }
  }

  site
}

fn Site.next_export(edit self, restarts: Bool, has_frame: Bool) -> Snapshot {
  @today += 1
  if restarts {
    @booted_at = day(@today) - 1m * @today  // No two uptimes are the same.
    @received = [0, 0]
  }

  if has_frame {
    @received[0] += 64
    @was_used = true
  }

  var readings = List<(Text, Reading)>()
  for index, count in @received {
    reading = Reading {
      ..seen(@today, count, link: @link),
      booted_at: @booted_at,
      zeroed_at: @booted_at,
    }

    readings.push(("p{index + 1}", reading))
  }

  snapshot_of_rows(@unit, readings)
}

fn Site.add(edit self, export: Snapshot) { _ = @ledger.add_snapshots([export], day(@today)) }

fn Site.offers_trial(self, name: Str, port: Str) -> Bool {
  sheet = worklist.report(@ledger, day(@today), none, as_csv: true)
  is_listed = sheet.contains(",trial,{name},{port},")
  var tried = copy @ledger
  tried.advance(name, port, :trial, day(@today)) catch Refusal(_) {
    expect not is_listed
    return false
  }

  expect is_listed
  true
}

type Renaming = nothing | switch | closet | back_to_first
type Renamings = List<Day<Renaming>> where it.size <= 20

fn Site.rename(edit self, change: Renaming) {
  match change {
    :nothing => {}
    :switch => @unit.name = "sw{@today}"
    :closet => @unit.closet = "c{@today}"
    :back_to_first => @unit = first_unit
  }
}

test "no trial is offered after traffic, while renamings are unconfirmed" (days: Renamings) {
  var site = Site(), has_first_record = true
  for Day { change, restarts, has_frame } in days {
    site.rename(change)

    // A switch that's listed in another closet starts with no evidence.
    if site.unit.name == "sw" and site.unit != first_unit { has_first_record = false }
    site.add(site.next_export(restarts, has_frame))
    expect site.offers_trial("sw", "p1") == (has_first_record and not site.was_used)
    expect site.offers_trial("sw", "p2") == has_first_record
  }
}

test "a trial that's called off under any name is listed to be undone" (
  before: Renamings,
  after: Renamings,
  is_marked: Bool,
) {
  var site = Site()
  site.ledger.advance("sw", "p2", :trial, day(site.today))
  site.link = :disabled
  for number, Day { change, restarts, has_frame } in before + after {
    if number == before.size {
      was = if is_marked {
        site.ledger.mark(site.unit.name, "p2", :emergency, day(site.today))
      } else {
        site.ledger.cancel(site.unit.name, "p2", day(site.today))
      }

      expect was is :on_trial(_)
    }

    site.rename(change)
    site.add(site.next_export(restarts, has_frame))
    sheet = worklist.report(site.ledger, day(site.today), none, as_csv: true)
    expect sheet.contains("3W,enable,sw,p2,") == (number >= before.size)
  }
}

// The first switch may be set aside, still running, and get its cables back.
type Move = nothing | rename | rename_closet | new_hardware | first_hardware

// An export is imported at once, or after this many runs of `replace`.
type Arrival = on_time | after(Runs)
type Runs = Int where 0 <= it <= 2

// A move, and the two exports that follow it. The second is imported on time.
data Leg { first: Day<Move>, arrival: Arrival, restarts: Bool }

type Legs = List<Leg> where it.size <= 8

// A site whose moves are confirmed only once they're all over.
type Journey {
  site: Site = Site(),
  set_aside: (Moment, [u64; 2])? = none,  // The first switch's boot and counters.
  unconfirmed: List<Text> = [],           // The name of each switch that the cables have left.
  has_returned: Bool = false,
  delayed: List<(Runs, Snapshot)> = [],
  traffic_seen_at: Moment? = none,  // The earliest imported export that shows any.
}

fn Journey.move(edit self, move: Move) {
  edit site = @site
  was = copy site.unit
  match move {
    :nothing => {}
    :rename => site.unit.name = "sw{site.today}"
    :rename_closet => site.unit.closet = "c{site.today}"
    :new_hardware => {
      @set_aside = @set_aside else (site.booted_at, site.received)
      site.unit.serial = "S{site.today}"
      site.received = [0, 0]
    }
    :first_hardware => if @set_aside.take() is some((booted_at, received)) {
      site.unit.serial = first_unit.serial
      site.booted_at = booted_at
      site.received = received
      @has_returned = true
    }
  }

  if site.unit != was { @unconfirmed.push(was.name) }
}

fn Journey.add(edit self, export: Snapshot) {
  @site.add(export)
  if export.readings[0].1.counters.received >= 64 {
    @traffic_seen_at = min(@traffic_seen_at else export.at, export.at)
  }
}

fn Journey.travel(edit self, leg: Leg) {
  @move(leg.first.change)
  export = @site.next_export(leg.first.restarts, leg.first.has_frame)
  if leg.arrival is :after(runs) { @delayed.push((runs, export)) } else { @add(export) }
  @add(@site.next_export(leg.restarts, has_frame: false))
}

// Confirms one move away from a name: to the next switch of that name, or else to the last switch.
fn Journey.confirm(edit self, position: Size) {
  name = @unconfirmed.remove(position)
  to = if @unconfirmed.has(name) { copy name } else { copy @site.unit.name }
  _ = @site.ledger.replace_switch(name, to, Cabling {}, false, day(@site.today))
  if to == @site.unit.name { @expect_traffic_heeded() }
}

fn Journey.expect_traffic_heeded(self) {
  seen_at = @traffic_seen_at else return
  socket = @site.ledger.socket_named(@site.unit.name, "p1")
  expect socket.stage == :watching
  expect socket.history.quiet() == socket.history.quiet_after(seen_at)
}

// Confirms every move, and imports the late exports.
fn Journey.finish(edit self, is_oldest_first: Bool) {
  name = copy @site.unit.name
  for runs in 0..=max(2, @unconfirmed.size) {
    if runs > 0 and not @unconfirmed.is_empty() {
      @confirm(if is_oldest_first { 0 } else { @unconfirmed.size - 1 })
    }

    for (due, export) in copy @delayed {
      if due == runs { @add(export) }
    }

    // A late export waits with its switch, until that one's move is confirmed.
    if @unconfirmed.is_empty() { @expect_traffic_heeded() }
  }

  // Without traffic the release goes on, if each move is confirmed in its turn. A switch that comes
  // back with its old counters can't be told from one that has just counted them.
  if not is_oldest_first and not @has_returned {
    expect @site.offers_trial(name, "p1") == not @site.was_used
    expect @site.offers_trial(name, "p2")
  }
}

test "no release outlasts traffic, in whatever order exports arrive and moves are confirmed" (
  legs: Legs,
  is_oldest_first: Bool,
) {
  var journey = Journey {}
  for leg in legs { journey.travel(leg) }
  journey.finish(is_oldest_first)
}

// For a day the cables are on a loaned switch, or theirs is listed in the wrong closet.
data Detour { is_loan: Bool, has_frame: Bool, arrives_after: Runs }

type Detours = List<(Detour?, Leg)> where it.size <= 8

fn Journey.take_detour(edit self, detour: Detour) {
  var export = @site.next_export(restarts: detour.is_loan, detour.has_frame)
  if detour.is_loan { export.unit.serial = "loan" } else { export.unit.closet = "wrong" }
  @delayed.push((detour.arrives_after, export))
}

test "no release outlasts traffic on a switch that's known only from a late export" (
  stops: Detours,
) {
  var journey = Journey {}
  for (detour, leg) in stops {
    // Only the switch's name ties a detour to it, so it keeps that.
    if leg.first.change is :rename { continue }
    if detour is some(taken) { journey.take_detour(taken) }
    journey.travel(leg)
  }

  journey.finish(is_oldest_first: false)
}
