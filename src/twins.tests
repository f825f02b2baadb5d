// One switch is exported under three names, side by side. Whatever one name shows of the socket in
// p1 has to count under them all. Nothing ever happens to p2.
import ./cabling
import ./checklist
import ./exports { Unit }
import ./harness { see_rows }
import ./ledger { Ledger }
import ./policy { Policy }
import ./reading { Link, Reading }
import ./rows { BadLine }
import ./samples { day, seen }
import ./socket { Status }
import ./worklist

type Name = east | west | north

fn Name.unit(self) -> Unit { Unit { closet: @name, name: @name, serial: "A" } }

// Each takes a day, on which just one name is exported. A restart hides a frame from the others.
type Event = nothing | frame | plug_in | mark | cancel
type Events = List<(Name, Event)> where it.size <= 12

type Site {
  ledger: Ledger = Ledger(),
  today: Int = 0,
  booted_at: Moment = day(-100),
  link: Link = :down,
  past: Set<Event> = Set(),
}

// Both ports are due for their trial under each name, and their readings never get too old.
fn Site.new() -> Site {
  var site = Site {}
  site.ledger.policy = Policy { quiet_days: 1, notice_days: 1, fresh_days: 1000 }
  for round in 0..3 {
    for name in Name.all {
      site.export(name.unit())
      if round != 1 { continue }
      for port in ["p1", "p2"] {
        site.ledger.advance(name.name, port, :notice, day(site.today))
      }
    }
  }

  site
}

fn Site.export(edit self, unit: Unit, received: u64 = 0, prefix: Str = "p") {
  @today += 1
  idle = Reading { ..seen(@today), booted_at: @booted_at, zeroed_at: @booted_at }
  watched = Reading { ..idle, link: @link, counters: seen(@today, received).counters }
  see_rows(edit @ledger, unit, [("{prefix}1", watched), ("{prefix}2", idle)])
}

fn Site.apply(edit self, name: Name, event: Event) {
  @past.add(event)
  if event is :plug_in { @link = :up }
  @export(name.unit(), if event is :frame { 64 } else { 0 })
  match event {
    :nothing | :plug_in => {}
    :frame => @booted_at = day(@today) + 1m * @today  // No two uptimes are the same.
    :mark => _ = @ledger.mark(name.name, "p1", :emergency, day(@today))
    :cancel => _ = @ledger.cancel(name.name, "p1", day(@today))
  }
}

fn Site.status(self, name: Str, port: Str) -> Status { @ledger.status(name, port, day(@today)) }

fn Site.check(self, name: Str, watched: Str, idle: Str) {
  expect (@status(name, watched) == :ready(:trial)) == @past.all(event => event is :nothing)
  expect @status(name, idle) == :ready(:trial)
  if @past.has(:mark) { expect @status(name, watched) is not :ready(_) }
  if @past.has(:mark) or @past.has(:cancel) {
    expect @ledger.socket_named(name, watched).stage == :watching
  }
}

fn play(events: [(Name, Event)]) -> Site {
  var site = Site()
  for (name, event) in events {
    site.apply(name, event)
    for other in Name.all { site.check(other.name, watched: "p1", idle: "p2") }
  }

  site
}

test "what one name shows of a socket counts under each of the others" (events: Events) {
  _ = play(events)
}

test "apply heeds what any name shows of a socket, and takes its steps under every name" (
  events: Events,
) {
  var site = play(events)
  now = day(site.today)
  for name in Name.all {
    if site.status(name.name, "p1") == :ready(:trial) { continue }
    list = checklist.parse("action,switch,port\ntrial,{name.name},p1")
    expect site.ledger.apply(list, now) fails BadLine { line: 2, .. }
  }

  site.ledger.apply(checklist.parse(worklist.report(site.ledger, now, none, as_csv: true)), now)
  expect Name.all.all(name => site.status(name.name, "p2") == :not_shut_down)
}

test "what one name shows of a socket counts on the hardware that replaces any name" (
  events: Events,
  replaced: Name,
) {
  var site = play(events.filter(((_, event)) => event is not :plug_in))
  for _ in 0..2 {
    site.export(Unit { closet: "south", name: "new", serial: "B" }, prefix: "q")
  }

  cables = cabling.parse("old,new\np1,q1\np2,q2")
  _ = site.ledger.replace_switch(replaced.name, "new", cables, false, day(site.today))
  site.check("new", watched: "q1", idle: "q2")

  // The names that are left still have the socket on record, until it's unmarked everywhere.
  left = Name.all.filter(name => name != replaced)
  for name in left {
    if site.past.has(:mark) { expect site.status(name.name, "p1") is not :ready(_) }
    expect site.status(name.name, "p2") == :ready(:trial)
  }

  for (name, port) in site.ledger.marks.keys() {
    if Text(name) != replaced.name { site.ledger.unmark(Text(name), Text(port), day(site.today)) }
  }

  expect site.ledger.marked_sockets().is_empty()
}
