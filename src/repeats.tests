// No repeat may hide traffic. The port's counter only ever climbs back to its old value, so nothing
// but the time of a reset can show that it was used.
import ./cabling { Cabling }
import ./exports { Snapshot, Unit }
import ./harness { snapshot_of }
import ./ledger { Ledger }
import ./policy { Policy }
import ./reading { Reading }
import ./samples { day, repeated, seen }

// Each day the poller gets an answer, or repeats its last one.
data Poll { is_repeat: Bool = false, is_late: Bool = false }

type Site {
  ledger: Ledger = Ledger(),
  today: Int = 0,
  name: Text = "old",
  truth: Reading = seen(1, 5),  // What the switch would answer at the next poll.
  answer: Reading = seen(0, 5),
  delayed: List<Snapshot> = [],
  has_shown_traffic: Bool = false,
  // A late repeat of counters that had been zeroed by then can't be told from traffic.
  is_in_doubt: Bool = false,
}

// The port is due for its trial, and its readings never get too old.
fn Site.new() -> Site {
  var site = Site {}
  site.ledger.policy = Policy { quiet_days: 1, notice_days: 1, fresh_days: 1000 }
  for _ in 0..2 { site.poll(Poll {}) }
  site.ledger.advance("old", "p1", :notice, day(site.today))
  site.poll(Poll {})
  site
}

fn Site.reset(edit self, is_restart: Bool, climbs_to: u64) {
  @truth.zeroed_at = day(@today) + 1h * @today  // No two uptimes are the same.
  if is_restart { @truth.booted_at = @truth.zeroed_at }
  @truth.counters.received = climbs_to
}

fn Site.poll(edit self, poll: Poll) {
  @today += 1
  if not poll.is_repeat { @answer = @truth }
  @truth.at = day(@today + 1)
  if @answer.counters.received > 0 {
    if @answer.zeroed_at > day(0) { @has_shown_traffic = true }
    if poll.is_late and @truth.counters.received == 0 { @is_in_doubt = true }
  }

  unit = Unit { closet: "3W", name: @name, serial: "A" }
  export = snapshot_of(unit, ["p1"], repeated(@answer, @today))
  if poll.is_late { @delayed.push(export) } else { @add(export) }
}

fn Site.add(edit self, export: Snapshot) { _ = @ledger.add_snapshots([export], day(@today)) }

fn Site.catch_up(edit self, is_oldest_first: Bool) {
  if is_oldest_first { @delayed.reverse() }
  while @delayed.pop() is some(export) { @add(export) }
}

fn Site.check(self, name: Str) {
  if @is_in_doubt and not @has_shown_traffic { return }
  expect (@ledger.status(name, "p1", day(@today)) == :ready(:trial)) == not @has_shown_traffic
  if name == @name {
    expect (@ledger.socket_named(name, "p1").stage == :watching) == @has_shown_traffic
  }
}

// How many polls come before something. After them all, it doesn't happen.
type Turn = Int where 0 <= it <= 4

data Story {
  polls: [Poll; 4],
  is_restart: Bool,
  used: Turn,
  wiped: Turn,
  renamed: Turn,
  is_confirmed_first: Bool,
  is_oldest_first: Bool,
}

fn Story.play(self) {
  var site = Site()
  for turn, poll in @polls {
    if turn == @wiped { site.reset(@is_restart, climbs_to: 0) }
    if turn == @used { site.reset(@is_restart, climbs_to: 5) }
    if turn == @renamed { site.name = "new" }
    site.poll(poll)
  }

  if not (@is_confirmed_first and site.ledger.switches.size == 2) {
    site.catch_up(@is_oldest_first)
    site.check("old")
  }

  if site.name == "old" { return }
  _ = site.ledger.replace_switch("old", "new", Cabling {}, false, day(site.today))
  site.catch_up(@is_oldest_first)
  site.check("new")
}

test "an answer's traffic cancels a release, whatever is repeated, late or renamed" (
  stories: List<Story>,
) {
  for story in stories { story.play() }
}

test "an old name's true answer cancels a release, even if it comes only after replace" {
  Story {
    polls: [Poll { is_late: true }, Poll { is_repeat: true }, Poll {}, Poll {}],
    is_restart: false,
    used: 1,
    wiped: 1,
    renamed: 2,
    is_confirmed_first: true,
    is_oldest_first: false,
  }.play()
}
