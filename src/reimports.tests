// A cable passes along three switches, which may be exported side by side. Whatever they answer,
// and in whatever order it's imported, a row that showed no traffic changes nothing the next time.
import ./cabling { Cabling }
import ./exports { Snapshot, Unit }
import ./harness { snapshot_of }
import ./ledger { Ledger, Refusal }
import ./policy { Policy }
import ./reading { Link, Reading }
import ./reports
import ./samples { day, repeated, seen }
import ./socket { Step }
import ./switch { Receipt }
import ./worklist

type Index = Int where 0 <= it <= 2
type Count = Int where 0 <= it <= 1

// Each switch started just before its first export, and its clock may lose minutes a day.
data Hardware { is_renamed: Bool, count: Count, is_slow: Bool }

type Reply =
  | answer
  | repeat
  | older_answer  // The one before its last, as from a second poller.
  | frame
  | restart
  | clear
  | tell_of_clearing  // One that the export before didn't report.
  | link(Link)

// Each switch that has a reply is polled, at the same time.
data Round { replies: [Reply?; 3], is_late: Bool }

type Event = round(Round) | replace(Index, Index) | cancel(Index) | catch_up
type Events = List<Event> where it.size <= 16

data Polled { is_slow: Bool, truth: Reading, answers: List<Reading> = [] }

type Site {
  ledger: Ledger = Ledger(),
  today: Int = 0,
  hardware: List<Polled> = [],
  names: List<(Unit, Size)> = [],  // Each with its hardware.
  delayed: List<Snapshot> = [],
  quiet: List<Snapshot> = [],
  of_gone_switches: List<Snapshot> = [],
}

fn Site.new(line: [Hardware]) -> Site {
  var site = Site {}
  site.ledger.policy = Policy { quiet_days: 1, notice_days: 1, trial_days: 1000 }
  for number, Hardware { is_renamed, count, is_slow } in line {
    if number == 0 or not is_renamed {
      booted_at = day(1) - 15m - 1s * number
      truth = Reading { ..seen(1, u64(5 * count)), booted_at, zeroed_at: booted_at }
      site.hardware.push(Polled { is_slow, truth })
    }

    serial = site.hardware.size - 1
    site.names.push((Unit { closet: "3W", name: "sw{number}", serial: "S{serial}" }, serial))
  }

  site
}

fn Polled.reply(edit self, reply: Reply, today: Int) -> Reading {
  drift = if @is_slow and @truth.at < day(today) { 14m } else { 0s }
  @truth = Reading {
    ..@truth,
    at: day(today),
    booted_at: @truth.booted_at + drift,
    zeroed_at: @truth.zeroed_at + drift,
  }

  just_now = day(today) - 1h - 1m * today
  match reply {
    :answer => {}
    :repeat | :older_answer => {
      back = if reply is :repeat { 1 } else { 2 }
      if @answers.get(@answers.size - back) is some(answer) { return repeated(answer, today) }
    }
    :frame => @truth.counters.received += 64
    :restart => @truth = Reading { ..seen(today), booted_at: just_now, zeroed_at: just_now }
    :clear => @truth.counters.received = 0
    :tell_of_clearing => @truth.zeroed_at = max(@truth.zeroed_at, day(today - 2))
    :link(link) => @truth.link = link
  }

  @answers.push(@truth)
  @truth
}

fn Site.add(edit self, export: Snapshot) -> Receipt { @ledger.add_snapshots([export], day(@today)) }

// A row of zeros from before a count that began above zero shows traffic, though not in that count.
fn Site.has_risen_since(self, export: Snapshot) -> Bool {
  first = @ledger.socket_named(export.unit.name, "p1").history.first catch Refusal(_) {
    return false
  }

  export.readings[0].1.counters.are_zero()
    and export.at < first.at
    and not first.counters.are_zero()
}

fn Site.add_first_time(edit self, export: Snapshot) {
  Receipt { outcomes, from_former_switches, .. } = @add(export)
  if from_former_switches > 0 { @of_gone_switches.push(export) }
  if @has_risen_since(export) { return }
  if not outcomes.has(:judged(:traffic)) and not outcomes.has(:contradiction) {
    @quiet.push(export)
  }
}

fn Site.apply(edit self, event: Event) {
  match event {
    :round(Round { replies, is_late }) => {
      @today += 1
      for number, reply in replies {
        (unit, serial) = copy @names[number]
        reading = @hardware[serial].reply(reply else continue, @today)
        export = snapshot_of(unit, ["p1"], reading)
        if is_late { @delayed.push(export) } else { @add_first_time(export) }
      }
    }
    :replace(from, to) =>
      _ = @ledger.replace_switch("sw{from}", "sw{to}", Cabling {}, false, day(@today))
    :cancel(number) => _ = @ledger.cancel("sw{number}", "p1", day(@today))
    :catch_up => while @delayed.pop() is some(export) { @add_first_time(export) }
  }

  for number in 0..3 {
    for step in Step.all {
      @ledger.advance("sw{number}", "p1", step, day(@today)) catch Refusal(_) {}
    }
  }
}

// All that an administrator can see.
fn Site.shown(self) -> List<Text> {
  ports = @ledger.switches.map(
    (_, switch) => reports.evidence(@ledger, switch.unit.name, "p1", day(@today))
  )
  ports + [worklist.report(@ledger, day(@today), none, as_csv: true)]
}

fn play(line: [Hardware], events: [Event]) {
  var site = Site(line)
  for event in events {
    var tried = copy site
    tried.apply(event) catch Refusal(_) { continue }
    site = tried
  }

  shown = site.shown()
  for export in copy site.quiet {
    // A row that was skipped while its switch was gone is first judged once that switch is back.
    is_back = site.ledger.switches.any((_, switch) => switch.unit == export.unit)
    if is_back and site.of_gone_switches.has(export) { continue }
    receipt = site.add(export)
    expect receipt.new_ports == 0 and receipt.outcomes.all((outcome, _) => outcome is :late)
    expect site.shown() == shown
  }
}

test "a row that showed no traffic is skipped when it's imported again" (
  line: [Hardware; 3],
  events: Events,
) {
  play(line, events)
}

test "a quiet row is skipped again once three switches have been joined" (
  line: [Hardware; 3],
  before: List<Round>,
  is_oldest_first: Bool,
  after: Events,
) {
  last = Round { replies: [none, none, Reply.answer], is_late: false }
  joins: List<Event> = if is_oldest_first {
    [:replace(0, 1), :replace(1, 2), :replace(0, 2)]
  } else {
    [:replace(1, 2), :replace(0, 2)]
  }

  play(line, (before + [last]).map(round => Event.round(round)) + joins + after)
}

test "a quiet row is skipped again if its answer has come back since, after another" {
  replies: List<Reply?> = [
    none,
    Reply.answer,
    Reply.answer,
    none,
    Reply.answer,
    none,
    Reply.older_answer,
    Reply.repeat,
  ]
  play(
    [Hardware { is_renamed: false, count: 1, is_slow: false }; 3],
    replies.map(reply => Event.round(Round { replies: [reply, none, none], is_late: false })),
  )
}

test "a quiet row is skipped again if a slow clock has moved its reset past the changeover" {
  rounds: List<[Reply?; 3]> = [
    [Reply.answer, Reply.answer, none],
    [none, Reply.answer, none],
    [none, Reply.answer, none],
  ]
  play(
    [Hardware { is_renamed: false, count: 1, is_slow: true }; 3],
    rounds.map(replies => Event.round(Round { replies, is_late: false })) + [Event.replace(0, 1)],
  )
}

test "a quiet row is skipped again if the new name has told another story of the same time" {
  rounds = [
    Round { replies: [none, none, Reply.answer], is_late: false },
    Round { replies: [none, Reply.frame, none], is_late: false },
    Round { replies: [none, Reply.older_answer, Reply.answer], is_late: true },
  ]
  play(
    [Hardware { is_renamed: true, count: 0, is_slow: false }; 3],
    rounds.map(round => Event.round(round)) + [Event.replace(2, 1), :catch_up],
  )
}

test "a quiet row is skipped again if both switches were first seen in a repeat" {
  events: List<Event> = [
    :round(Round { replies: [Reply.answer, Reply.answer, none], is_late: true }),
    :round(Round { replies: [Reply.repeat, Reply.repeat, none], is_late: false }),
    :catch_up,
    :replace(0, 1),
    :round(Round { replies: [none, Reply.restart, none], is_late: false }),
  ]
  play([Hardware { is_renamed: false, count: 1, is_slow: false }; 3], events)
}

test "a quiet row is skipped again if the old switch repeats after the new one's only answer" {
  rounds: List<[Reply?; 3]> = [
    [none, Reply.answer, none],
    [Reply.frame, none, none],
    [Reply.repeat, none, none],
    [Reply.repeat, Reply.repeat, none],
  ]
  play(
    [Hardware { is_renamed: false, count: 0, is_slow: false }; 3],
    rounds.map(replies => Event.round(Round { replies, is_late: false })) + [Event.replace(0, 1)],
  )
}

test "a late row's traffic isn't left for a second import to find" {
  polls: List<(Reply, Bool)> = [
    (:frame, false),
    (:answer, false),
    (:answer, true),
    (:repeat, false),
    (:older_answer, true),
    (:repeat, false),
  ]
  play(
    [Hardware { is_renamed: false, count: 0, is_slow: false }; 3],
    polls.map(((reply, is_late)) => Event.round(Round { replies: [reply, none, none], is_late }))
      + [Event.catch_up],
  )
}
