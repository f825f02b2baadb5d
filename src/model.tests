// The rules in the spec's words, for the cables of one switch, a day at a time. The model is told
// what truly happened to each cable, and never sees a counter. Day n ends with export n.
import ./reading { Link }
import ./socket { Step }

pub const quiet_days = 4
pub const notice_days = 2
pub const trial_days = 3
pub const max_gap_days = 2
pub const fresh_days = 1

// What an export had to tell about one cable. A frame that a reset wiped out isn't in it.
pub data Sighting { link: Link = :down, last_frame_on: Int? = none }

pub data Export { on: Int, booted_on: Int, zeroed_on: Int, cables: List<Sighting> }

pub data Count {
  port: Text,
  began_on: Int = 0,
  canceled_on: Int = 0,  // No day up to this one counts.
  unmarked_on: Int = 0,
  quiet: List<Int> = [],
  steps_taken_on: List<Int> = [],
  link: Link = :down,
  shut_since: Int? = none,
  called_off_on: Int? = none,  // While it has to be enabled.
  label: List<Text> = ["", "", ""],
  misleading_days: Set<Int> = Set(),  // A tag from one of these may have told the wrong people.
}

pub data Answer { on: Int, uptime: Int }

pub data Model {
  counts: List<Count>,
  marked_ports: Set<Text> = Set(),
  exported_on: Int = 0,
  uptime: Int = 100,
  answered_on: Int = 0,   // The latest export that wasn't a repeat.
  differed_on: Int = -1,  // The export before that one.
  earlier_answers: List<Answer> = [],
}

pub fn Model.start_over(edit self, cable: Size, today: Int) {
  edit count = @counts[cable]
  if count.steps_taken_on.size >= 2 { count.called_off_on = today }
  count.began_on = @exported_on
  count.quiet.clear()
  count.steps_taken_on.clear()
}

pub fn Model.cancel(edit self, cable: Size, today: Int) {
  @start_over(cable, today)
  @counts[cable].canceled_on = today
}

// Traffic restarts a count, and an enabled port its shutdown, whether the export comes on time,
// late or for a second time.
pub fn Model.add(edit self, export: Export, today: Int, is_new_switch: Bool = false) {
  is_reset = @is_reset_since_answer(export)
  if export.on > @exported_on {
    @add_newest(export, is_new_switch)
  } else if export.on - export.booted_on == @uptime and export.on > @differed_on {
    @answered_on = min(@answered_on, export.on)
  }

  for cable, sighting in export.cables {
    began_on = @counts[cable].began_on
    if sighting.last_frame_on is some(on)
        and (on >= began_on or (is_reset and export.on > began_on)) {
      @start_over(cable, today)
    }

    edit count = @counts[cable]
    if sighting.link is not :disabled and count.shut_since is some(shut) and shut <= export.on {
      count.shut_since = @exported_on
    }
  }
}

// Whether an export isn't a repeat, and its counters were zeroed after the true answer before it.
fn Model.is_reset_since_answer(self, export: Export) -> Bool {
  answers = @earlier_answers + [Answer { on: @answered_on, uptime: @uptime }]
  before = answers.last_where(answer => answer.on < export.on) else return false
  export.on - export.booted_on != before.uptime and export.zeroed_on > before.on
}

fn Model.add_newest(edit self, export: Export, is_new_switch: Bool) {
  uptime = export.on - export.booted_on
  is_repeat = uptime == @uptime
  follows_on = not is_repeat and not is_new_switch
  for cable, sighting in export.cables {
    edit count = @counts[cable]
    if follows_on and export.on - @exported_on <= max_gap_days {
      for on in max(@exported_on, export.zeroed_on) + 1..=export.on {
        if on > count.canceled_on { count.quiet.push(on) }
      }
    }

    count.link = sighting.link
    if is_new_switch or count.link is not :disabled { count.shut_since = none }
    if count.link is :disabled { count.shut_since = count.shut_since else export.on }

    // Staff may shut a port down at any time until they're told not to.
    is_news = count.called_off_on is some(told) and export.on > told
    if is_news and follows_on and count.link is not :disabled { count.called_off_on = none }
  }

  if not is_repeat {
    @earlier_answers.push(Answer { on: @answered_on, uptime: @uptime })
    @differed_on = @exported_on
    @answered_on = export.on
  }

  @exported_on = export.on
  @uptime = uptime
}

pub fn Model.is_marked(self, cable: Size) -> Bool { @marked_ports.has(@counts[cable].port) }

pub fn Model.call_off_marked(edit self, today: Int) {
  for cable in 0..@counts.size {
    if @is_marked(cable) and not @counts[cable].steps_taken_on.is_empty() { @cancel(cable, today) }
  }
}

fn is_changed(part: Str, next: Str) -> Bool {
  part != "" and part.lower_ascii() != next.lower_ascii()
}

// Changing or blanking a filled part takes back a notice or a trial, but no quiet time.
pub fn Model.relabel(edit self, cable: Size, label: [Text], today: Int) {
  edit count = @counts[cable]
  for position, part in count.label {
    steps = count.steps_taken_on.size
    if not is_changed(part, label[position]) { continue }
    for on in count.began_on..today { count.misleading_days.add(on) }
    if steps == 3 { continue }
    if steps == 2 { count.called_off_on = today }
    count.steps_taken_on.clear()
  }

  count.label = label
}

// If a switch keeps its name, a sheet may name a port for the cable that used to be there.
pub fn Model.reuse_names(edit self, ports: [Text], today: Int) {
  before = copy @counts
  for cable, edit count in @counts {
    former = before.first_where(other => other.port == ports[cable]) else continue
    count.misleading_days.add_all(former.misleading_days)
    for position, part in former.label {
      if not is_changed(part, count.label[position]) { continue }
      for on in count.began_on..today { count.misleading_days.add(on) }
    }
  }
}

// A mark follows its cable, and also stays on its port while the switch keeps its name.
pub fn Model.move_cables(edit self, ports: [Text], keeps_name: Bool) {
  marked = copy @marked_ports
  if not keeps_name { @marked_ports.clear() }
  for cable, port in ports {
    if marked.has(@counts[cable].port) { @marked_ports.add(port) }
    @counts[cable].port = port
  }
}

fn Model.is_current(self, today: Int) -> Bool { today <= @answered_on + fresh_days }

pub fn Model.next_step(self, cable: Size, today: Int) -> Step? {
  count = @counts[cable]
  if @is_marked(cable) or count.link is :up { return none }
  if not @is_current(today) or count.quiet.size < quiet_days { return none }
  match count.steps_taken_on {
    [] => :notice
    [noticed] if count.quiet.count(on => on > noticed) >= notice_days => :trial
    [_, tried]
      if count.shut_since is some(shut)
        and count.quiet.count(on => on > tried and on > shut) >= trial_days => :release
    else => none
  }
}

// A notice comes after the full quiet time and any mark, and is for the port's present label.
pub fn Model.may_date_notice(self, cable: Size, given_on: Int, today: Int) -> Bool {
  count = @counts[cable]
  count.unmarked_on <= given_on <= today
    and count.quiet.count(on => on <= given_on) >= quiet_days
    and not count.misleading_days.has(given_on)
}

pub fn Model.take_step(edit self, cable: Size, on: Int) {
  edit count = @counts[cable]
  count.steps_taken_on.push(on)
  if count.steps_taken_on.size == 2 { count.called_off_on = none }
}

// Each task's action and port, in alphabetical order.
pub fn Model.tasks(self, today: Int) -> List<(Text, Text)> {
  var tasks = List<(Text, Text)>()
  if not @is_current(today) { tasks.push(("check", "")) }
  for cable, count in @counts {
    if count.called_off_on is not none { tasks.push(("enable", count.port)) }
    if @action(cable, today) is some(action) { tasks.push((action, count.port)) }
  }

  tasks.sorted()
}

fn Model.action(self, cable: Size, today: Int) -> Text? {
  count = @counts[cable]
  steps = count.steps_taken_on.size
  if @next_step(cable, today) is some(step) { return "{step.name}" }
  if @is_marked(cable) {
    return if @is_current(today) { none } else { "trace" }
  }

  if steps == 3 { return none }
  if not @is_current(today) {
    return if steps > 0 { "check" } else { none }
  }

  if count.quiet.size < quiet_days { return none }
  if count.link is :up { return "inspect" }
  if steps == 2 and count.link is :down { "shut down" } else { none }
}
