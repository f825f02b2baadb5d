// Generated hospitals, whose work lists and summaries follow from what each port has been through.
import ./checklist
import ./exports { Snapshot, Unit }
import ./harness { ListedTask, listed_tasks, read_tasks, snapshot_of }
import ./ledger { Ledger, Refusal }
import ./reading { Link, Reading }
import ./rows { BadLine }
import ./samples { day, seen }
import ./socket { Step }
import ./survey
import ./worklist

// In the order that they're listed in. One closet is spelled in two ways.
table Place | closet: Str {
  sw2       | "3W"
  sw10      | "3w"
  sw3       | "10E"
  sw4       | "Lab"
}

// Where a port stands on day 146. A `lost` one was left out of the last export, on day 140.
table Story   | steps_on: [Int] | column: Str  | action: Str | can_be_held: Bool {
  busy        | []              | "counting"   | ""          | false
  quiet       | []              | "candidate"  | "notice"    | true
  plugged_in  | []              | "blocked"    | "inspect"   | false
  marked      | []              | "marked"     | ""          | false
  lost        | []              | "unobserved" | ""          | false
  lost_marked | []              | "marked"     | "trace"     | false
  lost_notice | [90]            | "unobserved" | "check"     | false
  new_notice  | [135]           | "notice"     | ""          | true
  old_notice  | [90]            | "notice"     | "trial"     | true
  left_on     | [90, 104]       | "trial"      | "shut down" | true
  new_trial   | [90, 135]       | "trial"      | ""          | true
  old_trial   | [90, 104]       | "trial"      | "release"   | true
  called_off  | [90, 104]       | "counting"   | "enable"    | false
  released    | [90, 104, 135]  | "released"   | ""          | false
}

fn Story.is_lost(self) -> Bool { self is :lost | :lost_marked | :lost_notice }

fn Story.reading(self, on: Int) -> Reading? {
  if on == 140 and @is_lost() { return none }
  is_shut = self is not :left_on and @steps_on.get(1) is some(tried) and on > tried
  link: Link = if is_shut { :disabled } else if self is :plugged_in { :up } else { :down }
  has_traffic = self is :busy or (self is :called_off and on == 140)
  seen(on, if has_traffic { u64(on) } else { 0 }, link: link)
}

// A port is named by its position in the list.
data Port { place: Place, story: Story }

fn ledger_of(ports: [Port]) -> Ledger {
  var ledger = Ledger()
  for on in [0, 30, 60, 90, 104, 105, 135, 140] {
    var snapshots = List<Snapshot>()
    for number, Port { place, story } in ports {
      reading = story.reading(on) else continue
      unit = Unit { closet: place.closet, name: place.name, serial: place.name }
      snapshots.push(snapshot_of(unit, ["p{number}"], reading))
    }

    _ = ledger.add_snapshots(snapshots, day(on))
    for number, Port { place, story } in ports {
      if on == 0 and story is :marked | :lost_marked {
        _ = ledger.mark(place.name, "p{number}", :emergency, day(on))
      }

      if story.steps_on.find(on) is some(step) {
        ledger.advance(place.name, "p{number}", Step.all[step], day(on))
      }
    }
  }

  ledger
}

fn Port.is_in(self, closet: Str) -> Bool { @place.closet.lower_ascii() == closet }

fn Port.is_held(self, ports: [Port]) -> Bool {
  closet = @place.closet.lower_ascii()
  @story.can_be_held and ports.any(other => other.story is :lost_marked and other.is_in(closet))
}

const closets: [Str] = ["3w", "10e", "lab"]

// Each task's action, switch and port.
fn expected_tasks(ports: [Port], closet: Str) -> List<Text> {
  var tasks = List<Text>()
  for action in ["enable", "trace", "check", "inspect", "notice", "trial", "shut down", "release"] {
    for place in Place.all {
      here = ports.filter(port => port.place == place and port.is_in(closet))
      if action == "check" and not here.is_empty() and here.all(port => port.story.is_lost()) {
        tasks.push("check,{place.name},")
      }

      for number, port in ports {
        if here.has(port) and port.story.action == action and not port.is_held(ports) {
          tasks.push("{action},{place.name},p{number}")
        }
      }
    }
  }

  tasks
}

fn expected_row(label: Str, counted: [Port], ports: [Port]) -> Text {
  columns = counted.map(port => if port.is_held(ports) { "blocked" } else { "{port.story.column}" })
  var row = "{label} {counted.size}"
  for heading in "marked counting unobserved blocked candidate notice trial released".words() {
    row += " {columns.count(column => column == heading)}"
  }

  "{row} {columns.count(column => column == "candidate" or column == "notice" or column == "trial")}"
}

fn squeezed(line: Str) -> Text { line.words().list().join(" ").lower_ascii() }

fn printed_line(task: ListedTask) -> Text {
  squeezed(([task.action, task.switch, task.port, task.reason] + task.label).join(" "))
}

fn check_hospital(ports: [Port]) {
  ledger = ledger_of(ports)
  var rows = List<Text>(), sheet = List<ListedTask>(), page = List<Text>()
  for closet in closets {
    inside = ports.filter(port => port.is_in(closet))
    if inside.is_empty() { continue }
    rows.push(expected_row(closet, inside, ports))

    listed = listed_tasks(ledger, day(146), "{closet}")
    expect listed.map(task => "{task.action},{task.switch},{task.port}")
      == expected_tasks(ports, closet)
    sheet += listed
    if not listed.is_empty() { page.push("closet {closet}") }
    page += listed.map(printed_line)
  }

  rows.push(expected_row("total", ports, ports))
  expect survey.summary(ledger, day(146)).lines()[1..].map(squeezed) == rows

  // The whole list is its closets' lists, in either form.
  expect listed_tasks(ledger, day(146)) == sheet
  printed = worklist.report(ledger, day(146), none, as_csv: false)
  if page.is_empty() { page.push("there's nothing to do.") }
  expect printed.lines().filter(line => not line.is_blank()).map(squeezed) == page
}

test "the work list and the summary have every port where its story puts it" (ports: List<Port>) {
  check_hospital(ports)
}

test "a lost marked port holds each proposal in its closet, and none elsewhere" {
  every_story = Place.all.flat_map(
    place => Story.all
      .filter(story => story is not :lost_marked)
      .map(story => Port { place, story })
  )
  check_hospital(every_story + [Port { place: each(Place.all), story: :lost_marked }])
}

// Each stray row is a step for some port, put somewhere among the work list's own.
type Strays = List<(Step, u8, u8)> where it.size <= 2

// No port has had its quiet time before day 90.
type GivenOn = Int where 85 <= it <= 146

test "apply does what the single commands would, up to the first that's refused" (
  ports: List<Port>,
  strays: Strays,
  given_on: GivenOn?,
) {
  noticed_at = given_on.map(on => day(on))
  var singly = ledger_of(ports), applied = copy singly
  var lines = worklist.report(singly, day(146), none, as_csv: true).lines().map(line => "{line}")
  for (step, pick, position) in strays {
    number = Int(pick) % (ports.size + 1)
    name = ports.get(number)?.place.name else "unknown"
    lines.insert(1 + Int(position) % lines.size, ",{step.name},{name},p{number},,,,")
  }

  sheet = lines.join("\n")
  list = checklist.parse(sheet)
  for index, task in read_tasks(sheet) {
    step = Step.from_name(task.action) else continue
    singly.advance(task.switch, task.port, step, day(146), noticed_at) catch Refusal(refusal) {
      expect not strays.is_empty() or (given_on is some(on) and on < 90)
      expect applied.apply(list, day(146), noticed_at) fails BadLine {
        line: index + 2,  // The header is line 1.
        problem: refusal.message,
      }

      return
    }
  }

  applied.apply(list, day(146), noticed_at)
  expect applied == singly and list.steps.size + list.skipped == lines.size - 1
}
