// What to do in each closet.
import csv
import unicode
import ./exports { Unit }
import ./labels { Label }
import ./ledger { Ledger, Refusal }
import ./names { key, sort_key }
import ./socket { Socket, Step }
import ./survey { Finding }
import ./switch { Switch }
import ./wording

// In the order that they're listed in.
pub table Action | text: Str   | is_proposal: Bool | step: Step? {
  enable         | "enable"    | false             | none
  trace          | "trace"     | false             | none
  check          | "check"     | false             | none
  inspect        | "inspect"   | false             | none
  notice         | "notice"    | true              | :notice
  trial          | "trial"     | true              | :trial
  shut_down      | "shut down" | true              | none
  release        | "release"   | true              | :release
}

// A task for a whole switch has no port, and no label.
data Task { action: Action, unit: Unit, port_name: Text, reason: Text, label: Label = Label {} }

fn tasks(ledger: Ledger, now: Moment) -> List<Task> {
  // A marked port is never proposed.
  claim every task in result {
    if task.action.is_proposal { ledger.mark_of(task.unit.name, task.port_name) is none }
  }

  // That goes for every name of its switch.
  claim every task in result {
    if task.action.is_proposal { not ledger.is_marked_by_any_name(task.unit, task.port_name) }
  }

  // Nor is one that may have a marked port's cable.
  claim every task in result {
    if task.action.is_proposal { not ledger.may_hide_marked_cable(task.unit, now) }
  }

  // A step is listed exactly when it may be taken, and no port that has to be enabled is left out.
  claim every finding in survey.findings(ledger, now) {
    lists_work_on(result, ledger, finding, now)
  }

  claim every switch in ledger.outgoing { lists_enabling(result, switch) }
  claim every task in result {
    if step_of(task.action) is some(step) {
      any finding in survey.findings(ledger, now) {
        task.is_about(finding) and is_due(ledger, finding, step, now)
      }
    }
  }

  var list = missing_equipment(ledger, now) + enabling_on(ledger.outgoing)
  found = survey.findings(ledger, now)
  for position, finding in found {
    invariant every done in found[..position] { lists_work_on(list, ledger, done, now) }

    if task_for(finding) is some(task) { list.push(task) }
    if finding.socket.needs_enabling { list.push(enabling(finding.unit, finding.socket)) }
  }

  list
}

fn enabling(unit: Unit, socket: Socket) -> Task {
  reason = "its release was called off: make sure that it's enabled and patched"
  Task { action: :enable, unit, port_name: socket.name, reason, label: socket.label }
}

fn enabling_on(switches: [Switch]) -> List<Task> {
  claim every task in result { task.action is :enable }
  claim every switch in switches { lists_enabling(result, switch) }

  switches.flat_map(switch => switch.sockets.filter_map((_, socket) => {
    if socket.needs_enabling { enabling(switch.unit, socket) } else { none }
  }))
}

spec fn step_of(action: Action) -> Step? {
  match action {
    :notice => Step.notice
    :trial => Step.trial
    :release => Step.release
    :enable | :trace | :check | :inspect | :shut_down => none
  }
}

spec fn Task.is_about(self, finding: Finding) -> Bool {
  @unit == finding.unit and @port_name == finding.socket.name
}

spec fn is_due(ledger: Ledger, finding: Finding, step: Step, now: Moment) -> Bool {
  finding.socket.may_take(
    step,
    ledger.true_circumstances(finding.unit, finding.unit.name, finding.socket.name, now),
  )
}

spec fn lists_work_on(list: [Task], ledger: Ledger, finding: Finding, now: Moment) -> Bool {
  (if finding.socket.needs_enabling {
    any task in list { task.is_about(finding) and task.action is :enable }
  })
    and every step: Step {
      if is_due(ledger, finding, step, now) {
        any task in list { task.is_about(finding) and step_of(task.action) == step }
      }
    }
}

spec fn lists_enabling(list: [Task], switch: Switch) -> Bool {
  every _, socket in switch.sockets {
    if socket.needs_enabling {
      any task in list {
        task.action is :enable and task.unit == switch.unit and task.port_name == socket.name
      }
    }
  }
}

fn task_for(finding: Finding) -> Task? {
  claim if result is some(task) {
    task.is_about(finding)
      and task.action.is_proposal == (finding.status is :ready(_) | :not_shut_down)
  }

  claim every step: Step {
    (finding.status == :ready(step)) == (result is some(task) and step_of(task.action) == step)
  }

  socket = finding.socket
  quiet = "quiet for {wording.whole_days(socket.history.quiet())}"
  stage = wording.stage(socket.stage)
  (action, reason) = match finding.status {
    :ready(:notice) => (Action.notice, quiet)
    :ready(:trial) => (Action.trial, "{quiet}, {stage}")
    :ready(:release) => (Action.release, "{quiet}, {stage}")
    :not_shut_down => (Action.shut_down, "{stage}, but enabled in the latest export")
    :link_up => (Action.inspect, "{quiet}, but its link is up: see what's plugged in")
    :unobserved if socket.stage is not :watching =>
      (Action.check, "{stage}, but in no current export")
    :marked_elsewhere | :used_elsewhere if socket.stage is not :watching =>
      (Action.check, "{stage}, but {wording.status(finding.status)}")
    :unobserved | :marked_elsewhere | :used_elsewhere => return none
    :marked(_) | :released | :waiting(_, _) | :held => return none
  }

  Task { action, unit: finding.unit, port_name: socket.name, reason, label: socket.label }
}

fn missing_equipment(ledger: Ledger, now: Moment) -> List<Task> {
  claim every task in result { not task.action.is_proposal }
  claim every lost in ledger.holds(now).missing {
    any task in result {
      task.action is :trace and task.unit == lost.unit and task.port_name == lost.name
    }
  }

  claim every switch in ledger.outgoing {
    any task in result { task.action is :check and task.unit == switch.unit }
  }

  var list = List<Task>()
  for lost in ledger.holds(now).missing {
    reason = "{lost.mark.name} port in no current export: this holds the closet's proposals"
    list.push(Task {
      action: :trace,
      unit: lost.unit,
      port_name: lost.name,
      reason,
      label: lost.label,
    })
  }

  for switch in ledger.outgoing {
    reason = "was serial {switch.unit.serial} in this closet: replace or retire it"
    list.push(Task { action: :check, unit: switch.unit, port_name: "", reason })
  }

  for _, switch in ledger.switches {
    if switch.sockets.any((_, socket) => socket.is_observed(ledger.policy, now)) { continue }
    reason = "last seen {wording.moment(switch.answered_at())}: export, replace or retire it"
    list.push(Task { action: :check, unit: switch.unit, port_name: "", reason })
  }

  list
}

pub fn report(
  ledger: Ledger,
  now: Moment,
  closet: Text?,
  as_csv: Bool,
  department: Text? = none,
) -> Text {
  var list = tasks(ledger, now)
  if closet is some(name) {
    list.retain(task => key(task.unit.closet) == key(name))
    if list.is_empty()
        and not ledger.switches.any((_, switch) => key(switch.unit.closet) == key(name)) {
      fail Refusal { message: "there's no closet named {name}" }
    }
  }

  if department is some(name) {
    wanted = key(name)
    if not ledger.has_department(wanted) {
      fail Refusal { message: "there's no department named {name}" }
    }

    list.retain(task => task.label.belongs_to(wanted))
  }

  list.sort_by(
    task => (
      sort_key(task.unit.closet),
      key(task.unit.closet),
      Int(task.action),
      sort_key(task.unit.name),
      sort_key(task.port_name),
    )
  )
  if as_csv { spreadsheet(list) } else { by_closet(list) }
}

fn Task.first_cells(self) -> List<Text> { [@action.text, @unit.name, @port_name] }

fn by_closet(sorted: [Task]) -> Text {
  if sorted.is_empty() { return "There's nothing to do.\n" }
  var sections = List<Text>()
  for group in sorted.chunks_by(task => key(task.unit.closet)) {
    rows = group.map(task => [""] + task.first_cells() + [task.reason + wording.label(task.label)])
    sections.push("Closet {group[0].unit.closet}\n{unicode.format_table(rows, [])}")
  }

  sections.join("\n")
}

fn spreadsheet(list: [Task]) -> Text {
  var sheet = csv.Writer.for_people(',')
  sheet.write_row(["closet", "action", "switch", "port", "reason", "socket", "room", "department"])
  for task in list {
    sheet.write_row([task.unit.closet] + task.first_cells() + [task.reason] + task.label.parts())
  }

  sheet.take_text()
}
