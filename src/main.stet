// The command line of quietports.
import cli
import io
import system
import ./cabling { Cabling }
import ./checklist
import ./exports
import ./labels
import ./ledger { Ledger, Refusal }
import ./policy { Days, Policy }
import ./reports
import ./rows { BadLine }
import ./socket { Mark, Step }
import ./storage { Unreadable }
import ./survey
import ./wording
import ./worklist

// Finds switch ports that are really unused, from months of exported counters.
data Options {
  ledger: cli.File?,  // where the evidence is kept (default: quietports.ledger)
  now: Moment?,       // act as if this were the time, to replay old exports
  command: Command,
}

type Command =
  | add(files: Files)  // add the readings in CSV exports
  | label(file: cli.File)  // give ports the socket, room and department in CSV cabling records
  | worklist(WorklistOptions)  // print what to do in each closet
  | summary  // count the recoverable ports in each closet
  | show(switch: Text, port: Text)  // print the evidence about a port
  | mark(kind: Mark, switch: Text, ports: Ports)  // protect emergency or uplink ports
  | unmark(switch: Text, ports: Ports)  // take marks away
  | notice(switch: Text, ports: Ports, NoticeOptions)  // record that notice is being given
  | trial(switch: Text, ports: Ports)  // record that a trial shutdown is beginning
  | release(switch: Text, ports: Ports)  // record that ports are being freed
  // record every step on a work list that was saved with --csv
  | apply(file: cli.File, NoticeOptions)
  | cancel(switch: Text, ports: Ports)  // call off a release, and restart the count
  | replace(old_switch: Text, new_switch: Text?, ReplaceOptions)  // follow cables to a new switch
  | retire(switch: Text)  // forget a switch that's gone
  | policy(PolicyOptions)  // print or change the waiting times

data PolicyOptions {
  quiet_days: Days?,    // quiet time before a notice
  notice_days: Days?,   // quiet time between a notice and a trial
  trial_days: Days?,    // quiet time while shut down, before a release
  max_gap_days: Days?,  // the longest time between two readings that can count
  fresh_days: Days?,    // how long a reading can be acted on
}

fn PolicyOptions.applied_to(self, current: Policy) -> Policy {
  Policy {
    quiet_days: @quiet_days else current.quiet_days,
    notice_days: @notice_days else current.notice_days,
    trial_days: @trial_days else current.trial_days,
    max_gap_days: @max_gap_days else current.max_gap_days,
    fresh_days: @fresh_days else current.fresh_days,
  }
}

data NoticeOptions {
  given: Moment?,  // when notice was given, if that was before now
}

NoticeOptions is cli.Cli { given as "--given TIME" }

data ReplaceOptions {
  map: cli.File?,   // CSV with the columns old and new, for ports whose names differ
  drop_rest: Bool,  // forget unmarked ports that have no place on the new switch
}

data WorklistOptions {
  closet: Text?,      // only this closet
  department: Text?,  // only this department's ports
  csv: Bool,          // write CSV, for a spreadsheet
}

type Files = List<cli.File> where it.size > 0
type Ports = List<Text> where it.size > 0

Options is cli.Cli {
  ledger as "--ledger FILE", now as "--now TIME", command as "COMMAND"
}

Command is cli.Cli { add as "import" }

// Returns what to print.
fn run(options: Options) -> Text {
  path: Path = if options.ledger is some(file) { file.path() } else { "quietports.ledger" }
  now = options.now else Clock.now()
  match options.command {
    :add(files) => {
      snapshots = files.flat_map(file => read_csv(file, text => exports.parse(text, now)))
      storage.change(
        path,
        may_create: true,
        (edit ledger) => reports.receipt(ledger.add_snapshots(snapshots, now)),
      )
    }
    :label(file) => {
      ports = read_csv(file, labels.parse)
      storage.change(path, may_create: false, (edit ledger) => {
        reports.labeling(ledger.label_ports(ports, now))
      })
    }
    :worklist(wanted) =>
      worklist.report(storage.load(path), now, wanted.closet, wanted.csv, wanted.department)
    :summary => survey.summary(storage.load(path), now)
    :show(switch, port) => reports.evidence(storage.load(path), switch, port, now)
    :mark(kind, switch, ports) => change_each(path, ports, (edit ledger, port) => {
      was = ledger.mark(switch, port, kind, now)
      "{switch} {port} is marked {kind.name}.{wording.undoing(was)}"
    })
    :unmark(switch, ports) => change_each(path, ports, (edit ledger, port) => {
      ledger.unmark(switch, port, now)
      "{switch} {port} is no longer marked."
    })
    :notice(switch, ports, notice) => advance(path, switch, ports, :notice, now, notice.given)
    :trial(switch, ports) => advance(path, switch, ports, :trial, now)
    :release(switch, ports) => advance(path, switch, ports, :release, now)
    :apply(file, notices) => {
      list = checklist.parse(io.read_text(file.path()))
      storage.change(path, may_create: false, (edit ledger) => {
        ledger.apply(list, now, notices.given)
        reports.applied(ledger, list, notices.given)
      }) catch BadLine(bad) {
        fail refuse_file(file, bad)
      }
    }
    :cancel(switch, ports) => change_each(path, ports, (edit ledger, port) => {
      was = ledger.cancel(switch, port, now)
      "{switch} {port} starts its count again.{wording.undoing(was)}"
    })
    :replace(old_name, new_name, how) => {
      cables = if how.map is some(file) { read_csv(file, cabling.parse) } else { Cabling {} }
      storage.change(path, may_create: false, (edit ledger) => {
        reports.handover(
          ledger.replace_switch(old_name, new_name else old_name, cables, how.drop_rest, now)
        )
      })
    }
    :retire(switch) => storage.change(path, may_create: false, (edit ledger) => {
      "{wording.unit(ledger.retire(switch, now))} is retired.\n"
    })
    :policy(changes) => storage.change(path, may_create: true, (edit ledger) => {
      ledger.policy = changes.applied_to(ledger.policy)
      reports.waiting_times(ledger.policy)
    })
  }
}

fn advance(
  path: Path,
  switch: Str,
  ports: [Text],
  step: Step,
  now: Moment,
  noticed_at: Moment? = none,
) -> Text {
  change_each(path, ports, (edit ledger, port) => {
    ledger.advance(switch, port, step, now, noticed_at)
    wording.step_taken(switch, port, step, ledger.socket_named(switch, port).label, noticed_at)
  })
}

// Changes all of the ports or none of them, and returns a line about each.
fn change_each(
  path: Path,
  ports: [Text],
  change: pure fn(edit Ledger, Str) -> Text fails Refusal,
) -> Text {
  storage.change(path, may_create: false, (edit ledger) => {
    var lines = ""
    for port in ports { lines += "{change(edit ledger, port)}\n" }
    lines
  })
}

fn read_csv<T: Owned>(file: cli.File, parse: fn(Str) -> T fails BadLine) -> T {
  parse(io.read_text(file.path())) catch BadLine(bad) { fail refuse_file(file, bad) }
}

fn refuse_file(file: cli.File, bad: BadLine) -> Refusal {
  Refusal { message: "{file.text()}: line {bad.line}: {bad.problem}" }
}

fn main() -> u8 {
  options = cli.read<Options>("quietports") catch e { return cli.report(e) }
  output = run(options) catch e {
    return match e {
      Refusal(refusal) => report(1, refusal.message)
      Unreadable(problem) => report(2, problem.message)
      io.Error(cause) => report(2, "{cause}")
    }
  }

  io.with_stdout(add => add(output)) catch e { return report(2, "the output was lost: {e}") }
  0
}

fn report(exit_code: u8, message: Str) -> u8 {
  io.report(exit_code, "quietports: {system.unquoted_line(message)}")
}
