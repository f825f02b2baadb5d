// Helpers that run the real main on a simulated machine. The tests are in commands/, by subject.
import server/scenarios { read_file_bytes, run_command, write_file }
import ./samples { day }

pub fn with_tool(scene: fn()) { scenarios.run(main, autostart: false, scene) }

pub fn dated(on: Int, command: Str) -> Text { "--now {day(on)} {command}" }

// Runs a command that has to succeed, and returns what it prints.
pub fn output(on: Int, command: Str) -> Text {
  ran = run_command(dated(on, command))
  expect ran.stderr == "" and ran.exit_code == 0
  ran.stdout
}

// Runs a command that has to fail and leave the ledger alone, and returns its message.
pub fn refusal(on: Int, command: Str, exit_code: u8 = 1) -> Text {
  before = read_file_bytes("quietports.ledger")
  ran = run_command(dated(on, command))
  expect ran.stdout == "" and ran.exit_code == exit_code
  expect read_file_bytes("quietports.ledger") == before
  ran.stderr.trim_prefix("quietports: ").trim_end()
}

// `unit` is "closet,switch,serial", and each port is "name,link,in".
pub fn export(on: Int, ports: [Str], unit: Str = "3W,sw1,A", booted: Int = -100) -> Text {
  var text = "time,uptime,closet,switch,serial,port,link,in,out\n"
  for row in ports {
    text += "{day(on)},{(on - booted) * 86_400},{unit},{row},0\n"
  }

  text
}

pub fn feed(on: Int, ports: [Str], unit: Str = "3W,sw1,A", booted: Int = -100) -> Text {
  write_file("export.csv", export(on, ports, unit, booted))
  output(on, "import export.csv")
}

pub fn feed_90_days(ports: [Str], unit: Str = "3W,sw1,A") {
  for on in [0, 30, 60, 90] { _ = feed(on, ports, unit) }
}

// Leaves a port in each situation on day 140.
pub fn set_up_hospital() {
  for on in [0, 30, 60, 90, 104, 105, 135, 140] {
    shut = if on > 104 { "disabled" } else { "down" }
    _ = feed(on, ["p10,down,0", "p2,down,0", "p3,up,{on}", "p4,up,9", "p5,down,0"])
    _ = feed(on, ["p1,down,0", "p2,down,0", "p3,{shut},0", "p4,{shut},0"], unit: "10E,sw2,B")
    if on == 0 {
      _ = feed(on, ["p1,down,0"], unit: "10E,sw3,C")
      _ = output(on, "mark emergency sw1 p5")
    }

    if on == 90 { _ = output(on, "notice sw2 p1 p2 p3 p4") }
    if on == 104 { _ = output(on, "trial sw2 p2 p3 p4") }
    if on == 135 { _ = output(on, "release sw2 p4") }
  }
}

// Each row is "switch,port,socket,room,department".
pub fn write_records(records: [Str]) {
  write_file("records.csv", "switch,port,socket,room,department\n{records.join("\n")}\n")
}

pub fn label(on: Int, records: [Str]) -> Text {
  write_records(records)
  output(on, "label records.csv")
}

pub fn shown_label(on: Int, port: Str) -> Text? {
  shown = output(on, "show {port}")
  "{(try shown.lines()[1].strip_prefix("Label")).trim()}"
}
