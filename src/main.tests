// These tests run the real main on a simulated machine.
import csv
import server/scenarios {
  check_all_or_nothing, check_concurrent, read_file_bytes, run_command, write_file,
}
import ./samples { day }

fn with_tool(scene: fn()) { scenarios.run(main, autostart: false, scene) }

fn dated(on: Int, command: Str) -> Text { "--now {day(on)} {command}" }

// Runs a command that has to succeed, and returns what it prints.
fn output(on: Int, command: Str) -> Text {
  ran = run_command(dated(on, command))
  expect ran.stderr == "" and ran.exit_code == 0
  ran.stdout
}

// Runs a command that has to fail and leave the ledger alone, and returns its message.
fn refusal(on: Int, command: Str, exit_code: u8 = 1) -> Text {
  before = read_file_bytes("quietports.ledger")
  ran = run_command(dated(on, command))
  expect ran.stdout == "" and ran.exit_code == exit_code
  expect read_file_bytes("quietports.ledger") == before
  ran.stderr.trim_prefix("quietports: ").trim_end()
}

// `unit` is "closet,switch,serial", and each port is "name,link,in".
fn export(on: Int, ports: [Str], unit: Str = "3W,sw1,A", booted: Int = -100) -> Text {
  var text = "time,uptime,closet,switch,serial,port,link,in,out\n"
  for row in ports {
    text += "{day(on)},{(on - booted) * 86_400},{unit},{row},0\n"
  }

  text
}

fn feed(on: Int, ports: [Str], unit: Str = "3W,sw1,A", booted: Int = -100) -> Text {
  write_file("export.csv", export(on, ports, unit, booted))
  output(on, "import export.csv")
}

fn feed_90_days(ports: [Str], unit: Str = "3W,sw1,A") {
  for on in [0, 30, 60, 90] { _ = feed(on, ports, unit) }
}

test "evidence builds up from run to run" with scenarios {
  with_tool(() => {
    feed_90_days(["p1,down,5", "p2,down,5"])
    expect feed(100, ["p1,down,0", "p2,down,5", "p3,up,1"], booted: 97) == """
      Imported 3 readings.
        1  first seen
        1  quiet since a restart or clearing
        1  traffic

      """
    expect output(100, "show sw1 p1") == """
      Port             p1 of sw1 (serial A, closet 3W)
      Mark             none
      Stage            watching
      Status           ready for notice
      Latest reading   2026-04-11 00:00 UTC: link down, in 0, out 0
      Count began      2026-01-01 00:00 UTC: first seen
      Not vouched for  7 days
      Proven quiet     93 days
                       2026-01-01 00:00 UTC to 2026-04-01 00:00 UTC
                       2026-04-08 00:00 UTC to 2026-04-11 00:00 UTC

      """
    expect refusal(100, "show sw2 p1") == "there's no switch named sw2"
    expect refusal(100, "show sw1 p9") == "sw1 has no port named p9"
  })
}

test "marks are set and removed, for all the ports named or for none" with scenarios {
  with_tool(() => {
    _ = feed(0, ["p1,down,5", "p2,down,5"])
    expect refusal(0, "mark emergency sw1 p1 p9") == "sw1 has no port named p9"
    expect output(0, "mark uplink SW1 P1 p2")
      == "SW1 P1 is marked uplink.\nSW1 p2 is marked uplink.\n"
    _ = feed(1, ["p1,down,0"], unit: "3W,sw1,B")
    expect output(1, "show sw1 p1").contains("Mark             uplink")
    expect output(1, "unmark sw1 p1") == "sw1 p1 is no longer marked.\n"
    expect refusal(1, "unmark sw1 p1") == "sw1 p1 isn't marked"
  })
}

test "an objection restarts the count" with scenarios {
  with_tool(() => {
    feed_90_days(["p1,down,5"])
    expect output(90, "cancel sw1 p1") == "sw1 p1 starts its count again.\n"
    expect output(90, "show sw1 p1").contains("Proven quiet     0 days")
  })
}

test "time before an objection never counts, though its readings come afterward" with scenarios {
  with_tool(() => {
    _ = feed(0, ["p1,down,5"])
    _ = output(110, "cancel sw1 p1")
    for on in [30, 60, 90, 110] { write_file("{on}.csv", export(on, ["p1,down,5"])) }
    expect output(110, "import 30.csv 60.csv 90.csv 110.csv")
      == "Imported 4 readings.\n  4  quiet\n"
    expect output(110, "worklist") == "There's nothing to do.\n"
    expect refusal(110, "notice sw1 p1 --given {day(91)}")
      .ends_with("needs 90 more quiet days before notice")
    for on in [140, 170, 199] { _ = feed(on, ["p1,down,5"]) }
    expect output(199, "worklist") == "There's nothing to do.\n"
    _ = feed(200, ["p1,down,5"])
    expect output(200, "worklist") == "Closet 3W\n  notice  sw1  p1  quiet for 90 days\n"
    expect refusal(200, "notice sw1 p1 --given {day(199)}").ends_with("needed 1 more quiet day")
    expect output(200, "show sw1 p1").ends_with("  2026-04-21 00:00 UTC to 2026-07-20 00:00 UTC\n")
  })
}

test "an objection under a switch's old name restarts the count under its new one" with scenarios {
  with_tool(() => {
    feed_90_days(["p1,down,5"])
    for on in [97, 127, 157, 187] { _ = feed(on, ["p1,down,5"], "3W,sw2,A") }
    _ = output(187, "cancel sw1 p1")
    expect refusal(187, "notice sw2 p1").contains("used under its switch's other name")
    _ = output(187, each("replace sw1 sw2", "retire sw1"))
    expect refusal(187, "notice sw2 p1").ends_with("needs 90 more quiet days before notice")
  })
}

test "a port is released only after each wait" with scenarios {
  with_tool(() => {
    for on in [1, 30, 60, 90] { _ = feed(on, ["p1,down,5"]) }
    expect refusal(91, "notice sw1 p1")
      == "no notice for sw1 p1: needs 1 more quiet day before notice"
    _ = feed(91, ["p1,down,5"])
    expect refusal(91, "release sw1 p1") == "no release for sw1 p1: ready for notice"
    expect refusal(102, "notice sw1 p1") == "no notice for sw1 p1: no current export"
    expect output(92, "notice sw1 p1").starts_with("sw1 p1 is on notice.")
    _ = feed(105, ["p1,down,5"])
    expect refusal(106, "trial sw1 p1")
      == "no trial for sw1 p1: needs 1 more quiet day before trial"
    _ = feed(106, ["p1,down,5"])
    expect output(106, "trial sw1 p1").starts_with("sw1 p1 is on trial.")
    _ = feed(140, ["p1,down,5"])
    expect refusal(140, "release sw1 p1").ends_with("doesn't show it shut down")
    for on in [141, 170] { _ = feed(on, ["p1,disabled,5"]) }
    expect refusal(171, "release sw1 p1").ends_with("needs 1 more quiet day before release")
    _ = feed(171, ["p1,disabled,5"])
    expect output(171, "release sw1 p1") == "sw1 p1 is released. Its cable can be removed.\n"
  })
}

test "traffic or a mark calls off a release, and says what to undo" with scenarios {
  with_tool(() => {
    feed_90_days(["p1,down,5", "p2,down,5"])
    _ = output(90, "notice sw1 p1 p2")
    undo = "It was on notice since 2026-04-01: withdraw the notice.\n"
    expect feed(91, ["p1,down,6"]).ends_with("CANCELED: sw1 p1 in 3W had traffic. {undo}")
    expect refusal(91, "trial sw1 p1").ends_with("needs 90 more quiet days before notice")
    expect output(91, "mark emergency sw1 p2") == "sw1 p2 is marked emergency. {undo}"
    expect refusal(91, "notice sw1 p2") == "no notice for sw1 p2: marked emergency"
  })
}

// Leaves a port in each situation on day 140.
fn set_up_hospital() {
  for on in [0, 30, 60, 90, 104, 105, 135, 140] {
    shut = if on > 104 { "disabled" } else { "down" }
    _ = feed(on, ["p10,down,0", "p2,down,0", "p3,up,{on}", "p4,up,9", "p5,down,0"])
    _ = feed(on, ["p1,down,0", "p2,down,0", "p3,{shut},0", "p4,{shut},0"], unit: "10E,sw2,B")
    if on == 0 {
      _ = feed(on, ["p1,down,0"], unit: "10E,sw3,C")
      _ = output(on, "mark emergency sw1 p5")
    }

    if on == 90 { _ = output(on, "notice sw2 p1 p2 p3 p4") }
    if on == 104 { _ = output(on, "trial sw2 p2 p3 p4") }
    if on == 135 { _ = output(on, "release sw2 p4") }
  }
}

test "the summary counts each port once" with scenarios {
  with_tool(() => {
    set_up_hospital()
    expect output(140, "summary") == """
      closet  ports  marked  counting  unobserved  blocked  candidate  notice  trial  released  recoverable
      3W          5       1         1           0        1          2       0      0         0            2
      10E         5       0         0           1        0          0       1      2         1            3
      total      10       1         1           1        1          2       1      2         1            5

      """
  })
}

test "the work list has each closet's tasks, in order" with scenarios {
  with_tool(() => {
    set_up_hospital()
    expect output(140, "worklist") == """
      Closet 3W
        inspect  sw1  p4   quiet for 140 days, but its link is up: see what's plugged in
        notice   sw1  p2   quiet for 140 days
        notice   sw1  p10  quiet for 140 days

      Closet 10E
        check      sw3      last seen 2026-01-01 00:00 UTC: export, replace or retire it
        trial      sw2  p1  quiet for 140 days, on notice since 2026-04-01
        shut down  sw2  p2  on trial shutdown since 2026-04-15, but enabled in the latest export
        release    sw2  p3  quiet for 140 days, on trial shutdown since 2026-04-15

      """
    expect output(151, "worklist --closet 3w --csv").lines() == [
      "closet,action,switch,port,reason,socket,room,department",
      "3W,trace,sw1,p5,emergency port in no current export: this holds the closet's proposals,,,",
      `3W,check,sw1,,"last seen 2026-05-21 00:00 UTC: export, replace or retire it",,,`,
    ]
    expect refusal(140, "worklist --closet 9Z") == "there's no closet named 9Z"
  })
}

test "a port whose trial is called off stays on the work list until it's enabled" with scenarios {
  with_tool(() => {
    set_up_hospital()
    _ = output(140, "mark emergency sw2 p3")

    // p2 was used just before it was shut down.
    for on in [141, 142] {
      _ = feed(on, ["p2,disabled,64", "p3,disabled,0"], unit: "10E,sw2,B")
    }

    list = output(142, "worklist --csv")
    expect list.contains("10E,enable,sw2,p2,") and list.contains("10E,enable,sw2,p3,")
    _ = feed(143, ["p2,down,64", "p3,up,64"], unit: "10E,sw2,B")
    expect not output(143, "worklist").contains("enable")
  })
}

test "a port on trial that's marked around a renaming is listed to be enabled" with scenarios {
  with_tool(() => {
    set_up_hospital()
    (closet, name) = each(("10-East", "sw2"), ("10E", "sw9"))
    is_marked_first = each(true, false)
    undo = "make sure that it's enabled"
    if is_marked_first { expect output(140, "mark emergency sw2 p3").contains(undo) }
    _ = feed(141, ["p3,disabled,0"], unit: "{closet},{name},B")
    if not is_marked_first {
      expect output(141, "mark emergency {name} p3").contains(undo)
    }

    expect output(141, "worklist --csv").contains("10E,enable,sw2,p3,")
  })
}

// sw1 p1 goes on trial on day 104, and is shut down. On day 120 the switch is exported as sw2.
fn rename_during_trial() {
  ports = ["p1,down,5", "p2,down,5"]
  feed_90_days(ports)
  _ = output(90, "notice sw1 p1")
  _ = feed(104, ports)
  _ = output(104, "trial sw1 p1")
  _ = feed(120, ["p1,disabled,5", "p2,down,5"], "3W,sw2,A")
}

test "a port on trial is listed to be enabled when its switch's old name is retired"
    with scenarios {
  with_tool(() => {
    rename_during_trial()
    if each(true, false) { _ = output(120, "mark emergency sw2 p1") }
    expect output(120, "retire sw1") == "sw1 (serial A, closet 3W) is retired.\n"
    _ = feed(127, ["p1,disabled,5", "p2,down,5"], "3W,sw2,A")
    expect output(127, "worklist") == """
      Closet 3W
        enable  sw2  p1  its release was called off: make sure that it's enabled and patched

      """
    _ = feed(134, ["p1,down,5", "p2,down,5"], "3W,sw2,A")
    expect output(134, "worklist") == "There's nothing to do.\n"
  })
}

test "a port is listed to be enabled when its trial follows the cable to another" with scenarios {
  with_tool(() => {
    rename_during_trial()
    _ = output(120, "mark emergency sw1 p2")
    write_file("map.csv", "old,new\np1,p2\np2,p1\n")
    expect output(120, "replace sw1 sw2 --map map.csv")
      .ends_with("Ports dropped: 0.\nsw2 p1 is marked emergency.\n")
    expect output(120, "worklist --csv").contains("3W,enable,sw2,p1,")
  })
}

test "an export from before a port's shutdown doesn't end its task to be enabled" with scenarios {
  with_tool(() => {
    feed_90_days(["p1,down,5"])
    _ = output(90, "notice sw1 p1")
    _ = feed(104, ["p1,down,5"])
    _ = output(each(104, 107), "trial sw1 p1")

    // The port came into use, and was shut down on day 107, before the week's exports were
    // imported.
    write_file("105.csv", export(105, ["p1,up,64"]))
    write_file("106.csv", export(106, ["p1,up,128"]))
    write_file("108.csv", export(108, ["p1,disabled,192"]))
    _ = output(108, "import 105.csv 106.csv 108.csv")
    expect output(108, "worklist --csv").contains("3W,enable,sw1,p1,")
  })
}

test "evidence follows new hardware under the same name, once it's confirmed" with scenarios {
  with_tool(() => {
    feed_90_days(["p1,down,5", "p2,down,5", "p3,down,5"])
    _ = output(90, "mark emergency sw1 p1")
    expect refusal(90, "replace sw1") == "no export has shown a new switch named sw1"
    expect feed(95, ["p1,down,0", "p2,down,0", "p3,down,7"], "3W,sw1,B", booted: 93)
      .contains("CHANGED")
    expect not output(95, "worklist").contains("notice")
    expect output(95, "replace sw1") == """
      sw1 (serial A, closet 3W) is replaced by sw1 (serial B, closet 3W).
      Ports followed: 3. Ports dropped: 0.
      sw1 p1 is marked emergency.

      """
    expect output(95, "worklist") == "Closet 3W\n  notice  sw1  p2  quiet for 90 days\n"
  })
}

test "a mark follows its cable to a renumbered port, and can't be dropped" with scenarios {
  with_tool(() => {
    feed_90_days(["p1,down,5", "p2,down,5", "p3,down,5"])
    _ = output(90, "mark emergency sw1 p1")
    _ = feed(95, ["p2,down,0", "p3,down,0"], "3W,sw2,B", booted: 93)
    expect refusal(95, "replace sw1 sw2 --drop-rest")
      == "sw1 p1 is marked emergency: give its new port with --map"
    write_file("map.csv", "old,new\np1,p9\n")
    expect refusal(95, "replace sw1 sw2 --map map.csv") == "the new switch has no port named p9"
    write_file("map.csv", "old,new\np1,p2\n")
    expect refusal(95, "replace sw1 sw2 --map map.csv").starts_with("sw1 p2 has no place")
    expect output(95, "replace sw1 sw2 --map map.csv --drop-rest")
      .ends_with("Ports dropped: 1.\nsw2 p2 is marked emergency.\n")

    // The old exports don't bring the old switch back.
    feed_90_days(["p1,down,5", "p2,down,5", "p3,down,5"])
    expect output(95, "worklist") == "Closet 3W\n  notice  sw2  p3  quiet for 90 days\n"
  })
}

// sw1 p1 is on notice, and has had traffic on sw2. Returns what `replace` prints.
fn replace_with_busy_switch() -> Text {
  feed_90_days(["p1,down,5"])
  _ = feed(97, ["p1,down,7"], "3W,sw2,B", booted: 95)
  _ = output(97, "notice sw1 p1")
  output(98, "replace sw1 sw2")
}

test "replace says what to undo for a release that it calls off" with scenarios {
  with_tool(() => {
    expect replace_with_busy_switch() == """
      sw1 (serial A, closet 3W) is replaced by sw2 (serial B, closet 3W).
      Ports followed: 1. Ports dropped: 0.
      CANCELED: sw2 p1 in 3W. It was on notice since 2026-04-08: withdraw the notice.

      """
  })
}

test "a repeat doesn't bring a replaced switch back, though a true answer does" with scenarios {
  with_tool(() => {
    _ = replace_with_busy_switch()
    write_file("old.csv", export(104, ["p1,down,5"], booted: -86))
    write_file("new.csv", export(104, ["p1,down,7"], "3W,sw2,B", booted: 95))
    expect output(104, "import old.csv new.csv")
      == "Imported 2 readings.\n  1  quiet\n  1  skipped: from a switch that's gone\n"
    expect refusal(104, "show sw1 p1") == "there's no switch named sw1"
    expect feed(105, ["p1,down,5"]) == "Imported 1 reading.\n  1  first seen\n"
  })
}

test "a replacement that doesn't fit the exports is refused" with scenarios {
  with_tool(() => {
    _ = feed(0, ["p1,down,0"], "3W,sw2,B")
    _ = feed(1, ["p1,down,5"])
    expect refusal(1, "replace sw9 sw2") == "there's no switch named sw9"
    expect refusal(1, "replace sw1 sw9") == "there's no switch named sw9"
    expect refusal(1, "replace sw1 sw2") == "import a newer reading of sw2 p1 first"
    write_file("map.csv", "old,new\np9,p1\n")
    expect refusal(1, "replace sw1 sw2 --map map.csv") == "the old switch has no port named p9"
  })
}

test "a late export's traffic cancels a release, whatever the order of the files" with scenarios {
  with_tool(() => {
    feed_90_days(["p1,down,5", "p2,down,5"])
    _ = output(90, "notice sw1 p1 p2")
    _ = feed(100, ["p1,down,0", "p2,down,0"], booted: 97)
    write_file("late.csv", export(95, ["p1,down,6", "p2,down,5"]))
    write_file("next.csv", export(101, ["p1,down,0", "p2,down,0"], booted: 97))
    write_file("unknown.csv", export(96, ["p1,down,0"], "3W,sw1,Z"))
    files = each("late.csv next.csv unknown.csv", "unknown.csv next.csv late.csv")
    expect output(101, "import {files}") == """
      Imported 5 readings.
        2  quiet
        1  late, and showing traffic: count restarted
        1  skipped: from a switch that's gone
        1  skipped: no newer than the port's latest
      CANCELED: sw1 p1 in 3W had traffic. It was on notice since 2026-04-01: withdraw the notice.

      """
    expect output(101, "show sw1 p1").contains("2026-04-11 00:00 UTC: a late export showed traffic")
    expect output(101, "show sw1 p2").contains("on notice since 2026-04-01")
  })
}

// sw1 p1 is on notice, and sw2 is exported beside it for a week before it replaces it. Every export
// is left in a file.
fn replace_after_overlap() {
  for on in [0, 30, 60, 83, 90] { write_file("old{on}.csv", export(on, ["p1,down,5"])) }
  for on in [83, 90, 100] {
    write_file("new{on}.csv", export(on, ["p1,down,0"], "3W,sw2,B", booted: 80))
  }

  _ = output(90, "import {overlap_files}")
  _ = output(90, "notice sw1 p1")
  _ = output(100, "import new100.csv")
  _ = output(100, "replace sw1 sw2")
}

const overlap_files = "old0.csv old30.csv old60.csv old83.csv old90.csv new83.csv new90.csv"

test "importing the same files again after replace changes nothing" with scenarios {
  with_tool(() => {
    replace_after_overlap()
    shown = output(100, "show sw2 p1")
    expect shown.contains("on notice") and shown.contains("Proven quiet     90 days")
    expect output(100, "import {overlap_files} new100.csv")
      == "Imported 8 readings.\n  8  skipped: no newer than the port's latest\n"
    expect output(100, "show sw2 p1") == shown
  })
}

test "a replaced switch's late export is skipped if its counters stood still" with scenarios {
  with_tool(() => {
    replace_after_overlap()
    _ = feed(107, ["p1,down,0"], "3W,sw2,B", booted: 80)
    expect feed(100, ["p1,down,5"]).ends_with("1  skipped: no newer than the port's latest\n")
  })
}

test "after replace, traffic in either switch's late export restarts the count" with scenarios {
  with_tool(() => {
    replace_after_overlap()
    (on, port, unit, booted) = each(
      (85, "p1,down,6", "3W,sw1,A", -100),
      (85, "p1,down,0", "3W,sw1,A", -100),
      (85, "p1,down,5", "3W,sw1,A", 84),
      (95, "p1,down,6", "3W,sw1,A", -100),
      (95, "p1,down,5", "3W,sw1,A", 94),
      (85, "p1,down,6", "3W,sw2,B", 80),
    )
    expect feed(on, [port], unit, booted).contains("CANCELED: sw2 p1 in 3W had traffic")
  })
}

test "importing a file again changes nothing if the switch's clock is slow" with scenarios {
  with_tool(() => {
    var text = "time,closet,switch,serial,port,link,uptime,in,out\n"
    for on in 0..=360 by 30 {
      text += "{day(on)},3W,sw1,A,p1,down,{300 + on * 86_396},5,5\n"
    }

    write_file("year.csv", text)
    _ = output(360, "import year.csv")
    _ = output(360, "notice sw1 p1")
    expect output(360, "import year.csv")
      == "Imported 13 readings.\n  13  skipped: no newer than the port's latest\n"
    expect output(360, "show sw1 p1")
      .ends_with("360 days\n                 2026-01-01 00:00 UTC to 2026-12-27 00:00 UTC\n")
  })
}

test "an emergency port isn't proposed after its switch and closet are renamed" with scenarios {
  with_tool(() => {
    ports = ["p1,down,5", "p2,down,5"]
    expect feed(0, ports) == "Imported 2 readings.\n  2  first seen\n"
    expect output(0, "mark emergency sw1 p1") == "sw1 p1 is marked emergency.\n"
    for on in [10, 40, 70, 100] {
      write_file("{on}.csv", export(on, ports, "3-West,sw-3west,A"))
    }

    expect output(100, "import 10.csv 40.csv 70.csv 100.csv")
      == "Imported 8 readings.\n  6  quiet\n  2  first seen\n"
    expect output(100, "worklist") == """
      Closet 3W
        trace  sw1  p1  emergency port in no current export: this holds the closet's proposals
        check  sw1      last seen 2026-01-01 00:00 UTC: export, replace or retire it

      """
    expect refusal(100, "notice sw-3west p1")
      == "no notice for sw-3west p1: held until the closet's marked ports are accounted for"
    expect output(100, "summary") == """
      closet  ports  marked  counting  unobserved  blocked  candidate  notice  trial  released  recoverable
      3-West      2       0         0           0        2          0       0      0         0            0
      3W          2       1         0           1        0          0       0      0         0            0
      total       4       1         0           1        2          0       0      0         0            0

      """
    expect output(100, "replace sw1 sw-3west") == """
      sw1 (serial A, closet 3W) is replaced by sw-3west (serial A, closet 3-West).
      Ports followed: 2. Ports dropped: 0.
      sw-3west p1 is marked emergency.

      """
    expect output(100, "worklist") == "Closet 3-West\n  notice  sw-3west  p2  quiet for 90 days\n"
  })
}

test "a pending release is listed to be checked if its port is used under a new name"
    with scenarios {
  with_tool(() => {
    feed_90_days(["p1,down,5", "p2,down,5"])
    _ = output(90, "notice sw1 p1")
    _ = feed(91, ["p1,down,6", "p2,down,6"], "3W,sw2,A")
    expect output(91, "worklist") == """
      Closet 3W
        check  sw1  p1  on notice since 2026-04-01, but used under its switch's other name: run `replace`

      """
    expect output(91, "summary").words().list().join(" ").ends_with("total 4 0 2 0 2 0 0 0 0 0")
  })
}

test "an emergency socket isn't proposed under a name that's exported beside its own"
    with scenarios {
  with_tool(() => {
    for unit in ["3W,sw1,A", "3-West,sw-3west,A"] { feed_90_days(["p1,down,5", "p2,down,5"], unit) }
    _ = output(90, "mark emergency sw1 p1")
    expect output(90, "worklist") == """
      Closet 3-West
        notice  sw-3west  p2  quiet for 90 days

      Closet 3W
        notice  sw1  p2  quiet for 90 days

      """
    expect output(90, "summary").words().list().join(" ").ends_with("total 4 1 0 0 1 2 0 0 0 2")

    // The mark is the reason even if it's used too, but a hold comes first.
    _ = feed(91, ["p1,down,6", "p2,down,5"])
    expect refusal(91, "notice sw-3west p1")
      == "no notice for sw-3west p1: marked under its switch's other name"
    _ = feed(102, ["p1,down,5"], "3-West,sw-3west,A")
    expect refusal(102, "notice sw-3west p1").contains(": held until")
  })
}

test "an emergency socket isn't proposed on the hardware that replaces its switch's old name"
    with scenarios {
  with_tool(() => {
    ports = ["p1,down,5", "p2,down,5"]
    feed_90_days(ports)
    _ = feed(97, ports, "3W,sw2,A")
    _ = output(97, "mark emergency sw2 p1")
    _ = feed(104, ["p1,down,0", "p2,down,0"], "4E,sw3,B")
    _ = output(104, "replace sw1 sw3")
    expect output(104, "worklist") == "Closet 4E\n  notice  sw3  p2  quiet for 90 days\n"
    expect refusal(104, "notice sw3 p1").ends_with("marked under its switch's other name")
  })
}

test "an emergency socket isn't proposed under a new name once the old one is replaced"
    with scenarios {
  with_tool(() => {
    ports = ["p1,down,5", "p2,down,5"]
    _ = feed(0, ports)
    _ = output(0, "mark emergency sw1 p1")
    for on in [7, 37, 67, 97] { _ = feed(on, ports, "3W,sw2,A") }
    _ = feed(104, ["p1,down,0", "p2,down,0"], "3W,sw3,B")
    _ = output(104, "replace sw1 sw3")
    expect output(104, "worklist") == "Closet 3W\n  notice  sw2  p2  quiet for 90 days\n"
  })
}

test "a marked port that misses an export holds the idle switch beside it" with scenarios {
  with_tool(() => {
    for unit in ["3W,sw1,A", "3-West,sw-3west,A"] { feed_90_days(["p1,down,5", "p2,down,5"], unit) }
    for on in [0, 30, 60, 90, 97] { _ = feed(on, ["p1,down,0"], "3W,sw2,B", booted: -50) }
    expect output(97, "mark emergency sw1 p1") == "sw1 p1 is marked emergency.\n"
    expect output(97, "worklist") == """
      Closet 3-West
        notice  sw-3west  p2  quiet for 90 days

      Closet 3W
        trace  sw1  p1  emergency port in no current export: this holds the closet's proposals

      """

    // Like any missing switch, it holds a name that its serial goes on under.
    _ = feed(97, ["p1,down,5", "p2,down,5"], "3-West,sw-3west,A")
    expect not output(97, "worklist").contains("notice")
    _ = feed(97, ["p1,down,5", "p2,down,5"])
    expect output(97, "worklist").count("notice") == 3
  })
}

test "renaming a closet doesn't end its hold" with scenarios {
  with_tool(() => {
    for on in [0, 30, 60] { _ = feed(on, ["p1,down,5"]) }
    _ = output(60, "mark emergency sw1 p1")
    feed_90_days(["p1,down,5"], "3W,sw2,B")
    _ = feed(97, ["p1,down,5"], "3-West,sw2,B")
    _ = output(97, "replace sw2")
    expect output(97, "worklist") == """
      Closet 3W
        trace  sw1  p1  emergency port in no current export: this holds the closet's proposals
        check  sw1      last seen 2026-03-02 00:00 UTC: export, replace or retire it

      """
    expect refusal(97, "notice sw2 p1").contains(": held until")
    _ = if each(true, false) { feed(97, ["p1,down,5"]) } else { output(97, "unmark sw1 p1") }
    _ = output(97, "notice sw2 p1")
  })
}

test "renaming a closet doesn't end the hold for a port that has only missed an export"
    with scenarios {
  with_tool(() => {
    for unit in ["3W,sw1,A", "3W,sw2,B"] { feed_90_days(["p1,down,5"], unit) }
    _ = output(90, "mark emergency sw1 p1")
    _ = feed(91, ["p1,down,5"], "3W,sw2,B")
    _ = feed(92, ["p1,down,5"], "3-West,sw2,B")
    _ = output(92, "replace sw2")
    expect refusal(92, "notice sw2 p1").contains(": held until")
  })
}

test "a switch whose poller repeats an old answer is listed to be checked" with scenarios {
  with_tool(() => {
    var command = "import"
    for on in 0..=270 by 30 {
      write_file("{on}.csv", export(on, ["p1,down,5"], booted: max(on - 190, -100)))
      command += " {on}.csv"
    }

    expect output(270, command) == """
      Imported 10 readings.
        6  not counted: uptime doesn't fit the clock
        3  quiet
        1  first seen

      """
    expect output(270, "worklist")
      == "Closet 3W\n  check  sw1    last seen 2026-04-01 00:00 UTC: export, replace or retire it\n"
    expect refusal(270, "notice sw1 p1") == "no notice for sw1 p1: no current export"
    _ = feed(271, ["p1,down,5"])
    expect output(271, "worklist") == "Closet 3W\n  notice  sw1  p1  quiet for 90 days\n"
  })
}

test "a repeat doesn't hide a restart after which the counters climbed back" with scenarios {
  with_tool(() => {
    var command = "import"
    for (on, booted) in [(0, -100), (30, -100), (60, -100), (90, -100), (97, -93), (104, 94)] {
      write_file("{on}.csv", export(on, ["p1,down,5"], booted: booted))
      command += " {on}.csv"
    }

    expect output(104, command) == """
      Imported 6 readings.
        3  quiet
        1  first seen
        1  not counted: uptime doesn't fit the clock
        1  traffic

      """
  })
}

test "a switch can't be retired while it has a marked port" with scenarios {
  with_tool(() => {
    feed_90_days(["p1,down,5"])
    _ = output(90, "mark uplink sw1 p1")
    expect refusal(120, "retire sw1").starts_with("sw1 p1 is marked uplink")
    _ = output(120, "unmark sw1 p1")
    expect output(120, "retire sw1") == "sw1 (serial A, closet 3W) is retired.\n"
    expect output(120, "worklist") == "There's nothing to do.\n"
  })
}

test "the policy is remembered, and a stricter one applies to pending releases" with scenarios {
  with_tool(() => {
    _ = output(0, "policy --quiet-days 50 --notice-days 2 --trial-days 3 --max-gap-days 60")
    expect output(0, "policy --fresh-days 5").words().list().join(" ")
      == "quiet-days 50 notice-days 2 trial-days 3 max-gap-days 60 fresh-days 5"
    for on in [0, 50] { _ = feed(on, ["p1,down,5"]) }
    _ = output(50, "notice sw1 p1")
    _ = feed(52, ["p1,down,5"])
    _ = output(52, "policy --quiet-days 400")
    expect refusal(52, "trial sw1 p1").ends_with("needs 348 more quiet days before trial")
    expect refusal(52, "policy --trial-days 0", 2).contains("--trial-days")
  })
}

// Each row is "switch,port,socket,room,department".
fn write_records(records: [Str]) {
  write_file("records.csv", "switch,port,socket,room,department\n{records.join("\n")}\n")
}

fn label(on: Int, records: [Str]) -> Text {
  write_records(records)
  output(on, "label records.csv")
}

fn shown_label(on: Int, port: Str) -> Text? {
  shown = output(on, "show {port}")
  "{(try shown.lines()[1].strip_prefix("Label")).trim()}"
}

test "each row replaces or clears its port's whole label, and no other" with scenarios {
  with_tool(() => {
    _ = feed(0, ["p1,down,5", "p2,down,5", "p3,down,5"])
    expect label(0, [
      "sw1,p1,W11,301,Lab", "sw1,P9,,,", "SW1,P2, W12 ,,lab", "sw9,p1,W9,,", "sw1,p3,W13,,",
    ]) == "Labels set: 3. Labels cleared: 0.\nUNKNOWN: sw1 P9\nUNKNOWN: sw9 p1\n"
    expect shown_label(0, "sw1 p1") == "W11, 301, Lab"
    expect label(0, ["sw1,p1,,302,", "sw1,p3,, ,"]) == "Labels set: 1. Labels cleared: 1.\n"
    expect shown_label(0, "sw1 p1") == "302"
    expect shown_label(0, "sw1 p2") == "W12, lab"
    expect shown_label(0, "sw1 p3") is none
  })
}

test "one bad row refuses all of the cabling records" with scenarios {
  with_tool(() => {
    _ = feed(0, ["p1,down,5", "p2,down,5"])
    write_records(["sw1,p1,W11,,", "SW1,P1,W11,,"])
    expect refusal(0, "label records.csv") == `records.csv: line 3: "port" is listed twice`
    write_records(["sw1,p1,W11,,", "sw9,p2,,3\u{1b}01,"])
    expect refusal(0, "label records.csv") == `records.csv: line 3: "room" has a control character`
    write_file("records.csv", "switch,port,socket,room\n")
    expect refusal(0, "label records.csv") == `records.csv: line 1: there's no column "department"`
  })
}

test "a port's label ends each step's line, and the one that cancels its release" with scenarios {
  with_tool(() => {
    feed_90_days(["p1,down,5"])
    _ = label(90, ["sw1,p1,W11,,Lab"])
    expect output(90, "worklist") == "Closet 3W\n  notice  sw1  p1  quiet for 90 days [W11, Lab]\n"
    expect output(90, "notice sw1 p1").ends_with("tell the department. [W11, Lab]\n")
    _ = feed(104, ["p1,down,5"])
    expect output(104, "trial sw1 p1").ends_with("that shows that. [W11, Lab]\n")
    for on in [105, 135] { _ = feed(on, ["p1,disabled,5"]) }
    expect output(135, "release sw1 p1").ends_with("can be removed. [W11, Lab]\n")
    expect feed(each(120, 136), ["p1,up,6"]).ends_with("enabled and patched. [W11, Lab]\n")
  })
}

test "a former switch's tasks keep their labels, and its successor has none" with scenarios {
  with_tool(() => {
    set_up_hospital()
    _ = label(140, ["sw2,p3,W23,,ICU"])
    expect output(140, "mark emergency sw2 p3").ends_with("enabled and patched.\n")
    (closet, name, serial) = each(("10-East", "sw2", "B"), ("10E", "sw9", "B"), ("10E", "sw2", "Z"))
    _ = feed(141, ["p3,disabled,0"], unit: "{closet},{name},{serial}")
    expect shown_label(141, "{name} p3") is none
    _ = label(141, ["{name},p3,W99,,Lab"])
    expect output(141, "worklist --csv").lines().filter(line => line.contains(",p3,")) == [
      "10E,enable,sw2,p3,its release was called off: make sure that it's enabled and patched,W23,,ICU",
      "10E,trace,sw2,p3,emergency port in no current export: this holds the closet's proposals,W23,,ICU",
    ]
    expect output(141, "worklist --department icu").count("[W23, ICU]") == 2
  })
}

test "a port that gets a cable has that cable's label or none, and the rest keep their own"
    with scenarios {
  with_tool(() => {
    _ = feed(0, ["p1,down,5", "p2,down,5", "p3,down,5"])
    _ = label(0, ["sw1,p1,W11,301,Lab", "sw1,p3,dropped,,"])
    name = each("sw1", "sw2")
    _ = feed(1, ["p1,down,0", "p2,down,{each(0, 7)}", "p4,down,0"], "3W,{name},B")
    _ = label(1, ["{name},p1,own,,", "{name},p2,own,,", "{name},p4,own,,"])
    write_file("map.csv", "old,new\np1,p2\np2,p1\n")
    _ = output(1, "replace sw1 {name} --map map.csv --drop-rest")
    expect shown_label(1, "{name} p1") is none
    expect shown_label(1, "{name} p2") == "W11, 301, Lab"
    expect shown_label(1, "{name} p4") == "own"
  })
}

test "a new label calls off a notice or a trial, and keeps the quiet time" with scenarios {
  with_tool(() => {
    set_up_hospital()
    expect label(140, [
      "sw2,p1,W21,,ICU", "sw2,p2,W22,,Röntgen", "sw2,p3,W23,,ICU", "sw2,p4,W24,,ICU",
    ]) == "Labels set: 4. Labels cleared: 0.\n"
    expect label(140, [
      "SW2,P3,,,", "sw9,p1,,,", "sw2,p1,W21,,Lab", "sw2,p2,w22,7,RÖNTGEN", "sw2,p4,W9,,",
    ]) == """
      Labels set: 3. Labels cleared: 1.
      CANCELED: sw2 p3 in 10E was relabeled. It was on trial shutdown since 2026-04-15: make sure that it's enabled and patched. [W23, ICU]
      UNKNOWN: sw9 p1
      CANCELED: sw2 p1 in 10E was relabeled. It was on notice since 2026-04-01: withdraw the notice. [W21, ICU]

      """
    expect output(140, "worklist --closet 10E") == """
      Closet 10E
        enable     sw2  p3  its release was called off: make sure that it's enabled and patched
        check      sw3      last seen 2026-01-01 00:00 UTC: export, replace or retire it
        notice     sw2  p1  quiet for 140 days [W21, Lab]
        notice     sw2  p3  quiet for 140 days
        shut down  sw2  p2  on trial shutdown since 2026-04-15, but enabled in the latest export [w22, 7, RÖNTGEN]

      """
    expect output(140, "show sw2 p4").contains("released on")
  })
}

test "a new label calls off a notice under the switch's other name, unless it was for that label"
    with scenarios {
  with_tool(() => {
    ports = ["p1,down,5", "p2,down,5", "p3,down,5"]
    feed_90_days(ports)
    _ = label(90, ["sw1,p1,,,Lab", "sw1,p2,,,ICU", "sw1,p3,,,Lab"])
    _ = output(90, "notice sw1 p1 p2 p3")
    (name, serial) = (each("sw1", "sw2"), each("A", "B"))
    _ = feed(91, ports, "3-West,{name},{serial}")
    _ = label(91, ["{name},p1,,,Lab", "{name},p2,,,Lab"])

    // Under the new name, p3's row only fills in a blank. Other hardware has other sockets.
    undo = "It was on notice since 2026-04-01: withdraw the notice."
    canceled = if serial == "A" {
      "CANCELED: sw1 p1 in 3W was relabeled. {undo} [Lab]\n"
    } else {
      ""
    }

    expect label(91, ["{name},p1,,,ICU", "{name},p2,,,ICU", "{name},p3,,,ICU", "sw9,p1,,,"])
      == "Labels set: 3. Labels cleared: 0.\n{canceled}UNKNOWN: sw9 p1\n"
    _ = output(91, "replace sw1 {name}")
    expect output(91, "show {name} p1").contains("on notice") == (serial == "B")
  })
}

test "a department gets only the tasks for its own ports" with scenarios {
  with_tool(() => {
    set_up_hospital()
    _ = label(140, [
      "sw1,p2,,,ICU", "sw1,p3,,,Lab", "sw1,p4,ICU,ICU,", "sw2,p1,W21,,icu", "sw3,p1,,,ICU",
    ])
    expect output(140, "worklist --department Icu") == """
      Closet 3W
        notice  sw1  p2  quiet for 140 days [ICU]

      Closet 10E
        trial  sw2  p1  quiet for 140 days, on notice since 2026-04-01 [W21, icu]

      """
    expect output(140, "worklist --department ICU --closet 3W --csv").lines()[1..]
      == ["3W,notice,sw1,p2,quiet for 140 days,,,ICU"]
    expect output(140, "worklist --department Lab --closet 10E") == "There's nothing to do.\n"
    expect refusal(140, "worklist --department W21") == "there's no department named W21"
    expect refusal(140, "worklist --department=") == "there's no department named"
  })
}

test "a saved work list is recorded as the single commands would record it" with scenarios {
  with_tool(() => {
    set_up_hospital()
    _ = label(140, ["sw1,p2,W12,,ICU", "sw2,p3,,301,"])
    write_file("list.csv", output(140, "worklist --csv"))
    write_file("copy", read_file_bytes("quietports.ledger") else panic("the imports saved it"))
    commands = ["notice sw1 p2 p10", "trial sw2 p1", "release sw2 p3"]
    lines = commands.map(command => output(140, "--ledger copy {command}")).join("")
    expect output(140, "apply list.csv") == "{lines}Steps recorded: 4. Rows skipped: 3.\n"
    expect read_file_bytes("quietports.ledger") == read_file_bytes("copy")
  })
}

fn refusal_of_list(text: Str) -> Text {
  write_file("list.csv", text)
  refusal(90, "apply list.csv").trim_prefix("list.csv: ")
}

test "a list is refused at its first bad line, whatever is wrong further on" with scenarios {
  with_tool(() => {
    feed_90_days(["p1,down,5", "p2,down,5"])
    _ = label(90, ["sw1,p2,W12,301,Lab"])
    faults: List<(Text, Text)> = [
      ("unplug,sw1,p2,301", `"action" is unknown: unplug`),
      (",sw1,p2,301", `"action" is blank`),
      ("notice,sw1,,", `"port" is blank`),
      (`notice,sw"1,p2,301`, "{csv.ErrorKind.bare_quote.message()}"),
      ("notice,sw9,p2,301", "there's no switch named sw9"),
      ("trial,sw1,p2,301", "no trial for sw1 p2: ready for notice"),
      ("notice,sw1,P1,", "no notice for sw1 P1: needs 14 more quiet days before trial"),
      ("notice,sw1,p2,", "the label differs: sw1 p2 now has [W12, 301, Lab]"),
      ("trial,sw1,p1,301", "the label differs: sw1 p1 now has none"),
    ]
    for (first, reason) in faults {
      for (second, _) in faults {
        expect refusal_of_list("action,switch,port,room\nnotice,sw1,p1,\n{first}\n{second}\n")
          == "line 3: {reason}"
      }
    }

    expect refusal_of_list("switch,port\n") == `line 1: there's no column "action"`
  })
}

test "each label column that a list has must match, in any case, but only for a step"
    with scenarios {
  with_tool(() => {
    feed_90_days(["p1,down,5"])
    _ = label(90, ["sw1,p1,W11,3a,Lab"])
    (column, part) = each(("socket", "w11"), ("room", "3A"), ("department", "LAB"))
    header = "action,switch,port,{column}\ninspect,sw1,p1,other\n"
    expect refusal_of_list("{header}notice,sw1,p1,{each("", "other")}")
      .starts_with("line 3: the label")
    write_file("list.csv", "{header}Notice,SW1,p1,{part}")
    expect output(90, "apply list.csv") == """
      SW1 p1 is on notice. Tag its socket and tell the department. [W11, 3a, Lab]
      Steps recorded: 1. Rows skipped: 1.

      """
  })
}

test "departments are told of their own sockets, through a relabeling and a replacement"
    with scenarios {
  with_tool(() => {
    var text =
      export(91, ["p1,down,7", "p2,down,0", "p3,down,0", "p4,up,0"], "3W,sw2,B", booted: 91)
    for on in [0, 30, 60, 90] {
      more = export(on, ["p1,down,0", "p2,down,0", "p3,down,0", "p4,up,0"], booted: -1)
      text += more.trim_prefix(export(on, []))
    }

    write_file("e.csv", text)
    expect output(91, "import e.csv") == "Imported 20 readings.\n  12  quiet\n   8  first seen\n"
    expect label(91, [
      "sw1,p1,W11,301,Radiology", "SW1,P2,W12,,radiology", "sw1,p3,,,", "sw1,p4,W14,303,Pharmacy",
      "sw9,p1,W90,900,Pharmacy", "sw2,p3,W33,310,Pharmacy",
    ]) == "Labels set: 4. Labels cleared: 1.\nUNKNOWN: sw9 p1\n"
    header = "closet,action,switch,port,reason,socket,room,department\r\n"
    notices = "3W,notice,sw1,p1,quiet for 90 days,W11,301,Radiology\r\n"
      + "3W,notice,sw1,p2,quiet for 90 days,W12,,radiology\r\n"
    expect output(91, "worklist --department RADIOLOGY --csv") == header + notices
    write_file("stale.csv", header + notices.replace("radiology", "Pharmacy"))
    expect refusal(91, "apply stale.csv").starts_with("stale.csv: line 3: ")
    inspect = `3W,inspect,sw1,p4,"quiet for 90 days, but its link is up: see what's plugged in"`
    write_file("list.csv", "{header}{inspect},W14,303,Pharmacy\n{notices}")
    expect output(91, "apply list.csv") == """
      sw1 p1 is on notice. Tag its socket and tell the department. [W11, 301, Radiology]
      sw1 p2 is on notice. Tag its socket and tell the department. [W12, radiology]
      Steps recorded: 2. Rows skipped: 1.

      """
    expect label(91, ["sw1,p1,W11,301,Cardiology", "sw1,p2,W12,302,Radiology"]) == """
      Labels set: 2. Labels cleared: 0.
      CANCELED: sw1 p1 in 3W was relabeled. It was on notice since 2026-04-02: withdraw the notice. [W11, 301, Radiology]

      """
    write_file("map.csv", "old,new\np1,p2\np2,p1\n")
    expect output(91, "replace sw1 sw2 --map map.csv") == """
      sw1 (serial A, closet 3W) is replaced by sw2 (serial B, closet 3W).
      Ports followed: 4. Ports dropped: 0.
      CANCELED: sw2 p1 in 3W. It was on notice since 2026-04-02: withdraw the notice. [W12, 302, Radiology]

      """
    expect output(91, "worklist") == """
      Closet 3W
        inspect  sw2  p4  quiet for 90 days, but its link is up: see what's plugged in [W14, 303, Pharmacy]
        notice   sw2  p2  quiet for 90 days [W11, 301, Cardiology]
        notice   sw2  p3  quiet for 90 days

      """
  })
}

test "a notice dates from when it was given, to the second" with scenarios {
  with_tool(() => {
    for on in [0, 30, 60, 90, 111] { _ = feed(on, ["p1,down,0", "p2,down,0"]) }
    _ = label(111, ["sw1,p2,W12,,Lab"])
    expect output(111, "notice sw1 p1 --given 2026-04-07T17:00:00-07:00")
      == "sw1 p1 is on notice since 2026-04-08.\n"
    expect output(111, "notice sw1 p2 --given 2026-04-08T00:00:01Z")
      == "sw1 p2 is on notice since 2026-04-08. [W12, Lab]\n"
    expect output(111, "worklist")
      == "Closet 3W\n  trial  sw1  p1  quiet for 111 days, on notice since 2026-04-08\n"
    expect refusal(111, "trial sw1 p2").ends_with("needs 1 more quiet day before trial")
    expect feed(112, ["p1,down,1"]).ends_with("on notice since 2026-04-08: withdraw the notice.\n")
  })
}

test "a notice dates from when it was given, even if the exporter's clock is ahead" with scenarios {
  with_tool(() => {
    for on in [0, 30, 60, 91] { _ = feed(on, ["p1,down,0"]) }
    now = day(91) - 1m
    expect run_command("notice sw1 p1 --now {now} --given {now}").exit_code == 0
    expect output(91, "show sw1 p1").contains("on notice since 2026-04-01")
  })
}

test "--given is only for a notice that's due now, and isn't in the future" with scenarios {
  with_tool(() => {
    feed_90_days(["p1,down,0", "p2,up,0"])
    expect refusal(90, "notice sw1 p1 --given {day(90) + 1s}").ends_with("in the future")
    expect refusal(91, "notice sw1 p1 p2 --given {day(90)}")
      == "no notice for sw1 p2: quiet, but its link is up"
    expect refusal(101, "notice sw1 p1 --given {day(90)}").ends_with("no current export")
    for command in [
      "trial sw1 p1 --given {day(90)}",
      "release sw1 p1 --given {day(90)}",
      "notice sw1 p1 --given 2026-04-01",
    ] {
      expect refusal(90, command, 2).contains("--given")
    }
  })
}

test "a notice can't date from before the port had its full quiet time" with scenarios {
  with_tool(() => {
    for on in [0, 10] { _ = feed(on, ["p1,down,{on}"]) }
    for on in [40, 70, 100, 130] { _ = feed(on, ["p1,down,0"], booted: 15) }
    expect refusal(130, "notice sw1 p1 --given {day(9)}")
      == "no notice for sw1 p1: its count began at 2026-01-11 00:00 UTC, after the notice was given"
    expect refusal(130, "notice sw1 p1 --given {day(105) - 1s}")
      == "no notice for sw1 p1: at 2026-04-15 23:59 UTC it still needed 1 more quiet day"
    _ = output(130, "notice sw1 p1 --given {day(105)}")
  })
}

test "a notice can't date from before its label changed, under any name of its switch"
    with scenarios {
  with_tool(() => {
    for unit in ["3W,sw1,A", "3W,sw2,A"] { feed_90_days(["p1,down,0", "p2,down,0"], unit) }
    _ = label(90, ["sw1,p1,,,Lab", "sw1,p2,,,Lab", "sw2,p1,,,Lab", "sw2,p2,,,Lab"])
    name = each("sw1", "sw2")
    _ = label(95, ["{name},p1,,,{each("", "ICU")}", "{name},p2,W12,,LAB"])
    expect refusal(99, "notice sw1 p1 --given {day(95) - 1s}")
      == "no notice for sw1 p1: its label changed at 2026-04-06 00:00 UTC, after the notice was given"
    _ = output(99, "notice sw1 p1 --given {day(95)}")
    _ = output(99, "notice sw1 p2 --given {day(90)}")
  })
}

test "a label change limits notices on its own cable after replace, and on no other"
    with scenarios {
  with_tool(() => {
    feed_90_days(["p1,down,0", "p2,down,0"])
    _ = label(90, ["sw1,p1,W11,,Lab", "sw1,p2,W12,,Lab"])
    _ = label(95, ["sw1,p1,W11,,ICU"])
    _ = feed(97, ["p1,down,0", "p2,down,0"], "3W,sw2,{each("A", "B")}")
    write_file("map.csv", "old,new\np1,p2\np2,p1\n")
    _ = output(98, "replace sw1 sw2 --map map.csv")
    expect refusal(99, "notice sw2 p2 --given {day(94)}").contains("label changed at 2026-04-06")
    _ = output(99, "notice sw2 p2 --given {day(95)}")
    _ = output(99, "notice sw2 p1 --given {day(94)}")
  })
}

test "a notice can't date from when a new port had a label that replace took away" with scenarios {
  with_tool(() => {
    feed_90_days(["p1,down,0", "p2,down,0"])
    _ = feed(95, ["p1,down,0", "p2,down,0"], "3W,sw2,B")
    _ = label(95, ["sw1,p1,W11,,Lab", "sw1,p2,W12,,Lab", "sw2,p1,W21,,Lab", "sw2,p2,,,Lab"])
    _ = output(98, "replace sw1 sw2")
    expect refusal(99, "notice sw2 p1 --given {day(95)}").contains("label changed at 2026-04-09")
    _ = output(99, "notice sw2 p1 --given {day(each(94, 98))}")
    _ = output(99, "notice sw2 p2 --given {day(95)}")
  })
}

test "a notice can't date from when its port's names meant another socket" with scenarios {
  with_tool(() => {
    ports: List<Str> = ["p1,down,0", "p2,down,0", "p3,down,0"]
    feed_90_days(ports)
    _ = label(90, ["sw1,p1,W11,,", "sw1,p2,W12,,", "sw1,p3,W13,,"])
    _ = feed(97, ports, "3W,sw1,B")
    write_file("map.csv", "old,new\np1,p2\np2,p1\n")
    _ = output(98, "replace sw1 --map map.csv")
    expect refusal(99, "notice sw1 p1 --given {day(94)}").contains("label changed at 2026-04-09")
    _ = output(99, "notice sw1 p3 --given {day(94)}")
  })
}

test "a notice can't date from before its socket was last unmarked" with scenarios {
  with_tool(() => {
    for on in [0, 30, 60, 90, 110] { _ = feed(on, ["p1,down,5"]) }
    _ = output(95, "mark emergency sw1 p1")
    _ = output(110, "unmark sw1 p1")
    message =
      "no notice for sw1 p1: it was marked until 2026-04-21 00:00 UTC, after the notice was given"
    given_at = each(day(91), day(110) - 1s)
    expect refusal(111, "notice sw1 p1 --given {given_at}") == message
    write_file("list.csv", "action,switch,port\nnotice,sw1,p1\n")
    expect refusal(111, "apply list.csv --given {given_at}").ends_with(message)
    _ = output(111, "notice sw1 p1 --given {day(110)}")
  })
}

test "a sheet that comes back late dates its notices, and no other step" with scenarios {
  with_tool(() => {
    for on in [0, 30, 60, 90, 97, 104, 111] {
      _ = feed(on, ["p1,down,0", "p2,down,0", "p3,down,0", "p4,up,0"], booted: -1)
    }

    _ = output(111, "notice sw1 p1 --given {day(97)}")
    expect refusal(111, "notice sw1 p3 p4 --given {day(104)}").contains("link")
    expect output(111, "worklist") == """
      Closet 3W
        inspect  sw1  p4  quiet for 111 days, but its link is up: see what's plugged in
        notice   sw1  p2  quiet for 111 days
        notice   sw1  p3  quiet for 111 days
        trial    sw1  p1  quiet for 111 days, on notice since 2026-04-08

      """
    write_file("list.csv", "action,switch,port\ninspect,sw1,p4\nnotice,sw1,p2\ntrial,sw1,p1\n")
    expect output(111, "apply list.csv --given {day(97) + 1s}") == """
      sw1 p2 is on notice since 2026-04-08.
      sw1 p1 is on trial. Shut it down: the trial counts from the first export that shows that.
      Steps recorded: 2. Rows skipped: 1.

      """
    expect output(111, "show sw1 p2").lines()[2..4] == [
      "Stage            on notice since 2026-04-08",
      "Status           needs 1 more quiet day before trial",
    ]
    expect output(111, "cancel sw1 p1 p2") == """
      sw1 p1 starts its count again. It was on trial shutdown since 2026-04-22: make sure that it's enabled and patched.
      sw1 p2 starts its count again. It was on notice since 2026-04-08: withdraw the notice.

      """
  })
}

test "a list is refused if its time is in the future, or is wrong for one of its notices"
    with scenarios {
  with_tool(() => {
    feed_90_days(["p1,down,0", "p2,down,0"])
    for department in ["Lab", "ICU"] { _ = label(95, ["sw1,p2,,,{department}"]) }
    write_file("list.csv", output(99, "worklist --csv"))
    expect refusal(99, "apply list.csv --given {day(94)}")
      .starts_with("list.csv: line 3: no notice for sw1 p2: its label changed")
    write_file("empty.csv", "action,switch,port\n")
    expect refusal(99, "apply {each("list", "empty")}.csv --given {day(100)}")
      == "a notice can't date from 2026-04-11 00:00 UTC, which is in the future"
  })
}

test "a list may have a port's notice and then its trial, if the wait has been served"
    with scenarios {
  with_tool(() => {
    for on in [0, 30, 60, 90, 104] { _ = feed(on, ["p1,down,0"]) }
    write_file("list.csv", "action,switch,port\nnotice,sw1,p1\ntrial,sw1,p1\n")
    expect refusal(104, "apply list.csv --given {day(91)}")
      == "list.csv: line 3: no trial for sw1 p1: needs 1 more quiet day before trial"
    expect output(104, "apply list.csv --given {day(90)}").contains("Steps recorded: 2.")
  })
}

// Three closets' exports up to day 104, in one file. sw1 is renamed sw2, with sw3 beside it, and
// sw8's closet is renamed just after sw7 was last seen.
fn write_three_closets() {
  (one, two) = (["p1,down,5"], ["p1,down,5", "p2,down,5"])
  exports = [0, 30, 60, 90].map(on => export(on, two))
    + [export(97, two, "3W,sw2,A")]
    + [90, 104].map(on => export(on, ["p1,down,0", "p2,down,0"], "3W,sw3,B", booted: 89))
    + [0, 30, 60, 90, 104].map(on => export(on, one, "5S,sw5,E"))
    + [0, 7].flat_map(on => [export(on, one, "6N,sw7,G"), export(on, one, "6N,sw8,H")])
    + [14, 44, 74, 104].map(on => export(on, one, "6-North,sw8,H"))
  write_file(
    "all.csv",
    export(0, []) + exports.map(text => text.trim_prefix(export(0, []))).join(""),
  )
}

test "marks, holds, counts and shutdowns all outlast replace, retire and a second import"
    with scenarios {
  with_tool(() => {
    write_three_closets()
    expect output(104, "import all.csv").starts_with("Imported 27 readings.\n  17  quiet\n")
    write_file("list.csv", "action,switch,port\nnotice,sw5,p1\ntrial,sw5,p1\n")
    _ = output(104, "apply list.csv --given {day(90)}")
    for name in ["sw2", "sw7"] { _ = output(104, "mark emergency {name} p1") }
    _ = output(104, "replace sw1 sw3")
    write_file("later.csv", export(105, ["p1,disabled,5"], "5S,sw6,E"))
    expect output(105, "import all.csv later.csv")
      == "Imported 28 readings.\n  27  skipped: no newer than the port's latest\n   1  first seen\n"
    expect output(105, "retire sw5") == "sw5 (serial E, closet 5S) is retired.\n"
    expect output(105, "worklist") == """
      Closet 3W
        notice  sw3  p2  quiet for 90 days

      Closet 5S
        enable  sw6  p1  its release was called off: make sure that it's enabled and patched

      Closet 6N
        trace  sw7  p1  emergency port in no current export: this holds the closet's proposals
        check  sw7      last seen 2026-01-08 00:00 UTC: export, replace or retire it
        check  sw8      was serial H in this closet: replace or retire it

      """
  })
}

test "one bad export stops the whole import" with scenarios {
  with_tool(() => {
    _ = feed(0, ["p1,down,5"])
    write_file("good.csv", export(1, ["p1,down,5"]))
    write_file("bad.csv", export(2, ["p1,down,5", "p2,sideways,5"]))
    expect refusal(2, "import good.csv bad.csv")
      == `bad.csv: line 3: "link" must be up, down or disabled`
    expect refusal(2, "import good.csv none.csv", 2) == `"none.csv": no such file or folder`
  })
}

test "a missing or damaged ledger isn't taken for an empty one" with scenarios {
  with_tool(() => {
    expect refusal(0, "show sw1 p1", 2) == Unreadable.missing.message
    _ = feed(0, ["p1,down,5"])
    saved = read_file_bytes("quietports.ledger") else panic("the import saved it")
    for damaged in [saved.replace("3W", "3X"), []] {
      write_file("quietports.ledger", damaged)
      expect refusal(0, "import export.csv", 2) == Unreadable.damaged.message
    }
  })
}

// sw1 has p1 marked, and was renamed on day 10. sw2 has p1 on notice, and its answer of day 90 was
// repeated on day 100.
const first_layout: [u8] = embed "golden/first_layout.bin"

test "a ledger in the first layout opens with its evidence, marks and stages" with scenarios {
  with_tool(() => {
    write_file("quietports.ledger", first_layout)
    for _ in 0..2 {
      expect output(105, "worklist") == """
        Closet 3W
          trace  sw1  p1  emergency port in no current export: this holds the closet's proposals
          check  sw1      last seen 2026-01-01 00:00 UTC: export, replace or retire it

        Closet 10E
          notice  sw2  p2  quiet for 90 days

        """
      expect output(105, "show sw2 p1").contains("on notice since 2026-04-01")
      expect output(105, "show sw-3west p1").contains("Proven quiet     90 days")
      _ = output(105, "policy")  // This saves it in today's layout.
    }
  })
}

// sw1 and sw3 last answered on day 90. sw3's answer was repeated on day 97, and sw1 was replaced on
// day 98.
const without_last_readings: [u8] = embed "golden/without_last_readings.bin"

test "an older ledger knows of its ports' repeats, but not a replaced switch's" with scenarios {
  with_tool(() => {
    write_file("quietports.ledger", without_last_readings)
    expect feed(104, ["p1,down,5"], "4E,sw3,C", booted: 94).ends_with("1  traffic\n")
    expect feed(104, ["p1,down,5"], booted: -86).ends_with("1  first seen\n")
  })
}

// sw1 p1 was put on notice on day 90, and last read on day 104.
const without_labels: [u8] = embed "golden/without_labels.bin"

test "a ledger from before labels opens with none" with scenarios {
  with_tool(() => {
    write_file("quietports.ledger", without_labels)
    expect shown_label(104, "sw1 p1") is none
    expect label(104, ["sw1,p1,W11,301,Lab"]) == "Labels set: 1. Labels cleared: 0.\n"
    expect output(104, "trial sw1 p1").starts_with("sw1 p1 is on trial.")
  })
}

// sw1 p1 was quiet from day 0 to day 104, and was then labeled.
const without_label_dates: [u8] = embed "golden/without_label_dates.bin"

test "a ledger from before label changes were dated opens with none" with scenarios {
  with_tool(() => {
    write_file("quietports.ledger", without_label_dates)
    expect output(104, "notice sw1 p1 --given {day(90)}")
      == "sw1 p1 is on notice since 2026-04-01. [W11, 301, Lab]\n"
  })
}

// sw1 was renamed sw2, whose p1 is marked, and was replaced by sw3 on day 104. sw5 was last read on
// day 0. On day 100 its p1 was canceled, and its p2 unmarked.
const without_limits: [u8] = embed "golden/without_limits.bin"

test "an older ledger has no time for a cancel or an unmark, but knows what replace left"
    with scenarios {
  with_tool(() => {
    write_file("quietports.ledger", without_limits)
    expect output(104, "worklist --closet 4E")
      == "Closet 4E\n  notice  sw3  p2  quiet for 90 days\n"
    for on in [30, 60, 90, 104] { _ = feed(on, ["p1,down,5", "p2,down,5"], "5S,sw5,E") }
    _ = output(104, "notice sw5 p1 p2 --given {day(90)}")
  })
}

// sw1 p1 was put on notice on day 90. sw2 replaced it on day 95, and sw3 replaced that on day 100.
// Only the first of these ledgers has a time for each successor, and the counts that sw1 had.
const with_split_successor: [u8] = embed "golden/with_split_successor.bin"
const without_successor_times: [u8] = embed "golden/without_successor_times.bin"

test "an older ledger still takes a replaced switch's late export to its successor" with scenarios {
  with_tool(() => {
    has_counts = each(true, false)
    saved = if has_counts { with_split_successor } else { without_successor_times }
    write_file("quietports.ledger", saved)
    if each(true, false) { _ = output(100, "policy") }  // This saves it in today's layout.
    if has_counts {
      expect feed(95, ["p1,down,5"]).ends_with("1  skipped: no newer than the port's latest\n")
    }

    expect feed(92, ["p1,down,6"]).contains("CANCELED: sw3 p1 in 3W had traffic")
  })
}

test "whatever fails, an import is saved whole or not at all" with scenarios {
  with_tool(() => {
    _ = feed(0, ["p1,down,5"])
    write_file("next.csv", export(7, ["p1,down,5"]))
    check_all_or_nothing(dated(7, "import next.csv"))
  })
}

test "whatever fails, any other command's change is saved whole or not at all" with scenarios {
  with_tool(() => {
    feed_90_days(["p1,down,5", "p2,down,5"])
    _ = feed(90, ["p1,down,0", "p2,down,0"], "3W,sw2,B")
    write_records(["sw1,p1,W11,,", "sw1,p2,W12,,"])
    write_file("list.csv", "action,switch,port\nnotice,sw1,p1\nnotice,sw1,p2\n")
    command = each(
      "apply list.csv",
      "label records.csv",
      "mark uplink sw1 p1 p2",
      "notice sw1 p1 p2",
      "replace sw1 sw2",
      "retire sw1",
      "policy --quiet-days 5",
    )
    check_all_or_nothing(dated(90, command))
  })
}

table Concurrent | arguments: Str {
  import_traffic | "import traffic.csv"
  import_quiet   | "import quiet.csv"
  mark           | "mark emergency sw1 p1"
  notice         | "notice sw1 p1"
  label          | "label records.csv"
  apply          | "apply list.csv"
  show           | "show sw1 p1"
}

test "two commands at once act as if one ran after the other" (
  first: Concurrent,
  second: Concurrent,
) with scenarios {
  with_tool(() => {
    feed_90_days(["p1,down,5", "p2,down,5"])
    write_file("traffic.csv", export(91, ["p1,down,6"]))
    write_file("quiet.csv", export(91, ["p2,down,5"]))
    write_records(["sw1,p2,,,Lab"])
    write_file("list.csv", output(91, "worklist --csv"))
    check_concurrent(dated(91, first.arguments), dated(91, second.arguments))
  })
}
