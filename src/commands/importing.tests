// `import`: new readings, repeats, late exports and files that come a second time.
import server/scenarios { write_file }
import ../main { export, feed, feed_90_days, output, refusal, with_tool }
import ../samples { day }

test "evidence builds up from run to run" with scenarios {
  with_tool(() => {
    feed_90_days(["p1,down,5", "p2,down,5"])
    expect feed(100, ["p1,down,0", "p2,down,5", "p3,up,1"], booted: 97) == """
      Imported 3 readings.
        1  first seen
        1  quiet since a restart or clearing
        1  traffic

      """
    expect output(100, "show sw1 p1") == """
      Port             p1 of sw1 (serial A, closet 3W)
      Mark             none
      Stage            watching
      Status           ready for notice
      Latest reading   2026-04-11 00:00 UTC: link down, in 0, out 0
      Count began      2026-01-01 00:00 UTC: first seen
      Not vouched for  7 days
      Proven quiet     93 days
                       2026-01-01 00:00 UTC to 2026-04-01 00:00 UTC
                       2026-04-08 00:00 UTC to 2026-04-11 00:00 UTC

      """
    expect refusal(100, "show sw2 p1") == "there's no switch named sw2"
    expect refusal(100, "show sw1 p9") == "sw1 has no port named p9"
  })
}

test "one bad export stops the whole import" with scenarios {
  with_tool(() => {
    _ = feed(0, ["p1,down,5"])
    write_file("good.csv", export(1, ["p1,down,5"]))
    write_file("bad.csv", export(2, ["p1,down,5", "p2,sideways,5"]))
    expect refusal(2, "import good.csv bad.csv")
      == `bad.csv: line 3: "link" must be up, down or disabled`
    expect refusal(2, "import good.csv none.csv", 2) == `"none.csv": no such file or folder`
  })
}

test "a switch whose poller repeats an old answer is listed to be checked" with scenarios {
  with_tool(() => {
    var command = "import"
    for on in 0..=270 by 30 {
      write_file("{on}.csv", export(on, ["p1,down,5"], booted: max(on - 190, -100)))
      command += " {on}.csv"
    }

    expect output(270, command) == """
      Imported 10 readings.
        6  not counted: uptime doesn't fit the clock
        3  quiet
        1  first seen

      """
    expect output(270, "worklist")
      == "Closet 3W\n  check  sw1    last seen 2026-04-01 00:00 UTC: export, replace or retire it\n"
    expect refusal(270, "notice sw1 p1") == "no notice for sw1 p1: no current export"
    _ = feed(271, ["p1,down,5"])
    expect output(271, "worklist") == "Closet 3W\n  notice  sw1  p1  quiet for 90 days\n"
  })
}

test "a repeat doesn't hide a restart after which the counters climbed back" with scenarios {
  with_tool(() => {
    var command = "import"
    for (on, booted) in [(0, -100), (30, -100), (60, -100), (90, -100), (97, -93), (104, 94)] {
      write_file("{on}.csv", export(on, ["p1,down,5"], booted: booted))
      command += " {on}.csv"
    }

    expect output(104, command) == """
      Imported 6 readings.
        3  quiet
        1  first seen
        1  not counted: uptime doesn't fit the clock
        1  traffic

      """
  })
}

test "a late export's traffic cancels a release, whatever the order of the files" with scenarios {
  with_tool(() => {
    feed_90_days(["p1,down,5", "p2,down,5"])
    _ = output(90, "notice sw1 p1 p2")
    _ = feed(100, ["p1,down,0", "p2,down,0"], booted: 97)
    write_file("late.csv", export(95, ["p1,down,6", "p2,down,5"]))
    write_file("next.csv", export(101, ["p1,down,0", "p2,down,0"], booted: 97))
    write_file("unknown.csv", export(96, ["p1,down,0"], "3W,sw1,Z"))
    files = each("late.csv next.csv unknown.csv", "unknown.csv next.csv late.csv")
    expect output(101, "import {files}") == """
      Imported 5 readings.
        2  quiet
        1  late, and showing traffic: count restarted
        1  skipped: from a switch that's gone
        1  skipped: no newer than the port's latest
      CANCELED: sw1 p1 in 3W had traffic. It was on notice since 2026-04-01: withdraw the notice.

      """
    expect output(101, "show sw1 p1").contains("2026-04-11 00:00 UTC: a late export showed traffic")
    expect output(101, "show sw1 p2").contains("on notice since 2026-04-01")
  })
}

test "importing a file again changes nothing if the switch's clock is slow" with scenarios {
  with_tool(() => {
    var text = "time,closet,switch,serial,port,link,uptime,in,out\n"
    for on in 0..=360 by 30 {
      text += "{day(on)},3W,sw1,A,p1,down,{300 + on * 86_396},5,5\n"
    }

    write_file("year.csv", text)
    _ = output(360, "import year.csv")
    _ = output(360, "notice sw1 p1")
    expect output(360, "import year.csv")
      == "Imported 13 readings.\n  13  skipped: no newer than the port's latest\n"
    expect output(360, "show sw1 p1")
      .ends_with("360 days\n                 2026-01-01 00:00 UTC to 2026-12-27 00:00 UTC\n")
  })
}

// sw1 p1 is on notice, and sw2 is exported beside it for a week before it replaces it. Every export
// is left in a file.
fn replace_after_overlap() {
  for on in [0, 30, 60, 83, 90] { write_file("old{on}.csv", export(on, ["p1,down,5"])) }
  for on in [83, 90, 100] {
    write_file("new{on}.csv", export(on, ["p1,down,0"], "3W,sw2,B", booted: 80))
  }

  _ = output(90, "import {overlap_files}")
  _ = output(90, "notice sw1 p1")
  _ = output(100, "import new100.csv")
  _ = output(100, "replace sw1 sw2")
}

const overlap_files = "old0.csv old30.csv old60.csv old83.csv old90.csv new83.csv new90.csv"

test "importing the same files again after replace changes nothing" with scenarios {
  with_tool(() => {
    replace_after_overlap()
    shown = output(100, "show sw2 p1")
    expect shown.contains("on notice") and shown.contains("Proven quiet     90 days")
    expect output(100, "import {overlap_files} new100.csv")
      == "Imported 8 readings.\n  8  skipped: no newer than the port's latest\n"
    expect output(100, "show sw2 p1") == shown
  })
}

test "a replaced switch's late export is skipped if its counters stood still" with scenarios {
  with_tool(() => {
    replace_after_overlap()
    _ = feed(107, ["p1,down,0"], "3W,sw2,B", booted: 80)
    expect feed(100, ["p1,down,5"]).ends_with("1  skipped: no newer than the port's latest\n")
  })
}

test "after replace, traffic in either switch's late export restarts the count" with scenarios {
  with_tool(() => {
    replace_after_overlap()
    (on, port, unit, booted) = each(
      (85, "p1,down,6", "3W,sw1,A", -100),
      (85, "p1,down,0", "3W,sw1,A", -100),
      (85, "p1,down,5", "3W,sw1,A", 84),
      (95, "p1,down,6", "3W,sw1,A", -100),
      (95, "p1,down,5", "3W,sw1,A", 94),
      (85, "p1,down,6", "3W,sw2,B", 80),
    )
    expect feed(on, [port], unit, booted).contains("CANCELED: sw2 p1 in 3W had traffic")
  })
}
