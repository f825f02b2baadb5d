// `replace`, and what it carries to the new switch.
import server/scenarios { write_file }
import ../main { export, feed, feed_90_days, output, refusal, with_tool }
import ../samples { day }

test "evidence follows new hardware under the same name, once it's confirmed" with scenarios {
  with_tool(() => {
    feed_90_days(["p1,down,5", "p2,down,5", "p3,down,5"])
    _ = output(90, "mark emergency sw1 p1")
    expect refusal(90, "replace sw1") == "no export has shown a new switch named sw1"
    expect feed(95, ["p1,down,0", "p2,down,0", "p3,down,7"], "3W,sw1,B", booted: 93)
      .contains("CHANGED")
    expect not output(95, "worklist").contains("notice")
    expect output(95, "replace sw1") == """
      sw1 (serial A, closet 3W) is replaced by sw1 (serial B, closet 3W).
      Ports followed: 3. Ports dropped: 0.
      sw1 p1 is marked emergency.

      """
    expect output(95, "worklist") == "Closet 3W\n  notice  sw1  p2  quiet for 90 days\n"
  })
}

test "a mark follows its cable to a renumbered port, and can't be dropped" with scenarios {
  with_tool(() => {
    feed_90_days(["p1,down,5", "p2,down,5", "p3,down,5"])
    _ = output(90, "mark emergency sw1 p1")
    _ = feed(95, ["p2,down,0", "p3,down,0"], "3W,sw2,B", booted: 93)
    expect refusal(95, "replace sw1 sw2 --drop-rest")
      == "sw1 p1 is marked emergency: give its new port with --map"
    write_file("map.csv", "old,new\np1,p9\n")
    expect refusal(95, "replace sw1 sw2 --map map.csv") == "the new switch has no port named p9"
    write_file("map.csv", "old,new\np1,p2\n")
    expect refusal(95, "replace sw1 sw2 --map map.csv").starts_with("sw1 p2 has no place")
    expect output(95, "replace sw1 sw2 --map map.csv --drop-rest")
      .ends_with("Ports dropped: 1.\nsw2 p2 is marked emergency.\n")

    // The old exports don't bring the old switch back.
    feed_90_days(["p1,down,5", "p2,down,5", "p3,down,5"])
    expect output(95, "worklist") == "Closet 3W\n  notice  sw2  p3  quiet for 90 days\n"
  })
}

// sw1 p1 is on notice, and has had traffic on sw2. Returns what `replace` prints.
fn replace_with_busy_switch() -> Text {
  feed_90_days(["p1,down,5"])
  _ = feed(97, ["p1,down,7"], "3W,sw2,B", booted: 95)
  _ = output(97, "notice sw1 p1")
  output(98, "replace sw1 sw2")
}

test "replace says what to undo for a release that it calls off" with scenarios {
  with_tool(() => {
    expect replace_with_busy_switch() == """
      sw1 (serial A, closet 3W) is replaced by sw2 (serial B, closet 3W).
      Ports followed: 1. Ports dropped: 0.
      CANCELED: sw2 p1 in 3W. It was on notice since 2026-04-08: withdraw the notice.

      """
  })
}

test "a repeat doesn't bring a replaced switch back, though a true answer does" with scenarios {
  with_tool(() => {
    _ = replace_with_busy_switch()
    write_file("old.csv", export(104, ["p1,down,5"], booted: -86))
    write_file("new.csv", export(104, ["p1,down,7"], "3W,sw2,B", booted: 95))
    expect output(104, "import old.csv new.csv")
      == "Imported 2 readings.\n  1  quiet\n  1  skipped: from a switch that's gone\n"
    expect refusal(104, "show sw1 p1") == "there's no switch named sw1"
    expect feed(105, ["p1,down,5"]) == "Imported 1 reading.\n  1  first seen\n"
  })
}

test "a replacement that doesn't fit the exports is refused" with scenarios {
  with_tool(() => {
    _ = feed(0, ["p1,down,0"], "3W,sw2,B")
    _ = feed(1, ["p1,down,5"])
    expect refusal(1, "replace sw9 sw2") == "there's no switch named sw9"
    expect refusal(1, "replace sw1 sw9") == "there's no switch named sw9"
    expect refusal(1, "replace sw1 sw2") == "import a newer reading of sw2 p1 first"
    write_file("map.csv", "old,new\np9,p1\n")
    expect refusal(1, "replace sw1 sw2 --map map.csv") == "the old switch has no port named p9"
  })
}

// Three closets' exports up to day 104, in one file. sw1 is renamed sw2, with sw3 beside it, and
// sw8's closet is renamed just after sw7 was last seen.
fn write_three_closets() {
  (one, two) = (["p1,down,5"], ["p1,down,5", "p2,down,5"])
  exports = [0, 30, 60, 90].map(on => export(on, two))
    + [export(97, two, "3W,sw2,A")]
    + [90, 104].map(on => export(on, ["p1,down,0", "p2,down,0"], "3W,sw3,B", booted: 89))
    + [0, 30, 60, 90, 104].map(on => export(on, one, "5S,sw5,E"))
    + [0, 7].flat_map(on => [export(on, one, "6N,sw7,G"), export(on, one, "6N,sw8,H")])
    + [14, 44, 74, 104].map(on => export(on, one, "6-North,sw8,H"))
  write_file(
    "all.csv",
    export(0, []) + exports.map(text => text.trim_prefix(export(0, []))).join(""),
  )
}

test "marks, holds, counts and shutdowns all outlast replace, retire and a second import"
    with scenarios {
  with_tool(() => {
    write_three_closets()
    expect output(104, "import all.csv").starts_with("Imported 27 readings.\n  17  quiet\n")
    write_file("list.csv", "action,switch,port\nnotice,sw5,p1\ntrial,sw5,p1\n")
    _ = output(104, "apply list.csv --given {day(90)}")
    for name in ["sw2", "sw7"] { _ = output(104, "mark emergency {name} p1") }
    _ = output(104, "replace sw1 sw3")
    write_file("later.csv", export(105, ["p1,disabled,5"], "5S,sw6,E"))
    expect output(105, "import all.csv later.csv")
      == "Imported 28 readings.\n  27  skipped: no newer than the port's latest\n   1  first seen\n"
    expect output(105, "retire sw5") == "sw5 (serial E, closet 5S) is retired.\n"
    expect output(105, "worklist") == """
      Closet 3W
        notice  sw3  p2  quiet for 90 days

      Closet 5S
        enable  sw6  p1  its release was called off: make sure that it's enabled and patched

      Closet 6N
        trace  sw7  p1  emergency port in no current export: this holds the closet's proposals
        check  sw7      last seen 2026-01-08 00:00 UTC: export, replace or retire it
        check  sw8      was serial H in this closet: replace or retire it

      """
  })
}
