// The closets that a missing marked port holds.
import server/scenarios { write_file }
import ../main { export, feed, feed_90_days, output, refusal, with_tool }

test "an emergency port isn't proposed after its switch and closet are renamed" with scenarios {
  with_tool(() => {
    ports = ["p1,down,5", "p2,down,5"]
    expect feed(0, ports) == "Imported 2 readings.\n  2  first seen\n"
    expect output(0, "mark emergency sw1 p1") == "sw1 p1 is marked emergency.\n"
    for on in [10, 40, 70, 100] {
      write_file("{on}.csv", export(on, ports, "3-West,sw-3west,A"))
    }

    expect output(100, "import 10.csv 40.csv 70.csv 100.csv")
      == "Imported 8 readings.\n  6  quiet\n  2  first seen\n"
    expect output(100, "worklist") == """
      Closet 3W
        trace  sw1  p1  emergency port in no current export: this holds the closet's proposals
        check  sw1      last seen 2026-01-01 00:00 UTC: export, replace or retire it

      """
    expect refusal(100, "notice sw-3west p1")
      == "no notice for sw-3west p1: held until the closet's marked ports are accounted for"
    expect output(100, "summary") == """
      closet  ports  marked  counting  unobserved  blocked  candidate  notice  trial  released  recoverable
      3-West      2       0         0           0        2          0       0      0         0            0
      3W          2       1         0           1        0          0       0      0         0            0
      total       4       1         0           1        2          0       0      0         0            0

      """
    expect output(100, "replace sw1 sw-3west") == """
      sw1 (serial A, closet 3W) is replaced by sw-3west (serial A, closet 3-West).
      Ports followed: 2. Ports dropped: 0.
      sw-3west p1 is marked emergency.

      """
    expect output(100, "worklist") == "Closet 3-West\n  notice  sw-3west  p2  quiet for 90 days\n"
  })
}

test "a marked port that misses an export holds the idle switch beside it" with scenarios {
  with_tool(() => {
    for unit in ["3W,sw1,A", "3-West,sw-3west,A"] { feed_90_days(["p1,down,5", "p2,down,5"], unit) }
    for on in [0, 30, 60, 90, 97] { _ = feed(on, ["p1,down,0"], "3W,sw2,B", booted: -50) }
    expect output(97, "mark emergency sw1 p1") == "sw1 p1 is marked emergency.\n"
    expect output(97, "worklist") == """
      Closet 3-West
        notice  sw-3west  p2  quiet for 90 days

      Closet 3W
        trace  sw1  p1  emergency port in no current export: this holds the closet's proposals

      """

    // Like any missing switch, it holds a name that its serial goes on under.
    _ = feed(97, ["p1,down,5", "p2,down,5"], "3-West,sw-3west,A")
    expect not output(97, "worklist").contains("notice")
    _ = feed(97, ["p1,down,5", "p2,down,5"])
    expect output(97, "worklist").count("notice") == 3
  })
}

test "renaming a closet doesn't end its hold" with scenarios {
  with_tool(() => {
    for on in [0, 30, 60] { _ = feed(on, ["p1,down,5"]) }
    _ = output(60, "mark emergency sw1 p1")
    feed_90_days(["p1,down,5"], "3W,sw2,B")
    _ = feed(97, ["p1,down,5"], "3-West,sw2,B")
    _ = output(97, "replace sw2")
    expect output(97, "worklist") == """
      Closet 3W
        trace  sw1  p1  emergency port in no current export: this holds the closet's proposals
        check  sw1      last seen 2026-03-02 00:00 UTC: export, replace or retire it

      """
    expect refusal(97, "notice sw2 p1").contains(": held until")
    _ = if each(true, false) { feed(97, ["p1,down,5"]) } else { output(97, "unmark sw1 p1") }
    _ = output(97, "notice sw2 p1")
  })
}

test "renaming a closet doesn't end the hold for a port that has only missed an export"
    with scenarios {
  with_tool(() => {
    for unit in ["3W,sw1,A", "3W,sw2,B"] { feed_90_days(["p1,down,5"], unit) }
    _ = output(90, "mark emergency sw1 p1")
    _ = feed(91, ["p1,down,5"], "3W,sw2,B")
    _ = feed(92, ["p1,down,5"], "3-West,sw2,B")
    _ = output(92, "replace sw2")
    expect refusal(92, "notice sw2 p1").contains(": held until")
  })
}
