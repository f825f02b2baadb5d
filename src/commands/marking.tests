// `mark` and `unmark`, and the sockets that a mark protects under other names.
import server/scenarios
import ../main { feed, feed_90_days, output, refusal, with_tool }

test "marks are set and removed, for all the ports named or for none" with scenarios {
  with_tool(() => {
    _ = feed(0, ["p1,down,5", "p2,down,5"])
    expect refusal(0, "mark emergency sw1 p1 p9") == "sw1 has no port named p9"
    expect output(0, "mark uplink SW1 P1 p2")
      == "SW1 P1 is marked uplink.\nSW1 p2 is marked uplink.\n"
    _ = feed(1, ["p1,down,0"], unit: "3W,sw1,B")
    expect output(1, "show sw1 p1").contains("Mark             uplink")
    expect output(1, "unmark sw1 p1") == "sw1 p1 is no longer marked.\n"
    expect refusal(1, "unmark sw1 p1") == "sw1 p1 isn't marked"
  })
}

test "a switch can't be retired while it has a marked port" with scenarios {
  with_tool(() => {
    feed_90_days(["p1,down,5"])
    _ = output(90, "mark uplink sw1 p1")
    expect refusal(120, "retire sw1").starts_with("sw1 p1 is marked uplink")
    _ = output(120, "unmark sw1 p1")
    expect output(120, "retire sw1") == "sw1 (serial A, closet 3W) is retired.\n"
    expect output(120, "worklist") == "There's nothing to do.\n"
  })
}

test "an emergency socket isn't proposed under a name that's exported beside its own"
    with scenarios {
  with_tool(() => {
    for unit in ["3W,sw1,A", "3-West,sw-3west,A"] { feed_90_days(["p1,down,5", "p2,down,5"], unit) }
    _ = output(90, "mark emergency sw1 p1")
    expect output(90, "worklist") == """
      Closet 3-West
        notice  sw-3west  p2  quiet for 90 days

      Closet 3W
        notice  sw1  p2  quiet for 90 days

      """
    expect output(90, "summary").words().list().join(" ").ends_with("total 4 1 0 0 1 2 0 0 0 2")

    // The mark is the reason even if it's used too, but a hold comes first.
    _ = feed(91, ["p1,down,6", "p2,down,5"])
    expect refusal(91, "notice sw-3west p1")
      == "no notice for sw-3west p1: marked under its switch's other name"
    _ = feed(102, ["p1,down,5"], "3-West,sw-3west,A")
    expect refusal(102, "notice sw-3west p1").contains(": held until")
  })
}

test "an emergency socket isn't proposed on the hardware that replaces its switch's old name"
    with scenarios {
  with_tool(() => {
    ports = ["p1,down,5", "p2,down,5"]
    feed_90_days(ports)
    _ = feed(97, ports, "3W,sw2,A")
    _ = output(97, "mark emergency sw2 p1")
    _ = feed(104, ["p1,down,0", "p2,down,0"], "4E,sw3,B")
    _ = output(104, "replace sw1 sw3")
    expect output(104, "worklist") == "Closet 4E\n  notice  sw3  p2  quiet for 90 days\n"
    expect refusal(104, "notice sw3 p1").ends_with("marked under its switch's other name")
  })
}

test "an emergency socket isn't proposed under a new name once the old one is replaced"
    with scenarios {
  with_tool(() => {
    ports = ["p1,down,5", "p2,down,5"]
    _ = feed(0, ports)
    _ = output(0, "mark emergency sw1 p1")
    for on in [7, 37, 67, 97] { _ = feed(on, ports, "3W,sw2,A") }
    _ = feed(104, ["p1,down,0", "p2,down,0"], "3W,sw3,B")
    _ = output(104, "replace sw1 sw3")
    expect output(104, "worklist") == "Closet 3W\n  notice  sw2  p2  quiet for 90 days\n"
  })
}
