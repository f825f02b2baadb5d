// The task to enable a port whose trial has been called off.
import server/scenarios { write_file }
import ../main { export, feed, feed_90_days, output, set_up_hospital, with_tool }

test "a port whose trial is called off stays on the work list until it's enabled" with scenarios {
  with_tool(() => {
    set_up_hospital()
    _ = output(140, "mark emergency sw2 p3")

    // p2 was used just before it was shut down.
    for on in [141, 142] {
      _ = feed(on, ["p2,disabled,64", "p3,disabled,0"], unit: "10E,sw2,B")
    }

    list = output(142, "worklist --csv")
    expect list.contains("10E,enable,sw2,p2,") and list.contains("10E,enable,sw2,p3,")
    _ = feed(143, ["p2,down,64", "p3,up,64"], unit: "10E,sw2,B")
    expect not output(143, "worklist").contains("enable")
  })
}

test "an export from before a port's shutdown doesn't end its task to be enabled" with scenarios {
  with_tool(() => {
    feed_90_days(["p1,down,5"])
    _ = output(90, "notice sw1 p1")
    _ = feed(104, ["p1,down,5"])
    _ = output(each(104, 107), "trial sw1 p1")

    // The port came into use, and was shut down on day 107, before the week's exports were
    // imported.
    write_file("105.csv", export(105, ["p1,up,64"]))
    write_file("106.csv", export(106, ["p1,up,128"]))
    write_file("108.csv", export(108, ["p1,disabled,192"]))
    _ = output(108, "import 105.csv 106.csv 108.csv")
    expect output(108, "worklist --csv").contains("3W,enable,sw1,p1,")
  })
}

test "a port on trial that's marked around a renaming is listed to be enabled" with scenarios {
  with_tool(() => {
    set_up_hospital()
    (closet, name) = each(("10-East", "sw2"), ("10E", "sw9"))
    is_marked_first = each(true, false)
    undo = "make sure that it's enabled"
    if is_marked_first { expect output(140, "mark emergency sw2 p3").contains(undo) }
    _ = feed(141, ["p3,disabled,0"], unit: "{closet},{name},B")
    if not is_marked_first {
      expect output(141, "mark emergency {name} p3").contains(undo)
    }

    expect output(141, "worklist --csv").contains("10E,enable,sw2,p3,")
  })
}

// sw1 p1 goes on trial on day 104, and is shut down. On day 120 the switch is exported as sw2.
fn rename_during_trial() {
  ports = ["p1,down,5", "p2,down,5"]
  feed_90_days(ports)
  _ = output(90, "notice sw1 p1")
  _ = feed(104, ports)
  _ = output(104, "trial sw1 p1")
  _ = feed(120, ["p1,disabled,5", "p2,down,5"], "3W,sw2,A")
}

test "a port on trial is listed to be enabled when its switch's old name is retired"
    with scenarios {
  with_tool(() => {
    rename_during_trial()
    if each(true, false) { _ = output(120, "mark emergency sw2 p1") }
    expect output(120, "retire sw1") == "sw1 (serial A, closet 3W) is retired.\n"
    _ = feed(127, ["p1,disabled,5", "p2,down,5"], "3W,sw2,A")
    expect output(127, "worklist") == """
      Closet 3W
        enable  sw2  p1  its release was called off: make sure that it's enabled and patched

      """
    _ = feed(134, ["p1,down,5", "p2,down,5"], "3W,sw2,A")
    expect output(134, "worklist") == "There's nothing to do.\n"
  })
}

test "a port is listed to be enabled when its trial follows the cable to another" with scenarios {
  with_tool(() => {
    rename_during_trial()
    _ = output(120, "mark emergency sw1 p2")
    write_file("map.csv", "old,new\np1,p2\np2,p1\n")
    expect output(120, "replace sw1 sw2 --map map.csv")
      .ends_with("Ports dropped: 0.\nsw2 p1 is marked emergency.\n")
    expect output(120, "worklist --csv").contains("3W,enable,sw2,p1,")
  })
}
