// `label`, and where labels are shown.
import server/scenarios { write_file }
import ../main {
  export, feed, feed_90_days, label, output, refusal, set_up_hospital, shown_label, with_tool,
  write_records,
}

test "each row replaces or clears its port's whole label, and no other" with scenarios {
  with_tool(() => {
    _ = feed(0, ["p1,down,5", "p2,down,5", "p3,down,5"])
    expect label(0, [
      "sw1,p1,W11,301,Lab", "sw1,P9,,,", "SW1,P2, W12 ,,lab", "sw9,p1,W9,,", "sw1,p3,W13,,",
    ]) == "Labels set: 3. Labels cleared: 0.\nUNKNOWN: sw1 P9\nUNKNOWN: sw9 p1\n"
    expect shown_label(0, "sw1 p1") == "W11, 301, Lab"
    expect label(0, ["sw1,p1,,302,", "sw1,p3,, ,"]) == "Labels set: 1. Labels cleared: 1.\n"
    expect shown_label(0, "sw1 p1") == "302"
    expect shown_label(0, "sw1 p2") == "W12, lab"
    expect shown_label(0, "sw1 p3") is none
  })
}

test "one bad row refuses all of the cabling records" with scenarios {
  with_tool(() => {
    _ = feed(0, ["p1,down,5", "p2,down,5"])
    write_records(["sw1,p1,W11,,", "SW1,P1,W11,,"])
    expect refusal(0, "label records.csv") == `records.csv: line 3: "port" is listed twice`
    write_records(["sw1,p1,W11,,", "sw9,p2,,3\u{1b}01,"])
    expect refusal(0, "label records.csv") == `records.csv: line 3: "room" has a control character`
    write_file("records.csv", "switch,port,socket,room\n")
    expect refusal(0, "label records.csv") == `records.csv: line 1: there's no column "department"`
  })
}

test "a port's label ends each step's line, and the one that cancels its release" with scenarios {
  with_tool(() => {
    feed_90_days(["p1,down,5"])
    _ = label(90, ["sw1,p1,W11,,Lab"])
    expect output(90, "worklist") == "Closet 3W\n  notice  sw1  p1  quiet for 90 days [W11, Lab]\n"
    expect output(90, "notice sw1 p1").ends_with("tell the department. [W11, Lab]\n")
    _ = feed(104, ["p1,down,5"])
    expect output(104, "trial sw1 p1").ends_with("that shows that. [W11, Lab]\n")
    for on in [105, 135] { _ = feed(on, ["p1,disabled,5"]) }
    expect output(135, "release sw1 p1").ends_with("can be removed. [W11, Lab]\n")
    expect feed(each(120, 136), ["p1,up,6"]).ends_with("enabled and patched. [W11, Lab]\n")
  })
}

test "a former switch's tasks keep their labels, and its successor has none" with scenarios {
  with_tool(() => {
    set_up_hospital()
    _ = label(140, ["sw2,p3,W23,,ICU"])
    expect output(140, "mark emergency sw2 p3").ends_with("enabled and patched.\n")
    (closet, name, serial) = each(("10-East", "sw2", "B"), ("10E", "sw9", "B"), ("10E", "sw2", "Z"))
    _ = feed(141, ["p3,disabled,0"], unit: "{closet},{name},{serial}")
    expect shown_label(141, "{name} p3") is none
    _ = label(141, ["{name},p3,W99,,Lab"])
    expect output(141, "worklist --csv").lines().filter(line => line.contains(",p3,")) == [
      "10E,enable,sw2,p3,its release was called off: make sure that it's enabled and patched,W23,,ICU",
      "10E,trace,sw2,p3,emergency port in no current export: this holds the closet's proposals,W23,,ICU",
    ]
    expect output(141, "worklist --department icu").count("[W23, ICU]") == 2
  })
}

test "a port that gets a cable has that cable's label or none, and the rest keep their own"
    with scenarios {
  with_tool(() => {
    _ = feed(0, ["p1,down,5", "p2,down,5", "p3,down,5"])
    _ = label(0, ["sw1,p1,W11,301,Lab", "sw1,p3,dropped,,"])
    name = each("sw1", "sw2")
    _ = feed(1, ["p1,down,0", "p2,down,{each(0, 7)}", "p4,down,0"], "3W,{name},B")
    _ = label(1, ["{name},p1,own,,", "{name},p2,own,,", "{name},p4,own,,"])
    write_file("map.csv", "old,new\np1,p2\np2,p1\n")
    _ = output(1, "replace sw1 {name} --map map.csv --drop-rest")
    expect shown_label(1, "{name} p1") is none
    expect shown_label(1, "{name} p2") == "W11, 301, Lab"
    expect shown_label(1, "{name} p4") == "own"
  })
}

test "a new label calls off a notice or a trial, and keeps the quiet time" with scenarios {
  with_tool(() => {
    set_up_hospital()
    expect label(140, [
      "sw2,p1,W21,,ICU", "sw2,p2,W22,,Röntgen", "sw2,p3,W23,,ICU", "sw2,p4,W24,,ICU",
    ]) == "Labels set: 4. Labels cleared: 0.\n"
    expect label(140, [
      "SW2,P3,,,", "sw9,p1,,,", "sw2,p1,W21,,Lab", "sw2,p2,w22,7,RÖNTGEN", "sw2,p4,W9,,",
    ]) == """
      Labels set: 3. Labels cleared: 1.
      CANCELED: sw2 p3 in 10E was relabeled. It was on trial shutdown since 2026-04-15: make sure that it's enabled and patched. [W23, ICU]
      UNKNOWN: sw9 p1
      CANCELED: sw2 p1 in 10E was relabeled. It was on notice since 2026-04-01: withdraw the notice. [W21, ICU]

      """
    expect output(140, "worklist --closet 10E") == """
      Closet 10E
        enable     sw2  p3  its release was called off: make sure that it's enabled and patched
        check      sw3      last seen 2026-01-01 00:00 UTC: export, replace or retire it
        notice     sw2  p1  quiet for 140 days [W21, Lab]
        notice     sw2  p3  quiet for 140 days
        shut down  sw2  p2  on trial shutdown since 2026-04-15, but enabled in the latest export [w22, 7, RÖNTGEN]

      """
    expect output(140, "show sw2 p4").contains("released on")
  })
}

test "a new label calls off a notice under the switch's other name, unless it was for that label"
    with scenarios {
  with_tool(() => {
    ports = ["p1,down,5", "p2,down,5", "p3,down,5"]
    feed_90_days(ports)
    _ = label(90, ["sw1,p1,,,Lab", "sw1,p2,,,ICU", "sw1,p3,,,Lab"])
    _ = output(90, "notice sw1 p1 p2 p3")
    (name, serial) = (each("sw1", "sw2"), each("A", "B"))
    _ = feed(91, ports, "3-West,{name},{serial}")
    _ = label(91, ["{name},p1,,,Lab", "{name},p2,,,Lab"])

    // Under the new name, p3's row only fills in a blank. Other hardware has other sockets.
    undo = "It was on notice since 2026-04-01: withdraw the notice."
    canceled = if serial == "A" {
      "CANCELED: sw1 p1 in 3W was relabeled. {undo} [Lab]\n"
    } else {
      ""
    }

    expect label(91, ["{name},p1,,,ICU", "{name},p2,,,ICU", "{name},p3,,,ICU", "sw9,p1,,,"])
      == "Labels set: 3. Labels cleared: 0.\n{canceled}UNKNOWN: sw9 p1\n"
    _ = output(91, "replace sw1 {name}")
    expect output(91, "show {name} p1").contains("on notice") == (serial == "B")
  })
}

test "a department gets only the tasks for its own ports" with scenarios {
  with_tool(() => {
    set_up_hospital()
    _ = label(140, [
      "sw1,p2,,,ICU", "sw1,p3,,,Lab", "sw1,p4,ICU,ICU,", "sw2,p1,W21,,icu", "sw3,p1,,,ICU",
    ])
    expect output(140, "worklist --department Icu") == """
      Closet 3W
        notice  sw1  p2  quiet for 140 days [ICU]

      Closet 10E
        trial  sw2  p1  quiet for 140 days, on notice since 2026-04-01 [W21, icu]

      """
    expect output(140, "worklist --department ICU --closet 3W --csv").lines()[1..]
      == ["3W,notice,sw1,p2,quiet for 140 days,,,ICU"]
    expect output(140, "worklist --department Lab --closet 10E") == "There's nothing to do.\n"
    expect refusal(140, "worklist --department W21") == "there's no department named W21"
    expect refusal(140, "worklist --department=") == "there's no department named"
  })
}

test "departments are told of their own sockets, through a relabeling and a replacement"
    with scenarios {
  with_tool(() => {
    var text =
      export(91, ["p1,down,7", "p2,down,0", "p3,down,0", "p4,up,0"], "3W,sw2,B", booted: 91)
    for on in [0, 30, 60, 90] {
      more = export(on, ["p1,down,0", "p2,down,0", "p3,down,0", "p4,up,0"], booted: -1)
      text += more.trim_prefix(export(on, []))
    }

    write_file("e.csv", text)
    expect output(91, "import e.csv") == "Imported 20 readings.\n  12  quiet\n   8  first seen\n"
    expect label(91, [
      "sw1,p1,W11,301,Radiology", "SW1,P2,W12,,radiology", "sw1,p3,,,", "sw1,p4,W14,303,Pharmacy",
      "sw9,p1,W90,900,Pharmacy", "sw2,p3,W33,310,Pharmacy",
    ]) == "Labels set: 4. Labels cleared: 1.\nUNKNOWN: sw9 p1\n"
    header = "closet,action,switch,port,reason,socket,room,department\r\n"
    notices = "3W,notice,sw1,p1,quiet for 90 days,W11,301,Radiology\r\n"
      + "3W,notice,sw1,p2,quiet for 90 days,W12,,radiology\r\n"
    expect output(91, "worklist --department RADIOLOGY --csv") == header + notices
    write_file("stale.csv", header + notices.replace("radiology", "Pharmacy"))
    expect refusal(91, "apply stale.csv").starts_with("stale.csv: line 3: ")
    inspect = `3W,inspect,sw1,p4,"quiet for 90 days, but its link is up: see what's plugged in"`
    write_file("list.csv", "{header}{inspect},W14,303,Pharmacy\n{notices}")
    expect output(91, "apply list.csv") == """
      sw1 p1 is on notice. Tag its socket and tell the department. [W11, 301, Radiology]
      sw1 p2 is on notice. Tag its socket and tell the department. [W12, radiology]
      Steps recorded: 2. Rows skipped: 1.

      """
    expect label(91, ["sw1,p1,W11,301,Cardiology", "sw1,p2,W12,302,Radiology"]) == """
      Labels set: 2. Labels cleared: 0.
      CANCELED: sw1 p1 in 3W was relabeled. It was on notice since 2026-04-02: withdraw the notice. [W11, 301, Radiology]

      """
    write_file("map.csv", "old,new\np1,p2\np2,p1\n")
    expect output(91, "replace sw1 sw2 --map map.csv") == """
      sw1 (serial A, closet 3W) is replaced by sw2 (serial B, closet 3W).
      Ports followed: 4. Ports dropped: 0.
      CANCELED: sw2 p1 in 3W. It was on notice since 2026-04-02: withdraw the notice. [W12, 302, Radiology]

      """
    expect output(91, "worklist") == """
      Closet 3W
        inspect  sw2  p4  quiet for 90 days, but its link is up: see what's plugged in [W14, 303, Pharmacy]
        notice   sw2  p2  quiet for 90 days [W11, 301, Cardiology]
        notice   sw2  p3  quiet for 90 days

      """
  })
}
