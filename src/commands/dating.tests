// `--given`, which dates a notice from when it was given.
import server/scenarios { run_command, write_file }
import ../main { feed, feed_90_days, label, output, refusal, with_tool }
import ../samples { day }

test "a notice dates from when it was given, to the second" with scenarios {
  with_tool(() => {
    for on in [0, 30, 60, 90, 111] { _ = feed(on, ["p1,down,0", "p2,down,0"]) }
    _ = label(111, ["sw1,p2,W12,,Lab"])
    expect output(111, "notice sw1 p1 --given 2026-04-07T17:00:00-07:00")
      == "sw1 p1 is on notice since 2026-04-08.\n"
    expect output(111, "notice sw1 p2 --given 2026-04-08T00:00:01Z")
      == "sw1 p2 is on notice since 2026-04-08. [W12, Lab]\n"
    expect output(111, "worklist")
      == "Closet 3W\n  trial  sw1  p1  quiet for 111 days, on notice since 2026-04-08\n"
    expect refusal(111, "trial sw1 p2").ends_with("needs 1 more quiet day before trial")
    expect feed(112, ["p1,down,1"]).ends_with("on notice since 2026-04-08: withdraw the notice.\n")
  })
}

test "a notice dates from when it was given, even if the exporter's clock is ahead" with scenarios {
  with_tool(() => {
    for on in [0, 30, 60, 91] { _ = feed(on, ["p1,down,0"]) }
    now = day(91) - 1m
    expect run_command("notice sw1 p1 --now {now} --given {now}").exit_code == 0
    expect output(91, "show sw1 p1").contains("on notice since 2026-04-01")
  })
}

test "--given is only for a notice that's due now, and isn't in the future" with scenarios {
  with_tool(() => {
    feed_90_days(["p1,down,0", "p2,up,0"])
    expect refusal(90, "notice sw1 p1 --given {day(90) + 1s}").ends_with("in the future")
    expect refusal(91, "notice sw1 p1 p2 --given {day(90)}")
      == "no notice for sw1 p2: quiet, but its link is up"
    expect refusal(101, "notice sw1 p1 --given {day(90)}").ends_with("no current export")
    for command in [
      "trial sw1 p1 --given {day(90)}",
      "release sw1 p1 --given {day(90)}",
      "notice sw1 p1 --given 2026-04-01",
    ] {
      expect refusal(90, command, 2).contains("--given")
    }
  })
}

test "a notice can't date from before the port had its full quiet time" with scenarios {
  with_tool(() => {
    for on in [0, 10] { _ = feed(on, ["p1,down,{on}"]) }
    for on in [40, 70, 100, 130] { _ = feed(on, ["p1,down,0"], booted: 15) }
    expect refusal(130, "notice sw1 p1 --given {day(9)}")
      == "no notice for sw1 p1: its count began at 2026-01-11 00:00 UTC, after the notice was given"
    expect refusal(130, "notice sw1 p1 --given {day(105) - 1s}")
      == "no notice for sw1 p1: at 2026-04-15 23:59 UTC it still needed 1 more quiet day"
    _ = output(130, "notice sw1 p1 --given {day(105)}")
  })
}

test "a notice can't date from before its label changed, under any name of its switch"
    with scenarios {
  with_tool(() => {
    for unit in ["3W,sw1,A", "3W,sw2,A"] { feed_90_days(["p1,down,0", "p2,down,0"], unit) }
    _ = label(90, ["sw1,p1,,,Lab", "sw1,p2,,,Lab", "sw2,p1,,,Lab", "sw2,p2,,,Lab"])
    name = each("sw1", "sw2")
    _ = label(95, ["{name},p1,,,{each("", "ICU")}", "{name},p2,W12,,LAB"])
    expect refusal(99, "notice sw1 p1 --given {day(95) - 1s}")
      == "no notice for sw1 p1: its label changed at 2026-04-06 00:00 UTC, after the notice was given"
    _ = output(99, "notice sw1 p1 --given {day(95)}")
    _ = output(99, "notice sw1 p2 --given {day(90)}")
  })
}

test "a label change limits notices on its own cable after replace, and on no other"
    with scenarios {
  with_tool(() => {
    feed_90_days(["p1,down,0", "p2,down,0"])
    _ = label(90, ["sw1,p1,W11,,Lab", "sw1,p2,W12,,Lab"])
    _ = label(95, ["sw1,p1,W11,,ICU"])
    _ = feed(97, ["p1,down,0", "p2,down,0"], "3W,sw2,{each("A", "B")}")
    write_file("map.csv", "old,new\np1,p2\np2,p1\n")
    _ = output(98, "replace sw1 sw2 --map map.csv")
    expect refusal(99, "notice sw2 p2 --given {day(94)}").contains("label changed at 2026-04-06")
    _ = output(99, "notice sw2 p2 --given {day(95)}")
    _ = output(99, "notice sw2 p1 --given {day(94)}")
  })
}

test "a notice can't date from when a new port had a label that replace took away" with scenarios {
  with_tool(() => {
    feed_90_days(["p1,down,0", "p2,down,0"])
    _ = feed(95, ["p1,down,0", "p2,down,0"], "3W,sw2,B")
    _ = label(95, ["sw1,p1,W11,,Lab", "sw1,p2,W12,,Lab", "sw2,p1,W21,,Lab", "sw2,p2,,,Lab"])
    _ = output(98, "replace sw1 sw2")
    expect refusal(99, "notice sw2 p1 --given {day(95)}").contains("label changed at 2026-04-09")
    _ = output(99, "notice sw2 p1 --given {day(each(94, 98))}")
    _ = output(99, "notice sw2 p2 --given {day(95)}")
  })
}

test "a notice can't date from when its port's names meant another socket" with scenarios {
  with_tool(() => {
    ports: List<Str> = ["p1,down,0", "p2,down,0", "p3,down,0"]
    feed_90_days(ports)
    _ = label(90, ["sw1,p1,W11,,", "sw1,p2,W12,,", "sw1,p3,W13,,"])
    _ = feed(97, ports, "3W,sw1,B")
    write_file("map.csv", "old,new\np1,p2\np2,p1\n")
    _ = output(98, "replace sw1 --map map.csv")
    expect refusal(99, "notice sw1 p1 --given {day(94)}").contains("label changed at 2026-04-09")
    _ = output(99, "notice sw1 p3 --given {day(94)}")
  })
}

test "a notice can't date from before its socket was last unmarked" with scenarios {
  with_tool(() => {
    for on in [0, 30, 60, 90, 110] { _ = feed(on, ["p1,down,5"]) }
    _ = output(95, "mark emergency sw1 p1")
    _ = output(110, "unmark sw1 p1")
    message =
      "no notice for sw1 p1: it was marked until 2026-04-21 00:00 UTC, after the notice was given"
    given_at = each(day(91), day(110) - 1s)
    expect refusal(111, "notice sw1 p1 --given {given_at}") == message
    write_file("list.csv", "action,switch,port\nnotice,sw1,p1\n")
    expect refusal(111, "apply list.csv --given {given_at}").ends_with(message)
    _ = output(111, "notice sw1 p1 --given {day(110)}")
  })
}

test "a sheet that comes back late dates its notices, and no other step" with scenarios {
  with_tool(() => {
    for on in [0, 30, 60, 90, 97, 104, 111] {
      _ = feed(on, ["p1,down,0", "p2,down,0", "p3,down,0", "p4,up,0"], booted: -1)
    }

    _ = output(111, "notice sw1 p1 --given {day(97)}")
    expect refusal(111, "notice sw1 p3 p4 --given {day(104)}").contains("link")
    expect output(111, "worklist") == """
      Closet 3W
        inspect  sw1  p4  quiet for 111 days, but its link is up: see what's plugged in
        notice   sw1  p2  quiet for 111 days
        notice   sw1  p3  quiet for 111 days
        trial    sw1  p1  quiet for 111 days, on notice since 2026-04-08

      """
    write_file("list.csv", "action,switch,port\ninspect,sw1,p4\nnotice,sw1,p2\ntrial,sw1,p1\n")
    expect output(111, "apply list.csv --given {day(97) + 1s}") == """
      sw1 p2 is on notice since 2026-04-08.
      sw1 p1 is on trial. Shut it down: the trial counts from the first export that shows that.
      Steps recorded: 2. Rows skipped: 1.

      """
    expect output(111, "show sw1 p2").lines()[2..4] == [
      "Stage            on notice since 2026-04-08",
      "Status           needs 1 more quiet day before trial",
    ]
    expect output(111, "cancel sw1 p1 p2") == """
      sw1 p1 starts its count again. It was on trial shutdown since 2026-04-22: make sure that it's enabled and patched.
      sw1 p2 starts its count again. It was on notice since 2026-04-08: withdraw the notice.

      """
  })
}

test "a list is refused if its time is in the future, or is wrong for one of its notices"
    with scenarios {
  with_tool(() => {
    feed_90_days(["p1,down,0", "p2,down,0"])
    for department in ["Lab", "ICU"] { _ = label(95, ["sw1,p2,,,{department}"]) }
    write_file("list.csv", output(99, "worklist --csv"))
    expect refusal(99, "apply list.csv --given {day(94)}")
      .starts_with("list.csv: line 3: no notice for sw1 p2: its label changed")
    write_file("empty.csv", "action,switch,port\n")
    expect refusal(99, "apply {each("list", "empty")}.csv --given {day(100)}")
      == "a notice can't date from 2026-04-11 00:00 UTC, which is in the future"
  })
}

test "a list may have a port's notice and then its trial, if the wait has been served"
    with scenarios {
  with_tool(() => {
    for on in [0, 30, 60, 90, 104] { _ = feed(on, ["p1,down,0"]) }
    write_file("list.csv", "action,switch,port\nnotice,sw1,p1\ntrial,sw1,p1\n")
    expect refusal(104, "apply list.csv --given {day(91)}")
      == "list.csv: line 3: no trial for sw1 p1: needs 1 more quiet day before trial"
    expect output(104, "apply list.csv --given {day(90)}").contains("Steps recorded: 2.")
  })
}
