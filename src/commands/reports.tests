// `worklist` and `summary`.
import server/scenarios
import ../main { feed, feed_90_days, output, refusal, set_up_hospital, with_tool }

test "the work list has each closet's tasks, in order" with scenarios {
  with_tool(() => {
    set_up_hospital()
    expect output(140, "worklist") == """
      Closet 3W
        inspect  sw1  p4   quiet for 140 days, but its link is up: see what's plugged in
        notice   sw1  p2   quiet for 140 days
        notice   sw1  p10  quiet for 140 days

      Closet 10E
        check      sw3      last seen 2026-01-01 00:00 UTC: export, replace or retire it
        trial      sw2  p1  quiet for 140 days, on notice since 2026-04-01
        shut down  sw2  p2  on trial shutdown since 2026-04-15, but enabled in the latest export
        release    sw2  p3  quiet for 140 days, on trial shutdown since 2026-04-15

      """
    expect output(151, "worklist --closet 3w --csv").lines() == [
      "closet,action,switch,port,reason,socket,room,department",
      "3W,trace,sw1,p5,emergency port in no current export: this holds the closet's proposals,,,",
      `3W,check,sw1,,"last seen 2026-05-21 00:00 UTC: export, replace or retire it",,,`,
    ]
    expect refusal(140, "worklist --closet 9Z") == "there's no closet named 9Z"
  })
}

test "a pending release is listed to be checked if its port is used under a new name"
    with scenarios {
  with_tool(() => {
    feed_90_days(["p1,down,5", "p2,down,5"])
    _ = output(90, "notice sw1 p1")
    _ = feed(91, ["p1,down,6", "p2,down,6"], "3W,sw2,A")
    expect output(91, "worklist") == """
      Closet 3W
        check  sw1  p1  on notice since 2026-04-01, but used under its switch's other name: run `replace`

      """
    expect output(91, "summary").words().list().join(" ").ends_with("total 4 0 2 0 2 0 0 0 0 0")
  })
}

test "the summary counts each port once" with scenarios {
  with_tool(() => {
    set_up_hospital()
    expect output(140, "summary") == """
      closet  ports  marked  counting  unobserved  blocked  candidate  notice  trial  released  recoverable
      3W          5       1         1           0        1          2       0      0         0            2
      10E         5       0         0           1        0          0       1      2         1            3
      total      10       1         1           1        1          2       1      2         1            5

      """
  })
}
