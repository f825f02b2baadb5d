// `notice`, `trial` and `release`, the policy that they wait by, and what calls them off.
import server/scenarios { write_file }
import ../main { export, feed, feed_90_days, output, refusal, with_tool }
import ../samples { day }

test "a port is released only after each wait" with scenarios {
  with_tool(() => {
    for on in [1, 30, 60, 90] { _ = feed(on, ["p1,down,5"]) }
    expect refusal(91, "notice sw1 p1")
      == "no notice for sw1 p1: needs 1 more quiet day before notice"
    _ = feed(91, ["p1,down,5"])
    expect refusal(91, "release sw1 p1") == "no release for sw1 p1: ready for notice"
    expect refusal(102, "notice sw1 p1") == "no notice for sw1 p1: no current export"
    expect output(92, "notice sw1 p1").starts_with("sw1 p1 is on notice.")
    _ = feed(105, ["p1,down,5"])
    expect refusal(106, "trial sw1 p1")
      == "no trial for sw1 p1: needs 1 more quiet day before trial"
    _ = feed(106, ["p1,down,5"])
    expect output(106, "trial sw1 p1").starts_with("sw1 p1 is on trial.")
    _ = feed(140, ["p1,down,5"])
    expect refusal(140, "release sw1 p1").ends_with("doesn't show it shut down")
    for on in [141, 170] { _ = feed(on, ["p1,disabled,5"]) }
    expect refusal(171, "release sw1 p1").ends_with("needs 1 more quiet day before release")
    _ = feed(171, ["p1,disabled,5"])
    expect output(171, "release sw1 p1") == "sw1 p1 is released. Its cable can be removed.\n"
  })
}

test "the policy is remembered, and a stricter one applies to pending releases" with scenarios {
  with_tool(() => {
    _ = output(0, "policy --quiet-days 50 --notice-days 2 --trial-days 3 --max-gap-days 60")
    expect output(0, "policy --fresh-days 5").words().list().join(" ")
      == "quiet-days 50 notice-days 2 trial-days 3 max-gap-days 60 fresh-days 5"
    for on in [0, 50] { _ = feed(on, ["p1,down,5"]) }
    _ = output(50, "notice sw1 p1")
    _ = feed(52, ["p1,down,5"])
    _ = output(52, "policy --quiet-days 400")
    expect refusal(52, "trial sw1 p1").ends_with("needs 348 more quiet days before trial")
    expect refusal(52, "policy --trial-days 0", 2).contains("--trial-days")
  })
}

test "traffic or a mark calls off a release, and says what to undo" with scenarios {
  with_tool(() => {
    feed_90_days(["p1,down,5", "p2,down,5"])
    _ = output(90, "notice sw1 p1 p2")
    undo = "It was on notice since 2026-04-01: withdraw the notice.\n"
    expect feed(91, ["p1,down,6"]).ends_with("CANCELED: sw1 p1 in 3W had traffic. {undo}")
    expect refusal(91, "trial sw1 p1").ends_with("needs 90 more quiet days before notice")
    expect output(91, "mark emergency sw1 p2") == "sw1 p2 is marked emergency. {undo}"
    expect refusal(91, "notice sw1 p2") == "no notice for sw1 p2: marked emergency"
  })
}

test "an objection restarts the count" with scenarios {
  with_tool(() => {
    feed_90_days(["p1,down,5"])
    expect output(90, "cancel sw1 p1") == "sw1 p1 starts its count again.\n"
    expect output(90, "show sw1 p1").contains("Proven quiet     0 days")
  })
}

test "time before an objection never counts, though its readings come afterward" with scenarios {
  with_tool(() => {
    _ = feed(0, ["p1,down,5"])
    _ = output(110, "cancel sw1 p1")
    for on in [30, 60, 90, 110] { write_file("{on}.csv", export(on, ["p1,down,5"])) }
    expect output(110, "import 30.csv 60.csv 90.csv 110.csv")
      == "Imported 4 readings.\n  4  quiet\n"
    expect output(110, "worklist") == "There's nothing to do.\n"
    expect refusal(110, "notice sw1 p1 --given {day(91)}")
      .ends_with("needs 90 more quiet days before notice")
    for on in [140, 170, 199] { _ = feed(on, ["p1,down,5"]) }
    expect output(199, "worklist") == "There's nothing to do.\n"
    _ = feed(200, ["p1,down,5"])
    expect output(200, "worklist") == "Closet 3W\n  notice  sw1  p1  quiet for 90 days\n"
    expect refusal(200, "notice sw1 p1 --given {day(199)}").ends_with("needed 1 more quiet day")
    expect output(200, "show sw1 p1").ends_with("  2026-04-21 00:00 UTC to 2026-07-20 00:00 UTC\n")
  })
}

test "an objection under a switch's old name restarts the count under its new one" with scenarios {
  with_tool(() => {
    feed_90_days(["p1,down,5"])
    for on in [97, 127, 157, 187] { _ = feed(on, ["p1,down,5"], "3W,sw2,A") }
    _ = output(187, "cancel sw1 p1")
    expect refusal(187, "notice sw2 p1").contains("used under its switch's other name")
    _ = output(187, each("replace sw1 sw2", "retire sw1"))
    expect refusal(187, "notice sw2 p1").ends_with("needs 90 more quiet days before notice")
  })
}

// sw1's export for a day, with each port as "name,link,in,out,cleared". sw2 may be beside it.
fn with_clearings(on: Int, ports: [Str], has_sw2: Bool = true) -> List<Text> {
  (time, uptime) = (day(on), (on + 100) * 86_400)
  own = ports.map(port => "{time},{uptime},3W,sw1,A,{port}")
  if not has_sw2 { return own }
  own + ["p1,down", "p2,up"].map(port => "{time},{uptime},10E,sw2,B,{port},0,0,")
}

fn import_rows(on: Int, rows: [Text]) -> Text {
  header = "time,uptime,closet,switch,serial,port,link,in,out,cleared"
  write_file("rows.csv", "{header}\n{rows.join("\n")}\n")
  output(on, "import rows.csv")
}

test "under a short policy, each port ends where its clearings and traffic put it" with scenarios {
  with_tool(() => {
    expect output(14, "policy --quiet-days 10 --notice-days 2 --trial-days 3")
      == "quiet-days    10\nnotice-days   2\ntrial-days    3\nmax-gap-days  35\nfresh-days    10\n"

    // p4 and p5 are cleared on day 6, but only p4's rows say so.
    idle: List<Str> = ["p1,down,5,5,", "p2,down,5,5,", "p3,down,5,5,"]
    first = with_clearings(0, idle + ["p4,down,5,5,", "p5,down,5,5,"])
      + with_clearings(7, idle + ["p4,down,0,0,86400", "p5,down,0,0,"])
      + with_clearings(14, idle + ["p4,down,0,0,691200", "p5,down,0,0,"])
    expect import_rows(14, first) == """
      Imported 21 readings.
        12  quiet
         7  first seen
         1  not counted: counters cleared at an unknown time
         1  quiet since a restart or clearing

      """
    ports = ["p1", "p2", "p3"]
    expect output(14, "notice sw1 p1 p2 p3 --given {day(12)}")
      == ports.map(port => "sw1 {port} is on notice since 2026-01-13.\n").join("")
    shut_it = "Shut it down: the trial counts from the first export that shows that."
    expect output(14, "trial sw1 p1 p2 p3")
      == ports.map(port => "sw1 {port} is on trial. {shut_it}\n").join("")

    // p2 was used before it was shut down, and p3 was left enabled.
    tried: List<Str> = ["p1,disabled,5,5,", "p2,disabled,9,9,", "p3,down,5,5,"]
    next = with_clearings(15, tried + ["p4,down,0,0,777600", "p5,down,0,0,"], has_sw2: false)
      + with_clearings(18, tried + ["p4,down,0,0,1036800", "p5,down,0,0,"])
    expect import_rows(18, next) == """
      Imported 12 readings.
        11  quiet
         1  traffic
      CANCELED: sw1 p2 in 3W had traffic. It was on trial shutdown since 2026-01-15: make sure that it's enabled and patched.

      """
    expect output(18, "release sw1 p1") == "sw1 p1 is released. Its cable can be removed.\n"
    expect output(18, "worklist --closet 3w") == """
      Closet 3W
        enable     sw1  p2  its release was called off: make sure that it's enabled and patched
        notice     sw1  p4  quiet for 12 days
        notice     sw1  p5  quiet for 11 days
        shut down  sw1  p3  on trial shutdown since 2026-01-15, but enabled in the latest export

      """
    expect output(18, "summary") == """
      closet  ports  marked  counting  unobserved  blocked  candidate  notice  trial  released  recoverable
      3W          5       0         1           0        0          2       0      1         1            3
      10E         2       0         0           0        1          1       0      0         0            1
      total       7       0         1           0        1          3       0      1         1            4

      """
  })
}
