// `notice`, `trial` and `release`, the policy that they wait by, and what calls them off.
import server/scenarios { write_file }
import ../main { export, feed, feed_90_days, output, refusal, with_tool }
import ../samples { day }

test "a port is released only after each wait" with scenarios {
  with_tool(() => {
    for on in [1, 30, 60, 90] { _ = feed(on, ["p1,down,5"]) }
    expect refusal(91, "notice sw1 p1")
      == "no notice for sw1 p1: needs 1 more quiet day before notice"
    _ = feed(91, ["p1,down,5"])
    expect refusal(91, "release sw1 p1") == "no release for sw1 p1: ready for notice"
    expect refusal(102, "notice sw1 p1") == "no notice for sw1 p1: no current export"
    expect output(92, "notice sw1 p1").starts_with("sw1 p1 is on notice.")
    _ = feed(105, ["p1,down,5"])
    expect refusal(106, "trial sw1 p1")
      == "no trial for sw1 p1: needs 1 more quiet day before trial"
    _ = feed(106, ["p1,down,5"])
    expect output(106, "trial sw1 p1").starts_with("sw1 p1 is on trial.")
    _ = feed(140, ["p1,down,5"])
    expect refusal(140, "release sw1 p1").ends_with("doesn't show it shut down")
    for on in [141, 170] { _ = feed(on, ["p1,disabled,5"]) }
    expect refusal(171, "release sw1 p1").ends_with("needs 1 more quiet day before release")
    _ = feed(171, ["p1,disabled,5"])
    expect output(171, "release sw1 p1") == "sw1 p1 is released. Its cable can be removed.\n"
  })
}

test "the policy is remembered, and a stricter one applies to pending releases" with scenarios {
  with_tool(() => {
    _ = output(0, "policy --quiet-days 50 --notice-days 2 --trial-days 3 --max-gap-days 60")
    expect output(0, "policy --fresh-days 5").words().list().join(" ")
      == "quiet-days 50 notice-days 2 trial-days 3 max-gap-days 60 fresh-days 5"
    for on in [0, 50] { _ = feed(on, ["p1,down,5"]) }
    _ = output(50, "notice sw1 p1")
    _ = feed(52, ["p1,down,5"])
    _ = output(52, "policy --quiet-days 400")
    expect refusal(52, "trial sw1 p1").ends_with("needs 348 more quiet days before trial")
    expect refusal(52, "policy --trial-days 0", 2).contains("--trial-days")
  })
}

test "traffic or a mark calls off a release, and says what to undo" with scenarios {
  with_tool(() => {
    feed_90_days(["p1,down,5", "p2,down,5"])
    _ = output(90, "notice sw1 p1 p2")
    undo = "It was on notice since 2026-04-01: withdraw the notice.\n"
    expect feed(91, ["p1,down,6"]).ends_with("CANCELED: sw1 p1 in 3W had traffic. {undo}")
    expect refusal(91, "trial sw1 p1").ends_with("needs 90 more quiet days before notice")
    expect output(91, "mark emergency sw1 p2") == "sw1 p2 is marked emergency. {undo}"
    expect refusal(91, "notice sw1 p2") == "no notice for sw1 p2: marked emergency"
  })
}

test "an objection restarts the count" with scenarios {
  with_tool(() => {
    feed_90_days(["p1,down,5"])
    expect output(90, "cancel sw1 p1") == "sw1 p1 starts its count again.\n"
    expect output(90, "show sw1 p1").contains("Proven quiet     0 days")
  })
}

test "time before an objection never counts, though its readings come afterward" with scenarios {
  with_tool(() => {
    _ = feed(0, ["p1,down,5"])
    _ = output(110, "cancel sw1 p1")
    for on in [30, 60, 90, 110] { write_file("{on}.csv", export(on, ["p1,down,5"])) }
    expect output(110, "import 30.csv 60.csv 90.csv 110.csv")
      == "Imported 4 readings.\n  4  quiet\n"
    expect output(110, "worklist") == "There's nothing to do.\n"
    expect refusal(110, "notice sw1 p1 --given {day(91)}")
      .ends_with("needs 90 more quiet days before notice")
    for on in [140, 170, 199] { _ = feed(on, ["p1,down,5"]) }
    expect output(199, "worklist") == "There's nothing to do.\n"
    _ = feed(200, ["p1,down,5"])
    expect output(200, "worklist") == "Closet 3W\n  notice  sw1  p1  quiet for 90 days\n"
    expect refusal(200, "notice sw1 p1 --given {day(199)}").ends_with("needed 1 more quiet day")
    expect output(200, "show sw1 p1").ends_with("  2026-04-21 00:00 UTC to 2026-07-20 00:00 UTC\n")
  })
}

test "an objection under a switch's old name restarts the count under its new one" with scenarios {
  with_tool(() => {
    feed_90_days(["p1,down,5"])
    for on in [97, 127, 157, 187] { _ = feed(on, ["p1,down,5"], "3W,sw2,A") }
    _ = output(187, "cancel sw1 p1")
    expect refusal(187, "notice sw2 p1").contains("used under its switch's other name")
    _ = output(187, each("replace sw1 sw2", "retire sw1"))
    expect refusal(187, "notice sw2 p1").ends_with("needs 90 more quiet days before notice")
  })
}
