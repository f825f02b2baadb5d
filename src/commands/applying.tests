// `apply`, which records a saved work list.
import csv
import server/scenarios { read_file_bytes, write_file }
import ../main { feed_90_days, label, output, refusal, set_up_hospital, with_tool }

test "a saved work list is recorded as the single commands would record it" with scenarios {
  with_tool(() => {
    set_up_hospital()
    _ = label(140, ["sw1,p2,W12,,ICU", "sw2,p3,,301,"])
    write_file("list.csv", output(140, "worklist --csv"))
    write_file("copy", read_file_bytes("quietports.ledger") else panic("the imports saved it"))
    commands = ["notice sw1 p2 p10", "trial sw2 p1", "release sw2 p3"]
    lines = commands.map(command => output(140, "--ledger copy {command}")).join("")
    expect output(140, "apply list.csv") == "{lines}Steps recorded: 4. Rows skipped: 3.\n"
    expect read_file_bytes("quietports.ledger") == read_file_bytes("copy")
  })
}

fn refusal_of_list(text: Str) -> Text {
  write_file("list.csv", text)
  refusal(90, "apply list.csv").trim_prefix("list.csv: ")
}

test "a list is refused at its first bad line, whatever is wrong further on" with scenarios {
  with_tool(() => {
    feed_90_days(["p1,down,5", "p2,down,5"])
    _ = label(90, ["sw1,p2,W12,301,Lab"])
    faults: List<(Text, Text)> = [
      ("unplug,sw1,p2,301", `"action" is unknown: unplug`),
      (",sw1,p2,301", `"action" is blank`),
      ("notice,sw1,,", `"port" is blank`),
      (`notice,sw"1,p2,301`, "{csv.ErrorKind.bare_quote.message()}"),
      ("notice,sw9,p2,301", "there's no switch named sw9"),
      ("trial,sw1,p2,301", "no trial for sw1 p2: ready for notice"),
      ("notice,sw1,P1,", "no notice for sw1 P1: needs 14 more quiet days before trial"),
      ("notice,sw1,p2,", "the label differs: sw1 p2 now has [W12, 301, Lab]"),
      ("trial,sw1,p1,301", "the label differs: sw1 p1 now has none"),
    ]
    for (first, reason) in faults {
      for (second, _) in faults {
        expect refusal_of_list("action,switch,port,room\nnotice,sw1,p1,\n{first}\n{second}\n")
          == "line 3: {reason}"
      }
    }

    expect refusal_of_list("switch,port\n") == `line 1: there's no column "action"`
  })
}

test "each label column that a list has must match, in any case, but only for a step"
    with scenarios {
  with_tool(() => {
    feed_90_days(["p1,down,5"])
    _ = label(90, ["sw1,p1,W11,3a,Lab"])
    (column, part) = each(("socket", "w11"), ("room", "3A"), ("department", "LAB"))
    header = "action,switch,port,{column}\ninspect,sw1,p1,other\n"
    expect refusal_of_list("{header}notice,sw1,p1,{each("", "other")}")
      .starts_with("line 3: the label")
    write_file("list.csv", "{header}Notice,SW1,p1,{part}")
    expect output(90, "apply list.csv") == """
      SW1 p1 is on notice. Tag its socket and tell the department. [W11, 3a, Lab]
      Steps recorded: 1. Rows skipped: 1.

      """
  })
}
