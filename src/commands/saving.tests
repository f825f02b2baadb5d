// The ledger's file, through damage, crashes and simultaneous runs.
import server/scenarios { check_all_or_nothing, check_concurrent, read_file_bytes, write_file }
import ../main { dated, export, feed, feed_90_days, output, refusal, with_tool, write_records }
import ../storage { Unreadable }

test "a missing or damaged ledger isn't taken for an empty one" with scenarios {
  with_tool(() => {
    expect refusal(0, "show sw1 p1", 2) == Unreadable.missing.message
    _ = feed(0, ["p1,down,5"])
    saved = read_file_bytes("quietports.ledger") else panic("the import saved it")
    for damaged in [saved.replace("3W", "3X"), []] {
      write_file("quietports.ledger", damaged)
      expect refusal(0, "import export.csv", 2) == Unreadable.damaged.message
    }
  })
}

test "whatever fails, an import is saved whole or not at all" with scenarios {
  with_tool(() => {
    _ = feed(0, ["p1,down,5"])
    write_file("next.csv", export(7, ["p1,down,5"]))
    check_all_or_nothing(dated(7, "import next.csv"))
  })
}

test "whatever fails, any other command's change is saved whole or not at all" with scenarios {
  with_tool(() => {
    feed_90_days(["p1,down,5", "p2,down,5"])
    _ = feed(90, ["p1,down,0", "p2,down,0"], "3W,sw2,B")
    write_records(["sw1,p1,W11,,", "sw1,p2,W12,,"])
    write_file("list.csv", "action,switch,port\nnotice,sw1,p1\nnotice,sw1,p2\n")
    command = each(
      "apply list.csv",
      "label records.csv",
      "mark uplink sw1 p1 p2",
      "notice sw1 p1 p2",
      "replace sw1 sw2",
      "retire sw1",
      "policy --quiet-days 5",
    )
    check_all_or_nothing(dated(90, command))
  })
}

table Concurrent | arguments: Str {
  import_traffic | "import traffic.csv"
  import_quiet   | "import quiet.csv"
  mark           | "mark emergency sw1 p1"
  notice         | "notice sw1 p1"
  label          | "label records.csv"
  apply          | "apply list.csv"
  show           | "show sw1 p1"
}

test "two commands at once act as if one ran after the other" (
  first: Concurrent,
  second: Concurrent,
) with scenarios {
  with_tool(() => {
    feed_90_days(["p1,down,5", "p2,down,5"])
    write_file("traffic.csv", export(91, ["p1,down,6"]))
    write_file("quiet.csv", export(91, ["p2,down,5"]))
    write_records(["sw1,p2,,,Lab"])
    write_file("list.csv", output(91, "worklist --csv"))
    check_concurrent(dated(91, first.arguments), dated(91, second.arguments))
  })
}
