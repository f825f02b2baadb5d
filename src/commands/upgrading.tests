// Ledgers that earlier versions wrote.
import server/scenarios { write_file }
import ../main { feed, label, output, shown_label, with_tool }
import ../samples { day }

// sw1 has p1 marked, and was renamed on day 10. sw2 has p1 on notice, and its answer of day 90 was
// repeated on day 100.
const first_layout: [u8] = embed "../golden/first_layout.bin"

test "a ledger in the first layout opens with its evidence, marks and stages" with scenarios {
  with_tool(() => {
    write_file("quietports.ledger", first_layout)
    for _ in 0..2 {
      expect output(105, "worklist") == """
        Closet 3W
          trace  sw1  p1  emergency port in no current export: this holds the closet's proposals
          check  sw1      last seen 2026-01-01 00:00 UTC: export, replace or retire it

        Closet 10E
          notice  sw2  p2  quiet for 90 days

        """
      expect output(105, "show sw2 p1").contains("on notice since 2026-04-01")
      expect output(105, "show sw-3west p1").contains("Proven quiet     90 days")
      _ = output(105, "policy")  // This saves it in today's layout.
    }
  })
}

// sw1 and sw3 last answered on day 90. sw3's answer was repeated on day 97, and sw1 was replaced on
// day 98.
const without_last_readings: [u8] = embed "../golden/without_last_readings.bin"

test "an older ledger knows of its ports' repeats, but not a replaced switch's" with scenarios {
  with_tool(() => {
    write_file("quietports.ledger", without_last_readings)
    expect feed(104, ["p1,down,5"], "4E,sw3,C", booted: 94).ends_with("1  traffic\n")
    expect feed(104, ["p1,down,5"], booted: -86).ends_with("1  first seen\n")
  })
}

// sw1 p1 was put on notice on day 90, and last read on day 104.
const without_labels: [u8] = embed "../golden/without_labels.bin"

test "a ledger from before labels opens with none" with scenarios {
  with_tool(() => {
    write_file("quietports.ledger", without_labels)
    expect shown_label(104, "sw1 p1") is none
    expect label(104, ["sw1,p1,W11,301,Lab"]) == "Labels set: 1. Labels cleared: 0.\n"
    expect output(104, "trial sw1 p1").starts_with("sw1 p1 is on trial.")
  })
}

// sw1 p1 was quiet from day 0 to day 104, and was then labeled.
const without_label_dates: [u8] = embed "../golden/without_label_dates.bin"

test "a ledger from before label changes were dated opens with none" with scenarios {
  with_tool(() => {
    write_file("quietports.ledger", without_label_dates)
    expect output(104, "notice sw1 p1 --given {day(90)}")
      == "sw1 p1 is on notice since 2026-04-01. [W11, 301, Lab]\n"
  })
}

// sw1 was renamed sw2, whose p1 is marked, and was replaced by sw3 on day 104. sw5 was last read on
// day 0. On day 100 its p1 was canceled, and its p2 unmarked.
const without_limits: [u8] = embed "../golden/without_limits.bin"

test "an older ledger has no time for a cancel or an unmark, but knows what replace left"
    with scenarios {
  with_tool(() => {
    write_file("quietports.ledger", without_limits)
    expect output(104, "worklist --closet 4E")
      == "Closet 4E\n  notice  sw3  p2  quiet for 90 days\n"
    for on in [30, 60, 90, 104] { _ = feed(on, ["p1,down,5", "p2,down,5"], "5S,sw5,E") }
    _ = output(104, "notice sw5 p1 p2 --given {day(90)}")
  })
}

// sw1 p1 was put on notice on day 90. sw2 replaced it on day 95, and sw3 replaced that on day 100.
// Only the first of these ledgers has a time for each successor, and the counts that sw1 had.
const with_split_successor: [u8] = embed "../golden/with_split_successor.bin"
const without_successor_times: [u8] = embed "../golden/without_successor_times.bin"

test "an older ledger still takes a replaced switch's late export to its successor" with scenarios {
  with_tool(() => {
    has_counts = each(true, false)
    saved = if has_counts { with_split_successor } else { without_successor_times }
    write_file("quietports.ledger", saved)
    if each(true, false) { _ = output(100, "policy") }  // This saves it in today's layout.
    if has_counts {
      expect feed(95, ["p1,down,5"]).ends_with("1  skipped: no newer than the port's latest\n")
    }

    expect feed(92, ["p1,down,6"]).contains("CANCELED: sw3 p1 in 3W had traffic")
  })
}
