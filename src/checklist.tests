// An unedited work list has to apply, whatever is in its names and labels.
import ./exports { Unit }
import ./harness { see }
import ./labels { LabeledPort }
import ./ledger { Ledger }
import ./samples { day, seen }

// Quotes, separators, and what a spreadsheet would take for a formula or a number.
const pieces: [Str] = ["'", "\"", ",", ";", "|", "=", "@", "+", "-", " ", "1", "É", "\u{feff}"]

type Piece = Int where 0 <= it < 13
type Word = List<Piece> where it.size <= 10

fn spell(word: Word) -> Text { word.map(piece => pieces[piece]).join("").trim() }

fn spell_name(word: Word) -> Text {
  if spell(word).is_empty() { "x" } else { spell(word) }
}

test "names and labels come back as they were written" (words: [Word; 6], is_long: Bool) {
  unit = Unit { closet: spell_name(words[0]), name: spell_name(words[1]), serial: "A" }
  label = Label { socket: spell(words[2]), room: spell(words[3]), department: spell(words[4]) }

  // The separator is guessed from the first 20 rows.
  ports = List.filled_by(if is_long { 21 } else { 1 }, n => spell_name(words[5]) + "1".repeat(n))
  var ledger = Ledger()
  for on in [0, 30, 60, 90] { see(edit ledger, unit, ports, seen(on)) }

  records = ports.map(port_name => LabeledPort { switch_name: unit.name, port_name, label })
  _ = ledger.label_ports(records, day(90))
  ledger.apply(parse(worklist.report(ledger, day(90), none, as_csv: true)), day(90))
  expect ports.all(port => ledger.socket_named(unit.name, port).stage == :noticed(day(90)))
}
