// Where the cables of a replaced switch went.
import ./rows { BadLine }
import ./names { NameKey, key }

// Lists only the cables whose port has a different name on the new switch.
pub data Cabling { moves: Map<NameKey, NameKey> = Map() }

// A cable keeps its port's name, unless it was moved or another cable took its place.
pub fn Cabling.destination(self, old_port: NameKey) -> NameKey? {
  claim if @moves.has(old_port) {
    result == @moves.get(old_port)
  } else if any _, taken in @moves { taken == old_port } {
    result is none
  } else {
    result == old_port
  }

  if @moves.get(old_port) is some(new_port) { return new_port }
  if @moves.any((_, taken) => taken == old_port) { none } else { old_port }
}

// Reads CSV with the columns `old` and `new`.
pub fn parse(text: Str) -> Cabling {
  var cabling = Cabling {}
  rows.each_row(text, ["old", "new"], row => {
    (from, to) = (key(row.name("old")), key(row.name("new")))
    if cabling.moves.has(from) { fail row.bad_cell("old", "is listed twice") }
    if cabling.moves.any((_, taken) => taken == to) { fail row.bad_cell("new", "is listed twice") }
    cabling.moves[from] = to
  })

  cabling
}

expect parse("old,new\np1,p2\nP1,p3") fails BadLine { line: 3, problem: `"old" is listed twice` }
expect parse("old,new\np1,p3\np2,p3") fails BadLine { line: 3, problem: `"new" is listed twice` }
