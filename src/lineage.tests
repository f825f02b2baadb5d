// Three cables pass from one piece of hardware to the next. Each piece has had up to three names,
// and `replace` is given just one of them. The first cable is the emergency socket's.
import ./cabling { Cabling }
import ./exports { Unit }
import ./harness { see }
import ./ledger { Ledger }
import ./names { key }
import ./policy { Policy }
import ./samples { day, seen }

type Index = Int where 0 <= it <= 2

data Hardware {
  renamings: Index,
  is_side_by_side: Bool,
  replaced: Index,    // The name that `replace` is given, if it has had that many.
  first_port: Index,  // Where the first cable is. The others follow it round.
}

type Lineage = List<Hardware> where 2 <= it.size <= 4

// A switch under one of its names. Each has a closet to itself.
data Record { unit: Unit, hardware: Hardware }

fn Record.port(self, cable: Index) -> Text { "p{(@hardware.first_port + cable) % 3}" }

type Site { ledger: Ledger = Ledger(), today: Int = 0, records: List<Record> = [] }

fn Site.export(edit self, unit: Unit) {
  @today += 1
  see(edit @ledger, unit, ["p0", "p1", "p2"], seen(@today))
}

// Returns the record that takes part in its replacements.
fn Site.install(edit self, serial: Str, hardware: Hardware) -> Record {
  var added = List<Record>()
  for number in 0..=hardware.renamings {
    name = "{serial}-{number}"
    added.push(Record { unit: Unit { closet: name, name, serial }, hardware })
  }

  for round in 0..2 * added.size {
    @export(added[if hardware.is_side_by_side { round % added.size } else { round / 2 }].unit)
  }

  @records += added
  added[hardware.replaced % added.size]
}

fn Site.replace(edit self, from: Record, to: Record) {
  moves = Map.of([0, 1, 2], cable => (key(from.port(cable)), key(to.port(cable))))
  _ = @ledger.replace_switch(from.unit.name, to.unit.name, Cabling { moves }, false, day(@today))
  @records.retain(record => record != from)
}

fn Site.mark(edit self, pick: u8) {
  record = @records[Int(pick) % @records.size]
  _ = @ledger.mark(record.unit.name, record.port(0), :emergency, day(@today))
}

fn Site.check(self) {
  for record in @records {
    status =
      [0, 1, 2].map(cable => @ledger.status(record.unit.name, record.port(cable), day(@today)))
    expect status[0] is :marked(_) | :marked_elsewhere | :held
    expect status[1..].all(other => other is :ready(_) | :held)
  }
}

// The socket is marked after this many replacements, under any name that's then on record.
fn play(lineage: [Hardware], marked_after: Int, pick: u8) -> Site {
  var site = Site {}
  site.ledger.policy = Policy { quiet_days: 1, fresh_days: 1000 }
  var last = site.install("S0", lineage[0])
  for number in 1..lineage.size {
    if number - 1 == marked_after { site.mark(pick) }
    next = site.install("S{number}", lineage[number])
    site.replace(last, next)
    last = next
  }

  if marked_after >= lineage.size - 1 { site.mark(pick) }
  site
}

test "a marked socket is blocked in each of its ports, and no other is, whichever name is replaced" (
  lineage: Lineage,
  marked_after: Index,
  pick: u8,
) {
  play(lineage, marked_after, pick).check()
}
