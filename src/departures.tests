// An emergency port goes missing from the east closet while the switch beside it moves about. Each
// closet also has a switch that never moves, to show whether it's held.
import ./cabling { Cabling }
import ./exports { Unit }
import ./harness { see }
import ./ledger { Ledger }
import ./policy { Policy }
import ./samples { day, seen }

type Closet = east | west | north | south

// Each takes two days. New hardware is always confirmed at once, since nothing else links it.
data Move { to: Closet, is_renamed: Bool, is_new_hardware: Bool, is_confirmed: Bool }

type Moves = List<Move> where it.size <= 5

type Site {
  ledger: Ledger = Ledger(),
  today: Int = 0,
  mover: Unit = Unit { closet: "east", name: "sw", serial: "M" },
  is_confirmed: Bool = true,  // Once a move isn't, no later one is under that name.
  is_port_exported: Bool = true,
}

fn Site.add(edit self, unit: Unit) { see(edit @ledger, unit, ["p1"], seen(@today)) }

fn Site.export(edit self) {
  for _ in 0..2 {
    @today += 1
    @add(copy @mover)
    for closet in Closet.all {
      @add(Unit { closet: closet.name, name: closet.name, serial: closet.name })
    }

    if @is_port_exported { @add(Unit { closet: "east", name: "marked", serial: "E" }) }
  }
}

fn Site.move(edit self, move: Move) {
  was = copy @mover
  is_confirmed = @is_confirmed and (move.is_confirmed or move.is_new_hardware)
  @mover.closet = move.to.name
  if move.is_renamed { @mover.name = "sw{@today}" }
  if move.is_new_hardware and is_confirmed { @mover.serial = "M{@today}" }
  @export()
  if @mover == was { return }
  if is_confirmed {
    _ = @ledger.replace_switch(was.name, @mover.name, Cabling {}, false, day(@today))
  }

  @is_confirmed = is_confirmed or move.is_renamed
}

fn Site.held_closets(self) -> List<Closet> {
  Closet.all.filter(closet => @ledger.status(closet.name, "p1", day(@today)) == :held)
}

test "a switch takes a hold with it just if it was in the closet since the port last answered" (
  before: Moves,
  after: Moves,
) {
  var site = Site {}
  site.ledger.policy = Policy { quiet_days: 1 }
  site.export()
  _ = site.ledger.mark("marked", "p1", :emergency, day(site.today))
  for move in before { site.move(move) }

  site.is_port_exported = false
  var may_have_cable = site.mover.closet == "east"
  for move in after {
    site.move(move)
    may_have_cable = may_have_cable or move.to is :east
    expect site.held_closets()
      == Closet.all.filter(closet => closet is :east or (closet == move.to and may_have_cable))
    expect site.ledger.holds(day(site.today)).missing.size == 1
  }

  site.is_port_exported = true
  site.export()
  expect site.held_closets().is_empty()
}
