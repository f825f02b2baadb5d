// No release may outlast traffic that has been imported, whatever name it was exported under.
// The cable in p1 is sometimes used, and the one in p2 never is.
import ./exports { Snapshot, Unit }
import ./ledger { Ledger, Refusal }
import ./policy { Policy }
import ./reading { Reading }
import ./samples { day, seen }
import ./worklist

const first_unit = Unit { closet: "3W", name: "sw", serial: "A" }

// What happens between one export and the next.
data Day<T> { change: T, restarts: Bool, has_frame: Bool }

type Site {
  ledger: Ledger = Ledger(),
  today: Int = 0,
  unit: Unit = first_unit,
  booted_at: Moment = day(-100),
  received: [u64; 2] = [5, 5],
  was_used: Bool = false,
}

// Both ports are due for their trial, and their readings never get too old.
fn Site.new() -> Site {
  var site = Site {}
  site.ledger.policy = Policy { quiet_days: 1, notice_days: 1, fresh_days: 1000 }
  for on in 1..=3 {
    site.add(site.next_export(restarts: false, has_frame: false))
    if on != 2 { continue }
    for port in ["p1", "p2"] { site.ledger.advance("sw", port, :notice, day(on)) }
  }

  site
}

fn Site.next_export(edit self, restarts: Bool, has_frame: Bool) -> Snapshot {
  @today += 1
  if restarts {
    @booted_at = day(@today) - 1m * @today  // No two uptimes are the same.
    @received = [0, 0]
  }

  if has_frame {
    @received[0] += 64
    @was_used = true
  }

  var readings = List<(Text, Reading)>()
  for index, count in @received {
    reading = Reading { ..seen(@today, count), booted_at: @booted_at, zeroed_at: @booted_at }
    readings.push(("p{index + 1}", reading))
  }

  Snapshot { unit: @unit, at: day(@today), readings }
}

fn Site.add(edit self, export: Snapshot) { _ = @ledger.add_snapshots([export]) }

fn Site.offers_trial(self, name: Str, port: Str) -> Bool {
  sheet = worklist.report(@ledger, day(@today), none, as_csv: true)
  is_listed = sheet.contains(",trial,{name},{port},")
  var tried = copy @ledger
  tried.advance(name, port, :trial, day(@today)) catch Refusal(_) {
    expect not is_listed
    return false
  }

  expect is_listed
  true
}

type Renaming = nothing | switch | closet | back_to_first

test "no trial is offered after traffic, while renamings are unconfirmed" (
  days: List<Day<Renaming>>,
) {
  var site = Site(), has_first_record = true
  for Day { change, restarts, has_frame } in days {
    match change {
      :nothing => {}
      :switch => site.unit.name = "sw{site.today}"
      :closet => site.unit.closet = "c{site.today}"
      :back_to_first => site.unit = first_unit
    }

    // A switch that's listed in another closet starts with no evidence.
    if site.unit.name == "sw" and site.unit != first_unit { has_first_record = false }
    site.add(site.next_export(restarts, has_frame))
    expect site.offers_trial("sw", "p1") == (has_first_record and not site.was_used)
    expect site.offers_trial("sw", "p2") == has_first_record
  }
}
