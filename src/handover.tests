// What `replace` prints, for each way in which it can call off a release.
import ./cabling
import ./exports { Unit }
import ./harness { see }
import ./labels { Label, LabeledPort }
import ./ledger { Ledger }
import ./policy { Policy }
import ./reading { Reading }
import ./reports
import ./samples { day, seen }
import ./socket { Step }

const old_unit = Unit { closet: "3W", name: "sw1", serial: "A" }
const new_unit = Unit { closet: "4E", name: "Sw2", serial: "B" }

type Steps = Int where 0 <= it <= 3

// What happens to a cable on its way to the new switch.
type Fate = quiet | used | used_in_between | used_before_first_seen | marked

// The steps that a cable's old port has taken, and those that its new port has taken by itself.
data Cable { old_steps: Steps, new_steps: Steps, fate: Fate }

fn shut_down(on: Int, received: u64 = 0) -> Reading { seen(on, received, link: :disabled) }

// A port is first seen on one day, and read on the next three, which each allow a step. It's
// labeled with its own name.
fn Ledger.take_steps(edit self, unit: Unit, port: Str, first_on: Int, steps: Steps) {
  see(edit self, unit, [port], shut_down(first_on))
  labeled = LabeledPort { switch_name: unit.name, port_name: port, label: Label { socket: port } }
  _ = @label_ports([labeled], day(first_on))
  for done, step in Step.all {
    see(edit self, unit, [port], shut_down(first_on + done + 1))
    if done < steps { @advance(unit.name, port, step, day(first_on + done + 1)) }
  }
}

fn canceled_line(port: Str, label: Str, first_on: Int, steps: Steps) -> Text {
  date = "2026-01-{(1 + first_on + steps).zero_pad(2)}"
  sentence = match steps {
    0 => return ""
    1 => "on notice since {date}: withdraw the notice"
    2 => "on trial shutdown since {date}: make sure that it's enabled and patched"
    else => "released on {date}: make sure that it's enabled and patched"
  }

  "CANCELED: Sw2 {port} in 4E. It was {sentence}. [{label}]\n"
}

test "replace prints just the releases that it calls off, in order" (cables: [Cable; 3]) {
  var ledger = Ledger(), marks = "", canceled = List<Text>()
  ledger.policy = Policy { quiet_days: 1, notice_days: 1, trial_days: 1 }
  ledger.take_steps(old_unit, "dropped", 0, 1)
  ledger.take_steps(new_unit, "spare", 10, 1)
  new_ports = ["G10", "G1", "G2"]
  for number, cable in cables {
    ledger.take_steps(old_unit, "p{number}", 0, cable.old_steps)
    ledger.take_steps(new_unit, new_ports[number], 10, cable.new_steps)
  }

  for number, Cable { old_steps, new_steps, fate } in cables {
    port = new_ports[number]
    match fate {
      :quiet => {}
      :used => see(edit ledger, new_unit, [port], shut_down(14, 64))
      :used_in_between =>
        see(edit ledger, Unit { ..new_unit, name: "bench" }, [port], shut_down(5, 64))
      :used_before_first_seen => see(edit ledger, new_unit, [port], shut_down(8, 64))
      :marked => {
        _ = ledger.mark("sw2", port, :uplink, day(14))
        marks += "Sw2 {port} is marked uplink.\n"
      }
    }

    // `import` and `mark` have already called off the new port's own release.
    canceled.push(
      canceled_line(port, "p{number}", 0, if fate is :quiet { 0 } else { old_steps })
        + canceled_line(port, port, 10, if fate is :used | :marked { 0 } else { new_steps })
    )
  }

  moves = cabling.parse("old,new\np0,g10\np1,g1\np2,g2")
  printed = reports.handover(ledger.replace_switch("sw1", "sw2", moves, true, day(14)))
  expect printed.cut_text("Ports dropped: 1.\n").1
    == "{marks}{canceled[1]}{canceled[2]}{canceled[0]}"
}
