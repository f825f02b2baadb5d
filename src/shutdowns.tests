// A port that a trial has shut down stays that way until someone is told to enable it. Whatever
// becomes of its switch's names, the ledger has to remember it for as long as it's on record.
import ./cabling
import ./exports { Unit }
import ./harness { listed_tasks, see_rows }
import ./ledger { Ledger, Refusal }
import ./policy { Policy }
import ./reading { Link }
import ./samples { day, seen }

table Name | serial: Str {
  east     | "A"
  west     | "A"
  north    | "A"
  spare    | "B"
}

// The cable in p3 never moves, and never goes on trial.
type Port = p1 | p2

table Cables | map: Str {
  unmoved    | "old,new"
  traded     | "old,new\np1,p2\np2,p1"
  p1_dropped | "old,new\np2,p1"
}

type Event = trial(Name, Port) | cancel(Name, Port) | retire(Name) | replace(Name, Name, Cables)

type Events = List<Event> where it.size <= 8

type Site {
  ledger: Ledger = Ledger(),
  today: Int = 0,
  names: List<Name> = Name.all,          // Those on record.
  shut_down: Set<(Text, Text)> = Set(),  // By serial and port.
}

// Every name is exported once a day.
fn Site.export(edit self) {
  @today += 1
  for name in @names {
    readings = ["p1", "p2", "p3"].map(port => {
      link: Link = if @shut_down.has(("{name.serial}", "{port}")) { :disabled } else { :down }
      ("{port}", seen(@today, link: link))
    })

    unit = Unit { closet: "3W", name: name.name, serial: name.serial }
    see_rows(edit @ledger, unit, readings)
  }
}

fn Site.apply(edit self, event: Event) {
  match event {
    :trial(name, port) => {
      @ledger.advance(name.name, port.name, :notice, day(@today))
      @export()
      @ledger.advance(name.name, port.name, :trial, day(@today))
      @shut_down.add(("{name.serial}", "{port.name}"))
    }
    :cancel(name, port) => _ = @ledger.cancel(name.name, port.name, day(@today))
    :retire(name) => {
      _ = @ledger.retire(name.name, day(@today))
      @names.retain(other => other != name)
    }
    :replace(from, to, cables) => {
      _ = @ledger.replace_switch(from.name, to.name, cabling.parse(cables.map), true, day(@today))
      @names.retain(other => other != from)
    }
  }

  @export()
}

// Each task's switch and port.
fn Site.enabling(self) -> List<(Text, Text)> {
  listed_tasks(@ledger, day(@today))
    .filter(task => task.action == "enable")
    .map(task => (task.switch, task.port))
}

fn Site.check(self) {
  listed = @enabling()
  expect listed.all(((_, port)) => port != "p3")
  for (serial, port) in @shut_down {
    names = @names.filter(name => name.serial == serial)
    expect names.is_empty() or names.any(name => {
      listed.has(("{name.name}", port))
        or @ledger.socket_named(name.name, port).stage is :on_trial(_)
    })
  }
}

test "a port that's shut down is on trial or on the work list, until it's seen enabled" (
  first_trial: Port,
  events: Events,
) {
  var site = Site {}
  site.ledger.policy = Policy { quiet_days: 1, notice_days: 1 }
  for _ in 0..2 { site.export() }
  for event in [Event.trial(:east, first_trial)] + events {
    var tried = copy site
    tried.apply(event) catch Refusal(_) { continue }
    site = tried
    site.check()
  }

  site.shut_down.clear()
  site.export()
  expect site.enabling().is_empty()
}
