// Everything that's remembered between runs, and the changes that can be made to it. A change that
// fails may be half made, so its ledger is dropped and not saved.
part aliases
part applying
part blocks
part holds
part imports
part labeling
part replacement
part retiring
part proofs/applying
part proofs/holds
part proofs/imports
part proofs/replacement

import bytes { Bytes }
import ./cabling { Cabling }
import ./checklist { Checklist, ListedStep }
import ./departures { Stop }
import ./exports { Snapshot, Unit }
import ./labels { Label, LabeledPort }
import ./names { Address, NameKey, Place, key, sort_key }
import ./policy { Policy, days }
import ./polling { Rounds }
import ./reading { Reading }
import ./renaming { Stay, Trail }
import ./retired { Retired, Successor }
import ./rows { BadLine }
import ./socket { Circumstances, Mark, Socket, Stage, Status, Step }
import ./switch { Receipt, Switch }
import ./wording

pub type Ledger {
  pub policy: Policy = Policy {},
  pub readonly switches: Map<NameKey, Switch> = Map(),
  // Switches whose names have been taken by other units, oldest first.
  pub readonly outgoing: List<Switch> = [],
  retired: List<Retired> = [],
  // They're kept apart from the switches, so that they outlast the hardware.
  pub readonly marks: Map<Address, Mark> = Map(),
}
  // Only `unmark` takes a mark away.
  claim every method except [unmark] {
    every address, _ in old @marks { @marks.has(address) }
  }

pub Ledger is Bytes { is_saved = true }

pub data Refusal { message: Text }

pub fn Ledger.new() -> Ledger { Ledger {} }

pub fn Ledger.switch_named(self, name: Str) -> read Switch {
  @switches.get(key(name)) else fail no_such_switch(name)
}

pub fn Ledger.socket_named(self, switch_name: Str, port_name: Str) -> read Socket {
  find_socket(@switches, switch_name, port_name)
}

fn find_socket(switches: Map<NameKey, Switch>, switch_name: Str, port_name: Str) -> edit Socket
    fails Refusal {
  edit switch = switches.get(key(switch_name)) else fail no_such_switch(switch_name)
  switch.sockets.get(key(port_name))
    else fail Refusal { message: "{switch_name} has no port named {port_name}" }
}

fn no_such_switch(name: Str) -> Refusal { Refusal { message: "there's no switch named {name}" } }

pub fn Ledger.mark_of(self, switch_name: Str, port_name: Str) -> Mark? {
  @marks.get((key(switch_name), key(port_name)))
}

// Also calls off any release, and returns the stage that it had reached.
pub fn Ledger.mark(edit self, switch_name: Str, port_name: Str, mark: Mark, now: Moment) -> Stage {
  claim if succeeds { @mark_of(switch_name, port_name) == mark }
  claim if succeeds { @socket_named(switch_name, port_name).stage is :watching }
  claim if succeeds and result is not :watching {
    @socket_named(switch_name, port_name).history.is_canceled_since(now)
  }

  elsewhere = @cancel_elsewhere(switch_name, port_name, now)
  edit socket = find_socket(edit @switches, switch_name, port_name)
  was = socket.cancel_release(now) else elsewhere
  if was is not :watching { socket.cancel_as_of(now, now) }
  @marks[(key(switch_name), key(port_name))] = mark
  was
}

pub fn Ledger.unmark(edit self, switch_name: Str, port_name: Str, now: Moment) {
  if @marks.swap_remove((key(switch_name), key(port_name))) is none {
    fail Refusal { message: "{switch_name} {port_name} isn't marked" }
  }

  @note_unmark(key(switch_name), key(port_name), now)
}

// Starts a port over, and returns the stage that it had reached.
pub fn Ledger.cancel(edit self, switch_name: Str, port_name: Str, now: Moment) -> Stage {
  claim if succeeds { @socket_named(switch_name, port_name).is_starting_over() }
  claim if succeeds {
    @socket_named(switch_name, port_name).history.is_canceled_since(now)
  }

  elsewhere = @cancel_elsewhere(switch_name, port_name, now)
  edit socket = find_socket(edit @switches, switch_name, port_name)
  was = if socket.stage is :watching { elsewhere } else { socket.stage }
  socket.start_over(:canceled, now)
  was
}

pub fn Ledger.status(self, switch_name: Str, port_name: Str, now: Moment) -> Status {
  circumstances = @circumstances_of(switch_name, port_name, @blocks(now), now)
  @socket_named(switch_name, port_name).status(circumstances)
}

pub fn Ledger.advance(
  edit self,
  switch_name: Str,
  port_name: Str,
  step: Step,
  now: Moment,
  noticed_at: Moment? = none,
) {
  // A marked port can't be put on notice, shut down or released.
  claim if (old self).mark_of(switch_name, port_name) is not none { fails }

  // That goes for every name of its switch.
  claim if (old @switches).get(key(switch_name)) is some(switch)
      and (old self).is_marked_by_any_name(switch.unit, port_name) {
    fails
  }

  // Nor can one that may have a marked port's cable.
  claim if (old @switches).get(key(switch_name)) is some(switch)
      and (old self).may_hide_marked_cable(switch.unit, now) {
    fails
  }

  // The step is taken exactly when the port may take it, under the ledger's own policy.
  claim succeeds
    == ((old @switches).get(key(switch_name)) is some(switch)
      and switch.sockets.get(key(port_name)) is some(socket)
      and (noticed_at else now) <= now
      and socket.may_record(
        step,
        (old self).true_circumstances(switch.unit, switch_name, port_name, now),
        noticed_at,
      ))

  claim if succeeds {
    @socket_named(switch_name, port_name).has_just_taken(step, noticed_at)
  }

  refuse_future(noticed_at, now)
  circumstances = @circumstances_of(switch_name, port_name, @blocks(now), now)
  @take_step(switch_name, port_name, step, circumstances, noticed_at)
}

fn refuse_future(noticed_at: Moment?, now: Moment) {
  if noticed_at is some(at) and at > now {
    fail Refusal {
      message: "a notice can't date from {wording.moment(at)}, which is in the future",
    }
  }
}

fn Ledger.take_step(
  edit self,
  switch_name: Str,
  port_name: Str,
  step: Step,
  circumstances: Circumstances,
  noticed_at: Moment?,
) {
  edit socket = find_socket(edit @switches, switch_name, port_name)
  if not socket.advance(step, circumstances, noticed_at) {
    status = socket.status(circumstances)
    reason = if status == :ready(step)
        and noticed_at is some(at)
        and socket.fault_in_date(at, circumstances) is some(fault) {
      wording.date_fault(at, fault)
    } else {
      wording.status(status)
    }

    fail Refusal { message: "no {step.name} for {switch_name} {port_name}: {reason}" }
  }
}
