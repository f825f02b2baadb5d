# Notes

## Rules that must always hold
1. Time that the counters can't vouch for never counts as quiet, and no time counts twice.
2. Any traffic cancels a pending release and restarts the count, whatever was repeated in between.
3. A port marked for emergency equipment or as a link between switches is never proposed, under any name of its switch, whichever of those names is replaced, and whatever its switch and its closet have been renamed to. But nothing links a switch whose name, serial and closet are all new, until `replace`.
4. No port is released without its full quiet time, then a full notice, and then a full trial shutdown.
5. Nothing is proposed on the strength of an old answer, however often it's repeated. But only the uptime just before makes a repeat, so an old answer passes as true if it comes back after a different one.
6. A command that fails or is interrupted leaves the evidence whole: all of its change is saved, or none.
7. No equipment is ever changed.
8. `replace` never calls off a release silently. A port that it's told to drop is just forgotten.
9. No port goes on trial or is released on a notice that was given for another socket, room or department.
10. A label follows its cable through `replace`, and never lands on another.
11. `apply` records all of its steps or none, and only those that the single commands would allow. An unedited work list always applies, if neither the ledger nor the time has changed, and `--given` doesn't name another time.
12. A notice that's recorded with `--given` dates from exactly that time, wherever it's shown or counted.
13. Older ledgers still open.
14. No port is proposed until it has had its full quiet time since its last `cancel`.
15. Importing quiet rows again loses no quiet time, and calls off nothing.

## Other rules
- Time that can't be vouched for pauses the count, so the quiet periods on both sides of it add up.
- The default waits are 90 quiet days before a notice, 14 of notice and 30 of trial shutdown.
- A silent port with its link up is listed for inspection, and isn't proposed.
- What the switch sends to a port is traffic, even if it's only broadcasts.
- Evidence follows a new switch only once an administrator confirms where the cables went.
- A port's count begins at its first reading, however long its switch has been up.
- After a restart or a reported clearing, counters at zero vouch for the time since then, and any other value is traffic. Counters that fall to zero at an unknown time vouch for nothing.
- Nothing is vouched for if the uptime is the same in two readings, or is more than 15 minutes out of step with their times.
- A reading with the same uptime as the port's reading before it is a repeat, even if that one is imported later or comes by `replace`. A port's age, and a switch's "last seen", go by the latest reading that isn't a repeat. A port that's older than the policy allows is in no current export.
- A reading that isn't a repeat is also traffic if its counters aren't zero, and were zeroed after the port's true answer before it. That holds if it comes late, under another name or by `replace`. In an older ledger, only the repeats of a port's latest answer are known for that.
- In a ledger from before repeats were tracked, the latest readings are taken as true answers.
- Time in which a port is shut down counts as quiet.
- One bad row refuses the whole import. So does a time more than 15 minutes ahead, or two switches with one name at the same time.
- A reading that's no newer than the port's latest adds no quiet time. If its counters don't fit the count, or have climbed back to the same values after a reset, the port starts over from its latest reading. That holds for a replaced switch's late export too.
- After `replace`, a late row is compared with its own switch's readings, and not with the other's. So a row of the old hardware whose counters haven't moved since its last reading is skipped, whatever the new one had counted by then.
- A row of a replaced or retired switch is skipped if it's newer than that port's last reading, and has its uptime. So is a repeat of a newer answer that came in a late export. But new traffic in a row from before the replacement still counts. A true answer brings the switch back, and its later exports are like any others. A switch that's already gone from an older ledger comes back with a repeat too.
- If a switch has left its name and come back, a late export belongs to the latest of its stays that had begun by then, or else to the first.
- A late export whose serial or closet isn't on record adds no switch, if another has been exported under its name since. Its traffic counts against that one's ports of the same names.
- A trial begins again if an export shows the port enabled, or its switch is replaced. If that export is late, the trial begins again from the latest reading.
- Traffic also takes back a release that's complete. Marking a port calls off its release, as `cancel` does. So does a `replace` that would carry a release onto a marked port.
- `mark` and `cancel` also call off the release of a port of the same name on a former switch of that name, and under the switch's other names. It's listed to be enabled under the names that it had there.
- Time before a `cancel`, or a `mark` that calls off a release, never counts as that port's quiet time, whenever its readings arrive. `import` still tallies them as quiet. `show` still dates the count from the port's latest reading at that command, and has the time in between as not vouched for.
- That limit follows the cable through `replace`, from any name of its switch. A name that's retired or replaced also leaves it to the names that remain, which it blocked until then. A notice that one of those had from before the `cancel` ends with no `CANCELED` line, which can happen only if the limit came from other hardware.
- A port whose trial or release was called off is on the work list until a reading that isn't a repeat shows it enabled. That has to be taken after the command that called it off was run.
- If `retire` or `replace` takes a trial or an `enable` task away from a socket that's still on record (the same serial and port name), it's listed to be enabled under each name that remains, unless it's on trial or released there. Neither command prints that. A trial counts as called off by that command, and a task keeps its own time.
- While a marked port is in no current export, nothing in its closet is proposed, since its cable may have moved. An export, `replace` or `unmark` ends that.
- A missing marked port also holds the present closet of each switch that has left the port's closet since its last true answer, and adds no task there. A switch leaves when its serial, or its successor by `replace`, is first exported in another closet. One that left at the very time of that answer holds nothing, and one that has been retired since holds the closet where it was last seen.
- A marked port that has missed an export, as README.md defines it, is traced and holds what any missing one holds. That doesn't make a port unobserved, or list a switch to be checked. The other port may be on the same switch, or on one that has since lost its name or gone on in another closet, and its reading before may have come by `replace`. A whole switch is missing if each of its ports has missed an export or is too old.
- A switch has been renamed when its serial first appears under another name after its own last export. Names that are exported side by side with one serial aren't a renaming, though ports with the same serial and port name are one socket. A repeat under the old name doesn't count as its export.
- A renamed switch's marked ports are missing at once, whatever the policy, and are traced under the old names. They hold the old closet, the closet where the serial is now, and the switch under each name in between. `replace` or `unmark` of the old name ends that, and so does an export of that serial under the old name, unless it's from before the renaming.
- If a whole switch with a marked port is missing, it also holds each name that its serial has been exported under since, and the closets where that serial is now, even if the names overlapped.
- Going back to an earlier name is a renaming too, if that name wasn't exported at all while the switch had the other.
- If a port is marked under a switch's new name, nothing is proposed under the old name, even if the new one is a name that it has gone back to.
- Until `replace` joins a switch's names, a port isn't proposed under one if it has had traffic or been canceled under another during its count, or its link is up there in an answer that's at least as new. Its count is kept until `replace`. Retiring the other name forgets its traffic and its link. Traffic that both names saw blocks the one that's polled first.
- A port that's marked under one name is blocked under the others, and no other port is. That reason comes after "held" and before "used". A release that it blocks is listed to be checked.
- If just one of a switch's names is replaced, a marked socket is blocked in both its old port and its new one, until the other name is replaced or retired. That covers each name that's on record when `replace` is run, whatever its closet is renamed to, and any that a late export shows beside the replaced one. For a `replace` in an older ledger, it's each name that had been exported by then.
- If just one of two names that were exported side by side is replaced by other hardware, traffic under the other name restarts the count.
- If the new name is retired or replaced first, the closet where the serial was last seen stays held, and so is its successor's.
- If other hardware takes one of a renamed switch's later names, and is then renamed itself, the hold follows that renaming too.
- In a ledger from before renamings were tracked, a switch is taken to have first appeared when its oldest count began.
- A switch with a new serial, name or closet starts with no evidence until `replace` is run. If old and new were exported side by side, the new one's quiet time up to then is dropped.
- `replace` also restarts a port that was used on a switch in between: one whose last export falls between the old and the new, and that's tied to them by names or serials. A late export of that switch restarts the port when that switch is replaced too.
- After its other lines, `replace` prints a `CANCELED` line for each release that it calls off, with the new names and in the work list's order. A port that gets a cable always loses a release of its own, and that line comes second. It says to withdraw the notice even if the old name's notice goes on for the same socket.
- A mark stays on its switch's and port's names whatever the hardware. So if `replace` moves a marked cable to another port under the same switch name, both ports are marked.
- A switch with a marked port can't be retired. If several had one name, `replace` takes the newest of the former ones, and `retire` the oldest. With a new name, `replace` takes the newest former one with that name's serial, and is refused if none has it or the present one does.
- A command that names several ports changes all of them or none. Names are matched in any case.
- A new policy applies to pending releases too, but a new longest gap applies only to later imports.
- A row that changes or blanks a filled part of a label also calls off the socket's notice or trial under its switch's other names, unless the new label has each filled part of the one there. Those names keep their labels, and each gets a `CANCELED` line after the row's own.
- `label` refuses a blank switch or port, and a port that's listed twice even if it's unknown. Spaces around a cell are dropped. An `UNKNOWN` line has the file's spelling, and a `CANCELED` line the exports'.
- `--department` leaves out the tasks for whole switches. It knows the labels of a former switch until that's replaced or retired, and refuses a blank name.
- `apply` matches actions in any case, compares just the label columns that the file has, and reads only the action of a row that it skips. It takes off the `'` that `worklist --csv` puts before what a spreadsheet would run as a formula.
- A switch's names don't share labels before `replace`. A name's first label only fills in blanks, so it cancels nothing even if it disagrees with another name's, and each name's steps go by its own label.
- A port that's relabeled after its release has the new label in a later `CANCELED` line.
- `--given` is judged by today's policy and evidence. The port needn't have been current, unheld or unplugged at that time. `apply` refuses a future time even if its list has no notice.
- A notice can't date from before a `label` that would have called it off, under any name of its switch, even if the label was changed back. It can date from the very moment of that command. That limit follows the cable through `replace`.
- A notice can't date from before its socket's last `unmark`, under any name of its switch, or in any port that the mark blocked. It can date from that very moment. That limit follows the cable through `replace`.
- If `replace` changes or blanks a filled part of a new port's own label, a notice can't date from between the start of that port's own count and the `replace`. If the switch kept its name, and the old port of that name had such another label, a notice can't date from before the `replace` at all.
- With `--given`, one list can have a port's notice and then its trial, if the wait has already been served.
