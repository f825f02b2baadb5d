# Notes

## Rules that must always hold
1. Time that the counters can't vouch for never counts as quiet, and no time counts twice.
2. Any traffic cancels a pending release and restarts the count, whatever was repeated in between.
3. A port marked for emergency equipment or as a link between switches is never proposed, under any name of its switch, whichever of those names is replaced, and whatever its switch and its closet have been renamed to. But nothing links a switch whose name, serial and closet are all new, until `replace`.
4. No port is released without its full quiet time, then a full notice, and then a full trial shutdown.
5. Nothing is proposed on the strength of an old answer, however often it's repeated. But only the uptime just before makes a repeat, so an old answer passes as true if it comes back after a different one.
6. A command that fails or is interrupted leaves the evidence whole: all of its change is saved, or none.
7. No equipment is ever changed.
8. `replace` never calls off a release silently. A port that it's told to drop is just forgotten.
9. No port goes on trial or is released on a notice that was given for another socket, room or department.
10. A label follows its cable through `replace`, and never lands on another.
11. `apply` records all of its steps or none, and only those that the single commands would allow. An unedited work list always applies, if neither the ledger nor the time has changed, and `--given` doesn't name another time.
12. A notice that's recorded with `--given` dates from exactly that time, wherever it's shown or counted.
13. Older ledgers still open.
14. No port is proposed until it has had its full quiet time since its last `cancel`.
15. Importing quiet rows again loses no quiet time, and calls off nothing.

## Other rules

### Quiet time and traffic
- A count begins at a port's first reading. Time that can't be vouched for pauses it, so the quiet periods on both sides add up. Time in which the port is shut down counts.
- After a restart or a reported clearing, counters at zero vouch for the time since then, and any other value is traffic. Nothing is vouched for if the counters fall to zero at an unknown time, or the uptime is more than 15 minutes out of step with the readings' times.
- What the switch sends to a port is traffic, even if it's only broadcasts. Traffic also takes back a release that's complete.
- One bad row refuses the whole import. So does a time more than 15 minutes ahead, or two switches with one name at the same time.

### Repeats
- A *repeat* is a reading with the same uptime as the port's reading before it, even if that one is imported later or comes by `replace`. Any other is a *true answer*. A repeat vouches for nothing, and a port's age and a switch's "last seen" go by the latest true answer.
- A true answer is traffic if its counters aren't zero, and were zeroed after the true answer before it. That holds if it comes late, under another name or by `replace`.
- A repeat of a replaced or retired switch's last answer, even one that came in a late export, is skipped, unless it's from before the replacement and has new traffic. A true answer brings the switch back.

### Late exports
- A reading that's no newer than its port's latest, or is from a replaced switch, adds no quiet time. If its counters don't fit the count, or have climbed back to the same values after a reset, the port starts over from its latest reading. A reset in the first 15 minutes of a quiet period is taken for clock error.
- After `replace`, a late row is compared with its own switch's readings, and not with the other's. So a row of the old hardware whose counters haven't moved is skipped, whatever the new one had counted by then.
- If a switch has left its name and come back, a late export belongs to the latest of its stays that had begun by then, or else to the first.
- A late export whose serial or closet isn't on record adds no switch, if another has been exported under its name since. Its traffic counts against that one's ports of the same names.

### Steps, and calling them off
- A command that names several ports changes all of them or none. Names and labels are matched in any case.
- A silent port with its link up is listed for inspection, and isn't proposed.
- A trial begins again if its switch is replaced, or an export shows the port enabled. If that export is late, it begins again from the latest reading.
- A new policy applies to pending releases too, but a new longest gap applies only to later imports.
- Marking a port calls off its release, as `cancel` does, and so does a `replace` that would carry a release onto a marked port. `mark` and `cancel` also reach the port of that name under the switch's other names, and on a former switch of that name.
- Time before a `cancel`, or a `mark` that calls off a release, never counts, whenever its readings arrive. `import` tallies those as quiet, and `show` dates the count from the port's latest reading at that command, with the time in between as not vouched for.
- That limit follows the cable through `replace`, from any name of its switch, and a name that's retired or replaced leaves it to those that remain. If it came from other hardware, an earlier notice under one of those ends with no `CANCELED` line, which is the one exception to rule 8.
- A port whose trial or release was called off is listed to be enabled, under the names that it had then. That ends with a new trial, or a true answer from after that command which shows it enabled.
- If `retire` or `replace` takes a trial or an `enable` task from a socket that's still on record, it's listed to be enabled under each name that remains, unless it's on trial or released there. Neither command prints that. A trial counts as called off by that command, and a task keeps its own time.

### A switch's names
- Ports with the same serial and port name are one socket. A switch has been *renamed* when its serial first appears under another name after its last true answer, or goes back to a name that wasn't exported in between. Names that are exported side by side aren't a renaming.
- Until `replace` joins two names, a port is blocked under one if it's marked under the other, has had traffic or been canceled there during its count, or has its link up there in an answer that's at least as new. Traffic that both saw blocks the one that's polled first. The port keeps its count, and a pending release is listed to be checked. The reason that's given is "held", or else "marked", or else "used".
- If just one of a switch's names is replaced, a marked socket is blocked in both its old port and its new one, and no other is, until the other name is replaced or retired. That covers each name that's on record at the `replace`, whatever its closet is renamed to, and any that a late export shows beside the replaced one.

### Holds
- A marked port is *missing* if its answer is too old, it has missed an export, or its switch has been renamed or has lost its name to other hardware or another closet. It's then traced under its old names. `replace` or `unmark` ends that. Unless the name was lost, so does a current export under it that isn't from before the renaming.
- It has *missed an export* if another port in its closet has a latest true answer over 12 hours newer than its own, and that port's reading before that answer was no earlier than 15 minutes before its own. Late readings don't count for that, but one that came by `replace` does, and the other port's switch may since have lost its name or changed closet. Missing an export doesn't make a port unobserved, or list a switch to be checked.
- A missing port holds its closet and its switch's name. If the switch was renamed, or all of its ports are missing, it also holds each name that the serial has been exported under since, and the closets where the serial is now or was last seen. That passes on to a successor of the last name, and to the later names of other hardware that takes a held one.
- It also holds the present closet of each switch that has left its closet after its last true answer, and adds no task there. A switch leaves when its serial, or its successor by `replace`, is first exported in another closet. One that has been retired since holds the closet where it was last seen.
- A port that's marked under a renamed switch's new name holds the old name, even if the new one is a name that it has gone back to.

### Replacing and retiring
- A switch with a new serial, name or closet has no evidence or labels until `replace`, and the former one's tasks keep their labels. If old and new were exported side by side, the new one's quiet time up to then is dropped.
- `replace` restarts a port that was used on a switch in between: one whose last export falls between the old and the new, and that's tied to them by names or serials. A late export of that switch does so once that switch is replaced too. If the new switch is other hardware, traffic under a name that was exported beside the old one counts as well.
- A port that gets a cable loses any release and label of its own. After its other lines, `replace` prints a `CANCELED` line for each release that it calls off, with the new names and in the work list's order, and a port's own comes after its cable's. That line says to withdraw the notice even if the old name's notice goes on for the same socket.
- A mark stays on its switch's and port's names whatever the hardware, so moving a marked cable to another port under the same switch name leaves both marked. `replace` is refused if a marked port has no place on the new switch, and `retire` if the switch has a marked port.
- If several switches had one name, `replace` takes the newest of the former ones, and `retire` the oldest. With a new name, `replace` takes the newest former one with that name's serial, and is refused if none has it or the present one does.

### Labels
- Each row replaces its port's whole label, which is printed as last given, and three blanks clear it. Spaces around a cell are dropped. A blank switch or port, a control character, or a port that's listed twice even if it's unknown, refuses the whole file. A port that `show` wouldn't find is skipped with an `UNKNOWN` line, which has the file's spelling.
- A row that changes or blanks a filled part calls off the port's notice or trial, with a `CANCELED` line in the exports' spelling. The port keeps its quiet time, and a released one stays released. Filling in a blank cancels nothing.
- A switch's names don't share labels before `replace`, and each name's steps go by its own. But such a row also calls off the socket's notice or trial under the other names, unless the new label has each filled part of the one there. Each gets a `CANCELED` line after the row's own.
- A port's steps and `CANCELED` lines end with its label too, which for a port that was relabeled after its release is the new one. `show` has a row for it, and `worklist --csv` three columns.
- `--department` leaves out the tasks for whole switches, and refuses a name that's blank or that no label has. It knows a former switch's labels until that's replaced or retired.

### Lists, and notices that were given earlier
- `apply` needs only the columns `action,switch,port`, and skips a row whose action isn't a step. It's refused at the first line that has an unknown action, a step that would be refused, or a step whose label columns differ from the port's label now, even by a blank. It matches actions in any case, and takes off the `'` that `worklist --csv` puts before a formula.
- With `--given`, a port must be ready for a notice now, by today's policy and evidence, but needn't have been current, unheld or unplugged then. A future time is refused, even for a list with no notice. A list's trials and releases date from now, and it can have a port's notice and then its trial if the wait has been served.
- A notice can't date from before the port had its full quiet time. Nor can it date from before a `label` that would have called it off, even if the label was changed back, or before the last `unmark` of its socket or of a mark that blocked it. It can date from the very moment of either command. Both limits hold under any name of the switch, and follow the cable through `replace`.
- If `replace` changes or blanks a filled part of a new port's own label, a notice can't date from between the start of that port's own count and the `replace`. If the switch kept its name, and the old port of that name had such another label, it can't date from before the `replace` at all.

### Ledgers
- A ledger is refused if its checksum is wrong, or it holds an impossible count.
- An older ledger makes do with what it kept. Its latest readings pass as true answers, and only the repeats of a port's latest answer are known. A switch that was already gone comes back with a repeat. A switch first appeared when its oldest count began, and the names on record at a `replace` are those that had been exported by then.
