# Reviews
Bugs 1, 3, 4, 8, 9, 14 and 15 have since been fixed. The owner has decided the first review's first three questions, as NOTES.md now says. The rest are open.

## 2027-01-08, at beb8693
I found seven bugs in the built program. All of them need a switch that's replaced, or has had two names.

These held up:
- `--given` at the edges of now, the quiet time and the notice's wait, in other zones, and in the years 0 and 9999
- exports that are empty, cut short or joined, or have a byte-order mark, semicolons or the largest counters
- a work list with quotes and formulas in its labels, piped into `apply`
- a ledger that's cut short or reached by a link, and 16 notices at once
- 300 random histories of one port, and a year of 24,000 ports, each imported twice.

Run each example in an empty folder, with these helpers. Day 0 is 2026-01-01.

    day() { date -u -d "2026-01-01 +$1 days" +%FT%TZ; }
    on() { now=$(day "$1"); shift; quietports --now "$now" "$@"; }
    feed() {  # CLOSET,SWITCH,SERIAL LINK COUNTER DAY... imports p1's readings, and leaves them in e.csv
      unit=$1 link=$2 count=$3; shift 3
      echo time,closet,switch,serial,port,link,uptime,in,out > e.csv
      for d; do echo "$(day $d),$unit,p1,$link,$(((d + 100) * 86400)),$count,$count" >> e.csv; done
      on $d import e.csv
    }

### 1. An emergency socket is proposed and released after `replace`
A switch is renamed, and a port is marked under the new name. Then the hardware is replaced. The work list says to "export, replace or retire" sw1, and says nothing of sw2.

    feed 3W,sw1,A down 5 0 30 60 90 104
    feed 3W,sw2,A down 5 111; on 111 mark emergency sw2 p1
    feed 4E,sw3,B down 0 118; on 118 worklist
    on 118 replace sw1 sw3; on 118 worklist; on 118 notice sw3 p1
    feed 4E,sw3,B down 0 132; on 132 trial sw3 p1
    feed 4E,sw3,B disabled 0 133 163; on 163 release sw3 p1

**Right:** sw3 p1 is never proposed, or the `replace` is refused (rule 3). sw1 p1 and sw2 p1 are one socket, and `replace` has said where its cable went.

**Seen:** after `replace`, the whole work list is `notice  sw3  p1  quiet for 104 days`. Each step is accepted, up to `sw3 p1 is released. Its cable can be removed.` If sw3 is in 3W, the port is proposed until sw2 goes missing, and `notice --given` lets it go on trial that same day.

The other way around, the marked socket is proposed under the name that's left, as `notice  sw2  p1`:

    feed 3W,sw1,A down 5 0; on 0 mark emergency sw1 p1
    feed 3W,sw2,A down 5 7 37 67 97
    feed 3W,sw3,B down 0 104; on 104 replace sw1 sw3; on 104 worklist

### 2. A port goes on trial on another department's notice, after switches trade names
Radiology's socket, sw1 p1, is tagged on day 90. The sheet comes back on day 111.

    feed 3W,sw1,A down 5 0; feed 3W,sw2,B down 5 0
    printf '%s\n' switch,port,socket,room,department sw1,p1,W1,101,Radiology sw2,p1,W2,202,ICU > l.csv
    on 0 label l.csv
    feed 3W,sw1,A down 5 30 60 90 104; feed 3W,sw2,B down 5 30 60 90 104
    feed 3W,sw2,A down 5 111; feed 3W,sw1,B down 5 111
    on 111 replace sw1 sw2; on 111 replace sw2 sw1
    on 111 notice sw1 p1 --given $(day 90); on 111 trial sw1 p1

**Right:** the notice is refused. README.md rules out a time before "a `replace` that put another cable under its names", and so does rule 9. It is refused when two ports of one switch trade cables.

**Seen:** `sw1 p1 is on notice since 2026-04-01. [W2, 202, ICU]`, and then the ICU's socket goes on trial. The notice is also accepted if sw1 is retired and sw2 takes its name. A list's label columns do catch it.

### 3. `retire` leaves an emergency socket shut down, and off the work list

    feed 3W,sw1,A down 5 0 30 60 90; on 90 notice sw1 p1
    feed 3W,sw1,A down 5 104; on 104 trial sw1 p1
    feed 3W,sw2,A disabled 5 120; on 120 mark emergency sw2 p1; on 120 worklist
    on 120 retire sw1
    feed 3W,sw2,A disabled 5 127; on 127 worklist

**Right:** the socket stays listed to be enabled, or `retire` is refused. NOTES.md has it listed until a reading shows it enabled, and the same serial and port is still exported as `disabled`.

**Seen:** the first list has `enable  sw1  p1`, and offers to retire sw1. `retire` gives no warning, and the second list is `There's nothing to do.`

### 4. Importing a file again after `replace` wipes out the count, and reports traffic that never was
The old and the new switch are both in day 90's export. No counter ever moves.

    feed 3W,sw1,A down 5 0 30 60 90; on 90 notice sw1 p1
    feed 3W,sw2,B down 0 90 100; on 100 replace sw1 sw2
    on 100 import e.csv; on 100 show sw2 p1

**Right:** nothing changes. The ledger already had these rows when `replace` kept the 90 days and the notice.

**Seen:** `CANCELED: sw2 p1 in 3W had traffic`, and `Proven quiet  0 days`. A late export of the old switch does the same, with unchanged counters, if it falls between two readings of the new one.

### 5. A port is released though an export under its other name showed it enabled

    feed 3W,sw1,A down 5 0 30 60 90; feed 3W,sw2,A down 5 0 30 60 90; on 90 notice sw1 p1
    feed 3W,sw1,A down 5 104; on 104 trial sw1 p1
    feed 3W,sw1,A disabled 5 105; feed 3W,sw2,A down 5 120; feed 3W,sw1,A disabled 5 135
    on 135 release sw1 p1

**Right:** it's refused. The two are one socket, and a trial begins again if an export shows the port enabled (NOTES.md, and rule 4).

**Seen:** `sw1 p1 is released.`

### 6. A socket with two names counts as two recoverable ports

    feed 3W,sw1,A down 5 0 30 60 90; feed 3W,sw2,A down 5 0 30 60 90; on 90 summary

**Right:** 1 is recoverable, since README.md says that these are one socket.

**Seen:** 2. Once it's released as sw1 p1, it still counts as recoverable, and is listed for a notice, as sw2 p1.

### 7. A replaced switch's backlog takes minutes to import
Import day 0 of a switch with 48 quiet ports, and day 121 of its successor. Run `replace`, and then import the old switch's hourly exports for the 120 days between (138,240 rows).

**Right:** about 0.1 s, which the same file takes before `replace`.

**Seen:** 103 s. 60 days take 23 s, and 30 days take 5 s.

### For the owner to decide
README.md or NOTES.md allows each of these. I tried them, and each could get a socket shut down wrongly.
- **An older answer passes as new.** Only the uptime just before makes a repeat. With zero counters and no answer since day 90, day 60's answer was written again on day 300, and the port was proposed. Two cached answers that alternate, as from two pollers, also add quiet time: 97 true days became 146. Should rule 5 cover these?
- **An objection can be overtaken on the same day.** With only day 0 imported, I ran `cancel` on day 110, and then imported the backlog. A notice `--given` on day 91 was accepted, and so was the trial.
- **A mark that's been removed doesn't void a notice that's recorded late.** A port was marked emergency from day 95 to 110. A notice `--given` on day 91 then let it go on trial at once. Had it been recorded on day 91, the mark would have called it off.
- **Retiring a name forgets its traffic.** A trial that was refused for traffic under the switch's new name was accepted once that name was retired.
- **`retire` drops a trial without a word.** New hardware under the same name showed traffic on the port, and no `CANCELED` line or `enable` task ever came.
- **Nothing links a switch whose name, serial and closet are all new.** Its ports were proposed, while the emergency port was traced only in the old closet.
- **An old sheet can land on another cable if the ports have no labels.** After a `replace` that swapped p1 and p2, p1's earlier notice was accepted, and so was its trial.
- **An older ledger doesn't date its label changes.** A notice from before the old program changed Radiology to ICU was accepted for the ICU.
- **A clearing that's reported late takes no quiet time away.** A port at zero kept its 90 days and was proposed, though a late export showed a clearing on day 89.

## 2027-01-08, second review, at df577e9
I found eleven more bugs in the built program, numbered on from the seven above. Four of them (12, 13, 14 and 18) need only one switch, with one name and one closet.

These held up:
- 600 random histories of two switches, with renamings, new hardware, late exports, marks and steps. Nothing panicked, every unedited work list applied, and every answer matched the build from before `--given`
- the ledgers that four older builds wrote from those histories
- a `mark` of a 96,000-port ledger, run 60 times with a kill after 8 to 480 ms
- the largest waiting times, exports in UTF-16 or with tabs or a repeated column, and an export given as the ledger
- 432-port stacks with a different time on each row, and 500 switches with one serial.

Run each example in an empty folder, with the helpers above and this one:

    raw() {  # DAY ROW... imports these rows, and leaves them in e.csv
      d=$1; shift
      printf '%s\n' time,closet,switch,serial,port,link,uptime,in,out "$@" > e.csv
      on $d import e.csv
    }

### 8. An emergency cable lands on a port that a trial shut down, and nobody is told
p1 is on trial. The switch is renamed and recabled, and p2's emergency cable goes into p1.

    both() { raw $1 "$(day $1),3W,$2,A,"{"p1,$3","p2,down"}",$((($1 + 100) * 86400)),0,0"; }
    for n in 0 30 60 90; do both $n sw1 down; done
    on 90 mark emergency sw1 p2; on 90 notice sw1 p1
    both 104 sw1 down; on 104 trial sw1 p1; both 111 sw2 disabled
    printf '%s\n' old,new p1,p2 p2,p1 > m.csv
    on 111 replace sw1 sw2 --map m.csv; on 111 worklist

**Right:** sw2 p1 is listed to be enabled. It has the serial and port name that the trial shut down, it's still exported as `disabled`, and its trial has ended (rule 8, and NOTES.md on a trial that's called off).

**Seen:** `sw2 p1 is marked emergency.`, with no `CANCELED` line. The whole work list is `shut down  sw2  p2`, so both ports end up off.

### 9. Renaming a closet ends its hold while the emergency port is still missing

    feed 3W,sw1,A down 5 0 30 60; on 60 mark emergency sw1 p1
    feed 3W,sw2,B down 5 0 30 60 90; on 90 notice sw2 p1  # refused: held
    feed 3-West,sw2,B down 5 97; on 97 replace sw2; on 97 worklist; on 97 notice sw2 p1

**Right:** sw2 stays held. The missing cable may be in any of its ports, and `replace` has just said that it has the same cables. Rule 3 holds "whatever its switch and its closet have been renamed to".

**Seen:** sw2 p1 is proposed, and its notice is accepted. The same list says that sw1 p1 "holds the closet's proposals".

### 10. `replace` wipes a switch's labels and evidence when it goes back to its name
One export has the wrong name. README.md says to run `replace` after every renaming, and NOTES.md calls going back a renaming. `replace sw1 sw2` is refused by then.

    feed 3W,sw1,A down 5 0 30 60 90
    printf '%s\n' switch,port,socket,room,department sw1,p1,W1,101,Radiology > l.csv; on 90 label l.csv
    feed 3W,sw2,A down 5 97; feed 3W,sw1,A down 5 104 111; on 111 worklist
    on 111 replace sw2 sw1; on 111 show sw1 p1

**Right:** the port keeps its label (rule 10) and at least its first 90 days. No cable moved, and the names were never exported side by side.

**Seen:** `quiet for 111 days [W1, 101, Radiology]` becomes `Proven quiet  0 days`, with no label. `replace` reports only `Ports followed: 1. Ports dropped: 0.`

### 11. A late export's traffic or live link is ignored if its closet is spelled differently

    feed 3W,sw1,A down 0 0 30 60 90; feed 3W,sw2,B down 0 97
    on 97 replace sw1 sw2; on 97 notice sw2 p1; feed 3W,sw2,B down 0 111
    feed 3-West,sw1,A up 900 93; on 111 trial sw2 p1

**Right:** the notice is canceled (rule 2), as it is when that row says 3W. The row has the replaced switch's name and serial, from when it had the cable.

**Seen:** the trial is accepted. sw1 comes back as a separate switch to be checked.

The like happens without `replace`, if the counters are zero:

    feed 3W,sw1,A down 0 0 30 60 90; on 90 notice sw1 p1
    feed 3W,sw1,A down 0 104; on 104 trial sw1 p1; feed 3W,sw1,A disabled 0 105 135
    feed 3-West,sw1,A up 0 120; on 135 release sw1 p1

**Right:** the trial begins again (rule 4), as it does if every counter here is 5.

**Seen:** the row is `skipped: from a switch that's gone`, and `sw1 p1 is released.`

### 12. Traffic is missed when a late export shows the counters at zero during a gap

    feed 3W,sw1,A down 5 0 30 60 90; on 90 notice sw1 p1
    feed 3W,sw1,A down 5 104 146; feed 3W,sw1,A down 0 125; on 146 trial sw1 p1

**Right:** the notice is canceled, as it is when these rows come in order. The counters went from 0 to 5 after day 125 (rule 2, and NOTES.md on counters that climb back).

**Seen:** the late row is `skipped`, and the trial is accepted. That's so even if the row reports its clearing in `cleared`.

### 13. A repeat that comes late is taken for traffic
The switch started a day before its first export. Day 67's export repeats day 60's answer.

    for n in 0 30 60 90; do raw $n "$(day $n),3W,sw1,A,p1,down,$(((n + 1) * 86400)),5,5"; done
    on 90 notice sw1 p1; raw 90 "$(day 67),3W,sw1,A,p1,down,$((61 * 86400)),5,5"

**Right:** there's no traffic. NOTES.md calls that row a repeat, and the same rows in order show none.

**Seen:** `CANCELED: sw1 p1 in 3W had traffic`, and all 90 days are lost.

### 14. Importing a file again wipes out the count if the switch's clock is slow
The switch started five minutes before its first export, and loses 4 seconds a day.

    raw 360 $(for n in $(seq 0 30 360); do echo "$(day $n),3W,sw1,A,p1,down,$((300 + n * 86396)),5,5"; done)
    on 360 notice sw1 p1; on 360 import e.csv

**Right:** nothing changes. The first import judged these very rows quiet.

**Seen:** `CANCELED: sw1 p1 in 3W had traffic`, and all 360 days are lost. Unlike bug 4, it needs no `replace`.

### 15. An objection under the name on the tag doesn't restart a renamed switch's count

    feed 3W,sw1,A down 5 0 30 60 90; on 90 notice sw1 p1
    feed 3W,sw2,A down 5 97 127 157 187; on 187 cancel sw1 p1; on 187 worklist
    on 187 replace sw1 sw2; on 187 notice sw2 p1

**Right:** the socket needs 90 new days. NOTES.md says that it isn't proposed under one name if it has "been canceled under another during its count". Unlike the objection in the first review, no export is outstanding.

**Seen:** `sw1 p1 starts its count again`, and then `notice  sw2  p1  quiet for 90 days`. The notice is accepted that day, even after `replace`.

### 16. `replace` is refused for as long as the poller repeats the dead switch after the new one

    feed 3W,sw1,A down 5 0 30 60 90
    for n in 97 104 111; do
      raw $n "$(day $n),3W,sw2,B,p1,down,$(((n - 95) * 86400)),0,0" \
        "$(day $n | sed s/00Z/05Z/),3W,sw1,A,p1,down,$((190 * 86400)),5,5"
      on $((n + 1)) replace sw1 sw2
    done

**Right:** the first `replace` is accepted. sw1 last answered on day 90, and an export from after the cables moved is in, as README.md asks.

**Seen:** `import a newer reading of sw2 p1 first`, each time, since each export repeats sw1 five seconds later. If sw1 has a marked port, its closet stays held.

### 17. A quiet port is blocked by its own old traffic, after one export misspells its closet

    feed 3W,sw1,A down 5 0; feed 3-W,sw1,A down 5 7; feed 3W,sw1,A down 5 14
    feed 3W,sw1,A down 9 21 51 81 111 141; on 141 show sw1 p1; on 141 summary

**Right:** it's a candidate. It has 120 quiet days, and NOTES.md blocks it only for use under another name "during its count".

**Seen:** `used under its switch's other name`, though the switch has had no other, and 0 are recoverable.

### 18. Importing a file with many repeats again takes minutes
Export one switch with 48 ports every 5 minutes for 90 days (1,244,160 rows), from a poller that refreshes its answer every 10. Keep the counters at 5, and import the file twice.

**Right:** the second import takes about as long as the first, which is 0.7 s.

**Seen:** 195 s. 30 days take 11 s, and 15 days take 2.4 s. That one switch's ledger is 57 MB.

### For the owner to decide
README.md or NOTES.md allows each of these too. I tried them.
- **A shutdown that's never undone earns its own release.** A trial was canceled, but the port stayed `disabled`. That counted as quiet, so 90 days later the list had both `enable` and `notice`. Applying the next two lists removed the `enable` task, and the port was then released.
- **A mark doesn't follow the cabling records.** `label` moved an emergency port's socket, W1 in Resus, to an unlabeled port that was on notice. With no warning, the list proposed a trial for W1 in Resus.
- **A map can't say that a cable wasn't moved.** I moved one cable of a small switch into a larger one, with `--map` and `--drop-rest`. The other port wasn't dropped, since the larger switch had a port of that name. That was the ICU's, and it got Radiology's label and notice, and went on trial.
- **A hold hides the ports that are shut down.** While an emergency port was missing, the list didn't name the port beside it that was on trial, where a moved cable would be dead.
- **A port that has dropped out of the exports can take steps for 10 days.** A switch's port names changed, and the new name showed traffic, but the old one went on trial. `replace --map` can't join the two, unless the switch's name, serial or closet changes too.
- **Evidence and notices never expire.** After 256 days with no export, one reading from a minute after a restart allowed a trial, on a notice that was nine months old.
- **Only the latest link counts.** A port whose link was up twice during its notice went on trial the day after the second time. A released port whose link came up wasn't listed.
- **Traffic on the old switch after `replace` cancels nothing.** The cable was back in its old port and busy, and the new port was still proposed for a trial.
- **A canceled notice is reported only once.** An import whose output went to a full disk was saved, and the work list never said to withdraw the notice.
