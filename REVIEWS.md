# Reviews

## 2027-01-08, at beb8693
I found seven bugs in the built program. All of them need a switch that's replaced, or has had two names.

These held up:
- `--given` at the edges of now, the quiet time and the notice's wait, in other zones, and in the years 0 and 9999
- exports that are empty, cut short or joined, or have a byte-order mark, semicolons or the largest counters
- a work list with quotes and formulas in its labels, piped into `apply`
- a ledger that's cut short or reached by a link, and 16 notices at once
- 300 random histories of one port, and a year of 24,000 ports, each imported twice.

Run each example in an empty folder, with these helpers. Day 0 is 2026-01-01.

    day() { date -u -d "2026-01-01 +$1 days" +%FT%TZ; }
    on() { now=$(day "$1"); shift; quietports --now "$now" "$@"; }
    feed() {  # CLOSET,SWITCH,SERIAL LINK COUNTER DAY... imports p1's readings, and leaves them in e.csv
      unit=$1 link=$2 count=$3; shift 3
      echo time,closet,switch,serial,port,link,uptime,in,out > e.csv
      for d; do echo "$(day $d),$unit,p1,$link,$(((d + 100) * 86400)),$count,$count" >> e.csv; done
      on $d import e.csv
    }

### 1. An emergency socket is proposed and released after `replace`
A switch is renamed, and a port is marked under the new name. Then the hardware is replaced. The work list says to "export, replace or retire" sw1, and says nothing of sw2.

    feed 3W,sw1,A down 5 0 30 60 90 104
    feed 3W,sw2,A down 5 111; on 111 mark emergency sw2 p1
    feed 4E,sw3,B down 0 118; on 118 worklist
    on 118 replace sw1 sw3; on 118 worklist; on 118 notice sw3 p1
    feed 4E,sw3,B down 0 132; on 132 trial sw3 p1
    feed 4E,sw3,B disabled 0 133 163; on 163 release sw3 p1

**Right:** sw3 p1 is never proposed, or the `replace` is refused (rule 3). sw1 p1 and sw2 p1 are one socket, and `replace` has said where its cable went.

**Seen:** after `replace`, the whole work list is `notice  sw3  p1  quiet for 104 days`. Each step is accepted, up to `sw3 p1 is released. Its cable can be removed.` If sw3 is in 3W, the port is proposed until sw2 goes missing, and `notice --given` lets it go on trial that same day.

The other way around, the marked socket is proposed under the name that's left, as `notice  sw2  p1`:

    feed 3W,sw1,A down 5 0; on 0 mark emergency sw1 p1
    feed 3W,sw2,A down 5 7 37 67 97
    feed 3W,sw3,B down 0 104; on 104 replace sw1 sw3; on 104 worklist

### 2. A port goes on trial on another department's notice, after switches trade names
Radiology's socket, sw1 p1, is tagged on day 90. The sheet comes back on day 111.

    feed 3W,sw1,A down 5 0; feed 3W,sw2,B down 5 0
    printf '%s\n' switch,port,socket,room,department sw1,p1,W1,101,Radiology sw2,p1,W2,202,ICU > l.csv
    on 0 label l.csv
    feed 3W,sw1,A down 5 30 60 90 104; feed 3W,sw2,B down 5 30 60 90 104
    feed 3W,sw2,A down 5 111; feed 3W,sw1,B down 5 111
    on 111 replace sw1 sw2; on 111 replace sw2 sw1
    on 111 notice sw1 p1 --given $(day 90); on 111 trial sw1 p1

**Right:** the notice is refused. README.md rules out a time before "a `replace` that put another cable under its names", and so does rule 9. It is refused when two ports of one switch trade cables.

**Seen:** `sw1 p1 is on notice since 2026-04-01. [W2, 202, ICU]`, and then the ICU's socket goes on trial. The notice is also accepted if sw1 is retired and sw2 takes its name. A list's label columns do catch it.

### 3. `retire` leaves an emergency socket shut down, and off the work list

    feed 3W,sw1,A down 5 0 30 60 90; on 90 notice sw1 p1
    feed 3W,sw1,A down 5 104; on 104 trial sw1 p1
    feed 3W,sw2,A disabled 5 120; on 120 mark emergency sw2 p1; on 120 worklist
    on 120 retire sw1
    feed 3W,sw2,A disabled 5 127; on 127 worklist

**Right:** the socket stays listed to be enabled, or `retire` is refused. NOTES.md has it listed until a reading shows it enabled, and the same serial and port is still exported as `disabled`.

**Seen:** the first list has `enable  sw1  p1`, and offers to retire sw1. `retire` gives no warning, and the second list is `There's nothing to do.`

### 4. Importing a file again after `replace` wipes out the count, and reports traffic that never was
The old and the new switch are both in day 90's export. No counter ever moves.

    feed 3W,sw1,A down 5 0 30 60 90; on 90 notice sw1 p1
    feed 3W,sw2,B down 0 90 100; on 100 replace sw1 sw2
    on 100 import e.csv; on 100 show sw2 p1

**Right:** nothing changes. The ledger already had these rows when `replace` kept the 90 days and the notice.

**Seen:** `CANCELED: sw2 p1 in 3W had traffic`, and `Proven quiet  0 days`. A late export of the old switch does the same, with unchanged counters, if it falls between two readings of the new one.

### 5. A port is released though an export under its other name showed it enabled

    feed 3W,sw1,A down 5 0 30 60 90; feed 3W,sw2,A down 5 0 30 60 90; on 90 notice sw1 p1
    feed 3W,sw1,A down 5 104; on 104 trial sw1 p1
    feed 3W,sw1,A disabled 5 105; feed 3W,sw2,A down 5 120; feed 3W,sw1,A disabled 5 135
    on 135 release sw1 p1

**Right:** it's refused. The two are one socket, and a trial begins again if an export shows the port enabled (NOTES.md, and rule 4).

**Seen:** `sw1 p1 is released.`

### 6. A socket with two names counts as two recoverable ports

    feed 3W,sw1,A down 5 0 30 60 90; feed 3W,sw2,A down 5 0 30 60 90; on 90 summary

**Right:** 1 is recoverable, since README.md says that these are one socket.

**Seen:** 2. Once it's released as sw1 p1, it still counts as recoverable, and is listed for a notice, as sw2 p1.

### 7. A replaced switch's backlog takes minutes to import
Import day 0 of a switch with 48 quiet ports, and day 121 of its successor. Run `replace`, and then import the old switch's hourly exports for the 120 days between (138,240 rows).

**Right:** about 0.1 s, which the same file takes before `replace`.

**Seen:** 103 s. 60 days take 23 s, and 30 days take 5 s.

### For the owner to decide
README.md or NOTES.md allows each of these. I tried them, and each could get a socket shut down wrongly.
- **An older answer passes as new.** Only the uptime just before makes a repeat. With zero counters and no answer since day 90, day 60's answer was written again on day 300, and the port was proposed. Two cached answers that alternate, as from two pollers, also add quiet time: 97 true days became 146. Should rule 5 cover these?
- **An objection can be overtaken on the same day.** With only day 0 imported, I ran `cancel` on day 110, and then imported the backlog. A notice `--given` on day 91 was accepted, and so was the trial.
- **A mark that's been removed doesn't void a notice that's recorded late.** A port was marked emergency from day 95 to 110. A notice `--given` on day 91 then let it go on trial at once. Had it been recorded on day 91, the mark would have called it off.
- **Retiring a name forgets its traffic.** A trial that was refused for traffic under the switch's new name was accepted once that name was retired.
- **`retire` drops a trial without a word.** New hardware under the same name showed traffic on the port, and no `CANCELED` line or `enable` task ever came.
- **Nothing links a switch whose name, serial and closet are all new.** Its ports were proposed, while the emergency port was traced only in the old closet.
- **An old sheet can land on another cable if the ports have no labels.** After a `replace` that swapped p1 and p2, p1's earlier notice was accepted, and so was its trial.
- **An older ledger doesn't date its label changes.** A notice from before the old program changed Radiology to ICU was accepted for the ICU.
- **A clearing that's reported late takes no quiet time away.** A port at zero kept its 90 days and was proposed, though a late export showed a clearing on day 89.
