#!/bin/sh
# A large hospital's year: 52 weekly exports of 500 switches, with 48 ports each.
set -eu

# Every fourth port is quiet.
awk 'BEGIN {
  split("31 28 31 30 31 30 31 31 30 31 30 31", length_of)
  for (week = 0; week < 52; week++) {
    day = week * 7 + 1
    for (month = 1; day > length_of[month]; month++) day -= length_of[month]
    file = "week" week ".csv"
    print "time,closet,switch,serial,port,link,uptime,in,out" > file
    for (unit = 0; unit < 500; unit++) for (port = 1; port <= 48; port++) {
      printf "2025-%02d-%02dT06:00:00Z,C%d,sw%d,S%d,Gi1/0/%d,%s,%d,%d,9\n", month, day, unit / 5, unit,
        unit, port, port % 4 ? "up" : "down", 1000 + week * 604800, port % 4 ? week : 7 > file
    }
    close(file)
  }
}'

run() { "$PROGRAM" --now 2025-12-25T00:00:00Z "$@"; }

start=$(date +%s)
run import week*.csv > out
grep -q 'Imported 1,248,000 readings' out
run mark uplink sw7 Gi1/0/48 > out
run worklist > out
[ "$(grep -c 'notice .* quiet for 357 days' out)" = 5999 ]
run summary > out
[ "$(tail -n 1 out | tr -s ' ')" = 'total 24000 1 18000 0 0 5999 0 0 0 5999' ]
echo "1,248,000 readings took $(( $(date +%s) - start )) s"

# Labels every port, with ten departments whose names begin with $1.
label_all() {
  awk -F , -v prefix="$1" '
    NR == 1 { print "switch,port,socket,room,department" }
    NR > 1 { print $3 "," $5 ",W" NR "," $2 "," prefix substr($3, 3) % 10 }
  ' week0.csv > records.csv
  run label records.csv > out
  grep -q '^Labels set: 24000. Labels cleared: 0.$' out
}

start=$(date +%s)
label_all Ward
run worklist --department ward3 > out
[ "$(grep -c 'notice .* Ward3]$' out)" = 600 ]
run worklist --csv > list.csv
run apply list.csv > out
[ "$(tail -n 1 out)" = 'Steps recorded: 5999. Rows skipped: 0.' ]
label_all Lab
[ "$(grep -c '^CANCELED: .* was relabeled' out)" = 5999 ]
run worklist --csv > list.csv
run apply list.csv --given 2025-12-25T00:00:00Z > out
[ "$(grep -c 'is on notice since 2025-12-25' out)" = 5999 ]
took=$(( $(date +%s) - start ))
echo "24,000 labels and 5,999 notices, twice over, took $took s"

# A pass over the ledger for each row would take minutes.
[ "$took" -lt 20 ]
