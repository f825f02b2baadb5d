#!/bin/sh
# A large hospital's year: 52 weekly exports of 500 switches, with 48 ports each.
set -eu

# Every fourth port is quiet.
awk 'BEGIN {
  split("31 28 31 30 31 30 31 31 30 31 30 31", length_of)
  for (week = 0; week < 52; week++) {
    day = week * 7 + 1
    for (month = 1; day > length_of[month]; month++) day -= length_of[month]
    file = "week" week ".csv"
    print "time,closet,switch,serial,port,link,uptime,in,out" > file
    for (unit = 0; unit < 500; unit++) for (port = 1; port <= 48; port++) {
      printf "2025-%02d-%02dT06:00:00Z,C%d,sw%d,S%d,Gi1/0/%d,%s,%d,%d,9\n", month, day, unit / 5, unit,
        unit, port, port % 4 ? "up" : "down", 1000 + week * 604800, port % 4 ? week : 7 > file
    }
    close(file)
  }
}'

run() { "$PROGRAM" --now 2025-12-25T00:00:00Z "$@"; }

start=$(date +%s)
run import week*.csv > out
grep -q 'Imported 1,248,000 readings' out
run mark uplink sw7 Gi1/0/48 > out
run worklist > out
[ "$(grep -c 'notice .* quiet for 357 days' out)" = 5999 ]
run summary > out
[ "$(tail -n 1 out | tr -s ' ')" = 'total 24000 1 18000 0 0 5999 0 0 0 5999' ]
echo "1,248,000 readings took $(( $(date +%s) - start )) s"
