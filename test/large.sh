#!/bin/sh
# Runs hundreds of sensors through the built program, $PROGRAM, and checks its list with awk.
set -eu

# Prints $1 sensors, with lifetimes from 4,000 to 8,000 ticks and costs from 5 to 15.
sensors() {
  awk -v count="$1" 'BEGIN {
    for (i = 0; i < count; i++) print "s" i, 4000 + i * 7919 % 4001, 5 + i * 7 % 11
  }'
}

# Checks that --by-release gives the lines of the file list, with any heading first and then each
# release later than the one before.
check_by_release() {
  "$PROGRAM" "$@" --by-release > by_release
  { sed -n '/^#/p' list; grep -v '^#' list | LC_ALL=C sort -k2,2n; } | cmp - by_release
  grep -v '^#' by_release | LC_ALL=C sort -c -u -k2,2n
}

# Works out the greatest ages and the free time from the list alone, and compares the report's.
check_schedule() {
  method=$1 ticks=$2 file=$3
  shift 3
  "$PROGRAM" "$file" --ticks "$ticks" "$@" > report
  grep -qx "Valid for $ticks ticks, with $method." report
  "$PROGRAM" "$file" --ticks "$ticks" "$@" --list > list
  check_by_release "$file" --ticks "$ticks" "$@"
  awk -v ticks="$ticks" -v file="$file" '
    function fail(why) { print why ": " $0; exit 1 }
    function note(name, age) { if (age > greatest[name]) greatest[name] = age }
    FILENAME == file { lifetime[$1] = $2; cost[$1] = $3; sensors++; next }
    FILENAME == "list" {
      if ($1 in sampled) note($1, $3 - sampled[$1])
      sampled[$1] = $2
      busy += cost[$1]
      if ($3 - $2 < cost[$1] || busy > $3) fail("finished too soon")
      next
    }
    $1 in lifetime {
      note($1, ticks - sampled[$1])
      if (greatest[$1] > lifetime[$1]) fail("went stale")
      if (greatest[$1] != $5) fail("wrong age")
      rows++
    }
    /^Left for other work/ { free = $5 }
    END { if (rows != sensors || free != ticks - busy) fail("wrong rows or free time") }
  ' "$file" list report
}

# Gives three rounds of a table's releases to a plain processor, a tick at a time, and compares the
# report's ages and free time.
check_table() {
  method=$1 file=$2
  shift 2
  "$PROGRAM" "$file" --repeat "$@" > report
  grep -q "^Valid for ever, with $method that repeat" report
  "$PROGRAM" "$file" --repeat "$@" --list > list
  check_by_release "$file" --repeat "$@"
  awk '
    function fail(why) { print why; exit 1 }
    FILENAME == "report" && /^Left for other work/ { free = $5; reported_round = $8 }
    FILENAME == "report" && /^s[0-9]/ && !reported_round {
      rank[$1] = ++sensors; lifetime[sensors] = $2; cost[sensors] = $3; age[sensors] = $5
    }
    FILENAME == "list" { if (FNR == 1) round = $4; else released[$2] = rank[$1] }
    END {
      if (!sensors || round != reported_round) fail("wrong rows or round")
      s = sensors + 1
      for (tick = 0; tick < 3 * round; tick++) {
        if ((tick % round) in released) {
          r = released[tick % round]
          needed[r] = cost[r]; began[r] = tick
          if (r < s) s = r
        }
        while (s <= sensors && !needed[s]) s++
        if (s > sensors) { idle[int(tick / round)]++; continue }
        if (--needed[s]) continue
        if (s in sampled && tick + 1 - sampled[s] > greatest[s]) greatest[s] = tick + 1 - sampled[s]
        sampled[s] = began[s]
      }
      for (n = 0; n < 3; n++) if (idle[n] != free) fail("wrong free time in round " n)
      for (s = 1; s <= sensors; s++) {
        if (greatest[s] != age[s] || age[s] > lifetime[s]) fail("wrong age in row " s)
      }
    }
  ' report list
}

sensors 400 > tight
check_schedule 'deferred updates' 4000000 tight

sensors 300 > light
check_schedule 'fixed periods' 4000000 light --window 50

# Five million updates fit in a window of a thousand.
"$PROGRAM" light --ticks 100000000 --window 1000 > report
grep -q 'with deferred updates' report

check_table 'deferred updates' light --ticks 200000
check_table 'fixed periods' light --window 50

# A last update misses here, so this falls back.
check_table 'fixed periods' tight

# A round of five million updates fits in a window of a thousand too.
"$PROGRAM" light --repeat --ticks 100000000 --window 1000 > report
grep -q 'with deferred updates that repeat' report

# More sensors than the window has bookings, whose first updates all come in one burst.
awk 'BEGIN { for (i = 0; i < 70000; i++) print "s" i, 10000000 + i * 7919 % 10000001, 1 + i % 20 }' > many
check_schedule 'deferred updates' 200000000 many
"$PROGRAM" many --repeat --ticks 200000000 > report
grep -q 'with deferred updates that repeat' report

# Three fast sensors, and 300 slow ones that fall due far apart.
printf 'room 8 1\nduct 34 1\nhood 39 11\n' > mixed
awk 'BEGIN { for (i = 0; i < 300; i++) print "s" i, 1000000 + 7919 * i, 500 }' >> mixed
"$PROGRAM" mixed --window 20000 > report
grep -qx 'Valid for 336778100 ticks, with deferred updates.' report
grep -qx 'Left for other work: 109533772 ticks (32.52%).' report
check_schedule 'deferred updates' 4000000 mixed --window 20000

# One update is preempted about 300,000 times, with no window to hold any of those.
printf 'fast 3 1\nslow 2000000 300000\n' > long
"$PROGRAM" long --ticks 2000000 --window 0 --list > list
check_by_release long --ticks 2000000 --window 0

# There are far too many timetables to try here, and none fits, so only the limit ends the search.
printf 'a 1000 1\nb 100000000000000000 1\nc 1000000000000000000 1000000000000000000\n' > endless
code=0
"$PROGRAM" endless --ticks 1000000000000000000 --window 0 > report || code=$?
[ "$code" = 1 ]
grep -qx 'Fixed periods find no release for c.' report

# This load holds for two million ticks before its updates drift together.
sensors 480 > overloaded
code=0
"$PROGRAM" overloaded --ticks 4000000 > report || code=$?
[ "$code" = 1 ]
grep -qx 'Deferring finds no release for s434.' report
grep -q 'between 2078068 and 2086049' report
grep -q '^competing sensor' report
