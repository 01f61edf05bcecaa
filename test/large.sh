#!/bin/sh
# Runs hundreds of sensors through the built program, $PROGRAM, and checks its list with awk.
set -eu

# Prints $1 sensors, with lifetimes from 4,000 to 8,000 ticks and costs from 5 to 15.
sensors() {
  awk -v count="$1" 'BEGIN {
    for (i = 0; i < count; i++) print "s" i, 4000 + i * 7919 % 4001, 5 + i * 7 % 11
  }'
}

# Works out the greatest ages and the free time from the list alone, and compares the report's.
check_schedule() {
  method=$1 ticks=$2 file=$3
  shift 3
  "$PROGRAM" "$file" --ticks "$ticks" "$@" > report
  grep -qx "Valid for $ticks ticks, with $method." report
  "$PROGRAM" "$file" --ticks "$ticks" "$@" --list > list
  awk -v ticks="$ticks" -v file="$file" '
    function fail(why) { print why ": " $0; exit 1 }
    function note(name, age) { if (age > greatest[name]) greatest[name] = age }
    FILENAME == file { lifetime[$1] = $2; cost[$1] = $3; sensors++; next }
    FILENAME == "list" {
      if ($1 in sampled) note($1, $3 - sampled[$1])
      sampled[$1] = $2
      busy += cost[$1]
      if ($3 - $2 < cost[$1] || busy > $3) fail("finished too soon")
      next
    }
    $1 in lifetime {
      note($1, ticks - sampled[$1])
      if (greatest[$1] > lifetime[$1]) fail("went stale")
      if (greatest[$1] != $5) fail("wrong age")
      rows++
    }
    /^Left for other work/ { free = $5 }
    END { if (rows != sensors || free != ticks - busy) fail("wrong rows or free time") }
  ' "$file" list report
}

sensors 400 > tight
check_schedule 'deferred updates' 4000000 tight

sensors 300 > light
check_schedule 'fixed periods' 4000000 light --window 50

# Five million updates fit in a window of a thousand.
"$PROGRAM" light --ticks 100000000 --window 1000 > report
grep -q 'with deferred updates' report

# More sensors than the window has bookings, whose first updates all come in one burst.
awk 'BEGIN { for (i = 0; i < 70000; i++) print "s" i, 10000000 + i * 7919 % 10000001, 1 + i % 20 }' > many
check_schedule 'deferred updates' 200000000 many

# This load holds for two million ticks before its updates drift together.
sensors 480 > overloaded
code=0
"$PROGRAM" overloaded --ticks 4000000 > report || code=$?
[ "$code" = 1 ]
grep -qx 'Deferring finds no release for s434.' report
grep -q 'between 2078068 and 2086049' report
grep -q '^competing sensor' report
