#!/bin/bash
# Runs the built server at its largest: 200 tables, a full belt and a whole day in one report. It's
# killed partway, and has to remember everything. A second day has the most WAITING lines, a third
# has the largest CANCEL, and a fourth has the largest JOIN and MAKE. Three more were saved by earlier
# builds.
# The test runner sets PROGRAM and PORT.
set -e
trap 'kill "$pid" 2> /dev/null || true' EXIT

# Opens a connection as file descriptor 3.
connect() { exec 3<> "/dev/tcp/127.0.0.1/$PORT"; }

start_server() {
  "$PROGRAM" --listen "127.0.0.1:$PORT" --data data > /dev/null &
  pid=$!
  for _ in $(seq 100); do
    (connect) 2> /dev/null && break
    sleep 0.1
  done
  connect
}

# Starts the server on the day in saved/$1.tar.gz.
start_from() {
  rm -r data
  mkdir -m 700 data
  tar -xzf "$(dirname "$0")/saved/$1.tar.gz" -C data
  start_server
}

die() { echo "$1"; exit 1; }

# Sends the request $1, which has to be accepted. Sets `lines` to the reply, and `last` to its end.
ask() {
  printf '%s\n' "$1" >&3
  lines=()
  while read -r -t 20 last <&3; do
    lines+=("$last")
    [[ $last != ERR* ]] || die "$1 gave $last"
    [[ $last != OK* ]] || return 0
  done
  die "$1 got no reply"
}

expect_last() {
  ask "$1"
  [ "$last" = "$2" ] || die "$1 gave $last, and not $2"
}

expect_line() {
  ask "$1"
  printf '%s\n' "${lines[@]}" | grep -qxF "$2" || die "$1 gave ${lines[*]}, without $2"
}

mkdir -pm 700 data
start_server
expect_last "OPEN$(printf ' 1%.0s' $(seq 200))" 'OK tables 200 seats 200 positions 410 lap 1640'
dishes=(salmon tuna eel inari)
for table in $(seq 200); do
  ask "SEAT $table 1"
  ask "ORDER $table ${dishes[table % 4]} 1000"
done

# Following the advice for a lap fills the belt.
for time in $(seq 0 40 1600); do
  ask "TIME $time"
  ask NEXT
  for line in "${lines[@]}"; do [[ $line != MAKE* ]] || ask "$line"; done
done
expect_last BELT 'OK time 1600 plates 410'
[[ ${lines[*]} = *'for table'* ]] || die "no plate was reserved"
before=${lines[*]}

kill -9 "$pid"
wait "$pid" 2> /dev/null || true
start_server
ask BELT
[ "${lines[*]}" = "$before" ] || die "the belt changed in a restart"

# The clock stops once for each plate.
for _ in $(seq 410); do
  ask 'TIME 86400'
  [[ $last = *short* ]] || die "a plate wasn't flagged: $last"
done
expect_last 'TIME 86400' 'OK time 86400'
[ ${#lines[@]} = 411 ] || die "the reply didn't list every flagged plate"
ask TABLES
expect_last LAST 'OK requests 200000'
expect_last CLOSE 'OK closed'
[[ ${lines[*]} = *'TOTAL made 410 taken 0 discarded 410 on_belt 0'* ]] || die "${lines[*]}"

# Every table waits for every dish. Table 1 gets the ten gaps, but no order of its own in full.
ask "OPEN$(printf ' 1%.0s' $(seq 200))"
for table in $(seq 200); do
  ask "SEAT $table 1"
  for dish in "${dishes[@]}" yellowtail shrimp squid battera tamago cucumber; do
    ask "ORDER $table $dish 1000"
  done
done
expect_last NEXT 'OK service plates 10'
[ ${#lines[@]} = 2005 ] || die "the reply didn't have 4 batches and 2,000 waiting orders"
[ "${lines[4]}" = 'WAITING table 1 salmon 997' ] || die "${lines[4]}"
[ "${lines[2003]}" = 'WAITING table 200 cucumber 1000' ] || die "${lines[2003]}"

# The last table reports a plate 59 seconds late, when it has been through the kitchen.
ask 'MAKE inari 9'
ask 'TIME 1663'
expect_last 'TAKE 200 1' 'OK taken inari'
expect_line REPORT 'SLOWEST table 200 filled 1 mean 1663 longest 1663'

# The last table cancels 1,000 plates from 41 orders, when the whole belt is reserved for it.
for request in LAST CLOSE "OPEN$(printf ' 1%.0s' $(seq 200))" 'SEAT 200 1'; do ask "$request"; done
for time in $(seq 0 40 1600); do
  for request in "TIME $time" 'ORDER 200 eel 25' 'MAKE eel 9 8 7 6 5 4 3 2 1 0 FOR 200'; do
    ask "$request"
  done
done
expect_last 'CANCEL 200 eel 1000' 'OK requested 25'
kill -9 "$pid"
wait "$pid" 2> /dev/null || true
start_server
expect_last BELT 'OK time 1600 plates 410'
reserved=$(printf '%s\n' "${lines[@]}" | grep 'for table 200' | cut -d ' ' -f 2)
[ "$reserved" = "$(seq 25 -1 1)" ] || die "plates $reserved were reserved"
expect_line REPORT 'CANCELLED requests 1000'

# One diner is joined by 199, and they let 25 plates go by, of which 15 were reported late.
# Only the other 10 come to the table after the report, and count against its appetite.
for request in LAST CLOSE 'OPEN 200' 'SEAT 1 1' 'ORDER 1 eel 1000' 'TIME 63'; do ask "$request"; done
expect_last 'JOIN 1 199' 'OK seats 1 to 200'
expect_last "MAKE eel $(seq -s ' ' 0 24) FOR 1" "OK plates $(seq -s ' ' 25)"
for _ in $(seq 25); do ask 'TIME 1760'; done  # The clock stops for each flag.
kill -9 "$pid"
wait "$pid" 2> /dev/null || true
start_server
expect_line NEXT 'WARN table 1 let 25 eel go by'
expect_line TABLES 'TABLE 1 seats 1 to 200 diners 200 eaten 0 appetite 1493.3 requests eel 1000'

kill "$pid"
wait "$pid"

# This was saved before requests had times, after OPEN 2 2, SEAT 1 2, SEAT 2 2, MAKE tuna 9 8, TIME 8,
# ORDER 1 tuna, TAKE 1 1, ORDER 2 eel 2, ORDER 1 inari and TIME 20.
start_from before-waits
expect_line BELT 'PLATE 2 tuna at 13 expires 1800'
expect_line TABLES 'TABLE 1 seats 1 to 2 diners 2 eaten 1 appetite 15.0 requests inari 1'
expect_last 'ORDER 2 eel' 'OK requested 3'
expect_line NEXT 'MAKE inari 9 FOR 1 # waited 20'
expect_line NEXT 'MAKE eel 8 7 6 FOR 2 # waited 20'
for request in 'MAKE eel 9 FOR 2' 'TIME 40' 'TAKE 3 3'; do ask "$request"; done
expect_line REPORT 'SLOWEST table 2 filled 1 mean 40 longest 40'

kill "$pid"
wait "$pid"

# This was saved before CANCEL, after OPEN 2 2, SEAT 1 2, SEAT 2 2, ORDER 1 tuna 2, ORDER 2 eel 2,
# MAKE tuna 9 FOR 1, TIME 8, TAKE 1 1, LEAVE 1, ORDER 2 eel, MAKE eel 9 8 7 FOR 2 and TIME 12.
start_from before-cancel
expect_line REPORT 'MISSED requests 1'
[[ ${lines[*]} != *CANCELLED* ]] || die "${lines[*]}"
expect_line BELT 'PLATE 3 eel at 9 expires 2708 for table 2'
expect_last 'CANCEL 2 eel 2' 'OK requested 1'
expect_line BELT 'PLATE 3 eel at 9 expires 2708'
for request in 'TIME 28' 'TAKE 3 2'; do ask "$request"; done
expect_line REPORT 'CANCELLED requests 2'
expect_line REPORT 'SLOWEST table 2 filled 1 mean 28 longest 28'

kill "$pid"
wait "$pid"

# This was saved before NEXT had warnings, after OPEN 2 40, SEAT 1 2, ORDER 1 eel 2, LAST,
# MAKE eel 9 8 FOR 1 and TIME 80. Plate 1 had just become ordinary, and plate 2 hadn't yet.
start_from before-warnings
expect_last 'TIME 83' 'OK time 83'
ask NEXT
[ "${lines[*]}" = 'MAKE eel 9 FOR 1 # waited 83 OK last_orders plates 1' ] || die "${lines[*]}"
ask 'TIME 84'
expect_line NEXT 'WARN table 1 let 1 eel go by'

kill "$pid"
wait "$pid"
