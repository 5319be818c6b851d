#!/bin/bash
# Runs the built server at its largest, kills it to see that it forgets nothing, and starts it on days
# that earlier builds saved. The scenarios are listed at the end, and each can run alone.
# The test runner sets PROGRAM and PORT.
set -e
trap 'kill "$pid" 2> /dev/null || true' EXIT

# Opens a connection as file descriptor 3.
connect() { exec 3<> "/dev/tcp/127.0.0.1/$PORT"; }

start_server() {
  "$PROGRAM" --listen "127.0.0.1:$PORT" --data data > /dev/null &
  pid=$!
  for _ in $(seq 100); do
    (connect) 2> /dev/null && break
    sleep 0.1
  done
  connect
}

stop_server() {
  kill "$pid"
  wait "$pid"
}

kill_and_restart() {
  kill -9 "$pid"
  wait "$pid" 2> /dev/null || true
  start_server
}

die() { echo "$scenario: $1"; exit 1; }

# Sends the request $1, which has to be accepted. Sets `lines` to the reply, and `last` to its end.
ask() {
  printf '%s\n' "$1" >&3
  lines=()
  while read -r -t 20 last <&3; do
    lines+=("$last")
    [[ $last != ERR* ]] || die "$1 gave $last"
    [[ $last != OK* ]] || return 0
  done
  die "$1 got no reply"
}

ask_each() {
  local request
  for request in "$@"; do ask "$request"; done
}

expect_last() {
  ask "$1"
  [ "$last" = "$2" ] || die "$1 gave $last, and not $2"
}

expect_line() {
  ask "$1"
  printf '%s\n' "${lines[@]}" | grep -qxF "$2" || die "$1 gave ${lines[*]}, without $2"
}

# Runs the scenario $1, which opens a day and closes it. These share a folder, as real days do.
on_new_day() {
  scenario=$1
  mkdir -pm 700 data
  start_server
  "$scenario"
  stop_server
}

# Runs the scenario $2 on the day in saved/$1.tar.gz.
on_saved_day() {
  scenario=$2
  rm -rf data
  mkdir -m 700 data
  tar -xzf "$(dirname "$0")/saved/$1.tar.gz" -C data
  start_server
  "$scenario"
  stop_server
}

open_200_tables() {
  expect_last "OPEN$(printf ' 1%.0s' $(seq 200))" 'OK tables 200 seats 200 positions 410 lap 1640'
}

# The longest belt is filled, survives a kill, and then has a whole day pass in one TIME.
full_belt() {
  local dishes=(salmon tuna eel inari)
  open_200_tables
  for table in $(seq 200); do
    ask_each "SEAT $table 1" "ORDER $table ${dishes[table % 4]} 1000"
  done

  # Following the advice for a lap fills the belt.
  for time in $(seq 0 40 1600); do
    ask_each "TIME $time" NEXT
    for line in "${lines[@]}"; do [[ $line != MAKE* ]] || ask "$line"; done
  done
  expect_last BELT 'OK time 1600 plates 410'
  [[ ${lines[*]} = *'for table'* ]] || die "no plate was reserved"
  local before=${lines[*]}

  kill_and_restart
  ask BELT
  [ "${lines[*]}" = "$before" ] || die "the belt changed in a restart"

  # The clock stops once for each plate.
  for _ in $(seq 410); do
    ask 'TIME 86400'
    [[ $last = *short* ]] || die "a plate wasn't flagged: $last"
  done
  expect_last 'TIME 86400' 'OK time 86400'
  [ ${#lines[@]} = 411 ] || die "the reply didn't list every flagged plate"
  ask TABLES
  expect_last LAST 'OK requests 200000'
  expect_last CLOSE 'OK closed'
  [[ ${lines[*]} = *'TOTAL made 410 taken 0 discarded 410 on_belt 0'* ]] || die "${lines[*]}"
}

# Every table waits for every dish. Table 1 gets the ten gaps, but no order of its own in full.
most_waiting_lines() {
  open_200_tables
  for table in $(seq 200); do
    ask "SEAT $table 1"
    for dish in salmon tuna eel inari yellowtail shrimp squid battera tamago cucumber; do
      ask "ORDER $table $dish 1000"
    done
  done
  expect_last NEXT 'OK service plates 10'
  [ ${#lines[@]} = 2005 ] || die "the reply didn't have 4 batches and 2,000 waiting orders"
  [ "${lines[4]}" = 'WAITING table 1 salmon 997' ] || die "${lines[4]}"
  [ "${lines[2003]}" = 'WAITING table 200 cucumber 1000' ] || die "${lines[2003]}"

  # The last table reports a plate 59 seconds late, when it has been through the kitchen.
  ask_each 'MAKE inari 9' 'TIME 1663'
  expect_last 'TAKE 200 1' 'OK taken inari'
  expect_line REPORT 'SLOWEST table 200 filled 1 mean 1663 longest 1663'
  ask_each LAST CLOSE
}

# The last table cancels 1,000 plates from 41 orders, when the whole belt is reserved for it.
largest_cancel() {
  open_200_tables
  ask 'SEAT 200 1'
  for time in $(seq 0 40 1600); do
    ask_each "TIME $time" 'ORDER 200 eel 25' 'MAKE eel 9 8 7 6 5 4 3 2 1 0 FOR 200'
  done
  expect_last 'CANCEL 200 eel 1000' 'OK requested 25'

  kill_and_restart
  expect_last BELT 'OK time 1600 plates 410'
  reserved=$(printf '%s\n' "${lines[@]}" | grep 'for table 200' | cut -d ' ' -f 2)
  [ "$reserved" = "$(seq 25 -1 1)" ] || die "plates $reserved were reserved"
  expect_line REPORT 'CANCELLED requests 1000'
  ask_each LAST CLOSE
}

# One diner is joined by 199, and the reservations of 25 plates lapse. Of those, 15 were reported
# late, so only the other 10 come to the table after the report, and count against its appetite.
largest_join_and_make() {
  ask_each 'OPEN 200' 'SEAT 1 1' 'ORDER 1 eel 1000' 'TIME 63'
  expect_last 'JOIN 1 199' 'OK seats 1 to 200'
  expect_last "MAKE eel $(seq -s ' ' 0 24) FOR 1" "OK plates $(seq -s ' ' 25)"
  for _ in $(seq 25); do ask 'TIME 1760'; done  # The clock stops for each flag.

  kill_and_restart
  expect_line NEXT 'WARN table 1 let 25 eel go by'
  expect_line TABLES 'TABLE 1 seats 1 to 200 diners 200 eaten 0 appetite 1493.3 requests eel 1000'
  ask_each LAST CLOSE
}

# This was saved before requests had times, after OPEN 2 2, SEAT 1 2, SEAT 2 2, MAKE tuna 9 8, TIME 8,
# ORDER 1 tuna, TAKE 1 1, ORDER 2 eel 2, ORDER 1 inari and TIME 20.
requests_wait_from_opening() {
  expect_line BELT 'PLATE 2 tuna at 13 expires 1800'
  expect_line TABLES 'TABLE 1 seats 1 to 2 diners 2 eaten 1 appetite 15.0 requests inari 1'
  expect_last 'ORDER 2 eel' 'OK requested 3'
  expect_line NEXT 'MAKE inari 9 FOR 1 # waited 20'
  expect_line NEXT 'MAKE eel 8 7 6 FOR 2 # waited 20'
  ask_each 'MAKE eel 9 FOR 2' 'TIME 40' 'TAKE 3 3'
  expect_line REPORT 'SLOWEST table 2 filled 1 mean 40 longest 40'
}

# This was saved before CANCEL, after OPEN 2 2, SEAT 1 2, SEAT 2 2, ORDER 1 tuna 2, ORDER 2 eel 2,
# MAKE tuna 9 FOR 1, TIME 8, TAKE 1 1, LEAVE 1, ORDER 2 eel, MAKE eel 9 8 7 FOR 2 and TIME 12.
cancellations_start_at_zero() {
  expect_line REPORT 'MISSED requests 1'
  [[ ${lines[*]} != *CANCELLED* ]] || die "${lines[*]}"
  expect_line BELT 'PLATE 3 eel at 9 expires 2708 for table 2'
  expect_last 'CANCEL 2 eel 2' 'OK requested 1'
  expect_line BELT 'PLATE 3 eel at 9 expires 2708'
  ask_each 'TIME 28' 'TAKE 3 2'
  expect_line REPORT 'CANCELLED requests 2'
  expect_line REPORT 'SLOWEST table 2 filled 1 mean 28 longest 28'
}

# This was saved before NEXT had warnings, after OPEN 2 40, SEAT 1 2, ORDER 1 eel 2, LAST,
# MAKE eel 9 8 FOR 1 and TIME 80. Plate 1's reservation had just lapsed, and plate 2's hadn't yet.
warnings_start_at_zero() {
  expect_last 'TIME 83' 'OK time 83'
  ask NEXT
  [ "${lines[*]}" = 'MAKE eel 9 FOR 1 # waited 83 OK last_orders plates 1' ] || die "${lines[*]}"
  ask 'TIME 84'
  expect_line NEXT 'WARN table 1 let 1 eel go by'
}

# This was saved while Party.lapses was called let_go_by, after OPEN 2 40, SEAT 1 2, ORDER 1 eel 3,
# MAKE eel 9 8 7 FOR 1, LAST and TIME 84. Two of the three reservations had lapsed.
warnings_are_kept() {
  expect_line NEXT 'WARN table 1 let 2 eel go by'
  expect_line TABLES 'TABLE 1 seats 1 to 2 diners 2 eaten 0 appetite 15.7 requests eel 3'
  expect_line BELT 'PLATE 3 eel at 28 expires 2700 for table 1'
  ask 'TIME 88'
  expect_line NEXT 'WARN table 1 let 3 eel go by'
}

on_new_day full_belt
on_new_day most_waiting_lines
on_new_day largest_cancel
on_new_day largest_join_and_make
on_saved_day before-waits requests_wait_from_opening
on_saved_day before-cancel cancellations_start_at_zero
on_saved_day before-warnings warnings_start_at_zero
on_saved_day before-lapses-were-renamed warnings_are_kept
