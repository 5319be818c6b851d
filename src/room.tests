import ./terminal { Terminal }

test "a party needs a free table that's large enough" {
  var chef = Terminal.after(["OPEN 2 4"])
  expect chef.send("SEAT 2 3") == "OK seats 3 to 5"
  expect chef.send("SEAT 2 1") == "ERR table_in_use"
  expect chef.send("SEAT 1 3") == "ERR too_many_diners"
  expect chef.send("SEAT 1 0") == "ERR usage"
  expect chef.send(each("SEAT 0 1", "SEAT 3 1", "LEAVE 3", "ORDER 3 eel")) == "ERR no_such_table"
  expect chef.send(each("LEAVE 1", "ORDER 1 eel")) == "ERR empty_table"
  expect chef.send("LEAVE 2") == "OK eaten 0"
  expect chef.send("SEAT 2 4") == "OK seats 3 to 6"
}

test "a diner can take a plate only once it has come to the table" {
  var chef = Terminal.after(["OPEN 1 2 1", "SEAT 2 1", "MAKE tuna 9 8 5 4", "TIME 28"])
  expect chef.send("TAKE 2 4") == "ERR out_of_reach"  // The table has positions 12 to 15.
  expect chef.send(each("TAKE 0 2", "TAKE 1 2", "TAKE 3 2", "TAKE 5 2")) == "ERR empty_seat"
  expect chef.send("TAKE 2 2") == "OK taken tuna"
  expect chef.send("TAKE 2 3") == "OK taken tuna"
  expect chef.send(each("TAKE 2 3", "DISCARD 3")) == "ERR no_such_plate"
  expect chef.send("TAKE 2 1") == "OK taken tuna"
  expect chef.send("LEAVE 2") == "OK eaten 3"
}

test "a request stays open until its own table takes that dish" {
  var chef = Terminal.after(["OPEN 1 1", "SEAT 1 1", "SEAT 2 1", "MAKE eel 9 8"])
  expect chef.send("ORDER 2 eel") == "OK requested 1"
  expect chef.send("ORDER 2 eel 2") == "OK requested 3"
  for request in ["TIME 4", "TAKE 1 1", "TIME 16", "TAKE 2 2"] { chef.run(request) }
  expect chef.send("TABLES") == """
    TABLE 1 seats 1 to 1 diners 1 eaten 1 appetite 7.0
    TABLE 2 seats 2 to 2 diners 1 eaten 1 appetite 7.0 requests eel 2
    OK
    """

  chef.run("LEAVE 2")
  expect chef.send("TABLES").ends_with("TABLE 2 seats 2 to 2 free\nOK")
}

test "taking an expired plate is recorded, with a warning" {
  var chef = Terminal.after(["OPEN 5", "SEAT 1 1", "MAKE tuna 1 0"])
  for _ in 0..3 { chef.run("TIME 1799") }  // The clock stops for each flag.
  expect chef.send("TAKE 1 1") == "OK taken tuna"
  chef.run("TIME 1800")
  expect chef.send("TAKE 1 2") == "WARN plate 2 had expired\nOK taken tuna"
}

// Seat 1 has ordered an eel, which is in front of it from 4 seconds until 12.
fn counter_at(time: Int) -> Terminal {
  Terminal.after(["OPEN 1 1 4", "SEAT 1 1", "ORDER 1 eel", "MAKE eel 9", "TIME {time}"])
}

test "a plate that's reported just after it has moved on is counted as taken, once" {
  var chef = counter_at(12)
  expect chef.send("TAKE 1 1") == "OK taken eel"
  expect chef.send("TAKE 1 1") == "ERR no_such_plate"
  expect chef.send("LAST") == "OK requests 0"

  report = chef.send("CLOSE")
  expect report.contains("TOTAL made 1 taken 1 discarded 0 on_belt 0\n")
  expect report.contains("MISSED requests 0\n")
}

test "a plate can be reported 59 seconds late, even from the kitchen, but not 60" {
  var in_time = counter_at(71), too_late = counter_at(72)
  expect in_time.send("BELT").starts_with("PLATE 1 eel at 4 ")
  expect in_time.send("TAKE 1 1") == "OK taken eel"
  expect too_late.send("TAKE 1 1") == "ERR out_of_reach"
}

test "a plate that was made in a gap that had passed the table has to come round first" {
  var chef = Terminal.after(["OPEN 2 2", "SEAT 2 2", "TIME 100", "MAKE tuna 0"])
  expect chef.send("TAKE 3 1") == "ERR out_of_reach"
  chef.run("TIME 140")
  expect chef.send("TAKE 3 1") == "ERR out_of_reach"
  chef.run("TIME 156")
  expect chef.send("TAKE 3 1") == "OK taken tuna"
}

test "a late report gets a warning if the plate has expired by the time of the report" {
  var chef = Terminal.after(["OPEN 2 2", "SEAT 2 2", "MAKE tuna 9"])
  expect chef.send("TIME 1800") == "FLAG 1 tuna at 0 expires 1800\nOK time 1764 short of 1800"
  var later = copy chef
  expect chef.send("TAKE 3 1") == "OK taken tuna"
  later.run("TIME 1800")
  expect later.send("TAKE 3 1") == "WARN plate 1 had expired\nOK taken tuna"
}

test "a late report needs someone in the seat now, whenever they sat down" {
  var chef = counter_at(12)
  chef.run("LEAVE 1")
  expect chef.send("TAKE 1 1") == "ERR empty_seat"
  chef.run("SEAT 1 1")
  expect chef.send("TAKE 1 1") == "OK taken eel"
  expect chef.send("LEAVE 1") == "OK eaten 1"
}

test "a late report leaves the variety that has been counted" {
  var chef = counter_at(12)
  for request in ["SEAT 2 1", "TIME 20", "TAKE 1 1"] { chef.run(request) }
  expect chef.send("REPORT").contains("LEAST_VARIETY seat 2 table 2 dishes 1.0\n")
}

test "CANCEL ends the newest requests, even after last orders, or none if there are too few" {
  var chef =
    Terminal.after(["OPEN 2 2", "SEAT 2 2", "ORDER 2 eel 2", "TIME 10", "ORDER 2 eel 2", "TIME 30"])
  expect chef.send("CANCEL 2 eel") == "OK requested 3"
  expect chef.send("LAST") == "OK requests 3"
  expect chef.send("CANCEL 2 eel 2") == "OK requested 1"
  expect chef.send("NEXT") == "MAKE eel 9 FOR 2 # waited 30\nOK last_orders plates 1"

  expect chef.send("CANCEL 2 eel 2") == "ERR not_requested"
  expect chef.send("CANCEL 2 tuna") == "ERR not_requested"
  expect chef.send("CANCEL 1 eel") == "ERR empty_table"
  expect chef.send("CANCEL 3 eel") == "ERR no_such_table"
  expect chef.send("CANCEL 2 pizza") == "ERR no_such_dish"
  expect chef.send("CANCEL 2 eel 0") == "ERR usage"
  expect chef.send("TABLES")
    .contains("TABLE 2 seats 3 to 4 diners 2 eaten 0 appetite 16.0 requests eel 1\n")

  expect chef.send("CANCEL 2 eel") == "OK requested 0"
  expect chef.send("NEXT") == "OK last_orders plates 0"
  report = chef.send("CLOSE")
  expect report.contains("MISSED requests 0\nCANCELLED requests 4\n")
    and not report.contains("SLOWEST")
  expect chef.send("CANCEL 2 eel") == "ERR not_open"
  chef.run("OPEN 2")
  expect not chef.send("REPORT").contains("CANCELLED")
}

test "latecomers join a party in its next seats, and its orders stay open" {
  var chef = Terminal.after(["OPEN 4 2", "SEAT 1 2", "ORDER 1 eel 2", "MAKE tuna 9", "TIME 20"])
  expect chef.send("JOIN 1 1") == "OK seats 1 to 3"
  expect chef.send("TABLES")
    .starts_with("TABLE 1 seats 1 to 4 diners 3 eaten 0 appetite 24.0 requests eel 2\n")
  expect chef.send("TAKE 3 1") == "OK taken tuna"
  expect chef.send("JOIN 1 2") == "ERR too_many_diners"
  expect chef.send("JOIN 2 1") == "ERR empty_table"
  expect chef.send("JOIN 3 1") == "ERR no_such_table"
  expect chef.send("JOIN 1 0") == "ERR usage"
  chef.run("LAST")
  expect chef.send("JOIN 1 1") == "ERR last_orders"
}

test "JOIN leaves the waits, the reservations and the count of lapses" {
  var chef = Terminal.after([
    "OPEN 4 40", "SEAT 1 2", "ORDER 1 eel 2", "MAKE eel 9 8 FOR 1", "TIME 96", "JOIN 1 2", "LAST",
  ])
  expect chef.send("BELT").starts_with("PLATE 2 eel at 32 expires 2700 for table 1\n")
  expect chef.send("NEXT")
    == "MAKE eel 9 FOR 1 # waited 96\nWARN table 1 let 1 eel go by\nOK last_orders plates 1"
}
