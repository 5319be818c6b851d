import ./terminal { Terminal }

test "the day goes from opening through service and last orders to closing" {
  var chef = Terminal.after(["OPEN 2 2"])
  expect chef.send("REPORT").ends_with("OK opening")
  expect chef.send("CLOSE") == "ERR too_early"
  chef.run("SEAT 1 2")
  expect chef.send("REPORT").ends_with("OK service")
  expect chef.send("CLOSE") == "ERR too_early"
  expect chef.send("LAST") == "OK requests 0"
  expect chef.send("REPORT").ends_with("OK last_orders")
  expect chef.send("OPEN 1") == "ERR already_open"
  expect chef.send("CLOSE").ends_with("OK closed")
  expect chef.send(each("MAKE eel 1", "TIME 9", "SEAT 2 1", "LAST", "CLOSE")) == "ERR not_open"
}

test "after last orders nobody is seated and nothing is ordered, but the meal goes on" {
  var chef = Terminal.after(["OPEN 2 2", "SEAT 1 2", "ORDER 1 eel 2"])
  expect chef.send("LAST") == "OK requests 2"
  expect chef.send(each("SEAT 2 1", "ORDER 1 eel", "LAST")) == "ERR last_orders"
  for request in ["MAKE eel 9", "TIME 4", "TAKE 2 1", "LEAVE 1"] { chef.run(request) }
}

test "closing discards what's left, and the report lasts until the next opening" {
  var chef = Terminal.after([
    "OPEN 1 1", "SEAT 1 1", "SEAT 2 1", "ORDER 1 squid", "ORDER 2 squid 2", "MAKE tuna 9 8",
    "MAKE eel 7", "TIME 4", "TAKE 1 1", "DISCARD 2", "LEAVE 1", "LAST",
  ])
  expect chef.send("REPORT").contains("TOTAL made 3 taken 1 discarded 1 on_belt 1\n")

  report = chef.send("CLOSE")
  expect report.starts_with("""
    DISH tuna made 2 taken 1 discarded 1
    DISH eel made 1 taken 0 discarded 1
    TOTAL made 3 taken 1 discarded 2 on_belt 0
    WASTE percent 66.7 yen 170 left_at_closing 1
    MISSED requests 3
    """)
  expect chef.send("REPORT") == report

  chef.run("OPEN 3")
  expect chef.send("REPORT").starts_with("""
    TOTAL made 0 taken 0 discarded 0 on_belt 0
    WASTE percent 0.0 yen 0 left_at_closing 0
    """)
}
