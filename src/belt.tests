import ./terminal { Terminal }

test "plates go into gaps in the kitchen, and are numbered in order" {
  var chef = Terminal.after(["OPEN 2"])
  expect chef.send("MAKE tuna 9 0") == "OK plates 1 2"
  expect chef.send("make EEL 4") == "OK plates 3"
  expect chef.send("BELT") == """
    PLATE 2 tuna at 0 expires 1800
    PLATE 3 eel at 4 expires 2700
    PLATE 1 tuna at 9 expires 1800
    OK time 0 plates 3
    """
  expect chef.send("MAKE eel 9") == "ERR occupied"
  expect chef.send("MAKE eel 5 5") == "ERR occupied"
  expect chef.send("MAKE eel 10") == "ERR not_in_kitchen"
  expect chef.send("MAKE pizza 5") == "ERR no_such_dish"
}

test "a plate is discarded only once, and its number isn't used again" {
  var chef = Terminal.after(["OPEN 2", "MAKE tuna 9"])
  expect chef.send("DISCARD 1") == "OK discarded tuna"
  expect chef.send("DISCARD 1") == "ERR no_such_plate"
  expect chef.send("MAKE eel 9") == "OK plates 2"
}

test "only the menu can be seen before opening" {
  var chef = Terminal {}
  expect chef.send("MENU").starts_with("DISH salmon life 1800 cost 60\n")
  expect chef.send(each("BELT", "MAKE tuna 1", "DISCARD 1", "TIME 1")) == "ERR not_open"
}

test "the belt moves a position every four seconds, however the time is reported" {
  var chef = Terminal.after(["OPEN 5", "MAKE eel 9", "TIME 3"])
  expect chef.send("BELT").starts_with("PLATE 1 eel at 9 ")
  expect chef.send("TIME 4") == "OK time 4"
  expect chef.send("TIME 4") == "OK time 4"
  expect chef.send("TIME 3") == "ERR past"
  expect chef.send("BELT").starts_with("PLATE 1 eel at 10 ")
  chef.run("TIME 44")
  expect chef.send("BELT").starts_with("PLATE 1 eel at 0 ")
  expect chef.send("TIME 86401") == "ERR usage"
}

test "a plate that wouldn't last another lap is flagged in the kitchen, and stays flagged" {
  var chef = Terminal.after(["OPEN 5", "MAKE tuna 9"])  // A lap takes 80 seconds.
  expect chef.send("TIME 1723") == "OK time 1723"
  expect chef.send("TIME 1900") == "FLAG 1 tuna at 0 expires 1800\nOK time 1724 short of 1900"
  expect chef.send("TIME 1900") == "FLAG 1 tuna at 4 expires 1800\nOK time 1900"
  expect chef.send("BELT").starts_with("PLATE 1 tuna at 4 expires 1800 flagged\n")
  chef.run("DISCARD 1")
  expect chef.send("TIME 86400") == "OK time 86400"
}

test "a plate that expires just as it comes back gets its last lap" {
  var chef = Terminal.after(["OPEN 10", "MAKE tuna 0"])  // A lap takes 120 seconds.
  expect chef.send("TIME 1800") == "FLAG 1 tuna at 0 expires 1800\nOK time 1800"
}

test "every dish lasts a lap of the longest belt" {
  var chef = Terminal.after(["OPEN 200", "MAKE {each(Dish.all).name} 0"])
  expect chef.send("TIME 1639") == "OK time 1639"
}

test "a plate can be reported where it is, just after its gap has left the kitchen" {
  var chef = Terminal.after(["OPEN 2", "SEAT 1 2", "ORDER 1 eel", "TIME 12"])
  expect chef.send("MAKE eel 13") == "ERR not_in_kitchen"  // That gap hasn't been in the kitchen.
  expect chef.send("MAKE eel 12 FOR 1") == "OK plates 1"
  expect chef.send("BELT").starts_with("PLATE 1 eel at 12 expires 2704 for table 1\n")
  expect chef.send("MAKE tuna 12") == "ERR occupied"
  expect chef.send("TAKE 1 1") == "OK taken eel"
  chef.run("TIME 100")
  expect chef.send("MAKE tuna 14") == "ERR not_in_kitchen"  // The belt ends at 13.
}

test "a plate that's reported late counts as made when its gap left the kitchen" {
  var chef = Terminal.after(["OPEN 2 20", "SEAT 1 2", "ORDER 1 eel", "TIME 103"])
  expect chef.send("MAKE eel 9 25") == "ERR not_in_kitchen"
  expect chef.send("MAKE eel 24 FOR 1") == "OK plates 1"  // It moved on from table 1 at 60.

  var later = copy chef
  chef.run("TIME 119")
  expect chef.send("BELT").starts_with("PLATE 1 eel at 28 expires 2744 for table 1\n")
  expect chef.send("TAKE 1 1") == "OK taken eel"
  later.run("TIME 120")
  expect later.send("BELT").starts_with("PLATE 1 eel at 29 expires 2744\n")
  expect later.send("TAKE 1 1") == "ERR out_of_reach"
}

test "a plate that's reported late on the longest belt is still flagged before it expires" {
  var chef = Terminal.after(["OPEN 200", "TIME 63", "MAKE tuna 24"])
  expect chef.send("TIME 1804") == "FLAG 1 tuna at 0 expires 1804\nOK time 1604 short of 1804"
}

test "on the shortest belt, a gap that's back in the kitchen takes a plate that's made now" {
  var chef = Terminal.after(["OPEN 1", "SEAT 1 1", "TIME 50", "MAKE eel 0", "MAKE tuna 11"])
  expect chef.send("BELT") == """
    PLATE 1 eel at 0 expires 2750
    PLATE 2 tuna at 11 expires 1844
    OK time 50 plates 2
    """
  expect chef.send("TAKE 1 1") == "ERR out_of_reach"
  expect chef.send("TAKE 1 2") == "OK taken tuna"
}
