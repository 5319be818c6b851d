import ./terminal { Terminal }

test "plates go into gaps in the kitchen, and are numbered in order" {
  var chef = Terminal.after(["OPEN 2"])
  expect chef.send("MAKE tuna 9 0") == "OK plates 1 2"
  expect chef.send("make EEL 4") == "OK plates 3"
  expect chef.send("BELT") == """
    PLATE 2 tuna at 0 expires 1800
    PLATE 3 eel at 4 expires 2700
    PLATE 1 tuna at 9 expires 1800
    OK time 0 plates 3
    """
  expect chef.send("MAKE eel 9") == "ERR occupied"
  expect chef.send("MAKE eel 5 5") == "ERR occupied"
  expect chef.send("MAKE eel 10") == "ERR not_in_kitchen"
  expect chef.send("MAKE pizza 5") == "ERR no_such_dish"
}

test "a plate is discarded only once, and its number isn't used again" {
  var chef = Terminal.after(["OPEN 2", "MAKE tuna 9"])
  expect chef.send("DISCARD 1") == "OK discarded tuna"
  expect chef.send("DISCARD 1") == "ERR no_such_plate"
  expect chef.send("MAKE eel 9") == "OK plates 2"
}

test "only the menu can be seen before opening" {
  var chef = Terminal {}
  expect chef.send("MENU").starts_with("DISH salmon life 1800 cost 60\n")
  expect chef.send(each("BELT", "MAKE tuna 1", "DISCARD 1", "TIME 1")) == "ERR not_open"
}

test "the belt moves a position every four seconds, however the time is reported" {
  var chef = Terminal.after(["OPEN 5", "MAKE eel 9", "TIME 3"])
  expect chef.send("BELT").starts_with("PLATE 1 eel at 9 ")
  expect chef.send("TIME 4") == "OK time 4"
  expect chef.send("TIME 4") == "OK time 4"
  expect chef.send("TIME 3") == "ERR past"
  expect chef.send("BELT").starts_with("PLATE 1 eel at 10 ")
  chef.run("TIME 44")
  expect chef.send("BELT").starts_with("PLATE 1 eel at 0 ")
  expect chef.send("TIME 86401") == "ERR usage"
}

test "a plate that wouldn't last another lap is flagged in the kitchen, and stays flagged" {
  var chef = Terminal.after(["OPEN 5", "MAKE tuna 9"])  // A lap takes 80 seconds.
  expect chef.send("TIME 1723") == "OK time 1723"
  expect chef.send("TIME 1900") == "FLAG 1 tuna at 0 expires 1800\nOK time 1724 short of 1900"
  expect chef.send("TIME 1900") == "FLAG 1 tuna at 4 expires 1800\nOK time 1900"
  expect chef.send("BELT").starts_with("PLATE 1 tuna at 4 expires 1800 flagged\n")
  chef.run("DISCARD 1")
  expect chef.send("TIME 86400") == "OK time 86400"
}

test "a plate that expires just as it comes back gets its last lap" {
  var chef = Terminal.after(["OPEN 10", "MAKE tuna 0"])  // A lap takes 120 seconds.
  expect chef.send("TIME 1800") == "FLAG 1 tuna at 0 expires 1800\nOK time 1800"
}

test "every dish lasts a lap of the longest belt" {
  var chef = Terminal.after(["OPEN 200", "MAKE {each(Dish.all).name} 0"])
  expect chef.send("TIME 1639") == "OK time 1639"
}
