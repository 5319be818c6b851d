import ./terminal { Terminal }

test "plates go into gaps in the kitchen, and are numbered in order" {
  var chef = Terminal.after(["OPEN 2"])
  expect chef.send("MAKE tuna 9 0") == "OK plates 1 2"
  expect chef.send("make EEL 4") == "OK plates 3"
  expect chef.send("BELT") == "PLATE 2 tuna at 0\nPLATE 3 eel at 4\nPLATE 1 tuna at 9\nOK plates 3"
  expect chef.send("MAKE eel 9") == "ERR occupied"
  expect chef.send("MAKE eel 5 5") == "ERR occupied"
  expect chef.send("MAKE eel 10") == "ERR not_in_kitchen"
  expect chef.send("MAKE pizza 5") == "ERR no_such_dish"
}

test "a plate is discarded only once, and its number isn't used again" {
  var chef = Terminal.after(["OPEN 2", "MAKE tuna 9"])
  expect chef.send("DISCARD 1") == "OK discarded tuna"
  expect chef.send("DISCARD 1") == "ERR no_such_plate"
  expect chef.send("MAKE eel 9") == "OK plates 2"
}

test "only the menu can be seen before opening" {
  var chef = Terminal {}
  expect chef.send("MENU").starts_with("DISH salmon life 1800 cost 60\n")
  expect chef.send(each("BELT", "MAKE tuna 1", "DISCARD 1")) == "ERR not_open"
}
