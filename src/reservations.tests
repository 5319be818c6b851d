import ./terminal { Terminal }

test "MAKE FOR reserves plates in the order named, one for each open request" {
  var chef =
    Terminal.after(["OPEN 2 2", "SEAT 1 2", "SEAT 2 2", "ORDER 2 eel 2", "TIME 40", "LAST"])
  expect chef.send(each("MAKE eel 9 FOR 3", "MAKE eel 9 FOR 0", "MAKE eel 10 FOR 3"))
    == "ERR no_such_table"
  expect chef.send("MAKE eel 9 72057594037927936 FOR 2") == "ERR not_in_kitchen"
  expect chef.send("MAKE eel 9 8 7 FOR 2") == "WARN plate 3 is not reserved\nOK plates 1 2 3"
  expect chef.send("BELT") == """
    PLATE 3 eel at 7 expires 2740
    PLATE 2 eel at 8 expires 2740 for table 2
    PLATE 1 eel at 9 expires 2740 for table 2
    OK time 40 plates 3
    """

  chef.run("TIME 52")
  expect chef.send("TAKE 1 1") == "WARN plate 1 was for table 2\nOK taken eel"
  expect chef.send("TABLES").ends_with("requests eel 2\nOK")
  expect chef.send("MAKE eel 9 FOR 2") == "OK plates 4"
}

test "with none gone past, TAKE releases the highest-numbered plate, and LEAVE releases all" {
  var chef = Terminal.after(["OPEN 2 2", "SEAT 2 2", "MAKE eel 9", "ORDER 2 eel 2", "TIME 20"])
  expect chef.send("MAKE eel 9 8 FOR 2") == "OK plates 2 3"
  chef.run("TAKE 3 1")
  expect chef.send("BELT") == """
    PLATE 3 eel at 8 expires 2720
    PLATE 2 eel at 9 expires 2720 for table 2
    OK time 20 plates 2
    """

  chef.run("LEAVE 2")
  expect not chef.send("BELT").contains("for table")
  expect chef.send("MAKE tuna 0 FOR 2") == "WARN plate 4 is not reserved\nOK plates 4"

  // They stay ordinary for the next party.
  for request in ["SEAT 2 2", "ORDER 2 eel 2"] { chef.run(request) }
  expect not chef.send("BELT").contains("for table")
}

test "a plate is ordinary from 60 seconds after it first moved on from its table" {
  var chef =
    Terminal.after(["OPEN 2 2 8", "SEAT 2 2", "ORDER 2 eel", "MAKE eel 9 FOR 2", "TIME 95"])
  expect chef.send("BELT").starts_with("PLATE 1 eel at 32 expires 2700 for table 2\n")
  chef.run("TIME 96")
  expect chef.send("BELT").starts_with("PLATE 1 eel at 33 expires 2700\n")
}

test "a plate is ordinary once it's flagged, even if it has only just left its table" {
  var chef = Terminal.after([
    "OPEN 199 1", "SEAT 1 199", "SEAT 2 1", "ORDER 2 tuna", "MAKE tuna 9 FOR 2", "TIME 1603",
  ])
  expect chef.send("BELT").starts_with("PLATE 1 tuna at 409 expires 1800 for table 2\n")
  chef.run("TIME 1604")
  expect chef.send("BELT").starts_with("PLATE 1 tuna at 0 expires 1800 flagged\n")
  expect chef.send("MAKE tuna 9 FOR 2") == "OK plates 2"
  chef.run("TIME 1644")
  expect chef.send("TAKE 1 1") == "OK taken tuna"
}

test "with none gone past, CANCEL releases the highest-numbered plates, which stay on the belt" {
  var chef = Terminal.after([
    "OPEN 2 2",
    "SEAT 1 2",
    "SEAT 2 2",
    "ORDER 2 eel 4",
    "ORDER 2 tuna",
    "ORDER 1 eel",
    "MAKE eel 8 9 7 FOR 2",
    "MAKE tuna 6 FOR 2",
    "MAKE eel 5 FOR 1",
  ])
  before = chef.send("BELT")
  expect chef.send("CANCEL 2 eel") == "OK requested 3"
  expect chef.send("BELT") == before

  expect chef.send("CANCEL 2 eel 2") == "OK requested 1"
  chef.run("ORDER 2 eel 2")  // This doesn't reserve them again.
  expect chef.send("BELT") == """
    PLATE 5 eel at 5 expires 2700 for table 1
    PLATE 4 tuna at 6 expires 1800 for table 2
    PLATE 3 eel at 7 expires 2700
    PLATE 1 eel at 8 expires 2700 for table 2
    PLATE 2 eel at 9 expires 2700
    OK time 0 plates 5
    """
}

// Plate 1 has just moved on from table 2, and plate 2 is on its way there.
fn with_one_eel_past() -> Terminal {
  Terminal.after([
    "OPEN 2 2 20", "SEAT 1 2", "SEAT 2 2", "ORDER 2 eel 2", "MAKE eel 9 FOR 2", "TIME 36",
    "MAKE eel 9 FOR 2",
  ])
}

test "after CANCEL or TAKE, a plate that has gone past is released before one that's on its way" {
  var chef = with_one_eel_past()
  for request in each<List<Text>>(["CANCEL 2 eel"], ["MAKE eel 14", "TAKE 3 3"]) {
    chef.run(request)
  }

  expect chef.send("BELT") == """
    PLATE 2 eel at 9 expires 2736 for table 2
    PLATE 1 eel at 18 expires 2700
    OK time 36 plates 2
    """

  chef.run("TIME 44")
  expect chef.send("TAKE 1 2") == "WARN plate 2 was for table 2\nOK taken eel"
}

test "a plate that has gone past is released first even when it has come round again" {
  var chef = Terminal.after([
    "OPEN 1", "SEAT 1 1", "ORDER 1 eel 2", "MAKE eel 9 FOR 1", "TIME 52", "MAKE eel 0 FOR 1",
    "CANCEL 1 eel",
  ])
  expect chef.send("BELT") == """
    PLATE 2 eel at 0 expires 2752 for table 1
    PLATE 1 eel at 10 expires 2700
    OK time 52 plates 2
    """
}

test "a plate that had gone past its table when it was reported is released first" {
  var chef = Terminal.after(["OPEN 2 2", "SEAT 1 2", "ORDER 1 eel 2", "TIME 20"])
  expect chef.send("MAKE eel 9 14 15 FOR 1") == "ERR not_in_kitchen"
  expect chef.send("MAKE eel 14 9 FOR 1") == "OK plates 1 2"
  chef.run("CANCEL 1 eel")
  expect chef.send("BELT") == """
    PLATE 2 eel at 9 expires 2720 for table 1
    PLATE 1 eel at 14 expires 2704
    OK time 20 plates 2
    """
}

test "a table that takes another table's plate gives up its own, and the other's is made again" {
  var chef = Terminal.after([
    "OPEN 2 2", "SEAT 1 2", "SEAT 2 2", "ORDER 1 eel", "ORDER 2 eel", "MAKE eel 9 FOR 2",
    "MAKE eel 8 FOR 1", "LAST", "TIME 4",
  ])
  expect chef.send("TAKE 1 1") == "WARN plate 1 was for table 2\nOK taken eel"
  expect chef.send("BELT") == "PLATE 2 eel at 9 expires 2700\nOK time 4 plates 1"
  expect chef.send("NEXT") == "MAKE eel 8 FOR 2 # waited 4\nOK last_orders plates 1"
}
