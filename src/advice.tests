import ./terminal { Terminal }

test "before anyone comes, a quarter of the belt is stocked with different dishes" {
  var chef = Terminal.after(["OPEN 2 2", "MAKE tuna 8"])
  expect chef.send("NEXT") == """
    MAKE salmon 9 # opening display
    MAKE yellowtail 7 # opening display
    MAKE shrimp 6 # opening display
    OK opening plates 3
    """

  for line in chef.send("NEXT").lines().first_items(3) { chef.run(line) }
  expect chef.send("NEXT") == "OK opening plates 0"
}

test "after last orders only requests are made, in small batches" {
  var chef = Terminal.after([
    "OPEN 2 2", "SEAT 1 2", "SEAT 2 2", "ORDER 1 eel", "ORDER 1 inari", "ORDER 2 eel 4", "LAST",
  ])
  expect chef.send("NEXT") == """
    MAKE eel 9 FOR 1 # waited 0
    MAKE eel 8 7 FOR 2 # waited 0
    MAKE inari 6 FOR 1 # waited 0
    WAITING table 2 eel 2
    OK last_orders plates 4
    """

  for request in ["MAKE eel 9 FOR 1", "MAKE eel 8 7 FOR 2", "MAKE inari 6"] { chef.run(request) }
  expect chef.send("NEXT") == "MAKE eel 5 4 FOR 2 # waited 0\nOK last_orders plates 2"
  chef.run("LEAVE 2")
  expect chef.send("NEXT") == "OK last_orders plates 0"
  chef.run("CLOSE")
  expect chef.send("NEXT") == "ERR not_open"
}

test "a request is made again if a nearer table takes its plate" {
  var chef = Terminal.after([
    "OPEN 1 1", "SEAT 1 1", "SEAT 2 1", "ORDER 2 eel", "LAST", "MAKE eel 9 FOR 2", "TIME 4",
  ])
  expect chef.send("NEXT") == "OK last_orders plates 0"
  chef.run("TAKE 1 1")
  expect chef.send("NEXT") == "MAKE eel 9 FOR 2 # waited 4\nOK last_orders plates 1"
}

test "an ordinary plate is coming only for the first party on its way, ordered or not" {
  var chef = Terminal.after([
    "OPEN 2 2", "SEAT 1 2", "SEAT 2 2", "ORDER 2 eel", "LAST", "MAKE eel 9", "TIME 19",
  ])
  expect chef.send("NEXT").ends_with("plates 1")

  var alone = copy chef
  alone.run("LEAVE 1")
  chef.run("TIME 20")
  expect [alone.send("NEXT"), chef.send("NEXT")] == ["OK last_orders plates 0"; 2].list()
}

test "a plate that has gone past doesn't count for a request, however soon it will be back" {
  var chef = Terminal.after([
    "OPEN 2 2", "MAKE eel 9", "TIME 20", "SEAT 1 2", "SEAT 2 2", "ORDER 1 eel", "ORDER 2 eel",
    "LAST",
  ])
  expect chef.send("NEXT") == "MAKE eel 9 FOR 1 # waited 0\nOK last_orders plates 1"
}

test "a reserved plate is coming for its table until it's released, even once it has gone past" {
  var chef =
    Terminal.after(["OPEN 2 2 8", "SEAT 2 2", "ORDER 2 eel", "MAKE eel 9 FOR 2", "LAST", "TIME 95"])
  expect chef.send("NEXT") == "OK last_orders plates 0"
  chef.run("TIME 96")
  expect chef.send("NEXT")
    == "MAKE eel 9 FOR 2 # waited 96\nWARN table 2 let 1 eel go by\nOK last_orders plates 1"
}

test "a plate that's flagged, or will be before it's back, doesn't count for a request" {
  var chef =
    Terminal.after(["OPEN 1 4", "MAKE tuna 9", "SEAT 1 1", "ORDER 1 tuna", "LAST", "TIME 1680"])
  expect chef.send("NEXT") == "OK last_orders plates 0"
  chef.run("TIME 1700")
  expect chef.send("NEXT") == "MAKE tuna 9 FOR 1 # waited 1700\nOK last_orders plates 1"
  chef.run("TIME 1724")
  expect chef.send("NEXT").starts_with("FLAG 1 tuna at 0 expires 1800\nMAKE tuna 9 ")
}

test "nothing is suggested when there's no gap" {
  var chef = Terminal.after(["OPEN 1", "SEAT 1 1", "ORDER 1 eel", "MAKE tuna 0 1 2 3 4 5 6 7 8 9"])
  expect chef.send("NEXT") == "WAITING table 1 eel 1\nOK service plates 0"
}

test "in service the belt is stocked for those who are seated, and no further" {
  var chef = Terminal.after(["OPEN 10 10", "SEAT 2 1"])
  lines = chef.send("NEXT").lines().map(line => Text(line))
  expect lines[0].starts_with("MAKE salmon 9 ") and lines[0].ends_with("# for table 2")
  for line in lines[..lines.size - 1] { chef.run(line) }
  chef.run("TIME 40")
  expect chef.send("NEXT") == "OK service plates 0"

  chef.run("SEAT 1 4")
  expect chef.send("NEXT").ends_with("# for table 1\nOK service plates 10")
  for request in ["LEAVE 1", "LEAVE 2", "TIME 400"] { chef.run(request) }
  expect chef.send("NEXT") == "OK service plates 0"
}

test "a request gets the first gap, however popular the other dishes are" {
  var chef = Terminal.after(["OPEN 4 4 1", "SEAT 1 4", "SEAT 2 4", "SEAT 3 1", "ORDER 3 cucumber"])

  // The two hungry tables aren't expected to take a reserved plate, so it needs no spare.
  expect chef.send("NEXT").starts_with("MAKE cucumber 9 FOR 3 # waited 0\n")
}

test "orders beyond a batch of three are listed as waiting" {
  var chef = Terminal.after(["OPEN 4 4", "SEAT 1 4", "SEAT 2 4", "ORDER 1 eel 3", "ORDER 2 eel 4"])
  expect chef.send("NEXT") == """
    MAKE eel 9 8 7 FOR 1 # waited 0
    MAKE salmon 6 # for table 1
    MAKE tuna 5 # for table 1
    MAKE yellowtail 4 # for table 1
    MAKE shrimp 3 # for table 1
    MAKE squid 2 # for table 1
    MAKE battera 1 # for table 1
    MAKE tamago 0 # for table 1
    WAITING table 2 eel 4
    OK service plates 10
    """
}

test "orders with no gap are listed as waiting, by table and dish, until a gap is made" {
  var chef = Terminal.after([
    "OPEN 2 2",
    "SEAT 1 2",
    "SEAT 2 2",
    "MAKE inari 0 1 2 3 4 5 6 7 8 9",
    "ORDER 2 eel 2",
    "ORDER 2 tuna",
    "ORDER 1 eel",
    "ORDER 1 inari",
    "LAST",
  ])
  expect chef.send("NEXT") == """
    WAITING table 1 eel 1
    WAITING table 2 tuna 1
    WAITING table 2 eel 2
    OK last_orders plates 0
    """

  chef.run("DISCARD 10")
  expect chef.send("NEXT") == """
    MAKE eel 9 FOR 1 # waited 0
    WAITING table 2 tuna 1
    WAITING table 2 eel 2
    OK last_orders plates 1
    """
}

test "a request keeps its time when its plate is taken by another table" {
  var chef =
    Terminal.after(["OPEN 2 2", "SEAT 1 2", "SEAT 2 2", "ORDER 2 eel 2", "TIME 40", "LAST"])
  expect chef.send("NEXT") == "MAKE eel 9 8 FOR 2 # waited 40\nOK last_orders plates 2"
  for request in ["MAKE eel 9 8 7 FOR 2", "TIME 52", "TAKE 1 1"] { chef.run(request) }

  // Plate 3 is ordinary, and in front of table 1.
  expect chef.send("NEXT") == "MAKE eel 9 FOR 2 # waited 52\nOK last_orders plates 1"
  chef.run("TIME 68")
  expect chef.send("NEXT") == "OK last_orders plates 0"
  for request in ["TAKE 3 2", "TIME 73", "TAKE 4 3"] { chef.run(request) }
  expect chef.send("CLOSE")
    .contains("MISSED requests 0\nSLOWEST table 2 filled 2 mean 70 longest 73\nLEAST_VARIETY ")
}

test "the longest wait gets a gap first, and a request beyond a batch of three is passed over" {
  var chef = Terminal.after([
    "OPEN 2 2 2", "SEAT 1 2", "SEAT 2 2", "SEAT 3 2", "ORDER 3 eel", "TIME 10", "ORDER 2 tuna",
    "TIME 20", "ORDER 2 eel", "ORDER 1 eel 3", "TIME 30", "ORDER 1 salmon", "LAST",
  ])
  expect chef.send("NEXT") == """
    MAKE eel 9 FOR 3 # waited 30
    MAKE eel 8 7 FOR 1 # waited 10
    MAKE tuna 6 FOR 2 # waited 20
    MAKE salmon 5 FOR 1 # waited 0
    WAITING table 1 eel 1
    WAITING table 2 eel 1
    OK last_orders plates 5
    """

  chef.run("MAKE inari 0 1 2 3 4 5 6 7")
  expect chef.send("NEXT") == """
    MAKE eel 9 FOR 3 # waited 30
    MAKE tuna 8 FOR 2 # waited 20
    WAITING table 1 salmon 1
    WAITING table 1 eel 3
    WAITING table 2 eel 1
    OK last_orders plates 2
    """
}

test "a table has one line for a dish, and a coming plate counts for its oldest request" {
  var chef = Terminal.after([
    "OPEN 2 2", "SEAT 1 2", "SEAT 2 2", "ORDER 2 eel", "TIME 1", "ORDER 1 eel", "TIME 2",
    "ORDER 2 eel", "TIME 3", "LAST",
  ])
  expect chef.send("NEXT")
    .starts_with("MAKE eel 9 8 FOR 2 # waited 3\nMAKE eel 7 FOR 1 # waited 2\n")
  chef.run("MAKE eel 0 FOR 2")
  expect chef.send("NEXT").starts_with("MAKE eel 9 FOR 1 # waited 2\nMAKE eel 8 FOR 2 # waited 1\n")
}

test "a dish that's cancelled and ordered again starts a new wait" {
  var chef = Terminal.after([
    "OPEN 2 2", "SEAT 1 2", "SEAT 2 2", "ORDER 1 eel 3", "TIME 10", "ORDER 2 eel", "TIME 20",
    "CANCEL 1 eel 3", "ORDER 1 eel", "LAST",
  ])
  expect chef.send("NEXT") == """
    MAKE eel 9 FOR 2 # waited 10
    MAKE eel 8 FOR 1 # waited 0
    OK last_orders plates 2
    """
}

// Table 1's two eels move on from it at 20 and 24, and the lap takes 376 seconds.
fn after_eels_go_past(time: Int) -> Terminal {
  Terminal.after([
    "OPEN 2 40",
    "SEAT 1 2",
    "ORDER 1 eel 2",
    "LAST",
    "MAKE eel 9 8 FOR 1",
    "TIME {time}",
  ])
}

test "NEXT warns of each reservation that has lapsed, once its minute is up" {
  var chef = after_eels_go_past(79)
  expect chef.send("NEXT") == "OK last_orders plates 0"
  chef.run("TIME 80")
  expect chef.send("NEXT")
    == "MAKE eel 9 FOR 1 # waited 80\nWARN table 1 let 1 eel go by\nOK last_orders plates 1"
  chef.run("TIME 84")
  expect chef.send("NEXT")
    == "MAKE eel 9 8 FOR 1 # waited 84\nWARN table 1 let 2 eel go by\nOK last_orders plates 2"
}

test "the warning ends when the table has no open request for the dish" {
  var chef = after_eels_go_past(84)
  for request in ["CANCEL 1 eel", "MAKE eel 9 FOR 1"] { chef.run(request) }
  expect chef.send("NEXT") == "WARN table 1 let 2 eel go by\nOK last_orders plates 0"
  chef.run("CANCEL 1 eel")
  expect chef.send("NEXT") == "OK last_orders plates 0"
}

test "the warning ends when the table takes the dish" {
  var chef = after_eels_go_past(84)
  for request in ["MAKE eel 9 FOR 1", "TIME 88", "TAKE 1 3"] { chef.run(request) }
  expect chef.send("NEXT") == "MAKE eel 9 FOR 1 # waited 88\nOK last_orders plates 1"
}

test "a reserved plate that's flagged within its minute is counted as a lapse, once" {
  var chef = Terminal.after([
    "OPEN 199 1", "SEAT 2 1", "ORDER 2 tuna", "LAST", "MAKE tuna 9 FOR 2", "TIME 1604",
  ])
  ending = "\nWARN table 2 let 1 tuna go by\nOK last_orders plates 1"
  expect chef.send("NEXT").ends_with(ending)
  chef.run("TIME 1700")
  expect chef.send("NEXT").ends_with(ending)
}

test "an order that's remade again and again is warned of from the second plate on" {
  var chef = Terminal.after(["OPEN 1 1 1 1 2 2 4 4 4 4 6 6 2 2", "SEAT 1 1", "ORDER 1 eel", "LAST"])
  var made = 0
  for time in 0..1_800 by 4 {
    chef.run("TIME {time}")
    reply = chef.send("NEXT")
    if not reply.starts_with("MAKE") { continue }
    expect reply.contains("\nWARN table 1 let {made} eel go by\n") == (made > 0)
    chef.run(reply.lines()[0])
    made += 1
  }

  expect made == 15
}

test "the warnings come after the waiting orders, by table and then in the menu's order" {
  var chef = Terminal.after([
    "OPEN 2 2 20", "SEAT 1 2", "SEAT 2 2", "ORDER 2 eel 4", "ORDER 2 tuna", "ORDER 1 inari",
    "MAKE eel 9 FOR 2", "MAKE tuna 8 FOR 2", "MAKE inari 7 FOR 1", "LAST", "TIME 100",
  ])
  expect chef.send("NEXT") == """
    MAKE inari 9 FOR 1 # waited 100
    MAKE tuna 8 FOR 2 # waited 100
    MAKE eel 7 6 5 FOR 2 # waited 100
    WAITING table 2 eel 1
    WARN table 1 let 1 inari go by
    WARN table 2 let 1 tuna go by
    WARN table 2 let 1 eel go by
    OK last_orders plates 5
    """
}

test "the warning leaves with its party" {
  var chef = Terminal.after(["OPEN 2 20", "SEAT 1 2", "ORDER 1 eel", "MAKE eel 9 FOR 1", "TIME 80"])
  expect chef.send("NEXT").contains("\nWARN table 1 let 1 eel go by\n")
  for request in ["LEAVE 1", "SEAT 1 2", "ORDER 1 eel", "LAST"] { chef.run(request) }
  expect chef.send("NEXT") == "MAKE eel 9 FOR 1 # waited 0\nOK last_orders plates 1"
}
