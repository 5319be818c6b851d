import ./terminal { Terminal }

fn appetite_in(edit chef: Terminal) -> Text {
  chef.send("TABLES").cut_text("appetite ").1?.words().first() else panic("nobody is seated")
}

test "appetite starts at eight plates a diner, and falls to one while they go on eating" {
  var pair = Party { diners: 2 }
  expect pair.appetite() == 16.0
  for _ in 0..5 { _ = pair.eat(:tuna) }
  expect pair.appetite() == 11.0
  for _ in 0..20 { _ = pair.eat(:tuna) }
  expect pair.appetite() == 2.0
}

test "appetite fades as plates are passed up, and returns with an order" {
  // A lap takes 48 seconds.
  var chef = Terminal.after(["OPEN 1", "SEAT 1 1", "MAKE inari 9 8 7 6 5"])
  chef.run("TIME {15 * 48}")
  expect appetite_in(edit chef) == "4.0"
  chef.run("TIME {40 * 48}")
  expect appetite_in(edit chef) == "0.0"
  chef.run("ORDER 1 eel")
  expect appetite_in(edit chef) == "8.0"
}

test "a table that's been offered nothing stays hungry" {
  var chef = Terminal.after(["OPEN 1", "SEAT 1 1", "TIME 7200"])
  expect appetite_in(edit chef) == "8.0"
}

test "a party has room for what it has ordered" {
  requests = [ordered_at_opening(2); dish_count]
  expect Party { diners: 1, requests, passed_up: 999 }.appetite() == 20.0
}

test "CANCEL doesn't reset the count of plates that were passed up" {
  var chef =
    Terminal.after(["OPEN 1 1", "SEAT 1 1", "ORDER 1 salmon 20", "MAKE inari 9 8 7", "TIME 12"])
  expect chef.send("TABLES")
    .starts_with("TABLE 1 seats 1 to 1 diners 1 eaten 0 appetite 20.0 requests salmon 20\n")
  chef.run("CANCEL 1 salmon 20")
  expect chef.send("TABLES").starts_with("TABLE 1 seats 1 to 1 diners 1 eaten 0 appetite 7.8\n")
}

test "JOIN resets the count of plates that were passed up, unless it's refused" {
  var chef = Terminal.after(["OPEN 2", "SEAT 1 1", "MAKE inari 9 8 7 6 5", "TIME 840"])
  expect chef.send("JOIN 1 2") == "ERR too_many_diners"
  expect chef.send("TABLES") == "TABLE 1 seats 1 to 2 diners 1 eaten 0 appetite 4.0\nOK"
  chef.run("JOIN 1 1")
  expect chef.send("TABLES") == "TABLE 1 seats 1 to 2 diners 2 eaten 0 appetite 16.0\nOK"
}
