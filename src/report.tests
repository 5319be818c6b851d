import ./terminal { Terminal }

fn slowest(edit chef: Terminal) -> List<Text> {
  chef.send("REPORT").lines().filter_map(line => Text(try line.strip_prefix("SLOWEST ")))
}

test "a TAKE fills the oldest request, and a table's waits add up over its parties" {
  var chef = Terminal.after(["OPEN 2", "SEAT 1 2", "ORDER 1 eel", "TIME 9", "ORDER 1 eel"])
  for request in ["MAKE eel 9 8", "MAKE tuna 7", "TIME 20", "TAKE 1 3"] { chef.run(request) }
  expect slowest(edit chef) == []  // The tuna wasn't ordered.
  chef.run("TAKE 1 1")
  expect slowest(edit chef) == ["table 1 filled 1 mean 20 longest 20"]

  // The second request is missed, so it isn't counted.
  for request in ["LEAVE 1", "SEAT 1 1", "ORDER 1 eel", "TIME 23", "TAKE 1 2"] { chef.run(request) }
  expect slowest(edit chef) == ["table 1 filled 2 mean 11 longest 20"]
}

test "five tables are listed, by their longest wait, and the farthest come first in a tie" {
  var chef = Terminal.after(["OPEN 1 1 1 1 1 1 1"])
  for table in 1..=7 { chef.run("SEAT {table} 1") }
  for request in ["ORDER 2 eel", "TIME 1", "MAKE eel 9 8 7 6 5 4 3"] { chef.run(request) }
  for table in [1, 3, 4, 5, 6, 7] { chef.run("ORDER {table} eel") }
  chef.run("TIME 80")
  for table in 1..=7 { chef.run("TAKE {table} {8 - table}") }
  expect slowest(edit chef)
    == [(2, 80), (7, 79), (6, 79), (5, 79), (4, 79)]
      .map(((table, wait)) => "table {table} filled 1 mean {wait} longest {wait}")
      .list()
}

test "CANCELLED counts plates at all tables, including those of parties that have left" {
  var chef = Terminal.after(["OPEN 1 1", "SEAT 1 1", "SEAT 2 1", "ORDER 1 eel 3", "ORDER 2 tuna 2"])
  expect chef.send("CANCEL 1 eel 4") == "ERR not_requested"
  expect not chef.send("REPORT").contains("CANCELLED")
  for request in ["CANCEL 1 eel 2", "CANCEL 2 tuna", "LEAVE 1"] { chef.run(request) }
  expect chef.send("REPORT").ends_with("MISSED requests 1\nCANCELLED requests 3\nOK service")
}
