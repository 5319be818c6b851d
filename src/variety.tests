import ./terminal { Terminal }

fn least_variety(edit chef: Terminal) -> List<Text> {
  chef.send("REPORT").lines().filter_map(line => Text(try line.strip_prefix("LEAST_VARIETY ")))
}

test "a far seat misses what a near one takes, and an unused seat isn't ranked" {
  var chef = Terminal.after(["OPEN 1 1 1", "SEAT 1 1", "SEAT 3 1", "MAKE tuna 9", "MAKE eel 8"])
  for request in ["TIME 4", "TAKE 1 1", "TIME 40"] { chef.run(request) }

  // In ten steps, seat 1 has had tuna for ten and eel for nine, and seat 3 has had eel for five.
  expect least_variety(edit chef) == ["seat 3 table 3 dishes 0.5", "seat 1 table 1 dishes 1.9"]
}

test "a dish counts for five minutes" {
  var chef = Terminal.after(["OPEN 1", "SEAT 1 1", "MAKE tuna 9", "TIME 4", "TAKE 1 1", "TIME 600"])
  expect least_variety(edit chef) == ["seat 1 table 1 dishes 0.5"]
}

test "a flagged plate isn't a choice" {
  var chef =
    Terminal.after(["OPEN 1", "MAKE tuna 9", "TIME 3000", "TIME 3000", "SEAT 1 1", "TIME 3600"])
  expect least_variety(edit chef) == ["seat 1 table 1 dishes 0.0"]
}

test "a reserved plate isn't a choice for another table, or one that it lets go by" {
  var chef = Terminal.after([
    "OPEN 1 1", "SEAT 1 1", "SEAT 2 1", "ORDER 2 eel", "MAKE eel 9 FOR 2", "TIME 12", "TAKE 2 1",
  ])
  expect chef.send("TABLES").starts_with("TABLE 1 seats 1 to 1 diners 1 eaten 0 appetite 8.0\n")
  expect chef.send("REPORT").ends_with("""
    SLOWEST table 2 filled 1 mean 12 longest 12
    LEAST_VARIETY seat 1 table 1 dishes 0.0
    LEAST_VARIETY seat 2 table 2 dishes 0.3
    OK service
    """)
}

test "five seats are listed, and the farthest come first in a tie" {
  var chef = Terminal.after(["OPEN 8", "SEAT 1 7", "TIME 60"])
  expect least_variety(edit chef)
    == [7, 6, 5, 4, 3].map(seat => "seat {seat} table 1 dishes 0.0").list()
}
