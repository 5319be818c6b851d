import ./terminal { Terminal }

fn forecast_after(requests: [Str]) -> Forecast {
  Forecast(Terminal.after(requests).state.today() catch _ { panic("it isn't open") })
}

test "a nearer table gets first pick" {
  forecast = forecast_after(["OPEN 2 2", "SEAT 1 2", "SEAT 2 2"])
  expect forecast.prospect(:salmon)
    == Prospect { dish: :salmon, chance_eaten: 0.75, worth: 1.5, table: 1 }
}

test "a circling plate only feeds the tables that it will reach" {
  forecast = forecast_after(["OPEN 1 198 1", "MAKE eel 9", "TIME 40", "SEAT 1 1", "SEAT 3 1"])
  untouched = Demand.of(Party(1), [false; menu.dish_count]).wants
  expect forecast.demands[0].wants == untouched
  expect forecast.demands[2].wants[Int(Dish.eel)] < untouched[Int(Dish.eel)]
}

test "a plate is supply if it's back in just ten minutes, or lasts just one more lap" {
  (sizes, dish, time, is_supply) = each(
    ("1 9", "inari 9", 40, true),
    ("1 199", "inari 9", 40, false),
    ("1 199", "inari 9", 1_043, false),
    ("1 199", "inari 9", 1_044, true),  // It's back at table 1 at 1,644.
    ("1 9", "tuna 0", 1_660, true),     // Its last lap is from 1,680 to 1,800.
    ("1 9", "tuna 0", 1_780, false),
  )
  forecast = forecast_after(["OPEN {sizes}", "MAKE {dish}", "TIME {time}", "SEAT 1 1"])
  untouched = Demand.of(Party(1), [false; menu.dish_count]).wants
  expect (forecast.demands[0].wants != untouched) == is_supply
}

test "a reserved plate only feeds its own table" {
  seated = ["OPEN 4 1 4", "SEAT 1 4", "SEAT 2 1", "SEAT 3 4", "ORDER 2 eel"].list()
  before = forecast_after(seated)
  after = forecast_after(seated + ["MAKE eel 9 FOR 2"].list())
  expect after.demands[0] == before.demands[0] and after.demands[2] == before.demands[2]
  expect after.demands[1].requests[Int(Dish.eel)] == 0.0
}

test "a request needs more than one plate if hungry tables come first" {
  alone = forecast_after(["OPEN 4 1", "SEAT 2 1", "ORDER 2 eel", "MAKE eel 9"])
  expect alone.demands[1].requests[Int(Dish.eel)] == 0.0

  behind = forecast_after(["OPEN 4 1", "SEAT 1 4", "SEAT 2 1", "ORDER 2 eel", "MAKE eel 9"])
  expect behind.demands[1].requests[Int(Dish.eel)] == 0.5
  expect behind.prospect(:eel).table == 2
}

test "a table is expected to want more of what it has taken" {
  var party = Party(1)
  for _ in 0..3 { _ = party.eat(:cucumber) }
  demand = Demand.of(party, [false; menu.dish_count])
  expect demand.wants[Int(Dish.cucumber)] > demand.wants[Int(Dish.salmon)]
}
