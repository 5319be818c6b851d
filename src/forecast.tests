import ./terminal { Terminal }

fn forecast_after(requests: [Str]) -> Forecast {
  Forecast(Terminal.after(requests).state.today() catch _ { panic("it isn't open") })
}

test "a nearer table gets first pick" {
  forecast = forecast_after(["OPEN 2 2", "SEAT 1 2", "SEAT 2 2"])
  expect forecast.prospect(:salmon)
    == Prospect { dish: :salmon, chance_eaten: 0.75, worth: 1.5, table: 1 }
}

test "a circling plate only feeds the tables that it will reach" {
  forecast = forecast_after(["OPEN 1 198 1", "MAKE eel 9", "TIME 40", "SEAT 1 1", "SEAT 3 1"])
  untouched = Demand.of(Party { diners: 1 }, [false; menu.dish_count]).wants
  expect forecast.demands[0].wants == untouched
  expect forecast.demands[2].wants[Int(Dish.eel)] < untouched[Int(Dish.eel)]
}

test "a request needs more than one plate if hungry tables come first" {
  alone = forecast_after(["OPEN 4 1", "SEAT 2 1", "ORDER 2 eel", "MAKE eel 9"])
  expect alone.demands[1].requests[Int(Dish.eel)] == 0.0

  behind = forecast_after(["OPEN 4 1", "SEAT 1 4", "SEAT 2 1", "ORDER 2 eel", "MAKE eel 9"])
  expect behind.demands[1].requests[Int(Dish.eel)] == 0.5
  expect behind.prospect(:eel).table == 2
}

test "a table is expected to want more of what it has taken" {
  var party = Party { diners: 1 }
  for _ in 0..3 { _ = party.eat(:cucumber) }
  demand = Demand.of(party, [false; menu.dish_count])
  expect demand.wants[Int(Dish.cucumber)] > demand.wants[Int(Dish.salmon)]
}
