// Predicts who will eat a plate in the next few minutes. The plate goes past the tables in order,
// and each takes a fraction of what's left of it, which stands for the chance that they take it. So
// a far table only gets what the nearer ones leave. All amounts are in plates.
import ./day { Day }
import ./menu { ByDish, Dish }
import ./party { Party }
import ./route

const seconds_per_plate = 180  // how fast one diner eats

// The chance that a table takes a passing plate, for each plate of that dish that it still wants.
// This and the weights below were tuned on the evenings in evening.tests.
const chance_per_plate_wanted = 0.5

// Even a hungry table lets its favorite go by sometimes, unless it has ordered it.
const max_chance = 0.5

// A plate that a table has taken says as much about its taste as this many points of popularity.
const taste_per_plate = 6

// What a plate is worth when it's eaten, where an ordinary one is worth 1.
const requested_worth = 4.0
const novel_worth = 2.0  // a dish that hasn't reached the table lately

// A dish is no longer novel to a table that's expected to get this much of one plate.
const min_share_seen = 0.05

// What one table would still eat, after the plates that the forecast has already sent past it.
data Demand {
  wants: ByDish<F64> = [0.0; menu.dish_count],
  requests: ByDish<F64> = [0.0; menu.dish_count],
  is_novel: ByDish<Bool> = [false; menu.dish_count],
}

fn Demand.of(party: Party, is_novel: ByDish<Bool>) -> Demand {
  pace = F64(party.diners * route.horizon_seconds) / F64(seconds_per_plate)
  hunger = max(min(party.appetite(), pace) - F64(party.all_requested()), 0.0)
  all_tastes = F64(Dish.all.sum(dish => taste(party, dish)))
  var demand = Demand { is_novel }
  for dish in Dish.all {
    demand.wants[Int(dish)] = hunger * F64(taste(party, dish)) / all_tastes
    demand.requests[Int(dish)] = F64(party.requested(dish))
  }

  demand
}

fn taste(party: Party, dish: Dish) -> Int {
  dish.popularity + taste_per_plate * party.eaten[Int(dish)]
}

// What a table takes of a plate, because it had ordered the dish or because it likes the look of
// it.
data Helping { requested: F64, chosen: F64 }

fn Helping.total(self) -> F64 { @requested + @chosen }

fn Demand.helping(self, dish: Dish, offered: F64) -> Helping {
  requested = min(offered, @requests[Int(dish)])
  chance = min(max_chance, @wants[Int(dish)] * chance_per_plate_wanted)
  Helping { requested, chosen: (offered - requested) * chance }
}

fn Demand.eat(edit self, dish: Dish, helping: Helping) {
  @requests[Int(dish)] -= helping.requested
  @wants[Int(dish)] -= helping.chosen
  if helping.total() >= min_share_seen { @is_novel[Int(dish)] = false }
}

pub type Forecast {
  demands: List<Demand>,  // one for each table
  occupied: List<Size>,   // the route of a new plate
}

// Begins with what will be left of the demand once the circling plates have gone round.
pub fn Forecast.new(day: Day) -> Forecast {
  var forecast = Forecast { demands: List.filled(day.room.tables.size, Demand {}), occupied: [] }
  for index, table in day.room.tables {
    party = table.party else continue
    view = day.room.views[table.first_seat - 1]
    var is_novel = [false; menu.dish_count]
    for dish in Dish.all {
      is_novel[Int(dish)] = not view.has_seen_lately(dish, day.belt.now)
    }

    forecast.demands[index] = Demand.of(party, is_novel)
    forecast.occupied.push(index)
  }

  for plate in route.circling(day) { send_past(edit forecast.demands, plate.tables, plate.dish) }
  forecast
}

// Allows for a plate that's about to be made.
pub fn Forecast.add(edit self, dish: Dish) { send_past(edit @demands, @occupied, dish) }

pub fn Forecast.add_reserved(edit self, dish: Dish, table: Size) {
  send_past(edit @demands, [table - 1], dish)
}

fn send_past(edit demands: [Demand], tables: [Size], dish: Dish) {
  var left = 1.0
  for index in tables {
    helping = demands[index].helping(dish, left)
    demands[index].eat(dish, helping)
    left -= helping.total()
  }
}

// How one more plate would fare on its first lap. `table` is the one that it would do most for.
pub data Prospect { dish: Dish, chance_eaten: F64 = 0.0, worth: F64 = 0.0, table: Size = 0 }

pub fn Forecast.prospect(self, dish: Dish) -> Prospect {
  var prospect = Prospect { dish }, best_worth = 0.0
  for index in @occupied {
    demand = @demands[index]
    helping = demand.helping(dish, 1.0 - prospect.chance_eaten)
    chosen_worth = if demand.is_novel[Int(dish)] { novel_worth } else { 1.0 }
    worth = helping.requested * requested_worth + helping.chosen * chosen_worth
    prospect.chance_eaten += helping.total()
    prospect.worth += worth
    if worth > best_worth {
      best_worth = worth
      prospect.table = index + 1
    }
  }

  prospect
}
