// Which tables a plate that's already circling can be counted on for.
import ./belt { Belt, Plate }
import ./day { Day }
import ./layout { kitchen_size, positions_per_seat, step_seconds }
import ./menu { Dish }
import ./room { Table }

// How far ahead the forecast of appetites looks.
pub const horizon_seconds = 10 * 60

// The index of the one table whose requests the plate here counts for. An ordinary plate can't be
// relied on to get past a party, even one that didn't order it.
pub fn coming_for(day: Day, position: Size) -> Size? {
  claim every index in 0..day.room.tables.size {
    (result == index) == is_coming_for(day, position, index)
  }

  plate = try day.belt.positions[position]
  if plate.is_flagged() { return none }
  if plate.reserved_for(day.belt.now) is some(table) { return table - 1 }
  day.room.tables.find_where(table => table.party is not none and position < table.end_position())
}

// `tables` has the indexes of the occupied tables that the plate is supply for, in the order that
// it will pass them.
pub data Route { dish: Dish, tables: List<Size> }

// Returns a route for each plate that's on offer, beginning with the plate that's farthest along.
pub fn circling(day: Day) -> List<Route> {
  var routes = List<Route>()
  for position in reverse 0..day.belt.positions.size {
    dish = day.belt.on_offer_at(position) else continue
    routes.push(match day.belt.positions[position]?.reserved_for(day.belt.now) {
      some(table) => Route { dish, tables: [table - 1] }
      none => Route { dish, tables: tables_ahead(day, position) }
    })
  }

  routes
}

fn tables_ahead(day: Day, position: Size) -> List<Size> {
  proved require position < day.belt.positions.size and day.belt.positions[position] is not none
  claim every index in result { index < day.room.tables.size }
  claim every index, table in day.room.tables {
    result.has(index) == (table.party is not none and will_reach(day.belt, position, table))
  }

  steps_to_kitchen = day.belt.positions.size - position
  has_another_lap = day.belt.has_another_lap(position)
  var this_lap = List<Size>(), next_lap = List<Size>()
  for index, table in day.room.tables {
    if table.party is none { continue }
    seconds_to_return = (steps_to_kitchen + table.first_position()) * step_seconds
    if position < table.first_position() or table.can_reach(position) {
      this_lap.push(index)
    } else if has_another_lap and seconds_to_return <= horizon_seconds {
      next_lap.push(index)
    }
  }

  this_lap + next_lap
}

pub spec fn plates_on_offer(belt: Belt, dish: Dish) -> Int {
  belt.positions.count(place => offers(place, dish))
}

// The plates of a dish that count for the requests of the table at `index`.
pub spec fn plates_coming(day: Day, index: Int, dish: Dish) -> Int {
  range_list(0, day.belt.positions.size)
    .count(at => offers(day.belt.positions[at], dish) and is_coming_for(day, at, index))
}

// The plate is unflagged, and is reserved for this table, or is ordinary and gets to this party
// first.
pub spec fn is_coming_for(day: Day, position: Int, index: Int) -> Bool {
  some(some(plate)) = day.belt.positions.get(position) else return false
  if plate.flagged_at is not none { return false }
  if plate.reservation is some(reservation) and day.belt.now < reservation.ends_at {
    return reservation.table == index + 1
  }

  day.room.tables.find_where(table => table.party is not none and has_yet_to_pass(position, table))
    == index
}

spec fn has_yet_to_pass(position: Int, table: Table) -> Bool {
  position < kitchen_size + (table.first_seat - 1 + table.seats) * positions_per_seat
}

pub spec fn offers(place: Plate?, dish: Dish) -> Bool {
  place is some(plate) and plate.dish == dish and plate.flagged_at is none
}

// The plate has yet to pass the table, or will be back there unflagged within ten minutes.
spec fn will_reach(belt: Belt, position: Int, table: Table) -> Bool {
  some(some(plate)) = belt.positions.get(position) else return false
  start = kitchen_size + (table.first_seat - 1) * positions_per_seat
  if has_yet_to_pass(position, table) { return true }

  steps_to_kitchen = belt.positions.size - position
  next_lap_ends_at =
    (belt.now / step_seconds + steps_to_kitchen + belt.positions.size) * step_seconds
  next_lap_ends_at - plate.made_at <= plate.dish.life_minutes * 60
    and (steps_to_kitchen + start) * step_seconds <= 600
}
