// Which tables a plate that's already circling can be counted on for.
import ./belt { Belt, Plate }
import ./day { Day }
import ./layout { kitchen_size, positions_per_seat, step_seconds }
import ./menu { Dish }
import ./room { Table }

// How far ahead the kitchen plans. A table shouldn't wait longer than this for a plate to come
// round.
pub const horizon_seconds = 10 * 60

// `tables` has the indexes of the occupied tables that the plate will pass, in that order.
pub data Route { dish: Dish, tables: List<Size> }

// Returns a route for each plate that's on offer, beginning with the plate that's farthest along.
pub fn circling(day: Day) -> List<Route> {
  claim every dish in Dish.all {
    result.count(route => route.dish == dish) == plates_on_offer(day.belt, dish)
  }

  claim every index, table in day.room.tables {
    every dish in Dish.all {
      result.count(route => route.dish == dish and route.tables.has(index))
        == if table.party is none { 0 } else { plates_coming(day.belt, table, dish) }
    }
  }

  var routes = List<Route>()
  for position in reverse 0..day.belt.positions.size {
    invariant every each in Dish.all {
      routes.count(route => route.dish == each)
        == day.belt.positions[position..].count(place => offers(place, each))
    }

    invariant every index, table in day.room.tables {
      every each in Dish.all {
        routes.count(route => route.dish == each and route.tables.has(index))
          == if table.party is none {
            0
          } else {
            range_list(position, day.belt.positions.size)
              .count(at => offers(day.belt.positions[at], each) and will_reach(day.belt, at, table))
          }
      }
    }

    dish = day.belt.on_offer_at(position) else continue
    routes.push(Route { dish, tables: tables_ahead(day, position) })
  }

  routes
}

fn tables_ahead(day: Day, position: Size) -> List<Size> {
  proved require position < day.belt.positions.size and day.belt.positions[position] is not none
  claim every index in result { index < day.room.tables.size }
  claim every index, table in day.room.tables {
    result.has(index) == (table.party is not none and will_reach(day.belt, position, table))
  }

  steps_to_kitchen = day.belt.positions.size - position
  has_another_lap = day.belt.has_another_lap(position)
  var this_lap = List<Size>(), next_lap = List<Size>()
  for index, table in day.room.tables {
    if table.party is none { continue }
    seconds_to_return = (steps_to_kitchen + table.first_position()) * step_seconds
    if position < table.first_position() or table.can_reach(position) {
      this_lap.push(index)
    } else if has_another_lap and seconds_to_return <= horizon_seconds {
      next_lap.push(index)
    }
  }

  this_lap + next_lap
}

pub spec fn plates_on_offer(belt: Belt, dish: Dish) -> Int {
  belt.positions.count(place => offers(place, dish))
}

// The plates of a dish that a table can count on, if nobody else takes them.
pub spec fn plates_coming(belt: Belt, table: Table, dish: Dish) -> Int {
  range_list(0, belt.positions.size)
    .count(at => offers(belt.positions[at], dish) and will_reach(belt, at, table))
}

spec fn offers(place: Plate?, dish: Dish) -> Bool {
  place is some(plate) and plate.dish == dish and plate.flagged_at is none
}

// The plate has yet to pass the table, or will be back there unflagged within ten minutes.
spec fn will_reach(belt: Belt, position: Int, table: Table) -> Bool {
  some(some(plate)) = belt.positions.get(position) else return false
  start = kitchen_size + (table.first_seat - 1) * positions_per_seat
  if position < start + table.seats * positions_per_seat { return true }

  steps_to_kitchen = belt.positions.size - position
  next_lap_ends_at =
    (belt.now / step_seconds + steps_to_kitchen + belt.positions.size) * step_seconds
  next_lap_ends_at - plate.made_at <= plate.dish.life_minutes * 60
    and (steps_to_kitchen + start) * step_seconds <= 600
}
