// Which tables a plate that's already circling can be counted on for.
import ./day { Day }
import ./layout { step_seconds }
import ./menu { Dish }

// How far ahead the kitchen plans. A table shouldn't wait longer than this for a plate to come
// round.
pub const horizon_seconds = 10 * 60

// `tables` has the indexes of the occupied tables that the plate will pass, in that order.
pub data Route { dish: Dish, tables: List<Size> }

// Returns a route for each plate that's on offer, beginning with the plate that's farthest along.
pub fn circling(day: Day) -> List<Route> {
  var routes = List<Route>()
  for position in reverse 0..day.belt.positions.size {
    dish = day.belt.on_offer_at(position) else continue
    routes.push(Route { dish, tables: tables_ahead(day, position) })
  }

  routes
}

fn tables_ahead(day: Day, position: Size) -> List<Size> {
  steps_to_kitchen = day.belt.positions.size - position
  has_another_lap = day.belt.has_another_lap(position)
  var this_lap = List<Size>(), next_lap = List<Size>()
  for index, table in day.room.tables {
    if table.party is none { continue }
    seconds_to_return = (steps_to_kitchen + table.first_position()) * step_seconds
    if position < table.first_position() or table.can_reach(position) {
      this_lap.push(index)
    } else if has_another_lap and seconds_to_return <= horizon_seconds {
      next_lap.push(index)
    }
  }

  this_lap + next_lap
}
