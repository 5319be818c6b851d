// Decides what the chef should make next. Requests come first, whatever the time of day.
import ./belt { Belt }
import ./day { Day }
import ./forecast { Forecast }
import ./layout { kitchen_size }
import ./menu { ByDish, Dish, dish_count }
import ./route

const max_batch = 3  // plates of one dish

// A plate that's less likely than this to be eaten on its first lap isn't worth the waste.
const min_chance_eaten = 0.12

pub type Reason = requested(table: Size) | display | appetite(table: Size)

// One plate to make.
pub data Pick { dish: Dish, reason: Reason }

pub data Suggestion { position: Size, pick: Pick }

// Plates of one dish come together, in gaps that follow one another.
pub fn suggest(day: Day) -> List<Suggestion> {
  // Each plate has a gap of its own in the kitchen.
  claim every i, suggestion in result {
    suggestion.position < kitchen_size
      and day.belt.positions[suggestion.position] is none
      and every j in 0..i { result[j].position != suggestion.position }
  }

  claim every dish in Dish.all { result.count(each => each.pick.dish == dish) <= 3 }

  // After last orders, no more plates of a dish are suggested than diners are waiting for.
  claim if day.phase is :last_orders {
    every dish in Dish.all {
      result.count(each => each.pick.dish == dish) <= day.room.requested(dish)
    }
  }

  gaps = approaching_gaps(day.belt)
  picks = choose(day, gaps.size)
  in_batches = picks.sorted_by(pick => picks.find_where(first => first.dish == pick.dish) else 0)
  var suggestions = List<Suggestion>()
  for i, pick in in_batches { suggestions.push(Suggestion { position: gaps[i], pick }) }
  suggestions
}

// The gap that will leave the kitchen soonest is first.
fn approaching_gaps(belt: Belt) -> List<Size> {
  var gaps = List<Size>()
  for position in reverse 0..kitchen_size {
    if belt.positions[position] is none { gaps.push(position) }
  }

  gaps
}

// Returns at most `gaps` plates, with the most urgent first.
fn choose(day: Day, gaps: Size) -> List<Pick> {
  var picks = for_requests(day, gaps)
  match day.phase {
    :opening => add_display(edit picks, day.belt, gaps)
    :service => add_for_appetites(edit picks, day, gaps)
    :last_orders | :closed => {}
  }

  picks
}

fn plates_of(picks: [Pick], dish: Dish) -> Size { picks.count(pick => pick.dish == dish) }

fn for_requests(day: Day, gaps: Size) -> List<Pick> {
  var picks = List<Pick>()
  for index, waiting in unmet_requests(day) {
    for dish in Dish.all {
      room = min(gaps - picks.size, max_batch - plates_of(picks, dish))
      picks.grow_by(min(waiting[Int(dish)], room), Pick { dish, reason: :requested(index + 1) })
    }
  }

  picks
}

// Each table's requests, less those that a circling plate will fill. If another diner takes that
// plate first, the request is unmet again.
fn unmet_requests(day: Day) -> List<ByDish<Size>> {
  var unmet: List<ByDish<Size>> =
    day.room.tables.map(table => table.party?.requests else [0; dish_count])
  for plate in route.circling(day) {
    index = plate.tables.first_where(index => unmet[index][Int(plate.dish)] > 0) else continue
    unmet[index][Int(plate.dish)] -= 1
  }

  unmet
}

// Before anyone comes, a quarter of the belt is stocked: one of each dish, and then more of the
// popular ones.
fn add_display(edit picks: List<Pick>, belt: Belt, gaps: Size) {
  stock = Dish.all.sum(dish => belt.count_on_offer(dish))
  while picks.size < gaps and stock + picks.size < belt.positions.size / 4 {
    dish = Dish.all
        .filter(dish => plates_of(picks, dish) < max_batch)
        .min_by(
          dish => F64(belt.count_on_offer(dish) + plates_of(picks, dish)) / F64(dish.popularity)
        )
      else return
    picks.push(Pick { dish, reason: :display })
  }
}

// Adds the plate that's worth most, again and again, until no other is likely to be eaten.
fn add_for_appetites(edit picks: List<Pick>, day: Day, gaps: Size) {
  var forecast = Forecast(day)
  for pick in picks { forecast.add(pick.dish) }
  while picks.size < gaps {
    best = Dish.all
        .filter(dish => plates_of(picks, dish) < max_batch)
        .map(dish => forecast.prospect(dish))
        .filter(prospect => prospect.chance_eaten >= min_chance_eaten)
        .max_by(prospect => prospect.worth)
      else return
    forecast.add(best.dish)
    picks.push(Pick { dish: best.dish, reason: :appetite(best.table) })
  }
}
