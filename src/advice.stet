// Decides what the chef should make next. Requests come first, whatever the time of day.
import ./belt { Belt }
import ./day { Day }
import ./forecast { Forecast, Prospect }
import ./layout { kitchen_size, Time }
import ./menu { ByDish, Dish, dish_count }
import ./room { Table }
import ./route

part fairness

const max_batch = 3  // plates of one dish

// A plate that's less likely than this to be eaten on its first lap isn't worth the waste.
const min_chance_eaten = 0.12

pub type Reason = requested(table: Size, ordered_at: Time) | display | appetite(table: Size)

// One plate to make.
pub data Pick { dish: Dish, reason: Reason }

// The table that the plate is to be reserved for.
pub fn Pick.table(self) -> Size? {
  if @reason is :requested(table, _) { table } else { none }
}

// Picks share a line of advice if this is the same for them.
pub fn Pick.line(self) -> (Dish, Size?) { (@dish, @table()) }

pub data Suggestion { position: Size, pick: Pick }

// Plates of one dish come together, in gaps that follow one another, and so do each table's.
pub fn suggest(day: Day) -> List<Suggestion> {
  // Each plate has a gap of its own in the kitchen.
  claim every i, suggestion in result {
    suggestion.position < kitchen_size
      and day.belt.positions[suggestion.position] is none
      and every j in 0..i { result[j].position != suggestion.position }
  }

  claim every dish in Dish.all { result.count(each => each.pick.dish == dish) <= 3 }

  // After last orders, no more plates of a dish are suggested than there are open requests for.
  claim if day.phase is :last_orders {
    every dish in Dish.all {
      result.count(each => each.pick.dish == dish) <= day.room.open_requests(dish)
    }
  }

  // In any phase, a dish that a table lacks is advised, unless requests fill every gap there is.
  claim serves_requests(
    result.map(each => each.pick),
    day,
    day.belt.positions[..kitchen_size].count(place => place is none),
  )

  // No request is given a gap twice, or given one when a circling plate counts for it.
  claim fits_within(result.map(each => each.pick), unmet_requests(day))

  // A request is never left waiting while a later one gets a gap, unless its dish has a full batch.
  claim serves_oldest_first(result.map(each => each.pick), day)

  gaps = approaching_gaps(day.belt)
  picks = choose(day, gaps.size)
  in_batches = picks.sorted_by(
    pick => (
      picks.find_where(first => first.dish == pick.dish) else 0,
      picks.find_where(first => first.line() == pick.line()) else 0,
    )
  )
  var suggestions = List<Suggestion>()
  for i, pick in in_batches {
    invariant suggestions.map(each => each.pick) == in_batches[..i]
    invariant every dish in Dish.all {
      suggestions.count(each => each.pick.dish == dish) == plates_of(in_batches[..i], dish)
    }

    suggestions.push(Suggestion { position: gaps[i], pick })
  }

  proof only_requests_matter(picks, in_batches, day)
  prove suggestions.map(each => each.pick) == in_batches
  suggestions
}

// Each table's requests, less those that a circling plate or one of these suggestions will fill.
pub fn left_waiting(day: Day, suggestions: [Suggestion]) -> List<ByDish<Size>> {
  spec picks = suggestions.map(each => each.pick)
  proved require fits_within(picks, unmet_requests(day))
  claim result.size == day.room.tables.size

  // Each plate that a table has ordered is waiting, advised, or matched by one that's coming for
  // it.
  claim every index, table in day.room.tables {
    every dish in Dish.all {
      coming = table.requested(dish) - plates_for(picks, index + 1, dish) - result[index][Int(dish)]
      coming == min(table.requested(dish), route.plates_coming(day, index, dish))
    }
  }

  // The requests that rely on the belt never outnumber its plates.
  claim every dish in Dish.all {
    advised = picks.count(pick => pick.dish == dish and pick.reason is :requested(_, _))
    coming = day.room.open_requests(dish) - advised - result.sum(each => each[Int(dish)])
    coming <= route.plates_on_offer(day.belt, dish)
  }

  var waiting = unmet_requests(day)
  spec unmet = waiting
  for done, each in suggestions {
    invariant every index in 0..unmet.size {
      every dish in Dish.all {
        waiting[index][Int(dish)]
          == unmet[index][Int(dish)] - plates_for(picks[..done], index + 1, dish)
      }
    }

    if each.pick.reason is :requested(table, _) { waiting[table - 1][Int(each.pick.dish)] -= 1 }
  }

  waiting
}

// The gap that will leave the kitchen soonest is first.
fn approaching_gaps(belt: Belt) -> List<Size> {
  claim result.size == belt.positions[..kitchen_size].count(place => place is none)
  claim every i, gap in result {
    gap < kitchen_size and belt.positions[gap] is none and every j in 0..i { result[j] > gap }
  }

  var gaps = List<Size>()
  for position in reverse 0..kitchen_size {
    invariant gaps.size == belt.positions[position..kitchen_size].count(place => place is none)

    if belt.positions[position] is none { gaps.push(position) }
  }

  gaps
}

// Returns at most `gaps` plates, with the most urgent first.
fn choose(day: Day, gaps: Size) -> List<Pick> {
  claim are_small_batches(result)
  claim if day.phase is :last_orders { are_requested(result, day) }
  claim serves_requests(result, day, gaps)
  claim fits_within(result, unmet_requests(day))
  claim serves_oldest_first(result, day)

  var picks = for_requests(day, gaps)
  spec ordered = picks
  match day.phase {
    :opening => add_display(edit picks, day.belt, gaps)
    :service => add_for_appetites(edit picks, day, gaps)
    :last_orders | :closed => {}
  }

  proof only_requests_matter(ordered, picks, day)
  picks
}

fn plates_of(picks: [Pick], dish: Dish) -> Size { picks.count(pick => pick.dish == dish) }

fn for_requests(day: Day, gaps: Size) -> List<Pick> {
  claim are_small_batches(result)
  claim are_requested(result, day)
  claim serves_requests(result, day, gaps)
  claim fits_within(result, unmet_requests(day))
  claim serves_oldest_first(result, day)

  var picks = List<Pick>(), waiting = unmet_requests(day)
  spec unmet = waiting
  prove every dish in Dish.all {
    unmet.sum(each => each[Int(dish)]) <= day.room.open_requests(dish)
  }

  while picks.size < gaps {
    invariant are_small_batches(picks)
    invariant every pick in picks {
      pick.reason is :requested(table, _) and 1 <= table <= unmet.size
    }

    invariant every index in 0..unmet.size {
      every dish in Dish.all {
        waiting[index][Int(dish)] == unmet[index][Int(dish)] - plates_for(picks, index + 1, dish)
      }
    }

    invariant every dish in Dish.all {
      waiting.sum(each => each[Int(dish)])
        == unmet.sum(each => each[Int(dish)]) - plates_of(picks, dish)
    }

    invariant serves_oldest_first(picks, day)

    request = most_urgent(day, waiting, picks) else break
    pick = Pick { dish: request.dish, reason: :requested(request.table, request.ordered_at) }
    proof keeps_the_order(picks, pick, request, day, waiting)
    waiting[request.table - 1][Int(request.dish)] -= 1
    picks.push(pick)
  }

  prove picks.count(pick => pick.reason is :requested(_, _)) == picks.size
  prove every dish in Dish.all {
    picks.count(pick => pick.dish == dish and pick.reason is :requested(_, _))
      == plates_of(picks, dish)
  }

  prove every dish in Dish.all {
    if picks.size < gaps and plates_of(picks, dish) < max_batch {
      waiting.sum(each => each[Int(dish)]) == 0
    }
  }

  picks
}

data Request { ordered_at: Time, table: Size, dish: Dish }

// Passes over the dishes that have a full batch. A table's waiting requests are its newest, since
// plates count for the oldest. In a tie, the first that's found stays.
fn most_urgent(day: Day, waiting: [ByDish<Size>], picks: [Pick]) -> Request? {
  proved require waiting.size == day.room.tables.size
  claim if result is some(request) {
    is_next(request, day, waiting) and plates_of(picks, request.dish) < max_batch
  }

  claim every index, table in day.room.tables {
    every dish in Dish.all {
      plates = waiting[index][Int(dish)]
      if plates > 0 and plates_of(picks, dish) < max_batch {
        result is some(request)
          and request.ordered_at <= table.time_at(dish, table.requested(dish) - plates)
      }
    }
  }

  dishes = Dish.all.filter(dish => plates_of(picks, dish) < max_batch)
  var best: Request? = none
  for index, table in day.room.tables {
    for dish in dishes {
      plates = waiting[index][Int(dish)]
      if plates == 0 { continue }
      ordered_at = table.ordered_at(dish, table.requested(dish) - plates)
      if best is some(other) and other.ordered_at <= ordered_at { continue }
      best = Request { ordered_at, table: index + 1, dish }
    }
  }

  best
}

// Each table's requests, less the plates that are coming for it. If another diner takes one of
// those, or the table lets it go, the request is unmet again.
fn unmet_requests(day: Day) -> List<ByDish<Size>> {
  claim result.size == day.room.tables.size
  claim every index, table in day.room.tables {
    every dish in Dish.all {
      result[index][Int(dish)]
        == max(table.requested(dish) - route.plates_coming(day, index, dish), 0)
    }
  }

  claim every dish in Dish.all {
    0
      <= day.room.open_requests(dish) - result.sum(each => each[Int(dish)])
      <= route.plates_on_offer(day.belt, dish)
  }

  var unmet = day.room.tables.map(table => requests_by_dish(table))
  for position, place in day.belt.positions {
    invariant every at, table in day.room.tables {
      every dish in Dish.all {
        coming = range_list(0, position).count(
          each => route.offers(day.belt.positions[each], dish)
            and route.is_coming_for(day, each, at)
        )
        unmet[at][Int(dish)] == max(table.requested(dish) - coming, 0)
      }
    }

    invariant every dish in Dish.all {
      0
        <= day.room.open_requests(dish) - unmet.sum(each => each[Int(dish)])
        <= day.belt.positions[..position].count(each => route.offers(each, dish))
    }

    plate = place else continue
    index = route.coming_for(day, position) else continue
    if unmet[index][Int(plate.dish)] > 0 { unmet[index][Int(plate.dish)] -= 1 }
  }

  unmet
}

fn requests_by_dish(table: Table) -> ByDish<Size> {
  claim every dish in Dish.all { result[Int(dish)] == table.requested(dish) }

  var counts: ByDish<Size> = [0; dish_count]
  for dish in Dish.all { counts[Int(dish)] = table.requested(dish) }
  counts
}

// Before anyone comes, a quarter of the belt is stocked: one of each dish, and then more of the
// popular ones.
fn add_display(edit picks: List<Pick>, belt: Belt, gaps: Size) {
  claim if are_small_batches(old picks) { are_small_batches(picks) }
  claim (old picks).is_prefix_of(picks)
  claim every pick in picks[(old picks).size..] { pick.reason is not :requested(_, _) }

  stock = Dish.all.sum(dish => belt.count_on_offer(dish))
  while picks.size < gaps and stock + picks.size < belt.positions.size / 4 {
    dish = Dish.all
        .filter(dish => plates_of(picks, dish) < max_batch)
        .min_by(
          dish => F64(belt.count_on_offer(dish) + plates_of(picks, dish)) / F64(dish.popularity)
        )
      else return
    picks.push(Pick { dish, reason: :display })
  }
}

// Adds the plate that's worth most, again and again, until no other is likely to be eaten.
fn add_for_appetites(edit picks: List<Pick>, day: Day, gaps: Size) {
  claim if are_small_batches(old picks) { are_small_batches(picks) }
  claim (old picks).is_prefix_of(picks)
  claim every pick in picks[(old picks).size..] { pick.reason is not :requested(_, _) }

  var forecast = Forecast(day)
  for pick in picks {
    if pick.reason is :requested(table, _) { forecast.add_reserved(pick.dish, table) }
  }

  while picks.size < gaps {
    best = best_prospect(forecast, picks) else return
    forecast.add(best.dish)
    picks.push(Pick { dish: best.dish, reason: :appetite(best.table) })
  }
}

fn best_prospect(forecast: Forecast, picks: [Pick]) -> Prospect? {
  claim if result is some(best) { plates_of(picks, best.dish) < max_batch }

  Dish.all
    .map(dish => forecast.prospect(dish))
    .filter(
      each => each.chance_eaten >= min_chance_eaten and plates_of(picks, each.dish) < max_batch
    )
    .max_by(each => each.worth)
}

spec fn are_small_batches(picks: [Pick]) -> Bool {
  every dish in Dish.all { picks.count(pick => pick.dish == dish) <= max_batch }
}

spec fn are_requested(picks: [Pick], day: Day) -> Bool {
  every dish in Dish.all {
    picks.count(pick => pick.dish == dish) <= day.room.open_requests(dish)
  }
}

// Requests fill every gap, or else each dish gets what's lacking, up to a batch of three. That's
// at least what any one table lacks, and what the whole room does.
spec fn serves_requests(picks: [Pick], day: Day, gaps: Int) -> Bool {
  picks.count(pick => pick.reason is :requested(_, _)) >= gaps or every dish in Dish.all {
    plates = picks.count(pick => pick.dish == dish and pick.reason is :requested(_, _))
    plates >= min(day.room.open_requests(dish) - route.plates_on_offer(day.belt, dish), 3)
      and every index, table in day.room.tables {
        plates >= min(table.requested(dish) - route.plates_coming(day, index, dish), 3)
      }
  }
}

spec fn plates_for(picks: [Pick], table: Int, dish: Dish) -> Int {
  picks.count(
    pick => pick.dish == dish and pick.reason is :requested(number, _) and number == table
  )
}

// No table is given more plates for its requests than it lacks.
spec fn fits_within(picks: [Pick], unmet: [ByDish<Size>]) -> Bool {
  (every pick in picks {
    if pick.reason is :requested(table, _) { 1 <= table <= unmet.size }
  })
    and every index, lacking in unmet {
      every dish in Dish.all { plates_for(picks, index + 1, dish) <= lacking[Int(dish)] }
    }
}
