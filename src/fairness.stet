// What it means for the advice to serve the longest wait first, and why it does. None of this is
// built.
part of advice

// A table's queue for a dish has the requests that are coming, then those that are advised, and
// then those that are left waiting. This is where the last of those begin.
spec fn served(picks: [Pick], day: Day, index: Int, dish: Dish) -> Int {
  route.plates_coming(day, index, dish) + plates_for(picks, index + 1, dish)
}

spec fn has_full_batch(picks: [Pick], dish: Dish) -> Bool {
  picks.count(pick => pick.dish == dish and pick.reason is :requested(_, _)) >= 3
}

spec fn serves_oldest_first(picks: [Pick], day: Day) -> Bool {
  opaque

  every index in 0..day.room.tables.size {
    every dish in Dish.all { keeps_its_place(picks, day, index, dish) }
  }
}

// If any request that's advised is later than one that this table is left waiting for, then it's
// for another dish, and three requests for this dish have gaps.
spec fn keeps_its_place(picks: [Pick], day: Day, index: Int, dish: Dish) -> Bool {
  table = day.room.tables.get(index) else return true
  place = served(picks, day, index, dish)
  place >= table.requested(dish) or every at, other in day.room.tables {
    every other_dish in Dish.all {
      plates_for(picks, at + 1, other_dish) == 0
        or other.time_at(other_dish, served(picks, day, at, other_dish) - 1)
          <= table.time_at(dish, place)
        or (other_dish != dish and has_full_batch(picks, dish))
    }
  }
}

// This is the oldest of its table's waiting requests for the dish.
spec fn is_next(request: Request, day: Day, waiting: [ByDish<Size>]) -> Bool {
  table = day.room.tables.get(request.table - 1) else return false
  counts = waiting.get(request.table - 1) else return false
  plates = counts[Int(request.dish)]
  plates > 0
    and request.ordered_at == table.time_at(request.dish, table.requested(request.dish) - plates)
}

// Giving the next gap to the most urgent request lets nobody jump the queue.
proof fn keeps_the_order(
  picks: [Pick],
  pick: Pick,
  request: Request,
  day: Day,
  waiting: [ByDish<Size>],
) {
  require serves_oldest_first(picks, day), is_next(request, day, waiting)
  require not has_full_batch(picks, request.dish)
  require pick == Pick { dish: request.dish, reason: :requested(request.table, request.ordered_at) }
  require waiting.size == day.room.tables.size and every index, table in day.room.tables {
    every dish in Dish.all {
      plates = waiting[index][Int(dish)]
      plates == max(table.requested(dish) - served(picks, day, index, dish), 0)
        and (plates == 0
          or has_full_batch(picks, dish)
          or request.ordered_at <= table.time_at(dish, table.requested(dish) - plates))
    }
  }

  claim serves_oldest_first(picks + [pick], day)

  own = day.room.tables[request.table - 1]
  place = served(picks, day, request.table - 1, request.dish)

  // The table's next request is no older than this one.
  room.oldest_is_first(own, request.dish)
  prove place < own.requested(request.dish)
    and request.ordered_at == own.time_at(request.dish, place)
  prove if place + 1 < own.requested(request.dish) {
    request.ordered_at <= own.time_at(request.dish, place + 1)
  }

  prove every index in 0..waiting.size {
    every dish in Dish.all {
      added = if index + 1 == request.table and dish == request.dish { 1 } else { 0 }
      plates_for(picks + [pick], index + 1, dish) == plates_for(picks, index + 1, dish) + added
    }
  }

  prove every dish in Dish.all {
    if has_full_batch(picks, dish) { has_full_batch(picks + [pick], dish) }
  }

  prove keeps_its_place(picks, day, request.table - 1, request.dish)
  prove every at, other in day.room.tables {
    every dish in Dish.all {
      plates_for(picks + [pick], at + 1, dish) == 0
        or other.time_at(dish, served(picks + [pick], day, at, dish) - 1) <= request.ordered_at
    }
  }

  prove every index in 0..waiting.size {
    every dish in Dish.all { keeps_its_place(picks + [pick], day, index, dish) }
  } by {
    prove keeps_its_place(picks, day, index, dish)
    prove waiting[index][Int(dish)]
      == max(day.room.tables[index].requested(dish) - served(picks, day, index, dish), 0)
  }
}

// The order of the picks makes no difference, and nor do the plates that nobody ordered.
proof fn only_requests_matter(picks: [Pick], others: [Pick], day: Day) {
  require serves_oldest_first(picks, day)
  require every dish in Dish.all { has_full_batch(others, dish) == has_full_batch(picks, dish) }
  require every index in 0..day.room.tables.size {
    every dish in Dish.all {
      plates_for(others, index + 1, dish) == plates_for(picks, index + 1, dish)
    }
  }

  claim serves_oldest_first(others, day)

  prove every index in 0..day.room.tables.size {
    every dish in Dish.all { keeps_its_place(others, day, index, dish) }
  } by {
    prove keeps_its_place(picks, day, index, dish)
  }
}
