// Plays whole evenings, to see whether the advice is any good. The diners here have tastes and
// appetites of their own, which the server isn't told.
import random
import ./advice
import ./day { Day }
import ./layout { kitchen_size, step_seconds, TableSizes }
import ./menu { Dish }
import ./variety

const last_orders_at = 2 * 60 * 60
const closing_at = last_orders_at + 20 * 60

// The rival fills every gap: with a request if there's none of it on the belt, or else by
// popularity.
type Chef = advised | rival

data Diner {
  table: Size,
  seat: Size,
  likes: List<Dish>,
  plates_left: Int,
  hungry_at: Int,  // when they'll want their next plate
  order: Dish? = none,
}

data Evening {
  day: Day,
  rng: random.Rng,
  diners: List<Diner> = [],
  seconds_waited: List<Int> = [],  // for each plate eaten
}

fn Evening.popular_dish(edit self) -> Dish {
  var ticket = @rng.below(100)
  for dish in Dish.all {
    if ticket < dish.popularity { return dish }
    ticket -= dish.popularity
  }

  panic("the popularities add up to 100")
}

fn Evening.cook(edit self, chef: Chef) {
  for place in copy @day.belt.positions[..kitchen_size] {
    if place is some(plate) and plate.is_flagged() { _ = @day.discard(plate.id) }
  }

  if chef is :advised {
    for each in advice.suggest(@day) {
      _ = @day.make(each.pick.dish, each.position, each.pick.table())
    }

    return
  }

  for position in reverse 0..kitchen_size {
    if @day.belt.positions[position] is not none { continue }
    wanted =
      Dish.all.first_where(dish => @day.room.requested(dish) > @day.belt.count_on_offer(dish))
    if wanted is some(dish) {
      _ = @day.make(dish, position)
    } else if @day.phase is not :last_orders {
      _ = @day.make(@popular_dish(), position)
    }
  }
}

fn Evening.come_and_go(edit self, mean_vacancy_seconds: Int) {
  for table in copy @day.room.tables {
    if table.party is not none {
      if @diners.any(diner => diner.table == table.number) { continue }
      _ = @day.leave(table.number)
    } else if @day.phase is not :last_orders and @rng.below(mean_vacancy_seconds) < step_seconds {
      size = 1 + @rng.below(table.seats)
      @day.seat(table.number, size)
      for seat in table.first_seat..table.first_seat + size {
        likes = List.filled_by(6, _ => @popular_dish())
        plates_left = 5 + @rng.below(7)
        @diners.push(Diner {
          table: table.number,
          seat,
          likes,
          plates_left,
          hungry_at: @day.belt.now,
        })
      }
    }
  }
}

// A diner who has waited three minutes orders their favorite. Nobody takes a plate that's reserved
// for another table.
fn Evening.dine(edit self) {
  now = @day.belt.now
  for edit diner in @diners {
    if now < diner.hungry_at { continue }
    if @day.belt.positions[layout.position_of_seat(diner.seat)] is some(plate)
        and not plate.is_flagged()
        and (plate.reserved_for(now) else diner.table) == diner.table
        and (if diner.order is some(dish) {
          plate.dish == dish
        } else {
          diner.likes.has(plate.dish)
        }) {
      _ = @day.take_plate(diner.seat, plate.id)
      @seconds_waited.push(now - diner.hungry_at)
      diner.plates_left -= 1
      diner.hungry_at = now + 100 + @rng.below(120)
      diner.order = none
    } else if now - diner.hungry_at >= 180 and diner.order is none and @day.phase is :service {
      diner.order = diner.likes[0]
      _ = @day.order(diner.table, diner.likes[0], 1)
    }
  }

  @diners.retain(diner => diner.plates_left > 0)
}

data Outcome {
  eaten: Int,
  wasted: Int,
  mean_wait: Int,
  worst_variety: F64,
  slowest_order: Int,
  missed: Int,
}

fn play(chef: Chef, sizes: TableSizes, mean_vacancy_seconds: Int, seed: u64) -> Outcome {
  var evening = Evening { day: Day(sizes), rng: random.new(seed) }
  while evening.day.belt.now < closing_at {
    now = evening.day.belt.now
    if now == last_orders_at { evening.day.call_last_orders() }
    if now % 20 == 0 { evening.cook(chef) }
    evening.come_and_go(mean_vacancy_seconds)
    evening.dine()
    evening.day.advance(now + step_seconds)
  }

  evening.day.close()
  Outcome {
    eaten: evening.seconds_waited.size,
    wasted: evening.day.belt.tallies.sum(tally => tally.discarded),
    mean_wait: evening.seconds_waited.sum() / evening.seconds_waited.size,
    worst_variety: variety.ranking(evening.day.room.views)[0].dishes,
    slowest_order: evening.day.room.tables.map(table => table.waits.longest).max() else 0,
    missed: evening.day.room.missed_requests,
  }
}

const forty_seats: TableSizes = [1, 1, 1, 1, 2, 2, 4, 4, 4, 4, 6, 6, 2, 2]

// The advice leaves a quiet belt emptier, so a new party waits for its first plates to travel.
test "on a slow evening the advice wastes far less than a full belt, and the waits stay short" {
  (vacancy, seed) = (each(1_800, 10_000), each(u64(1), u64(2), u64(3)))
  advised = play(:advised, forty_seats, vacancy, seed)
  expect advised.wasted * 3 < play(:rival, forty_seats, vacancy, seed).wasted * 2
  expect advised.mean_wait < 45 and advised.worst_variety > 8.0
}

test "on a busy evening the advice keeps up with a full belt" {
  seed = each(u64(1), u64(2), u64(3))
  advised = play(:advised, forty_seats, 120, seed)
  expect advised.mean_wait <= play(:rival, forty_seats, 120, seed).mean_wait
}

// These swing widely from one evening to the next, whoever the chef is.
test "over a month of busy evenings, little is wasted and the worst seat still has a choice" {
  month = List.filled_by(30, night => play(:advised, forty_seats, 120, u64(night + 1)))
  expect month.sum(each => each.wasted) * 50 < month.sum(each => each.eaten)
  expect month.sum(each => each.worst_variety) / 30.0 > 7.0
}

// The marks are the closest whole numbers. At worst, the waste is 3.2% and the variety is 5.5.
test "on each of those evenings, the waste is under 4% and the worst seat sees over five dishes" {
  advised = play(:advised, forty_seats, 120, u64(each(1..=30)))
  expect advised.wasted * 25 < advised.eaten
  expect advised.worst_variety > 5.0
}

// A plate takes 16 minutes to get to the last seat.
test "on a busy evening with 120 seats, every order is filled within 20 minutes" {
  sizes: TableSizes = forty_seats + forty_seats + forty_seats
  advised = play(:advised, sizes, 120, u64(each(1..=5)))
  expect advised.missed == 0 and 0 < advised.slowest_order < 20 * 60
}
