// How much choice a seat has had. Over a whole meal nearly every seat sees nearly every dish, so
// variety is measured over a few minutes, and averaged over the time that the seat was in use.
import ./layout { Time }
import ./menu { ByDish, Dish, dish_count }

const window_seconds = 5 * 60

// What has gone past one seat.
pub data View {
  last_seen: ByDish<Time?> = [none; dish_count],
  samples: Size = 0,         // one for each step of the belt with a diner in the seat
  dishes_sampled: Size = 0,  // the sum of the variety at those steps
}

pub fn View.see(edit self, dish: Dish, now: Time) { @last_seen[Int(dish)] = now }

pub fn View.has_seen_lately(self, dish: Dish, now: Time) -> Bool {
  @last_seen[Int(dish)] is some(time) and now - time < window_seconds
}

pub fn View.sample(edit self, now: Time) {
  @samples += 1
  @dishes_sampled += Dish.all.count(dish => @has_seen_lately(dish, now))
}

pub data SeatVariety { seat: Size, dishes: F64 }

// Ranks the seats that were used, with the least variety first. In a tie, the farther seat is
// first.
pub fn ranking(views: [View]) -> List<SeatVariety> {
  var seats = List<SeatVariety>()
  for index, view in views {
    if view.samples == 0 { continue }
    seats.push(SeatVariety {
      seat: index + 1,
      dishes: F64(view.dishes_sampled) / F64(view.samples),
    })
  }

  seats.sorted_by(entry => (entry.dishes, -entry.seat))
}
