// One day's business, from opening to closing. A method that fails may have done part of its work,
// so the caller has to drop the day, as a change to the store does.
import server/store
import ./belt { Belt, Plate }
import ./layout { TableSizes, Time }
import ./menu { Dish }
import ./refusal { Refusal }

pub type Day { pub readonly belt: Belt }

pub Day is store.Row

pub fn Day.new(sizes: TableSizes) -> Day { Day { belt: Belt(sizes.sum()) } }

pub fn Day.make(edit self, dish: Dish, position: Size) -> Plate fails Refusal {
  @belt.make(dish, position)
}

pub fn Day.discard(edit self, id: Int) -> Plate fails Refusal {
  @belt.discard(@belt.position_of(id))
}

// Moves the clock on to `time`, but stops early when a plate is flagged, so that the chef hears of
// it while it's still in the kitchen.
pub fn Day.advance(edit self, time: Time) fails Refusal {
  claim fails == (time < old @belt.now)
  claim if succeeds {
    @belt.now == time or @belt.positions[0]?.flagged_at == @belt.now
  }

  claim if succeeds { old @belt.now <= @belt.now <= time }

  // A plate that this call flagged is at the kitchen's entrance.
  claim every i, place in @belt.positions {
    if place?.flagged_at is some(flagged_at) and flagged_at > old @belt.now { i == 0 }
  }

  if time < @belt.now { fail Refusal.past }
  while @belt.now < time {
    has_flagged = @belt.tick()
    if has_flagged { return }
  }
}
