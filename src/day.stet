// One day's business, from opening to closing. A method that fails may have done part of its work,
// so the caller has to drop the day, as a change to the store does.
import server/store
import ./belt { Belt, Plate }
import ./layout { TableSizes }
import ./menu { Dish }
import ./refusal { Refusal }

pub type Day { pub readonly belt: Belt }

pub Day is store.Row

pub fn Day.new(sizes: TableSizes) -> Day { Day { belt: Belt(sizes.sum()) } }

pub fn Day.make(edit self, dish: Dish, position: Size) -> Plate fails Refusal {
  @belt.make(dish, position)
}

pub fn Day.discard(edit self, id: Int) -> Plate fails Refusal {
  @belt.discard(@belt.position_of(id))
}
