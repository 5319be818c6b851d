// The people at one table.
import ./layout { SeatCount }
import ./menu { ByDish, Dish, dish_count }

// The plates in one order.
pub type Portions = Int where 1 <= it <= 1_000

pub data Party {
  diners: SeatCount,
  eaten: ByDish<Size> = [0; dish_count],
  requests: ByDish<Size> = [0; dish_count],  // plates that they've ordered and not yet taken
}

pub fn Party.order(edit self, dish: Dish, portions: Portions) { @requests[Int(dish)] += portions }

// Plates aren't reserved, so any plate of a dish fills a request for it.
pub fn Party.eat(edit self, dish: Dish) {
  @eaten[Int(dish)] += 1
  if @requests[Int(dish)] > 0 { @requests[Int(dish)] -= 1 }
}
