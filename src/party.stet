// The people at one table, and an estimate of how much more they'll eat.
import ./layout { SeatCount }
import ./menu { ByDish, Dish, dish_count }

const usual_plates_per_diner = 8

// A party that lets this many plates in a row go by has finished. It's counted in plates and not in
// minutes, or a far table with nothing to choose from would be taken for a full one.
const patience = 150

// The plates in one order.
pub type Portions = Int where 1 <= it <= 1_000

pub data Party {
  diners: SeatCount,
  eaten: ByDish<Size> = [0; dish_count],
  requests: ByDish<Size> = [0; dish_count],  // plates that they've ordered and not yet taken
  passed_up: Size = 0,  // plates that have come by since they last took or ordered one
}

pub fn Party.order(edit self, dish: Dish, portions: Portions) {
  @requests[Int(dish)] += portions
  @passed_up = 0
}

// Plates aren't reserved, so any plate of a dish fills a request for it.
pub fn Party.eat(edit self, dish: Dish) {
  @eaten[Int(dish)] += 1
  if @requests[Int(dish)] > 0 { @requests[Int(dish)] -= 1 }
  @passed_up = 0
}

// How many more plates they're expected to eat. Those who've had a usual meal and are still taking
// plates are expected to want one more each.
pub fn Party.appetite(self) -> F64 {
  plates_left = max(@diners * usual_plates_per_diner - @eaten.sum(), @diners)
  patience_left = max(patience - @passed_up, 0)
  max(F64(plates_left * patience_left) / F64(patience), F64(@requests.sum()))
}
