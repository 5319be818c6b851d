// The people at one table, and an estimate of how much more they'll eat. Other modules can read a
// Party, but only these methods change one.
import server/store
import ./layout { SeatCount, Time }
import ./menu { ByDish, Dish, dish_count }
import ./refusal { Refusal }
import ./requests { no_requests, Requests }

const usual_plates_per_diner = 8

// A party that passes up this many plates in a row has finished. It's counted in plates and not in
// minutes, or a far table with nothing to choose from would be taken for a full one.
const patience = 150

// The plates in one order.
pub type Portions = Int where 1 <= it <= 1_000

pub type Party {
  pub readonly diners: SeatCount,
  pub readonly eaten: ByDish<Size> = [0; dish_count],

  // The plates that they've ordered, and not yet taken.
  pub readonly requests: ByDish<Requests> = [no_requests; dish_count],

  // The plates on offer that have come to them since their last TAKE, ORDER or JOIN. Their appetite
  // fades as this grows.
  pub readonly passed_up: Size = 0,

  // Their reservations that have lapsed since they last took the dish or had no request for it.
  // NEXT warns of these.
  pub readonly lapses: ByDish<Size> = [0; dish_count],
}

pub Party is store.Row {
  version = 2
  lapses as "let_go_by"

  fn upgrade(take old: PartyV1) -> Party {
    var party = Party { diners: old.diners, eaten: old.eaten, passed_up: old.passed_up }
    for index, plates in old.requests { party.requests[index] = ordered_at_opening(plates) }
    party
  }
}

// A party as it was saved before requests had times.
data PartyV1 {
  diners: SeatCount,
  eaten: ByDish<Size> = [0; dish_count],
  requests: ByDish<Size> = [0; dish_count],
  passed_up: Size = 0,
}

pub PartyV1 is store.Row

fn ordered_at_opening(plates: Size) -> Requests {
  var requests = no_requests
  requests.add(plates, 0)
  requests
}

pub fn Party.new(diners: SeatCount) -> Party { Party { diners } }

pub fn Party.requested(self, dish: Dish) -> Size { @requests[Int(dish)].count }

pub fn Party.all_requested(self) -> Int { @requests.sum(each => each.count) }

pub fn Party.join(edit self, diners: SeatCount) {
  @diners += diners
  @passed_up = 0
}

pub fn Party.order(edit self, dish: Dish, portions: Portions, now: Time) {
  @requests[Int(dish)].add(portions, now)
  @passed_up = 0
}

pub fn Party.cancel(edit self, dish: Dish, plates: Size) fails Refusal {
  if plates > @requested(dish) { fail Refusal.not_requested }
  @requests[Int(dish)].cancel_newest(plates)
  if @requested(dish) == 0 { @lapses[Int(dish)] = 0 }
}

// Any plate of a dish fills the oldest request for it. Returns when that was ordered.
pub fn Party.eat(edit self, dish: Dish) -> Time? {
  @eaten[Int(dish)] += 1
  @lapses[Int(dish)] = 0
  @passed_up = 0
  @requests[Int(dish)].fill_oldest()
}

// A plate that's on offer to them has come to their table.
pub fn Party.pass_up(edit self) { @passed_up += 1 }

// A plate was reserved for them, and its reservation has lapsed.
pub fn Party.note_lapse(edit self, dish: Dish) { @lapses[Int(dish)] += 1 }

// How many more plates they're expected to eat. Those who've had a usual meal and are still taking
// plates are expected to want one more each.
pub fn Party.appetite(self) -> F64 {
  plates_left = max(@diners * usual_plates_per_diner - @eaten.sum(), @diners)
  patience_left = max(patience - @passed_up, 0)
  max(F64(plates_left * patience_left) / F64(patience), F64(@all_requested()))
}

// The party has more diners, and its appetite stops fading. It's otherwise as it was.
pub spec fn has_only_grown(before: Party, diners: Int, after: Party) -> Bool {
  after.diners == before.diners + diners
    and after == Party { ..before, diners: after.diners, passed_up: 0 }
}
