// The loop and its plates. Other modules can read a Belt, but only these methods change one.
import server/store
import ./layout { kitchen_size, SeatCount }
import ./menu { ByDish, Dish, dish_count }
import ./refusal { Refusal }

pub data Plate { id: Size, dish: Dish }

// What has become of one dish's plates.
pub data Tally { made: Size = 0, taken: Size = 0, discarded: Size = 0 }

pub type Belt {
  pub readonly positions: List<Plate?>,
  pub readonly tallies: ByDish<Tally> = [Tally {}; dish_count],
  pub readonly last_id: Size = 0,
}
  claim kitchen_size
    < @positions.size
    <= kitchen_size + layout.max_seats * layout.positions_per_seat

  // Every plate that was made is on the belt, taken or discarded.
  claim every dish in Dish.all {
    @tallies[Int(dish)].made
      == @positions.count(place => place?.dish == dish)
        + @tallies[Int(dish)].taken
        + @tallies[Int(dish)].discarded
  }

  // No plate is in two places, and a new plate's number isn't in use.
  // allow(slow-guard): a belt has only a few hundred positions.
  claim every i, place in @positions {
    if place is some(plate) {
      plate.id <= @last_id and every j in 0..i { @positions[j]?.id != plate.id }
    }
  }

pub Belt is store.Row

pub fn Belt.new(seats: SeatCount) -> Belt {
  Belt { positions: List.filled(layout.belt_size(seats), none) }
}

pub fn Belt.lap_seconds(self) -> Int { @positions.size * layout.step_seconds }

pub fn Belt.position_of(self, id: Int) -> Size fails Refusal {
  @positions.find_where(place => place?.id == id) else fail Refusal.no_such_plate
}

// Puts a new plate in a gap in the kitchen.
pub fn Belt.make(edit self, dish: Dish, position: Size) -> Plate fails Refusal {
  // A position never gets a second plate, and no other plate is disturbed.
  claim succeeds == (position < kitchen_size and (old @positions)[position] is none)
  claim if succeeds { @positions[position] == result and result.dish == dish }
  claim only_differs_at(position, old @positions, @positions)
  claim if fails { identical(self, old self) }

  if position >= kitchen_size { fail Refusal.not_in_kitchen }
  if @positions[position] is not none { fail Refusal.occupied }
  @last_id += 1
  plate = Plate { id: @last_id, dish }
  @positions[position] = plate
  @tallies[Int(dish)].made += 1
  plate
}

// A plate can be discarded anywhere, since the staff may lift off one that has been spoiled.
pub fn Belt.discard(edit self, position: Size) -> Plate {
  require position < @positions.size and @positions[position] is not none
  claim (old @positions)[position] == result and @positions[position] is none
  claim only_differs_at(position, old @positions, @positions)
  claim @tallies[Int(result.dish)].discarded == (old @tallies)[Int(result.dish)].discarded + 1

  plate = @positions[position] else panic("there's a plate here")
  @positions[position] = none
  @tallies[Int(plate.dish)].discarded += 1
  plate
}

spec fn only_differs_at(position: Int, before: [Plate?], after: [Plate?]) -> Bool {
  after.size == before.size and every i in 0..before.size { i == position or after[i] == before[i] }
}
