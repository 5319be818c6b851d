// One day's business, from opening to closing. A method that fails may have done part of its work,
// so the caller has to drop the day, as a change to the store does.
import server/store
import ./belt { Belt, Plate, reserved_or_lapsed, stands_still }
import ./effects { is_carried_out }
import ./layout { SeatCount, TableSizes, Time }
import ./menu { Dish }
import ./party { Party, Portions }
import ./refusal { Refusal }
import ./room { has_same_requests, has_same_totals, Room }

// Nobody can report every plate while it's still in front of the table.
const late_report_seconds = 60

// Service begins when the first party is seated.
pub type Phase = opening | service | last_orders | closed

pub type Day {
  pub readonly belt: Belt,
  pub readonly room: Room,
  pub readonly phase: Phase = :opening,
  pub readonly left_at_closing: Size = 0,  // plates
}
  // A table never has more plates of a dish reserved than it has open requests for that dish.
  // allow(slow-guard): there are 200 tables at most, and a few hundred positions.
  claim every index, table in @room.tables {
    every dish in Dish.all {
      @belt.plates_reserved(index + 1, dish) <= table.requested(dish)
    }
  }

  // There's no way back from last orders, and no request is added after them.
  claim every method {
    if old @phase is :last_orders | :closed {
      @phase is :last_orders | :closed
        and every dish in Dish.all { @room.open_requests(dish) <= (old @room).open_requests(dish) }
    }
  }

pub Day is store.Row

pub fn Day.new(sizes: TableSizes) -> Day { Day { belt: Belt(sizes.sum()), room: Room(sizes) } }

pub fn Day.seat(edit self, table: Size, diners: SeatCount) fails Refusal {
  claim if succeeds { is_carried_out(old self, :seat(table, diners), self) }

  @check_before_last_orders()
  @room.seat(table, diners)
  @phase = :service
}

pub fn Day.join(edit self, table: Size, diners: SeatCount) fails Refusal {
  claim if succeeds { is_carried_out(old self, :join(table, diners), self) }
  claim if fails { identical(self, old self) }

  @check_before_last_orders()
  @room.join(table, diners)
}

pub fn Day.leave(edit self, table: Size) -> Party fails Refusal {
  claim if succeeds { is_carried_out(old self, :leave(table), self) }
  claim if succeeds {
    @room.tables.size == (old @room).tables.size and every index, each in (old @room).tables {
      @room.tables[index].party == if index + 1 == table { none } else { each.party }
    }
  }

  party = @room.leave(table)
  @belt.release_all(table)
  party
}

// Returns how many open requests the table now has for the dish.
pub fn Day.order(edit self, table: Size, dish: Dish, portions: Portions) -> Size fails Refusal {
  claim if succeeds {
    is_carried_out(old self, :order(table, dish, portions), self)
  }

  @check_before_last_orders()
  @room.order(table, dish, portions, @belt.now)
}

// Returns how many open requests the table still has for the dish.
pub fn Day.cancel(edit self, table: Size, dish: Dish, portions: Portions) -> Size fails Refusal {
  claim succeeds == (portions <= effects.requested_at(old self, table, dish))
  claim if succeeds {
    is_carried_out(old self, :cancel(table, dish, portions), self)
  }

  claim if fails { identical(self, old self) }

  still_requested = @room.cancel(table, dish, portions)
  @belt.release_surplus(table, dish, still_requested)
  still_requested
}

// A flagged plate isn't refused, since the diner already has it.
pub fn Day.take_plate(edit self, seat: Size, id: Int) -> Plate fails Refusal {
  claim succeeds == effects.can_take(old self, seat, id)
  claim if succeeds { is_carried_out(old self, :take_plate(seat, id), self) }
  claim if succeeds { effects.dish_of(old @belt, id) == result.dish }
  claim if fails { identical(self, old self) }

  table = @room.table_with_diner_in(seat)
  position = @belt.position_of(id)
  was_in_reach = @belt.trail(position, late_report_seconds).any(at => table.can_reach(at))
  if not (table.can_reach(position) or was_in_reach) { fail Refusal.out_of_reach }
  prove @room.tables.first_where(each => effects.has_seat(each, seat)) == table
  prove @belt.positions.first_where(each => each?.id == id) == some(@belt.positions[position])
  plate = @belt.hand_over(position)
  still_requested = @room.serve(table.number, plate.dish, @belt.now)
  @belt.release_surplus(table.number, plate.dish, still_requested)
  plate
}

// The plate is reserved for `owner`, unless that table has one for each of its requests already.
pub fn Day.make(edit self, dish: Dish, position: Size, owner: Size? = none) -> Plate fails Refusal {
  claim if succeeds { effects.reserves(old self, dish, 1, owner, self) }
  claim if succeeds { effects.lapses_after_a_minute(result, position, self) }

  number = owner else return @belt.make(dish, position)
  table = @room.table(number)
  plate = @belt.make(dish, position)
  if @belt.count_reserved(number, dish) >= table.requested(dish) { return plate }
  @belt.reserve(position, number, table.end_position())
}

// Makes a plate at each position, in that order.
pub fn Day.make_batch(edit self, dish: Dish, positions: List<Size>, owner: Size?) -> List<Plate>
    fails Refusal {
  claim if succeeds {
    is_carried_out(old self, :make(dish, positions, owner), self)
  }

  var plates = List<Plate>()
  for done, position in positions {
    invariant every each in Dish.all {
      was = (old @belt).tallies[Int(each)]
      now = @belt.tallies[Int(each)]
      now.made == was.made + (if each == dish { done } else { 0 })
        and now.taken == was.taken
        and now.discarded == was.discarded
    }

    invariant effects.reserves(old self, dish, done, owner, self)
    invariant stands_still(old @belt, @belt)
    invariant every i, place in (old @belt).positions {
      place is none or @belt.positions[i] == place
    }

    plates.push(@make(dish, position, owner))
  }

  plates
}

pub fn Day.discard(edit self, id: Int) -> Plate fails Refusal {
  claim if succeeds { is_carried_out(old self, :discard(id), self) }

  @belt.discard(@belt.position_of(id))
}

// Moves the clock on to `time`, but stops early when a plate is flagged, so that the chef hears of
// it while it's still in the kitchen.
pub fn Day.advance(edit self, time: Time) fails Refusal {
  claim fails == (time < old @belt.now)
  claim if succeeds { is_carried_out(old self, :time(time), self) }
  claim if fails { identical(self, old self) }

  if time < @belt.now { fail Refusal.past }
  started_at = @belt.now
  while @belt.now < time {
    invariant has_same_requests(old @room, @room) and has_same_totals(old @room, @room)
    invariant every place in @belt.positions {
      if place is some(plate) { (old @belt).positions.has(plate) }
    }

    invariant every index in 0..@room.tables.size {
      every dish in Dish.all {
        @belt.plates_reserved_at(index + 1, dish, started_at)
          == (old @belt).plates_reserved(index + 1, dish)
      }
    }

    invariant every index, table in (old @room).tables {
      @room.tables[index].party?.lapses == table.party?.lapses
    }

    has_flagged = @belt.tick()
    if @belt.now % layout.step_seconds == 0 { @room.watch(@belt) }
    if has_flagged { break }
  }

  proof reserved_or_lapsed(@belt, started_at)
  prove every index, table in (old @room).tables {
    every dish in Dish.all {
      @room.tables[index].lapses(dish) == table.lapses(dish)
        and @belt.plates_lapsed(index + 1, dish, started_at)
          == (old @belt).plates_reserved(index + 1, dish) - @belt.plates_reserved(index + 1, dish)
    }
  }

  @room.note_lapses(@belt, started_at)
}

pub fn Day.call_last_orders(edit self) fails Refusal {
  claim if succeeds { is_carried_out(old self, :last_orders, self) }

  @check_before_last_orders()
  @phase = :last_orders
}

// Everyone leaves, and whatever is still on the belt is waste.
pub fn Day.close(edit self) fails Refusal {
  claim if succeeds { is_carried_out(old self, :close, self) }
  claim if succeeds {
    every place in @belt.positions { place is none }
  }

  if @phase is not :last_orders { fail Refusal.too_early }
  @room.clear()
  @left_at_closing = @belt.positions.count(place => place is not none)
  @belt.discard_all()
  @phase = :closed
}

fn Day.check_before_last_orders(self) fails Refusal {
  if @phase is :last_orders | :closed { fail Refusal.last_orders }
}
