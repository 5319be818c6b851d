// The loop and its plates. Other modules can read a Belt, but only its methods change one. Those on
// reservations are in reservations.stet.
import server/store
import ./layout { kitchen_size, SeatCount, step_seconds, Time }
import ./menu { ByDish, Dish, dish_count }
import ./refusal { Refusal }

part reservations

// A plate can be reported until this long after its gap has left the kitchen.
const late_make_seconds = 60

// A flag tells the chef to take the plate off. It's never removed.
pub data Plate {
  id: Size,
  dish: Dish,
  made_at: Time,
  flagged_at: Time? = none,
  reservation: Reservation? = none,  // It may have lapsed, so ask `reserved_for`.
}

pub fn Plate.expires_at(self) -> Int { @made_at + @dish.life_seconds() }

pub fn Plate.has_expired(self, now: Time) -> Bool { now >= @expires_at() }

pub fn Plate.is_flagged(self) -> Bool { @flagged_at is not none }

// What has become of one dish's plates.
pub data Tally { made: Size = 0, taken: Size = 0, discarded: Size = 0 }

pub type Belt {
  pub readonly positions: List<Plate?>,
  pub readonly tallies: ByDish<Tally> = [Tally {}; dish_count],
  pub readonly last_id: Size = 0,
  pub readonly now: Time = 0,
}
  claim kitchen_size
    < @positions.size
    <= kitchen_size + layout.max_seats * layout.positions_per_seat

  // Every plate that was made is on the belt, taken or discarded.
  claim every dish in Dish.all {
    @tallies[Int(dish)].made
      == @positions.count(place => place?.dish == dish)
        + @tallies[Int(dish)].taken
        + @tallies[Int(dish)].discarded
  }

  // No plate is in two places, and a new plate's number isn't in use.
  // allow(slow-guard): a belt has only a few hundred positions.
  claim every i, place in @positions {
    if place is some(plate) {
      plate.id <= @last_id and every j in 0..i { @positions[j]?.id != plate.id }
    }
  }

  // A plate with no flag will be fresh until it next comes into the kitchen.
  claim every i, place in @positions {
    if place is some(plate) {
      match plate.flagged_at {
        some(time) => time <= @now
        none => plate.expires_at() >= (@now / step_seconds + @positions.size - i) * step_seconds
      }
    }
  }

pub Belt is store.Row

// No plate, in the kitchen or out of it, is ever past its dish's life without a flag.
pub proof fn expired_plates_are_flagged(belt: Belt) {
  claim every place in belt.positions {
    if place is some(plate) and belt.now - plate.made_at >= plate.dish.life_minutes * 60 {
      plate.flagged_at is not none
    }
  }
}

pub fn Belt.new(seats: SeatCount) -> Belt {
  Belt { positions: List.filled(layout.belt_size(seats), none) }
}

pub fn Belt.lap_seconds(self) -> Int { @positions.size * step_seconds }

// Diners aren't expected to take a flagged plate.
pub fn Belt.on_offer_at(self, position: Size) -> Dish? {
  plate = try @positions[position]
  if plate.is_flagged() { none } else { plate.dish }
}

// Nor are they expected to take one that's reserved for another table.
pub fn Belt.on_offer_to(self, table: Size, position: Size) -> Dish? {
  plate = try @positions[position]
  if plate.reserved_for(@now) is some(owner) and owner != table { return none }
  @on_offer_at(position)
}

pub fn Belt.count_on_offer(self, dish: Dish) -> Size {
  @positions.count(place => place is some(plate) and plate.dish == dish and not plate.is_flagged())
}

// When the belt will have moved on by this many positions. They may be negative.
pub fn Belt.time_after(self, steps: Int) -> Int { (@now / step_seconds + steps) * step_seconds }

// Whether the plate here will get through its next visit to the kitchen without a flag.
pub fn Belt.has_another_lap(self, position: Size) -> Bool {
  comes_in_at = @time_after(@positions.size - position)
  @positions[position] is some(plate) and plate.expires_at() >= comes_in_at + @lap_seconds()
}

// The positions that the plate here has moved on from less than `seconds` ago. Those that its gap
// passed before it was made aren't among them.
pub fn Belt.trail(self, position: Size, seconds: Size) -> List<Int> {
  require position < @positions.size and @positions[position] is not none
  spec since = max(@now - seconds, @positions[position]?.made_at else 0)
  claim every at in result {
    any then in since..@now { at == @traced_back(position, then) }
  }

  claim every then in since..@now {
    @traced_back(position, then) == position or result.has(@traced_back(position, then))
  }

  plate = @positions[position] else panic("there's a plate here")
  steps = @now / step_seconds - max(@now - seconds, plate.made_at) / step_seconds
  var passed = List<Int>()
  for done in 0..steps {
    invariant every at in passed {
      any then in since..@now { at == @traced_back(position, then) }
    }

    invariant every then in since..@now {
      if 0 < @now / 4 - then / 4 <= done { passed.has(@traced_back(position, then)) }
    }

    at = (position - done - 1).floor_mod(@positions.size)
    prove at == @traced_back(position, (@now / 4 - done) * 4 - 1)
    passed.push(at)
  }

  passed
}

pub fn Belt.position_of(self, id: Int) -> Size fails Refusal {
  @positions.find_where(place => place?.id == id) else fail Refusal.no_such_plate
}

// When a plate that's reported here counts as made. Past the kitchen, that's when its gap left.
fn Belt.time_made(self, position: Size) -> Time fails Refusal {
  if position < kitchen_size { return @now }
  if position >= @positions.size { fail Refusal.not_in_kitchen }
  left_at = @time_after(kitchen_size - position)
  if left_at <= 0 or @now - left_at >= late_make_seconds { fail Refusal.not_in_kitchen }
  left_at
}

// Puts a new plate in a gap that's in the kitchen, or has just left it.
pub fn Belt.make(edit self, dish: Dish, position: Size) -> Plate fails Refusal {
  // A position never gets a second plate, and no other plate is disturbed.
  claim succeeds == (old self).can_be_filled(position)
  claim if succeeds { @positions[position] == result and result.dish == dish }
  claim if succeeds { @is_new_at(position, result) }
  claim only_differs_at(position, old @positions, @positions)
  claim every i in 0..dish_count {
    @tallies[i].taken == (old @tallies)[i].taken
      and @tallies[i].discarded == (old @tallies)[i].discarded
  }

  claim if fails { identical(self, old self) }

  made_at = @time_made(position)
  if @positions[position] is not none { fail Refusal.occupied }
  @last_id += 1
  plate = Plate { id: @last_id, dish, made_at }
  @positions[position] = plate
  @tallies[Int(dish)].made += 1
  plate
}

pub fn Belt.hand_over(edit self, position: Size) -> Plate {
  require position < @positions.size and @positions[position] is not none
  claim (old @positions)[position] == result and @positions[position] is none
  claim only_differs_at(position, old @positions, @positions)
  claim @tallies[Int(result.dish)].taken == (old @tallies)[Int(result.dish)].taken + 1
  claim every i in 0..dish_count { @tallies[i].made == (old @tallies)[i].made }

  plate = @positions[position] else panic("there's a plate here")
  @positions[position] = none
  @tallies[Int(plate.dish)].taken += 1
  plate
}

// A plate can be discarded anywhere, since the staff may lift off one that has been spoiled.
pub fn Belt.discard(edit self, position: Size) -> Plate {
  require position < @positions.size and @positions[position] is not none
  claim (old @positions)[position] == result and @positions[position] is none
  claim only_differs_at(position, old @positions, @positions)
  claim @tallies[Int(result.dish)].discarded == (old @tallies)[Int(result.dish)].discarded + 1
  claim every i in 0..dish_count { @tallies[i].made == (old @tallies)[i].made }

  plate = @positions[position] else panic("there's a plate here")
  @positions[position] = none
  @tallies[Int(plate.dish)].discarded += 1
  plate
}

pub fn Belt.discard_all(edit self) {
  claim every place in @positions { place is none }
  claim every i in 0..dish_count {
    @tallies[i].made == (old @tallies)[i].made and @tallies[i].taken == (old @tallies)[i].taken
  }

  for position in 0..@positions.size {
    if @positions[position] is not none { _ = @discard(position) }
  }
}

// Lets one second pass. Returns true if a plate was flagged as it came into the kitchen.
pub fn Belt.tick(edit self) -> Bool {
  require @now < layout.max_time
  claim @now == old @now + 1 and @tallies == old @tallies
  claim @positions.size == (old @positions).size

  // Each plate moves on by one position at each step, and only the one that comes in can change.
  spec last = (old @positions).size - 1
  claim if @now % step_seconds == 0 {
    (every i in 0..last { @positions[i + 1] == (old @positions)[i] })
      and @positions[0] == after_inspection((old @positions)[last], @now, last + 1)
  } else {
    @positions == old @positions
  }

  claim result == (@positions[0]?.flagged_at == @now)
  claim reserves_no_more(old self, self)
  claim every then: Time {
    every table: Size {
      every dish in Dish.all {
        if then < @now {
          @plates_reserved_at(table, dish, then) == (old self).plates_reserved_at(table, dish, then)
        }
      }
    }
  }

  @now += 1
  if @now % step_seconds != 0 { return false }

  back_at = @now + @positions.size * step_seconds
  var arriving = @positions.pop() else panic("a belt has positions")
  var has_flagged = false
  if edit arriving is some(plate) and not plate.is_flagged() and plate.expires_at() < back_at {
    plate.flagged_at = @now
    has_flagged = true
  }

  @positions.insert(0, arriving)
  has_flagged
}

// Where the part of the belt that's now at `position` was at an earlier time.
pub spec fn Belt.traced_back(self, position: Int, then: Int) -> Int {
  (position - (@now / 4 - then / 4)).floor_mod(@positions.size)
}

// There's a gap here, and it's in the kitchen or was at some second of the day's last minute.
spec fn Belt.can_be_filled(self, position: Int) -> Bool {
  @positions.get(position) is some(none)
    and any then in max(@now - 60, 0)..@now + 1 { position - (@now / 4 - then / 4) < 10 }
}

// In the kitchen a plate is made now. Past it, it was made as its gap reached position 10.
spec fn Belt.is_new_at(self, position: Int, plate: Plate) -> Bool {
  plate.flagged_at is none
    and if position < 10 {
      plate.made_at == @now
    } else {
      plate.made_at % 4 == 0 and position - (@now / 4 - plate.made_at / 4) == 10
    }
}

// Tracing a plate back gives where it really was: that starts as where it is, and passing time
// never changes it.
pub proof fn tracing_back_is_true(before: Belt, position: Size, then: Time) {
  require before.now < layout.max_time and position < before.positions.size

  after = a_second_later(before)
  moved_to = (position + after.now / 4 - before.now / 4) % before.positions.size
  claim before.traced_back(position, before.now) == position
  claim after.positions[moved_to]?.id == before.positions[position]?.id
  claim after.positions[moved_to]?.made_at == before.positions[position]?.made_at
  claim after.traced_back(moved_to, then) == before.traced_back(position, then)
}

spec fn a_second_later(belt: Belt) -> Belt {
  require belt.now < layout.max_time

  var later = belt
  _ = later.tick()
  later
}

// A plate is flagged only if it wouldn't last another lap.
spec fn after_inspection(place: Plate?, now: Time, belt_size: Int) -> Plate? {
  plate = try place
  age_after_lap = now - plate.made_at + belt_size * step_seconds
  is_due = plate.flagged_at is none and age_after_lap > plate.dish.life_minutes * 60
  if is_due { Plate { ..plate, flagged_at: now } } else { plate }
}

spec fn only_differs_at(position: Int, before: [Plate?], after: [Plate?]) -> Bool {
  after.size == before.size and every i in 0..before.size { i == position or after[i] == before[i] }
}

// No time has passed. A plate may have been taken off or released, or a new one put in a gap that's
// in the kitchen or has just left it.
pub spec fn stands_still(before: Belt, after: Belt) -> Bool {
  after.now == before.now
    and after.positions.size == before.positions.size
    and every i, place in after.positions {
      if place is some(plate)
          and place != before.positions[i]
          and place != released(before.positions[i]) {
        before.can_be_filled(i) and after.is_new_at(i, plate)
      }
    }
}
