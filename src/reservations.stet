// Plates that are kept for the table that ordered them.
// - A plate is *reserved* for a table from the MAKE that names that table. Any other is *ordinary*.
// - It has *gone past* once it has moved on from that table, even if it comes round again.
// - Its reservation *lapses* a minute after that, or sooner if the plate is flagged.
// - It's *released* if a report ends its reservation first, because the party has left or the plate
//   is *surplus*: the table has more of that dish reserved than it has open requests.
part of belt

// How long a plate stays reserved after it has gone past.
const lapse_seconds = 60

pub data Reservation { table: Size, ends_at: Size }

// A plate's position doesn't show whether it has gone past, since it may have come round again. The
// only time that's saved is the end, which is a minute later, so this works back from that.
fn Reservation.goes_past_at(self) -> Int { @ends_at - lapse_seconds }

// --- Which plates are reserved ---

// Returns none for an ordinary plate.
pub fn Plate.reserved_for(self, now: Time) -> Size? {
  reservation = try @reservation
  if @is_flagged() or now >= reservation.ends_at { none } else { reservation.table }
}

// The table that the plate was reserved for at `then`, if that has lapsed since.
pub fn Plate.lapsed_since(self, then: Time, now: Time) -> Size? {
  reservation = try @reservation
  ended_at = min(reservation.ends_at, @flagged_at else reservation.ends_at)
  if then < ended_at <= now { reservation.table } else { none }
}

pub fn Belt.count_reserved(self, table: Size, dish: Dish) -> Size {
  claim result == @plates_reserved(table, dish)

  @positions.count(place => is_reserved(place, table, dish, @now))
}

fn is_reserved(place: Plate?, table: Size, dish: Dish, now: Time) -> Bool {
  place is some(plate) and plate.dish == dish and plate.reserved_for(now) == table
}

// --- Reserving and releasing ---

// Reserves the plate that has just been made here, and returns it. It will have gone past the table
// when it gets to `table_end`.
pub fn Belt.reserve(edit self, position: Size, table: Size, table_end: Int) -> Plate {
  require position < @positions.size and @positions[position] is not none

  goes_past_at = @time_after(table_end - position)
  edit plate = @positions[position] else panic("there's a plate here")
  plate.reservation = Reservation { table, ends_at: goes_past_at + lapse_seconds }
  plate
}

// Makes all of a table's plates ordinary.
pub fn Belt.release_all(edit self, table: Size) {
  claim @positions.size == (old @positions).size and every i, place in old @positions {
    @positions[i] == if place?.reservation?.table == table { released(place) } else { place }
  }

  claim reserves_no_more(old self, self)
    and every dish in Dish.all { @plates_reserved(table, dish) == 0 }

  for edit place in @positions {
    if edit place is some(plate) and plate.reservation?.table == table { plate.reservation = none }
  }
}

// Releases a table's plates of a dish until it has no more of them than it has `requested`.
pub fn Belt.release_surplus(edit self, table: Size, dish: Dish, requested: Size) {
  claim reserves_no_more(old self, self)
  claim @tallies == old @tallies
  claim @plates_reserved(table, dish) == min((old self).plates_reserved(table, dish), requested)
  claim @positions.size == (old @positions).size and every i, place in old @positions {
    @positions[i]
      == if goes_before_those_kept(place, table, dish, self) { released(place) } else { place }
  }

  reserved = @count_reserved(table, dish)
  for done in 0..max(reserved - requested, 0) {
    invariant @plates_reserved(table, dish) == reserved - done

    @release_one(table, dish)
  }
}

fn Belt.release_one(edit self, table: Size, dish: Dish) {
  proved require @plates_reserved(table, dish) > 0
  claim reserves_no_more(old self, self)
  claim @plates_reserved(table, dish) == (old self).plates_reserved(table, dish) - 1
  claim @positions.size == (old @positions).size and every i, place in old @positions {
    @positions[i]
      == if is_first_to_go(old self, place, table, dish) { released(place) } else { place }
  }

  position = @positions.find_max_by(
    place => (is_reserved(place, table, dish, @now), place?.release_rank(@now) else (false, 0))
  ) else panic("a belt has positions")
  if edit @positions[position] is some(plate) { plate.reservation = none }
}

// Of the plates that are reserved for a table, the one for which this is greatest is released
// first: any that has gone past, and then the highest-numbered.
fn Plate.release_rank(self, now: Time) -> (Bool, Size) {
  (@reservation is some(reservation) and now >= reservation.goes_past_at(), @id)
}

// --- Terms for claims ---

pub spec fn released(place: Plate?) -> Plate? { Plate { ..try place, reservation: none } }

// The plate is of this dish, and at `time` its reservation for this table had yet to lapse.
pub spec fn is_reserved_at(place: Plate?, table: Int, dish: Dish, time: Int) -> Bool {
  place is some(plate)
    and plate.dish == dish
    and not (plate.flagged_at is some(flagged_at) and flagged_at <= time)
    and plate.reservation is some(reservation)
    and reservation.table == table
    and time < reservation.ends_at
}

// A plate goes past its table 60 seconds before its reservation ends.
pub spec fn has_gone_past(place: Plate?, now: Int) -> Bool {
  place?.reservation is some(reservation) and now >= reservation.ends_at - 60
}

pub spec fn Belt.plates_reserved(self, table: Int, dish: Dish) -> Int {
  @positions.count(place => is_reserved_at(place, table, dish, @now))
}

// Of the plates that are on the belt now, those whose reservation hadn't lapsed by `then`.
pub spec fn Belt.plates_reserved_at(self, table: Int, dish: Dish, then: Int) -> Int {
  @positions.count(place => is_reserved_at(place, table, dish, then))
}

// Each of those is still reserved, or has lapsed, and not both.
pub proof fn reserved_or_lapsed(belt: Belt, then: Time) {
  require then <= belt.now
  claim every table: Size {
    every dish in Dish.all {
      belt.plates_reserved_at(table, dish, then)
        == belt.plates_reserved(table, dish) + belt.plates_lapsed(table, dish, then)
    }
  }
}

pub spec fn has_lapsed(place: Plate?, table: Int, dish: Dish, then: Time, now: Time) -> Bool {
  place is some(plate) and plate.dish == dish and plate.lapsed_since(then, now) == table
}

pub spec fn Belt.plates_lapsed(self, table: Int, dish: Dish, then: Time) -> Int {
  @positions.count(place => has_lapsed(place, table, dish, then, @now))
}

// No table has more plates of any dish reserved than it had.
spec fn reserves_no_more(before: Belt, after: Belt) -> Bool {
  every table: Size {
    every dish in Dish.all {
      after.plates_reserved(table, dish) <= before.plates_reserved(table, dish)
    }
  }
}

// Plates that have gone past are released first, and within each group the highest-numbered is.
spec fn goes_before(place: Plate?, other: Plate?, now: Int) -> Bool {
  if has_gone_past(place, now) != has_gone_past(other, now) { return has_gone_past(place, now) }
  (place?.id else 0) > (other?.id else 0)
}

spec fn is_first_to_go(belt: Belt, place: Plate?, table: Int, dish: Dish) -> Bool {
  is_reserved_at(place, table, dish, belt.now) and every other in belt.positions {
    if is_reserved_at(other, table, dish, belt.now) { not goes_before(other, place, belt.now) }
  }
}

// This plate was reserved for the table, and goes before all those that still are.
pub spec fn goes_before_those_kept(place: Plate?, table: Int, dish: Dish, after: Belt) -> Bool {
  is_reserved_at(place, table, dish, after.now) and every other in after.positions {
    if is_reserved_at(other, table, dish, after.now) { goes_before(place, other, after.now) }
  }
}
