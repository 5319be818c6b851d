// Which reports are accepted, and what each does to the day. The claims of Day's methods and of
// commands.run rest on this. None of it is built, and it calls none of the code that it describes.
import ./belt {
  Belt, goes_before_those_kept, has_gone_past, is_reserved_at, Plate, released, stands_still,
}
import ./day { Day, Phase }
import ./menu { Dish }
import ./party { has_only_grown }
import ./protocol { Command }
import ./room { Room, Table }

// All that's proved of an accepted report, other than OPEN. Each rule is defined below.
pub spec fn is_carried_out(before: Day, command: Command, after: Day) -> Bool {
  after.phase == phase_after(before.phase, command)
    and moves_the_belt(before.belt, command, after.belt)
    and counts_plates(before.belt, command, after.belt)
    and removes_only_the_named(before.belt, command, after.belt)
    and only_adds_diners(before, command, after)
    and tracks_requests(before, command, after)
    and keeps_times(before, command, after)
    and counts_requests(before.room, command, after.room)
    and tracks_reservations(before, command, after)
    and counts_lapses(before, command, after)
}

// OPEN starts with an empty belt and no requests.
pub spec fn is_new(day: Day) -> Bool {
  day.phase is :opening
    and day.belt.now == 0
    and day.belt.positions.all(place => place is none)
    and day.room.accounted_for() == 0
}

// --- Which reports are accepted ---

// This is none where the answer is only tested.
pub spec fn is_accepted(today: Day?, command: Command) -> Bool? {
  day = today else return command is :open(_)
  if day.phase is :closed { return command is :open(_) }
  is_before_last_orders = day.phase is not :last_orders
  match command {
    :open(_) => false
    :time(time) => time >= day.belt.now
    :take_plate(seat, id) => can_take(day, seat, id)
    :cancel(number, dish, portions) => portions <= requested_at(day, number, dish)
    :last_orders => is_before_last_orders
    :join(number, diners) => is_before_last_orders and diners <= spare_seats(day, number)
    :seat(_, _) | :order(_, _, _) => if is_before_last_orders { none } else { false }
    :make(_, _, _) | :discard(_) | :leave(_) | :close => none
  }
}

// Someone is in the seat, and the plate is in front of their table or has been in the last minute.
pub spec fn can_take(day: Day, seat: Int, id: Int) -> Bool {
  position = day.belt.positions.find_where(place => place?.id == id) else return false
  any table in day.room.tables {
    table.party is some(party)
      and 0 <= seat - table.first_seat < party.diners
      and (faces(table, position) or faced_lately(table, day.belt, position))
  }
}

spec fn faces(table: Table, position: Int) -> Bool {
  position >= 10 and has_seat(table, (position - 10) / 2 + 1)
}

// At some second of the last minute, this plate had been made and was in front of the table.
spec fn faced_lately(table: Table, belt: Belt, position: Int) -> Bool {
  some(some(plate)) = belt.positions.get(position) else return false
  any then in belt.now - 60..belt.now {
    then >= plate.made_at and faces(table, belt.traced_back(position, then))
  }
}

// This is 0 if there's no such table, or it has no party to join.
spec fn spare_seats(day: Day, number: Int) -> Int {
  table = day.room.tables.get(number - 1) else return 0
  party = table.party else return 0
  table.seats - party.diners
}

// --- The phase, the clock and the plates ---

spec fn phase_after(phase: Phase, command: Command) -> Phase {
  match command {
    :open(_) => :opening
    :seat(_, _) => :service
    :last_orders => :last_orders
    :close => :closed
    :make(_, _, _) | :discard(_) | :time(_) | :leave(_) | :take_plate(_, _) => phase
    :join(_, _) | :order(_, _, _) | :cancel(_, _, _) => phase
  }
}

// Only TIME moves the clock or a plate, or flags one. It reaches the time that it gives, unless a
// plate has just come in and been flagged. Repeating it then always moves the clock on, so an old
// flag can't stop it.
spec fn moves_the_belt(before: Belt, command: Command, after: Belt) -> Bool {
  :time(time) = command else return stands_still(before, after)
  min(before.now + 1, time) <= after.now <= time
    and (after.now == time or after.positions[0]?.flagged_at == after.now)
    and only_flags_at_entrance(before, after)
}

// Any flagged plate that's past the kitchen's entrance had its flag already.
spec fn only_flags_at_entrance(before: Belt, after: Belt) -> Bool {
  every position, place in after.positions {
    if position > 0 and place is some(plate) and plate.flagged_at is not none {
      before.positions.has(plate)
    }
  }
}

// MAKE counts its plates as made, TAKE its plate as taken, and DISCARD and CLOSE theirs as waste.
// Nothing else is counted.
spec fn counts_plates(before: Belt, command: Command, after: Belt) -> Bool {
  every dish in Dish.all {
    was = before.tallies[Int(dish)]
    now = after.tallies[Int(dish)]
    made = if command is :make(each, positions, _) and each == dish { positions.size } else { 0 }
    taken = if command is :take_plate(_, id) and dish_of(before, id) == dish { 1 } else { 0 }
    discarded = match command {
      :discard(id) if dish_of(before, id) == dish => 1
      :close => before.positions.count(place => place?.dish == dish)
      else => 0
    }

    now.made == was.made + made
      and now.taken == was.taken + taken
      and now.discarded == was.discarded + discarded
  }
}

// The plate that a TAKE or a DISCARD names is the one that leaves the belt. None does at a CANCEL.
spec fn removes_only_the_named(before: Belt, command: Command, after: Belt) -> Bool {
  named: Int? = match command {
    :take_plate(_, id) | :discard(id) => id
    :cancel(_, _, _) => none
    else => return true
  }

  (if named is some(id) { dish_of(before, id) is not none })
    and after.positions.size == before.positions.size
    and every i, place in before.positions {
      released(after.positions[i]) == if place?.id == named { none } else { released(place) }
    }
}

// --- Parties and their requests ---

// JOIN makes its party larger, and leaves the belt and the tables otherwise as they were.
spec fn only_adds_diners(before: Day, command: Command, after: Day) -> Bool {
  :join(number, diners) = command else return true
  after.belt == before.belt
    and after.room.tables.size == before.room.tables.size
    and every index, table in before.room.tables {
      now = after.room.tables[index]
      if index + 1 == number {
        table.party is some(was)
          and now.party is some(party)
          and has_only_grown(was, diners, party)
          and now == Table { ..table, party }
      } else {
        now == table
      }
    }
}

// ORDER adds to its table's requests. TAKE fills one of its table's, if there's one for that dish.
// CANCEL ends as many as it names. The only other way for a request to end is for its party to go.
spec fn tracks_requests(before: Day, command: Command, after: Day) -> Bool {
  after.room.tables.size == before.room.tables.size and every index, table in before.room.tables {
    every dish in Dish.all {
      was = open_requests(table, dish)
      open_requests(after.room.tables[index], dish) == match command {
        :order(number, each, portions) if number == index + 1 and each == dish => was + portions
        :cancel(number, each, portions) if number == index + 1 and each == dish => was - portions
        :take_plate(seat, id) if has_seat(table, seat) and dish_of(before.belt, id) == dish =>
          max(was - 1, 0)
        :leave(number) if number == index + 1 => 0
        :close => 0
        else => was
      }
    }
  }
}

// A new request has the clock's time, and goes behind the table's others. The one that a TAKE fills
// is at the front, those that a CANCEL ends are at the back, and every other request keeps its
// time.
spec fn keeps_times(before: Day, command: Command, after: Day) -> Bool {
  after.room.tables.size == before.room.tables.size and every index, table in before.room.tables {
    every dish in Dish.all {
      every place in 0..open_requests(after.room.tables[index], dish) {
        after.room.tables[index].time_at(dish, place) == match command {
          :order(_, _, _) if place >= open_requests(table, dish) => before.belt.now
          :take_plate(seat, id) if has_seat(table, seat) and dish_of(before.belt, id) == dish =>
            table.time_at(dish, place + 1)
          else => table.time_at(dish, place)
        }
      }
    }
  }
}

// Every plate that's ordered is open, filled, missed or cancelled, and just one of those. It's
// counted as cancelled only by CANCEL, and as missed only when its party goes.
spec fn counts_requests(before: Room, command: Command, after: Room) -> Bool {
  ordered = if command is :order(_, _, portions) { portions } else { 0 }
  cancelled = if command is :cancel(_, _, portions) { portions } else { 0 }
  missed = match command {
    :leave(number) if before.tables.get(number - 1) is some(table) => table.all_open()
    :close => before.tables.sum(table => table.all_open())
    else => 0
  }

  after.accounted_for() == before.accounted_for() + ordered
    and after.cancelled_requests == before.cancelled_requests + cancelled
    and after.missed_requests == before.missed_requests + missed
}

// --- Reservations ---

// Only MAKE ... FOR reserves a plate, and only LEAVE, TAKE and CANCEL release one. What TIME does
// to a reservation is only tested.
spec fn tracks_reservations(before: Day, command: Command, after: Day) -> Bool {
  if command is :time(_) { return true }
  (if command is :make(dish, positions, number) {
    reserves(before, dish, positions.size, number, after)
  })
    and releases_in_order(before, command, after)
    and releases_surplus(before, command, after)
    and spares_those_on_the_way(before.belt, after.belt)
}

// MAKE ... FOR reserves its plates until the table has one for each request. It reserves no others.
pub spec fn reserves(before: Day, dish: Dish, plates: Int, number: Size?, after: Day) -> Bool {
  every index, table in before.room.tables {
    every each in Dish.all {
      was = before.belt.plates_reserved(index + 1, each)
      after.belt.plates_reserved(index + 1, each)
        == if number == index + 1 and each == dish {
          min(was + plates, open_requests(table, dish))
        } else {
          was
        }
    }
  }
}

// A new plate's reservation ends 60 seconds after the step that takes it past its table's last
// seat.
pub spec fn lapses_after_a_minute(plate: Plate, position: Int, day: Day) -> Bool {
  reservation = plate.reservation else return true
  table = day.room.tables.get(reservation.table - 1) else return false
  steps = 10 + 2 * (table.first_seat - 1 + table.seats) - position
  reservation.ends_at == (day.belt.now / 4 + steps) * 4 + 60
}

// A plate that stays on the belt is never reserved anew. It's released just when its party leaves,
// or its table takes another plate or cancels, and it goes before all those that stay reserved.
spec fn releases_in_order(before: Day, command: Command, after: Day) -> Bool {
  after.belt.positions.size == before.belt.positions.size
    and every i, place in before.belt.positions {
      is_released = if surplus_at(before, command) is some((number, dish)) {
        goes_before_those_kept(place, number, dish, after.belt)
      } else {
        command is :leave(number) and place?.reservation?.table == number
      }

      place is none
        or after.belt.positions[i] is none
        or after.belt.positions[i] == if is_released { released(place) } else { place }
    }
}

// TAKE and CANCEL leave as many plates reserved as the table still has requests for.
spec fn releases_surplus(before: Day, command: Command, after: Day) -> Bool {
  some((number, dish)) = surplus_at(before, command) else return true
  takes_its_own = command is :take_plate(_, id)
    and before.belt.positions.first_where(place => place?.id == id) is some(taken)
    and is_reserved_at(taken, number, dish, before.belt.now)
  left = before.belt.plates_reserved(number, dish) - if takes_its_own { 1 } else { 0 }
  after.belt.plates_reserved(number, dish) == min(left, requested_at(after, number, dish))
}

// The table and the dish of a TAKE or a CANCEL. Only those can leave a table with surplus plates.
spec fn surplus_at(day: Day, command: Command) -> (Int, Dish)? {
  match command {
    :take_plate(seat, id) => {
      table = try day.room.tables.first_where(each => has_seat(each, seat))
      (table.number, try dish_of(day.belt, id))
    }
    :cancel(number, dish, _) => (number, dish)
    else => none
  }
}

// No plate that has yet to pass its table is released, while one of that dish that has gone past
// stays reserved for it.
spec fn spares_those_on_the_way(before: Belt, after: Belt) -> Bool {
  after.positions.size == before.positions.size and every i, place in before.positions {
    if place is some(plate)
        and plate.reservation is some(reservation)
        and is_reserved_at(place, reservation.table, plate.dish, before.now)
        and not has_gone_past(place, before.now)
        and after.positions[i] == released(place) {
      every other in after.positions {
        not (is_reserved_at(other, reservation.table, plate.dish, after.now)
          and has_gone_past(other, after.now))
      }
    }
  }
}

// A party's count of lapses grows by the reservations that it loses as time passes. It's
// cleared when the party takes that dish or cancels its last request for it, and goes when they do.
spec fn counts_lapses(before: Day, command: Command, after: Day) -> Bool {
  after.room.tables.size == before.room.tables.size and every index, table in before.room.tables {
    every dish in Dish.all {
      was = table.lapses(dish)
      after.room.tables[index].lapses(dish) == match command {
        :time(_) => was
          + before.belt.plates_reserved(index + 1, dish)
          - after.belt.plates_reserved(index + 1, dish)
        :take_plate(seat, id) if has_seat(table, seat) and dish_of(before.belt, id) == dish => 0
        :cancel(number, each, portions)
          if number == index + 1 and each == dish and portions == open_requests(table, dish) => 0
        :leave(number) if number == index + 1 => 0
        :close => 0
        else => was
      }
    }
  }
}

// --- Looking things up ---

// The dish of the plate with this number, if it's on the belt.
pub spec fn dish_of(belt: Belt, id: Int) -> Dish? {
  belt.positions[try belt.positions.find_where(place => place?.id == id)]?.dish
}

pub spec fn has_seat(table: Table, seat: Int) -> Bool { 0 <= seat - table.first_seat < table.seats }

spec fn open_requests(table: Table, dish: Dish) -> Int {
  table.party?.requests[Int(dish)].count else 0
}

// This is 0 if there's no such table.
pub spec fn requested_at(day: Day, number: Int, dish: Dish) -> Int {
  table = day.room.tables.get(number - 1) else return 0
  open_requests(table, dish)
}
