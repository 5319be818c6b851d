// Carries out the terminal's reports. Each edits a draft of the state, which is dropped if the
// report is refused.
import ./belt { stands_still }
import ./effects
import ./menu { Dish }
import ./protocol { Command }
import ./queries
import ./refusal { Refusal }
import ./report
import ./room { Table }
import ./state { State }

// Returns the lines of the reply.
pub fn run(edit state: State, command: Command) -> List<Text> fails Refusal {
  // The reply to TIME lists every flagged plate.
  claim if succeeds and command is :time(_) {
    state.day is some(after) and queries.lists_every_flag(result, after.belt)
  }

  // TIME reaches the time that it gives, unless a plate has just come in and been flagged.
  claim if command is :time(time) and (old state).day is some(before) {
    succeeds == (before.phase is not :closed and time >= before.belt.now)
      and if succeeds {
        state.day is some(after)
          and before.belt.now <= after.belt.now <= time
          and (after.belt.now == time or after.belt.positions[0]?.flagged_at == after.belt.now)
          and effects.only_flags_at_entrance(before.belt, after.belt)
      }
  }

  // Repeating a TIME that fell short always moves the clock on, so an old flag can't hold it.
  claim if succeeds and command is :time(time) and (old state).day is some(before) {
    state.day is some(after) and after.belt.now >= min(time, before.belt.now + 1)
  }

  // No other report moves the clock or a plate, or flags one.
  claim if succeeds and command is not :time(_) | :open(_) {
    (old state).day is some(before)
      and state.day is some(after)
      and stands_still(before.belt, after.belt)
  }

  // OPEN can't wipe out a day that's under way, and starts with an empty belt.
  claim if command is :open(_) {
    succeeds == ((old state).day is none or (old state).day?.phase == :closed)
      and if succeeds {
        state.day is some(after)
          and after.phase is :opening
          and after.belt.now == 0
          and after.belt.positions.all(place => place is none)
      }
  }

  // LAST is accepted once a day, and from then on nobody is seated and nothing is ordered.
  claim if command is :last_orders {
    succeeds == ((old state).day?.phase is some(:opening | :service))
  }

  claim if command is :seat(_, _) | :join(_, _) | :order(_, _, _)
      and (old state).day?.phase == :last_orders {
    fails
  }

  claim if succeeds and (old state).day is some(before) {
    state.day?.phase == effects.phase_after(before.phase, command)
  }

  // Until then, JOIN is accepted just when the party has that many seats to spare. It changes no
  // request, wait, reservation or count of plates eaten.
  claim if command is :join(table, diners) and (old state).day is some(before) {
    succeeds
      == (before.phase is :opening | :service and diners <= effects.spare_seats(before, table))
  }

  claim if succeeds and command is :join(table, diners) and (old state).day is some(before) {
    state.day is some(after) and effects.only_adds_diners(before, table, diners, after)
  }

  // Each plate is counted as the report says, and the plate that it names is the one that goes.
  claim if succeeds and command is not :open(_) and (old state).day is some(before) {
    state.day is some(after) and effects.counts_plates(before.belt, command, after.belt)
  }

  claim if succeeds
      and command is :take_plate(_, id) | :discard(id)
      and (old state).day is some(before) {
    state.day is some(after) and effects.removes_only(id, before.belt, after.belt)
  }

  // A plate can be taken just when it's been in reach within a minute, and then fills only that
  // table's request.
  claim if command is :take_plate(seat, id) and (old state).day is some(before) {
    succeeds == (before.phase is not :closed and effects.can_take(before, seat, id))
  }

  claim if succeeds and command is not :open(_) and (old state).day is some(before) {
    state.day is some(after) and effects.tracks_requests(before, command, after)
  }

  // CANCEL is accepted just when the table has that many open requests, even after last orders.
  claim if command is :cancel(table, dish, portions) and (old state).day is some(before) {
    succeeds
      == (before.phase is not :closed and portions <= effects.requested_at(before, table, dish))
  }

  // A request keeps the time of its ORDER until it's filled, missed or cancelled.
  claim if succeeds and command is not :open(_) and (old state).day is some(before) {
    state.day is some(after) and effects.keeps_times(before, command, after)
  }

  // Every plate ordered in a day is open, filled, missed or cancelled, and just one of those.
  claim if succeeds and command is :open(_) {
    state.day is some(after) and after.room.accounted_for() == 0
  }

  claim if succeeds and command is not :open(_) and (old state).day is some(before) {
    ordered = if command is :order(_, _, portions) { portions } else { 0 }
    state.day is some(after) and after.room.accounted_for() == before.room.accounted_for() + ordered
  }

  claim if succeeds and command is not :open(_) and (old state).day is some(before) {
    state.day is some(after) and effects.counts_requests(before.room, command, after.room)
  }

  // Only MAKE ... FOR reserves a plate, and apart from time, only LEAVE, TAKE and CANCEL release
  // one.
  claim if succeeds
      and command is :make(dish, positions, table)
      and (old state).day is some(before) {
    state.day is some(after) and effects.reserves(before, dish, positions.size, table, after)
  }

  claim if succeeds and command is not :time(_) | :open(_) and (old state).day is some(before) {
    state.day is some(after) and effects.tracks_reservations(before, command, after)
  }

  claim if succeeds and (old state).day is some(before) {
    state.day is some(after) and effects.releases_surplus(before, command, after)
  }

  // No report releases a plate that has yet to pass its table, while one of that dish that has gone
  // past stays reserved for it.
  claim if succeeds and command is not :time(_) | :open(_) and (old state).day is some(before) {
    state.day is some(after) and effects.spares_those_on_the_way(before.belt, after.belt)
  }

  // Each reservation that time ends is counted once, until its table takes or gives up the dish.
  claim if succeeds and command is not :open(_) and (old state).day is some(before) {
    state.day is some(after) and effects.counts_lapses(before, command, after)
  }

  match command {
    :open(sizes) => {
      state.open(sizes)
      belt = state.today().belt
      [
        "OK tables {sizes.size} seats {sizes.sum()} positions {belt.positions.size} lap {belt.lap_seconds()}",
      ]
    }
    :make(dish, positions, table) => {
      edit day = state.today_to_edit()
      plates = day.make_batch(dish, positions, table)
      unreserved = plates.filter(plate => plate.reserved_for(day.belt.now) != table)
      unreserved.map(plate => "WARN plate {plate.id} is not reserved")
        + ["OK plates {plates.map(plate => "{plate.id}").join(" ")}"]
    }
    :discard(id) => ["OK discarded {state.today_to_edit().discard(id).dish.name}"]
    :time(time) => {
      edit day = state.today_to_edit()
      day.advance(time)
      shortfall = if day.belt.now < time { " short of {time}" } else { "" }
      queries.flag_lines(day.belt) + ["OK time {day.belt.now}{shortfall}"]
    }
    :seat(table, diners) => {
      edit day = state.today_to_edit()
      day.seat(table, diners)
      [seats_line(day.room.tables[table - 1])]
    }
    :join(table, diners) => {
      edit day = state.today_to_edit()
      day.join(table, diners)
      [seats_line(day.room.tables[table - 1])]
    }
    :leave(table) => ["OK eaten {state.today_to_edit().leave(table).eaten.sum()}"]
    :order(table, dish, portions) => [
      "OK requested {state.today_to_edit().order(table, dish, portions)}",
    ]
    :cancel(table, dish, portions) => [
      "OK requested {state.today_to_edit().cancel(table, dish, portions)}",
    ]
    :take_plate(seat, id) => {
      edit day = state.today_to_edit()
      taker = day.room.table_with_diner_in(seat).number
      plate = day.take_plate(seat, id)
      var lines = List<Text>()
      if plate.has_expired(day.belt.now) { lines.push("WARN plate {id} had expired") }
      if plate.reserved_for(day.belt.now) is some(table) and table != taker {
        lines.push("WARN plate {id} was for table {table}")
      }

      lines + ["OK taken {plate.dish.name}"]
    }
    :last_orders => {
      edit day = state.today_to_edit()
      day.call_last_orders()
      ["OK requests {Dish.all.sum(dish => day.room.requested(dish))}"]
    }
    :close => {
      state.today_to_edit().close()
      report.lines(state.today())
    }
  }
}

fn seats_line(table: Table) -> Text {
  party = table.party else panic("someone has just sat down")
  "OK seats {table.first_seat} to {table.first_seat + party.diners - 1}"
}
