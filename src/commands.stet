// Carries out the terminal's reports. Each edits a draft of the state, which is dropped if the
// report is refused.
import ./effects
import ./menu { Dish }
import ./protocol { Command }
import ./queries
import ./refusal { Refusal }
import ./report
import ./room { Table }
import ./state { State }

// Returns the lines of the reply. effects.stet has the rules that these claims name.
pub fn run(edit state: State, command: Command) -> List<Text> fails Refusal {
  claim if effects.is_accepted((old state).day, command) is some(is_accepted) {
    succeeds == is_accepted
  }

  claim if succeeds and command is :open(_) { state.day is some(day) and effects.is_new(day) }
  claim if succeeds and command is not :open(_) {
    (old state).day is some(before)
      and state.day is some(after)
      and effects.is_carried_out(before, command, after)
  }

  // The reply to TIME lists every flagged plate.
  claim if succeeds and command is :time(_) {
    state.day is some(day) and queries.lists_every_flag(result, day.belt)
  }

  match command {
    :open(sizes) => {
      state.open(sizes)
      belt = state.today().belt
      [
        "OK tables {sizes.size} seats {sizes.sum()} positions {belt.positions.size} lap {belt.lap_seconds()}",
      ]
    }
    :make(dish, positions, table) => {
      edit day = state.today_to_edit()
      plates = day.make_batch(dish, positions, table)
      unreserved = plates.filter(plate => plate.reserved_for(day.belt.now) != table)
      unreserved.map(plate => "WARN plate {plate.id} is not reserved")
        + ["OK plates {plates.map(plate => "{plate.id}").join(" ")}"]
    }
    :discard(id) => ["OK discarded {state.today_to_edit().discard(id).dish.name}"]
    :time(time) => {
      edit day = state.today_to_edit()
      day.advance(time)
      shortfall = if day.belt.now < time { " short of {time}" } else { "" }
      queries.flag_lines(day.belt) + ["OK time {day.belt.now}{shortfall}"]
    }
    :seat(table, diners) => {
      edit day = state.today_to_edit()
      day.seat(table, diners)
      [seats_line(day.room.tables[table - 1])]
    }
    :join(table, diners) => {
      edit day = state.today_to_edit()
      day.join(table, diners)
      [seats_line(day.room.tables[table - 1])]
    }
    :leave(table) => ["OK eaten {state.today_to_edit().leave(table).eaten.sum()}"]
    :order(table, dish, portions) => [
      "OK requested {state.today_to_edit().order(table, dish, portions)}",
    ]
    :cancel(table, dish, portions) => [
      "OK requested {state.today_to_edit().cancel(table, dish, portions)}",
    ]
    :take_plate(seat, id) => {
      edit day = state.today_to_edit()
      taker = day.room.table_with_diner_in(seat).number
      plate = day.take_plate(seat, id)
      var lines = List<Text>()
      if plate.has_expired(day.belt.now) { lines.push("WARN plate {id} had expired") }
      if plate.reserved_for(day.belt.now) is some(table) and table != taker {
        lines.push("WARN plate {id} was for table {table}")
      }

      lines + ["OK taken {plate.dish.name}"]
    }
    :last_orders => {
      edit day = state.today_to_edit()
      day.call_last_orders()
      ["OK requests {Dish.all.sum(dish => day.room.requested(dish))}"]
    }
    :close => {
      state.today_to_edit().close()
      report.lines(state.today())
    }
  }
}

fn seats_line(table: Table) -> Text {
  party = table.party else panic("someone has just sat down")
  "OK seats {table.first_seat} to {table.first_seat + party.diners - 1}"
}
