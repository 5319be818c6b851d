// Carries out the terminal's reports. Each edits a draft of the state, which is dropped if the
// report is refused.
import ./menu { Dish }
import ./protocol { Command }
import ./queries
import ./refusal { Refusal }
import ./report
import ./state { State }

// Returns the lines of the reply.
pub fn run(edit state: State, command: Command) -> List<Text> fails Refusal {
  // The reply to TIME lists every flagged plate.
  claim if succeeds and command is :time(_) {
    state.day is some(after) and queries.lists_every_flag(result, after.belt)
  }

  match command {
    :open(sizes) => {
      state.open(sizes)
      belt = state.today().belt
      [
        "OK tables {sizes.size} seats {sizes.sum()} positions {belt.positions.size} lap {belt.lap_seconds()}",
      ]
    }
    :make(dish, positions) => {
      edit day = state.today_to_edit()
      var reply = "OK plates"
      for position in positions { reply.add(" {day.make(dish, position).id}") }
      [reply]
    }
    :discard(id) => ["OK discarded {state.today_to_edit().discard(id).dish.name}"]
    :time(time) => {
      edit day = state.today_to_edit()
      day.advance(time)
      shortfall = if day.belt.now < time { " short of {time}" } else { "" }
      queries.flag_lines(day.belt) + ["OK time {day.belt.now}{shortfall}"]
    }
    :seat(table, diners) => {
      edit day = state.today_to_edit()
      day.seat(table, diners)
      first_seat = day.room.tables[table - 1].first_seat
      ["OK seats {first_seat} to {first_seat + diners - 1}"]
    }
    :leave(table) => ["OK eaten {state.today_to_edit().leave(table).eaten.sum()}"]
    :order(table, dish, portions) => [
      "OK requested {state.today_to_edit().order(table, dish, portions)}",
    ]
    :take_plate(seat, id) => {
      edit day = state.today_to_edit()
      plate = day.take_plate(seat, id)
      var lines = List<Text>()
      if plate.has_expired(day.belt.now) { lines.push("WARN plate {id} had expired") }
      lines + ["OK taken {plate.dish.name}"]
    }
    :last_orders => {
      edit day = state.today_to_edit()
      day.call_last_orders()
      ["OK requests {Dish.all.sum(dish => day.room.requested(dish))}"]
    }
    :close => {
      state.today_to_edit().close()
      report.lines(state.today())
    }
  }
}
