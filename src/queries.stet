// Answers the terminal's questions.
import ./advice { Reason, Suggestion }
import ./belt { Belt, Plate }
import ./day { Day }
import ./layout { Time }
import ./menu { ByDish, Dish }
import ./protocol { Query }
import ./refusal { Refusal }
import ./report
import ./room { Table }
import ./state { State }

// Returns the lines of the reply.
pub fn run(state: State, query: Query) -> List<Text> fails Refusal {
  // While the restaurant is open, NEXT is answered, and lists every flagged plate.
  claim if query is :next and state.day is some(day) and day.phase is not :closed {
    succeeds and lists_every_flag(result, day.belt)
  }

  // It also has a line for each table and dish that its advice leaves waiting.
  claim if succeeds and query is :next and state.day is some(day) {
    lists_all_waiting(result, advice.left_waiting(day, advice.suggest(day)))
  }

  // And it warns of each table and dish whose reservations have lapsed, with the count.
  claim if succeeds and query is :next and state.day is some(day) {
    lists_every_warning(result, day.room.tables)
  }

  match query {
    :next => advice_lines(state.today())
    :help => help_lines()
    :menu => menu_lines()
    :belt => belt_lines(state.today())
    :tables => state.today().room.tables.map(table => table_line(table)) + ["OK"]
    :report => report.lines(state.today())
  }
}

fn advice_lines(day: Day) -> List<Text> fails Refusal {
  if day.phase is :closed { fail Refusal.not_open }
  suggestions = advice.suggest(day)
  batches =
    suggestions.chunks_by(each => each.pick.line()).map(batch => batch_line(batch, day.belt.now))
  waiting = waiting_lines(advice.left_waiting(day, suggestions))
  ending = "OK {day.phase.name} plates {suggestions.size}"
  flag_lines(day.belt) + batches + waiting + warning_lines(day.room.tables) + [ending]
}

fn warning_lines(tables: [Table]) -> List<Text> {
  claim lists_every_warning(result, tables)

  var lines = List<Text>()
  for table in tables {
    party = table.party else continue
    for dish in Dish.all {
      plates = party.lapses[Int(dish)]
      if plates > 0 {
        lines.push("WARN table {table.number} let {plates} {dish.name} go by")
      }
    }
  }

  lines
}

fn waiting_lines(waiting: [ByDish<Size>]) -> List<Text> {
  claim lists_all_waiting(result, waiting)

  var lines = List<Text>()
  for index, counts in waiting {
    for dish in Dish.all {
      plates = counts[Int(dish)]
      if plates > 0 { lines.push("WAITING table {index + 1} {dish.name} {plates}") }
    }
  }

  lines
}

// A table's first plate is for the oldest request on its line.
fn batch_line(batch: [Suggestion], now: Time) -> Text {
  first = batch[0].pick
  start = "MAKE {first.dish.name} {batch.map(each => "{each.position}").join(" ")}"
  if first.table() is some(table) {
    return "{start} FOR {table} # {reason_text(first.reason, now)}"
  }

  var reasons = List<Text>()
  for each in batch { reasons.push_unique(reason_text(each.pick.reason, now)) }
  "{start} # {reasons.join(", ")}"
}

fn reason_text(reason: Reason, now: Time) -> Text {
  match reason {
    :requested(_, ordered_at) => "waited {now - ordered_at}"
    :display => "opening display"
    :appetite(table) => "for table {table}"
  }
}

fn help_lines() -> List<Text> {
  usages = protocol.usages + Query.all.map(query => query.name.upper_ascii())
  usages.map(usage => "USAGE {usage}") + ["OK"]
}

fn menu_lines() -> List<Text> {
  Dish.all.map(dish => "DISH {dish.name} life {dish.life_seconds()} cost {dish.cost}") + ["OK"]
}

fn belt_lines(day: Day) -> List<Text> {
  var lines = List<Text>()
  for position, place in day.belt.positions {
    plate = place else continue
    flag = if plate.is_flagged() { " flagged" } else { "" }
    owner = if plate.reserved_for(day.belt.now) is some(table) { " for table {table}" } else { "" }
    lines.push("PLATE {describe(plate, position)}{flag}{owner}")
  }

  lines + ["OK time {day.belt.now} plates {lines.size}"]
}

fn table_line(table: Table) -> Text {
  start = "TABLE {table.number} seats {table.first_seat} to {table.last_seat()}"
  party = table.party else return "{start} free"
  var requests = ""
  for dish in Dish.all {
    count = party.requested(dish)
    if count > 0 { requests.add(" {dish.name} {count}") }
  }

  ending = if requests.is_empty() { "" } else { " requests{requests}" }
  appetite = party.appetite().to_fixed(1)
  "{start} diners {party.diners} eaten {party.eaten.sum()} appetite {appetite}{ending}"
}

// Lists every flagged plate, and not just the new ones, in case a reply was lost or overlooked.
pub fn flag_lines(belt: Belt) -> List<Text> {
  claim lists_every_flag(result, belt)

  var lines = List<Text>()
  for position, place in belt.positions {
    if place is some(plate) and plate.is_flagged() {
      lines.push("FLAG {describe(plate, position)}")
    }
  }

  lines
}

fn describe(plate: Plate, position: Size) -> Text {
  "{plate.id} {plate.dish.name} at {position} expires {plate.expires_at()}"
}

// Each flagged plate has a line that says which it is and where to find it.
pub spec fn lists_every_flag(lines: [Text], belt: Belt) -> Bool {
  every position, place in belt.positions {
    if place is some(plate) and plate.flagged_at is not none {
      expiry = plate.made_at + plate.dish.life_minutes * 60
      lines.has("FLAG {plate.id} {plate.dish.name} at {position} expires {expiry}")
    }
  }
}

spec fn lists_all_waiting(lines: [Text], waiting: [ByDish<Size>]) -> Bool {
  every index, counts in waiting {
    every dish in Dish.all {
      plates = counts[Int(dish)]
      plates == 0 or lines.has("WAITING table {index + 1} {dish.name} {plates}")
    }
  }
}

spec fn lists_every_warning(lines: [Text], tables: [Table]) -> Bool {
  every table in tables {
    every dish in Dish.all {
      plates = table.party?.lapses[Int(dish)] else 0
      plates == 0 or lines.has("WARN table {table.number} let {plates} {dish.name} go by")
    }
  }
}
