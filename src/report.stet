// The day's report, which covers the day so far if it hasn't closed yet.
import ./day { Day }
import ./menu { Dish }
import ./room { Waits }
import ./variety

const tables_listed = 5
const seats_listed = 5

pub fn lines(day: Day) -> List<Text> {
  dish_lines(day)
    + total_lines(day)
    + cancelled_lines(day)
    + slowest_lines(day)
    + variety_lines(day)
    + ["OK {day.phase.name}"]
}

fn dish_lines(day: Day) -> List<Text> {
  var found = List<Text>()
  for dish in Dish.all {
    tally = day.belt.tallies[Int(dish)]
    if tally.made == 0 { continue }
    found.push("DISH {dish.name} made {tally.made} taken {tally.taken} discarded {tally.discarded}")
  }

  found
}

fn total_lines(day: Day) -> List<Text> {
  tallies = day.belt.tallies
  made = tallies.sum(tally => tally.made)
  taken = tallies.sum(tally => tally.taken)
  discarded = tallies.sum(tally => tally.discarded)
  on_belt = day.belt.positions.count(place => place is not none)
  yen = Dish.all.sum(dish => tallies[Int(dish)].discarded * dish.cost)
  percent = if made == 0 { 0.0 } else { 100.0 * F64(discarded) / F64(made) }
  [
    "TOTAL made {made} taken {taken} discarded {discarded} on_belt {on_belt}",
    "WASTE percent {percent.to_fixed(1)} yen {yen} left_at_closing {day.left_at_closing}",
    "MISSED requests {day.room.missed_requests}",
  ]
}

fn cancelled_lines(day: Day) -> List<Text> {
  plates = day.room.cancelled_requests
  if plates == 0 { [] } else { ["CANCELLED requests {plates}"] }
}

fn slowest_lines(day: Day) -> List<Text> {
  day.room.tables
    .filter(table => table.waits.filled > 0)
    .sorted_by(table => (-table.waits.longest, -table.number))
    .first_items(tables_listed)
    .map(table => {
      Waits { filled, total, longest } = table.waits
      "SLOWEST table {table.number} filled {filled} mean {total / filled} longest {longest}"
    })
}

fn variety_lines(day: Day) -> List<Text> {
  variety.ranking(day.room.views).first_items(seats_listed).map(entry => {
    table = day.room.tables.first_where(table => entry.seat <= table.last_seat())
      else panic("every seat is at a table")
    "LEAST_VARIETY seat {entry.seat} table {table.number} dishes {entry.dishes.to_fixed(1)}"
  })
}
