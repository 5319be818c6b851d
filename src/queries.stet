// Answers the terminal's questions.
import ./day { Day }
import ./menu { Dish }
import ./protocol { Query }
import ./refusal { Refusal }
import ./state { State }

// Returns the lines of the reply.
pub fn run(state: State, query: Query) -> List<Text> fails Refusal {
  match query {
    :menu => menu_lines()
    :belt => belt_lines(state.today())
  }
}

fn menu_lines() -> List<Text> {
  Dish.all.map(dish => "DISH {dish.name} life {dish.life_seconds()} cost {dish.cost}") + ["OK"]
}

fn belt_lines(day: Day) -> List<Text> {
  var lines = List<Text>()
  for position, place in day.belt.positions {
    if place is some(plate) {
      lines.push("PLATE {plate.id} {plate.dish.name} at {position}")
    }
  }

  lines + ["OK plates {lines.size}"]
}
