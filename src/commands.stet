// Carries out the terminal's reports, and words the replies.
import ./layout
import ./protocol { Command }
import ./refusal { Refusal }
import ./state { State }

pub fn run(edit state: State, command: Command) -> Text fails Refusal {
  match command {
    :open(sizes) => {
      state.open(sizes)
      positions = layout.belt_size(sizes.sum())
      "OK tables {sizes.size} seats {sizes.sum()} positions {positions} lap {positions * layout.step_seconds}"
    }
  }
}
