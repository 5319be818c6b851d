// What each accepted report does to a day that's under way, for the claims on commands.run. None of
// this is built, and it calls none of the code that it describes.
import ./day { Phase }
import ./protocol { Command }

pub spec fn phase_after(phase: Phase, command: Command) -> Phase {
  match command {
    :open(_) => :opening
    :seat(_, _) => :service
    :last_orders => :last_orders
    :close => :closed
    :make(_, _) | :discard(_) | :time(_) | :leave(_) | :order(_, _, _) | :take_plate(_, _) => phase
  }
}
