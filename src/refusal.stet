// Why a request was refused. The terminal gets "ERR", the case's name and its explanation.
pub table Refusal | explanation: Str {
  unknown         | "there's no such command"
  usage           | "an argument is missing, extra or out of range"
  already_open    | "the restaurant is already open"
  not_open        | "the restaurant isn't open"
  no_such_dish    | "that dish isn't on the menu"
  no_such_plate   | "that plate isn't on the belt"
  not_in_kitchen  | "that position isn't in the kitchen"
  occupied        | "that position already holds a plate"
  past            | "the clock is already later than that"
}

pub fn Refusal.reply(self) -> Text { "ERR {@name}: {@explanation}" }
