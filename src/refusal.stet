// Why a request was refused. The terminal gets "ERR", the case's name and its explanation.
pub table Refusal | explanation: Str {
  unknown         | "there's no such command"
  usage           | "an argument is missing, extra or out of range (try HELP)"
  already_open    | "the restaurant is already open"
  not_open        | "the restaurant isn't open"
  no_such_dish    | "that dish isn't on the menu"
  no_such_plate   | "that plate isn't on the belt"
  not_in_kitchen  | "that position isn't in the kitchen"
  occupied        | "that position already holds a plate"
  past            | "the clock is already later than that"
  no_such_table   | "there's no table with that number"
  table_in_use    | "that table already has a party"
  too_many_diners | "that table hasn't enough seats"
  empty_table     | "nobody is at that table"
  empty_seat      | "nobody is in that seat"
  not_requested   | "that table hasn't that many open requests for that dish"
  out_of_reach    | "that plate isn't in front of that seat's table"
  last_orders     | "last orders have been called"
  too_early       | "call last orders before closing"
}

pub fn Refusal.reply(self) -> Text { "ERR {@name}: {@explanation}" }
