// Parses a line from the terminal. Commands and dishes may be in either case.
import ./layout { SeatCount, TableSizes, Time }
import ./menu { Dish }
import ./party { Portions }
import ./refusal { Refusal }

pub type Request = query(Query) | command(Command)

// A query changes nothing.
pub type Query = next | menu | belt | tables | report | help

// A command reports something that has happened.
pub type Command =
  | open(TableSizes)
  | make(dish: Dish, positions: List<Size>, table: Size?)
  | discard(plate: Size)
  | time(Time)
  | seat(table: Size, diners: SeatCount)
  | join(table: Size, diners: SeatCount)
  | leave(table: Size)
  | order(table: Size, dish: Dish, portions: Portions)
  | cancel(table: Size, dish: Dish, portions: Portions)
  | take_plate(seat: Size, plate: Size)
  | last_orders
  | close

pub const usages: List<Text> = [
  "OPEN seats-at-table-1 seats-at-table-2 ...",
  "TIME seconds-since-opening",
  "SEAT table diners",
  "JOIN table diners",
  "ORDER table dish [plates]",
  "CANCEL table dish [plates]",
  "TAKE seat plate",
  "LEAVE table",
  "MAKE dish position ... [FOR table]",
  "DISCARD plate",
  "LAST",
  "CLOSE",
]

fn is_command(verb: Str) -> Bool {
  usages.any(usage => usage.cut(' ').0.equals_no_case_ascii(verb))
}

const full_width_space = "\u{3000}"  // as a Japanese keyboard types it

// Drops any comment, so that a line of advice can be sent back as it is, and makes all spaces
// ASCII.
fn content(line: [u8]) -> List<u8> { line.cut('#').0.replace(full_width_space, " ") }

pub fn is_blank(line: [u8]) -> Bool { content(line).trim().is_empty() }

pub fn parse(line: [u8]) -> Request fails Refusal {
  // A word that isn't UTF-8 matches nothing, and is refused like any other wrong word.
  request = content(line).utf8_lossy().lower_ascii()
  words = request.words().list()
  verb = words.first() else fail Refusal.unknown
  if Query.from_name(verb) is some(query) {
    if words.size > 1 { fail Refusal.usage }
    return :query(query)
  }

  :command(parse_command(words))
}

fn parse_command(words: [Str]) -> Command fails Refusal {
  match words {
    ["open", ..] => :open(parse_sizes(words[1..]))
    ["make", dish, _, ..] => parse_make(parse_dish(dish), words[2..])
    ["discard", plate] => :discard(parse_number(plate))
    ["time", seconds] => :time(Time.of(parse_number(seconds)) else fail Refusal.usage)
    ["seat", table, diners] => :seat(parse_number(table), parse_seat_count(diners))
    ["join", table, diners] => :join(parse_number(table), parse_seat_count(diners))
    ["leave", table] => :leave(parse_number(table))
    ["order", ..] => {
      (table, dish, portions) = parse_order(words[1..])
      :order(table, dish, portions)
    }
    ["cancel", ..] => {
      (table, dish, portions) = parse_order(words[1..])
      :cancel(table, dish, portions)
    }
    ["take", seat, plate] => :take_plate(parse_number(seat), parse_number(plate))
    ["last"] => :last_orders
    ["close"] => :close
    [verb, ..] if is_command(verb) => fail Refusal.usage
    else => fail Refusal.unknown
  }
}

// Reads the "table dish [plates]" of ORDER and CANCEL. The dish is read last, so that a line with a
// bad number is refused with `usage` even if its dish isn't on the menu.
fn parse_order(words: [Str]) -> (Size, Dish, Portions) fails Refusal {
  if words.size < 2 or words.size > 3 { fail Refusal.usage }
  table = parse_number(words[0])
  portions = if words.size == 3 { parse_portions(words[2]) } else { 1 }
  (table, parse_dish(words[1]), portions)
}

fn parse_make(dish: Dish, words: [Str]) -> Command fails Refusal {
  if words.size > 2 and words.last_items(2) is ["for", table] {
    return :make(dish, parse_numbers(words[..words.size - 2]), parse_number(table))
  }

  :make(dish, parse_numbers(words), none)
}

fn parse_numbers(words: [Str]) -> List<Size> fails Refusal { words.map(word => parse_number(word)) }

fn parse_sizes(words: [Str]) -> TableSizes fails Refusal {
  TableSizes.of(words.map(word => parse_seat_count(word))) else fail Refusal.usage
}

fn parse_seat_count(word: Str) -> SeatCount fails Refusal {
  SeatCount.of(parse_number(word)) else fail Refusal.usage
}

fn parse_portions(word: Str) -> Portions fails Refusal {
  Portions.of(parse_number(word)) else fail Refusal.usage
}

fn parse_dish(word: Str) -> Dish fails Refusal {
  Dish.from_name(word) else fail Refusal.no_such_dish
}

fn parse_number(word: Str) -> Size fails Refusal {
  Size.of(word.parse_digits(10) else fail Refusal.usage) else fail Refusal.usage
}
