// Parses a line from the terminal. Commands and dishes may be in either case.
import ./layout { SeatCount, TableSizes }
import ./refusal { Refusal }

pub type Command = open(TableSizes)

pub fn parse(line: [u8]) -> Command fails Refusal {
  text = (line.utf8() else fail Refusal.unknown).lower_ascii()
  words = text.words().list()
  verb = words.first() else fail Refusal.unknown
  arguments = words[1..]
  command: Command? = match verb {
    "open" => parse_open(arguments)
    else => fail Refusal.unknown
  }

  command else fail Refusal.usage
}

fn parse_open(words: [Str]) -> Command? {
  var sizes = List<SeatCount>()
  for word in words { sizes.push(try SeatCount.of(try number(word))) }
  :open(try TableSizes.of(sizes))
}

fn number(word: Str) -> Size? { Size.of(try word.parse_digits(10)) }
