import ./terminal { Terminal }

test "a restaurant has from 1 to 200 seats" {
  expect parse("OPEN 1") == :command(:open([1]))
  expect parse("  open 150   50 ") == :command(:open([150, 50]))
  expect parse(each("OPEN", "OPEN 0", "OPEN 2 0", "OPEN 150 51", "OPEN -1", "OPEN x")) fails :usage
  expect parse("OPEN 99999999999999999999") fails :usage
}

test "any bytes are parsed or refused" (line: List<u8>) {
  _ = parse(line) catch _ { return }
}

test "a known command with the wrong arguments isn't taken for an unknown one" {
  expect parse(
    each("BELT 1", "MAKE", "MAKE tuna", "MAKE tuna x", "DISCARD", "DISCARD 1 2")
  ) fails :usage
}

test "MAKE may end with FOR and one table" {
  expect parse("make eel 9 8 For 2 # waited 40") == :command(:make(:eel, [9, 8], 2))
  expect parse(
    each(
      "MAKE eel FOR 2",
      "MAKE eel 9 FOR",
      "MAKE eel 9 FOR x",
      "MAKE eel 9 FOR 1 2",
      "MAKE eel 9 FOR 1 FOR 2",
    )
  ) fails :usage

  var chef = Terminal {}
  expect chef.send("HELP").contains("USAGE MAKE dish position ... [FOR table]\n")
}

test "no bytes in an argument make a known command unknown" (argument: List<u8>) {
  _ = parse(concat(["ORDER 1 ", argument])) catch reason {
    expect reason is :usage | :no_such_dish
    return
  }
}

table Space  | text: Str {
  plain      | " "
  tab        | "\t"
  full_width | "\u{3000}"
}

type Spaces = List<Space> where 1 <= it.size <= 3

// Returns none for a line that gets no reply.
fn reply_to(line: Str) -> Text? {
  if is_blank(line) { return none }
  var chef = Terminal.after(["OPEN 4 2", "SEAT 1 2", "ORDER 1 eel 3"])
  chef.send(line)
}

test "any kind of space will do, before, between or after the words of any line" (
  spaces: [Spaces; 8],
) {
  line = each(
    "",
    "# lunch",
    "NEXT",
    "NEXT 1",
    "HELLO there",
    "SEAT 2 2",
    "JOIN 1 1",
    "TIME 1 2",
    "CANCEL 1 eel 2",
    "MAKE eel 9 8 FOR 1 #",
  )
  runs = spaces.list().map(run => run.map(space => space.text).join(""))
  var spaced = copy runs[0]
  for index, word in line.words().list() { spaced.add("{word}{runs[index + 1]}") }
  expect reply_to(spaced) == reply_to(line)
}

test "HELP lists all eighteen requests, and each is known" {
  var chef = Terminal {}
  usages = chef.send("HELP").lines().filter_map(line => Text(try line.strip_prefix("USAGE ")))
  expect usages.size == 18
  for usage in usages {
    expect parse("{usage.cut(' ').0} tuna tuna tuna tuna tuna") fails :usage
  }
}

test "an order is for 1 to 1,000 plates" {
  expect parse("ORDER 1 eel 1000") == :command(:order(1, :eel, 1_000))
  expect parse(each("ORDER 1 eel 0", "ORDER 1 eel 1001", "ORDER 1 eel -1")) fails :usage
}

test "CANCEL has the form of ORDER" {
  expect parse("cancel 2 EEL") == :command(:cancel(2, :eel, 1))
  expect parse("CANCEL 2 eel 1000") == :command(:cancel(2, :eel, 1_000))
  var chef = Terminal {}
  expect chef.send("HELP").contains("USAGE CANCEL table dish [plates]\n")
}

test "CANCEL is refused as ORDER is, whichever arguments are wrong" {
  table = each("", "0", "1", "2", "3", "x")
  arguments = "{table} {each("", "eel", "pizza")} {each("", "0", "1001", "-1", "x", "1 1")}"
  var chef =
    each(Terminal {}, Terminal.after(["OPEN 2 2"]), Terminal.after(["OPEN 2 2", "SEAT 2 2"]))
  var other = copy chef
  ordered = other.send("ORDER {arguments}")
  expect chef.send("CANCEL {arguments}")
    == if ordered.starts_with("OK") { "ERR not_requested" } else { ordered }
}

test "ORDER and CANCEL are refused for a bad number before a bad dish, and MAKE after one" {
  var chef = Terminal.after(["OPEN 2"])
  expect chef.send(each("ORDER 1 pizza 0", "CANCEL 1 pizza 1001", "ORDER x pizza")) == "ERR usage"
  expect chef.send(each("ORDER 9 pizza", "MAKE pizza x")) == "ERR no_such_dish"
}

test "JOIN is refused as SEAT is, whichever arguments are wrong" {
  arguments = "{each("", "0", "1", "3", "x")} {each("", "0", "1", "201", "-1", "x", "1 1")}"
  var chef = each(Terminal {}, Terminal.after(["OPEN 2 2"]), Terminal.after(["OPEN 2 2", "LAST"]))
  var other = copy chef
  seated = other.send("SEAT {arguments}")
  expect chef.send("JOIN {arguments}")
    == if seated.starts_with("OK") { "ERR empty_table" } else { seated }
  expect chef.send("HELP").contains("USAGE JOIN table diners\n")
}

test "a number that's too large to be a plate is refused" {
  expect parse("DISCARD 9000000000000000000") fails :usage
}

const readme: [u8] = embed "../README.md"

test "the short day in README.md goes as it's shown" {
  lines = readme.utf8_lossy().lines().map(line => Text(line))
  start = lines.find("    > OPEN 2 2") else panic("the day begins with OPEN")
  end = lines.find("    OK closed") else panic("the day ends with CLOSE")
  shown = lines[start..=end].map(line => Text(line.trim()))
  var chef = Terminal {}, played = List<Text>()
  for line in shown {
    if line.strip_prefix("> ") is some(request) { played.push("{line}\n{chef.send(request)}") }
  }

  expect played.join("\n") == shown.join("\n")
}
