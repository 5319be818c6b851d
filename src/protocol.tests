test "a restaurant has from 1 to 200 seats" {
  expect parse("OPEN 1") == :open([1])
  expect parse("  open 150   50 ") == :open([150, 50])
  expect parse(each("OPEN", "OPEN 0", "OPEN 2 0", "OPEN 150 51", "OPEN -1", "OPEN x")) fails :usage
  expect parse("OPEN 99999999999999999999") fails :usage
}

test "any bytes are parsed or refused" (line: List<u8>) {
  _ = parse(line) catch _ { return }
}
