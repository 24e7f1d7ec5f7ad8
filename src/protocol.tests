test "points are millimetres with up to two decimals" {
  expect parse("OUTLINE a 0,0  1200.5,0.01\t1000000,10000") == :outline("a", [
    Point { x: 0, y: 0 },
    Point { x: 120_050, y: 1 },
    Point { x: 100_000_000, y: 1_000_000 },
  ])
}

test "a malformed point is refused" {
  point = each("1", "1,", ",1", "1,2,3", "a,b", "1.005,2", "1,99999999999999999999")
  expect parse("OUTLINE a {point}") fails Refusal { code: :syntax, .. }
}

test "a point that's on no roll is refused" {
  point = each("-0.01,0", "0,-1", "1000000.01,0", "0,10000.01")
  expect parse("OUTLINE a {point}") fails Refusal { code: :off_cloth, .. }
}

test "blank lines and comments aren't requests" {
  expect parse(each("", " \t", "# STATUS", "  #")) is none
}

expect parse("OUTLINE <a> 0,0") fails Refusal { code: :syntax, .. }
expect parse("STATUS now") fails Refusal { code: :syntax, .. }
expect parse("status") fails Refusal { code: :unknown, .. }
expect parse([0xff]) fails Refusal { code: :unknown, .. }

test "no line makes the parser panic" (line: List<u8>) {
  _ = parse(line) catch _ { none }
}

test "a line of one byte is ignored or unknown, whichever bytes count as spaces" {
  byte = u8(each(0..256))
  expect (parse([byte]) catch Refusal { code: :unknown, .. } { none }) is none
}

test "a byte-order mark is only ignored if it's whole, alone and at the very beginning" {
  before = each<List<u8>>([0xef, 0xbb], concat([" \u{feff}"]), concat(["\u{feff}\u{feff}"]))
  line = concat([before, each("STATUS", "# gown", "")])
  expect not is_blank_or_comment(line)
  expect parse(line) fails Refusal { code: :unknown, .. }
}
