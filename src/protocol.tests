test "a request may end with a newline" {
  expect parse("ring ann 20{each("", "\n", "\r\n")}") == :register("ann", 20)
  expect parse("sub a 0 all\r\n") == :subscribe("a", Terms { limit: 0s, keep: :all })
}

test "numbering is on or off" {
  ending = each("", "\n", "\r\n")
  expect parse("number on{ending}") == :number(true)
  expect parse("number off{ending}") == :number(false)
}

test "a name and a size may be as large as their limits" {
  name = "a".repeat(32)
  expect parse("ring {name} 1472") == :register(name, 1472)
}

test "a delay limit is from nothing to a day" {
  expect parse("sub a 0 all") == :subscribe("a", Terms { limit: 0s, keep: :all })
  expect parse("sub a 86400000 latest") == :subscribe("a", Terms { limit: 24h, keep: :latest })
}

test "a value is any bytes but a newline, or is left out" {
  expect parse(concat(["pub a ", [0xff, 0, ' ', 1]])) is some(:publish("a", line))
    and line == concat(["a ", [0xff, 0, ' ', 1, '\n']])
  expect parse("pub tap{each("\n", "\r\n")}") is some(:publish("tap", bare)) and bare == "tap\n"
}

test "a value keeps the spaces at its ends" {
  expect parse("pub a  1 \t\n") is some(:publish("a", line)) and line == "a  1 \t\n"
}

// These are the bytes that a parser might take for padding or for a line's end.
table Awkward     | byte: u8 {
  space           | ' '
  tab             | '\t'
  carriage_return | '\r'
  zero            | 0
}

test "a ring gets exactly the value that was published" (
  start: List<Awkward>,
  middle: List<u8>,
  end: List<Awkward>,
  has_newline: Bool,
) {
  value = start.map(each => each.byte) + middle.filter(c => c != '\n') + end.map(each => each.byte)
  request = concat(["pub a ", value, if has_newline { "\n" } else { "" }])
  expect parse(request) is some(:publish("a", line)) and line == concat(["a ", value, "\n"])
}

fn pairs(count: Int) -> Text { List.filled_by(count, n => " t{n} {n}").join("") }

test "a try has from 1 to 32 pairs, whose limits are from nothing to a day" {
  expect parse("try ann a 0 b 86400000\r\n") is some(:ask("ann", :trial(limits)))
    and limits.size == 2
    and limits["a"] == 0s
    and limits["b"] == 24h
  expect parse("try ann{pairs(32)}") is some(:ask("ann", :trial(most))) and most.size == 32
  expect parse("try ann{pairs(33)}") fails :bad_request
}

test "a plan has a rate of up to 3,600,000, and up to 32 caps" {
  expect parse("plan ann 0\r\n") is some(:ask("ann", :plan(0, no_caps))) and no_caps.is_empty()
  expect parse("plan ann 3600000{pairs(32)}") is some(:ask("ann", :plan(3_600_000, caps)))
    and caps.size == 32
    and caps["t31"] == 31ms
  expect parse("plan ann 60{pairs(33)}") fails :bad_request
}

test "a command with bad operands is refused" {
  request = each(
    "ring",
    "ring ann",
    "ring ann 19",
    "ring ann 1473",
    "ring ann 20 20",
    "ring ann +20",
    "ring ann 99999999999999999999",
    "ring -ann 20",
    "ring +ann 20",
    "ring é 20",
    "ring  20",
    "sub a 5",
    "sub a -1 all",
    "sub a 86400001 all",
    "sub a 9223372036854775807 all",
    "sub a 5 newest",
    "unsub",
    "number on ",
    "number ON",
    "number on off",
    "pub",
    "pub +a 1",
    "pub a 1\nb 2",
    "try",
    "try ann ",
    "try ann a 1 ",
    "try ann a 1 b",
    "try ann a 1 b 2 a 1",
    "try ann a -1",
    "try ann -a 1",
    "plan",
    "plan ann -1",
    "plan ann a 1",
    "plan ann 60 ",
    "plan ann 60 a 1 a 1",
    "plan ann 60 a 86400001",
    "forget",
    "forget a b",
    "forget {"a".repeat(33)}",
  )
  expect parse(request) fails :bad_request
}

test "anything else is ignored" {
  expect parse(each("", "\n", "+ring\n", "-bad request\n", "RING ann 20")) is none
  expect parse([0xff, 0]) is none
}
