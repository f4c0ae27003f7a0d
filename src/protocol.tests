test "a request may end with a newline" {
  expect parse("ring ann 20{each("", "\n", "\r\n")}") == :register("ann", 20)
}

test "a name and a size may be as large as their limits" {
  name = "a".repeat(32)
  expect parse("ring {name} 1472") == :register(name, 1472)
}

test "a command with bad operands is refused" {
  request = each(
    "ring",
    "ring ann",
    "ring ann 19",
    "ring ann 1473",
    "ring ann 20 20",
    "ring ann +20",
    "ring ann 99999999999999999999",
    "ring -ann 20",
    "ring +ann 20",
    "ring é 20",
    "ring  20",
    "forget",
    "forget a b",
    "forget {"a".repeat(33)}",
  )
  expect parse(request) fails :bad_request
}

test "anything else is ignored" {
  expect parse(each("", "\n", "+ring\n", "-bad request\n", "RING ann 20")) is none
  expect parse([0xff, 0]) is none
}
