fn labels(word: Str) -> Text? { (try parse_run(word)).map(room => room.label).join(" ") }

test "a room number has a series, a number and a suffix" {
  expect parse("101") == RoomNumber { label: "101", series: "", number: 101, suffix: "" }
  expect parse("b012a") == RoomNumber { label: "B012A", series: "B", number: 12, suffix: "A" }
  expect parse("2.14") == RoomNumber {
    label: "2.14",
    series: "2.",
    number: 14,
    suffix: "",
    outer: [Outer { series: "", number: 2 }],
  }
}

test "each earlier number in a label could be an outer room's" {
  expect parse("b01.12a3")?.outer
    == [Outer { series: "B", number: 1 }, Outer { series: "B1.", number: 12 }]
}

test "a word with no digits, too many or stray marks isn't a room number" {
  expect parse(each("", "Aspen", "1-2", "1 2", "1.", "é1", "1234567")) is none
}

test "a run has every number between its ends, with the same leading zeros" {
  expect labels("7A") == "7A"
  expect labels("9-11") == "9 10 11"
  expect labels("G08-G10") == "G08 G09 G10"
  expect labels(each("012.09-012.10", "012.09-12.10")) == "012.09 012.10"
}

test "a run goes upward within one series, and has no suffixes" {
  expect parse_run(each("5-3", "A1-B3", "1A-3", "1-3A", "1-", "-1", "1-2-3")) is none
}
