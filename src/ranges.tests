import random
import ./map_file

// Words the rooms of Hall that lie one way, among others that don't. The Annex lies another way.
fn folded(this_way: Str, other_ways: Str = "Z1", here: BuildingId? = BuildingId(0)) -> Text {
  site = map_file.parse("""
    building Hall
    floor 1
    places a b
    entrance a from south
    corridor a west 9 b
    rooms {this_way}
    corridor a east 9 b
    {if other_ways.is_empty() { "" } else { "rooms" }} {other_ways}
    building Annex
    floor 1
    places c
    door b north c
    rooms 101-109
    """)
  directory = Directory.of(site.rooms)
  var chosen = List<Int>()
  for position, room in directory.rooms {
    if room.location == site.rooms[0].location { chosen.push(position) }
  }

  directory.fold(chosen, here).map(span => directory.wording(site, span, here)).join(", ")
}

test "three or more rooms make a range, which may pass over numbers that no room has" {
  expect folded("101 102") == "101, 102"
  expect folded("101-103") == "101–103"
  expect folded("120 9 10 100") == "9–120"
}

test "a range stops at a room that lies another way" {
  expect folded("101-104 106-109", "105") == "101–104, 106–109"
  expect folded("101 103 105", "102 104") == "101, 103, 105"
}

test "a range doesn't touch a number that's shared with a room that lies another way" {
  expect folded("101-105", "105A") == "101–104, 105"
  expect folded("101A 102-105", "101") == "101A, 102–105"
  expect folded("101-107", "104A") == "101–103, 104, 105–107"
  expect folded("101-105 103A 105A") == "101–105A"
}

test "a range only passes over an inner room that lies the same way, and that's still listed" {
  expect folded("101-107", "104.1") == "101–103, 104, 105–107"
  expect folded("101-103 105-107", "104.1") == "101–103, 105–107"
  expect folded("101-104", "101.1 104B2") == "101, 102, 103, 104"
  expect folded("101-105", "100.1 106.1 B103.1") == "101–105"
  expect folded("101-105 103.1") == "101–105, 103.1"
  expect folded("2.1-2.7", "2.4.1 3.4.1") == "2.1–2.3, 2.4, 2.5–2.7"
}

test "a range stays within its series" { expect folded("1-3 A4-A6 B7") == "1–3, A4–A6, B7" }

test "a building's name stands for its rooms only from afar, and only for all of them" {
  expect folded("101-105 B1", "", here: none) == "Hall"
  expect folded("101-105 B1", "", here: BuildingId(1)) == "Hall"
  expect folded("101-105 B1", "") == "101–105, B1"
  expect folded("101-105 B1", "B2", here: none) == "Hall: 101–105, Hall: B1"
  expect folded("101-105", "100", here: none) == "Hall: 101–105"
}

// These ascend, and the last two are too large for an Int.
const values: List<Text> = [
  "0", "2", "9", "10", "19", "100", "99999999999999999999", "100000000000000000000",
]

test "rooms are listed in the order of their numbers' values, with the map's zeros" (seed: u64) {
  var rng = random.new(seed), labels = List<Text>()
  (prefix, separator) = each(("", "."), ("B", "."), ("", "A"))
  for first in values {
    for second in values {
      runs = [first, second, "1"].map(run => "{"0".repeat(rng.below(3))}{run}")
      labels.push("{prefix}{runs.join(separator)}")
    }
  }

  in_order = labels.join(", ")
  rng.shuffle(edit labels)
  expect folded(labels.join(" ")) == in_order
  expect folded(
    labels.join(" "),
    "{prefix}0{labels[0].trim_prefix(prefix)}",
  ) fails map_file.InvalidMap { line: some(8), .. }
}
