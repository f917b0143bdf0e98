// towers.tests also checks this rule, on random towers and against a model of its own.
import ./map_file

// The building also has floors 1 and 2, and `later` is read after the room.
fn shows_floor(number: Str, floor: Str, later: Str = "") -> Bool {
  map = map_file.parse("""
    building Hall
    floor 2
    floor 1
    floor {floor}
    places x y
    entrance x from south
    door x east y
    room {number}
    {later}
    """)
  map.rooms[0].number_shows_floor
}

test "a number shows its floor in any of the usual ways" {
  expect shows_floor(
    each("305", "305A", "W305", "0305", "3005", "35", "3.14", "M03.1", "305.1"),
    each("3", "03"),
  )
  expect shows_floor("1204", "12") and shows_floor("15001", "150")
  expect shows_floor(each("7", "015", "G15"), "0")
  expect shows_floor(each("G05", "G105"), "g") and shows_floor(each("B105", "B1.5"), "B1")
}

test "a number doesn't show its floor if it shows another, or none" {
  expect not shows_floor(each("205", "405", "7", "B7", "2.3", "1304"), "3")
  expect not shows_floor("205", "Mezzanine") and not shows_floor("121", "12")
}

test "a number can only be mistaken for a floor of its own building" {
  expect not shows_floor("1204", "1", later: "floor 12")
  expect shows_floor("1204", "1", later: "building Annex\nfloor 12")
}

test "a number doesn't show a floor whose name isn't among its readings" {
  expect not shows_floor(each("G12", "7", "305"), each("Ground", "-1", "B3", "'Floor 3'"))
  expect not shows_floor(each("G12", "7"), "L3")
}

test "a level counts as its number, unless another floor of its building would too" {
  level = each("L3", "l03", "'Level 3'", "'LEVEL 3'")
  other = each("3", "L003")
  expect shows_floor("305", level, later: "building Annex\nfloor {other}")
  expect not shows_floor("305", level, later: "floor {other}")
  expect shows_floor("305", "3", later: "floor {level}")
}
