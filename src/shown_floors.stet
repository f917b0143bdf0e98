// Which floor a room's number shows, as 305 shows floor 3.
//
// A number can be read in several ways. The first reading that means any floor of its building
// decides, and the number shows that floor if there's only one.
import ./campus { BuildingId, Floor, FloorId, Room }
import ./room_numbers { Outer, RoomNumber }

// Sets each room's `number_shows_floor`. This needs the whole map, since 1204 only shows floor 1 in
// a building that has no floor 12.
pub fn mark_rooms(edit rooms: [Room], floors: [Floor]) {
  meanings = floors_by_reading(floors)
  for edit room in rooms {
    number = room.number else continue
    shown =
      readings_of(number).first_where(name => meanings.has((room.building, name))) else continue
    room.number_shows_floor = meanings[(room.building, shown)] == [room.floor]
  }
}

// The names of the floors that a visitor could read in this number, with the likeliest first.
fn readings_of(number: RoomNumber) -> List<Text> {
  lead = number.outer.first() else Outer { series: number.series, number: number.number }
  if lead.series.bytes.any(byte => byte.is_digit()) { return [] }  // Its first number is too long.
  is_dotted_floor = not number.outer.is_empty() and lead.number < 100  // As in 2.14, but not 305.1.
  level = if is_dotted_floor { lead.number } else { lead.number / 100 }
  var readings: List<Text> = ["{lead.series}{level}"]
  if lead.series != "" { readings.append([lead.series, "{level}"]) }
  if lead.number >= 1000 { readings.push("{lead.number / 1000}") }
  if number.series == "" and number.number < 100 { readings.push("{number.number / 10}") }
  readings
}

// In each building, the floors that a reading of a room's number could mean.
type FloorsByReading = Map<(BuildingId, Text), List<FloorId>>

// "Level 2" also counts as 2, unless another floor of its building would too.
fn floors_by_reading(floors: [Floor]) -> FloorsByReading {
  var meanings = FloorsByReading(), levels = FloorsByReading()
  for id, floor in floors {
    meanings.get_or_insert((floor.building, floor_key(floor.name)), []).push(FloorId(id))
    if level_in(floor.name) is some(level) {
      levels.get_or_insert((floor.building, "{level}"), []).push(FloorId(id))
    }
  }

  for key, ids in levels {
    if ids.size == 1 and not meanings.has(key) { meanings[key] = ids }
  }

  meanings
}

// This is 2 for "L2" and "Level 2".
fn level_in(name: Str) -> Int? {
  upper = name.upper_ascii()
  digits = upper.strip_prefix("LEVEL ") else try upper.strip_prefix("L")
  digits.parse_digits(10)
}

// A floor's name as a room's number would have it.
fn floor_key(name: Str) -> Text {
  if name.to_int() is some(level) { "{level}" } else { name.upper_ascii() }
}
