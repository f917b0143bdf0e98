// Reads back the map of a world that once showed a bug, so that it stays tested however
// random_worlds.tests changes. It knows only corridors, stairs, elevators and plain numbers.
import ./worlds { Room, Spot, World, side_named }

pub fn read(map: Str) -> World {
  var world = World { text: map }
  lines = map.lines()
  for index, line in lines {
    words = line.words().list()
    match words {
      ["#" | "building" | "floor" | "outdoors" | "places" | "room", ..] => {}
      ["corridor", from, side, meters, to, ..] => {
        start = Spot.named(from)
        rooms = rooms_listed(lines[index + 1..], start)
        world.rooms.extend(rooms)
        if words.has("staff") { continue }
        world.connect(
          start,
          side_named(side),
          Spot.named(to),
          number(meters),
          rooms,
          has_steps: words.has("steps"),
          is_one_way: words.has("one-way"),
        )
      }
      ["stairs" | "elevator", ..] => {
        landings = words[1..].chunks(2).map(pair => (Spot.named(pair[0]), side_named(pair[1])))
        world.connect_landings(words[0], landings)
      }
      ["entrance", spot, "from", side] => world.entrances.push((Spot.named(spot), side_named(side)))
      ["sign", name, "at", spot, "facing", side, "lines", count, "width", width] =>
        world.signs[name] = (Spot.named(spot), side_named(side), number(count), number(width))
      else => panic("can't read {line}")
    }
  }

  world
}

// The rooms that these lines start with. They're on the floor where their corridor starts.
fn rooms_listed(lines: [Str], start: Spot) -> List<Room> {
  var rooms = List<Room>()
  for line in lines {
    ["room", label, ..] = line.words().list() else break
    rooms.push(Room {
      building: start.building() else panic("room {label} is outdoors"),
      floor: start.floor,
      prefix: "",
      number: number(label.trim_suffix("A")),
      label,
    })
  }

  rooms
}

fn number(word: Str) -> Int { word.to_int() else panic("not a number: {word}") }
