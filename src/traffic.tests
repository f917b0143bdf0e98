import ./map_file

// Describes every instruction and barrier. A ! follows an instruction that's required.
fn surveyed(map: Str) -> List<Text> {
  site = map_file.parse(map)
  directory = Directory.of(site.rooms)
  traffic = survey(site, directory)
  var lines = List<Text>()
  for approach in traffic.approaches() {
    for (instruction, rooms) in traffic.instructions_at(approach) {
      mark = if instruction.is_marked { " step-free" } else { "" }
      urgency = if instruction.is_required { "!" } else { "" }
      at = "{site.places[approach.place].name} from {approach.side.name}"
      direction = site.ways[instruction.way].direction.name
      lines.push("{at}: {labels(directory, rooms)}{mark} {direction}{urgency}")
    }
  }

  for (barrier, rooms) in traffic.unreachable_rooms() {
    at = site.places[barrier.entrance.place].name
    lines.push("no {barrier.mode.name} route from {at} to {labels(directory, rooms)}")
  }

  lines
}

fn labels(directory: Directory, rooms: [Int]) -> Text {
  rooms.map(room => directory.rooms[room].number?.label else panic("no number")).join(" ")
}

const hall = """
  building Hall
  floor 1
  places a b c d
  entrance a from south

  """

test "a turn needs a sign, and going straight on doesn't" {
  expect surveyed(hall + "door a north b\nrooms 2\ndoor b east c\nrooms 1 3")
    == ["a from south: 1 2 3 north", "b from south: 1 3 east!"]
}

test "a step-free route is marked where it parts, and then even straight on needs a sign" {
  map = hall + """
    corridor a northeast 5 c steps
    corridor a north 5 b
    corridor b east 5 c
    door c east d
    rooms 1
    """
  expect surveyed(map) == [
    "a from south: 1 northeast!",
    "a from south: 1 step-free north!",
    "b from south: 1 east!",
    "c from southwest: 1 east!",
    "c from west: 1 east",
  ]
}

test "stairs need a sign even when they're straight ahead" {
  map = hall + "floor 2\nplaces e f\nstairs a north e north\ndoor e south f\nrooms 1"
  expect surveyed(map)
    == ["a from south: 1 north!", "e from north: 1 south", "no step_free route from a to 1"]
}

test "a room that's cut off is reported for each entrance that can't reach it" {
  expect surveyed(hall + "entrance b from west\nentrance c from west\ndoor c east d\nrooms 1")
    == ["c from west: 1 east", "no usual route from a to 1", "no usual route from b to 1"]
}
