// These tests run the real main on a simulated machine.
import csv
import server/scenarios { CommandResult, check_concurrent, read_file, run_command, write_file }
import ./drawings
import ./sheets
import ./worlds { World }

const complete = """
  building Hall
  floor 1
  places hub e w
  entrance hub from south
  corridor hub east 9 e
  rooms 101-105
  corridor hub west 9 w
  rooms 111
  sign A at hub facing south
  sign spare at hub facing north lines 2

  """

const incomplete = complete.replace("facing south", "facing south lines 1") + """
  places x y z
  door e north x
  door x east y steps
  rooms 120
  door x north z staff
  rooms 130
  """

fn with_tool(scene: fn()) {
  files: List<(Str, [u8])> = [("complete", complete), ("incomplete", incomplete)]
  scenarios.run(main, autostart: false, files: files, scene)
}

fn sheet(rows: [Text]) -> Text { "\u{feff}{rows.join("\r\n")}\r\n" }

const gaps_heading = "Building,Floor,Place,Facing,Problem,Missing text"
const unreachable_heading = "Building,Floor,Entrance,From,Problem,Rooms"

test "a fully signed campus gets its faces, its installation list and no gaps" with scenarios {
  with_tool(() => {
    expect run_command("complete out")
      == CommandResult { stdout: "1 sign to install: see install.csv\n" }
    expect read_file("out/faces.txt")
      == "A: Hall, floor 1, at hub, facing south\n→ 101–105\n← 111\n"
    expect read_file("out/install.csv") == sheet([
      "Sign,Building,Floor,Place,Facing,Action,Lines,Text",
      "A,Hall,1,hub,south,install,2 of 6,\"→ 101–105\n← 111\"",
      "spare,Hall,1,hub,north,not needed,0 of 2,",
    ])
    expect read_file("out/gaps.csv") == sheet([gaps_heading])
    expect read_file("out/unreachable.csv") == sheet([unreachable_heading])
  })
}

test "gaps and unreachable rooms are listed until the map is mended" with scenarios {
  with_tool(() => {
    expect run_command("incomplete out") == CommandResult {
      exit_code: 1,
      stdout: "1 sign to install: see install.csv\n"
        + "3 spots need a sign, or a larger one: see gaps.csv\n"
        + "Some rooms have no route, or no step-free one: see unreachable.csv\n",
    }

    expect read_file("out/gaps.csv") == sheet([
      gaps_heading,
      "Hall,1,hub,south,sign is too small,← 111",
      "Hall,1,e,west,bend has no sign,← 120",
      "Hall,1,x,south,junction has no sign,→ 120 · steps",
    ])
    expect read_file("out/unreachable.csv") == sheet([
      unreachable_heading,
      "Hall,1,hub,south,no step-free route,Hall: 120",
      "Hall,1,hub,south,no route,Hall: 130",
    ])

    expect run_command("complete out").exit_code == 0
    expect read_file("out/gaps.csv") == sheet([gaps_heading])
  })
}

test "a gap is only called a bend if there's one way on, with nothing to say about it"
    with scenarios {
  (passages, problem) = each(
    ("door a east b", "bend"),
    ("door a west c\ndoor a east b", "junction"),
    ("door a east b steps", "junction"),
  )
  with_tool(() => {
    write_file(
      "map",
      "building Hall\nfloor 1\nplaces a b c\nentrance a from south\n{passages}\nroom 1",
    )
    expect run_command("map out").exit_code == 1
    expect written("gaps.csv").contains("Hall,1,a,south,{problem} has no sign,→ 1")
  })
}

test "a spot where people have to turn around isn't called a bend" with scenarios {
  with_tool(() => {
    write_file(
      "map",
      "building Hall\nfloor 1\nplaces a b c\nentrance a from south\ndoor a north c\ndoor a south b\nroom 1",
    )
    expect run_command("map out").exit_code == 1
    expect written("gaps.csv") == sheet([gaps_heading, "Hall,1,a,south,junction has no sign,↩ 1"])
  })
}

test "a room that's out of reach is enough to exit with 1" with scenarios {
  with_tool(() => {
    write_file("locked", "{complete}places x\ndoor hub north x staff\nroom 120")
    expect run_command("locked out").exit_code == 1
    expect read_file("out/gaps.csv") == sheet([gaps_heading])
  })
}

test "a sign that's too narrow for anything isn't called unneeded" with scenarios {
  with_tool(() => {
    write_file("narrow", "default width 2\n{complete}")
    expect run_command("narrow out").exit_code == 1
    expect (read_file("out/install.csv") else "").contains("A,Hall,1,hub,south,too small,0 of 6,")
  })
}

fn refused(exit_code: u8, message: Str) -> CommandResult {
  CommandResult { exit_code, stderr: "hallway-signs: {message}\n" }
}

test "a map that can't be used writes nothing" with scenarios {
  with_tool(() => {
    write_file("bad", "outdoors\nplaces a a")
    write_file("empty", "")
    expect run_command("bad out") == refused(2, "line 2: there's already a place called 'a'")
    expect run_command("empty out") == refused(2, "the map has no entrance")
    expect run_command("x out") == refused(2, "\"x\": no such file or folder")
    expect run_command("complete").exit_code == 2
    expect read_file("out/faces.txt") is none
  })
}

test "the map is never written over" with scenarios {
  with_tool(() => {
    write_file("gaps.csv", complete)
    expect run_command("gaps.csv .") == refused(2, "writing gaps.csv would replace the map")
    expect read_file("gaps.csv") == complete and read_file("faces.txt") is none
  })
}

test "a folder that can't be written is reported" with scenarios {
  with_tool(() => { expect run_command("complete incomplete").exit_code == 3 })
}

test "two runs into one folder don't mix their files" with scenarios {
  with_tool(() => check_concurrent("complete out", "incomplete out"))
}

fn written(name: Str) -> Text { read_file("out/{name}") else panic("{name} wasn't written") }

data InstallRow {
  sign: Text,
  building: Text,
  floor: Text,
  place: Text,
  facing: Text,
  action: Text,
  lines: Text,
  text: Text,
}

InstallRow is csv.Csv {
  sign as "Sign",
  building as "Building",
  floor as "Floor",
  place as "Place",
  facing as "Facing",
  action as "Action",
  lines as "Lines",
  text as "Text"
}

// Checks each row of install.csv against the map, and returns what faces.txt should then say.
fn installed_faces(world: World) -> Text {
  rows = csv.decode<InstallRow>(written("install.csv"), ',')
  gaps = written("gaps.csv")
  expect rows.map(row => row.sign) == world.signs.keys()
  var blocks = List<Text>()
  for row in rows {
    (spot, side, max_lines, _) = world.signs[row.sign]
    expect row.building == (spot.building() else "Outdoors")
    expect row.floor == if spot.building() is none { "" } else { "{spot.floor}" }
    expect row.place == spot.name() and row.facing == worlds.sides[side]
    expect row.lines == "{row.text.lines().size} of {max_lines}"
    if row.text.is_empty() {
      is_at_gap = gaps.contains("{row.place},{row.facing},sign is too small")
      expect row.action == if is_at_gap { "too small" } else { "not needed" }
      continue
    }

    expect row.action == "install"
    area = if spot.building() is some(name) { "{name}, floor {spot.floor}" } else { "Outdoors" }
    blocks.push("{row.sign}: {area}, at {row.place}, facing {row.facing}\n{row.text}\n")
  }

  blocks.join("\n")
}

test "faces.html and install.csv say what faces.txt does, for each sign" (seed: u64)
    with scenarios {
  world = worlds.make(seed, is_tidy: false)
  with_tool(() => {
    write_file("drawn", world.text)
    exit_code = run_command("drawn out").exit_code
    is_complete = written("gaps.csv") == sheet([gaps_heading])
      and written("unreachable.csv") == sheet([unreachable_heading])
    expect exit_code == if is_complete { 0 } else { 1 }
    expect drawings.as_text(written("faces.html")) == written("faces.txt")
    expect installed_faces(world) == written("faces.txt")
  })
}

test "each of the eight arrows is drawn as it's written" with scenarios {
  var map = "building Hall\nfloor 1\nplaces hub\nentrance hub from south\n"
  for room, side in worlds.sides {
    map.add("places {side}\ndoor hub {side} {side}\nroom {room}\n")
  }

  with_tool(() => {
    write_file("star", "{map}sign A at hub facing south lines 8")
    expect run_command("star out").exit_code == 0
    expect written("faces.txt").lines()[1..].join(" ") == "↑ 0 ↗ 1 → 2 ↘ 3 ↩ 4 ↙ 5 ← 6 ↖ 7"
    expect drawings.as_text(written("faces.html")) == written("faces.txt")
  })
}

const example: [u8] = embed "../examples/campus.map"

test "a damaged map is either signed or refused" (position: u16, new_byte: u8?) with scenarios {
  var map = copy example
  index = Int(position) % map.size
  if new_byte is some(byte) { map[index] = byte } else { map.truncate(index) }
  with_tool(() => {
    write_file("damaged", map)
    result = run_command("damaged out")
    expect result.exit_code <= 2
    expect (result.exit_code == 2) == (read_file("out/faces.txt") is none)
  })
}

// Runs the tool on this map, and passes on how that ended.
fn with_signs_for(map: Str, check: fn(CommandResult)) {
  with_tool(() => {
    write_file("map", map)
    check(run_command("map out"))
  })
}

const auditorium = """
  building Hall
  floor 1
  places lobby hub side aud
  corridor lobby north 10 hub
  door hub east aud
  room 101 Auditorium
  corridor lobby east 5 side
  corridor side north 10 aud
  sign D at aud facing south

  """

test "a sign behind a room's door doesn't send its visitors out" with scenarios {
  with_signs_for(auditorium + "entrance side from south\nsign C at side facing south", result => {
    expect result == CommandResult { stdout: "1 sign to install: see install.csv\n" }
    expect written("faces.txt") == "C: Hall, floor 1, at side, facing south\n↑ Auditorium (101)\n"
  })
}

test "a ramp to the place behind a door with steps is a step-free route" with scenarios {
  map = auditorium.replace("east aud", "east aud steps").replace("10 aud", "10 aud ramp") + """
    entrance lobby from south
    sign A at lobby facing south
    sign B at hub facing south
    sign C at side facing west
    """
  with_signs_for(map, result => {
    expect result == CommandResult { stdout: "3 signs to install: see install.csv\n" }
    expect written("faces.txt") == """
      A: Hall, floor 1, at lobby, facing south
      ↑ Auditorium (101)
      → ♿ Auditorium (101)

      B: Hall, floor 1, at hub, facing south
      → Auditorium (101) · steps

      C: Hall, floor 1, at side, facing west
      ← Auditorium (101)

      """
  })
}

test "an entrance behind a room's door has reached it, whatever the door is like" with scenarios {
  map = """
    building Hall
    floor 1
    places hub shop
    entrance shop from south
    door hub east shop {each("staff", "steps", "one-way", "")}
    room 101 Shop
    sign A at shop facing south
    """
  with_signs_for(map, result => {
    expect result == CommandResult { stdout: "0 signs to install: see install.csv\n" }
  })
}

test "rooms are refused if the place behind their door isn't on their floor" with scenarios {
  map = """
    outdoors
    places court
    entrance court from south
    building Hall
    floor 1
    places shop
    door shop south court
    room 101 Shop
    """
  message =
    "line 8: the rooms are at the door's second place, 'court', which isn't on floor 1 of Hall"
  with_signs_for(map, result => { expect result == refused(2, message) })
}

const unreachable_notice = "Some rooms have no route, or no step-free one: see unreachable.csv\n"
const one_gap_notice = "1 spot needs a sign, or a larger one: see gaps.csv\n"

const server_room = """
  outdoors
  places gate
  building "Maple Hall"
  floor 1
  places lobby end servers
  door end east servers staff
  room 105
  corridor lobby north 30 end
  rooms 101-104

  """

test "a staff room doesn't keep its building's name off the signs" with scenarios {
  map = server_room + """
    rooms 106-110
    entrance gate from west
    corridor gate north 40 lobby
    sign P at gate facing west lines 1 width 12
    """
  with_signs_for(map, result => {
    stdout = "1 sign to install: see install.csv\n{unreachable_notice}"
    expect result == CommandResult { exit_code: 1, stdout }
    expect written("faces.txt") == "P: Outdoors, at gate, facing west\n← Maple Hall\n"
    expect written("unreachable.csv")
      == sheet([unreachable_heading, "Outdoors,,gate,west,no route,Maple Hall: 105"])
  })
}

test "a building with a staff room is still split if its wings lie different ways" with scenarios {
  map = server_room + """
    places wing wing-end
    corridor wing south 20 wing-end
    rooms 106-110
    entrance gate from west
    corridor gate north 40 lobby
    corridor gate south 40 wing
    sign P at gate facing west lines 2 width 12
    """
  with_signs_for(map, result => {
    stdout = "0 signs to install: see install.csv\n{one_gap_notice}{unreachable_notice}"
    expect result == CommandResult { exit_code: 1, stdout }
    expect written("gaps.csv").contains("\"→ Maple Hall: 106–110\n← Maple Hall: 101–104\"")
  })
}

test "a room that's up some steps keeps its building's name off the step-free line" with scenarios {
  map = server_room + """
    places loft
    door end north loft steps
    room 106
    sign A at lobby facing southeast
    outdoors
    places foot
    entrance gate from south
    corridor gate north 20 lobby steps
    corridor gate east 20 foot
    corridor foot northwest 28 lobby ramp
    sign P at gate facing south lines 4 width 14
    sign Q at foot facing west
    """
  with_signs_for(map, result => {
    stdout = "2 signs to install: see install.csv\n{one_gap_notice}{unreachable_notice}"
    expect result == CommandResult { exit_code: 1, stdout }
    expect written("gaps.csv").contains("\"↑ Maple Hall · steps\n→ ♿ Maple Hall: 101–104\"")
    expect written("faces.txt").ends_with("at foot, facing west\n↙ Maple Hall: 101–104\n")
  })
}

test "a sign with 20 lines is printed whole on one sheet" with scenarios {
  var map = "building Tower\n", elevator = "elevator"
  for floor in 1..=20 {
    map.add("floor {floor}\nplaces a{floor} b{floor}\ncorridor a{floor} west 10 b{floor}\n")
    map.add("rooms {floor}01-{floor}09\n")
    elevator.add(" a{floor} east")
  }

  map.add("{elevator}\nentrance a1 from south\nsign L at a1 facing south lines 20")
  with_signs_for(map, result => {
    expect result == CommandResult { stdout: "1 sign to install: see install.csv\n" }
    expect written("faces.txt").lines().size == 1 + 20
    expect drawings.as_text(written("faces.html")) == written("faces.txt")
    expect sheets.expect_to_fit(written("faces.html")) > 800.0
  })
}

const upstairs_name = """
  building Hall
  floor 1
  places lobby
  entrance lobby from south
  sign L at lobby facing south lines 2
  floor 2
  places top end
  corridor top north 20 end
  rooms 201-204
  room 205 Everest building-wide
  sign T at top facing east
  elevator lobby east top east
  """

test "a lobby names a building-wide room that's upstairs" with scenarios {
  with_signs_for(upstairs_name, result => {
    expect result == CommandResult { stdout: "2 signs to install: see install.csv\n" }
    expect written("faces.txt") == """
      L: Hall, floor 1, at lobby, facing south
      → 201–205 · elevator to floor 2
      → Everest (205) · elevator to floor 2

      T: Hall, floor 2, at top, facing east
      → 201–205, Everest (205)

      """
  })
}

test "a building-wide name that doesn't fit is a gap" with scenarios {
  with_signs_for(upstairs_name.replace("lines 2", "lines 1"), result => {
    stdout = "2 signs to install: see install.csv\n{one_gap_notice}"
    expect result == CommandResult { exit_code: 1, stdout }
    expect written("faces.txt").contains("facing south\n→ 201–205 · elevator to floor 2\n\n")
    expect written("gaps.csv") == sheet([
      gaps_heading,
      "Hall,1,lobby,south,sign is too small,→ Everest (205) · elevator to floor 2",
    ])
  })
}

test "if only a room's number fits, that goes up and its name is a gap" with scenarios {
  map = """
    building Hall
    floor 1
    places a b c
    entrance a from south
    corridor a east 10 b
    door b north c
    room 101 Everest building-wide
    sign A at a facing south lines 1 width 13
    sign B at b facing west lines 1 width 12
    """
  with_signs_for(map, result => {
    stdout = "2 signs to install: see install.csv\n{one_gap_notice}"
    expect result == CommandResult { exit_code: 1, stdout }
    expect written("faces.txt") == """
      A: Hall, floor 1, at a, facing south
      → Everest (101)

      B: Hall, floor 1, at b, facing west
      ← 101

      """
    expect written("gaps.csv")
      == sheet([gaps_heading, "Hall,1,b,west,sign is too small,← Everest (101)"])
  })
}

test "a destination with its own way in is written after its building" with scenarios {
  map = """
    building "Maple Hall"
    floor 1
    places lobby end side cafe
    corridor lobby north 20 end
    rooms 101-104
    door side south cafe
    destination Cafeteria building-wide
    outdoors
    places gate
    entrance gate from west
    corridor gate north 30 lobby
    corridor gate south 30 side
    sign P at gate facing west lines 2 width 20
    """
  with_signs_for(map, result => {
    stdout = "1 sign to install: see install.csv\n{one_gap_notice}"
    expect result == CommandResult { exit_code: 1, stdout }
    expect written("faces.txt") == "P: Outdoors, at gate, facing west\n← Maple Hall: 101–104\n"
    expect written("gaps.csv")
      == sheet([gaps_heading, "Outdoors,,gate,west,sign is too small,→ Maple Hall: Cafeteria"])
  })
}

test "two buildings can each have a Reception" with scenarios {
  map = """
    building Oak
    floor 1
    places o1 o2
    corridor o1 north 10 o2
    destination Reception
    building Elm
    floor 1
    places e1 e2 e3
    corridor e1 south 10 e2
    rooms 101
    door e2 south e3 staff
    destination Reception
    outdoors
    places gate
    entrance gate from west
    corridor gate north 30 o1
    corridor gate south 30 e1
    sign P at gate facing west lines 2 width 3
    """
  with_signs_for(map, result => {
    stdout = "1 sign to install: see install.csv\n{unreachable_notice}"
    expect result == CommandResult { exit_code: 1, stdout }
    expect written("faces.txt") == "P: Outdoors, at gate, facing west\n→ Elm\n← Oak\n"
    expect written("unreachable.csv")
      == sheet([unreachable_heading, "Outdoors,,gate,west,no route,Elm: Reception"])
  })
}

test "a building's name stands in for its building-wide names, but not a campus-wide one"
    with scenarios {
  map = """
    building "Maple Hall"
    floor 1
    places lobby end
    corridor lobby north 20 end
    room 101 Auditorium campus-wide
    room 102 Everest building-wide
    destination Cafeteria
    outdoors
    places gate
    entrance gate from west
    corridor gate north 30 lobby
    sign P at gate facing west lines 1 width 22
    """
  with_signs_for(map, result => {
    expect result == CommandResult { stdout: "1 sign to install: see install.csv\n" }
    expect written("faces.txt") == "P: Outdoors, at gate, facing west\n← Auditorium, Maple Hall\n"
  })
}

test "a name doesn't lead to steps when its step-free line doesn't fit" with scenarios {
  map = """
    building Hall
    floor 1
    places lobby hub side cafe
    entrance lobby from south
    corridor lobby north 10 hub
    door hub east cafe steps
    destination Cafeteria campus-wide
    corridor lobby east 5 side
    corridor side north 10 cafe ramp
    sign A at lobby facing south width 9
    sign B at hub facing south
    sign C at side facing west
    sign D at cafe facing south
    """
  with_signs_for(map, result => {
    stdout = "2 signs to install: see install.csv\n{one_gap_notice}"
    expect result == CommandResult { exit_code: 1, stdout }
    expect written("faces.txt").starts_with("B: ")
    expect written("gaps.csv") == sheet([
      gaps_heading,
      "Hall,1,lobby,south,sign is too small,\"↑ Cafeteria\n→ ♿ Cafeteria\"",
    ])
  })
}

test "a campus-wide name can't be a plain one in another building" with scenarios {
  map = """
    building Oak
    floor 1
    places o1 o2
    entrance o1 from south
    corridor o1 north 10 o2
    room 101 Everest campus-wide
    building Elm
    floor 1
    places e1 e2
    corridor o2 north 10 e1
    corridor e1 north 10 e2
    room 7 everest
    """
  with_signs_for(map, result => {
    expect result == refused(2, "line 12: line 6 already uses the name 'everest'")
    expect read_file("out/faces.txt") is none
  })
}

test "a room or a destination whose name was forgotten is refused" with scenarios {
  (statement, word) = each(("room 101", "campus-wide"), ("destination", "building-wide"))
  map = """
    building Hall
    floor 1
    places a b
    entrance a from south
    corridor a east 10 b
    {statement} {word}
    sign A at a facing south
    """
  with_signs_for(map, result => {
    expect result == refused(2, "line 6: the name is missing before '{word}'")
    expect read_file("out/faces.txt") is none
  })
}

const lobby_sign = "\nsign L at p1 facing south"
const lobby_title = "L: Tower, floor 1, at p1, facing south\n"

test "a by-number elevator takes one line, however many floors it has" with scenarios {
  floors = each(2, 3, 12, 101)
  with_signs_for("{worlds.tower(floors)} by-number{lobby_sign}", result => {
    expect result == CommandResult { stdout: "1 sign to install: see install.csv\n" }
    expect written("faces.txt") == "{lobby_title}↑ 101–109\n→ 201–{floors}09 · elevator\n"
    expect drawings.as_text(written("faces.html")) == written("faces.txt")
  })
}

fn line_for_floor(floor: Int) -> Text { "→ {floor}01–{floor}09 · elevator to floor {floor}" }

test "any other elevator takes a line for each floor" with scenarios {
  lines = List.filled_by(11, index => line_for_floor(index + 2))
  with_signs_for(worlds.tower(12) + lobby_sign, result => {
    stdout = "1 sign to install: see install.csv\n{one_gap_notice}"
    expect result == CommandResult { exit_code: 1, stdout }
    expect written("faces.txt") == "{lobby_title}{lines[..6].join("\n")}\n"
    expect written("gaps.csv")
      == sheet([gaps_heading, "Tower,1,p1,south,sign is too small,\"{lines[6..].join("\n")}\""])
  })
}

test "an elevator's shared line skips the reader's floor" with scenarios {
  map = "{worlds.tower(4, entrance: 2)} by-number\nsign L at p2 facing south lines 1"
  with_signs_for(map, result => {
    expect result == CommandResult { stdout: "1 sign to install: see install.csv\n" }
    expect written("faces.txt")
      == "L: Tower, floor 2, at p2, facing south\n→ 101–109, 301–409 · elevator\n"
  })
}

test "a gap's missing text shares an elevator's line too" with scenarios {
  with_signs_for("{worlds.tower(3)} by-number", result => {
    stdout = "0 signs to install: see install.csv\n{one_gap_notice}"
    expect result == CommandResult { exit_code: 1, stdout }
    expect written("gaps.csv")
      == sheet([gaps_heading, "Tower,1,p1,south,junction has no sign,→ 201–309 · elevator"])
  })
}

test "an elevator's shared line is marked where the usual way has steps" with scenarios {
  map = """
    building Tower
    floor 1
    places p1
    floor 2
    places p2 end2
    corridor p2 west 20 end2
    rooms 201-209
    floor 3
    places p3 end3
    corridor p3 west 20 end3
    rooms 301-309
    corridor p1 north 5 p2 steps
    corridor p2 north 5 p3 steps
    elevator p1 east p2 east p3 east by-number
    entrance p1 from south
    sign L at p1 facing south lines 2
    sign M at p2 facing south
    sign N at p3 facing south
    """
  with_signs_for(map, result => {
    expect result == CommandResult { stdout: "3 signs to install: see install.csv\n" }
    expect written("faces.txt")
      .starts_with("{lobby_title}↑ 201–309 · steps\n→ ♿ 201–309 · elevator\n\n")
  })
}

test "by-number stairs are refused" with scenarios {
  map = worlds.tower(3).replace("entrance p1 from south\nelevator", "stairs")
  with_signs_for("{map} by-number\nentrance p1 from south{lobby_sign}", result => {
    expect result == refused(2, "line 14: only an elevator can be 'by-number'")
    expect read_file("out/faces.txt") is none
  })
}

test "a number that shows another level keeps its own" with scenarios {
  map = """
    building Tower
    floor "Level 1"
    places p0 e0
    corridor p0 north 20 e0
    rooms 101-109
    floor "Level 2"
    places p1 e1
    corridor p1 west 20 e1
    rooms 201-209
    floor "Level 3"
    places p2 e2
    corridor p2 west 20 e2
    rooms 301-309 250
    elevator p0 east p1 east p2 east by-number
    entrance p0 from south
    sign L at p0 facing south lines 1
    """
  with_signs_for(map, result => {
    stdout = "1 sign to install: see install.csv\n{one_gap_notice}"
    expect result == CommandResult { exit_code: 1, stdout }
    expect written("faces.txt").ends_with("facing south\n→ 201–209, 301–309 · elevator\n")
    expect written("gaps.csv").ends_with("sign is too small,→ 250 · elevator to floor Level 3\r\n")
  })
}

fn all_written() -> List<Text> {
  ["faces.txt", "faces.html", "install.csv", "gaps.csv", "unreachable.csv"].map(
    name => written(name)
  )
}

test "by-number changes nothing if no number shows its floor" with scenarios {
  map = """
    building Tower
    floor "-2"
    places p0 e0
    corridor p0 west 20 e0
    rooms 1-4
    floor "-1"
    places p1 e1
    corridor p1 west 20 e1
    rooms 5-9
    floor "1"
    places p2 e2
    corridor p2 north 20 e2
    rooms 101-109
    floor "Roof"
    places p3 e3
    corridor p3 west 20 e3
    rooms 30-39
    elevator p0 east p1 east p2 east p3 east by-number
    entrance p2 from south
    sign L at p2 facing south lines 2
    """
  with_signs_for(map, result => {
    stdout = "1 sign to install: see install.csv\n{one_gap_notice}"
    expect result == CommandResult { exit_code: 1, stdout }
    by_number = all_written()
    write_file("map", map.replace(" by-number", ""))
    expect run_command("map out") == result and all_written() == by_number
  })
}

const divided_floor = """
  building Hall
  floor 1
  places west1 mid1 east1
  corridor west1 east 60 mid1
  corridor mid1 east 10 east1
  floor 2
  places west2 mid2 east2 end2
  corridor west2 east 60 mid2
  corridor mid2 east 10 east2 staff
  corridor east2 east 20 end2
  rooms 201-205
  elevator west1 north west2 north
  elevator mid1 north mid2 north
  elevator east1 north east2 north
  entrance west1 from west
  sign A at west1 facing west
  sign B at west2 facing north
  sign C at mid2 facing west
  sign D at mid1 facing north
  sign E at east1 facing west
  sign F at east2 facing north
  """

test "visitors don't ride to a part of their floor that they'd have to leave again" with scenarios {
  with_signs_for(divided_floor, result => {
    expect result == CommandResult { stdout: "3 signs to install: see install.csv\n" }
    expect written("faces.txt") == """
      A: Hall, floor 1, at west1, facing west
      ↑ 201–205

      E: Hall, floor 1, at east1, facing west
      ← 201–205 · elevator to floor 2

      F: Hall, floor 2, at east2, facing north
      ← 201–205

      """
  })
}

test "nor do wheelchair users, if steps divide the floor" with scenarios {
  with_signs_for(divided_floor.replace("staff", "steps"), result => {
    expect result.exit_code == 0
    expect written("faces.txt").lines()[1..3] == ["↑ ♿ 201–205", "← 201–205 · elevator to floor 2"]
  })
}

test "visitors aren't sent into their building, out and in again" with scenarios {
  map = """
    outdoors
    places o1 o2 o3
    corridor o1 east 30 o2
    corridor o2 east 10 o3
    entrance o1 from west
    building Hall
    floor 1
    places i1 i2 i3 end
    door o1 north i1
    door o2 north i2
    door o3 north i3
    corridor i1 east 30 i2
    corridor i3 north 10 end
    rooms 101-105
    sign A at o1 facing west
    sign B at o3 facing west
    """
  with_signs_for(map, result => {
    expect result == CommandResult { stdout: "2 signs to install: see install.csv\n" }
    expect written("faces.txt") == """
      A: Outdoors, at o1, facing west
      ↑ Hall

      B: Outdoors, at o3, facing west
      ← Hall

      """
  })
}

test "a range doesn't lead to an inner room's steps while its step-free line is missing"
    with scenarios {
  map = """
    building Hall
    floor 1
    places a b c d
    entrance a from south
    corridor a east 10 b
    rooms 101-105
    door b north c steps
    room 103.1
    corridor a north 10 d
    corridor d east 10 c ramp
    sign A at a facing south width 7
    sign B at b facing west
    sign D at d facing south
    """
  with_signs_for(map, result => {
    stdout = "2 signs to install: see install.csv\n{one_gap_notice}"
    expect result == CommandResult { exit_code: 1, stdout }
    expect written("faces.txt").starts_with("B: ")
    expect written("gaps.csv")
      == sheet([gaps_heading, "Hall,1,a,south,sign is too small,\"↑ ♿ 103.1\n→ 101–105, 103.1\""])
  })
}

// At b, the step-free line is required for the odd rooms, and only confirmed for the even ones.
const odd_and_even = """
  building Hall
  floor 1
  places a b c
  places p q r s
  entrance a from south
  corridor a north 10 b
  corridor b north 20 c
  corridor c east 10 s
  corridor s east 10 q
  corridor a east 20 p steps
  corridor b east 10 r steps
  corridor p north 30 q
  rooms 102 104 106 108
  corridor r north 20 s
  rooms 101 103 105 107
  sign B at b facing south lines 3 width 18
  sign A at a facing south
  sign C at c facing south
  sign P at p facing west
  sign Q at q facing west
  sign R at r facing west
  sign S at s facing west
  """

test "required and confirmed rooms fold into one step-free range" with scenarios {
  with_signs_for(odd_and_even, result => {
    expect result == CommandResult { stdout: "7 signs to install: see install.csv\n" }
    expect written("faces.txt").lines()[1..5]
      == ["↑ ♿ 101–108", "→ 101, 103 · steps", "→ 105, 107 · steps", ""]
  })
}

test "outdoors, they fold into their building's name" with scenarios {
  map = "outdoors\nplaces a b c\n"
    + odd_and_even
      .replace("places a b c\n", "")
      .replace("s east 10 q", "c northeast 25 q")
      .replace(" lines 3 width 18", "")
  with_signs_for(map, _ => {
    expect written("faces.txt").lines()[1..5]
      == ["↑ ♿ Hall", "→ Hall: 101, Hall: 103, Hall: 105 · steps", "→ Hall: 107 · steps", ""]
  })
}

test "the digits before a dot count by their value, in ranges and in order" with scenarios {
  var map = worlds.tower(12)
  for floor in 1..=12 {
    map = map.replace("rooms {floor}01-{floor}09", "rooms {floor}.01-{floor}.09")
  }

  map = map.replace(
    "rooms 1.01-1.09",
    "rooms 1.01-1.04 1.06-1.09\nplaces side\ncorridor p1 west 10 side\nroom 01.05",
  )
  with_signs_for("{map} by-number{lobby_sign} lines 8", result => {
    expect result == CommandResult { stdout: "1 sign to install: see install.csv\n" }
    expect written("faces.txt") == lobby_title + """
      ↑ 1.01–1.04, 1.06–1.09
      → 2.01–2.09, 3.01–3.09 · elevator
      → 4.01–4.09, 5.01–5.09 · elevator
      → 6.01–6.09, 7.01–7.09 · elevator
      → 8.01–8.09, 9.01–9.09 · elevator
      → 10.01–10.09, 11.01–11.09 · elevator
      → 12.01–12.09 · elevator
      ← 01.05

      """
  })
}

test "1.09 and 01.09 are the same room" with scenarios {
  map = """
    building Hall
    floor 1
    places a b c
    entrance a from south
    corridor a east 10 b
    rooms 1.01-1.09
    corridor a west 10 c
    room 01.09
    sign A at a facing south
    """
  with_signs_for(map, result => {
    expect result == refused(2, "line 8: Hall already has a room 01.09")
    expect read_file("out/faces.txt") is none
  })
}
