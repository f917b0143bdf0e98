// Runs the real main on towers, with elevators that are by-number and ones that aren't.
import server/scenarios { CommandResult, read_file, run_command, write_file }
import ./drawings
import ./main { gaps_heading, one_gap_notice, refused, sheet, with_signs_for, written }
import ./sample_maps

const lobby_sign = "\nsign L at p1 facing south"
const lobby_title = "L: Tower, floor 1, at p1, facing south\n"

test "a by-number elevator takes one line, however many floors it has" with scenarios {
  floors = each(2, 3, 12, 101)
  with_signs_for("{sample_maps.tower(floors)} by-number{lobby_sign}", result => {
    expect result == CommandResult { stdout: "1 sign to install: see install.csv\n" }
    expect written("faces.txt") == "{lobby_title}↑ 101–109\n→ 201–{floors}09 · elevator\n"
    expect drawings.as_text(written("faces.html")) == written("faces.txt")
  })
}

fn line_for_floor(floor: Int) -> Text { "→ {floor}01–{floor}09 · elevator to floor {floor}" }

test "an elevator that isn't by-number takes a line for each floor" with scenarios {
  lines = List.filled_by(11, index => line_for_floor(index + 2))
  with_signs_for(sample_maps.tower(12) + lobby_sign, result => {
    stdout = "1 sign to install: see install.csv\n{one_gap_notice}"
    expect result == CommandResult { exit_code: 1, stdout }
    expect written("faces.txt") == "{lobby_title}{lines[..6].join("\n")}\n"
    expect written("gaps.csv")
      == sheet([gaps_heading, "Tower,1,p1,south,sign is too small,\"{lines[6..].join("\n")}\""])
  })
}

test "an elevator's shared line skips the reader's floor" with scenarios {
  map = "{sample_maps.tower(4, entrance: 2)} by-number\nsign L at p2 facing south lines 1"
  with_signs_for(map, result => {
    expect result == CommandResult { stdout: "1 sign to install: see install.csv\n" }
    expect written("faces.txt")
      == "L: Tower, floor 2, at p2, facing south\n→ 101–109, 301–409 · elevator\n"
  })
}

test "a by-number elevator's floors share a line in a gap's missing text" with scenarios {
  with_signs_for("{sample_maps.tower(3)} by-number", result => {
    stdout = "0 signs to install: see install.csv\n{one_gap_notice}"
    expect result == CommandResult { exit_code: 1, stdout }
    expect written("gaps.csv")
      == sheet([gaps_heading, "Tower,1,p1,south,junction has no sign,→ 201–309 · elevator"])
  })
}

test "an elevator's shared line is marked where the usual way has steps" with scenarios {
  map = """
    building Tower
    floor 1
    places p1
    floor 2
    places p2 end2
    corridor p2 west 20 end2
    rooms 201-209
    floor 3
    places p3 end3
    corridor p3 west 20 end3
    rooms 301-309
    corridor p1 north 5 p2 steps
    corridor p2 north 5 p3 steps
    elevator p1 east p2 east p3 east by-number
    entrance p1 from south
    sign L at p1 facing south lines 2
    sign M at p2 facing south
    sign N at p3 facing south
    """
  with_signs_for(map, result => {
    expect result == CommandResult { stdout: "3 signs to install: see install.csv\n" }
    expect written("faces.txt")
      .starts_with("{lobby_title}↑ 201–309 · steps\n→ ♿ 201–309 · elevator\n\n")
  })
}

test "by-number stairs are refused" with scenarios {
  map = sample_maps.tower(3).replace("entrance p1 from south\nelevator", "stairs")
  with_signs_for("{map} by-number\nentrance p1 from south{lobby_sign}", result => {
    expect result == refused(2, "line 14: only an elevator can be 'by-number'")
    expect read_file("out/faces.txt") is none
  })
}

test "a room whose number shows another level is told its own floor" with scenarios {
  map = """
    building Tower
    floor "Level 1"
    places p0 e0
    corridor p0 north 20 e0
    rooms 101-109
    floor "Level 2"
    places p1 e1
    corridor p1 west 20 e1
    rooms 201-209
    floor "Level 3"
    places p2 e2
    corridor p2 west 20 e2
    rooms 301-309 250
    elevator p0 east p1 east p2 east by-number
    entrance p0 from south
    sign L at p0 facing south lines 1
    """
  with_signs_for(map, result => {
    stdout = "1 sign to install: see install.csv\n{one_gap_notice}"
    expect result == CommandResult { exit_code: 1, stdout }
    expect written("faces.txt").ends_with("facing south\n→ 201–209, 301–309 · elevator\n")
    expect written("gaps.csv").ends_with("sign is too small,→ 250 · elevator to floor Level 3\r\n")
  })
}

test "floor L2 doesn't count as 2 in a building that has a floor 2" with scenarios {
  map = """
    building Tower
    floor 1
    places p1
    floor 2
    places p2 e2
    corridor p2 west 20 e2
    rooms 201-203
    floor L2
    places p3 e3
    corridor p3 west 20 e3
    rooms 204-206
    elevator p1 east p2 east p3 east by-number
    entrance p1 from south
    sign L at p1 facing south lines 1
    """
  with_signs_for(map, result => {
    stdout = "1 sign to install: see install.csv\n{one_gap_notice}"
    expect result == CommandResult { exit_code: 1, stdout }
    expect written("faces.txt") == "{lobby_title}→ 201–203 · elevator\n"
    expect written("gaps.csv") == sheet([
      gaps_heading,
      "Tower,1,p1,south,sign is too small,→ 204–206 · elevator to floor L2",
    ])
  })
}

fn all_written() -> List<Text> {
  ["faces.txt", "faces.html", "install.csv", "gaps.csv", "unreachable.csv"].map(
    name => written(name)
  )
}

test "by-number changes nothing if no number shows its floor" with scenarios {
  map = """
    building Tower
    floor "-2"
    places p0 e0
    corridor p0 west 20 e0
    rooms 1-4
    floor "-1"
    places p1 e1
    corridor p1 west 20 e1
    rooms 5-9
    floor "1"
    places p2 e2
    corridor p2 north 20 e2
    rooms 101-109
    floor "Roof"
    places p3 e3
    corridor p3 west 20 e3
    rooms 30-39
    elevator p0 east p1 east p2 east p3 east by-number
    entrance p2 from south
    sign L at p2 facing south lines 2
    """
  with_signs_for(map, result => {
    stdout = "1 sign to install: see install.csv\n{one_gap_notice}"
    expect result == CommandResult { exit_code: 1, stdout }
    by_number = all_written()
    write_file("map", map.replace(" by-number", ""))
    expect run_command("map out") == result and all_written() == by_number
  })
}
