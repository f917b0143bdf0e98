// Runs the real main on maps that try the names of buildings, rooms and destinations.
import server/scenarios { CommandResult, read_file, run_command, write_file }
import ./main {
  gaps_heading, one_gap_notice, refused, sheet, unreachable_heading, unreachable_notice,
  with_signs_for, written,
}

const server_room = """
  outdoors
  places gate
  building "Maple Hall"
  floor 1
  places lobby end servers
  door end east servers staff
  room 105
  corridor lobby north 30 end
  rooms 101-104

  """

test "a staff room doesn't keep its building's name off the signs" with scenarios {
  map = server_room + """
    rooms 106-110
    entrance gate from west
    corridor gate north 40 lobby
    sign P at gate facing west lines 1 width 12
    """
  with_signs_for(map, result => {
    stdout = "1 sign to install: see install.csv\n{unreachable_notice}"
    expect result == CommandResult { exit_code: 1, stdout }
    expect written("faces.txt") == "P: Outdoors, at gate, facing west\n← Maple Hall\n"
    expect written("unreachable.csv")
      == sheet([unreachable_heading, "Outdoors,,gate,west,no route,Maple Hall: 105"])
  })
}

test "a building with a staff room is still split if its wings lie different ways" with scenarios {
  map = server_room + """
    places wing wing-end
    corridor wing south 20 wing-end
    rooms 106-110
    entrance gate from west
    corridor gate north 40 lobby
    corridor gate south 40 wing
    sign P at gate facing west lines 2 width 12
    """
  with_signs_for(map, result => {
    stdout = "0 signs to install: see install.csv\n{one_gap_notice}{unreachable_notice}"
    expect result == CommandResult { exit_code: 1, stdout }
    expect written("gaps.csv").contains("\"→ Maple Hall: 106–110\n← Maple Hall: 101–104\"")
  })
}

test "a room that's up some steps keeps its building's name off the step-free line" with scenarios {
  map = server_room + """
    places loft
    door end north loft steps
    room 106
    sign A at lobby facing southeast
    outdoors
    places foot
    entrance gate from south
    corridor gate north 20 lobby steps
    corridor gate east 20 foot
    corridor foot northwest 28 lobby ramp
    sign P at gate facing south lines 4 width 14
    sign Q at foot facing west
    """
  with_signs_for(map, result => {
    stdout = "2 signs to install: see install.csv\n{one_gap_notice}{unreachable_notice}"
    expect result == CommandResult { exit_code: 1, stdout }
    expect written("gaps.csv").contains("\"↑ Maple Hall · steps\n→ ♿ Maple Hall: 101–104\"")
    expect written("faces.txt").ends_with("at foot, facing west\n↙ Maple Hall: 101–104\n")
  })
}

const upstairs_name = """
  building Hall
  floor 1
  places lobby
  entrance lobby from south
  sign L at lobby facing south lines 2
  floor 2
  places top end
  corridor top north 20 end
  rooms 201-204
  room 205 Everest building-wide
  sign T at top facing east
  elevator lobby east top east
  """

test "a lobby names a building-wide room that's upstairs" with scenarios {
  with_signs_for(upstairs_name, result => {
    expect result == CommandResult { stdout: "2 signs to install: see install.csv\n" }
    expect written("faces.txt") == """
      L: Hall, floor 1, at lobby, facing south
      → 201–205 · elevator to floor 2
      → Everest (205) · elevator to floor 2

      T: Hall, floor 2, at top, facing east
      → 201–205, Everest (205)

      """
  })
}

test "a building-wide name that doesn't fit is a gap" with scenarios {
  with_signs_for(upstairs_name.replace("lines 2", "lines 1"), result => {
    stdout = "2 signs to install: see install.csv\n{one_gap_notice}"
    expect result == CommandResult { exit_code: 1, stdout }
    expect written("faces.txt").contains("facing south\n→ 201–205 · elevator to floor 2\n\n")
    expect written("gaps.csv") == sheet([
      gaps_heading,
      "Hall,1,lobby,south,sign is too small,→ Everest (205) · elevator to floor 2",
    ])
  })
}

test "if only a room's number fits, that goes up and its name is a gap" with scenarios {
  map = """
    building Hall
    floor 1
    places a b c
    entrance a from south
    corridor a east 10 b
    door b north c
    room 101 Everest building-wide
    sign A at a facing south lines 1 width 13
    sign B at b facing west lines 1 width 12
    """
  with_signs_for(map, result => {
    stdout = "2 signs to install: see install.csv\n{one_gap_notice}"
    expect result == CommandResult { exit_code: 1, stdout }
    expect written("faces.txt") == """
      A: Hall, floor 1, at a, facing south
      → Everest (101)

      B: Hall, floor 1, at b, facing west
      ← 101

      """
    expect written("gaps.csv")
      == sheet([gaps_heading, "Hall,1,b,west,sign is too small,← Everest (101)"])
  })
}

test "each Japanese character in a name takes two of a sign's width" with scenarios {
  map = """
    building Hall
    floor 1
    places a b
    entrance a from south
    corridor a east 10 b
    destination 会議室
    sign A at a facing south width 5
    """
  with_signs_for(map, result => {
    stdout = "0 signs to install: see install.csv\n{one_gap_notice}"
    expect result == CommandResult { exit_code: 1, stdout }
    expect written("gaps.csv") == sheet([gaps_heading, "Hall,1,a,south,sign is too small,→ 会議室"])
    write_file("map", map.replace("width 5", "width 6"))
    expect run_command("map out").exit_code == 0
  })
}

test "a destination with its own way in is written after its building" with scenarios {
  map = """
    building "Maple Hall"
    floor 1
    places lobby end side cafe
    corridor lobby north 20 end
    rooms 101-104
    door side south cafe
    destination Cafeteria building-wide
    outdoors
    places gate
    entrance gate from west
    corridor gate north 30 lobby
    corridor gate south 30 side
    sign P at gate facing west lines 2 width 20
    """
  with_signs_for(map, result => {
    stdout = "1 sign to install: see install.csv\n{one_gap_notice}"
    expect result == CommandResult { exit_code: 1, stdout }
    expect written("faces.txt") == "P: Outdoors, at gate, facing west\n← Maple Hall: 101–104\n"
    expect written("gaps.csv")
      == sheet([gaps_heading, "Outdoors,,gate,west,sign is too small,→ Maple Hall: Cafeteria"])
  })
}

test "two buildings can each have a Reception" with scenarios {
  map = """
    building Oak
    floor 1
    places o1 o2
    corridor o1 north 10 o2
    destination Reception
    building Elm
    floor 1
    places e1 e2 e3
    corridor e1 south 10 e2
    rooms 101
    door e2 south e3 staff
    destination Reception
    outdoors
    places gate
    entrance gate from west
    corridor gate north 30 o1
    corridor gate south 30 e1
    sign P at gate facing west lines 2 width 3
    """
  with_signs_for(map, result => {
    stdout = "1 sign to install: see install.csv\n{unreachable_notice}"
    expect result == CommandResult { exit_code: 1, stdout }
    expect written("faces.txt") == "P: Outdoors, at gate, facing west\n→ Elm\n← Oak\n"
    expect written("unreachable.csv")
      == sheet([unreachable_heading, "Outdoors,,gate,west,no route,Elm: Reception"])
  })
}

test "a building's name stands in for its building-wide names, but not a campus-wide one"
    with scenarios {
  map = """
    building "Maple Hall"
    floor 1
    places lobby end
    corridor lobby north 20 end
    room 101 Auditorium campus-wide
    room 102 Everest building-wide
    destination Cafeteria
    outdoors
    places gate
    entrance gate from west
    corridor gate north 30 lobby
    sign P at gate facing west lines 1 width 22
    """
  with_signs_for(map, result => {
    expect result == CommandResult { stdout: "1 sign to install: see install.csv\n" }
    expect written("faces.txt") == "P: Outdoors, at gate, facing west\n← Auditorium, Maple Hall\n"
  })
}

test "a name doesn't lead to steps when its step-free line doesn't fit" with scenarios {
  map = """
    building Hall
    floor 1
    places lobby hub side cafe
    entrance lobby from south
    corridor lobby north 10 hub
    door hub east cafe steps
    destination Cafeteria campus-wide
    corridor lobby east 5 side
    corridor side north 10 cafe ramp
    sign A at lobby facing south width 9
    sign B at hub facing south
    sign C at side facing west
    sign D at cafe facing south
    """
  with_signs_for(map, result => {
    stdout = "2 signs to install: see install.csv\n{one_gap_notice}"
    expect result == CommandResult { exit_code: 1, stdout }
    expect written("faces.txt").starts_with("B: ")
    expect written("gaps.csv") == sheet([
      gaps_heading,
      "Hall,1,lobby,south,sign is too small,\"↑ Cafeteria\n→ ♿ Cafeteria\"",
    ])
  })
}

test "a campus-wide name can't be a plain one in another building" with scenarios {
  map = """
    building Oak
    floor 1
    places o1 o2
    entrance o1 from south
    corridor o1 north 10 o2
    room 101 Everest campus-wide
    building Elm
    floor 1
    places e1 e2
    corridor o2 north 10 e1
    corridor e1 north 10 e2
    room 7 everest
    """
  with_signs_for(map, result => {
    expect result == refused(2, "line 12: line 6 already uses the name 'everest'")
    expect read_file("out/faces.txt") is none
  })
}

test "a room or a destination whose name was forgotten is refused" with scenarios {
  (statement, word) = each(("room 101", "campus-wide"), ("destination", "building-wide"))
  map = """
    building Hall
    floor 1
    places a b
    entrance a from south
    corridor a east 10 b
    {statement} {word}
    sign A at a facing south
    """
  with_signs_for(map, result => {
    expect result == refused(2, "line 6: the name is missing before '{word}'")
    expect read_file("out/faces.txt") is none
  })
}
