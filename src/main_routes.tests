// Runs the real main on maps that try which way visitors are sent, and where their routes end.
import server/scenarios { CommandResult }
import ./main { refused, sheet, unreachable_heading, unreachable_notice, with_signs_for, written }

const auditorium = """
  building Hall
  floor 1
  places lobby hub side aud
  corridor lobby north 10 hub
  door hub east aud
  room 101 Auditorium
  corridor lobby east 5 side
  corridor side north 10 aud
  sign D at aud facing south

  """

test "a sign behind a room's door doesn't send its visitors out" with scenarios {
  with_signs_for(auditorium + "entrance side from south\nsign C at side facing south", result => {
    expect result == CommandResult { stdout: "1 sign to install: see install.csv\n" }
    expect written("faces.txt") == "C: Hall, floor 1, at side, facing south\n↑ Auditorium (101)\n"
  })
}

test "a ramp to the place behind a door with steps is a step-free route" with scenarios {
  map = auditorium.replace("east aud", "east aud steps").replace("10 aud", "10 aud ramp") + """
    entrance lobby from south
    sign A at lobby facing south
    sign B at hub facing south
    sign C at side facing west
    """
  with_signs_for(map, result => {
    expect result == CommandResult { stdout: "3 signs to install: see install.csv\n" }
    expect written("faces.txt") == """
      A: Hall, floor 1, at lobby, facing south
      ↑ Auditorium (101)
      → ♿ Auditorium (101)

      B: Hall, floor 1, at hub, facing south
      → Auditorium (101) · steps

      C: Hall, floor 1, at side, facing west
      ← Auditorium (101)

      """
  })
}

test "an entrance behind a room's door has reached it, whatever the door is like" with scenarios {
  map = """
    building Hall
    floor 1
    places hub shop
    entrance shop from south
    door hub east shop {each("staff", "steps", "one-way", "")}
    room 101 Shop
    sign A at shop facing south
    """
  with_signs_for(map, result => {
    expect result == CommandResult { stdout: "0 signs to install: see install.csv\n" }
  })
}

test "rooms are refused if the place behind their door isn't on their floor" with scenarios {
  map = """
    outdoors
    places court
    entrance court from south
    building Hall
    floor 1
    places shop
    door shop south court
    room 101 Shop
    """
  message =
    "line 8: the rooms are at the door's second place, 'court', which isn't on floor 1 of Hall"
  with_signs_for(map, result => { expect result == refused(2, message) })
}

const divided_floor = """
  building Hall
  floor 1
  places west1 mid1 east1
  corridor west1 east 60 mid1
  corridor mid1 east 10 east1
  floor 2
  places west2 mid2 east2 end2
  corridor west2 east 60 mid2
  corridor mid2 east 10 east2 staff
  corridor east2 east 20 end2
  rooms 201-205
  elevator west1 north west2 north
  elevator mid1 north mid2 north
  elevator east1 north east2 north
  entrance west1 from west
  sign A at west1 facing west
  sign B at west2 facing north
  sign C at mid2 facing west
  sign D at mid1 facing north
  sign E at east1 facing west
  sign F at east2 facing north
  """

test "visitors don't ride to a part of their floor that they'd have to leave again" with scenarios {
  with_signs_for(divided_floor, result => {
    expect result == CommandResult { stdout: "3 signs to install: see install.csv\n" }
    expect written("faces.txt") == """
      A: Hall, floor 1, at west1, facing west
      ↑ 201–205

      E: Hall, floor 1, at east1, facing west
      ← 201–205 · elevator to floor 2

      F: Hall, floor 2, at east2, facing north
      ← 201–205

      """
  })
}

test "wheelchair users don't ride to a part of their floor that steps cut off" with scenarios {
  with_signs_for(divided_floor.replace("staff", "steps"), result => {
    expect result.exit_code == 0
    expect written("faces.txt").lines()[1..3] == ["↑ ♿ 201–205", "← 201–205 · elevator to floor 2"]
  })
}

test "visitors aren't sent into their building, out and in again" with scenarios {
  map = """
    outdoors
    places o1 o2 o3
    corridor o1 east 30 o2
    corridor o2 east 10 o3
    entrance o1 from west
    building Hall
    floor 1
    places i1 i2 i3 end
    door o1 north i1
    door o2 north i2
    door o3 north i3
    corridor i1 east 30 i2
    corridor i3 north 10 end
    rooms 101-105
    sign A at o1 facing west
    sign B at o3 facing west
    """
  with_signs_for(map, result => {
    expect result == CommandResult { stdout: "2 signs to install: see install.csv\n" }
    expect written("faces.txt") == """
      A: Outdoors, at o1, facing west
      ↑ Hall

      B: Outdoors, at o3, facing west
      ← Hall

      """
  })
}

test "rooms along a one-way corridor have no route from its far end" with scenarios {
  map = """
    building Hall
    floor 1
    places front hub end back
    entrance front from south
    entrance back from north
    corridor front north 10 hub one-way
    rooms 101-103
    corridor hub east 10 end
    rooms 104-106
    corridor back south 10 hub
    sign A at hub facing south
    sign B at hub facing north
    """
  with_signs_for(map, result => {
    stdout = "2 signs to install: see install.csv\n{unreachable_notice}"
    expect result == CommandResult { exit_code: 1, stdout }
    expect written("faces.txt") == """
      A: Hall, floor 1, at hub, facing south
      → 104–106

      B: Hall, floor 1, at hub, facing north
      ← 104–106

      """
    expect written("unreachable.csv")
      == sheet([unreachable_heading, "Hall,1,back,north,no route,Hall: 101–103"])
  })
}

test "stairs that are the only way up are signed, and reported as not step-free" with scenarios {
  map = """
    building Hall
    floor 1
    places lobby
    entrance lobby from south
    floor 2
    places top end
    corridor top north 10 end
    rooms 201-203
    stairs lobby north top south
    sign A at lobby facing south
    """
  with_signs_for(map, result => {
    stdout = "1 sign to install: see install.csv\n{unreachable_notice}"
    expect result == CommandResult { exit_code: 1, stdout }
    expect written("faces.txt")
      == "A: Hall, floor 1, at lobby, facing south\n↑ 201–203 · stairs to floor 2\n"
    expect written("unreachable.csv")
      == sheet([unreachable_heading, "Hall,1,lobby,south,no step-free route,Hall"])
  })
}

test "of two routes that tie, only the one that's first in the map needs signs" with scenarios {
  map = """
    building Hall
    floor 1
    places a b c d e
    entrance a from south
    corridor a north 10 b
    corridor b east 10 d
    corridor a east 10 c
    corridor c north 10 d
    door d east e
    room 101
    sign B at b facing south
    sign C at c facing west
    """
  with_signs_for(map, result => {
    expect result == CommandResult { stdout: "1 sign to install: see install.csv\n" }
    expect written("faces.txt") == "B: Hall, floor 1, at b, facing south\n→ 101\n"
    expect written("install.csv").contains("C,Hall,1,c,west,not needed,")
  })
}
