// Runs the real main on maps that try how rooms' numbers are folded, ordered and held back.
import server/scenarios { CommandResult, read_file }
import ./main { gaps_heading, one_gap_notice, refused, sheet, with_signs_for, written }
import ./worlds

test "a range doesn't lead to an inner room's steps while its step-free line is missing"
    with scenarios {
  map = """
    building Hall
    floor 1
    places a b c d
    entrance a from south
    corridor a east 10 b
    rooms 101-105
    door b north c steps
    room 103.1
    corridor a north 10 d
    corridor d east 10 c ramp
    sign A at a facing south width 7
    sign B at b facing west
    sign D at d facing south
    """
  with_signs_for(map, result => {
    stdout = "2 signs to install: see install.csv\n{one_gap_notice}"
    expect result == CommandResult { exit_code: 1, stdout }
    expect written("faces.txt").starts_with("B: ")
    expect written("gaps.csv")
      == sheet([gaps_heading, "Hall,1,a,south,sign is too small,\"↑ ♿ 103.1\n→ 101–105, 103.1\""])
  })
}

// At b, the step-free line is required for the odd rooms, and only confirmed for the even ones.
const odd_and_even = """
  building Hall
  floor 1
  places a b c
  places p q r s
  entrance a from south
  corridor a north 10 b
  corridor b north 20 c
  corridor c east 10 s
  corridor s east 10 q
  corridor a east 20 p steps
  corridor b east 10 r steps
  corridor p north 30 q
  rooms 102 104 106 108
  corridor r north 20 s
  rooms 101 103 105 107
  sign B at b facing south lines 3 width 18
  sign A at a facing south
  sign C at c facing south
  sign P at p facing west
  sign Q at q facing west
  sign R at r facing west
  sign S at s facing west
  """

test "required and confirmed rooms fold into one step-free range" with scenarios {
  with_signs_for(odd_and_even, result => {
    expect result == CommandResult { stdout: "7 signs to install: see install.csv\n" }
    expect written("faces.txt").lines()[1..5]
      == ["↑ ♿ 101–108", "→ 101, 103 · steps", "→ 105, 107 · steps", ""]
  })
}

test "outdoors, they fold into their building's name" with scenarios {
  map = "outdoors\nplaces a b c\n"
    + odd_and_even
      .replace("places a b c\n", "")
      .replace("s east 10 q", "c northeast 25 q")
      .replace(" lines 3 width 18", "")
  with_signs_for(map, _ => {
    expect written("faces.txt").lines()[1..5]
      == ["↑ ♿ Hall", "→ Hall: 101, Hall: 103, Hall: 105 · steps", "→ Hall: 107 · steps", ""]
  })
}

test "the digits before a dot count by their value, in ranges and in order" with scenarios {
  var map = worlds.tower(12)
  for floor in 1..=12 {
    map = map.replace("rooms {floor}01-{floor}09", "rooms {floor}.01-{floor}.09")
  }

  map = map.replace(
    "rooms 1.01-1.09",
    "rooms 1.01-1.04 1.06-1.09\nplaces side\ncorridor p1 west 10 side\nroom 01.05",
  )
  with_signs_for("{map} by-number\nsign L at p1 facing south lines 8", result => {
    expect result == CommandResult { stdout: "1 sign to install: see install.csv\n" }
    expect written("faces.txt") == """
      L: Tower, floor 1, at p1, facing south
      ↑ 1.01–1.04, 1.06–1.09
      → 2.01–2.09, 3.01–3.09 · elevator
      → 4.01–4.09, 5.01–5.09 · elevator
      → 6.01–6.09, 7.01–7.09 · elevator
      → 8.01–8.09, 9.01–9.09 · elevator
      → 10.01–10.09, 11.01–11.09 · elevator
      → 12.01–12.09 · elevator
      ← 01.05

      """
  })
}

test "1.09 and 01.09 are the same room" with scenarios {
  map = """
    building Hall
    floor 1
    places a b c
    entrance a from south
    corridor a east 10 b
    rooms 1.01-1.09
    corridor a west 10 c
    room 01.09
    sign A at a facing south
    """
  with_signs_for(map, result => {
    expect result == refused(2, "line 8: Hall already has a room 01.09")
    expect read_file("out/faces.txt") is none
  })
}
