// Runs the real main on maps that try how rooms' numbers are folded, ordered and held back.
import server/scenarios { CommandResult, read_file }
import ./main { gaps_heading, one_gap_notice, refused, sheet, with_signs_for, written }
import ./sample_maps

test "a range doesn't lead to an inner room's steps while its step-free line is missing"
    with scenarios {
  map = sample_maps.before_steps("east", "101-105", "room 103.1", 7, ramp: "north")
    + "sign B at b facing west\nsign D at d facing south"
  with_signs_for(map, result => {
    stdout = "2 signs to install: see install.csv\n{one_gap_notice}"
    expect result == CommandResult { exit_code: 1, stdout }
    expect written("faces.txt").starts_with("B: ")
    expect written("gaps.csv")
      == sheet([gaps_heading, "Hall,1,a,south,sign is too small,\"↑ ♿ 103.1\n→ 101–105, 103.1\""])
  })
}

// At B, the step-free line is required for the odd rooms, and only confirmed for the even ones.
fn odd_and_even(size: Str, area: Str = "floor 1") -> Text {
  sample_maps.partly_required("rooms 101 103 105 107", "rooms 102 104 106 108", size, area) + """
    sign A at a facing south
    sign C at c facing south
    sign P at p facing west
    sign Q at q facing west
    sign R at r facing west
    sign S at s facing west
    """
}

// The step-free route to the even rooms goes on past the end of the odd rooms' corridor.
fn even_beyond_odd(size: Str) -> Text {
  odd_and_even(size).replace("c northeast 25 q", "s east 10 q")
}

test "required and confirmed rooms fold into one step-free range" with scenarios {
  with_signs_for(even_beyond_odd("lines 3 width 18"), result => {
    expect result == CommandResult { stdout: "7 signs to install: see install.csv\n" }
    expect written("faces.txt").lines()[1..5]
      == ["↑ ♿ 101–108", "→ 101, 103 · steps", "→ 105, 107 · steps", ""]
  })
}

test "a sign that's too narrow for a step-free range lists the required rooms" with scenarios {
  with_signs_for(even_beyond_odd("lines 4 width 9"), result => {
    stdout = "7 signs to install: see install.csv\n{one_gap_notice}"
    expect result == CommandResult { exit_code: 1, stdout }
    expect written("faces.txt").lines()[1..6]
      == ["↑ ♿ 101", "↑ ♿ 103", "↑ ♿ 105", "↑ ♿ 107", ""]
    expect written("gaps.csv")
      == sheet([gaps_heading, "Hall,1,b,south,sign is too small,\"→ 101, 103, 105, 107 · steps\""])
  })
}

test "outdoors, required and confirmed rooms fold into their building's name" with scenarios {
  with_signs_for(odd_and_even("", area: "outdoors"), _ => {
    expect written("faces.txt").lines()[1..5]
      == ["↑ ♿ Hall", "→ Hall: 101, Hall: 103, Hall: 105 · steps", "→ Hall: 107 · steps", ""]
  })
}

test "the digits before a dot count by their value, in ranges and in order" with scenarios {
  var map = sample_maps.tower(12)
  for floor in 1..=12 {
    map = map.replace("rooms {floor}01-{floor}09", "rooms {floor}.01-{floor}.09")
  }

  map = map.replace(
    "rooms 1.01-1.09",
    "rooms 1.01-1.04 1.06-1.09\nplaces side\ncorridor p1 west 10 side\nroom 01.05",
  )
  with_signs_for("{map} by-number\nsign L at p1 facing south lines 8", result => {
    expect result == CommandResult { stdout: "1 sign to install: see install.csv\n" }
    expect written("faces.txt") == """
      L: Tower, floor 1, at p1, facing south
      ↑ 1.01–1.04, 1.06–1.09
      → 2.01–2.09, 3.01–3.09 · elevator
      → 4.01–4.09, 5.01–5.09 · elevator
      → 6.01–6.09, 7.01–7.09 · elevator
      → 8.01–8.09, 9.01–9.09 · elevator
      → 10.01–10.09, 11.01–11.09 · elevator
      → 12.01–12.09 · elevator
      ← 01.05

      """
  })
}

test "1.09 and 01.09 are the same room" with scenarios {
  map = """
    building Hall
    floor 1
    places a b c
    entrance a from south
    corridor a east 10 b
    rooms 1.01-1.09
    corridor a west 10 c
    room 01.09
    sign A at a facing south
    """
  with_signs_for(map, result => {
    expect result == refused(2, "line 8: Hall already has a room 01.09")
    expect read_file("out/faces.txt") is none
  })
}
