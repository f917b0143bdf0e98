// Runs the real main, and checks that its files agree with each other and with the map.
import csv
import server/scenarios { CommandResult, run_command, write_file }
import ./drawings
import ./main { gaps_heading, sheet, unreachable_heading, with_signs_for, with_tool, written }
import ./random_worlds
import ./sample_maps
import ./sheets
import ./worlds { World }

data InstallRow {
  sign: Text,
  building: Text,
  floor: Text,
  place: Text,
  facing: Text,
  action: Text,
  lines: Text,
  text: Text,
}

InstallRow is csv.Csv {
  sign as "Sign",
  building as "Building",
  floor as "Floor",
  place as "Place",
  facing as "Facing",
  action as "Action",
  lines as "Lines",
  text as "Text"
}

// Checks each row of install.csv against the map, and returns what faces.txt should then say.
fn installed_faces(world: World) -> Text {
  rows = csv.decode<InstallRow>(written("install.csv"), ',')
  gaps = written("gaps.csv")
  expect rows.map(row => row.sign) == world.signs.keys()
  var blocks = List<Text>()
  for row in rows {
    (spot, side, max_lines, _) = world.signs[row.sign]
    expect row.building == (spot.building() else "Outdoors")
    expect row.floor == if spot.building() is none { "" } else { "{spot.floor}" }
    expect row.place == spot.name() and row.facing == worlds.sides[side]
    expect row.lines == "{row.text.lines().size} of {max_lines}"
    if row.text.is_empty() {
      is_at_gap = gaps.contains("{row.place},{row.facing},sign is too small")
      expect row.action == if is_at_gap { "too small" } else { "not needed" }
      continue
    }

    expect row.action == "install"
    area = if spot.building() is some(name) { "{name}, floor {spot.floor}" } else { "Outdoors" }
    blocks.push("{row.sign}: {area}, at {row.place}, facing {row.facing}\n{row.text}\n")
  }

  blocks.join("\n")
}

test "faces.html and install.csv say what faces.txt does, for each sign" (seed: u64)
    with scenarios {
  world = random_worlds.make(seed, is_tidy: false)
  with_tool(() => {
    write_file("drawn", world.text)
    exit_code = run_command("drawn out").exit_code
    is_complete = written("gaps.csv") == sheet([gaps_heading])
      and written("unreachable.csv") == sheet([unreachable_heading])
    expect exit_code == if is_complete { 0 } else { 1 }
    expect drawings.as_text(written("faces.html")) == written("faces.txt")
    expect installed_faces(world) == written("faces.txt")
  })
}

test "each of the eight arrows is drawn as it's written" with scenarios {
  var map = "building Hall\nfloor 1\nplaces hub\nentrance hub from south\n"
  for room, side in worlds.sides {
    map.add("places {side}\ndoor hub {side} {side}\nroom {room}\n")
  }

  with_tool(() => {
    write_file("star", "{map}sign A at hub facing south lines 8")
    expect run_command("star out").exit_code == 0
    expect written("faces.txt").lines()[1..].join(" ") == "↑ 0 ↗ 1 → 2 ↘ 3 ↩ 4 ↙ 5 ← 6 ↖ 7"
    expect drawings.as_text(written("faces.html")) == written("faces.txt")
  })
}

test "a sign with 20 lines is printed whole on one sheet" with scenarios {
  with_signs_for("{sample_maps.tower(20)}\nsign L at p1 facing south lines 20", result => {
    expect result == CommandResult { stdout: "1 sign to install: see install.csv\n" }
    expect written("faces.txt").lines().size == 1 + 20
    expect drawings.as_text(written("faces.html")) == written("faces.txt")
    expect sheets.expect_to_fit(written("faces.html")) > 800.0
  })
}

test "two small signs that hang together take a turn each" with scenarios {
  map = """
    default lines 1  # Two small signs hang together.
    building Hall
    floor 1
    places hub ne sw n
    entrance hub from south
    corridor hub northeast 10 ne
    rooms 101-103
    corridor hub southwest 10 sw
    rooms 111-113
    corridor hub north 10 n
    rooms 121-123
    sign A at hub facing south
    sign B at hub facing south
    """
  with_signs_for(map, result => {
    expect result == CommandResult { stdout: "2 signs to install: see install.csv\n" }
    expect written("faces.txt") == """
      A: Hall, floor 1, at hub, facing south
      ↗ 101–103

      B: Hall, floor 1, at hub, facing south
      ↙ 111–113

      """
  })
}

test "a gap is only called a bend if there's one way on, with nothing to say about it"
    with scenarios {
  (passages, problem) = each(
    ("door a east b", "bend"),
    ("door a west c\ndoor a east b", "junction"),
    ("door a east b steps", "junction"),
  )
  with_tool(() => {
    write_file(
      "map",
      "building Hall\nfloor 1\nplaces a b c\nentrance a from south\n{passages}\nroom 1",
    )
    expect run_command("map out").exit_code == 1
    expect written("gaps.csv").contains("Hall,1,a,south,{problem} has no sign,→ 1")
  })
}

test "a spot where people have to turn around isn't called a bend" with scenarios {
  with_tool(() => {
    write_file(
      "map",
      "building Hall\nfloor 1\nplaces a b c\nentrance a from south\ndoor a north c\ndoor a south b\nroom 1",
    )
    expect run_command("map out").exit_code == 1
    expect written("gaps.csv") == sheet([gaps_heading, "Hall,1,a,south,junction has no sign,↩ 1"])
  })
}
