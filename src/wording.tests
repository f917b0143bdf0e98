// Checks how the signs on random campuses are worded: what's folded, and what's named.
import random
import ./map_file
import ./plan
import ./random_worlds
import ./reports
import ./sign_reader {
  Published, Reading, floor_in, is_lone_name, number_after, publish, written_name,
}
import ./walker { line_for }
import ./worlds { Room, Spot, World }

test "a building that's all connected is only ever named as a whole from outside" (seed: u64) {
  site = map_file.parse(random_worlds.make(seed, is_tidy: true).text)
  signage = plan.make(site)
  for line in signage.faces.items.flat_map(face => face.lines)
      + signage.gaps.flat_map(gap => gap.lines) {
    expect not line.words().has(':')
  }
}

// Describes each use of a building's name alone, when there's no lack of space.
fn bare_names(world: World) -> Set<Text> {
  var uses = Set<Text>()
  for key, lines in publish(world.with_large_signs()).signs {
    for line in lines {
      for name in line.items.filter(item => world.rooms.any(room => room.building == item)) {
        uses.add("{key} {line.turn} {line.is_marked} {name}")
      }
    }
  }

  uses
}

test "a building is named wherever it would be without the rooms that nobody can reach" (
  seed: u64,
) {
  world = random_worlds.make(seed, is_tidy: false)
  expect bare_names(world) == bare_names(world.with_only(world.open_rooms()))
}

test "given space, rooms that may share a line are folded together" (seed: u64) {
  world = random_worlds.make(seed, is_tidy: false).with_large_signs()
  expect_everything_folded(world)
  expect_everything_folded(world.with_only(most_marked_rooms(world)))
}

// The most rooms that any sign marks as straight on. They seldom fold unless the others are gone.
fn most_marked_rooms(world: World) -> Set<Room> {
  var most = Set<Room>()
  for _, lines in publish(world).signs {
    marked = lines.filter(line => line.is_marked and line.turn == 0)
    rooms = Set.of(marked.flat_map(line => line.rooms.keys()))
    if rooms.size > most.size { most = rooms }
  }

  most
}

fn expect_everything_folded(world: World) {
  published = publish(world)
  open = world.open_rooms()
  buildings = world.rooms.filter(room => open.has(room)).group_by(room => room.building)
  for (spot, _), lines in published.signs {
    for _, alike in lines.group_by(line => (line.turn, line.is_marked, line.via)) {
      items = alike.flat_map(line => line.items)
      rooms = Set.of(alike.flat_map(line => line.rooms.keys()))
      for building, all in buildings {
        expect items.has(building)
          == (building != spot.building() and all.all(room => rooms.has(room)))
      }

      for room in rooms {
        prefix = if room.building == spot.building() { "" } else { "{room.building}: " }
        expect not (items.has("{prefix}{room.label}") and could_be_in_range(world, room, rooms))
      }
    }
  }
}

// Whether three numbers in a row take in this room and two more, and none that isn't `chosen`.
fn could_be_in_range(world: World, room: Room, chosen: Set<Room>) -> Bool {
  [room.number - 2, room.number - 1, room.number].any(low => {
    within = world.rooms.filter(
      other => other.building == room.building
        and number_after(room.prefix, other.label) is some(number)
        and low <= number <= low + 2
    )
    within.count(other => other.prefix == room.prefix) >= 3
      and within.all(other => chosen.has(other) and other.floor == room.floor)
  })
}

test "given space, a wide name goes once with its number, unless its building's name stands in" (
  seed: u64,
) {
  world = random_worlds.make_with_names(seed, is_tidy: false).with_large_signs()
  published = publish(world)
  for (spot, _), lines in published.signs {
    for _, alike in lines.group_by(line => (line.turn, line.is_marked, line.via)) {
      items = alike.flat_map(line => line.items)
      for room, name in world.names {
        if not alike.any(line => line.rooms.has(room)) { continue }
        is_left_out = not name.is_campus_wide and items.has(room.building)
        words = written_name(room, name, spot.building())
        expect items.count(item => item == words) == if is_left_out { 0 } else { 1 }

        // A lone name has no number, so those who know only the number still need theirs.
        if is_lone_name(world, words, spot.building()) { continue }
        prefix = if room.building == spot.building() { "" } else { "{room.building}: " }
        expect not items.has("{prefix}{room.label}")
      }
    }
  }
}

test "given space, by-number only drops the floors that the numbers show" (
  seed: u64,
  is_tidy: Bool,
) {
  world = random_worlds.make(seed, is_tidy).with_large_signs()
  before = publish(world)
  after = publish(world.by_number())
  expect directions(after) == directions(before) and after.unreachable == before.unreachable
  for (spot, _), lines in after.signs {
    for line in lines {
      for room in line.rooms {
        own = "elevator to floor {room.floor}"
        is_shown = room.building == spot.building() and floor_in(room.label) == room.floor
        expect (line.via == "elevator") == (is_shown and line.via_for(room) == own)
      }
    }
  }
}

// All that the signs tell each room's visitors, however it's worded.
fn directions(published: Published) -> Set<(Spot, Int, Room, Bool, Int, Text)> {
  var told = Set<(Spot, Int, Room, Bool, Int, Text)>()
  for (spot, side), lines in published.signs {
    for line in lines {
      for room in line.rooms {
        told.add((spot, side, room, line.is_marked, line.turn, line.via_for(room) else ""))
      }
    }
  }

  told
}

test "plain names never cost a sign a room, or make a gap" (seed: u64) {
  world = random_worlds.make(seed, is_tidy: false)
  named = publish(world)
  numbered = publish(world.renamed(none))
  expect named.gaps == numbered.gaps
  for key, lines in numbered.signs {
    with_names: [Reading] = named.signs.get(key) else []
    for line in lines {
      for room in line.rooms {
        expect line_for(with_names, room, line.is_marked) == (line.turn, line.via)
      }
    }
  }
}

fn faces_of(world: World) -> Text {
  site = map_file.parse(world.text)
  reports.faces_text(site, plan.make(site))
}

test "a plain name that fits no sign changes no sign" (seed: u64) {
  world = random_worlds.make(seed, is_tidy: false)
  expect faces_of(world.renamed("x".repeat(41))) == faces_of(world)
}

// Rewrites each run of digits.
fn with_numbers(text: Str, rewrite: fn(Int) -> Text) -> Text {
  var rewritten = List<u8>()
  for run in text.bytes.chunks_by(byte => byte.is_digit()) {
    if run.parse_digits(10) is some(value) {
      rewritten.extend(rewrite(value))
    } else {
      rewritten.extend(run)
    }
  }

  rewritten.into_text() else panic("only digits have changed")
}

test "zeros before any of a room's numbers change nothing else on a sign" (seed: u64) {
  world = random_worlds.make(seed, is_tidy: false).by_number()
  var rng = random.new(seed)
  lines = world.text.lines().map(line => {
    if not line.starts_with("room ") { return Text(line) }
    with_numbers(line, value => value.zero_pad(rng.below(5)))
  })

  faces = [world.text, lines.join("\n")].map(text => {
    roomy = text.replace(" width ", " width 999")  // The zeros take up space.
    with_numbers(faces_of(World { ..world, text: roomy }), value => "{value}")
  })

  expect faces[0] == faces[1]
}
