// Sends visitors through made-up campuses. They know nothing but the text that the program wrote.
import csv
import random
import ./map_file
import ./plan
import ./random_worlds
import ./reports
import ./route_model
import ./worlds { Room, Leg, Spot, WideName, World, side_named }

// A line of a sign, as a visitor understands it. `turn` is in eighths, clockwise.
data Reading {
  turn: Int,
  is_marked: Bool,
  via: Text?,
  rooms: Set<Room>,
  with_inner_rooms: Set<Room>,
  by_name: Set<Room>,
  items: List<Text>,
}

// If an elevator's line has no floor, a visitor reads one in the number. They don't know which
// floor the room is really on.
fn Reading.via_for(self, room: Room) -> Text? {
  if @via != "elevator" { return @via }
  "elevator to floor {floor_in(room.label)}"
}

// This is 2 for 203, W203.1, 2.3 and M02.1. For M03 it's 0, where no elevator goes.
fn floor_in(label: Str) -> Int {
  (start, rest) = label.cut('.')
  number = number_in(start).1
  if number < 100 and rest is not none { number } else { number / 100 }
}

// These are keyed by a spot and a side.
data Published {
  signs: Map<(Spot, Int), List<Reading>> = Map(),
  gaps: Map<(Spot, Int), List<Reading>> = Map(),
  bends: Set<(Spot, Int)> = Set(),
  unreachable: Map<(Spot, Int, Text), Set<Room>> = Map(),
}

// Splits a label such as G01, 2.14 or 105A into its prefix and its number.
fn number_in(label: Str) -> (Text, Int) {
  bare = label.trim_suffix("A")
  start = (bare.bytes.find_last_where(byte => not byte.is_digit()) else -1) + 1
  (Text(bare[..start]), bare[start..].to_int() else panic("not a room: {label}"))
}

// The number that comes right after this prefix in a label, as 103 does in W103A and W103.1.
fn number_after(prefix: Str, label: Str) -> Int? {
  rest = try label.strip_prefix(prefix)
  rest[..rest.bytes.find_where(byte => not byte.is_digit()) else rest.size].to_int()
}

// Everyone takes 101–105 to include 105A, and some take in inner rooms such as 103.1 too. A line
// is read from left to right, so a room is taken to be in the last building that was named, or else
// `here`. A building's name alone means those of its rooms that are `counted`.
fn rooms_named(
  world: World,
  destinations: Str,
  here: Text?,
  counted: Set<Room>,
  takes_in_inner_rooms: Bool = false,
) -> Set<Room> {
  var rooms = Set<Room>(), building = copy here
  for item in destinations.split_text(", ") {
    if is_lone_name(world, item, here) {
      expect building == here
      continue
    }

    (before, after) = item.cut_text(": ")
    if world.rooms.any(room => room.building == before) { building = Text(before) }
    words = after else before
    numbers = words.cut('(').1?.trim_suffix(")") else words
    (first, last) = numbers.cut_text("–")
    named = world.rooms.filter(room => {
      if room.building == item { return counted.has(room) }
      if room.building != building { return false }
      if not world.has_number(room) { return world.names[room].text == numbers }
      end = last else return room.label == first
      (prefix, low) = number_in(first)
      (end_prefix, high) = number_in(end)
      expect end_prefix == prefix
      (takes_in_inner_rooms or room.prefix == prefix)
        and number_after(prefix, room.label) is some(number)
        and low <= number <= high
    })

    expect not named.is_empty()
    rooms.extend(named)
  }

  rooms
}

fn is_lone_name(world: World, item: Str, here: Text?) -> Bool {
  world.names.any(
    (room, name) => name.is_campus_wide and name.text == item and room.building != here
  )
}

// How a sign in the building `here` has to write a room's wide name.
fn written_name(room: Room, name: WideName, here: Text?) -> Text {
  inside = if name.has_number { "{name.text} ({room.label})" } else { name.text }
  if room.building == here { return inside }
  if name.is_campus_wide { name.text } else { "{room.building}: {inside}" }
}

// The rooms that these words lead to for people who read no numbers. Only those who look for a
// building-wide name know its building.
fn rooms_by_name(world: World, destinations: Str, here: Text?, counted: Set<Room>) -> Set<Room> {
  items = destinations.split_text(", ")
  var rooms = Set<Room>()
  for room, name in world.names {
    is_by_building = not name.is_campus_wide and counted.has(room) and items.has(room.building)
    if is_by_building or items.has(written_name(room, name, here)) { rooms.add(room) }
  }

  rooms
}

fn read_line(world: World, line: Str, here: Text?, open: Set<Room>) -> Reading {
  (arrow, some(rest)) = line.cut(' ') else panic("no arrow in {line}")
  turn = "↑ ↗ → ↘ ↩ ↙ ← ↖".split(' ').list().find_where(each => each == arrow) else panic("{line}")
  (destinations, via) = rest.trim_prefix("♿ ").cut_text(" · ")
  expect world.is_by_number or via != "elevator"
  Reading {
    turn,
    is_marked: rest.starts_with("♿"),
    via: via.map(words => Text(words)),
    rooms: rooms_named(world, destinations, here, open),
    with_inner_rooms: rooms_named(world, destinations, here, open, takes_in_inner_rooms: true),
    by_name: rooms_by_name(world, destinations, here, open),
    items: destinations.split_text(", ").map(item => Text(item)),
  }
}

data GapRow { building: Text, place: Text, facing: Text, problem: Text, text: Text }

GapRow is csv.Csv {
  building as "Building",
  place as "Place",
  facing as "Facing",
  problem as "Problem",
  text as "Missing text"
}

data UnreachableRow { place: Text, side: Text, problem: Text, rooms: Text }

UnreachableRow is csv.Csv {
  place as "Entrance", side as "From", problem as "Problem", rooms as "Rooms"
}

// Runs the program and reads what it wrote, checking each sign against its limits.
fn publish(world: World) -> Published {
  site = map_file.parse(world.text)
  signage = plan.make(site)
  open = world.open_rooms()
  var published = Published {}
  for block in reports.faces_text(site, signage).split_text("\n\n") {
    lines = block.lines()
    title = lines.first() else continue
    (spot, side, max_lines, max_width) = world.signs.get(title.cut(':').0) else panic("{title}")
    expect lines.size - 1 <= max_lines
    for line in lines[1..] {
      expect line.char_count() - 2 + line.count("♿") <= max_width
      reading = read_line(world, line, spot.building(), open)
      published.signs.get_or_insert((spot, side), []).push(reading)
    }
  }

  for row in csv.decode<GapRow>(reports.gap_list(site, signage), ',') {
    key = (Spot.named(row.place), side_named(row.facing))
    published.gaps[key] = row.text.lines().map(line => read_line(world, line, row.building, open))
    if row.problem == "bend has no sign" { published.bends.add(key) }
  }

  for row in csv.decode<UnreachableRow>(reports.unreachable_list(site, signage), ',') {
    published.unreachable[(Spot.named(row.place), side_named(row.side), row.problem)] =
      rooms_named(world, row.rooms, none, Set.of(world.rooms))
  }

  published
}

// Returns the line for this room, and checks that no other line of its kind disagrees with it.
fn line_for(lines: [Reading], room: Room, is_marked: Bool) -> (Int, Text?)? {
  found = lines.filter_map(line => {
    if line.is_marked == is_marked and line.rooms.has(room) {
      some((line.turn, line.via_for(room)))
    } else {
      none
    }
  })

  first = try found.first()
  expect found.all(other => other == first)
  first
}

// A visitor prefers their own kind of line, but takes the other if it's the only one. At a reported
// gap they're told what the list says is missing. With no line at all, there's no advice.
fn Published.advice(
  self,
  spot: Spot,
  side: Int,
  room: Room,
  needs_step_free: Bool,
) -> (Int, Text?)? {
  key = (spot, side)
  printed: [Reading] = @signs.get(key) else []
  missing: [Reading] = @gaps.get(key) else []

  // A marked number may be up while the same number, with its name, is missing.
  if line_for(missing, room, true) is not none and line_for(printed, room, true) is none {
    expect printed.all(line => line.is_marked or not line.with_inner_rooms.has(room))
  }

  lines = printed + missing
  advice = line_for(lines, room, needs_step_free) else line_for(lines, room, not needs_step_free)

  // Someone who takes a range to include its inner rooms goes the same way.
  including = lines.filter(line => line.with_inner_rooms.has(room))
  is_marked = if including.any(line => line.is_marked == needs_step_free) {
    needs_step_free
  } else {
    not needs_step_free
  }

  expect including.all(
    line => line.is_marked != is_marked
      or (line.turn, line.via_for(room)) == (advice else (0, line.via))
  )
  advice
}

// Walks from a spot that was entered from `start_side`, and fails the test unless it gets there.
fn walk(
  world: World,
  published: Published,
  start: Spot,
  start_side: Int,
  room: Room,
  needs_step_free: Bool,
) -> ignorable List<Leg> {
  var spot = start, side = start_side, seen = Set<(Spot, Int)>(), walked = List<Leg>()
  while not world.is_at(spot, room) {
    expect seen.add((spot, side))
    advice = published.advice(spot, side, room, needs_step_free)
    (turn, via) = advice else (0, none)
    legs = world.exits.get((spot, (side + 4 + turn) % 8)) else panic("{room} hits a wall at {spot}")

    // A line has to say what its passage is, and nobody takes stairs or an elevator untold.
    leg = legs.first_where(each => each.via == via or (advice is none and not each.is_shaft()))
      else panic("{room} isn't told the right passage or floor at {spot}")
    expect not (needs_step_free and leg.has_steps())
    walked.push(leg)
    if leg.rooms.has(room) { break }
    spot = leg.to
    side = leg.arrival_side
  }

  walked
}

// What the signs and gaps tell people who read no numbers.
fn Published.read_by_name(take self) -> Published {
  for _, edit lines in @signs { forget_numbers(edit lines) }
  for _, edit lines in @gaps { forget_numbers(edit lines) }
  self
}

fn forget_numbers(edit lines: [Reading]) {
  for edit line in lines {
    expect line.via != "elevator" or line.by_name.is_empty()  // They couldn't pick a floor.
    line.rooms = line.by_name
    line.with_inner_rooms = line.by_name
  }
}

fn walk_from_entrances(world: World) {
  published = publish(world)
  by_name = published.read_by_name()
  for (spot, side) in world.entrances {
    reachable = world.rooms_in_reach(spot, false)
    step_free = world.rooms_in_reach(spot, true)
    for (rooms, needs_step_free) in [(reachable, false), (step_free, true)] {
      for room in rooms {
        if world.has_number(room) { walk(world, published, spot, side, room, needs_step_free) }
        if world.names.has(room) { walk(world, by_name, spot, side, room, needs_step_free) }
      }
    }

    cut_off = published.unreachable.get((spot, side, "no route"))
    stairs_only = published.unreachable.get((spot, side, "no step-free route"))
    expect (cut_off else Set()) == Set.of(world.rooms).difference(reachable)
    expect (stairs_only else Set()) == reachable.difference(step_free)
  }
}

test "every visitor finds their room from every entrance, or it's truly out of reach" (seed: u64) {
  walk_from_entrances(random_worlds.make(seed, is_tidy: false))
}

test "a visitor who knows only a wide name finds their room, or it's out of reach" (
  seed: u64,
  is_tidy: Bool,
) {
  walk_from_entrances(random_worlds.make_with_names(seed, is_tidy))
}

test "with by-number elevators, visitors find their rooms by number and by name" (
  seed: u64,
  is_tidy: Bool,
) {
  walk_from_entrances(random_worlds.make_with_names(seed, is_tidy).by_number())
}

test "the signs lead along exactly the route that the rule chooses" (seed: u64) {
  expect_the_best_routes(random_worlds.make(seed, is_tidy: false))
}

test "with by-number elevators, the signs lead along the route that the rule chooses" (seed: u64) {
  expect_the_best_routes(random_worlds.make(seed, is_tidy: false).by_number())
}

fn expect_the_best_routes(world: World) {
  published = publish(world)
  for index in 0..world.rooms.size by 10 {
    room = world.rooms[index]
    for needs_step_free in [false, true] {
      best = route_model.best_routes(world, room, needs_step_free)
      for (spot, side) in world.entrances {
        route = best.get(spot) else continue
        expect walk(world, published, spot, side, room, needs_step_free)
          == route.map(leg => copy world.legs[leg])
      }
    }
  }
}

test "a visitor who takes a lone step-free arrow isn't sent in a circle" {
  walk_from_entrances(random_worlds.make(5757, is_tidy: false, is_varied: false))
}

test "every line leads to every room that it could be taken to include" (seed: u64) {
  world = random_worlds.make(seed, is_tidy: false)
  published = publish(world)
  for (spot, side), lines in published.signs {
    for line in lines {
      expect not line.rooms.is_empty()
      for room in line.with_inner_rooms { walk(world, published, spot, side, room, line.is_marked) }
    }
  }
}

test "nothing at the place behind a room's door points to that room" (seed: u64) {
  world = random_worlds.make(seed, is_tidy: false)
  published = publish(world)
  for (spot, room) in world.behind {
    for side in 0..8 {
      printed: [Reading] = published.signs.get((spot, side)) else []
      missing: [Reading] = published.gaps.get((spot, side)) else []
      expect (printed + missing).all(line => not line.with_inner_rooms.has(room))
    }
  }
}

// A plan that called every spot a gap would keep all of the proved rules, so this rules that out.
test "a gap is only reported where a sign is needed, and a large sign closes it" (seed: u64) {
  expect_only_needed_gaps(random_worlds.make(seed, is_tidy: false))
}

test "with wide names, every gap needs a sign, and a large sign closes it" (seed: u64) {
  expect_only_needed_gaps(random_worlds.make_with_names(seed, is_tidy: false))
}

test "with by-number elevators, every gap needs a sign, and a large sign closes it" (seed: u64) {
  expect_only_needed_gaps(random_worlds.make_with_names(seed, is_tidy: false).by_number())
}

fn expect_only_needed_gaps(take world: World) {
  published = publish(world)
  for (spot, side), missing in published.gaps {
    printed: [Reading] = published.signs.get((spot, side)) else []
    is_fork = (printed + missing).any(line => line.is_marked)
    expect is_fork
      or missing.all(
        line => line.turn != 0
          or (line.via else "").contains("to floor")
          or (world.is_by_number and line.via == "elevator")
      )
    world.add_large_sign(spot, side)
  }

  expect plan.make(map_file.parse(world.text)).gaps.is_empty()
}

test "at a bend, someone who takes the only way on does what the missing text says" (seed: u64) {
  var world = random_worlds.make(seed, is_tidy: false)

  // Only people who start at an entrance ever have to turn around, so this adds some along
  // passages.
  for index in 0..world.legs.size by 10 {
    leg = world.legs[index]
    world.add_entrance(leg.to, leg.arrival_side)
  }

  published = publish(world)
  for (spot, side) in published.bends {
    var turns = List<Int>()
    for turn in 0..8 {
      if turn != 4 and world.exits.has((spot, (side + 4 + turn) % 8)) { turns.push(turn) }
    }

    for line in published.gaps[(spot, side)] { expect turns == [line.turn] and line.via is none }
  }
}

test "a building that's all connected is only ever named as a whole from outside" (seed: u64) {
  site = map_file.parse(random_worlds.make(seed, is_tidy: true).text)
  signage = plan.make(site)
  for line in signage.faces.items.flat_map(face => face.lines)
      + signage.gaps.flat_map(gap => gap.lines) {
    expect not line.words().has(':')
  }
}

// Describes each use of a building's name alone, when there's no lack of space.
fn bare_names(world: World) -> Set<Text> {
  var uses = Set<Text>()
  for key, lines in publish(world.with_large_signs()).signs {
    for line in lines {
      for name in line.items.filter(item => world.rooms.any(room => room.building == item)) {
        uses.add("{key} {line.turn} {line.is_marked} {name}")
      }
    }
  }

  uses
}

test "a building is named wherever it would be without the rooms that nobody can reach" (
  seed: u64,
) {
  world = random_worlds.make(seed, is_tidy: false)
  expect bare_names(world) == bare_names(world.with_only(world.open_rooms()))
}

test "given space, rooms that may share a line are folded together" (seed: u64) {
  world = random_worlds.make(seed, is_tidy: false).with_large_signs()
  expect_everything_folded(world)
  expect_everything_folded(world.with_only(most_marked_rooms(world)))
}

// The most rooms that any sign marks as straight on. They seldom fold unless the others are gone.
fn most_marked_rooms(world: World) -> Set<Room> {
  var most = Set<Room>()
  for _, lines in publish(world).signs {
    marked = lines.filter(line => line.is_marked and line.turn == 0)
    rooms = Set.of(marked.flat_map(line => line.rooms.keys()))
    if rooms.size > most.size { most = rooms }
  }

  most
}

fn expect_everything_folded(world: World) {
  published = publish(world)
  open = world.open_rooms()
  buildings = world.rooms.filter(room => open.has(room)).group_by(room => room.building)
  for (spot, _), lines in published.signs {
    for _, alike in lines.group_by(line => (line.turn, line.is_marked, line.via)) {
      items = alike.flat_map(line => line.items)
      rooms = Set.of(alike.flat_map(line => line.rooms.keys()))
      for building, all in buildings {
        expect items.has(building)
          == (building != spot.building() and all.all(room => rooms.has(room)))
      }

      for room in rooms {
        prefix = if room.building == spot.building() { "" } else { "{room.building}: " }
        expect not (items.has("{prefix}{room.label}") and could_be_in_range(world, room, rooms))
      }
    }
  }
}

// Whether three numbers in a row take in this room and two more, and none that isn't `chosen`.
fn could_be_in_range(world: World, room: Room, chosen: Set<Room>) -> Bool {
  [room.number - 2, room.number - 1, room.number].any(low => {
    within = world.rooms.filter(
      other => other.building == room.building
        and number_after(room.prefix, other.label) is some(number)
        and low <= number <= low + 2
    )
    within.count(other => other.prefix == room.prefix) >= 3
      and within.all(other => chosen.has(other) and other.floor == room.floor)
  })
}

test "given space, a wide name goes once with its number, unless its building's name stands in" (
  seed: u64,
) {
  world = random_worlds.make_with_names(seed, is_tidy: false).with_large_signs()
  published = publish(world)
  for (spot, _), lines in published.signs {
    for _, alike in lines.group_by(line => (line.turn, line.is_marked, line.via)) {
      items = alike.flat_map(line => line.items)
      for room, name in world.names {
        if not alike.any(line => line.rooms.has(room)) { continue }
        is_left_out = not name.is_campus_wide and items.has(room.building)
        words = written_name(room, name, spot.building())
        expect items.count(item => item == words) == if is_left_out { 0 } else { 1 }

        // A lone name has no number, so those who know only the number still need theirs.
        if is_lone_name(world, words, spot.building()) { continue }
        prefix = if room.building == spot.building() { "" } else { "{room.building}: " }
        expect not items.has("{prefix}{room.label}")
      }
    }
  }
}

test "given space, by-number only drops the floors that the numbers show" (
  seed: u64,
  is_tidy: Bool,
) {
  world = random_worlds.make(seed, is_tidy).with_large_signs()
  before = publish(world)
  after = publish(world.by_number())
  expect directions(after) == directions(before) and after.unreachable == before.unreachable
  for (spot, _), lines in after.signs {
    for line in lines {
      for room in line.rooms {
        own = "elevator to floor {room.floor}"
        is_shown = room.building == spot.building() and floor_in(room.label) == room.floor
        expect (line.via == "elevator") == (is_shown and line.via_for(room) == own)
      }
    }
  }
}

// All that the signs tell each room's visitors, however it's worded.
fn directions(published: Published) -> Set<(Spot, Int, Room, Bool, Int, Text)> {
  var told = Set<(Spot, Int, Room, Bool, Int, Text)>()
  for (spot, side), lines in published.signs {
    for line in lines {
      for room in line.rooms {
        told.add((spot, side, room, line.is_marked, line.turn, line.via_for(room) else ""))
      }
    }
  }

  told
}

test "plain names never cost a sign a room, or make a gap" (seed: u64) {
  world = random_worlds.make(seed, is_tidy: false)
  named = publish(world)
  numbered = publish(world.renamed(none))
  expect named.gaps == numbered.gaps
  for key, lines in numbered.signs {
    with_names: [Reading] = named.signs.get(key) else []
    for line in lines {
      for room in line.rooms {
        expect line_for(with_names, room, line.is_marked) == (line.turn, line.via)
      }
    }
  }
}

fn faces_of(world: World) -> Text {
  site = map_file.parse(world.text)
  reports.faces_text(site, plan.make(site))
}

test "a plain name that fits no sign changes no sign" (seed: u64) {
  world = random_worlds.make(seed, is_tidy: false)
  expect faces_of(world.renamed("x".repeat(41))) == faces_of(world)
}

// Rewrites each run of digits.
fn with_numbers(text: Str, rewrite: fn(Int) -> Text) -> Text {
  var rewritten = List<u8>()
  for run in text.bytes.chunks_by(byte => byte.is_digit()) {
    if run.parse_digits(10) is some(value) {
      rewritten.extend(rewrite(value))
    } else {
      rewritten.extend(run)
    }
  }

  rewritten.into_text() else panic("only digits have changed")
}

test "zeros before any of a room's numbers change nothing else on a sign" (seed: u64) {
  world = random_worlds.make(seed, is_tidy: false).by_number()
  var rng = random.new(seed)
  lines = world.text.lines().map(line => {
    if not line.starts_with("room ") { return Text(line) }
    with_numbers(line, value => value.zero_pad(rng.below(5)))
  })

  faces = [world.text, lines.join("\n")].map(text => {
    roomy = text.replace(" width ", " width 999")  // The zeros take up space.
    with_numbers(faces_of(World { ..world, text: roomy }), value => "{value}")
  })

  expect faces[0] == faces[1]
}
