// Sends visitors through made-up campuses. They know nothing but the text that the program wrote.
import csv
import ./map_file
import ./plan
import ./reports
import ./worlds { Door, Spot, World, sides }

// A line of a sign, as a visitor understands it. `turn` is in eighths, clockwise.
data Reading { turn: Int, is_marked: Bool, floor: Int?, doors: Set<Door> }

// These are keyed by a place's name and a side.
data Published {
  signs: Map<(Text, Text), List<Reading>> = Map(),
  gaps: Map<(Text, Text), List<Reading>> = Map(),
  unreachable: Map<(Text, Text, Text), Set<Door>> = Map(),
}

fn number_in(label: Str) -> Int {
  label.trim_suffix("A").to_int() else panic("not a room: {label}")
}

// Takes a range as widely as anyone could, so that 101–105 includes 105A.
fn doors_named(world: World, destinations: Str, here: Text?) -> Set<Door> {
  var doors = Set<Door>()
  for item in destinations.split_text(", ") {
    (before, after) = item.cut_text(": ")
    building: Text? = if after is not none { Text(before) } else { here }
    (first, last) = (after else before).trim_prefix("Oak (").trim_suffix(")").cut_text("–")
    doors.extend(world.doors.filter(door => {
      if door.building == item { return true }
      if door.building != building or not first[0].is_digit() { return false }
      end = last else return door.label == first
      number_in(first) <= door.number <= number_in(end)
    }))
  }

  doors
}

fn read_line(world: World, line: Str, here: Text?) -> Reading {
  (arrow, some(rest)) = line.cut(' ') else panic("no arrow in {line}")
  turn = "↑ ↗ → ↘ ↩ ↙ ← ↖".split(' ').list().find_where(each => each == arrow) else panic("{line}")
  (destinations, via) = rest.trim_prefix("♿ ").cut_text(" · ")
  Reading {
    turn,
    is_marked: rest.starts_with("♿"),
    floor: (via else "").cut_text("to floor ").1?.to_int(),
    doors: doors_named(world, destinations, here),
  }
}

data GapRow { building: Text, place: Text, facing: Text, text: Text }

GapRow is csv.Csv {
  building as "Building", place as "Place", facing as "Facing", text as "Missing text"
}

data UnreachableRow { place: Text, side: Text, problem: Text, rooms: Text }

UnreachableRow is csv.Csv {
  place as "Entrance", side as "From", problem as "Problem", rooms as "Rooms"
}

// Runs the program and reads what it wrote, checking each sign against its limits.
fn publish(world: World) -> Published {
  site = map_file.parse(world.text)
  signage = plan.make(site)
  var published = Published {}
  for block in reports.faces_text(site, signage).split_text("\n\n") {
    lines = block.lines()
    title = lines.first() else continue
    (spot, side, max_lines, max_width) = world.signs.get(title.cut(':').0) else panic("{title}")
    expect lines.size - 1 <= max_lines
    for line in lines[1..] {
      expect line.char_count() - 2 + line.count("♿") <= max_width
      reading = read_line(world, line, spot.building())
      published.signs.get_or_insert((spot.name(), sides[side]), []).push(reading)
    }
  }

  for row in csv.decode<GapRow>(reports.gap_list(site, signage), ',') {
    published.gaps[(row.place, row.facing)] =
      row.text.lines().map(line => read_line(world, line, row.building))
  }

  for row in csv.decode<UnreachableRow>(reports.unreachable_list(site, signage), ',') {
    published.unreachable[(row.place, row.side, row.problem)] = doors_named(world, row.rooms, none)
  }

  published
}

// Returns the line for this door, and checks that no other line of its kind disagrees with it.
fn line_for(lines: [Reading], door: Door, is_marked: Bool) -> (Int, Int?)? {
  found = lines.filter_map(line => {
    if line.is_marked == is_marked and line.doors.has(door) {
      some((line.turn, line.floor))
    } else {
      none
    }
  })

  first = try found.first()
  expect found.all(other => other == first)
  first
}

// A visitor prefers their own kind of line, but takes the other if it's the only one. At a reported
// gap they're told what the list says is missing. With no line at all, they go straight on.
fn Published.advice(self, spot: Spot, side: Int, door: Door, needs_step_free: Bool) -> (Int, Int?) {
  key = (spot.name(), sides[side])
  printed: [Reading] = @signs.get(key) else []
  missing: [Reading] = @gaps.get(key) else []
  if line_for(missing, door, true) is not none { expect line_for(printed, door, false) is none }

  lines = printed + missing
  line_for(lines, door, needs_step_free)
    else line_for(lines, door, not needs_step_free)
    else (0, none)
}

// Walks from a spot that was entered from `start_side`, and fails the test unless it gets there.
fn walk(
  world: World,
  published: Published,
  start: Spot,
  start_side: Int,
  door: Door,
  needs_step_free: Bool,
) {
  var spot = start, side = start_side, seen = Set<(Spot, Int)>()
  loop {
    expect seen.add((spot, side))
    (turn, floor) = published.advice(spot, side, door, needs_step_free)
    direction = (side + 4 + turn) % 8
    exit = world.exits.get((spot, direction)) else panic("{door} hits a wall at {spot}")
    expect not (needs_step_free and exit.has_steps)
    if exit.doors.has(door) { return }
    if exit.to is some(next) {
      spot = next
      side = (direction + 4) % 8
    } else {
      spot.floor = floor else panic("{door} isn't told the floor at {spot}")
      side = direction
    }
  }
}

fn doors_in_reach(world: World, start: Spot, needs_step_free: Bool) -> Set<Door> {
  var doors = Set<Door>(), seen = Set.of([start]), waiting: List<Spot> = [start]
  while waiting.pop() is some(spot) {
    for side in 0..8 {
      exit = world.exits.get((spot, side)) else continue
      if needs_step_free and exit.has_steps { continue }
      doors.extend(exit.doors)
      for floor in 1..=3 {
        next = exit.to else Spot { ..spot, floor }
        if seen.add(next) { waiting.push(next) }
      }
    }
  }

  doors
}

fn walk_from_entrances(seed: u64) {
  world = worlds.make(seed, is_tidy: false)
  published = publish(world)
  for (spot, side) in world.entrances {
    reachable = doors_in_reach(world, spot, false)
    step_free = doors_in_reach(world, spot, true)
    for door in reachable { walk(world, published, spot, side, door, false) }
    for door in step_free { walk(world, published, spot, side, door, true) }

    cut_off = published.unreachable.get((spot.name(), sides[side], "no route"))
    stairs_only = published.unreachable.get((spot.name(), sides[side], "no step-free route"))
    expect (cut_off else Set()) == Set.of(world.doors).difference(reachable)
    expect (stairs_only else Set()) == reachable.difference(step_free)
  }
}

test "every visitor finds their room from every entrance, or it's truly out of reach" (seed: u64) {
  walk_from_entrances(seed)
}

test "a visitor who takes a lone step-free arrow isn't sent in a circle" {
  walk_from_entrances(5757)
}

test "every line leads to every room that it could be taken to include" (seed: u64) {
  world = worlds.make(seed, is_tidy: false)
  published = publish(world)
  for (spot, side) in Set.of(world.signs.values().map(sign => (sign.0, sign.1))) {
    lines = published.signs.get((spot.name(), sides[side])) else continue
    for line in lines {
      expect not line.doors.is_empty()
      for door in line.doors { walk(world, published, spot, side, door, line.is_marked) }
    }
  }
}

test "a building that's all connected is only ever named as a whole from outside" (seed: u64) {
  site = map_file.parse(worlds.make(seed, is_tidy: true).text)
  signage = plan.make(site)
  for line in signage.faces.items.flat_map(face => face.lines)
      + signage.gaps.flat_map(gap => gap.lines) {
    expect not line.destinations.has(':')
  }
}
