// Runs the program on a world, and reads its signs and lists as a visitor would, from their text.
import csv
import ./map_file
import ./plan
import ./reports
import ./worlds { Room, Spot, WideName, World, side_named }

// A line of a sign, as a visitor understands it. `turn` is in eighths, clockwise.
pub data Reading {
  turn: Int,
  is_marked: Bool,
  via: Text?,
  rooms: Set<Room>,
  with_inner_rooms: Set<Room>,
  by_name: Set<Room>,
  items: List<Text>,
}

// If an elevator's line has no floor, a visitor reads one in the number. They don't know which
// floor the room is really on.
pub fn Reading.via_for(self, room: Room) -> Text? {
  if @via != "elevator" { return @via }
  "elevator to floor {floor_in(room.label)}"
}

// This is 2 for 203, W203.1, 2.3 and M02.1. For M03 it's 0, where no elevator goes.
pub fn floor_in(label: Str) -> Int {
  (start, rest) = label.cut('.')
  number = number_in(start).1
  if number < 100 and rest is not none { number } else { number / 100 }
}

// These are keyed by a spot and a side.
pub data Published {
  signs: Map<(Spot, Int), List<Reading>> = Map(),
  gaps: Map<(Spot, Int), List<Reading>> = Map(),
  bends: Set<(Spot, Int)> = Set(),
  unreachable: Map<(Spot, Int, Text), Set<Room>> = Map(),
}

// Splits a label such as G01, 2.14 or 105A into its prefix and its number.
fn number_in(label: Str) -> (Text, Int) {
  bare = label.trim_suffix("A")
  start = (bare.bytes.find_last_where(byte => not byte.is_digit()) else -1) + 1
  (Text(bare[..start]), bare[start..].to_int() else panic("not a room: {label}"))
}

// The number that comes right after this prefix in a label, as 103 does in W103A and W103.1.
pub fn number_after(prefix: Str, label: Str) -> Int? {
  rest = try label.strip_prefix(prefix)
  rest[..rest.bytes.find_where(byte => not byte.is_digit()) else rest.size].to_int()
}

// Everyone takes 101–105 to include 105A, and some take in inner rooms such as 103.1 too. A line
// is read from left to right, so a room is taken to be in the last building that was named, or else
// `here`. A building's name alone means those of its rooms that are `counted`.
fn rooms_named(
  world: World,
  destinations: Str,
  here: Text?,
  counted: Set<Room>,
  takes_in_inner_rooms: Bool = false,
) -> Set<Room> {
  var rooms = Set<Room>(), building = copy here
  for item in destinations.split_text(", ") {
    if is_lone_name(world, item, here) {
      expect building == here
      continue
    }

    (before, after) = item.cut_text(": ")
    if world.rooms.any(room => room.building == before) { building = Text(before) }
    words = after else before
    numbers = words.cut('(').1?.trim_suffix(")") else words
    (first, last) = numbers.cut_text("–")
    named = world.rooms.filter(room => {
      if room.building == item { return counted.has(room) }
      if room.building != building { return false }
      if not world.has_number(room) { return world.names[room].text == numbers }
      end = last else return room.label == first
      (prefix, low) = number_in(first)
      (end_prefix, high) = number_in(end)
      expect end_prefix == prefix
      (takes_in_inner_rooms or room.prefix == prefix)
        and number_after(prefix, room.label) is some(number)
        and low <= number <= high
    })

    expect not named.is_empty()
    rooms.extend(named)
  }

  rooms
}

pub fn is_lone_name(world: World, item: Str, here: Text?) -> Bool {
  world.names.any(
    (room, name) => name.is_campus_wide and name.text == item and room.building != here
  )
}

// How a sign in the building `here` has to write a room's wide name.
pub fn written_name(room: Room, name: WideName, here: Text?) -> Text {
  inside = if name.has_number { "{name.text} ({room.label})" } else { name.text }
  if room.building == here { return inside }
  if name.is_campus_wide { name.text } else { "{room.building}: {inside}" }
}

// The rooms that these words lead to for people who read no numbers. Only those who look for a
// building-wide name know its building.
fn rooms_by_name(world: World, destinations: Str, here: Text?, counted: Set<Room>) -> Set<Room> {
  items = destinations.split_text(", ")
  var rooms = Set<Room>()
  for room, name in world.names {
    is_by_building = not name.is_campus_wide and counted.has(room) and items.has(room.building)
    if is_by_building or items.has(written_name(room, name, here)) { rooms.add(room) }
  }

  rooms
}

fn read_line(world: World, line: Str, here: Text?, open: Set<Room>) -> Reading {
  (arrow, some(rest)) = line.cut(' ') else panic("no arrow in {line}")
  turn = "↑ ↗ → ↘ ↩ ↙ ← ↖".split(' ').list().find_where(each => each == arrow) else panic("{line}")
  (destinations, via) = rest.trim_prefix("♿ ").cut_text(" · ")
  expect world.is_by_number or via != "elevator"
  Reading {
    turn,
    is_marked: rest.starts_with("♿"),
    via: via.map(words => Text(words)),
    rooms: rooms_named(world, destinations, here, open),
    with_inner_rooms: rooms_named(world, destinations, here, open, takes_in_inner_rooms: true),
    by_name: rooms_by_name(world, destinations, here, open),
    items: destinations.split_text(", ").map(item => Text(item)),
  }
}

data GapRow { building: Text, place: Text, facing: Text, problem: Text, text: Text }

GapRow is csv.Csv {
  building as "Building",
  place as "Place",
  facing as "Facing",
  problem as "Problem",
  text as "Missing text"
}

data UnreachableRow { place: Text, side: Text, problem: Text, rooms: Text }

UnreachableRow is csv.Csv {
  place as "Entrance", side as "From", problem as "Problem", rooms as "Rooms"
}

// Runs the program and reads what it wrote, checking each sign against its limits.
pub fn publish(world: World) -> Published {
  site = map_file.parse(world.text)
  signage = plan.make(site)
  open = world.open_rooms()
  var published = Published {}
  for block in reports.faces_text(site, signage).split_text("\n\n") {
    lines = block.lines()
    title = lines.first() else continue
    (spot, side, max_lines, max_width) = world.signs.get(title.cut(':').0) else panic("{title}")
    expect lines.size - 1 <= max_lines
    for line in lines[1..] {
      expect line.char_count() - 2 + line.count("♿") <= max_width
      reading = read_line(world, line, spot.building(), open)
      published.signs.get_or_insert((spot, side), []).push(reading)
    }
  }

  for row in csv.decode<GapRow>(reports.gap_list(site, signage), ',') {
    key = (Spot.named(row.place), side_named(row.facing))
    published.gaps[key] = row.text.lines().map(line => read_line(world, line, row.building, open))
    if row.problem == "bend has no sign" { published.bends.add(key) }
  }

  for row in csv.decode<UnreachableRow>(reports.unreachable_list(site, signage), ',') {
    published.unreachable[(Spot.named(row.place), side_named(row.side), row.problem)] =
      rooms_named(world, row.rooms, none, Set.of(world.rooms))
  }

  published
}

// What the signs and gaps tell people who read no numbers.
pub fn Published.read_by_name(take self) -> Published {
  for _, edit lines in @signs { forget_numbers(edit lines) }
  for _, edit lines in @gaps { forget_numbers(edit lines) }
  self
}

fn forget_numbers(edit lines: [Reading]) {
  for edit line in lines {
    expect line.via != "elevator" or line.by_name.is_empty()  // They couldn't pick a floor.
    line.rooms = line.by_name
    line.with_inner_rooms = line.by_name
  }
}
