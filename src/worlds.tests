// A campus for tests, as the text of a map and as a plain model that shares no code with the
// program. random_worlds.tests makes them up, and every helper that rewrites one is here.
import random

// Directions are numbers from 0 to 7, clockwise from north.
pub const sides: List<Text> = [
  "north", "northeast", "east", "southeast", "south", "southwest", "west", "northwest",
]

pub fn side_named(name: Str) -> Int {
  sides.find_where(side => side == name) else panic("not a side: {name}")
}

// The ground is five columns wide. Alder has the first two and Beech the last two, on three floors.
pub data Spot { x: Int, y: Int, floor: Int }

pub fn Spot.name(self) -> Text { "p{@x}-{@y}-{@floor}" }

pub fn Spot.named(name: Str) -> Spot {
  [x, y, floor] = name.trim_prefix("p").split('-').filter_map(part => part.to_int())
    else panic("not a spot: {name}")
  Spot { x, y, floor }
}

pub fn Spot.building(self) -> Text? {
  if @x < 2 { "Alder" } else if @x > 2 { "Beech" } else { none }
}

pub data Room { building: Text, floor: Int, prefix: Text, number: Int, label: Text }

// A name that visitors look for. A destination has no number, so its label is on no map.
pub data WideName { text: Text, is_campus_wide: Bool, has_number: Bool }

// One passage, taken in one direction. `via` is what a sign should say about it.
pub data Leg {
  from: Spot,
  to: Spot,
  arrival_side: Int,
  meters: Int,
  via: Text?,
  rooms: List<Room> = [],  // These are along a corridor.
}

pub fn Leg.has_steps(self) -> Bool { @via is some(via) and not via.starts_with("elevator") }

pub fn Leg.is_shaft(self) -> Bool { @via is some(via) and via != "steps" }

pub data World {
  text: Text = "",
  // What lies on one side of a spot. Stairs and elevators have a leg for each of their other
  // landings.
  exits: Map<(Spot, Int), List<Leg>> = Map(),
  legs: List<Leg> = [],  // These are in the order of the map.
  entrances: List<(Spot, Int)> = [],
  rooms: List<Room> = [],
  names: Map<Room, WideName> = Map(),
  // The rooms that are listed after a `door` line, each with the spot behind it.
  behind: Set<(Spot, Room)> = Set(),
  // Each sign's spot, the side that it faces, and its limits on lines and width.
  signs: Map<Text, (Spot, Int, Int, Int)> = Map(),
  is_by_number: Bool = false,
}

pub fn World.is_at(self, spot: Spot, room: Room) -> Bool { @behind.has((spot, room)) }

pub fn World.has_number(self, room: Room) -> Bool { @names.get(room)?.has_number else true }

pub fn World.arrives(self, leg: Leg, room: Room) -> Bool {
  leg.rooms.has(room) or @is_at(leg.to, room)
}

pub fn World.rooms_in_reach(self, start: Spot, needs_step_free: Bool) -> Set<Room> {
  var rooms = Set<Room>(), seen = Set.of([start]), waiting: List<Spot> = [start]
  while waiting.pop() is some(spot) {
    rooms.extend(@rooms.filter(room => @is_at(spot, room)))
    for side in 0..8 {
      legs = @exits.get((spot, side)) else continue
      for leg in legs {
        if needs_step_free and leg.has_steps() { continue }
        rooms.extend(leg.rooms)
        if seen.add(leg.to) { waiting.push(leg.to) }
      }
    }
  }

  rooms
}

// The rooms that someone can reach from some entrance.
pub fn World.open_rooms(self) -> Set<Room> {
  Set.of(@entrances.flat_map(((spot, _)) => @rooms_in_reach(spot, false).keys()))
}

// Adds the legs of a corridor or a door to the model. Its line in the map is up to the caller.
pub fn World.connect(
  edit self,
  from: Spot,
  side: Int,
  to: Spot,
  meters: Int,
  rooms: [Room],
  has_steps: Bool,
  is_one_way: Bool,
) {
  back = (side + 4) % 8
  via: Text? = if has_steps { "steps" } else { none }
  leg = Leg { from, to, arrival_side: back, meters, via, rooms: copy rooms }
  @add_leg(side, leg)
  if not is_one_way {
    @add_leg(back, Leg { ..leg, from: to, to: from, arrival_side: side })
  }
}

// Does the same for stairs or an elevator.
pub fn World.connect_landings(edit self, kind: Str, landings: [(Spot, Int)]) {
  for start, (from, side) in landings {
    for end, (to, arrival_side) in landings {
      if to == from { continue }
      meters = 20 + (end - start).abs() * if kind == "stairs" { 10 } else { 2 }
      @add_leg(side, Leg { from, to, arrival_side, meters, via: "{kind} to floor {to.floor}" })
    }
  }
}

fn World.add_leg(edit self, side: Int, take leg: Leg) {
  @legs.push(leg)
  @exits.get_or_insert((leg.from, side), []).push(leg)
}

// The rest rewrite a world, and keep its text and its model in step.

// Gives some rooms wide names, and takes the numbers from some of those. The two buildings use the
// same building-wide names.
pub fn World.with_wide_names(self, seed: u64) -> World {
  var world = copy self, rng = random.new(seed), text = "", rooms_read = 0
  percent_named = [3, 15, 50][rng.below(3)]
  for line in @text.lines() {
    if line.starts_with("room ") { rooms_read += 1 }
    if not line.starts_with("room ") or rng.below(100) >= percent_named {
      text.add("{line}\n")
      continue
    }

    room = world.rooms[rooms_read - 1]
    is_campus_wide = rng.below(2) == 0
    has_number = rng.below(2) == 0
    stem = ["K", "Mount Everest"][rng.below(2)]
    count = world.names.count((other, _) => other.building == room.building)
    name = if is_campus_wide { "{stem} C{rooms_read}" } else { "{stem} {count}" }
    text.add(if has_number { "room {room.label}" } else { "destination" })
    text.add(" '{name}' {if is_campus_wide { "campus-wide" } else { "building-wide" }}\n")
    world.names[room] = WideName { text: name, is_campus_wide, has_number }
  }

  World { ..world, text }
}

// Makes every elevator `by-number`.
pub fn World.by_number(self) -> World {
  lines = @text.lines()
    .map(line => if line.starts_with("elevator ") { "{line} by-number\n" } else { "{line}\n" })
  World { ..self, text: lines.join(""), is_by_number: true }
}

// Takes all the other rooms off the map, which has a line for each room, in order.
pub fn World.with_only(self, kept: Set<Room>) -> World {
  var text = "", rooms_read = 0
  for line in @text.lines() {
    is_room = line.starts_with("room ")
    if not is_room or kept.has(@rooms[rooms_read]) { text.add("{line}\n") }
    if is_room { rooms_read += 1 }
  }

  World { ..self, text, rooms: @rooms.filter(room => kept.has(room)) }
}

// Gives each room that has no name the one in `name`, or with none, takes all the rooms' names
// away.
pub fn World.renamed(self, name: Str?) -> World {
  lines = @text.lines().map(line => match line.words().list() {
    ["room", number, ..] if name is none => "room {number}"
    ["room", number] => "room {number} {name else ""}"
    else => Text(line)
  })

  World { ..self, text: lines.join("\n") }
}

// Adds a sign with space to spare.
pub fn World.add_large_sign(edit self, spot: Spot, side: Int) {
  name = "{spot.name()}-{side}"
  @text.add("sign {name} at {spot.name()} facing {sides[side]} lines 999 width 99\n")
  @signs[name] = (spot, side, 999, 99)
}

// Adds a large sign wherever anyone can arrive.
pub fn World.with_large_signs(take self) -> World {
  for (spot, side) in Set.of(@entrances + @legs.map(leg => (leg.to, leg.arrival_side))) {
    @add_large_sign(spot, side)
  }

  self
}

pub fn World.add_entrance(edit self, spot: Spot, side: Int) {
  @text.add("entrance {spot.name()} from {sides[side]}\n")
  @entrances.push((spot, side))
}
