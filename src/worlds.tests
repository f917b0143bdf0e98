// Makes up campuses for visitors.tests. Each comes as the text of a map, and as a plain model that
// shares no code with the program.
import random

// Directions are numbers from 0 to 7, clockwise from north.
pub const sides: List<Text> = [
  "north", "northeast", "east", "southeast", "south", "southwest", "west", "northwest",
]

// The ground is five columns wide. Alder has the first two and Beech the last two, on three floors.
pub data Spot { x: Int, y: Int, floor: Int }

pub fn Spot.name(self) -> Text { "p{@x}-{@y}-{@floor}" }

pub fn Spot.building(self) -> Text? {
  if @x < 2 { "Alder" } else if @x > 2 { "Beech" } else { none }
}

pub data Door { building: Text, number: Int, label: Text }

// What lies on one side of a spot. It leads `to` a spot, or if that's none, to the other floors.
pub data Exit { to: Spot?, has_steps: Bool, doors: List<Door> = [] }

pub data World {
  text: Text = "",
  exits: Map<(Spot, Int), Exit> = Map(),
  entrances: List<(Spot, Int)> = [],
  doors: List<Door> = [],
  // Each sign's spot, the side that it faces, and its limits on lines and width.
  signs: Map<Text, (Spot, Int, Int, Int)> = Map(),
}

type Maker { rng: random.Rng, is_tidy: Bool, world: World, spots: List<Spot> }

// In a tidy campus, each building can be walked from end to end without steps or going outside.
pub fn make(seed: u64, is_tidy: Bool) -> World {
  var maker = Maker { rng: random.new(seed), is_tidy, world: World {}, spots: [] }
  for floor in 1..=3 {
    for x in 0..5 {
      if x == 2 and floor > 1 { continue }
      for y in 0..3 { maker.add_spot(Spot { x, y, floor }) }
    }
  }

  maker.add_shaft(Spot { x: 0, y: 0, floor: 1 }, 6, "stairs")
  maker.add_shaft(Spot { x: 4, y: 2, floor: 1 }, 2, "stairs")
  if is_tidy or maker.chance(70) {
    maker.add_shaft(Spot { x: 1, y: 2, floor: 1 }, 0, "elevator")
  }

  if is_tidy or maker.chance(70) {
    maker.add_shaft(Spot { x: 4, y: 0, floor: 1 }, 2, "elevator")
  }

  spots = maker.spots
  for spot in spots {
    for (side, east, north) in [(0, 0, 1), (1, 1, 1), (2, 1, 0), (3, 1, -1)] {
      maker.add_corridor(spot, side, Spot { ..spot, x: spot.x + east, y: spot.y + north })
    }
  }

  for _ in 0..=maker.rng.below(3) { maker.add_entrance() }
  percent_signed = [30, 100, 200][maker.rng.below(3)]
  for _ in 0..spots.size * 8 * percent_signed / 100 { maker.add_sign() }
  maker.world
}

fn Maker.chance(edit self, percent: Int) -> Bool { @rng.below(100) < percent }

fn Maker.say(edit self, line: Str) { @world.text.add("{line}\n") }

fn Maker.heading(edit self, spot: Spot) {
  @say(
    if spot.building() is some(name) { "building {name}\nfloor {spot.floor}" } else { "outdoors" }
  )
}

fn Maker.add_spot(edit self, spot: Spot) {
  @heading(spot)
  @say("places {spot.name()}")
  @spots.push(spot)
}

fn Maker.add_shaft(edit self, bottom: Spot, side: Int, kind: Str) {
  var line = Text(kind)
  for floor in 1..=3 {
    landing = Spot { ..bottom, floor }
    line.add(" {landing.name()} {sides[side]}")
    @world.exits[(landing, side)] = Exit { to: none, has_steps: kind == "stairs" }
  }

  @say(line)
}

fn Maker.add_corridor(edit self, from: Spot, side: Int, to: Spot) {
  is_inside = from.building() is not none and from.building() == to.building()
  is_plain = @is_tidy and is_inside
  percent = if side % 2 == 1 { 20 } else if @is_tidy { 100 } else { 85 }
  if not @spots.has(to) or not @chance(percent) { return }

  has_steps = not is_plain and @chance(20)
  is_one_way = not is_plain and @chance(10)
  is_for_staff = not is_plain and @chance(4)
  var line = "corridor {from.name()} {sides[side]} {10 + 10 * @rng.below(3)} {to.name()}"
  if has_steps { line.add(" steps") }
  if is_one_way { line.add(" one-way") }
  if is_for_staff { line.add(" staff") }
  @heading(from)
  @say(line)

  var doors = List<Door>()
  if from.building() is some(building) and (is_inside or not @is_tidy) {
    for _ in 0..@rng.below(4) { doors.push(@add_door(building, from.floor)) }
  }

  if is_for_staff { return }
  @world.exits[(from, side)] = Exit { to, has_steps, doors }
  if not is_one_way {
    @world.exits[(to, side + 4)] = Exit { to: from, has_steps, doors }
  }
}

// Most rooms are numbered in order, but some take a letter after a number that's in use elsewhere.
fn Maker.add_door(edit self, building: Str, floor: Int) -> Door {
  count = @world.doors.count(door => door.building == building and door.number / 100 == floor)
  number = floor * 100 + count
  shared = floor * 100 + @rng.below(count + 1)
  lettered = Door { building, number: shared, label: "{shared}A" }
  is_lettered = @chance(15) and not @world.doors.has(lettered)
  door = if is_lettered { lettered } else { Door { building, number, label: "{number}" } }
  @say(if number % 4 == 0 { "room {door.label} Oak" } else { "room {door.label}" })
  @world.doors.push(door)
  door
}

fn Maker.add_entrance(edit self) {
  spot = @spots[@rng.below(15)]
  side = @rng.below(8)
  @say("entrance {spot.name()} from {sides[side]}")
  @world.entrances.push((spot, side))
}

fn Maker.add_sign(edit self) {
  name = "S{@world.signs.size}"
  spot = @spots[@rng.below(@spots.size)]
  side = @rng.below(8)
  lines = 1 + @rng.below(6)
  width = [7, 16, 40, 40][@rng.below(4)]
  @say("sign {name} at {spot.name()} facing {sides[side]} lines {lines} width {width}")
  @world.signs[name] = (spot, side, lines, width)
}
