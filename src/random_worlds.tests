// Makes up campuses from a seed.
import random
import ./worlds { Room, Spot, World, sides }

// How far east and north each direction goes.
const offsets: List<(Int, Int)> = [
  (0, 1),
  (1, 1),
  (1, 0),
  (1, -1),
  (0, -1),
  (-1, -1),
  (-1, 0),
  (-1, 1),
]

fn neighbor(spot: Spot, side: Int) -> Spot {
  Spot { ..spot, x: spot.x + offsets[side].0, y: spot.y + offsets[side].1 }
}

type Maker {
  rng: random.Rng,
  is_tidy: Bool,
  world: World = World {},
  spots: List<Spot> = [],
  used_sides: Set<(Spot, Int)> = Set(),
  // How each building numbers most of its rooms.
  numberings: Map<Text, Numbering> = Map(),
}

// On floor 2, these give 203, W203, M03 and 2.3.
type Numbering = hundreds | wing | lettered_floors | dotted

// In a tidy campus, each building can be walked from end to end without steps or going outside.
pub fn make(seed: u64, is_tidy: Bool) -> World {
  var maker = Maker { rng: random.new(seed), is_tidy }
  for floor in 1..=3 {
    for x in 0..5 {
      if x == 2 and floor > 1 { continue }
      for y in 0..3 { maker.add_spot(Spot { x, y, floor }) }
    }
  }

  maker.add_shaft(Spot { x: 0, y: 0, floor: 1 }, 6, "stairs")
  maker.add_shaft(Spot { x: 4, y: 2, floor: 1 }, 2, "stairs")
  if is_tidy or maker.chance(70) {
    maker.add_shaft(Spot { x: 1, y: 2, floor: 1 }, 0, "elevator")
  }

  if is_tidy or maker.chance(70) {
    maker.add_shaft(Spot { x: 4, y: 0, floor: 1 }, 2, "elevator")
  }

  spots = maker.spots
  for spot in spots {
    for side in 0..4 { maker.add_corridor(spot, side, maker.far_end(spot, side)) }
  }

  for _ in 0..=maker.rng.below(3) { maker.add_entrance() }
  percent_signed = [30, 100, 200][maker.rng.below(3)]
  for _ in 0..spots.size * 8 * percent_signed / 100 { maker.add_sign() }
  maker.world
}

pub fn make_with_names(seed: u64, is_tidy: Bool) -> World {
  make(seed, is_tidy).with_wide_names(seed)
}

fn Maker.chance(edit self, percent: Int) -> Bool { @rng.below(100) < percent }

fn Maker.say(edit self, line: Str) { @world.text.add("{line}\n") }

fn Maker.heading(edit self, spot: Spot) {
  @say(
    if spot.building() is some(name) { "building {name}\nfloor {spot.floor}" } else { "outdoors" }
  )
}

fn Maker.add_spot(edit self, spot: Spot) {
  @heading(spot)
  @say("places {spot.name()}")
  @spots.push(spot)
}

fn Maker.add_shaft(edit self, bottom: Spot, usual_side: Int, kind: Str) {
  var line = Text(kind), landings = List<(Spot, Int)>()
  for floor in 1..=3 {
    if floor == 2 and not @is_tidy and @chance(15) { continue }
    landing = Spot { ..bottom, floor }
    side = if @chance(60) { @outer_side(bottom) } else { usual_side }
    line.add(" {landing.name()} {sides[side]}")
    landings.push((landing, side))
  }

  @say(line)
  @world.connect_landings(kind, landings)
}

// Picks a side of a spot on the ground that no corridor will want.
fn Maker.outer_side(edit self, spot: Spot) -> Int {
  loop {
    side = @rng.below(8)
    if not @spots.has(neighbor(spot, side)) { return side }
  }
}

// A corridor usually goes to the next spot, but some climb a floor or bridge the two buildings.
fn Maker.far_end(edit self, from: Spot, side: Int) -> Spot {
  next = neighbor(from, side)
  if @is_tidy { return next }
  if next.x == 2 and next.floor > 1 and @chance(15) { return Spot { ..next, x: 3 } }
  if @chance(8) { Spot { ..next, floor: next.floor + 1 } } else { next }
}

fn Maker.add_corridor(edit self, near: Spot, outward: Int, far: Spot) {
  is_inside = near.building() is not none and near.building() == far.building()
  is_plain = @is_tidy and is_inside
  percent = if outward % 2 == 1 { 20 } else if @is_tidy { 100 } else { 85 }
  if not @spots.has(far) or not @chance(percent) or not @used_sides.add((far, outward + 4)) {
    return
  }

  has_steps = not is_plain and @chance(20)
  is_one_way = not is_plain and @chance(10)
  is_for_staff = not is_plain and @chance(4)
  is_door = @chance(20)
  (from, side, to) = if is_door and @chance(50) {
    (far, outward + 4, near)
  } else {
    (near, outward, far)
  }

  meters = if is_door { 1 } else { 10 + 10 * @rng.below(3) }
  var line = if is_door {
    "door {from.name()} {sides[side]} {to.name()}"
  } else {
    "corridor {from.name()} {sides[side]} {meters} {to.name()}"
  }

  if has_steps {
    line.add(" steps")
  } else if from.floor != to.floor or @chance(10) {
    line.add(" ramp")
  }

  if is_one_way { line.add(" one-way") }
  if is_for_staff { line.add(" staff") }
  home = if is_door or @chance(30) { to } else { from }
  @heading(home)
  @say(line)

  var rooms = List<Room>()
  if home.building() is some(building) and (is_inside or not @is_tidy) {
    for _ in 0..@rng.below(4) {
      room = @add_room(building, home.floor)
      if is_door { @world.behind.add((to, room)) } else { rooms.push(room) }
    }
  }

  if not is_for_staff {
    @world.connect(from, side, to, meters, rooms, has_steps, is_one_way)
  }
}

// Most rooms are numbered in order, but some add a letter or ".1" to a number that's in use
// elsewhere.
fn Maker.add_room(edit self, building: Str, floor: Int) -> Room {
  numbering = @numbering_in(building)
  count = @world.rooms.count(room => room.building == building and room.floor == floor)
  var extra = numbering.room(building, floor, @rng.below(count + 1), "A")
  if @chance(30) {
    prefix = "{extra.label.trim_suffix("A")}."
    extra = Room { building, floor, prefix, number: 1, label: "{prefix}1" }
  }

  is_extra = @chance(20) and not @world.rooms.has(extra)
  room = if is_extra { extra } else { numbering.room(building, floor, count, "") }
  typed = if @chance(20) { room.label.lower_ascii() } else { room.label }
  name = if @chance(30) { `'<R&D> "Lab"'` } else { "Oak" }
  @say(if count % 4 == 0 { "room {typed} {name}" } else { "room {typed}" })
  @world.rooms.push(room)
  room
}

fn Maker.numbering_in(edit self, building: Str) -> Numbering {
  drawn = Numbering.all[@rng.below(Numbering.all.size)]
  if @chance(10) { drawn } else { @numberings.get_or_insert(building, drawn) }
}

fn Numbering.room(self, building: Str, floor: Int, index: Int, suffix: Str) -> Room {
  (prefix, number, digits) = match self {
    :hundreds => (Text(""), floor * 100 + index, 3)
    :wing => (Text("W"), floor * 100 + index, 3)
    :lettered_floors => (Text(["G", "M", "T"][floor - 1]), index, 2)
    :dotted => ("{floor}.", index, 1)
  }

  Room { building, floor, prefix, number, label: "{prefix}{number.zero_pad(digits)}{suffix}" }
}

fn Maker.add_entrance(edit self) {
  spot = @spots[@rng.below(15)]
  @world.add_entrance(spot, @rng.below(8))
}

fn Maker.add_sign(edit self) {
  name = "S{@world.signs.size}"
  spot = @spots[@rng.below(@spots.size)]
  side = @rng.below(8)
  lines = 1 + @rng.below(6)
  width = [7, 16, 40, 40][@rng.below(4)]
  @say("sign {name} at {spot.name()} facing {sides[side]} lines {lines} width {width}")
  @world.signs[name] = (spot, side, lines, width)
}
