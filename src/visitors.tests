// Sends visitors through random campuses, and checks that they arrive and that each gap is real.
import ./map_file
import ./plan
import ./random_worlds
import ./route_model
import ./saved_worlds
import ./sign_reader { Reading, publish }
import ./walker { walk }
import ./worlds { World }

fn walk_from_entrances(world: World) {
  published = publish(world)
  by_name = published.read_by_name()
  for (spot, side) in world.entrances {
    reachable = world.rooms_in_reach(spot, false)
    step_free = world.rooms_in_reach(spot, true)
    for (rooms, needs_step_free) in [(reachable, false), (step_free, true)] {
      for room in rooms {
        if world.has_number(room) { walk(world, published, spot, side, room, needs_step_free) }
        if world.names.has(room) { walk(world, by_name, spot, side, room, needs_step_free) }
      }
    }

    cut_off = published.unreachable.get((spot, side, "no route"))
    stairs_only = published.unreachable.get((spot, side, "no step-free route"))
    expect (cut_off else Set()) == Set.of(world.rooms).difference(reachable)
    expect (stairs_only else Set()) == reachable.difference(step_free)
  }
}

test "every visitor finds their room from every entrance, or it's truly out of reach" (seed: u64) {
  walk_from_entrances(random_worlds.make(seed, is_tidy: false))
}

test "a visitor who knows only a wide name finds their room, or it's out of reach" (
  seed: u64,
  is_tidy: Bool,
) {
  walk_from_entrances(random_worlds.make_with_names(seed, is_tidy))
}

test "with by-number elevators, visitors find their rooms by number and by name" (
  seed: u64,
  is_tidy: Bool,
) {
  walk_from_entrances(random_worlds.make_with_names(seed, is_tidy).by_number())
}

test "the signs lead along exactly the route that the rule chooses" (seed: u64) {
  expect_the_best_routes(random_worlds.make(seed, is_tidy: false))
}

test "with by-number elevators, the signs lead along the route that the rule chooses" (seed: u64) {
  expect_the_best_routes(random_worlds.make(seed, is_tidy: false).by_number())
}

fn expect_the_best_routes(world: World) {
  published = publish(world)
  for index in 0..world.rooms.size by 10 {
    room = world.rooms[index]
    for needs_step_free in [false, true] {
      best = route_model.best_routes(world, room, needs_step_free)
      for (spot, side) in world.entrances {
        route = best.get(spot) else continue
        expect walk(world, published, spot, side, room, needs_step_free)
          == route.map(leg => copy world.legs[leg])
      }
    }
  }
}

const lone_arrow: Str = embed "../test/lone_arrow.map"

test "a visitor who takes a lone step-free arrow isn't sent in a circle" {
  walk_from_entrances(saved_worlds.read(lone_arrow))
}

test "every line leads to every room that it could be taken to include" (seed: u64) {
  world = random_worlds.make(seed, is_tidy: false)
  published = publish(world)
  for (spot, side), lines in published.signs {
    for line in lines {
      expect not line.rooms.is_empty()
      for room in line.with_inner_rooms { walk(world, published, spot, side, room, line.is_marked) }
    }
  }
}

test "nothing at the place behind a room's door points to that room" (seed: u64) {
  world = random_worlds.make(seed, is_tidy: false)
  published = publish(world)
  for (spot, room) in world.behind {
    for side in 0..8 {
      printed: [Reading] = published.signs.get((spot, side)) else []
      missing: [Reading] = published.gaps.get((spot, side)) else []
      expect (printed + missing).all(line => not line.with_inner_rooms.has(room))
    }
  }
}

// A plan that called every spot a gap would keep all of the proved rules, so this rules that out.
test "a gap is only reported where a sign is needed, and a large sign closes it" (seed: u64) {
  expect_only_needed_gaps(random_worlds.make(seed, is_tidy: false))
}

test "with wide names, every gap needs a sign, and a large sign closes it" (seed: u64) {
  expect_only_needed_gaps(random_worlds.make_with_names(seed, is_tidy: false))
}

test "with by-number elevators, every gap needs a sign, and a large sign closes it" (seed: u64) {
  expect_only_needed_gaps(random_worlds.make_with_names(seed, is_tidy: false).by_number())
}

fn expect_only_needed_gaps(take world: World) {
  published = publish(world)
  for (spot, side), missing in published.gaps {
    printed: [Reading] = published.signs.get((spot, side)) else []
    is_fork = (printed + missing).any(line => line.is_marked)
    expect is_fork
      or missing.all(
        line => line.turn != 0
          or (line.via else "").contains("to floor")
          or (world.is_by_number and line.via == "elevator")
      )
    world.add_large_sign(spot, side)
  }

  expect plan.make(map_file.parse(world.text)).gaps.is_empty()
}

test "at a bend, someone who takes the only way on does what the missing text says" (seed: u64) {
  var world = random_worlds.make(seed, is_tidy: false)

  // Only people who start at an entrance ever have to turn around, so this adds some along
  // passages.
  for index in 0..world.legs.size by 10 {
    leg = world.legs[index]
    world.add_entrance(leg.to, leg.arrival_side)
  }

  published = publish(world)
  for (spot, side) in published.bends {
    var turns = List<Int>()
    for turn in 0..8 {
      if turn != 4 and world.exits.has((spot, (side + 4 + turn) % 8)) { turns.push(turn) }
    }

    for line in published.gaps[(spot, side)] { expect turns == [line.turn] and line.via is none }
  }
}
