// The rule for choosing a route, written from NOTES.md. It judges whole routes, and shares nothing
// with the program's search.
import ./worlds { Door, Leg, Spot, World }

// Positions in `World.legs`.
type Route = List<Int>

// The meters walked outside the room's building, then those off its floor before the route first
// goes outside, and then those before it first leaves that floor.
fn walking(world: World, door: Door, route: Route) -> (Int, Int, Int) {
  var outside = 0, off_floor = 0, on_floor = 0
  for position in route {
    leg = world.legs[position]
    if not is_in_building(leg, door) {
      outside += leg.meters
    } else if leg.from.floor != door.floor or leg.to.floor != door.floor {
      if outside == 0 { off_floor += leg.meters }
    } else if outside == 0 and off_floor == 0 {
      on_floor += leg.meters
    }
  }

  (outside, off_floor, on_floor)
}

fn is_in_building(leg: Leg, door: Door) -> Bool {
  leg.from.building() == door.building and leg.to.building() == door.building
}

// Returns the best route from each spot that has one, and isn't the room's own. It tries every leg
// until nothing changes.
pub fn best_routes(world: World, door: Door, needs_step_free: Bool) -> Map<Spot, Route> {
  var best = Map<Spot, Route>()
  loop {
    var next = Map<Spot, Route>()
    for position, leg in world.legs {
      if world.is_at(leg.from, door) or (needs_step_free and leg.has_steps()) { continue }
      var route: Route = [position]
      if not world.arrives(leg, door) { route.extend(best.get(leg.to) else continue) }

      // On a tie, the leg that's first in the map stays.
      if next.get(leg.from) is some(other)
          and walking(world, door, other) <= walking(world, door, route) {
        continue
      }

      next[leg.from] = route
    }

    if next == best { return best }
    best = next
  }
}
