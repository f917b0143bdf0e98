// The rule for choosing a route, written from NOTES.md. It judges whole routes, and shares nothing
// with the program's search.
import ./worlds { Room, Leg, Spot, World }

// Positions in `World.legs`.
type Route = List<Int>

// The meters walked until the route enters the room's building for the last time. If it's always in
// there, it's those until it last enters the floor, and if it's always on that, all of them.
fn walking(world: World, room: Room, route: Route) -> (Int, Int, Int) {
  var walked = 0, to_building = 0, to_floor = 0
  for position in route {
    leg = world.legs[position]
    walked += leg.meters
    if leg.rooms.has(room) { break }  // They've arrived, wherever this corridor ends.
    if not is_in_building(leg, room) { to_building = walked }
    if leg.from.floor != room.floor or leg.to.floor != room.floor { to_floor = walked }
  }

  if to_building > 0 { return (to_building, 0, 0) }
  if to_floor > 0 { (0, to_floor, 0) } else { (0, 0, walked) }
}

fn is_in_building(leg: Leg, room: Room) -> Bool {
  leg.from.building() == room.building and leg.to.building() == room.building
}

// Returns the best route from each spot that has one, and isn't the room's own. It tries every leg
// until nothing changes.
pub fn best_routes(world: World, room: Room, needs_step_free: Bool) -> Map<Spot, Route> {
  var best = Map<Spot, Route>()
  loop {
    var next = Map<Spot, Route>()
    for position, leg in world.legs {
      if world.is_at(leg.from, room) or (needs_step_free and leg.has_steps()) { continue }
      var route: Route = [position]
      if not world.arrives(leg, room) { route.extend(best.get(leg.to) else continue) }

      // On a tie, the leg that's first in the map stays.
      if next.get(leg.from) is some(other)
          and walking(world, room, other) <= walking(world, room, route) {
        continue
      }

      next[leg.from] = route
    }

    if next == best { return best }
    best = next
  }
}
