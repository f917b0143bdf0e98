// Finds the way to a room from everywhere on the campus.
//
// A route gets to the room's building as soon as it can, then to its floor, and then to its door.
// It has only got to one when it enters it for the last time. That isn't always the shortest walk,
// but it sends all of a building's visitors the same way from afar, so that one line on a sign can
// serve them.
import ./campus { Approach, Campus, FloorId, Location, PlaceId, Room, Way, WayId }

part routes_rules

pub type Mode = usual | step_free

// Where a room is, and the floor that it's on.
pub data Goal { location: Location, floor: FloorId }

pub fn Goal.of(room: Room) -> Goal { Goal { location: room.location, floor: room.floor } }

pub fn Goal.is_at(self, place: PlaceId) -> Bool { @location is :at(own) and own == place }

pub fn Goal.is_reached_by(self, way: Way) -> Bool {
  match @location {
    :along(passage) => way.passage == passage
    :at(place) => way.arrival.place == place
  }
}

// The meters that are left to reach the goal's building, then its floor, and then its door. A part
// only counts once those before it are 0, so that a tie isn't broken differently for each room.
type Distance = (Int, Int, Int)

pub data Step { way: WayId, remaining: Distance }

// The next step from each place, which is none if the goal is there, or there's no route.
pub type Routes = SideTable<PlaceId, Step?>

fn Goal.allows(self, mode: Mode, way: Way) -> Bool {
  not @is_at(way.from) and (mode == :usual or way.kind.is_step_free)
}

// Returns how far is left at the start of `way`, if `after` is left at its end.
fn distance_before(campus: Campus, goal: Goal, way: Way, after: Distance) -> Distance {
  claim after < result
  claim result == measure(campus, goal, way, after)

  building = campus.floors[goal.floor].building
  ends = [way.from, way.arrival.place]

  // Visitors have arrived once they're in the room's own corridor, wherever that ends.
  can_leave = goal.location != :along(way.passage)

  // Testing `after` first would skip reading the places, but measured 10% slower on a large campus.
  if (can_leave and ends.any(end => campus.building_at(end) != building)) or after.0 > 0 {
    (after.0 + way.length, 0, 0)
  } else if (can_leave and ends.any(end => campus.places[end].floor != goal.floor)) or after.1 > 0 {
    (after.0, after.1 + way.length, 0)
  } else {
    (after.0, after.1, after.2 + way.length)
  }
}

// This is Dijkstra's search, backward from the goal.
pub fn find(campus: Campus, goal: Goal, mode: Mode) -> Routes {
  claim always_progresses(campus, goal, result)
  claim if mode == :step_free { avoids_stairs(campus, result) }
  claim if campus.lists_every_way() { are_best(campus, goal, mode, result) }

  var routes = Routes.filled(campus.places, none), queue = Heap<(Distance, PlaceId)>()
  for id: WayId, way in campus.ways {
    invariant has_tried_or_queued(campus, goal, mode, routes, queue.items(), none)

    if not goal.is_reached_by(way) or not goal.allows(mode, way) { continue }
    step = Step { way: id, remaining: distance_before(campus, goal, way, (0, 0, 0)) }
    offer(edit routes, edit queue, way.from, step)
  }

  while queue.pop((a, b) => a < b) is some((distance, place)) {
    // A place's distance only ever falls, so a step that led somewhere nearer still does.
    invariant always_progresses(campus, goal, routes)
    invariant has_tried_last_steps(campus, goal, mode, routes, campus.ways.size)
    invariant if campus.lists_every_way() {
      has_tried_or_queued(campus, goal, mode, routes, queue.items(), none)
    }

    best = routes[place] else panic("a place is queued when it's given a step")
    if best.remaining != distance { continue }
    for index, id in campus.places[place].ways_in {
      // A step's distance may be out of date, but it's never less than its route really takes.
      invariant never_understates(campus, goal, routes)
      invariant routes[place] is some(now) and now.remaining == distance
      invariant if campus.lists_every_way() {
        has_tried_or_queued(campus, goal, mode, routes, queue.items(), place)
      }

      invariant every done in campus.places[place].ways_in[..index] {
        is_no_better(campus, goal, mode, routes, Int(done), distance)
      }

      way = campus.ways[id]
      if way.arrival.place != place { panic("a place's `ways_in` all arrive there") }
      if not goal.allows(mode, way) { continue }
      step = Step { way: id, remaining: distance_before(campus, goal, way, distance) }
      offer(edit routes, edit queue, way.from, step)
    }
  }

  routes
}

// Keeps the step if it's the best from `place` so far. A tie goes to the way that's first in the
// map.
fn offer(edit routes: Routes, edit queue: Heap<(Distance, PlaceId)>, place: PlaceId, step: Step) {
  if routes[place] is some(best) and best.remaining <= step.remaining {
    if best.remaining == step.remaining and step.way < best.way { routes[place] = step }
    return
  }

  routes[place] = step
  queue.push((step.remaining, place), (a, b) => a < b)
}
