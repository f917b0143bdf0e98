// Finds the way to a room from everywhere on the campus.
//
// A route gets to the room's building as soon as it can, then to its floor, and then to its door.
// That isn't always the shortest walk, but it sends all of a building's visitors the same way from
// afar, so that one line on a sign can serve them.
import ./campus { Campus, FloorId, PassageId, PlaceId, Way, WayId }

pub type Mode = usual | step_free

// The passage that a room lies along, and the floor that it's on.
pub data Goal { passage: PassageId, floor: FloorId }

// The meters that are left to reach the goal's building, then its floor, and then its door. A part
// only counts once those before it are 0, so that a tie isn't broken differently for each room.
type Distance = (Int, Int, Int)

pub data Step { way: WayId, remaining: Distance }

// The next step from each place, which is none if there's no route from there.
pub type Routes = SideTable<PlaceId, Step?>

fn Mode.allows(self, way: Way) -> Bool { self == :usual or way.kind.is_step_free }

// Returns how far is left at the start of `way`, if `after` is left at its end.
fn distance_before(campus: Campus, goal: Goal, way: Way, after: Distance) -> Distance {
  claim after < result

  building = campus.floors[goal.floor].building
  ends = [way.from, way.arrival.place]
  if ends.any(end => campus.building_at(end) != building) {
    (after.0 + way.length, 0, 0)
  } else if ends.any(end => campus.places[end].floor != goal.floor) {
    (after.0, after.1 + way.length, 0)
  } else {
    (after.0, after.1, after.2 + way.length)
  }
}

// The step starts at `place`, and either reaches the goal or leads to a place that's nearer to it.
spec fn is_progress(campus: Campus, goal: Goal, routes: Routes, place: Int, step: Step) -> Bool {
  way = campus.ways.get(Int(step.way)) else return false
  if Int(way.from) != place { return false }
  if way.passage == goal.passage { return true }
  routes.items.get(Int(way.arrival.place)) is some(some(next)) and next.remaining < step.remaining
}

spec fn always_progresses(campus: Campus, goal: Goal, routes: Routes) -> Bool {
  every place, entry in routes.items {
    if entry is some(step) { is_progress(campus, goal, routes, place, step) }
  }
}

spec fn avoids_stairs(campus: Campus, routes: Routes) -> Bool {
  every entry in routes.items {
    if entry is some(step) {
      campus.ways.get(Int(step.way)) is some(way) and way.kind != :stairs and way.kind != :steps
    }
  }
}

// This is Dijkstra's search, backward from the goal.
pub fn find(campus: Campus, goal: Goal, mode: Mode) -> Routes {
  claim always_progresses(campus, goal, result)
  claim if mode == :step_free { avoids_stairs(campus, result) }

  var routes = Routes.filled(campus.places, none), queue = Heap<(Distance, PlaceId)>()
  for id: WayId, way in campus.ways {
    invariant if mode == :step_free { avoids_stairs(campus, routes) }

    if way.passage != goal.passage or not mode.allows(way) { continue }
    step = Step { way: id, remaining: distance_before(campus, goal, way, (0, 0, 0)) }
    offer(edit routes, edit queue, way.from, step)
  }

  while queue.pop((a, b) => a < b) is some((distance, place)) {
    // A place's distance only ever falls, so a step that led somewhere nearer still does.
    invariant always_progresses(campus, goal, routes)

    best = routes[place] else panic("a place is queued when it's given a step")
    if best.remaining != distance { continue }
    for id in campus.places[place].ways_in {
      invariant routes[place] is some(now) and now.remaining <= distance

      way = campus.ways[id]
      if way.arrival.place != place { panic("a place's `ways_in` all arrive there") }
      if not mode.allows(way) { continue }
      step = Step { way: id, remaining: distance_before(campus, goal, way, distance) }
      offer(edit routes, edit queue, way.from, step)
    }
  }

  routes
}

// Keeps the step if it's the best from `place` so far. A tie goes to the way that's first in the
// map.
fn offer(edit routes: Routes, edit queue: Heap<(Distance, PlaceId)>, place: PlaceId, step: Step) {
  if routes[place] is some(best) and best.remaining <= step.remaining {
    if best.remaining == step.remaining and step.way < best.way { routes[place] = step }
    return
  }

  routes[place] = step
  queue.push((step.remaining, place), (a, b) => a < b)
}

// The step from `from` leads to `to`, and doesn't reach the goal on the way.
spec fn leads_to(campus: Campus, goal: Goal, routes: Routes, from: Int, to: Int) -> Bool {
  routes.items.get(from) is some(some(step))
    and campus.ways.get(Int(step.way)) is some(way)
    and way.passage != goal.passage
    and Int(way.arrival.place) == to
}

spec fn is_walk(campus: Campus, goal: Goal, routes: Routes, walk: [Int]) -> Bool {
  walk.size >= 2
    and every i in 1..walk.size { leads_to(campus, goal, routes, walk[i - 1], walk[i]) }
}

proof fn a_walk_gets_nearer(campus: Campus, goal: Goal, routes: Routes, walk: [Int]) {
  require always_progresses(campus, goal, routes), is_walk(campus, goal, routes, walk)
  claim routes.items.get(walk[0]) is some(some(first))
    and routes.items.get(walk[walk.size - 1]) is some(some(last))
    and last.remaining < first.remaining

  if walk.size > 2 {
    a_walk_gets_nearer(campus, goal, routes, walk[..walk.size - 1])
  }
}

// However many steps someone follows, they never come back to where they started.
pub proof fn no_route_is_a_circle(campus: Campus, goal: Goal, routes: Routes, walk: [Int]) {
  require always_progresses(campus, goal, routes), is_walk(campus, goal, routes, walk)
  claim walk[0] != walk[walk.size - 1]

  a_walk_gets_nearer(campus, goal, routes, walk)
}
