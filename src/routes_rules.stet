// What `find` is proved to return, and what follows from that for a whole route.
part of routes

spec fn reaches(goal: Goal, way: Way) -> Bool {
  goal.location == :along(way.passage) or goal.location == :at(way.arrival.place)
}

// The step starts at `place`, where the goal isn't, and either reaches the goal or leads to a place
// that's nearer to it.
spec fn is_progress(campus: Campus, goal: Goal, routes: Routes, place: Int, step: Step) -> Bool {
  way = campus.ways.get(Int(step.way)) else return false
  if Int(way.from) != place or goal.location == :at(way.from) { return false }
  if reaches(goal, way) { return true }
  routes.items.get(Int(way.arrival.place)) is some(some(next)) and next.remaining < step.remaining
}

pub spec fn always_progresses(campus: Campus, goal: Goal, routes: Routes) -> Bool {
  every place, entry in routes.items {
    if entry is some(step) { is_progress(campus, goal, routes, place, step) }
  }
}

pub spec fn avoids_stairs(campus: Campus, routes: Routes) -> Bool {
  every entry in routes.items {
    if entry is some(step) {
      campus.ways.get(Int(step.way)) is some(way) and way.kind != :stairs and way.kind != :steps
    }
  }
}

// The step from `from` leads to `to`, and doesn't reach the goal on the way.
spec fn leads_to(campus: Campus, goal: Goal, routes: Routes, from: Int, to: Int) -> Bool {
  routes.items.get(from) is some(some(step))
    and campus.ways.get(Int(step.way)) is some(way)
    and not reaches(goal, way)
    and Int(way.arrival.place) == to
}

spec fn is_walk(campus: Campus, goal: Goal, routes: Routes, walk: [Int]) -> Bool {
  walk.size >= 2
    and every i in 1..walk.size { leads_to(campus, goal, routes, walk[i - 1], walk[i]) }
}

proof fn a_walk_gets_nearer(campus: Campus, goal: Goal, routes: Routes, walk: [Int]) {
  require always_progresses(campus, goal, routes), is_walk(campus, goal, routes, walk)
  claim routes.items.get(walk[0]) is some(some(first))
    and routes.items.get(walk[walk.size - 1]) is some(some(last))
    and last.remaining < first.remaining

  if walk.size > 2 {
    a_walk_gets_nearer(campus, goal, routes, walk[..walk.size - 1])
  }
}

// However many steps someone follows, they never come back to where they started.
pub proof fn no_route_is_a_circle(campus: Campus, goal: Goal, routes: Routes, walk: [Int]) {
  require always_progresses(campus, goal, routes), is_walk(campus, goal, routes, walk)
  claim walk[0] != walk[walk.size - 1]

  a_walk_gets_nearer(campus, goal, routes, walk)
}

// The rule for measuring a route: its length if it starts with `way`, and `after` is left from
// there.
spec fn measure(campus: Campus, goal: Goal, way: Way, after: (Int, Int, Int)) -> (Int, Int, Int) {
  if after.0 > 0 or is_outside(campus, goal, :building, way) { return (after.0 + way.length, 0, 0) }
  if after.1 > 0 or is_outside(campus, goal, :floor, way) {
    return (after.0, after.1 + way.length, 0)
  }

  (after.0, after.1, after.2 + way.length)
}

type Area = building | floor

// One of the way's ends is outside the goal's building, or off its floor. The room's own corridor
// is on its floor, wherever it ends.
spec fn is_outside(campus: Campus, goal: Goal, area: Area, way: Way) -> Bool {
  if goal.location == :along(way.passage) { return false }
  match area {
    :building => not is_in_building(campus, goal, way.from)
      or not is_in_building(campus, goal, way.arrival.place)
    :floor =>
      not is_on_floor(campus, goal, way.from) or not is_on_floor(campus, goal, way.arrival.place)
  }
}

spec fn is_on_floor(campus: Campus, goal: Goal, id: PlaceId) -> Bool {
  campus.places.get(Int(id)) is some(place) and place.floor == goal.floor
}

spec fn is_in_building(campus: Campus, goal: Goal, id: PlaceId) -> Bool {
  place = campus.places.get(Int(id)) else return false
  floor = place.floor else return false
  campus.floors.get(Int(floor)) is some(here)
    and campus.floors.get(Int(goal.floor)) is some(there)
    and here.building == there.building
}

spec fn may_take(goal: Goal, mode: Mode, way: Way) -> Bool {
  if goal.location == :at(way.from) { return false }  // The route has ended there.
  mode == :usual or (way.kind != :stairs and way.kind != :steps)
}

// Either this way isn't allowed, or the step from its start is at least as good as taking it with
// `after` left to go. On a tie, the step's way is no later in the map.
spec fn is_no_better(
  campus: Campus,
  goal: Goal,
  mode: Mode,
  routes: Routes,
  id: Int,
  after: Distance,
) -> Bool {
  way = campus.ways.get(id) else return false
  if not may_take(goal, mode, way) { return true }
  length = measure(campus, goal, way, after)
  routes.items.get(Int(way.from)) is some(some(best))
    and (best.remaining < length or (best.remaining == length and Int(best.way) <= id))
}

// What's left of the route after this step, if it goes on to the goal.
spec fn length_by(campus: Campus, goal: Goal, routes: Routes, step: Step) -> (Int, Int, Int)? {
  way = try campus.ways.get(Int(step.way))
  if reaches(goal, way) { return measure(campus, goal, way, (0, 0, 0)) }
  some(some(next)) = routes.items.get(Int(way.arrival.place)) else return none
  measure(campus, goal, way, next.remaining)
}

// Each step has its route's true length, and no other step would be better.
pub spec fn are_best(campus: Campus, goal: Goal, mode: Mode, routes: Routes) -> Bool {
  has_tried_last_steps(campus, goal, mode, routes, campus.ways.size)
    and has_tried_or_queued(campus, goal, mode, routes, [], none)
    and every entry in routes.items {
      if entry is some(step) { length_by(campus, goal, routes, step) == step.remaining }
    }
}

spec fn never_understates(campus: Campus, goal: Goal, routes: Routes) -> Bool {
  every entry in routes.items {
    if entry is some(step) {
      length_by(campus, goal, routes, step) is some(length)
        and (0, 0, 0) < length
        and length <= step.remaining
    }
  }
}

// None of the first `count` ways is a better step straight to the goal.
spec fn has_tried_last_steps(
  campus: Campus,
  goal: Goal,
  mode: Mode,
  routes: Routes,
  count: Int,
) -> Bool {
  every id, way in campus.ways {
    if id < count and reaches(goal, way) { is_no_better(campus, goal, mode, routes, id, (0, 0, 0)) }
  }
}

// No way into a place that has a route is a better step, unless that place is queued or `current`.
spec fn has_tried_or_queued(
  campus: Campus,
  goal: Goal,
  mode: Mode,
  routes: Routes,
  queue: [(Distance, PlaceId)],
  current: PlaceId?,
) -> Bool {
  every id, way in campus.ways {
    if routes.items.get(Int(way.arrival.place)) is some(some(next)) {
      way.arrival.place == current
        or queue.has((next.remaining, way.arrival.place))
        or is_no_better(campus, goal, mode, routes, id, next.remaining)
    }
  }
}

// These ways follow one another, are all allowed, and end by reaching the goal.
spec fn is_route(campus: Campus, goal: Goal, mode: Mode, ids: [Int]) -> Bool {
  if ids.size == 0 { return false }
  way = campus.ways.get(ids[0]) else return false
  if not may_take(goal, mode, way) { return false }
  if ids.size == 1 { return reaches(goal, way) }
  campus.ways.get(ids[1]) is some(next)
    and next.from == way.arrival.place
    and is_route(campus, goal, mode, ids[1..])
}

spec fn length_of(campus: Campus, goal: Goal, ids: [Int]) -> (Int, Int, Int) {
  if ids.size == 0 { return (0, 0, 0) }
  way = campus.ways.get(ids[0]) else return (0, 0, 0)
  measure(campus, goal, way, length_of(campus, goal, ids[1..]))
}

spec fn stays_in(campus: Campus, goal: Goal, area: Area, ids: [Int]) -> Bool {
  every id in ids {
    campus.ways.get(id) is some(way) and not is_outside(campus, goal, area, way)
  }
}

// All the walking until the route has entered the area for the last time.
spec fn meters_to(campus: Campus, goal: Goal, area: Area, ids: [Int]) -> Int {
  claim result >= 0

  if ids.size == 0 or stays_in(campus, goal, area, ids) { return 0 }
  way = campus.ways.get(ids[0]) else return 0
  way.length + meters_to(campus, goal, area, ids[1..])
}

// A route gains nothing by entering the goal's building or floor, if it has to leave again.
pub proof fn only_the_last_entry_counts(campus: Campus, goal: Goal, mode: Mode, ids: [Int]) {
  require is_route(campus, goal, mode, ids)
  claim length_of(campus, goal, ids).0 == meters_to(campus, goal, :building, ids)
  claim if stays_in(campus, goal, :building, ids) {
    length_of(campus, goal, ids).1 == meters_to(campus, goal, :floor, ids)
  }

  if ids.size > 1 { only_the_last_entry_counts(campus, goal, mode, ids[1..]) }
}

// Wherever any route starts, one is found. It's no longer, and on a tie its first way is no later
// in the map.
pub proof fn no_route_is_better(
  campus: Campus,
  goal: Goal,
  mode: Mode,
  routes: Routes,
  ids: [Int],
) {
  require are_best(campus, goal, mode, routes), is_route(campus, goal, mode, ids)
  claim campus.ways.get(ids[0]) is some(first)
    and routes.items.get(Int(first.from)) is some(some(found))
    and found.remaining <= length_of(campus, goal, ids)
    and (found.remaining < length_of(campus, goal, ids) or Int(found.way) <= ids[0])

  if ids.size > 1 { no_route_is_better(campus, goal, mode, routes, ids[1..]) }
}

// What `find` returns, for claims about the code that calls it.
pub spec fn found(campus: Campus, goal: Goal, mode: Mode) -> Routes {
  claim always_progresses(campus, goal, result)
  claim if mode == :step_free { avoids_stairs(campus, result) }
  claim if campus.lists_every_way() and find(campus, goal, mode) returns _ {
    are_best(campus, goal, mode, result)
  }

  if find(campus, goal, mode) returns _ { find(campus, goal, mode) } else { Routes { items: [] } }
}

pub spec fn next_way(routes: Routes, place: PlaceId) -> WayId? {
  if routes.items.get(Int(place)) is some(some(step)) { step.way } else { none }
}

// Where the step from this approach arrives, unless it reaches the goal.
pub spec fn next_approach(campus: Campus, goal: Goal, routes: Routes, from: Approach) -> Approach? {
  way = try campus.ways.get(Int(try next_way(routes, from.place)))
  if reaches(goal, way) { none } else { way.arrival }
}

// Where someone is after following `count` steps, unless their route has ended.
pub spec fn approach_after(
  campus: Campus,
  goal: Goal,
  routes: Routes,
  start: Approach,
  count: Int,
) -> Approach? {
  claim if result is not none { result == start or next_way(routes, start.place) is not none }

  if count <= 0 { return start }
  next_approach(campus, goal, routes, try approach_after(campus, goal, routes, start, count - 1))
}

// Unlike an Int, this count has no limit.
pub spec data Steps { count: Int }

// The route from some entrance passes this approach.
pub spec fn passes(campus: Campus, goal: Goal, routes: Routes, approach: Approach) -> Bool {
  any entrance in campus.entrances {
    any steps: Steps {
      approach_after(campus, goal, routes, entrance, steps.count) == approach
    }
  }
}

// The way that visitors take from this approach, if any come there.
pub spec fn way_taken(campus: Campus, goal: Goal, routes: Routes, approach: Approach) -> WayId? {
  if passes(campus, goal, routes, approach) { next_way(routes, approach.place) } else { none }
}
