// Walks one visitor through a world, by nothing but what sign_reader.tests has read.
import ./sign_reader { Published, Reading }
import ./worlds { Leg, Room, Spot, World }

// Returns the line for this room, and checks that no other line of its kind disagrees with it.
pub fn line_for(lines: [Reading], room: Room, is_marked: Bool) -> (Int, Text?)? {
  found = lines.filter_map(line => {
    if line.is_marked == is_marked and line.rooms.has(room) {
      some((line.turn, line.via_for(room)))
    } else {
      none
    }
  })

  first = try found.first()
  expect found.all(other => other == first)
  first
}

// A visitor prefers their own kind of line, but takes the other if it's the only one. At a reported
// gap they're told what the list says is missing. With no line at all, there's no advice.
fn advice_at(
  published: Published,
  spot: Spot,
  side: Int,
  room: Room,
  needs_step_free: Bool,
) -> (Int, Text?)? {
  key = (spot, side)
  printed: [Reading] = published.signs.get(key) else []
  missing: [Reading] = published.gaps.get(key) else []

  // A marked number may be up while the same number, with its name, is missing.
  if line_for(missing, room, true) is not none and line_for(printed, room, true) is none {
    expect printed.all(line => line.is_marked or not line.with_inner_rooms.has(room))
  }

  lines = printed + missing
  advice = line_for(lines, room, needs_step_free) else line_for(lines, room, not needs_step_free)

  // Someone who takes a range to include its inner rooms goes the same way.
  including = lines.filter(line => line.with_inner_rooms.has(room))
  is_marked = if including.any(line => line.is_marked == needs_step_free) {
    needs_step_free
  } else {
    not needs_step_free
  }

  expect including.all(
    line => line.is_marked != is_marked
      or (line.turn, line.via_for(room)) == (advice else (0, line.via))
  )
  advice
}

// Walks from a spot that was entered from `start_side`, and fails the test unless it gets there.
pub fn walk(
  world: World,
  published: Published,
  start: Spot,
  start_side: Int,
  room: Room,
  needs_step_free: Bool,
) -> ignorable List<Leg> {
  var spot = start, side = start_side, seen = Set<(Spot, Int)>(), walked = List<Leg>()
  while not world.is_at(spot, room) {
    expect seen.add((spot, side))
    advice = advice_at(published, spot, side, room, needs_step_free)
    (turn, via) = advice else (0, none)
    legs = world.exits.get((spot, (side + 4 + turn) % 8)) else panic("{room} hits a wall at {spot}")

    // A line has to say what its passage is, and nobody takes stairs or an elevator untold.
    leg = legs.first_where(each => each.via == via or (advice is none and not each.is_shaft()))
      else panic("{room} isn't told the right passage or floor at {spot}")
    expect not (needs_step_free and leg.has_steps())
    walked.push(leg)
    if leg.rooms.has(room) { break }
    spot = leg.to
    side = leg.arrival_side
  }

  walked
}
