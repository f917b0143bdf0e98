// What `make` is proved to return.
part of plan

// Each sign has a face, whose limits are that sign's own.
pub spec fn Plan.fits_the_signs(self, campus: Campus) -> Bool {
  @faces.items.size == campus.signs.size
    and every id, sign in campus.signs { @faces.items[id].size == sign.size }
}

// On a sign or in a gap, a building's name stands for just those of its rooms that can be reached.
pub spec fn Plan.counts_the_open_rooms(self, campus: Campus) -> Bool {
  every position, room in @directory.rooms {
    @directory.counts(position) == is_open(campus, Goal.of(room))
  }
}

spec fn Plan.is_on_sign(
  self,
  campus: Campus,
  approach: Approach,
  pointer: Pointer,
  destination: Destination,
) -> Bool {
  any id, sign in campus.signs {
    sign.approach == approach
      and @faces.items.get(id) is some(face)
      and says(face.lines, pointer, destination)
  }
}

spec fn Plan.is_in_gap(
  self,
  approach: Approach,
  pointer: Pointer,
  destination: Destination,
) -> Bool {
  any gap in @gaps {
    gap.approach == approach and says(gap.lines, pointer, destination)
  }
}

// The arrow points along this way for a reader who comes from the approach's side, and the words
// say what the way is. Only a by-number elevator can do without its floor.
spec fn points_along(campus: Campus, approach: Approach, pointer: Pointer, id: WayId) -> Bool {
  way = campus.ways.get(Int(id)) else return false
  if (Int(approach.side) + 4 + Int(pointer.arrow)) % 8 != Int(way.direction) { return false }
  if way.kind == :level { return pointer.via is none and pointer.floor is none }
  if way.kind == :steps { return pointer.via == "steps" and pointer.floor is none }
  campus.places.get(Int(way.arrival.place)) is some(landing)
    and landing.floor is some(floor_id)
    and campus.floors.get(Int(floor_id)) is some(floor)
    and pointer.via == way.kind.name
    and (pointer.floor == floor.name or (way.is_by_number and pointer.floor is none))
}

// The room's route passes here, and the pointer shows its next step. It's marked exactly if the
// usual route from this place would go another way.
spec fn shows_route(
  campus: Campus,
  room: Room,
  mode: Mode,
  approach: Approach,
  pointer: Pointer,
) -> Bool {
  way = way_for(campus, room, mode, approach) else return false
  usual = found(campus, Goal.of(room), :usual)
  points_along(campus, approach, pointer, way)
    and pointer.is_marked == (next_way(usual, approach.place) != way)
}

// The words are the span's wording for a reader here.
spec fn is_named(
  campus: Campus,
  directory: Directory,
  approach: Approach,
  span: Span,
  words: Str,
) -> Bool {
  wording_at(campus, directory, approach, span) returns _
    and words == wording_at(campus, directory, approach, span)
}

// Whatever is on a sign here, or is listed as missing from one, is right for every room that it
// could be taken to include.
pub spec fn Plan.is_truthful_at(self, campus: Campus, approach: Approach) -> Bool {
  every pointer: Pointer, destination: Destination {
    if @is_on_sign(campus, approach, pointer, destination)
        or @is_in_gap(approach, pointer, destination) {
      is_named(campus, @directory, approach, destination.span, destination.words)
        and leads_to_its_rooms(campus, @directory, approach, pointer, destination.span)
    }
  }
}

spec fn leads_to_its_rooms(
  campus: Campus,
  directory: Directory,
  approach: Approach,
  pointer: Pointer,
  span: Span,
) -> Bool {
  directory.is_exact(span) and every position, room in directory.rooms {
    if directory.seems_to_include(span, position) {
      leads_either_way(campus, room, approach, pointer, span.form)
    }
  }
}

spec fn leads_either_way(
  campus: Campus,
  room: Room,
  approach: Approach,
  pointer: Pointer,
  form: Form,
) -> Bool {
  leads_to(campus, room, :usual, approach, pointer, form)
    or leads_to(campus, room, :step_free, approach, pointer, form)
}

spec fn leads_to(
  campus: Campus,
  room: Room,
  mode: Mode,
  approach: Approach,
  pointer: Pointer,
  form: Form,
) -> Bool {
  shows_route(campus, room, mode, approach, pointer)
    and way_for(campus, room, mode, approach) is some(way)
    and if leaves_out_floor(campus, pointer, way) {
      form is :room | :range and number_shows_landing(campus, room, way)
    }
}

spec fn leaves_out_floor(campus: Campus, pointer: Pointer, id: WayId) -> Bool {
  campus.ways.get(Int(id)) is some(way)
    and way.kind is :stairs | :elevator
    and pointer.floor is none
}

// The floor that the room's number shows is the one where this way ends.
spec fn number_shows_landing(campus: Campus, room: Room, id: WayId) -> Bool {
  room.number_shows_floor
    and campus.ways.get(Int(id)) is some(way)
    and campus.places.get(Int(way.arrival.place)) is some(landing)
    and landing.floor == room.floor
}

// The usual and the step-free routes to the room both pass here, and they part.
spec fn is_fork(campus: Campus, room: Room, approach: Approach) -> Bool {
  way_for(campus, room, :usual, approach) is some(usual)
    and way_for(campus, room, :step_free, approach) is some(step_free)
    and usual != step_free
}

spec fn way_for(campus: Campus, room: Room, mode: Mode, approach: Approach) -> WayId? {
  way_taken(campus, Goal.of(room), found(campus, Goal.of(room), mode), approach)
}

// What a visitor knows of their room. With a number or a building-wide name, they know its
// building.
pub type Clue = number | name

spec fn is_known_by(room: Room, clue: Clue) -> Bool {
  match clue {
    :number => room.number is not none
    :name => room.name is some(name) and name.scope is :building | :campus
  }
}

// A visitor who has only this clue can tell that words in this form are for their room.
spec fn can_read(campus: Campus, approach: Approach, room: Room, clue: Clue, form: Form) -> Bool {
  if clue == :number { return form != :lone_name }
  if room.name?.scope != :campus { return form is :name | :building }
  if is_in_building(campus, approach, room) { form == :name } else { form == :lone_name }
}

spec fn is_in_building(campus: Campus, approach: Approach, room: Room) -> Bool {
  campus.places.get(Int(approach.place)) is some(place)
    and place.floor is some(id)
    and campus.floors.get(Int(id)) is some(floor)
    and floor.building == room.building
}

// Wherever a route from an entrance turns, takes stairs or an elevator, or parts from the room's
// other route, its way is on a sign or the list of gaps. It's marked if it isn't the usual way.
// That holds for those who know only the room's number, and for those who know only its wide name.
pub spec fn Plan.guides_every_turn_at(self, campus: Campus, approach: Approach) -> Bool {
  every position, room in @directory.rooms {
    every mode: Mode, clue: Clue {
      if is_known_by(room, clue)
          and way_for(campus, room, mode, approach) is some(way)
          and (needs_telling(campus, approach, way) or is_fork(campus, room, approach)) {
        any pointer: Pointer, destination: Destination {
          (@is_on_sign(campus, approach, pointer, destination)
              or @is_in_gap(approach, pointer, destination))
            and destination.span.has(position)
            and can_read(campus, approach, room, clue, destination.span.form)
            and shows_route(campus, room, mode, approach, pointer)
        }
      }
    }
  }
}

// Where a room's routes part, nobody can read its usual line on a sign unless they can read its
// step-free line too. A range that only passes over the room counts as its usual line, but not as
// its step-free one.
pub spec fn Plan.holds_back_at(self, campus: Campus, approach: Approach) -> Bool {
  every position, room in @directory.rooms {
    every clue: Clue {
      if is_known_by(room, clue)
          and is_fork(campus, room, approach)
          and @signs_room(campus, approach, position, room, clue, is_marked: false) {
        @signs_room(campus, approach, position, room, clue, is_marked: true)
      }
    }
  }
}

spec fn Plan.signs_room(
  self,
  campus: Campus,
  approach: Approach,
  position: Int,
  room: Room,
  clue: Clue,
  is_marked: Bool,
) -> Bool {
  any pointer: Pointer, destination: Destination {
    @is_on_sign(campus, approach, pointer, destination)
      and (destination.span.has(position)
        or (not is_marked and @directory.passes_over(destination.span, position)))
      and can_read(campus, approach, room, clue, destination.span.form)
      and pointer.is_marked == is_marked
  }
}

// A room is listed for an entrance exactly if no route, or no step-free one, is found from there.
pub spec fn lists_every_barrier(
  campus: Campus,
  directory: Directory,
  unreachable: [Unreachable],
) -> Bool {
  every position, room in directory.rooms {
    every barrier: Barrier {
      is_listed(unreachable, barrier, position) == is_blocked(campus, Goal.of(room), barrier)
    }
  }
}

spec fn is_listed(unreachable: [Unreachable], barrier: Barrier, position: Int) -> Bool {
  any row in unreachable {
    row.barrier == barrier and any each in row.rooms { each.span.has(position) }
  }
}

// The rest is about the harm that these rules are there to prevent.

// Rule 3. A line with a building's name alone is right for each of that building's rooms that can
// be reached from any entrance. If it's marked, they all have a step-free route that way.
pub proof fn a_name_is_right_for_every_open_room(
  plan: Plan,
  campus: Campus,
  approach: Approach,
  pointer: Pointer,
  destination: Destination,
  position: Int,
  room: Room,
) {
  require plan.is_truthful_at(campus, approach), plan.counts_the_open_rooms(campus)
  require plan.is_on_sign(campus, approach, pointer, destination)
    or plan.is_in_gap(approach, pointer, destination)
  require plan.directory.rooms.get(position) == room, is_open(campus, Goal.of(room))
  require destination.span.form == :building
    and plan.directory.rooms.get(destination.span.first) is some(first)
    and first.building == room.building
  claim shows_route(campus, room, :step_free, approach, pointer)
    or (not pointer.is_marked and shows_route(campus, room, :usual, approach, pointer))
}

// Rule 4. A marked line points along a way from here that has no steps, and the room's step-free
// route goes on from there.
pub proof fn a_marked_line_avoids_steps(
  plan: Plan,
  campus: Campus,
  approach: Approach,
  pointer: Pointer,
  destination: Destination,
  position: Int,
) {
  require plan.is_truthful_at(campus, approach),
    plan.is_on_sign(campus, approach, pointer, destination)
  require pointer.is_marked, plan.directory.seems_to_include(destination.span, position)
  claim plan.directory.rooms.get(position) is some(room)
    and way_for(campus, room, :step_free, approach) is some(id)
    and points_along(campus, approach, pointer, id)
    and campus.ways.get(Int(id)) is some(way)
    and way.from == approach.place
    and way.kind is :level | :elevator
}

// A line with this pointer takes in the room, for a visitor who has this clue. At a gap, the
// missing text is taken to be up.
spec fn Plan.tells(
  self,
  campus: Campus,
  approach: Approach,
  position: Int,
  clue: Clue,
  pointer: Pointer,
) -> Bool {
  room = @directory.rooms.get(position) else return false
  any destination: Destination {
    (@is_on_sign(campus, approach, pointer, destination)
        or @is_in_gap(approach, pointer, destination))
      and @directory.seems_to_include(destination.span, position)
      and can_read(campus, approach, room, clue, destination.span.form)
  }
}

// Rule 7. At the place behind a room's door, no line could be taken to include that room.
pub proof fn no_sign_sends_a_visitor_on(
  plan: Plan,
  campus: Campus,
  approach: Approach,
  position: Int,
  pointer: Pointer,
  destination: Destination,
) {
  require plan.is_truthful_at(campus, approach)
  require plan.is_on_sign(campus, approach, pointer, destination)
    or plan.is_in_gap(approach, pointer, destination)
  require plan.directory.rooms.get(position) is some(room) and room.location == :at(approach.place)
  claim not plan.directory.seems_to_include(destination.span, position)
}

// A visitor takes their own kind of line, or the other kind if it's the only one.
spec fn Plan.may_follow(
  self,
  campus: Campus,
  approach: Approach,
  position: Int,
  clue: Clue,
  mode: Mode,
  pointer: Pointer,
) -> Bool {
  @tells(campus, approach, position, clue, pointer)
    and (pointer.is_marked == (mode == :step_free) or every other: Pointer {
      if @tells(campus, approach, position, clue, other) { other.is_marked == pointer.is_marked }
    })
}

// Rules 1, 2, 4, 8 and 9. A visitor who is on their route stays on it, whether they follow a line
// or find none that they can read and keep straight on. So they never circle, and never meet steps
// if they're avoiding them.
pub proof fn a_visitor_stays_on_the_route(
  plan: Plan,
  campus: Campus,
  approach: Approach,
  position: Int,
  clue: Clue,
  mode: Mode,
  way: WayId,
) {
  require plan.is_truthful_at(campus, approach), plan.guides_every_turn_at(campus, approach)
  require plan.counts_the_open_rooms(campus)
  require plan.directory.rooms.get(position) is some(room)
    and is_known_by(room, clue)
    and way_for(campus, room, mode, approach) == way
  claim every pointer: Pointer {
    if plan.may_follow(campus, approach, position, clue, mode, pointer) {
      points_along(campus, approach, pointer, way)
    }
  }

  // They're only left to pick a floor if they know the room's number, and it shows the right one.
  claim every pointer: Pointer {
    if plan.may_follow(campus, approach, position, clue, mode, pointer)
        and leaves_out_floor(campus, pointer, way) {
      clue == :number and number_shows_landing(campus, plan.directory.rooms[position], way)
    }
  }

  claim if needs_telling(campus, approach, way) {
    any pointer: Pointer {
      plan.may_follow(campus, approach, position, clue, mode, pointer)
    }
  }

  // The room can be reached, so its building's name takes it in.
  traffic.a_goal_with_a_route_is_open(
    campus,
    Goal.of(plan.directory.rooms[position]),
    mode,
    approach,
  )
  prove plan.directory.counts(position)
}
