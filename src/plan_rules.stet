// What `make` is proved to return.
part of plan

// Each sign has a face, whose limits are that sign's own.
pub spec fn Plan.fits_the_signs(self, campus: Campus) -> Bool {
  @faces.items.size == campus.signs.size
    and every id, sign in campus.signs { @faces.items[id].size == sign.size }
}

spec fn Plan.is_on_sign(
  self,
  campus: Campus,
  approach: Approach,
  pointer: Pointer,
  destination: Destination,
) -> Bool {
  any id, sign in campus.signs {
    sign.approach == approach
      and @faces.items.get(id) is some(face)
      and says(face.lines, pointer, destination)
  }
}

spec fn Plan.is_in_gap(
  self,
  approach: Approach,
  pointer: Pointer,
  destination: Destination,
) -> Bool {
  any gap in @gaps {
    gap.approach == approach and says(gap.lines, pointer, destination)
  }
}

// The arrow points along this way for a reader who comes from the approach's side, and the words
// say what the way is.
spec fn points_along(campus: Campus, approach: Approach, pointer: Pointer, id: WayId) -> Bool {
  way = campus.ways.get(Int(id)) else return false
  if (Int(approach.side) + 4 + Int(pointer.arrow)) % 8 != Int(way.direction) { return false }
  if way.kind == :level { return pointer.via is none }
  if way.kind == :steps { return pointer.via == "steps" }
  campus.places.get(Int(way.arrival.place)) is some(landing)
    and landing.floor is some(floor_id)
    and campus.floors.get(Int(floor_id)) is some(floor)
    and pointer.via == "{way.kind.name} to floor {floor.name}"
}

// A route to the room passes here, and the pointer shows the next step of the room's step-free
// route if it's marked, or else of its usual one.
spec fn is_right_for(campus: Campus, room: Room, approach: Approach, pointer: Pointer) -> Bool {
  goal = Goal.of(room)
  usual = found(campus, goal, :usual)
  step_free = found(campus, goal, :step_free)
  way = next_way(if pointer.is_step_free { step_free } else { usual }, approach.place)
    else return false
  points_along(campus, approach, pointer, way)
    and (passes(campus, goal, usual, approach) or passes(campus, goal, step_free, approach))
}

// The words are the span's wording for a reader here, or the name and number of its one room.
spec fn is_named(
  campus: Campus,
  directory: Directory,
  approach: Approach,
  span: Span,
  words: Str,
) -> Bool {
  if span.form == :room
      and directory.rooms.get(span.first) is some(room)
      and room.name is some(name)
      and words == "{name} ({room.number.label})" {
    return true
  }

  wording_at(campus, directory, approach, span) returns _
    and words == wording_at(campus, directory, approach, span)
}

// Whatever is on a sign here, or is listed as missing from one, is right for every room that it
// could be taken to include.
pub spec fn Plan.is_truthful_at(self, campus: Campus, approach: Approach) -> Bool {
  every pointer: Pointer, destination: Destination {
    if @is_on_sign(campus, approach, pointer, destination)
        or @is_in_gap(approach, pointer, destination) {
      is_named(campus, @directory, approach, destination.span, destination.words)
        and leads_to_its_rooms(campus, @directory, approach, pointer, destination.span)
    }
  }
}

spec fn leads_to_its_rooms(
  campus: Campus,
  directory: Directory,
  approach: Approach,
  pointer: Pointer,
  span: Span,
) -> Bool {
  directory.is_exact(span) and every position, room in directory.rooms {
    if span.has(position) { is_right_for(campus, room, approach, pointer) }
  }
}

// These are the signs at this approach, of the campus's first `count`, each once and in order.
spec fn are_signs_at(campus: Campus, approach: Approach, signs: [SignId], count: Int) -> Bool {
  (every id in signs {
    Int(id) < count and campus.signs.get(Int(id)) is some(sign) and sign.approach == approach
  })
    and (every id, sign in campus.signs {
      if id < count and sign.approach == approach {
        any each in signs { Int(each) == id }
      }
    })
    and every j in 0..signs.size {
      every i in 0..j { signs[i] < signs[j] }
    }
}

spec fn stands_for(
  campus: Campus,
  approach: Approach,
  pointer: Pointer,
  instruction: Instruction,
) -> Bool {
  points_along(campus, approach, pointer, instruction.way)
    and pointer.is_step_free == instruction.is_step_free
}

spec fn Entry.is_worded(self, campus: Campus, directory: Directory, approach: Approach) -> Bool {
  directory.is_exact(@span)
    and is_named(campus, directory, approach, @span, @words)
    and if @named is some(named) { is_named(campus, directory, approach, @span, named) }
}

spec fn Entry.is_truthful(self, campus: Campus, directory: Directory, approach: Approach) -> Bool {
  @is_worded(campus, directory, approach)
    and leads_to_its_rooms(campus, directory, approach, @pointer, @span)
}

spec fn Entry.may_say(self, pointer: Pointer, destination: Destination) -> Bool {
  @pointer == pointer
    and @span == destination.span
    and (@words == destination.words or @named == destination.words)
}

spec fn lists(entries: [Entry], pointer: Pointer, destination: Destination) -> Bool {
  any entry in entries {
    entry.pointer == pointer and entry.destination() == destination
  }
}
