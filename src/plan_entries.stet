// Chooses what to say at one approach, without regard to the space that its signs have.
part of plan

// When space is short, the earlier cases get it. What's required is missing text if it gets none.
table Priority      | is_required: Bool {
  required_marked   | true
  required_unmarked | true
  reassurance       | false
  plain_name        | false
}

// One destination that's waiting for a place on a sign.
data Entry { pointer: Pointer, span: Span, words: Text, is_elsewhere: Bool, priority: Priority }

fn Entry.destination(self) -> Destination {
  Destination { span: @span, words: @words, is_elsewhere: @is_elsewhere }
}

fn entries_at(
  campus: Campus,
  directory: Directory,
  survey: Traffic,
  approach: Approach,
) -> List<Entry> {
  proved require survey.is_survey_of(campus, directory)
  claim every entry in result { entry.is_truthful(campus, directory, approach) }
  claim every entry in result { entry.priority_fits_mark() }
  claim has_every_entry(campus, directory, survey, approach, result)

  var entries = List<Entry>(), shared = Set<Pointer>()
  instructions = survey.instructions_at(approach)
  for index, (instruction, rooms) in instructions {
    invariant every entry in entries {
      entry.is_truthful(campus, directory, approach) and entry.priority_fits_mark()
    }

    invariant every done in instructions[..index] {
      every room in done.1 {
        has_entry(campus, directory, approach, entries, done.0, room)
      }
    }

    invariant every pointer in shared {
      has_shared_line(campus, directory, survey, approach, entries, pointer)
    }

    // An elevator's shared line waits for space where the first of its floors would have.
    if rooms.any(
      position => goes_by_number(campus, approach, instruction.way, directory.rooms[position])
    ) {
      pointer = pointer_for(campus, approach, instruction).without_floor()
      if shared.add(pointer) {
        entries.append(shared_entries(campus, directory, survey, approach, pointer))
      }
    }

    prove every position in rooms {
      if directory.rooms.get(position) is some(room)
          and is_on_shared_line(campus, approach, instruction.way, room, :number) {
        serves(campus, approach, entries, instruction, position, room, :number)
      }
    }

    entries.append(entries_for(campus, directory, approach, instruction, rooms))
    prove every room in rooms {
      has_entry(campus, directory, approach, entries, instruction, room)
    }
  }

  entries
}

// Whether the room's number is enough to tell its visitors where to get off. It isn't if they have
// to go on from another floor, as to a second elevator or a bridge.
fn goes_by_number(campus: Campus, approach: Approach, id: WayId, room: Room) -> Bool {
  claim result == is_on_shared_line(campus, approach, id, room, :number)

  way = campus.ways[id]
  way.is_by_number
    and room.number is not none
    and room.number_shows_floor
    and room.building == campus.building_at(approach.place)
    and campus.places[way.arrival.place].floor == room.floor
}

// The numbers, from every floor, that share this pointer to an elevator.
fn shared_entries(
  campus: Campus,
  directory: Directory,
  survey: Traffic,
  approach: Approach,
  pointer: Pointer,
) -> List<Entry> {
  proved require survey.is_survey_of(campus, directory), pointer.floor is none
  claim every entry in result { entry.is_truthful(campus, directory, approach) }
  claim every entry in result { entry.priority_fits_mark() }
  claim has_shared_line(campus, directory, survey, approach, result, pointer)

  rooms = rooms_sharing(campus, directory, survey, approach, pointer)
  priority = priority_of(is_required: true, is_marked: pointer.is_marked)
  spans = directory.fold(rooms, campus.building_at(approach.place))
  spans.map(span => entry_for(campus, directory, approach, pointer, span, priority))
}

fn rooms_sharing(
  campus: Campus,
  directory: Directory,
  survey: Traffic,
  approach: Approach,
  pointer: Pointer,
) -> List<Int> {
  proved require pointer.floor is none
  claim every position: Int {
    result.has(position) == any instruction: Instruction {
      survey.tells(approach, instruction, position)
        and shares(campus, directory, approach, pointer, instruction, position)
    }
  }

  var sharing = List<Int>()
  instructions = survey.instructions_at(approach)
  for index, (instruction, rooms) in instructions {
    invariant every position: Int {
      sharing.has(position) == any done in instructions[..index] {
        done.1.has(position) and shares(campus, directory, approach, pointer, done.0, position)
      }
    }

    if pointer_for(campus, approach, instruction).without_floor() != pointer { continue }
    sharing.append(
      rooms.filter(
        position => goes_by_number(campus, approach, instruction.way, directory.rooms[position])
      )
    )
  }

  sharing.sorted()
}

// All that an instruction needs, apart from the numbers that are in `shared_entries`.
fn entries_for(
  campus: Campus,
  directory: Directory,
  approach: Approach,
  instruction: Instruction,
  rooms: [Int],
) -> List<Entry> {
  claim every entry in result {
    entry.is_worded(campus, directory, approach)
      and stands_for(campus, approach, entry.pointer, instruction)
      and not leaves_out_floor(campus, entry.pointer, instruction.way)
      and directory.suggests_only(entry.span, rooms)
  }

  claim every entry in result { entry.priority_fits_mark() }
  claim every room in rooms {
    has_unshared_entries(campus, directory, approach, result, instruction, room)
  }

  pointer = pointer_for(campus, approach, instruction)
  priority = priority_of(instruction.is_required, instruction.is_marked)
  spans = spans_and_wide_names(campus, directory, approach, instruction.way, rooms)
  var entries = spans.map(span => entry_for(campus, directory, approach, pointer, span, priority))

  floor = campus.places[approach.place].floor
  for position in rooms {
    room = directory.rooms[position]
    if room.floor == floor and room.has_scope(:floor) {
      span = Span { first: position, last: position, form: :name }
      entries.push(entry_for(campus, directory, approach, pointer, span, :plain_name))
    }
  }

  entries
}

fn entry_for(
  campus: Campus,
  directory: Directory,
  approach: Approach,
  pointer: Pointer,
  span: Span,
  priority: Priority,
) -> Entry {
  Entry {
    pointer,
    span,
    words: wording_at(campus, directory, approach, span),
    is_elsewhere: directory.rooms[span.first].building != campus.building_at(approach.place),
    priority,
  }
}

// This floor's rooms come first and have their own ranges, and other buildings come last.
fn spans_for(campus: Campus, directory: Directory, approach: Approach, rooms: [Int]) -> List<Span> {
  claim directory.covers_exactly(result, rooms)
  claim every span in result { directory.prefers_numbers(span) }
  claim every span in result { is_afar_if_building(campus, directory, approach, span) }

  floor = campus.places[approach.place].floor
  here = campus.building_at(approach.place)
  var on_floor = List<Int>(), in_building = List<Int>(), elsewhere = List<Int>()
  for index, position in rooms {
    invariant every room: Int {
      rooms[..index].has(room)
        == (on_floor.has(room) or in_building.has(room) or elsewhere.has(room))
    }

    room = directory.rooms[position]
    if room.floor == floor {
      on_floor.push(position)
    } else if room.building == here {
      in_building.push(position)
    } else {
      elsewhere.push(position)
    }
  }

  directory.fold(on_floor, here)
    + directory.fold(in_building, here)
    + directory.fold(elsewhere, here)
}

// Returns these rooms' numbers and buildings, and then their wide names. A building's name alone
// stands in for the building-wide ones. A room that goes by number has only its wide name here.
fn spans_and_wide_names(
  campus: Campus,
  directory: Directory,
  approach: Approach,
  way: WayId,
  rooms: [Int],
) -> List<Span> {
  claim every span in result {
    directory.is_exact(span) and directory.suggests_only(span, rooms)
  }

  claim every room in rooms {
    serves_every_clue(campus, directory, approach, way, result, room)
  }

  here = campus.building_at(approach.place)
  unshared =
    rooms.filter(position => not goes_by_number(campus, approach, way, directory.rooms[position]))
  spans = spans_for(campus, directory, approach, unshared)
  buildings = spans.filter(span => span.form == :building)
  var needed = spans.filter(span => span.form != :name)
  for index, position in rooms {
    invariant every span in spans { span.form == :name or needed.has(span) }
    invariant every done in rooms[..index] {
      serves_every_clue(campus, directory, approach, way, needed, done)
    }

    room = directory.rooms[position]
    is_building_named = buildings.any(span => span.first <= position <= span.last)
    if room.has_scope(:campus) or (room.has_scope(:building) and not is_building_named) {
      form: Form = if room.has_scope(:campus) and room.building != here {
        :lone_name
      } else {
        :name
      }

      needed.push(Span { first: position, last: position, form })
    }
  }

  needed
}

fn wording_at(campus: Campus, directory: Directory, approach: Approach, span: Span) -> Text {
  directory.wording(campus, span, campus.building_at(approach.place))
}

table priority_of(is_required: Bool, is_marked: Bool) -> Priority {
  true  | true  => :required_marked
  true  | false => :required_unmarked
  false | _     => :reassurance
}

fn pointer_for(campus: Campus, approach: Approach, instruction: Instruction) -> Pointer {
  claim stands_for(campus, approach, result, instruction)
  claim not leaves_out_floor(campus, result, instruction.way)

  way = campus.ways[instruction.way]
  var floor: Text? = none
  if way.kind.is_shaft {
    id = campus.places[way.arrival.place].floor else panic("a landing is on a floor")
    floor = campus.floors[id].name
  }

  Pointer {
    arrow: compass.arrow(facing: approach.side, direction: way.direction),
    is_marked: instruction.is_marked,
    via: if way.kind == :level { none } else { way.kind.name },
    floor,
  }
}
