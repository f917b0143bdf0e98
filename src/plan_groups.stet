// Groups the rooms that may share a line at one approach. Each instruction makes a group, and a
// by-number elevator has one more, for the numbers from all of its floors.
part of plan

// When space is short, the earlier cases get it. What's required is missing text if it gets none.
table Priority      | is_required: Bool {
  required_marked   | true
  required_unmarked | true
  reassurance       | false
  plain_name        | false
}

table priority_of(is_required: Bool, is_marked: Bool) -> Priority {
  true  | true  => :required_marked
  true  | false => :required_unmarked
  false | _     => :reassurance
}

// Rooms that get the same pointer, by their positions. Those in `folded` are written as numbers,
// ranges or buildings, and those in `named` have their names written, if they have any.
data Group { pointer: Pointer, priority: Priority, folded: List<Int>, named: List<Int> }

// The groups are in the order in which they wait for space.
fn groups_at(
  campus: Campus,
  directory: Directory,
  survey: Traffic,
  approach: Approach,
) -> List<Group> {
  proved require survey.is_survey_of(campus, directory)
  claim every group in result { group.is_truthful(campus, directory, approach) }
  claim has_every_group(campus, survey, approach, result)

  var groups = List<Group>()
  instructions = survey.instructions_at(approach)
  for index, (instruction, rooms) in instructions {
    invariant every group in groups { group.is_truthful(campus, directory, approach) }
    invariant every done in instructions[..index] {
      every position in done.1 {
        every clue: Clue { is_grouped(campus, approach, groups, done.0, position, clue) }
      }
    }

    (shared, own) = groups_for(campus, directory, survey, approach, instruction, rooms)
    if not shared.folded.is_empty() { merge(edit groups, shared) }
    groups.push(own)
  }

  // A shared line's rooms came a floor at a time.
  for edit group in groups { group.folded.sort() }
  groups
}

// Returns the instruction's part of an elevator's shared line, which is usually empty, and then its
// own group. That has all of the names, since those who look for one have to be told their floor.
fn groups_for(
  campus: Campus,
  directory: Directory,
  survey: Traffic,
  approach: Approach,
  instruction: Instruction,
  rooms: [Int],
) -> (Group, Group) {
  proved require survey.is_survey_of(campus, directory)
  proved require every position in rooms { survey.tells(approach, instruction, position) }
  claim result.0.is_truthful(campus, directory, approach)
  claim result.1.is_truthful(campus, directory, approach)
  claim every position in rooms {
    every clue: Clue {
      result.0.gives(campus, approach, instruction, position, clue)
        or result.1.gives(campus, approach, instruction, position, clue)
    }
  }

  pointer = pointer_for(campus, approach, instruction)
  priority = priority_of(instruction.is_required, instruction.is_marked)
  way = instruction.way
  by_number = rooms.filter(room => goes_by_number(campus, approach, way, directory.rooms[room]))
  by_floor = rooms.filter(room => not goes_by_number(campus, approach, way, directory.rooms[room]))
  (
    Group { pointer: pointer.without_floor(), priority, folded: by_number, named: [] },
    Group { pointer, priority, folded: by_floor, named: copy rooms },
  )
}

// Whether the room's number is enough to tell its visitors where to get off. It isn't if they have
// to go on from another floor, as to a second elevator or a bridge.
fn goes_by_number(campus: Campus, approach: Approach, id: WayId, room: Room) -> Bool {
  claim result == is_on_shared_line(campus, approach, id, room)

  way = campus.ways[id]
  way.is_by_number
    and room.number is not none
    and room.number_shows_floor
    and room.building == campus.building_at(approach.place)
    and campus.places[way.arrival.place].floor == room.floor
}

// An elevator's shared line waits for space where the first of its floors would have.
fn merge(edit groups: List<Group>, shared: Group) {
  claim every campus: Campus, directory: Directory, approach: Approach {
    if shared.is_truthful(campus, directory, approach)
        and every group in old groups { group.is_truthful(campus, directory, approach) } {
      every group in groups { group.is_truthful(campus, directory, approach) }
    }
  }

  claim every before in old groups {
    any group in groups { group.takes_in(before) }
  }

  claim any group in groups { group.takes_in(shared) }

  if groups.find_where(
    group => group.pointer == shared.pointer and group.priority == shared.priority
  ) is some(index) {
    groups[index].folded.extend(shared.folded)
    groups[index].named.extend(shared.named)
  } else {
    groups.push(shared)
  }
}

fn pointer_for(campus: Campus, approach: Approach, instruction: Instruction) -> Pointer {
  claim stands_for(campus, approach, result, instruction)
  claim not leaves_out_floor(campus, result, instruction.way)

  way = campus.ways[instruction.way]
  var floor: Text? = none
  if way.kind.is_shaft {
    id = campus.places[way.arrival.place].floor else panic("a landing is on a floor")
    floor = campus.floors[id].name
  }

  Pointer {
    arrow: compass.arrow(facing: approach.side, direction: way.direction),
    is_marked: instruction.is_marked,
    via: if way.kind == :level { none } else { way.kind.name },
    floor,
  }
}
