// The steps between the planner's code and the rules in plan_rules.stet, in the order of its parts.
// Grouping and choosing show that every turn has a truthful entry, joining keeps that so, and
// fitting shows that those entries are placed.
part of plan

// Grouping, in plan_groups.stet.

// The pointer shows the instruction's way, with its mark.
spec fn stands_for(
  campus: Campus,
  approach: Approach,
  pointer: Pointer,
  instruction: Instruction,
) -> Bool {
  points_along(campus, approach, pointer, instruction.way)
    and pointer.is_marked == instruction.is_marked
}

// The room's number belongs on the shared line of the elevator that this way takes.
spec fn is_on_shared_line(campus: Campus, approach: Approach, id: WayId, room: Room) -> Bool {
  is_known_by(room, :number)
    and campus.ways.get(Int(id)) is some(way)
    and way.is_by_number
    and is_in_building(campus, approach, room)
    and number_shows_landing(campus, room, id)
}

// The group serves those of the room's visitors who have this clue.
spec fn Group.has(self, position: Int, clue: Clue) -> Bool {
  if clue == :number { @folded.has(position) } else { @named.has(position) }
}

// Its pointer is right for each of its rooms. An elevator's shared line is only right for numbers,
// so it can't have a room that might be written as a name or as its building.
spec fn Group.is_truthful(self, campus: Campus, directory: Directory, approach: Approach) -> Bool {
  (@priority != :required_marked or @pointer.is_marked)
    and (every position in @named {
      directory.rooms.get(position) is some(room)
        and leads_either_way(campus, room, approach, @pointer, :name)
    })
    and every position in @folded {
      directory.rooms.get(position) is some(room)
        and leads_either_way(campus, room, approach, @pointer, :room)
        and ((is_known_by(room, :number) and is_in_building(campus, approach, room))
          or leads_either_way(campus, room, approach, @pointer, :building))
    }
}

// The group gives this instruction to those of the room's visitors who have this clue.
spec fn Group.gives(
  self,
  campus: Campus,
  approach: Approach,
  instruction: Instruction,
  position: Int,
  clue: Clue,
) -> Bool {
  @has(position, clue)
    and stands_for(campus, approach, @pointer, instruction)
    and @priority == priority_of(instruction.is_required, instruction.is_marked)
}

spec fn is_grouped(
  campus: Campus,
  approach: Approach,
  groups: [Group],
  instruction: Instruction,
  position: Int,
  clue: Clue,
) -> Bool {
  any group in groups { group.gives(campus, approach, instruction, position, clue) }
}

// Everyone who passes this approach is in a group that gives them their instruction.
spec fn has_every_group(
  campus: Campus,
  survey: Traffic,
  approach: Approach,
  groups: [Group],
) -> Bool {
  every instruction: Instruction, position: Int, clue: Clue {
    if survey.tells(approach, instruction, position) {
      is_grouped(campus, approach, groups, instruction, position, clue)
    }
  }
}

spec fn Group.takes_in(self, other: Group) -> Bool {
  @pointer == other.pointer and @priority == other.priority and every position: Int, clue: Clue {
    if other.has(position, clue) { @has(position, clue) }
  }
}

// Choosing entries, in plan_entries.stet.

// Its words are its span's, and its pointer is right for every room that they seem to include.
spec fn Entry.is_truthful(self, campus: Campus, directory: Directory, approach: Approach) -> Bool {
  is_named(campus, directory, approach, @span, @words)
    and leads_to_its_rooms(campus, directory, approach, @pointer, @span)
}

spec fn Entry.priority_fits_mark(self) -> Bool {
  @priority != :required_marked or @pointer.is_marked
}

// A building's name is only used outside that building.
spec fn is_afar_if_building(
  campus: Campus,
  directory: Directory,
  approach: Approach,
  span: Span,
) -> Bool {
  every position, room in directory.rooms {
    if span.form == :building and span.has(position) { not is_in_building(campus, approach, room) }
  }
}

// The span is there for those who have this clue. A number never has to wait for its name to fit.
spec fn is_meant_for(
  campus: Campus,
  approach: Approach,
  span: Span,
  position: Int,
  room: Room,
  clue: Clue,
) -> Bool {
  span.has(position)
    and can_read(campus, approach, room, clue, span.form)
    and (clue == :name or span.form != :name)
}

// If any of the room's visitors have this clue, one of the spans is there for them.
spec fn has_span(
  campus: Campus,
  directory: Directory,
  approach: Approach,
  spans: [Span],
  position: Int,
  clue: Clue,
) -> Bool {
  room = directory.rooms.get(position) else return false
  not is_known_by(room, clue)
    or any span in spans { is_meant_for(campus, approach, span, position, room, clue) }
}

// Each of the group's visitors has an entry, with its pointer and priority. This repeats `has_span`
// because the spans are chosen first, when they have neither.
spec fn Group.has_entries(
  self,
  campus: Campus,
  directory: Directory,
  approach: Approach,
  entries: [Entry],
) -> Bool {
  every position, room in directory.rooms {
    every clue: Clue {
      if @has(position, clue) and is_known_by(room, clue) {
        any entry in entries {
          is_meant_for(campus, approach, entry.span, position, room, clue)
            and entry.pointer == @pointer
            and entry.priority == @priority
        }
      }
    }
  }
}

// It's required, or it's a usual line that shares readers with a required marked one.
spec fn is_pressing(entries: [Entry], entry: Entry) -> Bool {
  match entry.priority {
    :required_marked | :required_unmarked => true
    :reassurance => not entry.pointer.is_marked and any marked in entries {
      marked.priority == :required_marked and marked.span.shares_readers(entry.span)
    }
    :plain_name => false
  }
}

// If the room's route turns or forks here, each clue has a pressing entry. This repeats
// `Plan.guides_every_turn_at` for entries that aren't placed yet, and adds their priority, which
// holding back relies on.
spec fn has_entry_if_needed(
  campus: Campus,
  approach: Approach,
  entries: [Entry],
  position: Int,
  room: Room,
  mode: Mode,
) -> Bool {
  way = way_for(campus, room, mode, approach) else return true
  if not needs_telling(campus, approach, way) and not is_fork(campus, room, approach) {
    return true
  }

  is_marked = next_way(found(campus, Goal.of(room), :usual), approach.place) != way
  every clue: Clue {
    if is_known_by(room, clue) {
      any entry in entries {
        is_pressing(entries, entry)
          and is_meant_for(campus, approach, entry.span, position, room, clue)
          and points_along(campus, approach, entry.pointer, way)
          and entry.pointer.is_marked == is_marked
          and (entry.priority == :required_marked) == is_marked
      }
    }
  }
}

// The entries are truthful, and every turn and fork here has a pressing one.
spec fn are_right_at(
  campus: Campus,
  directory: Directory,
  approach: Approach,
  entries: [Entry],
) -> Bool {
  (every entry in entries {
    entry.is_truthful(campus, directory, approach) and entry.priority_fits_mark()
  })
    and every position, room in directory.rooms {
      every mode: Mode {
        has_entry_if_needed(campus, approach, entries, position, room, mode)
      }
    }
}

proof fn a_turn_has_an_entry(
  campus: Campus,
  directory: Directory,
  survey: Traffic,
  approach: Approach,
  groups: [Group],
  entries: [Entry],
  position: Int,
  mode: Mode,
) {
  require survey.is_survey_of(campus, directory), has_every_group(campus, survey, approach, groups)
  require every group in groups { group.has_entries(campus, directory, approach, entries) }
  require 0 <= position < directory.rooms.size
  claim has_entry_if_needed(campus, approach, entries, position, directory.rooms[position], mode)

  room = directory.rooms[position]

  // At a fork, the step-free entry for each clue makes the usual one pressing.
  prove every clue: Clue, one: Span, other: Span {
    if is_meant_for(campus, approach, one, position, room, clue)
        and is_meant_for(campus, approach, other, position, room, clue) {
      one.shares_readers(other)
    }
  }

  goal = Goal.of(room)
  usual = found(campus, goal, :usual)
  prove if usual_instruction(campus, goal, usual, approach) is some(given) {
    every clue: Clue { is_grouped(campus, approach, groups, given, position, clue) }
  }

  step_free = found(campus, goal, :step_free)
  prove if step_free_instruction(campus, goal, usual, step_free, approach) is some(given) {
    every clue: Clue { is_grouped(campus, approach, groups, given, position, clue) }
  }
}

// Fitting them on signs, in plan_layout.stet.

spec fn lists(entries: [Entry], pointer: Pointer, destination: Destination) -> Bool {
  any entry in entries {
    entry.pointer == pointer and entry.destination() == destination
  }
}

spec fn is_shown(together: [Face], entry: Entry) -> Bool {
  shows_span(together, entry.pointer, entry.span)
}

// It's on a face or among the missing, or a name that stands in for it is.
spec fn is_placed(together: [Face], missing: [Entry], entry: Entry) -> Bool {
  is_shown(together, entry) or any other in missing {
    other.destination().stands_in(other.pointer, entry.pointer, entry.span)
  }
}

// The span is one room's number, which a required entry has too, after the room's name.
spec fn is_repeated(entries: [Entry], pointer: Pointer, span: Span) -> Bool {
  span.form == :room and any entry in entries {
    (entry.pointer == pointer or entry.pointer.without_floor() == pointer)
      and entry.span == Span { ..span, form: :name }
      and entry.priority.is_required
  }
}

// No unmarked entry comes before a required marked one.
spec fn has_marked_first(entries: [Entry]) -> Bool {
  every j, entry in entries {
    if entry.priority == :required_marked {
      every i in 0..=j { entries[i].pointer.is_marked }
    }
  }
}

// An unmarked line is only up if every required marked one that it could be taken for is too.
spec fn never_misleads(directory: Directory, together: [Face], entries: [Entry]) -> Bool {
  every pointer: Pointer, destination: Destination {
    if shows(together, pointer, destination) and not pointer.is_marked {
      every marked in entries {
        if marked.priority == :required_marked
            and directory.could_mislead(marked.span, destination.span) {
          is_shown(together, marked)
        }
      }
    }
  }
}

// The faces have these sizes, and nothing is said but the entries. Each pressing one is on a face
// or among the missing, and no usual one is up without the marked ones that it could be taken for.
spec fn Layout.is_composed(self, directory: Directory, sizes: [SignSize]) -> Bool {
  @faces.map(face => face.size) == sizes
    and (every pointer: Pointer, destination: Destination {
      if shows(@faces, pointer, destination) or lists(@missing, pointer, destination) {
        lists(@entries, pointer, destination)
      }
    })
    and (every entry in @entries {
      if is_pressing(@entries, entry) { is_placed(@faces, @missing, entry) }
    })
    and if every entry in @entries { entry.priority_fits_mark() } {
      never_misleads(directory, @faces, @entries)
    }
}

// Joining, in plan_joining.stet.

// It's marked, and doesn't name the reader's own building.
spec fn Entry.is_joint(self, campus: Campus, directory: Directory, approach: Approach) -> Bool {
  @pointer.is_marked and is_afar_if_building(campus, directory, approach, @span)
}

// The entry is kept, or a joint one takes it in. That's kept too, unless the entry only reassures.
spec fn is_kept_or_joined(kept: [Entry], joints: [Entry], entry: Entry) -> Bool {
  kept.has(entry) or any joint in joints {
    joint.takes_in(entry) and (kept.has(joint) or entry.priority == :reassurance)
  }
}

proof fn joining_loses_no_turn(
  campus: Campus,
  directory: Directory,
  approach: Approach,
  apart: [Entry],
  joints: [Entry],
  kept: [Entry],
  position: Int,
  mode: Mode,
) {
  require 0 <= position < directory.rooms.size
  require has_entry_if_needed(campus, approach, apart, position, directory.rooms[position], mode)
  require every joint in joints { joint.is_joint(campus, directory, approach) }
  require every entry in apart { is_kept_or_joined(kept, joints, entry) }
  claim has_entry_if_needed(campus, approach, kept, position, directory.rooms[position], mode)
}

// Assembling the plan, in plan.stet.

// These are the signs at this approach, of the campus's first `count`, each once and in order.
spec fn are_signs_at(campus: Campus, approach: Approach, signs: [SignId], count: Int) -> Bool {
  (every id in signs {
    Int(id) < count and campus.signs.get(Int(id)) is some(sign) and sign.approach == approach
  })
    and (every id, sign in campus.signs {
      if id < count and sign.approach == approach {
        any each in signs { Int(each) == id }
      }
    })
    and every j in 0..signs.size {
      every i in 0..j { signs[i] < signs[j] }
    }
}

// This is `is_placed`, once the faces and the missing text are in the plan.
spec fn Plan.has_placed(self, campus: Campus, approach: Approach, entry: Entry) -> Bool {
  any pointer: Pointer, destination: Destination {
    destination.stands_in(pointer, entry.pointer, entry.span)
      and (@is_on_sign(campus, approach, pointer, destination)
        or @is_in_gap(approach, pointer, destination))
  }
}

proof fn every_turn_is_guided(plan: Plan, campus: Campus, approach: Approach, entries: [Entry]) {
  require plan.is_truthful_at(campus, approach)
  require every position, room in plan.directory.rooms {
    every mode: Mode {
      has_entry_if_needed(campus, approach, entries, position, room, mode)
    }
  }

  require every entry in entries {
    if is_pressing(entries, entry) { plan.has_placed(campus, approach, entry) }
  }

  claim plan.guides_every_turn_at(campus, approach)
}

proof fn an_unused_approach_is_guided(
  plan: Plan,
  campus: Campus,
  survey: Traffic,
  approach: Approach,
) {
  require survey.is_survey_of(campus, plan.directory), plan.is_truthful_at(campus, approach)
  require every instruction: Instruction, room: Int {
    not survey.tells(approach, instruction, room)
  }

  claim plan.guides_every_turn_at(campus, approach)

  prove every position, room in plan.directory.rooms {
    every mode: Mode {
      has_entry_if_needed(campus, approach, [], position, room, mode)
    }
  } by {
    a_turn_has_an_entry(campus, plan.directory, survey, approach, [], [], position, mode)
  }

  // No entry is needed here, so none is left to place.
  every_turn_is_guided(plan, campus, approach, [])
}

proof fn a_usual_line_is_held_back(
  plan: Plan,
  campus: Campus,
  approach: Approach,
  entries: [Entry],
  together: [Face],
) {
  require every position, room in plan.directory.rooms {
    has_entry_if_needed(campus, approach, entries, position, room, :step_free)
  }

  require never_misleads(plan.directory, together, entries)
  require every pointer: Pointer, destination: Destination {
    plan.is_on_sign(campus, approach, pointer, destination) == shows(together, pointer, destination)
  }

  claim plan.holds_back_at(campus, approach)
}
