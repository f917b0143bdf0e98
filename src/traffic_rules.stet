// What a survey is proved to hold.
part of traffic

// Someone who arrives from this side and keeps walking wouldn't take this way.
pub spec fn needs_telling(campus: Campus, approach: Approach, id: WayId) -> Bool {
  way = campus.ways.get(Int(id)) else return false
  way.kind is :stairs | :elevator or (Int(approach.side) + 4) % 8 != Int(way.direction)
}

pub spec fn usual_instruction(
  campus: Campus,
  goal: Goal,
  usual: Routes,
  approach: Approach,
) -> Instruction? {
  way = try way_taken(campus, goal, usual, approach)
  Instruction { way, is_marked: false, is_required: needs_telling(campus, approach, way) }
}

pub spec fn step_free_instruction(
  campus: Campus,
  goal: Goal,
  usual: Routes,
  step_free: Routes,
  approach: Approach,
) -> Instruction? {
  way = try way_taken(campus, goal, step_free, approach)
  is_fork = way_taken(campus, goal, usual, approach) is some(other) and other != way
  Instruction {
    way,
    is_marked: next_way(usual, approach.place) != way,
    is_required: is_fork or needs_telling(campus, approach, way),
  }
}

pub spec fn is_given(
  campus: Campus,
  goal: Goal,
  approach: Approach,
  instruction: Instruction,
) -> Bool {
  usual = found(campus, goal, :usual)
  usual_instruction(campus, goal, usual, approach) == instruction
    or step_free_instruction(campus, goal, usual, found(campus, goal, :step_free), approach)
      == instruction
}

pub spec fn is_barrier(
  campus: Campus,
  goal: Goal,
  usual: Routes,
  step_free: Routes,
  barrier: Barrier,
) -> Bool {
  campus.entrances.has(barrier.entrance)
    and goal.location != :at(barrier.entrance.place)
    and next_way(step_free, barrier.entrance.place) is none
    and (next_way(usual, barrier.entrance.place) is none) == (barrier.mode == :usual)
}

pub spec fn is_blocked(campus: Campus, goal: Goal, barrier: Barrier) -> Bool {
  is_barrier(campus, goal, found(campus, goal, :usual), found(campus, goal, :step_free), barrier)
}

// Some entrance is at the goal, or has a route to it of either kind.
pub spec fn is_open(campus: Campus, goal: Goal) -> Bool {
  any entrance in campus.entrances {
    goal.location == :at(entrance.place)
      or next_way(found(campus, goal, :usual), entrance.place) is not none
      or next_way(found(campus, goal, :step_free), entrance.place) is not none
  }
}

pub proof fn a_goal_with_a_route_is_open(
  campus: Campus,
  goal: Goal,
  mode: Mode,
  approach: Approach,
) {
  require way_taken(campus, goal, found(campus, goal, mode), approach) is not none
  claim is_open(campus, goal)
}

spec fn is_among(neighbors: [List<Int>], groups: [Neighbors], room: Int) -> Bool {
  any group in groups { neighbors.get(Int(group)) is some(rooms) and rooms.has(room) }
}

pub spec fn Traffic.tells(self, approach: Approach, instruction: Instruction, room: Int) -> Bool {
  @instructions.get(approach) is some(given)
    and given.get(instruction) is some(groups)
    and is_among(@neighbors, groups, room)
}

pub spec fn Traffic.blocks(self, barrier: Barrier, room: Int) -> Bool {
  @barriers.get(barrier) is some(groups) and is_among(@neighbors, groups, room)
}

// It has each room's instructions and barriers, and no others.
pub spec fn Traffic.is_survey_of(self, campus: Campus, directory: Directory) -> Bool {
  (every room: Int, approach: Approach, instruction: Instruction {
    @tells(approach, instruction, room)
      == (directory.rooms.get(room) is some(each)
        and is_given(campus, Goal.of(each), approach, instruction))
  })
    and every room: Int, barrier: Barrier {
      @blocks(barrier, room)
        == (directory.rooms.get(room) is some(each) and is_blocked(campus, Goal.of(each), barrier))
    }
}

spec fn Traffic.has_added_barriers(
  self,
  before: Traffic,
  added: [Barrier],
  group: Neighbors,
) -> Bool {
  every room: Int, barrier: Barrier {
    @blocks(barrier, room)
      == (before.blocks(barrier, room)
        or (added.has(barrier) and is_among(before.neighbors, [group], room)))
  }
}

spec fn Traffic.has_added_instructions(
  self,
  before: Traffic,
  added: [(Approach, Instruction)],
  group: Neighbors,
) -> Bool {
  every room: Int, approach: Approach, instruction: Instruction {
    @tells(approach, instruction, room)
      == (before.tells(approach, instruction, room)
        or (added.has((approach, instruction)) and is_among(before.neighbors, [group], room)))
  }
}

spec fn is_traced(steps: Routes, taken: Map<Approach, WayId>, approach: Approach) -> Bool {
  taken.has(approach) or next_way(steps, approach.place) is none
}

proof fn the_next_approach_is_passed(
  campus: Campus,
  goal: Goal,
  steps: Routes,
  approach: Approach,
) {
  require passes(campus, goal, steps, approach)
  claim if next_approach(campus, goal, steps, approach) is some(next) {
    passes(campus, goal, steps, next)
  }

  prove every entrance in campus.entrances {
    every walked: Steps {
      if approach_after(campus, goal, steps, entrance, walked.count) == approach {
        approach_after(
          campus,
          goal,
          steps,
          entrance,
          Steps { count: max(walked.count, 0) + 1 }.count,
        ) == next_approach(campus, goal, steps, approach)
      }
    }
  }
}

proof fn the_whole_route_is_traced(
  campus: Campus,
  goal: Goal,
  steps: Routes,
  taken: Map<Approach, WayId>,
  entrance: Approach,
  count: Int,
) {
  require is_traced(steps, taken, entrance)
  require every each, _ in taken {
    if next_approach(campus, goal, steps, each) is some(next) { is_traced(steps, taken, next) }
  }

  claim if approach_after(campus, goal, steps, entrance, count) is some(approach) {
    is_traced(steps, taken, approach)
  }

  if count > 0 {
    the_whole_route_is_traced(campus, goal, steps, taken, entrance, count - 1)
  }
}
