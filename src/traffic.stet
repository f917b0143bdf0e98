// Follows every route from every entrance, to learn who passes each spot and where they go next.
import ./campus { Approach, Campus, WayId }
import ./ranges { Directory }
import ./routes {
  Goal, Mode, Routes, Steps, approach_after, found, next_approach, next_way, passes, way_taken,
}

part traffic_rules

// What a sign should tell some of the people who pass it.
pub data Instruction {
  way: WayId,
  // It has the ♿ mark only where the step-free route leaves the usual one. Elsewhere one line
  // serves both.
  is_marked: Bool,
  // Without it, they would go wrong. Otherwise it only reassures them.
  is_required: Bool,
}

// Rooms that can't be reached from an entrance. If there's no route at all, the mode is `usual`.
pub data Barrier { entrance: Approach, mode: Mode }

// A position in `Traffic.neighbors`. A large campus has millions of these.
type Neighbors = index of Traffic.neighbors

pub type Traffic {
  // The rooms of each goal, which share their routes.
  neighbors: List<List<Int>> = [],
  instructions: Map<Approach, Map<Instruction, List<Neighbors>>> = Map(),
  barriers: Map<Barrier, List<Neighbors>> = Map(),
}
  claim every _, given in @instructions {
    every _, groups in given {
      every group in groups { Int(group) < @neighbors.size }
    }
  }
  claim every _, groups in @barriers {
    every group in groups { Int(group) < @neighbors.size }
  }

pub fn survey(campus: Campus, directory: Directory) -> Traffic {
  claim result.is_survey_of(campus, directory)

  var goals = Map<Goal, List<Int>>()
  for position, room in directory.rooms {
    invariant every goal, rooms in goals {
      every each in rooms {
        0 <= each < position and Goal.of(directory.rooms[each]) == goal
      }
    }

    invariant every each in 0..position {
      goals.get(Goal.of(directory.rooms[each])) is some(rooms) and rooms.has(each)
    }

    goals.get_or_insert(Goal.of(room), []).push(position)
  }

  var traffic = Traffic {}
  for goal, rooms in goals {
    invariant every room: Int, approach: Approach, instruction: Instruction {
      traffic.tells(approach, instruction, room)
        == (directory.rooms.get(room) is some(each)
          and not _rest.has(Goal.of(each))
          and is_given(campus, Goal.of(each), approach, instruction))
    }

    invariant every room: Int, barrier: Barrier {
      traffic.blocks(barrier, room)
        == (directory.rooms.get(room) is some(each)
          and not _rest.has(Goal.of(each))
          and is_blocked(campus, Goal.of(each), barrier))
    }

    traffic.add_goal(campus, goal, rooms)
  }

  traffic
}

fn Traffic.add_goal(edit self, campus: Campus, goal: Goal, rooms: [Int]) {
  claim every room: Int, approach: Approach, instruction: Instruction {
    @tells(approach, instruction, room)
      == ((old self).tells(approach, instruction, room)
        or (rooms.has(room) and is_given(campus, goal, approach, instruction)))
  }

  claim every room: Int, barrier: Barrier {
    @blocks(barrier, room)
      == ((old self).blocks(barrier, room)
        or (rooms.has(room) and is_blocked(campus, goal, barrier)))
  }

  neighbors = Neighbors(@neighbors.size)
  @neighbors.push(copy rooms)
  usual = routes.find(campus, goal, :usual)
  step_free = routes.find(campus, goal, :step_free)
  @add_barriers(find_barriers(campus, goal, usual, step_free), neighbors)
  @add_instructions(find_instructions(campus, goal, usual, step_free), neighbors)
}

fn Traffic.add_barriers(edit self, barriers: [Barrier], neighbors: Neighbors) {
  require Int(neighbors) < @neighbors.size
  claim @neighbors == old @neighbors and identical(@instructions, old @instructions)
  claim @has_added_barriers(old self, barriers, neighbors)

  for index, barrier in barriers {
    invariant @has_added_barriers(old self, barriers[..index], neighbors)

    @barriers.get_or_insert(barrier, []).push(neighbors)
  }
}

fn Traffic.add_instructions(edit self, given: [(Approach, Instruction)], neighbors: Neighbors) {
  require Int(neighbors) < @neighbors.size
  claim @neighbors == old @neighbors and identical(@barriers, old @barriers)
  claim @has_added_instructions(old self, given, neighbors)

  for index, (approach, instruction) in given {
    invariant @has_added_instructions(old self, given[..index], neighbors)

    @instructions.get_or_insert(approach, Map()).get_or_insert(instruction, []).push(neighbors)
  }
}

fn find_barriers(campus: Campus, goal: Goal, usual: Routes, step_free: Routes) -> List<Barrier> {
  claim every barrier: Barrier {
    result.has(barrier) == is_barrier(campus, goal, usual, step_free, barrier)
  }

  var barriers = List<Barrier>()
  for entrance in campus.entrances {
    if goal.is_at(entrance.place) or step_free[entrance.place] is not none { continue }
    mode: Mode = if usual[entrance.place] is none { :usual } else { :step_free }
    barriers.push(Barrier { entrance, mode })
  }

  barriers
}

fn find_instructions(
  campus: Campus,
  goal: Goal,
  usual: Routes,
  step_free: Routes,
) -> List<(Approach, Instruction)> {
  claim every approach: Approach, instruction: Instruction {
    result.has((approach, instruction))
      == (usual_instruction(campus, goal, usual, approach) == instruction
        or step_free_instruction(campus, goal, usual, step_free, approach) == instruction)
  }

  var instructions = List<(Approach, Instruction)>()
  usual_turns = trace_routes(campus, goal, usual)
  for approach, way in usual_turns {
    invariant every each: Approach, given: Instruction {
      instructions.has((each, given))
        == (not _rest.has(each) and usual_instruction(campus, goal, usual, each) == given)
    }

    is_required = is_turn(campus, approach, way)
    instructions.push((approach, Instruction { way, is_marked: false, is_required }))
  }

  step_free_turns = trace_routes(campus, goal, step_free)
  for approach, way in step_free_turns {
    invariant every each: Approach, given: Instruction {
      instructions.has((each, given))
        == (usual_instruction(campus, goal, usual, each) == given
          or (not _rest.has(each)
            and step_free_instruction(campus, goal, usual, step_free, each) == given))
    }

    is_marked = usual[approach.place]?.way != way
    is_on_usual_route = usual_turns.has(approach)
    if is_on_usual_route and not is_marked { continue }

    // Even straight on has to be said, if the usual line would send these people elsewhere.
    is_required = is_on_usual_route or is_turn(campus, approach, way)
    instructions.push((approach, Instruction { way, is_marked, is_required }))
  }

  instructions
}

// Returns each approach on the routes from the entrances, with the way that's taken from it.
fn trace_routes(campus: Campus, goal: Goal, steps: Routes) -> Map<Approach, WayId> {
  claim every approach: Approach {
    result.get(approach) == way_taken(campus, goal, steps, approach)
  }

  var taken = Map<Approach, WayId>()
  for index, entrance in campus.entrances {
    invariant every done in campus.entrances[..index] { is_traced(steps, taken, done) }
    invariant every each, _ in taken {
      if next_approach(campus, goal, steps, each) is some(next) { is_traced(steps, taken, next) }
    }

    var approach = entrance
    while not taken.has(approach) and steps[approach.place] is some(step) {
      invariant every each, way in taken { way_taken(campus, goal, steps, each) == way }
      invariant every done in campus.entrances[..index] { is_traced(steps, taken, done) }
      invariant approach == entrance or is_traced(steps, taken, entrance)
      invariant every each, _ in taken {
        if next_approach(campus, goal, steps, each) is some(next) {
          next == approach or is_traced(steps, taken, next)
        }
      }

      proof the_next_approach_is_passed(campus, goal, steps, approach)
      taken[approach] = step.way
      way = campus.ways[step.way]
      if goal.is_reached_by(way) { break }
      approach = way.arrival
    }
  }

  prove every entrance in campus.entrances {
    every walked: Steps {
      if approach_after(campus, goal, steps, entrance, walked.count) is some(each) {
        is_traced(steps, taken, each)
      }
    }
  } by {
    the_whole_route_is_traced(campus, goal, steps, taken, entrance, walked.count)
  }

  taken
}

// Stairs and elevators count even if they're straight ahead, since people need to know the floor.
fn is_turn(campus: Campus, approach: Approach, id: WayId) -> Bool {
  way = campus.ways[id]
  way.kind.is_shaft or way.direction != approach.side.opposite()
}

// The approaches that some route passes, in the order of the map's places.
pub fn Traffic.approaches(self) -> List<Approach> {
  claim every approach: Approach, instruction: Instruction, room: Int {
    if @tells(approach, instruction, room) { result.has(approach) }
  }

  claim every j in 0..result.size {
    every i in 0..j { result[i] != result[j] }
  }

  @instructions.keys().sorted_by(approach => (approach.place, Int(approach.side)))
}

// Each instruction comes with the positions of its rooms, in ascending order.
pub fn Traffic.instructions_at(self, approach: Approach) -> List<(Instruction, List<Int>)> {
  claim every instruction: Instruction, room: Int {
    @tells(approach, instruction, room)
      == any each in result { each.0 == instruction and each.1.has(room) }
  }

  instructions = @instructions.get(approach) else return []
  instructions.map((instruction, groups) => (instruction, @rooms_of(groups)))
}

pub fn Traffic.rooms_told(self, approach: Approach, instruction: Instruction) -> List<Int> {
  claim every room: Int { result.has(room) == @tells(approach, instruction, room) }

  instructions = @instructions.get(approach) else return []
  @rooms_of(instructions.get(instruction) else return [])
}

// The way whose step-free line is required here for some rooms, and not for others. It can only be
// straight on, since every turn is required.
pub fn Traffic.partly_required_way(self, approach: Approach) -> WayId? {
  instructions = try @instructions.get(approach)
  for given, _ in instructions {
    if not given.is_required and instructions.has(Instruction { ..given, is_required: true }) {
      return given.way
    }
  }

  none
}

pub fn Traffic.unreachable_rooms(self) -> List<(Barrier, List<Int>)> {
  claim every barrier: Barrier, room: Int {
    @blocks(barrier, room) == any each in result { each.0 == barrier and each.1.has(room) }
  }

  @barriers.map((barrier, groups) => (barrier, @rooms_of(groups)))
}

// The rooms that have no route from any entrance.
pub fn Traffic.closed_rooms(self, campus: Campus, directory: Directory) -> Set<Int> {
  proved require @is_survey_of(campus, directory)
  claim every position, room in directory.rooms {
    result.has(position) == not is_open(campus, Goal.of(room))
  }

  var closed = List.filled_by(directory.rooms.size, position => position)
  for index, entrance in campus.entrances {
    invariant every room in 0..directory.rooms.size {
      closed.has(room) == every done in campus.entrances[..index] {
        @blocks(Barrier { entrance: done, mode: :usual }, room)
      }
    }

    groups: [Neighbors] = @barriers.get(Barrier { entrance, mode: :usual }) else []
    blocked = Set.of(@rooms_of(groups))
    closed.retain(room => blocked.has(room))
  }

  Set.of(closed)
}

fn Traffic.rooms_of(self, groups: [Neighbors]) -> List<Int> {
  claim every room: Int { result.has(room) == is_among(@neighbors, groups, room) }

  var rooms = List<Int>()
  for group in groups { rooms.extend(@neighbors[group]) }
  rooms.sort()
  rooms
}
