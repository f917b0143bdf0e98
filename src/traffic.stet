// Follows every route from every entrance, to learn who passes each spot and where they go next.
import ./campus { Approach, Campus, WayId }
import ./ranges { Directory }
import ./routes { Goal, Mode, Routes }

// What a sign should tell some of the people who pass it.
pub data Instruction {
  way: WayId,
  // It's marked only where the step-free route leaves the usual one. Elsewhere one line serves
  // both.
  is_step_free: Bool,
  // Without it, they would go wrong. Otherwise it only reassures them.
  is_required: Bool,
}

// Rooms that can't be reached from an entrance. If there's no route at all, the mode is `usual`.
pub data Barrier { entrance: Approach, mode: Mode }

// A position in `Traffic.neighbors`. A large campus has millions of these.
type Neighbors = index of Traffic.neighbors

pub type Traffic {
  // The rooms of each goal, which share their routes.
  neighbors: List<List<Int>> = [],
  instructions: Map<Approach, Map<Instruction, List<Neighbors>>> = Map(),
  barriers: Map<Barrier, List<Neighbors>> = Map(),
}

pub fn survey(campus: Campus, directory: Directory) -> Traffic {
  var goals = Map<Goal, List<Int>>()
  for position, room in directory.rooms {
    goals.get_or_insert(Goal { passage: room.passage, floor: room.floor }, []).push(position)
  }

  var traffic = Traffic {}
  for goal, rooms in goals { traffic.add_goal(campus, goal, rooms) }
  traffic
}

fn Traffic.add_goal(edit self, campus: Campus, goal: Goal, rooms: [Int]) {
  neighbors = Neighbors(@neighbors.size)
  @neighbors.push(copy rooms)
  usual = routes.find(campus, goal, :usual)
  step_free = routes.find(campus, goal, :step_free)
  for entrance in campus.entrances {
    if step_free[entrance.place] is not none { continue }
    mode: Mode = if usual[entrance.place] is none { :usual } else { :step_free }
    @barriers.get_or_insert(Barrier { entrance, mode }, []).push(neighbors)
  }

  usual_turns = trace_routes(campus, goal, usual)
  for approach, way in usual_turns {
    is_required = is_turn(campus, approach, way)
    @add(approach, Instruction { way, is_step_free: false, is_required }, neighbors)
  }

  for approach, way in trace_routes(campus, goal, step_free) {
    is_step_free = usual[approach.place]?.way != way
    is_shared = usual_turns.has(approach)
    if is_shared and not is_step_free { continue }

    // Even straight on has to be said, if the usual line would send these people elsewhere.
    is_required = is_shared or is_turn(campus, approach, way)
    @add(approach, Instruction { way, is_step_free, is_required }, neighbors)
  }
}

fn Traffic.add(edit self, approach: Approach, instruction: Instruction, neighbors: Neighbors) {
  @instructions.get_or_insert(approach, Map()).get_or_insert(instruction, []).push(neighbors)
}

// Returns each approach on the routes from the entrances, with the way that's taken from it.
fn trace_routes(campus: Campus, goal: Goal, steps: Routes) -> Map<Approach, WayId> {
  var taken = Map<Approach, WayId>()
  for entrance in campus.entrances {
    var approach = entrance
    while not taken.has(approach) and steps[approach.place] is some(step) {
      taken[approach] = step.way
      way = campus.ways[step.way]
      if way.passage == goal.passage { break }
      approach = way.arrival
    }
  }

  taken
}

// Stairs and elevators count even if they're straight ahead, since people need to know the floor.
fn is_turn(campus: Campus, approach: Approach, id: WayId) -> Bool {
  way = campus.ways[id]
  way.kind.is_shaft or way.direction != approach.side.opposite()
}

// The approaches that some route passes, in the order of the map's places.
pub fn Traffic.approaches(self) -> List<Approach> {
  @instructions.keys().sorted_by(approach => (approach.place, Int(approach.side)))
}

// Each instruction comes with the positions of its rooms, in ascending order.
pub fn Traffic.instructions_at(self, approach: Approach) -> List<(Instruction, List<Int>)> {
  instructions = @instructions.get(approach) else return []
  instructions.map((instruction, groups) => (instruction, @rooms_of(groups)))
}

pub fn Traffic.unreachable_rooms(self) -> List<(Barrier, List<Int>)> {
  @barriers.map((barrier, groups) => (barrier, @rooms_of(groups)))
}

fn Traffic.rooms_of(self, groups: [Neighbors]) -> List<Int> {
  var rooms = List<Int>()
  for group in groups { rooms.extend(@neighbors[group]) }
  rooms.sort()
  rooms
}
