// Decides what each sign says, and what's left unsaid.
import ./campus { Approach, Campus, Room, SignId, SignSize }
import ./compass
import ./faces { Destination, Face, Line, Pointer }
import ./ranges { Directory, Span }
import ./traffic { Barrier, Instruction }

pub data Plan {
  faces: SideTable<SignId, Face>,
  gaps: List<Gap> = [],
  unreachable: List<Unreachable> = [],
}

// A spot where people need to be told these lines, and aren't.
pub data Gap { approach: Approach, has_sign: Bool, lines: List<Line> }

pub data Unreachable { barrier: Barrier, rooms: List<Destination> }

// When space is short, the earlier cases get it.
type Priority = step_free_fork | turn | reassurance | name

// One destination that's waiting for a place on a sign.
data Entry { pointer: Pointer, span: Span, words: Text, named: Text? = none, priority: Priority }

fn Entry.destination(self) -> Destination { Destination { span: @span, words: @words } }

pub fn make(campus: Campus) -> Plan {
  directory = Directory.of(campus.rooms)
  survey = traffic.survey(campus, directory)
  var signs_at = Map<Approach, List<SignId>>()
  for id: SignId, sign in campus.signs { signs_at.get_or_insert(sign.approach, []).push(id) }

  var plan = Plan { faces: SideTable.filled_by(campus.signs, sign => Face.blank(sign.size)) }
  for approach in survey.approaches() {
    signs: List<SignId> = signs_at.get(approach) else []
    entries = survey.instructions_at(approach).flat_map(
      ((instruction, rooms)) => entries_for(campus, directory, approach, instruction, rooms)
    )
    (together, missing) = compose(signs.map(id => campus.signs[id].size), entries)
    for index, id in signs { plan.faces[id] = together[index] }
    if not missing.is_empty() {
      plan.gaps.push(Gap { approach, has_sign: not signs.is_empty(), lines: as_lines(missing) })
    }
  }

  for (barrier, rooms) in survey.unreachable_rooms() {
    named = directory.fold(rooms, none)
      .map(span => Destination { span, words: directory.wording(campus, span, none) })
    plan.unreachable.push(Unreachable { barrier, rooms: named })
  }

  plan
}

fn entries_for(
  campus: Campus,
  directory: Directory,
  approach: Approach,
  instruction: Instruction,
  rooms: [Int],
) -> List<Entry> {
  pointer = pointer_for(campus, approach, instruction)
  priority = priority_of(instruction.is_required, instruction.is_step_free)
  floor = campus.places[approach.place].floor
  here = campus.building_at(approach.place)

  // This floor's rooms come first and have their own ranges, and other buildings come last.
  var on_floor = List<Int>(), in_building = List<Int>(), elsewhere = List<Int>()
  for position in rooms {
    room = directory.rooms[position]
    if room.floor == floor {
      on_floor.push(position)
    } else if room.building == here {
      in_building.push(position)
    } else {
      elsewhere.push(position)
    }
  }

  spans = directory.fold(on_floor, here)
    + directory.fold(in_building, here)
    + directory.fold(elsewhere, here)
  var entries = spans.map(span => Entry {
    pointer,
    span,
    words: directory.wording(campus, span, here),
    priority,
  })

  for position in on_floor { add_name(edit entries, directory.rooms[position], position) }
  entries
}

// A named room that stands alone gets its name in place. One inside a range is listed again.
fn add_name(edit entries: List<Entry>, room: Room, position: Int) {
  name = room.name else return
  named = "{name} ({room.number.label})"
  span = Span { first: position, last: position, form: :room }
  edit entry =
    entries.first_where(each => each.span.overlaps(span)) else panic("folding leaves no room out")
  if entry.span == span {
    entry.named = named
  } else {
    pointer = copy entry.pointer
    entries.push(Entry { pointer, span, words: named, priority: :name })
  }
}

table priority_of(is_required: Bool, is_step_free: Bool) -> Priority {
  true  | true  => :step_free_fork
  true  | false => :turn
  false | _     => :reassurance
}

fn pointer_for(campus: Campus, approach: Approach, instruction: Instruction) -> Pointer {
  way = campus.ways[instruction.way]
  via: Text? = match way.kind {
    :level => none
    :steps => "steps"
    :stairs | :elevator => {
      floor = campus.places[way.arrival.place].floor else panic("a landing is on a floor")
      "{way.kind.name} to floor {campus.floors[floor].name}"
    }
  }

  Pointer {
    arrow: compass.arrow(facing: approach.side, direction: way.direction),
    is_step_free: instruction.is_step_free,
    via,
  }
}

// Returns the faces of the signs that hang together, and the required entries that didn't fit.
// Rooms' names are left off unless everything that's required fits beside them.
fn compose(sizes: [SignSize], entries: [Entry]) -> (List<Face>, List<Entry>) {
  ordered = in_order_of_need(entries)
  with_names =
    fill(sizes, ordered.map(entry => Entry { ..entry, words: entry.named else entry.words }))
  if with_names.1.is_empty() { return with_names }
  fill(sizes, ordered.filter(entry => entry.priority != :name))
}

// Where a room has a step-free line, its usual one is as pressing as a turn, even if it's straight
// on. Otherwise everyone would take the step-free arrow, and a later sign could send them back.
fn in_order_of_need(take entries: List<Entry>) -> List<Entry> {
  forks = entries.filter(entry => entry.priority == :step_free_fork).map(entry => entry.span)
  for edit entry in entries {
    if entry.priority == :reassurance and forks.any(fork => fork.overlaps(entry.span)) {
      entry.priority = :turn
    }
  }

  entries.sort_by(entry => Int(entry.priority))
  entries
}

fn fill(sizes: [SignSize], entries: [Entry]) -> (List<Face>, List<Entry>) {
  var together = sizes.map(size => Face.blank(size))
  var missing = List<Entry>(), unsaid_forks = List<Span>()
  for entry in entries {
    // A room's usual line can't go up without its step-free one, or it would be taken for both.
    would_mislead =
      not entry.pointer.is_step_free and unsaid_forks.any(fork => fork.overlaps(entry.span))
    if not would_mislead and faces.write(edit together, entry.pointer, entry.destination()) {
      continue
    }

    if entry.priority == :step_free_fork { unsaid_forks.push(entry.span) }
    if entry.priority is :step_free_fork | :turn { missing.push(entry) }
  }

  (together, missing)
}

fn as_lines(entries: [Entry]) -> List<Line> {
  var destinations = Map<Pointer, List<Destination>>()
  for entry in entries {
    destinations.get_or_insert(entry.pointer, []).push(entry.destination())
  }

  destinations
    .map((pointer, listed) => Line { pointer, destinations: listed })
    .sorted_by(line => line.sort_key())
}
