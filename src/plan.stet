// Decides what each sign says, and what's left unsaid.
import ./campus { Approach, Campus, Room, SignId, SignSize, WayId }
import ./compass
import ./faces { Destination, Face, Line, Pointer, says, shows, shows_span }
import ./ranges { Directory, Form, Span }
import ./routes { Goal, Mode, found, next_way, way_taken }
import ./traffic {
  Barrier, Instruction, Traffic, is_blocked, is_open, needs_telling, step_free_instruction,
  usual_instruction,
}

part plan_joining, plan_rules, plan_proof

// Only `make` can build or change one, so its claims hold for whatever is written out.
pub type Plan {
  pub readonly directory: Directory,  // A destination's span is of these rooms.
  pub readonly faces: SideTable<SignId, Face>,
  pub readonly gaps: List<Gap> = [],
  pub readonly unreachable: List<Unreachable> = [],
}

// A spot where people need to be told these lines, and aren't.
pub data Gap { approach: Approach, has_sign: Bool, lines: List<Line> }

pub data Unreachable { barrier: Barrier, rooms: List<Destination> }

// When space is short, the earlier cases get it. What's required is missing text if it gets none.
table Priority      | is_required: Bool {
  required_marked   | true
  required_unmarked | true
  reassurance       | false
  plain_name        | false
}

// One destination that's waiting for a place on a sign.
data Entry { pointer: Pointer, span: Span, words: Text, is_elsewhere: Bool, priority: Priority }

fn Entry.destination(self) -> Destination {
  Destination { span: @span, words: @words, is_elsewhere: @is_elsewhere }
}

pub fn make(campus: Campus) -> Plan {
  proved require campus.lists_every_way()  // Otherwise the routes might not be the best.
  claim is_permutation(result.directory.rooms, campus.rooms)
  claim result.counts_the_open_rooms(campus)
  claim result.fits_the_signs(campus)
  claim every approach: Approach { result.is_truthful_at(campus, approach) }
  claim every approach: Approach { result.guides_every_turn_at(campus, approach) }
  claim every approach: Approach { result.holds_back_at(campus, approach) }
  claim lists_every_barrier(campus, result.directory, result.unreachable)

  directory = Directory.of(campus.rooms)
  survey = traffic.survey(campus, directory)
  unreachable = list_unreachable(campus, directory, survey)
  closed = survey.closed_rooms(campus, directory)
  signs_at = signs_by_approach(campus)
  var plan = Plan {
    directory: directory.not_counting(closed),
    faces: SideTable.filled_by(campus.signs, sign => Face.blank(sign.size)),
    unreachable,
  }

  approaches = survey.approaches()
  for index, approach in approaches {
    invariant every each: Approach { plan.is_truthful_at(campus, each) }
    invariant every each: Approach { plan.holds_back_at(campus, each) }
    invariant every each in approaches[..index] { plan.guides_every_turn_at(campus, each) }

    signs: List<SignId> = signs_at.get(approach) else []
    plan.add_approach(campus, survey, approach, signs)
  }

  // No route passes the other approaches, so they need no guidance.
  prove every approach: Approach { plan.guides_every_turn_at(campus, approach) } by {
    if not approaches.has(approach) { an_unused_approach_is_guided(plan, campus, survey, approach) }
  }

  plan
}

// Decides what's said at one approach, and leaves the others alone.
fn Plan.add_approach(
  edit self,
  campus: Campus,
  survey: Traffic,
  approach: Approach,
  signs: [SignId],
) {
  proved require survey.is_survey_of(campus, @directory), @fits_the_signs(campus)
  proved require are_signs_at(campus, approach, signs, campus.signs.size),
    @is_truthful_at(campus, approach)
  claim @fits_the_signs(campus)
    and @directory == old @directory
    and @unreachable == old @unreachable
  claim @is_truthful_at(campus, approach)
  claim @guides_every_turn_at(campus, approach)
  claim @holds_back_at(campus, approach)
  claim every at: Approach, pointer: Pointer, destination: Destination {
    if at != approach {
      @is_on_sign(campus, at, pointer, destination)
          == (old self).is_on_sign(campus, at, pointer, destination)
        and @is_in_gap(at, pointer, destination) == (old self).is_in_gap(at, pointer, destination)
    }
  }

  apart = entries_at(campus, @directory, survey, approach)
  sizes = signs.map(id => campus.signs[id].size)
  joints =
    joints_that_fit(@directory, sizes, apart, joint_entries(campus, @directory, survey, approach))
  spec before = apart
  entries = with_joints(apart, joints)
  prove every position, room in @directory.rooms {
    every mode: Mode {
      has_entry_if_needed(campus, approach, entries, position, room, mode)
    }
  } by {
    a_turn_has_an_entry(campus, @directory, survey, approach, before, position, mode)
    joining_loses_no_turn(campus, @directory, approach, before, joints, entries, position, mode)
  }

  (together, missing) = compose(@directory, sizes, entries)
  @put_up(campus, approach, signs, together, as_lines(missing))

  proof every_turn_is_guided(self, campus, approach, entries)
  proof a_usual_line_is_held_back(self, campus, approach, entries, together)
}

fn signs_by_approach(campus: Campus) -> Map<Approach, List<SignId>> {
  claim every approach: Approach {
    are_signs_at(campus, approach, result.get(approach) else [], campus.signs.size)
  }

  var signs_at = Map<Approach, List<SignId>>()
  for id: SignId, sign in campus.signs {
    invariant every approach: Approach {
      are_signs_at(campus, approach, signs_at.get(approach) else [], Int(id))
    }

    signs_at.get_or_insert(sign.approach, []).push(id)
  }

  signs_at
}

// Gives the signs at one approach their faces, and lists it as a gap if any lines are missing.
fn Plan.put_up(
  edit self,
  campus: Campus,
  approach: Approach,
  signs: [SignId],
  together: [Face],
  take missing: List<Line>,
) {
  proved require are_signs_at(campus, approach, signs, campus.signs.size), @fits_the_signs(campus)
  proved require together.size == signs.size
    and every index, id in signs { together[index].size == campus.signs[Int(id)].size }
  claim @fits_the_signs(campus)
    and @directory == old @directory
    and @unreachable == old @unreachable
  claim every at: Approach, pointer: Pointer, destination: Destination {
    @is_on_sign(campus, at, pointer, destination)
      == if at == approach {
        shows(together, pointer, destination)
      } else {
        (old self).is_on_sign(campus, at, pointer, destination)
      }
  }

  claim every at: Approach, pointer: Pointer, destination: Destination {
    @is_in_gap(at, pointer, destination)
      == ((old self).is_in_gap(at, pointer, destination)
        or (at == approach and says(old missing, pointer, destination)))
  }

  for index, id in signs {
    invariant every other, sign in campus.signs {
      sign.approach == approach or @faces.items[other] == (old @faces).items[other]
    }

    @faces[id] = together[index]
  }

  if not missing.is_empty() {
    @gaps.push(Gap { approach, has_sign: not signs.is_empty(), lines: missing })
  }
}

fn list_unreachable(campus: Campus, directory: Directory, survey: Traffic) -> List<Unreachable> {
  proved require directory.counts_every_room()  // Here, unlike on a sign, a name means them all.
  claim every barrier: Barrier, room: Int {
    is_listed(result, barrier, room) == survey.blocks(barrier, room)
  }

  var unreachable = List<Unreachable>()
  blocked = survey.unreachable_rooms()
  for index, (barrier, rooms) in blocked {
    invariant every listed: Barrier, room: Int {
      is_listed(unreachable, listed, room)
        == any done in blocked[..index] { done.0 == listed and done.1.has(room) }
    }

    named = directory.fold(rooms, none).map(span => Destination {
      span,
      words: directory.wording(campus, span, none),
      is_elsewhere: true,
    })

    unreachable.push(Unreachable { barrier, rooms: named })
  }

  unreachable
}

fn entries_at(
  campus: Campus,
  directory: Directory,
  survey: Traffic,
  approach: Approach,
) -> List<Entry> {
  proved require survey.is_survey_of(campus, directory)
  claim every entry in result { entry.is_truthful(campus, directory, approach) }
  claim every entry in result { entry.priority_fits_mark() }
  claim has_every_entry(campus, directory, survey, approach, result)

  var entries = List<Entry>(), shared = Set<Pointer>()
  instructions = survey.instructions_at(approach)
  for index, (instruction, rooms) in instructions {
    invariant every entry in entries {
      entry.is_truthful(campus, directory, approach) and entry.priority_fits_mark()
    }

    invariant every done in instructions[..index] {
      every room in done.1 {
        has_entry(campus, directory, approach, entries, done.0, room)
      }
    }

    invariant every pointer in shared {
      has_shared_line(campus, directory, survey, approach, entries, pointer)
    }

    // An elevator's shared line waits for space where the first of its floors would have.
    if rooms.any(
      position => goes_by_number(campus, approach, instruction.way, directory.rooms[position])
    ) {
      pointer = pointer_for(campus, approach, instruction).without_floor()
      if shared.add(pointer) {
        entries.append(shared_entries(campus, directory, survey, approach, pointer))
      }
    }

    prove every position in rooms {
      if directory.rooms.get(position) is some(room)
          and is_on_shared_line(campus, approach, instruction.way, room, :number) {
        serves(campus, approach, entries, instruction, position, room, :number)
      }
    }

    entries.append(entries_for(campus, directory, approach, instruction, rooms))
    prove every room in rooms {
      has_entry(campus, directory, approach, entries, instruction, room)
    }
  }

  entries
}

// Whether the room's number is enough to tell its visitors where to get off. It isn't if they have
// to go on from another floor, as to a second elevator or a bridge.
fn goes_by_number(campus: Campus, approach: Approach, id: WayId, room: Room) -> Bool {
  claim result == is_on_shared_line(campus, approach, id, room, :number)

  way = campus.ways[id]
  way.is_by_number
    and room.number is not none
    and room.number_shows_floor
    and room.building == campus.building_at(approach.place)
    and campus.places[way.arrival.place].floor == room.floor
}

// The numbers, from every floor, that share this pointer to an elevator.
fn shared_entries(
  campus: Campus,
  directory: Directory,
  survey: Traffic,
  approach: Approach,
  pointer: Pointer,
) -> List<Entry> {
  proved require survey.is_survey_of(campus, directory), pointer.floor is none
  claim every entry in result { entry.is_truthful(campus, directory, approach) }
  claim every entry in result { entry.priority_fits_mark() }
  claim has_shared_line(campus, directory, survey, approach, result, pointer)

  rooms = rooms_sharing(campus, directory, survey, approach, pointer)
  priority = priority_of(is_required: true, is_marked: pointer.is_marked)
  spans = directory.fold(rooms, campus.building_at(approach.place))
  spans.map(span => entry_for(campus, directory, approach, pointer, span, priority))
}

fn rooms_sharing(
  campus: Campus,
  directory: Directory,
  survey: Traffic,
  approach: Approach,
  pointer: Pointer,
) -> List<Int> {
  proved require pointer.floor is none
  claim every position: Int {
    result.has(position) == any instruction: Instruction {
      survey.tells(approach, instruction, position)
        and shares(campus, directory, approach, pointer, instruction, position)
    }
  }

  var sharing = List<Int>()
  instructions = survey.instructions_at(approach)
  for index, (instruction, rooms) in instructions {
    invariant every position: Int {
      sharing.has(position) == any done in instructions[..index] {
        done.1.has(position) and shares(campus, directory, approach, pointer, done.0, position)
      }
    }

    if pointer_for(campus, approach, instruction).without_floor() != pointer { continue }
    sharing.append(
      rooms.filter(
        position => goes_by_number(campus, approach, instruction.way, directory.rooms[position])
      )
    )
  }

  sharing.sorted()
}

// All that an instruction needs, apart from the numbers that are in `shared_entries`.
fn entries_for(
  campus: Campus,
  directory: Directory,
  approach: Approach,
  instruction: Instruction,
  rooms: [Int],
) -> List<Entry> {
  claim every entry in result {
    entry.is_worded(campus, directory, approach)
      and stands_for(campus, approach, entry.pointer, instruction)
      and not leaves_out_floor(campus, entry.pointer, instruction.way)
      and directory.suggests_only(entry.span, rooms)
  }

  claim every entry in result { entry.priority_fits_mark() }
  claim every room in rooms {
    has_unshared_entries(campus, directory, approach, result, instruction, room)
  }

  pointer = pointer_for(campus, approach, instruction)
  priority = priority_of(instruction.is_required, instruction.is_marked)
  spans = spans_and_wide_names(campus, directory, approach, instruction.way, rooms)
  var entries = spans.map(span => entry_for(campus, directory, approach, pointer, span, priority))

  floor = campus.places[approach.place].floor
  for position in rooms {
    room = directory.rooms[position]
    if room.floor == floor and room.has_scope(:floor) {
      span = Span { first: position, last: position, form: :name }
      entries.push(entry_for(campus, directory, approach, pointer, span, :plain_name))
    }
  }

  entries
}

fn entry_for(
  campus: Campus,
  directory: Directory,
  approach: Approach,
  pointer: Pointer,
  span: Span,
  priority: Priority,
) -> Entry {
  Entry {
    pointer,
    span,
    words: wording_at(campus, directory, approach, span),
    is_elsewhere: directory.rooms[span.first].building != campus.building_at(approach.place),
    priority,
  }
}

// This floor's rooms come first and have their own ranges, and other buildings come last.
fn spans_for(campus: Campus, directory: Directory, approach: Approach, rooms: [Int]) -> List<Span> {
  claim directory.covers_exactly(result, rooms)
  claim every span in result { directory.prefers_numbers(span) }
  claim every span in result { is_afar_if_building(campus, directory, approach, span) }

  floor = campus.places[approach.place].floor
  here = campus.building_at(approach.place)
  var on_floor = List<Int>(), in_building = List<Int>(), elsewhere = List<Int>()
  for index, position in rooms {
    invariant every room: Int {
      rooms[..index].has(room)
        == (on_floor.has(room) or in_building.has(room) or elsewhere.has(room))
    }

    room = directory.rooms[position]
    if room.floor == floor {
      on_floor.push(position)
    } else if room.building == here {
      in_building.push(position)
    } else {
      elsewhere.push(position)
    }
  }

  directory.fold(on_floor, here)
    + directory.fold(in_building, here)
    + directory.fold(elsewhere, here)
}

// Returns these rooms' numbers and buildings, and then their wide names. A building's name alone
// stands in for the building-wide ones. A room that goes by number has only its wide name here.
fn spans_and_wide_names(
  campus: Campus,
  directory: Directory,
  approach: Approach,
  way: WayId,
  rooms: [Int],
) -> List<Span> {
  claim every span in result {
    directory.is_exact(span) and directory.suggests_only(span, rooms)
  }

  claim every room in rooms {
    serves_every_clue(campus, directory, approach, way, result, room)
  }

  here = campus.building_at(approach.place)
  unshared =
    rooms.filter(position => not goes_by_number(campus, approach, way, directory.rooms[position]))
  spans = spans_for(campus, directory, approach, unshared)
  buildings = spans.filter(span => span.form == :building)
  var needed = spans.filter(span => span.form != :name)
  for index, position in rooms {
    invariant every span in spans { span.form == :name or needed.has(span) }
    invariant every done in rooms[..index] {
      serves_every_clue(campus, directory, approach, way, needed, done)
    }

    room = directory.rooms[position]
    is_building_named = buildings.any(span => span.first <= position <= span.last)
    if room.has_scope(:campus) or (room.has_scope(:building) and not is_building_named) {
      form: Form = if room.has_scope(:campus) and room.building != here {
        :lone_name
      } else {
        :name
      }

      needed.push(Span { first: position, last: position, form })
    }
  }

  needed
}

fn wording_at(campus: Campus, directory: Directory, approach: Approach, span: Span) -> Text {
  directory.wording(campus, span, campus.building_at(approach.place))
}

table priority_of(is_required: Bool, is_marked: Bool) -> Priority {
  true  | true  => :required_marked
  true  | false => :required_unmarked
  false | _     => :reassurance
}

fn pointer_for(campus: Campus, approach: Approach, instruction: Instruction) -> Pointer {
  claim stands_for(campus, approach, result, instruction)
  claim not leaves_out_floor(campus, result, instruction.way)

  way = campus.ways[instruction.way]
  var floor: Text? = none
  if way.kind.is_shaft {
    id = campus.places[way.arrival.place].floor else panic("a landing is on a floor")
    floor = campus.floors[id].name
  }

  Pointer {
    arrow: compass.arrow(facing: approach.side, direction: way.direction),
    is_marked: instruction.is_marked,
    via: if way.kind == :level { none } else { way.kind.name },
    floor,
  }
}

// Returns the faces of the signs that hang together, and the required entries that didn't fit.
// Plain names get the space that's left, unless something that's required is missing.
fn compose(directory: Directory, sizes: [SignSize], entries: [Entry]) -> (List<Face>, List<Entry>) {
  claim result.0.map(face => face.size) == sizes
  claim every pointer: Pointer, destination: Destination {
    if shows(result.0, pointer, destination) or lists(result.1, pointer, destination) {
      lists(entries, pointer, destination)
    }
  }

  claim every entry in entries {
    if is_pressing(entries, entry) { is_placed(result.0, result.1, entry) }
  }

  claim if every entry in entries { entry.priority_fits_mark() } {
    never_misleads(directory, result.0, entries)
  }

  ordered = in_order_of_need(entries)
  (together, left_out) =
    fill(directory, sizes, ordered.filter(entry => entry.priority != :plain_name))
  missing = without_repeats(left_out, ordered)
  prove every entry in ordered {
    if entry.priority.is_required { is_shown(together, entry) or left_out.has(entry) }
  }

  // Only numbers are dropped as repeats, so the names that stand in for them are still placed.
  prove every entry in ordered {
    if entry.span.form == :name and entry.priority.is_required {
      is_placed(together, missing, entry)
    }
  }

  prove every entry in left_out {
    if is_repeated(ordered, entry.pointer, entry.span) { is_placed(together, missing, entry) }
  }

  prove every entry in ordered {
    if entry.priority.is_required { is_placed(together, missing, entry) }
  }

  if not missing.is_empty() { return (together, missing) }
  (with_names(together, ordered.filter(entry => entry.priority == :plain_name)), missing)
}

// A required "Everest (205)" is on a sign or among the missing, so "205" needn't be listed too.
fn without_repeats(missing: [Entry], entries: [Entry]) -> List<Entry> {
  claim every entry in result { missing.has(entry) }
  claim every entry in missing {
    result.has(entry) or is_repeated(entries, entry.pointer, entry.span)
  }

  var repeats = Set<(Pointer, Span)>()
  for entry in entries {
    invariant every pointer: Pointer, span: Span {
      if repeats.has((pointer, span)) { is_repeated(entries, pointer, span) }
    }

    if entry.span.form == :name and entry.priority.is_required {
      repeats.add((entry.pointer, entry.span.without_name()))
      repeats.add((entry.pointer.without_floor(), entry.span.without_name()))
    }
  }

  missing.filter(entry => not repeats.has((entry.pointer, entry.span)))
}

// A room that stands alone has its number replaced. One inside a range is listed again.
fn with_names(take together: List<Face>, names: [Entry]) -> List<Face> {
  claim result.map(face => face.size) == (old together).map(face => face.size)
  claim every pointer: Pointer, destination: Destination {
    if shows(result, pointer, destination) {
      shows(old together, pointer, destination) or lists(names, pointer, destination)
    }
  }

  claim every pointer: Pointer, span: Span {
    if shows_span(old together, pointer, span) { shows_span(result, pointer, span) }
  }

  for name in names {
    faces.write_over(edit together, name.pointer, name.destination())
  }

  together
}

// Where a room has a step-free line, its usual one is as pressing as a turn, even if it's straight
// on. Otherwise everyone would take the step-free arrow, and a later sign could send them back.
// Within each priority, names come after numbers.
fn in_order_of_need(take entries: List<Entry>) -> List<Entry> {
  claim every entry in result {
    any given in old entries { entry == Entry { ..given, priority: entry.priority } }
  }

  claim every given in old entries {
    any entry in result {
      entry == Entry { ..given, priority: entry.priority }
        and (entry.priority == :required_marked) == (given.priority == :required_marked)
        and if is_pressing(old entries, given) { entry.priority.is_required }
    }
  }

  claim if every given in old entries { given.priority_fits_mark() } { has_marked_first(result) }

  marked = entries.filter(entry => entry.priority == :required_marked).map(entry => entry.span)
  for edit entry in entries {
    if entry.priority == :reassurance
        and not entry.pointer.is_marked
        and marked.any(span => span.shares_readers(entry.span)) {
      entry.priority = :required_unmarked
    }
  }

  entries.sort_by(entry => (Int(entry.priority), entry.span.form.has_name))
  entries
}

fn fill(directory: Directory, sizes: [SignSize], entries: [Entry]) -> (List<Face>, List<Entry>) {
  claim result.0.map(face => face.size) == sizes
  claim every pointer: Pointer, destination: Destination {
    if shows(result.0, pointer, destination) or lists(result.1, pointer, destination) {
      lists(entries, pointer, destination)
    }
  }

  claim every entry in entries {
    if entry.priority.is_required { is_shown(result.0, entry) or result.1.has(entry) }
  }

  claim if has_marked_first(entries) { never_misleads(directory, result.0, entries) }

  var together = sizes.map(size => Face.blank(size))
  var missing = List<Entry>(), unsaid_marked = List<Span>()
  for index, entry in entries {
    // The required marked entries come first, so each is up or unsaid before a usual one is tried.
    invariant if has_marked_first(entries) { never_misleads(directory, together, entries) }
    invariant every done in entries[..index] {
      if done.priority == :required_marked {
        is_shown(together, done) or unsaid_marked.has(done.span)
      }
    }

    // A room's usual line can't go up without its step-free one, or it would be taken for both.
    would_mislead =
      not entry.pointer.is_marked and directory.could_mislead_any(unsaid_marked, entry.span)
    if not would_mislead and write_entry(edit together, entry) { continue }

    if entry.priority == :required_marked { unsaid_marked.push(entry.span) }
    if entry.priority.is_required { missing.push(entry) }
  }

  (together, missing)
}

// Returns false if there's no space for it.
fn write_entry(edit together: List<Face>, entry: Entry) -> Bool {
  if entry.span.form == :name {
    faces.write_over(edit together, entry.pointer, entry.destination())
  } else {
    faces.write(edit together, entry.pointer, entry.destination())
  }
}

fn as_lines(entries: [Entry]) -> List<Line> {
  claim every pointer: Pointer, destination: Destination {
    says(result, pointer, destination) == lists(entries, pointer, destination)
  }

  var destinations = Map<Pointer, List<Destination>>()
  for index, entry in entries {
    invariant every pointer: Pointer, destination: Destination {
      (destinations.get(pointer) is some(listed) and listed.has(destination))
        == lists(entries[..index], pointer, destination)
    }

    destinations.get_or_insert(entry.pointer, []).push(entry.destination())
  }

  destinations
    .map((pointer, listed) => Line { pointer, destinations: listed })
    .sorted_by(line => line.sort_key())
}
