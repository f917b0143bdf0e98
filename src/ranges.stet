// Folds a set of rooms into ranges and buildings' names that take in no other room.
import ./campus { BuildingId, Campus, Room }
import ./room_numbers { Outer, RoomNumber }

part ranges_rules

const min_rooms_in_range = 3

// Every room on the campus, in an order that makes each range and each building an unbroken span.
// Other modules refer to a room by its position here.
pub type Directory { pub readonly rooms: List<Room>, inner_rooms: InnerRooms, meanings: Meanings }
  claim has_inner_rooms(@inner_rooms, @rooms, @rooms.size)
  claim are_in_order(@meanings, @rooms, @rooms.size)
  claim every j in 0..@rooms.size {
    every i in 0..j { @rooms[i].sort_key() <= @rooms[j].sort_key() }
  }

// For each building, the positions of the rooms that its name stands for.
type Meanings = Map<BuildingId, List<Int>>

// For each series in a building, the rooms such as 103.1 that begin with one of its numbers.
type InnerRooms = Map<(BuildingId, Text), List<InnerRoom>>

data InnerRoom { outer_number: Int, position: Int }

pub table Form | has_name: Bool {
  room         | false  // 205
  range        | false  // 201–205
  building     | false  // Maple Hall
  name         | true   // Everest (205), or Cafeteria
  lone_name    | true   // Auditorium, which is campus-wide, from outside its building
}

// The rooms from `first` to `last`, inclusive, and how a sign names them. A building's name stands
// only for those that count toward it.
pub data Span { first: Int, last: Int, form: Form }

// Whether someone who needs this span's words would follow the other's in their place.
pub fn Span.shares_readers(self, other: Span) -> Bool {
  @first <= other.last and other.first <= @last and would_follow(@form, other.form)
}

// Those who look for a name read no numbers, and those who look for a lone one know no building.
// But "Everest (205)" does lead someone who looks for 205.
table would_follow(needed: Form, seen: Form) -> Bool {
  :lone_name | :lone_name      => true
  :lone_name | _               => false
  _          | :lone_name      => false
  :name      | :room or :range => false
  _          | _               => true
}

// The span that this one makes needless, as "Everest (205)" does "205". Most have only themselves.
pub fn Span.without_name(self) -> Span {
  if @form == :name { Span { ..self, form: :room } } else { self }
}

pub fn Directory.of(rooms: [Room]) -> Directory {
  claim is_permutation(result.rooms, rooms) and result.counts_every_room()

  sorted = rooms.sorted_by(room => room.sort_key())
  Directory {
    rooms: sorted,
    inner_rooms: find_inner_rooms(sorted),
    meanings: find_meanings(sorted, Set()),
  }
}

// Returns a directory in which a building's name stands for all of its rooms but these.
pub fn Directory.not_counting(take self, left_out: Set<Int>) -> Directory {
  claim result.rooms == old @rooms
  claim every room in 0..result.rooms.size { result.counts(room) == not left_out.has(room) }

  @meanings = find_meanings(@rooms, left_out)
  self
}

fn find_meanings(rooms: [Room], left_out: Set<Int>) -> Meanings {
  claim are_in_order(result, rooms, rooms.size)
  claim every position, room in rooms {
    is_meant(result, room, position) == not left_out.has(position)
  }

  var meanings = Meanings()
  for position, room in rooms {
    invariant are_in_order(meanings, rooms, position)
    invariant every done in 0..position {
      is_meant(meanings, rooms[done], done) == not left_out.has(done)
    }

    if not left_out.has(position) { meanings.get_or_insert(room.building, []).push(position) }
  }

  meanings
}

fn find_inner_rooms(rooms: [Room]) -> InnerRooms {
  claim has_inner_rooms(result, rooms, rooms.size)

  var inner_rooms = InnerRooms()
  for position, room in rooms {
    invariant has_inner_rooms(inner_rooms, rooms, position)

    number = room.number else continue
    for index, outer in number.outer {
      invariant has_inner_rooms(inner_rooms, rooms, position)
      invariant every done in number.outer[..index] {
        is_inner_room(inner_rooms, room.building, done, position)
      }

      inner_rooms.get_or_insert((room.building, outer.series), [])
        .push(InnerRoom { outer_number: outer.number, position })
    }
  }

  inner_rooms
}

pub fn Directory.could_mislead_any(self, needed: [Span], seen: Span) -> Bool {
  claim every span in needed {
    if @could_mislead(span, seen) { result }
  }

  if needed.is_empty() { return false }
  inner = @rooms_passed_over(seen)
  needed.any(
    span => span.shares_readers(seen)
      or (would_follow(span.form, seen.form) and inner.any(room => span.first <= room <= span.last))
  )
}

fn Directory.rooms_passed_over(self, span: Span) -> List<Int> {
  claim every room in 0..@rooms.size {
    if @passes_over(span, room) { result.has(room) }
  }

  if span.form != :range { return [] }
  first = @rooms[span.first]
  low = first.number else panic("a range starts with a number")
  high = @rooms[span.last].number else panic("a range ends with a number")
  candidates = @inner_rooms.get((first.building, low.series)) else return []
  candidates
    .filter(inner => low.number <= inner.outer_number <= high.number)
    .map(inner => inner.position)
}

// `chosen` has rooms' positions, and folds best if they ascend. `here` is the reader's building,
// whose name would tell them nothing.
pub fn Directory.fold(self, chosen: [Int], here: BuildingId?) -> List<Span> {
  claim @covers_exactly(result, chosen)
  claim every span in result { @prefers_numbers(span) }
  claim every span in result {
    if span.form == :building {
      chosen.has(span.first) and every position, room in @rooms {
        if span.has(position) { room.building != here }
      }
    }
  }

  var spans = List<Span>(), at = 0
  while at < chosen.size {
    invariant every span in spans { @is_exact(span) }
    invariant every done in 0..at {
      any span in spans { @includes(span, chosen[done]) }
    }

    if @whole_building(chosen, at, here) is some(count) {
      spans.push(Span { first: chosen[at], last: chosen[at + count - 1], form: :building })
      at += count
    } else {
      span = @longest_span(chosen, at)
      spans.push(span)
      at += span.last - span.first + 1
    }
  }

  spans
}

// If `chosen` goes on from `at` with all the rooms that another building's name stands for, returns
// how many those are.
fn Directory.whole_building(self, chosen: [Int], at: Int, here: BuildingId?) -> Int? {
  building = @rooms[chosen[at]].building
  meant = try @meanings.get(building)
  if building == here or meant.is_empty() { return none }
  if chosen[at..].first_items(meant.size) == meant { meant.size } else { none }
}

fn Directory.longest_span(self, chosen: [Int], at: Int) -> Span {
  claim result.first <= result.last and at + result.last - result.first < chosen.size
  claim @suggests_only(result, chosen)
  claim every k in at..=at + result.last - result.first { @includes(result, chosen[k]) }
  claim @is_exact(result) and @prefers_numbers(result) and result.form != :building

  first = chosen[at]
  start = @rooms[first].number else return Span { first, last: first, form: :name }

  // A range can't start or stop among rooms that share a number, such as 105, 105A and 105B.
  if not @is_one_number(first - 1, first) {
    limit = @range_limit(chosen, @rooms[first].building, start)
    var last = end_of_run(
      chosen,
      at,
      room => @is_one_series(first, room)
        and @rooms[room].number is some(each)
        and each.number < limit,
    )
    while last > first and @is_one_number(last, last + 1) { last -= 1 }

    if last - first + 1 >= min_rooms_in_range { return Span { first, last, form: :range } }
  }

  Span { first, last: first, form: :room }
}

// A range from `start` has to stop short of this number, whose inner room lies another way.
fn Directory.range_limit(self, chosen: [Int], building: BuildingId, start: RoomNumber) -> Int {
  claim every position, room in @rooms {
    if room.building == building and room.number is some(number) {
      every outer in number.outer {
        if outer.series == start.series and start.number <= outer.number < result {
          chosen.has(position)
        }
      }
    }
  }

  var limit = Int.max_value()
  candidates = @inner_rooms.get((building, start.series)) else return limit
  for index, inner in candidates {
    invariant every done in candidates[..index] {
      if start.number <= done.outer_number < limit { chosen.has(done.position) }
    }

    if start.number <= inner.outer_number < limit
        and chosen.get(chosen.partition_point(each => each < inner.position)) != inner.position {
      limit = inner.outer_number
    }
  }

  limit
}

// Returns the last room of the unbroken run that starts at `chosen[at]` and stays within a group.
fn end_of_run(chosen: [Int], at: Int, is_in_group: fn(Int) -> Bool) -> Int {
  claim chosen[at] <= result and at + result - chosen[at] < chosen.size
  claim every k in at..=at + result - chosen[at] { chosen[k] == chosen[at] + k - at }
  claim every room in chosen[at]..=result { chosen.has(room) }
  claim every room in chosen[at] + 1..=result { is_in_group(room) }

  var last = chosen[at], next = at + 1
  while next < chosen.size and chosen[next] == last + 1 and is_in_group(last + 1) {
    last += 1
    next += 1
  }

  last
}

// This and the next two are false for a position before the first room or after the last.
fn Directory.is_one_building(self, a: Int, b: Int) -> Bool {
  0 <= a <= b < @rooms.size and @rooms[a].building == @rooms[b].building
}

fn Directory.is_one_series(self, a: Int, b: Int) -> Bool {
  @is_one_building(a, b)
    and @rooms[a].number is some(one)
    and @rooms[b].number is some(other)
    and one.series == other.series
}

fn Directory.is_one_number(self, a: Int, b: Int) -> Bool {
  @is_one_series(a, b) and @rooms[a].number?.number == @rooms[b].number?.number
}

// Two buildings can have the same numbers, so rooms that aren't `here` come with their building.
pub fn Directory.wording(self, campus: Campus, span: Span, here: BuildingId?) -> Text {
  first = @rooms[span.first]
  building = campus.buildings[first.building].name
  words = match span.form {
    :building => return building
    :lone_name => return name_of(first)
    :range => "{number_of(first)}–{number_of(@rooms[span.last])}"
    :room => number_of(first)
    :name if first.number is none => name_of(first)
    :name => "{name_of(first)} ({number_of(first)})"
  }

  if first.building == here { words } else { "{building}: {words}" }
}

fn number_of(room: Room) -> Text {
  room.number?.label else panic("a room with no number is written by its name")
}

fn name_of(room: Room) -> Text {
  room.name?.text else panic("a room with no name is written by its number")
}
