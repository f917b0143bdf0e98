// What a span's words stand for, and what `fold` is proved to return.
part of ranges

pub spec fn Span.has(self, position: Int) -> Bool { @first <= position <= @last }

// Whether its building's name stands for this room.
pub spec fn Directory.counts(self, position: Int) -> Bool {
  @rooms.get(position) is some(room) and is_meant(@meanings, room, position)
}

pub spec fn Directory.counts_every_room(self) -> Bool {
  every room in 0..@rooms.size { @counts(room) }
}

// Whether the span's words stand for this room, as 101–105 does for 105A.
spec fn Directory.includes(self, span: Span, position: Int) -> Bool {
  first = @rooms.get(span.first) else return false
  last = @rooms.get(span.last) else return false
  room = @rooms.get(position) else return false
  match span.form {
    :room | :name | :lone_name => position == span.first
    :building => room.building == first.building and @counts(position)
    :range => room.building == first.building
      and room.number is some(number)
      and is_between(first, last, number.series, number.number)
  }
}

// 101–105 passes over 103.1. That can't stand in for listing it, since 1–5 also passes over 2.14,
// which may be room 14 on floor 2.
pub spec fn Directory.passes_over(self, span: Span, position: Int) -> Bool {
  first = @rooms.get(span.first) else return false
  last = @rooms.get(span.last) else return false
  room = @rooms.get(position) else return false
  number = room.number else return false
  span.form == :range
    and room.building == first.building
    and any outer in number.outer { is_between(first, last, outer.series, outer.number) }
}

spec fn is_between(first: Room, last: Room, series: Str, number: Int) -> Bool {
  low = first.number else return false
  high = last.number else return false
  series == low.series and low.number <= number <= high.number
}

// Whether a visitor could take the span's words to include this room. It's the widest fair reading.
pub spec fn Directory.seems_to_include(self, span: Span, position: Int) -> Bool {
  @includes(span, position) or @passes_over(span, position)
}

// Someone who needs one span's words could follow the other's, if only as it passes over their
// room.
pub spec fn Directory.could_mislead(self, needed: Span, seen: Span) -> Bool {
  needed.shares_readers(seen)
    or (would_follow(needed.form, seen.form)
      and any room in 0..@rooms.size { needed.has(room) and @passes_over(seen, room) })
}

// The span has rooms, and its words stand for those and no others, less any that don't count.
pub spec fn Directory.is_exact(self, span: Span) -> Bool {
  0 <= span.first <= span.last < @rooms.size and every room in 0..@rooms.size {
    @includes(span, room) == (span.has(room) and (span.form != :building or @counts(room)))
  }
}

// No room but the chosen ones could be taken to be in the span.
pub spec fn Directory.suggests_only(self, span: Span, chosen: [Int]) -> Bool {
  every room in 0..@rooms.size {
    if @seems_to_include(span, room) { chosen.has(room) }
  }
}

// The spans include every chosen room, and none of them even seems to include another.
pub spec fn Directory.covers_exactly(self, spans: [Span], chosen: [Int]) -> Bool {
  (every span in spans { @is_exact(span) and @suggests_only(span, chosen) }) and every room: Int {
    chosen.has(room) == any span in spans { @includes(span, room) }
  }
}

// It only has a name if its room has no number.
pub spec fn Directory.prefers_numbers(self, span: Span) -> Bool {
  not span.form.has_name
    or (span.form == :name and @rooms.get(span.first) is some(room) and room.number is none)
}

// The rest says what a directory's own tables hold.

// Each building has only its own rooms, of the first `count`, and they ascend.
spec fn are_in_order(meanings: Meanings, rooms: [Room], count: Int) -> Bool {
  every building, meant in meanings {
    every j, position in meant {
      position < count
        and rooms.get(position) is some(room)
        and room.building == building
        and every i in 0..j { meant[i] < position }
    }
  }
}

spec fn is_meant(meanings: Meanings, room: Room, position: Int) -> Bool {
  meanings.get(room.building) is some(meant) and meant.has(position)
}

// Each of the first `count` rooms is listed under every number that it could be an inner room of.
spec fn has_inner_rooms(inner_rooms: InnerRooms, rooms: [Room], count: Int) -> Bool {
  every position, room in rooms {
    if position < count and room.number is some(number) {
      every outer in number.outer { is_inner_room(inner_rooms, room.building, outer, position) }
    }
  }
}

spec fn is_inner_room(
  inner_rooms: InnerRooms,
  building: BuildingId,
  outer: Outer,
  position: Int,
) -> Bool {
  inner_rooms.get((building, outer.series)) is some(listed)
    and listed.has(InnerRoom { outer_number: outer.number, position })
}
