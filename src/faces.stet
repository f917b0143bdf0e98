// What a sign says, within the space that it has.
import unicode
import ./campus { SignSize }
import ./compass { Arrow }
import ./ranges { Span }

pub const step_free_symbol = "♿"

// The part of a line that says where to go. A marked one has the ♿ symbol. `via` is steps, stairs
// or an elevator, and `floor` is where to get off.
pub data Pointer { arrow: Arrow, is_marked: Bool, via: Text?, floor: Text? = none }

pub fn Pointer.without_floor(self) -> Pointer { Pointer { ..self, floor: none } }

// Some rooms, and the words that stand for them. If they're elsewhere than in the reader's
// building, the words start with their building's name, unless they're a lone name.
pub data Destination { span: Span, words: Text, is_elsewhere: Bool }

// The reader's own building comes first, since in "Annex: 1–5, 7" room 7 would seem to be the
// Annex's. So would a lone name.
pub fn listed(destinations: [Destination]) -> Text {
  var here = List<Str>(), lone = List<Str>(), elsewhere = List<Str>()
  for destination in destinations {
    if destination.span.form == :lone_name {
      lone.push(destination.words)
    } else if destination.is_elsewhere {
      elsewhere.push(destination.words)
    } else {
      here.push(destination.words)
    }
  }

  (here + lone + elsewhere).join(", ")
}

pub data Line { pointer: Pointer, destinations: List<Destination> }

// The line's words, without its symbols.
pub fn Line.words(self) -> Text {
  names = listed(@destinations)
  via = @pointer.via else return names
  if @pointer.floor is some(floor) { "{names} · {via} to floor {floor}" } else { "{names} · {via}" }
}

fn Line.after_arrow(self) -> Text {
  if @pointer.is_marked { "{step_free_symbol} {@words()}" } else { @words() }
}

pub fn Line.text(self) -> Text { "{@pointer.arrow.symbol} {@after_arrow()}" }

pub fn Line.width(self) -> Int { unicode.display_width(@after_arrow()) }

fn Line.with_destination(self, destination: Destination) -> Line {
  Line { ..self, destinations: @destinations + [destination] }
}

// Lines with the same arrow stay together.
pub fn Line.sort_key(self) -> (Int, Bool) { (Int(@pointer.arrow), @pointer.is_marked) }

pub type Face { pub readonly size: SignSize, pub readonly lines: List<Line> }
  claim @lines.size <= @size.lines
  claim every line in @lines { line.width() <= @size.width }

pub fn Face.blank(size: SignSize) -> Face {
  claim result.size == size and result.lines.is_empty()

  Face { size, lines: [] }
}

// One of these lines points this way to this destination.
pub spec fn says(lines: [Line], pointer: Pointer, destination: Destination) -> Bool {
  any line in lines {
    line.pointer == pointer and line.destinations.has(destination)
  }
}

pub spec fn shows(faces: [Face], pointer: Pointer, destination: Destination) -> Bool {
  any face in faces { says(face.lines, pointer, destination) }
}

// It has these rooms in this form, and may add a name to the number.
spec fn Destination.covers(self, span: Span) -> Bool {
  @span == span or @span.without_name() == span
}

// With the pointer `way`, it says all that this pointer and span would. A name may add its floor.
pub spec fn Destination.stands_in(self, way: Pointer, pointer: Pointer, span: Span) -> Bool {
  if way == pointer { return @covers(span) }
  @span.form == :name and @span.without_name() == span and way.without_floor() == pointer
}

pub spec fn shows_span(faces: [Face], pointer: Pointer, span: Span) -> Bool {
  any way: Pointer, destination: Destination {
    destination.stands_in(way, pointer, span) and shows(faces, way, destination)
  }
}

// Adds the destination to a line that points the same way, if one has room.
fn Face.extend_line(edit self, pointer: Pointer, destination: Destination) -> Bool {
  for index in 0..@lines.size {
    if @lines[index].pointer != pointer { continue }
    longer = @lines[index].with_destination(destination)
    if longer.width() <= @size.width {
      @lines[index] = longer
      return true
    }
  }

  false
}

fn Face.start_line(edit self, pointer: Pointer, destination: Destination) -> Bool {
  line = Line { pointer, destinations: [destination] }
  if @lines.size >= @size.lines or line.width() > @size.width { return false }
  position = @lines.find_where(other => other.sort_key() > line.sort_key()) else @lines.size
  @lines.insert(position, line)
  true
}

// Takes these rooms off the line that points this way to them, and drops the line if that empties
// it.
fn Face.erase(edit self, pointer: Pointer, span: Span) {
  index = @lines.find_where(
    line => line.pointer == pointer and line.destinations.any(each => each.span == span)
  ) else return
  shorter = Line {
    pointer,
    destinations: @lines[index].destinations.filter(each => each.span != span),
  }

  if shorter.destinations.is_empty() {
    _ = @lines.remove(index)
  } else if shorter.width() <= @size.width {  // It always is, but the library doesn't promise that.
    @lines[index] = shorter
  }
}

fn erase(edit faces: [Face], pointer: Pointer, span: Span) {
  claim every index, face in faces { face.size == (old faces)[index].size }
  claim every way: Pointer, other: Destination {
    if way != pointer or other.span != span {
      shows(faces, way, other) == shows(old faces, way, other)
    } else if shows(faces, way, other) {
      shows(old faces, way, other)
    }
  }

  for edit face in faces { face.erase(pointer, span) }
}

// Writes the destination on one of the faces that hang together. Returns false if none has room.
pub fn write(edit faces: [Face], pointer: Pointer, destination: Destination) -> Bool {
  claim every index, face in faces { face.size == (old faces)[index].size }
  claim if result { shows(faces, pointer, destination) } else { faces == old faces }

  // Nothing else is added or lost.
  claim every way: Pointer {
    every other: Destination {
      if way != pointer or other != destination {
        shows(faces, way, other) == shows(old faces, way, other)
      }
    }
  }

  for edit face in faces {
    if face.extend_line(pointer, destination) { return true }
  }

  for edit face in faces {
    if face.start_line(pointer, destination) { return true }
  }

  false
}

// A room's name stands in for its number, on a line that points the same way or on an elevator's
// shared one. Returns what needn't be said once this span has this pointer.
pub fn made_needless(pointer: Pointer, span: Span) -> List<(Pointer, Span)> {
  number = span.without_name()
  if span.form != :name or pointer.floor is none { return [(pointer, number)] }
  [(pointer, number), (pointer.without_floor(), number)]
}

// Writes a room's name in place of its number, if that stands alone. If there's no space for it,
// nothing changes and this returns false.
pub fn write_over(
  edit faces: List<Face>,
  pointer: Pointer,
  destination: Destination,
) -> ignorable Bool {
  claim faces.map(face => face.size) == (old faces).map(face => face.size)
  claim if result { shows(faces, pointer, destination) } else { faces == old faces }
  claim every way: Pointer, other: Destination {
    if not destination.stands_in(pointer, way, other.span) {
      shows(faces, way, other) == shows(old faces, way, other)
    } else if shows(faces, way, other) {
      (way == pointer and other == destination) or shows(old faces, way, other)
    }
  }

  var draft = copy faces
  for (way, span) in made_needless(pointer, destination.span) { erase(edit draft, way, span) }
  if not write(edit draft, pointer, destination) { return false }
  faces = draft
  true
}
