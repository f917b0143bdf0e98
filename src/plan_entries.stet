// Chooses what to say at one approach, without regard to the space that its signs have.
part of plan

// One destination that's waiting for a place on a sign.
data Entry { pointer: Pointer, span: Span, words: Text, is_elsewhere: Bool, priority: Priority }

fn Entry.destination(self) -> Destination {
  Destination { span: @span, words: @words, is_elsewhere: @is_elsewhere }
}

fn entries_at(
  campus: Campus,
  directory: Directory,
  survey: Traffic,
  approach: Approach,
) -> List<Entry> {
  proved require survey.is_survey_of(campus, directory)
  claim are_right_at(campus, directory, approach, result)

  groups = groups_at(campus, directory, survey, approach)
  var entries = List<Entry>()
  for group in groups {
    entries.append(entries_for(campus, directory, approach, group))
  }

  prove every position, room in directory.rooms {
    every mode: Mode {
      has_entry_if_needed(campus, approach, entries, position, room, mode)
    }
  } by {
    a_turn_has_an_entry(campus, directory, survey, approach, groups, entries, position, mode)
  }

  entries
}

fn entries_for(
  campus: Campus,
  directory: Directory,
  approach: Approach,
  group: Group,
) -> List<Entry> {
  proved require group.is_truthful(campus, directory, approach)
  claim every entry in result { entry.is_truthful(campus, directory, approach) }
  claim every entry in result { entry.priority_fits_mark() }
  claim group.has_entries(campus, directory, approach, result)

  pointer = group.pointer
  spans = spans_and_wide_names(campus, directory, approach, group)
  var entries =
    spans.map(span => entry_for(campus, directory, approach, pointer, span, group.priority))

  floor = campus.places[approach.place].floor
  for position in group.named {
    room = directory.rooms[position]
    if room.floor == floor and room.has_scope(:floor) {
      span = Span { first: position, last: position, form: :name }
      entries.push(entry_for(campus, directory, approach, pointer, span, :plain_name))
    }
  }

  entries
}

fn entry_for(
  campus: Campus,
  directory: Directory,
  approach: Approach,
  pointer: Pointer,
  span: Span,
  priority: Priority,
) -> Entry {
  Entry {
    pointer,
    span,
    words: wording_at(campus, directory, approach, span),
    is_elsewhere: directory.rooms[span.first].building != campus.building_at(approach.place),
    priority,
  }
}

// This floor's rooms come first and have their own ranges, and other buildings come last.
fn spans_for(campus: Campus, directory: Directory, approach: Approach, rooms: [Int]) -> List<Span> {
  claim directory.covers_exactly(result, rooms)
  claim every span in result { directory.prefers_numbers(span) }
  claim every span in result { is_afar_if_building(campus, directory, approach, span) }

  floor = campus.places[approach.place].floor
  here = campus.building_at(approach.place)
  var on_floor = List<Int>(), in_building = List<Int>(), elsewhere = List<Int>()
  for index, position in rooms {
    invariant every room: Int {
      rooms[..index].has(room)
        == (on_floor.has(room) or in_building.has(room) or elsewhere.has(room))
    }

    room = directory.rooms[position]
    if room.floor == floor {
      on_floor.push(position)
    } else if room.building == here {
      in_building.push(position)
    } else {
      elsewhere.push(position)
    }
  }

  directory.fold(on_floor, here)
    + directory.fold(in_building, here)
    + directory.fold(elsewhere, here)
}

// Returns the group's numbers and buildings, and then its wide names. A building's name alone
// stands in for the building-wide ones.
fn spans_and_wide_names(
  campus: Campus,
  directory: Directory,
  approach: Approach,
  group: Group,
) -> List<Span> {
  proved require group.is_truthful(campus, directory, approach)
  claim every span in result {
    leads_to_its_rooms(campus, directory, approach, group.pointer, span)
  }

  claim every position in group.folded {
    has_span(campus, directory, approach, result, position, :number)
  }

  claim every position in group.named {
    has_span(campus, directory, approach, result, position, :name)
  }

  here = campus.building_at(approach.place)
  spans = spans_for(campus, directory, approach, group.folded)
  buildings = spans.filter(span => span.form == :building)
  var needed = spans.filter(span => span.form != :name)
  for index, position in group.named {
    invariant every span in spans { span.form == :name or needed.has(span) }
    invariant every span in needed {
      leads_to_its_rooms(campus, directory, approach, group.pointer, span)
    }

    invariant every done in group.named[..index] {
      has_span(campus, directory, approach, needed, done, :name)
    }

    room = directory.rooms[position]
    is_building_named = buildings.any(span => span.first <= position <= span.last)
    if room.has_scope(:campus) or (room.has_scope(:building) and not is_building_named) {
      form: Form = if room.has_scope(:campus) and room.building != here {
        :lone_name
      } else {
        :name
      }

      needed.push(Span { first: position, last: position, form })
    }
  }

  needed
}

fn wording_at(campus: Campus, directory: Directory, approach: Approach, span: Span) -> Text {
  directory.wording(campus, span, campus.building_at(approach.place))
}
