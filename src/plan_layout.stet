// Fits one approach's entries on the signs that hang there, and finds what's missing from them.
part of plan

// The faces of the signs that hang together, and the required entries that didn't fit on them.
data Layout { entries: List<Entry>, faces: List<Face>, missing: List<Entry> }

// Plain names get the space that's left, unless something that's required is missing.
fn compose(directory: Directory, sizes: [SignSize], take entries: List<Entry>) -> Layout {
  claim result.entries == old entries and result.is_composed(directory, sizes)

  ordered = in_order_of_need(entries)
  (together, left_out) =
    fill(directory, sizes, ordered.filter(entry => entry.priority != :plain_name))
  missing = without_repeats(left_out, ordered)
  prove every entry in ordered {
    if entry.priority.is_required { is_shown(together, entry) or left_out.has(entry) }
  }

  // Only numbers are dropped as repeats, so the names that stand in for them are still placed.
  prove every entry in ordered {
    if entry.span.form == :name and entry.priority.is_required {
      is_placed(together, missing, entry)
    }
  }

  prove every entry in left_out {
    if is_repeated(ordered, entry.pointer, entry.span) { is_placed(together, missing, entry) }
  }

  prove every entry in ordered {
    if entry.priority.is_required { is_placed(together, missing, entry) }
  }

  if not missing.is_empty() { return Layout { entries, faces: together, missing } }
  names = ordered.filter(entry => entry.priority == :plain_name)
  Layout { entries, faces: with_names(together, names), missing }
}

// A required "Everest (205)" is on a sign or among the missing, so "205" needn't be listed too.
fn without_repeats(missing: [Entry], entries: [Entry]) -> List<Entry> {
  claim every entry in result { missing.has(entry) }
  claim every entry in missing {
    result.has(entry) or is_repeated(entries, entry.pointer, entry.span)
  }

  var repeats = Set<(Pointer, Span)>()
  for entry in entries {
    invariant every pointer: Pointer, span: Span {
      if repeats.has((pointer, span)) { is_repeated(entries, pointer, span) }
    }

    if entry.span.form == :name and entry.priority.is_required {
      repeats.extend(faces.made_needless(entry.pointer, entry.span))
    }
  }

  missing.filter(entry => not repeats.has((entry.pointer, entry.span)))
}

// A room that stands alone has its number replaced. One inside a range is listed again.
fn with_names(take together: List<Face>, names: [Entry]) -> List<Face> {
  claim result.map(face => face.size) == (old together).map(face => face.size)
  claim every pointer: Pointer, destination: Destination {
    if shows(result, pointer, destination) {
      shows(old together, pointer, destination) or lists(names, pointer, destination)
    }
  }

  claim every pointer: Pointer, span: Span {
    if shows_span(old together, pointer, span) { shows_span(result, pointer, span) }
  }

  for name in names {
    faces.write_over(edit together, name.pointer, name.destination())
  }

  together
}

// Where a room has a step-free line, its usual one is as pressing as a turn, even if it's straight
// on. Otherwise everyone would take the step-free arrow, and a later sign could send them back.
// Within each priority, names come after numbers.
fn in_order_of_need(take entries: List<Entry>) -> List<Entry> {
  claim every entry in result {
    any given in old entries { entry == Entry { ..given, priority: entry.priority } }
  }

  claim every given in old entries {
    any entry in result {
      entry == Entry { ..given, priority: entry.priority }
        and (entry.priority == :required_marked) == (given.priority == :required_marked)
        and if is_pressing(old entries, given) { entry.priority.is_required }
    }
  }

  claim if every given in old entries { given.priority_fits_mark() } { has_marked_first(result) }

  marked = entries.filter(entry => entry.priority == :required_marked).map(entry => entry.span)
  for edit entry in entries {
    if entry.priority == :reassurance
        and not entry.pointer.is_marked
        and marked.any(span => span.shares_readers(entry.span)) {
      entry.priority = :required_unmarked
    }
  }

  entries.sort_by(entry => (Int(entry.priority), entry.span.form.has_name))
  entries
}

fn fill(directory: Directory, sizes: [SignSize], entries: [Entry]) -> (List<Face>, List<Entry>) {
  claim result.0.map(face => face.size) == sizes
  claim every pointer: Pointer, destination: Destination {
    if shows(result.0, pointer, destination) or lists(result.1, pointer, destination) {
      lists(entries, pointer, destination)
    }
  }

  claim every entry in entries {
    if entry.priority.is_required { is_shown(result.0, entry) or result.1.has(entry) }
  }

  claim if has_marked_first(entries) { never_misleads(directory, result.0, entries) }

  var together = sizes.map(size => Face.blank(size))
  var missing = List<Entry>(), unsaid_marked = List<Span>()
  for index, entry in entries {
    // The required marked entries come first, so each is up or unsaid before a usual one is tried.
    invariant if has_marked_first(entries) { never_misleads(directory, together, entries) }
    invariant every done in entries[..index] {
      if done.priority == :required_marked {
        is_shown(together, done) or unsaid_marked.has(done.span)
      }
    }

    // A room's usual line can't go up without its step-free one, or it would be taken for both.
    would_mislead =
      not entry.pointer.is_marked and directory.could_mislead_any(unsaid_marked, entry.span)
    if not would_mislead and write_entry(edit together, entry) { continue }

    if entry.priority == :required_marked { unsaid_marked.push(entry.span) }
    if entry.priority.is_required { missing.push(entry) }
  }

  (together, missing)
}

// Returns false if there's no space for it.
fn write_entry(edit together: List<Face>, entry: Entry) -> Bool {
  if entry.span.form == :name {
    faces.write_over(edit together, entry.pointer, entry.destination())
  } else {
    faces.write(edit together, entry.pointer, entry.destination())
  }
}

fn as_lines(entries: [Entry]) -> List<Line> {
  claim every pointer: Pointer, destination: Destination {
    says(result, pointer, destination) == lists(entries, pointer, destination)
  }

  var destinations = Map<Pointer, List<Destination>>()
  for index, entry in entries {
    invariant every pointer: Pointer, destination: Destination {
      (destinations.get(pointer) is some(listed) and listed.has(destination))
        == lists(entries[..index], pointer, destination)
    }

    destinations.get_or_insert(entry.pointer, []).push(entry.destination())
  }

  destinations
    .map((pointer, listed) => Line { pointer, destinations: listed })
    .sorted_by(line => line.sort_key())
}
