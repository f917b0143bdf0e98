// Straight on, a step-free line can be required for some rooms and only confirmed for others. They
// start with their own entries, which this joins into ranges and buildings' names where those fit.
part of plan

// Returns a layout with the joint entries that fit, or else `apart`, which has none. No joint entry
// is missing text, and they never leave more of it than there would be without them.
fn join_where_it_fits(
  campus: Campus,
  directory: Directory,
  survey: Traffic,
  approach: Approach,
  sizes: [SignSize],
  take apart: Layout,
) -> Layout {
  proved require survey.is_survey_of(campus, directory), apart.is_composed(directory, sizes)
  proved require are_right_at(campus, directory, approach, apart.entries)
  claim result.is_composed(directory, sizes)
  claim are_right_at(campus, directory, approach, result.entries)

  // The rooms of one that's dropped can take another's space, so the rest are tried again.
  var joints = joint_entries(campus, directory, survey, approach)
  while not joints.is_empty() {
    invariant every joint in joints {
      joint.is_truthful(campus, directory, approach) and joint.is_joint(campus, directory, approach)
    }

    joined = compose(directory, sizes, with_joints(apart.entries, joints))
    prove every position, room in directory.rooms {
      every mode: Mode {
        has_entry_if_needed(campus, approach, joined.entries, position, room, mode)
      }
    } by {
      joining_loses_no_turn(
        campus, directory, approach, apart.entries, joints, joined.entries, position, mode,
      )
    }

    unsaid = Set.of(joined.missing.map(entry => (entry.pointer, entry.span)))
    fitting = joints.filter(joint => not unsaid.has((joint.pointer, joint.span)))
    if fitting.size == joints.size {
      return if joined.missing.size <= apart.missing.size { joined } else { apart }
    }

    joints = fitting
  }

  apart
}

// The ranges and buildings' names that the two kinds of room make together.
fn joint_entries(
  campus: Campus,
  directory: Directory,
  survey: Traffic,
  approach: Approach,
) -> List<Entry> {
  proved require survey.is_survey_of(campus, directory)
  claim every entry in result { entry.is_truthful(campus, directory, approach) }
  claim every entry in result { entry.is_joint(campus, directory, approach) }

  way = survey.partly_required_way(approach) else return []
  instruction = Instruction { way, is_marked: true, is_required: true }
  required = survey.rooms_told(approach, instruction)
  confirmed = survey.rooms_told(approach, Instruction { ..instruction, is_required: false })
  pointer = pointer_for(campus, approach, instruction)
  rooms = (required + confirmed).sorted()
  prove every position in rooms {
    directory.rooms.get(position) is some(room)
      and way_for(campus, room, :step_free, approach) == way
      and shows_route(campus, room, :step_free, approach, pointer)
  }

  spans =
    spans_for(campus, directory, approach, rooms).filter(span => span.form is :range | :building)
  spans.map(span => {
    is_required = required.any(room => span.first <= room <= span.last)
    priority = priority_of(is_required, is_marked: true)
    entry_for(campus, directory, approach, pointer, span, priority)
  })
}

// Puts each joint entry in place of those that it takes in. It waits for space where the first of
// its most pressing ones would have.
fn with_joints(entries: [Entry], joints: [Entry]) -> List<Entry> {
  claim every entry in result { entries.has(entry) or joints.has(entry) }
  claim every entry in entries { is_kept_or_joined(result, joints, entry) }

  var kept = List<Entry>(), is_added = List.filled(joints.size, false)
  for entry in entries {
    invariant is_added.size == joints.size and every i in 0..joints.size {
      if is_added[i] { kept.has(joints[i]) }
    }

    index = joints.find_where(joint => joint.takes_in(entry)) else {
      kept.push(entry)
      continue
    }

    if not is_added[index] and joints[index].priority == entry.priority {
      kept.push(joints[index])
      is_added[index] = true
    }
  }

  kept
}

fn Entry.takes_in(self, other: Entry) -> Bool {
  @span.first <= other.span.first
    and other.span.last <= @span.last
    and can_replace(@span.form, other.span.form)
    and other.pointer == @pointer
    and (other.priority == @priority or other.priority == :reassurance)
}

table can_replace(joint: Form, part: Form) -> Bool {
  :range    | :room or :range          => true
  :building | :room or :range or :name => true
  _         | _                        => false
}
