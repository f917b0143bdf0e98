// Straight on, a step-free line can be required for some rooms and only confirmed for others. They
// start with their own entries, which this joins into ranges and buildings' names where those fit.
part of plan

// The ranges and buildings' names that the two kinds of room make together.
fn joint_entries(
  campus: Campus,
  directory: Directory,
  survey: Traffic,
  approach: Approach,
) -> List<Entry> {
  proved require survey.is_survey_of(campus, directory)
  claim every entry in result { entry.is_truthful(campus, directory, approach) }
  claim every entry in result { entry.is_joint(campus, directory, approach) }

  way = survey.partly_required_way(approach) else return []
  instruction = Instruction { way, is_marked: true, is_required: true }
  required = survey.rooms_told(approach, instruction)
  confirmed = survey.rooms_told(approach, Instruction { ..instruction, is_required: false })
  pointer = pointer_for(campus, approach, instruction)
  rooms = (required + confirmed).sorted()
  prove every position in rooms {
    directory.rooms.get(position) is some(room)
      and way_for(campus, room, :step_free, approach) == way
      and shows_route(campus, room, :step_free, approach, pointer)
  }

  spans =
    spans_for(campus, directory, approach, rooms).filter(span => span.form is :range | :building)
  spans.map(span => {
    is_required = required.any(room => span.first <= room <= span.last)
    priority = priority_of(is_required, is_marked: true)
    entry_for(campus, directory, approach, pointer, span, priority)
  })
}

// Returns the joint entries to use on signs of these sizes. None of them will be missing text, and
// they won't leave more of it than there would be without them.
fn joints_that_fit(
  directory: Directory,
  sizes: [SignSize],
  entries: [Entry],
  take joints: List<Entry>,
) -> List<Entry> {
  claim every joint in result { (old joints).has(joint) }

  // The rooms of one that's dropped can take another's space, so the rest are tried again.
  while not joints.is_empty() {
    (_, missing) = compose(directory, sizes, with_joints(copy entries, joints))
    unsaid = Set.of(missing.map(entry => (entry.pointer, entry.span)))
    fitting = joints.filter(joint => not unsaid.has((joint.pointer, joint.span)))
    if fitting.size == joints.size {
      (_, missing_apart) = compose(directory, sizes, entries)
      return if missing.size <= missing_apart.size { joints } else { [] }
    }

    joints = fitting
  }

  []
}

// Puts each joint entry in place of those that it takes in. It waits for space where the first of
// its most pressing ones would have.
fn with_joints(take entries: List<Entry>, joints: [Entry]) -> List<Entry> {
  claim every entry in result { (old entries).has(entry) or joints.has(entry) }
  claim every entry in old entries { is_kept_or_joined(result, joints, entry) }

  if joints.is_empty() { return entries }
  var kept = List<Entry>(), is_added = List.filled(joints.size, false)
  for entry in entries {
    index = joints.find_where(joint => joint.takes_in(entry)) else {
      kept.push(entry)
      continue
    }

    if not is_added[index] and joints[index].priority == entry.priority {
      kept.push(joints[index])
      is_added[index] = true
    }
  }

  kept
}

fn Entry.takes_in(self, other: Entry) -> Bool {
  @span.first <= other.span.first
    and other.span.last <= @span.last
    and can_replace(@span.form, other.span.form)
    and other.pointer == @pointer
    and (other.priority == @priority or other.priority == :reassurance)
}

table can_replace(joint: Form, part: Form) -> Bool {
  :range    | :room or :range          => true
  :building | :room or :range or :name => true
  _         | _                        => false
}
