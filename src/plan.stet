// Assembles the plan of what each sign says, and what's left unsaid. At each approach, plan_groups
// groups the rooms that may share a line, plan_entries chooses their words, and plan_layout fits
// those on the signs. Then plan_joining tries to fold a step-free line further.
import ./campus { Approach, Campus, Room, SignId, SignSize, WayId }
import ./compass
import ./faces { Destination, Face, Line, Pointer, says, shows, shows_span }
import ./ranges { Directory, Form, Span }
import ./routes { Goal, Mode, found, next_way, way_taken }
import ./traffic {
  Barrier, Instruction, Traffic, is_blocked, is_open, needs_telling, step_free_instruction,
  usual_instruction,
}

part plan_groups, plan_entries, plan_layout, plan_joining, plan_rules, plan_proof

// Only `make` can build or change one, so its claims hold for whatever is written out.
pub type Plan {
  pub readonly directory: Directory,  // A destination's span is of these rooms.
  pub readonly faces: SideTable<SignId, Face>,
  pub readonly gaps: List<Gap> = [],
  pub readonly unreachable: List<Unreachable> = [],
}

// A spot where people need to be told these lines, and aren't.
pub data Gap { approach: Approach, has_sign: Bool, lines: List<Line> }

pub data Unreachable { barrier: Barrier, rooms: List<Destination> }

pub fn make(campus: Campus) -> Plan {
  proved require campus.lists_every_way()  // Otherwise the routes might not be the best.
  claim is_permutation(result.directory.rooms, campus.rooms)
  claim result.counts_the_open_rooms(campus)
  claim result.fits_the_signs(campus)
  claim every approach: Approach { result.is_truthful_at(campus, approach) }
  claim every approach: Approach { result.guides_every_turn_at(campus, approach) }
  claim every approach: Approach { result.holds_back_at(campus, approach) }
  claim lists_every_barrier(campus, result.directory, result.unreachable)

  directory = Directory.of(campus.rooms)
  survey = traffic.survey(campus, directory)
  unreachable = list_unreachable(campus, directory, survey)
  closed = survey.closed_rooms(campus, directory)
  signs_at = signs_by_approach(campus)
  var plan = Plan {
    directory: directory.not_counting(closed),
    faces: SideTable.filled_by(campus.signs, sign => Face.blank(sign.size)),
    unreachable,
  }

  approaches = survey.approaches()
  for index, approach in approaches {
    invariant every each: Approach { plan.is_truthful_at(campus, each) }
    invariant every each: Approach { plan.holds_back_at(campus, each) }
    invariant every each in approaches[..index] { plan.guides_every_turn_at(campus, each) }

    signs: List<SignId> = signs_at.get(approach) else []
    plan.add_approach(campus, survey, approach, signs)
  }

  // No route passes the other approaches, so they need no guidance.
  prove every approach: Approach { plan.guides_every_turn_at(campus, approach) } by {
    if not approaches.has(approach) { an_unused_approach_is_guided(plan, campus, survey, approach) }
  }

  plan
}

// Decides what's said at one approach, and leaves the others alone.
fn Plan.add_approach(
  edit self,
  campus: Campus,
  survey: Traffic,
  approach: Approach,
  signs: [SignId],
) {
  proved require survey.is_survey_of(campus, @directory), @fits_the_signs(campus)
  proved require are_signs_at(campus, approach, signs, campus.signs.size),
    @is_truthful_at(campus, approach)
  claim @fits_the_signs(campus)
    and @directory == old @directory
    and @unreachable == old @unreachable
  claim @is_truthful_at(campus, approach)
  claim @guides_every_turn_at(campus, approach)
  claim @holds_back_at(campus, approach)
  claim every at: Approach, pointer: Pointer, destination: Destination {
    if at != approach {
      @is_on_sign(campus, at, pointer, destination)
          == (old self).is_on_sign(campus, at, pointer, destination)
        and @is_in_gap(at, pointer, destination) == (old self).is_in_gap(at, pointer, destination)
    }
  }

  sizes = signs.map(id => campus.signs[id].size)
  apart = compose(@directory, sizes, entries_at(campus, @directory, survey, approach))
  layout = join_where_it_fits(campus, @directory, survey, approach, sizes, apart)
  @put_up(campus, approach, signs, layout.faces, as_lines(layout.missing))

  proof every_turn_is_guided(self, campus, approach, layout.entries)
  proof a_usual_line_is_held_back(self, campus, approach, layout.entries, layout.faces)
}

fn signs_by_approach(campus: Campus) -> Map<Approach, List<SignId>> {
  claim every approach: Approach {
    are_signs_at(campus, approach, result.get(approach) else [], campus.signs.size)
  }

  var signs_at = Map<Approach, List<SignId>>()
  for id: SignId, sign in campus.signs {
    invariant every approach: Approach {
      are_signs_at(campus, approach, signs_at.get(approach) else [], Int(id))
    }

    signs_at.get_or_insert(sign.approach, []).push(id)
  }

  signs_at
}

// Gives the signs at one approach their faces, and lists it as a gap if any lines are missing.
fn Plan.put_up(
  edit self,
  campus: Campus,
  approach: Approach,
  signs: [SignId],
  together: [Face],
  take missing: List<Line>,
) {
  proved require are_signs_at(campus, approach, signs, campus.signs.size), @fits_the_signs(campus)
  proved require together.size == signs.size
    and every index, id in signs { together[index].size == campus.signs[Int(id)].size }
  claim @fits_the_signs(campus)
    and @directory == old @directory
    and @unreachable == old @unreachable
  claim every at: Approach, pointer: Pointer, destination: Destination {
    @is_on_sign(campus, at, pointer, destination)
      == if at == approach {
        shows(together, pointer, destination)
      } else {
        (old self).is_on_sign(campus, at, pointer, destination)
      }
  }

  claim every at: Approach, pointer: Pointer, destination: Destination {
    @is_in_gap(at, pointer, destination)
      == ((old self).is_in_gap(at, pointer, destination)
        or (at == approach and says(old missing, pointer, destination)))
  }

  for index, id in signs {
    invariant every other, sign in campus.signs {
      sign.approach == approach or @faces.items[other] == (old @faces).items[other]
    }

    @faces[id] = together[index]
  }

  if not missing.is_empty() {
    @gaps.push(Gap { approach, has_sign: not signs.is_empty(), lines: missing })
  }
}

fn list_unreachable(campus: Campus, directory: Directory, survey: Traffic) -> List<Unreachable> {
  proved require directory.counts_every_room()  // Here, unlike on a sign, a name means them all.
  claim every barrier: Barrier, room: Int {
    is_listed(result, barrier, room) == survey.blocks(barrier, room)
  }

  var unreachable = List<Unreachable>()
  blocked = survey.unreachable_rooms()
  for index, (barrier, rooms) in blocked {
    invariant every listed: Barrier, room: Int {
      is_listed(unreachable, listed, room)
        == any done in blocked[..index] { done.0 == listed and done.1.has(room) }
    }

    named = directory.fold(rooms, none).map(span => Destination {
      span,
      words: directory.wording(campus, span, none),
      is_elsewhere: true,
    })

    unreachable.push(Unreachable { barrier, rooms: named })
  }

  unreachable
}
