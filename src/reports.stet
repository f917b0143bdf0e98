// The plan as plain text, and as lists for a spreadsheet.
import csv
import ./campus { Approach, Campus, SignId }
import ./faces { Line }
import ./plan { Gap, Plan }

// Says where a sign hangs, as in "North Hall, floor 2, at hub, facing south".
pub fn location(campus: Campus, approach: Approach) -> Text {
  [building, floor, place, side] = location_cells(campus, approach)
  area = if floor.is_empty() { building } else { "{building}, floor {floor}" }
  "{area}, at {place}, facing {side}"
}

fn location_cells(campus: Campus, approach: Approach) -> [Text; 4] {
  place = campus.places[approach.place]
  id = place.floor else return ["Outdoors", "", place.name, approach.side.name]
  floor = campus.floors[id]
  [campus.buildings[floor.building].name, floor.name, place.name, approach.side.name]
}

fn text_of(lines: [Line]) -> Text { lines.map(line => line.text()).join("\n") }

pub fn faces_text(campus: Campus, plan: Plan) -> Text {
  var blocks = List<Text>()
  for id: SignId, sign in campus.signs {
    lines = plan.faces[id].lines
    if lines.is_empty() { continue }
    blocks.push("{sign.name}: {location(campus, sign.approach)}\n{text_of(lines)}\n")
  }

  blocks.join("\n")
}

pub fn installation_list(campus: Campus, plan: Plan) -> Text {
  var sheet = new_sheet(["Sign", "Building", "Floor", "Place", "Facing", "Action", "Lines", "Text"])
  gaps = Set.of(plan.gaps.map(gap => gap.approach))
  for id: SignId, sign in campus.signs {
    lines = plan.faces[id].lines
    sheet.write_cell(sign.name)
    for cell in location_cells(campus, sign.approach) { sheet.write_cell(cell) }
    sheet.write_cell(action(has_text: not lines.is_empty(), is_at_gap: gaps.has(sign.approach)))
    sheet.write_cell("{lines.size} of {sign.size.lines}")
    sheet.write_cell(text_of(lines))
    sheet.end_row()
  }

  finish_sheet(sheet)
}

table action(has_text: Bool, is_at_gap: Bool) -> Str {
  true  | _     => "install"
  false | true  => "too small"
  false | false => "not needed"
}

pub fn gap_list(campus: Campus, plan: Plan) -> Text {
  var sheet = new_sheet(["Building", "Floor", "Place", "Facing", "Problem", "Missing text"])
  for gap in plan.gaps {
    for cell in location_cells(campus, gap.approach) { sheet.write_cell(cell) }
    sheet.write_cell(problem(campus, gap))
    sheet.write_cell(text_of(gap.lines))
    sheet.end_row()
  }

  finish_sheet(sheet)
}

fn problem(campus: Campus, gap: Gap) -> Text {
  if gap.has_sign { return "sign is too small" }
  choices = campus.places[gap.approach.place].open_sides.count(side => side != gap.approach.side)
  is_bend =
    choices == 1 and gap.lines.all(line => line.pointer.arrow != :back and line.pointer.via is none)
  if is_bend { "bend has no sign" } else { "junction has no sign" }
}

pub fn unreachable_list(campus: Campus, plan: Plan) -> Text {
  var sheet = new_sheet(["Building", "Floor", "Entrance", "From", "Problem", "Rooms"])
  for cut_off in plan.unreachable {
    for cell in location_cells(campus, cut_off.barrier.entrance) { sheet.write_cell(cell) }
    sheet.write_cell(match cut_off.barrier.mode {
      :usual => "no route"
      :step_free => "no step-free route"
    })

    sheet.write_cell(faces.listed(cut_off.rooms))
    sheet.end_row()
  }

  finish_sheet(sheet)
}

fn new_sheet(headings: [Text]) -> csv.Writer {
  var sheet = csv.Writer.for_people(',', List.filled(headings.size, csv.ColumnFormat.words))
  sheet.write_row(headings)
  sheet
}

// Without the byte-order mark, Excel would garble the arrows.
fn finish_sheet(take sheet: csv.Writer) -> Text { "\u{feff}{sheet.take_text()}" }

pub fn summary(plan: Plan) -> Text {
  signs = plan.faces.items.count(face => not face.lines.is_empty())
  var lines: List<Text> = ["{signs.with_noun("sign", "signs")} to install: see install.csv"]
  if not plan.gaps.is_empty() {
    spots = plan.gaps.size.with_noun("spot needs", "spots need")
    lines.push("{spots} a sign, or a larger one: see gaps.csv")
  }

  if not plan.unreachable.is_empty() {
    lines.push("Some rooms have no route, or no step-free one: see unreachable.csv")
  }

  lines.join("\n")
}
