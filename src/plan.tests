import random
import ./map_file
import ./sample_maps

// Describes each sign, then each gap, and then the rooms that can't be reached.
fn planned(map: Str) -> List<Text> {
  site = map_file.parse(map)
  plan = make(site)
  var out = List<Text>()
  for id: SignId, sign in site.signs { out.push("{sign.name}: {joined(plan.faces[id].lines)}") }
  for gap in plan.gaps {
    out.push("gap at {site.places[gap.approach.place].name}: {joined(gap.lines)}")
  }

  out + plan.unreachable.map(
    cut_off => "no {cut_off.barrier.mode.name} route: {faces.listed(cut_off.rooms)}"
  )
}

fn joined(lines: [Line]) -> Text { lines.map(line => line.text()).join(" | ") }

const crossing = """
  building Hall
  floor 1
  places hub n e w
  entrance hub from south
  corridor hub north 9 n
  rooms 101-105
  corridor hub east 9 e
  rooms 111-115
  corridor hub west 9 w
  rooms 121-125

  """

test "each sign's arrows are for its own reader" {
  expect planned(
    crossing + """
      entrance e from east
      sign A at hub facing south
      sign B at hub facing east
      sign unread at hub facing north
      """
  ) == ["A: ↑ 101–105 | → 111–115 | ← 121–125", "B: ↑ 121–125 | → 101–105", "unread: "]
}

test "turns get the space first, and one that gets none is a gap" {
  expect planned(crossing + "sign A at hub facing south lines 2") == ["A: → 111–115 | ← 121–125"]
  expect planned(crossing + "sign A at hub facing south lines 1")
    == ["A: → 111–115", "gap at hub: ← 121–125"]
  expect planned(crossing) == ["gap at hub: → 111–115 | ← 121–125"]
}

test "a building has its name from afar, and ranges once you're in it" {
  expect planned(
    crossing.replace("entrance hub from south", "") + """
      outdoors
      places gate
      entrance gate from west
      corridor gate north 50 hub
      sign far at gate facing west
      sign near at hub facing south
      """
  ) == ["far: ← Hall", "near: ↑ 101–105 | → 111–115 | ← 121–125"]
}

test "a building whose wings don't connect is split into ranges" {
  expect planned("""
    outdoors
    places gate
    entrance gate from south
    building Hall
    floor 1
    places e w
    corridor gate east 9 e
    rooms 1-5
    corridor gate west 9 w
    rooms 6-9
    sign A at gate facing south
    """)
    == ["A: → Hall: 1–5 | ← Hall: 6–9"]
}

const stairs_and_elevator = """
  building Hall
  floor 1
  places lobby far
  entrance lobby from south
  corridor lobby north 50 far
  rooms 101-103
  sign lift at far facing south
  floor 2
  places landing end
  corridor landing north 50 end
  rooms 201-205
  stairs lobby east landing south

  """

test "a step-free route gets its own line where it parts from the usual one" {
  expect planned(stairs_and_elevator + "elevator far north end north\nsign A at lobby facing south")
    == [
      "lift: ↑ 201–205 · elevator to floor 2",
      "A: ↑ 101–103 | ↑ ♿ 201–205 | → 201–205 · stairs to floor 2",
    ]
}

test "rooms with no step-free route are reported, and never marked" {
  expect planned(stairs_and_elevator + "sign A at lobby facing south") == [
    "lift: ",
    "A: ↑ 101–103 | → 201–205 · stairs to floor 2",
    "no step_free route: Hall: 201–205",
  ]
}

test "the usual line is held back if the step-free one doesn't fit" {
  expect planned("""
    building Hall
    floor 1
    places a b c d e
    entrance a from south
    corridor a west 5 b
    corridor b north 5 c steps
    corridor a northwest 50 c
    corridor c northwest 5 d
    rooms 101-105
    sign A at a facing south width 7
    """)[..2]
    == ["A: ", "gap at a: ← 101–105 | ↖ ♿ 101–105"]
}

test "straight on is a gap if it's unsaid while a step-free line points elsewhere" {
  expect planned("""
    building Hall
    floor 1
    places a b c
    entrance a from south
    corridor a north 5 b steps
    corridor a northeast 50 c
    corridor b east 5 c
    rooms 101
    sign A at a facing south lines 1
    """)[..2]
    == ["A: ↗ ♿ 101", "gap at a: ↑ 101 · steps"]
}

const named_rooms = crossing
  .replace("rooms 111-115", "rooms 111-115\nroom 116 Aspen")
  .replace("rooms 121-125", "room 121 'Old Oak'")

test "a room's name is shown on its own floor" {
  expect planned(named_rooms + "sign A at hub facing south")
    == ["A: ↑ 101–105 | → 111–116, Aspen (116) | ← Old Oak (121)"]
}

test "names give way to the numbers that people need" {
  expect planned(named_rooms + "sign A at hub facing south lines 3 width 13")
    == ["A: ↑ 101–105 | → 111–116 | ← Old Oak (121)"]
  expect planned(named_rooms + "sign A at hub facing south width 12")
    == ["A: ↑ 101–105 | → 111–116 | → Aspen (116) | ← 121"]
}

test "a range doesn't mix the reader's floor with another, whose rooms aren't named" {
  expect planned("""
    building Hall
    floor 1
    places a b
    entrance a from south
    corridor a east 9 b
    rooms 101-103
    floor 2
    places c
    corridor b east 9 c ramp
    rooms 201-202
    room 203 Aspen
    sign A at a facing south
    """)
    == ["A: → 101–103, 201–203"]
}

// Hall's 201–205 are straight on, and the Annex's are to the left.
const through_to_annex = """
  building Hall
  floor 1
  places hub n
  entrance hub from south
  corridor hub north 9 n
  rooms 201-205
  building Annex
  floor 1
  places front back wing
  corridor n north 9 front steps
  corridor front north 9 back
  rooms 101-105
  corridor hub east 90 back
  corridor hub west 9 wing
  rooms 201-205

  """

test "this building's rooms never follow another building's name, as if they were in it" {
  expect planned(through_to_annex + "sign A at hub facing south")[0]
    == "A: ↑ 201–205, Annex: 101–105 | → ♿ Annex: 101–105 | ← Annex: 201–205"
}

test "a room's name never follows another building's name, as if the room were in it" {
  annex = "building Annex\nfloor 1\nplaces far\ndoor e east far\nrooms 116\n"
  expect planned(named_rooms + annex + "sign A at hub facing south")
    == ["A: ↑ 101–105 | → 111–116, Aspen (116), Annex | ← Old Oak (121)"]
}

test "a name doesn't take the line that straight on could have had" {
  map = crossing.replace(
    "rooms 111-115",
    "room 111 'Executive Boardroom'\nroom 112 'Training Center'",
  )
  expect planned(map + "sign A at hub facing south lines 3")
    == ["A: ↑ 101–105 | → 112, Executive Boardroom (111) | ← 121–125"]
}

const long_name = "'Margaret Hamilton Memorial Conference Room'"

test "a room whose name is too long still has its number" {
  expect planned(
    crossing.replace("rooms 101-105", "room 101 {long_name}") + "sign A at hub facing south"
  ) == ["A: ↑ 101 | → 111–115 | ← 121–125"]
}

test "a name that's too long doesn't keep other rooms' names off" {
  expect planned(named_rooms.replace("'Old Oak'", long_name) + "sign A at hub facing south")
    == ["A: ↑ 101–105 | → 111–116, Aspen (116) | ← 121"]
}

test "a range doesn't pass over an inner room that lies another way" {
  inner = each("103.1", "103A1")
  expect planned(
    crossing.replace("rooms 101-105", "room {inner}").replace("111-115", "101-107")
      + "sign A at hub facing south lines 2"
  ) == ["A: → 101, 102, 103, 104–107 | ← 121–125"]
}

// Rooms 1, 5 and 9 are for staff.
const staff_rooms = """
  outdoors
  places gate
  entrance gate from south
  sign A at gate facing south
  building Hall
  floor 1
  places lobby end store
  corridor gate east 9 lobby
  corridor lobby north 9 end
  rooms 2-4 6-8
  door end east store staff
  rooms 1 5 9
  sign B at lobby facing west

  """

test "a room with no route doesn't count toward its building's name, but still stops a range" {
  expect planned(staff_rooms)
    == ["A: → Hall", "B: ← 2–4, 6–8", "no usual route: Hall: 1, Hall: 5, Hall: 9"]
}

test "a room that's only reached from another entrance still counts" {
  back_way = each(
    "entrance store from east",
    "places dock\nentrance dock from east\ncorridor dock west 9 store steps",
  )
  expect planned(staff_rooms + back_way)[0] == "A: → Hall: 2–4, Hall: 6–8"
}

test "a building with no reachable room is on no sign" {
  expect planned(staff_rooms.replace("9 lobby", "9 lobby staff"))
    == ["A: ", "B: ", "no usual route: Hall"]
}

test "in the list of unreachable rooms, a name alone still means every room" {
  expect planned(staff_rooms.replace("9 lobby", "9 lobby steps")) == [
    "A: → Hall · steps",
    "B: ← 2–4, 6–8",
    "no usual route: Hall: 1, Hall: 5, Hall: 9",
    "no step_free route: Hall: 2–4, Hall: 6–8",
  ]
}

test "a destination is in no range, and splits none" {
  map = crossing
    .replace("rooms 111-115", "rooms 111-113\ndestination Gym\nrooms 114-115")
    .replace("rooms 121-125", "destination Pool\ndestination Bar\ndestination Spa")
  expect planned(map + "sign A at hub facing south")
    == ["A: ↑ 101–105 | → 111–115, Gym | ← Pool, Bar, Spa"]
}

test "a destination counts toward its building's name, if it can be reached" {
  map = staff_rooms.replace("rooms 1 5 9", "destination Vault\nrooms 1")
  expect planned(map) == ["A: → Hall", "B: ← 2–8", "no usual route: Hall: 1, Hall: Vault"]
  expect planned(map + "places gym\ndoor gate west gym\ndestination Gym")[0]
    == "A: → Hall: 2–8 | ← Hall: Gym"
}

test "an unreachable room is listed by its number, or else by its building and name" {
  word = each("building-wide", "campus-wide")
  map = staff_rooms.replace("rooms 1 5 9", "destination Vault {word}\nroom 1 Store {word}")
  expect planned(map)[2] == "no usual route: Hall: 1, Hall: Vault"
  expect planned(map.replace("9 lobby", "9 lobby staff"))[2] == "no usual route: Hall"
}

const wide_names = crossing
  .replace("rooms 101-105", "rooms 101-105\nroom 106 Fuji building-wide")
  .replace("rooms 111-115", "rooms 111-115\nroom 116 Aspen building-wide")
  .replace("rooms 121-125", "room 121 Oak building-wide")

test "a wide name at a turn comes after the turns' numbers, and before straight on" {
  expect planned(wide_names + "sign A at hub facing south")
    == ["A: ↑ 101–106, Fuji (106) | → 111–116, Aspen (116) | ← Oak (121)"]
  expect planned(wide_names + "sign A at hub facing south lines 4 width 11")
    == ["A: ↑ 101–106 | → 111–116 | → Aspen (116) | ← Oak (121)"]
  expect planned(wide_names + "sign A at hub facing south lines 3 width 11")
    == ["A: → 111–116 | → Aspen (116) | ← Oak (121)"]
  expect planned(wide_names + "sign A at hub facing south lines 2 width 11")
    == ["A: → 111–116 | ← Oak (121)", "gap at hub: → Aspen (116)"]
}

test "a room outside any range is in a gap once, with its wide name" {
  expect planned(wide_names) == ["gap at hub: → 111–116, Aspen (116) | ← Oak (121)"]
}

test "straight on, a wide name gets the space before a plain one" {
  map = wide_names.replace("Aspen building-wide", "Aspen")
  expect planned(map + "sign A at hub facing south lines 4 width 11")
    == ["A: ↑ 101–106 | ↑ Fuji (106) | → 111–116 | ← Oak (121)"]
}

// From the gate, the steps are straight on and the ramp is to the right.
const steps_or_ramp = """
  outdoors
  places gate
  entrance gate from south
  building Hall
  floor 1
  places lobby loft
  corridor gate east 9 lobby ramp
  door gate north lobby steps
  room 1 'Mount Kilimanjaro' building-wide

  """

// This room has no step-free route, so the building's name can't be on the marked line.
const loft = "door lobby north loft steps\nroom 2\n"

test "a building-wide name is only left off the line that has its building's name alone" {
  expect planned(steps_or_ramp + "sign A at gate facing south") == ["A: ↑ Hall · steps | → ♿ Hall"]
  expect planned(steps_or_ramp + loft + "sign A at gate facing south")[0]
    == "A: ↑ Hall · steps | → ♿ Hall: Mount Kilimanjaro (1)"
}

test "a building's name is held back if a step-free name in it doesn't fit" {
  expect planned(steps_or_ramp + loft + "sign A at gate facing south width 15")[..2]
    == ["A: → ♿ Hall: 1", "gap at gate: ↑ Hall · steps | → ♿ Hall: Mount Kilimanjaro (1)"]
}

test "a step-free name that doesn't fit holds back the usual name, but not the numbers" {
  expect planned("""
    building Hall
    floor 1
    places a b c
    entrance a from south
    corridor a west 5 b
    corridor a northwest 50 c
    door b north c steps
    rooms 101-104
    room 105 Fuji building-wide
    room B1 Denali building-wide
    sign A at a facing south width 11
    """)[..2]
    == [
      "A: ← 101–105, B1 | ↖ ♿ 101–105 | ↖ ♿ B1",
      "gap at a: ← Fuji (105), Denali (B1) | ↖ ♿ Fuji (105), Denali (B1)",
    ]
}

test "a campus-wide name stands alone, between this building's rooms and any building's name" {
  annex = "building Annex\nfloor 1\nplaces far\ndoor e east far\nroom 7 Gym campus-wide\n"
  signs = "sign A at hub facing south\nsign B at e facing west"
  expect planned(named_rooms + annex + signs)
    == ["A: ↑ 101–105 | → 111–116, Aspen (116), Gym, Annex | ← Old Oak (121)", "B: ↑ Gym, Annex"]
}

test "a campus-wide name that doesn't fit the step-free line holds back only itself" {
  map = steps_or_ramp.replace("building-wide", "campus-wide")
  expect planned(map + "sign A at gate facing south width 19") == [
    "A: ↑ Hall · steps | → ♿ Hall",
    "gap at gate: ↑ Mount Kilimanjaro · steps | → ♿ Mount Kilimanjaro",
  ]
}

test "a campus-wide name isn't held back with its building's name" {
  map = steps_or_ramp
    .replace("'Mount Kilimanjaro' building-wide", "Gym campus-wide")
    .replace("Hall", "'Mount Kilimanjaro'")
  expect planned(map + "sign A at gate facing south width 19")[0] == "A: ↑ Gym · steps | → ♿ Gym"
}

// The lobby's sign and any gap there, in a tower with three floors and a by-number elevator. `more`
// goes on from the top floor.
fn lobby(more: Str, size: Str = "") -> List<Text> {
  planned("{sample_maps.tower(3)} by-number\nsign L at p1 facing south {size}\n{more}")
    .filter(line => line.starts_with("L: ") or line.starts_with("gap at p1: "))
}

const top_door = "places x\ndoor end3 west x\n"

test "a number that doesn't show its floor is told it, and is in no shared range" {
  expect lobby(top_door + "rooms 7 250")
    == ["L: ↑ 101–109 | → 201–209, 301–309 · elevator | → 7, 250 · elevator to floor 3"]
}

test "a room is told where to get off if that isn't its own floor" {
  onward = each("stairs end3 west x west", "elevator end3 west x west by-number")
  expect lobby("floor 4\nplaces x y\ndoor x east y\nrooms 401-409\n{onward}")
    == ["L: ↑ 101–109 | → 201–309 · elevator | → 401–409 · elevator to floor 3"]
}

test "another building is told where to get off, even if its floor has the same name" {
  expect lobby("building Annex\nfloor 3\n{top_door}rooms 301-309")
    == ["L: ↑ 101–109 | → 201–309 · elevator | → Annex · elevator to floor 3"]
}

test "a wide name is told where to get off, since its visitors read no numbers" {
  word = each("building-wide", "campus-wide")
  expect lobby(top_door + "destination Gym {word}")
    == ["L: ↑ 101–109 | → 201–309 · elevator | → Gym · elevator to floor 3"]
  expect lobby(top_door + "room 310 Fuji {word}")
    == ["L: ↑ 101–109 | → 201–310 · elevator | → Fuji (310) · elevator to floor 3"]
  expect lobby(top_door + "room 310 Fuji") == ["L: ↑ 101–109 | → 201–310 · elevator"]
}

test "each elevator has its own line" {
  other = "places x y\ndoor x east y\nrooms 310-319\nelevator p1 west x west"
  expect lobby(other) == ["L: ↑ 101–109 | → 201–309 · elevator | ← 310–319 · elevator to floor 3"]
  expect lobby("{other} by-number")
    == ["L: ↑ 101–109 | → 201–309 · elevator | ← 310–319 · elevator"]
}

test "floors only share a line if they have the same mark" {
  steps = "corridor p1 northwest 9 p2 steps"
  expect lobby(steps)
    == ["L: ↑ 101–109 | → 301–309 · elevator | → ♿ 201–209 · elevator | ↖ 201–209 · steps"]
  expect lobby(steps, "width 18") == [
    "L: ↑ 101–109 | → 301–309 · elevator",
    "gap at p1: → ♿ 201–209 · elevator | ↖ 201–209 · steps",
  ]
}

test "a shared line gets its space when its first floor would have" {
  left = "floor 1\nplaces x\ndoor p1 west x\nroom"
  expect lobby("{left} 110", "lines 1") == ["L: ← 110", "gap at p1: → 201–309 · elevator"]
  expect lobby("{left} 250", "lines 1") == ["L: → 201–209, 301–309 · elevator", "gap at p1: ← 250"]
}

test "a wide name takes its lone number off the shared line, unless only the number fits" {
  fuji = top_door + "room W310 Fuji building-wide"
  named = "→ Fuji (W310) · elevator to floor 3"
  expect lobby(fuji) == ["L: ↑ 101–109 | → 201–309 · elevator | {named}"]
  expect lobby(fuji, "lines 1") == ["L: → 201–309, W310 · elevator", "gap at p1: {named}"]
  expect lobby(fuji, "width 1") == ["L: ", "gap at p1: → 201–309 · elevator | {named}"]
}

// Sign A and its gap, where the ramp starts to the left.
fn before_steps(side: Str, rooms: Str, inner: Str, width: Int) -> List<Text> {
  planned(sample_maps.before_steps(side, rooms, inner, width))[..2]
}

test "only the ranges that pass over a missing step-free room are held back" {
  inner = each("103.1", "103A1", "101.2.3", "105.1")
  expect before_steps("east", "101-105 A1-A5", "room {inner}", 7)
    == ["A: → A1–A5", "gap at a: → 101–105, {inner} | ← ♿ {inner}"]
  expect before_steps("east", "101-105", "room {each("100.1", "106.1", "A103.1")}", 7)[0]
    == "A: → 101–105"
}

test "a missing step-free range of inner rooms holds back the outer range" {
  expect before_steps("east", "101-105", "rooms 103.1-103.4", 11)
    == ["A: ", "gap at a: → 101–105, 103.1–103.4 | ← ♿ 103.1–103.4"]
}

test "a range that's held back isn't missing text if it only confirmed straight on" {
  expect before_steps("north", "101-105", "room 103.1", 7)
    == ["A: ", "gap at a: ↑ 103.1 | ← ♿ 103.1"]
}

test "an inner room's missing name holds back no range" {
  expect before_steps("east", "101-105", "room 103.1 Fuji building-wide", 8)[0]
    == "A: → 101–105 | → 103.1 | ← ♿ 103.1"
}

// Sign B and any gap there.
fn partly_required(required: Str, confirmed: Str, size: Str, area: Str = "floor 1") -> List<Text> {
  planned(sample_maps.partly_required(required, confirmed, size, area))
    .filter(line => line.starts_with("B: ") or line.starts_with("gap at b: "))
}

test "if a joint range doesn't fit, the required rooms are tried, or missing, by themselves" {
  expect partly_required("room 102", "rooms 101 103", "width 10")
    == ["B: ↑ ♿ 101–103", "gap at b: → 102 · steps"]
  expect partly_required("room 102", "rooms 101 103", "width 9 lines 2")
    == ["B: ↑ ♿ 102 | ↑ ♿ 101", "gap at b: → 102 · steps"]
  expect partly_required("room 102", "rooms 101 103", "width 5")
    == ["B: ", "gap at b: ↑ ♿ 102 | → 102 · steps"]
}

test "a joint range that doesn't fit doesn't keep another off" {
  expect partly_required("rooms 1 3 A102", "rooms 2 A101 A103", "width 7 lines 2")[0]
    == "B: ↑ ♿ 1–3 | ↑ ♿ A102"
}

test "a joint range doesn't take the line that a turn needs" {
  expect partly_required("rooms 101 A101", "rooms 102 103 A102 A103", "width 17 lines 2")
    == ["B: ↑ ♿ 101, A101, 102 | → 101, A101 · steps"]
}

test "a wide name in a joint range is only required if its own room is" {
  fuji = "room 102 {long_name} building-wide"
  expect partly_required("rooms 101 103", fuji, "") == ["B: ↑ ♿ 101–103 | → 101, 103 · steps"]
  expect partly_required(fuji, "rooms 101 103", "")[1].starts_with("gap at b: ↑ ♿ Margaret")
}

test "a joint building's name stands in for its building-wide names, but not campus-wide ones" {
  confirmed = "room 2\ndestination Gym\ndestination Spa campus-wide"
  expect partly_required("room 1 Fuji building-wide", confirmed, "", area: "outdoors")
    == ["B: ↑ ♿ Spa, Hall | → Hall: Fuji (1) · steps"]
}

// Each item of the missing text, after its arrow.
fn missing_items(plan: [Text]) -> List<Text> {
  gap = plan.get(1) else return []
  gap.trim_prefix("gap at b: ").split_text(" | ").flat_map(line => {
    (arrow, some(rest)) = line.cut(' ') else panic("no arrow in {line}")
    rest.trim_prefix("♿ ").trim_suffix(" · steps").split_text(", ").map(item => "{arrow} {item}")
  })
}

test "rooms that are only confirmed never add to the missing text, or reword it" (seed: u64) {
  var rng = random.new(seed), required = "room 100\n", confirmed = "room Z1\n"
  for number in 101..=112 {
    name =
      ["", "", "", "Oak", "'K {number}' building-wide", "'K {number}' campus-wide"][rng.below(6)]
    line = "room {if number > 106 { "A" } else { "" }}{number} {name}\n"
    if rng.below(2) == 0 { required.add(line) } else { confirmed.add(line) }
  }

  size = "lines {1 + rng.below(6)} width {5 + rng.below(30)}"
  area = each("floor 1", "outdoors")
  elsewhere = "places x\ndoor a west x\n{confirmed}"
  alone = missing_items(partly_required(required, elsewhere, size, area))
  all = missing_items(partly_required(required, elsewhere, "width 1", area))
  missing = missing_items(partly_required(required, confirmed, size, area))
  expect missing.size <= alone.size and missing.all(item => all.has(item))
}
