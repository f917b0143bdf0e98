// Reads a map. README.md describes its format.
import unicode
import ./campus {
  Approach, Building, BuildingId, Campus, Floor, FloorId, Limit, Location, Meters, PassageId, Place,
  PlaceId, Room, RoomKey, RoomName, Scope, Sign, SignSize, Way, WayId, WayKind,
}
import ./compass { Compass }
import ./faces { step_free_symbol }
import ./room_numbers { RoomNumber }
import ./shown_floors
import ./words { Mistake, Words }

// A mistake has no line if it's about the map as a whole.
pub data InvalidMap { line: Int?, message: Text }

const door_length = 1

// What a staircase or an elevator counts as, in meters of walking. The elevator wins when they're
// side by side, so that one line on a sign serves everyone.
const boarding_length = 20
const flight_length = 10
const elevator_floor_length = 2

type Statement =
  | building
  | floor
  | outdoors
  | places
  | corridor
  | door
  | stairs
  | elevator
  | entrance
  | rooms
  | room
  | destination
  | sign
  | default

type Heading = nothing | outdoors | building(BuildingId) | floor(FloorId)

// The corridor or door that the rooms on the next lines belong to, and where that puts them.
data Corridor { location: Location, ends: [PlaceId; 2] }

// What a name belongs to.
type Owner = building | room(BuildingId, Scope)

type Reader {
  campus: Campus = Campus {},
  line: Int = 0,
  heading: Heading = :nothing,
  place_ids: Map<Text, PlaceId> = Map(),
  // An arrow has to single out one passage, so each side of a place has at most one.
  passages: Map<Approach, PassageId> = Map(),
  corridor: Corridor? = none,
  room_keys: Set<RoomKey> = Set(),
  // For each name's key, its owners and the first line of each.
  owners: Map<Text, Map<Owner, Int>> = Map(),
  sign_names: Set<Text> = Set(),
  sign_size: SignSize = SignSize {},
}
  claim @campus.lists_every_way()

pub fn parse(text: Str) -> Campus {
  claim if succeeds { result.lists_every_way() }

  var reader = Reader {}
  for index, line in text.trim_prefix("\u{feff}").lines() {
    reader.line = index + 1
    reader.read_line(line) catch e { fail InvalidMap { line: index + 1, message: e.message } }
  }

  if reader.campus.entrances.is_empty() {
    fail InvalidMap { line: none, message: "the map has no entrance" }
  }

  shown_floors.mark_rooms(edit reader.campus.rooms, reader.campus.floors)
  reader.campus
}

fn mistake(take message: Text) -> Mistake { Mistake { message } }

fn Reader.read_line(edit self, line: Str) {
  var words = Words.of(line)
  if words.is_done() { return }
  statement = words.next_as("a keyword such as corridor", word => Statement.from_name(word))
  if statement is not (:rooms | :room | :destination) { @corridor = none }
  match statement {
    :building => @read_building(edit words)
    :floor => @read_floor(edit words)
    :outdoors => @heading = :outdoors
    :places => @read_places(edit words)
    :corridor => @read_corridor(edit words, is_door: false)
    :door => @read_corridor(edit words, is_door: true)
    :stairs => @read_shaft(edit words, :stairs, flight_length)
    :elevator => @read_shaft(edit words, :elevator, elevator_floor_length)
    :entrance => @read_entrance(edit words)
    :rooms => @read_rooms(edit words)
    :room => @read_room(edit words)
    :destination => @add_room(none, read_room_name(edit words, :building))
    :sign => @read_sign(edit words)
    :default => @sign_size = read_size(edit words, @sign_size)
  }

  words.finish()
}

fn is_same_name(first: Str, second: Str) -> Bool {
  unicode.name_key(first) == unicode.name_key(second)
}

// Reads a name that signs will show.
fn read_name(edit words: Words, what: Str) -> Text {
  name = words.word(what)
  if name.contains(step_free_symbol) {
    fail mistake("on a sign, '{name}' would look like a step-free route")
  }

  name
}

// Whether this reads as a room number or a range of them.
fn looks_like_rooms(name: Str) -> Bool {
  name.replace("–", "-").split('-').all(end => room_numbers.parse(end.trim()) is not none)
}

// Checks a name that visitors look for by itself.
fn check_stands_out(name: Str) {
  if name.has(',') or name.has(':') or looks_like_rooms(name) {
    fail mistake("on a sign, '{name}' would look like a room number or a list")
  }
}

// A building's name that's given again returns to that building.
fn can_share_name(first: Owner, second: Owner) -> Bool {
  match (first, second) {
    (:building, :building) => true
    (:building, :room(_, scope)) | (:room(_, scope), :building) => not scope.is_wide
    (:room(_, :campus), _) | (_, :room(_, :campus)) => false
    (:room(_, :floor), :room(_, :floor)) => true
    (:room(one, _), :room(other, _)) => one != other
  }
}

fn Reader.use_name(edit self, name: Str, owner: Owner) {
  edit owners = @owners.get_or_insert(unicode.name_key(name), Map())
  for other, line in owners {
    if not can_share_name(owner, other) {
      fail mistake("line {line} already uses the name '{name}'")
    }
  }

  if not owners.has(owner) { owners[owner] = @line }
}

fn Reader.read_building(edit self, edit words: Words) {
  name = read_name(edit words, "the building's name")
  check_stands_out(name)
  @use_name(name, :building)
  edit buildings = @campus.buildings
  index = buildings.find_where(building => is_same_name(building.name, name)) else buildings.size
  if index == buildings.size { buildings.push(Building { name }) }
  @heading = :building(BuildingId(index))
}

fn Reader.read_floor(edit self, edit words: Words) {
  building = match @heading {
    :building(id) => id
    :floor(id) => @campus.floors[id].building
    :nothing | :outdoors => fail mistake("a floor has to come after its building")
  }

  name = read_name(edit words, "the floor's name")
  edit floors = @campus.floors
  index = floors.find_where(floor => floor.building == building and is_same_name(floor.name, name))
    else floors.size
  if index == floors.size { floors.push(Floor { building, name }) }
  @heading = :floor(FloorId(index))
}

fn Reader.read_places(edit self, edit words: Words) {
  floor: FloorId? = match @heading {
    :floor(id) => id
    :outdoors => none
    :nothing | :building(_) => fail mistake("places have to come after 'floor' or 'outdoors'")
  }

  loop {
    name = words.word("a name for a place")
    if @place_ids.has(name) { fail mistake("there's already a place called '{name}'") }
    @place_ids[name] = PlaceId(@campus.places.size)
    @campus.places.push(Place { name, floor })
    if words.is_done() { break }
  }
}

fn Reader.read_place(self, edit words: Words) -> PlaceId {
  words.next_as("a place that's listed above", word => @place_ids.get(word))
}

fn Reader.read_approach(self, edit words: Words) -> Approach {
  place = @read_place(edit words)
  Approach { place, side: words.direction() }
}

fn Reader.read_corridor(edit self, edit words: Words, is_door: Bool) {
  start = @read_approach(edit words)
  var length: Meters = door_length
  if not is_door {
    length = words.next_as("whole meters from 1 to 1000000", word => Meters.of(try word.to_int()))
  }

  end = Approach { place: @read_place(edit words), side: start.side.opposite() }
  var has_steps = false, is_ramp = false, is_one_way = false, is_for_staff = false
  loop {
    if words.accept("steps") {
      has_steps = true
    } else if words.accept("ramp") {
      is_ramp = true
    } else if words.accept("one-way") {
      is_one_way = true
    } else if words.accept("staff") {
      is_for_staff = true
    } else {
      break
    }
  }

  if start.place == end.place { fail mistake("both ends are the same place") }
  if has_steps and is_ramp { fail mistake("write 'steps' or 'ramp', but not both") }

  // Otherwise a mistyped place would become a step-free way upstairs.
  if @changes_floor(start.place, end.place) and not has_steps and not is_ramp {
    fail mistake("the ends are on different floors, so this needs 'steps' or 'ramp'")
  }

  @occupy(start)
  @occupy(end)
  location: Location = if is_door { :at(end.place) } else { :along(PassageId(@line)) }
  @corridor = Corridor { location, ends: [start.place, end.place] }
  if is_for_staff { return }
  kind: WayKind = if has_steps { :steps } else { :level }
  @add_way(kind, start, end, length)
  if not is_one_way { @add_way(kind, end, start, length) }
}

fn Reader.changes_floor(self, from: PlaceId, to: PlaceId) -> Bool {
  @campus.building_at(from) == @campus.building_at(to)
    and @campus.places[from].floor != @campus.places[to].floor
}

fn Reader.read_shaft(edit self, edit words: Words, kind: WayKind, floor_length: Int) {
  var landings = List<Approach>()
  while landings.size < 2 or not (words.is_done() or words.has_only("by-number")) {
    landing = @read_approach(edit words)
    if not landings.all(other => @changes_floor(other.place, landing.place)) {
      fail mistake("the landings have to be on different floors of one building")
    }

    @occupy(landing)
    landings.push(landing)
  }

  is_by_number = words.accept("by-number")
  if is_by_number and kind != :elevator { fail mistake("only an elevator can be 'by-number'") }

  for from, start in landings {
    for to, end in landings {
      if from == to { continue }
      length = Meters.of(boarding_length + floor_length * (to - from).abs())
        else fail mistake("there are too many landings")
      @add_way(kind, start, end, length, is_by_number)
    }
  }
}

fn Reader.read_entrance(edit self, edit words: Words) {
  place = @read_place(edit words)
  words.keyword("from")
  @campus.entrances.push_unique(Approach { place, side: words.direction() })
}

fn Reader.read_rooms(edit self, edit words: Words) {
  loop {
    run = words.next_as("rooms such as 12A or 101-109", word => room_numbers.parse_run(word))
    for number in run { @add_room(number, none) }
    if words.is_done() { break }
  }
}

fn Reader.read_room(edit self, edit words: Words) {
  number = words.next_as("a room number", word => room_numbers.parse(word))
  @add_room(number, if words.is_done() { none } else { read_room_name(edit words, :floor) })
}

fn read_room_name(edit words: Words, usual: Scope) -> RoomName {
  if read_scope(edit words) is some(early) {
    fail mistake("the name is missing before '{early.name}-wide'")
  }

  text = read_name(edit words, "the room's name")
  scope = read_scope(edit words) else usual
  if scope.is_wide { check_stands_out(text) }
  RoomName { text, scope }
}

fn read_scope(edit words: Words) -> Scope? {
  if words.accept("building-wide") { return :building }
  if words.accept("campus-wide") { :campus } else { none }
}

fn Reader.add_room(edit self, number: RoomNumber?, name: RoomName?) {
  corridor = @corridor else fail mistake("rooms have to come right after their corridor or door")
  :floor(floor) = @heading else fail mistake("rooms have to be on a floor of a building")
  building = @campus.floors[floor].building
  if corridor.location is :at(place) and @campus.places[place].floor != floor {
    fail mistake(
      "the rooms are at the door's second place, '{@campus.places[place].name}', which isn't on "
        + "floor {@campus.floors[floor].name} of {@campus.buildings[building].name}"
    )
  }

  if not corridor.ends.any(end => @campus.places[end].floor == floor) {
    fail mistake("neither end of the rooms' corridor is on floor {@campus.floors[floor].name}")
  }

  room = Room { building, floor, location: corridor.location, number, name }
  if number is some(given) and not @room_keys.add(room.sort_key()) {
    fail mistake("{@campus.buildings[building].name} already has a room {given.label}")
  }

  if name is some(given) { @use_name(given.text, :room(building, given.scope)) }
  @campus.rooms.push(room)
}

fn Reader.read_sign(edit self, edit words: Words) {
  name = words.word("a name for the sign")
  if not @sign_names.add(name) { fail mistake("there's already a sign called '{name}'") }
  words.keyword("at")
  place = @read_place(edit words)
  words.keyword("facing")
  approach = Approach { place, side: words.direction() }
  @campus.signs.push(Sign { name, approach, size: read_size(edit words, @sign_size) })
}

fn read_size(edit words: Words, usual: SignSize) -> SignSize {
  var size = usual
  loop {
    if words.accept("lines") {
      size.lines = read_limit(edit words)
    } else if words.accept("width") {
      size.width = read_limit(edit words)
    } else {
      return size
    }
  }
}

fn read_limit(edit words: Words) -> Limit {
  words.next_as("a whole number above 0", word => Limit.of(try word.to_int()))
}

fn Reader.occupy(edit self, end: Approach) {
  if @passages.get(end) is some(other) {
    name = @campus.places[end.place].name
    fail mistake("line {Int(other)} already has a passage on the {end.side.name} side of '{name}'")
  }

  @passages[end] = PassageId(@line)
  @campus.places[end.place].open_sides.push(end.side)
}

fn Reader.add_way(
  edit self,
  kind: WayKind,
  start: Approach,
  end: Approach,
  length: Meters,
  is_by_number: Bool = false,
) {
  @campus.places[end.place].ways_in.push(WayId(@campus.ways.size))
  @campus.ways.push(Way {
    passage: PassageId(@line),
    kind,
    is_by_number,
    from: start.place,
    direction: start.side,
    arrival: end,
    length,
  })
}
