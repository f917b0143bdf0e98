const start = """
  building "North Hall"  # The lines that a test adds start at line 7.
  floor 2
  places up
  floor 1
  places a b c
  entrance a from south

  """

// Describes each way that these lines add to the map.
fn ways(lines: Str) -> List<Text> {
  map = parse(start + lines)
  map.ways.map(way => {
    from = "{map.places[way.from].name} {way.direction.name}"
    to = "{map.places[way.arrival.place].name} {way.arrival.side.name}"
    "{from} > {to}: {way.kind.name} {way.length}"
  })
}

fn refusal(lines: Str) -> Text {
  _ = parse(start + lines) catch e { return "{e.line else 0}: {e.message}" }
  "accepted"
}

test "a corridor goes both ways, and arrives on the opposite side" {
  expect ways("corridor a north 20 b")
    == ["a north > b south: level 20", "b south > a north: level 20"]
}

test "a door can be one-way, have steps or be for staff" {
  expect ways("door a east b one-way steps") == ["a east > b west: steps 1"]
  expect ways("door a east b staff").is_empty()
  expect ways("corridor a east 9 up ramp one-way") == ["a east > up west: level 9"]
}

test "stairs and elevators join their landings, whichever sides those are on" {
  expect ways("stairs a east up north")
    == ["a east > up north: stairs 30", "up north > a east: stairs 30"]
  expect ways("floor 3\nplaces top\nelevator a east up east top west")
    .has("a east > top west: elevator 24")
}

test "a building or a floor can be returned to" {
  map = parse(start + "outdoors\nplaces yard\nbuilding 'north hall'\nfloor 2\nplaces attic")
  expect map.buildings.size == 1 and map.floors.size == 2
  expect map.places[4].floor is none and map.places[5].floor == map.places[0].floor
}

test "a map from Windows is read" {
  expect parse("\u{feff}" + start.replace("\n", "\r\n")) == parse(start)
}

test "a line that can't be read says what was expected" {
  expect refusal("hallway a") == "7: expected a keyword such as corridor, but found 'hallway'"
  expect refusal("door a east x") == "7: expected a place that's listed above, but found 'x'"
  expect refusal("door a up b")
    == "7: expected a direction such as north or southwest, but found 'up'"
  expect refusal("corridor a east 0 b")
    == "7: expected whole meters from 1 to 1000000, but found '0'"
  expect refusal("door a east b step") == "7: expected the end of the line, but found 'step'"
  expect refusal("stairs a east") == "7: expected a place that's listed above, but the line ends"
  expect refusal("entrance a south") == "7: expected 'from', but found 'south'"
  expect refusal("building \"Annex") == "7: a quote isn't closed"
  expect refusal("building Pat's") == `7: quotes go around a whole name, as in "Pat's Den"`
  expect refusal("building ' '") == "7: a name can't be blank"
  expect refusal("building 'a\tb'") == "7: a name can't have a control character in it"
}

test "a map that makes no sense is refused" {
  expect refusal("places a") == "7: there's already a place called 'a'"
  expect refusal("outdoors\nfloor 1") == "8: a floor has to come after its building"
  expect refusal("building Annex\nplaces x") == "8: places have to come after 'floor' or 'outdoors'"
  expect refusal("building B7") == "7: on a sign, 'B7' would look like a room number or a list"
  expect refusal("door a east a") == "7: both ends are the same place"
  expect refusal("door a east b steps ramp") == "7: write 'steps' or 'ramp', but not both"
  expect refusal("door a east up")
    == "7: the ends are on different floors, so this needs 'steps' or 'ramp'"
  expect refusal("elevator a east b east")
    == "7: the landings have to be on different floors of one building"
  expect refusal("door a east b staff\ndoor c east b")
    == "8: line 7 already has a passage on the west side of 'b'"
  expect parse("") fails InvalidMap { line: none, message: "the map has no entrance" }
}

test "rooms lie along the corridor above them, or behind the door" {
  map = parse(start + "corridor a east 9 b\nrooms B1 10a 9-10\n\ndoor b east c\nroom 2 'Old Oak'")
  rooms = map.rooms.map(room => match room.location {
    :along(passage) => "{room.number?.label else ""}@{Int(passage)}"
    :at(place) => "{room.number?.label else ""}@{map.places[place].name}"
  })

  expect rooms == ["B1@7", "10A@7", "9@7", "10@7", "2@c"]
  expect map.rooms[4].name?.text == "Old Oak" and map.rooms[1].name is none
}

test "a sign has its own size, or the latest default" {
  map = parse(
    start + """
      sign A at a facing south
      default lines 3
      sign B at a facing south
      sign C at b facing west width 20 lines 1
      """
  )
  expect map.signs.map(sign => (Int(sign.size.lines), Int(sign.size.width)))
    == [(6, 40), (3, 40), (1, 20)]
  expect map.signs[2].approach == Approach { place: PlaceId(2), side: :west }
}

test "rooms and signs that make no sense are refused" {
  expect refusal("door a east b\nfloor 2\nrooms 1")
    == "9: rooms have to come right after their corridor or door"
  expect refusal("outdoors\ndoor a east b\nrooms 1")
    == "9: rooms have to be on a floor of a building"
  expect refusal("floor 2\ncorridor a east 9 b\nrooms 1")
    == "9: neither end of the rooms' corridor is on floor 2"
  expect refusal("door a east b\nrooms 5-9 007") == "8: North Hall already has a room 007"
  expect refusal("door a east b\nrooms 9-5")
    == "8: expected rooms such as 12A or 101-109, but found '9-5'"
  expect refusal("sign A at a facing east\nsign A at b facing east")
    == "8: there's already a sign called 'A'"
  expect refusal("default lines 0") == "7: expected a whole number above 0, but found '0'"
}

test "a door's second place has to be on its rooms' floor, and its first needn't be" {
  expect refusal("floor 2\n{each("door a east b", "door up east b ramp")}\nrooms 1")
    == "9: the rooms are at the door's second place, 'b', which isn't on floor 2 of North Hall"
  expect refusal("floor 2\ndoor b east up ramp\nrooms 1") == "accepted"
}

test "a name can't make a line look step-free" {
  statement = each("building", "floor", "door a east b steps\nroom 5")
  expect refusal("{statement} '♿ Restroom'")
    .ends_with(": on a sign, '♿ Restroom' would look like a step-free route")
}

test "a building's name can't look like a range of rooms" {
  name = each("4–7", "12-14", "G01 – G09")
  expect refusal("building '{name}'")
    == "7: on a sign, '{name}' would look like a room number or a list"
}

test "a name with digits and dashes is accepted if it doesn't look like rooms" {
  expect refusal("building '{each("Hall 4–7", "Annex-2", "12-14 Elm Street")}'") == "accepted"
  expect refusal("floor -1\nplaces pit\ndoor a east pit ramp\nroom 1 Studio54") == "accepted"
}

// The name that a room gets from these words, or none if they're refused.
fn room_name(typed: Str) -> Text? {
  map = parse("{start}door a east b\nroom 1 {typed}") catch _ { return none }
  map.rooms[0].name?.text else ""
}

test "a name keeps its backslashes" { expect room_name(each(`R\D`, `"R\D"`, `'R\D'`)) == `R\D` }

test "a name with apostrophes is refused unless it's in quotes" {
  expect room_name("O'Brien's") is none and room_name("O'Neil # Pat's") is none
  expect room_name(`"O'Brien's" # Pat's`) == "O'Brien's"
}

type Piece = letter | accented | space | apostrophe | quote | backslash | hash | dollar

table typed(piece: Piece) -> Str {
  :letter     => "a"
  :accented   => "é"
  :space      => " "
  :apostrophe => "'"
  :quote      => `"`
  :backslash  => `\`
  :hash       => "#"
  :dollar     => "$"
}

test "a name is read exactly as it's typed, or else it's refused" (pieces: List<Piece>) {
  name = "A{pieces.first_items(5).map(piece => typed(piece)).join("")}z"
  comment = each("", ` # Pat's "den" \`)
  for quote in [`"`, "'"] {
    if not name.contains(quote) { expect room_name("{quote}{name}{quote}{comment}") == name }
  }

  // Without quotes, a space ends the name.
  if name.has(' ') { return }
  needs_quotes = name.has('"') or name.contains("'")
  expect room_name("{name}{comment}") == if needs_quotes { none } else { some(name) }
}

test "a word after a room's name says how far it's signed" {
  (word, scope) =
    each(("", Scope.floor), ("building-wide", Scope.building), ("campus-wide", Scope.campus))
  expect parse("{start}door a east b\nroom 1 Everest {word}").rooms[0].name
    == RoomName { text: "Everest", scope }
}

test "a room takes only one of building-wide and campus-wide, and only after its name" {
  expect room_name("campus-wide Everest") is none
  expect room_name(each("Everest campus-wide building-wide", "Everest floor-wide")) is none
}

test "a room can't be called building-wide or campus-wide" {
  word = each("building-wide", "campus-wide")
  rest = each("{word}", "'{word}'", "{word} building-wide", "{word} campus-wide")
  expect refusal("door a east b\n{each("room 1", "destination")} {rest}")
    == "8: the name is missing before '{word}'"
  expect room_name("'{word} help'") == "{word} help"
}

test "a wide name has the limits of a building's" {
  name = each("B7", "4–7", "12-14", "Labs 1, 5", "Lab: East")
  expect refusal("door a east b\nroom 1 '{name}' {each("building-wide", "campus-wide")}")
    == "8: on a sign, '{name}' would look like a room number or a list"
  expect refusal("door a east b\nroom 1 '{name}'") == "accepted"
}

const scope_words: List<Text> = ["", "building-wide", "campus-wide"]

test "a wide name can't be any building's, whichever comes first" {
  word = each(scope_words)
  room = "door a east b\nroom 1 ÉCOLE {word}"
  (lines, clash) = each(
    ("{room}\nbuilding école", "9: line 8 already uses the name 'école'"),
    (
      "building école\nbuilding 'North Hall'\nfloor 1\n{room}",
      "11: line 7 already uses the name 'ÉCOLE'",
    ),
    ("door a east b\nroom 1 'north hall' {word}", "8: line 1 already uses the name 'north hall'"),
  )
  expect refusal(lines) == if word.is_empty() { "accepted" } else { clash }
}

test "rooms in one building can only share a plain name" {
  (first, second) = (each(scope_words), each(scope_words))
  is_plain = first.is_empty() and second.is_empty()
  expect refusal("door a east b\nroom 1 Oak {first}\nroom 2 OAK {second}")
    == if is_plain { "accepted" } else { "9: line 8 already uses the name 'OAK'" }
}

test "rooms in two buildings can share any name but a campus-wide one" {
  (first, second) = (each(scope_words), each(scope_words))
  annex = "building Annex\nfloor 1\nplaces x\ndoor b east x"
  is_clash = first == "campus-wide" or second == "campus-wide"
  expect refusal("door a east b\nroom 1 Oak {first}\n{annex}\nroom 1 oak {second}")
    == if is_clash { "13: line 8 already uses the name 'oak'" } else { "accepted" }
}

test "a destination is a room with no number, which is building-wide unless it says otherwise" {
  (word, scope) =
    each(("", Scope.building), ("building-wide", Scope.building), ("campus-wide", Scope.campus))
  passage = each("door a east b", "corridor a east 9 b")
  rooms = parse("{start}{passage}\ndestination Gym {word}\ndestination Pool\nroom 1").rooms
  expect rooms[0] == Room { ..rooms[2], number: none, name: RoomName { text: "Gym", scope } }
}

test "a destination is refused where a room or its wide name would be" {
  expect refusal("destination Gym") == "7: rooms have to come right after their corridor or door"
  expect refusal("outdoors\ndoor a east b\ndestination Gym")
    == "9: rooms have to be on a floor of a building"
  expect refusal("door a east b\ndestination") == "8: expected the room's name, but the line ends"
  expect refusal("door a east b\ndestination 101")
    == "8: on a sign, '101' would look like a room number or a list"
  expect refusal("door a east b\ndestination ♿")
    == "8: on a sign, '♿' would look like a step-free route"
  expect refusal("door a east b\ndestination Gym\n{each("destination", "room 1", "building")} gym")
    == "9: line 8 already uses the name 'gym'"
}

test "only an elevator can be by-number, and the word comes last" {
  expect parse("{start}elevator a east up east by-number").ways.map(way => way.is_by_number)
    == [true, true]
  expect refusal("stairs a east up east by-number") == "7: only an elevator can be 'by-number'"
  expect refusal("elevator a east by-number{each("", " up east")}")
    == "7: expected a place that's listed above, but found 'by-number'"
}

test "a landing can still be called by-number" {
  word = each("", "by-number")
  map = parse("{start}floor 3\nplaces by-number\nelevator a east up east by-number east {word}")
  expect map.ways.size == 6 and map.ways.all(way => way.is_by_number == (word != ""))
}
