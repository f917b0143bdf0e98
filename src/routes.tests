import ./map_file

// Names the places on the route from the map's first entrance to a room, or its corridor's end.
fn route(map: Str, label: Str, mode: Mode = :usual) -> Text {
  site = map_file.parse(map)
  room = site.rooms.first_where(room => room.number?.label == label) else panic("no such room")
  routes = find(site, Goal.of(room), mode)
  var place = site.entrances[0].place, names = copy site.places[place].name
  loop {
    step = routes[place] else return "no route"
    way = site.ways[step.way]
    place = way.arrival.place
    names.add(" {site.places[place].name}")
    if Goal.of(room).is_reached_by(way) { return names }
  }
}

const two_floors = """
  building Hall
  floor 1
  places lobby far pit
  entrance lobby from south
  corridor lobby east 50 far
  corridor lobby west 5 pit steps
  rooms 101
  floor 2
  places landing end
  corridor landing east 50 end
  rooms 201
  stairs lobby north landing north

  """

test "a step-free route goes the long way to the elevator" {
  map = two_floors + "elevator far north end north"
  expect route(map, "201") == "lobby landing end"
  expect route(map, "201", :step_free) == "lobby far end landing"
}

test "a room that's only reached by stairs or steps has no step-free route" {
  expect route(two_floors, each("101", "201"), :step_free) == "no route"
}

test "the elevator is preferred when it's beside the stairs" {
  map = two_floors + "elevator lobby northeast end north"
  expect route(map, "201") == "lobby end landing"
}

const two_doors = """
  outdoors
  places gate path
  entrance gate from south
  corridor gate east 30 path
  building Hall
  floor 1
  places front back end
  corridor gate north 10 front
  corridor path north 10 back
  corridor back east 5 end
  rooms 101

  """

test "a route takes the building's nearest door, even if another is nearer to the room" {
  expect route(two_doors + "corridor front east 90 back", "101") == "gate front back end"
}

test "a route doesn't enter by a door that can't lead to the room" {
  inside = each("", "door front east back staff", "door back west front one-way")
  expect route(two_doors + inside, "101") == "gate path back end"
}

test "a route only cuts through its building where that's shorter" {
  (meters, places) = each((18, "gate front exit path back end"), (19, "gate path back end"))
  through = "places exit\ncorridor front east {meters} exit\ndoor exit southeast path"
  expect route(two_doors + through, "101") == places
}

test "a route takes the nearest door, even if the room's own corridor leads outside" {
  map = two_doors + "corridor front east 90 back\ncorridor end southwest 5 path\nroom 102"
  expect route(map, "102") == "gate front back end path"
}

// Lists two ways from `start` up to `top`, in this order.
fn two_ways(first: Str, second: Str) -> Text {
  """
    building Hall
    floor 2
    places up top end
    door top north end
    rooms 201
    floor 1
    places start first second
    entrance start from south
    {first}
    {second}
    """
}

test "a tie goes to the passage that's first in the map" {
  by_first = "corridor start north 4 first\ncorridor first north 6 top ramp"
  by_second = "corridor start east 7 second\ncorridor second east 3 top ramp"
  expect route(two_ways(by_first, by_second), "201") == "start first top end"
  expect route(two_ways(by_second, by_first), "201") == "start second top end"
}

test "a door counts as 1 m, one flight of stairs as 30 and one floor by elevator as 22" {
  (shaft, meters) = each(("stairs", 30), ("elevator", 22))
  by_shaft = "door start north first\n{shaft} first north top east"
  as_long = "corridor start east {1 + meters} top ramp"
  expect route(two_ways(by_shaft, as_long), "201") == "start first top end"
  expect route(two_ways(as_long, by_shaft), "201") == "start top end"
}

test "a route gets to the room's floor as soon as it can, however far it then has to go" {
  near_room = "corridor start north 10 top ramp"
  far_from_room = "corridor start east 9 up ramp\ncorridor up east 900 top"
  expect route(two_ways(near_room, far_from_room), "201") == "start up top end"
}

test "a door's options only apply to going through it" {
  (option, usual) = each(("steps", "a b"), ("staff", "a c b"))
  map = """
    building Hall
    floor 1
    places a b c
    entrance a from south
    door a east b {option}
    room 1
    corridor a north 9 c
    corridor c southeast 9 b
    """
  expect route(map, "1") == usual and route(map, "1", :step_free) == "a c b"
}
