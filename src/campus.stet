// The campus, as its map describes it.
import ./compass { Compass }
import ./room_numbers { RoomNumber }

pub type BuildingId = index of Campus.buildings
pub type FloorId = index of Campus.floors
pub type PlaceId = index of Campus.places
pub type WayId = index of Campus.ways
pub type SignId = index of Campus.signs

// A corridor, a door, a staircase or an elevator. The number is its line in the map.
pub type PassageId = distinct Int

pub type Meters = Int where 1 <= it <= 1_000_000
pub type Limit = Int where it >= 1

pub data Campus {
  buildings: List<Building> = [],
  floors: List<Floor> = [],
  places: List<Place> = [],
  ways: List<Way> = [],
  entrances: List<Approach> = [],
  rooms: List<Room> = [],
  signs: List<Sign> = [],
}

pub data Building { name: Text }
pub data Floor { building: BuildingId, name: Text }

// A junction, a bend, a landing or a corridor's end. It's outdoors if it has no floor.
pub data Place {
  name: Text,
  floor: FloorId?,
  ways_in: List<WayId> = [],
  open_sides: List<Compass> = [],  // These have a passage, even if visitors can't take it.
}

// One side of a place, from which people arrive there. They read the signs that face that side.
pub data Approach { place: PlaceId, side: Compass }

pub table WayKind | is_step_free: Bool | is_shaft: Bool {
  level           | true               | false
  steps           | false              | false
  stairs          | false              | true
  elevator        | true               | true
}

// A passage in one direction. A staircase or an elevator has a way for each pair of its landings.
pub data Way {
  passage: PassageId,
  kind: WayKind,
  is_by_number: Bool,  // It's an elevator whose riders can pick their floor by their room's number.
  from: PlaceId,
  direction: Compass,
  arrival: Approach,
  length: Meters,
} where kind == :elevator or not is_by_number

// A room that's along a corridor is found by walking that corridor, from either end. One that's
// behind a door is at a place, and is found by getting there in any way.
pub type Location = along(PassageId) | at(PlaceId)

// How far from its room a name is signed. Beyond the floor it's *wide*, and visitors rely on it.
pub table Scope | is_wide: Bool {
  floor         | false
  building      | true
  campus        | true
}

pub data RoomName { text: Text, scope: Scope }

// A room with no number is what the map calls a destination.
pub data Room {
  building: BuildingId,
  floor: FloorId,
  location: Location,
  number: RoomNumber?,
  name: RoomName?,
  number_shows_floor: Bool = false,  // As 305 does, if the room is on floor 3.
} where number is not none or (name is some(given) and given.scope.is_wide)

pub fn Room.has_scope(self, scope: Scope) -> Bool { @name is some(name) and name.scope == scope }

pub type RoomKey = (BuildingId, Bool, Text, Int, Text)

// Two numbered rooms with the same key are the same room, as 7 and 007 are. Those with no number
// come last in their building, where they can't split a range.
pub fn Room.sort_key(self) -> RoomKey {
  number = @number else return (@building, true, "", 0, "")
  (@building, false, number.series, number.number, number.suffix)
}

// The width counts the characters of a line that come after its arrow.
pub data SignSize { lines: Limit = 6, width: Limit = 40 }

// A spot where a sign can hang. It faces the side that its readers come from.
pub data Sign { name: Text, approach: Approach, size: SignSize }

pub fn Campus.building_at(self, place: PlaceId) -> BuildingId? {
  @floors[try @places[place].floor].building
}

// A search that goes backward along `ways_in` misses no way.
pub spec fn Campus.lists_every_way(self) -> Bool {
  every id, way in @ways {
    @places.get(Int(way.arrival.place)) is some(place)
      and any listed in place.ways_in { Int(listed) == id }
  }
}
