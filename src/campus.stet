// The campus, as its map describes it.
import ./compass { Compass }

pub type BuildingId = index of Campus.buildings
pub type FloorId = index of Campus.floors
pub type PlaceId = index of Campus.places
pub type WayId = index of Campus.ways

// A corridor, a door, a staircase or an elevator. The number is its line in the map.
pub type PassageId = distinct Int

pub type Meters = Int where 1 <= it <= 1_000_000

pub data Campus {
  buildings: List<Building> = [],
  floors: List<Floor> = [],
  places: List<Place> = [],
  ways: List<Way> = [],
  entrances: List<Approach> = [],
}

pub data Building { name: Text }
pub data Floor { building: BuildingId, name: Text }

// A junction, a bend, a landing or a corridor's end. It's outdoors if it has no floor.
pub data Place { name: Text, floor: FloorId?, ways_in: List<WayId> = [] }

// One side of a place, from which people arrive there. They read the signs that face that side.
pub data Approach { place: PlaceId, side: Compass }

pub table WayKind | is_step_free: Bool | is_shaft: Bool {
  level           | true               | false
  steps           | false              | false
  stairs          | false              | true
  elevator        | true               | true
}

// A passage in one direction. A staircase or an elevator has a way for each pair of its landings.
pub data Way {
  passage: PassageId,
  kind: WayKind,
  from: PlaceId,
  direction: Compass,
  arrival: Approach,
  length: Meters,
}

pub fn Campus.building_at(self, place: PlaceId) -> BuildingId? {
  @floors[try @places[place].floor].building
}
