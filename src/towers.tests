// Makes up towers whose floors and rooms are named in many ways, and reads their lobby's sign.
import random
import ./map_file
import ./plan

// A reading of a room's number means this floor if it's `spelled`, or else perhaps if it's `level`.
data FloorName { text: Text, spelled: Text, level: Text? = none }

fn floor_names() -> List<FloorName> {
  var names = List<FloorName>()
  for text in ["Ground", "Roof", "g", "B", "L"] {
    names.push(FloorName { text, spelled: text.upper_ascii() })
  }

  for n in [0, 1, 2, 12] {
    for text in ["{n}", "0{n}"] { names.push(FloorName { text, spelled: "{n}" }) }
    for text in ["l{n}", "L0{n}", "LeVel {n}"] {
      names.push(FloorName { text, spelled: text.upper_ascii(), level: "{n}" })
    }

    for text in ["-{n + 1}", "B{n}", "Floor {n}", "L{n}A", "LL{n}", "Level -{n}"] {
      names.push(FloorName { text, spelled: text.upper_ascii() })
    }
  }

  names
}

// Room numbers, each with its readings from NOTES.md.
fn numbers() -> Map<Text, List<Text>> {
  var readings = Map<Text, List<Text>>()
  readings["7"] = ["0"]
  readings["25"] = ["0", "2"]
  readings["G05"] = ["G", "0"]
  readings["1204"] = ["12", "1"]
  readings["99999999999999999999.2.5"] = []
  for n in 1..=3 {
    for label in ["{n}05", "{n}05.1", "{n}.14"] { readings[label] = ["{n}"] }
    for letter in ["B", "L"] {
      for rest in ["05", ".14"] {
        readings["{letter}{n}{rest}"] = ["{letter}{n}", letter, "{n}"]
      }
    }
  }

  readings
}

// The floors where someone might get off, if they had only these readings to go by.
fn floors_picked(floors: [FloorName], readings: [Text]) -> List<FloorName> {
  for reading in readings {
    named = floors.filter(floor => floor.spelled == reading)
    if not named.is_empty() { return named }
    levels = floors.filter(floor => floor.level == reading)
    if levels.size == 1 { return levels }
  }

  []
}

test "a line leaves out a room's floor exactly if its number picks out that floor" (seed: u64) {
  var rng = random.new(seed), floors = floor_names(), homes = Map<Text, FloorName>()
  rng.shuffle(edit floors)
  floors.truncate(1 + rng.below(8))
  for label, _ in numbers() { homes[label] = floors[rng.below(floors.size)] }

  var map = "building Tower\nfloor Lobby\nplaces lobby\n", elevator = "elevator lobby east"
  for index, floor in floors {
    map.add("floor '{floor.text}'\nplaces p{index} end{index}\ndoor p{index} west end{index}\n")
    for label, home in homes {
      if home == floor { map.add("room {label}\n") }
    }

    elevator.add(" p{index} east")
  }

  map.add("{elevator} by-number\nentrance lobby from south\n")
  map.add("sign L at lobby facing south lines 99 width 99")
  signage = plan.make(map_file.parse(map))
  expect signage.gaps.is_empty()
  for line in signage.faces.items[0].lines {
    for listed in line.destinations {
      for room in signage.directory.rooms[listed.span.first..listed.span.last + 1] {
        label = room.number?.label else panic("every room has a number")
        home = homes[label]
        is_shown = floors_picked(floors, numbers()[label]) == [home]
        expect line.pointer.floor == if is_shown { none } else { some(home.text) }
      }
    }
  }
}
