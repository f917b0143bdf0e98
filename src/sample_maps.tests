// Small maps that tests in more than one file start from.

// Each floor has nine rooms along a corridor that goes west, or north on the entrance's floor. The
// map ends with the elevator's landings, so that more can go on that line.
pub fn tower(floors: Int, entrance: Int = 1) -> Text {
  var map = "building Tower\n", elevator = "elevator"
  for floor in 1..=floors {
    side = if floor == entrance { "north" } else { "west" }
    map.add("floor {floor}\nplaces p{floor} end{floor}\ncorridor p{floor} {side} 20 end{floor}\n")
    map.add("rooms {floor}01-{floor}09\n")
    elevator.add(" p{floor} east")
  }

  "{map}entrance p{entrance} from south\n{elevator}"
}

// The `inner` rooms are up some steps beyond the others, which lie to one `side` of sign A. Their
// step-free route leaves A by its `ramp` side.
pub fn before_steps(side: Str, rooms: Str, inner: Str, width: Int, ramp: Str = "west") -> Text {
  """
    building Hall
    floor 1
    places a b c d
    entrance a from south
    corridor a {side} 10 b
    rooms {rooms}
    door b north c steps
    {inner}
    corridor a {ramp} 10 d
    corridor d northeast 10 c ramp
    sign A at a facing south width {width}

    """
}

// At sign B, straight on is marked for both lots of rooms. The usual route to those that are
// `required` turns right there, and the usual one to those that are `confirmed` doesn't pass it.
pub fn partly_required(required: Str, confirmed: Str, size: Str, area: Str = "floor 1") -> Text {
  """
    building Hall
    {area}
    places a b c
    building Hall
    floor 1
    places p q r s
    entrance a from south
    corridor a north 10 b
    corridor b north 20 c
    corridor c east 10 s
    corridor c northeast 25 q
    corridor a east 20 p steps
    corridor b east 10 r steps
    corridor p north 30 q
    {confirmed}
    corridor r north 20 s
    {required}
    sign B at b facing south {size}

    """
}
