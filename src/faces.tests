const left = Pointer { arrow: :left, is_marked: false, via: none }
const right = Pointer { arrow: :right, is_marked: false, via: none }

fn to(words: Str) -> Destination {
  Destination { span: Span { first: 0, last: 0, form: :room }, words, is_elsewhere: false }
}

fn texts(face: Face) -> List<Text> { face.lines.map(line => line.text()) }

test "destinations share a line until it's exactly full, and then take another" {
  var faces = [Face.blank(SignSize { lines: 2, width: 8 })]
  for room in ["101", "103", "105"] { expect write(edit faces, left, to(room)) }
  expect texts(faces[0]) == ["← 101, 103", "← 105"]
  expect not write(edit faces, right, to("1")) and not write(edit faces, left, to("1070"))
  expect write(edit faces, left, to("107"))
}

test "a second sign takes what the first has no room for" {
  var faces = [Face.blank(SignSize { lines: 1 }), Face.blank(SignSize { lines: 1 })]
  expect write(edit faces, left, to("1")) and write(edit faces, right, to("2"))
  expect write(edit faces, right, to("4"))
  expect texts(faces[0]) == ["← 1"] and texts(faces[1]) == ["→ 2, 4"]
}

test "lines go clockwise by arrow, and step-free ones stay separate" {
  var faces = [Face.blank(SignSize {})]
  expect write(edit faces, Pointer { ..left, is_marked: true }, to("1"))
  expect write(edit faces, left, to("2"))
  expect write(edit faces, Pointer { ..right, via: "stairs to floor 2" }, to("3"))
  expect texts(faces[0]) == ["→ 3 · stairs to floor 2", "← 2", "← ♿ 1"]
}

test "wide characters and the step-free symbol count toward the width" {
  var faces = [Face.blank(SignSize { width: 4 })]
  expect not write(edit faces, left, to("北京楼"))
  expect not write(edit faces, Pointer { ..left, is_marked: true }, to("12"))
  expect write(edit faces, left, to("Café"))
}

test "new words for a room replace its old ones, on whichever line has space for them" {
  var faces: List<Face> = [Face.blank(SignSize { lines: 2, width: 8 })]
  other = Destination { ..to("3"), span: Span { first: 1, last: 1, form: :room } }
  expect write(edit faces, left, to("1")) and write(edit faces, left, other)
  write_over(edit faces, left, to("Birch (1)"))
  expect texts(faces[0]) == ["← 1, 3"]
  write_over(edit faces, left, to("Oak (1)"))
  expect texts(faces[0]) == ["← 3", "← Oak (1)"]
  write_over(edit faces, left, to("A (1)"))
  expect texts(faces[0]) == ["← 3, A (1)"]
}
