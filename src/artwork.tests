import random
import ./drawings
import ./map_file
import ./plan as planning
import ./ranges
import ./sheets

fn drawn(map: Str) -> Text {
  site = map_file.parse(map)
  page(site, planning.make(site)).into_text()
}

test "each sign that says something is drawn, with the map's names escaped" {
  html = drawn("""
    building R&D
    floor 1
    places a b c d
    entrance a from south
    door a east b steps
    corridor a northeast 9 c
    corridor c south 9 b
    door b east d
    room 1 <Lab>
    sign used at a facing south
    sign spare at a facing north
    """)
  expect html.count("<svg") == 1 and html.contains("<b>used</b>: R&amp;D, floor 1, at a")
  expect html.contains(">&lt;Lab&gt; (1) · steps</text>") and not html.contains("<Lab>")
  expect html.contains("rotate(90)") and html.contains("rotate(45)")
  expect html.count("<text") == 2 and html.count("<circle") == 1
}

test "the step-free symbol is drawn in the columns that a line counts for it" {
  plain = Line {
    pointer: faces.Pointer { arrow: :left, is_marked: false, via: none },
    destinations: [
      faces.Destination {
        span: ranges.Span { first: 0, last: 0, form: :room },
        words: "1",
        is_elsewhere: false,
      },
    ],
  }

  var marked = copy plain
  marked.pointer.is_marked = true
  expect marked.width() - plain.width() == step_free_columns
}

// Draws a size that's as likely to have few digits as many.
fn any_size(edit rng: random.Rng, max_digits: Int) -> Int {
  digits = 1 + rng.below(max_digits)
  1 + rng.below(10.pow(digits))
}

test "a face of any size is printed whole on one sheet, with a caption of any length" (seed: u64) {
  var rng = random.new(seed)
  word = "w".repeat(any_size(edit rng, 3))
  name = List.filled(any_size(edit rng, 2), word).join(" ")

  // Each room has its own series and fills the sign's width, so it takes a line.
  lines = any_size(edit rng, 2)
  prefix = "W".repeat(any_size(edit rng, 2))
  rooms = List.filled_by(lines, line => "{prefix}{line.zero_pad(2)}.1")
  html = drawn("""
    building Hall
    floor 1
    places a b
    entrance a from south
    corridor a east 9 b
    rooms {rooms.join(" ")}
    sign '{name}' at a facing south lines {lines} width {rooms[0].size}
    """)
  _ = sheets.expect_to_fit(html)
  expect drawings.as_text(html)
    == "{name}: Hall, floor 1, at a, facing south\n→ {rooms.join("\n→ ")}\n"
}
