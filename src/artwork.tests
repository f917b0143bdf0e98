import ./map_file
import ./plan as planning
import ./ranges

fn drawn(map: Str) -> Text {
  site = map_file.parse(map)
  page(site, planning.make(site)).into_text()
}

test "each sign that says something is drawn, with the map's names escaped" {
  html = drawn("""
    building R&D
    floor 1
    places a b c d
    entrance a from south
    door a east b steps
    corridor a northeast 9 c
    corridor c south 9 b
    door b east d
    room 1 <Lab>
    sign used at a facing south
    sign spare at a facing north
    """)
  expect html.count("<svg") == 1 and html.contains("<b>used</b>: R&amp;D, floor 1, at a")
  expect html.contains(">&lt;Lab&gt; (1) · steps</text>") and not html.contains("<Lab>")
  expect html.contains("rotate(90)") and html.contains("rotate(45)")
  expect html.count("<text") == 2 and html.count("<circle") == 1
}

test "the step-free symbol is drawn in the columns that a line counts for it" {
  plain = Line {
    pointer: faces.Pointer { arrow: :left, is_step_free: false, via: none },
    destinations: [
      faces.Destination {
        span: ranges.Span { first: 0, last: 0, form: :room },
        words: "1",
        is_elsewhere: false,
      },
    ],
  }

  var marked = copy plain
  marked.pointer.is_step_free = true
  expect marked.width() - plain.width() == step_free_columns
}
