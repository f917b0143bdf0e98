// Reads faces.html back as someone who looks at the print would. It pairs each line's words with
// the symbols that are drawn beside them, and checks that it all lies on the sign.
import html

// Before it's turned, this shape's tip is at the top. SVG turns clockwise.
const straight_arrow = `d="M0 -21L17 -2H5V21H-5V-2H-17Z"`
const u_turn = `d="M19 20V-5A15 15 0 0 0 -11 -5V4H-19L-7 20L5 4H-3V-5A7 7 0 0 1 11 -5V20Z"`

// An arrow and the wheelchair are both this many units square.
const symbol_size = 42

// A character of fixed-width type is 0.6 times as wide as the font's size.
const font_size = 30
const character_width = 18

table arrow_turned_by(degrees: Int) -> Str {
  0    => "↑"
  45   => "↗"
  90   => "→"
  135  => "↘"
  225  => "↙"
  270  => "←"
  315  => "↖"
  else => "?"
}

// The box around a symbol or some words, and how faces.txt would write them.
data Mark { left: Int, top: Int, width: Int, height: Int, text: Text }

pub fn between(text: Str, start: Str, end: Str) -> Text {
  rest = text.cut_text(start).1 else panic("no {start} in {text}")
  rest.cut_text(end).0
}

pub fn number_between(text: Str, start: Str, end: Str) -> Int {
  between(text, start, end).to_int() else panic("no number after {start} in {text}")
}

fn plain(markup: Str) -> Text {
  expect not markup.has('<')
  html.unescape(markup)
}

fn read_symbol(group: Str) -> Mark {
  x = number_between(group, "translate(", " ")
  y = number_between(group, "translate({x} ", ")")
  square = Mark { left: x, top: y, width: symbol_size, height: symbol_size, text: "♿" }
  if group.contains("<circle") { return square }

  // An arrow is placed by its middle.
  var arrow = Mark { ..square, left: x - symbol_size / 2, top: y - symbol_size / 2, text: "↩" }
  if group.contains(straight_arrow) {
    arrow.text = arrow_turned_by(number_between(group, "rotate(", ")"))
  } else {
    expect group.contains(u_turn) and not group.contains("rotate")
  }

  arrow
}

fn read_words(element: Str) -> Mark {
  expect element.contains("monospace") and element.contains("font-size=\"{font_size}\"")
  text = plain(between(element, ">", "</text>"))
  Mark {
    left: number_between(element, `x="`, `"`),
    top: number_between(element, `y="`, `"`) - font_size,
    width: text.char_count() * character_width,
    height: font_size,
    text,
  }
}

fn read_lines(svg: Str) -> List<Text> {
  width = number_between(svg, `viewBox="0 0 `, " ")
  height = number_between(svg, "viewBox=\"0 0 {width} ", `"`)
  var marks = List<Mark>()
  for group in svg.split_text("<g ")[1..] { marks.push(read_symbol(group.cut_text("</g>").0)) }
  for element in svg.split_text("<text ")[1..] { marks.push(read_words(element)) }

  // Marks are on one line if their heights overlap.
  var rows = List<List<Mark>>(), bottom = 0
  for mark in marks.sorted_by(mark => mark.top) {
    expect 0 <= mark.left <= width - mark.width and 0 <= mark.top <= height - mark.height
    if mark.top >= bottom { rows.push([]) }
    rows[rows.size - 1].push(mark)
    bottom = max(bottom, mark.top + mark.height)
  }

  rows.map(row => {
    ordered = row.sorted_by(mark => mark.left)
    for i in 1..ordered.size {
      expect ordered[i - 1].left + ordered[i - 1].width <= ordered[i].left
    }

    ordered.map(mark => mark.text).join(" ")
  })
}

// Returns what the page shows, in the format of faces.txt.
pub fn as_text(page: Str) -> Text {
  page.split_text("<figure>")[1..]
    .map(figure => {
      name = plain(between(figure, "<b>", "</b>"))
      location = plain(between(figure, "</b>", "</figcaption>"))
      "{name}{location}\n{read_lines(between(figure, "<svg ", "</svg>")).join("\n")}\n"
    })
    .join("\n")
}
