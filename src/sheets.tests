// Works out how a browser would lay faces.html out in print. It knows only the CSS that bears on
// size, and takes every character of a caption to be as wide as an emoji.
import html
import ./drawings { between, number_between }

// Upright Letter and A4, in CSS pixels.
const sheet_sizes: List<(F64, F64)> = [(816.0, 1056.0), (793.0, 1122.0)]

const pixels_per_unit: List<(Text, F64)> = [("px", 1.0), ("em", 16.0), ("in", 96.0), ("", 1.0)]
const ems_per_character = 1.25

// The last value that's given for each selector and property.
type Styles = Map<(Text, Text), Text>

fn read_styles(page: Str) -> Styles {
  var styles = Styles()
  for rule in between(page, "<style>", "</style>").replace("@media print \{", "").split('}') {
    (selector, some(declarations)) = rule.cut('{') else continue
    for declaration in declarations.split(';') {
      (property, some(value)) = declaration.cut(':') else continue
      styles[(selector.trim(), property.trim())] = value.trim()
    }
  }

  styles
}

fn pixels(length: Str) -> F64 {
  for (unit, size) in pixels_per_unit {
    if length.strip_suffix(unit)?.to_float() is some(number) { return number * size }
  }

  panic("not a length: {length}")
}

fn length_of(styles: Styles, selector: Str, property: Str) -> F64? {
  pixels(try styles.get((selector, property)))
}

fn caption_height(styles: Styles, figure: Str, width: F64) -> F64 {
  (tag, some(contents)) =
    between(figure, "<figcaption", "</figcaption>").cut('>') else panic("no caption")
  size = if tag.is_empty() { 16.0 } else { pixels(between(tag, "font-size: ", `"`)) }
  columns = (width / (size * ems_per_character)).floor().to_int() else panic("the type has no size")
  var lines = 1, used = 0
  for word in html.unescape(contents.replace("<b>", "").replace("</b>", "")).words() {
    if used > 0 and used + word.char_count() > columns {
      lines += 1
      used = 0
    }

    used += word.char_count()
    while used > columns {
      expect styles.get(("figcaption", "overflow-wrap")) == "anywhere"
      lines += 1
      used -= columns
    }

    used += 1
  }

  spacing = length_of(styles, "figcaption", "line-height") else 1.25
  F64(lines) * size * spacing
}

// Fails the test unless each face shares one sheet with its caption, on both sizes of paper.
// Returns the least height that a face is given.
pub fn expect_to_fit(page: Str) -> F64 {
  styles = read_styles(page)
  margin = (length_of(styles, "@page", "margin") else pixels("0.4in"))
    + (length_of(styles, "body", "margin") else 8.0)
    + (length_of(styles, "figure", "margin") else 40.0)
  face_gives_way = styles.get(("figure", "display")) == "flex"
    and styles.get(("figure", "flex-direction")) == "column"
    and styles.get(("svg", "min-height")) == "0"

  // A drawing with a viewBox is scaled in proportion, to show all of it.
  expect styles.get(("svg", "max-width")) == "100%" and not page.contains("preserveAspectRatio")
  var least = F64.infinity()
  for figure in page.split_text("<figure>")[1..] {
    drawn_width = number_between(figure, `viewBox="0 0 `, " ")
    drawn_height = number_between(figure, "viewBox=\"0 0 {drawn_width} ", `"`)
    for (sheet_width, sheet_height) in sheet_sizes {
      width = sheet_width - 2.0 * margin
      above =
        caption_height(styles, figure, width) + (length_of(styles, "svg", "margin-top") else 0.0)
      var height = F64(drawn_height) * min(1.0, width / F64(drawn_width))
      if length_of(styles, "svg", "max-height") is some(limit) { height = min(height, limit) }
      if face_gives_way and length_of(styles, "figure", "max-height") is some(limit) {
        height = min(height, limit - above)
      }

      expect height > 0.0 and above + height <= sheet_height - 2.0 * margin
      least = min(least, height)
    }
  }

  least
}
