// Draws the signs, as a page that prints one to a sheet. Symbols are shapes, so they need no font.
import markup
import ./campus { Campus, SignId }
import ./compass { Arrow }
import ./faces { Face, Line }
import ./plan { Plan }
import ./reports

const margin = 20
const line_height = 60
const arrow_width = 64

// The type is fixed-width, so that a line within its sign's limit can't run off the edge.
const font_size = 30
const column_width = 18

// The symbol and its space take this many of a line's columns.
const step_free_columns = 3

// At its usual size, a caption this long takes at most about half a sheet, even in the widest
// letters.
const caption_font_size = 16
const max_full_size_caption = 400

// Inside the margins, an upright Letter sheet is 10 inches high and A4 a little more. In print, a
// figure stays short of that, and its face shrinks into whatever height the caption leaves. The
// face has a limit of its own too, for PDF converters that have no flex layout.
pub fn page(campus: Campus, plan: Plan) -> Html {
  var figures = List<Html>()
  for id: SignId, sign in campus.signs {
    face = plan.faces[id]
    if face.lines.is_empty() { continue }
    figures.push("""
      <figure>
      {caption(sign.name, reports.location(campus, sign.approach))}
      {draw_face(face)}
      </figure>

      """)
  }

  """
    <!doctype html>
    <meta charset="utf-8">
    <title>Direction signs</title>
    <style>
    body \{ font-family: sans-serif }
    figure \{ margin: 2em; break-inside: avoid }
    figure + figure \{ break-before: page }
    svg \{ display: block; margin-top: 0.5em; max-width: 100%; height: auto }
    @page \{ size: portrait; margin: 0.5in }
    @media print \{
      body \{ margin: 0 }
      figure \{ margin: 0; max-height: 9.5in; display: flex; flex-direction: column; align-items: flex-start }
      figcaption \{ line-height: 1.25; overflow-wrap: anywhere }
      svg \{ min-height: 0; max-height: 9.2in }
    }
    </style>
    {figures}
    """
}

// A longer caption gets smaller type, so that it covers no more of the sheet.
fn caption(name: Str, location: Str) -> Html {
  words: Html = "<b>{name}</b>: {location}"
  length = name.char_count() + location.char_count()
  if length <= max_full_size_caption { return "<figcaption>{words}</figcaption>" }
  size = F64(caption_font_size) * (F64(max_full_size_caption) / F64(length)).sqrt()
  "<figcaption style=\"font-size: {size}px\">{words}</figcaption>"
}

fn draw_face(face: Face) -> Html {
  columns = face.lines.map(line => line.width()).max() else panic("a blank face isn't drawn")
  width = 2 * margin + arrow_width + columns * column_width
  height = 2 * margin + face.lines.size * line_height
  var lines = List<Html>()
  for index, line in face.lines {
    lines.push(draw_line(line, margin + index * line_height + line_height / 2))
  }

  """
    <svg xmlns="http://www.w3.org/2000/svg" width="{width}" height="{height}" viewBox="0 0 {width} {height}">
    <rect width="{width}" height="{height}" rx="12" fill="#1c2b39"/>
    {lines}</svg>
    """
}

fn draw_line(line: Line, middle: Int) -> Html {
  start = margin + arrow_width
  var symbol: Html = "", words_start = start
  if line.pointer.is_marked {
    symbol = draw_wheelchair(start, middle)
    words_start += step_free_columns * column_width
  }

  """
    <g transform="translate({margin + 24} {middle})">{draw_arrow(line.pointer.arrow)}</g>{symbol}
    <text x="{words_start}" y="{middle + font_size / 3}" font-family="DejaVu Sans Mono, monospace"
      font-size="{font_size}" font-weight="bold" fill="#fff">{line.words()}</text>

    """
}

fn draw_arrow(arrow: Arrow) -> Html {
  // An arrow that points down is often taken to mean "here" or "downstairs", so this is a U-turn.
  if arrow == :back {
    return """
      <path fill="#ffd23f" d="M19 20V-5A15 15 0 0 0 -11 -5V4H-19L-7 20L5 4H-3V-5A7 7 0 0 1 11 -5V20Z"/>
      """
  }

  """
    <path fill="#ffd23f" transform="rotate({45 * Int(arrow)})" d="M0 -21L17 -2H5V21H-5V-2H-17Z"/>
    """
}

fn draw_wheelchair(left: Int, middle: Int) -> Html {
  """
    <g transform="translate({left} {middle - 21})"><rect width="42" height="42" rx="5" fill="#1668d9"/>
    <circle cx="17" cy="8" r="3.5" fill="#fff"/>
    <path fill="none" stroke="#fff" stroke-width="3" d="M17 12V25H28L32 34H37M17 18H27M13 19A9 9 0 1 0 26 30"/></g>
    """
}
