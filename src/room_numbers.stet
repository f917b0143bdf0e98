// Room numbers as they're written on doors, such as 101, 101A, B12 and 2.14.

const max_digits = 6
const digits = ascii_set("0123456789")

// B012A has the series B, the number 12 and the suffix A. A range stays within one series.
pub data RoomNumber {
  label: Text,
  series: Text,  // This comes from `series_key`, so it's for comparing and not for printing.
  number: Int,
  suffix: Text,
  outer: List<Outer> = [],
}

// An earlier number in a label, with its own series. 103.1 and 103A1 could be inner rooms of 103.
pub data Outer { series: Text, number: Int }

// Makes each run of digits equal, and sort, by its value, however long it is. A run loses its
// leading zeros, and gets a colon in front for each digit after its first, so 012. becomes :12. and
// follows 9. A colon sorts after the digits and before the letters.
fn series_key(written: Str) -> Text {
  var key = ""
  for run in written.bytes.chunks_by(byte => byte.is_digit()) {
    start = run.find_where(byte => byte != '0') else run.size - 1
    if run[0].is_digit() { key.add(":".repeat(run.size - start - 1)) }
    key.add(run[start..].utf8() else panic("a room number is ASCII"))
  }

  key
}

fn numbers_in(series: Str) -> List<Outer> {
  var numbers = List<Outer>(), start = 0
  for at, byte in series.bytes {
    if byte.is_digit() { continue }
    if series[start..at].to_int() is some(number) {
      numbers.push(Outer { series: series_key(series[..start]), number })
    }

    start = at + 1
  }

  numbers
}

pub fn parse(word: Str) -> RoomNumber? {
  if not word.bytes.all(byte => byte.is_letter() or byte.is_digit() or byte == '.') { return none }
  label = word.upper_ascii()
  end = (try label.bytes.find_last_where(byte => byte.is_digit())) + 1
  start = (label.bytes[..end].find_last_where(byte => not byte.is_digit()) else -1) + 1
  if end - start > max_digits or label[end..].has('.') { return none }

  RoomNumber {
    label,
    series: series_key(label[..start]),
    number: Int(try label[start..end].parse_digits(10)),
    suffix: label[end..],
    outer: numbers_in(label[..start]),
  }
}

// Returns the rooms that a word of the map stands for, which is one room or a run such as 101-109.
pub fn parse_run(word: Str) -> List<RoomNumber>? {
  (from, rest) = word.cut('-')
  first = try parse(from)
  to = rest else return [first]
  last = try parse(to)
  if first.series != last.series or first.number > last.number { return none }
  if first.suffix != "" or last.suffix != "" { return none }

  prefix = first.label.trim_end_chars(digits)
  width = first.label.size - prefix.size
  var run = List<RoomNumber>()
  for number in first.number..=last.number {
    run.push(RoomNumber { ..first, label: "{prefix}{number.zero_pad(width)}", number })
  }

  run
}
