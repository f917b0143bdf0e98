// Reads the words of one line of a map, from left to right.
import scan
import unicode
import ./compass { Compass }

// What's wrong with a line, in words for the map's author.
pub data Mistake { message: Text }

pub type Words { words: List<Text>, position: Size = 0 }

pub fn Words.of(line: Str) -> Words {
  words = split(line)
  for word in words {
    if unicode.trim(word).is_empty() { fail Mistake { message: "a name can't be blank" } }
    if word.char_list().any(char => char.is_unsafe_to_print()) {
      fail Mistake { message: "a name can't have a control character in it" }
    }
  }

  Words { words }
}

const blanks = ascii_set(" \t\r")
const blanks_and_quotes = ascii_set(" \t\r\"'")

// Unlike in a shell, nothing escapes a character, and quotes only go around a whole word.
fn split(line: Str) -> List<Text> {
  var scanner = scan.new(line), words = List<Text>()
  loop {
    scanner.skip_while(blanks)
    if scanner.is_at_end() or scanner.eat("#") { return words }
    words.push(read_word(edit scanner))
    if scanner.peek_byte() is some(next) and not blanks.has(next) {
      fail Mistake { message: "quotes go around a whole name, as in \"Pat's Den\"" }
    }
  }
}

fn read_word(edit scanner: scan.Scanner) -> Text {
  for quote in ["\"", "'"] {
    if not scanner.eat(quote) { continue }
    word = Text(scanner.eat_until_text(quote))
    if not scanner.eat(quote) { fail Mistake { message: "a quote isn't closed" } }
    return word
  }

  scanner.eat_until_one_of(blanks_and_quotes)
}

pub fn Words.is_done(self) -> Bool { @position >= @words.size }

pub fn Words.has_only(self, keyword: Str) -> Bool {
  @position == @words.size - 1 and @words[@position] == keyword
}

// Passes over the next word if it's `keyword`.
pub fn Words.accept(edit self, keyword: Str) -> Bool {
  if @is_done() or @words[@position] != keyword { return false }
  @position += 1
  true
}

pub fn Words.keyword(edit self, keyword: Str) {
  if not @accept(keyword) { fail @expected("'{keyword}'") }
}

pub fn Words.word(edit self, what: Str) -> Text { @next_as(what, word => some(Text(word))) }

pub fn Words.direction(edit self) -> Compass {
  @next_as("a direction such as north or southwest", word => Compass.from_name(word))
}

// Reads the next word with `convert`, which returns none if it isn't `what` was expected.
pub fn Words.next_as<T: Owned>(edit self, what: Str, convert: fn(Str) -> T?) -> T {
  if @is_done() { fail @expected(what) }
  value = convert(@words[@position]) else fail @expected(what)
  @position += 1
  value
}

pub fn Words.finish(self) {
  if not @is_done() { fail @expected("the end of the line") }
}

fn Words.expected(self, what: Str) -> Mistake {
  found = if @is_done() { "the line ends" } else { "found '{@words[@position]}'" }
  Mistake { message: "expected {what}, but {found}" }
}
