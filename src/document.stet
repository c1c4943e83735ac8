// The lines that follow a command such as CONTACTS, and the ways to read their words.
import ./refusal { Refusal }
import ./times { Time }

// The number counts from the first line after the command.
pub data Line { number: Int, words: List<Str> } where words.size > 0

// Splits a document into words, leaving out comments and blank lines.
pub fn lines(text: Str) -> List<Line> {
  var found = List<Line>()
  for index, line in text.lines() {
    words = line.cut('#').0.words().list()
    if not words.is_empty() { found.push(Line { number: index + 1, words }) }
  }

  found
}

// An editor starts a new line at each of these, but here a comment would run on and hide that line.
fn is_line_break(c: Char) -> Bool {
  c is '\r' | '\u{b}' | '\u{c}' | '\u{85}' | '\u{2028}' | '\u{2029}'
}

// Refuses a break in the middle of a line. One at either end hides nothing.
pub fn check_line_endings(text: Str) {
  for index, line in text.lines() {
    chars = line.trim().char_list()
    for at in 1..chars.size - 1 {
      c = chars[at]
      if not is_line_break(c) { continue }
      name = if c == '\r' { "CR alone" } else { "U+{Int(c).hex(4).upper_ascii()}" }
      fail Refusal(:invalid, "line {index + 1}: a line has to end in LF or CR LF, and not {name}")
    }
  }
}

pub fn Line.invalid(self, problem: Str) -> Refusal {
  Refusal(:invalid, "line {@number}: {problem}")
}

pub fn Line.time(self, word: Str) -> Time { times.parse(word) else fail @invalid(times.hint) }

pub fn Line.integer(self, word: Str, low: Int, high: Int) -> Int {
  claim if succeeds { low <= result <= high }

  if word.to_int() is some(value) and low <= value <= high { return value }
  fail @invalid("expected a number from {low} to {high}")
}

pub const name_rule = "a name is 1 to 40 letters, digits, dots, dashes or underscores"

pub fn is_name(word: Str) -> Bool {
  1 <= word.size <= 40
    and word.bytes.all(c => c.is_letter() or c.is_digit() or c is '.' | '-' | '_')
}

pub fn Line.name(self, word: Str) -> Text {
  if not is_name(word) { fail @invalid(name_rule) }
  word
}

test "comments and blank lines are left out, but still counted" {
  expect lines("# heading\n\n a  b # note\n") == [Line { number: 3, words: ["a", "b"] }]
}
