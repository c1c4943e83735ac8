// The lines that follow a command such as CONTACTS, and the ways to read their words.
import ./refusal { Refusal }
import ./times { Time }

// The number counts from the first line after the command.
pub data Line { number: Int, words: List<Str> }

// Splits a document into words, leaving out comments and blank lines.
pub fn lines(text: Str) -> List<Line> {
  var found = List<Line>()
  for index, line in text.lines() {
    words = line.cut('#').0.words().list()
    if not words.is_empty() { found.push(Line { number: index + 1, words }) }
  }

  found
}

pub fn Line.invalid(self, problem: Str) -> Refusal {
  Refusal(:invalid, "line {@number}: {problem}")
}

pub fn Line.time(self, word: Str) -> Time {
  times.parse(word) else fail @invalid("expected a time such as 2027-03-01T10:00:00Z")
}

test "comments and blank lines are left out, but still counted" {
  expect lines("# heading\n\n a  b # note\n") == [Line { number: 3, words: ["a", "b"] }]
}
