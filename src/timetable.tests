import bytes { Bytes }
import ./refusal { Refusal }
import ./sample { picture, playback, power_on, satellite, step }
import ./times { Time }
import ./unprotected { Unprotected }

const sample_text = """
  protect dawn
  1970-01-01T00:00:00Z imager power_on
  1970-01-01T00:02:00Z imager scan dawn
  1970-01-01T00:03:00Z imager scan noon
  """

test "a timetable has steps and protected observations" {
  timetable = parse(satellite, document.lines(sample_text))
  expect timetable.steps == [step(0, power_on), picture(120, "dawn"), picture(180, "noon")]
  expect timetable.steps.map(step => timetable.protects(step)) == [false, true, false]
}

// Some of these are also words of a document or a reply.
const names: List<Text> = ["dawn", "Dawn", "protect", "protected", "END", "1.000", "x".repeat(40)]

// A plan is saved as these lines, so whatever they lose is lost from the plan.
test "a timetable reads back as it was written" (first: Time, pictures: List<(u8, Bool)>) {
  var at = min(first, times.last_time - 200 * (pictures.size + 1))
  var written = Timetable { steps: [step(at, power_on)] }
  for (choice, is_protected) in pictures {
    at += 200
    name = names[choice % names.size]
    written.steps += [picture(at, name), step(at, playback)]
    if is_protected { written.protected.add(name) }
  }

  expect parse(satellite, document.lines(written.lines().join("\n"))) == written
}

test "a wrong line is refused with its number" {
  (line, problem) = each(
    ("protect dusk", "this timetable has no observation dusk"),
    ("protect dawn noon", "expected protect NAME"),
    ("imager power_off", "expected TIME INSTRUMENT COMMAND, and a name if it records"),
    ("1970-01-01T00:09:00Z radio scan x", "the model has no command radio scan"),
    (
      "1970-01-01T00:09:00Z imager scan",
      "a command names an observation if it records, and only then",
    ),
    (
      "1970-01-01T00:09:00Z radio playback x",
      "a command names an observation if it records, and only then",
    ),
    ("1970-01-01T00:01:00Z radio playback", "radio playback is earlier than the command before it"),
    ("1970-01-01T00:09:00Z imager power_on", "imager power_on needs the state off, but finds on"),
    ("1970-01-01T00:03:05Z imager power_off", "imager power_off comes 15 s too soon"),
    ("1970-01-01T00:09:00Z imager scan dusk", "imager scan overfills the recorder by 20"),
  )
  expect parse(satellite, document.lines("{sample_text}\n{line}")) fails Refusal { message, .. }
    and message == "line 5: {problem}"
}

data Row is Bytes { timetable: Timetable, unprotected: List<Unprotected> = [] }

fn encoded_size(timetable: Timetable) -> Size { bytes.encode(Row { timetable }).size }

test "a step and its protection take no more room than is allowed for them" {
  word = each("x", "x".repeat(40))
  command = Command {
    instrument: word,
    name: word,
    from: word,
    to: word,
    warm_up: model.max_seconds,
    lasts: model.max_seconds,
    effect: :records(model.max_space),
  }

  largest = Step { at: times.last_time, command, observation: word }
  one = Timetable { steps: [largest] }
  two = Timetable { steps: [largest, largest], protected: Set.of<Text>([word]) }
  expect encoded_size(two) - encoded_size(one) <= two.saved_size() - one.saved_size()

  // So does one that has lost its protection, in a proposal or in its report.
  taken = Unprotected { step: largest, by: word }
  once = bytes.encode(Row { timetable: one, unprotected: [taken] }).size
  twice = bytes.encode(Row { timetable: one, unprotected: [taken, taken] }).size
  line = "unprotected {largest.text()} by {word}"
  expect max(twice - once, line.size + 2) <= taken.saved_size()
}
