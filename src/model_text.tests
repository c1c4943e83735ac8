import ./sample

const sample_text = """
  slots 10
  recorder 100
  instrument imager off
  instrument radio idle
  command imager power_on off on lasts 10 bridge
  command imager power_off on off bridge lasts 5
  command imager scan on on warm-up 100 lasts 20 records 40
  command radio playback idle idle frees 60
  """

fn read(text: Str) -> Model { parse(document.lines(text)) }

fn problem_in(text: Str) -> Text {
  _ = read(text) catch refusal { return refusal.message }
  "none"
}

expect read(sample_text) == sample.satellite
expect read("recorder 9 used 4\nslots 1").used == 4

test "a wrong line is refused with its number" {
  (line, problem) = each(
    ("slots 3", "there's a slots line already"),
    ("instrument imager on", "there's an instrument imager already"),
    ("instrument radar", "expected instrument NAME STATE"),
    ("instrument ra/dar off", "a name is 1 to 40 letters, digits, dots, dashes or underscores"),
    ("command radar ping on on", "no instrument radar is declared above"),
    ("command imager scan on on", "imager has a command scan already"),
    ("command imager x on", command_usage),
    ("command imager x on on lasts", command_usage),
    ("command imager x on on warmup 5", command_usage),
    ("command imager x on on lasts 0", "expected a number from 1 to 1000000000"),
    ("command imager x on on lasts 9 lasts 1", "an option is given twice"),
    (
      "command imager x on off frees 1 bridge",
      "a command can have only one of records, frees and bridge",
    ),
    ("command imager x on on records 1", "a command that records has to say how long it lasts"),
  )
  expect problem_in("{sample_text}\n{line}") == "line 9: {problem}"
}

test "the slots and the recorder are required, and have to make sense" {
  expect problem_in("recorder 5") == "the model has no slots line"
  expect problem_in("slots 5") == "the model has no recorder line"
  expect problem_in("slots 0\nrecorder 5") == "line 1: expected a number from 1 to 10000"
  expect problem_in("slots 1\nrecorder 5 used 6") == "line 2: expected a number from 0 to 5"
}

test "a model's size is limited" {
  instruments = List.filled_by(31, i => "instrument i{i} off").join("\n")
  expect problem_in("{sample_text}\n{instruments}")
    == "line 39: a model can have 32 instruments at most"

  commands = List.filled_by(497, i => "command imager c{i} on on").join("\n")
  expect problem_in("{sample_text}\n{commands}")
    == "line 505: a model can have 500 commands at most"
}
