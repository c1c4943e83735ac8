const model_lines: List<Text> = [
  "slots 5",
  "recorder 10",
  "instrument imager on",
  "command imager scan on on lasts 1 records 1",
]

const timetable_lines: List<Text> = [
  "2027-03-01T10:00:00Z imager scan dawn",
  "2027-03-01T11:00:00Z imager scan noon",
  "protect dawn",
]

const contact_lines: List<Text> = [
  "2027-03-01T10:00:00Z 2027-03-01T10:10:00Z",
  "2027-03-01T16:00:00Z 2027-03-01T16:10:00Z",
]

// A plan's document is only read once there's a model, so this stands in for that.
fn parse_fully(line: Str, text: Str) -> Request {
  request = parse(line, text)
  :change(:submit(plan, kept)) = request else return request
  replacement = mission.parse(model_lines.join("\n")).parse_replacement(kept)
  :change(:submit(plan, replacement.lines().join("\n")))
}

test "whatever ends one of its lines, a document is read in full or refused" {
  (request, lines) = each(
    ("LOAD", model_lines + timetable_lines),
    ("SUBMIT storm", timetable_lines),
    ("CONTACTS", contact_lines),
  )
  index = each(0..lines.size)
  comment = each("", " # note")
  ending = each("\n", "\r\n", "\r\r\n", "\n\r", "\r")
  text = lines[..=index].join("\n") + comment + ending + lines[index + 1..].join("\n")

  parsed = parse_fully(request, text) catch _ {
    expect ending == "\r"
    return
  }

  expect parsed == parse_fully(request, lines.join("\n"))
}
