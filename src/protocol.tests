const model_lines: List<Text> = [
  "slots 5",
  "recorder 10",
  "instrument imager on",
  "command imager scan on on lasts 1 records 1",
]

const timetable_lines: List<Text> = [
  "2027-03-01T10:00:00Z imager scan dawn",
  "2027-03-01T11:00:00Z imager scan noon",
  "protect dawn",
]

const contact_lines: List<Text> = [
  "2027-03-01T10:00:00Z 2027-03-01T10:10:00Z",
  "2027-03-01T16:00:00Z 2027-03-01T16:10:00Z",
]

// With LF, these are all that Unicode says must break a line.
const other_breaks: List<Text> = ["\r", "\u{b}", "\u{c}", "\u{85}", "\u{2028}", "\u{2029}"]

// A plan's document is only read once there's a model, so this stands in for that.
fn parse_fully(line: Str, text: Str) -> Request {
  request = parse(line, text)
  :change(:submit(plan, kept)) = request else return request
  replacement = mission.parse(model_lines.join("\n")).parse_replacement(kept)
  :change(:submit(plan, replacement.lines().join("\n")))
}

test "whatever ends one of its lines, a document is read in full or refused" {
  (request, lines) = each(
    ("LOAD", model_lines + timetable_lines),
    ("SUBMIT storm", timetable_lines),
    ("CONTACTS", contact_lines),
  )
  index = each(0..lines.size)
  comment = each("", " # note")
  ending = each(["\n", "\r\n", "\r\r\n", "\n\r"] + other_breaks)
  text = lines[..=index].join("\n") + comment + ending + lines[index + 1..].join("\n")

  parsed = parse_fully(request, text) catch _ {
    expect other_breaks.has(ending)
    return
  }

  expect parsed == parse_fully(request, lines.join("\n"))
}

test "a comment can have any character in it that doesn't break a line" {
  set_time_limit(120s)
  for code in 0..=0x10_ffff {
    character = Char.of(u32(code)) else continue
    refusal = refusal_of("\n# a{character}# b\n")
    if other_breaks.has("{character}") {
      expect refusal is some(Refusal { code: :invalid, message })
        and message.starts_with("line 2: ")
    } else {
      expect refusal is none
    }
  }
}

test "a break at the end of a comment hides nothing, so it's allowed" {
  expect refusal_of("# a{each(other_breaks)}{each("", " ", "\r")}\n") is none
}

fn refusal_of(contacts_text: Str) -> Refusal? {
  _ = parse("CONTACTS", contacts_text) catch refusal { return refusal }
  none
}
