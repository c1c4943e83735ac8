// The lines of the console's replies.
import ./timetable { Timetable }

// A reply is any number of lines, and then one that begins with OK.
pub fn reply(lines: [Text]) -> Text { (lines + ["OK"]).join("\n") }

// These lines can be sent back as a document.
pub fn timetable(timetable: Timetable) -> List<Text> {
  timetable.steps.map(step => step.text()) + timetable.protected.map(name => "protect {name}")
}
