// The lines of the console's replies.
import ./contacts { Contact }
import ./moments { Candidate }
import ./times

// A reply is any number of lines, and then one that begins with OK.
pub fn reply(lines: [Text]) -> Text { (lines + ["OK"]).join("\n") }

pub fn survey(contact: Contact, candidates: [Candidate]) -> List<Text> {
  var lines: List<Text> = ["contact {contact.text()}"]
  for candidate in candidates {
    at = times.format(candidate.at)
    lines.push(match candidate.outcome {
      :possible(cost) => "switch {at} bridging {cost.bridging} slots {cost.slots} lost {cost.lost} protected {cost.protected}"
      :blocked(obstacle) => "blocked {at} {obstacle.text()}"
    })
  }

  lines.push("possible {candidates.count(candidate => candidate.outcome is :possible(_))}")
  lines
}
