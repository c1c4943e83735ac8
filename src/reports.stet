// The lines of the console's replies.
import ./contacts { Contact }
import ./losses { Loss }
import ./model { Model }
import ./moments { Candidate }
import ./proposal { Proposal, Stage }
import ./splice { Splice }
import ./times

// A reply is any number of lines, and then one that begins with OK.
pub fn reply(lines: [Text]) -> Text { (lines + ["OK"]).join("\n") }

pub fn survey(contact: Contact, candidates: [Candidate]) -> List<Text> {
  var lines: List<Text> = ["contact {contact.text()}"]
  for candidate in candidates {
    at = times.format(candidate.at)
    lines.push(match candidate.outcome {
      :possible(cost) => "switch {at} bridging {cost.bridging} slots {cost.slots} lost {cost.lost} protected {cost.protected}"
      :blocked(obstacle) => "blocked {at} {obstacle.text()}"
    })
  }

  lines.push("possible {candidates.count(candidate => candidate.outcome is :possible(_))}")
  lines
}

pub fn proposal(plan: Str, proposal: Proposal, stage: Stage, model: Model) -> List<Text> {
  splice = proposal.splice
  heading: List<Text> = [
    "proposal {proposal.number} {stage}",
    "plan {plan} {proposal.planner}",
    "contact {splice.contact.text()}",
    "switch {times.format(splice.at)}",
    "slots {splice.onboard().size} of {model.slots}",
  ]
  heading + onboard_lines(splice) + splice.lost.map(loss => loss_line(loss))
}

fn onboard_lines(splice: Splice) -> List<Text> {
  bridging = Set.of(splice.bridging)
  splice.onboard().map(step => {
    if step.at < splice.at { return "running {step.text()}" }
    if bridging.has(step) { "bridge {step.text()}" } else { "replacement {step.text()}" }
  })
}

fn loss_line(loss: Loss) -> Text {
  "{loss.kind} {loss.step.text()}{if loss.is_protected { " protected" } else { "" }}"
}
