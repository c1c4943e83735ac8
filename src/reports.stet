// The lines of the console's replies.
import ./contacts { Contact }
import ./losses { Loss }
import ./model { Model }
import ./moments { Candidate }
import ./proposal { Proposal }
import ./splice { Splice }
import ./times { Time }

// A reply is any number of lines, and then one that begins with OK.
pub fn reply(lines: [Text]) -> Text { (lines + ["OK"]).join("\n") }

pub fn survey(contact: Contact, candidates: [Candidate]) -> List<Text> {
  var lines: List<Text> = ["contact {contact.text()}"]
  for candidate in candidates {
    at = times.format(candidate.at)
    lines.push(match candidate.outcome {
      :possible(cost) => "switch {at} bridging {cost.bridging} slots {cost.slots} lost {cost.lost} protected {cost.protected}"
      :blocked(obstacle) => "blocked {at} {obstacle.text()}"
    })
  }

  lines.push("possible {candidates.count(candidate => candidate.outcome is :possible(_))}")
  lines
}

pub fn proposal(plan: Str, proposal: Proposal, stage: Str, model: Model) -> List<Text> {
  splice = proposal.splice
  heading: List<Text> = [
    "proposal {proposal.number} {stage}",
    "plan {plan} {proposal.planner}",
    "contact {splice.contact.text()}",
    "switch {times.format(splice.at)}",
    "slots {splice.onboard().size} of {model.slots}",
  ]
  heading + onboard_lines(splice) + losses_and_signatures(proposal)
}

pub fn export(proposal: Proposal, now: Time) -> List<Text> {
  heading: List<Text> = ["contact {proposal.splice.contact.text()}"]
  commands = proposal.release(now).map(step => "command {step.text()}")
  heading + commands + losses_and_signatures(proposal)
}

fn losses_and_signatures(proposal: Proposal) -> List<Text> {
  var lines = proposal.splice.lost.map(loss => loss_line(loss))
  for name, waiver in proposal.waivers { lines.push("waiver {name} {waiver.by} {waiver.reason}") }
  if proposal.reviewer is some(name) { lines.push("reviewer {name}") }
  if proposal.approver is some(name) { lines.push("approver {name}") }
  lines
}

fn onboard_lines(splice: Splice) -> List<Text> {
  bridging = Set.of(splice.bridging)
  splice.onboard().map(step => {
    if step.at < splice.at { return "running {step.text()}" }
    if bridging.has(step) { "bridge {step.text()}" } else { "replacement {step.text()}" }
  })
}

fn loss_line(loss: Loss) -> Text {
  "{loss.kind} {loss.step.text()}{if loss.is_protected { " protected" } else { "" }}"
}
