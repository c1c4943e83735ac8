// The lines of the console's replies.
import ./contacts { Contact }
import ./losses { Loss }
import ./model { Model }
import ./moments { Candidate, Listing }
import ./proposal { Proposal }
import ./splice { Splice }
import ./times { Time }
import ./unprotected { Unprotected }

// A reply is any number of lines, and then one that begins with OK.
pub fn reply(lines: [Text]) -> Text {
  claim every line in lines { result.contains("{line}\n") }

  (lines + ["OK"]).join("\n")
}

pub fn survey(contact: Contact, listing: Listing, candidates: [Candidate]) -> List<Text> {
  label = if listing is :returns(_) { "return" } else { "switch" }
  var lines: List<Text> = ["contact {contact.text()}"]
  for candidate in candidates {
    at = times.format(candidate.at)
    lines.push(match candidate.outcome {
      :possible(cost) => "{label} {at} bridging {cost.bridging} slots {cost.slots} lost {cost.lost} protected {cost.protected}"
      :blocked(obstacle) => "blocked {at} {obstacle.text()}"
    })
  }

  lines.push("possible {candidates.count(candidate => candidate.outcome is :possible(_))}")
  lines
}

pub fn proposal(plan: Str, proposal: Proposal, stage: Str, model: Model) -> List<Text> {
  claim lists_losses(result, proposal.splice.lost())
  claim lists_unprotected(result, proposal.unprotected)
  claim every step in proposal.splice.combined.steps {
    step.at < proposal.splice.contact.start
      or result.has("running {step.text()}")
      or result.has("bridge {step.text()}")
      or result.has("replacement {step.text()}")
  }

  splice = proposal.splice
  var heading: List<Text> = [
    "proposal {proposal.number} {stage}",
    "plan {plan} {proposal.planner}",
    "contact {splice.contact.text()}",
    "switch {times.format(splice.at)}",
  ]
  if splice.back is some(back) { heading.push("return {times.format(back)}") }
  heading.push("slots {splice.onboard().size} of {model.slots}")
  heading + onboard_lines(splice) + losses_and_signatures(proposal)
}

pub fn export(proposal: Proposal, now: Time) -> List<Text> {
  claim succeeds == (proposal.approver is not none and now <= proposal.splice.contact.end)
  claim if succeeds { lists_losses(result, proposal.splice.lost()) }
  claim if succeeds { lists_unprotected(result, proposal.unprotected) }

  // **The exported list.** The contact's line is followed by each released command, in order, and
  // no other line is a command.
  claim if succeeds {
    released = proposal.release(now)
    (every index, step in released { result.get(index + 1) == "command {step.text()}" })
      and has_no_commands(result[..1])
      and has_no_commands(result[1 + released.size..])
  }

  heading: List<Text> = ["contact {proposal.splice.contact.text()}"]
  commands = proposal.release(now).map(step => "command {step.text()}")
  heading + commands + losses_and_signatures(proposal)
}

// **Reported losses.** Each loss has a line, whatever its kind, which says if it was protected.
pub spec fn lists_losses(lines: [Text], lost: [Loss]) -> Bool {
  every loss in lost {
    if loss.is_protected {
      lines.has("{loss.kind} {loss.step.text()} protected")
    } else {
      lines.has("{loss.kind} {loss.step.text()}")
    }
  }
}

// The same, of a whole reply.
pub spec fn tells_losses(reply: Str, lost: [Loss]) -> Bool {
  every loss in lost {
    if loss.is_protected {
      reply.contains("{loss.kind} {loss.step.text()} protected\n")
    } else {
      reply.contains("{loss.kind} {loss.step.text()}\n")
    }
  }
}

// **Reported protections.** Each that was taken away has a line, which says who took it.
pub spec fn lists_unprotected(lines: [Text], unprotected: [Unprotected]) -> Bool {
  every it in unprotected { lines.has("unprotected {it.step.text()} by {it.by}") }
}

pub spec fn tells_unprotected(reply: Str, unprotected: [Unprotected]) -> Bool {
  every it in unprotected { reply.contains("unprotected {it.step.text()} by {it.by}\n") }
}

spec fn has_no_commands(lines: [Text]) -> Bool {
  every line in lines { not line.starts_with("command") }
}

fn losses_and_signatures(proposal: Proposal) -> List<Text> {
  claim lists_losses(result, proposal.splice.lost()) and has_no_commands(result)
  claim lists_unprotected(result, proposal.unprotected)
  claim every name, waiver in proposal.waivers {
    result.has("waiver {name} {waiver.by} {waiver.reason}")
  }

  var lines = proposal.splice.lost().map(loss => loss_line(loss))
    + proposal.unprotected.map(it => "unprotected {it.step.text()} by {it.by}")
  for name, waiver in proposal.waivers { lines.push("waiver {name} {waiver.by} {waiver.reason}") }
  if proposal.reviewer is some(name) { lines.push("reviewer {name}") }
  if proposal.approver is some(name) { lines.push("approver {name}") }
  lines
}

fn onboard_lines(splice: Splice) -> List<Text> {
  bridging = Set.of(splice.bridging)
  splice.onboard().map(step => {
    if bridging.has(step) { return "bridge {step.text()}" }
    if splice.has_taken_over(step) { "replacement {step.text()}" } else { "running {step.text()}" }
  })
}

fn loss_line(loss: Loss) -> Text {
  "{loss.kind} {loss.step.text()}{if loss.is_protected { " protected" } else { "" }}"
}
