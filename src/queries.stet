// The requests that only read. Each returns its whole reply.
import ./moments
import ./protocol { Query }
import ./reports
import ./state { State }
import ./times { Time }

pub fn run(state: State, query: Query, now: Time) -> Text {
  // **SHOW** names every observation that a proposal loses, and each protection that was taken
  // away.
  claim if succeeds and query is :show(number) and state.uploads.row(number) is none {
    reports.tells_losses(result, state.proposal(number).1.splice.lost())
      and reports.tells_unprotected(result, state.proposal(number).1.unprotected)
  }

  claim if succeeds and query is :show(number) and state.uploads.row(number) is some(upload) {
    every line in upload.report { result.contains("{line}\n") }
  }

  reports.reply(match query {
    :help => [protocol.help]
    :status => status(state, now)
    :running => state.mission().running.lines()
    :plan(name) => state.plan(name).text.lines().map(line => copy line)
    :moments(name, listing) => {
      changeover = state.changeover(name, now)
      reports.survey(changeover.contact, listing, moments.survey(changeover, listing))
    }
    :show(number) => show(state, number, now)
  })
}

fn status(state: State, now: Time) -> List<Text> {
  var lines: List<Text> = [
    "time {times.format(now)}",
    "next-contact {state.next_contact(now)?.text() else "none"}",
  ]
  for row in state.plans.all() {
    plan = "plan {row.key()} {row.value().planner}"
    proposal = state.proposals.get(row.key())
    lines.push(
      if proposal is some(it) { "{plan} proposal {it.number} {it.stage(now)}" } else { plan }
    )
  }

  lines
}

fn show(state: State, number: Int, now: Time) -> List<Text> {
  if state.uploads.get(number) is some(upload) { return upload.report }
  (plan, proposal) = state.proposal(number)
  reports.proposal(plan, proposal, proposal.stage(now).name, state.mission().model)
}
