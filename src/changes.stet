// The requests that write. Each edits a draft of the State, which is discarded if it's refused.
import server/rules
import ./protocol { Change }
import ./reports
import ./staff { User }
import ./state { State, database }
import ./times { Time }

// This is the only way to write (see main.stet), so the claims on `run` hold of all that's saved.
pub fn save(user: User, change: Change) -> Text {
  database.change(
    rules.no_caller(),
    (state, tx) => run(edit state, user, change, times.of_moment(tx.now)),
  )
}

// Returns the reply, which names any proposals that the change has canceled.
fn run(edit state: State, user: User, change: Change, now: Time) -> Text {
  // **Current proposals.** Each was made from the plan, the mission and a contact as now saved.
  claim if succeeds and (old state).has_current_proposals() { state.has_current_proposals() }

  // **On board.** Once an approved list's contact has begun, it stays as it is until it's named by
  // UPLOADED or CANCEL.
  claim if succeeds and (old state).has_one_approval_at_most() {
    every plan: Text {
      if (old state).list_in_uplink(plan, now) is some(held) {
        identical(state.proposals.row(plan), some(held))
          or (change is :uploaded(number) | :cancel(number) and number == held.number)
      }
    }
  }

  // **The running timetable** is the one that was loaded, or exactly the approved list that was
  // uploaded. Nothing else changes it, or the model.
  claim if succeeds {
    match change {
      :load(mission) => identical(state.saved_mission(), some(mission))
      :uploaded(number) => state.has_uploaded(old state, number, now)
      else => identical(state.saved_mission(), (old state).saved_mission())
    }
  }

  // **EXPORT** gives only an approved list, with each of its commands and each loss.
  claim if succeeds and change is :export(number) {
    proposal = (old state).proposal(number).1
    proposal.approver is not none
      and reports.tells_losses(result, proposal.splice.lost)
      and every step in proposal.release(now) { result.contains("command {step.text()}\n") }
  }

  before = state.proposal_numbers()
  lines = apply(edit state, user, change, now)
  canceled = before.filter(number => state.was_canceled(number))
  reports.reply(canceled.map(number => "canceled {number}") + lines)
}

fn apply(edit state: State, user: User, change: Change, now: Time) -> List<Text> {
  match change {
    :contacts(schedule) => state.set_contacts(user.as_operator(), schedule, now)
    :load(mission) => {
      dropped = state.load(user.as_operator(), mission, now)
      return dropped.map(step => "no-longer-protected {step.text()}")
    }
    :submit(plan, document) => state.submit(user, plan, document, now)
    :discard(plan) => state.discard(user, plan, now)
    :propose(plan, at) => return ["proposal {state.propose(user, plan, at, now)}"]
    :cancel(number) => state.cancel(user.as_operator(), number)
    :waive(number, name, reason) => state.waive(user.as_operator(), number, name, reason, now)
    :review(number) => state.review(user.as_operator(), number, now)
    :approve(number) => state.approve(user.as_operator(), number, now)
    :export(number) => return reports.export(state.proposal(number).1, now)
    :uploaded(number) => state.confirm_upload(user.as_operator(), number, now)
  }

  []
}
