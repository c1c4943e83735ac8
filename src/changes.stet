// The requests that write. Each edits a draft of the State, which is discarded if it's refused.
import ./protocol { Change }
import ./reports
import ./staff { User }
import ./state { State }
import ./times { Time }

// Returns the reply.
pub fn run(edit state: State, user: User, change: Change, now: Time) -> Text {
  match change {
    :load(mission) => {
      dropped = state.load(user.as_operator(), mission, now)
      reports.reply(dropped.map(step => "no-longer-protected {step.text()}"))
    }
    :contacts(schedule) => {
      state.set_contacts(user.as_operator(), schedule)
      "OK"
    }
    :submit(plan, document) => {
      state.submit(user, plan, document)
      "OK"
    }
    :discard(plan) => {
      state.discard(user, plan)
      "OK"
    }
  }
}
