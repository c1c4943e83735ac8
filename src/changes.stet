// The requests that write. Each edits a draft of the State, which is discarded if it's refused.
import ./protocol { Change }
import ./staff { User }
import ./state { State }

// Returns the reply.
pub fn run(edit state: State, user: User, change: Change) -> Text {
  match change {
    :contacts(schedule) => {
      state.set_contacts(user.as_operator(), schedule)
      "OK"
    }
  }
}
