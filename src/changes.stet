// The requests that write. Each edits a draft of the State, which is discarded if it's refused.
import ./protocol { Change }
import ./state { State }

// Returns the reply.
pub fn run(edit state: State, change: Change) -> Text {
  match change {
    :contacts(schedule) => {
      state.set_contacts(schedule)
      "OK"
    }
  }
}
