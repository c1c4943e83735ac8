// The requests that only read. Each returns its whole reply.
import ./protocol { Query }
import ./reports
import ./state { State }
import ./times { Time }

pub fn run(state: State, query: Query, now: Time) -> Text {
  match query {
    :status => "next-contact {state.next_contact(now)?.text() else "none"}\nOK"
    :running => reports.reply(reports.timetable(state.mission().running))
  }
}
