// Handles one connection. A change gets its reply only once it's on disk.
import cores
import error
import net
import server/listener
import ./changes
import ./protocol
import ./queries
import ./refusal { Refusal }
import ./staff { Staff, User }
import ./state { database }
import ./times

const max_line_size = 512
const max_document_lines = 10_000

pub const options: listener.Options = listener.Options {
  idle_timeout: 30m,
  request_read_timeout: 10m,
  shutdown_timeout: 4s,
  files_per_connection: 0,
  memory_per_connection: 16 << 20,  // for the largest document and its reply
}

pub fn handle_connection(edit connection: listener.Connection, staff: Staff) {
  user = sign_in(edit connection, staff)
    else return connection.send("ERR denied begin with LOGIN and a valid token\n")
  connection.send("OK {user.name} {if user.is_operator { "operator" } else { "planner" }}\n")

  loop {
    connection.mark_idle()  // A shutdown doesn't wait for a connection that is between requests.
    line = read_line(edit connection)
    if line.is_blank() { continue }
    if protocol.is_quit(line) { return connection.send("OK\n") }

    document = if protocol.has_document(line) { read_document(edit connection) } else { "" }
    reply = respond(staff, user, line, document) catch e {
      match e {
        Refusal(refusal) => "ERR {refusal.code.name} {refusal.message}"
        error.Error(failure) => report_unsaved(failure)
      }
    }

    connection.send("{reply}\n")
  }
}

fn sign_in(edit connection: listener.Connection, staff: Staff) -> User? {
  connection.mark_idle()
  line = read_line(edit connection)
  staff.sign_in(connection.socket, try protocol.parse_login(line))
}

fn read_line(edit connection: listener.Connection) -> Text {
  connection.read_line(max_line_size).utf8_lossy()
}

fn read_document(edit connection: listener.Connection) -> Text {
  var document = ""
  for _ in 0..=max_document_lines {
    line = read_line(edit connection)
    if protocol.ends_document(line) { return document }
    document.add("{line}\n")
  }

  fail listener.EndReason.too_long
}

fn respond(staff: Staff, user: User, line: Str, document: Str) -> Text {
  match protocol.parse(line, document) {
    :query(query) => {
      state = database.state()
      now = times.of_moment(Clock.now())

      // A long survey mustn't hold up the other connections.
      cores.compute(() => queries.run(state, query, now)) else "ERR busy try again later"
    }
    :change(change) => changes.save(staff.people(), user, change)
  }
}

fn report_unsaved(failure: error.Error) -> Text {
  Log.line("can't save a change: {failure}")
  if failure.had_no_effect() { return "ERR unsaved nothing was changed" }
  "ERR uncertain the change may have been saved"
}

pub fn send_goodbye(socket: net.Conn, reason: listener.EndReason) {
  match reason {
    :full => _ = Net.write(socket, "ERR busy there are too many connections\n")
    :too_long => _ = Net.write(socket, "ERR too_long the line or the document is too long\n")
    :draining | :idle | :stopped(_) | :closed | :aborted => {}
  }
}
