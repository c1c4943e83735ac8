// Talks to the real main on a simulated network, disk and clock, for the other files in this
// folder. Each scene begins just after 2027-03-01T09:00:00Z.
import server/scenarios { close, power_loss, start, wait, write_bytes }
import ../main { run_server }

// ## The server

// The first three are operators.
pub const people: List<Text> = ["olga", "rita", "abe", "pat", "quinn", "pia"]

pub fn server_settings() -> List<Text> {
  tokens = people.map(name => "{name}:the-secret-token-of-{name}").join(",")
  [
    "TOKENS={tokens}",
    "--listen=127.0.0.1:8090",
    "--operator=olga",
    "--operator=rita",
    "--operator=abe",
  ]
}

pub fn with_server(scenario: fn()) {
  run_server(server_settings(), autostart: true, () => {
    sign_everyone_in()
    scenario()
  })
}

// Each person has a connection of the same name.
pub fn sign_everyone_in() {
  for name in people {
    expect send(name, "LOGIN the-secret-token-of-{name}").starts_with("OK {name} ")
  }
}

pub fn restart_after_power_loss() {
  for name in people { close(name) }
  power_loss()
  start([])
  sign_everyone_in()
}

// ## Requests and replies

// Sends a request on the named connection, which stays open. Returns the reply, which is empty if
// there wasn't one.
pub fn send(connection: Str, request: Str) -> Text {
  write_bytes(connection, "{request}\n", 10s).bytes().utf8_lossy().trim_end()
}

// Writes each time such as 10:20:01 in full.
pub fn dated(text: Str) -> Text {
  lines = text.split('\n').map(line => line.split(' ').map(word => dated_word(word)).join(" "))
  lines.join("\n")
}

fn dated_word(word: Str) -> Text {
  if word.size == 8 and word.count(":") == 2 { "2027-03-01T{word}Z" } else { word }
}

// Adds a line to a document, before the one that begins with `next`.
pub fn with_line(request: Str, line: Str, next: Str) -> Text {
  request.replace("\n{dated(next)}", "\n{dated(line)}\n{dated(next)}")
}

// Returns the lines that begin with one of these words.
pub fn lines_in(reply: Str, kinds: [Text]) -> List<Text> {
  reply.lines().filter(line => kinds.has(line.cut(' ').0)).map(line => copy line)
}

pub fn losses_in(reply: Str) -> List<Text> { lines_in(reply, ["dropped", "missed", "stranded"]) }

pub fn expect_status(line: Str) { expect send("quinn", "STATUS").contains("\n{line}\n") }

// ## Faults

// A change can still be on its way to the disk after its connection is lost. Two reads that came on
// either side of it would disagree.
pub fn wait_for_unanswered_change() { wait(10s) }

// A crash closes every connection, so this opens one of its own.
pub fn send_after_faults(request: Str) -> Text {
  reply = send("checker", "LOGIN the-secret-token-of-olga\n{request}")
  close("checker")
  reply
}
