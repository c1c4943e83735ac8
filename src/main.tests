// These tests run the real main on a simulated network, disk and clock. Each begins just after
// 2027-03-01T09:00:00Z.
import server/scenarios { power_loss, start, write_bytes }

with scenarios

const schedule = """
  CONTACTS
  2027-03-01T10:00:00Z 2027-03-01T10:10:00Z
  2027-03-01T16:00:00Z 2027-03-01T16:10:00Z
  END
  """

fn with_server(scenario: fn()) {
  scenarios.run(main, settings: ["--listen", "127.0.0.1:8090"], scenario)
}

// Sends a request on the named connection, which stays open. Returns the reply, which is empty if
// there wasn't one.
fn send(connection: Str, request: Str) -> Text {
  write_bytes(connection, "{request}\n", 10s).bytes().utf8_lossy().trim_end()
}

test "the contacts survive a power failure" {
  with_server(() => {
    expect send("before", schedule) == "OK"
    power_loss()
    start([])
    expect send("after", "status")
      .contains("next-contact 2027-03-01T10:00:00Z 2027-03-01T10:10:00Z")
  })
}

test "the document of a refused request isn't run as commands" {
  with_server(() => {
    expect send("olga", "CONTACTS now\nSTATUS\nEND")
      == "ERR usage that isn't a command, or it has the wrong arguments"
  })
}

test "a line or a document that's too long closes the connection" {
  with_server(() => {
    request = each("x".repeat(513) + "\n", "CONTACTS\n" + "\n".repeat(10_001))
    reply = write_bytes("olga", request, 10s)
    expect reply.bytes() == "ERR too_long the line or the document is too long\n"
    expect reply.is_closed()
  })
}
