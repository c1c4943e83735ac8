// Starting the server, signing in and ending a connection. The other tests that run the whole
// server are in scenes/, with a file for each subject.
import server/scenarios { wait, write_bytes }
import ./protocol
import ./scenes/console { restart_after_power_loss, send, with_server }
import ./scenes/example { schedule }

with scenarios

// Only this file can name `main`.
pub fn run_server(settings: [Text], autostart: Bool, scenario: fn()) {
  scenarios.run(main, autostart: autostart, settings: settings, () => scenario())
}

test "a connection that doesn't begin with a valid token is closed" {
  with_server(() => {
    first = each("STATUS", "LOGIN guess", "LOGIN", "SHOW the-secret-token-of-olga")
    reply = write_bytes("stranger", "{first}\nSTATUS\n", 10s)
    expect reply.bytes() == "ERR denied begin with LOGIN and a valid token\n"
    expect reply.is_closed()
  })
}

test "only the exact name after --operator makes an operator" {
  tokens = "TOKENS=abe:the-secret-token-of-abe,abel:the-secret-token-of-abel"
  scenarios.run(main, settings: [tokens, "--listen=127.0.0.1:8090", "--operator=abe"], () => {
    expect send("abe", "LOGIN the-secret-token-of-abe") == "OK abe operator"
    expect send("abel", "LOGIN the-secret-token-of-abel") == "OK abel planner"
  })
}

test "the server doesn't start with an operator who has no token" {
  scenarios.run(main, autostart: false, settings: ["TOKENS=abe:the-secret-token-of-abe"], () => {
    ended = scenarios.run_command("--listen=127.0.0.1:8090 --operator=rita")
    expect ended.exit_code == 2 and ended.stderr.contains("an --operator isn't a name in TOKENS")
  })
}

test "a token is never sent back or logged" {
  with_server(() => {
    began = scenarios.checkpoint()
    expect send("pat", "LOGIN the-secret-token-of-olga")
      == "ERR usage HELP lists the commands and their arguments"
    expect send("pat", schedule) == "ERR denied only an operator may do that"
    expect send("stranger", "LOGIN the-secret-token-of-olga2")
      == "ERR denied begin with LOGIN and a valid token"
    restart_after_power_loss()
    expect not began.was_logged("secret-token") and not began.output().contains("secret-token")
  })
}

test "HELP lists the commands, and QUIT closes the connection" {
  with_server(() => {
    expect send("pat", "help") == "{protocol.help}\nOK"
    reply = write_bytes("pat", "quit\r\nSTATUS\r\n", 10s)
    expect reply.bytes() == "OK\n" and reply.is_closed()
  })
}

test "a connection is closed after 30 minutes of silence" {
  with_server(() => {
    wait(29m)
    expect send("pat", "STATUS").ends_with("OK")
    wait(2m)
    expect write_bytes("quinn", "", 1s).is_closed()
  })
}
