// These tests run the real main on a simulated network and clock.
import server/scenarios { checkpoint, send_sigterm, write_bytes }

with scenarios

fn with_server(scenario: fn()) {
  scenarios.run(main, settings: ["--listen", "127.0.0.1:8090"], scenario)
}

// Sends a line on the named connection, which stays open, and returns the reply.
fn send(connection: Str, line: Str) -> Text {
  write_bytes(connection, "{line}\n", 50s).bytes().utf8_lossy().trim_end()
}

test "clients share one press" {
  with_server(() => {
    expect send("a", "limit 2500.5") == "ok"
    expect send("b", "status").contains(" limit=2500.500")
  })
}

test "a mistake in a command is explained, and changes nothing" {
  with_server(() => {
    before = send("a", "status")
    expect send("a", "limit") == "error syntax: expected limit NEWTONS"
    expect send("a", "limit lots") == "error syntax: expected a number with at most 3 decimals"
    expect send("a", "limit 10000.001") == "error range: a limit is 1 to 10000 N"
    expect send("a", "status") == before
  })
}

test "a line that isn't a command closes the connection, and the lines after it aren't run" {
  with_server(() => {
    before = send("a", "status")
    reply = write_bytes("stranger", "HELO\nlimit 5\n", 1s)
    expect reply.bytes() == "error unknown: that isn't a command\n"
    expect reply.is_closed()
    expect send("a", "status") == before
  })
}

test "a line that's too long is refused" {
  with_server(() => {
    expect send("a", "limit " + "1".repeat(16_379))
      == "error too_long: a line is at most 16384 bytes"
  })
}

test "a shutdown doesn't wait for an idle client" {
  with_server(() => {
    expect send("a", "limit 5") == "ok"
    since = checkpoint()
    send_sigterm()
    expect since.exit_codes() == [0]
    expect checkpoint().at - since.at < 1000
  })
}
