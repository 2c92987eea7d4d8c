// These tests run the real main on a simulated network and clock.
import tasks
import server/scenarios { checkpoint, close, send_sigterm, wait, write_bytes }
import ./scenes/client { field, send }

with scenarios

pub fn with_server(scenario: fn(), speed: Int = 10) {
  scenarios.run(
    main,
    settings: ["--listen", "127.0.0.1:8090", "--speed", "{speed}", "--buffer", "200"],
    scenario,
  )
}

test "clients share one press" {
  with_server(() => {
    expect send("a", "limit 2500.5") == "ok"
    expect send("b", "status").contains(" limit=2500.500")
  })
}

test "the press keeps time, and a test outlives its connection" {
  with_server(() => {
    since = checkpoint()
    expect send("a", "run ramp position 50 at 6") == "ok test=1 first=0"
    close("a")
    wait(2s)
    seconds = F64(checkpoint().at - since.at) / 1000.0
    expect (field(send("b", "status"), "position") - seconds).abs() < 0.03
  })
}

test "when clients start tests at once, only one gets the press" {
  with_server(() => {
    replies =
      simulate(only: [], () => tasks.map_index(3, i => send("{i}", "run hold force for 60")))
    busy = "error busy: wait for the press, or stop it"
    expect replies.sorted() == [busy, busy, "ok test=1 first=0"]
  })
}

test "a mistake in a command is explained, and changes nothing" {
  with_server(() => {
    before = send("a", "status")
    expect send("a", "limit") == "error syntax: expected limit NEWTONS"
    expect send("a", "limit lots") == "error syntax: expected a number with at most 3 decimals"
    expect send("a", "limit 10000.001") == "error range: a limit is 1 to 10000 N"
    expect send("a", "status") == before
  })
}

test "a line that isn't a command closes the connection, and the lines after it aren't run" {
  with_server(() => {
    before = send("a", "status")
    reply = write_bytes("stranger", "HELO\nlimit 5\n", 1s)
    expect reply.bytes() == "error unknown: that isn't a command\n"
    expect reply.is_closed()
    expect send("a", "status") == before
  })
}

test "a line that's too long is refused" {
  with_server(() => {
    expect send("a", "limit " + "1".repeat(16_379))
      == "error too_long: a line is at most 16384 bytes"
  })
}

test "a shutdown doesn't wait for an idle client" {
  with_server(() => {
    expect send("a", "limit 5") == "ok"
    since = checkpoint()
    send_sigterm()
    expect since.exit_codes() == [0]
    expect checkpoint().at - since.at < 1000
  })
}

test "a shutdown answers a client that's waiting" {
  with_server(() => {
    _ = send("a", "run hold position for 1000")
    (reply, _) = tasks.all(
      () => send("a", "wait 30"),
      () => {
        wait(100ms)
        send_sigterm()
      },
    )
    expect reply.starts_with("ok state=testing ")
  })
}
