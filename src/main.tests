// A scene runs the real main on a simulated network and clock. These are about the server itself,
// and scenes/ has a file for each other subject.
import tasks
import server/scenarios { checkpoint, close, run_command, send_sigterm, wait, write_bytes }
import ./scenes/client { field, outcome_of, send }

with scenarios

pub fn with_server(scenario: fn(), speed: Int = 10, buffer: Int = 200) {
  scenarios.run(
    main,
    settings: ["--listen", "127.0.0.1:8090", "--speed", "{speed}", "--buffer", "{buffer}"],
    scenario,
  )
}

// ## Sharing the press

test "clients share one press" {
  with_server(() => {
    expect send("a", "limit 2500.5") == "ok"
    expect send("b", "status").contains(" limit=2500.500")
  })
}

test "the press keeps time, and a test outlives its connection" {
  with_server(() => {
    since = checkpoint()
    expect send("a", "run ramp position 50 at 6") == "ok test=1 first=0"
    close("a")
    wait(2s)
    seconds = F64(checkpoint().at - since.at) / 1000.0
    expect (field(send("b", "status"), "position") - seconds).abs() < 0.03
  })
}

test "when clients start tests at once, only one gets the press" {
  with_server(() => {
    replies =
      simulate(only: [], () => tasks.map_index(3, i => send("{i}", "run hold force for 60")))
    busy = "error busy: wait for the press, or stop it"
    expect replies.sorted() == [busy, busy, "ok test=1 first=0"]
  })
}

// ## Reading a line

test "a mistake in a command is explained, and changes nothing" {
  with_server(() => {
    before = send("a", "status")
    expect send("a", "limit") == "error syntax: expected limit NEWTONS"
    expect send("a", "limit lots") == "error syntax: expected a number with at most 3 decimals"
    expect send("a", "limit 10000.001") == "error range: a limit is 1 to 10000 N"
    expect send("a", "status") == before
  })
}

test "the last of a repeated property or setting counts" {
  with_server(speed: 100, scenario: () => {
    expect send("a", "carton single-wall peak=2000 lot=A peak=2800 lot=B") == "ok specimen=1"
    expect send("a", "lots").lines() == ["ok count=1", "B"]
    expect outcome_of("threshold=5 threshold=20 ramp position 50 at 12.7")
      .contains(" ending=collapse step=1 time=62.44 peak=2799.983 ")
  })
}

test "a carton's first mistake is the one that's reported" {
  with_server(() => {
    expect send("a", "carton mailer peak=99 lot=a.b").starts_with("error range: ")
    expect send("a", "carton mailer lot=a.b peak=99").starts_with("error syntax: ")
    expect send("a", "lots") == "ok count=0"
  })
}

test "an empty line and spaces around a command do no harm, but capitals do" {
  with_server(() => {
    empty = write_bytes("a", "\n", 1s)
    expect empty.bytes() == "error syntax: expected a command\n" and not empty.is_closed()
    expect send("a", "  status \r").starts_with("ok state=idle ")

    capitals = write_bytes("a", "STATUS\n", 1s)
    expect capitals.bytes() == "error unknown: that isn't a command\n" and capitals.is_closed()
  })
}

test "a line that isn't a command closes the connection, and the lines after it aren't run" {
  with_server(() => {
    before = send("a", "status")
    reply = write_bytes("stranger", "HELO\nlimit 5\n", 1s)
    expect reply.bytes() == "error unknown: that isn't a command\n"
    expect reply.is_closed()
    expect send("a", "status") == before
  })
}

test "a line that's too long is refused" {
  with_server(() => {
    expect send("a", "limit " + "1".repeat(16_379))
      == "error too_long: a line is at most 16384 bytes"
  })
}

// ## Starting and shutting down

test "an option that's out of range is named, and the exit code is 2" {
  (option, value) = each(("--buffer", 0), ("--speed", 0), ("--speed", 1001))
  scenarios.run(main, autostart: false, scene: () => {
    ended = run_command("--listen 127.0.0.1:8090 {option} {value}")
    expect ended.exit_code == 2 and ended.stderr.contains(option)
  })
}

test "a shutdown doesn't wait for an idle client" {
  with_server(() => {
    expect send("a", "limit 5") == "ok"
    since = checkpoint()
    send_sigterm()
    expect since.exit_codes() == [0]
    expect checkpoint().at - since.at < 1000
  })
}

test "a shutdown answers a client that's waiting" {
  with_server(() => {
    _ = send("a", "run hold position for 1000")
    (reply, _) = tasks.all(
      () => send("a", "wait 30"),
      () => {
        wait(100ms)
        send_sigterm()
      },
    )
    expect reply.starts_with("ok state=testing ")
  })
}
