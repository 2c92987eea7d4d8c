// Waiting for the press, and what a `stop` or a `retract` does to a client that waits.
import tasks
import server/scenarios { checkpoint, close, wait, write_bytes }
import ../main { with_server }
import ./client { field, has_force, last_sampled_force, outcome_of, send, send_together }

with scenarios

// Whether the connection is told that its wait was interrupted, and is then closed with no more
// said.
fn is_interrupted(connection: Str) -> Bool {
  reply = write_bytes(connection, "", 1ms)
  reply.bytes() == "error interrupted: another client stopped or retracted the press\n"
    and reply.is_closed()
}

// ## Waiting

test "a wait ends at its timeout" {
  with_server(() => {
    _ = send("a", "run hold position for 1000")
    since = checkpoint()
    expect send("a", "wait 2").starts_with("ok state=testing ")
    expect 2000 <= checkpoint().at - since.at < 2200
  })
}

test "a wait isn't interrupted when a test ends by itself, whatever another client does next" {
  next = each("stop", "retract", "run hold position for 1000")
  (first, second) = each(("b", "c"), ("c", "b"))
  with_server(() => {
    _ = send("a", "run ramp position 1 at 6")
    for client in [first, second] {
      _ = send(client, "status\nwait 30\n{if client == "b" { next } else { "lots" }}")
    }

    wait(1s)
    reply = write_bytes("c", "", 1ms)
    expect reply.bytes().starts_with("ok state=") and reply.bytes().ends_with("\nok count=0\n")
    expect not reply.is_closed()
  })
}

// ## Stopping and retracting

test "any client can stop a test" {
  with_server(() => {
    _ = send("a", "run ramp position 50 at 6")
    expect send("b", "stop") == "ok"
    stopped_at = field(send("a", "status"), "position")
    wait(1s)
    expect stopped_at > 0.0 and field(send("a", "status"), "position") == stopped_at
  })
}

test "a client can back the press off in the middle of a test that another is waiting for" {
  with_server(() => {
    _ = send("a", "run ramp force 1000 at 5000; hold force for 1000")
    (waited, retracted) = tasks.all(
      () => send("a", "wait 30"),
      () => {
        wait(1s)
        send("b", "retract")
      },
    )
    expect retracted == "ok" and waited.starts_with("error interrupted: ")
    expect send("b", "wait 30").starts_with("ok state=idle position=0.000000 ")
    expect send("b", "result").starts_with("ok test=1 ending=stopped step=2 ")
  })
}

test "a retraction keeps the press busy, and can be stopped partway" {
  with_server(speed: 1, scenario: () => {
    expect send("a", "carton single-wall creep=0") == "ok"
    outcome = outcome_of("threshold=100 ramp position 30 at 600")
    expect outcome.starts_with("ok test=1 ending=completed step=1 time=3.00 peak=2987.693 ")
    expect send("a", "retract") == "ok"
    for line in ["run hold position for 1", "limit 500", "carton mailer"] {
      expect send("a", line).starts_with("error busy: ")
    }

    wait(600ms)
    expect send("a", "stop") == "ok"
    status = send("a", "status")
    expect status.starts_with("ok state=idle ") and 0.0 < field(status, "position") < 30.0

    wait(1s)
    expect send("a", "status") == status and send("a", "result") == outcome
    expect send("a", "carton mailer").starts_with("error not_raised: ")
  })
}

test "a client's own stop doesn't cut it off" {
  with_server(speed: 100, scenario: () => {
    lines = send_together(["run hold position for 1000000", "wait 1", "stop", "result"])
    expect lines[0] == "ok test=1 first=0" and lines[1].starts_with("ok state=testing ")
    expect lines[2] == "ok" and lines[3].starts_with("ok test=1 ending=stopped ")
    expect send("a", "status").starts_with("ok state=idle ")
  })
}

test "a stop interrupts a wait even if another test starts at once, and a new wait is as usual" {
  with_server(speed: 100, scenario: () => {
    expect send("a", "run hold position for 1000000\nwait 600").starts_with("ok test=1 ")
    expect send("b", "stop\nrun hold position for 1000000").starts_with("ok\nok test=2 ")
    expect is_interrupted("a")

    close("a")
    expect send("a", "wait 1").starts_with("ok state=testing ")
    expect send("b", "result").starts_with("ok test=2 ending=none ") and send("b", "stop") == "ok"
    expect send("a", "wait 1").starts_with("ok state=idle ")
  })
}

const crush_behind_a_wait =
  "run ramp force 1000 at 100; hold force for 36000\nwait 600\nrun ramp position 50 at 12.7"

test "a stop drops a crush that's queued behind a wait, and its client can come back for the result" {
  with_server(speed: 100, scenario: () => {
    expect send("a", crush_behind_a_wait) == "ok test=1 first=0"
    while not has_force(send("b", "status"), "force", 1000.0) {}
    stopped = send("b", "stop\nstatus")
    expect stopped.starts_with("ok\nok state=idle ") and is_interrupted("a")

    wait(1s)
    status = send("b", "status")
    expect status.starts_with("ok state=idle ")
      and field(status, "position") == field(stopped, "position")
    outcome = send("b", "result")
    expect outcome.starts_with("ok test=1 ending=stopped step=2 ")

    close("a")
    expect send("a", "result") == outcome and (last_sampled_force() - 1000.0).abs() <= 1.0
  })
}

test "a retract drops a crush that's queued by a client that has left" {
  with_server(speed: 100, scenario: () => {
    expect send("a", crush_behind_a_wait).starts_with("ok test=1 ")
    close("a")
    while not has_force(send("b", "status"), "force", 1000.0) {}
    expect send("b", "retract") == "ok"
    expect send("b", "wait 30").starts_with("ok state=idle position=0.000000 ")

    wait(1s)
    expect send("b", "status").starts_with("ok state=idle position=0.000000 ")
    expect send("b", "result").starts_with("ok test=1 ending=stopped ")
  })
}

// What a client has done by the time that another halts the press.
type Bystander = is_waiting | has_left_waiting | has_timed_out | is_silent
type Halt = stop | retract
type Pause = Int where 0 <= it <= 1000

test "halting a busy press drops what's queued behind each wait, and touches no other client" (
  bystanders: [Bystander; 3],
  is_retracting: Bool,
  halt: Halt,
  starts_another: Bool,
  milliseconds: Pause,
) {
  with_server(speed: 1, scenario: () => {
    // Each bystander queues a `forget` of its own lot, which works whatever the press is doing.
    for i in 0..bystanders.size { expect send("a", "carton mailer lot={i}").starts_with("ok ") }
    _ = outcome_of("threshold=100 ramp position 50 at 600")
    _ = send("a", if is_retracting { "retract" } else { "run hold position for 1000" })
    for i, bystander in bystanders {
      seconds = if bystander is :has_timed_out { 1 } else { 600 }
      queued = if bystander is :is_silent { "" } else { "\nwait {seconds}\nforget {i}" }
      expect send("{i}", "status{queued}").starts_with("ok ")
      if bystander is :has_left_waiting { close("{i}") }
    }

    wait(1s + Duration.from_ms(milliseconds))
    another = if starts_another { "\nstop\nrun hold position for 1" } else { "" }
    expect send("a", "{halt.name}{another}").starts_with("ok")
    for i, bystander in bystanders {
      if bystander is :is_waiting { expect is_interrupted("{i}") }
    }

    // The halt's own connection waits as usual, and then so do the others that are left.
    expect send("a", "wait 30").starts_with("ok state=idle ")
    for i, bystander in bystanders {
      is_forgotten = not send("a", "lots").lines().has("{i}")
      expect is_forgotten == (bystander is :has_timed_out)
      if bystander is :has_timed_out | :is_silent {
        expect send("{i}", "wait 1").lines().last()?.starts_with("ok state=idle ") == true
      }
    }
  })
}
