// Reading the samples, and losing them to a full buffer.
import tasks
import server/scenarios { wait }
import ../main { with_server }
import ../units
import ./client { field, outcome_of, send }

with scenarios

test "samples are numbered across tests, and can be read again" {
  with_server(() => {
    expect send("a", "samples 0 10") == "ok count=0 lost=0 next=0"
    expect send("a", "samples 1 10").starts_with("error too_early")
    expect send("a", "run hold position for 0.2") == "ok test=1 first=0"
    expect send("a", "run hold force for 0.1; ramp position 1 at 600") == "ok test=2 first=2"
    for client in ["a", "b", "a"] {
      expect send(client, "samples 1 10").lines() == [
        "ok count=3 lost=0 next=4",
        "1 1 1 0.20 0.000000 0.000000 0.000",
        "2 2 1 0.10 0.000000 0.000000 0.000",
        "3 2 2 0.20 1.000000 0.998266 17.344",
      ]
    }
  })
}

// Reads the first `total` samples of a test that takes one in each tick. Returns how many it lost.
fn follow_samples(connection: Str, total: Int, pause: Duration) -> Int {
  var next = 0, lost = 0
  while next < total {
    reply = send(connection, "samples {next} 1000")
    lines = reply.lines()
    skipped = field(lines[0], "lost").to_int() else panic("that isn't a count")
    lost += skipped
    next += skipped
    for line in lines[1..] {
      expect line.starts_with("{next} 1 1 {units.tick * (next + 1)} ")
      next += 1
    }

    expect lines[0] == "ok count={lines.size - 1} lost={skipped} next={next}"
    wait(pause)
  }

  expect next == total
  lost
}

test "a slow reader is told exactly what it lost, and a quick one beside it loses nothing" {
  with_server(() => {
    _ = send("a", "run interval=0.01 ramp position 10 at 60")
    (quick, slow) =
      tasks.all(() => follow_samples("quick", 1000, 0s), () => follow_samples("slow", 1000, 300ms))
    expect quick == 0 and slow > 0
  })
}

test "a buffer of one keeps only the latest sample" {
  with_server(speed: 100, buffer: 1, scenario: () => {
    _ = outcome_of("hold position for 3")
    expect send("a", "samples 0 10").lines()
      == ["ok count=1 lost=29 next=30", "29 1 1 3.00 0.000000 0.000000 0.000"]
  })
}
