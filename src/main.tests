// These tests run the real main on a simulated network and clock.
import tasks
import server/scenarios { checkpoint, close, send_sigterm, wait, write_bytes }
import ./scenes/client { crush, field, has_force, outcome_of, put_in, send, specimen_line }

with scenarios

pub fn with_server(scenario: fn(), speed: Int = 10) {
  scenarios.run(
    main,
    settings: ["--listen", "127.0.0.1:8090", "--speed", "{speed}", "--buffer", "200"],
    scenario,
  )
}

test "clients share one press" {
  with_server(() => {
    expect send("a", "limit 2500.5") == "ok"
    expect send("b", "status").contains(" limit=2500.500")
  })
}

test "the press keeps time, and a test outlives its connection" {
  with_server(() => {
    since = checkpoint()
    expect send("a", "run ramp position 50 at 6") == "ok test=1 first=0"
    close("a")
    wait(2s)
    seconds = F64(checkpoint().at - since.at) / 1000.0
    expect (field(send("b", "status"), "position") - seconds).abs() < 0.03
  })
}

test "when clients start tests at once, only one gets the press" {
  with_server(() => {
    replies =
      simulate(only: [], () => tasks.map_index(3, i => send("{i}", "run hold force for 60")))
    busy = "error busy: wait for the press, or stop it"
    expect replies.sorted() == [busy, busy, "ok test=1 first=0"]
  })
}

test "a mistake in a command is explained, and changes nothing" {
  with_server(() => {
    before = send("a", "status")
    expect send("a", "limit") == "error syntax: expected limit NEWTONS"
    expect send("a", "limit lots") == "error syntax: expected a number with at most 3 decimals"
    expect send("a", "limit 10000.001") == "error range: a limit is 1 to 10000 N"
    expect send("a", "status") == before
  })
}

test "a line that isn't a command closes the connection, and the lines after it aren't run" {
  with_server(() => {
    before = send("a", "status")
    reply = write_bytes("stranger", "HELO\nlimit 5\n", 1s)
    expect reply.bytes() == "error unknown: that isn't a command\n"
    expect reply.is_closed()
    expect send("a", "status") == before
  })
}

test "a line that's too long is refused" {
  with_server(() => {
    expect send("a", "limit " + "1".repeat(16_379))
      == "error too_long: a line is at most 16384 bytes"
  })
}

test "a shutdown doesn't wait for an idle client" {
  with_server(() => {
    expect send("a", "limit 5") == "ok"
    since = checkpoint()
    send_sigterm()
    expect since.exit_codes() == [0]
    expect checkpoint().at - since.at < 1000
  })
}

test "a shutdown answers a client that's waiting" {
  with_server(() => {
    _ = send("a", "run hold position for 1000")
    (reply, _) = tasks.all(
      () => send("a", "wait 30"),
      () => {
        wait(100ms)
        send_sigterm()
      },
    )
    expect reply.starts_with("ok state=testing ")
  })
}

// ## Lots

test "a test counts for its specimen, however it ends" {
  (plan, ending, state) = each(
    ("ramp position 4 at 600", "completed", "unbroken"),
    ("ramp position 50 at 600", "collapse", "collapsed"),
    ("ramp position 50 at 600", "overload", "unbroken"),
    ("ramp force 5000 at 5000", "end_of_stroke", "unbroken"),
  )
  with_server(speed: 1000, scenario: () => {
    if ending == "overload" { expect send("a", "limit 1000") == "ok" }
    soft = if ending == "end_of_stroke" { "stiffness=10" } else { "" }
    expect put_in("single-wall lot=A {soft}") == "ok specimen=1"
    outcome = outcome_of(plan)
    expect outcome.contains(" ending={ending} ")

    peak = field(outcome, "peak").to_fixed(3)
    deflection = field(outcome, "peak_deflection").to_fixed(6)
    expect send("b", "specimens A").lines() == ["ok count=1", "1 {state} 1 {peak} {deflection}"]
  })
}

test "a test only counts once another client has stopped it or backed the press off" {
  with_server(() => {
    expect put_in("crate slack=0 lot=A") == "ok specimen=1"
    _ = send("a", "run ramp position 0.6 at 60; hold position for 1000")
    wait(1s)
    expect specimen_line("A", 1) == "1 untested none none none"
    expect send("b", each("stop", "retract")) == "ok"
    expect specimen_line("A", 1) == "1 unbroken 1 2000.000 0.400000"
  })
}

test "stopping an idle press doesn't count the last carton's test for the new one" {
  with_server(speed: 1000, scenario: () => {
    expect crush().contains(" ending=collapse ")
    expect put_in("mailer lot=A") == "ok specimen=1"
    expect send("a", each("stop", "retract")) == "ok"
    expect specimen_line("A", 1) == "1 untested none none none"
  })
}

test "clients that put in cartons at once each get a specimen of their own" {
  with_server(() => {
    replies = simulate(only: [], () => tasks.map_index(3, i => send("{i}", "carton mailer lot=A")))
    expect replies.sorted() == ["ok specimen=1", "ok specimen=2", "ok specimen=3"]
    expect send("a", "lots").lines() == ["ok count=1", "A"]
  })
}

test "excluding and including can be repeated, and need a lot and a specimen that exist" {
  with_server(() => {
    expect put_in("mailer lot=A") == "ok specimen=1"
    for (command, state) in [("exclude", "excluded"), ("include", "untested")] {
      for _ in 0..2 {
        expect send("a", "{command} A 1") == "ok"
        expect specimen_line("A", 1) == "1 {state} none none none"
      }

      expect send("a", "{command} B 2").starts_with("error no_lot: ")
      expect send("a", "{command} A 2").starts_with("error no_specimen: ")
    }
  })
}

test "a test goes on when its lot is forgotten, and counts for nothing" {
  with_server(() => {
    expect put_in("mailer lot=A") == "ok specimen=1"
    _ = send("a", "run ramp position 50 at 60")
    expect send("b", "forget A") == "ok"
    expect send("a", "status").starts_with("ok state=testing ")
    _ = send("a", "wait 30")
    expect send("a", "result").contains(" ending=collapse ") and send("a", "lots") == "ok count=0"
  })
}

test "a lot's report has no figures until a specimen has collapsed" {
  with_server(speed: 1000, scenario: () => {
    expect put_in("single-wall lot=A") == "ok specimen=1"
    expect send("a", "report A") == "ok collapsed=0 mean=none sd=none min=none max=none"
    _ = crush()
    expect send("a", "report A") == "ok collapsed=1 mean=2999.809 sd=none min=2999.809 max=2999.809"
  })
}

test "the lots can be used while the press is busy or overloaded, and never move it" {
  (plan, state) = each(
    ("ramp position 1 at 600; hold position for 1000", " state=testing "),
    ("ramp position 50 at 600", " overload=true "),
  )
  with_server(() => {
    for _ in 0..3 {
      _ = put_in("crate slack=0 lot=A")
      _ = outcome_of("ramp position 0.6 at 600")
    }

    _ = send("a", "run interval=3600 {plan}")
    wait(1s)
    before = send("a", "status")
    expect before.contains(state)
    expect send("b", "stack A mass=12 factor=4") == "ok boxes=5 load=470.719 weakest=1"
    for line in ["lots", "specimens A", "exclude A 3", "include A 3", "report A", "forget A"] {
      expect send("b", line).starts_with("ok")
    }

    expect send("a", "status") == before
  })
}

// ## From cartons to stacks
//
// These eight parts run in order, on one server.

const report_of_four = "ok collapsed=4 mean=3024.834 sd=206.069 min=2799.983 max=3299.756"
const stack_of_six = "ok boxes=6 load=588.399 weakest=2"
const report_of_three = "ok collapsed=3 mean=3033.183 sd=251.552 min=2799.983 max=3299.756"

fn stack_of_a() -> Text { send("a", "stack A mass=12 factor=4") }

fn crush_three_specimens() {
  expect send("a", "lots") == "ok count=0"
  expect put_in("single-wall lot=A") == "ok specimen=1"
  _ = crush()
  expect send("a", "report A") == "ok collapsed=1 mean=2999.809 sd=none min=2999.809 max=2999.809"
  expect put_in("single-wall peak=2800 lot=A") == "ok specimen=2"
  _ = crush()
  expect stack_of_a().starts_with("error too_few: ")
  expect put_in("single-wall lot=A peak=3300") == "ok specimen=3"
  _ = crush()
  expect stack_of_a() == stack_of_six and send("a", "report A") == report_of_three
  expect send("a", "specimens A").lines() == [
    "ok count=3",
    "1 collapsed 1 2999.809 11.551236",
    "2 collapsed 2 2799.983 10.752068",
    "3 collapsed 3 3299.756 12.751025",
  ]
}

fn load_a_fourth_lightly() {
  expect put_in("single-wall lot=A") == "ok specimen=4"
  expect specimen_line("A", 4) == "4 untested none none none" and stack_of_a() == stack_of_six
  _ = outcome_of("ramp position 4 at 12.7")
  expect specimen_line("A", 4) == "4 unbroken 4 952.336 3.904767"
  expect send("a", "report A") == report_of_three
  expect send("a", "stack A factor=4 mass=12") == "ok boxes=3 load=235.360 weakest=4"
}

fn crush_the_fourth_after_its_peak() {
  expect outcome_of("ramp position 12.5 at 12.7").contains(" ending=completed ")
  for _ in 0..2 {
    outcome = crush()
    expect outcome.contains(" ending=collapse ") and field(outcome, "peak") < 2999.787
  }

  expect specimen_line("A", 4) == "4 collapsed 5 2999.787 11.552855"
  expect send("a", "report A") == report_of_four
}

fn spoil_and_exclude_a_fifth() {
  stack_of_four = "ok boxes=4 load=353.039 weakest=5"
  expect put_in("single-wall lot=A") == "ok specimen=5"
  expect outcome_of("threshold=5 ramp position 50 at 12.7").contains(" ending=collapse ")
  expect has_force(crush(), "peak", 3000.0)
  expect specimen_line("A", 5) == "5 collapsed 8 1799.299 5.602804"
    and stack_of_a() == stack_of_four

  expect send("a", "exclude A 5") == "ok"
  expect specimen_line("A", 5) == "5 excluded 8 1799.299 5.602804"
  expect send("a", "report A") == report_of_four and stack_of_a() == stack_of_six
  expect send("a", "include A 5") == "ok" and stack_of_a() == stack_of_four
}

fn stack_unbroken_crates() {
  expect put_in("crate lot=B") == "ok specimen=1" and crush().contains(" ending=overload ")
  for number in 2..=3 {
    expect put_in("crate slack=0 lot=B") == "ok specimen={number}"
    _ = outcome_of("ramp position 0.588399 at 60")
  }

  expect send("a", "specimens B").lines() == [
    "ok count=3",
    "1 unbroken 10 10003.220 2.500644",
    "2 unbroken 11 1961.330 0.392266",
    "3 unbroken 12 1961.330 0.392266",
  ]
  expect send("a", "report B") == "ok collapsed=0 mean=none sd=none min=none max=none"
  expect send("a", "stack B mass=20 factor=5") == "ok boxes=3 load=392.266 weakest=2"
  expect send("a", "stack B mass=20.001 factor=5") == "ok boxes=2 load=196.143 weakest=2"
  expect send("a", "stack B mass=1000 factor=5") == "ok boxes=1 load=0.000 weakest=2"
}

fn stop_a_long_hold() {
  expect put_in("crate slack=0 lot=C") == "ok specimen=1"
  expect send("a", "run ramp position 0.6 at 60; hold position for 1000000").starts_with("ok ")
  expect send("a", "status").contains(" force=2000.000 ")
  expect specimen_line("C", 1) == "1 untested none none none"
  expect send("a", "carton mailer lot=D").starts_with("error busy: ")
  expect send("a", "stop") == "ok" and specimen_line("C", 1) == "1 unbroken 13 2000.000 0.400000"
  expect send("a", "carton mailer lot=D").starts_with("error not_raised: ")
  expect send("a", "lots").lines() == ["ok count=3", "A", "B", "C"]
}

fn forget_the_lot_in_the_press() {
  expect put_in("mailer lot=C") == "ok specimen=2" and send("a", "forget C") == "ok"
  _ = crush()
  expect send("a", "report C").starts_with("error no_lot: ")
  expect put_in("mailer lot=C") == "ok specimen=1" and put_in("damp") == "ok"
  _ = crush()
  expect send("a", "specimens C").lines() == ["ok count=1", "1 untested none none none"]
}

fn make_mistakes_and_fill_a_lot() {
  for (line, word) in [
    ("report a", "no_lot"),
    ("exclude A 6", "no_specimen"),
    ("exclude A 0", "range"),
    ("stack A mass=12 factor=0.99", "range"),
    ("stack A mass=12", "syntax"),
    ("carton mailer lot=a.b", "syntax"),
  ] {
    expect send("a", line).starts_with("error {word}: ")
  }

  for number in 2..=100 { expect put_in("mailer lot=C") == "ok specimen={number}" }
  for carton in ["mailer", "crate"] {
    expect put_in("{carton} lot=C").starts_with("error no_room: ")
  }

  expect has_force(crush(), "peak", 700.0)
    and specimen_line("C", 100).starts_with("100 collapsed 16 ")
  expect send("a", "carton mailer lot=C").starts_with("error not_raised: ")
}

test "three lots go from cartons to stacks" {
  with_server(speed: 100, scenario: () => {
    crush_three_specimens()
    load_a_fourth_lightly()
    crush_the_fourth_after_its_peak()
    spoil_and_exclude_a_fifth()
    stack_unbroken_crates()
    stop_a_long_hold()
    forget_the_lot_in_the_press()
    make_mistakes_and_fill_a_lot()
  })
}
