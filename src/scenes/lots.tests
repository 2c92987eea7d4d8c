// Which specimen a test counts for, and the commands that look after a lot.
import tasks
import server/scenarios { wait }
import ../main { with_server }
import ./client { crush, field, has_force, outcome_of, put_in, send, specimen_line }

with scenarios

// ## Counting a test

test "a test counts for its specimen, however it ends" {
  (plan, ending, state) = each(
    ("ramp position 4 at 600", "completed", "unbroken"),
    ("ramp position 50 at 600", "collapse", "collapsed"),
    ("ramp position 50 at 600", "overload", "unbroken"),
    ("ramp force 5000 at 5000", "end_of_stroke", "unbroken"),
  )
  with_server(speed: 1000, scenario: () => {
    if ending == "overload" { expect send("a", "limit 1000") == "ok" }
    soft = if ending == "end_of_stroke" { "stiffness=10" } else { "" }
    expect put_in("single-wall lot=A {soft}") == "ok specimen=1"
    outcome = outcome_of(plan)
    expect outcome.contains(" ending={ending} ")

    peak = field(outcome, "peak").to_fixed(3)
    deflection = field(outcome, "peak_deflection").to_fixed(6)
    expect send("b", "specimens A").lines() == ["ok count=1", "1 {state} 1 {peak} {deflection}"]
  })
}

test "a test only counts once it's stopped or backed off, and its carton stays in until then" {
  (client, halt) = (each("a", "b"), each("stop", "retract"))
  with_server(speed: 100, scenario: () => {
    expect put_in("crate slack=0 lot=A") == "ok specimen=1"
    expect send("a", "run ramp position 0.6 at 60; hold position for 1000000").starts_with("ok ")
    expect send("a", "status").contains(" force=2000.000 ")
    expect specimen_line("A", 1) == "1 untested none none none"
    expect send("a", "carton mailer lot=B").starts_with("error busy: ")

    expect send(client, halt) == "ok" and specimen_line("A", 1) == "1 unbroken 1 2000.000 0.400000"
    if halt == "stop" {
      expect send("a", "carton mailer lot=B").starts_with("error not_raised: ")
    }

    expect send("a", "lots").lines() == ["ok count=1", "A"]
  })
}

test "stopping an idle press doesn't count the last carton's test for the new one" {
  with_server(speed: 1000, scenario: () => {
    expect crush().contains(" ending=collapse ")
    expect put_in("mailer lot=A") == "ok specimen=1"
    expect send("a", each("stop", "retract")) == "ok"
    expect specimen_line("A", 1) == "1 untested none none none"
  })
}

// ## Looking after a lot

test "lots are listed oldest first, and each counts its own specimens" {
  with_server(() => {
    for (lot, number) in [("B", 1), ("A", 1), ("B", 2), ("C", 1)] {
      expect put_in("mailer lot={lot}") == "ok specimen={number}"
    }

    expect send("a", "lots").lines() == ["ok count=3", "B", "A", "C"]
  })
}

test "clients that put in cartons at once each get a specimen of their own" {
  with_server(() => {
    replies = simulate(only: [], () => tasks.map_index(3, i => send("{i}", "carton mailer lot=A")))
    expect replies.sorted() == ["ok specimen=1", "ok specimen=2", "ok specimen=3"]
    expect send("a", "lots").lines() == ["ok count=1", "A"]
  })
}

test "excluding and including can be repeated, and need a lot and a specimen that exist" {
  with_server(() => {
    expect put_in("mailer lot=A") == "ok specimen=1"
    for (command, state) in [("exclude", "excluded"), ("include", "untested")] {
      for _ in 0..2 {
        expect send("a", "{command} A 1") == "ok"
        expect specimen_line("A", 1) == "1 {state} none none none"
      }

      expect send("a", "{command} B 2").starts_with("error no_lot: ")
      expect send("a", "{command} A 2").starts_with("error no_specimen: ")
    }
  })
}

test "a test goes on when its lot is forgotten, and counts for nothing" {
  with_server(() => {
    expect put_in("mailer lot=A") == "ok specimen=1"
    _ = send("a", "run ramp position 50 at 60")
    expect send("b", "forget A") == "ok"
    expect send("a", "status").starts_with("ok state=testing ")
    _ = send("a", "wait 30")
    expect send("a", "result").contains(" ending=collapse ") and send("a", "lots") == "ok count=0"
  })
}

test "a crush counts for no specimen once its lot is forgotten, or its carton has no lot" {
  with_server(speed: 100, scenario: () => {
    expect put_in("mailer lot=C") == "ok specimen=1" and send("a", "forget C") == "ok"
    _ = crush()
    expect send("a", "report C").starts_with("error no_lot: ")
    expect put_in("mailer lot=C") == "ok specimen=1" and put_in("damp") == "ok"
    _ = crush()
    expect send("a", "specimens C").lines() == ["ok count=1", "1 untested none none none"]
  })
}

test "the lots can be used while the press is busy or overloaded, and never move it" {
  (plan, state) = each(
    ("ramp position 1 at 600; hold position for 1000", " state=testing "),
    ("ramp position 50 at 600", " overload=true "),
  )
  with_server(() => {
    for _ in 0..3 {
      _ = put_in("crate slack=0 lot=A")
      _ = outcome_of("ramp position 0.6 at 600")
    }

    _ = send("a", "run interval=3600 {plan}")
    wait(1s)
    before = send("a", "status")
    expect before.contains(state)
    expect send("b", "stack A mass=12 factor=4") == "ok boxes=5 load=470.719 weakest=1"
    for line in ["lots", "specimens A", "exclude A 3", "include A 3", "report A", "forget A"] {
      expect send("b", line).starts_with("ok")
    }

    expect send("a", "status") == before
  })
}

// ## Refusals

test "each mistake about a lot has its own error" {
  with_server(() => {
    expect put_in("mailer lot=A") == "ok specimen=1"
    for (line, word) in [
      ("report a", "no_lot"),
      ("exclude A 2", "no_specimen"),
      ("exclude A 0", "range"),
      ("stack A mass=12 factor=0.99", "range"),
      ("stack A mass=12", "syntax"),
      ("carton mailer lot=a.b", "syntax"),
    ] {
      expect send("a", line).starts_with("error {word}: ")
    }
  })
}

test "a full lot refuses a carton, and its last specimen stays in the press" {
  with_server(speed: 100, scenario: () => {
    for number in 1..=100 { expect put_in("mailer lot=A") == "ok specimen={number}" }
    for carton in ["mailer", "crate"] {
      expect put_in("{carton} lot=A").starts_with("error no_room: ")
    }

    expect has_force(crush(), "peak", 700.0)
      and specimen_line("A", 100).starts_with("100 collapsed 1 ")
    expect send("a", "carton mailer lot=A").starts_with("error not_raised: ")
  })
}
