// The limit, and backing off from an overload.
import server/scenarios { wait }
import ../main { with_server }
import ./client { field, outcome_of, outcome_on, put_in, send }

with scenarios

test "an overload stops the press, which can be backed off and reset" {
  with_server(() => {
    expect send("a", "limit 1000") == "ok"
    _ = send("a", "run ramp position 50 at 600")
    wait(1s)
    status = send("a", "status")
    expect status.starts_with("ok state=idle position=4.200000 ")
      and status.contains("overload=true")
    expect send("a", "run ramp position 50 at 1").starts_with("error overload")
    expect send("a", "reset").starts_with("error overload")

    expect send("b", "retract") == "ok"
    expect send("a", "reset") == "ok"
    expect send("a", "status")
      == "ok state=idle position=0.000000 deflection=0.000000 force=0.000 limit=1000.000"
        + " overload=false samples=5"
  })
}

test "a limit below the force is an overload, which only a reset clears" {
  with_server(speed: 100, scenario: () => {
    expect send("a", "carton single-wall creep=0") == "ok"
    _ = outcome_of("ramp position 4.1 at 600")
    expect send("a", "limit 999.999") == "ok"
    expect send("a", "status").contains(" force=1000.000 limit=999.999 overload=true ")
    expect send("a", "run hold force for 1").starts_with("error overload: ")
    expect send("a", "run hold position for 1") == "ok test=2 first=5"
    expect send("a", "wait 30").starts_with("ok state=idle ")
    expect send("a", "result").starts_with("ok test=2 ending=completed ")
    expect send("a", "reset").starts_with("error overload: ")

    expect send("a", "limit 1000") == "ok" and send("a", "status").contains(" overload=true ")
    expect send("a", "reset") == "ok" and send("a", "status").contains(" overload=false ")
  })
}

test "a reset doesn't put the load back on while a slow force ramp is backing off" {
  with_server(() => {
    expect send("a", "carton damp") == "ok"
    expect send("a", "limit 1400") == "ok"
    expect outcome_of("ramp position 50 at 600").contains(" ending=overload ")
    expect send("a", "run ramp force 500 at 0.5").starts_with("ok ")
    wait(5s)

    relaxed = field(send("a", "status"), "force")
    expect send("b", "reset") == "ok"
    status = send("a", "status")
    expect status.starts_with("ok state=testing ") and field(status, "force") < relaxed
  })
}

// ## Right at the limit

test "a load that equals the limit is reached without an overload" {
  (limit, carton, plan) = each(
    (9300.0, "crate stiffness=4900", "ramp force 9300 at 200; hold force for 10"),
    (1114.123, "crate", "ramp force 1114.123 at 100"),
    (10_000.0, "crate stiffness=4986", "ramp force 10000 at 200; hold force for 10"),
  )
  outcome = outcome_on(carton, [plan], limit)
  expect outcome.contains(" ending=completed ") and limit - 1.0 <= field(outcome, "peak") <= limit
}

test "a load that's just over the limit is an overload" {
  outcome = outcome_on("crate", ["ramp force 5002 at 100"], limit: 5000.0)
  expect outcome.contains(" ending=overload ") and 5000.0 < field(outcome, "peak") <= 5002.0
}

test "a ramp down from a load that's just over the limit, and wasn't quite reached, stays within it" {
  outcome =
    outcome_on("single-wall", ["ramp force 1000.5 at 100; ramp force 990 at 1"], limit: 1000.0)
  expect outcome.contains(" ending=completed ") and 999.5 <= field(outcome, "peak") <= 1000.0
}

test "an idle press that has stopped right on the limit doesn't trip" {
  with_server(() => {
    expect send("a", "carton damp stiffness=3000 creep=0.01") == "ok"
    expect send("a", "limit 923.077") == "ok"
    expect outcome_of("ramp position 2.4 at 600").contains(" peak=923.077 ")
    wait(1s)
    expect send("a", "status").contains(" overload=false ")
  })
}

test "a position hold right on the limit doesn't trip, though a limit that's just lower does" {
  carton = "damp stiffness=3000 creep=0.01"
  plan = "ramp position 2.4 at 600; hold position for 10"
  with_server(speed: 100, scenario: () => {
    expect put_in(carton) == "ok" and send("a", "limit 923.077") == "ok"
    outcome = outcome_of(plan)
    expect outcome.contains(" ending=completed ") and field(outcome, "peak") <= 923.077
    expect send("a", "status").contains(" overload=false ")

    expect put_in(carton) == "ok" and send("a", "limit 923") == "ok"
    expect outcome_of(plan).contains(" ending=overload step=1 ")
  })
}
