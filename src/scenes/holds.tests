// Cartons that creep, buckle and collapse under a steady load.
import server/scenarios
import ../main { with_server }
import ./client { field, has_force, last_sampled_force, no_buckle, outcome_of, outcome_on, send }

with scenarios

fn has_time(outcome: Str, time: F64) -> Bool { (field(outcome, "time") - time).abs() <= 0.5 }

test "a buckle under a steady load is reported" {
  outcome = outcome_on("double-wall", ["ramp force 4000 at 100; hold force for 2000"])
  expect outcome.contains(" ending=completed step=2 time=2040.68 ")
  expect has_force(outcome, "buckle", 4000.0) and has_force(outcome, "buckle_dip", 415.4)
}

test "a buckle under a steady load is reported when the carton later collapses" {
  outcome = outcome_on("damp", ["ramp force 980 at 100; hold force for 5000"])
  expect outcome.contains(" ending=collapse step=2 time=2365.50 ")
  expect has_force(outcome, "buckle", 979.9) and has_force(outcome, "buckle_dip", 29.5)
}

test "a falling force ramp that runs out in a buckle still ends on its target" {
  plan = "ramp force 4000 at 100; hold force for 1388.3; ramp force 3999.9 at 0.1"
  with_server(speed: 1000, scenario: () => {
    expect send("a", "carton double-wall") == "ok"
    outcome = outcome_of("interval=3600 {plan}; hold force for 100")
    expect outcome.contains(" ending=completed step=4 ")
    expect (last_sampled_force() - 3999.9).abs() <= 1.0 and has_force(outcome, "buckle", 3999.9)
  })
}

test "a force hold that begins in a buckle keeps the load of the hold before it" {
  (carton, load, first, second, time, dip) = each(
    ("double-wall", 4000.0, "1389", "600", 2029.7, 415.4),
    ("single-wall", 1750.0, "516.5", "60", 594.6, 92.0),
  )
  with_server(speed: 1000, scenario: () => {
    expect send("a", "carton {carton}") == "ok"
    outcome =
      outcome_of("ramp force {load} at 100; hold force for {first}; hold force for {second}")
    expect outcome.contains(" ending=completed step=3 ") and has_time(outcome, time)
    expect (last_sampled_force() - load).abs() <= 1.0
    expect has_force(outcome, "buckle", load) and has_force(outcome, "buckle_dip", dip)
  })
}

test "a carton that buckles between two force holds collapses as it would in one" {
  outcome = outcome_on("damp", ["ramp force 980 at 100; hold force for 65.5; hold force for 5000"])
  expect outcome.contains(" ending=collapse step=3 ") and has_time(outcome, 2365.5)
  expect has_force(outcome, "buckle", 979.9) and has_force(outcome, "buckle_dip", 29.5)
}

test "a force hold after a position hold keeps the force that the carton has relaxed to" {
  with_server(speed: 1000, scenario: () => {
    expect send("a", "carton double-wall") == "ok"
    outcome = outcome_of("ramp force 4000 at 100; hold position for 600; hold force for 60")
    expect outcome.contains(" ending=completed ") and outcome.ends_with(no_buckle)
    expect (last_sampled_force() - 3787.0).abs() <= 1.0
  })
}

test "a collapse under a steady load isn't a buckle" {
  outcome = outcome_on("single-wall dip=0", ["ramp force 2700 at 100; hold force for 3600"])
  expect outcome.contains(" ending=collapse step=2 time=761.53 ") and outcome.ends_with(no_buckle)
}

test "a carton that gives way under a lighter load has lost its strength since the peak" {
  (threshold, left) = each((50, 700.0), (10, 1150.0))
  plan = "ramp force 1400 at 100; ramp force 1150 at 100; hold force for 3600"
  with_server(speed: 1000, scenario: () => {
    expect send("a", "carton damp") == "ok"
    outcome = outcome_of("threshold={threshold} interval=3600 {plan}")
    expect outcome.contains(" ending=collapse step=3 ") and has_force(outcome, "peak", 1399.5)
    expect left - 16.0 < last_sampled_force() <= left
  })
}
