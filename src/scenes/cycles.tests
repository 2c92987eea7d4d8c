// Brisk position cycles, whose last tick may go less far than the carton creeps.
import server/scenarios
import ../main { with_server }
import ./client {
  crush, field, has_force, no_buckle, outcome_of, outcome_on, put_in, send_together, specimen_line,
}

with scenarios

test "short cycles leave a relaxing specimen unbroken, and its strength comes from its crush" {
  with_server(speed: 100, scenario: () => {
    expect put_in("damp stiffness=3000 dip=0 lot=A") == "ok specimen=1"
    var outcome = outcome_of("interval=100 cycle position 2.6 2.499999 at 600 times 20000")
    expect outcome.contains(" ending=completed ") and outcome.ends_with(no_buckle)
    expect specimen_line("A", 1) == "1 unbroken 1 1217.392 2.478261"

    outcome = crush()
    expect has_force(outcome, "peak", 1256.0)
    expect specimen_line("A", 1).starts_with("1 collapsed 2 {field(outcome, "peak").to_fixed(3)} ")
  })
}

test "a carton that relaxes by more than the threshold in short cycles still bears its peak" {
  plans = ["threshold=2 cycle position 7 6.99 at 59.9 times 5000", "ramp position 50 at 12.7"]
  with_server(speed: 100, scenario: () => {
    expect put_in("damp dip=0") == "ok"

    // The crush is queued, since the carton would creep by another 5 N in this scene's pauses.
    lines =
      send_together(["run {plans[0]}", "wait 30", "result", "run {plans[1]}", "wait 30", "result"])
    expect lines[2].contains(" ending=completed ") and has_force(lines[5], "peak", 1491.0)
  })
}

test "cycles of one nanometre don't collapse a relaxing carton" {
  outcome = outcome_on("damp dip=0", ["cycle position 6.5 6.499999 at 600 times 50000"])
  expect outcome.contains(" ending=completed ")
}

const cycle_and_crush = "cycle position 6 5.99 at 59.9 times 5000; ramp position 50 at 12.7"

test "relaxing in short cycles isn't a buckle" {
  outcome = outcome_on("damp dip=0", [cycle_and_crush])
  expect outcome.contains(" ending=collapse step=2 ") and outcome.ends_with(no_buckle)
  expect has_force(outcome, "peak", 1499.86)
}

test "a real buckle is reported beside short cycles" {
  outcome = outcome_on("damp", [cycle_and_crush])
  expect 995.0 <= field(outcome, "buckle") <= 1000.0
    and 45.0 <= field(outcome, "buckle_dip") <= 50.0
}

test "a cycle that goes past the peak ends in a collapse" {
  outcome = outcome_on("single-wall", ["cycle position 16 10 at 59.9 times 5"])
  expect outcome.contains(" ending=collapse step=1 time=14.22 ")
  expect has_force(outcome, "peak", 2999.57) and has_force(outcome, "buckle", 1799.91)
}
