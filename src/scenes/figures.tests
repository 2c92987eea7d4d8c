// A test's figures: the peak, the deflection, the stiffness and the buckle.
import server/scenarios
import ../main { with_server }
import ./client { field, has_force, no_buckle, outcome_of, outcome_on, send }

with scenarios

test "a crush reports the carton's stiffness, buckle and peak strength" {
  with_server(() => {
    expect send("a", "result") == "error no_test: no test has been run"
    _ = send("a", "run ramp position 50 at 60")
    expect send("a", "result").starts_with("ok test=1 ending=none ")
    expect send("a", "wait 10").starts_with("ok state=idle ")

    outcome = send("a", "result")
    expect outcome.starts_with("ok test=1 ending=collapse step=1 ")
    for (name, designed) in [
      ("peak", 3000.0),
      ("peak_deflection", 11.552),
      ("stiffness", 500.0),
      ("buckle", 1800.0),
    ] {
      expect (field(outcome, name) / designed - 1.0).abs() < 0.002
    }

    expect (field(outcome, "buckle_dip") - 144.0).abs() < 5.0
  })
}

test "the threshold that's sent decides whether a dip of 8% is a collapse" {
  (threshold, peak) = each(("7.8", 1800.0), ("8.1", 3000.0))
  outcome = outcome_on("single-wall", ["threshold={threshold} ramp position 50 at 12.7"])
  expect outcome.contains(" ending=collapse ") and has_force(outcome, "peak", peak)
}

test "the status, a sample and the result all give the deflection without the flex" {
  with_server(() => {
    expect send("a", "carton single-wall creep=0") == "ok"
    expect outcome_of("ramp position 4.1 at 600")
      .contains(" peak=1000.000 peak_deflection=4.000000 ")
    expect send("a", "status").contains(" position=4.100000 deflection=4.000000 force=1000.000 ")
    expect send("a", "samples 4 1").ends_with("\n4 1 1 0.41 4.100000 4.000000 1000.000")
  })
}

test "a dip that's still there when the test ends isn't a buckle" {
  outcome = outcome_on("single-wall", ["ramp position 6.5 at 12.7"])
  expect outcome.contains(" ending=completed ") and outcome.ends_with(no_buckle)
}

test "a carton whose peak is under its buckle never recovers" {
  expect outcome_on("single-wall peak=1000", ["ramp position 50 at 12.7"])
    == "ok test=1 ending=collapse step=1 time=33.99 peak=1796.809 peak_deflection=5.611520"
      + " stiffness=500.0 buckle=none buckle_dip=none"
}

test "a crushed carton stays crushed until it's replaced" {
  with_server(() => {
    _ = outcome_of("ramp position 50 at 600")
    expect send("a", "carton double-wall").starts_with("error not_raised")
    _ = send("a", "retract")
    _ = send("a", "wait 10")
    expect field(outcome_of("cycle position 5 0 at 600 times 1"), "peak") == 0.0

    expect send("a", "carton double-wall creep=0") == "ok"
    expect field(outcome_of("cycle position 5 0 at 600 times 1"), "stiffness") == 900.0
  })
}

// ## Stiffness

fn has_stiffness(outcome: Str, stiffness: F64) -> Bool {
  not outcome.contains("stiffness=none")
    and (field(outcome, "stiffness") / stiffness - 1.0).abs() <= 0.005
}

test "force cycles below the starting load show the stiffness" {
  outcome =
    outcome_on("single-wall", ["ramp force 1000 at 100", "cycle force 100 1000 at 100 times 5"])
  expect outcome.contains(" ending=completed ") and outcome.ends_with(no_buckle)
  expect has_stiffness(outcome, 500.0)
}

test "position cycles below the starting load show the stiffness" {
  outcome = outcome_on("double-wall", ["ramp position 6 at 60", "cycle position 4 6 at 60 times 3"])
  expect outcome.contains(" ending=completed ") and outcome.ends_with(no_buckle)
  expect has_stiffness(outcome, 900.0)
}

test "small rises with unloading between them show no stiffness" {
  outcome = outcome_on("single-wall", [
    "ramp force 1000 at 100",
    each(
      "ramp force 100 at 100; cycle force 115 100 at 100 times 5",
      "ramp force 100 at 100; cycle force 115 110 at 100 times 1; ramp force 125 at 100",
    ),
  ])
  expect outcome.contains(" ending=completed ") and outcome.ends_with(" stiffness=none{no_buckle}")
}
