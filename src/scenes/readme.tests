// README.md's examples and warnings, which have to stay true.
import server/scenarios
import ../main { with_server }
import ./client {
  crush, field, has_force, last_sampled_force, no_buckle, outcome_of, outcome_on, send,
  specimen_line,
}

with scenarios

// ## Examples

test "README.md's way from cartons to a stack gives the replies that it shows" {
  cartons = [("lot=A", 0), ("peak=2800 lot=A", 671), ("lot=A peak=3300", 1296)]
  with_server(speed: 100, scenario: () => {
    expect send("a", "lots") == "ok count=0"
    for index, (properties, first) in cartons {
      if index > 0 {
        expect send("a", "retract") == "ok" and send("a", "wait 60").starts_with("ok state=idle ")
      }

      expect send("a", "carton single-wall {properties}") == "ok specimen={index + 1}"
      expect send("a", "run ramp position 50 at 12.7") == "ok test={index + 1} first={first}"
      expect send("a", "wait 60").starts_with("ok state=idle ")
    }

    expect send("a", "specimens A").lines() == [
      "ok count=3",
      "1 collapsed 1 2999.809 11.551236",
      "2 collapsed 2 2799.983 10.752068",
      "3 collapsed 3 3299.756 12.751025",
    ]
    expect send("a", "report A")
      == "ok collapsed=3 mean=3033.183 sd=251.552 min=2799.983 max=3299.756"
    expect send("a", "stack A mass=12 factor=4") == "ok boxes=6 load=588.399 weakest=2"
  })
}

test "README.md's closer look at a test gives the replies that it shows" {
  with_server(speed: 1000, scenario: () => {
    expect outcome_of("threshold=20 ramp position 50 at 12.7")
      == "ok test=1 ending=collapse step=1 time=67.06 peak=2999.809 peak_deflection=11.551236"
        + " stiffness=500.0 buckle=1799.299 buckle_dip=143.282"
    expect send("a", "retract") == "ok"
    expect send("a", "wait 30").ends_with(" samples=671")
    expect send("a", "carton damp peak=1600") == "ok"
    plan = "cycle force 800 100 at 200 times 5; ramp force 1300 at 50; hold force for 3600"
    expect outcome_of("interval=1 {plan}")
      == "ok test=2 ending=collapse step=3 time=617.55 peak=1299.757 peak_deflection=8.002617"
        + " stiffness=300.0 buckle=997.885 buckle_dip=47.598"
  })
}

// ## Where a result can mislead you

test "README.md's flattened cartons stay unbroken, unless they're tested as it advises" {
  // This one creeps flat in minutes, where a damp one takes 61 hours.
  frail = "damp slack=0 stiffness=5000 buckle=100 dip=0 peak=100"
  light_hold = "interval=3600 ramp force 24.6 at 100; hold force for 36000"
  stages = [13.0, 14.5, 15.8, 16.9, 17.8, 18.5, 19.1, 19.6, 20.0, 20.4, 20.8, 21.2, 21.6, 50.0].map(
    depth => "ramp position {depth} at 60"
  )
  (carton, plans, state): (Str, List<Text>, Str) = each(
    (frail, [light_hold], "unbroken"),
    (frail, ["threshold=15 {light_hold}"], "collapsed"),
    ("single-wall", ["threshold=85 ramp position 50 at 60", "ramp position 60 at 60"], "unbroken"),
    ("single-wall", ["threshold=79 ramp position 50 at 60"], "collapsed"),
    ("single-wall", stages, "unbroken"),
    ("single-wall", [stages.join("; ")], "collapsed"),
  )
  with_server(speed: 100, scenario: () => {
    expect send("a", "carton {carton} lot=A") == "ok specimen=1"
    for plan in plans { _ = outcome_of(plan) }
    expect specimen_line("A", 1).starts_with("1 {state} ")
    expect send("a", "report A").starts_with("ok collapsed=0 ") == (state == "unbroken")
    if state == "unbroken" { expect field(send("a", "status"), "position") >= 50.0 }
  })
}

test "README.md's slow crush collapses late, and on time at 1.8 mm/min" {
  (speed, left) = each((1.0, 1836.0), (1.8, 2400.0))
  with_server(speed: 1000, scenario: () => {
    crept = "ramp position 12 at 60; hold position for 3600"
    outcome = outcome_of("interval=3600 {crept}; ramp position 50 at {speed}")
    expect outcome.contains(" ending=collapse step=3 ")
    expect (last_sampled_force() - left).abs() <= 1.0
  })
}

test "README.md's crawl calls a sound carton collapsed, but not at 1.8 mm/min" {
  (speed, ending) = each((0.01, "collapse"), (1.8, "completed"))
  plan = "ramp force 2900 at 100; ramp position 10.5 at {speed}"
  expect outcome_on("single-wall dip=0", [plan]).contains(" ending={ending} step=2 ")
}

test "README.md's crawl leaves a carton that reloads to 2813 N" {
  with_server(speed: 100, scenario: () => {
    expect send("a", "carton single-wall dip=0") == "ok"
    _ = outcome_of("interval=3600 ramp force 2900 at 100; ramp position 10.5 at 0.01")
    expect (last_sampled_force() - 2319.0).abs() <= 1.0

    // It creeps a little in this scene's pauses.
    expect 2805.0 < field(crush(), "peak") <= 2815.0
  })
}

test "README.md's fast crush misses the peak, but not at 12.7 mm/min" {
  (speed, peak) = each((600.0, 600.0), (12.7, 697.7))
  outcome = outcome_on("mailer stiffness=5000", ["ramp position 50 at {speed}"])
  expect outcome.contains(" ending=collapse ") and has_force(outcome, "peak", peak)
}

test "README.md's fast crush misses the buckle with its peak about right, but not at 12.7 mm/min" {
  (speed, buckle) = each((600.0, no_buckle), (12.7, " buckle_dip=204.610"))
  outcome = outcome_on("double-wall stiffness=5000 dip=5", ["ramp position 50 at {speed}"])
  expect outcome.ends_with(buckle) and 6400.0 < field(outcome, "peak") <= 6500.0
}
