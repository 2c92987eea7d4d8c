// A lot's report and its stack.
import server/scenarios
import ../main { with_server }
import ./client {
  crush, crush_three_specimens, field, has_force, outcome_of, put_in, send, specimen_line,
}

with scenarios

const report_of_three = "ok collapsed=3 mean=3033.183 sd=251.552 min=2799.983 max=3299.756"
const stack_of_six = "ok boxes=6 load=588.399 weakest=2"

fn stack_of_a() -> Text { send("a", "stack A mass=12 factor=4") }

test "a lot's report has no figures until a specimen has collapsed" {
  with_server(speed: 1000, scenario: () => {
    expect put_in("single-wall lot=A") == "ok specimen=1"
    expect send("a", "report A") == "ok collapsed=0 mean=none sd=none min=none max=none"
    _ = crush()
    expect send("a", "report A") == "ok collapsed=1 mean=2999.809 sd=none min=2999.809 max=2999.809"
  })
}

test "a stack takes three tested specimens" {
  with_server(speed: 100, scenario: () => {
    for number in 1..=3 {
      expect put_in("single-wall lot=A") == "ok specimen={number}"
      expect stack_of_a().starts_with("error too_few: ")
      _ = crush()
    }

    expect stack_of_a() == "ok boxes=7 load=706.079 weakest=1"
  })
}

test "a lightly loaded specimen holds the stack down, and is only reported once it's crushed" {
  with_server(speed: 100, scenario: () => {
    crush_three_specimens()
    expect put_in("single-wall lot=A") == "ok specimen=4"
    expect specimen_line("A", 4) == "4 untested none none none" and stack_of_a() == stack_of_six
    _ = outcome_of("ramp position 4 at 12.7")
    expect specimen_line("A", 4) == "4 unbroken 4 952.336 3.904767"
    expect send("a", "report A") == report_of_three
    expect send("a", "stack A factor=4 mass=12") == "ok boxes=3 load=235.360 weakest=4"

    // Its strength comes from the test that took it past its peak, and not from those that crush
    // it.
    expect outcome_of("ramp position 12.5 at 12.7").contains(" ending=completed ")
    for _ in 0..2 {
      outcome = crush()
      expect outcome.contains(" ending=collapse ") and field(outcome, "peak") < 2999.787
    }

    expect specimen_line("A", 4) == "4 collapsed 5 2999.787 11.552855"
    expect send("a", "report A")
      == "ok collapsed=4 mean=3024.834 sd=206.069 min=2799.983 max=3299.756"
    expect stack_of_a() == stack_of_six
  })
}

test "a spoiled specimen holds the stack down, except while it's excluded" {
  stack_of_four = "ok boxes=4 load=353.039 weakest=4"
  with_server(speed: 100, scenario: () => {
    crush_three_specimens()
    expect put_in("single-wall lot=A") == "ok specimen=4"
    expect outcome_of("threshold=5 ramp position 50 at 12.7").contains(" ending=collapse ")
    expect has_force(crush(), "peak", 3000.0)
    expect specimen_line("A", 4) == "4 collapsed 4 1799.299 5.602804"
      and stack_of_a() == stack_of_four

    expect send("a", "exclude A 4") == "ok"
    expect specimen_line("A", 4) == "4 excluded 4 1799.299 5.602804"
    expect send("a", "report A") == report_of_three and stack_of_a() == stack_of_six
    expect send("a", "include A 4") == "ok" and stack_of_a() == stack_of_four
  })
}

test "unbroken specimens give no report, and a stack that goes right up to what they bore" {
  with_server(speed: 100, scenario: () => {
    expect put_in("crate lot=B") == "ok specimen=1" and crush().contains(" ending=overload ")
    for number in 2..=3 {
      expect put_in("crate slack=0 lot=B") == "ok specimen={number}"
      _ = outcome_of("ramp position 0.588399 at 60")
    }

    expect send("a", "specimens B").lines() == [
      "ok count=3",
      "1 unbroken 1 10003.220 2.500644",
      "2 unbroken 2 1961.330 0.392266",
      "3 unbroken 3 1961.330 0.392266",
    ]
    expect send("a", "report B") == "ok collapsed=0 mean=none sd=none min=none max=none"
    expect send("a", "stack B mass=20 factor=5") == "ok boxes=3 load=392.266 weakest=2"
    expect send("a", "stack B mass=20.001 factor=5") == "ok boxes=2 load=196.143 weakest=2"
    expect send("a", "stack B mass=1000 factor=5") == "ok boxes=1 load=0.000 weakest=2"
  })
}
