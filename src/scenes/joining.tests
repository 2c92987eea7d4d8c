// The carton in the press joins a lot.
import tasks
import server/scenarios { wait }
import ../main { with_server }
import ./client { crush, crush_three_specimens, has_force, outcome_of, put_in, send, specimen_line }

with scenarios

// ## Before and after its tests

test "a carton that joins before its crush is untested until then" {
  with_server(speed: 100, scenario: () => {
    expect send("a", "join A") == "ok specimen=1"
    expect send("a", "specimens A").lines() == ["ok count=1", "1 untested none none none"]
    _ = crush()
    expect specimen_line("A", 1) == "1 collapsed 1 2999.809 11.551236"
  })
}

test "a crushed carton joins where it is, and neither the press nor its result changes" {
  with_server(speed: 100, scenario: () => {
    expect put_in("single-wall peak=2800") == "ok"
    outcome = crush()
    expect send("a", "join A") == "ok specimen=1"
    expect specimen_line("A", 1) == "1 collapsed 1 2799.983 10.752068"
    expect send("a", "result") == outcome and send("a", "status").contains(" position=13.216466 ")
  })
}

test "cartons that join after the press has retracted count in a report and a stack" {
  with_server(speed: 100, scenario: () => {
    for index, peak in [3000, 2800, 3300] {
      expect put_in("single-wall peak={peak}") == "ok"
      _ = crush()
      expect send("a", "retract") == "ok" and send("a", "wait 30").starts_with("ok state=idle ")
      expect send("a", "join A") == "ok specimen={index + 1}"
    }

    expect send("a", "report A")
      == "ok collapsed=3 mean=3033.183 sd=251.552 min=2799.983 max=3299.756"
    expect send("a", "stack A mass=12 factor=4") == "ok boxes=6 load=588.399 weakest=2"
  })
}

test "a carton joins with its strength up to its first collapse, and not with its latest result" {
  with_server(speed: 1000, scenario: () => {
    _ = outcome_of("ramp position 4 at 12.7")
    collapse = outcome_of("threshold=5 ramp position 50 at 12.7")
    expect collapse.contains(" ending=collapse ")
      and collapse.contains(" peak=1797.077 peak_deflection=5.610993 ")
    expect has_force(crush(), "peak", 3000.0)
    expect send("a", "join A") == "ok specimen=1"
    line = "1 collapsed 2 1797.077 5.610993"
    expect specimen_line("A", 1) == line

    _ = crush()
    expect send("a", "forget A") == "ok" and send("a", "join B") == "ok specimen=1"
    expect specimen_line("B", 1) == line
  })
}

test "a new carton doesn't join with the last one's result" {
  with_server(speed: 1000, scenario: () => {
    expect crush().contains(" ending=collapse ")
    expect put_in("mailer") == "ok" and send("a", "join A") == "ok specimen=1"
    expect specimen_line("A", 1) == "1 untested none none none"
  })
}

test "a carton whose mistyped lot is forgotten joins the right one, and is included there" {
  with_server(speed: 100, scenario: () => {
    crush_three_specimens()
    expect put_in("single-wall lot=a") == "ok specimen=1"
    _ = outcome_of("ramp position 4 at 12.7")
    expect send("a", "join A").starts_with("error in_lot: ")
    expect send("a", "exclude a 1") == "ok" and send("a", "forget a") == "ok"
    expect send("a", "join A") == "ok specimen=4"
    expect specimen_line("A", 4) == "4 unbroken 4 952.336 3.904767"
    expect send("a", "stack A mass=12 factor=4") == "ok boxes=3 load=235.360 weakest=4"
  })
}

// ## While the press is busy or overloaded

test "a carton that overloaded the press joins as unbroken, and the overload stays" {
  with_server(speed: 100, scenario: () => {
    expect put_in("crate") == "ok" and crush().contains(" ending=overload ")
    expect send("a", "join A") == "ok specimen=1"
    expect specimen_line("A", 1) == "1 unbroken 1 10003.220 2.500644"
    expect send("a", "status").contains(" overload=true ")
  })
}

test "a test that's running when its carton joins counts once it ends" {
  with_server(speed: 100, scenario: () => {
    expect put_in("crate slack=0") == "ok"
    expect send("a", "run ramp position 0.6 at 60; hold position for 1000000").starts_with("ok ")
    expect send("a", "status").contains(" force=2000.000 ")
    expect send("a", "join A") == "ok specimen=1"
    expect specimen_line("A", 1) == "1 untested none none none"
    expect send("a", "status").starts_with("ok state=testing ")
    expect send("a", "stop") == "ok" and specimen_line("A", 1) == "1 unbroken 1 2000.000 0.400000"
  })
}

// Sends a line a second into a test on a crate. It returns the reply, and then all that the press
// shows a second later.
fn after_sending(line: Str, plan: Str) -> (Text, List<Text>) {
  var reply = "", shown = List<Text>()
  with_server(() => {
    expect put_in("crate slack=0") == "ok"
    _ = send("a", "run {plan}")
    wait(1s)
    reply = send("b", line)
    wait(1s)
    shown = ["status", "result", "samples 0 1000"].map(query => send("a", query))
  })

  (reply, shown)
}

test "a carton can join while the press is busy or overloaded, and the press carries on the same" {
  (plan, state) = each(
    ("ramp position 2 at 1", " state=testing "),
    ("ramp position 50 at 600", " overload=true "),
  )
  (reply, shown) = after_sending("join A", plan)
  expect reply == "ok specimen=1" and shown[0].contains(state)
  expect shown == after_sending("status", plan).1
}

// ## Refusals

test "a carton joins only once, and a refused join creates no lot" {
  with_server(() => {
    expect send("a", "join A") == "ok specimen=1"
    for lot in ["A", "B"] { expect send("a", "join {lot}").starts_with("error in_lot: ") }
    expect send("a", "lots").lines() == ["ok count=1", "A"]
  })
}

test "when clients join lots at once, only one gets the carton" {
  with_server(() => {
    replies = simulate(only: [], () => tasks.map_index(3, i => send("{i}", "join {i}")))
    winner = replies.find("ok specimen=1") else panic("no client got the carton")
    expect replies.count(reply => reply.starts_with("error in_lot: ")) == 2
    expect send("a", "lots").lines() == ["ok count=1", "{winner}"]
  })
}

test "a carton that's refused by a full lot can join another" {
  with_server(speed: 100, scenario: () => {
    for number in 1..=100 { expect put_in("mailer lot=C") == "ok specimen={number}" }
    expect send("a", "join C").starts_with("error in_lot: ")
    for line in ["join", "join a.b", "join C D"] {
      expect send("a", line).starts_with("error syntax: ")
    }

    expect put_in("mailer") == "ok"
    _ = crush()
    expect send("a", "join C").starts_with("error no_room: ")
    expect send("a", "join D") == "ok specimen=1"
    expect specimen_line("D", 1) == "1 collapsed 1 699.975 6.999669"
  })
}
