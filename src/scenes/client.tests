// What the scenes share: a client's steps, and ways to read its replies. A step that isn't given a
// connection uses the one named "a".
import server/scenarios { write_bytes, write_bytes_until }
import ../main { with_server }

// ## Steps

// Sends a line on the named connection, which stays open, and returns the reply.
pub fn send(connection: Str, line: Str) -> Text {
  write_bytes(connection, "{line}\n", 50s).bytes().utf8_lossy().trim_end()
}

// Sends the commands with no pause between them, and returns each one's one-line reply.
pub fn send_together(commands: [Str]) -> List<Text> {
  reply = write_bytes_until("a", "{commands.join("\n")}\n", 50s, so_far => {
    so_far.bytes().utf8_lossy().count("\n") == commands.size
  })

  reply.bytes().utf8_lossy().lines().map(line => copy line)
}

// Backs the press off and sends `carton`, whose reply it returns.
pub fn put_in(carton: Str) -> Text {
  expect send("a", "retract") == "ok"
  expect send("a", "wait 30").starts_with("ok state=idle ")
  expect send("a", "reset") == "ok"
  send("a", "carton {carton}")
}

pub fn outcome_of(plan: Str) -> Text {
  expect send("a", "run {plan}").starts_with("ok ")
  expect send("a", "wait 30").starts_with("ok state=idle ")
  send("a", "result")
}

pub fn crush() -> Text { outcome_of("ramp position 50 at 12.7") }

// Begins lot A with cartons of about 3000 N, 2800 N and 3300 N, in a new server's tests 1 to 3.
pub fn crush_three_specimens() {
  for index, peak in [3000, 2800, 3300] {
    expect put_in("single-wall peak={peak} lot=A") == "ok specimen={index + 1}"
    _ = crush()
  }
}

// Runs each plan in turn on a new server's carton, and returns the last result.
pub fn outcome_on(carton: Str, plans: [Str], limit: F64? = none) -> Text {
  var outcome = ""
  with_server(speed: 1000, scenario: () => {
    expect send("a", "carton {carton}") == "ok"
    if limit is some(newtons) { expect send("a", "limit {newtons}") == "ok" }
    for plan in plans { outcome = outcome_of(plan) }
  })

  outcome
}

pub fn last_sampled_force() -> F64 {
  send("a", "samples 0 1000").words().last()?.to_float() else panic("there's no sample")
}

pub fn specimen_line(lot: Str, number: Size) -> Text {
  send("a", "specimens {lot}").lines()[number]
}

// ## Reading a reply

// The number that a reply gives as `name=…`.
pub fn field(reply: Str, name: Str) -> F64 {
  values = reply.words().filter_map(word => (try word.strip_prefix("{name}=")).to_float())
  values.first() else panic("the reply has no such field")
}

pub fn has_force(outcome: Str, name: Str, force: F64) -> Bool {
  not outcome.contains("{name}=none") and (field(outcome, name) - force).abs() <= 1.0
}

pub const no_buckle = " buckle=none buckle_dip=none"
