// The text of each reply.
import ./press { Press, Refusal }
import ./protocol { BadLine }

pub fn status(press: Press) -> Text {
  frame = press.frame
  "ok state={press.activity().name} position={frame.position} deflection={frame.deflection()}"
    + " force={frame.force} limit={frame.limit} overload={frame.is_overloaded}"
    + " samples={press.samples.taken}\n"
}

pub fn refused(refusal: Refusal) -> Text { "error {refusal.name}: {refusal.reason}\n" }

pub fn bad_line(problem: BadLine) -> Text {
  match problem {
    :unknown => "error unknown: that isn't a command\n"
    :syntax(expected) => "error syntax: expected {expected}\n"
    :range(allowed) => "error range: {allowed}\n"
  }
}
