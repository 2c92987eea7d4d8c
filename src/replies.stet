// The text of each reply.
import ./lots { Label, Specimens }
import ./press { Press }
import ./protocol { BadLine }
import ./refusal { Refusal }
import ./report { Report }
import ./run { Run }
import ./samples { Page }
import ./stack { Stack }

pub fn status(press: Press) -> Text {
  frame = press.frame
  "ok state={press.activity().name} position={frame.position} deflection={frame.deflection()}"
    + " force={frame.force} limit={frame.limit} overload={frame.is_overloaded}"
    + " samples={press.samples.taken}\n"
}

// What a test has found so far.
pub fn outcome(test: Int, run: Run) -> Text {
  buckle = run.dips.first_buckle
  "ok test={test} ending={run.ending?.name else "none"} step={run.step + 1} time={run.time}"
    + " peak={run.dips.peak} peak_deflection={run.peak_deflection}"
    + " stiffness={or_none(run.gauge.steepest)}"
    + " buckle={or_none(buckle?.force)} buckle_dip={or_none(buckle?.depth)}\n"
}

fn or_none<D: Decimal>(number: D?) -> Text { number?.text() else "none" }

pub fn page(page: Page) -> Text {
  count = page.samples.size
  var text = "ok count={count} lost={page.lost} next={page.first + count}\n"
  for offset, sample in page.samples {
    text.add("{page.first + offset} {sample.test} {sample.step} {sample.time}")
    text.add(" {sample.position} {sample.deflection} {sample.force}\n")
  }

  text
}

// Says which specimen the carton in the press has become, if it's in a lot.
pub fn specimen_number(in_press: Label?) -> Text {
  if in_press is some(label) { "ok specimen={label.number}\n" } else { "ok\n" }
}

pub fn lots(names: [Text]) -> Text {
  var text = "ok count={names.size}\n"
  for name in names { text.add("{name}\n") }
  text
}

pub fn specimens(lot: Specimens) -> Text {
  var text = "ok count={lot.size}\n"
  for index, specimen in lot {
    text.add("{index + 1} {specimen.state().name} ")
    text.add(match specimen.found.best {
      some(peak) => "{peak.test} {peak.force} {peak.deflection}\n"
      none => "none none none\n"
    })
  }

  text
}

pub fn report(report: Report) -> Text {
  "ok collapsed={report.collapsed} mean={or_none(report.mean)} sd={or_none(report.sd)}"
    + " min={or_none(report.min)} max={or_none(report.max)}\n"
}

pub fn stack(stack: Stack) -> Text {
  "ok boxes={stack.boxes} load={stack.load} weakest={stack.weakest}\n"
}

pub fn refused(refusal: Refusal) -> Text { "error {refusal.name}: {refusal.reason}\n" }

pub fn bad_line(problem: BadLine) -> Text {
  match problem {
    :unknown => "error unknown: that isn't a command\n"
    :syntax(expected) => "error syntax: expected {expected}\n"
    :range(allowed) => "error range: {allowed}\n"
  }
}
