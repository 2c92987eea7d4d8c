// What the tests that have ended on a carton say of its strength, and one carton of a lot.
import ./units { Force, Mm }

// The highest force of a test, and the carton's deflection at that force.
pub data Peak { test: Size, force: Force, deflection: Mm }

pub type Findings {
  // The peak that gives the carton its strength.
  pub readonly best: Peak? = none,
  pub readonly has_collapsed: Bool = false,
}
  claim if @has_collapsed { @best is not none }

  // A collapsed carton's strength never changes.
  claim every method {
    if old @has_collapsed { @has_collapsed and @best == old @best }
  }

pub fn Findings.new() -> Findings { Findings {} }

// Up to and including its first collapse, it keeps the highest peak, and the earliest on a tie.
pub spec fn Findings.after(self, peak: Peak, is_collapse: Bool) -> Findings {
  if @has_collapsed { return self }
  best = if @best is some(earlier) and earlier.force >= peak.force { earlier } else { peak }
  Findings { best, has_collapsed: is_collapse }
}

// Counts a test that has ended.
pub fn Findings.record(edit self, peak: Peak, is_collapse: Bool) {
  claim self == (old self).after(peak, is_collapse)

  if @has_collapsed { return }
  if @best?.force is not some(strength) or peak.force > strength { @best = peak }
  @has_collapsed = is_collapse
}

pub data Specimen { found: Findings = Findings(), is_excluded: Bool = false }

pub type State = untested | unbroken | collapsed | excluded

pub fn Specimen.state(self) -> State {
  if @is_excluded { return :excluded }
  if @found.has_collapsed {
    :collapsed
  } else if @found.best is none {
    :untested
  } else {
    :unbroken
  }
}
