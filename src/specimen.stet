// One carton of a lot, and what the tests that have ended on it say of its strength.
import ./units { Force, Mm }

// The highest force of a test, and the carton's deflection at that force.
pub data Peak { test: Size, force: Force, deflection: Mm }

pub type State = untested | unbroken | collapsed | excluded

pub type Specimen {
  // The peak that gives the specimen its strength.
  pub readonly best: Peak? = none,
  pub readonly has_collapsed: Bool = false,
  pub readonly is_excluded: Bool = false,
}
  claim if @has_collapsed { @best is not none }

  // A collapsed specimen's strength never changes.
  claim every method {
    if old @has_collapsed { @has_collapsed and @best == old @best }
  }

pub fn Specimen.new() -> Specimen { Specimen {} }

pub fn Specimen.state(self) -> State {
  if @is_excluded { return :excluded }
  if @has_collapsed { :collapsed } else if @best is none { :untested } else { :unbroken }
}

// Up to and including its first collapse, it keeps the highest peak, and the earliest on a tie.
pub spec fn Specimen.after(self, peak: Peak, is_collapse: Bool) -> Specimen {
  if @has_collapsed { return self }
  best = if @best is some(earlier) and earlier.force >= peak.force { earlier } else { peak }
  Specimen { ..self, best, has_collapsed: is_collapse }
}

// Counts a test that has ended.
pub fn Specimen.record(edit self, peak: Peak, is_collapse: Bool) {
  claim self == (old self).after(peak, is_collapse)

  if @has_collapsed { return }
  if @best?.force is not some(strength) or peak.force > strength { @best = peak }
  @has_collapsed = is_collapse
}

pub fn Specimen.set_excluded(edit self, is_excluded: Bool) { @is_excluded = is_excluded }
