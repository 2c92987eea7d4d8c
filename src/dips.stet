// Follows a test's force, and tells a harmless buckle from a collapse.
//
// A dip is as deep as the `Loss` that it's in. But creep can also take strength that no dip shows,
// under a lighter load or a plate that stands still. That comes out when the carton gives way: the
// plate outruns any creep, and the force still doesn't rise. That force is all the strength that's
// left, so it's judged against the peak itself.
import ./effort { Push }
import ./loss { Loss, recovery_margin }
import ./units { Force, Newtons, Percent }

pub type Threshold = Percent where 1 <= it <= 100

// A dip that the carton recovered from.
pub data Buckle { force: Force, depth: Newtons }

// A dip that's shallower than this isn't worth reporting as a buckle.
const least_buckle: Threshold = 1

// One tick of the curve: the force that was read, and how deep the dip was then.
spec data Point { force: Force, dip: Force }

// Every tick so far, and which of them had the crest, and the start of the loss.
spec data History { curve: List<Point>, crest_at: Int, lost_at: Int }

spec fn History.followed_by(self, loss: Loss) -> History {
  crest_at = if loss.force == loss.crest { @curve.size } else { @crest_at }
  History {
    curve: @curve + [Point { force: loss.force, dip: loss.depth() }],
    crest_at,
    lost_at: if loss.starts_at_crest() { crest_at } else { @lost_at },
  }
}

// The carton has been in one dip ever since the point at `top`, and no stronger than `force`. That
// was its force there, plus any loss that it already had, which was 1 N at most.
spec fn is_dip_from(curve: [Point], top: Int, force: Newtons) -> Bool {
  0 <= top < curve.size
    and curve[top].dip <= 1
    and curve[top].force <= force <= curve[top].force + curve[top].dip
    and every later in top + 1..curve.size { curve[later].dip > 0 and curve[later].force < force }
}

pub type Dips {
  pub readonly threshold: Threshold,
  pub readonly peak: Force = 0,
  pub readonly first_buckle: Buckle? = none,

  // Whether the latest force was the most that the carton could bear.
  pub readonly is_giving_way: Bool = false,

  loss: Loss = Loss(),

  // The deepest that the dip has been since the peak.
  deepest: Force = 0,

  // The force that a buckle would be reported at, once the carton is back within 1 N of it. That's
  // the peak, unless the dip began lower down, after the press had taken some force off.
  //
  // It differs from `won_back_at` in two ways. A dip that begins with a small loss still owing has
  // to win that back too, but its buckle is at the force that was read. And a recovery ends the
  // buckle 1 N early, while that last newton is still lost.
  buckle_force: Force = 0,

  history: ProofOnly<History> =
    proof_only(History { curve: [Point { force: 0, dip: 0 }], crest_at: 0, lost_at: 0 }),
}
  claim @loss.won_back_at <= @peak
  claim @dip() <= @deepest and @buckle_force <= @peak

  // It's only below the peak while the force has yet to come back to it.
  claim if @buckle_force < @peak {
    @force() < @buckle_force - recovery_margin and @deepest > recovery_margin
  }
  claim if @loss.earlier <= recovery_margin < @loss.crest - @force() {
    @buckle_force == @loss.crest
  }

  // A dip of over 1 N falls from where it's won back, less any small loss that it took over.
  claim if @loss.earlier == 0 { @loss.won_back_at == @loss.crest }
  claim if @dip() > recovery_margin or @buckle_force < @peak {
    @loss.won_back_at - recovery_margin <= @buckle_force <= @loss.won_back_at
  }

  // The crest, and the force that a dip fell from, are what the curve says that they are.
  claim is_dip_from(@history.curve, @history.lost_at, @loss.won_back_at)
  claim if @buckle_force < @peak { is_dip_from(@history.curve, @history.lost_at, @buckle_force) }
  claim {
    spec (curve, crest_at) = (@history.curve, @history.crest_at)
    0 <= crest_at < curve.size
      and curve[crest_at] == Point { force: @loss.crest, dip: @loss.earlier }
      and every later in crest_at + 1..curve.size {
        curve[later].dip > 0 and curve[later].force < @loss.crest
      }
  }

  // No buckle that the carton has recovered from is left unreported.
  claim if @first_buckle is none
      and @deepest > recovery_margin
      and reaches(@deepest, least_buckle, @peak) {
        @force() < @buckle_force - recovery_margin and @buckle_force <= @loss.won_back_at
      }

pub fn Dips.new(threshold: Threshold) -> Dips {
  claim result.threshold == threshold and result.peak == 0 and result.dip() == 0

  Dips { threshold }
}

// The latest reading.
pub fn Dips.force(self) -> Force { @loss.force }

// How much force the carton has lost under a push, and not won back.
pub fn Dips.dip(self) -> Force { @loss.depth() }

// `push` is none if the press wasn't pushing in this tick.
pub fn Dips.observe(edit self, force: Force, push: Push?) {
  claim @force() == force and @peak == max(old @peak, force) and @threshold == old @threshold
  claim @is_giving_way == (push?.is_brisk == true and 0 < force <= old @force())

  // The dip only grows by force that's lost under a push.
  claim @dip() <= old @dip() + if push is not none { max(old @force() - force, 0) } else { 0 }

  // All of that force counts.
  claim if push is not none and force <= old @force() {
    @dip() == old @dip() + (old @force() - force)
  }

  // So in one unbroken push, the dip is simply the drop from the peak.
  claim if push is not none and old @dip() == old @peak - old @force() { @dip() == @peak - force }

  // Small dips never add up: one that was over 1 N is gone once the force is back where it began.
  claim if old @dip() > 1 and force >= old @buckle_force { @dip() <= 1 }

  // Until the force nears where they began, earlier losses all stay.
  claim @dip() >= min(old @loss.earlier, old @loss.won_back_at - force)

  // A push that ends on its load, within 1 N of its top, leaves no loss behind. Any other leaves
  // all of it, so a collapse can't hide in many small pushes.
  claim @loss.is_on_load == (push?.is_on_load == true)
  claim if push is none {
    spec was_only_lag = old @loss.is_on_load and old @loss.crest - old @force() <= 1
    spec left = if was_only_lag { old @loss.earlier } else { old @dip() }
    @dip()
      == if force <= old @force() { left } else { min(left, max(old @loss.won_back_at - force, 0)) }
  }

  // Easing off or holding still never makes a sound carton count as collapsed.
  claim if push is none and not old @has_collapsed() { not @has_collapsed() }

  // A dip that has been over 1 N and at least 1% deep, however it was interrupted, is reported once
  // the force is back within 1 N of where it fell from.
  claim if old @deepest > 1 and old @deepest.units * 100 >= old @peak.units {
    if force >= old @buckle_force - 1 { @first_buckle is not none }
  }

  claim @deepest == if force > old @peak { 0 } else { max(old @deepest, @dip()) }

  // A buckle is only reported as the force rises back to it, so a collapse never is. Its depth is a
  // dip's, so unloading never is either.
  claim if old @first_buckle is none and @first_buckle is some(buckle) {
    force > old @force()
      and force >= buckle.force - 1
      and buckle.depth == old @deepest
      and buckle.depth.units * 100 >= old @peak.units
  }

  // Its force is the one at which that dip began.
  claim @history.curve == old @history.curve + [Point { force, dip: @dip() }]
  claim if old @first_buckle is none and @first_buckle is some(buckle) and buckle.depth > 1 {
    spec curve = old @history.curve
    any top in 0..curve.size { is_dip_from(curve, top, buckle.force) }
  }

  // The first buckle stays.
  claim if old @first_buckle is not none { @first_buckle == old @first_buckle }

  // These are judged against the dip, the peak and the force as they stood, so they come first.
  has_recovered = @is_recovery(force)
  if has_recovered { @report_buckle() }
  @is_giving_way = push?.is_brisk == true and 0 < force <= @force()

  if force > @peak {
    @peak = force
    @deepest = 0
  }

  // The rest is about the dip that this reading leaves.
  @loss.follow(force, push)
  @deepest = max(@deepest, @loss.depth())
  @buckle_force = @loss.buckle_force(so_far: if has_recovered { @peak } else { @buckle_force })
  @history = proof_only(@history.followed_by(@loss))
}

// Whether this force ends the dip. One that never left the margin has to pass the peak.
fn Dips.is_recovery(self, force: Force) -> Bool {
  force > @peak or (@deepest > recovery_margin and force >= @buckle_force - recovery_margin)
}

fn Dips.report_buckle(edit self) {
  if @first_buckle is none and reaches(@deepest, least_buckle, @peak) {
    @first_buckle = Buckle { force: @buckle_force, depth: @deepest }
  }
}

pub fn Dips.has_collapsed(self) -> Bool {
  // A carton hasn't collapsed while its force is closer to the peak than the threshold.
  claim if (@peak - @force()).units * 1000 < @threshold.units * @peak.units { not result }

  // Otherwise it has, if it's giving way or its dip is that deep.
  claim if @peak > 0 and (@peak - @force()).units * 1000 >= @threshold.units * @peak.units {
    result == (@is_giving_way or @dip().units * 1000 >= @threshold.units * @peak.units)
  }

  claim if @peak == 0 { not result }

  reaches(if @is_giving_way { @peak - @force() } else { @dip() }, @threshold, @peak)
}

fn reaches(dip: Force, threshold: Threshold, peak: Force) -> Bool {
  dip > 0 and dip * 1000 >= peak * threshold.units
}
