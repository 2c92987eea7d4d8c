// Keeps count of the force that a carton has lost, and not won back, which is a dip's depth.
//
// Force also falls when the press eases off, or holds still while the carton relaxes. That says
// nothing about the carton's strength, so a dip is only the force that's lost while the press
// pushes. A dip that's interrupted is taken up again by the next push.
//
// Under force control, creep keeps the force a little short of the load. That looks like the start
// of a dip, so it's dropped if the push ends with the carton still bearing its load.
import ./effort { Push }
import ./units { Force, Newtons }

// A steady load only brings the force back to about where it was, so this close is back.
pub const recovery_margin: Newtons = 1

pub type Loss {
  // The latest reading.
  pub readonly force: Force = 0,

  // Whether that was within 1 N of a load that the press was pushing for.
  pub readonly is_on_load: Bool = false,

  // The highest force of the present push.
  pub readonly crest: Force = 0,

  // What earlier pushes lost, and the carton hasn't won back.
  pub readonly earlier: Force = 0,

  // The force at which nothing is lost any more.
  pub readonly won_back_at: Force = 0,
} where force <= crest and crest + earlier <= won_back_at

pub fn Loss.new() -> Loss { Loss {} }

pub fn Loss.depth(self) -> Force { @earlier + @fall() }

// What the present push has lost.
fn Loss.fall(self) -> Force { @crest - @force }

pub fn Loss.follow(edit self, force: Force, push: Push?) {
  // What a push leaves behind goes by its own last reading, so this comes first.
  carried = if push is none { @left_by_push() } else { @earlier }

  @crest = if push is none { force } else { max(@crest, force) }
  @force = force
  @is_on_load = push?.is_on_load == true

  // The new crest wins back what it can, and only then is it known where the loss starts.
  @won_back_at = max(@won_back_at, @crest)
  @earlier = min(carried, @won_back_at - @crest)
  if @starts_at_crest() { @won_back_at = @crest + @earlier }
}

// A fall that was only the force's lag behind its load is dropped.
fn Loss.left_by_push(self) -> Force {
  if @is_on_load and @fall() <= recovery_margin { @earlier } else { @depth() }
}

// A fall starts a dip of its own, unless it takes up one that was interrupted.
fn Loss.is_own_dip(self) -> Bool { @earlier <= recovery_margin < @fall() }

pub fn Loss.starts_at_crest(self) -> Bool { @is_own_dip() or @earlier == 0 }

// The force that the dip fell from. A loss of 1 N or less leaves that as it was.
pub fn Loss.buckle_force(self, so_far: Force) -> Force {
  if @is_own_dip() { return @crest }
  if @depth() > recovery_margin { min(so_far, @won_back_at) } else { so_far }
}
