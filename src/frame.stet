// The press's hardware: a crosshead that drives the upper plate, a load cell, and the overload
// interlock. No other module can move the crosshead, so nothing gets around the interlock.
import ./carton { Carton, Design, max_creep }
import ./units { Deflection, Force, Mm, Newtons, Position, stroke }

// In N/mm. The frame is a spring too, so the plate goes less far than the crosshead does.
pub const stiffness = 10_000

// The furthest that the crosshead goes in one tick, which makes 600 mm/min.
pub const max_travel: Mm = 0.1

pub type Limit = Newtons where 1 <= it <= 10_000

pub type Frame {
  pub readonly position: Position = 0,
  pub readonly force: Force = 0,
  pub readonly limit: Limit = 10_000,
  pub readonly is_overloaded: Bool = false,
  pub readonly carton: Carton,
}
  // A force that's over the limit has always tripped the interlock.
  claim if @force > @limit { @is_overloaded }

  // The limit stays as it was set.
  claim every method except [set_limit] { @limit == old @limit }

  // Nothing else trips it, and only a reset clears it.
  claim every method {
    if @is_overloaded { old @is_overloaded or @force > @limit }
  }
  claim every method except [reset] {
    if old @is_overloaded { @is_overloaded }
  }

  // An overloaded press never goes further down.
  claim every method {
    if old @is_overloaded { @position <= old @position }
  }

  // The force never rises while the crosshead stands still.
  claim every method {
    if @position == old @position { @force <= old @force }
  }

  // The carton has dented under the present reading.
  claim @has_borne(@force, @deflection())

  // But it has only relaxed by one tick's creep since that reading.
  claim if @force > 0 {
    @position > 0
      and @carton.elastic_force(@deflection())
        >= @force.units * 1000 - @carton.force_over(max_creep)
  }

// Whether the carton has dented enough to account for this reading. Besides the carton's own
// rounding, that allows for a deflection that's a nanometre past the plate. It's true of each
// reading as it's taken, and stays true, since a dent never comes out.
pub spec fn Frame.has_borne(self, force: Force, deflection: Mm) -> Bool {
  spec allowance = @carton.rounding() + @carton.force_over(0.000001)
  @carton.elastic_force(deflection) <= force.units * 1000 + allowance
}

// Whether the deflection is at `plate`, or up to 2 nm past it. One nanometre is because the plate
// only stops at whole ones. The other is flex that's left out when a still crosshead keeps its
// reading.
pub spec fn Frame.is_near(self, plate: Position) -> Bool { 0 <= @deflection() - plate <= 0.000002 }

// Whether the reading is the most that this carton can bear at the deflection.
pub spec fn Frame.is_at_strength(self, carton: Carton) -> Bool {
  any plate: Position { @is_near(plate) and carton.strength_at(plate) == @force }
}

// Whether the crosshead would have to come down at 1.8 mm/min or more, to get here in one tick.
pub spec fn Frame.is_briskly_below(self, earlier: Position) -> Bool {
  @position - earlier >= 0.0003
}

pub fn Frame.new(design: Design) -> Frame { Frame { carton: Carton(design) } }

// Spends one tick moving as much of `travel` as the press can. Down is positive.
pub fn Frame.drive(edit self, travel: Mm) {
  // Backing off is always allowed, and only the motor's speed and the top of the stroke limit it.
  claim if travel <= 0 {
    @position == max(old @position + max(travel, -max_travel), 0)
  }

  claim if travel > 0 and not old @is_overloaded {
    @position == min(old @position + min(travel, max_travel), stroke)
  }

  // The deflection is the carton's: squeezed that far, it gives the force that's read.
  claim if @position != old @position or @force != old @force {
    any plate: Position { @is_near(plate) and (old @carton).force_at(plate) == @force }
  }

  // A reading that stays as it was may be between the forces at two such places.
  claim any plate: Position { @is_near(plate) and (old @carton).force_at(plate) >= @force }
  claim any plate: Position { @is_near(plate) and (old @carton).force_at(plate) <= @force }

  // That force is no more than a spring of the carton's stiffness would give.
  claim if @force > 0 {
    @force.units * 1000 <= (old @carton).elastic_force(@deflection())
  }

  // Relaxing can't keep the force from rising at 1.8 mm/min, so then the carton can bear no more.
  claim if @is_briskly_below(old @position) and @force <= old @force and old @force > 0 {
    @is_at_strength(old @carton)
  }

  // Nor can it make the force fall once the crosshead comes down by more than any carton creeps.
  claim if @position - old @position > max_creep and @force < old @force {
    @is_at_strength(old @carton)
  }

  claim @carton.design == old @carton.design and @carton.dent >= old @carton.dent

  started_at = @position
  most_down: Mm = if @is_overloaded { 0 } else { max_travel }
  @position = (@position + travel.clamp(-max_travel, most_down)).clamp(0, stroke)

  plate = plate_position(@carton, @position)
  force = @carton.force_at(plate)

  // Under a crosshead that stands still, the plate follows a creeping carton by whole nanometres.
  // If that seems to add force, it has really gone less than one, and the reading stays.
  if @position != started_at or force < @force { @force = force }
  prove if force > @force { @carton.force_at(max(@deflection() - 0.000002, 0)) <= @force }
  @carton.bear(plate)
  if @force > @limit { @is_overloaded = true }
}

// Finds where the plate really is, which is where the carton's deflection and the frame's flex add
// up to the crosshead's travel. No carton softens as steeply as the frame is stiff, so there's just
// one such place.
fn plate_position(carton: Carton, crosshead: Position) -> Position {
  claim 0 <= crosshead - flex(carton.force_at(result)) - result <= 0.000001

  var low: Position = 0, high: Position = crosshead
  while low < high {
    // The plate can be at `low`.
    invariant low <= high <= crosshead and low + flex(carton.force_at(low)) <= crosshead

    // It can't be just past `high`.
    invariant if high < crosshead {
      high + Mm.units(1) + flex(carton.force_at(high + Mm.units(1))) > crosshead
    }

    middle = Mm.units((low.units + high.units + 1) / 2)
    if middle + flex(carton.force_at(middle)) <= crosshead {
      low = middle
    } else {
      high = middle - Mm.units(1)
    }
  }

  proof if low < crosshead { carton.has_no_jump(low) }
  low
}

fn flex(force: Force) -> Mm { units.give(force, stiffness) }

// The carton's deflection, as the press works it out from its two sensors.
pub fn Frame.deflection(self) -> Deflection {
  // The frame flexes by 1 mm for each 10,000 N, which is a nanometre for each whole 0.01 N.
  claim result.units == @position.units - @force.units / 10

  @position - flex(@force)
}

pub fn Frame.set_limit(edit self, limit: Limit) {
  @limit = limit
  if @force > limit { @is_overloaded = true }
}

// Clears an overload, unless the force is still over the limit.
pub fn Frame.reset(edit self) { @is_overloaded = @force > @limit }

pub fn Frame.load(edit self, design: Design) {
  require @position == 0

  @carton = Carton(design)
}
