// The control loop, which works out how far to move the crosshead in each tick of a ramp or a hold.
// Like a real one, it knows only what the press's sensors read, and not which carton is in it.
import ./carton
import ./frame { Limit }
import ./units { Force, Mm, MmPerMinute, Newtons, NewtonsPerSecond, Position, Seconds, tick }

pub type Load = Newtons where 0 <= it <= 10_000
pub type Speed = MmPerMinute where 0.001 <= it <= 600
pub type LoadRate = NewtonsPerSecond where 0.001 <= it <= 5000
pub type Period = Seconds where tick <= it <= 31_536_000

pub type Mode = position | force

// One stretch of a test, in one mode and one direction.
pub type Leg =
  | ramp_position(to: Position, speed: Speed)
  | ramp_force(to: Load, rate: LoadRate)
  | hold(mode: Mode, period: Period)

// A force counts as reached this close to its target. Creep keeps it up to 0.6 N short.
const force_tolerance: Newtons = 1

// The loop assumes the stiffest carton, in series with the frame, so that it only overshoots by
// rounding.
const assumed_stiffness =
  (carton.max_stiffness * frame.stiffness).ceil_div(carton.max_stiffness + frame.stiffness)

// The loop aims this far below the limit, so that no rounding can take a reading over it.
const limit_margin: Newtons = 0.01

pub type Servo {
  pub readonly leg: Leg,

  // Whether the leg is meant to press on the carton, and not to ease off or stand still.
  pub readonly squeezes: Bool,

  // The force that the loop is aiming for in this tick, if it controls force.
  pub readonly setpoint: Force,

  elapsed: Seconds = 0,

  // The part of a ramp's progress that's still too small to apply.
  remainder: Remainder = 0,
}
  // A force ramp squeezes on its way up to its target, and of the holds, only one of force does.
  claim match @leg {
    :ramp_position(_, _) => true
    :ramp_force(to, _) => if @squeezes { @setpoint <= to } else { @setpoint >= to }
    :hold(mode, _) => @squeezes == (mode is :force)
  }

  claim every method { @leg == old @leg and @squeezes == old @squeezes }

// A position ramp squeezes on its way down to its target.
pub spec fn Servo.is_on_course(self, position: Position) -> Bool {
  if @leg is :ramp_position(to, _) { @squeezes == (position < to) }
}

type Remainder = Int where 0 <= it < units.ticks_per_minute

// A leg starts from where the press is, so that a change of mode causes no jolt.
pub fn Servo.new(leg: Leg, position: Position, force: Force) -> Servo {
  claim result.leg == leg and result.setpoint == force and result.is_on_course(position)
  claim if leg is :ramp_force(to, _) { result.squeezes == (to > force) }

  squeezes = match leg {
    :ramp_position(to, _) => to > position
    :ramp_force(to, _) => to > force
    :hold(mode, _) => mode is :force
  }

  Servo { leg, squeezes, setpoint: force }
}

// Starts the next leg. It keeps a setpoint that was reached, so that the next ramp goes on from
// 500 N, and not the 499 N at which this one ended. A force hold keeps even one that the carton has
// sunk away from.
pub fn Servo.followed_by(self, leg: Leg, position: Position, force: Force) -> Servo {
  claim result.leg == leg and result.is_on_course(position)
  claim if leg is :hold(:force, _) and @controls_force() {
    result.setpoint == @setpoint
  } else {
    (result.setpoint - force).abs() <= 1
  }

  keeps_setpoint = if leg is :hold(:force, _) { @controls_force() } else { @is_on_load(force) }
  Servo(leg, position, if keeps_setpoint { @setpoint } else { force })
}

pub fn Servo.controls_force(self) -> Bool {
  claim result == (@leg is not :ramp_position(_, _) and @leg is not :hold(:position, _))

  @leg is :ramp_force(_, _) | :hold(:force, _)
}

// Whether the carton bears the force that the loop is aiming for.
pub fn Servo.is_on_load(self, force: Force) -> Bool {
  @controls_force() and (@setpoint - force).abs() <= force_tolerance
}

// How far down the crosshead should go in the next tick.
pub fn Servo.next_travel(edit self, position: Position, force: Force) -> Mm {
  // A ramp only ever heads for its target, and a hold keeps what it has.
  claim match @leg {
    :ramp_position(to, _) => min(position, to) <= position + result <= max(position, to)
    :ramp_force(to, _) => min(old @setpoint, to) <= @setpoint <= max(old @setpoint, to)
    :hold(mode, _) => @setpoint == old @setpoint and if mode is :position { result == 0 }
  }

  match @leg {
    :ramp_position(to, speed) => {
      stride = Mm.units(@share_of_tick(per_minute: speed.units * 1000))
      (to - position).clamp(-stride, stride)
    }
    :ramp_force(to, rate) => {
      // The setpoint waits for a force that's lagging, as it does in thin air or in a buckle.
      // Otherwise it would run far ahead, and the plate would slam into the carton.
      lead = if @squeezes { @setpoint - force } else { force - @setpoint }
      if lead < max_lead(rate) {
        stride = Newtons.units(@share_of_tick(per_minute: rate.units * 60))
        @setpoint += (to - @setpoint).clamp(-stride, stride)
      }

      @travel_to_setpoint(force)
    }
    :hold(mode, _) => {
      @elapsed = units.after_tick(@elapsed)
      if mode is :force { @travel_to_setpoint(force) } else { 0 }
    }
  }
}

// Cuts a tick's travel short if it could take the force over a limit that the leg's load is within.
pub fn Servo.keep_within(self, limit: Limit, travel: Mm, force: Force) -> Mm {
  load: Force = if @leg is :ramp_force(to, _) { to } else { @setpoint }
  if not @controls_force() or load > limit { return travel }

  room = limit - limit_margin - force
  min(travel, Mm.units((room.units * 1000).floor_div(assumed_stiffness)))
}

// Lets a falling force ramp go on from a force that has got ahead of it. That's for a press that
// may not follow a relaxing carton down, and would otherwise lunge after it once it may.
pub fn Servo.ease_to(edit self, force: Force) {
  if @leg is :ramp_force(to, _) and not @squeezes { @setpoint = force.clamp(to, @setpoint) }
}

// Half a second of the ramp, and enough besides to get a slow ramp through the slack.
fn max_lead(rate: LoadRate) -> Newtons { Newtons.units(rate.units / 2) + 10 }

fn Servo.share_of_tick(edit self, per_minute: Size) -> Size {
  total = per_minute + @remainder
  @remainder = total % units.ticks_per_minute
  total / units.ticks_per_minute
}

fn Servo.travel_to_setpoint(self, force: Force) -> Mm {
  Mm.units((@setpoint - force).units * 1000 / assumed_stiffness)
}

// Even a ramp that eases off has to push if the carton sinks away from under it.
pub fn Servo.has_to_push(self, force: Force) -> Bool {
  @squeezes or (@controls_force() and force < @setpoint - force_tolerance)
}

pub fn Servo.is_done(self, position: Position, force: Force) -> Bool {
  match @leg {
    :ramp_position(to, _) => position == to
    :ramp_force(to, _) => @setpoint == to and @is_on_load(force)
    :hold(_, period) => @elapsed >= period
  }
}
