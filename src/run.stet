// One test: it follows a plan's steps a tick at a time, and decides when it's over.
import ./dips { Dips, Threshold }
import ./effort { Effort, Motion }
import ./frame { Frame, Limit }
import ./gauge { Gauge, Reading }
import ./servo { Leg, Period, Servo }
import ./units { Mm, Seconds, after_tick, stroke }

pub type Repeats = Int where 1 <= it <= 1_000_000
pub type Step = once(Leg) | cycle(there: Leg, back: Leg, times: Repeats)

fn Step.leg(self, index: Size) -> Leg? {
  match self {
    :once(leg) if index == 0 => leg
    :cycle(there, back, times) if index < 2 * times => if index % 2 == 0 { there } else { back }
    else => none
  }
}

pub data Settings {
  threshold: Threshold = 20,
  interval: Period = 0.1,  // between samples
}

pub data Plan { steps: List<Step>, settings: Settings = Settings {} } where steps.size > 0

pub type Ending = completed | collapse | overload | end_of_stroke | stopped

pub type Run {
  pub readonly plan: Plan,
  pub readonly step: Size = 0,
  leg: Size = 0,
  pub readonly servo: Servo,
  pub readonly time: Seconds = 0,
  pub readonly dips: Dips,
  pub readonly gauge: Gauge,
  pub readonly peak_deflection: Mm,
  pub readonly ending: Ending? = none,
}
  claim @step < @plan.steps.size
  claim @dips.threshold == @plan.settings.threshold

  // A test only ends in a collapse if its last force is below its peak by the chosen threshold.
  claim if @ending == :collapse {
    (@dips.peak - @dips.force()).units * 1000 >= @plan.settings.threshold.units * @dips.peak.units
  }

  // No test goes on after a collapse, or ends in one that the curve doesn't show.
  claim if @ending is none { not @dips.has_collapsed() }
  claim if @ending == :collapse { @dips.has_collapsed() }

// The test has kept up with the press: nothing else has moved it, and all that the test has read
// came from the carton that's in it.
pub spec fn Run.is_following(self, frame: Frame) -> Bool {
  @dips.force() == frame.force
    and @servo.is_on_course(frame.position)
    and @gauge.is_within(frame.carton.design.stiffness)
    and every point in @gauge.curve {
      frame.has_borne(point.reading.force, point.reading.deflection)
    }
}

// Whether the leg is a force ramp or hold whose load is no more than this.
spec fn asks_at_most(servo: Servo, limit: Limit) -> Bool {
  match servo.leg {
    :ramp_position(_, _) => false
    :ramp_force(to, _) => to <= limit
    :hold(mode, _) => mode is :force and servo.setpoint <= limit
  }
}

// Whether a tick that took the press from `before` to `after` counts as pushing. `servo` has the
// tick's leg and setpoint. Under force control, a force that's over 0.003 N above the setpoint
// sends the crosshead up, as does one within 0.01 N of a limit that the load is within. A ramp that
// eases off only pushes if the carton sinks over 1 N below it. A brisk position ramp doesn't push
// in a last tick that creep could outrun.
spec fn pushes(servo: Servo, before: Frame, after: Frame) -> Bool {
  goes_up = before.force > servo.setpoint + 0.003
    or (asks_at_most(servo, before.limit) and before.force > before.limit - 0.01)
  not before.is_overloaded and match servo.leg {
    :ramp_position(to, speed) => to - before.position > if speed >= 1.8 { 0.000167 } else { 0 }
    :ramp_force(_, _) => not goes_up and (servo.squeezes or after.force < servo.setpoint - 1)
    :hold(mode, _) => mode is :force and not goes_up
  }
}

// Whether it counts as unloading.
spec fn unloads(servo: Servo, before: Frame, after: Frame) -> Bool {
  match servo.leg {
    :ramp_position(_, _) => after.position < before.position
    :ramp_force(_, _) => not servo.squeezes
    :hold(_, _) => false
  }
}

pub fn Run.new(take plan: Plan, frame: Frame) -> Run {
  // The curve begins at the press's present readings.
  claim result.dips.force() == frame.force and result.dips.peak == frame.force
  claim result.peak_deflection == frame.deflection() and result.is_following(frame)
  claim result.dips.dip() == 0 and result.dips.first_buckle is none
  claim result.servo.setpoint == frame.force
  claim identical(result.gauge, Gauge(frame.force, frame.deflection()))

  first_leg = plan.steps[0].leg(0) else panic("every step has a leg")
  var dips = Dips(plan.settings.threshold)
  dips.observe(frame.force, push: none)
  servo = Servo(first_leg, frame.position, frame.force)
  gauge = Gauge(frame.force, frame.deflection())
  Run { plan, servo, dips, gauge, peak_deflection: frame.deflection() }
}

pub fn Run.tick(edit self, edit frame: Frame) {
  require @ending is none
  proved require @is_following(frame)

  claim if @ending is none { @is_following(frame) }

  // The curve that's judged is the load cell's.
  claim @dips.force() == frame.force and @dips.peak == max(old @dips.peak, frame.force)

  // The peak's deflection is the carton's, in the first tick that read that force.
  claim @peak_deflection
    == if frame.force > old @dips.peak { frame.deflection() } else { old @peak_deflection }

  // The stiffness is never over 0.1% steeper than the carton's own.
  claim if @gauge.steepest is some(figure) {
    figure.units * 100 <= frame.carton.design.stiffness * 1001
  }

  // An overload ends the test in the tick that it happens.
  claim if frame.is_overloaded and not old frame.is_overloaded { @ending == :overload }

  // Asking for a force that's within the limit never overloads the press, whatever the carton.
  claim if asks_at_most(old @servo, frame.limit) and not old frame.is_overloaded {
    not frame.is_overloaded
  }

  // An overloaded press never builds up a load that it's waiting to put on, so no reset is a jolt.
  claim if frame.is_overloaded and @ending is none and @servo.controls_force() {
    @servo.setpoint <= frame.force + 1
  }

  // Force that I take off myself is never a dip or a collapse: not as the crosshead rises, or is
  // told to stand still, and not while the force keeps up with a ramp that eases it off.
  claim {
    spec is_my_doing = frame.position < old frame.position or match old @servo.leg {
      :ramp_position(to, _) => to <= old frame.position
      :ramp_force(to, _) => to < old @servo.setpoint and frame.force >= old @servo.setpoint - 1
      :hold(mode, _) => mode is :position
    }

    if is_my_doing { @dips.dip() <= old @dips.dip() and @ending != :collapse }
  }

  // Force that the carton loses as the crosshead comes down on it always counts, unless a ramp is
  // easing the load off, and the force is no more than 1 N below where that ramp has got to. Nor
  // does it count if a brisk position ramp has no further to go than a carton can creep in a tick.
  claim if frame.position > old frame.position and frame.force <= old frame.force {
    spec may_be_easing = old @servo.leg is :ramp_force(to, rate)
      and to <= old @servo.setpoint
      and frame.force.units >= old @servo.setpoint.units - rate.units.ceil_div(100) - 1000
    spec may_be_relaxing = old @servo.leg is :ramp_position(to, speed)
      and speed >= 1.8
      and to - old frame.position <= 0.000167
    may_be_easing
      or may_be_relaxing
      or @dips.dip() == old @dips.dip() + (old frame.force - frame.force)
  }

  // No test goes on crushing a carton that has lost the threshold, however and whenever it lost it.
  // It's being crushed if the crosshead comes down at 1.8 mm/min or more, and it bears no more.
  claim if frame.position - old frame.position >= 0.0003 and 0 < frame.force <= old frame.force {
    spec lost = @dips.peak - frame.force
    if lost.units * 1000 >= @plan.settings.threshold.units * @dips.peak.units {
      @ending == :collapse or (@ending == :overload and frame.is_overloaded)
    }
  }

  // A carton is only said to give way if it really can bear no more.
  claim if @dips.is_giving_way { frame.is_at_strength(old frame.carton) }

  // Relaxing is never a dip in a position ramp of 1.8 mm/min or more, however short. There, a dip
  // only grows if the carton really can bear no more.
  claim if old @servo.leg is :ramp_position(_, speed) and speed >= 1.8 {
    @dips.dip() <= old @dips.dip() or frame.is_at_strength(old frame.carton)
  }

  // A collapse ends the test in its own tick. It's called one, unless the press is overloaded.
  claim if @dips.has_collapsed() {
    @ending == :collapse or (@ending == :overload and frame.is_overloaded)
  }

  // The dips and the gauge each see the tick once, with its readings and what the press was doing.
  claim Servo.next_travel.calls.size == 1
  claim Dips.observe.calls.size == 1 and Gauge.observe.calls.size == 1
  claim before Dips.observe(dips) { identical(dips, old @dips) }
  claim before Gauge.observe(gauge) { identical(gauge, old @gauge) }
  claim every Servo.next_travel(servo) returned _ {
    every Dips.observe(dips, force, push) returned _ {
      identical(dips, @dips)
        and force == frame.force
        and (push is not none) == pushes(servo, old frame, frame)
        and if push is some(kind) {
          kind.is_on_load == (servo.controls_force() and -1 <= servo.setpoint - force <= 1)
            and kind.is_brisk == (frame.position - old frame.position >= 0.0003)
        }
    }
  }

  claim every Servo.next_travel(servo) returned _ {
    every Gauge.observe(gauge, force, deflection, is_unloading) returned _ {
      identical(gauge, @gauge)
        and force == frame.force
        and deflection == frame.deflection()
        and is_unloading == unloads(servo, old frame, frame)
    }
  }

  // A test never leaves a ramp short of its target, or past it.
  claim if @step != old @step or @leg != old @leg or @ending == :completed {
    match old @servo.leg {
      :ramp_position(to, _) => frame.position == to
      :ramp_force(to, _) => -1 <= frame.force - to <= 1
      :hold(_, _) => true
    }
  }

  // A force hold keeps the load of a force step before it, whatever the carton bears just then.
  // After a position step, it keeps the force as it is.
  claim if @ending is none and @servo.leg is :hold(:force, _) {
    @servo.setpoint == match old @servo.leg {
      :ramp_force(to, _) => to
      :hold(:force, _) => old @servo.setpoint
      :ramp_position(_, _) | :hold(:position, _) => frame.force
    }
  }

  // Any other leg starts from where the press is, so it knows which way it's going.
  claim every Servo.new(leg, position, force) returned _ {
    position == frame.position and (leg is :hold(:force, _) or -1 <= force - frame.force <= 1)
  }

  was_overloaded = frame.is_overloaded
  started_at = frame.position
  var travel = @servo.next_travel(frame.position, frame.force)
  if not was_overloaded {
    travel = @servo.keep_within(frame.limit, travel, frame.force)
  }

  frame.drive(travel)
  prove if asks_at_most(old @servo, frame.limit) and not was_overloaded { not frame.is_overloaded }
  @time = after_tick(@time)
  motion = Motion { asked: travel, moved: frame.position - started_at, was_overloaded }
  effort = Effort(@servo, motion, frame.force)

  spec reading = Reading { force: frame.force, deflection: frame.deflection() }
  prove every point in @gauge.curve {
    frame.has_borne(point.reading.force, point.reading.deflection)
      and (frame.force == 0 or point.reading.is_spring_to(reading, frame.carton.design.stiffness))
  } by {
    stays_borne(old frame, frame, point.reading)
  }

  @gauge.observe(frame.force, frame.deflection(), effort.is_unloading)
  prove @gauge.is_within(frame.carton.design.stiffness)
  if frame.force > @dips.peak { @peak_deflection = frame.deflection() }
  @dips.observe(frame.force, effort.push)

  // A test that begins overloaded may go on for as long as it's backing off.
  if frame.is_overloaded { @servo.ease_to(frame.force) }
  if frame.is_overloaded and (@servo.has_to_push(frame.force) or not was_overloaded) {
    @ending = :overload
  } else if @dips.has_collapsed() {
    @ending = :collapse
  } else if started_at == stroke and travel > 0 {
    @ending = :end_of_stroke
  } else if @servo.is_done(frame.position, frame.force) {
    @begin_next_leg(frame)
  }
}

// A dent only deepens, so the force can't have risen more than a spring's from an earlier reading.
proof fn stays_borne(before: Frame, after: Frame, earlier: Reading) {
  require before.has_borne(earlier.force, earlier.deflection)
  require after.carton.design == before.carton.design and after.carton.dent >= before.carton.dent
  require after.force == 0
    or after.force.units * 1000 <= before.carton.elastic_force(after.deflection())

  spec now = Reading { force: after.force, deflection: after.deflection() }
  claim after.has_borne(earlier.force, earlier.deflection)
  claim after.force == 0 or earlier.is_spring_to(now, after.carton.design.stiffness)
}

fn Run.begin_next_leg(edit self, frame: Frame) {
  @leg += 1
  if @plan.steps[@step].leg(@leg) is none and @step + 1 < @plan.steps.size {
    @step += 1
    @leg = 0
  }

  if @plan.steps[@step].leg(@leg) is some(leg) {
    @servo = @servo.followed_by(leg, frame.position, frame.force)
  } else {
    @ending = :completed
  }
}

pub fn Run.stop(edit self) {
  // Stopping changes nothing that the test has found.
  claim identical(self, Run { ..old self, ending: old @ending else :stopped })

  if @ending is none { @ending = :stopped }
}
