// One test: it follows a plan's steps a tick at a time, and decides when it's over.
part run_terms, proofs/run

import ./dips { Dips, Threshold }
import ./effort { Effort, Motion, Push }
import ./frame { Frame, Limit }
import ./gauge { Gauge, Reading }
import ./servo { Leg, Period, Servo }
import ./units { Mm, Seconds, after_tick, stroke }

pub type Repeats = Int where 1 <= it <= 1_000_000
pub type Step = once(Leg) | cycle(there: Leg, back: Leg, times: Repeats)

fn Step.leg(self, index: Size) -> Leg? {
  match self {
    :once(leg) if index == 0 => leg
    :cycle(there, back, times) if index < 2 * times => if index % 2 == 0 { there } else { back }
    else => none
  }
}

pub data Settings {
  threshold: Threshold = 20,
  interval: Period = 0.1,  // between samples
}

pub data Plan { steps: List<Step>, settings: Settings = Settings {} } where steps.size > 0

pub type Ending = completed | collapse | overload | end_of_stroke | stopped

pub type Run {
  pub readonly plan: Plan,
  pub readonly step: Size = 0,
  leg: Size = 0,
  pub readonly servo: Servo,
  pub readonly time: Seconds = 0,
  pub readonly dips: Dips,
  pub readonly gauge: Gauge,
  pub readonly peak_deflection: Mm,
  pub readonly ending: Ending? = none,
}
  claim @step < @plan.steps.size
  claim @dips.threshold == @plan.settings.threshold

  // A test only ends in a collapse if its last force is below its peak by the chosen threshold.
  claim if @ending == :collapse { @is_threshold_below_peak() }

  // No test goes on after a collapse, or ends in one that the curve doesn't show.
  claim if @ending is none { not @dips.has_collapsed() }
  claim if @ending == :collapse { @dips.has_collapsed() }

// The test has kept up with the press: nothing else has moved it, and all that the test has read
// came from the carton that's in it.
pub spec fn Run.is_following(self, frame: Frame) -> Bool {
  @dips.force() == frame.force
    and @servo.is_on_course(frame.position)
    and @gauge.is_within(frame.carton.design.stiffness)
    and every point in @gauge.curve {
      frame.has_borne(point.reading.force, point.reading.deflection)
    }
}

pub fn Run.new(take plan: Plan, frame: Frame) -> Run {
  // The curve begins at the press's present readings.
  claim result.dips.force() == frame.force and result.dips.peak == frame.force
  claim result.peak_deflection == frame.deflection() and result.is_following(frame)
  claim result.dips.dip() == 0 and result.dips.first_buckle is none
  claim result.servo.setpoint == frame.force
  claim identical(result.gauge, Gauge(frame.force, frame.deflection()))

  first_leg = plan.steps[0].leg(0) else panic("every step has a leg")
  var dips = Dips(plan.settings.threshold)
  dips.observe(frame.force, push: none)
  servo = Servo(first_leg, frame.position, frame.force)
  gauge = Gauge(frame.force, frame.deflection())
  Run { plan, servo, dips, gauge, peak_deflection: frame.deflection() }
}

// Moves the press for one tick, and judges what it reads. run_terms.stet defines the claims' terms.
pub fn Run.tick(edit self, edit frame: Frame) {
  require @ending is none
  proved require @is_following(frame)

  // Figures: they're the press's own readings, and the stiffness is never steeper than the carton.
  claim if @ending is none { @is_following(frame) }
  claim @dips.force() == frame.force and @dips.peak == max(old @dips.peak, frame.force)
  claim @peak_deflection
    == if frame.force > old @dips.peak { frame.deflection() } else { old @peak_deflection }
  claim @gauge.is_within(frame.carton.design.stiffness)

  // Overload: it ends the test at once, and no force that's within the limit causes one. An
  // overloaded press builds up no load to put on later, so a reset is never a jolt.
  claim if overloads(old frame, frame) { @ending == :overload }
  claim if asks_at_most(old @servo, frame.limit) { not overloads(old frame, frame) }
  claim if frame.is_overloaded and @ending is none and @servo.controls_force() {
    @servo.setpoint <= frame.force + 1
  }

  // Dips: what I take off myself never counts, and nor does relaxing in a brisk ramp. What the
  // carton loses under the crosshead always does.
  claim if is_my_doing(old @servo, old frame, frame) {
    @dips.dip() <= old @dips.dip() and @ending != :collapse
  }

  claim if is_brisk_ramp(old @servo.leg) {
    @dips.dip() <= old @dips.dip() or frame.is_at_strength(old frame.carton)
  }

  claim if is_sure_loss(old @servo, old frame, frame) {
    @dips.dip() == old @dips.dip() + (old frame.force - frame.force)
  }

  // Collapse: it ends the test at once, and no test goes on crushing a carton that has lost the
  // threshold, however it lost it. A carton only gives way if it really can bear no more.
  claim if @dips.has_collapsed() { @has_ended_in_collapse(frame) }
  claim if crushes(old frame, frame) and @is_threshold_below_peak() {
    @has_ended_in_collapse(frame)
  }

  claim if @dips.is_giving_way { frame.is_at_strength(old frame.carton) }

  // The plan: a ramp is only left at its target, and a force hold keeps the load that it's handed.
  // Any other leg starts from where the press is, so it knows which way it's going.
  claim if @step != old @step or @leg != old @leg or @ending == :completed {
    is_on_target(old @servo, frame)
  }

  claim if @ending is none and @servo.leg is :hold(:force, _) {
    @servo.setpoint == load_to_hold(old @servo, frame)
  }

  claim every Servo.new(leg, position, force) returned _ {
    position == frame.position and (leg is :hold(:force, _) or -1 <= force - frame.force <= 1)
  }

  // The dips and the gauge: each sees the tick once, with its readings and what the press was
  // doing.
  claim Servo.next_travel.calls.size == 1
  claim Dips.observe.calls.size == 1 and Gauge.observe.calls.size == 1
  claim before Dips.observe(dips) { identical(dips, old @dips) }
  claim before Gauge.observe(gauge) { identical(gauge, old @gauge) }
  claim every Servo.next_travel(servo) returned _ {
    every Dips.observe(dips, force, push) returned _ {
      identical(dips, @dips) and force == frame.force and is_push_in(push, servo, old frame, frame)
    }
  }

  claim every Servo.next_travel(servo) returned _ {
    every Gauge.observe(gauge, force, deflection, is_unloading) returned _ {
      identical(gauge, @gauge)
        and force == frame.force
        and deflection == frame.deflection()
        and is_unloading == unloads(servo, old frame, frame)
    }
  }

  was_overloaded = frame.is_overloaded
  started_at = frame.position
  var travel = @servo.next_travel(frame.position, frame.force)
  if not was_overloaded {
    travel = @servo.keep_within(frame.limit, travel, frame.force)
  }

  frame.drive(travel)
  prove if asks_at_most(old @servo, frame.limit) and not was_overloaded { not frame.is_overloaded }
  @time = after_tick(@time)
  motion = Motion { asked: travel, moved: frame.position - started_at, was_overloaded }
  effort = Effort(@servo, motion, frame.force)

  spec reading = Reading { force: frame.force, deflection: frame.deflection() }
  prove every point in @gauge.curve {
    frame.has_borne(point.reading.force, point.reading.deflection)
      and (frame.force == 0 or point.reading.is_spring_to(reading, frame.carton.design.stiffness))
  } by {
    stays_borne(old frame, frame, point.reading)
  }

  @gauge.observe(frame.force, frame.deflection(), effort.is_unloading)
  prove @gauge.is_within(frame.carton.design.stiffness)
  if frame.force > @dips.peak { @peak_deflection = frame.deflection() }
  @dips.observe(frame.force, effort.push)

  // A test that begins overloaded may go on for as long as it's backing off.
  if frame.is_overloaded { @servo.ease_to(frame.force) }
  if frame.is_overloaded and (@servo.has_to_push(frame.force) or not was_overloaded) {
    @ending = :overload
  } else if @dips.has_collapsed() {
    @ending = :collapse
  } else if started_at == stroke and travel > 0 {
    @ending = :end_of_stroke
  } else if @servo.is_done(frame.position, frame.force) {
    @begin_next_leg(frame)
  }
}

fn Run.begin_next_leg(edit self, frame: Frame) {
  @leg += 1
  if @plan.steps[@step].leg(@leg) is none and @step + 1 < @plan.steps.size {
    @step += 1
    @leg = 0
  }

  if @plan.steps[@step].leg(@leg) is some(leg) {
    @servo = @servo.followed_by(leg, frame.position, frame.force)
  } else {
    @ending = :completed
  }
}

pub fn Run.stop(edit self) {
  // Stopping changes nothing that the test has found.
  claim identical(self, Run { ..old self, ending: old @ending else :stopped })

  if @ending is none { @ending = :stopped }
}
