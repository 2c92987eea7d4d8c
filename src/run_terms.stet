// The terms of a run's claims. They have their own numbers, and not the constants of the code that
// they check, so that one slip can't change both. `before` and `after` are the press on either
// side of a tick.
part of run

// ## Overload

spec fn overloads(before: Frame, after: Frame) -> Bool {
  after.is_overloaded and not before.is_overloaded
}

// Whether the leg is a force ramp or hold whose load is no more than this.
spec fn asks_at_most(servo: Servo, limit: Limit) -> Bool {
  match servo.leg {
    :ramp_position(_, _) => false
    :ramp_force(to, _) => to <= limit
    :hold(mode, _) => mode is :force and servo.setpoint <= limit
  }
}

// ## Dips

// Whether any force that came off was taken off: the crosshead rose or was told to stand still, or
// the force kept up with a ramp that eases it off.
spec fn is_my_doing(servo: Servo, before: Frame, after: Frame) -> Bool {
  after.position < before.position or match servo.leg {
    :ramp_position(to, _) => to <= before.position
    :ramp_force(to, _) => to < servo.setpoint and after.force >= servo.setpoint - 1
    :hold(mode, _) => mode is :position
  }
}

// Whether the crosshead came down and the force didn't rise. That leaves out a ramp that eases the
// load off, if the force is no more than 1 N below where it has got to, and a short last tick.
spec fn is_sure_loss(servo: Servo, before: Frame, after: Frame) -> Bool {
  may_be_easing = servo.leg is :ramp_force(to, rate)
    and to <= servo.setpoint
    and after.force.units >= servo.setpoint.units - rate.units.ceil_div(100) - 1000
  after.position > before.position
    and after.force <= before.force
    and not may_be_easing
    and not is_short_last_tick(servo.leg, before)
}

// ## Collapse

// Whether the crosshead came down briskly on the carton, and it bore no more.
spec fn crushes(before: Frame, after: Frame) -> Bool {
  after.is_briskly_below(before.position) and 0 < after.force <= before.force
}

// Whether the latest force is below the peak by at least the chosen threshold.
spec fn Run.is_threshold_below_peak(self) -> Bool {
  (@dips.peak - @dips.force()).units * 1000 >= @plan.settings.threshold.units * @dips.peak.units
}

// A collapse is called one, unless the press is overloaded.
spec fn Run.has_ended_in_collapse(self, frame: Frame) -> Bool {
  @ending == :collapse or (@ending == :overload and frame.is_overloaded)
}

// ## The plan

spec fn is_on_target(servo: Servo, after: Frame) -> Bool {
  match servo.leg {
    :ramp_position(to, _) => after.position == to
    :ramp_force(to, _) => -1 <= after.force - to <= 1
    :hold(_, _) => true
  }
}

// That's a force step's own load, whatever the carton bears just then. After a position step, it's
// the force as it is.
spec fn load_to_hold(servo: Servo, after: Frame) -> units.Force {
  match servo.leg {
    :ramp_force(to, _) => to
    :hold(:force, _) => servo.setpoint
    :ramp_position(_, _) | :hold(:position, _) => after.force
  }
}

// ## What the press was doing

spec fn is_brisk_ramp(leg: Leg) -> Bool { leg is :ramp_position(_, speed) and speed >= 1.8 }

// Whether a brisk ramp has no further to go than a carton can creep in a tick.
spec fn is_short_last_tick(leg: Leg, before: Frame) -> Bool {
  is_brisk_ramp(leg) and leg is :ramp_position(to, _) and to - before.position <= 0.000167
}

// Whether a tick that took the press from `before` to `after` counts as pushing. `servo` has the
// tick's leg and setpoint. Under force control, a force that's over 0.003 N above the setpoint
// sends the crosshead up, as does one within 0.01 N of a limit that the load is within. A ramp that
// eases off only pushes if the carton sinks over 1 N below it. A brisk position ramp doesn't push
// in a last tick that creep could outrun.
spec fn pushes(servo: Servo, before: Frame, after: Frame) -> Bool {
  goes_up = before.force > servo.setpoint + 0.003
    or (asks_at_most(servo, before.limit) and before.force > before.limit - 0.01)
  not before.is_overloaded and match servo.leg {
    :ramp_position(to, _) => to > before.position and not is_short_last_tick(servo.leg, before)
    :ramp_force(_, _) => not goes_up and (servo.squeezes or after.force < servo.setpoint - 1)
    :hold(mode, _) => mode is :force and not goes_up
  }
}

// Whether `push` describes that tick.
spec fn is_push_in(push: Push?, servo: Servo, before: Frame, after: Frame) -> Bool {
  is_on_load = servo.controls_force() and -1 <= servo.setpoint - after.force <= 1
  is_brisk = after.is_briskly_below(before.position)
  push == if pushes(servo, before, after) { Push { is_on_load, is_brisk } } else { none }
}

// Whether it counts as unloading.
spec fn unloads(servo: Servo, before: Frame, after: Frame) -> Bool {
  match servo.leg {
    :ramp_position(_, _) => after.position < before.position
    :ramp_force(_, _) => not servo.squeezes
    :hold(_, _) => false
  }
}
