// Decides what the press was doing to the carton in a tick, which says what a change in force
// means.
//
// A carton that creeps sheds force by itself, and it takes two bounds to see past that:
// - If the crosshead goes further in a tick than `max_creep`, creep can't make the force fall. So a
//   fall is a real loss.
// - At `brisk_speed`, even the softest carton pushes back harder by enough for the load cell to
//   read. So a force that just fails to rise is all that the carton can bear.
import ./carton { max_creep }
import ./servo { Servo }
import ./units { Force, Mm, MmPerMinute, ticks_per_minute }

const brisk_speed: MmPerMinute = 1.8
const brisk_travel: Mm = Mm.units(brisk_speed.units * 1000 / ticks_per_minute)

// A tick in which a fall in force would be the carton's doing.
pub data Push {
  is_on_load: Bool = false,  // The force was within 1 N of a load that the press was aiming for.
  is_brisk: Bool = false,    // The crosshead really came down at `brisk_speed` or more.
}

// A falling force ramp unloads even while it follows a carton down, so a tick can be both.
pub data Effort { push: Push?, is_unloading: Bool }

// How far down the crosshead was asked to go in a tick, and how far it went.
pub data Motion { asked: Mm, moved: Mm, was_overloaded: Bool }

// `force` is the reading at the end of the tick.
pub fn Effort.new(servo: Servo, motion: Motion, force: Force) -> Effort {
  push: Push? = if is_pushing(servo, motion, force) {
    Push { is_on_load: servo.is_on_load(force), is_brisk: motion.moved >= brisk_travel }
  } else {
    none
  }

  Effort { push, is_unloading: not servo.squeezes and (motion.asked < 0 or servo.controls_force()) }
}

fn is_pushing(servo: Servo, motion: Motion, force: Force) -> Bool {
  if motion.was_overloaded { return false }

  match servo.leg {
    // Relaxing must never count in a brisk ramp, whose last tick goes just what's left of the way.
    :ramp_position(_, speed) if speed >= brisk_speed => motion.asked > max_creep
    else => motion.asked >= 0 and servo.has_to_push(force)
  }
}
