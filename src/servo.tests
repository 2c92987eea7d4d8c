import ./carton { Design, single_wall }
import ./frame { Frame }

data Rig { frame: Frame, servo: Servo }

fn Rig.new(design: Design) -> Rig {
  Rig { frame: Frame(design), servo: Servo(:hold(:position, 1), 0, 0) }
}

// Follows a leg to its end, and returns the force after each tick.
fn Rig.follow(edit self, leg: Leg) -> List<Force> {
  @servo = @servo.followed_by(leg, @frame.position, @frame.force)
  var forces = List<Force>()
  while not @servo.is_done(@frame.position, @frame.force) {
    @frame.drive(@servo.next_travel(@frame.position, @frame.force))
    forces.push(@frame.force)
  }

  forces
}

test "a position ramp keeps its speed exactly, even below a nanometre a tick" {
  var rig = Rig(single_wall)
  expect rig.follow(:ramp_position(1.27, 12.7)).size == 600
  expect rig.follow(:ramp_position(1.269, 0.001)).size == 6000
}

test "a force ramp keeps its rate" {
  var rig = Rig(single_wall)
  _ = rig.follow(:ramp_force(200, 100))
  forces = rig.follow(:ramp_force(1200, 100))
  expect (forces[700] - forces[200] - 500).abs() < 0.05
}

test "a force ramp never overshoots" (stiffness: carton.WallStiffness, rate: LoadRate) {
  var rig = Rig(Design { ..single_wall, stiffness })
  target: Load = min(Newtons.units(rate.units * 10), 500)
  expect rig.follow(:ramp_force(target, rate)).all(force => force <= target + 0.005)
}

test "a force hold keeps its load while the carton creeps" {
  var rig = Rig(single_wall)
  _ = rig.follow(:ramp_force(1500, 500))
  _ = rig.follow(:hold(:force, 1))
  before = rig.frame.position
  forces = rig.follow(:hold(:force, 60))
  expect forces.size == 6000 and forces.all(force => 1499.98 < force <= 1500)
  expect (rig.frame.position - before - 0.01875).abs() < 0.0001
}

test "changing between position and force causes no jolt" {
  var rig = Rig(single_wall)
  _ = rig.follow(:ramp_position(4.1, 600))
  start = rig.frame.force
  for leg in [Leg.hold(:force, 1), :hold(:position, 1), :hold(:force, 1)] {
    expect rig.follow(leg).all(force => (force - start).abs() < 0.05)
  }

  forces = [start] + rig.follow(:ramp_force(each(500, 1500), 100))
  for i in 1..forces.size { expect (forces[i] - forces[i - 1]).abs() < 1.005 }
}

test "a force ramp that starts in thin air meets the carton gently" {
  var rig = Rig(single_wall)
  _ = rig.follow(:ramp_position(60, 600))
  _ = rig.follow(:ramp_position(0, 600))
  forces = rig.follow(:ramp_force(300, 10))
  for i in 100..forces.size { expect forces[i] - forces[i - 100] < 26 }
}
