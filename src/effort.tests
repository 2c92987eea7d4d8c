import ./servo { Leg }

// A tick of this leg that begins at 5 mm and 1000 N.
fn effort_in(leg: Leg, travel: Mm, force: Force = 1000, was_overloaded: Bool = false) -> Effort {
  Effort(Servo(leg, 5, 1000), Motion { asked: travel, moved: travel, was_overloaded }, force)
}

test "a brisk ramp only pushes if it outruns creep, and a slower one always does" {
  expect effort_in(:ramp_position(6, 1.8), 0.000167).push is none
  expect effort_in(:ramp_position(6, 1.8), 0.000168).push is not none
  expect effort_in(:ramp_position(6, 1.799), 0).push is not none
}

test "a push is brisk from 1.8 mm/min, in any kind of step" {
  leg: Leg = each(:ramp_position(6, 600), :ramp_force(2000, 100), :hold(:force, 1))
  expect effort_in(leg, 0.000299).push?.is_brisk == false
  expect effort_in(leg, 0.0003).push?.is_brisk == true
}

test "a falling force ramp unloads, and also pushes once the carton has sunk over 1 N below it" {
  leg: Leg = :ramp_force(500, 1)
  expect effort_in(leg, 0.0001, force: 999) == Effort { push: none, is_unloading: true }
  expect effort_in(leg, 0.0001, force: 998.999) == Effort { push: Push {}, is_unloading: true }
}

test "an overloaded press never pushes" {
  leg: Leg = each(:ramp_position(6, 600), :ramp_force(2000, 100), :hold(:force, 1))
  expect effort_in(leg, 0.1, was_overloaded: true).push is none
}
