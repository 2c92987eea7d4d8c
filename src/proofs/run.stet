// The lemma behind a run's claim on its stiffness.
part of run

// A dent only deepens, so the force can't have risen more than a spring's from an earlier reading.
proof fn stays_borne(before: Frame, after: Frame, earlier: Reading) {
  require before.has_borne(earlier.force, earlier.deflection)
  require after.carton.design == before.carton.design and after.carton.dent >= before.carton.dent
  require after.force == 0
    or after.force.units * 1000 <= before.carton.elastic_force(after.deflection())

  spec now = Reading { force: after.force, deflection: after.deflection() }
  claim after.has_borne(earlier.force, earlier.deflection)
  claim after.force == 0 or earlier.is_spring_to(now, after.carton.design.stiffness)
}
