import ./samples { short_reel }
import ./watch { Watch }

// No two are alike, so that one can't stand in for another.
const gains = Gains { supply_p: 11.0, supply_i: 130.0, takeup_p: 17.0, takeup_i: 190.0, arm_p: 7.0 }

// The technician enters the gains in a scanner that follows these equations.
test "the torques follow the equations in README.md" {
  setup = Setup(short_reel(300), [])
  var rig = Rig(setup, 0.0), watch = Watch(setup, 0), controller = Controller()
  var supply_integral = 0.0, takeup_integral = 0.0
  for _ in 0..200 {
    (supply, takeup) = controller.torques(setup, gains, rig, 0.02)
    supply_error = 0.02 - 7.0 * rig.arm - rig.supply.speed()
    takeup_error = 0.02 - rig.takeup.speed()
    supply_force = -1.8 + 11.0 * supply_error + 130.0 * supply_integral
    takeup_force = 1.8 + 17.0 * takeup_error + 190.0 * takeup_integral
    expect supply.is_near(rig.supply.radius * supply_force, 1e-12)
    expect takeup.is_near(rig.takeup.radius * takeup_force, 1e-12)

    supply_integral += supply_error * 0.001
    takeup_integral += takeup_error * 0.001
    for _ in 0..setup.steps_per_period { watch.step(edit rig, setup, supply, takeup) }
  }

  expect rig.arm.abs() > 0.00001 and rig.supply.speed() > 0.005  // Every term has counted.
}

test "an integral holds still while its motor is at its limit" {
  setup = Setup(short_reel(300), [])
  rig = Rig(setup, 0.0)
  var controller = Controller()
  speed = each(-5.0, 5.0)
  (supply, takeup) = controller.torques(setup, gains, rig, speed)
  expect supply.abs() > 0.6 and takeup.abs() > 0.6
  expect controller.torques(setup, gains, rig, speed) == (supply, takeup)
}

// In cm/s.
type Crawl = Int where 0 <= it <= 3

test "at a commanded speed of 0, the controller forgets all that came before" (
  speeds: List<Crawl>,
) {
  setup = Setup(short_reel(300), [])
  var rig = Rig(setup, 0.0), watch = Watch(setup, 0), controller = Controller()
  for speed in speeds {
    for _ in 0..10 {
      (supply, takeup) = controller.torques(setup, gains, rig, F64(speed) / 100.0)
      for _ in 0..setup.steps_per_period { watch.step(edit rig, setup, supply, takeup) }
    }
  }

  // The other terms go on working, from the first period at rest.
  supply_force = -1.8 + 11.0 * (-7.0 * rig.arm - rig.supply.speed())
  takeup_force = 1.8 - 17.0 * rig.takeup.speed()
  for _ in 0..each(1, 50) {
    (supply, takeup) = controller.torques(setup, gains, rig, 0.0)
    expect supply.is_near(rig.supply.radius * supply_force, 1e-12)
    expect takeup.is_near(rig.takeup.radius * takeup_force, 1e-12)
  }

  var fresh = Controller()
  expect controller.torques(setup, gains, rig, 0.02) == fresh.torques(setup, gains, rig, 0.02)
}
