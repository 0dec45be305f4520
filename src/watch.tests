import ./job { Film, Job }
import ./samples { edited, short_reel, weak_splice }

// How a push ended. If the watch refused a step, the rig is as it was then.
data Pushed { harm: Harm?, rig: Rig, readings: Readings }

// Starts at frame 51, and steps for a while with each motor pushing the film on with a force beyond
// the one that holds the arm's tension.
fn push(reel: Job, supply: F64, takeup: F64, margin: Margin = 0, steps: Int = 30_000) -> Pushed {
  setup = Setup(reel, reel.film.splices)
  var rig = Rig(setup, 50.0 * reel.pitch()), watch = Watch(setup, margin)
  for _ in 0..steps {
    (supply_nm, takeup_nm) = ((supply - 1.8) * rig.supply.radius, (takeup + 1.8) * 0.0504)
    watch.step(edit rig, setup, supply_nm, takeup_nm) catch harm {
      return Pushed { harm, rig, readings: watch.readings }
    }
  }

  Pushed { harm: none, rig, readings: watch.readings }
}

fn stiff_arm_reel() -> Job {
  edited(short_reel(300), (edit entry) => { entry.scanner.arm.spring_n_per_m = 2000.0 })
}

fn soft_arm_reel() -> Job {
  edited(short_reel(300), (edit entry) => { entry.scanner.arm.spring_n_per_m = 5.0 })
}

test "a film that's left alone comes to no harm" {
  Pushed { harm, readings, .. } = push(short_reel(300), 0.0, 0.0)
  expect harm is none
  expect readings.spans.all(span => span.lowest > 1.799 and span.highest < 1.801)
  expect readings.spans[3].load.is_near(1.8 / 3.0, 0.001)
}

test "reels that push together leave a span slack" {
  expect push(stiff_arm_reel(), 3.0, -3.0).harm is some(:slack(_))
}

test "reels that pull apart break the lowest limit first" {
  expect push(stiff_arm_reel(), -3.0, 3.0).harm is some(:over_limit(4, _))
}

test "a soft arm runs out of travel either way" {
  force = each(-1.0, 1.0)
  expect push(soft_arm_reel(), force, -force).harm is some(:arm_at_end)
}

test "a motor has a top speed" {
  expect push(short_reel(300), 0.9, 0.9).harm is some(:overspeed(:takeup))
}

test "a weak splice has its own limits" {
  expect push(short_reel(300, [weak_splice(100, 4)]), 0.5, 0.5).harm is some(:fast_at_splice(100))
  frail = short_reel(300, [weak_splice(100, 240, max_tension_n: 1.7)])
  expect push(frail, 0.5, 0.5).harm is some(:over_limit(1, _))
}

test "a margin is kept clear of the limit" {
  sample = short_reel(300)
  reel = Job(Film { ..sample.film, max_tension_n: 1.95 }, sample.scanner)
  expect push(reel, 0.0, 0.0, margin: 5, steps: 10).harm is none
  expect push(reel, 0.0, 0.0, margin: 10, steps: 10).harm is some(:near_limit(1, _))
  expect push(stiff_arm_reel(), 3.0, -3.0, margin: 10).harm is some(:nearly_slack(_))
}

test "the arm is stopped at its travel, less the margin" {
  (margin, room) = each((0, 0.030), (20, 0.024))
  force = each(-1.0, 1.0)
  Pushed { harm, rig, .. } = push(soft_arm_reel(), force, -force, margin)
  expect harm == Harm.arm_at_end and room < rig.arm.abs() < room + 0.0001
}

test "each motor is stopped at its own top speed, less the margin" {
  (margin, rpm) = each((0, 60.0), (20, 48.0))
  side = each(Side.all)
  sample = short_reel(300)
  var scanner = copy sample.scanner
  if side == :supply { scanner.supply.max_rpm = 60.0 } else { scanner.takeup.max_rpm = 60.0 }

  Pushed { harm, rig, .. } = push(Job(sample.film, scanner), 0.9, 0.9, margin)
  spin = if side == :supply { rig.supply.spin } else { rig.takeup.spin }
  expect harm == Harm.overspeed(side) and (spin * 30.0 / 3.14159265).is_near(rpm, 0.05)
}

// The splice is between the first two rollers as the film sets off.
test "a weak splice is stopped at half a frame a second too fast, less the margin" {
  (margin, tolerance) = each((0, 0.5), (20, 0.4))
  reel = short_reel(300, [weak_splice(72, 2)])
  Pushed { harm, rig, .. } = push(reel, 0.3, 0.3, margin)
  excess = rig.worst_excess else panic("the splice is at the rollers")
  expect harm == Harm.fast_at_splice(72)
  expect tolerance < excess.speed / reel.pitch() < tolerance + 0.001
}

test "a tension that isn't a number is refused" {
  expect push(short_reel(300), F64.nan(), 0.0).harm is some(:slack(_))
}
