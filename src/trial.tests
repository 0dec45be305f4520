import ./approval { Plan }
import ./job { Job, Scanner, Splice }
import ./samples { fair_gains, newsreel, segments, short_reel }
import ./stops { close_stops }

// Runs 300 frames at `fps`, with a second to speed up and another to slow down.
fn run_at(
  reel: Job,
  fps: Int,
  stops: [F64],
  gains: Gains = fair_gains,
  skipped: Int = 0,
) -> Outcome {
  setup = Setup(reel, reel.film.splices)
  edge = fps / 2
  course =
    segments([(1, edge, 0, fps), (edge + 1, 300 - edge, fps, fps), (301 - edge, 300, fps, 0)])
  Trial { setup, gains, ramp: fps, margin: 0, segments: course, skipped }.run(stops)
}

fn Readings.swing(self) -> F64 {
  @spans.map(span => span.highest - span.lowest).max() else panic("there are spans")
}

// Half of the arm's roller and two others lie between the arm and the last span. Their drag is 0.07
// N, and speeding them up takes 0.016 N. The drag never turns round, as the film doesn't back up.
test "in a gentle run, the tension differs from the arm's by the rollers' drag and inertia" {
  running = run_at(short_reel(300), 12, []).running
  expect running.spans[4].highest.is_near(1.8 + 0.086, 0.025)
  expect running.spans[4].lowest.is_near(1.8, 0.025)
  expect running.arm < 0.001
}

test "a stop swings the tension more than the run does, and leaves the run as it was" {
  outcome = run_at(short_reel(300), 40, [200.0, 100.0])
  expect outcome.stop_count == 2
  expect outcome.stopping.swing() > 1.2 * outcome.running.swing()
  expect outcome.running == run_at(short_reel(300), 40, []).running
}

// The full reel brakes the film by 2 m/s2 at most. From 48 fps it pays out 68 mm more than a stop
// in 0.3 s would, and the arm has room for 60.
test "a full supply reel can't be stopped from a speed that a half-full one can" {
  _ = run_at(newsreel(), 48, [])
  expect run_at(newsreel(), 48, [100.0]) fails Fault { phase: :stopping, frame: 101, .. }
  _ = run_at(newsreel(), 48, [100.0], skipped: 9500)
}

// A stop is only too much for the full reel once the film is nearly at 48 fps.
test "one stop that fails is enough, wherever it's listed" {
  var stops: List<F64> = [5.0, 0.0, 295.0, 5.0, 300.0]
  expect run_at(newsreel(), 48, stops).stop_count == 5
  stops.insert(each(0, 2, 5), 100.0)
  expect run_at(newsreel(), 48, stops) fails Fault { phase: :stopping, frame: 101, .. }
}

// How much a thick splice adds to the swing in tension.
fn jolt(fps: Int) -> F64 {
  spliced = short_reel(300, [Splice { frame: 150, step_mm: 0.5 }])
  run_at(spliced, fps, []).running.swing() - run_at(short_reel(300), fps, []).running.swing()
}

test "a splice jolts the film more at a higher speed" {
  expect jolt(12) > 0.0 and jolt(40) > 3.0 * jolt(12)
}

test "gains that are too high shake the film, and gains that are too low don't move it" {
  reel = short_reel(300)
  expect run_at(reel, 12, [], Gains { ..fair_gains, arm_p: 5000.0 }) fails Fault { .. }
  idle = Gains { supply_p: 0.0, supply_i: 0.0, takeup_p: 0.0, takeup_i: 0.0, arm_p: 0.0 }
  expect run_at(reel, 12, [], idle) fails Fault { harm: :drifted, phase: :running, .. }
}

// From 44 fps the motors need about 50 mm to stop the film, and 16 mm and the drift are allowed.
test "a stop that runs on too far is a fault, though the tension is safe" {
  sample = short_reel(300)
  reel = Job(sample.film, Scanner { ..sample.scanner, emergency_stop_s: 0.02 })
  expect run_at(reel, 44, [100.0]) fails Fault { harm: :overran, .. }
  _ = run_at(reel, 24, [100.0])
}

test "the restart after a stop is tested" {
  reel = short_reel(300)
  setup = Setup(reel, [])
  course = segments([(1, 100, 0, 40), (101, 200, 40, 40), (201, 300, 40, 0)])
  trial = Trial { setup, gains: fair_gains, ramp: 1000, margin: 0, segments: course }
  expect trial.run([150.0]) fails Fault { phase: :restarting, frame: 151, .. }
}

test "a fault says where the harm was done, as well as where its stop began" {
  reel = samples.loose_reel()
  setup = Setup(reel, reel.film.splices)
  course = segments([(1, 7, 0, 28), (8, 593, 28, 28), (594, 600, 28, 0)])
  trial = Trial { setup, gains: fair_gains, ramp: 60, margin: 0, segments: course }

  // The splice is on the first roller in frames 275 and 276.
  expect trial.run(List.filled_by(20, half => 255.0 + F64(half) / 2.0)) fails Fault {
    harm: :slack(1),
    phase: :restarting,
    frame: 256..=265,
    harm_frame: 275 | 276,
    ..,
  }
}

fn Trial.at_rest(self) -> Run {
  Run { rig: Rig(@setup, 0.0), controller: Controller(), watch: Watch(@setup, 0) }
}

test "the film may be 25 mm ahead of the plan or behind it, and no more" {
  setup = Setup(short_reel(300), [])
  course = segments([(1, 150, 0, 20), (151, 300, 20, 0)])
  trial = Trial { setup, gains: fair_gains, ramp: 16, margin: 0, segments: course }
  side = each(-1.0, 1.0)
  var near = Run { ..trial.at_rest(), rig: Rig(setup, side * 0.024) }
  near.follow(trial)
  var far = Run { ..trial.at_rest(), rig: Rig(setup, side * 0.026) }
  expect far.follow(trial) fails :drifted
}

// The plan is at rest 0.2 s after the stop begins, and the stop would take 2 s.
test "a stop never commands a higher speed than the plan" {
  sample = short_reel(300)
  setup = Setup(Job(sample.film, Scanner { ..sample.scanner, emergency_stop_s: 2.0 }), [])
  course = segments([(1, 9, 0, 10), (10, 10, 10, 0)])
  trial = Trial { setup, gains: fair_gains, ramp: 50, margin: 0, segments: course }
  var run = trial.at_rest()
  while run.position < 9.0 { run.follow(trial) }
  run.stop(trial)
  expect run.position.is_near(10.0, 0.001)

  // Braking the reel takes 1.5 N, which its integral gives once it's 0.1 frames ahead. At rest,
  // there's no integral to pull it back.
  expect run.true_position(trial).is_near(10.1, 0.05)
}

test "the film takes the time that the plan says, and ends on its last frame" {
  reel = short_reel(300)
  setup = Setup(reel, [])
  course = segments([(1, 50, 0, 20), (51, 200, 20, 20), (201, 250, 20, 10), (251, 300, 10, 0)])
  trial = Trial { setup, gains: fair_gains, ramp: 4, margin: 0, segments: course }
  var run = trial.at_rest()
  var ticks = 0
  while not run.is_finished(trial) {
    run.follow(trial)
    ticks += 1
  }

  expect (F64(ticks) / 1000.0).is_near(course.sum(segment => segment.seconds()), 0.02)
  expect run.true_position(trial).is_near(300.0, 0.05)
}

type Damper = Int where 3 <= it <= 100
type Spring = Int where 8 <= it <= 300
type ArmTenths = Int where 0 <= it <= 20

// Carries on for 15 s from where the program stopped looking, and expects nothing new.
fn expect_worst_seen(trial: Trial, seen: Readings, take run: Run, max_fps: F64) {
  for _ in 0..15_000 { run.tick(trial, max_fps) }
  later = run.watch.readings
  expect later.arm <= 1.05 * seen.arm + 0.0002
  for at, span in later.spans {
    expect seen.spans[at].lowest - 0.02 <= span.lowest
    expect span.highest <= seen.spans[at].highest + 0.02
  }
}

// There's no dry friction here, since it can hold a reel still for any length of time.
test "whatever the gains, a stop, a restart and the film's end are watched through their worst" (
  supply: (Damper, Spring),
  takeup: (Damper, Spring),
  arm: ArmTenths,
) {
  sample = short_reel(100)
  var scanner = copy sample.scanner
  scanner.supply.friction_nm = 0.0
  scanner.takeup.friction_nm = 0.0
  for edit roller in scanner.rollers { roller.drag_n = 0.0 }
  setup = Setup(Job(job.Film { ..sample.film, stiffness_n: 2000.0 }, scanner), [])
  gains = Gains {
    supply_p: F64(supply.0),
    supply_i: F64(supply.1),
    takeup_p: F64(takeup.0),
    takeup_i: F64(takeup.1),
    arm_p: F64(arm) / 10.0,
  }

  course = segments([(1, 1, 0, 2), (2, 99, 2, 2), (100, 100, 2, 0)])
  trial = Trial { setup, gains, ramp: 16, margin: 0, segments: course }
  (running, branches) = trial.run_through([30.0, 100.0])
  expect_worst_seen(trial, running, branches[1], 0.0)

  var run = Run { ..branches[0], watch: Watch(setup, 0) }
  run.stop(trial)
  expect_worst_seen(trial, run.watch.readings, run, 0.0)

  run.watch = Watch(setup, 0)
  run.restart(trial)
  expect_worst_seen(trial, run.watch.readings, run, 2.0)
}

// The last thousandth of a frame should take 3.5 s, and this allows 5.
test "a very gentle slowing comes to an end" {
  sample = short_reel(20_000)
  setup = Setup(Job(sample.film, Scanner { ..sample.scanner, control_period_ms: 0.05 }), [])
  course = segments([(1, 17_000, 0, 1), (17_001, 20_000, 1, 0)])
  trial = Trial { setup, gains: fair_gains, ramp: 16, margin: 0, segments: course }
  var run = trial.at_rest()
  run.move_to(trial, 19_999.999)
  for _ in 0..100_000 { run.tick(trial) }
  expect run.is_finished(trial)
}

type Period = F64 where 0.05 <= it <= 20.0

test "an unfinished plan moves on in every control period, however near it is to rest" (
  frames: job.FrameCount,
  fps: job.RunningFps,
  control_period_ms: Period,
) {
  sample = short_reel(frames)
  setup = Setup(Job(sample.film, Scanner { ..sample.scanner, control_period_ms }), [])

  // The film comes to rest in the middle as well as at the end.
  for (from_fps, to_fps) in [(0, fps), (fps, 0)] {
    half = frames / 2
    course = segments([(1, half, to_fps, from_fps), (half + 1, frames, from_fps, to_fps)])
    trial = Trial { setup, gains: fair_gains, ramp: 16, margin: 0, segments: course }
    for position in [0.0, just_below(half), F64(half), just_below(frames)] {
      var run = trial.at_rest()
      run.move_to(trial, position)
      run.tick(trial)
      expect run.position > position
    }
  }
}

fn just_below(frames: Int) -> F64 { F64.from_bits(F64(frames).bits() - 1) }

test "a restart after a long wait doesn't rush a weak splice" {
  set_time_limit(120s)
  reel = samples.sticky_reel()
  setup = Setup(reel, reel.film.splices)
  Plan { gains, ramp_fps_per_s: ramp, segments: course } = samples.sticky_plan()
  trial = Trial { setup, gains, ramp, margin: 0, segments: course }
  (stops, wait_ms) = each(
    (close_stops(reel, reel.film.splices[0], 3, ramp), 10_000),
    (List.filled_by(2, half => 138.0 + F64(half) / 2.0), 60_000),
  )
  (_, branches) = trial.run_through(stops)
  for branch in branches {
    var run = copy branch
    run.stop(trial)
    for _ in 0..wait_ms { run.tick(trial, max_fps: 0.0) }
    expect run.restart(trial) succeeds
  }
}

type StopTime = F64 where 0.02 <= it <= 10.0
type Place = F64 where 0.0 <= it <= 10.0

test "any stop, and the film's end, leave the controller as it was at the first start" (
  place: Place,
  emergency_stop_s: StopTime,
) {
  sample = short_reel(10)
  setup = Setup(Job(sample.film, Scanner { ..sample.scanner, emergency_stop_s }), [])
  course = segments([(1, 2, 0, 8), (3, 8, 8, 8), (9, 10, 8, 0)])
  trial = Trial { setup, gains: fair_gains, ramp: 16, margin: 0, segments: course }
  (_, branches) = trial.run_through([place, 10.0])
  var stopped = copy branches[0], ended = copy branches[1]
  stopped.stop(trial)
  ended.follow(trial)
  expect stopped.controller == Controller() and ended.controller == Controller()
}

// With a `share` of 1, the weaker motor only just holds the arm on its bare core.
test "however weak a motor is, an accepted plan's film stays at rest after a stop" {
  sample = short_reel(10)
  var scanner = copy sample.scanner
  edit drive = if each(true, false) { scanner.supply } else { scanner.takeup }
  drive.core_diameter_mm = each(100.0, 250.0)
  share = F64(each(6..=12)) / 10.0 + 0.01
  drive.max_torque_nm = share * 1.8 * drive.core_diameter_mm / 2000.0
  scanner.arm.spring_n_per_m = 100.0
  reel = Job(job.Film { ..sample.film, stiffness_n: 2000.0 }, scanner)
  course = segments([(1, 1, 0, 2), (2, 9, 2, 2), (10, 10, 2, 0)])
  _ = approval.approve(
    reel,
    Plan { gains: fair_gains, ramp_fps_per_s: 2, segments: course },
    0,
  ) catch _ {
    return
  }

  setup = Setup(reel, [])
  trial = Trial { setup, gains: fair_gains, ramp: 2, margin: 0, segments: course }
  var run = copy trial.run_through([5.0]).1[0]
  run.stop(trial)
  stopped_at = run.rig.position()
  for _ in 0..10_000 { run.tick(trial, max_fps: 0.0) }
  expect run.rig.position().is_near(stopped_at, 0.001)
}
