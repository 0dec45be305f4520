import ./conditions { Conditions }
import ./control
import ./job { Frame, Splice }
import ./plan { Zone }
import ./rig { Setup }
import ./samples {
  edited, fair_settings, quick_reel, short_reel, weak_splice, with_min_fps, with_tolerances,
}
import ./tolerance { Deviation, Tolerances }
import ./trial { Trial }

type ShortLength = Int where 2 <= it <= 150
type SlowFps = Int where 1 <= it <= 12

// The plan that the search makes from these settings alone.
fn plan_with(reel: Job, settings: Settings) -> Approved {
  match take slow_until_safe(reel, Draft(reel, settings, :with_close_stops)) {
    :accepted(approved) => approved
    :refused(refusal) => panic("no plan was found: {refusal.fault.describe()}")
  }
}

fn top_fps(approved: Approved, frame: Int) -> Int {
  holds = approved.plan.segments.first_where(segment => frame <= segment.last_frame)
  (holds else panic("every frame is covered")).top_fps()
}

fn reason_for_no_plan(reel: Job) -> Fault? {
  _ = tune(reel, 10) catch Fault(fault) { return fault }
  none
}

// Judges a plan by the rules in NOTES.md, a frame at a time and with none of the program's checks.
fn expect_rules_kept(reel: Job, tuned: Approved) {
  var running_in = List<Segment>()
  for segment in tuned.plan.segments {
    for frame in segment.first_frame..=segment.last_frame {
      running_in.push(segment)
      expect running_in.size == frame
    }
  }

  expect running_in.size == reel.frames
  if reel.scanner.min_fps is some(min_fps) {
    speeds = tuned.plan.segments.flat_map(segment => [segment.from_fps, segment.to_fps])
    expect speeds[1..speeds.size - 1].all(fps => fps >= min_fps)
  }

  for splice in reel.film.splices {
    weak = splice.weak else continue
    for at, segment in running_in {
      // The gate is 700 mm from the supply reel, and the rollers are from 250 mm to 850 mm.
      place_mm = 700.0 + F64(at + 1 - splice.frame) * 18.734
      if 250.0 - 18.734 <= place_mm <= 850.0 {
        expect segment.from_fps <= weak.max_fps and segment.to_fps <= weak.max_fps
      }
    }
  }

  for readings in [tuned.outcome.running, tuned.outcome.stopping] {
    expect readings.spans.all(span => 0.18 <= span.lowest <= span.highest <= 0.9 * 3.5)
  }
}

// Slowing for splices

// At 28 fps, only the splice's close stops call for a lower speed.
test "a splice whose stops are harmful is slowed for, and the plain film isn't" {
  set_time_limit(480s)
  (sample, max_fps) =
    each((samples.tight_reel(), 48), (samples.loose_reel(), 48), (samples.loose_reel(), 28))
  reel = edited(sample, (edit entry) => { entry.scanner.max_fps = max_fps })
  tuned = tune(reel, 10)
  plain_fps = top_fps(tune(edited(reel, (edit entry) => entry.film.splices.clear()), 10), 300)
  expect top_fps(tuned, 100) == plain_fps and top_fps(tuned, 500) == plain_fps
  expect top_fps(tuned, 300) < plain_fps
}

test "the film slows for a weak splice and a thick one, and runs at full speed elsewhere" {
  set_time_limit(480s)
  splices = [weak_splice(400, 4), Splice { frame: 900, step_mm: 2.0 }, Splice { frame: 1400 }]
  tuned = tune(short_reel(1800, splices), 10)
  expect [200, 400, 1400].map(frame => top_fps(tuned, frame)) == [48, 4, 48]
  expect 4 < top_fps(tuned, 900) < 40
}

test "two splices that jolt together are slowed for, though each passes alone" {
  set_time_limit(480s)

  // The first two rollers are 8 frames apart.
  one = Splice { frame: 300, step_mm: 1.0 }
  other = Splice { frame: 308, step_mm: 1.0 }
  alone = top_fps(tune(short_reel(600, [one]), 10), 300)
  together = tune(short_reel(600, [one, other]), 10)
  expect top_fps(together, 300) < alone
  expect top_fps(together, 100) == 48 and top_fps(together, 500) == 48
}

test "the plain film keeps its speed when only the whole plan's trial finds a splice's fault" {
  set_time_limit(120s)
  alone = edited(samples.loose_reel(), (edit entry) => { entry.scanner.max_fps = 24 })
  settings = Settings { ..fair_settings, ramp: 60 }
  expect top_fps(plan_with(alone, settings), 300) == 24

  pair = edited(alone, (edit entry) => entry.film.splices.push(Splice { frame: 308, step_mm: 0.8 }))
  tuned = plan_with(pair, settings)
  expect top_fps(tuned, 100) == 24 and top_fps(tuned, 300) < 24 and top_fps(tuned, 500) == 24
}

test "a roller that's wider than the spans beside it is slowed for too" {
  sample = quick_reel(150, [Splice { ..weak_splice(80, 3), step_mm: 0.0 }])
  (span, roller) = each((0, 0), (4, 3))
  reel = edited(sample, (edit entry) => {
    entry.scanner.spans[span].length_mm = 60
    entry.scanner.rollers[roller] = job.Roller {
      diameter_mm: 300.0,
      inertia_g_cm2: 7000.0,
      drag_n: 0.03,
    }
  })

  expect top_fps(plan_with(reel, fair_settings), 80) == 3
}

test "any short film with a weak splice gets a plan that keeps the rules" (
  frames: ShortLength,
  place: Frame,
  fps: SlowFps,
) {
  reel = quick_reel(frames, [weak_splice(place % frames + 1, fps)])
  expect_rules_kept(reel, plan_with(reel, fair_settings))
}

// Splices at the film's ends

test "weak splices at the ends, side by side, and on the shortest film" {
  (frames, places) = each((2, [1, 2]), (150, [1, 150]), (150, [70, 71]), (150, [20, 95]))
  reel = quick_reel(frames, [weak_splice(places[0], 6), weak_splice(places[1], 3)])
  expect_rules_kept(reel, tune(reel, 10))
}

// The film ends with this splice in span 4. It couldn't bear span 5, which it never reaches.
test "a weak splice at the last frame is only slowed for as far as it gets" {
  set_time_limit(240s)
  tuned = tune(short_reel(600, [weak_splice(600, 8, max_tension_n: 2.08)]), 10)
  expect top_fps(tuned, 300) >= 40 and top_fps(tuned, 590) <= 8
}

// Each splice is too much for some part of the path, which the film may start after or end before.
test "wherever the gate is, a splice at either end gets a plan if a crawl past it is safe" {
  set_time_limit(240s)
  frame = each(1, 30)
  splice = each(weak_splice(frame, 2, max_tension_n: 2.06), Splice {
    ..weak_splice(frame, 2, max_tension_n: 2.2),
    step_mm: 2.0,
  })

  gate_mm = each(0, 200, 700, 1100)
  reel = edited(quick_reel(30, [splice]), (edit entry) => {
    entry.scanner.gate_mm = gate_mm
    entry.scanner.max_fps = 2
    entry.scanner.max_ramp_fps_per_s = 1
  })

  crawl = Plan { gains: samples.fair_gains, ramp_fps_per_s: 1, segments: slowest_segments(reel, 1) }
  _ = approval.approve(reel, crawl, 10) catch _ { return }
  expect tune(reel, 10) succeeds
}

// Gains and ramps

test "light reels on slow motors with stiff bearings get a plan" {
  reel = edited(quick_reel(30), (edit entry) => {
    entry.scanner.supply.inertia_kg_m2 = 0.0005
    entry.scanner.supply.lag_ms = 40.0
    entry.scanner.supply.friction_nm = 0.01
    entry.scanner.takeup = entry.scanner.supply
  })

  expect_rules_kept(reel, tune(reel, 10))
}

data Motor {
  inertia_g_m2: Int where 1 <= it <= 20,
  lag_ms: Int where 1 <= it <= 100,
  friction_mnm: Int where 0 <= it <= 20,
}

fn Motor.drive(self, sample: job.Drive) -> job.Drive {
  job.Drive {
    ..sample,
    inertia_kg_m2: F64(@inertia_g_m2) / 1000.0,
    lag_ms: F64(@lag_ms),
    friction_nm: F64(@friction_mnm) / 1000.0,
  }
}

test "whatever the motors, tune finds a plan if a crawl with one fixed set of gains is safe" (
  supply: Motor,
  takeup: Motor,
) {
  // With one speed and one ramp, only the gains are searched.
  reel = edited(quick_reel(4), (edit entry) => {
    entry.scanner.max_fps = 1
    entry.scanner.max_ramp_fps_per_s = 1
    entry.scanner.supply = supply.drive(entry.scanner.supply)
    entry.scanner.takeup = takeup.drive(entry.scanner.takeup)
  })

  crawl = Plan {
    gains: control.Gains {
      supply_p: 8.0,
      supply_i: 30.0,
      takeup_p: 8.0,
      takeup_i: 30.0,
      arm_p: 1.0,
    },
    ramp_fps_per_s: 1,
    segments: samples.segments([(1, 2, 0, 1), (3, 4, 1, 0)]),
  }

  _ = approval.approve(reel, crawl, 10) catch _ { return }
  expect_rules_kept(reel, tune(reel, 10))
}

// The motors manage about 340 fps/s. At 500 they only keep to a slower plan.
test "a ramp that's too hard for the motors is eased" {
  set_time_limit(120s)
  reel = edited(short_reel(600), (edit entry) => { entry.scanner.max_ramp_fps_per_s = 1000 })
  tuned = tune(reel, 10)
  expect tuned.plan.ramp_fps_per_s == 250 and top_fps(tuned, 300) == 48
}

// At a ramp of 5, it takes 15 frames to reach 12 fps, and at 4 it takes 18.
test "the ramp is halved, but not below the gentlest that the film has room for" {
  reel = with_min_fps(short_reel(31), 12)
  expect [16, 8, 5].map(ramp => gentler_ramp(reel, ramp) else 0) == [8, 5, 0]
  expect ramps_to_try(reel) == [16, 8, 5]
  expect [16, 3, 2, 1].map(ramp => gentler_ramp(short_reel(2), ramp) else 0) == [8, 1, 1, 0]
}

// Stops between the tested ones

test "the margin covers stops at the frames between the tested ones" {
  set_time_limit(480s)
  reel =
    short_reel(400, [weak_splice(100, 6, max_tension_n: 2.3), Splice { frame: 300, step_mm: 1.0 }])
  Plan { gains, ramp_fps_per_s: ramp, segments } = tune(reel, 10).plan
  setup = Setup(reel, reel.film.splices)
  everywhere = List.filled_by(400, frame => F64(frame))
  expect Trial { setup, gains, ramp, margin: 0, segments }.run(everywhere).stop_count == 400
}

test "a thick, weak splice keeps to its speed after a stop between the tested ones" {
  set_time_limit(120s)
  reel = short_reel(600, [Splice { ..weak_splice(300, 8), step_mm: 0.5 }])
  Plan { gains, ramp_fps_per_s: ramp, segments } = tune(reel, 10).plan
  setup = Setup(reel, reel.film.splices)
  fifths = List.filled_by(400, fifth => 240.0 + F64(fifth) / 5.0)
  expect Trial { setup, gains, ramp, margin: 0, segments }.run(fifths).stop_count == 400
}

// Tolerances and mountings

// They're 8 frames apart, like the first two rollers, only when the first is late.
test "two splices that only jolt together at an extreme are slowed for wherever they may be" {
  set_time_limit(240s)
  one = Splice { frame: 200, step_mm: 0.8, tolerance_frames: 100 }
  settings = Settings { ..fair_settings, ramp: 60 }
  reel = edited(samples.loose_reel(), (edit entry) => {
    entry.film.splices = [one, Splice { frame: 308, step_mm: 0.8 }]
    entry.scanner.max_fps = 24
  })

  expect probe_limits(reel, settings, :with_close_stops).by_frame.all(fps => fps == 24)

  tuned = plan_with(reel, settings)
  slowed = top_fps(tuned, 300)
  expect slowed < 24 and top_fps(tuned, 30) == 24 and top_fps(tuned, 400) == 24
  for frame in 70..=313 { expect top_fps(tuned, frame) == slowed }
}

data Doubts {
  thickness_percent: Int where 0 <= it <= 50,
  stiffness_percent: Int where 0 <= it <= 50,
  torque_percent: Int where 0 <= it <= 50,
  slip: Int where 0 <= it <= 70,
}

// A job that's typed in with one extreme's numbers, and has no tolerances.
fn typed_in(thickness: Int, stiffness: Int, torque: Int, splice: Splice) -> Job {
  edited(quick_reel(60, [splice]), (edit entry) => {
    entry.film.thickness_mm = 0.0014 * F64(100 + thickness)
    entry.film.stiffness_n = 20.0 * F64(100 + stiffness)
    entry.set_torques(0.006 * F64(100 + torque))
  })
}

test "a tuned plan passes a job that's typed in with any extreme's numbers" (
  doubts: Doubts,
  place: Frame,
  signs: [Bool; 3],
) {
  set_time_limit(240s)
  Doubts { thickness_percent, stiffness_percent, torque_percent, slip } = doubts
  splice = weak_splice(place % 60 + 1, 8)
  tolerances = Tolerances {
    thickness_percent,
    stiffness_percent,
    torque_percent,
    splice_frames: slip,
  }

  tuned = plan_with(with_tolerances(quick_reel(60, [splice]), tolerances), fair_settings)

  sign = signs.map(is_high => if is_high { 1 } else { -1 })
  moved = Splice { ..splice, frame: (splice.frame + sign[2] * slip).clamp(1, 60) }
  real = typed_in(sign[0] * thickness_percent, sign[1] * stiffness_percent, -torque_percent, moved)
  _ = approval.approve(real, tuned.plan, 10)
  for frame in max(1, splice.frame - slip)..=min(60, splice.frame + slip) {
    expect_rules_kept(quick_reel(60, [Splice { ..splice, frame }]), tuned)
  }
}

test "reels whose runouts can add up are run slowly enough for that" {
  set_time_limit(120s)
  reel = samples.wobbling_reel()
  Plan { gains, ramp_fps_per_s: ramp, segments } = tune(reel, 10).plan
  setup = Setup(reel.turned(), [])
  running = Trial { setup, gains, ramp, margin: 0, segments }.run([]).running
  expect running.spans.all(span => span.highest <= 0.9 * 2.25)
}

// The scanner's lowest speed

test "at a ramp of 16, it takes 10 frames to reach 12 fps and stop again" {
  expect tune(with_min_fps(quick_reel(each(2, 9)), 12), 10) fails TooShort {}
  expect tune(with_min_fps(quick_reel(10), 12), 10).plan.segments
    == samples.segments([(1, 5, 0, 12), (6, 10, 12, 0)])
}

// With the gate at the supply reel, only a splice up to frame 53 gets to the rollers.
fn early_gate_reel(splice: Splice) -> Job {
  edited(quick_reel(60, [splice]), (edit entry) => {
    entry.scanner.gate_mm = 0
    entry.scanner.min_fps = 12
  })
}

test "a weak splice that can't bear the lowest speed has no plan, if it may meet the rollers" {
  expect top_fps(tune(early_gate_reel(weak_splice(30, 12)), 10), 45) == 12
  expect tune(early_gate_reel(weak_splice(30, 11)), 10) fails Flaw.fast_at_splice(30)

  expect top_fps(tune(early_gate_reel(weak_splice(60, 4)), 10), 45) == 16
  slipping = Splice { ..weak_splice(60, 4), tolerance_frames: 10 }
  expect tune(early_gate_reel(slipping), 10) fails Flaw.fast_at_splice(60)
}

test "any short film with room for the lowest speed gets a plan that keeps to it" (
  frames: ShortLength,
  place: Frame,
  speeds: [SlowFps; 2],
  has_tolerance: Bool,
) {
  set_time_limit(240s)
  splice = weak_splice(place % frames + 1, max(speeds[0], speeds[1]))
  tolerances = if has_tolerance { Tolerances { splice_frames: 3 } } else { Tolerances {} }
  min_fps = min(min(speeds[0], speeds[1]), (32 * (frames / 2)).isqrt())
  reel = with_min_fps(with_tolerances(quick_reel(frames, [splice]), tolerances), min_fps)
  expect_rules_kept(reel, plan_with(reel, fair_settings))
}

// Its splice jolts too much at 7 fps, but with a gentle ramp the film is hardly ever that fast.
fn brief_reel() -> Job {
  splice = Splice { ..weak_splice(18, 7, max_tension_n: 3.0), step_mm: 2.0 }
  edited(quick_reel(20, [splice]), (edit entry) => {
    entry.film.stiffness_n = 3000.0
    entry.scanner.min_fps = 7
  })
}

test "a film that only bears the lowest speed for a moment gets a ramp that's gentle enough" {
  set_time_limit(120s)
  reel = with_tolerances(brief_reel(), Tolerances { torque_percent: each(0, 10) })
  tuned = tune(reel, 10)
  expect_rules_kept(reel, tuned)
  expect tuned.plan.ramp_fps_per_s == 3 and top_fps(tuned, 10) == 7
}

// Refusals

test "a motor that can't hold the tension has no plan" {
  reel = edited(short_reel(300), (edit entry) => { entry.scanner.takeup.max_torque_nm = 0.03 })
  expect tune(reel, 0) fails WeakMotor { side: :takeup, .. }
}

// The splice can't bear the arm's tension.
test "a refusal is check's reason for a plan that's no faster there than the lowest speed" {
  set_time_limit(240s)
  sample = quick_reel(150, [weak_splice(each(1, 100, 150), 8, max_tension_n: 1.7)])
  reel = edited(sample, (edit entry) => {
    entry.scanner.min_fps = each(none, 6)
    entry.scanner.max_ramp_fps_per_s = 4
    entry.tolerances.splice_frames = each(0, 40)
  })

  :refused(Refusal { plan: refused, fault, .. }) = search(reel, 10) else panic("a plan was found")
  expect approval.approve(reel, refused, 10) fails Fault(found) and found == fault
  expect fault.harm is :over_limit(_, _) and fault.conditions == Conditions {}
  there = Zone { first: fault.frame, last: fault.frame }
  expect refused.segments
      .filter(segment => segment.overlaps(there))
      .map(segment => segment.top_fps())
    == [reel.scanner.lowest_fps()]
}

test "a motor that's too slow for the lowest speed is blamed where the film gets too fast for it" {
  set_time_limit(120s)
  reel = edited(samples.newsreel(), (edit entry) => {
    entry.film.splices.clear()
    entry.scanner.takeup.max_rpm = 150.0
    entry.scanner.min_fps = 48
  })

  expect reason_for_no_plan(reel)?.describe() == "the take-up motor runs out of speed at frame 46"
}

// The gains' probes leave the thick splice out, so they fail at the extreme before it's tried.
test "a job with no plan as entered says so, though its search met an extreme's fault first" {
  set_time_limit(240s)
  exact = edited(quick_reel(30, [Splice { frame: 28, step_mm: 2.0 }]), (edit entry) => {
    entry.film.max_tension_n = 2.2
    entry.scanner.max_fps = 1
    entry.scanner.max_ramp_fps_per_s = 1
    entry.scanner.takeup = entry.scanner.supply
    entry.set_torques(0.184)
  })

  reel = with_tolerances(exact, Tolerances { torque_percent: 50 })
  expect Temper.all.all(temper => gain_search.choose(reel, temper, 1, 10) is none)
  moderate = Settings { gains: gain_search.moderate_gains(reel), ramp: 1, margin: 10 }
  expect gain_search.probed_fault(reel, moderate)?.conditions.deviation.torque_percent == -50
  expect reason_for_no_plan(reel) is some(fault) and reason_for_no_plan(exact) == fault
}

test "an extreme is named if it rules out the only plan that the job has as entered" {
  set_time_limit(120s)
  reel = edited(brief_reel(), (edit entry) => {
    entry.scanner.takeup = entry.scanner.supply
    entry.set_torques(0.184)
    entry.tolerances.torque_percent = 50
  })

  expect reason_for_no_plan(reel)?.conditions
    == Conditions { deviation: Deviation { torque_percent: -50 } }
}

// The splices are 8 frames apart, like the first two rollers, only when the second is early.
test "a whole plan's fault is met again by its probe, in the case that had it" {
  set_time_limit(120s)
  one = Splice { frame: 60, step_mm: 2.0 }
  sample = quick_reel(150, [one, Splice { ..one, frame: 138, tolerance_frames: 70 }])
  reel = edited(sample, (edit entry) => {
    entry.film.max_tension_n = 2.65
    entry.scanner.min_fps = 8
  })

  draft = Draft(reel, fair_settings, :without_close_stops)
  :refused(Refusal { fault, .. }) = slow_until_safe(reel, draft) else panic("a plan was found")
  expect fault.conditions == Conditions { deviation: Deviation { splices: :early } }
  site = Site.of_fault(reel, fault, slowest_segments(reel, 16), 16)
  expect site.run(fair_settings, 8) fails Fault(found) and found.harm == fault.harm
  expect Site.of_splice(reel.case(fault.conditions), one).run(fair_settings, 8) succeeds
}
