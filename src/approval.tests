import ./job { Film, Scanner, Splice }
import ./samples {
  edited, expect_report, fair_gains, scrap, scrap_plan, segments, short_reel, steady_segments,
  weak_splice, with_min_fps, with_tolerances,
}
import ./tolerance { Tolerances }

fn plan_of(rows: [(Int, Int, Int, Int)]) -> Plan {
  Plan { gains: fair_gains, ramp_fps_per_s: 16, segments: segments(rows) }
}

fn steady_plan() -> Plan {
  plan_of([(1, 20, 0, 24), (21, 280, 24, 24), (281, 300, 24, 0)])
}

fn careful_plan() -> Plan {
  plan_of([(1, 20, 0, 24), (21, 69, 24, 4), (70, 113, 4, 4), (114, 200, 4, 24), (201, 300, 24, 0)])
}

fn reason(reel: Job, proposed: Plan) -> Text {
  _ = approve(reel, proposed, 0) catch Fault(fault) { return fault.describe() }
  "none"
}

test "any plan reads back exactly as it was saved" (saved: Plan) {
  expect json.decode_strict<Plan>(json.pretty(json.encode(saved))) == saved
}

// The rules about the planned speeds

test "a plan that breaks an exact rule is rejected" {
  expect approve(short_reel(300), steady_plan(), 0).outcome.stop_count == 7
  expect approve(short_reel(301), steady_plan(), 0) fails Flaw.missed(301)
  expect approve(
    short_reel(300, [weak_splice(100, 4)]),
    steady_plan(),
    0,
  ) fails Flaw.fast_at_splice(100)
  expect approve(
    short_reel(300),
    Plan { ..steady_plan(), ramp_fps_per_s: 17 },
    0,
  ) fails Flaw.ramp_too_high
  expect approve(
    short_reel(300),
    Plan { ..steady_plan(), ramp_fps_per_s: 1 },
    0,
  ) fails Flaw.too_steep(1)
}

// The splice starts to climb this roller 170 mm from the supply reel, which is in frame 71.
test "slowing has to end before a weak splice touches a large first roller" {
  sample = short_reel(300, [weak_splice(100, 4)])
  var scanner = copy sample.scanner
  scanner.rollers[0] = job.Roller { diameter_mm: 160.0, inertia_g_cm2: 2000.0, drag_n: 0.03 }
  scanner.arm.travel_mm = 20
  proposed = plan_of([(1, 2, 0, 5), (3, 72, 5, 4), (73, 290, 4, 4), (291, 300, 4, 0)])
  expect approve(Job(sample.film, scanner), proposed, 0) fails Flaw.fast_at_splice(100)
}

// Its weak splice has no step, and bears 8 fps.
fn slipping_reel(frames: Int, logged: Int, splice_frames: Int) -> Job {
  splice = Splice { ..weak_splice(logged, 8), step_mm: 0.0 }
  with_tolerances(scrap(frames, [splice]), Tolerances { splice_frames })
}

test "a plan that's slow for a weak splice's whole tolerance isn't for a frame more" {
  proposed = scrap_plan(segments([
    (1, 4, 0, 10),
    (5, 27, 10, 10),
    (28, 29, 10, 6),
    (30, 93, 6, 6),
    (94, 95, 6, 10),
    (96, 116, 10, 10),
    (117, 120, 10, 0),
  ]))
  expect_report(approve(slipping_reel(120, 70, 10), proposed, 0), "just_slow_enough.txt")
  expect approve(slipping_reel(120, 70, 11), proposed, 0) fails Flaw.fast_at_splice(70)
}

test "a plan that speeds up between a weak splice's early and late places is rejected" {
  proposed = scrap_plan(segments([
    (1, 2, 0, 6),
    (3, 125, 6, 6),
    (126, 129, 6, 12),
    (130, 145, 12, 12),
    (146, 149, 12, 6),
    (150, 398, 6, 6),
    (399, 400, 6, 0),
  ]))
  expect approve(slipping_reel(400, 200, 100), proposed, 0) fails Flaw.fast_at_splice(200)
}

// The scanner's lowest speed

test "a plan may dip to the scanner's lowest speed, and no lower" {
  proposed = scrap_plan(segments([
    (1, 5, 0, 12),
    (6, 20, 12, 12),
    (21, 23, 12, 8),
    (24, 37, 8, 8),
    (38, 40, 8, 12),
    (41, 55, 12, 12),
    (56, 60, 12, 0),
  ]))
  expect_report(approve(with_min_fps(short_reel(60), 8), proposed, 0), "dipping.txt")

  inexact = with_tolerances(short_reel(60), Tolerances { torque_percent: 10 })
  expect approve(with_min_fps(inexact, 9), proposed, 0) fails Flaw.too_slow(21)
}

test "a plan may only pause if the scanner has no lowest speed" {
  proposed = scrap_plan(segments([
    (1, 4, 0, 11),
    (5, 11, 11, 11),
    (12, 15, 11, 0),
    (16, 19, 0, 11),
    (20, 26, 11, 11),
    (27, 30, 11, 0),
  ]))
  expect_report(approve(short_reel(30), proposed, 0), "pausing.txt")
  expect approve(with_min_fps(short_reel(30), 1), proposed, 0) fails Flaw.too_slow(12)
}

test "the first segment has to reach the lowest speed by itself" {
  proposed = scrap_plan(segments([(1, 1, 0, 5), (2, 4, 5, 11), (5, 26, 11, 11), (27, 30, 11, 0)]))
  expect approve(with_min_fps(short_reel(30), 6), proposed, 0) fails Flaw.too_slow(1)
}

// The motors

// On its full reel, the sample's arm pulls with 0.2264 N m, or 0.2404 N m if the film is 15%
// thicker.
test "the first weak motor is named, case by case and with the supply motor first" {
  thick =
    with_tolerances(samples.newsreel(), Tolerances { thickness_percent: 15, stiffness_percent: 30 })
  extreme = Deviation { thickness_percent: 15, stiffness_percent: -30 }
  (supply_nm, takeup_nm, side, deviation) = each(
    (0.226, 0.1, Side.supply, tolerance.as_entered),
    (0.227, 0.226, Side.takeup, tolerance.as_entered),
    (0.24, 0.227, Side.supply, extreme),
    (0.241, 0.24, Side.takeup, extreme),
  )
  weak = edited(thick, (edit entry) => {
    entry.scanner.supply.max_torque_nm = supply_nm
    entry.scanner.takeup.max_torque_nm = takeup_nm
  })

  expect check_motors(weak) fails WeakMotor(found)
    and found == WeakMotor { side, conditions: Conditions { deviation } }
  expect check_motors(edited(thick, (edit entry) => entry.set_torques(0.241))) succeeds
}

test "a weak motor is rejected after the exact rules, and before anything is simulated" {
  sample = short_reel(300)
  reel = Job(sample.film, Scanner {
    ..sample.scanner,
    arm: job.Arm { ..sample.scanner.arm, tension_n: 12.0 },
  })

  expect approve(reel, steady_plan(), 0) fails WeakMotor { side: :supply, .. }
  expect approve(
    Job(Film { ..reel.film, splices: [weak_splice(100, 4)] }, reel.scanner),
    steady_plan(),
    0,
  ) fails Flaw.fast_at_splice(100)
}

// Tension in the run and in a stop

test "a weak splice's own tension limit counts" {
  _ = approve(short_reel(300, [weak_splice(100, 4)]), careful_plan(), 0)
  expect approve(
    short_reel(300, [weak_splice(100, 4, max_tension_n: 1.85)]),
    careful_plan(),
    0,
  ) fails Fault { harm: :over_limit(_, _), .. }
}

test "a plan that only goes over the limit in a stop is rejected" {
  sample = short_reel(300)
  outcome = approve(sample, steady_plan(), 0).outcome
  in_run = outcome.running.spans.map(span => span.highest).max() else panic("there are spans")
  in_stop = outcome.stopping.spans.map(span => span.highest).max() else panic("there are spans")
  expect in_run < in_stop

  reel = Job(Film { ..sample.film, max_tension_n: (in_run + in_stop) / 2.0 }, sample.scanner)
  expect approve(reel, steady_plan(), 0) fails Fault {
    harm: :over_limit(_, _),
    phase: :stopping,
    ..,
  }
}

test "a plan that only goes slack in a stop is rejected" {
  sample = short_reel(300)
  arm = job.Arm { ..sample.scanner.arm, tension_n: 0.16 }
  reel = Job(sample.film, Scanner { ..sample.scanner, arm })
  expect approve(reel, steady_plan(), 0) fails Fault { harm: :slack(_), phase: :stopping, .. }
}

test "a rejected plan's faults begin with the one that it was rejected for" {
  sample = short_reel(300)
  (tension_n, phase) = each((0.14, trial.Phase.stopping), (0.05, trial.Phase.running))
  reel =
    Job(sample.film, Scanner { ..sample.scanner, arm: job.Arm { ..sample.scanner.arm, tension_n } })
  first = faults(reel, steady_plan(), 0)[0]
  expect first.phase == phase
  _ = approve(reel, steady_plan(), 0) catch Fault(fault) {
    expect fault == first
    return
  }

  panic("the plan was accepted")
}

// The splice is still coming down off the roller, 30 mm in radius, as it gets to the take-up reel.
test "a roller that's close to a reel doesn't make a splice harmful" {
  sample = short_reel(300, [Splice { frame: 150, step_mm: 0.3 }])
  var scanner = copy sample.scanner
  scanner.spans[4].length_mm = 20
  scanner.rollers[3] = job.Roller { diameter_mm: 60.0, inertia_g_cm2: 270.0, drag_n: 0.03 }
  _ = approve(Job(sample.film, scanner), steady_plan(), 10)
}

test "a weak splice at the last frame doesn't limit the span that it never reaches" {
  set_time_limit(120s)
  reel = edited(samples.newsreel(), (edit entry) => {
    entry.film.splices = [weak_splice(16_014, 8, max_tension_n: 2.08)]
  })

  proposed = Plan {
    gains: Gains { supply_p: 52.8, supply_i: 436.0, takeup_p: 52.8, takeup_i: 436.0, arm_p: 3.3 },
    ramp_fps_per_s: 8,
    segments: segments([
      (1, 100, 0, 40),
      (101, 15_850, 40, 40),
      (15_851, 15_948, 40, 6),
      (15_949, 16_011, 6, 6),
      (16_012, 16_014, 6, 0),
    ]),
  }

  expect_report(approve(reel, proposed, 10), "last_splice.txt")
}

// Restarts

// `steady` has to run frames 254 to 325 at 8 fps.
fn overshooting_plan(steady: [(Int, Int, Int, Int)]) -> Plan {
  before: List<(Int, Int, Int, Int)> = [(1, 72, 0, 48), (73, 183, 48, 48), (184, 253, 48, 8)]
  after = [(326, 395, 8, 48), (396, 528, 48, 48), (529, 600, 48, 0)]
  Plan { ..plan_of(before + steady + after), gains: samples.soft_gains }
}

// `tune` once gave this plan, which was only rejected if its steady 8 fps was cut into pieces.
test "a restart that overshoots as a weak splice meets a roller is rejected" {
  reel = short_reel(600, [Splice { ..weak_splice(300, 8), step_mm: 0.5 }])
  steady =
    each(List.filled(1, (254, 325, 8, 8)), List.filled_by(72, at => (254 + at, 254 + at, 8, 8)))
  expect approve(reel, overshooting_plan(steady), 0) fails Fault {
    harm: :fast_at_splice(300),
    phase: :restarting,
    frame: 270,
    ..,
  }
}

// With a step of 0.33 mm, the worst restart is just under 0.5 fps too fast.
test "a margin is kept clear of a weak splice's tolerance" {
  reel = short_reel(600, [Splice { ..weak_splice(300, 8), step_mm: 0.33 }])
  proposed = overshooting_plan([(254, 325, 8, 8)])
  _ = approve(reel, proposed, 0)
  expect approve(reel, proposed, 10) fails Fault { harm: :fast_at_splice(300), .. }
}

// With these soft gains, each harm comes more than half a second after the film is back at the
// plan's speed.
test "a restart that goes over the limit late is rejected" {
  sample = short_reel(300)
  arm = job.Arm { ..sample.scanner.arm, spring_n_per_m: 100.0 }
  scanner = Scanner { ..sample.scanner, arm, emergency_stop_s: 0.5 }
  reel = Job(Film { ..sample.film, max_tension_n: 2.6 }, scanner)
  gains = Gains { supply_p: 1.4, supply_i: 16.8, takeup_p: 80.0, takeup_i: 25.0, arm_p: 7.5 }
  proposed = Plan { ..plan_of([(1, 18, 0, 24), (19, 282, 24, 24), (283, 300, 24, 0)]), gains }
  expect approve(reel, proposed, 0) fails Fault { harm: :over_limit(5, _), phase: :restarting, .. }
}

test "a restart that rushes a weak splice late is rejected" {
  gains = Gains { ..fair_gains, supply_p: 6.0, supply_i: 5.0, arm_p: 1.0 }
  proposed = Plan { ..plan_of([(1, 1, 0, 4), (2, 119, 4, 4), (120, 120, 4, 0)]), gains }
  expect approve(short_reel(120, [weak_splice(60, 4)]), proposed, 0) fails Fault {
    harm: :fast_at_splice(60),
    phase: :restarting,
    ..,
  }
}

// `tune` once gave this plan and the next.
test "a restart that goes over the limit with an unmarked splice at the rollers is rejected" {
  proposed = Plan {
    gains: Gains { supply_p: 70.3, supply_i: 309.0, takeup_p: 70.3, takeup_i: 309.0, arm_p: 4.39 },
    ramp_fps_per_s: 60,
    segments: segments([
      (1, 8, 0, 30),
      (9, 242, 30, 30),
      (243, 247, 30, 19),
      (248, 325, 19, 19),
      (326, 330, 19, 30),
      (331, 592, 30, 30),
      (593, 600, 30, 0),
    ]),
  }

  expect approve(samples.tight_reel(), proposed, 0) fails Fault {
    harm: :over_limit(5, _),
    phase: :restarting,
    ..,
  }
}

test "a restart that goes slack after a stop ahead of the rollers is rejected" {
  proposed = Plan {
    gains: Gains {
      supply_p: 141.0,
      supply_i: 1240.0,
      takeup_p: 141.0,
      takeup_i: 1240.0,
      arm_p: 8.79,
    },
    ramp_fps_per_s: 60,
    segments: segments([
      (1, 20, 0, 48),
      (21, 230, 48, 48),
      (231, 243, 48, 28),
      (244, 325, 28, 28),
      (326, 338, 28, 48),
      (339, 580, 48, 48),
      (581, 600, 48, 0),
    ]),
  }

  expect approve(samples.loose_reel(), proposed, 0) fails Fault {
    harm: :slack(1),
    phase: :restarting,
    ..,
  }
}

// The extremes of the tolerances

test "the sample's plan fails if its film is a little thicker and its motors a little weaker" {
  set_time_limit(240s)
  proposed = Plan {
    gains: Gains { supply_p: 21.1, supply_i: 69.8, takeup_p: 21.1, takeup_i: 69.8, arm_p: 3.96 },
    ramp_fps_per_s: 16,
    segments: segments([
      (1, 72, 0, 48),
      (73, 5283, 48, 48),
      (5284, 5355, 48, 4),
      (5356, 5425, 4, 4),
      (5426, 5497, 4, 48),
      (5498, 13_002, 48, 48),
      (13_003, 13_073, 48, 7),
      (13_074, 13_145, 7, 7),
      (13_146, 13_216, 7, 48),
      (13_217, 15_942, 48, 48),
      (15_943, 16_014, 48, 0),
    ]),
  }

  reel = with_tolerances(samples.newsreel(), Tolerances { thickness_percent: 8, torque_percent: 5 })
  expect reason(reel, proposed)
    == "the spring arm runs out of travel in an emergency stop at frame 73 (thickness +8%, torque -5%)"
}

test "a plan that fails as entered has the same message with tolerances as without" {
  reel = short_reel(60, [weak_splice(50, 4, max_tension_n: 1.7)])
  crawl = plan_of([(1, 1, 0, 4), (2, 59, 4, 4), (60, 60, 4, 0)])
  expect reason(reel, crawl) == "span 1 exceeds its limit of 1.7 N at frame 12"
  expect reason(with_tolerances(reel, samples.typical_tolerances), crawl) == reason(reel, crawl)
}

// As it's logged, the weak splice has passed the rollers before the film starts. When it's late, it
// has passed another splice too.
test "a moved splice is named by its logged frame" {
  splices = [
    Splice { ..weak_splice(2, 4), tolerance_frames: 58 },
    Splice { frame: 30, step_mm: 0.0 },
  ]
  sample = short_reel(120, splices)
  reel = Job(sample.film, Scanner { ..sample.scanner, gate_mm: 1100 })
  gains = Gains { ..fair_gains, supply_p: 6.0, supply_i: 5.0, arm_p: 1.0 }
  proposed = Plan { ..plan_of([(1, 1, 0, 4), (2, 119, 4, 4), (120, 120, 4, 0)]), gains }
  exact = Job(Film { ..reel.film, splices: [splices[1], weak_splice(60, 4)] }, reel.scanner)
  expect reason(exact, proposed).starts_with("the weak splice at frame 60 crosses the rollers")
  expect reason(reel, proposed)
    == reason(exact, proposed).replace("splice at frame 60", "splice at frame 2")
      + " (splices late)"
}

test "the outcome sums the stops of all the extremes, and has the widest tensions" {
  set_time_limit(120s)
  splice = Splice { ..weak_splice(40, 12), step_mm: 0.2 }
  reel = with_tolerances(scrap(60, [splice]), Tolerances {
    ..samples.typical_tolerances,
    splice_frames: 8,
  })

  approved = approve(reel, scrap_plan(steady_segments(60, 11, 4)), 0)
  expect approved.outcome.stop_count == 1015
  expect_report(approved, "eight_extremes.txt")
}

test "weaker motors alone are one extreme" {
  splice = Splice { frame: 20, step_mm: 0.0, tolerance_frames: 0 }
  tolerances = Tolerances { torque_percent: 50, splice_frames: 5 }
  reel = with_tolerances(scrap(30, [splice], tension_n: 1.6), tolerances)
  expect reel.extremes().size == 1
  expect_report(approve(reel, scrap_plan(steady_segments(30, 11, 4)), 0), "one_extreme.txt")
}

test "splices that share a frame both act, and so do ones that pass each other" {
  reel = scrap(30, [
    Splice { frame: 3, step_mm: 0.3, tolerance_frames: 40 },
    Splice { frame: 6, step_mm: 0.3, tolerance_frames: 7 },
  ])
  expect_report(approve(reel, scrap_plan(steady_segments(30, 11, 4)), 0), "crossing.txt")
}

// The two mountings

// `tune` once gave this plan.
test "a plan that's only safe while the reels' runouts cancel is rejected" {
  expect reason(samples.wobbling_reel(), samples.wobbling_plan(26, 22))
    == "span 5 exceeds its limit of 2.25 N at frame 10 (take-up reel half a turn round)"
}

// With these weak motors, the plan passes as entered only while the reels are in step, or the film
// bears 2.4 N.
test "each extreme is tried turned too, once everything has passed in step" {
  sample = samples.wobbling_reel()
  drive = job.Drive { ..sample.scanner.supply, max_torque_nm: 0.2 }
  scanner = Scanner { ..sample.scanner, supply: drive, takeup: drive }
  (max_tension_n, torque_percent, ending) = each(
    (2.25, 50, " (torque -50%)"),
    (2.25, 5, " (take-up reel half a turn round)"),
    (2.4, 5, " (torque -5%, take-up reel half a turn round)"),
  )
  reel = Job(Film { ..sample.film, max_tension_n }, scanner, Tolerances { torque_percent })
  expect reason(reel, samples.wobbling_plan(26, 22)).ends_with(ending)
}

test "the outcome has the widest tensions of both mountings, and counts each stop once" {
  approved = approve(samples.wobbling_reel(), samples.wobbling_plan(12, 5), 0)
  expect approved.outcome.stop_count == 6
  expect_report(approved, "wobbling.txt")
}
