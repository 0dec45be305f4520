import ./job { Film, Scanner }
import ./samples { short_reel, weak_splice }

fn Rig.tensions(self) -> List<F64> { @spans.map(span => span.tension) }

// Steps with each motor holding the arm's tension, and pushing the film on with a further force.
fn Rig.push(edit self, setup: Setup, supply: F64, takeup: F64, seconds: F64, each_step: fn(Rig)) {
  for _ in 0..(seconds / setup.step).round().to_int_clamped(0, 1_000_000) {
    @step(setup, (supply - 1.8) * @supply.radius, (takeup + 1.8) * @takeup.radius)
    each_step(self)
  }
}

test "a rig at rest stays at rest, even with a splice on a roller" (frame: u8) {
  reel = short_reel(300, [weak_splice(100, 4)])
  setup = Setup(reel, reel.film.splices)
  var rig = Rig(setup, F64(frame) * reel.pitch())
  rig.push(setup, 0.0, 0.0, 0.01, now => {
    expect now.tensions().all(tension => tension.is_near(1.8, 1e-6))
  })
}

test "the arm takes up the film that the supply reel pays out, and the tension falls" {
  setup = Setup(short_reel(300), [])
  var rig = Rig(setup, 1.0)
  rig.push(setup, 0.3, -0.3, 0.5, _ => {})
  expect rig.arm > 0.005
  expect (2.0 * rig.arm).is_near(rig.supply.film_passed() - rig.takeup.film_passed(), 0.00005)
  expect rig.tensions().all(tension => tension < 1.7)
}

test "a weak splice lowers the limit of each span in turn" {
  reel = short_reel(300, [weak_splice(100, 4, max_tension_n: 2.0)])
  setup = Setup(reel, reel.film.splices)
  var rig = Rig(setup, 50.0 * reel.pitch()), seen = List<List<F64>>()
  rig.push(setup, 0.5, 0.5, 4.5, now => {
    limits = now.spans.map(span => span.limit)
    if seen.last() != limits { seen.push(limits) }
  })

  expect seen == [
    [3.5, 3.5, 3.5, 3.0, 3.5],
    [2.0, 3.5, 3.5, 3.0, 3.5],
    [2.0, 2.0, 3.5, 3.0, 3.5],
    [3.5, 2.0, 3.5, 3.0, 3.5],
    [3.5, 2.0, 2.0, 3.0, 3.5],
    [3.5, 3.5, 2.0, 3.0, 3.5],
    [3.5, 3.5, 2.0, 2.0, 3.5],
    [3.5, 3.5, 3.5, 2.0, 3.5],
    [3.5, 3.5, 3.5, 2.0, 2.0],
    [3.5, 3.5, 3.5, 3.0, 2.0],
    [3.5, 3.5, 3.5, 3.0, 3.5],
  ]
}

// The first roller begins 230 mm from the supply reel, and the last ends at 870 mm.
test "each weak splice's speed is watched from the first roller to the last, and nowhere else" {
  (first_fps, second_fps) = each((4, 9), (9, 4))
  reel = short_reel(300, [weak_splice(100, first_fps), weak_splice(110, second_fps)])
  setup = Setup(reel, reel.film.splices)
  for gate_mm in 1200..2400 by 3 {
    var rig = Rig(setup, F64(gate_mm) / 1000.0)
    for edit roller in rig.rollers { roller.speed = 0.2 }
    rig.feel_path(setup)

    at_rollers = [(100, first_fps), (110, second_fps)].filter(((frame, _)) => {
      230.0 < 700.0 + F64(gate_mm) - F64(frame - 1) * 18.734 < 870.0
    })

    slowest = at_rollers.min_by(((_, fps)) => fps)
    expect rig.worst_excess?.splice_frame == slowest?.0
    if slowest is some((_, fps)) and rig.worst_excess is some(excess) {
      expect excess.speed.is_near(0.2 - F64(fps) * 0.018734, 1e-9)
    }
  }
}

test "the step is short enough for any film, roller and arm" (
  film: Film,
  roller: job.Roller,
  arm: job.Arm,
  span: job.Span,
) {
  scanner = Scanner {
    ..short_reel(300).scanner,
    gate_mm: 0,
    spans: [span, span, span],
    rollers: [job.Roller { ..roller, drag_n: 0.0 }, job.Roller { ..roller, drag_n: 0.0 }],
    arm: job.Arm { ..arm, roller: 1, tension_n: 1.8 },
  }

  setup = Setup(Job(Film { ..film, length: :frames(300), splices: [] }, scanner), [])
  var rig = Rig(setup, 0.0)
  rig.spans[1].tension += 0.1
  rig.push(setup, 0.0, 0.0, 500.0 * setup.step, now => {
    expect now.tensions().all(tension => tension.is_near(1.8, 0.2))
  })
}

// A plain model of the sample scanner with 300 frames, written from the equations in README.md. Its
// state is the film that has passed each of the six points, the arm, their seven speeds, and the
// two motors' forces. A splice of 0.4 mm begins 25 mm ahead of the first roller.
fn model_tensions(state: [F64], takeup_angle: F64) -> List<F64> {
  radii = [0.0, 0.02, 0.015, 0.02, 0.02, 0.0]
  lengths = [0.25, 0.15, 0.15, 0.3, 0.25]
  later = List.filled_by(7, at => state[at] + 0.00005 * state[at + 7])
  var film = copy later[..6]
  film[0] += 0.0004 * (later[0] / model_radius(300.0)).sin()
  film[5] += 0.0001 * (takeup_angle + later[5] / 0.05).sin()
  List.filled_by(5, span => {
    var stretch = film[span + 1] - film[span]
    if span == 1 or span == 2 { stretch += later[6] }
    if span <= 1 { stretch += model_bump(later[1], radii[1]) / 2.0 }
    1.8 + 15000.0 / lengths[span] * stretch
  })
}

fn model_radius(frames: F64) -> F64 { (0.0025 + 0.00014 * frames * 0.018734 / 3.14159265).sqrt() }

fn model_bump(passed: F64, radius: F64) -> F64 {
  0.0004 * max(0.0, 1.0 - ((passed - 0.025) / radius).powi(2)).powi(3)
}

fn model_rates(state: [F64], supply: F64, takeup: F64, takeup_angle: F64) -> List<F64> {
  full = model_radius(300.0)
  full_inertia = 0.004 + 3.14159265 / 2.0 * 1450.0 * 0.035 * (full.powi(4) - 0.05.powi(4))
  masses = [full_inertia / (full * full), 0.03, 0.05 / 2.25, 0.03, 0.03, 1.6]
  tensions = model_tensions(state, takeup_angle)
  slope = (model_bump(state[1] + 1e-7, 0.02) - model_bump(state[1] - 1e-7, 0.02)) / 2e-7
  var forces = List.filled_by(6, point => {
    (if point < 5 { tensions[point] } else { -state[15] })
      - (if point > 0 { tensions[point - 1] } else { -state[14] })
  })

  forces[1] -= (tensions[0] + tensions[1]) / 2.0 * slope
  var rates = copy state[7..14]
  for point in 0..6 { rates.push(forces[point] / masses[point]) }
  rates.push((3.6 - 25.0 * state[6] - 1.5 * state[13] - tensions[1] - tensions[2]) / 0.08)
  rates.push((supply - 1.8 - state[14]) / 0.004)
  rates.push((-takeup - 1.8 - state[15]) / 0.004)
  rates
}

// The rig's speeds lead its places by half a step, so the gap at each moment shrinks with the step.
// The peak, which is what a limit tests, is much closer.
test "the tensions match a plain model that takes much shorter steps" {
  sample = short_reel(300)
  smooth = Scanner {
    ..sample.scanner,
    control_period_ms: each(1.0, 0.05),
    supply: job.Drive { ..sample.scanner.supply, friction_nm: 0.0 },
    takeup: job.Drive { ..sample.scanner.takeup, friction_nm: 0.0 },
    rollers: sample.scanner.rollers.map(roller => job.Roller { ..roller, drag_n: 0.0 }),
  }

  in_step = Job(sample.film, smooth)
  (reel, takeup_angle) = each((in_step, 0.0), (in_step.turned(), 3.14159265))
  var setup = Setup(reel, [Splice { frame: 1, step_mm: 0.4 }])
  setup.joins[0].place = 0.45 + 0.025
  var rig = Rig(setup, 0.0), state = List.filled(14, 0.0) + [-1.8, -1.8]
  var peak = 0.0, model_peak = 0.0
  rig.push(setup, 2.0, 3.0, 0.3, now => {
    step = setup.step / 4.0
    for _ in 0..4 {
      early = model_rates(state, 2.0, 3.0, takeup_angle)
      middle = model_rates(
        List.filled_by(16, at => state[at] + early[at] * step / 2.0),
        2.0,
        3.0,
        takeup_angle,
      )
      for at in 0..16 { state[at] += middle[at] * step }
    }

    for span, tension in model_tensions(state, takeup_angle) {
      expect now.spans[span].tension.is_near(tension, 40.0 * setup.step)
      peak = max(peak, now.spans[span].tension)
      model_peak = max(model_peak, tension)
    }
  })

  expect peak.is_near(model_peak, 0.001)
  expect state[1] > 0.045 and peak > 2.05  // The splice has passed, and the tension has moved.
}

type ShortSpan = Int where 20 <= it <= 200
type Diameter = Int where 5 <= it <= 300

test "wherever the reels are, a splice crosses each roller as one whole, smooth bump" (
  lengths: [ShortSpan; 3],
  diameters: [Diameter; 2],
) {
  sample = short_reel(300, [Splice { frame: 101, step_mm: 0.4 }])
  scanner = Scanner {
    ..sample.scanner,
    gate_mm: 0,
    spans: lengths.map(length_mm => job.Span { length_mm, max_tension_n: none }),
    rollers: diameters.map(mm => job.Roller { ..sample.scanner.rollers[0], diameter_mm: F64(mm) }),
  }

  setup = Setup(Job(sample.film, scanner), sample.film.splices)
  for splice_mm in -200..600 {
    rig = Rig(setup, 100.0 * sample.pitch() + F64(splice_mm) / 1000.0)
    for at, diameter in diameters {
      past_mm = splice_mm - lengths[..at + 1].sum()
      bump = model_bump(0.025 + F64(past_mm) / 1000.0, F64(diameter) / 2000.0)
      expect (2.0 * rig.points[at + 1].lift).is_near(bump, 1e-9)
    }
  }
}
