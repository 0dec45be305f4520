import ./job { Film, Scanner }
import ./samples { fair_gains, segments, short_reel, weak_splice }
import ./trial { Fault }

fn plan_of(rows: [(Int, Int, Int, Int)]) -> Plan {
  Plan { gains: fair_gains, ramp_fps_per_s: 16, segments: segments(rows) }
}

fn steady_plan() -> Plan {
  plan_of([(1, 20, 0, 24), (21, 280, 24, 24), (281, 300, 24, 0)])
}

fn careful_plan() -> Plan {
  plan_of([(1, 20, 0, 24), (21, 70, 24, 4), (71, 112, 4, 4), (113, 200, 4, 24), (201, 300, 24, 0)])
}

test "stops are tested at intervals, in each segment and at each splice" {
  steady = steady_plan().segments
  expect stops(short_reel(300), steady) == [10.0, 20.0, 100.0, 150.0, 200.0, 280.0, 290.0]
  expect stops(short_reel(300, [weak_splice(100, 4)]), steady).size == 7 + 5 + 4

  // The first roller begins 470 mm before the gate, which is 25.09 frames.
  expect splice_stops(short_reel(300), 100)[1].is_near(99.0 - 25.09, 0.01)
}

test "a plan that breaks an exact rule is rejected" {
  expect approve(short_reel(300), steady_plan(), 0).outcome.stop_count == 7
  expect approve(short_reel(301), steady_plan(), 0) fails Flaw.missed(301)
  expect approve(
    short_reel(300, [weak_splice(100, 4)]),
    steady_plan(),
    0,
  ) fails Flaw.fast_at_splice(100)
  expect approve(
    short_reel(300),
    Plan { ..steady_plan(), ramp_fps_per_s: 17 },
    0,
  ) fails Flaw.ramp_too_high
  expect approve(
    short_reel(300),
    Plan { ..steady_plan(), ramp_fps_per_s: 1 },
    0,
  ) fails Flaw.too_steep(1)
}

test "a weak splice's own tension limit counts" {
  _ = approve(short_reel(300, [weak_splice(100, 4)]), careful_plan(), 0)
  expect approve(
    short_reel(300, [weak_splice(100, 4, max_tension_n: 1.85)]),
    careful_plan(),
    0,
  ) fails Fault { harm: :over_limit(_, _), .. }
}

test "a plan that only goes over the limit in a stop is rejected" {
  sample = short_reel(300)
  outcome = approve(sample, steady_plan(), 0).outcome
  in_run = outcome.running.spans.map(span => span.highest).max() else panic("there are spans")
  in_stop = outcome.stopping.spans.map(span => span.highest).max() else panic("there are spans")
  expect in_run < in_stop

  reel = Job(Film { ..sample.film, max_tension_n: (in_run + in_stop) / 2.0 }, sample.scanner)
  expect approve(reel, steady_plan(), 0) fails Fault {
    harm: :over_limit(_, _),
    phase: :stopping,
    ..,
  }
}

test "a plan that only goes slack in a stop is rejected" {
  sample = short_reel(300)
  arm = job.Arm { ..sample.scanner.arm, tension_n: 0.17 }
  reel = Job(sample.film, Scanner { ..sample.scanner, arm })
  expect approve(reel, steady_plan(), 0) fails Fault { harm: :slack(_), phase: :stopping, .. }
}
