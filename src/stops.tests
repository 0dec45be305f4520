import ./approval { approve }
import ./job { Film, Roller, Scanner }
import ./planner
import ./samples {
  edited, expect_report, scrap, scrap_plan, segments, short_reel, steady_segments, weak_splice,
}

fn steady() -> List<Segment> { steady_segments(300, 24, 20) }

test "stops are tested at intervals, in each segment and at each splice" {
  expect all_stops(short_reel(300), steady(), 16) == [10.0, 20.0, 100.0, 150.0, 200.0, 280.0, 290.0]
  expect all_stops(short_reel(300, [Splice { frame: 100, step_mm: 0.0 }]), steady(), 16).size
    == 7 + 5 + 4

  // The first roller begins 470 mm before the gate, which is 25.09 frames.
  expect splice_stops(short_reel(300), 100)[1].is_near(99.0 - 25.09, 0.01)
}

// The splice is at the rollers in frames 70 to 113. A stop may take 15 frames, and the restart 1.
test "a weak splice also gets a stop every half frame, from well ahead of the rollers" {
  reel = short_reel(300, [weak_splice(100, 4)])
  halves = List.filled_by(120, half => 53.0 + F64(half) / 2.0)
  expect close_stops(reel, reel.film.splices[0], 4, 16) == halves

  // Two others are among those: the regular one at 100, and the splice in the middle of span 4.
  expect all_stops(reel, steady(), 16).size == 7 + 5 + 4 + 120 - 2

  // A restart to 4 fps at 1 fps/s takes 8 frames.
  expect close_stops(reel, reel.film.splices[0], 4, 1)[0] == 46.0
}

// A restart to 24 fps takes 18 frames.
test "an unmarked splice's restart is to the plan's speed, and a weak one's to its own" {
  reel = short_reel(300, [Splice { frame: 100 }])
  expect close_stops(reel, Splice { frame: 100 }, 24, 16)
    == List.filled_by(154, half => 36.0 + F64(half) / 2.0)
  expect all_stops(reel, steady(), 16).size == 7 + 5 + 4 + 154 - 2

  weak = Splice { ..weak_splice(100, 24), step_mm: each(0.0, 0.1) }
  expect close_stops(reel, weak, 4, 16)[0] == 36.0
}

test "a place that two splices share is counted once" {
  reel = short_reel(300, [Splice { frame: 100 }, Splice { frame: 101 }])
  expect all_stops(reel, steady(), 16).size == 6 + 2 * 8 + 154 + 2
}

// A frame is 7.62 mm, so each 127 mm is 50 thirds of one.
test "a close stop that coincides with a splice's stop in a span is counted once" {
  sample = short_reel(300, [Splice { frame: each(51, 60, 100) }])
  var scanner = copy sample.scanner
  scanner.rollers[3].diameter_mm = 10.0
  scanner.gate_mm = 125 + 127 * each(1..=7)
  reel = Job(Film { ..sample.film, gauge: :sixteen, shrinkage_percent: 0.0 }, scanner)
  positions = all_stops(reel, steady(), 16)
  for at in 1..positions.size { expect positions[at] - positions[at - 1] > 1e-9 }
}

test "a splice that never gets to the rollers still has the stops that could carry it there" {
  sample = short_reel(300, [Splice { frame: 300 }])
  reel = Job(sample.film, Scanner { ..sample.scanner, gate_mm: 0 })
  expect fps_at_rollers(reel, steady(), 300) == 0
  expect all_stops(reel, steady(), 16).last() == 299.5
}

test "a small roller brings a weak splice's stops closer together" {
  sample = short_reel(300, [weak_splice(100, 4)])
  var scanner = copy sample.scanner
  scanner.rollers[2].diameter_mm = 12.0
  positions = close_stops(Job(sample.film, scanner), sample.film.splices[0], 4, 16)
  expect positions[..6] == [53.0, 53.2, 53.4, 53.6, 53.8, 54.0]
}

test "the longest frame has 15 stops with the smallest roller" {
  sample = short_reel(300)
  var scanner = copy sample.scanner
  scanner.rollers[0].diameter_mm = 5.0
  counts = job.Gauge.all.map(
    gauge => stops_per_frame(Job(Film { ..sample.film, gauge, shrinkage_percent: 0.0 }, scanner))
  )
  expect counts.max() == 15
}

type Place = Int where 1 <= it <= 900
type Step = F64 where 0.0 < it <= 2.0
type Limit = Int where 1 <= it <= 48

test "any splice with a step is stopped every half frame, from a stop and a restart ahead" (
  place: Place,
  step_mm: Step,
  limits: [Limit; 3],
  ramp: Ramp,
) {
  planned = planner.plan_speeds(limits.flat_map(fps => List.filled(300, job.RunningFps(fps))), ramp)
  positions = all_stops(short_reel(900, [Splice { frame: place, step_mm }]), planned, ramp)

  // The rollers reach from 25.09 frames before the gate to 9.07 after it. A stop may take 14.4.
  for frame in max(1, place - 26)..=min(900, place + 9) {
    segment = planned.first_where(later => frame <= later.last_frame) else panic("it's covered")
    ahead = 15 + (segment.top_fps() * segment.top_fps()).ceil_div(2 * ramp)
    from = max(1, 2 * (frame - 1 - ahead))
    halves = positions.filter(
      at => F64(from) <= 2.0 * at < F64(2 * frame) and (2.0 * at).floor() == 2.0 * at
    )
    expect halves == List.filled_by(2 * frame - from, half => F64(from + half) / 2.0)
  }
}

test "an approved plan has passed the close stops of a splice with a step" {
  reel = scrap(30, [Splice { frame: 20, step_mm: 0.4 }])
  approved = approve(reel, scrap_plan(steady_segments(30, 8, 2)), 0)
  expect approved.outcome.stop_count == 63
  expect_report(approved, "stepped.txt")
}

test "a small roller gives a splice with a step three stops to a frame" {
  reel = edited(short_reel(30, [Splice { frame: 20, step_mm: 0.4 }]), (edit entry) => {
    entry.scanner.rollers[3] = Roller { diameter_mm: 20.0, inertia_g_cm2: 30.0, drag_n: 0.03 }
  })

  approved = approve(reel, scrap_plan(steady_segments(30, 8, 2)), 0)
  expect approved.outcome.stop_count == 93
  expect_report(approved, "small_roller.txt")
}

test "an unmarked splice with no step gets no close stops" {
  reel = scrap(30, [Splice { frame: 20, step_mm: 0.0 }])
  approved = approve(reel, scrap_plan(steady_segments(30, 11, 4)), 0)
  expect approved.outcome.stop_count == 10
  expect_report(approved, "flush.txt")
}
