import ./samples { segments, short_reel, weak_splice, with_tolerances }
import ./tolerance { Tolerances }

test "every frame has to be covered, once" {
  check_coverage(segments([(1, 4, 0, 8), (5, 10, 8, 0)]), 10)
  expect check_coverage([], 10) fails :missed(1)
  expect check_coverage(segments([(1, 4, 0, 8), (6, 10, 8, 0)]), 10) fails :missed(5)
  expect check_coverage(segments([(1, 4, 0, 8), (5, 9, 8, 0)]), 10) fails :missed(10)
  expect check_coverage(segments([(1, 4, 0, 8), (4, 10, 8, 0)]), 10) fails :repeated(4)
  expect check_coverage(segments([(1, 4, 0, 8), (5, 11, 8, 0)]), 10) fails :past_the_end(11)
  expect check_coverage(segments([(5, 10, 8, 0), (1, 4, 0, 8)]), 10) fails :missed(1)
}

test "the motion has to be one that the scanner can make" {
  smooth = segments([(1, 4, 0, 8), (5, 10, 8, 0)])
  check_motion(smooth, 8, 8)
  expect check_motion(smooth, 7, 8) fails :too_fast(1)
  expect check_motion(smooth, 8, 7) fails :too_steep(1)
  expect check_motion(segments([(1, 10, 8, 0)]), 8, 8) fails :jumps(1)
  expect check_motion(segments([(1, 10, 0, 8)]), 8, 8) fails :jumps(10)
  expect check_motion(segments([(1, 4, 0, 8), (5, 10, 7, 0)]), 8, 8) fails :jumps(5)
  expect check_motion(segments([(1, 10, 0, 0)]), 8, 8) fails :stalls(1)
}

test "the first segment that ends below the scanner's lowest speed is named" {
  dipping = segments([(1, 4, 0, 8), (5, 8, 8, 6), (9, 12, 6, 4), (13, 16, 4, 0)])
  check_motion(dipping, 8, 8, 4)
  expect check_motion(dipping, 8, 8, 5) fails :too_slow(9)
  expect check_motion(dipping, 8, 8, 7) fails :too_slow(5)
  expect check_motion(dipping, 9, 8, 9) fails :too_slow(1)

  // That's so even if a later one has another flaw.
  expect check_motion(
    segments([(1, 4, 0, 8), (5, 8, 8, 0), (9, 9, 0, 0)]),
    8,
    8,
    1,
  ) fails :too_slow(5)
}

test "a splice meets the rollers well before its frame reaches the gate" {
  // The rollers are 450 mm (24.02 frames) before the gate to 150 mm (8.01 frames) after it.
  expect frames_between(short_reel(200), 100, 250, 850) == Zone { first: 75, last: 108 }

  // A roller's radius, the arm's travel and the drift add 105 mm each way.
  expect frames_at_rollers(short_reel(200), 100) == Zone { first: 70, last: 113 }
}

test "slowing has to end before a weak splice arrives, and last until it has gone" {
  reel = short_reel(200, [weak_splice(100, 4)])
  check_weak_splices(reel, segments([(1, 69, 9, 4), (70, 113, 4, 4), (114, 200, 4, 9)]))
  for (first, last, fps) in [(71, 113, 4), (70, 112, 4), (70, 113, 5)] {
    rows = [(1, first - 1, 9, fps), (first, last, fps, fps), (last + 1, 200, fps, 9)]
    expect check_weak_splices(reel, segments(rows)) fails :fast_at_splice(100)
  }
}

// Whether a plan of 200 frames may run at 9 fps in just this one.
fn may_hurry_in(reel: Job, frame: Int) -> Bool {
  rows = List.filled_by(200, at => (at + 1, at + 1, 4, if at + 1 == frame { 9 } else { 4 }))
  check_weak_splices(reel, segments(rows)) catch _ { return false }
  true
}

test "the film is slow wherever a weak splice may be, and its own tolerance replaces the job's" {
  (splice_frames, own, first, last) = each(
    (10, none, 60, 123),
    (10, some(0), 70, 113),
    (0, some(60), 10, 173),
    (1000, some(1), 69, 114),
  )
  splice = Splice { ..weak_splice(100, 4), tolerance_frames: own }
  reel = with_tolerances(short_reel(200, [splice]), Tolerances { splice_frames })
  for frame in 1..=200 {
    expect may_hurry_in(reel, frame) == not (first <= frame <= last)
  }
}

type Place = Int where 1 <= it <= 200
type Slip = Int where 0 <= it <= 220

test "a tolerance forbids just what one of its places would" (
  logged: Place,
  slip: Slip,
  frame: Place,
) {
  reel = short_reel(200, [Splice { ..weak_splice(logged, 4), tolerance_frames: slip }])
  places = List.filled_by(200, at => at + 1).filter(place => (place - logged).abs() <= slip)
  expect may_hurry_in(reel, frame)
    == places.all(place => may_hurry_in(short_reel(200, [weak_splice(place, 4)]), frame))
}
