import ./conditions { Conditions }
import ./job { Splice }
import ./samples { edited, short_reel, weak_splice, with_min_fps }
import ./tolerance { Deviation }
import ./watch

fn drifted_at(frame: Int) -> Fault {
  Fault { harm: :drifted, phase: :running, frame, harm_frame: frame }
}

const all_nine = Zone { first: 1, last: 9 }

fn nine_frames() -> Job { short_reel(9, [weak_splice(6, 4)]) }

test "a fault slows the frames that share its limit, until they can go no slower" {
  var limits = Limits { by_frame: [9, 9, 9, 9, 4, 4, 4, 9, 1] }
  limits.slow_down_for(nine_frames(), drifted_at(6), all_nine)
  expect limits.by_frame == [9, 9, 3, 3, 3, 3, 3, 9, 1]
  expect limits.is_lowest_at(nine_frames(), drifted_at(9))
  expect not limits.is_lowest_at(nine_frames(), drifted_at(6))
}

test "a splice that's too fast is slowed itself, wherever the stop began" {
  var limits = Limits { by_frame: [9, 9, 9, 9, 4, 4, 4, 9, 1] }
  limits.slow_down_for(
    nine_frames(),
    Fault { harm: :fast_at_splice(6), phase: :restarting, frame: 1, harm_frame: 4 },
    all_nine,
  )
  expect limits.by_frame == [9, 9, 3, 3, 3, 3, 3, 9, 1]
}

test "a fault slows nothing outside its zone, but for half a second to settle in" {
  var limits = Limits(9, 4)
  limits.slow_down_for(nine_frames(), drifted_at(6), Zone { first: 5, last: 7 })
  expect limits.by_frame == [4, 4, 3, 3, 3, 3, 3, 4, 4]
}

test "a fault slows the film to the lowest speed itself, and no further" {
  reel = with_min_fps(short_reel(9), 19)
  var limits = Limits(9, 20)
  limits.slow_down_for(reel, drifted_at(6), all_nine)
  expect limits.by_frame == List.filled(9, 19)
  limits.slow_down_for(reel, drifted_at(6), all_nine)
  expect limits.by_frame == List.filled(9, 19) and limits.is_lowest_at(reel, drifted_at(6))
}

test "one trial slows each splice that has faults, and only once" {
  reel = edited(samples.loose_reel(), (edit entry) => {
    entry.film.splices = [100, 300].map(frame => Splice { frame, step_mm: 0.8 })
    entry.scanner.max_fps = 28
  })

  segments = samples.segments([(1, 7, 0, 28), (8, 593, 28, 28), (594, 600, 28, 0)])
  rejected = Plan { gains: samples.fair_gains, ramp_fps_per_s: 60, segments }
  faults = approval.faults(reel, rejected, 10)
  expect faults.size > 2

  var limits = Limits(600, 28)
  limits.slow_down_for_all(reel, rejected, faults)
  expect [20, 75, 200, 275, 400].map(frame => limits.by_frame[frame - 1]) == [28, 25, 28, 25, 28]
}

// The limits after a fault with the splices late, in a film that had been given 4 fps throughout.
fn slowed_for_late(splices: [Splice], harm: watch.Harm, frame: Int) -> List<RunningFps> {
  segments = samples.segments([(1, 1, 0, 4), (2, 899, 4, 4), (900, 900, 4, 0)])
  rejected = Plan { gains: samples.fair_gains, ramp_fps_per_s: 16, segments }
  late = Conditions { deviation: Deviation { splices: :late } }
  fault = Fault { ..drifted_at(frame), harm, conditions: late }
  var limits = Limits(900, 4)
  limits.slow_down_for_all(short_reel(900, splices), rejected, [fault, fault])
  limits.by_frame
}

fn slowed_between(first: Int, last: Int) -> List<RunningFps> {
  List.filled_by(900, at => if first <= at + 1 <= last { 3 } else { 4 })
}

// A splice is on the path from 42 frames before its own until 25 after, and settling takes 2 more.
test "a fault at one end of a splice's tolerance slows all of it, and no more" {
  splice = Splice { ..weak_splice(300, 4), tolerance_frames: 100 }
  harm = each(watch.Harm.slack(1), watch.Harm.fast_at_splice(300))
  expect slowed_for_late([splice], harm, 390) == slowed_between(156, 425)
}

test "a splice that's only beside a weaker one at a fault isn't slowed for elsewhere" {
  splices = [Splice { frame: 300, tolerance_frames: 100 }, weak_splice(400, 4)]
  harm = each(watch.Harm.slack(1), watch.Harm.fast_at_splice(400))
  expect slowed_for_late(splices, harm, 390) == slowed_between(356, 425)
}
