import ./plan { check_coverage, check_motion }
import ./samples { segments }

fn limits_of(runs: [(u8, RunningFps)]) -> List<RunningFps> {
  runs.flat_map(((count, limit)) => List.filled(Int(count), limit))
}

test "slows down ahead of a lower limit, and speeds up after it" {
  expect plan_speeds(limits_of([(100, 20), (30, 4), (70, 20)]), 10) == segments([
    (1, 20, 0, 20),
    (21, 80, 20, 20),
    (81, 100, 20, 4),
    (101, 130, 4, 4),
    (131, 150, 4, 20),
    (151, 180, 20, 20),
    (181, 200, 20, 0),
  ])
}

test "a short film never reaches its limit" {
  expect plan_speeds([240, 240], 1) == segments([(1, 1, 0, 1), (2, 2, 1, 0)])
  expect plan_speeds(limits_of([(20, 240)]), 5) == segments([(1, 10, 0, 10), (11, 20, 10, 0)])
}

// At this ramp, it takes 5 frames to reach 12 fps.
test "the first and last segments take in a change of limit that would cut them short" {
  expect plan_speeds(limits_of([(2, 20), (26, 14), (2, 12)]), 16, 12)
    == segments([(1, 7, 0, 14), (8, 23, 14, 14), (24, 25, 14, 12), (26, 30, 12, 0)])
  expect plan_speeds(limits_of([(3, 48), (4, 12), (3, 48)]), 16, 12)
    == segments([(1, 5, 0, 12), (6, 10, 12, 0)])
}

fn expect_sound_plan(limits: [RunningFps], ramp: Ramp, lowest_fps: RunningFps = 1) {
  planned = plan_speeds(limits, ramp, lowest_fps)
  expect planned[1..].all(segment => segment.from_fps >= lowest_fps)
  check_coverage(planned, limits.size)
  check_motion(planned, 240, ramp)
  for segment in planned {
    expect limits[segment.first_frame - 1..segment.last_frame].all(fps => segment.top_fps() <= fps)
  }
}

test "any limits get a plan that keeps to them" (runs: List<(u8, RunningFps)>, ramp: Ramp) {
  limits = limits_of(runs)
  if limits.size >= 2 { expect_sound_plan(limits, ramp) }
}

test "limits that change at every frame get a plan that keeps to them" (
  limits: List<RunningFps>,
  ramp: Ramp,
) {
  if limits.size >= 2 { expect_sound_plan(limits, ramp) }
}

test "any limits from a lowest speed up get a plan that keeps to it, if the film has room" (
  runs: List<(u8, RunningFps)>,
  ramp: Ramp,
  wanted_fps: RunningFps,
) {
  limits = limits_of(runs.map(((count, limit)) => (count % 16, limit)))
  if limits.size < 2 { return }

  // The second is the highest speed that the film has room for.
  lowest_fps = min(wanted_fps, (2 * ramp * (limits.size / 2)).isqrt())
  expect_sound_plan(limits.map(limit => max(limit, lowest_fps)), ramp, lowest_fps)
}
