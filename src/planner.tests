import ./plan { check_coverage, check_motion }
import ./samples { segments }

fn limits_of(runs: [(u8, RunningFps)]) -> List<RunningFps> {
  runs.flat_map(((count, limit)) => List.filled(Int(count), limit))
}

test "slows down ahead of a lower limit, and speeds up after it" {
  expect plan_speeds(limits_of([(100, 20), (30, 4), (70, 20)]), 10) == segments([
    (1, 20, 0, 20),
    (21, 80, 20, 20),
    (81, 100, 20, 4),
    (101, 130, 4, 4),
    (131, 150, 4, 20),
    (151, 180, 20, 20),
    (181, 200, 20, 0),
  ])
}

test "a short film never reaches its limit" {
  expect plan_speeds([240, 240], 1) == segments([(1, 1, 0, 1), (2, 2, 1, 0)])
  expect plan_speeds(limits_of([(20, 240)]), 5) == segments([(1, 10, 0, 10), (11, 20, 10, 0)])
}

fn expect_sound_plan(limits: [RunningFps], ramp: Ramp) {
  planned = plan_speeds(limits, ramp)
  check_coverage(planned, limits.size)
  check_motion(planned, 240, ramp)
  for segment in planned {
    expect limits[segment.first_frame - 1..segment.last_frame].all(fps => segment.top_fps() <= fps)
  }
}

test "any limits get a plan that keeps to them" (runs: List<(u8, RunningFps)>, ramp: Ramp) {
  limits = limits_of(runs)
  if limits.size >= 2 { expect_sound_plan(limits, ramp) }
}

test "so do limits that change at every frame" (limits: List<RunningFps>, ramp: Ramp) {
  if limits.size >= 2 { expect_sound_plan(limits, ramp) }
}
