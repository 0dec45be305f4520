// Turns a speed limit for each frame into a speed plan that starts and ends at rest.
import ./job { Fps, Frame, Ramp, RunningFps, max_frames }
import ./plan { Segment, covers_once, ramp_frames, start_and_stop_frames }

// Consecutive frames with the same speed limit.
data Stretch { first: Frame, last: Frame, limit: RunningFps } where first <= last

fn Stretch.frame_count(self) -> Int { @last - @first + 1 }

// The highest speed that `fps` can become, or come from, in the course of this stretch.
fn Stretch.reach(self, fps: Fps, ramp: Ramp) -> Fps {
  min(@limit, (fps * fps + 2 * ramp * @frame_count()).isqrt())
}

spec fn frames_in(stretches: [Stretch]) -> Int {
  if stretches.last() is some(stretch) { stretch.last } else { 0 }
}

spec fn are_consecutive(stretches: [Stretch]) -> Bool {
  every at in 0..stretches.size { stretches[at].first == frames_in(stretches[..at]) + 1 }
}

fn find_stretches(limits: [RunningFps]) -> List<Stretch> {
  require limits.size <= max_frames
  claim are_consecutive(result) and frames_in(result) == limits.size

  var stretches = List<Stretch>(), first = 1
  for at, limit in limits {
    if limits.get(at + 1) != limit {
      stretches.push(Stretch { first, last: at + 1, limit })
      first = at + 2
    }
  }

  stretches
}

// The fastest that the film can leave each stretch, and still slow down for all that follows.
fn max_exits(stretches: [Stretch], ramp: Ramp) -> List<Fps> {
  var exits = List<Fps>(), max_entry: Fps = 0
  for stretch in reverse stretches {
    exit = min(stretch.limit, max_entry)
    exits.push(exit)
    max_entry = stretch.reach(exit, ramp)
  }

  exits.reversed()
}

fn append(edit segments: List<Segment>, first: Int, count: Size, from_fps: Fps, to_fps: Fps) {
  claim if covers_once(old segments, first - 1) { covers_once(segments, first - 1 + count) }

  if count == 0 { return }
  segments.push(Segment { first_frame: first, last_frame: first + count - 1, from_fps, to_fps })
}

// Speeds up, holds the speed and slows down, leaving out any part that isn't needed.
fn cross(edit segments: List<Segment>, stretch: Stretch, entry: Fps, exit: Fps, ramp: Ramp) {
  claim if covers_once(old segments, stretch.first - 1) { covers_once(segments, stretch.last) }

  var peak: Fps = stretch.limit
  while ramp_frames(entry, peak, ramp) + ramp_frames(peak, exit, ramp) > stretch.frame_count() {
    peak -= 1
  }

  rising = ramp_frames(entry, peak, ramp)
  falling = ramp_frames(peak, exit, ramp)
  steady = stretch.frame_count() - rising - falling
  append(edit segments, stretch.first, rising, entry, peak)
  append(edit segments, stretch.first + rising, steady, peak, peak)
  append(edit segments, stretch.first + rising + steady, falling, peak, exit)
}

// Gives all these frames the lowest of their limits.
fn level(edit limits: [RunningFps]) {
  lowest = limits.min() else panic("a change of speed takes at least a frame")
  for edit limit in limits { limit = lowest }
}

// `limits` begins with frame 1. The slowing for a lower limit is over before its first frame. Each
// segment but the last ends at `lowest_fps` or more.
pub fn plan_speeds(limits: [RunningFps], ramp: Ramp, lowest_fps: RunningFps = 1) -> List<Segment> {
  require start_and_stop_frames(lowest_fps, ramp) <= limits.size <= max_frames
  require limits.all(limit => limit >= lowest_fps)
  claim covers_once(result, limits.size)

  // A segment ends at each change of limit, so none may come before the film is up to speed, or
  // after it has to start slowing for the end.
  edge = ramp_frames(0, lowest_fps, ramp)
  var leveled = copy limits
  level(edit leveled[..edge])
  level(edit leveled[limits.size - edge..])

  stretches = find_stretches(leveled)
  exits = max_exits(stretches, ramp)
  var segments = List<Segment>(), entry: Fps = 0
  for at, stretch in stretches {
    invariant covers_once(segments, frames_in(stretches[..at]))

    exit = min(exits[at], stretch.reach(entry, ramp))
    cross(edit segments, stretch, entry, exit, ramp)
    entry = exit
  }

  segments
}
