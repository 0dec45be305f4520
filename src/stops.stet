// Chooses the places at which a plan's emergency stops are tested.
import ./job { Fps, Frame, Job, Ramp, Splice }
import ./plan { Segment, Zone, is_at_rollers }

// The most frames that pass between one tested stop and the next.
const stop_spacing = 100

// The film is at rest at each end, so it needs no stop there.
spec fn is_tested(positions: [F64], job: Job, position: F64) -> Bool {
  if 0.0 < position < F64(job.frames) { positions.has(position) }
}

spec fn has_regular_stops(positions: [F64], job: Job) -> Bool {
  every passed in 0..job.frames {
    if passed % 100 == 0 { is_tested(positions, job, F64(passed)) }
  }
}

spec fn has_segment_stops(positions: [F64], job: Job, segment: Segment) -> Bool {
  start = F64(segment.first_frame - 1)
  is_tested(positions, job, start)
    and is_tested(positions, job, start + F64(segment.frame_count()) / 2.0)
}

spec fn has_splice_stops(positions: [F64], job: Job, splice: Splice) -> Bool {
  if splice_stops(job, splice.frame) returns wanted {
    every position in wanted { is_tested(positions, job, position) }
  }
}

spec fn needs_stop(job: Job, splice: Splice, frame: Int) -> Bool {
  (splice.weak is not none or splice.step_mm > 0.0) and is_at_rollers(job, splice.frame, frame)
}

spec fn has_stop_in_frame_1(positions: [F64]) -> Bool {
  any position in positions { 0.0 < position < 1.0 }
}

// A splice that's weak or has a step gets a stop at the start of each frame in which it's at the
// rollers. Frame 1 starts at rest, so its stop is further in.
spec fn has_close_stops(positions: [F64], job: Job, splice: Splice) -> Bool {
  (if needs_stop(job, splice, 1) { has_stop_in_frame_1(positions) })
    and every frame in 2..job.frames + 1 {
      if needs_stop(job, splice, frame) { is_tested(positions, job, F64(frame - 1)) }
    }
}

// The stops that a plan has to pass to be approved.
pub spec fn has_every_stop(positions: [F64], job: Job, segments: [Segment]) -> Bool {
  has_regular_stops(positions, job)
    and (every segment in segments { has_segment_stops(positions, job, segment) })
    and (every splice in job.film.splices {
      has_splice_stops(positions, job, splice) and has_close_stops(positions, job, splice)
    })
}

// Where to test emergency stops, in frames that have passed the gate: at regular intervals, at the
// start and in the middle of each segment, and all along each splice's way through the scanner.
pub fn all_stops(job: Job, segments: [Segment], ramp: Ramp) -> List<F64> {
  claim has_every_stop(result, job, segments)

  var positions = regular_stops(job)
  for at, segment in segments {
    invariant every done in segments[..at] { has_segment_stops(positions, job, done) }

    start = F64(segment.first_frame - 1)
    positions.extend([start, start + F64(segment.frame_count()) / 2.0])
  }

  for at, splice in job.film.splices {
    invariant has_regular_stops(positions, job)
    invariant every segment in segments { has_segment_stops(positions, job, segment) }
    invariant every done in job.film.splices[..at] { has_splice_stops(positions, job, done) }
    invariant every done in job.film.splices[..at] { has_close_stops(positions, job, done) }

    positions.extend(splice_stops(job, splice.frame))
    positions.extend(close_stops(job, splice, fps_at_rollers(job, segments, splice.frame), ramp))
  }

  tidy(positions, job)
}

// Puts the positions in order, without repeats or any that are off the film.
fn tidy(wanted: [F64], job: Job) -> List<F64> {
  claim every position in wanted { is_tested(result, job, position) }

  var positions = wanted.filter(position => 0.0 < position < F64(job.frames))
  positions.sort_by(position => position)
  positions.dedup()
  positions
}

fn regular_stops(job: Job) -> List<F64> {
  claim has_regular_stops(result, job)

  List.filled_by(job.frames.ceil_div(stop_spacing), at => F64(at * stop_spacing))
}

// The positions at which a splice is in the middle of each span, and starts to climb each roller.
pub fn splice_stops(job: Job, splice: Frame) -> List<F64> {
  scanner = job.scanner
  var places_mm = List<F64>()
  for at, span in scanner.spans {
    places_mm.push(F64(scanner.point_mm(at)) + F64(span.length_mm) / 2.0)
    if scanner.rollers.get(at) is some(roller) {
      places_mm.push(F64(scanner.point_mm(at + 1)) - roller.diameter_mm / 2.0)
    }
  }

  // Like a close stop, each is only rounded by its division, so that two at one place are equal.
  at_gate_nm = F64((splice - 1) * job.pitch_nm)
  places_mm.map(place => (at_gate_nm + (place - F64(scanner.gate_mm)) * 1e6) / F64(job.pitch_nm))
}

// The top speed of the segments that run while a splice is at the rollers. It's 0 if the splice is
// so near an end of the film that none do.
pub fn fps_at_rollers(job: Job, segments: [Segment], splice: Frame) -> Fps {
  zone = plan.frames_at_rollers(job, splice)
  var fps: Fps = 0
  for segment in segments {
    if segment.overlaps(zone) { fps = max(fps, segment.top_fps()) }
  }

  fps
}

// A restart overshoots its speed a little, and a splice jolts each roller. The two only add up
// after a stop in a narrow range of places, which lies ahead of the roller by the length of the
// stop and the restart. So a splice that's weak or has a step gets stops that are close together,
// from that far ahead of the first roller until it has left the last. The restart is up to a weak
// splice's own top speed, or else to `planned_fps`.
pub fn close_stop_frames(job: Job, splice: Splice, planned_fps: Fps, ramp: Ramp) -> Zone? {
  claim every frame: Int {
    if needs_stop(job, splice, frame) { result is some(frames) and frames.has(frame) }
  }

  if splice.weak is none and splice.step_mm == 0.0 { return none }

  scanner = job.scanner
  stopping =
    (F64(scanner.max_fps) * scanner.emergency_stop_s).ceil().to_int() else panic("both have ranges")
  fps: Fps = if splice.weak is some(weak) {
    min(weak.max_fps, scanner.max_fps)
  } else {
    planned_fps
  }

  zone = plan.frames_at_rollers(job, splice.frame)
  Zone { ..zone, first: zone.first - stopping - plan.ramp_frames(0, fps, ramp) }
}

pub fn close_stops(job: Job, splice: Splice, planned_fps: Fps, ramp: Ramp) -> List<F64> {
  claim has_close_stops(result, job, splice)

  zone = close_stop_frames(job, splice, planned_fps, ramp) else return []
  count = stops_per_frame(job)
  var positions = List<F64>()
  for frame in zone.first..zone.last + 1 {
    invariant every done in zone.first..frame { is_tested(positions, job, F64(done - 1)) }
    invariant if zone.first <= 1 < frame { has_stop_in_frame_1(positions) }

    positions.push(F64(frame - 1))
    positions.extend(stops_inside(frame, count))
  }

  positions
}

// The most is for the longest frame and the smallest roller.
type StopsPerFrame = Int where 2 <= it <= 15

// The positions that cut a frame into `count` equal parts.
fn stops_inside(frame: Int, count: StopsPerFrame) -> List<F64> {
  claim if frame == 1 { 0.0 < result[0] < 1.0 }

  List.filled_by(count - 1, part => F64((frame - 1) * count + part + 1) / F64(count))
}

// At least two to a frame, and at least three while a splice crosses the smallest roller.
fn stops_per_frame(job: Job) -> StopsPerFrame {
  smallest_mm =
    job.scanner.rollers.map(roller => roller.diameter_mm).min() else panic("the arm has a roller")
  count = (3000.0 * job.pitch() / smallest_mm).ceil().to_int() else panic("both have ranges")
  max(2, count)
}
