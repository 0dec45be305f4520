// A speed plan, and the rules about it that can be checked exactly, with no simulation.
import ./job { Fps, Frame, FrameCount, Job, Ramp, RunningFps, Scanner, Splice }

// How far the film may be from where the plan thinks it is. The simulation holds it to this.
pub const max_drift_mm = 25

// The speed changes at a steady rate, from the start of the first frame to the end of the last.
pub data Segment { first_frame: Frame, last_frame: Frame, from_fps: Fps, to_fps: Fps }
  where first_frame <= last_frame, "ends before it begins"

pub fn Segment.frame_count(self) -> Int { @last_frame - @first_frame + 1 }

pub fn Segment.top_fps(self) -> Fps { max(@from_fps, @to_fps) }

pub fn Segment.seconds(self) -> F64 { 2.0 * F64(@frame_count()) / F64(@from_fps + @to_fps) }

// The fewest frames in which the speed can change from one to the other.
pub fn ramp_frames(from_fps: Fps, to_fps: Fps, ramp: Ramp) -> Int {
  (to_fps * to_fps - from_fps * from_fps).abs().ceil_div(2 * ramp)
}

// The fewest frames in which a plan can get up to `fps` and stop again.
pub fn start_and_stop_frames(fps: Fps, ramp: Ramp) -> Int { 2 * ramp_frames(0, fps, ramp) }

// A range of frames, with both ends. It may reach beyond the film.
pub data Zone { first: Int, last: Int }

pub fn Zone.has(self, frame: Int) -> Bool { @first <= frame <= @last }

// Stretches a zone that goes with a splice, to cover every frame at which that splice may be.
pub fn Zone.wherever(self, job: Job, splice: Splice) -> Zone {
  Zone {
    first: @first - (splice.frame - job.earliest(splice)),
    last: @last + (job.latest(splice) - splice.frame),
  }
}

pub fn Segment.overlaps(self, zone: Zone) -> Bool {
  @first_frame <= zone.last and zone.first <= @last_frame
}

// Why a plan is wrong. Each number is a frame's.
pub type Flaw =
  | missed(Int)
  | repeated(Int)
  | past_the_end(Int)
  | jumps(Int)
  | stalls(Int)
  | too_fast(Int)
  | too_slow(Int)
  | too_steep(Int)
  | fast_at_splice(Int)
  | ramp_too_high

pub Flaw is Shown {
  fn text(self) -> LogLine {
    match self {
      :missed(frame) => "frame {frame} is missing, or out of order"
      :repeated(frame) => "frame {frame} is covered twice"
      :past_the_end(frame) => "the film has no frame {frame}"
      :jumps(frame) => "the speed jumps at frame {frame}"
      :stalls(frame) => "the film never moves at frame {frame}"
      :too_fast(frame) => "the segment from frame {frame} is faster than the scanner can run"
      :too_slow(frame) => "the segment from frame {frame} ends slower than the scanner can run"
      :too_steep(frame) => "the segment from frame {frame} changes speed faster than the ramp"
      :fast_at_splice(frame) => "the weak splice at frame {frame} meets the rollers too fast"
      :ramp_too_high => "the ramp is faster than the scanner's"
    }
  }
}

pub spec fn holds(segment: Segment, frame: Int) -> Bool {
  segment.first_frame <= frame <= segment.last_frame
}

// Each of the frames 1 to `frames` is in exactly one segment, and no other frame is in any.
pub spec fn covers_once(segments: [Segment], frames: Int) -> Bool {
  every frame: Int {
    segments.count(segment => holds(segment, frame)) == if 1 <= frame <= frames { 1 } else { 0 }
  }
}

pub fn check_coverage(segments: [Segment], frames: FrameCount) {
  claim if succeeds { covers_once(segments, frames) }

  var covered = 0
  for at, segment in segments {
    invariant 0 <= covered <= frames and covers_once(segments[..at], covered)

    if segment.first_frame > covered + 1 { fail Flaw.missed(covered + 1) }
    if segment.first_frame <= covered { fail Flaw.repeated(segment.first_frame) }
    if segment.last_frame > frames { fail Flaw.past_the_end(frames + 1) }
    covered = segment.last_frame
  }

  if covered < frames { fail Flaw.missed(covered + 1) }
}

// At a steady acceleration, the square of the speed changes by twice that in each frame.
spec fn is_within_reach(segment: Segment, max_fps: Int, ramp: Int) -> Bool {
  (from, to) = (segment.from_fps, segment.to_fps)
  most = 2 * ramp * (segment.last_frame - segment.first_frame + 1)
  from + to > 0 and from <= max_fps and to <= max_fps and -most <= to * to - from * from <= most
}

spec fn fps_after(segments: [Segment]) -> Int {
  if segments.last() is some(last) { last.to_fps } else { 0 }
}

// The film starts and ends at rest, and in between does only what the scanner can.
pub spec fn moves_smoothly(segments: [Segment], max_fps: Int, ramp: Int) -> Bool {
  fps_after(segments) == 0 and every at, segment in segments {
    segment.from_fps == (if at == 0 { 0 } else { segments[at - 1].to_fps })
      and is_within_reach(segment, max_fps, ramp)
  }
}

// Each segment but the last ends at the scanner's lowest speed or more, if it has one.
pub spec fn keeps_up(segments: [Segment], min_fps: RunningFps?) -> Bool {
  if min_fps is some(lowest) {
    every at in 0..segments.size - 1 { segments[at].to_fps >= lowest }
  }
}

pub fn check_motion(segments: [Segment], max_fps: Fps, ramp: Ramp, min_fps: RunningFps? = none) {
  claim succeeds == (moves_smoothly(segments, max_fps, ramp) and keeps_up(segments, min_fps))
  claim if succeeds and min_fps is some(lowest) { never_sags(segments, lowest) }

  var speed: Fps = 0
  for at, segment in segments {
    invariant speed == fps_after(segments[..at])

    frame = segment.first_frame
    if segment.from_fps != speed { fail Flaw.jumps(frame) }
    if segment.top_fps() == 0 { fail Flaw.stalls(frame) }
    if segment.top_fps() > max_fps { fail Flaw.too_fast(frame) }
    if ramp_frames(segment.from_fps, segment.to_fps, ramp) > segment.frame_count() {
      fail Flaw.too_steep(frame)
    }

    if min_fps is some(lowest) and at < segments.size - 1 and segment.to_fps < lowest {
      fail Flaw.too_slow(frame)
    }

    speed = segment.to_fps
  }

  if segments.last() is some(last) and last.to_fps != 0 { fail Flaw.jumps(last.last_frame) }
  if min_fps is some(lowest) {
    proof keeping_up_never_sags(segments, max_fps, ramp, lowest)
  }
}

// The film is below `fps` once `done` of the segment's frames have passed.
spec fn is_below(segment: Segment, done: Int, fps: Int) -> Bool {
  (from, to, count) = (segment.from_fps, segment.to_fps, segment.frame_count())
  from * from * (count - done) + to * to * done < fps * fps * count
}

// The film is only ever below `fps` in one rise from rest at the start, which gets up to that
// speed, and in one fall from that speed to rest at the end.
pub spec fn never_sags(segments: [Segment], fps: Int) -> Bool {
  every at, segment in segments {
    is_start = at == 0 and segment.from_fps == 0 and segment.to_fps >= fps
    is_end = at == segments.size - 1 and segment.from_fps >= fps and segment.to_fps == 0
    is_start
      or is_end
      or every done in 0..=segment.frame_count() { not is_below(segment, done, fps) }
  }
}

// A segment is never slower than both of its ends.
proof fn stays_between_ends(segment: Segment, done: Int, fps: Int) {
  claim if 0 <= fps <= min(segment.from_fps, segment.to_fps)
      and 0 <= done <= segment.frame_count() {
    not is_below(segment, done, fps)
  }

  (from, to, left) = (segment.from_fps, segment.to_fps, segment.frame_count() - done)
  if 0 <= fps <= min(from, to) and done >= 0 and left >= 0 {
    // The first end's share of the speed's square is at least what `fps` would give.
    weighted_square(fps, from, left)

    // The same holds of the other end's share.
    weighted_square(fps, to, done)
  }
}

proof fn weighted_square(low: Int, high: Int, weight: Int) {
  require 0 <= low <= high and weight >= 0
  claim low * low * weight <= high * high * weight
}

proof fn keeping_up_never_sags(segments: [Segment], max_fps: Int, ramp: Int, fps: RunningFps) {
  require moves_smoothly(segments, max_fps, ramp) and keeps_up(segments, fps)
  claim never_sags(segments, fps)

  prove every segment in segments {
    every done in 0..=segment.frame_count() {
      if fps <= min(segment.from_fps, segment.to_fps) { not is_below(segment, done, fps) }
    }
  } by {
    stays_between_ends(segment, done, fps)
  }
}

// How far a splice is from the supply reel as `frame` starts to enter the gate.
spec fn splice_place_nm(job: Job, splice: Int, frame: Int) -> Int {
  job.scanner.gate_mm * 1_000_000 + (frame - splice) * job.pitch_nm
}

// At some moment while `frame` passes the gate, the splice is between these two places.
spec fn is_between(job: Job, splice: Int, frame: Int, near_mm: Int, far_mm: Int) -> Bool {
  splice_place_nm(job, splice, frame + 1) >= near_mm * 1_000_000
    and splice_place_nm(job, splice, frame) <= far_mm * 1_000_000
}

// The frames that pass the gate while a splice travels between two places on the film's path.
fn frames_between(job: Job, splice: Frame, near_mm: Int, far_mm: Int) -> Zone {
  claim every frame: Int {
    (result.first <= frame <= result.last) == is_between(job, splice, frame, near_mm, far_mm)
  }

  gate_mm = job.scanner.gate_mm
  Zone {
    first: splice - 1 + ((near_mm - gate_mm) * 1_000_000).ceil_div(job.pitch_nm),
    last: splice + ((far_mm - gate_mm) * 1_000_000).floor_div(job.pitch_nm),
  }
}

// The frames during which a splice may be between two places, wherever the arm is.
fn frames_near(job: Job, splice: Frame, near_mm: Int, far_mm: Int) -> Zone {
  doubt_mm = job.scanner.arm.travel_mm + max_drift_mm
  frames_between(job, splice, near_mm - doubt_mm, far_mm + doubt_mm)
}

// Where a splice first touches a roller, and where it has left them all.
fn rollers_extent_mm(scanner: Scanner) -> (Int, Int) {
  claim result.0 <= scanner.point_mm(1) and scanner.point_mm(scanner.rollers.size) <= result.1
  claim every at, roller in scanner.rollers {
    result.0 <= scanner.point_mm(at + 1) - roller.radius_mm()
      and scanner.point_mm(at + 1) + roller.radius_mm() <= result.1
  }

  var near_mm = scanner.point_mm(1), far_mm = scanner.point_mm(scanner.rollers.size)
  for at, roller in scanner.rollers {
    near_mm = min(near_mm, scanner.point_mm(at + 1) - roller.radius_mm())
    far_mm = max(far_mm, scanner.point_mm(at + 1) + roller.radius_mm())
  }

  (near_mm, far_mm)
}

pub fn frames_at_rollers(job: Job, splice: Frame) -> Zone {
  claim every frame: Int {
    if is_at_rollers(job, splice, frame) { result.first <= frame <= result.last }
  }

  (near_mm, far_mm) = rollers_extent_mm(job.scanner)
  frames_near(job, splice, near_mm, far_mm)
}

// From reel to reel, or further if a roller is nearer to a reel than its own radius.
pub fn frames_on_path(job: Job, splice: Frame) -> Zone {
  (near_mm, far_mm) = rollers_extent_mm(job.scanner)
  takeup_mm = job.scanner.point_mm(job.scanner.spans.size)
  frames_near(job, splice, min(0, near_mm), max(takeup_mm, far_mm))
}

spec fn is_on_roller(job: Job, splice: Int, frame: Int, roller: Int) -> Bool {
  middle_mm = job.scanner.spans[..roller + 1].sum(span => span.length_mm)
  radius_mm = job.scanner.rollers[roller].radius_mm()
  is_between(job, splice, frame, middle_mm - radius_mm, middle_mm + radius_mm)
}

// The splice is on some part of a roller, or between two.
pub spec fn is_at_rollers(job: Job, splice: Int, frame: Int) -> Bool {
  spans = job.scanner.spans
  last_roller_mm = spans[..spans.size - 1].sum(span => span.length_mm)
  is_between(job, splice, frame, spans[0].length_mm, last_roller_mm)
    or any roller in 0..job.scanner.rollers.size { is_on_roller(job, splice, frame, roller) }
}

spec fn is_slow_for(job: Job, segments: [Segment], splice: Int, max_fps: Int) -> Bool {
  every segment in segments {
    every frame: Int {
      if holds(segment, frame) and is_at_rollers(job, splice, frame) {
        segment.from_fps <= max_fps and segment.to_fps <= max_fps
      }
    }
  }
}

spec fn is_slow_wherever(job: Job, segments: [Segment], splice: Splice, max_fps: Int) -> Bool {
  is_slow_for(job, segments, splice.frame, max_fps) and every place: Int {
    if splice.may_be_at(place, job.tolerances, job.frames) {
      is_slow_for(job, segments, place, max_fps)
    }
  }
}

// No segment that runs while a weak splice may be at the rollers is ever faster than that splice
// allows. So one that slows down for it has ended by then.
pub spec fn spares_weak_splices(job: Job, segments: [Segment]) -> Bool {
  every splice in job.film.splices {
    if splice.weak is some(weak) { is_slow_wherever(job, segments, splice, weak.max_fps) }
  }
}

// A splice that's at another place meets the rollers just that many frames earlier or later.
proof fn rollers_follow_splice(job: Job, splice: Int, place: Int, frame: Int) {
  claim is_at_rollers(job, place, frame) == is_at_rollers(job, splice, frame - place + splice)
}

fn check_splice(job: Job, segments: [Segment], splice: Splice, max_fps: Fps) {
  proved require splice.may_be_at(splice.frame, job.tolerances, job.frames)
  claim if succeeds { is_slow_wherever(job, segments, splice, max_fps) }

  zone = frames_at_rollers(job, splice.frame).wherever(job, splice)
  prove every place: Int {
    every frame: Int {
      if splice.may_be_at(place, job.tolerances, job.frames) and is_at_rollers(job, place, frame) {
        zone.has(frame)
      }
    }
  } by {
    rollers_follow_splice(job, splice.frame, place, frame)
  }

  for segment in segments {
    if segment.overlaps(zone) and segment.top_fps() > max_fps {
      fail Flaw.fast_at_splice(splice.frame)
    }
  }
}

pub fn check_weak_splices(job: Job, segments: [Segment]) {
  claim if succeeds { spares_weak_splices(job, segments) }

  for splice in job.film.splices {
    if splice.weak is some(weak) { check_splice(job, segments, splice, weak.max_fps) }
  }
}
