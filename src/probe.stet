// Short trials that find how fast one part of the film can safely run. They only guide the search,
// since the whole plan is tested afterward.
import ./control { Gains }
import ./job { Job, Ramp, RunningFps, Splice }
import ./plan { Segment, Zone, frames_on_path, ramp_frames }
import ./planner
import ./rig { Setup }
import ./stops { all_stops, close_stops, splice_stops }
import ./trial { Fault, Outcome, Trial }
import ./watch { Margin }

// A probe is up to speed for this many frames before the place that it tests, so that the swing
// from speeding up has some time to die down, as it has in a plan.
const lead_in_frames = 10

pub data Settings { gains: Gains, ramp: Ramp, margin: Margin }

// A part of the film to run at a steady speed, and where in it to test stops.
pub type Site {
  setup: Setup,
  pub readonly zone: Zone,
  stops: List<F64>,
  // Where a site of plain film is. It may be moved a little, since no splice or fault pins it
  // there.
  plain_position: Int? = none,
}

// The lead-in that ends with `frame`, and the film from there to `last`.
fn with_lead_in(frame: Int, last: Int) -> Zone { Zone { first: frame - lead_in_frames + 1, last } }

// The plain film at one position, where only the sizes of the two packs matter. A position counts
// the frames that have passed, so its stop begins in the frame after.
pub fn Site.at(job: Job, position: Int) -> Site {
  Site {
    setup: Setup(job, []),
    zone: with_lead_in(position, last: position + 1),
    stops: [F64(position)],
    plain_position: position,
  }
}

// A probe takes a splice over the rollers. One that can't bear the scanner's lowest speed may still
// have a plan, if it's so near an end of the film that it's never at the rollers.
pub fn can_probe(job: Job, splice: Splice) -> Bool {
  job.allowed_fps(splice) >= job.scanner.lowest_fps()
}

// One splice's whole way from reel to reel.
pub fn Site.of_splice(job: Job, splice: Splice) -> Site {
  Site {
    setup: Setup(job, [splice]),
    zone: frames_on_path(job, splice.frame),
    stops: splice_stops(job, splice.frame),
  }
}

// The same way, with the close stops that a splice gets at `fps`. They're too many to begin a
// search with.
pub fn Site.closely(job: Job, splice: Splice, fps: RunningFps, ramp: Ramp) -> Site {
  Site { ..Site.of_splice(job, splice), stops: close_stops(job, splice, fps, ramp) }
}

// Where a whole plan had a fault, in the case that had it. Unlike the other sites, it has every
// splice, and the stops that a plan of `segments` gets there.
pub fn Site.of_fault(job: Job, fault: Fault, segments: [Segment], ramp: Ramp) -> Site {
  case = job.case(fault.conditions)
  var zone = with_lead_in(fault.frame, last: fault.harm_frame + 1)
  for splice in case.film.splices {
    path = frames_on_path(case, splice.frame)
    if path.has(fault.frame) or path.has(fault.harm_frame) {
      zone = Zone { first: min(zone.first, path.first), last: max(zone.last, path.last) }
    }
  }

  var stops =
    all_stops(case, segments, ramp).filter(stop => F64(zone.first - 1) <= stop < F64(zone.last))
  stops.push(F64(fault.frame - 1))
  Site { setup: Setup(case, case.film.splices), zone, stops }
}

// How far to move plain film in from an end, to where a plan is at full speed. That takes `rising`
// frames and then the lead-in, unless the film is so short that it's quickest in the middle.
fn Site.shift(self, rising: Int) -> Int {
  position = @plain_position else return 0
  frames = @setup.job.frames
  edge = min(rising + lead_in_frames, frames / 2)
  position.clamp(edge, frames - edge) - position
}

// Starts just far enough ahead to reach `fps`. Like a plan, it never runs off either end of the
// film.
pub fn Site.run(self, settings: Settings, fps: RunningFps) -> Outcome {
  Settings { gains, ramp, margin } = settings
  job = @setup.job
  rising = ramp_frames(0, fps, ramp)
  shift = @shift(rising)

  // After the zone, there has to be room to stop and to get back up to speed.
  seconds_after = job.scanner.emergency_stop_s + 0.5
  frames_after =
    rising + ((F64(fps) * seconds_after).ceil().to_int() else panic("both have ranges"))
  skipped = max(0, @zone.first + shift - 1 - rising)
  count = min(job.frames, @zone.last + shift + frames_after + rising) - skipped
  segments = planner.plan_speeds(List.filled(count, fps), ramp)
  stops = @stops.map(stop => stop + F64(shift - skipped)).filter(stop => 0.0 < stop < F64(count))
  Trial { setup: @setup, gains, ramp, margin, segments, skipped }.run(stops)
}

pub data Found { fps: RunningFps, outcome: Outcome }

// A speed that's safe here, which is `ceiling` or else one less than a speed that isn't. Fails with
// the Fault at the scanner's lowest speed if even that is unsafe.
pub fn Site.top_speed(self, settings: Settings, ceiling: RunningFps) -> Found {
  require ceiling >= @setup.job.scanner.lowest_fps()

  if @try_speed(settings, ceiling) is some(found) { return found }

  lowest = @setup.job.scanner.lowest_fps()
  var safe = Found { fps: lowest, outcome: @run(settings, lowest) }, unsafe_fps: Int = ceiling
  while unsafe_fps - safe.fps > 1 {
    fps = (safe.fps + unsafe_fps) / 2
    if @try_speed(settings, fps) is some(found) { safe = found } else { unsafe_fps = fps }
  }

  safe
}

pub fn Site.try_speed(self, settings: Settings, fps: RunningFps) -> Found? {
  Found { fps, outcome: @run(settings, fps) catch _ { return none } }
}
