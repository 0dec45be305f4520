// Finds speed limits for a set of gains and a ramp, by probing the plain film and each splice, in
// each of the job's cases.
import parallel
import ./job { Job, RunningFps, Splice }
import ./limits { Limits }
import ./plan { Zone }
import ./probe { Found, Settings, Site, can_probe }

// The film is divided into sections, whose speeds follow the sizes of the packs.
const max_sections = 16
const min_section_frames = 1000

// A speed that a probe only just passed may fail in the whole run, where the reels are at other
// angles. So unless the ceiling passed, this stays a twentieth below it if the scanner can. If no
// speed passed, it's the lowest, and the whole plan's trial has the last word.
fn comfortable_fps(job: Job, site: Site, settings: Settings, ceiling: RunningFps) -> RunningFps {
  lowest = job.scanner.lowest_fps()
  Found { fps, .. } = site.top_speed(settings, ceiling) catch _ { return lowest }
  if fps == ceiling { fps } else { max(lowest, fps - fps / 20) }
}

fn section_limits(job: Job, settings: Settings) -> Limits {
  count = min(job.frames.ceil_div(min_section_frames), max_sections)
  edges = List.filled_by(count + 1, edge => job.frames * edge / count)
  cases = job.cases()
  speeds = parallel.map(edges, edge => {
    by_case =
      cases.map(case => comfortable_fps(case, Site.at(case, edge), settings, job.scanner.max_fps))
    by_case.min() else panic("the job as it was entered is a case")
  })

  var limits = Limits(job.frames, job.scanner.max_fps)
  for at in 0..count {
    limits.lower(
      Zone { first: edges[at] + 1, last: edges[at + 1] },
      min(speeds[at], speeds[at + 1]),
    )
  }

  limits
}

// A splice's close stops take most of the time that probing it does.
pub type Probing = with_close_stops | without_close_stops

// Where and how slowly a splice has to run. One that isn't weak may still be thick enough to jolt.
fn splice_limit(
  job: Job,
  settings: Settings,
  limits: Limits,
  splice: Splice,
  probing: Probing,
) -> (Zone, RunningFps)? {
  if not can_probe(job, splice) { return none }

  site = Site.of_splice(job, splice)
  usual = limits.highest(site.zone)
  allowed = job.allowed_fps(splice)
  var fps = comfortable_fps(job, site, settings, min(usual, allowed))

  // Approval would find these faults too, but with a whole run for each tenth that it took off.
  if probing is :with_close_stops {
    closely = Site.closely(job, splice, fps, settings.ramp)
    while fps > job.scanner.lowest_fps() and closely.try_speed(settings, fps) is none { fps -= 1 }
  }

  zone = site.zone.wherever(job, splice)
  if fps < usual { return (zone, fps) }

  // The film may be quicker somewhere else that the splice may be.
  if allowed < limits.highest(zone) { (zone, allowed) } else { none }
}

pub fn probe_limits(job: Job, settings: Settings, probing: Probing) -> Limits {
  var limits = section_limits(job, settings)
  slowings = job.cases().flat_map(case => {
    parallel.map(case.film.splices, splice => splice_limit(case, settings, limits, splice, probing))
  })

  for slowing in slowings {
    if slowing is some((zone, fps)) { limits.lower_early(zone, fps) }
  }

  limits
}
