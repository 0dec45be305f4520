// Searches for a quick plan that's safe. Nothing here is trusted, since it only proposes plans for
// approval.
import parallel
import ./approval { Approved, Plan, WeakMotor, rejects }
import ./gain_search { Temper }
import ./job { Job, Ramp, RunningFps, Splice }
import ./plan { Flaw, Segment, Zone, frames_on_path, start_and_stop_frames }
import ./planner
import ./probe { Found, Settings, Site, can_probe }
import ./stops { close_stop_frames, fps_at_rollers }
import ./trial { Fault }
import ./watch { Harm, Margin }

// The film is divided into sections, whose speeds follow the sizes of the packs.
const max_sections = 16
const min_section_frames = 1000

// A speed limit for each frame, from frame 1.
type Limits { by_frame: List<RunningFps> }

fn Limits.in_zone(self, zone: Zone) -> edit [RunningFps] {
  @by_frame[max(zone.first, 1) - 1..min(zone.last, @by_frame.size)]
}

fn Limits.highest(self, zone: Zone) -> RunningFps {
  @in_zone(zone).max() else panic("a splice's zone is partly on the film")
}

fn Limits.lower(edit self, zone: Zone, fps: RunningFps) {
  for edit limit in @in_zone(zone) { limit = min(limit, fps) }
}

// Begins half a second early, so that the film has settled at that speed by the zone's first frame.
fn Limits.lower_early(edit self, zone: Zone, fps: RunningFps) {
  @lower(Zone { ..zone, first: zone.first - fps.ceil_div(2) }, fps)
}

// The frame whose speed led to a fault in `case`, which is the job that was tried. A restart begins
// from rest, so the speed at which its stop began hardly matters.
fn blamed_frame(case: Job, fault: Fault) -> Int {
  if fault.harm is :fast_at_splice(logged) {
    named = case.film.splices.first_where(splice => splice.logged_frame() == logged)
    return (named else panic("a harm names one of the job's splices")).frame
  }

  if fault.phase is :stopping { fault.frame } else { fault.harm_frame }
}

// A splice that may have led to a fault, and the frames to slow for it.
data Suspect { splice: Splice, zone: Zone }

// The splices that a fault met, or else the one whose stop it was.
fn suspects(case: Job, proposed: Plan, fault: Fault) -> List<Suspect> {
  frame = blamed_frame(case, fault)
  all = case.film.splices.map(splice => Suspect {
    splice,
    zone: frames_on_path(case, splice.frame),
  })

  met = all.filter(suspect => suspect.zone.has(frame))
  if not met.is_empty() or fault.phase is :running { return met }

  // A splice's stop may begin before it's on the path, and the restart may end after it has left.
  for Suspect { splice, zone } in all {
    fps = fps_at_rollers(case, proposed.segments, splice.frame)
    stops = close_stop_frames(case, splice, fps, proposed.ramp_fps_per_s) else continue
    if stops.has(fault.frame) {
      return [
        Suspect {
          splice,
          zone: Zone { first: min(frame, zone.first), last: max(frame, zone.last) },
        },
      ]
    }
  }

  []
}

// The frames that may be slowed for a fault. If it came of a splice or its stops, they leave out
// the plain film.
fn blamed_zone(case: Job, proposed: Plan, fault: Fault) -> Zone {
  found = suspects(case, proposed, fault)
  latest = found.last() else return Zone { first: 1, last: case.frames }
  Zone { first: found[0].zone.first, last: latest.zone.last }
}

// The suspects that the film is slowed for. One that only happened to be beside a weaker splice
// isn't, or the film would crawl through all of its tolerance.
fn culprits(case: Job, proposed: Plan, fault: Fault) -> List<Suspect> {
  found = suspects(case, proposed, fault)
  if fault.harm is :fast_at_splice(logged) {
    return found.filter(suspect => suspect.splice.logged_frame() == logged)
  }

  weakest_fps = found.map(suspect => case.allowed_fps(suspect.splice)).min()
  found.filter(suspect => case.allowed_fps(suspect.splice) == weakest_fps)
}

// About a tenth less, if the scanner can run that slowly.
fn slower(job: Job, fps: RunningFps) -> RunningFps { max(job.scanner.lowest_fps(), fps * 9 / 10) }

// The film can't be slowed any further for this fault.
fn Limits.is_lowest_at(self, job: Job, fault: Fault) -> Bool {
  @by_frame[blamed_frame(job.case(fault.conditions), fault) - 1] == job.scanner.lowest_fps()
}

// Slows the run of frames in `zone` that share the limit at the fault.
fn Limits.slow_down_for(edit self, case: Job, fault: Fault, zone: Zone) {
  frame = blamed_frame(case, fault)
  limit = @by_frame[frame - 1]
  var first = frame, last = frame
  while first > zone.first and @by_frame.get(first - 2) == limit { first -= 1 }
  while last < zone.last and @by_frame.get(last) == limit { last += 1 }
  @lower_early(Zone { first, last }, slower(case, limit))
}

// With many splices, a trial of the whole plan for each fault would take far too long. So this
// slows for them all, though no further where an earlier one has already slowed the film.
fn Limits.slow_down_for_all(edit self, job: Job, rejected: Plan, faults: [Fault]) {
  tried = @by_frame
  for case in job.cases() {
    for fault in faults.filter(fault => fault.conditions == case.conditions) {
      at = blamed_frame(case, fault) - 1
      if @by_frame[at] == tried[at] {
        @slow_down_for(case, fault, blamed_zone(case, rejected, fault))
      }

      // The splice could do the same anywhere else that it may be.
      for Suspect { splice, zone } in culprits(case, rejected, fault) {
        if case.tolerance_of(splice) > 0 {
          @lower_early(zone.wherever(case, splice), slower(case, tried[at]))
        }
      }
    }
  }
}

// A speed that a probe only just passed may fail in the whole run, where the reels are at other
// angles. So unless the ceiling passed, this stays a twentieth below it if the scanner can. If no
// speed passed, it's the lowest, and the whole plan's trial has the last word.
fn comfortable_fps(job: Job, site: Site, settings: Settings, ceiling: RunningFps) -> RunningFps {
  lowest = job.scanner.lowest_fps()
  Found { fps, .. } = site.top_speed(settings, ceiling) catch _ { return lowest }
  if fps == ceiling { fps } else { max(lowest, fps - fps / 20) }
}

fn section_limits(job: Job, settings: Settings) -> Limits {
  count = min(job.frames.ceil_div(min_section_frames), max_sections)
  edges = List.filled_by(count + 1, edge => job.frames * edge / count)
  cases = job.cases()
  speeds = parallel.map(edges, edge => {
    by_case =
      cases.map(case => comfortable_fps(case, Site.at(case, edge), settings, job.scanner.max_fps))
    by_case.min() else panic("the job as it was entered is a case")
  })

  var limits = Limits { by_frame: List.filled(job.frames, job.scanner.max_fps) }
  for at in 0..count {
    limits.lower(
      Zone { first: edges[at] + 1, last: edges[at + 1] },
      min(speeds[at], speeds[at + 1]),
    )
  }

  limits
}

// A splice's close stops take most of the time that probing it does.
type Probing = with_close_stops | without_close_stops

// Where and how slowly a splice has to run. One that isn't weak may still be thick enough to jolt.
fn splice_limit(
  job: Job,
  settings: Settings,
  limits: Limits,
  splice: Splice,
  probing: Probing,
) -> (Zone, RunningFps)? {
  if not can_probe(job, splice) { return none }

  site = Site.of_splice(job, splice)
  usual = limits.highest(site.zone)
  allowed = job.allowed_fps(splice)
  var fps = comfortable_fps(job, site, settings, min(usual, allowed))

  // Approval would find these faults too, but with a whole run for each tenth that it took off.
  if probing is :with_close_stops {
    closely = Site.closely(job, splice, fps, settings.ramp)
    while fps > job.scanner.lowest_fps() and closely.try_speed(settings, fps) is none { fps -= 1 }
  }

  zone = site.zone.wherever(job, splice)
  if fps < usual { return (zone, fps) }

  // The film may be quicker somewhere else that the splice may be.
  if allowed < limits.highest(zone) { (zone, allowed) } else { none }
}

fn probe_limits(job: Job, settings: Settings, probing: Probing) -> Limits {
  var limits = section_limits(job, settings)
  slowings = job.cases().flat_map(case => {
    parallel.map(case.film.splices, splice => splice_limit(case, settings, limits, splice, probing))
  })

  for slowing in slowings {
    if slowing is some((zone, fps)) { limits.lower_early(zone, fps) }
  }

  limits
}

fn Limits.propose(self, job: Job, settings: Settings) -> Plan {
  segments = planner.plan_speeds(@by_frame, settings.ramp, job.scanner.lowest_fps())
  Plan { gains: settings.gains, ramp_fps_per_s: settings.ramp, segments }
}

// A plan that was rejected for a fault at the scanner's lowest speed, and what it was made from.
type Refusal { plan: Plan, fault: Fault, settings: Settings, limits: Limits }

spec fn Refusal.is_true_of(self, job: Job, margin: Margin) -> Bool {
  rejects(job, @plan, margin, @fault)
}

spec fn are_true_of(refusals: [Refusal], job: Job, margin: Margin) -> Bool {
  every refusal in refusals { refusal.is_true_of(job, margin) }
}

// The probes can miss things, such as two splices that jolt together. So this slows down wherever
// the whole plan's trial finds a fault, until there's none or it fails with a Refusal.
fn slow_until_safe(job: Job, settings: Settings, take limits: Limits) -> Approved {
  claim if succeeds {
    identical(result.job, job) and result.margin == settings.margin
  }

  claim if fails Refusal(refusal) { refusal.is_true_of(job, settings.margin) }

  loop {
    proposed = limits.propose(job, settings)
    return approval.approve(job, proposed, settings.margin) catch e {
      match e {
        Fault(fault) => {
          if limits.is_lowest_at(job, fault) {
            fail Refusal { plan: proposed, fault, settings, limits }
          }

          limits.slow_down_for_all(job, proposed, approval.faults(job, proposed, settings.margin))
        }
        Flaw(flaw) => panic("the planner broke a rule: {flaw}")
        WeakMotor(_) => panic("the motors were checked before the search")
      }

      continue
    }
  }
}

fn plan_with(job: Job, settings: Settings, probing: Probing = :with_close_stops) -> Approved {
  claim if succeeds {
    identical(result.job, job) and result.margin == settings.margin
  }

  claim if fails Refusal(refusal) { refusal.is_true_of(job, settings.margin) }

  slow_until_safe(job, settings, probe_limits(job, settings, probing))
}

fn has_room(job: Job, ramp: Ramp) -> Bool {
  start_and_stop_frames(job.scanner.lowest_fps(), ramp) <= job.frames
}

// Half of `ramp`, or as near to that as the film has room for.
fn gentler_ramp(job: Job, ramp: Ramp) -> Ramp? {
  for gentler in max(1, ramp / 2)..ramp {
    if has_room(job, gentler) { return gentler }
  }

  none
}

// Tries gentler and gentler ramps, for as long as none has worked or the scan gets 1% quicker, as
// it does when the motors can't keep up with a hard one. Fails with the Fault at the gentlest,
// which may only be a probe's. Each whole plan that's given up is added to `refusals`.
fn search(job: Job, temper: Temper, margin: Margin, edit refusals: List<Refusal>) -> Approved {
  claim if succeeds { identical(result.job, job) and result.margin == margin }
  claim if are_true_of(old refusals, job, margin) { are_true_of(refusals, job, margin) }

  var ramp = job.scanner.max_ramp_fps_per_s, best: Approved? = none
  loop {
    {
      // A probe meets an earlier Refusal's fault again far sooner than a whole plan would.
      obstacles = refusals.map(
        refusal => Site.of_fault(job, refusal.fault, slowest_segments(job, ramp), ramp)
      )
      gains = gain_search.choose(job, temper, ramp, margin, obstacles).settings.gains
      settings = Settings { gains, ramp, margin }
      to_beat = best.map(earlier => earlier.plan.seconds()) else F64.infinity()

      // The close stops can only slow a plan, so one that's already too slow isn't worth them.
      if best is not none
          and probe_limits(job, settings, :without_close_stops).propose(job, settings).seconds()
            >= to_beat {
        break
      }

      approved = plan_with(job, settings) catch refusal {
        refusals.push(refusal)
        fail refusal.fault
      }

      seconds = approved.plan.seconds()
      if seconds < to_beat { best = approved }
      if seconds > 0.99 * to_beat { break }
    } catch fault {
      if best is not none { break }
      if gentler_ramp(job, ramp) is none { fail fault }
    }

    ramp = gentler_ramp(job, ramp) else break
  }

  best else panic("the gentlest ramp either gave a plan or failed")
}

// Firm gains are a second choice. If they fail too, the calm ones give the plainer reason. That's
// their last Refusal, or a probe's Fault if none of them got as far as a whole plan.
fn search_both_tempers(job: Job, margin: Margin) -> Approved {
  claim if succeeds { identical(result.job, job) and result.margin == margin }
  claim if fails Refusal(refusal) { refusal.is_true_of(job, margin) }

  var refusals = List<Refusal>()
  search(job, :calm, margin, edit refusals) catch fault {
    last_calm = copy refusals.last()
    search(job, :firm, margin, edit refusals) catch _ {
      if last_calm is some(refusal) { fail refusal }
      fail fault
    }
  }
}

// Moderate gains, with the hardest ramp at which their probes come to `harm`. A harder one would
// give a reason that a gentler one can mend, and a gentler one takes longer to test.
fn last_resort(job: Job, margin: Margin, harm: Harm) -> Settings {
  claim result.margin == margin

  gains = gain_search.moderate_gains(job)
  var settings = Settings { gains, ramp: job.scanner.max_ramp_fps_per_s, margin }
  while gain_search.probed_harm(job, settings) != harm {
    settings.ramp = gentler_ramp(job, settings.ramp) else break
  }

  settings
}

// The whole film at the scanner's lowest speed.
fn slowest_segments(job: Job, ramp: Ramp) -> List<Segment> {
  fps = job.scanner.lowest_fps()
  planner.plan_speeds(List.filled(job.frames, fps), ramp, fps)
}

// A probe's Fault is no reason to give up, so a whole plan is tried in its place.
fn find_plan(job: Job, margin: Margin) -> Approved {
  claim if succeeds { identical(result.job, job) and result.margin == margin }
  claim if fails Refusal(refusal) { refusal.is_true_of(job, margin) }

  search_both_tempers(job, margin) catch Fault(fault) {
    plan_with(job, last_resort(job, margin, fault.harm), :without_close_stops)
  }
}

// The film has too few frames to reach the scanner's lowest speed and stop again.
pub data TooShort {}

// Fails with TooShort, or with a Flaw if a weak splice can't bear the scanner's lowest speed.
fn check_lowest_speed(job: Job) {
  ramp = job.scanner.max_ramp_fps_per_s
  if not has_room(job, ramp) { fail TooShort {} }
  plan.check_weak_splices(job, slowest_segments(job, ramp))
}

// Limits that were made for the logged places have to allow for wherever a weak splice may be.
fn Limits.allow_for_tolerances(edit self, job: Job) {
  for splice in job.film.splices {
    if can_probe(job, splice) {
      @lower(frames_on_path(job, splice.frame).wherever(job, splice), job.allowed_fps(splice))
    }
  }
}

// The search's own Fault may be at an extreme though the job has no plan as entered, or as entered
// though only an extreme stands in the way. So the last try starts from the plan that was accepted
// or refused for the job without its tolerances.
fn plan_from_exact_job(job: Job, margin: Margin) -> Approved {
  claim if succeeds { identical(result.job, job) and result.margin == margin }
  claim if fails Refusal(refusal) { refusal.is_true_of(job, margin) }

  exact = find_plan(job.without_tolerances(), margin) catch refusal {
    var limits = copy refusal.limits
    limits.allow_for_tolerances(job)
    return slow_until_safe(job, Settings { ..refusal.settings, margin }, limits)
  }

  settings = Settings { gains: exact.plan.gains, ramp: exact.plan.ramp_fps_per_s, margin }
  plan_with(job, settings, :without_close_stops)
}

// Fails with a Refusal where `tune` fails with its Fault.
fn plan_or_refuse(job: Job, margin: Margin) -> Approved {
  claim if succeeds { identical(result.job, job) and result.margin == margin }
  claim if fails Refusal(refusal) { refusal.is_true_of(job, margin) }

  find_plan(job, margin) catch refusal {
    if job.extremes().is_empty() { fail refusal }
    plan_from_exact_job(job, margin)
  }
}

pub fn tune(job: Job, margin: Margin) -> Approved {
  claim if succeeds { identical(result.job, job) and result.margin == margin }

  // A Fault is never just a probe's. It's what's wrong with a whole plan for this job.
  claim if fails Fault(fault) {
    any proposed: Plan { rejects(job, proposed, margin, fault) }
  }

  check_lowest_speed(job)
  approval.check_motors(job)
  plan_or_refuse(job, margin) catch refusal { fail refusal.fault }
}
