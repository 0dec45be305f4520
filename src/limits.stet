// The speed limits that a plan is made from, and how they're lowered after a fault.
import ./approval { Plan }
import ./blame { Suspect, blamed_frame, blamed_zone, culprits }
import ./job { Job, RunningFps }
import ./plan { Zone, frames_on_path }
import ./planner
import ./probe { Settings, can_probe }
import ./trial { Fault }

// A speed limit for each frame, from frame 1.
pub type Limits { pub readonly by_frame: List<RunningFps> }

pub fn Limits.new(frames: Int, fps: RunningFps) -> Limits {
  Limits { by_frame: List.filled(frames, fps) }
}

pub fn Limits.propose(self, job: Job, settings: Settings) -> Plan {
  segments = planner.plan_speeds(@by_frame, settings.ramp, job.scanner.lowest_fps())
  Plan { gains: settings.gains, ramp_fps_per_s: settings.ramp, segments }
}

fn Limits.in_zone(self, zone: Zone) -> edit [RunningFps] {
  @by_frame[max(zone.first, 1) - 1..min(zone.last, @by_frame.size)]
}

pub fn Limits.highest(self, zone: Zone) -> RunningFps {
  @in_zone(zone).max() else panic("a splice's zone is partly on the film")
}

pub fn Limits.lower(edit self, zone: Zone, fps: RunningFps) {
  for edit limit in @in_zone(zone) { limit = min(limit, fps) }
}

// Begins half a second early, so that the film has settled at that speed by the zone's first frame.
pub fn Limits.lower_early(edit self, zone: Zone, fps: RunningFps) {
  @lower(Zone { ..zone, first: zone.first - fps.ceil_div(2) }, fps)
}

// Limits that were made for the logged places have to allow for wherever a weak splice may be.
pub fn Limits.allow_for_tolerances(edit self, job: Job) {
  for splice in job.film.splices {
    if can_probe(job, splice) {
      @lower(frames_on_path(job, splice.frame).wherever(job, splice), job.allowed_fps(splice))
    }
  }
}

// About a tenth less, if the scanner can run that slowly.
fn slower(job: Job, fps: RunningFps) -> RunningFps { max(job.scanner.lowest_fps(), fps * 9 / 10) }

// The film can't be slowed any further for this fault.
pub fn Limits.is_lowest_at(self, job: Job, fault: Fault) -> Bool {
  @by_frame[blamed_frame(job.case(fault.conditions), fault) - 1] == job.scanner.lowest_fps()
}

// Slows the run of frames in `zone` that share the limit at the fault.
fn Limits.slow_down_for(edit self, case: Job, fault: Fault, zone: Zone) {
  frame = blamed_frame(case, fault)
  limit = @by_frame[frame - 1]
  var first = frame, last = frame
  while first > zone.first and @by_frame.get(first - 2) == limit { first -= 1 }
  while last < zone.last and @by_frame.get(last) == limit { last += 1 }
  @lower_early(Zone { first, last }, slower(case, limit))
}

// With many splices, a trial of the whole plan for each fault would take far too long. So this
// slows for them all, though no further where an earlier one has already slowed the film.
pub fn Limits.slow_down_for_all(edit self, job: Job, rejected: Plan, faults: [Fault]) {
  tried = @by_frame
  for case in job.cases() {
    for fault in faults.filter(fault => fault.conditions == case.conditions) {
      at = blamed_frame(case, fault) - 1
      if @by_frame[at] == tried[at] {
        @slow_down_for(case, fault, blamed_zone(case, rejected, fault))
      }

      // The splice could do the same anywhere else that it may be.
      for Suspect { splice, zone } in culprits(case, rejected, fault) {
        if case.tolerance_of(splice) > 0 {
          @lower_early(zone.wherever(case, splice), slower(case, tried[at]))
        }
      }
    }
  }
}
