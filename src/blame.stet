// Works out which frames and splices led to a fault, so that the film can be slowed there.
import ./approval { Plan }
import ./job { Job, Splice }
import ./plan { Zone, frames_on_path }
import ./stops { close_stop_frames, fps_at_rollers }
import ./trial { Fault }

// The frame whose speed led to a fault in `case`, which is the job that was tried. A restart begins
// from rest, so the speed at which its stop began hardly matters.
pub fn blamed_frame(case: Job, fault: Fault) -> Int {
  if fault.harm is :fast_at_splice(logged) {
    named = case.film.splices.first_where(splice => splice.logged_frame() == logged)
    return (named else panic("a harm names one of the job's splices")).frame
  }

  if fault.phase is :stopping { fault.frame } else { fault.harm_frame }
}

// A splice that may have led to a fault, and the frames to slow for it.
pub data Suspect { splice: Splice, zone: Zone }

// The splices that a fault met, or else the one whose stop it was.
fn suspects(case: Job, proposed: Plan, fault: Fault) -> List<Suspect> {
  frame = blamed_frame(case, fault)
  all = case.film.splices.map(splice => Suspect {
    splice,
    zone: frames_on_path(case, splice.frame),
  })

  met = all.filter(suspect => suspect.zone.has(frame))
  if not met.is_empty() or fault.phase is :running { return met }

  // A splice's stop may begin before it's on the path, and the restart may end after it has left.
  for Suspect { splice, zone } in all {
    fps = fps_at_rollers(case, proposed.segments, splice.frame)
    stops = close_stop_frames(case, splice, fps, proposed.ramp_fps_per_s) else continue
    if stops.has(fault.frame) {
      return [
        Suspect {
          splice,
          zone: Zone { first: min(frame, zone.first), last: max(frame, zone.last) },
        },
      ]
    }
  }

  []
}

// The frames that may be slowed for a fault. If it came of a splice or its stops, they leave out
// the plain film.
pub fn blamed_zone(case: Job, proposed: Plan, fault: Fault) -> Zone {
  found = suspects(case, proposed, fault)
  latest = found.last() else return Zone { first: 1, last: case.frames }
  Zone { first: found[0].zone.first, last: latest.zone.last }
}

// The suspects that the film is slowed for. One that only happened to be beside a weaker splice
// isn't, or the film would crawl through all of its tolerance.
pub fn culprits(case: Job, proposed: Plan, fault: Fault) -> List<Suspect> {
  found = suspects(case, proposed, fault)
  if fault.harm is :fast_at_splice(logged) {
    return found.filter(suspect => suspect.splice.logged_frame() == logged)
  }

  weakest_fps = found.map(suspect => case.allowed_fps(suspect.splice)).min()
  found.filter(suspect => case.allowed_fps(suspect.splice) == weakest_fps)
}
