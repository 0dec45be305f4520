// Searches for a quick plan that's safe. Nothing here is trusted, since it only proposes plans for
// approval.
import ./approval { Approved, Plan, WeakMotor, rejects }
import ./gain_search { Temper }
import ./job { Job, Ramp }
import ./limit_search { Probing, probe_limits }
import ./limits { Limits }
import ./plan { Flaw, Segment, start_and_stop_frames }
import ./planner
import ./probe { Settings, Site }
import ./trial { Fault }
import ./watch { Harm, Margin }

// A plan that was rejected for a fault at the scanner's lowest speed, and what it was made from.
type Refusal { plan: Plan, fault: Fault, settings: Settings, limits: Limits }

spec fn Refusal.is_true_of(self, job: Job, margin: Margin) -> Bool {
  rejects(job, @plan, margin, @fault)
}

spec fn are_true_of(refusals: [Refusal], job: Job, margin: Margin) -> Bool {
  every refusal in refusals { refusal.is_true_of(job, margin) }
}

// The probes can miss things, such as two splices that jolt together. So this slows down wherever
// the whole plan's trial finds a fault, until there's none or it fails with a Refusal.
fn slow_until_safe(job: Job, settings: Settings, take limits: Limits) -> Approved {
  claim if succeeds {
    identical(result.job, job) and result.margin == settings.margin
  }

  claim if fails Refusal(refusal) { refusal.is_true_of(job, settings.margin) }

  loop {
    proposed = limits.propose(job, settings)
    return approval.approve(job, proposed, settings.margin) catch e {
      match e {
        Fault(fault) => {
          if limits.is_lowest_at(job, fault) {
            fail Refusal { plan: proposed, fault, settings, limits }
          }

          limits.slow_down_for_all(job, proposed, approval.faults(job, proposed, settings.margin))
        }
        Flaw(flaw) => panic("the planner broke a rule: {flaw}")
        WeakMotor(_) => panic("the motors were checked before the search")
      }

      continue
    }
  }
}

fn plan_with(job: Job, settings: Settings, probing: Probing = :with_close_stops) -> Approved {
  claim if succeeds {
    identical(result.job, job) and result.margin == settings.margin
  }

  claim if fails Refusal(refusal) { refusal.is_true_of(job, settings.margin) }

  slow_until_safe(job, settings, probe_limits(job, settings, probing))
}

fn has_room(job: Job, ramp: Ramp) -> Bool {
  start_and_stop_frames(job.scanner.lowest_fps(), ramp) <= job.frames
}

// Half of `ramp`, or as near to that as the film has room for.
fn gentler_ramp(job: Job, ramp: Ramp) -> Ramp? {
  for gentler in max(1, ramp / 2)..ramp {
    if has_room(job, gentler) { return gentler }
  }

  none
}

// Tries gentler and gentler ramps, for as long as none has worked or the scan gets 1% quicker, as
// it does when the motors can't keep up with a hard one. Fails with the Fault at the gentlest,
// which may only be a probe's. Each whole plan that's given up is added to `refusals`.
fn search(job: Job, temper: Temper, margin: Margin, edit refusals: List<Refusal>) -> Approved {
  claim if succeeds { identical(result.job, job) and result.margin == margin }
  claim if are_true_of(old refusals, job, margin) { are_true_of(refusals, job, margin) }

  var ramp = job.scanner.max_ramp_fps_per_s, best: Approved? = none
  loop {
    {
      // A probe meets an earlier Refusal's fault again far sooner than a whole plan would.
      obstacles = refusals.map(
        refusal => Site.of_fault(job, refusal.fault, slowest_segments(job, ramp), ramp)
      )
      gains = gain_search.choose(job, temper, ramp, margin, obstacles).settings.gains
      settings = Settings { gains, ramp, margin }
      to_beat = best.map(earlier => earlier.plan.seconds()) else F64.infinity()

      // The close stops can only slow a plan, so one that's already too slow isn't worth them.
      if best is not none
          and probe_limits(job, settings, :without_close_stops).propose(job, settings).seconds()
            >= to_beat {
        break
      }

      approved = plan_with(job, settings) catch refusal {
        refusals.push(refusal)
        fail refusal.fault
      }

      seconds = approved.plan.seconds()
      if seconds < to_beat { best = approved }
      if seconds > 0.99 * to_beat { break }
    } catch fault {
      if best is not none { break }
      if gentler_ramp(job, ramp) is none { fail fault }
    }

    ramp = gentler_ramp(job, ramp) else break
  }

  best else panic("the gentlest ramp either gave a plan or failed")
}

// Firm gains are a second choice. If they fail too, the calm ones give the plainer reason. That's
// their last Refusal, or a probe's Fault if none of them got as far as a whole plan.
fn search_both_tempers(job: Job, margin: Margin) -> Approved {
  claim if succeeds { identical(result.job, job) and result.margin == margin }
  claim if fails Refusal(refusal) { refusal.is_true_of(job, margin) }

  var refusals = List<Refusal>()
  search(job, :calm, margin, edit refusals) catch fault {
    last_calm = copy refusals.last()
    search(job, :firm, margin, edit refusals) catch _ {
      if last_calm is some(refusal) { fail refusal }
      fail fault
    }
  }
}

// Moderate gains, with the hardest ramp at which their probes come to `harm`. A harder one would
// give a reason that a gentler one can mend, and a gentler one takes longer to test.
fn last_resort(job: Job, margin: Margin, harm: Harm) -> Settings {
  claim result.margin == margin

  gains = gain_search.moderate_gains(job)
  var settings = Settings { gains, ramp: job.scanner.max_ramp_fps_per_s, margin }
  while gain_search.probed_harm(job, settings) != harm {
    settings.ramp = gentler_ramp(job, settings.ramp) else break
  }

  settings
}

// The whole film at the scanner's lowest speed.
fn slowest_segments(job: Job, ramp: Ramp) -> List<Segment> {
  fps = job.scanner.lowest_fps()
  planner.plan_speeds(List.filled(job.frames, fps), ramp, fps)
}

// A probe's Fault is no reason to give up, so a whole plan is tried in its place.
fn find_plan(job: Job, margin: Margin) -> Approved {
  claim if succeeds { identical(result.job, job) and result.margin == margin }
  claim if fails Refusal(refusal) { refusal.is_true_of(job, margin) }

  search_both_tempers(job, margin) catch Fault(fault) {
    plan_with(job, last_resort(job, margin, fault.harm), :without_close_stops)
  }
}

// The film has too few frames to reach the scanner's lowest speed and stop again.
pub data TooShort {}

// Fails with TooShort, or with a Flaw if a weak splice can't bear the scanner's lowest speed.
fn check_lowest_speed(job: Job) {
  ramp = job.scanner.max_ramp_fps_per_s
  if not has_room(job, ramp) { fail TooShort {} }
  plan.check_weak_splices(job, slowest_segments(job, ramp))
}

// The search's own Fault may be at an extreme though the job has no plan as entered, or as entered
// though only an extreme stands in the way. So the last try starts from the plan that was accepted
// or refused for the job without its tolerances.
fn plan_from_exact_job(job: Job, margin: Margin) -> Approved {
  claim if succeeds { identical(result.job, job) and result.margin == margin }
  claim if fails Refusal(refusal) { refusal.is_true_of(job, margin) }

  exact = find_plan(job.without_tolerances(), margin) catch refusal {
    var limits = copy refusal.limits
    limits.allow_for_tolerances(job)
    return slow_until_safe(job, Settings { ..refusal.settings, margin }, limits)
  }

  settings = Settings { gains: exact.plan.gains, ramp: exact.plan.ramp_fps_per_s, margin }
  plan_with(job, settings, :without_close_stops)
}

// Fails with a Refusal where `tune` fails with its Fault.
fn plan_or_refuse(job: Job, margin: Margin) -> Approved {
  claim if succeeds { identical(result.job, job) and result.margin == margin }
  claim if fails Refusal(refusal) { refusal.is_true_of(job, margin) }

  find_plan(job, margin) catch refusal {
    if job.extremes().is_empty() { fail refusal }
    plan_from_exact_job(job, margin)
  }
}

pub fn tune(job: Job, margin: Margin) -> Approved {
  claim if succeeds { identical(result.job, job) and result.margin == margin }

  // A Fault is never just a probe's. It's what's wrong with a whole plan for this job.
  claim if fails Fault(fault) {
    any proposed: Plan { rejects(job, proposed, margin, fault) }
  }

  check_lowest_speed(job)
  approval.check_motors(job)
  plan_or_refuse(job, margin) catch refusal { fail refusal.fault }
}
