// Searches for a quick plan that's safe. Nothing here is trusted, since it only proposes plans for
// approval. `search` has the order in which things are tried, and its steps follow it.
import ./approval { Approved, Plan, WeakMotor, rejects }
import ./gain_search { Temper }
import ./job { Job, Ramp }
import ./limit_search { Probing, probe_limits }
import ./limits { Limits }
import ./plan { Flaw, Segment, start_and_stop_frames }
import ./planner
import ./probe { Settings, Site }
import ./trial { Fault }
import ./watch { Margin }

// The film has too few frames to reach the scanner's lowest speed and stop again.
pub data TooShort {}

// What a whole plan is made from.
type Draft { settings: Settings, limits: Limits }

// A whole plan that was rejected for a fault at which it can't be slowed any further.
type Refusal { plan: Plan, fault: Fault, draft: Draft }

type Verdict = accepted(Approved) | refused(Refusal)

spec fn Verdict.is_true_of(self, job: Job, margin: Margin) -> Bool {
  match self {
    :accepted(approved) => identical(approved.job, job) and approved.margin == margin
    :refused(refusal) => rejects(job, refusal.plan, margin, refusal.fault)
  }
}

// Fails with TooShort, a Flaw or a WeakMotor if the job's numbers rule out every plan, and with a
// Fault if the search finds none.
pub fn tune(job: Job, margin: Margin) -> Approved {
  claim if succeeds { identical(result.job, job) and result.margin == margin }

  // A Fault is never just a probe's. It's what's wrong with a whole plan for this job.
  claim if fails Fault(fault) {
    any proposed: Plan { rejects(job, proposed, margin, fault) }
  }

  top_ramp = job.scanner.max_ramp_fps_per_s
  if not has_room(job, top_ramp) { fail TooShort {} }
  plan.check_weak_splices(job, slowest_segments(job, top_ramp))
  approval.check_motors(job)

  match take search(job, margin) {
    :accepted(approved) => approved
    :refused(refusal) => fail refusal.fault
  }
}

fn search(job: Job, margin: Margin) -> Verdict {
  claim result.is_true_of(job, margin)

  // First come calm gains and then firm ones, each at gentler and gentler ramps until one works.
  ramps = ramps_to_try(job)
  var faults = List<Fault>(), calm_refusal: Refusal? = none
  for temper in [Temper.calm, :firm] {
    for at, ramp in ramps {
      settings = choose_settings(job, temper, ramp, margin, faults) else continue
      match take slow_until_safe(job, Draft(job, settings, :with_close_stops)) {
        :accepted(first) => return :accepted(ease_ramp(first, temper, ramps[at + 1..], faults))
        :refused(refusal) => {
          faults.push(refusal.fault)
          if temper is :calm { calm_refusal = refusal }
        }
      }
    }
  }

  // Calm gains give the plainer reason. If none got past their probes, there's no reason yet, since
  // a probe's fault may be true of no plan. So a whole plan is tried with moderate gains.
  verdict: Verdict = match take calm_refusal {
    some(refusal) => :refused(refusal)
    none => slow_until_safe(job, moderate_draft(job, ramps, margin))
  }

  if verdict is :accepted(_) or job.extremes().is_empty() { return verdict }

  // That refusal may be at an extreme though the job has no plan as entered, or as entered though
  // only an extreme stands in the way. So the last try starts from the job without its tolerances.
  slow_until_safe(job, draft_from_exact_job(job, margin))
}

// The scanner's top ramp, and then each one's half, or as near to that as the film has room for.
fn ramps_to_try(job: Job) -> List<Ramp> {
  var ramp = job.scanner.max_ramp_fps_per_s, ramps: List<Ramp> = [ramp]
  while gentler_ramp(job, ramp) is some(gentler) {
    ramp = gentler
    ramps.push(ramp)
  }

  ramps
}

fn gentler_ramp(job: Job, ramp: Ramp) -> Ramp? {
  for gentler in max(1, ramp / 2)..ramp {
    if has_room(job, gentler) { return gentler }
  }

  none
}

fn has_room(job: Job, ramp: Ramp) -> Bool {
  start_and_stop_frames(job.scanner.lowest_fps(), ramp) <= job.frames
}

// The whole film at the scanner's lowest speed.
fn slowest_segments(job: Job, ramp: Ramp) -> List<Segment> {
  fps = job.scanner.lowest_fps()
  planner.plan_speeds(List.filled(job.frames, fps), ramp, fps)
}

// The best gains of this temper that get past the `faults` of the plans that were refused. A probe
// meets such a fault again far sooner than a whole plan would.
fn choose_settings(
  job: Job,
  temper: Temper,
  ramp: Ramp,
  margin: Margin,
  faults: [Fault],
) -> Settings? {
  claim if result is some(settings) { settings.margin == margin }

  obstacles = faults.map(fault => Site.of_fault(job, fault, slowest_segments(job, ramp), ramp))
  Settings { gains: try gain_search.choose(job, temper, ramp, margin, obstacles), ramp, margin }
}

fn Draft.new(job: Job, settings: Settings, probing: Probing) -> Draft {
  Draft { settings, limits: probe_limits(job, settings, probing) }
}

fn Draft.propose(self, job: Job) -> Plan { @limits.propose(job, @settings) }

// The probes can miss things, such as two splices that jolt together. So this slows down wherever
// the whole plan's trial finds a fault, until there's none or the film can go no slower there.
fn slow_until_safe(job: Job, take draft: Draft) -> Verdict {
  claim result.is_true_of(job, (old draft).settings.margin)

  margin = draft.settings.margin
  loop {
    proposed = draft.propose(job)
    return :accepted(approval.approve(job, proposed, margin)) catch e {
      match e {
        Fault(fault) => {
          if draft.limits.is_lowest_at(job, fault) {
            return :refused(Refusal { plan: proposed, fault, draft })
          }

          draft.limits.slow_down_for_all(job, proposed, approval.faults(job, proposed, margin))
        }
        Flaw(flaw) => panic("the planner broke a rule: {flaw}")
        WeakMotor(_) => panic("the motors were checked before the search")
      }

      continue
    }
  }
}

// Goes on to the gentler `ramps` for as long as the scan gets 1% quicker, as it does when the
// motors can't keep up with a hard one.
fn ease_ramp(take best: Approved, temper: Temper, ramps: [Ramp], faults: [Fault]) -> Approved {
  claim identical(result.job, (old best).job) and result.margin == (old best).margin

  (job, margin) = (best.job, best.margin)
  for ramp in ramps {
    settings = choose_settings(job, temper, ramp, margin, faults) else break
    to_beat = best.plan.seconds()

    // The close stops can only slow a plan, so one that's already too slow isn't worth them.
    if Draft(job, settings, :without_close_stops).propose(job).seconds() >= to_beat { break }

    :accepted(approved) = slow_until_safe(job, Draft(job, settings, :with_close_stops)) else break
    seconds = approved.plan.seconds()
    if seconds < to_beat { best = approved }
    if seconds > 0.99 * to_beat { break }
  }

  best
}

// Moderate gains, with the hardest ramp at which their probes come to the same harm as at the
// gentlest. A harder one would give a reason that a gentler one can mend, and a gentler one takes
// longer to test.
fn moderate_draft(job: Job, ramps: [Ramp], margin: Margin) -> Draft {
  claim result.settings.margin == margin

  gains = gain_search.moderate_gains(job)
  gentlest = Settings { gains, ramp: ramps[ramps.size - 1], margin }
  harm = gain_search.probed_fault(job, gentlest)?.harm
  ramp = ramps[..ramps.size - 1].first_where(harder => {
    gain_search.probed_fault(job, Settings { ..gentlest, ramp: harder })?.harm == harm
  })

  Draft(job, Settings { ..gentlest, ramp: ramp else gentlest.ramp }, :without_close_stops)
}

// Starts from the plan that's accepted or refused for the job without its tolerances. That job has
// no extremes, so its own search never gets this far.
fn draft_from_exact_job(job: Job, margin: Margin) -> Draft {
  claim result.settings.margin == margin

  match take search(job.without_tolerances(), margin) {
    :accepted(exact) => {
      settings = Settings { gains: exact.plan.gains, ramp: exact.plan.ramp_fps_per_s, margin }
      Draft(job, settings, :without_close_stops)
    }
    :refused(refusal) => {
      var limits = copy refusal.draft.limits
      limits.allow_for_tolerances(job)
      Draft { settings: Settings { ..refusal.draft.settings, margin }, limits }
    }
  }
}
