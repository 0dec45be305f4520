// Decides whether a plan is safe for a job. Every plan goes through here, whoever made it.
import json { Json }
import parallel
import ./conditions { Conditions }
import ./control { Gains }
import ./job { Job, Ramp }
import ./plan {
  Flaw, Segment, covers_once, keeps_up, moves_smoothly, never_sags, spares_weak_splices,
}
import ./reel { Pack }
import ./rig { Setup }
import ./stops { all_stops, has_every_stop }
import ./tolerance { Deviation, as_entered }
import ./trial { Fault, Outcome, Trial }
import ./watch { Margin, Side }

// All that the scanner needs to run a film, as it's saved.
pub data Plan { gains: Gains, ramp_fps_per_s: Ramp, segments: List<Segment> }

pub Plan is Json

pub fn Plan.seconds(self) -> F64 { @segments.sum(segment => segment.seconds()) }

// Only `approve` makes one of these, and a plan is only printed or saved from one.
pub type Approved {
  pub readonly job: Job,
  pub readonly plan: Plan,
  pub readonly margin: Margin,
  pub readonly outcome: Outcome,  // Of all the job's cases together.
}
  claim covers_once(@plan.segments, @job.frames)
  claim spares_weak_splices(@job, @plan.segments)
  claim moves_smoothly(@plan.segments, @job.scanner.max_fps, @plan.ramp_fps_per_s)
  claim keeps_up(@plan.segments, @job.scanner.min_fps)
  claim if @job.scanner.min_fps is some(fps) { never_sags(@plan.segments, fps) }
  claim @plan.ramp_fps_per_s <= @job.scanner.max_ramp_fps_per_s
  // The code only goes through `Job.cases`. These claims spell the cases out a second time, so that
  // the proof fails if that list ever leaves one out.
  claim holds_still(@job)
  claim every extreme: Deviation {
    if @job.has_extreme(extreme) { holds_still_at(@job, extreme) }
  }
  claim passes_both_ways(@job, @plan, @margin)
  claim every extreme: Deviation {
    if @job.has_extreme(extreme) { passes_at(@job, extreme, @plan, @margin) }
  }

// Each motor can hold the arm's tension with the whole film on its reel.
spec fn holds_still(job: Job) -> Bool {
  every drive in [job.scanner.supply, job.scanner.takeup] {
    drive.max_torque_nm >= job.scanner.arm.tension_n * Pack(drive, job.film).radius(job.length())
  }
}

spec fn holds_still_at(job: Job, extreme: Deviation) -> Bool {
  job.at_extreme(extreme) returns _ and holds_still(job.at_extreme(extreme))
}

spec fn passes(job: Job, proposed: Plan, margin: Margin) -> Bool {
  run_trial(job, proposed, margin) returns _
}

// It passes with the reels in step, and with the take-up reel half a turn round.
spec fn passes_both_ways(job: Job, proposed: Plan, margin: Margin) -> Bool {
  passes(job, proposed, margin)
    and job.turned() returns _
    and passes(job.turned(), proposed, margin)
}

spec fn passes_at(job: Job, extreme: Deviation, proposed: Plan, margin: Margin) -> Bool {
  job.at_extreme(extreme) returns _ and passes_both_ways(job.at_extreme(extreme), proposed, margin)
}

// No plan is safe with such a motor, since the film would creep on after a stop.
pub data WeakMotor { side: Side, conditions: Conditions }

pub fn WeakMotor.describe(self) -> Text {
  @conditions.named_after("{@side.motor} can't hold the arm's tension on a full reel")
}

// Fails with the first WeakMotor, in the order of the job's cases.
pub fn check_motors(job: Job) {
  claim if succeeds { holds_still(job) }
  claim if succeeds {
    every extreme: Deviation {
      if job.has_extreme(extreme) { holds_still_at(job, extreme) }
    }
  }

  for case in job.cases() { check_case_motors(case) }
}

fn check_case_motors(case: Job) {
  claim succeeds == holds_still(case)

  for (side, drive) in [(Side.supply, case.scanner.supply), (Side.takeup, case.scanner.takeup)] {
    needed_nm = case.scanner.arm.tension_n * Pack(drive, case.film).radius(case.length())
    if not (drive.max_torque_nm >= needed_nm) {
      fail WeakMotor { side, conditions: case.conditions }
    }
  }
}

// Fails with a Flaw in the plan itself, a WeakMotor, or a Fault that the simulation found.
pub fn approve(job: Job, proposed: Plan, margin: Margin) -> Approved {
  claim if succeeds {
    identical(result.job, job) and identical(result.plan, proposed) and result.margin == margin
  }

  claim if succeeds {
    run_trials(job.cases(), proposed, margin) returns outcomes
      and identical(combined(job.cases(), outcomes), result.outcome)
  }

  segments = proposed.segments
  ramp = proposed.ramp_fps_per_s
  plan.check_coverage(segments, job.frames)
  if ramp > job.scanner.max_ramp_fps_per_s { fail Flaw.ramp_too_high }
  plan.check_motion(segments, job.scanner.max_fps, ramp, job.scanner.min_fps)
  plan.check_weak_splices(job, segments)
  check_motors(job)

  cases = job.cases()
  outcomes = run_trials(cases, proposed, margin)
  Approved { job, plan: proposed, margin, outcome: combined(cases, outcomes) }
}

// `check` would give this Fault as its reason for rejecting the plan.
pub spec fn rejects(job: Job, proposed: Plan, margin: Margin, fault: Fault) -> Bool {
  approve(job, proposed, margin) fails Fault(found) and identical(found, fault)
}

// Each case passes, and has the outcome that's in its place.
spec fn are_outcomes_of(outcomes: [Outcome], cases: [Job], proposed: Plan, margin: Margin) -> Bool {
  outcomes.size == cases.size and every at, case in cases {
    passes(case, proposed, margin)
      and run_trial(case, proposed, margin) returns outcome
      and identical(outcome, outcomes[at])
  }
}

// Fails with the Fault of the first case that has one.
fn run_trials(cases: [Job], proposed: Plan, margin: Margin) -> List<Outcome> {
  claim if succeeds { are_outcomes_of(result, cases, proposed, margin) }

  var outcomes = List<Outcome>()
  while outcomes.size < cases.size {
    rest = cases[outcomes.size..]
    outcomes.append(run_batch(rest[..batch_size(rest)], proposed, margin))
  }

  outcomes
}

fn run_batch(batch: [Job], proposed: Plan, margin: Margin) -> List<Outcome> {
  claim if succeeds { are_outcomes_of(result, batch, proposed, margin) }

  outcomes = parallel.map(batch, case => run_trial(case, proposed, margin))
  prove every case in batch { passes(case, proposed, margin) }

  outcomes
}

// How many cases at the front to run side by side. A batch runs to its end even if one case fails,
// and a bad plan usually fails as entered, so only the extremes share one.
fn batch_size(cases: [Job]) -> Size {
  max(1, cases.find_where(case => case.conditions.deviation == as_entered) else cases.size)
}

// The widest readings of all the cases. The two mountings have the same stops, which count once.
fn combined(cases: [Job], outcomes: [Outcome]) -> Outcome {
  var total = Outcome { ..outcomes[0], stop_count: 0 }
  for at, outcome in outcomes {
    total.running.include(outcome.running)
    total.stopping.include(outcome.stopping)
    if cases[at].conditions.mounting is :in_step { total.stop_count += outcome.stop_count }
  }

  total
}

// Simulates the plan and all its stops, taking the job's numbers as exact.
fn run_trial(job: Job, proposed: Plan, margin: Margin) -> Outcome {
  claim if succeeds {
    any Trial.run(tried, positions) returned outcome {
      identical(tried.setup.job, job)
        and identical(tried.setup.splices, job.film.splices)
        and identical(tried.gains, proposed.gains)
        and tried.segments == proposed.segments
        and tried.ramp == proposed.ramp_fps_per_s
        and tried.margin == margin
        and tried.skipped == 0
        and has_every_stop(positions, job, proposed.segments)
        and identical(outcome, result)
    }
  }

  with_trial(job, proposed, margin, (trial, positions) => trial.run(positions))
}

// All that the simulation finds wrong with a plan that `approve` has rejected with a Fault.
pub fn faults(job: Job, rejected: Plan, margin: Margin) -> List<Fault> {
  by_case = parallel.map(job.cases(), case => {
    with_trial(case, rejected, margin, (trial, positions) => trial.faults(positions))
  })

  by_case.flat_map(found => found)
}

// Sets up the trial of a whole plan in one case, and passes it to `run` with the places of its
// stops.
fn with_trial<T: Owned, E>(
  case: Job,
  proposed: Plan,
  margin: Margin,
  run: fn(Trial, [F64]) -> T fails E,
) -> T {
  Plan { gains, ramp_fps_per_s: ramp, segments } = proposed
  setup = Setup(case, case.film.splices)
  run(Trial { setup, gains, ramp, margin, segments }, all_stops(case, segments, ramp))
}
