// Runs the film through a speed plan under the controller, and tests emergency stops along the way.
import parallel
import ./conditions { Conditions }
import ./control { Controller, Gains }
import ./job { Ramp }
import ./plan { Segment, max_drift_mm }
import ./rig { Rig, Setup }
import ./watch { Harm, Margin, Readings, Watch }

// The least and the most time that the film is still watched after its commanded speed has stopped
// changing, in seconds.
const min_linger = 0.5
const max_linger = 60.0

// Much slower than this, and a control period's travel could be lost in rounding the position.
const least_fps = 0.00001

pub data Trial {
  setup: read Setup,
  gains: Gains,
  ramp: Ramp,  // For the restart after each stop.
  margin: Margin,
  // These have to pass `check_coverage` and `check_motion`.
  segments: [Segment],
  // The film's frames that come before the segments' frame 1, for a trial of a part of the film.
  skipped: Int = 0,
}

pub type Phase = running | stopping | restarting

// The harm was done at `harm_frame`. `frame` is the same, or else where the emergency stop that led
// to it began. `conditions` are those of the case that was tried.
pub data Fault {
  harm: Harm,
  phase: Phase,
  frame: Int,
  harm_frame: Int,
  conditions: Conditions = Conditions {},
}

pub fn Fault.describe(self) -> Text {
  what = match @phase {
    :running => "{@harm.describe()} at frame {@frame}"
    :stopping => "{@harm.describe()} in an emergency stop at frame {@frame}"
    :restarting => "{@harm.describe()} on restarting after a stop at frame {@frame}"
  }

  @conditions.named_after(what)
}

pub data Outcome { running: Readings, stopping: Readings, stop_count: Int }

// One history of the film. A copy of it is a branch, in which a stop can be tried.
type Run {
  rig: Rig,
  controller: Controller,
  watch: Watch,
  // What the controller is told. `position` counts the frames that have passed the gate.
  position: F64 = 0.0,
  last_position: ProofOnly<F64> = proof_only(-1.0),  // One control period ago.
  fps: F64 = 0.0,
  segment: Size = 0,
}

fn Run.is_finished(self, trial: Trial) -> Bool { @segment == trial.segments.size }

fn Run.frame(self, trial: Trial) -> Int {
  frame =
    trial.skipped + 1 + (@position.floor().to_int() else panic("a plan's frames have a range"))
  frame.clamp(1, trial.setup.job.frames)  // The leader and the trailer have no numbers.
}

// Where the film really is, in the same terms as `position`.
fn Run.true_position(self, trial: Trial) -> F64 {
  @rig.position() / trial.setup.job.pitch() - F64(trial.skipped)
}

fn Run.move_to(edit self, trial: Trial, position: F64) {
  @position = position
  while trial.segments.get(@segment) is some(current) and position >= F64(current.last_frame) {
    @segment += 1
  }
}

// At a steady acceleration, the square of the speed changes evenly with distance.
fn Run.planned_fps(self, trial: Trial) -> F64 {
  segment = trial.segments.get(@segment) else return 0.0
  from = F64(segment.from_fps * segment.from_fps)
  to = F64(segment.to_fps * segment.to_fps)
  share = (@position - F64(segment.first_frame - 1)) / F64(segment.frame_count())
  fps = max(least_fps, (from + (to - from) * share).sqrt())

  // From rest, a speed that depended on distance alone would never begin.
  if segment.from_fps > 0 { return fps }
  max(fps, F64(segment.to_fps) * min(1.0, trial.setup.period / segment.seconds()))
}

// Runs for one control period at the plan's speed, or at `max_fps` if that's lower.
fn Run.tick(edit self, trial: Trial, max_fps: F64 = F64.infinity()) {
  claim if succeeds { Watch.step never failed }
  claim if succeeds { identical(@last_position, old @position) }
  claim if succeeds { Watch.step returned _ }
  claim before Watch.step(setup: stepped) { identical(stepped, trial.setup) }
  claim before Controller.torques(gains: used) { identical(used, trial.gains) }
  claim before Watch.step(supply_torque: supply, takeup_torque: takeup) {
    any Controller.torques returned asked { identical(asked, (supply, takeup)) }
  }

  // The controller never winds up while the film is told to stand still.
  claim if @fps == 0.0 { @controller.is_unwound() }

  setup = trial.setup
  @fps = min(@planned_fps(trial), max_fps)
  @rig.update_packs(setup)
  (supply, takeup) = @controller.torques(setup, trial.gains, @rig, @fps * setup.job.pitch())
  for _ in 0..setup.steps_per_period { @watch.step(edit @rig, setup, supply, takeup) }
  @last_position = proof_only(@position)
  @move_to(trial, @position + @fps * setup.period)
}

// In frames.
fn max_drift(trial: Trial) -> F64 { F64(max_drift_mm) / 1000.0 / trial.setup.job.pitch() }

// Like `tick`, for when the film is meant to be where the plan has it.
fn Run.follow(edit self, trial: Trial, max_fps: F64 = F64.infinity()) {
  claim if succeeds { Watch.step never failed }
  claim if succeeds { identical(@last_position, old @position) }

  @tick(trial, max_fps)
  if (@true_position(trial) - @position).abs() > max_drift(trial) { fail Harm.drifted }
}

fn Run.follow_for(edit self, trial: Trial, seconds: F64) {
  claim if succeeds { Watch.step never failed }

  var elapsed = 0.0
  while elapsed < seconds {
    @follow(trial)
    elapsed += trial.setup.period
  }
}

// Soft gains do their worst long after the speed that's asked for has stopped changing.
fn Run.linger(self, trial: Trial) -> F64 {
  trial.gains.settling_time(@rig).clamp(min_linger, max_linger)
}

// The speed that's asked for falls to nothing in the scanner's stop time. The film may run on twice
// as far as that would take it, and no further.
fn Run.stop(edit self, trial: Trial) {
  claim if succeeds { Watch.step never failed }

  stop_time = trial.setup.job.scanner.emergency_stop_s
  from_fps = @fps
  furthest = @position + from_fps * stop_time + max_drift(trial)
  seconds = 2.0 * stop_time + @linger(trial)
  var elapsed = 0.0
  while elapsed < seconds {
    elapsed += trial.setup.period
    @tick(trial, max_fps: from_fps * max(0.0, 1.0 - elapsed / stop_time))
    if @true_position(trial) > furthest { fail Harm.overran }
  }
}

// Speeds up at the ramp until the plan's speed is reached, from wherever the film came to rest.
fn Run.restart(edit self, trial: Trial) {
  claim never uses Run.tick except [Run.follow]  // So the film is held to the plan again.
  claim if succeeds { Watch.step never failed }

  @move_to(trial, max(@position, @true_position(trial)))
  var fps = 0.0
  while fps < @planned_fps(trial) {
    fps += F64(trial.ramp) * trial.setup.period
    @follow(trial, max_fps: fps)
  }

  @follow_for(trial, @linger(trial))
}

fn Trial.test_stop(self, branch: Run) -> Readings {
  claim if succeeds { Watch.step never failed }
  claim if succeeds { Run.stop returned _ and Run.restart returned _ }
  claim before Watch.new(_, margin) { margin == @margin }
  claim before Run.tick(trial: used) { identical(used, self) }

  // The stop begins with the film as the run left it.
  claim before Run.stop(run, _) { identical(run, Run { ..branch, watch: run.watch }) }

  frame = branch.frame(self)
  conditions = @setup.job.conditions
  var run = Run { ..branch, watch: Watch(@setup, @margin) }
  run.stop(self) catch harm {
    fail Fault { harm, phase: :stopping, frame, harm_frame: run.frame(self), conditions }
  }

  run.restart(self) catch harm {
    fail Fault { harm, phase: :restarting, frame, harm_frame: run.frame(self), conditions }
  }

  run.watch.readings
}

fn Trial.test_stops(self, branches: [Run]) -> List<Readings> {
  claim if succeeds {
    every branch in branches { @test_stop(branch) returns _ }
  }

  parallel.map(branches, branch => @test_stop(branch))
}

// This is the control period in which the run got to `stop`.
spec fn Run.has_just_reached(self, stop: F64) -> Bool {
  stop <= @position and not (stop <= @last_position)
}

// Runs from rest to rest, and keeps a branch at each of `stops`.
fn Trial.run_through(self, stops: [F64]) -> (Readings, List<Run>) {
  require every stop in stops { stop >= 0.0 }
  claim before Watch.new(_, margin) { margin == @margin }
  claim before Run.tick(trial: used) { identical(used, self) }
  claim if succeeds { Watch.step never failed }
  claim if succeeds {
    every stop in stops {
      any branch in result.1 { branch.has_just_reached(stop) }
    }
  }

  // It goes on to the end of the last segment, and is then watched at rest.
  claim before Run.follow_for(run, _, _) { run.is_finished(self) }
  claim if succeeds { Run.follow_for returned _ }

  var run = Run {
    rig: Rig(@setup, F64(@skipped) * @setup.job.pitch()),
    controller: Controller(),
    watch: Watch(@setup, @margin),
  }

  in_order = stops.sorted_by(position => position)
  var branches = List<Run>()
  {
    for at, stop in in_order {
      invariant branches.size == at
      invariant every done in 0..at { branches[done].has_just_reached(in_order[done]) }
      invariant at == in_order.size or not (in_order[at] <= run.last_position)

      while not (stop <= run.position) {
        invariant not (stop <= run.last_position)

        if run.is_finished(self) { panic("no stop is beyond the last segment") }
        run.follow(self)
      }

      branches.push(run)
    }

    while not run.is_finished(self) { run.follow(self) }
    run.follow_for(self, run.linger(self))
  } catch harm {
    frame = run.frame(self)
    fail Fault {
      harm,
      phase: :running,
      frame,
      harm_frame: frame,
      conditions: @setup.job.conditions,
    }
  }

  (run.watch.readings, branches)
}

// The whole run does no harm, and nor do an emergency stop and a restart from each of `stops`.
pub spec fn Trial.passes(self, stops: [F64]) -> Bool {
  @run_through(stops) returns (_, branches) and every stop in stops {
    any branch in branches {
      branch.has_just_reached(stop) and @test_stop(branch) returns _
    }
  }
}

// Runs the segments, and tests an emergency stop and a restart from each of `stops`. Those are
// positions from the start of the first segment to the end of the last, in any order.
pub fn Trial.run(self, stops: [F64]) -> Outcome {
  claim if succeeds { @passes(stops) }

  (running, branches) = @run_through(stops)
  var stopping = Readings(running.spans.size)
  for readings in @test_stops(branches) { stopping.include(readings) }

  Outcome { running, stopping, stop_count: branches.size }
}

// The fault of each stop that has one, where `run` only gives the first. If the run itself has a
// fault, there's only that.
pub fn Trial.faults(self, stops: [F64]) -> List<Fault> {
  (_, branches) = @run_through(stops) catch fault { return [fault] }
  parallel.map(branches, branch => @stop_fault(branch)).filter_map(fault => fault)
}

fn Trial.stop_fault(self, branch: Run) -> Fault? {
  _ = @test_stop(branch) catch fault { return fault }
  none
}
