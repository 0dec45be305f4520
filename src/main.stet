// filmtune tune JOB [--out PLAN]
// filmtune check JOB PLAN
//
// Exits with 0 for a plan that's accepted, 1 for one that's rejected, 2 for a mistake in the input
// and 3 if the output was lost.
import cli
import io
import json
import system
import ./approval { Approved, Plan, WeakMotor }
import ./job { Job }
import ./plan { Flaw }
import ./report
import ./trial { Fault }
import ./tuner { TooShort }
import ./watch { Margin }

// Finds scanner speeds and controller gains that keep a fragile film's tension safe.
type Command =
  | tune(Tune)    // find gains and a speed plan for a film
  | check(Check)  // simulate a saved plan, and accept or reject it

data Tune {
  job: cli.File,        // the film and the scanner, in JSON
  out: cli.File?,       // also save the plan here, in JSON
  margin: Margin = 10,  // the percentage of each limit to leave unused
}

data Check {
  job: cli.File,       // the film and the scanner, in JSON
  plan: cli.File,      // the gains and speeds, in JSON
  margin: Margin = 0,  // the percentage of each limit to leave unused
}

Command is cli.Cli

Tune is cli.Cli {
  job as "JOB", out as "-o --out PLAN", margin as "--margin PERCENT"
}

Check is cli.Cli { job as "JOB", plan as "PLAN", margin as "--margin PERCENT" }

// A plan is only saved by `save_plan`, which takes one that's approved.
claim never uses files except [read, save_plan, io.is_same_file]

// The ways that a run can fail. Each one holds the message for the user.
type Failure = rejected(Text) | bad_input(Text) | write_failed(Text)

fn read(file: Path) -> List<u8> {
  io.read(file) catch e { fail Failure.bad_input("{e}") }
}

fn read_job(file: Path) -> Job {
  source = read(file)
  job.parse(source) catch e { fail Failure.bad_input("in the job: {e}") }
}

fn read_plan(file: Path) -> Plan {
  source = read(file)
  json.decode_strict<Plan>(source, accepts_non_finite: false) catch e {
    fail Failure.bad_input("in the plan: {e}")
  }
}

fn print_report(approved: Approved) {
  io.write_stdout(report.text(approved)) catch e {
    fail Failure.write_failed("the report is incomplete: {e}")
  }
}

fn save_plan(file: Path, approved: Approved) {
  io.save(file, "{json.pretty(json.encode(approved.plan))}\n") catch e {
    fail Failure.write_failed("the plan wasn't saved: {e}")
  }
}

fn run_tune(options: Tune) {
  job = read_job(options.job.path())
  if options.out is some(out) {
    is_the_job = io.is_same_file(out.path(), options.job.path()) catch e {
      fail Failure.bad_input("{e}")
    }

    if is_the_job { fail Failure.bad_input("--out would overwrite the job") }
  }

  fps = job.scanner.lowest_fps()
  approved = tuner.tune(job, options.margin) catch e {
    fail Failure.rejected(match e {
      TooShort(_) => "no safe plan was found: the film is too short to reach {fps} fps"
      Flaw(flaw) => "no safe plan was found. Even at {fps} fps, {flaw}"
      WeakMotor(motor) => "no safe plan was found: {motor.describe()}"
      Fault(fault) => "no safe plan was found. Even at {fps} fps, {fault.describe()}"
    })
  }

  if options.out is some(out) { save_plan(out.path(), approved) }
  print_report(approved)
}

fn run_check(options: Check) {
  job = read_job(options.job.path())
  proposed = read_plan(options.plan.path())
  approved = approval.approve(job, proposed, options.margin) catch e {
    fail Failure.rejected(match e {
      Flaw(flaw) => "rejected: {flaw}"
      WeakMotor(motor) => "rejected: {motor.describe()}"
      Fault(fault) => "rejected: {fault.describe()}"
    })
  }

  print_report(approved)
}

fn report_error(exit_code: u8, message: Str) -> u8 {
  io.report(exit_code, "filmtune: {system.unquoted_line(message)}")
}

fn main() -> u8 {
  command = cli.read<Command>("filmtune") catch e { return cli.report(e) }
  match command {
    :tune(options) => run_tune(options)
    :check(options) => run_check(options)
  } catch failure {
    return match failure {
      :rejected(message) => report_error(1, message)
      :bad_input(message) => report_error(2, message)
      :write_failed(message) => report_error(3, message)
    }
  }

  0
}
