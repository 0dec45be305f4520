// filmtune check JOB PLAN
//
// Exits with 0 for a plan that's accepted, 1 for one that's rejected, 2 for a mistake in the input
// and 3 if the output was lost.
import cli
import io
import json
import system
import ./approval { Approved, Plan }
import ./job { Job }
import ./plan { Flaw }
import ./report
import ./trial { Fault }
import ./watch { Margin }

// Finds scanner speeds and controller gains that keep a fragile film's tension safe.
type Command =
  | check(Check)  // simulate a saved plan, and accept or reject it

data Check {
  job: cli.File,       // the film and the scanner, in JSON
  plan: cli.File,      // the gains and speeds, in JSON
  margin: Margin = 0,  // the percentage of each limit to leave unused
}

Command is cli.Cli
Check is cli.Cli { job as "JOB", plan as "PLAN", margin as "--margin PERCENT" }

// The ways that a run can fail. Each one holds the message for the user.
type Failure = rejected(Text) | bad_input(Text) | write_failed(Text)

fn read(file: cli.File) -> List<u8> {
  io.read(file.path()) catch e { fail Failure.bad_input("{e}") }
}

fn read_job(file: cli.File) -> Job {
  source = read(file)
  job.parse(source) catch e { fail Failure.bad_input("in the job: {e}") }
}

fn read_plan(file: cli.File) -> Plan {
  source = read(file)
  json.decode_strict<Plan>(source, accepts_non_finite: false) catch e {
    fail Failure.bad_input("in the plan: {e}")
  }
}

fn print_report(approved: Approved) {
  io.write_stdout(report.text(approved)) catch e {
    fail Failure.write_failed("the report is incomplete: {e}")
  }
}

fn run_check(options: Check) {
  reel = read_job(options.job)
  proposed = read_plan(options.plan)
  approved = approval.approve(reel, proposed, options.margin) catch e {
    fail Failure.rejected(match e {
      Flaw(flaw) => "rejected: {flaw}"
      Fault(fault) => "rejected: {fault.describe()}"
    })
  }

  print_report(approved)
}

fn report_error(exit_code: u8, message: Str) -> u8 {
  io.report(exit_code, "filmtune: {system.unquoted_line(message)}")
}

fn main() -> u8 {
  command = cli.read<Command>("filmtune") catch e { return cli.report(e) }
  match command {
    :check(options) => run_check(options)
  } catch failure {
    return match failure {
      :rejected(message) => report_error(1, message)
      :bad_input(message) => report_error(2, message)
      :write_failed(message) => report_error(3, message)
    }
  }

  0
}
