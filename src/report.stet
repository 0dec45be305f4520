// An approved plan, for a person to read.
import unicode
import ./approval { Approved }
import ./control { Gains }
import ./job { Job }
import ./plan { Segment }
import ./trial { Outcome }
import ./watch { SpanRecord }

pub fn text(approved: Approved) -> Text {
  job = approved.job
  segments = approved.plan.segments
  time = clock_time(approved.plan.seconds())
  [
    "Accepted: {job.frames} frames in {time}, with {what_was_tested(job, approved.outcome)}",
    "Controller gains\n{gains_table(approved.plan.gains, approved.plan.ramp_fps_per_s)}",
    "Speed plan\n{speed_table(job, segments)}",
    "Tension\n{tension_table(approved.outcome)}",
    "{arm_line(job, approved.outcome)}\n",
  ].join("\n")
}

fn what_was_tested(job: Job, outcome: Outcome) -> Text {
  stops = outcome.stop_count.with_noun("emergency stop", "emergency stops")
  count = job.extremes().size
  if count == 0 { return "{stops} tested.\n" }

  extremes = count.with_noun("extreme", "extremes")
  "{stops} tested.\nTested as entered and at {extremes} of the tolerances.\n"
}

fn clock_time(seconds: F64) -> Text {
  whole = seconds.round().to_int() else panic("an approved plan never stalls")
  "{whole / 3600}:{(whole / 60 % 60).zero_pad(2)}:{(whole % 60).zero_pad(2)}"
}

fn gains_table(gains: Gains, ramp: Int) -> Text {
  rows: List<List<Text>> = [
    ["supply_p", "{gains.supply_p}", "N per m/s"],
    ["supply_i", "{gains.supply_i}", "N per m"],
    ["takeup_p", "{gains.takeup_p}", "N per m/s"],
    ["takeup_i", "{gains.takeup_i}", "N per m"],
    ["arm_p", "{gains.arm_p}", "m/s per m"],
    ["ramp", "{ramp}", "fps per s"],
  ]
  unicode.format_table(rows, [:left, :right])
}

fn speed_table(job: Job, segments: [Segment]) -> Text {
  var rows: List<List<Text>> = [["first", "last", "fps"]]
  for segment in segments {
    (from, to) = (segment.from_fps, segment.to_fps)
    speed = if from == to { "{to}" } else { "{from} to {to}" }
    var row: List<Text> = ["{segment.first_frame}", "{segment.last_frame}", speed]
    for splice in job.film.splices {
      if segment.first_frame <= splice.frame <= segment.last_frame and splice.weak is not none {
        row.push("weak splice at {splice.frame}")
      }
    }

    rows.push(row)
  }

  unicode.format_table(rows, [:right, :right])
}

fn tension_table(outcome: Outcome) -> Text {
  var rows: List<List<Text>> = [["span", "running, N", "stops and restarts, N", "peak, % of limit"]]
  for at, running in outcome.running.spans {
    stopping = outcome.stopping.spans[at]
    load = 100.0 * max(running.load, stopping.load)
    rows.push(["{at + 1}", range_text(running), range_text(stopping), load.ceil().to_fixed(0)])
  }

  unicode.format_table(rows, [:right, :right, :right, :right])
}

fn range_text(record: SpanRecord) -> Text {
  "{record.lowest.to_fixed(2)} to {record.highest.to_fixed(2)}"
}

fn arm_line(job: Job, outcome: Outcome) -> Text {
  used_mm = 1000.0 * max(outcome.running.arm, outcome.stopping.arm)
  room_mm = F64(job.scanner.arm.travel_mm) / 2.0
  "The spring arm moves up to {used_mm.to_fixed(1)} mm from its middle, and has room for {room_mm}."
}
