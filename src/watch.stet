// The only way to step a rig, which refuses any step that could harm the film.
import ./rig { Rig, Setup }

// A speed within this of its target rounds to it, in frames a second.
const fps_tolerance = 0.5

// The percentage of each limit that has to be left unused.
pub type Margin = Int where 0 <= it <= 50

pub table Side | motor: Str {
  supply       | "the supply motor"
  takeup       | "the take-up motor"
}

// Spans are numbered from 1 here, as the technician sees them.
pub type Harm =
  | slack(span: Int)
  | over_limit(span: Int, limit: F64)
  | nearly_slack(span: Int)
  | near_limit(span: Int, limit: F64)
  | arm_at_end
  | overspeed(Side)
  | fast_at_splice(frame: Int)
  | drifted
  | overran

pub fn Harm.describe(self) -> Text {
  match self {
    :slack(span) => "span {span} goes slack"
    :over_limit(span, limit) => "span {span} exceeds its limit of {limit} N"
    :nearly_slack(span) => "span {span} comes too near to going slack"
    :near_limit(span, limit) => "span {span} comes too near its limit of {limit} N"
    :arm_at_end => "the spring arm runs out of travel"
    :overspeed(side) => "{side.motor} runs out of speed"
    :fast_at_splice(frame) => "the weak splice at frame {frame} crosses the rollers too fast"
    :drifted => "the film doesn't keep to the plan"
    :overran => "the film runs on too far"
  }
}

// `load` is the largest share of its limit that the span's tension reached.
pub data SpanRecord { lowest: F64 = F64.infinity(), highest: F64 = 0.0, load: F64 = 0.0 }

// What was recorded while the film was watched. `arm` is the furthest that the arm went from the
// middle, in metres.
pub data Readings { spans: List<SpanRecord>, arm: F64 = 0.0 }

pub fn Readings.new(span_count: Int) -> Readings {
  Readings { spans: List.filled(span_count, SpanRecord {}) }
}

pub fn Readings.include(edit self, other: Readings) {
  @arm = max(@arm, other.arm)
  for at, edit record in @spans {
    record.lowest = min(record.lowest, other.spans[at].lowest)
    record.highest = max(record.highest, other.spans[at].highest)
    record.load = max(record.load, other.spans[at].load)
  }
}

pub type Watch {
  usable: F64,  // The share of each limit that's inside the margin.
  least_tension: F64,
  pub readonly readings: Readings,
}

pub fn Watch.new(setup: Setup, margin: Margin) -> Watch {
  scanner = setup.job.scanner
  Watch {
    usable: F64(100 - margin) / 100.0,
    least_tension: scanner.arm.tension_n * F64(margin) / 100.0,
    readings: Readings(scanner.spans.size),
  }
}

pub fn Watch.step(edit self, edit rig: Rig, setup: Setup, supply_torque: F64, takeup_torque: F64) {
  claim if succeeds {
    every at, span in rig.spans { span.tension > 0.0 and rig.allows(setup, at, span.tension) }
  }

  rig.step(setup, supply_torque, takeup_torque)
  @inspect_spans(rig)

  @readings.arm = max(@readings.arm, rig.arm.abs())
  if rig.arm.abs() > @usable * F64(setup.job.scanner.arm.travel_mm) / 2000.0 {
    fail Harm.arm_at_end
  }

  if rig.supply.spin.abs() > @usable * rig.supply.max_spin { fail Harm.overspeed(:supply) }
  if rig.takeup.spin.abs() > @usable * rig.takeup.max_spin { fail Harm.overspeed(:takeup) }
  tolerance = @usable * fps_tolerance * setup.job.pitch()
  if rig.worst_excess is some(excess) and excess.speed > tolerance {
    fail Harm.fast_at_splice(excess.splice_frame)
  }
}

// The first two tests are of what must be true, so that a tension that isn't a number fails them.
fn Watch.inspect_spans(edit self, rig: Rig) {
  claim if succeeds {
    every span in rig.spans { 0.0 < span.tension <= span.limit }
  }

  for at, span in rig.spans {
    tension = span.tension
    if not (tension > 0.0) { fail Harm.slack(at + 1) }
    if not (tension <= span.limit) { fail Harm.over_limit(at + 1, span.limit) }
    if tension < @least_tension { fail Harm.nearly_slack(at + 1) }
    if tension > @usable * span.limit { fail Harm.near_limit(at + 1, span.limit) }

    edit record = @readings.spans[at]
    record.lowest = min(record.lowest, tension)
    record.highest = max(record.highest, tension)
    record.load = max(record.load, tension / span.limit)
  }
}
