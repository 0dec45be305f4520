// What the technician enters: one reel of film, and the scanner that will run it.
//
// The ranges are far wider than any real film or scanner. They catch a number in the wrong unit,
// and keep the simulation's arithmetic finite.
import json { Json }
import ./conditions { Conditions }
import ./tolerance { Deviation, FrameTolerance, Shift, Tolerances, changed }

pub const max_frames = 1_000_000

// With more, a splice's way from reel to reel could be too long to probe.
pub const max_rollers = 500

// A film needs a frame to speed up in, and another to stop in.
pub type FrameCount = Int where 2 <= it <= max_frames
pub type Frame = Int where 1 <= it <= max_frames

// Frames a second. A scanner that's told to run is never told to run at 0.
pub type Fps = Int where 0 <= it <= 240
pub type RunningFps = Int where 1 <= it <= 240

// How fast the speed may change, in frames a second each second.
pub type Ramp = Int where 1 <= it <= 1000

pub type Newtons = F64 where 0.01 <= it <= 1000.0

// These ranges also hold at each end of a tolerance.
pub type Thickness = F64 where 0.03 <= it <= 0.5
pub type Stiffness = F64 where 100.0 <= it <= 100_000.0
pub type Torque = F64 where 0.001 <= it <= 100.0

pub table Gauge | pitch_um: Int | width_mm: F64 {
  standard_8    | 3810          | 8.0
  super_8       | 4234          | 8.0
  pathe         | 7540          | 9.5
  sixteen       | 7620          | 16.0
  thirty_five   | 19000         | 35.0
  seventy       | 23750         | 70.0
}

pub Gauge is Json {
  standard_8 as "8mm"
  super_8 as "super8"
  pathe as "9.5mm"
  sixteen as "16mm"
  thirty_five as "35mm"
  seventy as "70mm"
}

// A length in metres is the film as it measures today, after shrinking.
pub type Length = frames(FrameCount) | metres(Metres)
pub type Metres = F64 where 0.001 <= it <= 25_000.0

pub data Weakness { max_fps: RunningFps, max_tension_n: Newtons }

pub data Splice {
  frame: Frame,                               // The join is at the start of this frame.
  step_mm: F64 where 0.0 <= it <= 2.0 = 0.1,  // How much longer it makes the path over a roller.
  weak: Weakness? = none,
  tolerance_frames: FrameTolerance? = none,  // It replaces the job's `splice_frames`.
  moved_from: Frame? = none,  // Where it was logged, if it's been moved to an end of its tolerance.
}

Splice is Json { skip moved_from }

// The frame by which the technician knows it.
pub fn Splice.logged_frame(self) -> Frame { @moved_from else @frame }

// `place` is one of the film's `frames`, and is within the splice's tolerance of where it's logged.
pub spec fn Splice.may_be_at(self, place: Int, tolerances: Tolerances, frames: Int) -> Bool {
  tolerance = @tolerance_frames else tolerances.splice_frames
  1 <= place <= frames and -tolerance <= place - @logged_frame() <= tolerance
}

pub data Film {
  gauge: Gauge,
  length: Length,
  thickness_mm: Thickness,
  stiffness_n: Stiffness,  // Young's modulus times the cross-section.
  shrinkage_percent: F64 where 0.0 <= it <= 10.0,
  max_tension_n: Newtons,
  density_kg_m3: F64 where 500.0 <= it <= 3000.0 = 1450.0,
  splices: List<Splice>,
}

// A reel and its motor. The inertia is of all that turns, apart from the film.
pub data Drive {
  core_diameter_mm: F64 where 10.0 <= it <= 1000.0,
  inertia_kg_m2: F64 where 0.00001 <= it <= 10.0,
  max_torque_nm: Torque,
  max_rpm: F64 where 1.0 <= it <= 10_000.0,
  lag_ms: F64 where 0.1 <= it <= 200.0,
  friction_nm: F64 where 0.0 <= it <= 10.0,
  runout_mm: F64 where 0.0 <= it <= 4.0,  // How far the pack is off centre.
}

pub data Span { length_mm: Int where 20 <= it <= 5000, max_tension_n: Newtons? }

pub data Roller {
  diameter_mm: F64 where 5.0 <= it <= 300.0,
  inertia_g_cm2: F64 where 0.1 <= it <= 1_000_000.0,
  drag_n: F64 where 0.0 <= it <= 10.0,
}

// A splice is on a roller for this far on each side of it. It's rounded up.
pub fn Roller.radius_mm(self) -> Int {
  claim F64(result) >= @diameter_mm / 2.0

  (@diameter_mm / 2.0).ceil().to_int() else panic("a diameter has a range")
}

// The film turns 180 degrees around the arm's roller. Mass, spring and travel are measured there.
pub data Arm {
  roller: Int,         // Counted from 1, at the supply reel.
  tension_n: Newtons,  // The tension that holds the arm in the middle of its travel.
  spring_n_per_m: F64 where 0.0 <= it <= 10_000.0,
  damping_n_s_per_m: F64 where 0.0 <= it <= 1000.0,
  mass_g: F64 where 1.0 <= it <= 10_000.0,
  travel_mm: Int where 2 <= it <= 1000,  // From one end to the other.
}

pub data Scanner {
  min_fps: RunningFps? = none,  // Even 1 differs from none, since it forbids a pause.
  max_fps: RunningFps,
  max_ramp_fps_per_s: Ramp,
  emergency_stop_s: F64 where 0.02 <= it <= 10.0,
  control_period_ms: F64 where 0.05 <= it <= 20.0,
  gate_mm: Size,  // Along the film, from the supply reel.
  supply: Drive,
  takeup: Drive,
  spans: List<Span>,
  rollers: List<Roller>,
  arm: Arm,
}
  where spans.size == rollers.size + 1, "needs one more span than it has rollers",
    rollers.size <= max_rollers, "has more than 500 rollers",
    1 <= arm.roller <= rollers.size, "has no roller with the number in arm.roller",
    gate_mm <= spans.sum(span => span.length_mm), "has its gate_mm beyond the last span",
    (min_fps else 1) <= max_fps, "has its min_fps above its max_fps"

Scanner is Json { null_is_none = false }

// The lowest speed at which a plan may run the film.
pub fn Scanner.lowest_fps(self) -> RunningFps { @min_fps else 1 }

data JobFile is Json { film: Film, scanner: Scanner, tolerances: Tolerances = Tolerances {} }

pub type Job {
  pub readonly film: Film,
  pub readonly scanner: Scanner,
  pub readonly tolerances: Tolerances,
  // Which case of the entered job this is. The film and the scanner already include its deviation.
  pub readonly conditions: Conditions = Conditions {},
  pub readonly frames: FrameCount,
  // The length of one shrunken frame. It's a whole number so that the rules about where a splice is
  // can be exact.
  pub readonly pitch_nm: Int where 1_000_000 <= it <= 25_000_000,
}
  claim are_in_order(@film.splices)
  claim every splice in @film.splices {
    splice.logged_frame() <= @frames and splice.may_be_at(splice.frame, @tolerances, @frames)
  }

pub spec fn are_in_order(splices: [Splice]) -> Bool {
  every later in 0..splices.size {
    every earlier in 0..later { splices[earlier].frame <= splices[later].frame }
  }
}

pub type JobError =
  | bad_length
  | splice_outside(frame: Int, frames: Int)
  | splice_repeated(frame: Int)
  | thickness_tolerance
  | stiffness_tolerance
  | torque_tolerance

pub JobError is Shown {
  fn text(self) -> LogLine {
    match self {
      :bad_length => "the film's length must come to between 2 and {max_frames} frames"
      :splice_outside(frame, frames) =>
        "there's a splice at frame {frame}, but the film has {frames} frames"
      :splice_repeated(frame) => "the splice at frame {frame} is logged twice"
      :thickness_tolerance => "thickness_percent takes thickness_mm outside 0.03 to 0.5"
      :stiffness_tolerance => "stiffness_percent takes stiffness_n outside 100 to 100000"
      :torque_tolerance => "torque_percent takes a motor's max_torque_nm below 0.001"
    }
  }
}

// The splices may be logged in any order. The job has them in the order that they're scanned.
pub fn Job.new(
  take film: Film,
  take scanner: Scanner,
  tolerances: Tolerances = Tolerances {},
) -> Job {
  require film.splices.all(splice => splice.moved_from is none)

  // Nothing that was entered is lost or changed.
  claim if succeeds {
    identical(result.scanner, old scanner)
      and result.tolerances == tolerances
      and identical(result.film, Film { ..old film, splices: result.film.splices })
      and result.film.splices.size == (old film).splices.size
      and every logged in (old film).splices {
        any kept in result.film.splices { identical(kept, logged) }
      }
  }

  // So a plan that covers the job's frames covers the ones that were entered.
  claim if succeeds and (old film).length is :frames(count) { result.frames == count }

  pitch = F64(film.gauge.pitch_um) * 10.0 * (100.0 - film.shrinkage_percent)
  pitch_nm = pitch.round().to_int() else panic("the gauge and the shrinkage have ranges")
  frames = match film.length {
    :frames(count) => count
    // A part of a frame still has to be scanned.
    :metres(metres) => {
      length_nm = (metres * 1e9).round().to_int() else panic("the length has a range")
      FrameCount.of(length_nm.ceil_div(pitch_nm)) else fail JobError.bad_length
    }
  }

  film.splices.sort_by(splice => splice.frame)
  for at, splice in film.splices {
    if splice.frame > frames { fail JobError.splice_outside(splice.frame, frames) }
    if at > 0 and film.splices[at - 1].frame == splice.frame {
      fail JobError.splice_repeated(splice.frame)
    }
  }

  check_tolerances(film, scanner, tolerances)
  Job { film, scanner, tolerances, frames, pitch_nm }
}

fn check_tolerances(film: Film, scanner: Scanner, tolerances: Tolerances) {
  for sign in [-1, 1] {
    thickness_mm = changed(film.thickness_mm, sign * tolerances.thickness_percent)
    if Thickness.of(thickness_mm) is none { fail JobError.thickness_tolerance }
    stiffness_n = changed(film.stiffness_n, sign * tolerances.stiffness_percent)
    if Stiffness.of(stiffness_n) is none { fail JobError.stiffness_tolerance }
  }

  weaker_nm = min(scanner.supply.max_torque_nm, scanner.takeup.max_torque_nm)
  if Torque.of(changed(weaker_nm, -tolerances.torque_percent)) is none {
    fail JobError.torque_tolerance
  }
}

// An unknown name is refused, since a misspelled "weak" would leave a splice unprotected.
pub fn parse(source: [u8]) -> Job {
  file = json.decode_strict<JobFile>(source, accepts_non_finite: false)
  Job(file.film, file.scanner, file.tolerances)
}

// The length of a frame, in metres.
pub fn Job.pitch(self) -> F64 { F64(@pitch_nm) * 1e-9 }

// The length of the film, in metres.
pub fn Job.length(self) -> F64 { F64(@frames) * @pitch() }

// The fastest that the scanner and the technician let a splice run.
pub fn Job.allowed_fps(self, splice: Splice) -> RunningFps {
  min(@scanner.max_fps, splice.weak?.max_fps else @scanner.max_fps)
}

pub fn Job.tolerance_of(self, splice: Splice) -> FrameTolerance {
  splice.tolerance_frames else @tolerances.splice_frames
}

// The first and the last frame at which a splice may really be.
pub fn Job.earliest(self, splice: Splice) -> Frame {
  max(1, splice.logged_frame() - @tolerance_of(splice))
}

pub fn Job.latest(self, splice: Splice) -> Frame {
  min(@frames, splice.logged_frame() + @tolerance_of(splice))
}

pub spec fn Job.has_extreme(self, deviation: Deviation) -> Bool {
  splices_count = any splice in @film.splices {
    (splice.tolerance_frames else @tolerances.splice_frames) > 0
  }

  @tolerances.has_extreme(splices_count, deviation)
}

pub fn Job.extremes(self) -> List<Deviation> {
  claim every deviation: Deviation { result.has(deviation) == @has_extreme(deviation) }

  @tolerances.extremes(@film.splices.any(splice => @tolerance_of(splice) > 0))
}

fn Job.moved(self, splice: Splice, shift: Shift) -> Splice {
  frame = match shift {
    :as_logged => return splice
    :early => @earliest(splice)
    :late => @latest(splice)
  }

  Splice { ..splice, frame, moved_from: splice.logged_frame() }
}

// `real` is `entered`, give or take that percentage.
spec fn is_off_by(real: F64, entered: F64, percent: Int) -> Bool {
  real == if percent == 0 { entered } else { entered * F64(100 + percent) / 100.0 }
}

spec fn is_weakened(real: Drive, entered: Drive, percent: Int) -> Bool {
  is_off_by(real.max_torque_nm, entered.max_torque_nm, percent)
    and identical(real, Drive { ..entered, max_torque_nm: real.max_torque_nm })
}

spec fn Job.is_shifted(self, real: Splice, entered: Splice, shift: Shift) -> Bool {
  tolerance = entered.tolerance_frames else @tolerances.splice_frames
  frame = match shift {
    :as_logged => entered.frame
    :early => max(1, entered.logged_frame() - tolerance)
    :late => min(@frames, entered.logged_frame() + tolerance)
  }

  real.frame == frame
    and real.logged_frame() == entered.logged_frame()
    and identical(real.step_mm, entered.step_mm)
    and identical(real.weak, entered.weak)
}

// This job with the numbers of one of its extremes. Its splices may then share a frame.
pub fn Job.at_extreme(self, extreme: Deviation) -> Job {
  claim is_off_by(result.film.thickness_mm, @film.thickness_mm, extreme.thickness_percent)
  claim is_off_by(result.film.stiffness_n, @film.stiffness_n, extreme.stiffness_percent)
  claim is_weakened(result.scanner.supply, @scanner.supply, extreme.torque_percent)
  claim is_weakened(result.scanner.takeup, @scanner.takeup, extreme.torque_percent)
  claim result.film.splices.size == @film.splices.size and every entered in @film.splices {
    any real in result.film.splices { @is_shifted(real, entered, extreme.splices) }
  }

  // Nothing else changes.
  claim result.frames == @frames and result.pitch_nm == @pitch_nm
  claim identical(@film, Film {
    ..result.film,
    thickness_mm: @film.thickness_mm,
    stiffness_n: @film.stiffness_n,
    splices: @film.splices,
  })

  claim identical(@scanner, Scanner {
    ..result.scanner,
    supply: @scanner.supply,
    takeup: @scanner.takeup,
  })

  var film = copy @film, scanner = copy @scanner
  film.thickness_mm = changed(film.thickness_mm, extreme.thickness_percent)
  film.stiffness_n = changed(film.stiffness_n, extreme.stiffness_percent)
  scanner.supply.max_torque_nm = changed(scanner.supply.max_torque_nm, extreme.torque_percent)
  scanner.takeup.max_torque_nm = changed(scanner.takeup.max_torque_nm, extreme.torque_percent)
  film.splices = @film.splices.map(splice => @moved(splice, extreme.splices))
  film.splices.sort_by(splice => splice.frame)
  Job { ..self, film, scanner, conditions: Conditions { deviation: extreme } }
}

// This job with its take-up reel mounted half a turn round, which nobody can rule out.
pub fn Job.turned(self) -> Job {
  claim result.conditions.mounting is :turned
  claim identical(self, Job { ..result, conditions: @conditions })

  Job { ..self, conditions: Conditions { ..@conditions, mounting: :turned } }
}

pub fn Job.without_tolerances(self) -> Job {
  splices =
    @film.splices.map(splice => Splice { ..splice, tolerance_frames: none, moved_from: none })
  Job { ..self, film: Film { ..@film, splices }, tolerances: Tolerances {} }
}

// The jobs that a plan has to pass: this one, one for each extreme, and then each of those turned.
pub fn Job.cases(self) -> List<Job> {
  claim result.size == 2 * (1 + @extremes().size)
  claim has_both_mountings(result, self)
  claim every extreme: Deviation {
    if @has_extreme(extreme) {
      @at_extreme(extreme) returns _ and has_both_mountings(result, @at_extreme(extreme))
    }
  }

  var cases: List<Job> = [self]
  cases.append(@extremes().map(extreme => @at_extreme(extreme)))
  cases + cases.map(case => case.turned())
}

pub spec fn has_both_mountings(cases: [Job], in_step: Job) -> Bool {
  (any case in cases { identical(case, in_step) })
    and in_step.turned() returns _
    and any case in cases { identical(case, in_step.turned()) }
}

pub fn Job.case(self, conditions: Conditions) -> Job {
  @cases().first_where(case => case.conditions == conditions)
    else panic("it's one of the job's cases")
}

// How far along the film a point is from the supply reel. Point 0 is that reel, the rollers follow,
// and the last point is the take-up reel.
pub fn Scanner.point_mm(self, point: Int) -> Int { @spans[..point].sum(span => span.length_mm) }
