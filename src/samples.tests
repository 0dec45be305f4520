// Jobs that the tests share.
import json { Json }
import ./approval { Approved, Plan }
import ./control { Gains }
import ./job { Arm, Drive, Film, Job, Roller, Scanner, Span, Splice, Weakness }
import ./plan { Segment }
import ./probe { Settings }
import ./report
import ./tolerance { Tolerances }

pub const newsreel_json: Str = embed "../examples/newsreel.json"

const golden_files = embed "golden/"

// A whole report or saved plan, from the folder golden/.
pub fn golden(name: Str) -> Text {
  file = golden_files.first_where(((other, _)) => other == name) else panic("there's no {name}")
  file.1.utf8_lossy()
}

pub fn newsreel() -> Job {
  job.parse(newsreel_json) catch e { panic("{e}") }
}

// What the technician enters for a job.
pub data Entry { film: Film, scanner: Scanner, tolerances: Tolerances }

Entry is Json

fn Entry.new(sample: Job) -> Entry {
  Entry { film: sample.film, scanner: sample.scanner, tolerances: sample.tolerances }
}

pub fn job_json(sample: Job) -> Text { json.encode(Entry(sample)) }

// The same job, apart from what `change` does to it.
pub fn edited(sample: Job, change: fn(edit Entry)) -> Job {
  var entry = Entry(sample)
  change(edit entry)
  Job(entry.film, entry.scanner, entry.tolerances) catch e { panic("{e}") }
}

// Gives both motors this top torque.
pub fn Entry.set_torques(edit self, max_torque_nm: F64) {
  @scanner.supply.max_torque_nm = max_torque_nm
  @scanner.takeup.max_torque_nm = max_torque_nm
}

// The newsreel's scanner, with a shorter film.
pub fn short_reel(frames: Int, splices: [Splice] = []) -> Job {
  edited(newsreel(), (edit entry) => {
    entry.film.length = :frames(frames)
    entry.film.splices = splices
  })
}

// A soft film and a slow scanner make the simulation quick.
pub fn quick_reel(frames: Int, splices: [Splice] = []) -> Job {
  edited(short_reel(frames, splices), (edit entry) => {
    entry.film.stiffness_n = 2000.0
    entry.scanner.max_fps = 16
  })
}

pub const typical_tolerances = Tolerances {
  thickness_percent: 15,
  stiffness_percent: 30,
  torque_percent: 10,
  splice_frames: 32,
}

// `members` go inside the braces of "tolerances".
pub fn with_tolerances_json(source: Str, members: Str) -> Text {
  source.replace(`"scanner"`, `"tolerances": {` + members + `}, "scanner"`)
}

pub fn with_tolerances(sample: Job, tolerances: Tolerances) -> Job {
  edited(sample, (edit entry) => { entry.tolerances = tolerances })
}

pub fn with_min_fps(sample: Job, min_fps: Int) -> Job {
  edited(sample, (edit entry) => { entry.scanner.min_fps = min_fps })
}

pub fn with_min_fps_json(source: Str, value: Str) -> Text {
  source.replace(`"scanner": {`, `"scanner": {"min_fps": ` + value + ",")
}

pub fn weak_splice(frame: Int, max_fps: Int, max_tension_n: F64 = 2.6) -> Splice {
  Splice { frame, weak: Weakness { max_fps, max_tension_n } }
}

// Each row is a first frame, a last frame, and the speeds from and to.
pub fn segments(rows: [(Int, Int, Int, Int)]) -> List<Segment> {
  rows.map(((first_frame, last_frame, from_fps, to_fps)) => {
    Segment { first_frame, last_frame, from_fps, to_fps }
  })
}

// A whole film at `fps`, which takes `edge` frames to speed up and as many to slow down.
pub fn steady_segments(frames: Int, fps: Int, edge: Int) -> List<Segment> {
  steady_end = frames - edge
  segments([(1, edge, 0, fps), (edge + 1, steady_end, fps, fps), (steady_end + 1, frames, fps, 0)])
}

// Gains that suit the newsreel's scanner.
pub const fair_gains = Gains {
  supply_p: 80.0,
  supply_i: 800.0,
  takeup_p: 80.0,
  takeup_i: 800.0,
  arm_p: 5.0,
}

pub const fair_settings = Settings { gains: fair_gains, ramp: 16, margin: 10 }

// Gains that let the film overshoot its speed after a restart. `tune` may well choose them.
pub const soft_gains = Gains {
  supply_p: 28.1,
  supply_i: 49.4,
  takeup_p: 28.1,
  takeup_i: 49.4,
  arm_p: 0.527,
}

// Each row is a diameter, an inertia and a drag.
fn rollers(rows: [(F64, F64, F64)]) -> List<Roller> {
  rows.map(((diameter_mm, inertia_g_cm2, drag_n)) => Roller { diameter_mm, inertia_g_cm2, drag_n })
}

// A 16 mm film with a weak splice, on small reels that their bearings' friction can hold still.
pub fn sticky_reel() -> Job {
  film = Film {
    gauge: :sixteen,
    length: :frames(300),
    thickness_mm: 0.14,
    stiffness_n: 5755.0,
    shrinkage_percent: 1.9,
    max_tension_n: 1.74,
    splices: [weak_splice(150, 3, max_tension_n: 1.54)],
  }

  scanner = Scanner {
    max_fps: 24,
    max_ramp_fps_per_s: 16,
    emergency_stop_s: 0.56,
    control_period_ms: 1.0,
    gate_mm: 205,
    supply: Drive {
      core_diameter_mm: 50.0,
      inertia_kg_m2: 0.00096,
      max_torque_nm: 0.878,
      max_rpm: 600.0,
      lag_ms: 15.0,
      friction_nm: 0.0063,
      runout_mm: 0.239,
    },
    takeup: Drive {
      core_diameter_mm: 50.0,
      inertia_kg_m2: 0.00165,
      max_torque_nm: 1.046,
      max_rpm: 600.0,
      lag_ms: 8.0,
      friction_nm: 0.006,
      runout_mm: 0.354,
    },
    spans: [152, 255, 124, 350, 133, 257].map(length_mm => Span { length_mm, max_tension_n: none }),
    rollers: rollers([
      (40.0, 41.2, 0.0062),
      (30.0, 49.6, 0.0099),
      (30.0, 89.7, 0.0096),
      (30.0, 76.8, 0.0161),
      (30.0, 58.6, 0.0106),
    ]),
    arm: Arm {
      roller: 3,
      tension_n: 0.96,
      spring_n_per_m: 10.7,
      damping_n_s_per_m: 1.2,
      mass_g: 39.0,
      travel_mm: 40,
    },
  }

  Job(film, scanner) catch e { panic("{e}") }
}

pub fn sticky_plan() -> Plan {
  Plan {
    gains: Gains {
      supply_p: 41.6,
      supply_i: 282.0,
      takeup_p: 127.0,
      takeup_i: 1520.0,
      arm_p: 8.12,
    },
    ramp_fps_per_s: 8,
    segments: segments([
      (1, 36, 0, 24),
      (37, 74, 24, 24),
      (75, 110, 24, 3),
      (111, 299, 3, 3),
      (300, 300, 3, 0),
    ]),
  }
}

// A scanner with a hard ramp, and a thick splice at frame 300 that isn't marked weak.
fn jolting_reel(step_mm: F64) -> Job {
  sample = short_reel(600, [Splice { frame: 300, step_mm }])
  edited(sample, (edit entry) => { entry.scanner.max_ramp_fps_per_s = 60 })
}

// A restart can take its last span over the limit.
pub fn tight_reel() -> Job {
  edited(jolting_reel(0.3), (edit entry) => {
    entry.film.max_tension_n = 1.6
    entry.scanner.emergency_stop_s = 0.2
    entry.scanner.rollers =
      rollers([(40.0, 300.0, 0.03), (40.0, 120.0, 0.02), (40.0, 300.0, 0.03), (20.0, 150.0, 0.03)])
    entry.scanner.arm.tension_n = 0.8
    entry.scanner.arm.mass_g = 40.0
  })
}

// A restart can take its first span slack.
pub fn loose_reel() -> Job {
  edited(jolting_reel(0.8), (edit entry) => {
    entry.film.max_tension_n = 2.5
    entry.scanner.emergency_stop_s = 0.5
    entry.scanner.rollers =
      rollers([(30.0, 338.0, 0.03), (25.0, 234.0, 0.02), (25.0, 47.0, 0.03), (40.0, 120.0, 0.03)])
    entry.scanner.arm.tension_n = 1.0
  })
}

// A short film between like reels that are well off centre, with an arm too stiff to hide it.
pub fn wobbling_reel() -> Job {
  edited(short_reel(150), (edit entry) => {
    entry.film.max_tension_n = 2.25
    entry.scanner.supply.runout_mm = 2.0
    entry.scanner.takeup.runout_mm = 2.0
    entry.scanner.arm.spring_n_per_m = 1000.0
  })
}

// The whole of that film at `fps`, which it takes `edge` frames to reach.
pub fn wobbling_plan(fps: Int, edge: Int) -> Plan {
  Plan {
    gains: Gains {
      supply_p: 154.0,
      supply_i: 1490.0,
      takeup_p: 154.0,
      takeup_i: 1490.0,
      arm_p: 28.9,
    },
    ramp_fps_per_s: 16,
    segments: steady_segments(150, fps, edge),
  }
}

// A few frames, on a scanner whose arm pulls with `tension_n`.
pub fn scrap(frames: Int, splices: [Splice], tension_n: F64 = 1.7) -> Job {
  edited(short_reel(frames, splices), (edit entry) => { entry.scanner.arm.tension_n = tension_n })
}

// These speeds, with gains that suit a short film.
pub fn scrap_plan(take speeds: List<Segment>) -> Plan {
  gains = Gains { supply_p: 70.0, supply_i: 300.0, takeup_p: 70.0, takeup_i: 300.0, arm_p: 4.0 }
  Plan { gains, ramp_fps_per_s: 16, segments: speeds }
}

// Compares all that an approved plan's report shows with a file in golden/.
pub fn expect_report(approved: Approved, name: Str) { expect report.text(approved) == golden(name) }
