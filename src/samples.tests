// Jobs that the tests share.
import ./control { Gains }
import ./job { Film, Job, Splice, Weakness }
import ./plan { Segment }

pub const newsreel_json: Str = embed "../examples/newsreel.json"

pub fn newsreel() -> Job {
  job.parse(newsreel_json) catch e { panic("{e}") }
}

// The newsreel's scanner, with a shorter film.
pub fn short_reel(frames: Int, splices: [Splice] = []) -> Job {
  sample = newsreel()
  film = Film { ..sample.film, length: :frames(frames), splices: copy splices }
  Job(film, sample.scanner) catch e { panic("{e}") }
}

pub fn weak_splice(frame: Int, max_fps: Int, max_tension_n: F64 = 2.6) -> Splice {
  Splice { frame, weak: Weakness { max_fps, max_tension_n } }
}

// Each row is a first frame, a last frame, and the speeds from and to.
pub fn segments(rows: [(Int, Int, Int, Int)]) -> List<Segment> {
  rows.map(((first_frame, last_frame, from_fps, to_fps)) => {
    Segment { first_frame, last_frame, from_fps, to_fps }
  })
}

// Gains that suit the newsreel's scanner.
pub const fair_gains = Gains {
  supply_p: 80.0,
  supply_i: 800.0,
  takeup_p: 80.0,
  takeup_i: 800.0,
  arm_p: 5.0,
}

// Gains that let the film overshoot its speed after a restart. `tune` may well choose them.
pub const soft_gains = Gains {
  supply_p: 28.1,
  supply_i: 49.4,
  takeup_p: 28.1,
  takeup_i: 49.4,
  arm_p: 0.527,
}
