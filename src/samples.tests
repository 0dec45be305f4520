// Jobs that the tests share.
import ./job { Film, Job, Splice, Weakness }

pub const newsreel_json: Str = embed "../examples/newsreel.json"

pub fn newsreel() -> Job {
  job.parse(newsreel_json) catch e { panic("{e}") }
}

// The newsreel's scanner, with a shorter film.
pub fn short_reel(frames: Int, splices: [Splice] = []) -> Job {
  sample = newsreel()
  film = Film { ..sample.film, length: :frames(frames), splices: copy splices }
  Job(film, sample.scanner) catch e { panic("{e}") }
}

pub fn weak_splice(frame: Int, max_fps: Int, max_tension_n: F64 = 2.6) -> Splice {
  Splice { frame, weak: Weakness { max_fps, max_tension_n } }
}
