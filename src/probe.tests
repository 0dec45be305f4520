import ./job { Film, Scanner }
import ./samples { fair_settings, newsreel, short_reel, weak_splice, with_min_fps }
import ./trial { Fault }

test "the top speed is the last safe one" {
  site = Site.at(newsreel(), 0)
  fps = site.top_speed(fair_settings, 48).fps
  expect 1 < fps < 48
  expect site.try_speed(fair_settings, fps) is not none
    and site.try_speed(fair_settings, fps + 1) is none
  expect site.top_speed(fair_settings, 20).fps == 20
}

test "the scanner's lowest speed is tried itself, and nothing slower" {
  fps = Site.at(newsreel(), 0).top_speed(fair_settings, 48).fps
  expect Site.at(with_min_fps(newsreel(), fps), 0).top_speed(fair_settings, 48).fps == fps
  expect Site.at(with_min_fps(newsreel(), fps + 1), 0).top_speed(fair_settings, 48) fails Fault {
    ..,
  }
}

test "a thick splice has to run slower than a thin one" {
  thin = Site.of_splice(short_reel(300), Splice { frame: 150, step_mm: 0.1 })
  thick = Site.of_splice(short_reel(300), Splice { frame: 150, step_mm: 2.0 })
  expect thick.top_speed(fair_settings, 40).fps < thin.top_speed(fair_settings, 40).fps
}

test "a splice that can't bear the arm's tension has no safe speed" {
  site = Site.of_splice(short_reel(300), weak_splice(100, 4, max_tension_n: 1.7))
  expect site.top_speed(fair_settings, 4) fails Fault { harm: :over_limit(1, _), frame: 62, .. }
}

// The film is too frail for the arm, so that the probe ends at its first step.
test "the longest probe fits the longest path that a scanner can have" {
  sample = short_reel(300, [Splice { frame: 150 }])
  film = Film { ..sample.film, gauge: :standard_8, shrinkage_percent: 10.0, max_tension_n: 1.0 }
  scanner = Scanner {
    ..sample.scanner,
    emergency_stop_s: 10.0,
    spans: List.filled(job.max_rollers + 1, job.Span { length_mm: 5000, max_tension_n: none }),
    rollers: List.filled(job.max_rollers, sample.scanner.rollers[0]),
  }

  site = Site.of_splice(Job(film, scanner), film.splices[0])
  expect site.run(Settings { ..fair_settings, ramp: 1 }, 240) fails Fault {
    harm: :over_limit(1, _),
    ..,
  }
}

// At this ramp, it takes 72 frames to reach 48 fps.
test "plain film at either end is probed where a plan would be up to speed" {
  sample = short_reel(600)
  reel = Job(sample.film, Scanner { ..sample.scanner, emergency_stop_s: 0.02 })
  (position, frame) = each((0, 83), (300, 301), (600, 519))
  expect Site.at(reel, position).run(fair_settings, 48) fails Fault {
    phase: :stopping,
    frame: found,
    ..,
  } and found == frame
}
