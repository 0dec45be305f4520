import ./samples { fair_gains, newsreel, short_reel, weak_splice }
import ./trial { Fault }

const settings = Settings { gains: fair_gains, ramp: 16, margin: 10 }

test "the top speed is the last safe one" {
  site = Site.at(newsreel(), 0)
  fps = site.top_speed(settings, 48).fps
  expect 1 < fps < 48
  expect site.try_speed(settings, fps) is not none and site.try_speed(settings, fps + 1) is none
  expect site.top_speed(settings, 20).fps == 20
}

test "a thick splice has to run slower than a thin one" {
  thin = Site.of_splice(short_reel(300), Splice { frame: 150, step_mm: 0.1 })
  thick = Site.of_splice(short_reel(300), Splice { frame: 150, step_mm: 2.0 })
  expect thick.top_speed(settings, 40).fps < thin.top_speed(settings, 40).fps
}

test "a splice that can't bear the arm's tension has no safe speed" {
  site = Site.of_splice(short_reel(300), weak_splice(100, 4, max_tension_n: 1.7))
  expect site.top_speed(settings, 4) fails Fault { harm: :over_limit(1, _), frame: 62, .. }
}
