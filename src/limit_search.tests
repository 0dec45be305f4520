import ./samples {
  edited, fair_settings, quick_reel, short_reel, weak_splice, with_min_fps, with_tolerances,
}
import ./tolerance { Tolerances }

test "the probes allow for weaker motors" {
  set_time_limit(240s)
  reel = with_tolerances(samples.newsreel(), Tolerances { torque_percent: 50 })
  weaker = edited(samples.newsreel(), (edit entry) => entry.set_torques(0.3))
  limits = section_limits(reel, fair_settings)
  expect limits == section_limits(weaker, fair_settings)
  expect limits.by_frame[0] < section_limits(samples.newsreel(), fair_settings).by_frame[0]
}

test "the probes keep nothing in hand if that would take them below the lowest speed" {
  fps = Site.at(samples.newsreel(), 0).top_speed(fair_settings, 48).fps
  expect section_limits(samples.newsreel(), fair_settings).by_frame[0] < fps
  expect section_limits(with_min_fps(samples.newsreel(), fps), fair_settings).by_frame[0] == fps
}

test "the probes slow a weak splice whose restarts overshoot, before the whole plan is tried" {
  reel = short_reel(600, [Splice { ..weak_splice(300, 8), step_mm: 0.5 }])
  settings = Settings { gains: samples.soft_gains, ramp: 16, margin: 0 }
  splice = reel.film.splices[0]
  expect Site.of_splice(reel, splice).top_speed(settings, 8).fps == 8
  limits = Limits(600, 48)
  expect splice_limit(reel, settings, limits, splice, :without_close_stops)?.1 == 8
  expect splice_limit(reel, settings, limits, splice, :with_close_stops)?.1 == 7
}

test "a weak splice is slowed for wherever it may be, even if its logged place is slow already" {
  reel = quick_reel(600, [Splice { ..weak_splice(300, 8), step_mm: 0.0, tolerance_frames: 100 }])
  var limits = Limits(600, 16)
  limits.lower(Zone { first: 200, last: 400 }, each(16, 6))

  // As it's logged, the splice is on the path in frames 258 to 325.
  expect splice_limit(reel, fair_settings, limits, reel.film.splices[0], :without_close_stops)
    == (Zone { first: 158, last: 425 }, 8)
}

// At the rollers, the splice may be in frames 220 to 363.
test "a thick splice is slowed for wherever it may be, as much as the stiffest film needs" {
  set_time_limit(240s)
  sample = short_reel(600, [Splice { frame: 300, step_mm: 2.0 }])
  exact = edited(sample, (edit entry) => { entry.scanner.max_fps = 32 })
  reel = with_tolerances(exact, Tolerances { stiffness_percent: 50, splice_frames: 50 })
  limits = probe_limits(reel, fair_settings, :without_close_stops).by_frame
  slowed = limits[300]
  expect slowed < probe_limits(exact, fair_settings, :without_close_stops).by_frame[300]
  expect limits[219..363].all(fps => fps == slowed)
  expect limits[..190].all(fps => fps == 32) and limits[375..].all(fps => fps == 32)
}
