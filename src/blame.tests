import ./samples { short_reel }

// The first splice is on the path in frames 258 to 325, and its stops begin in frame 237.
test "a fault is blamed on the splices that it met, or whose stop it was, or else on the film" {
  reel = short_reel(600, [Splice { frame: 300 }, Splice { frame: 350 }])
  segments = samples.segments([(1, 18, 0, 24), (19, 582, 24, 24), (583, 600, 24, 0)])
  proposed = Plan { gains: samples.fair_gains, ramp_fps_per_s: 16, segments }
  cases: List<(trial.Phase, Int, Int, Int, Int)> = [
    (:running, 280, 280, 258, 325),
    (:running, 320, 320, 258, 375),
    (:restarting, 201, 280, 258, 325),
    (:stopping, 250, 260, 250, 325),
    (:restarting, 360, 380, 308, 380),
    (:running, 250, 250, 1, 600),
    (:stopping, 236, 240, 1, 600),
  ]
  for (phase, frame, harm_frame, first, last) in cases {
    fault = Fault { harm: :slack(1), phase, frame, harm_frame }
    expect blamed_zone(reel, proposed, fault) == Zone { first, last }
  }
}
