import ./approval { Plan }
import ./job { Roller, Splice }
import ./plan { Flaw }
import ./samples { edited, with_min_fps, with_tolerances }
import ./tolerance { Tolerances }
import ./watch

test "each gain is printed beside its own name, and reads back exactly" (gains: Gains) {
  rows = gains_table(gains, 16).lines().map(line => line.words().list())
  expect rows.map(row => row[0])
    == ["supply_p", "supply_i", "takeup_p", "takeup_i", "arm_p", "ramp"]
  expect rows.filter_map(row => row[1].to_float())
    == [gains.supply_p, gains.supply_i, gains.takeup_p, gains.takeup_i, gains.arm_p, 16.0]
}

const sticky_report = """
  Accepted: 300 frames in 0:01:11, with 326 emergency stops tested.

  Controller gains
  supply_p  41.6  N per m/s
  supply_i   282  N per m
  takeup_p   127  N per m/s
  takeup_i  1520  N per m
  arm_p     8.12  m/s per m
  ramp         8  fps per s

  Speed plan
  first  last  fps
      1    36  0 to 24
     37    74  24
     75   110  24 to 3
    111   299  3        weak splice at 150
    300   300  3 to 0

  Tension
  span    running, N  stops and restarts, N  peak, % of limit
     1  0.93 to 0.96           0.92 to 0.96                62
     2  0.93 to 0.96           0.93 to 0.96                63
     3  0.95 to 0.96           0.95 to 0.97                63
     4  0.96 to 0.97           0.95 to 0.97                64
     5  0.96 to 0.99           0.93 to 1.00                65
     6  0.96 to 1.01           0.92 to 1.01                66

  The spring arm moves up to 0.4 mm from its middle, and has room for 20.

  """

test "the report on reels that friction holds still" {
  expect text(approval.approve(samples.sticky_reel(), samples.sticky_plan(), 0)) == sticky_report
}

// A few frames, on a scanner whose arm pulls with `tension_n`.
fn scrap(frames: Int, splices: [Splice], tension_n: F64 = 1.7) -> Job {
  edited(samples.short_reel(frames, splices), (edit entry) => {
    entry.scanner.arm.tension_n = tension_n
  })
}

fn report_on(reel: Job, rows: [(Int, Int, Int, Int)]) -> Text {
  gains = Gains { supply_p: 70.0, supply_i: 300.0, takeup_p: 70.0, takeup_i: 300.0, arm_p: 4.0 }
  text(
    approval.approve(reel, Plan { gains, ramp_fps_per_s: 16, segments: samples.segments(rows) }, 0)
  )
}

// The plan takes `edge` frames to speed up, and as many to slow down.
fn scrap_report(reel: Job, fps: Int, edge: Int) -> Text {
  steady_end = reel.frames - edge
  report_on(reel, [
    (1, edge, 0, fps),
    (edge + 1, steady_end, fps, fps),
    (steady_end + 1, reel.frames, fps, 0),
  ])
}

const stepped_report = """
  Accepted: 30 frames in 0:00:04, with 63 emergency stops tested.

  Controller gains
  supply_p   70  N per m/s
  supply_i  300  N per m
  takeup_p   70  N per m/s
  takeup_i  300  N per m
  arm_p       4  m/s per m
  ramp       16  fps per s

  Speed plan
  first  last  fps
      1     2  0 to 8
      3    28  8
     29    30  8 to 0

  Tension
  span    running, N  stops and restarts, N  peak, % of limit
     1  1.62 to 1.70           1.60 to 1.72                50
     2  1.65 to 1.73           1.64 to 1.73                50
     3  1.67 to 1.75           1.66 to 1.76                51
     4  1.68 to 1.81           1.66 to 1.82                61
     5  1.70 to 1.84           1.68 to 1.86                54

  The spring arm moves up to 0.4 mm from its middle, and has room for 30.

  """

test "the report counts the close stops of a splice with a step" {
  expect scrap_report(scrap(30, [Splice { frame: 20, step_mm: 0.4 }]), 8, 2) == stepped_report
}

const small_roller_report = """
  Accepted: 30 frames in 0:00:04, with 93 emergency stops tested.

  Controller gains
  supply_p   70  N per m/s
  supply_i  300  N per m
  takeup_p   70  N per m/s
  takeup_i  300  N per m
  arm_p       4  m/s per m
  ramp       16  fps per s

  Speed plan
  first  last  fps
      1     2  0 to 8
      3    28  8
     29    30  8 to 0

  Tension
  span    running, N  stops and restarts, N  peak, % of limit
     1  1.72 to 1.80           1.71 to 1.82                53
     2  1.75 to 1.83           1.75 to 1.84                53
     3  1.76 to 1.85           1.76 to 1.86                54
     4  1.78 to 1.91           1.76 to 1.93                65
     5  1.74 to 2.01           1.71 to 2.04                59

  The spring arm moves up to 0.4 mm from its middle, and has room for 30.

  """

test "a small roller gives that splice three stops to a frame" {
  reel = edited(samples.short_reel(30, [Splice { frame: 20, step_mm: 0.4 }]), (edit entry) => {
    entry.scanner.rollers[3] = Roller { diameter_mm: 20.0, inertia_g_cm2: 30.0, drag_n: 0.03 }
  })

  expect scrap_report(reel, 8, 2) == small_roller_report
}

const flush_report = """
  Accepted: 30 frames in 0:00:03, with 10 emergency stops tested.

  Controller gains
  supply_p   70  N per m/s
  supply_i  300  N per m
  takeup_p   70  N per m/s
  takeup_i  300  N per m
  arm_p       4  m/s per m
  ramp       16  fps per s

  Speed plan
  first  last  fps
      1     4  0 to 11
      5    26  11
     27    30  11 to 0

  Tension
  span    running, N  stops and restarts, N  peak, % of limit
     1  1.64 to 1.70           1.64 to 1.72                50
     2  1.68 to 1.70           1.68 to 1.70                49
     3  1.70 to 1.72           1.70 to 1.72                50
     4  1.70 to 1.76           1.71 to 1.76                59
     5  1.69 to 1.80           1.70 to 1.80                52

  The spring arm moves up to 0.3 mm from its middle, and has room for 30.

  """

test "an unmarked splice with no step gets no close stops" {
  expect scrap_report(scrap(30, [Splice { frame: 20, step_mm: 0.0 }]), 11, 4) == flush_report
}

const eight_extremes_report = """
  Accepted: 60 frames in 0:00:06, with 1,015 emergency stops tested.
  Tested as entered and at 8 extremes of the tolerances.

  Controller gains
  supply_p   70  N per m/s
  supply_i  300  N per m
  takeup_p   70  N per m/s
  takeup_i  300  N per m
  arm_p       4  m/s per m
  ramp       16  fps per s

  Speed plan
  first  last  fps
      1     4  0 to 11
      5    56  11       weak splice at 40
     57    60  11 to 0

  Tension
  span    running, N  stops and restarts, N  peak, % of limit
     1  1.63 to 1.70           1.62 to 1.73                67
     2  1.67 to 1.71           1.67 to 1.72                67
     3  1.69 to 1.73           1.68 to 1.74                67
     4  1.70 to 1.77           1.68 to 1.79                69
     5  1.69 to 1.81           1.67 to 1.83                71

  The spring arm moves up to 0.3 mm from its middle, and has room for 30.

  """

test "the report sums the stops of all the extremes, and gives the widest tensions" {
  set_time_limit(120s)
  splice = Splice { ..samples.weak_splice(40, 12), step_mm: 0.2 }
  tolerances = Tolerances { ..samples.rough, splice_frames: 8 }
  expect scrap_report(with_tolerances(scrap(60, [splice]), tolerances), 11, 4)
    == eight_extremes_report
}

test "with no extremes, there's no second line, and the count of stops keeps its comma" {
  reel = with_tolerances(scrap(30, []), Tolerances { splice_frames: each(0, 5) })
  outcome = Outcome { running: watch.Extremes(5), stopping: watch.Extremes(5), stop_count: 1015 }
  expect what_was_tested(reel, outcome) == "1,015 emergency stops tested.\n"
}

const one_extreme_report = """
  Accepted: 30 frames in 0:00:03, with 20 emergency stops tested.
  Tested as entered and at 1 extreme of the tolerances.

  Controller gains
  supply_p   70  N per m/s
  supply_i  300  N per m
  takeup_p   70  N per m/s
  takeup_i  300  N per m
  arm_p       4  m/s per m
  ramp       16  fps per s

  Speed plan
  first  last  fps
      1     4  0 to 11
      5    26  11
     27    30  11 to 0

  Tension
  span    running, N  stops and restarts, N  peak, % of limit
     1  1.54 to 1.60           1.54 to 1.62                47
     2  1.58 to 1.60           1.58 to 1.60                46
     3  1.60 to 1.62           1.60 to 1.62                47
     4  1.60 to 1.66           1.61 to 1.66                56
     5  1.59 to 1.70           1.60 to 1.70                49

  The spring arm moves up to 0.3 mm from its middle, and has room for 30.

  """

test "weaker motors alone are one extreme" {
  splice = Splice { frame: 20, step_mm: 0.0, tolerance_frames: 0 }
  tolerances = Tolerances { torque_percent: 50, splice_frames: 5 }
  expect scrap_report(with_tolerances(scrap(30, [splice], 1.6), tolerances), 11, 4)
    == one_extreme_report
}

const crossing_report = """
  Accepted: 30 frames in 0:00:03, with 142 emergency stops tested.
  Tested as entered and at 2 extremes of the tolerances.

  Controller gains
  supply_p   70  N per m/s
  supply_i  300  N per m
  takeup_p   70  N per m/s
  takeup_i  300  N per m
  arm_p       4  m/s per m
  ramp       16  fps per s

  Speed plan
  first  last  fps
      1     4  0 to 11
      5    26  11
     27    30  11 to 0

  Tension
  span    running, N  stops and restarts, N  peak, % of limit
     1  1.62 to 1.70           1.60 to 1.73                50
     2  1.66 to 1.72           1.66 to 1.73                50
     3  1.68 to 1.75           1.67 to 1.75                50
     4  1.69 to 1.80           1.66 to 1.80                60
     5  1.68 to 1.87           1.63 to 1.90                55

  The spring arm moves up to 0.4 mm from its middle, and has room for 30.

  """

test "splices that share a frame both act, and so do ones that pass each other" {
  splices = [
    Splice { frame: 3, step_mm: 0.3, tolerance_frames: 40 },
    Splice { frame: 6, step_mm: 0.3, tolerance_frames: 7 },
  ]
  expect scrap_report(scrap(30, splices), 11, 4) == crossing_report
}

// Its weak splice has no step, and bears 8 fps.
fn slipping_reel(frames: Int, logged: Int, splice_frames: Int) -> Job {
  splice = Splice { ..samples.weak_splice(logged, 8), step_mm: 0.0 }
  with_tolerances(scrap(frames, [splice]), Tolerances { splice_frames })
}

const just_slow_enough_report = """
  Accepted: 120 frames in 0:00:17, with 422 emergency stops tested.
  Tested as entered and at 2 extremes of the tolerances.

  Controller gains
  supply_p   70  N per m/s
  supply_i  300  N per m
  takeup_p   70  N per m/s
  takeup_i  300  N per m
  arm_p       4  m/s per m
  ramp       16  fps per s

  Speed plan
  first  last  fps
      1     4  0 to 10
      5    27  10
     28    29  10 to 6
     30    93  6        weak splice at 70
     94    95  6 to 10
     96   116  10
    117   120  10 to 0

  Tension
  span    running, N  stops and restarts, N  peak, % of limit
     1  1.65 to 1.74           1.64 to 1.74                66
     2  1.68 to 1.71           1.68 to 1.71                66
     3  1.69 to 1.72           1.69 to 1.72                67
     4  1.70 to 1.76           1.71 to 1.76                68
     5  1.70 to 1.80           1.69 to 1.80                70

  The spring arm moves up to 0.3 mm from its middle, and has room for 30.

  """

test "a plan that's slow for a weak splice's whole tolerance isn't for a frame more" {
  rows = [
    (1, 4, 0, 10),
    (5, 27, 10, 10),
    (28, 29, 10, 6),
    (30, 93, 6, 6),
    (94, 95, 6, 10),
    (96, 116, 10, 10),
    (117, 120, 10, 0),
  ]
  expect report_on(slipping_reel(120, 70, 10), rows) == just_slow_enough_report
  expect report_on(slipping_reel(120, 70, 11), rows) fails Flaw.fast_at_splice(70)
}

test "a plan that speeds up between a weak splice's early and late places has no report" {
  rows = [
    (1, 2, 0, 6),
    (3, 125, 6, 6),
    (126, 129, 6, 12),
    (130, 145, 12, 12),
    (146, 149, 12, 6),
    (150, 398, 6, 6),
    (399, 400, 6, 0),
  ]
  expect report_on(slipping_reel(400, 200, 100), rows) fails Flaw.fast_at_splice(200)
}

const dipping_report = """
  Accepted: 60 frames in 0:00:07, with 13 emergency stops tested.

  Controller gains
  supply_p   70  N per m/s
  supply_i  300  N per m
  takeup_p   70  N per m/s
  takeup_i  300  N per m
  arm_p       4  m/s per m
  ramp       16  fps per s

  Speed plan
  first  last  fps
      1     5  0 to 12
      6    20  12
     21    23  12 to 8
     24    37  8
     38    40  8 to 12
     41    55  12
     56    60  12 to 0

  Tension
  span    running, N  stops and restarts, N  peak, % of limit
     1  1.74 to 1.80           1.74 to 1.80                52
     2  1.78 to 1.80           1.78 to 1.80                52
     3  1.80 to 1.82           1.80 to 1.82                52
     4  1.80 to 1.86           1.80 to 1.86                63
     5  1.79 to 1.90           1.80 to 1.90                55

  The spring arm moves up to 0.3 mm from its middle, and has room for 30.

  """

test "a plan may dip to the scanner's lowest speed, and no lower" {
  rows = [
    (1, 5, 0, 12),
    (6, 20, 12, 12),
    (21, 23, 12, 8),
    (24, 37, 8, 8),
    (38, 40, 8, 12),
    (41, 55, 12, 12),
    (56, 60, 12, 0),
  ]
  expect report_on(with_min_fps(samples.short_reel(60), 8), rows) == dipping_report

  rough = with_tolerances(samples.short_reel(60), Tolerances { torque_percent: 10 })
  expect report_on(with_min_fps(rough, 9), rows) fails Flaw.too_slow(21)
}

const pausing_report = """
  Accepted: 30 frames in 0:00:04, with 11 emergency stops tested.

  Controller gains
  supply_p   70  N per m/s
  supply_i  300  N per m
  takeup_p   70  N per m/s
  takeup_i  300  N per m
  arm_p       4  m/s per m
  ramp       16  fps per s

  Speed plan
  first  last  fps
      1     4  0 to 11
      5    11  11
     12    15  11 to 0
     16    19  0 to 11
     20    26  11
     27    30  11 to 0

  Tension
  span    running, N  stops and restarts, N  peak, % of limit
     1  1.74 to 1.86           1.74 to 1.87                54
     2  1.78 to 1.83           1.78 to 1.83                53
     3  1.77 to 1.82           1.77 to 1.82                53
     4  1.73 to 1.87           1.72 to 1.87                63
     5  1.70 to 1.91           1.69 to 1.91                55

  The spring arm moves up to 0.3 mm from its middle, and has room for 30.

  """

test "a plan may only pause if the scanner has no lowest speed" {
  rows = [
    (1, 4, 0, 11),
    (5, 11, 11, 11),
    (12, 15, 11, 0),
    (16, 19, 0, 11),
    (20, 26, 11, 11),
    (27, 30, 11, 0),
  ]
  expect report_on(samples.short_reel(30), rows) == pausing_report
  expect report_on(with_min_fps(samples.short_reel(30), 1), rows) fails Flaw.too_slow(12)
}

test "the first segment has to reach the lowest speed by itself" {
  rows = [(1, 1, 0, 5), (2, 4, 5, 11), (5, 26, 11, 11), (27, 30, 11, 0)]
  expect report_on(with_min_fps(samples.short_reel(30), 6), rows) fails Flaw.too_slow(1)
}

const wobbling_report = """
  Accepted: 150 frames in 0:00:13, with 6 emergency stops tested.

  Controller gains
  supply_p   154  N per m/s
  supply_i  1490  N per m
  takeup_p   154  N per m/s
  takeup_i  1490  N per m
  arm_p     28.9  m/s per m
  ramp        16  fps per s

  Speed plan
  first  last  fps
      1     5  0 to 12
      6   145  12
    146   150  12 to 0

  Tension
  span    running, N  stops and restarts, N  peak, % of limit
     1  1.50 to 2.05           1.50 to 2.07                93
     2  1.53 to 2.07           1.53 to 2.08                93
     3  1.55 to 2.09           1.55 to 2.09                94
     4  1.58 to 2.12           1.58 to 2.12                95
     5  1.61 to 2.15           1.61 to 2.15                96

  The spring arm moves up to 0.6 mm from its middle, and has room for 30.

  """

test "the report has the widest tensions of both mountings, and counts each stop once" {
  approved = approval.approve(samples.wobbling_reel(), samples.wobbling_plan(12, 5), 0)
  expect text(approved) == wobbling_report
}

const last_splice_report = """
  Accepted: 16014 frames in 0:06:55, with 270 emergency stops tested.

  Controller gains
  supply_p  52.8  N per m/s
  supply_i   436  N per m
  takeup_p  52.8  N per m/s
  takeup_i   436  N per m
  arm_p      3.3  m/s per m
  ramp         8  fps per s

  Speed plan
  first   last  fps
      1    100  0 to 40
    101  15850  40
  15851  15948  40 to 6
  15949  16011  6
  16012  16014  6 to 0   weak splice at 16014

  Tension
  span    running, N  stops and restarts, N  peak, % of limit
     1  1.74 to 1.80           1.62 to 1.93                90
     2  1.78 to 1.80           1.60 to 1.85                88
     3  1.80 to 1.82           1.57 to 1.84                88
     4  1.80 to 1.85           1.53 to 1.86                90
     5  1.79 to 1.89           1.48 to 1.90                55

  The spring arm moves up to 14.6 mm from its middle, and has room for 30.

  """

test "a weak splice at the last frame doesn't limit the span that it never reaches" {
  set_time_limit(120s)
  sample = samples.newsreel()
  splices: List<Splice> = [samples.weak_splice(16_014, 8, max_tension_n: 2.08)]
  proposed = Plan {
    gains: Gains { supply_p: 52.8, supply_i: 436.0, takeup_p: 52.8, takeup_i: 436.0, arm_p: 3.3 },
    ramp_fps_per_s: 8,
    segments: samples.segments([
      (1, 100, 0, 40),
      (101, 15_850, 40, 40),
      (15_851, 15_948, 40, 6),
      (15_949, 16_011, 6, 6),
      (16_012, 16_014, 6, 0),
    ]),
  }

  reel = Job(job.Film { ..sample.film, splices }, sample.scanner)
  expect text(approval.approve(reel, proposed, 10)) == last_splice_report
}
