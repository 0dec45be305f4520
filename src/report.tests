import ./approval { Plan }
import ./job { Roller, Splice }
import ./samples

test "each gain is printed beside its own name, and reads back exactly" (gains: Gains) {
  rows = gains_table(gains, 16).lines().map(line => line.words().list())
  expect rows.map(row => row[0])
    == ["supply_p", "supply_i", "takeup_p", "takeup_i", "arm_p", "ramp"]
  expect rows.filter_map(row => row[1].to_float())
    == [gains.supply_p, gains.supply_i, gains.takeup_p, gains.takeup_i, gains.arm_p, 16.0]
}

const sticky_report = """
  Accepted: 300 frames in 0:01:11, with 326 emergency stops tested.

  Controller gains
  supply_p  41.6  N per m/s
  supply_i   282  N per m
  takeup_p   127  N per m/s
  takeup_i  1520  N per m
  arm_p     8.12  m/s per m
  ramp         8  fps per s

  Speed plan
  first  last  fps
      1    36  0 to 24
     37    74  24
     75   110  24 to 3
    111   299  3        weak splice at 150
    300   300  3 to 0

  Tension
  span    running, N  stops and restarts, N  peak, % of limit
     1  0.93 to 0.96           0.92 to 0.96                62
     2  0.93 to 0.96           0.93 to 0.96                63
     3  0.95 to 0.96           0.95 to 0.97                63
     4  0.96 to 0.97           0.95 to 0.97                64
     5  0.96 to 0.99           0.93 to 1.00                65
     6  0.96 to 1.01           0.92 to 1.01                66

  The spring arm moves up to 0.4 mm from its middle, and has room for 20.

  """

test "the report on reels that friction holds still" {
  expect text(approval.approve(samples.sticky_reel(), samples.sticky_plan(), 0)) == sticky_report
}

// Thirty frames, with a splice that isn't marked weak.
fn scrap(step_mm: F64, tension_n: F64) -> Job {
  sample = samples.short_reel(30, [Splice { frame: 20, step_mm }])
  var scanner = copy sample.scanner
  scanner.arm.tension_n = tension_n
  Job(sample.film, scanner)
}

// The plan takes `edge` frames to speed up, and as many to slow down.
fn scrap_report(reel: Job, fps: Int, edge: Int) -> Text {
  gains = Gains { supply_p: 70.0, supply_i: 300.0, takeup_p: 70.0, takeup_i: 300.0, arm_p: 4.0 }
  segments =
    samples.segments([(1, edge, 0, fps), (edge + 1, 30 - edge, fps, fps), (31 - edge, 30, fps, 0)])
  text(approval.approve(reel, Plan { gains, ramp_fps_per_s: 16, segments }, 0))
}

const stepped_report = """
  Accepted: 30 frames in 0:00:04, with 63 emergency stops tested.

  Controller gains
  supply_p   70  N per m/s
  supply_i  300  N per m
  takeup_p   70  N per m/s
  takeup_i  300  N per m
  arm_p       4  m/s per m
  ramp       16  fps per s

  Speed plan
  first  last  fps
      1     2  0 to 8
      3    28  8
     29    30  8 to 0

  Tension
  span    running, N  stops and restarts, N  peak, % of limit
     1  1.62 to 1.70           1.60 to 1.72                50
     2  1.65 to 1.73           1.64 to 1.73                50
     3  1.67 to 1.75           1.66 to 1.76                51
     4  1.68 to 1.80           1.66 to 1.82                61
     5  1.70 to 1.84           1.68 to 1.86                54

  The spring arm moves up to 0.3 mm from its middle, and has room for 30.

  """

test "the report counts the close stops of a splice with a step" {
  expect scrap_report(scrap(0.4, 1.7), 8, 2) == stepped_report
}

const small_roller_report = """
  Accepted: 30 frames in 0:00:04, with 93 emergency stops tested.

  Controller gains
  supply_p   70  N per m/s
  supply_i  300  N per m
  takeup_p   70  N per m/s
  takeup_i  300  N per m
  arm_p       4  m/s per m
  ramp       16  fps per s

  Speed plan
  first  last  fps
      1     2  0 to 8
      3    28  8
     29    30  8 to 0

  Tension
  span    running, N  stops and restarts, N  peak, % of limit
     1  1.72 to 1.80           1.71 to 1.82                53
     2  1.75 to 1.83           1.75 to 1.84                53
     3  1.77 to 1.85           1.76 to 1.86                54
     4  1.78 to 1.91           1.76 to 1.93                65
     5  1.74 to 2.01           1.71 to 2.04                59

  The spring arm moves up to 0.3 mm from its middle, and has room for 30.

  """

test "a small roller gives that splice three stops to a frame" {
  sample = scrap(0.4, 1.8)
  var scanner = copy sample.scanner
  scanner.rollers[3] = Roller { diameter_mm: 20.0, inertia_g_cm2: 30.0, drag_n: 0.03 }
  expect scrap_report(Job(sample.film, scanner), 8, 2) == small_roller_report
}

const flush_report = """
  Accepted: 30 frames in 0:00:03, with 10 emergency stops tested.

  Controller gains
  supply_p   70  N per m/s
  supply_i  300  N per m
  takeup_p   70  N per m/s
  takeup_i  300  N per m
  arm_p       4  m/s per m
  ramp       16  fps per s

  Speed plan
  first  last  fps
      1     4  0 to 11
      5    26  11
     27    30  11 to 0

  Tension
  span    running, N  stops and restarts, N  peak, % of limit
     1  1.64 to 1.70           1.64 to 1.69                49
     2  1.68 to 1.70           1.68 to 1.70                49
     3  1.70 to 1.72           1.70 to 1.72                50
     4  1.70 to 1.76           1.71 to 1.76                59
     5  1.69 to 1.80           1.70 to 1.80                52

  The spring arm moves up to 0.2 mm from its middle, and has room for 30.

  """

test "an unmarked splice with no step gets no close stops" {
  expect scrap_report(scrap(0.0, 1.7), 11, 4) == flush_report
}
