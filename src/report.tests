import ./samples { short_reel, with_tolerances }
import ./tolerance { Tolerances }
import ./watch

test "each gain is printed beside its own name, and reads back exactly" (gains: Gains) {
  rows = gains_table(gains, 16).lines().map(line => line.words().list())
  expect rows.map(row => row[0])
    == ["supply_p", "supply_i", "takeup_p", "takeup_i", "arm_p", "ramp"]
  expect rows.filter_map(row => row[1].to_float())
    == [gains.supply_p, gains.supply_i, gains.takeup_p, gains.takeup_i, gains.arm_p, 16.0]
}

const sticky_report = """
  Accepted: 300 frames in 0:01:11, with 326 emergency stops tested.

  Controller gains
  supply_p  41.6  N per m/s
  supply_i   282  N per m
  takeup_p   127  N per m/s
  takeup_i  1520  N per m
  arm_p     8.12  m/s per m
  ramp         8  fps per s

  Speed plan
  first  last  fps
      1    36  0 to 24
     37    74  24
     75   110  24 to 3
    111   299  3        weak splice at 150
    300   300  3 to 0

  Tension
  span    running, N  stops and restarts, N  peak, % of limit
     1  0.93 to 0.96           0.92 to 0.96                62
     2  0.93 to 0.96           0.93 to 0.96                63
     3  0.95 to 0.96           0.95 to 0.97                63
     4  0.96 to 0.97           0.95 to 0.97                64
     5  0.96 to 0.99           0.93 to 1.00                65
     6  0.96 to 1.01           0.92 to 1.01                66

  The spring arm moves up to 0.4 mm from its middle, and has room for 20.

  """

test "a report gives the time, the gains, the speeds, the tensions and the arm's travel" {
  expect text(approval.approve(samples.sticky_reel(), samples.sticky_plan(), 0)) == sticky_report
}

fn heading(tolerances: Tolerances) -> Text {
  outcome = Outcome { running: watch.Readings(5), stopping: watch.Readings(5), stop_count: 1015 }
  what_was_tested(with_tolerances(short_reel(30), tolerances), outcome)
}

test "with no extremes, there's no second line, and the count of stops has a comma" {
  expect heading(Tolerances { splice_frames: each(0, 5) }) == "1,015 emergency stops tested.\n"
}

test "the second line counts the extremes" {
  expect heading(Tolerances { torque_percent: 5 }).lines()[1]
    == "Tested as entered and at 1 extreme of the tolerances."
  expect heading(Tolerances { stiffness_percent: 5 }).lines()[1]
    == "Tested as entered and at 2 extremes of the tolerances."
}
