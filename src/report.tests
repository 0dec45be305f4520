test "each gain is printed beside its own name, and reads back exactly" (gains: Gains) {
  rows = gains_table(gains, 16).lines().map(line => line.words().list())
  expect rows.map(row => row[0])
    == ["supply_p", "supply_i", "takeup_p", "takeup_i", "arm_p", "ramp"]
  expect rows.filter_map(row => row[1].to_float())
    == [gains.supply_p, gains.supply_i, gains.takeup_p, gains.takeup_i, gains.arm_p, 16.0]
}
