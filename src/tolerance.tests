fn names(tolerances: Tolerances, splices_count: Bool) -> List<Text> {
  tolerances.extremes(splices_count).map(extreme => extreme.describe())
}

test "the extremes are every combination of the tolerances' ends" {
  tolerances = Tolerances { thickness_percent: 15, stiffness_percent: 30, torque_percent: 10 }
  expect names(tolerances, true) == [
    "thickness -15%, stiffness -30%, torque -10%, splices early",
    "thickness -15%, stiffness -30%, torque -10%, splices late",
    "thickness -15%, stiffness +30%, torque -10%, splices early",
    "thickness -15%, stiffness +30%, torque -10%, splices late",
    "thickness +15%, stiffness -30%, torque -10%, splices early",
    "thickness +15%, stiffness -30%, torque -10%, splices late",
    "thickness +15%, stiffness +30%, torque -10%, splices early",
    "thickness +15%, stiffness +30%, torque -10%, splices late",
  ]
}

test "a tolerance of 0 has no ends, and isn't named" {
  expect names(Tolerances {}, false).is_empty()
  expect names(Tolerances {}, true) == ["splices early", "splices late"]
  expect names(Tolerances { torque_percent: 1 }, false) == ["torque -1%"]
  expect names(Tolerances { stiffness_percent: 50 }, false) == ["stiffness -50%", "stiffness +50%"]
}
