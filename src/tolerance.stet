// How far a job's real numbers may be from the ones that were entered.

pub type Percent = Int where 0 <= it <= 50
pub type FrameTolerance = Int where 0 <= it <= 1000

pub data Tolerances {
  thickness_percent: Percent = 0,     // Lower or higher.
  stiffness_percent: Percent = 0,     // Lower or higher.
  torque_percent: Percent = 0,        // Only lower, for both motors.
  splice_frames: FrameTolerance = 0,  // Earlier or later, for each splice that hasn't its own.
}

// A change of 0 leaves the value exactly as it was entered, which the arithmetic might not.
pub fn changed(value: F64, percent: Int) -> F64 {
  if percent == 0 { value } else { value * F64(100 + percent) / 100.0 }
}
