// How far a job's real numbers may be from the ones that were entered.

pub type Percent = Int where 0 <= it <= 50
pub type FrameTolerance = Int where 0 <= it <= 1000

pub data Tolerances {
  thickness_percent: Percent = 0,     // Lower or higher.
  stiffness_percent: Percent = 0,     // Lower or higher.
  torque_percent: Percent = 0,        // Only lower, for both motors.
  splice_frames: FrameTolerance = 0,  // Earlier or later, for each splice that hasn't its own.
}

pub type Change = Int where -50 <= it <= 50
pub type Shift = as_logged | early | late

// One way for the real numbers to differ from the entered ones. By default, they don't.
pub data Deviation {
  thickness_percent: Change = 0,
  stiffness_percent: Change = 0,
  torque_percent: Change = 0,
  splices: Shift = :as_logged,
}

pub const as_entered = Deviation {}

// Such as "thickness +15%, splices early".
pub fn Deviation.describe(self) -> Text {
  var parts = List<Text>()
  for (name, percent) in [
    ("thickness", @thickness_percent),
    ("stiffness", @stiffness_percent),
    ("torque", @torque_percent),
  ] {
    if percent > 0 { parts.push("{name} +{percent}%") }
    if percent < 0 { parts.push("{name} {percent}%") }
  }

  if @splices is not :as_logged { parts.push("splices {@splices.name}") }
  parts.join(", ")
}

// It takes one end of each tolerance that's above 0, and there's at least one of those.
pub spec fn Tolerances.has_extreme(self, splices_count: Bool, deviation: Deviation) -> Bool {
  deviation.thickness_percent.abs() == @thickness_percent
    and deviation.stiffness_percent.abs() == @stiffness_percent
    and deviation.torque_percent == -@torque_percent
    and (deviation.splices is not :as_logged) == splices_count
    and (@thickness_percent > 0 or @stiffness_percent > 0 or @torque_percent > 0 or splices_count)
}

// `splices_count` says whether any splice has a tolerance above 0.
pub fn Tolerances.extremes(self, splices_count: Bool) -> List<Deviation> {
  claim every deviation: Deviation {
    result.has(deviation) == @has_extreme(splices_count, deviation)
  }

  shifts: List<Shift> = if splices_count { [:early, :late] } else { [:as_logged] }
  torque_percent = -@torque_percent
  var all = List<Deviation>()
  for thickness_percent in ends(@thickness_percent) {
    for stiffness_percent in ends(@stiffness_percent) {
      for splices in shifts {
        all.push(Deviation { thickness_percent, stiffness_percent, torque_percent, splices })
      }
    }
  }

  all.filter(deviation => deviation != as_entered)
}

fn ends(percent: Percent) -> List<Change> {
  if percent == 0 { [0] } else { [-percent, percent] }
}

// A change of 0 leaves the value exactly as it was entered, which the arithmetic might not.
pub fn changed(value: F64, percent: Int) -> F64 {
  if percent == 0 { value } else { value * F64(100 + percent) / 100.0 }
}
