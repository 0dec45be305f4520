// What tells apart the cases in which a job is tested.
import ./tolerance { Deviation, as_entered }

// How the reels start: in step, or with the take-up reel half a turn round.
pub type Mounting = in_step | turned

pub data Conditions { deviation: Deviation = as_entered, mounting: Mounting = :in_step }

// Such as "torque -5%, take-up reel half a turn round". It's empty for the job's first case.
pub fn Conditions.describe(self) -> Text {
  var parts = List<Text>()
  if @deviation != as_entered { parts.push(@deviation.describe()) }
  if @mounting is :turned { parts.push("take-up reel half a turn round") }
  parts.join(", ")
}

// Ends a message with these conditions in brackets, unless they're those of the job's first case.
pub fn Conditions.named_after(self, message: Str) -> Text {
  if self == Conditions {} { message } else { "{message} ({@describe()})" }
}
