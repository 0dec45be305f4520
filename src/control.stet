// The scanner's controller. Each reel has a speed loop, and the spring arm trims the supply reel's
// speed so as to bring itself back to the middle.
import ./reel { Reel }
import ./rig { Rig, Setup }

// The range has to hold the search's firmest gains for the heaviest reel and the quickest motor.
pub type Gain = F64 where 0.0 <= it <= 1e15

// The speed loops' gains give a force on the film, which the reel's radius turns into a torque.
// That lets one set of gains serve from an empty reel to a full one.
pub data Gains {
  supply_p: Gain,  // N per m/s
  supply_i: Gain,  // N per m
  takeup_p: Gain,  // N per m/s
  takeup_i: Gain,  // N per m
  arm_p: Gain,     // m/s per m
}

type SpeedLoop { integral: F64 = 0.0 }

// The integral holds still while it would only ask more of a motor that has no more to give.
fn SpeedLoop.torque(
  edit self,
  reel: Reel,
  target: F64,
  hold: F64,
  p: Gain,
  i: Gain,
  period: F64,
) -> F64 {
  error = target - reel.speed()
  torque = (hold + p * error + i * @integral) * reel.radius
  if torque.abs() < reel.max_torque or torque * error < 0.0 { @integral += error * period }
  torque
}

pub type Controller { supply: SpeedLoop, takeup: SpeedLoop }

pub fn Controller.new() -> Controller { Controller { supply: SpeedLoop {}, takeup: SpeedLoop {} } }

pub spec fn Controller.is_unwound(self) -> Bool {
  @supply.integral == 0.0 and @takeup.integral == 0.0
}

// The supply and take-up torques for the next control period, to move the film at `speed` m/s.
// While that's 0, so are both integrals, or they'd wind up for as long as friction held a reel.
pub fn Controller.torques(
  edit self,
  setup: Setup,
  gains: Gains,
  rig: Rig,
  speed: F64,
) -> (F64, F64) {
  claim if speed == 0.0 { @is_unwound() }

  tension = setup.job.scanner.arm.tension_n
  trimmed = speed - gains.arm_p * rig.arm
  if speed == 0.0 { self = Controller() }
  torques = (
    @supply.torque(rig.supply, trimmed, -tension, gains.supply_p, gains.supply_i, setup.period),
    @takeup.torque(rig.takeup, speed, tension, gains.takeup_p, gains.takeup_i, setup.period),
  )
  if speed == 0.0 { self = Controller() }  // Nor does this period's error count.
  torques
}

// How long the slower reel takes to stop swinging about a new speed, in seconds. A speed loop damps
// its load like a dashpot of `p`, so a swing dies away in 2 m / p, and this is six times that. It's
// infinite if a reel has no such gain.
pub fn Gains.settling_time(self, rig: Rig) -> F64 {
  rollers = rig.rollers_mass()
  12.0 * max((rig.supply.mass() + rollers) / @supply_p, (rig.takeup.mass() + rollers) / @takeup_p)
}
