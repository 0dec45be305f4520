// Chooses controller gains, by probing a spread of designs at the start, middle and end of the
// film, in each of the job's cases.
import parallel
import ./control { Gains }
import ./job { Drive, Job, Ramp, RunningFps, Splice }
import ./probe { Settings, Site, can_probe }
import ./reel { Pack }
import ./trial { Fault, Outcome }
import ./watch { Margin }

// Calm speed loops are well damped. Firm ones ring more, but a light reel on a slow motor may need
// them to overcome its friction.
pub type Temper = calm | firm

// Each list begins with its most moderate value, which `moderate_gains` relies on.
//
// A speed loop's bandwidth, as a share of what its motor's lag and the control period allow.
table bandwidth_shares(temper: Temper) -> List<F64> {
  :calm => [0.25, 0.5, 0.1]
  :firm => [1.0, 2.0]
}

// Where the integral takes over, and how fast the arm is brought back, as shares of that bandwidth.
const integral_shares = [0.25, 0.1]
const arm_shares = [0.05, 0.15, 0.015]

// Gains are rounded before they're tested, so that the ones that are printed are exact.
fn three_digits(value: F64) -> F64 {
  exponent = (value.log10().floor().to_int() else panic("a gain is positive and finite")) - 2
  digits = (value / 10.0.powi(exponent)).round().to_int() else panic("it has three digits")
  F64.from_decimal(digits, exponent)
}

// A speed loop's proportional gain, which its lightest load limits, and the bandwidth that this
// leaves it with its heaviest.
fn speed_loop(job: Job, drive: Drive, share: F64) -> (F64, F64) {
  (lightest, heaviest) = Pack(drive, job.film).mass_range(job.length())
  gain = lightest * share * 1000.0 / (drive.lag_ms + job.scanner.control_period_ms)
  (gain, gain / heaviest)
}

fn designs(job: Job, temper: Temper) -> List<Gains> {
  var all = List<Gains>()
  for bandwidth_share in bandwidth_shares(temper) {
    (supply_p, supply_bandwidth) = speed_loop(job, job.scanner.supply, bandwidth_share)
    (takeup_p, takeup_bandwidth) = speed_loop(job, job.scanner.takeup, bandwidth_share)
    for integral_share in integral_shares {
      for arm_share in arm_shares {
        all.push(Gains {
          supply_p: three_digits(supply_p),
          supply_i: three_digits(supply_p * supply_bandwidth * integral_share),
          takeup_p: three_digits(takeup_p),
          takeup_i: three_digits(takeup_p * takeup_bandwidth * integral_share),
          // The arm moves half as far as the film.
          arm_p: three_digits(2.0 * supply_bandwidth * arm_share),
        })
      }
    }
  }

  all
}

// The design to fall back on when the probes can't choose one.
pub fn moderate_gains(job: Job) -> Gains { designs(job, :calm)[0] }

// `seconds` is an estimate of the whole scan's time.
data Choice { settings: Settings, seconds: F64, disturbance: F64 = 0.0 }

// How much of the arm's travel a trial used, plus how far the tension strayed from the arm's.
fn disturbance(job: Job, outcome: Outcome) -> F64 {
  arm = job.scanner.arm
  var readings = outcome.running, stray = 0.0
  readings.include(outcome.stopping)
  for span in readings.spans {
    stray = max(stray, max(span.highest - arm.tension_n, arm.tension_n - span.lowest))
  }

  stray / arm.tension_n + readings.arm * 2000.0 / F64(arm.travel_mm)
}

fn frailest_splice(job: Job) -> Splice? {
  weak = job.film.splices.filter(splice => splice.weak is not none and can_probe(job, splice))
  weak.min_by(splice => splice.weak?.max_tension_n else F64.infinity())
}

fn plain_sites(job: Job) -> List<Site> {
  [0, job.frames / 2, job.frames].map(position => Site.at(job, position))
}

// How long the site takes at its top speed.
fn seconds_for(site: Site, settings: Settings, ceiling: RunningFps) -> F64 {
  F64(site.zone.last - site.zone.first + 1) / F64(site.top_speed(settings, ceiling).fps)
}

// Fails with a Fault if some part of the film isn't safe at any speed.
fn assess_case(job: Job, settings: Settings) -> Choice {
  var choice = Choice { settings, seconds: 0.0 }

  // This comes first because it's the likeliest to fail, and the quickest.
  if frailest_splice(job) is some(splice) {
    choice.seconds += seconds_for(Site.of_splice(job, splice), settings, job.allowed_fps(splice))
  }

  for site in plain_sites(job) {
    found = site.top_speed(settings, job.scanner.max_fps)

    // A short film has to start slowing before it's reached a high speed.
    fps = min(F64(found.fps), F64(job.frames * settings.ramp).sqrt())

    // Each weak splice calls for another slowing and speeding up.
    slowings = 1 + job.film.splices.count(splice => splice.weak is not none)
    choice.seconds += (F64(job.frames) / fps + F64(slowings) * fps / F64(settings.ramp)) / 3.0
    choice.disturbance = max(choice.disturbance, disturbance(job, found.outcome))
  }

  choice
}

// A design is only as quick and as gentle as it is in the worst of the job's cases. It also has to
// get past each of `obstacles`, which come first since they're the likeliest to fail.
fn assess(job: Job, settings: Settings, obstacles: [Site] = []) -> Choice {
  var delay = 0.0
  for site in obstacles { delay += seconds_for(site, settings, job.scanner.max_fps) }

  var worst = Choice { settings, seconds: 0.0 }
  for case in job.cases() {
    choice = assess_case(case, settings)
    worst.seconds = max(worst.seconds, choice.seconds + delay)
    worst.disturbance = max(worst.disturbance, choice.disturbance)
  }

  worst
}

// Whether a scanner that responds half as strongly could still run at half the speed. The softest
// gains are often the gentlest, but may only just keep the film to the plan.
fn leaves_room(job: Job, settings: Settings) -> Bool {
  gains = settings.gains
  halved = Gains {
    ..gains,
    supply_p: gains.supply_p / 2.0,
    supply_i: gains.supply_i / 2.0,
    takeup_p: gains.takeup_p / 2.0,
    takeup_i: gains.takeup_i / 2.0,
  }

  job.cases().flat_map(case => plain_sites(case)).all(site => {
    found = site.top_speed(settings, job.scanner.max_fps) catch _ { return false }
    site.try_speed(Settings { ..settings, gains: halved }, found.fps.ceil_div(2)) is not none
  })
}

// Of the designs that promise the quickest scan, the gentlest that leaves room, or else just the
// gentlest. It's none if no design is safe.
pub fn choose(
  job: Job,
  temper: Temper,
  ramp: Ramp,
  margin: Margin,
  obstacles: [Site] = [],
) -> Gains? {
  all = designs(job, temper).map(gains => Settings { gains, ramp, margin })
  choices =
    parallel.map(all, settings => try_assess(job, settings, obstacles)).filter_map(choice => choice)
  ranked = choices.sorted_by(choice => (choice.seconds, choice.disturbance))
  best = try ranked.first()
  roomy = ranked.first_where(
    choice => choice.seconds == best.seconds and leaves_room(job, choice.settings)
  )
  (roomy else best).settings.gains
}

fn try_assess(job: Job, settings: Settings, obstacles: [Site]) -> Choice? {
  assess(job, settings, obstacles) catch _ { return none }
}

// What these settings come to at the lowest speed, if some part of the film is safe at none.
pub fn probed_fault(job: Job, settings: Settings) -> Fault? {
  _ = assess(job, settings) catch fault { return fault }
  none
}
