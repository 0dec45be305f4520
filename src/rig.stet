// The film path in motion. Each span is a lightly damped spring, between the reels and rollers that
// it runs over. All units are SI.
//
// A place on the film is its distance from the start of frame 1. Points are numbered from the
// supply reel, which is 0, so span `i` runs from point `i` to point `i + 1`.
import ./job { Job, Splice, are_in_order }
import ./reel { Pack, Reel, after_friction }

// How long the film's stretch lags behind its tension. It's a loss of 3% at 100 Hz, which is low
// for acetate, so that ringing isn't hidden.
const film_lag = 0.00005

// Short enough to follow a splice over a small roller, however soft the film is.
const longest_step = 0.00025

data Join {
  logged_frame: Int,
  place: F64,
  height: F64,
  max_tension: F64 where it > 0.0,
  max_speed: F64,
}

// What doesn't change during a run. The rigs that branch off to test stops all share one.
pub type Setup {
  pub readonly job: Job,
  pub readonly splices: List<Splice>,  // A probe has only some of the job's.
  joins: List<Join>,
  reach: F64 where 0.0 <= it <= 1.0,  // The largest roller's radius.
  pub readonly period: F64,           // Of the controller.
  pub readonly steps_per_period: Int where it >= 1,
  step: F64,
}
  claim @joins.size == @splices.size
  claim every at, join in @joins { stands_for(join, @splices[at], @job) }
  claim every later in 0..@joins.size {
    every earlier in 0..later { @joins[earlier].place <= @joins[later].place }
  }

spec fn place_of(splice: Splice, job: Job) -> F64 { F64(splice.frame - 1) * job.pitch() }

spec fn stands_for(join: Join, splice: Splice, job: Job) -> Bool {
  identical(join.place, place_of(splice, job))
    and if splice.weak is some(weak) { join.max_tension == weak.max_tension_n }
}

pub fn Setup.new(job: Job, splices: [Splice]) -> Setup {
  proved require are_in_order(splices)
  claim identical(result.job, job) and identical(result.splices[..], splices)

  joins = splices.map(splice => Join {
    logged_frame: splice.logged_frame(),
    place: F64(splice.frame - 1) * job.pitch(),
    height: splice.step_mm / 1000.0,
    max_tension: splice.weak?.max_tension_n else F64.infinity(),
    max_speed: splice.weak.map(weak => F64(weak.max_fps) * job.pitch()) else F64.infinity(),
  })

  widest_mm =
    job.scanner.rollers.map(roller => roller.diameter_mm).max() else panic("the arm has a roller")
  reach = widest_mm / 2000.0
  period = job.scanner.control_period_ms / 1000.0
  steps = (period / stable_step(job)).ceil().to_int() else panic("a job's numbers have ranges")
  Setup { job, splices, joins, reach, period, steps_per_period: steps, step: period / F64(steps) }
}

fn span_stiffness(job: Job, span: Int) -> F64 {
  job.film.stiffness_n * 1000.0 / F64(job.scanner.spans[span].length_mm)
}

// The mass that the film feels when it turns a roller.
fn roller_mass(roller: job.Roller) -> F64 {
  radius = roller.diameter_mm / 2000.0
  roller.inertia_g_cm2 * 1e-7 / (radius * radius)
}

// A step that follows the fastest vibration of the path. No span touches more than three moving
// parts, which bounds that vibration by each part's mass and the spans beside it.
fn stable_step(job: Job) -> F64 {
  scanner = job.scanner
  (supply_mass, _) = Pack(scanner.supply, job.film).mass_range(job.length())
  (takeup_mass, _) = Pack(scanner.takeup, job.film).mass_range(job.length())
  var stiffest = max(
    span_stiffness(job, 0) / supply_mass,
    span_stiffness(job, scanner.rollers.size) / takeup_mass,
  )
  arm_mass = scanner.arm.mass_g / 1000.0
  for at, roller in scanner.rollers {
    beside = span_stiffness(job, at) + span_stiffness(job, at + 1)
    stiffest = max(stiffest, beside / roller_mass(roller))
    if at + 1 == scanner.arm.roller {
      stiffest = max(stiffest, (beside + scanner.arm.spring_n_per_m) / arm_mass)
    }
  }

  frequency = (3.0 * stiffest).sqrt()
  damping = film_lag * frequency * frequency + scanner.arm.damping_n_s_per_m / arm_mass
  min(longest_step, 1.0 / max(frequency, damping))
}

// A reel or a roller, as the film meets it.
pub data Point {
  laced_place: F64,
  place: F64,        // Of the film that's here now.
  lift: F64 = 0.0,   // How much longer the arm or a splice makes the span on each side.
  slope: F64 = 0.0,  // How fast a splice's lift grows as the film moves on.
}

pub data Roller { mass: F64, drag: F64, speed: F64 = 0.0 }

pub data Span {
  stiffness: F64,
  laced_gap: F64 = 0.0,
  stretch: F64 = 0.0,  // Since it was laced.
  tension: F64,        // This is 0 or less when the span is slack.
  limit: F64 = 0.0,    // It's worked out at each step, since weak splices come and go.
}

// How much faster than it allows a weak splice is crossing the rollers, which is usually negative.
pub data Excess { splice_frame: Int, speed: F64 }

pub type Rig {
  pub readonly supply: Reel,
  pub readonly takeup: Reel,
  points: List<Point>,
  rollers: List<Roller>,
  pub readonly spans: List<Span>,
  // From the middle of its travel. It's positive when the arm has taken up slack.
  pub readonly arm: F64 = 0.0,
  arm_speed: F64 = 0.0,
  pub readonly worst_excess: Excess? = none,
  start: F64,
  joins_wound: Size = 0,  // These are on the take-up reel.
}
  claim @points.size == @spans.size + 1

spec fn is_on_roller(points: [Point], job: Job, roller: Int, place: F64) -> Bool {
  0 <= roller < job.scanner.rollers.size
    and roller + 1 < points.size
    and (points[roller + 1].place - place).abs() < job.scanner.rollers[roller].diameter_mm / 2000.0
}

// The film at `place` is in this span, or on a roller beside it.
spec fn bears_on(points: [Point], job: Job, span: Int, place: F64) -> Bool {
  (0 <= span < points.size - 1 and points[span + 1].place <= place <= points[span].place)
    or is_on_roller(points, job, span - 1, place)
    or is_on_roller(points, job, span, place)
}

spec fn is_between_reels(points: [Point], place: F64) -> Bool {
  points.size > 0 and points[points.size - 1].place <= place <= points[0].place
}

spec fn is_within_usual_limits(job: Job, span: Int, tension: F64) -> Bool {
  0 <= span < job.scanner.spans.size
    and tension <= job.film.max_tension_n
    and if job.scanner.spans[span].max_tension_n is some(own) { tension <= own }
}

// This tension in this span is within the film's limit, the span's own, and that of each weak
// splice that bears on the span and isn't wound on a reel.
pub spec fn Rig.allows(self, setup: Setup, span: Int, tension: F64) -> Bool {
  job = setup.job
  is_within_usual_limits(job, span, tension) and every splice in setup.splices {
    place = place_of(splice, job)
    if splice.weak is some(weak)
        and is_between_reels(@points, place)
        and bears_on(@points, job, span, place) {
      tension <= weak.max_tension_n
    }
  }
}

// The leader and the trailer run like the film, but aren't counted in either pack.
fn wound_on_takeup(job: Job, position: F64) -> F64 { position.clamp(0.0, job.length()) }

// A rig at rest and at the arm's tension, with the film's place `start` in the gate.
pub fn Rig.new(setup: Setup, start: F64) -> Rig {
  claim result.spans.size == setup.job.scanner.spans.size

  job = setup.job
  scanner = job.scanner
  tension = scanner.arm.tension_n
  wound = wound_on_takeup(job, start)
  is_turned = job.conditions.mounting is :turned
  var rig = Rig {
    supply: Reel(scanner.supply, job.film, job.length() - wound, tension, setup.step),
    takeup: Reel(scanner.takeup, job.film, wound, -tension, setup.step, is_turned),
    points: List.filled_by(scanner.spans.size + 1, point => {
      place = start + F64(scanner.gate_mm - scanner.point_mm(point)) / 1000.0
      Point { laced_place: place, place }
    }),
    rollers: scanner.rollers.map(roller => Roller {
      mass: roller_mass(roller),
      drag: roller.drag_n,
    }),
    spans: List.filled_by(scanner.spans.size, span => {
      Span { stiffness: span_stiffness(job, span), tension }
    }),
    start,
  }

  // A splice may have been laced over a roller, which doesn't stretch anything.
  rig.feel_path(setup)
  for at in 0..rig.spans.size { rig.spans[at].laced_gap = rig.gap(at) }
  rig
}

// The place in the gate, by the take-up reel's encoder.
pub fn Rig.position(self) -> F64 { @start + @takeup.travel }

// The mass that the film feels when it turns every roller.
pub fn Rig.rollers_mass(self) -> F64 { @rollers.sum(roller => roller.mass) }

// The packs change so slowly that once a control period is enough.
pub fn Rig.update_packs(edit self, setup: Setup) {
  wound = wound_on_takeup(setup.job, @position())
  @supply.set_wound(setup.job.length() - wound)
  @takeup.set_wound(wound)
}

// Advances by one step, with these torques demanded of the motors. Speeds are updated before
// places, which neither adds energy nor hides a vibration by draining it.
pub fn Rig.step(edit self, setup: Setup, supply_torque: F64, takeup_torque: F64) {
  claim every at, span in @spans { @allows(setup, at, span.limit) }

  step = setup.step
  last = @spans.size
  @supply.turn(supply_torque, @spans[0].tension, step)
  @takeup.turn(takeup_torque, -@spans[last - 1].tension, step)
  @points[0].place = @points[0].laced_place + @supply.film_passed()
  @points[last].place = @points[last].laced_place + @takeup.film_passed()

  for at, edit roller in @rollers {
    edit point = @points[at + 1]
    behind = @spans[at].tension
    ahead = @spans[at + 1].tension
    pull = ahead - behind - (ahead + behind) * point.slope
    speed_per_force = step / roller.mass
    driven = roller.speed + pull * speed_per_force
    roller.speed = after_friction(driven, roller.drag * speed_per_force)
    point.place += roller.speed * step
  }

  @move_arm(setup.job.scanner.arm, step)
  @feel_path(setup)

  lag_in_steps = film_lag / step
  for at in 0..last {
    stretch = @gap(at) - @spans[at].laced_gap
    edit span = @spans[at]
    felt = stretch + (stretch - span.stretch) * lag_in_steps
    span.tension = setup.job.scanner.arm.tension_n + span.stiffness * felt
    span.stretch = stretch
  }
}

// A span's path less the film that's in it, give or take a constant.
fn Rig.gap(self, span: Int) -> F64 {
  from = @points[span]
  to = @points[span + 1]
  from.lift + to.lift - (from.place - to.place)
}

fn Rig.move_arm(edit self, arm: job.Arm, step: F64) {
  spring = 2.0 * arm.tension_n - arm.spring_n_per_m * @arm - arm.damping_n_s_per_m * @arm_speed
  film = @spans[arm.roller - 1].tension + @spans[arm.roller].tension
  @arm_speed += (spring - film) * 1000.0 / arm.mass_g * step
  @arm += @arm_speed * step
}

// Applies the arm, and each splice that's on the path.
fn Rig.feel_path(edit self, setup: Setup) {
  claim every at, span in @spans { @allows(setup, at, span.limit) }

  for edit point in @points {
    point.lift = 0.0
    point.slope = 0.0
  }

  @points[setup.job.scanner.arm.roller].lift = @arm
  @worst_excess = none
  (first, end) = joins_on_path(setup, @points, @joins_wound)
  @joins_wound = first
  joins = setup.joins[first..end]
  for join in joins { @feel(setup.job, join) }
  for at, edit span in @spans { span.limit = span_limit(setup.job, @points, joins, at) }
}

// The range of joins that are between the reels, or so near that they may be on a roller. The
// search starts from `guess`.
fn joins_on_path(setup: Setup, points: [Point], guess: Size) -> (Size, Size) {
  claim every at, join in setup.joins {
    if is_between_reels(points, join.place) { result.0 <= at < result.1 }
  }

  joins = setup.joins
  takeup_place = points[points.size - 1].place - setup.reach
  supply_place = points[0].place + setup.reach

  // The film can back up a little after a stop.
  var first = guess
  while first > 0 and joins[first - 1].place >= takeup_place { first -= 1 }
  while first < joins.size and joins[first].place < takeup_place { first += 1 }
  var end = first
  while end < joins.size and joins[end].place <= supply_place { end += 1 }
  (first, end)
}

fn span_limit(job: Job, points: [Point], joins: [Join], span: Int) -> F64 {
  claim is_within_usual_limits(job, span, result)
  claim every join in joins {
    if bears_on(points, job, span, join.place) { result <= join.max_tension }
  }

  var limit = job.film.max_tension_n
  if job.scanner.spans[span].max_tension_n is some(own) and own < limit { limit = own }
  rollers = job.scanner.rollers
  for at, join in joins {
    invariant is_within_usual_limits(job, span, limit)
    invariant every earlier in joins[..at] {
      if bears_on(points, job, span, earlier.place) { limit <= earlier.max_tension }
    }

    (from, to) = (points[span], points[span + 1])
    is_borne = to.place <= join.place <= from.place
      or (span > 0 and from.carries(join, rollers[span - 1]))
      or (span < rollers.size and to.carries(join, rollers[span]))
    if is_borne and join.max_tension < limit { limit = join.max_tension }
  }

  limit
}

// A splice climbs onto a roller and off it in a smooth bump, as long as the roller's diameter.
fn Point.carries(self, join: Join, roller: job.Roller) -> Bool {
  (@place - join.place).abs() < roller.diameter_mm / 2000.0
}

fn Rig.feel(edit self, job: Job, join: Join) {
  for at in 1..@rollers.size {
    if @points[at + 1].place <= join.place <= @points[at].place { @note_speed(at, join) }
  }

  for at, roller in job.scanner.rollers {
    if not @points[at + 1].carries(join, roller) { continue }
    radius = roller.diameter_mm / 2000.0
    along = (@points[at + 1].place - join.place) / radius
    bell = 1.0 - along * along
    @points[at + 1].lift += join.height / 2.0 * bell * bell * bell
    @points[at + 1].slope -= 3.0 * join.height * along * bell * bell / radius
    @note_speed(at, join)
  }
}

fn Rig.note_speed(edit self, roller: Int, join: Join) {
  speed = @rollers[roller].speed - join.max_speed
  if @worst_excess is some(worst) and worst.speed >= speed { return }
  @worst_excess = Excess { splice_frame: join.logged_frame, speed }
}
