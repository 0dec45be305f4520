// A motorized reel, whose radius and inertia change with the film on it. All units are SI.
import math { pi }
import ./job { Drive, Film }

pub type Pack {
  core_radius: F64,
  bare_inertia: F64,
  thickness: F64,
  mass_per_area: F64,  // Of the pack's flat side.
}

pub fn Pack.new(drive: Drive, film: Film) -> Pack {
  Pack {
    core_radius: drive.core_diameter_mm / 2000.0,
    bare_inertia: drive.inertia_kg_m2,
    thickness: film.thickness_mm / 1000.0,
    mass_per_area: film.density_kg_m3 * film.gauge.width_mm / 1000.0,
  }
}

// `wound` is the length of film on the reel.
pub fn Pack.radius(self, wound: F64) -> F64 {
  (@core_radius * @core_radius + @thickness * wound / pi).sqrt()
}

pub fn Pack.inertia(self, radius: F64) -> F64 {
  @bare_inertia + pi / 2.0 * @mass_per_area * (radius.powi(4) - @core_radius.powi(4))
}

// The least and the most mass that the film feels when it pulls on this reel, from empty to full.
// A part-full reel is often the lightest, since its leverage grows before its weight does.
pub fn Pack.mass_range(self, length: F64) -> (F64, F64) {
  var least = F64.infinity(), most = 0.0
  full_radius = @radius(length)
  for part in 0..=64 {
    radius = @core_radius + (full_radius - @core_radius) * F64(part) / 64.0
    mass = @inertia(radius) / (radius * radius)
    least = min(least, mass)
    most = max(most, mass)
  }

  (least, most)
}

// What's left of a speed once dry friction has taken up to `loss` off it. It never reverses.
pub fn after_friction(speed: F64, loss: F64) -> F64 {
  if speed.abs() <= loss { 0.0 } else { speed - loss.copysign(speed) }
}

// Torque and spin are positive in the direction that moves the film toward the take-up reel.
pub type Reel {
  pack: Pack,
  friction: F64,
  runout: F64,
  response: F64,  // How much of the way to its demand the torque moves in a step.
  pub readonly max_torque: F64,
  pub readonly max_spin: F64,
  pub readonly radius: F64,
  inertia: F64,
  torque: F64,
  pub readonly spin: F64 = 0.0,
  // The film that has passed, by the reel's encoder, which can't see the runout.
  pub readonly travel: F64 = 0.0,
  // The reel's angle. Turning these a little each step is much quicker than calling `sin`.
  sine: F64 = 0.0,
  cosine: F64,
}

// A reel at rest, whose motor holds the film's `pull`. If it `is_turned`, it starts half a turn
// round.
pub fn Reel.new(
  drive: Drive,
  film: Film,
  wound: F64,
  pull: F64,
  step: F64,
  is_turned: Bool = false,
) -> Reel {
  pack = Pack(drive, film)
  radius = pack.radius(wound)
  Reel {
    pack,
    friction: drive.friction_nm,
    runout: drive.runout_mm / 1000.0,
    response: 1.0 - (-step * 1000.0 / drive.lag_ms).exp(),
    max_torque: drive.max_torque_nm,
    max_spin: drive.max_rpm * pi / 30.0,
    radius,
    inertia: pack.inertia(radius),
    torque: (-pull * radius).clamp(-drive.max_torque_nm, drive.max_torque_nm),
    cosine: if is_turned { -1.0 } else { 1.0 },
  }
}

pub fn Reel.set_wound(edit self, wound: F64) {
  @radius = @pack.radius(wound)
  @inertia = @pack.inertia(@radius)
}

pub fn Reel.speed(self) -> F64 { @spin * @radius }

// The mass that the film feels when it pulls on this reel.
pub fn Reel.mass(self) -> F64 { @inertia / (@radius * @radius) }

// The film that has really passed.
pub fn Reel.film_passed(self) -> F64 { @travel + @runout * @sine }

// The motor gives what it can of the torque that's demanded, a little late.
pub fn Reel.turn(edit self, demand: F64, pull: F64, step: F64) {
  @torque += (demand.clamp(-@max_torque, @max_torque) - @torque) * @response
  spin_per_torque = step / @inertia
  driven = @spin + (@torque + pull * @radius) * spin_per_torque
  @spin = after_friction(driven, @friction * spin_per_torque)

  angle = @spin * step
  @travel += angle * @radius
  @sine += @cosine * angle
  @cosine -= @sine * angle
}
