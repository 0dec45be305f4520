import ./samples { newsreel }

fn sample_reel(wound: F64) -> Reel {
  Reel(newsreel().scanner.supply, newsreel().film, wound, pull: 0.0, step: 0.001)
}

test "a pack is as large and as heavy as its turns of film, added up one by one" {
  pack = Pack(newsreel().scanner.supply, newsreel().film)
  var wound = 0.0, inertia = 0.004
  for turn in 0..500 {
    radius = 0.05 + 0.00014 * (F64(turn) + 0.5)
    wound += 2.0 * pi * radius
    inertia += 2.0 * pi * radius * 0.00014 * 0.035 * 1450.0 * radius * radius
  }

  expect pack.radius(wound).is_near(0.12, 1e-9)
  expect pack.inertia(0.12).is_near(inertia, 1e-7)
}

test "a part-full reel is the lightest" {
  (least, most) = Pack(newsreel().scanner.supply, newsreel().film).mass_range(600.0)
  expect least.is_near(1.056, 0.001) and most.is_near(2.451, 0.001)
}

test "a motor gives no more than its torque, less friction, and lags" {
  var reel = sample_reel(0.0)
  for _ in 0..1000 { reel.turn(demand: 50.0, pull: 0.0, step: 0.001) }
  expect reel.spin.is_near((0.6 * (1.0 - 0.004) - 0.004) / 0.004, 0.1)
}

test "friction holds a reel against a light pull" {
  var reel = sample_reel(0.0)
  for _ in 0..1000 { reel.turn(demand: 0.0, pull: 0.07, step: 0.001) }
  expect reel.travel == 0.0
}

test "an off-centre pack gains and loses film once a turn" {
  var reel = sample_reel(0.0)
  for _ in 0..5000 {
    reel.turn(demand: 0.01, pull: 0.0, step: 0.001)
    expect (reel.film_passed() - reel.travel).is_near(0.0004 * (reel.travel / 0.05).sin(), 2e-6)
  }
}
