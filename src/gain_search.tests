import ./job { Film, Scanner }
import ./samples { fair_settings, newsreel, short_reel, weak_splice }
import ./tolerance

expect [three_digits(1234.5), three_digits(0.099996), three_digits(5.678)] == [1230.0, 0.1, 5.68]

test "any film and motor have designs to try" (film: Film, drive: Drive, frames: job.FrameCount) {
  scanner = Scanner { ..newsreel().scanner, supply: drive }
  reel = Job(Film { ..film, length: :frames(frames), splices: [] }, scanner)
  expect designs(reel, each(Temper.all)).all(gains => gains.supply_p > 0.0 and gains.supply_i > 0.0)
}

test "a huge flywheel on a tiny core, with the quickest motor, has designs to try" {
  sample = short_reel(2)
  supply = Drive {
    ..sample.scanner.supply,
    core_diameter_mm: 10.0,
    inertia_kg_m2: 10.0,
    lag_ms: 0.1,
  }

  scanner = Scanner { ..sample.scanner, supply, control_period_ms: 0.05 }
  reel = Job(Film { ..sample.film, gauge: :standard_8 }, scanner)
  expect designs(reel, :calm).size == 18
}

// A drawn job is hardly ever at several ends of its ranges at once.
test "there are designs to try at every corner of the ranges that they depend on" {
  sample = short_reel(2)
  drive = Drive {
    ..sample.scanner.supply,
    core_diameter_mm: each(10.0, 1000.0),
    inertia_kg_m2: each(0.00001, 10.0),
    lag_ms: each(0.1, 200.0),
  }

  (gauge, thickness_mm, density_kg_m3) =
    each((job.Gauge.standard_8, 0.03, 500.0), (job.Gauge.seventy, 0.5, 3000.0))
  length = job.Length.frames(each(2, job.max_frames))
  reel = Job(
    Film { ..sample.film, gauge, thickness_mm, density_kg_m3, length },
    Scanner { ..sample.scanner, supply: drive, takeup: drive, control_period_ms: each(0.05, 20.0) },
  )
  expect designs(reel, each(Temper.all)).all(gains => gains.supply_i > 0.0 and gains.takeup_i > 0.0)
}

test "the chosen gains leave room for a scanner that responds twice or half as strongly" {
  chosen = choose(newsreel(), :calm, 16, 10) else panic("the sample has safe gains")
  factor = each(0.5, 2.0)
  gains = Gains {
    ..chosen,
    supply_p: chosen.supply_p * factor,
    supply_i: chosen.supply_i * factor,
    takeup_p: chosen.takeup_p * factor,
    takeup_i: chosen.takeup_i * factor,
  }

  for position in [0, 8000, 16_000] {
    found = Site.at(newsreel(), position).top_speed(Settings { ..fair_settings, gains }, 24)
    expect found.fps == 24 and disturbance(newsreel(), found.outcome) < 0.3
  }
}

test "when no gains are safe, none are chosen, and the moderate ones' fault says why" {
  reel = short_reel(300, [weak_splice(100, 4), weak_splice(200, 4, max_tension_n: 1.7)])
  expect choose(reel, :calm, 16, 0) is none
  moderate = Settings { gains: moderate_gains(reel), ramp: 16, margin: 0 }
  expect probed_fault(reel, moderate) is some(Fault { harm: :over_limit(1, _), frame: 162, .. })
}

test "gains are judged by their worst extreme" {
  reel = samples.with_tolerances(newsreel(), tolerance.Tolerances { torque_percent: 30 })
  expect assess(reel, fair_settings).seconds == assess_case(reel.cases()[1], fair_settings).seconds
  expect assess(reel, fair_settings).seconds > assess(newsreel(), fair_settings).seconds
}

test "gains are judged by how quickly they get past an earlier plan's fault, if they do at all" {
  reel = short_reel(300)
  thick = Site.of_splice(reel, Splice { frame: 150, step_mm: 2.0 })
  thin = Site.of_splice(reel, Splice { frame: 150, step_mm: 0.1 })
  expect assess(reel, fair_settings, [thick]).seconds > assess(reel, fair_settings, [thin]).seconds

  frail = Site.of_splice(reel, weak_splice(100, 4, max_tension_n: 1.7))
  expect choose(reel, :calm, 16, 10, [thin, frail]) is none
  moderate = Settings { ..fair_settings, gains: moderate_gains(reel) }
  expect assess(reel, moderate, [thin, frail]) fails Fault {
    harm: :over_limit(1, _),
    frame: 62,
    ..,
  }
}
