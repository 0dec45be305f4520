import ./samples {
  newsreel, newsreel_json, short_reel, with_min_fps_json, with_tolerances, with_tolerances_json,
}

fn complaint_about(source: Str) -> Text {
  _ = parse(source) catch e { return "{e}" }
  "nothing"
}

// What's wrong with the sample job once `from` is replaced with `to`.
fn complaint(from: Str, to: Str) -> Text { complaint_about(newsreel_json.replace(from, to)) }

test "shrinkage shortens each frame, so the same length holds more of them" {
  expect newsreel().pitch_nm == 18_734_000
  expect newsreel().frames == 16_014
  expect parse(newsreel_json.replace(`percent": 1.4`, `percent": 0`)).frames == 15_790
}

test "each gauge has its usual number of frames to the foot" {
  (gauge, frames) = each(
    ("8mm", 80.0),
    ("super8", 72.0),
    ("9.5mm", 40.4),
    ("16mm", 40.0),
    ("35mm", 16.0),
    ("70mm", 12.8),
  )
  source = newsreel_json.replace("35mm", gauge).replace(`percent": 1.4`, `percent": 0`)
  reel = parse(source.replace(`"metres": 300`, `"frames": 15000`))
  expect (0.3048 / reel.pitch()).is_near(frames, 0.05)
}

test "a length that's a whole number of frames isn't rounded up" {
  expect parse(newsreel_json.replace(`"metres": 300`, `"metres": 281.01`)).frames == 15_000
  expect parse(newsreel_json.replace(`"metres": 300`, `"frames": 15000`)).frames == 15_000
}

test "splices are put in order" {
  splices = parse(newsreel_json.replace("2210", "14000")).film.splices
  expect splices.map(splice => splice.frame) == [5400, 9050, 13120, 14000]
}

test "points are measured from the supply reel" {
  expect [0, 1, 4, 5].map(point => newsreel().scanner.point_mm(point)) == [0, 250, 850, 1100]
}

test "mistakes are reported" {
  expect complaint("2210", "16015")
    == "there's a splice at frame 16015, but the film has 16014 frames"
  expect complaint("2210", "5400") == "the splice at frame 5400 is logged twice"
  expect complaint(`"metres": 300`, `"metres": 0.01`).contains("between 2 and 1000000 frames")
  expect complaint(`"weak"`, `"week"`).contains("week isn't allowed here")
  expect complaint(`"splices"`, `"splices": [], "splices"`).contains("appears twice")
  expect complaint("15000", "15").contains("film.stiffness_n")
  expect complaint("15000", `"NaN"`).contains("must be a finite number")
  expect complaint("35mm", "34mm").contains("must be 8mm, super8")
  expect complaint(`"roller": 2`, `"roller": 5`).contains("has no roller with the number")
  expect complaint(`"gate_mm": 700`, `"gate_mm": 1101`).contains("gate_mm beyond the last span")
  expect complaint(`{ "length_mm": 150 },`, "").contains("one more span than")
}

test "a path of hundreds of rollers and kilometres of film is refused" {
  spans = `{"length_mm": 5000},`.repeat(720)
  rollers = `{"diameter_mm": 40, "inertia_g_cm2": 120, "drag_n": 0},`.repeat(720)
  source = newsreel_json.replace(`"spans": [`, `"spans": [` + spans)
  expect complaint_about(source.replace(`"rollers": [`, `"rollers": [` + rollers))
    == `"scanner.rollers": has more than 500 rollers`
}

test "a damaged file is read or refused, without a crash" (position: u16, new_byte: u8?) {
  var source = copy newsreel_json.bytes
  at = Int(position) % source.size
  if new_byte is some(byte) { source[at] = byte } else { source.truncate(at) }
  _ = parse(source) catch _ { return }
}

test "tolerances are read, and are 0 if they're left out" {
  members =
    `"thickness_percent": 15, "stiffness_percent": 50, "torque_percent": 10, "splice_frames": 1000`
  expect parse(with_tolerances_json(newsreel_json, members)).tolerances == Tolerances {
    thickness_percent: 15,
    stiffness_percent: 50,
    torque_percent: 10,
    splice_frames: 1000,
  }

  expect parse(with_tolerances_json(newsreel_json, "")).tolerances == newsreel().tolerances
  splices = parse(newsreel_json.replace("2210", `2210, "tolerance_frames": 7`)).film.splices
  expect splices[0].tolerance_frames == 7 and splices[1].tolerance_frames is none
}

test "a tolerance is a whole number in its range" {
  (name, too_much) = each(
    ("thickness_percent", "51"),
    ("stiffness_percent", "51"),
    ("torque_percent", "51"),
    ("splice_frames", "1001"),
  )
  value = each(too_much, "-1", "1.5")
  expect complaint_about(with_tolerances_json(newsreel_json, "\"{name}\": {value}")).contains(name)
}

test "a splice's own tolerance is a whole number in its range, and a misspelled name is refused" {
  value = each("1001", "-1", "1.5")
  expect complaint("2210", `2210, "tolerance_frames": ` + value).contains("tolerance_frames")
  expect complaint_about(with_tolerances_json(newsreel_json, `"torque": 5`))
    .contains("isn't allowed here. Did you mean torque_percent?")
}

// Each row's tolerance takes its number exactly to an end of the range.
test "a tolerance may take a number to the end of its range, and is named if it goes further" {
  (name, entered, rows) = each(
    ("thickness_percent", "0.14", [("0.05", 40), ("0.04", 25), ("0.0375", 20), ("0.4", 25)]),
    ("stiffness_percent", "15000", [("125", 20), ("156.25", 36), ("80000", 25), ("78125", 28)]),
  )
  for (value, percent) in rows {
    source = newsreel_json.replace(entered, value)
    expect complaint_about(with_tolerances_json(source, "\"{name}\": {percent}")) == "nothing"
    expect complaint_about(with_tolerances_json(source, "\"{name}\": {percent + 1}"))
      .starts_with(name)
  }
}

test "a tolerance may take either motor's torque to the end of its range, and no further" {
  (torque_nm, percent) = each((0.00125, 20), (0.0015625, 36))
  var scanner = newsreel().scanner
  edit drive = if each(true, false) { scanner.supply } else { scanner.takeup }
  drive.max_torque_nm = torque_nm
  _ = with_tolerances(Job(newsreel().film, scanner), Tolerances { torque_percent: percent })
  expect Job(newsreel().film, scanner, Tolerances {
    torque_percent: percent + 1,
  }) fails JobError.torque_tolerance
}

test "an extreme changes the thickness, the stiffness and both torques, and nothing else" {
  tolerances = Tolerances { thickness_percent: 15, stiffness_percent: 30, torque_percent: 10 }
  cases = with_tolerances(newsreel(), tolerances).cases()
  expect cases.size == 10 and cases[0].conditions == Conditions {}
  expect cases[0].film == newsreel().film and cases[0].scanner == newsreel().scanner

  numbers = [(0.119, 10_500.0), (0.119, 19_500.0), (0.161, 10_500.0), (0.161, 19_500.0)]
  for at, (thickness_mm, stiffness_n) in numbers {
    extreme = cases[at + 1]
    expect extreme.film.thickness_mm.is_near(thickness_mm, 1e-15)
    expect Film { ..extreme.film, thickness_mm: 0.14 } == Film { ..newsreel().film, stiffness_n }
    var weaker = newsreel().scanner
    weaker.supply.max_torque_nm = 0.54
    weaker.takeup.max_torque_nm = 0.54
    expect extreme.scanner == weaker
  }
}

test "the turned cases come after all of the others" {
  cases = with_tolerances(newsreel(), Tolerances { torque_percent: 5 }).cases()
  expect cases.map(case => case.conditions.describe()) == [
    "",
    "torque -5%",
    "take-up reel half a turn round",
    "torque -5%, take-up reel half a turn round",
  ]
}

test "moved splices stay on the film, may pass each other or meet, and keep their logged frames" {
  splices = [Splice { frame: 3, tolerance_frames: 40 }, Splice { frame: 6 }]
  cases = with_tolerances(short_reel(30, splices), Tolerances { splice_frames: 7 }).cases()
  places = cases.map(reel => reel.film.splices.map(splice => (splice.frame, splice.logged_frame())))
  expect places.size == 6 and places[3..] == places[..3] and places[0] == [(3, 3), (6, 6)]
  expect places[1] == [(1, 3), (1, 6)] and places[2] == [(13, 6), (30, 3)]
}

test "splices only count if one has a tolerance above 0" {
  loose = Tolerances { splice_frames: 5 }
  expect with_tolerances(short_reel(30), loose).extremes().is_empty()
  exact = Splice { frame: 20, tolerance_frames: 0 }
  expect with_tolerances(short_reel(30, [exact]), loose).extremes().is_empty()
  expect short_reel(30, [exact, Splice { frame: 5, tolerance_frames: 1 }]).extremes().size == 2
}

test "a file can't say that a splice was moved" {
  expect complaint("2210", `2210, "moved_from": 5`).contains("isn't allowed here")
}

test "the scanner's lowest speed may be from 1 up to its top speed, or left out" {
  fps = each(1, 12, 48)
  expect parse(with_min_fps_json(newsreel_json, "{fps}")).scanner.min_fps == fps
  expect newsreel().scanner.min_fps is none
}

test "a lowest speed that isn't from 1 up to the top speed is a mistake that names it" {
  value = each("49", "241", "0", "-1", "1.5", `"12"`, "true", "null", "[12]", "1e99")
  expect complaint_about(with_min_fps_json(newsreel_json, value)).contains("min_fps")
}

test "a span's own limit may be null" {
  expect complaint(`"max_tension_n": 3 `, `"max_tension_n": null `) == "nothing"
}
