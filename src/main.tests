// These tests run the real main on a simulated machine.
import json
import server/scenarios { CommandResult, read_file, run_command, start_command, write_file }
import ./job { Splice }
import ./samples {
  edited, golden, job_json, quick_reel, short_reel, weak_splice, newsreel_json, with_min_fps_json,
  with_tolerances_json,
}

// The newsreel's scanner, and 300 frames with a weak splice at frame 100.
fn short_job() -> Text {
  (head, _) = newsreel_json.cut_text(`"splices"`)
  (_, some(scanner)) = newsreel_json.cut_text(`"scanner"`) else panic("the sample has a scanner")
  splices = `"splices": [{"frame": 100, "weak": {"max_fps": 4, "max_tension_n": 2.6}}]}, "scanner"`
  head.replace(`"metres": 300`, `"frames": 300`) + splices + scanner
}

// The newsreel's scanner, and a film with no splices.
fn plain_job(frames: Int) -> Text {
  splice = `{"frame": 100, "weak": {"max_fps": 4, "max_tension_n": 2.6}}`
  short_job().replace(splice, "").replace(`"frames": 300`, "\"frames\": {frames}")
}

const careful_plan = `
  {
    "gains": {"supply_p": 80, "supply_i": 800, "takeup_p": 80, "takeup_i": 800, "arm_p": 5},
    "ramp_fps_per_s": 16,
    "segments": [
      {"first_frame": 1, "last_frame": 20, "from_fps": 0, "to_fps": 24},
      {"first_frame": 21, "last_frame": 69, "from_fps": 24, "to_fps": 4},
      {"first_frame": 70, "last_frame": 113, "from_fps": 4, "to_fps": 4},
      {"first_frame": 114, "last_frame": 200, "from_fps": 4, "to_fps": 24},
      {"first_frame": 201, "last_frame": 300, "from_fps": 24, "to_fps": 0}
    ]
  }
  `

const careful_report = """
  Accepted: 300 frames in 0:00:31, with 135 emergency stops tested.

  Controller gains
  supply_p   80  N per m/s
  supply_i  800  N per m
  takeup_p   80  N per m/s
  takeup_i  800  N per m
  arm_p       5  m/s per m
  ramp       16  fps per s

  Speed plan
  first  last  fps
      1    20  0 to 24
     21    69  24 to 4
     70   113  4        weak splice at 100
    114   200  4 to 24
    201   300  24 to 0

  Tension
  span    running, N  stops and restarts, N  peak, % of limit
     1  1.74 to 1.80           1.72 to 1.92                73
     2  1.78 to 1.80           1.76 to 1.85                70
     3  1.80 to 1.82           1.76 to 1.84                71
     4  1.80 to 1.86           1.69 to 1.88                73
     5  1.80 to 1.90           1.63 to 1.92                75

  The spring arm moves up to 0.3 mm from its middle, and has room for 30.

  """

fn with_tool(scene: fn()) {
  job_text = short_job()
  files = [("job", job_text.bytes), ("plan", careful_plan.bytes)]
  scenarios.run(main, autostart: false, files: files, scene)
}

fn refusal(exit_code: u8, message: Str) -> CommandResult {
  CommandResult { exit_code, stderr: "filmtune: {message}\n" }
}

test "check reports on a safe plan" with scenarios {
  with_tool(() => {
    expect run_command("check job plan") == CommandResult { stdout: careful_report }
  })
}

test "check rejects an unsafe plan, and says why" with scenarios {
  with_tool(() => {
    write_file("gap", careful_plan.replace(": 201", ": 202"))
    expect run_command("check job gap")
      == refusal(1, "rejected: frame 201 is missing, or out of order")
    write_file("late", careful_plan.replace(": 69", ": 79").replace(": 70", ": 80"))
    expect run_command("check job late")
      == refusal(1, "rejected: the weak splice at frame 100 meets the rollers too fast")
    write_file("frail", short_job().replace("2.6", "1.7"))
    expect run_command("check frail plan")
      == refusal(1, "rejected: span 1 exceeds its limit of 1.7 N at frame 62")
    expect run_command("check job plan --margin 30").stderr.contains("too near its limit of 2.6 N")
  })
}

test "check names both the extreme and the mounting in which a plan fails" with scenarios {
  reel = edited(samples.wobbling_reel(), (edit entry) => {
    entry.film.max_tension_n = 2.4
    entry.set_torques(0.2)
    entry.tolerances.torque_percent = 5
  })

  with_tool(() => {
    write_file("wobbling", job_json(reel))
    write_file("quick", json.encode(samples.wobbling_plan(26, 22)))
    reason = "span 5 goes slack in an emergency stop at frame 76"
    expect run_command("check wobbling quick")
      == refusal(1, "rejected: {reason} (torque -5%, take-up reel half a turn round)")
  })
}

// The simulation would reject this job too, for the splice's tension limit.
test "check holds a plan to the scanner's lowest speed before it simulates it" with scenarios {
  with_tool(() => {
    frail = short_job().replace("2.6", "1.7")
    write_file("steady", with_min_fps_json(frail, "5"))
    expect run_command("check steady plan")
      == refusal(1, "rejected: the segment from frame 21 ends slower than the scanner can run")
    write_file("beyond", with_min_fps_json(frail, "49"))
    expect run_command("check beyond plan")
      == refusal(2, `in the job: "scanner": has its min_fps above its max_fps`)
  })
}

test "the plan that tune saves is the one that it tested" with scenarios {
  set_time_limit(120s)
  with_tool(() => {
    tuned = run_command("tune job --out tuned")
    expect tuned.exit_code == 0 and tuned.stdout.contains("weak splice at 100")
    expect run_command("check job tuned --margin 10") == tuned
  })
}

test "tune saves the gains, the ramp and the speeds that it prints" with scenarios {
  set_time_limit(120s)
  with_tool(() => {
    write_file("weak", job_json(short_reel(200, [weak_splice(100, 4)])))
    printed = CommandResult { stdout: golden("tuned.txt") }
    expect run_command("tune weak --out tuned") == printed
    expect read_file("tuned") == golden("tuned_plan.json")
    expect run_command("check weak tuned --margin 10") == printed
  })
}

test "tune keeps to a lowest speed and a splice's tolerance together" with scenarios {
  set_time_limit(120s)
  reel = edited(quick_reel(20, [Splice { ..weak_splice(12, 8), step_mm: 0.0 }]), (edit entry) => {
    entry.scanner.min_fps = 7
    entry.scanner.max_fps = 12
    entry.tolerances.splice_frames = 6
  })

  with_tool(() => {
    write_file("slipping", job_json(reel))
    expect run_command("tune slipping") == CommandResult { stdout: golden("tuned_slipping.txt") }
  })
}

test "tune gives firm gains to light reels on slow motors" with scenarios {
  set_time_limit(120s)
  reel = edited(quick_reel(30), (edit entry) => {
    entry.scanner.supply.inertia_kg_m2 = 0.0005
    entry.scanner.supply.lag_ms = 40.0
    entry.scanner.supply.friction_nm = 0.01
    entry.scanner.takeup = job.Drive { ..entry.scanner.supply, runout_mm: 0.1 }
  })

  with_tool(() => {
    write_file("sluggish", job_json(reel))
    expect run_command("tune sluggish") == CommandResult { stdout: golden("tuned_firm.txt") }
  })
}

test "tune refuses two splices that are only unsafe together" with scenarios {
  set_time_limit(240s)
  splices = [60, 68].map(frame => Splice { frame, step_mm: 2.0 })
  reel = edited(quick_reel(150, splices), (edit entry) => { entry.film.max_tension_n = 2.65 })
  with_tool(() => {
    write_file("pair", job_json(reel))
    reason = "Even at 1 fps, span 5 comes too near its limit of 2.65 N at frame 51"
    expect run_command("tune pair") == refusal(1, "no safe plan was found. {reason}")
  })
}

// The splice bears 2 N, and the arm alone pulls with 1.8.
test "the margin is the one that's asked for, or else 10 for tune and 0 for check" with scenarios {
  set_time_limit(120s)
  with_tool(() => {
    write_file("tight", short_job().replace("2.6", "2.0"))
    expect run_command("tune tight").stderr.contains("too near its limit of 2 N")
    expect run_command("tune tight --margin 0").exit_code == 0
    expect run_command("check tight plan").exit_code == 0
    expect run_command("check tight plan --margin 4").stderr.contains("too near its limit of 2 N")
  })
}

test "tune saves nothing when there's no safe plan" with scenarios {
  with_tool(() => {
    write_file("frail", short_job().replace("2.6", "1.7"))
    reason = "Even at 1 fps, span 1 exceeds its limit of 1.7 N at frame 62"
    expect run_command("tune frail --out plan") == refusal(1, "no safe plan was found. {reason}")
    expect read_file("plan") == careful_plan
  })
}

test "tune names the extreme that has no plan, unless there's none as entered" with scenarios {
  set_time_limit(240s)
  with_tool(() => {
    // A motor of 0.184 N m can move the film, and one of half that can only hold it still.
    crawling = short_job()
      .replace(`"frames": 300`, `"frames": 4`)
      .replace(`"frame": 100`, `"frame": 1`)
      .replace(`"max_fps": 48`, `"max_fps": 4`)
      .replace(`fps_per_s": 16`, `fps_per_s": 1`)
    weak_motors = crawling.replace(`"max_torque_nm": 0.6`, `"max_torque_nm": 0.184`)
    write_file("tired", with_tolerances_json(weak_motors, `"torque_percent": 50`))
    tired = run_command("tune tired --out plan")
    drifted = "Even at 1 fps, the film doesn't keep to the plan at frame 2 (torque -50%)"
    expect tired == refusal(1, "no safe plan was found. {drifted}")
    expect read_file("plan") == careful_plan

    write_file(
      "frail",
      with_tolerances_json(short_job().replace("2.6", "1.7"), `"splice_frames": 9`),
    )
    reason = "Even at 1 fps, span 1 exceeds its limit of 1.7 N at frame 62"
    expect run_command("tune frail") == refusal(1, "no safe plan was found. {reason}")
  })
}

test "tune says when the film rules out the scanner's lowest speed" with scenarios {
  with_tool(() => {
    write_file("scrap", with_min_fps_json(plain_job(9), "12"))
    expect run_command("tune scrap --out plan")
      == refusal(1, "no safe plan was found: the film is too short to reach 12 fps")

    write_file("frail", with_min_fps_json(short_job(), "5"))
    reason = "Even at 5 fps, the weak splice at frame 100 meets the rollers too fast"
    expect run_command("tune frail --out plan") == refusal(1, "no safe plan was found. {reason}")
    expect read_file("plan") == careful_plan
  })
}

test "tune gives the scanner's lowest speed as the one that failed" with scenarios {
  set_time_limit(120s)
  with_tool(() => {
    feeble = with_torque(plain_job(300), "takeup", "0.1")
    write_file("feeble", with_min_fps_json(feeble, "12"))
    tuned = run_command("tune feeble")
    expect tuned.exit_code == 1 and tuned.stdout == ""
    expect tuned.stderr.starts_with("filmtune: no safe plan was found. Even at 12 fps, ")
  })
}

const unheld = "can't hold the arm's tension on a full reel"

// `motor` is "supply" or "takeup", in a job with the newsreel's motors.
fn with_torque(source: Str, motor: Str, max_torque_nm: Str) -> Text {
  (head, some(tail)) = source.cut_text(motor) else panic("it has two reels")
  (middle, some(rest)) = tail.cut_text(`"max_torque_nm": 0.6`) else panic("each has a motor")
  head + motor + middle + `"max_torque_nm": ` + max_torque_nm + rest
}

const crawling_plan = `
  {
    "gains": {"supply_p": 70, "supply_i": 300, "takeup_p": 70, "takeup_i": 300, "arm_p": 4},
    "ramp_fps_per_s": 4,
    "segments": [
      {"first_frame": 1, "last_frame": 2, "from_fps": 0, "to_fps": 4},
      {"first_frame": 3, "last_frame": 298, "from_fps": 4, "to_fps": 4},
      {"first_frame": 299, "last_frame": 300, "from_fps": 4, "to_fps": 0}
    ]
  }
  `

const just_held_report = """
  Accepted: 300 frames in 0:01:16, with 14 emergency stops tested.
  Tested as entered and at 1 extreme of the tolerances.

  Controller gains
  supply_p   70  N per m/s
  supply_i  300  N per m
  takeup_p   70  N per m/s
  takeup_i  300  N per m
  arm_p       4  m/s per m
  ramp        4  fps per s

  Speed plan
  first  last  fps
      1     2  0 to 4
      3   298  4
    299   300  4 to 0

  Tension
  span    running, N  stops and restarts, N  peak, % of limit
     1  1.75 to 1.80           1.75 to 1.78                52
     2  1.78 to 1.80           1.78 to 1.80                52
     3  1.80 to 1.81           1.80 to 1.82                52
     4  1.80 to 1.85           1.83 to 1.85                62
     5  1.80 to 1.88           1.84 to 1.88                54

  The spring arm moves up to 0.3 mm from its middle, and has room for 30.

  """

// On this full reel, the arm pulls with 0.2268 N m.
test "neither command gives a plan if a motor can't hold the film still" with scenarios {
  with_tool(() => {
    (head, some(tail)) =
      plain_job(300).cut_text(`"core_diameter_mm": 100`) else panic("it has cores")
    wide = with_torque(head + `"core_diameter_mm": 250` + tail, "supply", "0.25")
    write_file("crawl", crawling_plan)
    write_file("held", with_tolerances_json(wide, `"torque_percent": 9`))
    expect run_command("check held crawl") == CommandResult { stdout: just_held_report }
    write_file("unheld", with_tolerances_json(wide, `"torque_percent": 10`))
    expect run_command("check unheld crawl")
      == refusal(1, "rejected: the supply motor {unheld} (torque -10%)")

    stiffer = newsreel_json.replace(`"spring_n_per_m": 25`, `"spring_n_per_m": 60`)
    write_file("creeping", with_torque(stiffer, "supply", "0.16"))
    expect run_command("tune creeping --out plan")
      == refusal(1, "no safe plan was found: the supply motor {unheld}")
    expect read_file("plan") == careful_plan

    write_file("feeble", with_min_fps_json(with_torque(plain_job(300), "takeup", "0.05"), "12"))
    expect run_command("tune feeble")
      == refusal(1, "no safe plan was found: the take-up motor {unheld}")
  })
}

test "tune never overwrites the job, and says when it can't save" with scenarios {
  set_time_limit(120s)
  with_tool(() => {
    expect run_command("tune job --out ./job") == refusal(2, "--out would overwrite the job")
    expect read_file("job") == short_job()
    expect run_command("tune job --out nowhere/plan")
      == refusal(3, `the plan wasn't saved: "nowhere/plan": no such file or folder`)
  })
}

test "a mistake in the input is exit code 2" with scenarios {
  with_tool(() => {
    expect run_command("check x plan") == refusal(2, `"x": no such file or folder`)
    write_file("typo", short_job().replace("15000", "15"))
    expect run_command("check typo plan")
      == refusal(2, `in the job: "film.stiffness_n": must be 100.0 to 100000.0`)
    write_file(
      "stiff",
      with_tolerances_json(short_job().replace("15000", "80000"), `"stiffness_percent": 30`),
    )
    expect run_command("check stiff plan")
      == refusal(2, "in the job: stiffness_percent takes stiffness_n outside 100 to 100000")
    write_file("backward", careful_plan.replace(": 201", ": 301"))
    expect run_command("check job backward")
      == refusal(2, `in the plan: "segments[4]": ends before it begins`)
    write_file("extra", careful_plan.replace(`"arm_p": 5`, `"arm_p": 5, "arm_i": 2`))
    expect run_command("check job extra")
      == refusal(2, `in the plan: "gains": line 2: arm_i isn't allowed here. Did you mean arm_p?`)
    expect run_command("check job").exit_code == 2
    expect run_command("--help").stdout.contains("usage")
  })
}

test "a report that nobody reads is exit code 3" with scenarios {
  with_tool(() => {
    process = start_command("check job plan")
    process.close_output()
    expect process.wait_for_exit(1m) == 3
  })
}
