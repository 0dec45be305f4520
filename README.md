# filmtune

A scanning lab gets one chance with a brittle reel of film. filmtune finds the speeds and controller
gains at which a scanner can run that film without any span going slack or over its tension limit.

You describe the reel and your scanner. filmtune then simulates the tension in each span as one reel
empties, the other fills and a spring arm takes up slack, and it tests emergency stops and restarts all
along the film. It hasn't been compared with a real scanner, so **try a plan on scrap film first**, and
read [what isn't simulated](#what-isnt-simulated).

## Tuning a reel

Describe your reel in a [job file](#the-job-file), and give that to `tune`. These commands build the
program and tune the sample reel:

    stet build && cp tmp/main tmp/filmtune
    tmp/filmtune tune examples/newsreel.json --out tmp/plan.json

`tune` searches for a quick, safe plan, saves it in the `--out` file, and prints this report:

    Accepted: 16014 frames in 0:06:06, with 970 emergency stops tested.

    Controller gains
    supply_p  21.1  N per m/s
    supply_i  69.8  N per m
    takeup_p  21.1  N per m/s
    takeup_i  69.8  N per m
    arm_p     3.96  m/s per m
    ramp        16  fps per s

    Speed plan
    first   last  fps
        1     72  0 to 48
       73   5283  48
     5284   5355  48 to 4
     5356   5425  4        weak splice at 5400
     5426   5497  4 to 48
     5498  13002  48
    13003  13073  48 to 7
    13074  13145  7        weak splice at 13120
    13146  13216  7 to 48
    13217  15942  48
    15943  16014  48 to 0

    Tension
    span    running, N  stops and restarts, N  peak, % of limit
       1  1.55 to 1.95           1.54 to 2.03                75
       2  1.61 to 1.96           1.54 to 1.97                76
       3  1.60 to 2.04           1.54 to 2.05                77
       4  1.48 to 2.19           1.44 to 2.20                78
       5  1.43 to 2.35           1.35 to 2.37                80

    The spring arm moves up to 20.7 mm from its middle, and has room for 30.

Enter the gains and the speeds in the scanner, whose [controller](#the-controller) has to be the one
that's described below.

If `tune` finds no plan, it has slowed the film as far as it can where the fault is, though maybe not
elsewhere. It gives the reason and the frame that `check` would give for that plan, as in:

    filmtune: no safe plan was found. Even at 1 fps, span 5 comes too near its limit of 2.15 N at frame 5410

## Checking a plan

`check` puts a saved plan through the same tests, and prints the same report if it passes:

    tmp/filmtune check examples/newsreel.json tmp/plan.json

Run it after you've edited the plan or logged another splice. **Run it too on any plan that an earlier
version saved,** since that wasn't put through all of today's tests, and may now be rejected.

Both commands take `--margin PERCENT`, which leaves that much of each limit unused. It's 10 for `tune`
and 0 for `check`, unless you give another.

The exit code is 0 if a plan is accepted, and 1 if it's rejected or none is found. It's 2 for a mistake
in the input, and 3 if the output couldn't be written.

## The job file

Start from [examples/newsreel.json](examples/newsreel.json). Each name ends in its unit. An unknown
name or a number out of range is refused.

| In `film` | |
|-|-|
| `gauge` | `8mm`, `super8`, `9.5mm`, `16mm`, `35mm` (4 perforations) or `70mm` (5) |
| `length` | `{"frames": 14400}`, or `{"metres": 300}` as it measures today |
| `stiffness_n` | Young's modulus times the cross-section. 35 mm acetate is about 15,000 |
| `shrinkage_percent` | Shortens every frame |
| `max_tension_n` | The limit in every span |
| `thickness_mm`, `density_kg_m3` | These set each pack's size and weight. The density is 1,450 if left out |
| `splices` | Each has the `frame` that follows the join. `step_mm` (0.1 if left out) is how much it lengthens the path over a roller. `weak` marks it, with its own `max_fps` and `max_tension_n`. `tolerance_frames` is under [Tolerances](#tolerances) |

| In `scanner` | |
|-|-|
| `max_fps`, `max_ramp_fps_per_s` | The fastest that it may run, and change speed |
| `min_fps` | The slowest that it may run, from 1 up to `max_fps`. It may be left out. See [The lowest speed](#the-lowest-speed) |
| `emergency_stop_s` | The time in which a stop takes the commanded speed to 0 |
| `control_period_ms` | The time between the controller's updates |
| `supply`, `takeup` | Each reel's core, its inertia with the motor but no film, the motor's top torque, top speed, lag and friction, and how far the pack runs off centre |
| `spans` | From the supply reel on, each with a length in whole mm, and perhaps a `max_tension_n` |
| `rollers` | One between each two spans, with its diameter, inertia and drag |
| `gate_mm` | How far along the film the gate is from the supply reel. Frame numbers are counted there |
| `arm` | Which `roller` it carries, from 1, and the film's tension with it in mid-travel. Its spring, damping, mass and whole travel are measured at that roller |

### The lowest speed

If the scanner only captures a steady picture above some speed, give that as `min_fps`. Every speed in
a plan is then at least that, apart from the 0 at each end. So the first segment has to reach it, and
the plan can't pause. There's no plan if the film is too short to reach that speed and stop again at the
top ramp, or if a weak splice that can't bear it may meet the rollers, and `tune` says which.

**Nothing limits how long the first and last segments are**, so a plan that you write yourself can be
below `min_fps` for the whole film, and still be accepted. `min_fps` is also only about the planned
speeds. A stop and a restart go below it, and the film's real speed isn't held to it.

### Tolerances

If you only know some numbers approximately, put this beside `film` and `scanner`:

    "tolerances": {"thickness_percent": 15, "stiffness_percent": 30, "torque_percent": 10, "splice_frames": 32}

| In `tolerances` | |
|-|-|
| `thickness_percent`, `stiffness_percent` | The film's may be this much lower or higher, from 0 to 50 |
| `torque_percent` | Both motors' top torque may be this much lower, from 0 to 50 |
| `splice_frames` | Each splice may be this many frames earlier or later, from 0 to 1,000, though not off the film. A splice's own `tolerance_frames` replaces it, even with no `tolerances` |

Each is a whole number, and 0 if left out. One that would take a number out of its range is refused.

An *extreme* takes one end of each tolerance that's above 0: thickness low or high, stiffness low or
high, torque low, and splices all early or all late. So there are 8 at most. Moved splices may pass each
other, or share a frame, where both act.

The film has to be slow for a weak splice at every frame where it may be. Where `tune` slows for any
splice, it stays that slow wherever the splice may be. With the tolerances above, the sample reel scans
in 6:42, against 6:06 without.

## What a plan has to pass

A plan's speeds have to cover the film, keep to the scanner's speeds and ramp, and be slow for each weak
splice.

Each motor's top torque has to be at least the arm's tension times its reel's radius with the whole film
on it, as entered and at every extreme. Otherwise the film would creep on after a stop, so both commands
refuse the job. The margin, friction and runout play no part in this.

The plan is then simulated as entered and at every extreme, each with its own stops and the same margin.
Each pack runs off centre, so the two reels' wobbles may cancel or add up, and nobody knows at what angle
a reel goes on. So each of those simulations is run in two *mountings*: with the reels starting in step,
and with the take-up reel half a turn round.

In each simulation, an emergency stop and a restart are tested every 100 frames, at the start and in the
middle of each segment, and as each splice crosses each span and meets each roller.

A splice that's weak, or whose `step_mm` is above 0, also gets *close stops*. They come every half frame,
or closer if a roller is small, from a stop and a restart ahead of the first roller until it has left
the last. That restart is up to a weak splice's own top speed. For any other splice, it's up to the top
speed of the segments that run while it's at the rollers.

[NOTES.md](NOTES.md) lists what, besides tension, makes a simulation fail. A message names a splice by
its logged frame. If the plan only fails at an extreme, or with the reel turned, the message says so:

    filmtune: rejected: span 5 goes slack in an emergency stop at frame 76 (torque -5%, take-up reel half a turn round)

The report's tensions, peaks and arm's travel are the widest in any simulation. If there are extremes,
its second line counts them, and its stops are summed over them all. The second mounting adds to neither count.

## The model

- A span is a spring of `stiffness_n / length`, with light damping (a lag of 50 µs).
- Rollers have inertia and dry friction, and the film doesn't slip on them. A splice crosses each
  as a smooth bump, as long as the roller's diameter.
- The film turns 180° around the arm's roller, so the two spans beside it pull against its spring.
- A reel's radius and inertia follow the film on it. Its motor's torque is limited, and lags.
- The sensors are exact, and the controller knows each reel's radius.

### The controller

The gains are for this controller. `v` is the commanded speed in m/s, `T` is the arm's `tension_n`, and
`y` is the slack that the arm has taken up, as its distance from the middle in metres. An integral
holds still while its motor is at its limit.

    e = v - take-up reel's film speed            torque = radius × ( T + takeup_p × e + takeup_i × ∫e)
    e = v - arm_p × y - supply's film speed      torque = radius × (-T + supply_p × e + supply_i × ∫e)

**In every control period in which `v` is 0, both integrals are 0, for that period's torques too, and
they don't grow. The scanner has to be set up that way.** That covers the rest of a stop once its speed
has fallen to 0, and the rest after the last frame. The other terms go on working. So each restart
begins with both integrals at 0, as the first start does.

### What isn't simulated

- **Curl, sticky packs, sprockets and a power cut** aren't modelled.
- **Stops at other places** aren't tested. `tune`'s margin is meant to cover them, but may not for every
  job, and a plan that `check` accepts with no margin has nothing to spare. The stopping distance never
  has a margin, so such a stop can run on too far.
- **Other waits before a restart** aren't tested. Each restart begins once the reels should have settled,
  and a slow creep after that isn't followed.
- **Other angles of the reels** than the two mountings aren't tested.
- **Numbers between the extremes** aren't tested, and nor are some splices early while others are late.
  So a plan can pass and still be too fast for two splices that turn out to be close together.
- **Threading the film and winding it off** are left out. A simulation starts with frame 1 at the gate
  and ends with the last frame there, so a splice near either end isn't tested on the rollers that it
  doesn't cross.

## What's proved, and what's only tested

The proofs are about the planned speeds and the simulation. They don't say that the simulated tensions
and places are the real film's.

These are proved of every plan that's accepted:
- Its speeds cover every frame exactly once. They start and end at rest, never jump, and keep to the
  scanner's top speed and ramp. They're only below `min_fps` in the first segment and the last.
- While a weak splice is on a roller or between two, wherever it is within its tolerance, each segment
  that runs is within that splice's speed from end to end.
- Each motor's top torque is at least the arm's tension times its full reel's radius, as entered and at
  every extreme.
- It passed a simulation to its end, with its own gains, ramp and speeds, your job, every splice and the
  margin. It did so as entered and at every extreme, in both mountings.
- Each simulation passed a stop and a restart, to within a control period, every 100 frames, at the start
  and in the middle of each segment, at the places chosen for each splice's spans and rollers, and in every
  frame in which a splice that's weak or has a step is at the rollers. The film at rest before its first
  frame gets none.
- At every step of each run, stop and restart, each span's tension was checked, and was above 0. It was at
  most the film's limit, the span's own, and that of each weak splice in that span or on a roller beside
  it, unless the splice was wound on a reel.
- Each control period in which the commanded speed was 0 left both integrals at 0.

It's also proved that when `tune` gives a fault in the simulation as its reason, there's a plan for your
job that `check`, with the same margin, rejects for just that fault, at that frame.

These are only tested:
- The physics is compared with hand arithmetic and a separate plain model. That covers a shrunken frame's
  length, the frames in a length of metres, a full reel's radius and the angle of a turned reel.
- The controller's torques follow its equations, at rest too. The right speeds are commanded in a run, a
  stop and a restart, and each segment ends when it should.
- The stops for a splice's spans and rollers lie where they should, and so do its close stops between
  frames and ahead of the rollers.
- The simulation checks a weak splice's real speed, the arm's travel, the motors' speeds, the drift and
  the stopping distance, and the margin narrows each limit.
- A stop, a restart and the film's end are watched through their worst swing, and motors that can hold a
  full reel keep the film at rest.
- On two films, `tune`'s plans pass stops between the tested places, for tension and for a weak splice's
  speed. On one, a restart is safe after 10 s more at each close stop, and a minute more at two of them.
- A safe plan is accepted, and the search finds one that slows around splices and not along the plain
  film. **It may miss a quicker plan, or fail where a safe one exists,** even when it says "Even at 1 fps".
- A plan that `tune` gives up on is at the lowest speed where its fault is, and a film that it calls too
  short or too weak for `min_fps` really is.
- The options and files are read correctly, and mistakes in them are refused. The simulations' results are
  added up, printed and saved correctly, and each message names the right segment, splice, motor, extreme
  and mounting.

## How long it takes

Most of the time goes on the stops at splices. These times were measured on four cores:

| Film | Stops | `tune` | `check` |
|-|-:|-:|-:|
| The sample reel, with its 4 splices | 970 | 3 s | 1 s |
| The sample reel with the tolerances above | 8,554 | 25 s | 8 s |
| The sample reel with 100 splices | 26,184 | 75 s | 30 s |
| A million frames with 200 splices | 71,451 | 7 min | 2.5 min |

Eight extremes make each trial about nine times the work, so the million frames would take well over half
an hour with those tolerances. Very light rollers on short spans need shorter steps, and can take many
times longer. So can gentle ramps, which `tune` turns to where it can't slow the film any further, since a
fast splice then needs thousands of long restarts. Soft gains take longer too, since each stop is watched
until the reels have settled.

A refusal has to run the film as far as the fault. It took 5 s for the sample reel with two splices that
are only unsafe together, or 75 s if they only meet at an extreme. It took 1 s for 600 m of 16 mm with a
hopeless splice near its end.

test/refusals.sh limits the time that some refusals take. slow/spliced.sh and slow/largest.sh run the
table's last two films through the built program, which `PROGRAM` names.
