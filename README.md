# filmtune

Finds scanner speeds and controller gains that keep a fragile film's tension safe.

You describe one reel of film and your scanner. filmtune steps the tension in each span as one reel
empties, the other fills and a spring arm takes up slack. It tests starts and emergency stops all
along the film, and gives you controller gains and a speed plan by frame number.

It's a simulation of the numbers that you enter, and hasn't been compared with a real scanner. Try
a plan on scrap film first.

## Running it

    stet build && cp tmp/main tmp/filmtune
    tmp/filmtune tune examples/newsreel.json --out tmp/plan.json
    tmp/filmtune check examples/newsreel.json tmp/plan.json

`tune` searches for a quick, safe plan, and prints the gains, the range of tension in each span, and
the speeds:

    first   last  fps
        1     72  0 to 48
       73   5283  48
     5284   5355  48 to 4
     5356   5425  4         weak splice at 5400
     5426   5497  4 to 48

`check` puts a saved plan through the same tests, say after you've edited it or logged another
splice. `--margin PERCENT` leaves that much of each limit unused. It's 10 for `tune` and 0 for `check`.

**Run `check` again on any plan that an earlier version saved.** It wasn't tested with all of today's
stops and rules, or with the reels mounted both ways, and may now be rejected.

The exit code is 0 if a plan is accepted, and 1 if it's rejected or none is found, with the reason
and the frame. It's 2 for a mistake in the input, and 3 if the output couldn't be written.

When `tune` finds no plan, it has slowed the film as far as it can where the fault is. The reason and the
frame are the ones that `check` would give for that plan:

    no safe plan was found. Even at 1 fps, span 5 comes too near its limit of 2.15 N at frame 5410

Most of the time goes on the stops at splices. These times were measured on four cores:

| Film | Stops | `tune` | `check` |
|-|-:|-:|-:|
| The sample reel, with its 4 splices | 970 | 3 s | 1 s |
| The sample reel with 100 splices | 26,184 | 75 s | 30 s |
| A million frames with 200 splices | 71,451 | 7 min | 2.5 min |

Very light rollers on short spans need shorter steps, and can take many times longer. So can a splice
that runs at a high speed on a scanner with a very gentle ramp, since it needs thousands of long restarts.
Soft gains take longer too, since each stop is watched until the reels have settled.

A refusal has to run the film as far as the fault. It took 5 s for the sample reel with two splices that
are only unsafe together, or 75 s if they only meet at an extreme. It took 1 s for 600 m of 16 mm with a
hopeless splice near its end.

## The job file

Start from [examples/newsreel.json](examples/newsreel.json). Each name ends in its unit. An unknown
name or a number out of range is refused.

| In `film` | |
|-|-|
| `gauge` | `8mm`, `super8`, `9.5mm`, `16mm`, `35mm` (4 perforations) or `70mm` (5) |
| `length` | `{"frames": 14400}`, or `{"metres": 300}` as it measures today |
| `stiffness_n` | Young's modulus times the cross-section. 35 mm acetate is about 15,000 |
| `shrinkage_percent` | Shortens every frame |
| `max_tension_n` | The limit in every span |
| `thickness_mm`, `density_kg_m3` | These set each pack's size and weight. The density is 1,450 if left out |
| `splices` | Each has the `frame` that follows the join. `step_mm` (0.1 if left out) is how much it lengthens the path over a roller. `weak` marks it, with its own `max_fps` and `max_tension_n`. `tolerance_frames` is under Tolerances, below |

| In `scanner` | |
|-|-|
| `max_fps`, `max_ramp_fps_per_s` | The fastest that it may run, and change speed |
| `min_fps` | The slowest that it may run, from 1 up to `max_fps`. It may be left out. See The lowest speed, below |
| `emergency_stop_s` | The time in which a stop takes the commanded speed to 0 |
| `control_period_ms` | The time between the controller's updates |
| `supply`, `takeup` | Each reel's core, its inertia with the motor but no film, the motor's top torque, top speed, lag and friction, and how far the pack runs off centre |
| `spans` | From the supply reel on, each with a length in whole mm, and perhaps a `max_tension_n` |
| `rollers` | One between each two spans, with its diameter, inertia and drag |
| `gate_mm` | How far along the film the gate is from the supply reel. Frame numbers are counted there |
| `arm` | Which `roller` it carries, from 1, and the film's tension with it in mid-travel. Its spring, damping, mass and whole travel are measured at that roller |

## The lowest speed

If the scanner only captures a steady picture above some speed, give that as `min_fps`. Every speed in
a plan is then at least that, apart from the 0 at each end. So the first segment has to reach it, and
the plan can't pause. Emergency stops and restarts are tested as usual. `check` rejects any other plan
before it simulates it:

    rejected: the segment from frame 21 ends slower than the scanner can run

`tune` only gives plans that keep to it. There are none if the film is too short to reach that speed
and stop again at the top ramp, or if a weak splice that can't bear it may meet the rollers:

    no safe plan was found: the film is too short to reach 12 fps
    no safe plan was found. Even at 6 fps, the weak splice at frame 5400 meets the rollers too fast

Where it can't slow the film any further, `tune` turns to gentler ramps, which take longer to test.

## Tolerances

If some numbers are only roughly known, put this beside `film` and `scanner`:

    "tolerances": {"thickness_percent": 15, "stiffness_percent": 30, "torque_percent": 10, "splice_frames": 32}

| In `tolerances` | |
|-|-|
| `thickness_percent`, `stiffness_percent` | The film's may be this much lower or higher, from 0 to 50 |
| `torque_percent` | Both motors' top torque may be this much lower, from 0 to 50 |
| `splice_frames` | Each splice may be this many frames earlier or later, from 0 to 1,000, though not off the film. A splice's own `tolerance_frames` replaces it, even with no `tolerances` |

Each is a whole number, and 0 if left out. One that would take a number out of its range is refused.

A plan then has to pass as entered, and at every extreme. An extreme takes one end of each tolerance
that's above 0: thickness low or high, stiffness low or high, torque low, and splices all early or
all late. So there are 8 at most. Each is tested like a job with those numbers, with its own stops
and the same margin. Moved splices may pass each other, or share a frame, where both act.

**Places in between aren't simulated.** Nor are thicknesses, stiffnesses or torques in between, or
some splices early while others are late. So two splices that only jolt together at such places are
missed. But the film has to be slow for a weak splice at **every** frame where it may be, and where
`tune` slows for any splice, it stays that slow wherever the splice may be.

The report's second line counts the extremes. Its stops are summed over all that were tested, and
its tensions, peaks and arm's travel are the widest in any. A splice is always named by its logged
frame. If a plan passes as entered but not at an extreme, the message ends by naming one:

    rejected: the spring arm runs out of travel in an emergency stop at frame 73 (thickness +8%, torque -5%)

With the tolerances above, the sample reel scans in 6:42, against 6:06 without. Eight extremes make
each trial about nine times the work, and `tune` may need more trials. On four cores, `tune` took 25 s for
that reel and `check` took 8 s, with 8,554 stops. A million frames with 200 splices and those tolerances
would take well over half an hour.

## How the reels are mounted

Each pack runs off centre, so the two reels' wobbles may cancel or add up, and nobody knows at what angle
a reel goes on. So everything is simulated twice, at every extreme too: first with the reels starting in
step, and then with the take-up reel half a turn round. **Other angles aren't simulated.**

The report's tensions, peaks and arm's travel are the widest of both mountings, but each stop and each
extreme is counted once. If a plan only fails with the reel turned, the message ends by saying so:

    rejected: span 5 exceeds its limit of 2.25 N at frame 10 (take-up reel half a turn round)

## Holding the film still

Each motor's top torque has to be at least the arm's tension times its reel's radius with the whole film
on it, as entered and at every extreme. Otherwise the film would creep on after a stop, so both commands
refuse the job. The margin, friction and runout play no part in this.

    rejected: the supply motor can't hold the arm's tension on a full reel (torque -10%)

## The model

- A span is a spring of `stiffness_n / length`, with light damping (a lag of 50 µs).
- Rollers have inertia and dry friction, and the film doesn't slip on them. A splice crosses each
  as a smooth bump, as long as the roller's diameter.
- The film turns 180° around the arm's roller, so the two spans beside it pull against its spring.
- A reel's radius and inertia follow the film on it. Its motor's torque is limited, and lags.
- The sensors are exact, and the controller knows each reel's radius. Curl, sticky packs, sprockets
  and a power cut aren't modelled.

The gains are for this controller. `v` is the commanded speed in m/s, `T` is the arm's `tension_n`, and
`y` is the slack that the arm has taken up, as its distance from the middle in metres. An integral
holds still while its motor is at its limit.

    e = v - take-up reel's film speed            torque = radius × ( T + takeup_p × e + takeup_i × ∫e)
    e = v - arm_p × y - supply's film speed      torque = radius × (-T + supply_p × e + supply_i × ∫e)

**In every control period in which `v` is 0, both integrals are 0, for that period's torques too, and
they don't grow. The scanner has to be set up that way.** That covers the rest of a stop once its speed
has fallen to 0, and the rest after the last frame. The other terms go on working. So each restart
begins with both integrals at 0, as the first start does.

An emergency stop and a restart are tested every 100 frames, at the start and in the middle of each
segment, and as each splice crosses each span and meets each roller.

A splice that's weak, or whose `step_mm` is above 0, also gets close stops. They come every half frame,
or closer if a roller is small, from a stop and a restart ahead of the first roller until it has left
the last. That restart is up to a weak splice's own top speed. For any other splice, it's up to the top
speed of the segments that run while it's at the rollers.

Only one length of wait is simulated: each restart begins once the reels should have settled.
[NOTES.md](NOTES.md) says how long that is, and lists everything that gets a plan rejected.

## What's proved, and what isn't

Proved of the speeds in every plan that's accepted:
- They cover every frame exactly once.
- They start and end at rest, never jump, and keep to the scanner's top speed and ramp.
- If the scanner has a `min_fps`, they're only below it as the first segment rises from rest, and as the
  last falls to rest. **Nothing limits how long those two are**, so a plan that you write yourself can be
  below `min_fps` for the whole film, and still be accepted.
- While a weak splice is on a roller or between two, each segment that runs is within that splice's
  speed from end to end. So the slowing to that speed is over by then. That holds wherever the splice
  is within its tolerance.

Those rules are about the planned speeds and places, and not the film's real ones. A stop and a restart
go below `min_fps`.

It's proved that a plan is only accepted if each motor's top torque is at least the arm's tension times
its full reel's radius, as entered and at every extreme. Working out that radius is only tested, and so
is that the film then stays at rest.

Proved of how every accepted plan was simulated:
- It passed a simulation to the end of its last segment, with its own gains, ramp and speeds, your job,
  every logged splice and the margin.
- It passed another at every extreme of the tolerances, with that extreme's thickness, stiffness,
  torques and splice places, and the rest of the job as it was entered.
- It passed each of those again with the take-up reel marked as half a turn round. That the reel then
  starts at that angle is part of the physics, which is only tested.
- In each simulation, a stop and a restart passed at each of these places, to within a control period:
  - every 100 frames, and at the start and in the middle of each segment, except where the film is at
    rest before its first frame;
  - in every frame in which the plan has a splice at the rollers, if that splice is weak or has a step;
  - those that were chosen for each splice's spans and rollers.
- Each control period in which the commanded speed was 0 left both integrals at 0.

Tension is checked at every step of each simulation, in the run and in each stop and restart. It's proved
that a plan is only accepted if, at every step, each span's tension was above 0 and at most:
- the film's limit,
- the span's own, and
- that of each weak splice in that span or on a roller beside it, unless the splice is wound on a reel.

It's proved that when `tune` gives a fault in the simulation as its reason, there's a plan for your job
that `check`, with the same margin, rejects for just that fault, at that frame. That the plan is at the lowest
speed there, as "Even at 1 fps" says, is only tested.

The proofs don't say that the simulated tensions and places are the real film's. Nor do they cover what
isn't simulated:
- A stop at any other place.
- Reels that are mounted at any other angle.
- Numbers between the extremes. A splice is only simulated as it's logged, earliest and latest, so a plan
  can pass and still be too fast for two splices that turn out to be close together.
- Threading the film and winding it off. A simulation starts with frame 1 at the gate and ends with the
  last frame there, so a splice near either end isn't tested on the rollers that it doesn't cross.

Only tested:
- The physics, against hand arithmetic and a separate plain model. The controller's equations, and
  the speeds that are commanded in a run, a stop and a restart, and when each segment is over.
  That includes that the torques at a commanded speed of 0 have no integral in them.
- The length of a shrunken frame, and the number of frames in a length that's given in metres.
- Where the stops for each splice's spans and rollers lie, and its close stops between frames
  and ahead of the rollers.
- That `tune`'s plans also pass stops between the tested places, for tension and for a weak splice's
  speed. That's tried on two films, and **may not be true of every job**. A plan that `check` accepts
  with no margin has nothing to spare for them. The stopping distance never has a margin, and such a stop
  can run on too far.
- That a restart is safe after a longer wait. That's tried on one film, with 10 s more after each close
  stop, and a minute more after two of them.
- That `tune` slows around a splice whose stops call for it, wherever it may be, and not along the
  plain film.
- Refusing a tolerance that's out of range, adding up the results of the extremes and the two mountings,
  and naming the extreme, the mounting, the motor and the splice in a message.
- Refusing a `min_fps` that's out of range, naming the first segment that's too slow, and that a film
  which `tune` calls too short or too weak for it really is.
- That a stop, a restart and the film's end are watched for long enough to see their worst swing.
  A slow creep after that isn't followed.
- The other checks in the simulation: a weak splice's real speed, the arm's travel, the motors'
  speeds, the drift and the stopping distance. Also how the margin narrows each limit.
- Reading the options and the files, and printing and saving the plan.
- That a safe plan is accepted, and that the search finds one. It may miss a quicker one, or fail
  where a safe one exists, even when its message says "Even at 1 fps".

test/refusals.sh limits the time that some refusals take.
slow/largest.sh runs the longest film through the built program, which `PROGRAM` names, and
slow/spliced.sh runs the sample reel with 100 splices.
