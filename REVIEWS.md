# Reviews

## 2027-01-09, at 1b0d26b

I found no plan that was accepted though it broke a rule, no panic and no lost file. Both bugs are in
how `tune` gives up. "The sample" is examples/newsreel.json, and times are on four cores.

### What I tried
- About 50 odd job files: repeated names, nulls, wrong types, huge numbers, files cut short or doubled,
  and each edge of `min_fps`. Plans that are empty, pause or never stop, and gains from 0 to 1e15.
- `--out` as the job itself, by a link and a hard link, and as a folder, a missing folder and a full disk.
- About 540 drawn jobs of 2 to 3,000 frames, most with `min_fps`, and some with tolerances or with
  splices at the ends. `check` gave the same report for each tuned plan, and each kept to `min_fps`.
- About 490 of those plans again with many more stops, and about 670 checks at numbers drawn from
  inside the tolerances. One failed, which is question 3 below.
- I didn't run the million-frame film, or check the physics against a model of my own.

### Bugs

**1. With a low `min_fps`, `tune` takes minutes to refuse a job that it otherwise refuses at once.**
- Input: the sample with `"gauge": "16mm"`, `"length": {"metres": 600}`, `"min_fps": 1`, and only this splice:
  `{"frame": 75000, "weak": {"max_fps": 8, "max_tension_n": 1.5}}`.
- Right answer: a refusal within seconds. The splice bears less than the arm's 1.8 N at rest, so no speed
  or ramp can help. Without `min_fps`, the job is refused in 0.6 s.
- What it did: printed nothing for 211 s, and then gave that same refusal, word for word: "Even at 1 fps,
  span 1 exceeds its limit of 1.5 N at frame 74906". With a `min_fps` of 6 it took 35 s. README.md gives
  such a wait only for a million frames, and this is an ordinary reel of about 80,000.

**2. Near either end of the film, `tune` can give a reason or a frame that's true of no plan.**
- Input A: the sample with only this splice: `{"frame": 16014, "weak": {"max_fps": 8, "max_tension_n": 2.08}}`.
- Right answer: a plan, or at least a true reason. The film ends with this splice in span 4, over 100 mm
  short of the last roller, so span 5's limit is always 3.5 N. `check --margin 10` accepts this plan,
  which takes 6:55:

      {"gains": {"supply_p": 52.8, "supply_i": 436, "takeup_p": 52.8, "takeup_i": 436, "arm_p": 3.3},
       "ramp_fps_per_s": 8, "segments": [
        {"first_frame": 1, "last_frame": 100, "from_fps": 0, "to_fps": 40},
        {"first_frame": 101, "last_frame": 15850, "from_fps": 40, "to_fps": 40},
        {"first_frame": 15851, "last_frame": 15948, "from_fps": 40, "to_fps": 6},
        {"first_frame": 15949, "last_frame": 16011, "from_fps": 6, "to_fps": 6},
        {"first_frame": 16012, "last_frame": 16014, "from_fps": 6, "to_fps": 0}]}

- What it did: exited with 1 and "Even at 1 fps, span 5 comes too near its limit of 2.08 N at frame 16014".
  Adding `"min_fps": 6`, which only forbids more plans, makes it find one.
- Input B: the sample with no splices, `"min_fps": 48`, and the take-up motor's `max_rpm` at 150.
- Right answer: a refusal with a frame at which that motor can be too fast. In frame 1, no plan is above
  6 fps, or about 20 rpm. `check --margin 10` names frame 46 for a plan that rises to 48 at the top ramp.
- What it did: "Even at 48 fps, the take-up motor runs out of speed at frame 1".

### Known gaps, for the owner to decide
README.md or NOTES.md allows each of these, but each could hurt a user.

1. **Should splices be tested where their tolerances let them meet?** Take the sample with 1,000 frames,
   `"tolerances": {"splice_frames": 32}`, a weak splice at 500 (12 fps, 2.4 N) and a splice at 564 with a
   `step_mm` of 1. `tune` gives a plan. If they're really at 530 and 532, both within tolerance, `check`
   rejects that plan with no margin and before any stop: "the weak splice at frame 530 crosses the rollers
   too fast at frame 508". With a `step_mm` of 0.4 and the weak splice at 8 or 24 fps, the plans held.
2. **Should the first and last segments have to be short, with `min_fps`?** On the sample with no splices
   and a `min_fps` of 12, `check` accepts frames 1 to 16009 going from 0 to 12, and the rest from 12 to 0.
   Every frame is then below 12 fps, so the whole scan is spoiled, and the report doesn't say so. The same
   goes for a long last segment. The ticket's rule allows both.
3. **Should the stopping distance have a margin?** Of the plans that were tried with more stops, one
   failed between the tested places, with no margin: "the film runs on too far in an emergency stop at
   frame 68". It had a stop time of 0.09 s, a control period of 10 ms and over 1 mm of runout on each reel.
   No span went slack or over its limit in any of them.
4. **Should `tune` say when it falls back on running the whole film at `min_fps`?** With a `min_fps` of 6,
   input A above gets 6 fps throughout, which takes 44:30. `check` accepts the 6:55 plan for that job too.
5. **Should the film be followed until it has left the rollers?** A plan starts with frame 1 at the gate
   and ends with the last frame there. So input A's weak splice is never tested on the last roller or in
   span 5, though it has to pass both when the film is wound off. The same splice at frame 5400 has no plan.
