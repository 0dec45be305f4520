# Reviews

## 2027-01-09, at 1b0d26b

I found no plan that was accepted though it broke a rule, no panic and no lost file. Both bugs are in
how `tune` gives up. "The sample" is examples/newsreel.json, and times are on four cores.

### What I tried
- About 50 odd job files: repeated names, nulls, wrong types, huge numbers, files cut short or doubled,
  and each edge of `min_fps`. Plans that are empty, pause or never stop, and gains from 0 to 1e15.
- `--out` as the job itself, by a link and a hard link, and as a folder, a missing folder and a full disk.
- About 540 drawn jobs of 2 to 3,000 frames, most with `min_fps`, and some with tolerances or with
  splices at the ends. `check` gave the same report for each tuned plan, and each kept to `min_fps`.
- About 490 of those plans again with many more stops, and about 670 checks at numbers drawn from
  inside the tolerances. One failed, which is question 3 below.
- I didn't run the million-frame film, or check the physics against a model of my own.

### Bugs

**1. With a low `min_fps`, `tune` takes minutes to refuse a job that it otherwise refuses at once.**
- Input: the sample with `"gauge": "16mm"`, `"length": {"metres": 600}`, `"min_fps": 1`, and only this splice:
  `{"frame": 75000, "weak": {"max_fps": 8, "max_tension_n": 1.5}}`.
- Right answer: a refusal within seconds. The splice bears less than the arm's 1.8 N at rest, so no speed
  or ramp can help. Without `min_fps`, the job is refused in 0.6 s.
- What it did: printed nothing for 211 s, and then gave that same refusal, word for word: "Even at 1 fps,
  span 1 exceeds its limit of 1.5 N at frame 74906". With a `min_fps` of 6 it took 35 s. README.md gives
  such a wait only for a million frames, and this is an ordinary reel of about 80,000.

**2. Near either end of the film, `tune` can give a reason or a frame that's true of no plan.**
- Input A: the sample with only this splice: `{"frame": 16014, "weak": {"max_fps": 8, "max_tension_n": 2.08}}`.
- Right answer: a plan, or at least a true reason. The film ends with this splice in span 4, over 100 mm
  short of the last roller, so span 5's limit is always 3.5 N. `check --margin 10` accepts this plan,
  which takes 6:55:

      {"gains": {"supply_p": 52.8, "supply_i": 436, "takeup_p": 52.8, "takeup_i": 436, "arm_p": 3.3},
       "ramp_fps_per_s": 8, "segments": [
        {"first_frame": 1, "last_frame": 100, "from_fps": 0, "to_fps": 40},
        {"first_frame": 101, "last_frame": 15850, "from_fps": 40, "to_fps": 40},
        {"first_frame": 15851, "last_frame": 15948, "from_fps": 40, "to_fps": 6},
        {"first_frame": 15949, "last_frame": 16011, "from_fps": 6, "to_fps": 6},
        {"first_frame": 16012, "last_frame": 16014, "from_fps": 6, "to_fps": 0}]}

- What it did: exited with 1 and "Even at 1 fps, span 5 comes too near its limit of 2.08 N at frame 16014".
  Adding `"min_fps": 6`, which only forbids more plans, makes it find one.
- Input B: the sample with no splices, `"min_fps": 48`, and the take-up motor's `max_rpm` at 150.
- Right answer: a refusal with a frame at which that motor can be too fast. In frame 1, no plan is above
  6 fps, or about 20 rpm. `check --margin 10` names frame 46 for a plan that rises to 48 at the top ramp.
- What it did: "Even at 48 fps, the take-up motor runs out of speed at frame 1".

### Known gaps, for the owner to decide
README.md or NOTES.md allows each of these, but each could hurt a user.

1. **Should splices be tested where their tolerances let them meet?** Take the sample with 1,000 frames,
   `"tolerances": {"splice_frames": 32}`, a weak splice at 500 (12 fps, 2.4 N) and a splice at 564 with a
   `step_mm` of 1. `tune` gives a plan. If they're really at 530 and 532, both within tolerance, `check`
   rejects that plan with no margin and before any stop: "the weak splice at frame 530 crosses the rollers
   too fast at frame 508". With a `step_mm` of 0.4 and the weak splice at 8 or 24 fps, the plans held.
2. **Should the first and last segments have to be short, with `min_fps`?** On the sample with no splices
   and a `min_fps` of 12, `check` accepts frames 1 to 16009 going from 0 to 12, and the rest from 12 to 0.
   Every frame is then below 12 fps, so the whole scan is spoiled, and the report doesn't say so. The same
   goes for a long last segment. The ticket's rule allows both.
3. **Should the stopping distance have a margin?** Of the plans that were tried with more stops, one
   failed between the tested places, with no margin: "the film runs on too far in an emergency stop at
   frame 68". It had a stop time of 0.09 s, a control period of 10 ms and over 1 mm of runout on each reel.
   No span went slack or over its limit in any of them.
4. **Should `tune` say when it falls back on running the whole film at `min_fps`?** With a `min_fps` of 6,
   input A above gets 6 fps throughout, which takes 44:30. `check` accepts the 6:55 plan for that job too.
5. **Should the film be followed until it has left the rollers?** A plan starts with frame 1 at the gate
   and ends with the last frame there. So input A's weak splice is never tested on the last roller or in
   span 5, though it has to pass both when the film is wound off. The same splice at frame 5400 has no plan.

## 2027-01-09, at 93005c1

A second review of the same code, so the two bugs above are still open. I found two more bugs and two more
gaps, and no panic or lost file. Times are on four cores.

### What I tried
- The physics, against a model that I wrote in C from README.md and the code, with steps of 20 to 50 µs.
  On the sample's plan, every tension agrees with the report to 0.01 N. That checks the arithmetic, and
  not whether a real scanner behaves so.
- 80 drawn jobs of 15 to 600 m, in every gauge, on scanners with 2 to 7 rollers. `tune` gave 78 plans. In
  my model, with the reels mounted at drawn angles and 50 or more stops at drawn places, none went slack,
  passed a tension limit, ran out of arm or rushed a weak splice.
- In that model, the sample's plan with a restart straight after the stop, and with a second stop during
  the restart. Both were safe.
- slow/largest.sh, which passed in 6.5 min and 110 MB, and the owner's cases, whose exit codes and reports
  match, apart from the one that the ticket corrects.
- Top ramps up to 1,000 and speeds up to 240, weak motors, splices side by side, tolerances that end right
  at a range's edge, odd `--margin`s, a job from a pipe or with a BOM and CRLF, and a full or closed output.

### Bugs

**3. The two reels' runouts are taken to start in step, so they can cancel and hide a tension over the limit.**
- Input: the sample with `"length": {"frames": 150}`, no splices, the film's `max_tension_n` at 2.25, a
  `runout_mm` of 2 on both reels, and a `spring_n_per_m` of 1000.
- Right answer: a plan that's safe however the reels are mounted, or a refusal. A job can't give a reel's
  angle, and neither README.md nor NOTES.md says that one is assumed. With the take-up reel half a turn
  round, my model has span 5 at 2.35 N in the plain run, which is over the limit.
- What it did: `tune` gave a plan at 26 fps, with a peak of 1.97 N, or 88% of the limit. My model agrees
  when the reels start in step. The program shows the cancelling by itself too. Make either reel perfectly
  true, with a `runout_mm` of 0, and `check --margin 10` rejects that plan. With a take-up core of 96 mm, so
  that the reels drift out of step, plain `check` says "span 5 exceeds its limit of 2.25 N at frame 97".
- I only saw harm with a short film, like reels and a stiff arm. On the sample's 300 m, with that runout
  and a spring of up to 600, the angle moved the running peak by about 2% of the limit at most.

**4. `tune` takes minutes to refuse a job in which two splices are only unsafe together.** Unlike bug 1,
this needs no `min_fps`.
- Input: the sample with the weak splice at 5400 bearing 2.15 N, and one more: `{"frame": 5403, "step_mm": 0.6}`.
- Right answer: a refusal within seconds. With the new splice at 6400, the job tunes in 2.4 s. With it at
  5403, `check --margin 10` takes 3 s to reject a plan that's at 1 fps throughout, for the reason below.
- What it did: printed nothing for 129 s, and then "Even at 1 fps, span 5 comes too near its limit of 2.15 N
  at frame 5410". With 2.2 N and a `step_mm` of 1, it took 175 s. README.md gives 4 s for this reel.

### Known gaps, for the owner to decide

6. **Should a plan be rejected if the film never comes to rest after an emergency stop?** README.md says that
   "a slow creep" isn't followed. Take the sample with the supply motor's `max_torque_nm` at 0.16 and a
   `spring_n_per_m` of 60, so that this motor can't hold the arm's tension on a full reel. `tune` gives a
   plan, with no warning. In my model, a stop at frame 100 leaves the take-up reel pulling the film on at
   14 mm/s: 0.9 m after a minute, and 1.8 m after two. NOTES.md allows that stop 53 mm. The tension stays safe.
   To see a creep in the program, also give that job 300 frames, no splices and a supply core of 250 mm, and
   tune it. Then set the plan's `supply_p` to 0.1, so that the film is watched for a minute. `check` now
   says "the film doesn't keep to the plan at frame 300".
7. **Should a higher top ramp ever give a far slower plan?** README.md says that the search "may miss a quicker
   one". Take the sample with 600 m, no splices, both motors' `max_torque_nm` at 0.36 and an
   `emergency_stop_s` of 10. With a `max_ramp_fps_per_s` of 100, the scan takes 11:23. With 200, which only
   allows more plans, it takes 1:23:56 and is never above 13 fps. `check --margin 10` accepts the 11:23 plan
   for that job too. At 300 m, 0.4 N m and 2 s, top ramps of 500 and 1,000 give 5:35 and 19:03.
