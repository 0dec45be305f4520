# Notes

## Rules that must always hold
1. I'm never given a plan in which a span went slack or over its tension limit, in the run or in a tested start or stop.
2. I'm never given a plan unless a stop and a restart passed in every frame in which a splice that's weak, or has a step, is at the rollers.
3. I'm never given a plan unless it passed, by rules 1 and 2, as entered and at every extreme of my tolerances, with the reels mounted both ways.
4. Wherever a weak splice really is within its tolerance, the film has finished slowing before it reaches the first roller, and stays slow until it has passed the last.
5. The speed plan covers every frame exactly once.
6. Once the film is up to speed, my plan never takes it below the scanner's lowest speed until it slows for the end.
7. The gains and speeds that I'm given are exactly the ones that were tested.
8. The controller never winds up while the film is told to stand still.
9. I'm never given a plan if a motor can't hold the film still.
10. A mistake in my description of the film or the scanner is reported, and never guessed around.
11. When `tune` finds no plan, its reason and frame are true of a plan for my job.

## Other rules

### The job
- A film has 2 to 1,000,000 frames, and a scanner has 1 to 500 rollers. A length in metres is rounded up to whole frames.
- Splices may be logged in any order, but not twice or beyond the last frame. `splices` has to be there, even if it's empty.
- A tolerance may take a number right to the end of its range. A splice that its tolerance would take off the film stays at the first or the last frame, and that's no mistake.
- A `min_fps` of 1 isn't the same as none, since it forbids a pause. A `min_fps` of `null` is a mistake.

### The plan
- Speeds are whole frames a second. A plan lists its segments in order, and changes speed steadily in time within each.
- A splice is on a roller within its radius of the end of a span. The stretch that has to be slow for a weak splice runs from where it first touches a roller until it has left them all, and is widened at each end by the arm's travel and 25 mm. The film may go on slowing there, if it's already slow enough.
- A weak splice whose `max_fps` is below `min_fps` is no obstacle if it's so near an end of the film that it's never at the rollers.

### The simulation
- A layout is simulated as it's entered, even if it couldn't be built.
- The leader and the trailer are taken to be as stiff and strong as the film, and aren't counted in the packs.
- A weak splice that's wound on a reel has no tension limit, unless a roller is so close that the splice is on it too.
- An emergency stop is a powered one, in which the motors brake the film. It never commands a higher speed than the plan would have. The restart speeds up at the plan's ramp.
- A place that's chosen for a stop more than once is tested and counted once.
- After a stop, a restart and the last frame, the film is watched until the slower reel should have settled. That's 12 × the mass that it drives ÷ its `_p` gain, but at least half a second and at most a minute. The restart begins at twice the stop's time plus that.
- Besides its tensions, a plan is rejected if:
  - the arm reaches the end of its travel, or a motor passes its top speed;
  - the film is ever more than 25 mm from where the plan has it, except during a stop;
  - a stop carries the film more than twice as far as it was told to go, plus those 25 mm; or
  - a weak splice really crosses the rollers more than 0.5 fps above its own top speed, in the run or in a tested stop or restart.
- The margin applies to the tension limits, the arm's travel, the motors' speeds and a weak splice's 0.5 fps. It also keeps each span above that percentage of the arm's tension.

### Which reason `check` gives
- The rules about the planned speeds come first, and their messages name no extreme. A plan that's both too slow for the scanner and too fast for a weak splice is rejected as too slow.
- The motors' holding torque is next: as entered and then at each extreme, and in each the supply motor first.
- The simulations come last: as entered, then at each extreme, and then in that order again with the take-up reel half a turn round.
- Among the extremes, low comes before high and early before late, with thickness changing slowest and splices fastest.

### What `tune` chooses
- It chooses well-damped gains. Only if none of them give a plan does it try firmer ones, which ring more. Of gains that are equally quick, it prefers those with which a scanner that responds half as strongly could still run at half the speed.
- It never tries a ramp that's too gentle to reach `min_fps` and stop again within the film.
- Once it has given up on a plan, it only goes on to gains and ramps that get past the place of that plan's fault, and prefers those that do so quickly.
- Where a splice is weak, or its stops call for a lower speed, it slows around that splice, and not along the plain film. That's from half a second before the splice leaves the supply reel until it's on the take-up reel, or further if one of its stops did harm there.
- If a fault meets several splices, it slows through the whole tolerance of those with the lowest top speed. One that only happens to be beside a weaker splice isn't slowed for elsewhere.
- If it finds no plan, it names an extreme unless the simulation fails as entered. If it would find none without the tolerances either, the reason is for the plan that it gave up on for that job, slowed wherever a weak splice may be.
- If it finds no plan, it leaves the `--out` file as it was. It never overwrites the job.
