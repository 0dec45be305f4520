# Notes

## Open questions about the spec
None.

## Rules that must always hold
1. I'm never given a plan in which a span went slack, in the run or in a tested start or stop.
2. I'm never given a plan in which a span went over its tension limit, in the run or in a tested start or stop.
3. The film has finished slowing before a weak splice reaches the first roller, and stays slow until it has passed the last.
4. The speed plan covers every frame exactly once.
5. The gains and speeds that I'm given are exactly the ones that were tested.
6. A mistake in my description of the film or the scanner is reported, and never guessed around.
7. I'm never given a plan unless a stop and a restart passed in every frame in which a splice that's weak, or has a step, is at the rollers.
8. The controller never winds up while the film is told to stand still.
9. I'm never given a plan unless it passed as entered and at every extreme of my tolerances.
10. Wherever a weak splice really is within its tolerance, the film has finished slowing before it reaches the rollers.
11. Once the film is up to speed, my plan never takes it below the scanner's lowest speed until it slows for the end.
12. I'm never given a plan unless it passed with the reels mounted both ways.
13. I'm never given a plan if a motor can't hold the film still.
14. When `tune` finds no plan, its reason and frame are true of a plan for my job.

## Other rules
- The scanner's controller is the one in README.md.
- An emergency stop is a powered one, in which the motors brake the film.
- Away from splices, stops are only tested at the places that README.md lists. The margin is 10 for `tune` and 0 for `check`, unless another is asked for.
- The film may go on slowing with a weak splice on the rollers, if it's already slow enough.
- A layout is simulated as it's entered, even if it couldn't be built.
- Each weak splice has its own speed and tension limit.
- Where a splice's stops call for a lower speed, `tune` slows around that splice, and not along the plain film. That's from half a second before it leaves the supply reel until it's on the take-up reel, wherever it may be, or further if one of its stops did harm there.
- A place that's chosen for a stop more than once is tested and counted once.
- A span's limit is the lowest of the film's, its own, and that of any weak splice in it or on a roller beside it. A splice that's wound on a reel isn't limited, unless a roller is so close that the splice is on it too.
- A plan is also rejected if the arm reaches the end of its travel, or a motor passes its top speed.
- It's rejected if the film is ever more than 25 mm from where the plan has it, except during a stop.
- It's rejected if a stop carries the film more than twice as far as it was told to go, plus those 25 mm.
- It's rejected if a weak splice really crosses the rollers more than 0.5 fps above its own top speed, in the run or in a tested stop or restart.
- A splice is on a roller within its radius of the end of a span. The stretch that has to be slow for a weak splice runs from where it first touches a roller until it has left them all, and is widened at each end by the arm's travel and those 25 mm. `tune` goes further, and is slow from half a second before the splice leaves the supply reel until it's on the take-up reel.
- The margin applies to the tension limits, the arm's travel, the motors' speeds and a weak splice's 0.5 fps. It also keeps each span above that percentage of the arm's tension.
- Speeds are whole frames a second. A plan starts and ends at rest, lists its segments in order, never jumps in speed, and changes speed steadily in time within a segment, no faster than its ramp.
- An emergency stop never commands a higher speed than the plan would have. The restart speeds up at the plan's ramp.
- After a stop, a restart and the last frame, the film is watched until the slower reel should have settled. That's 12 × the mass that it drives ÷ its `_p` gain, but at least half a second and at most a minute. The restart begins at twice the stop's time plus that.
- The film starts with frame 1 at the gate. Its leader and trailer are taken to be as stiff and strong as the film, and aren't counted in the packs.
- A length in metres is rounded up to whole frames. A film has 2 to 1,000,000 frames, and a scanner has 1 to 500 rollers.
- Splices may be logged in any order, but not twice or beyond the last frame. `splices` has to be there, even if it's empty.
- `tune` chooses well-damped gains. Only if none of them give a plan does it try firmer ones, which ring more. Of gains that are equally quick, it prefers those with which a scanner that responds half as strongly could still run at half the speed.
- Once `tune` has given up on a plan, it only goes on to gains and ramps that get past the place of that plan's fault, and prefers those that do so quickly.
- If `tune` finds no plan, it leaves the `--out` file as it was. It never overwrites the job.
- A tolerance may take a number right to the end of its range, but no further. A splice that its tolerance would take off the film stays at the first or the last frame, and that's no mistake.
- The exact rules are checked before anything is simulated. So a plan that's too fast anywhere that a weak splice may be is rejected for that, and the message names no extreme.
- The motors' holding torque is checked after the exact rules and before anything is simulated: as entered and then at each extreme, and in each the supply motor first.
- If several extremes fail, `check` names the first. Low comes before high and early before late, with thickness changing slowest and splices fastest.
- The trials with the take-up reel half a turn round come after all the others, in the same order.
- Rules 1, 2 and 7 hold of the job as entered and at each extreme, with the reels mounted either way. A splice gets no stops for the places in between.
- If a fault meets several splices, `tune` slows through the whole tolerance of those with the lowest top speed. One that only happens to be beside a weaker splice isn't slowed for elsewhere.
- When `tune` says "Even at 1 fps", the reason is the one that `check` gives for a plan that's slowed to that speed where the fault is, and may be quicker elsewhere.
- If `tune` finds no plan, it names an extreme unless the simulation fails as entered. If it would find none without the tolerances either, the reason is for the plan that it gave up on for that job, slowed wherever a weak splice may be.
- A `min_fps` of 1 isn't the same as none, since it forbids a pause. A `min_fps` of `null` is a mistake.
- `min_fps` only limits the plan's own speeds. A stop and a restart go below it, and the film's real speed isn't held to it.
- A plan that's both too slow for the scanner and too fast for a weak splice is rejected as too slow.
- `tune` never tries a ramp that's too gentle to reach `min_fps` and stop again within the film.
- If a weak splice's `max_fps` is below `min_fps`, neither gives way: `check` rejects every plan, and `tune` names the splice. It's no obstacle if it's so near an end of the film that it's never at the rollers.
- The report's count of stops always has commas.
