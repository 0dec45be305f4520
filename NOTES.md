# Notes

## Open questions about the spec
- **Which controller does the scanner have?** The spec names none. We assume a speed loop on each reel, with the spring arm trimming the supply reel's speed, and no capstan. The gains mean nothing to a scanner with another control law.
- **What is an emergency stop?** We assume that the motors keep their power and brake the film. A power cut isn't simulated.
- **How slow is slow enough for a weak splice?** The technician gives each weak splice a top speed and a tension limit of its own.

## Rules that must always hold
1. I'm never given a plan in which a span went slack, in the run or in a tested start or stop.
2. I'm never given a plan in which a span went over its tension limit, in the run or in a tested start or stop.
3. The film has finished slowing before a weak splice reaches the first roller, and stays slow until it has passed the last.
4. The speed plan covers every frame exactly once.
5. The gains and speeds that I'm given are exactly the ones that were tested.
6. A mistake in my description of the film or the scanner is reported, and never guessed around.
