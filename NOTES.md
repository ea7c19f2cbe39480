# Notes

## Open questions about the spec
- **Where does the righting curve end?** We take its last entered tilt, or the tilt where its lever falls to zero if that comes first. A ship has nothing to right her past either.
- **What is "a calmer region"?** We take the calmest grade that any course has at the same speed: calm if there is one, and otherwise over the limits but with no failures.
- **What are "the limits"?** We take one for tilt, and one for the sideways force on each piece of cargo. A peak that equals its limit isn't under it.
- **What tolerance, and for which ships?** We take 1% of the plain integrator's peak, over two minutes of rolling, but not every accepted study meets it. Against four times as many steps, the sample ships were within 0.5%, and 12 of 432,000 trials of drawn merchant ships were over 1%, and the worst was 2.3% out. Six more failed at one step size and not at the other. Small boats with little damping, or jagged curves, can be 35% out, and 5% even against the same steps in 64 bits. Nothing warns of that. Shorter steps would help the milder cases, but would slow and change every chart.
- **Should a sheer drop at the curve's end be read as its end?** We roll the curve as it's entered, with steps that suit its steepest piece. So a drop to 0 within a hundredth of a degree takes the large ship from under a second to 45 s, and a sheerer one takes longer still.
- **May a cargo's name have a `#`?** We take any `#` to begin a comment. So a line that ends `name=bay#3 offset=18` is a cargo named `bay` on the centreline, with no warning. Requiring a space before a comment would allow such names.
- **Must a long, sensitive trial end just as one particular integrator says?** The spec only asks that of short runs. We aim for it anyway, so that tuning changes no chart, but we trust a quick sketch of a trial wherever its estimated error can't matter. Certainty would mean rolling every trial in full, which takes about six times as long.

## Rules that must always hold
1. A speed and course is marked calm only if every one of its trials stays under the limits.
2. A trial that passes the end of the righting curve is counted as a failure, exactly once, and no other trial is.
3. Every speed and course gets just the number of trials that I asked for.
4. Short runs match a plain integrator within tolerance.
5. The turn that I'm shown leads somewhere calmer, and no smaller turn gets as calm.
6. The same study always gives the same chart.

## Other rules
- The righting curve is straight between its points, and the same to both sides. A ship whose first lever isn't positive is refused, since she has no upright roll period.
- A trial starts at rest, heeled to starboard by `start_tilt`, in the full sea. Its peaks and its failure are judged at every step, including the start. A tilt that overflows to something that isn't a number counts as a failure.
- Every speed and course meets the same wave trains. Raising `count` keeps the earlier trains and adds more.
- Where any trial failed, no peaks are shown, since nothing is known past the curve's end. The CSV leaves them blank.
- The grades are calm, rough (over a limit, with no failures) and failing. A CSV turn is in degrees, positive to starboard, and blank if no course is calmer.
- A turn keeps the speed, and ends on one of the chart's courses. A tie goes to starboard, unless only port avoids swinging through failures. The smallest turn is shown even if it swings through some, with a warning. Any failing course between its start and its end counts, even one in the patch that she's leaving.
- Peaks are judged before they're rounded for printing.
- Where several speeds or courses share a character of the rose, the worst shows. The rose is coloured only on a terminal, and not if NO_COLOR is set.
- A number in a study is 0, or from a millionth to a million in size, so that 32-bit lanes can hold what's made from it. A seed is any whole number from 0 up to 2^63 - 1. A trial that needs over 2^24 steps, about a month at sea, is refused as too long to be accurate.
- Waves higher than a seventh of their length are refused, as they would break. So are unknown or repeated fields, and cargo names that repeat or have a comma, a quote or a control character.
