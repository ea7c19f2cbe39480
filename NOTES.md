# Notes

## Open questions about the spec
- **Where does the righting curve end?** We take its last entered tilt, or the tilt where its lever falls to zero if that comes first. A ship has nothing to right her past either.
- **What is "a calmer region"?** We take the calmest grade that any course has at the same speed: calm if there is one, and otherwise over the limits but with no failures.
- **What are "the limits"?** We take one for tilt, and one for the sideways force on each piece of cargo. A peak that equals its limit isn't under it.
- **What tolerance?** We take 1% of the plain integrator's peak, over two minutes of rolling.

## Rules that must always hold
1. A speed and course is marked calm only if every one of its trials stays under the limits.
2. A trial that passes the end of the righting curve is counted as a failure, exactly once, and no other trial is.
3. Every speed and course gets just the number of trials that I asked for.
4. Short runs match a plain integrator within tolerance.
5. The turn that I'm shown leads somewhere calmer, and no smaller turn gets as calm.
6. The same study always gives the same chart.
