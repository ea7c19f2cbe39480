# Notes

## Open questions about the spec
- Should there be a way to roll every trial exactly? Rules 1 and 2 rest on the sketches' estimates of their own error, which no known study beats, but which aren't bounds. Rolling every trial would remove that doubt, but takes the large ship 3.5 s in place of 0.8 s, which is past the time that she's allowed.

## Rules that must always hold
1. A speed and course is marked calm only if every one of its trials stays under the limits, including those of cargo that isn't shown.
2. A trial that passes the end of the righting curve is counted as a failure, exactly once, and no other trial is.
3. Every speed and course gets just the number of trials that I asked for, in each variant. They're the very trials that the variant would get as a study alone.
4. Short runs match a plain integrator within tolerance.
5. The turn that I'm shown leads somewhere calmer, and no smaller turn gets as calm.
6. The same study always gives the same chart.
7. A speed and course is marked calm only if every variant, run alone, finds it calm.
8. Its counts are the sums of the variants' own, and its peaks are the worst of theirs, so adding a value never makes it calmer.
9. A study with no list gets none of the words, sections or columns about variants, and pays no time for them.
10. `--cargo` only chooses whose forces are printed, and adds no time. The named pieces' peak forces, the peak tilts, the grades, the counts and the turns are the same as without it.
11. Without `--cargo`, every piece is shown, and the summary has no "Cargo shown" line.
12. Changing which line endings a study uses never changes its answer, or the line that a mistake is reported on.

## Other rules
- The righting curve ends at its last entered tilt, or where its lever falls to zero if that comes first, or at the top of that drop if it's under half a degree wide. The width is between the two entered tilts, as they were written, so 31.8 to 32.3 is half a degree. A `start_tilt` on such a drop is refused, as it's past the end.
- The rest of the curve is rolled as it's entered, with steps that suit its steepest piece. So any other very steep piece can take minutes. Users must be told so.
- "A calmer region" is the calmest grade that any course has at the same speed: calm if there is one, and otherwise over the limits but with no failures.
- There's one limit for tilt, and one for the sideways force on each piece of cargo. A peak that equals its limit isn't under it.
- The tolerance is 1% of the plain integrator's peak, over two minutes of rolling. Not every accepted study meets it, and the chart doesn't warn of that, so users must be told. Against four times as many steps, the sample ships were within 0.5%, and 12 of 432,000 trials of drawn merchant ships were over 1%, and the worst was 2.3% out. Six more failed at one step size and not at the other. Small boats with little damping, or jagged curves, can be 35% out, and 5% even against the same steps in 64 bits.
- A long, sensitive trial needn't end just as one particular integrator says. We aim for it anyway, so that tuning changes no chart, but we trust a quick sketch of a trial wherever its estimated error can't matter. Users must be told that it's an estimate.
- Any `#` begins a comment. So a line that ends `name=bay#3 offset=18` is a cargo named `bay` on the centreline, with no warning. Users must be told so.
- The righting curve is straight between its points, and the same to both sides. A ship whose first lever isn't positive is refused, since she has no upright roll period.
- A trial starts at rest, heeled to starboard by `start_tilt`, in the full sea. Its peaks and its failure are judged at every step, including the start. A tilt that overflows to something that isn't a number counts as a failure.
- Within a variant, every speed and course meets the same wave trains. Raising `count` keeps the earlier trains and adds more.
- Where any trial failed, no peaks are shown, since nothing is known past the curve's end. The CSV leaves them blank.
- The grades are calm, rough (over a limit, with no failures) and failing. A CSV turn is in degrees, positive to starboard, and blank if no course is calmer.
- A turn keeps the speed, and ends on one of the chart's courses. A tie goes to starboard, unless only port avoids swinging through failures. The smallest turn is shown even if it swings through some, with a warning. Any failing course between its start and its end counts, even one in the patch that she's leaving.
- Peaks are judged before they're rounded for printing.
- Where several speeds or courses share a character of the rose, the worst shows. The rose is coloured only on a terminal, and not if NO_COLOR is set.
- A number in a study is 0, or from a millionth to a million in size, so that 32-bit lanes can hold what's made from it. A seed is any whole number from 0 up to 2^63 - 1. A trial that needs over 2^24 steps, about a month at sea, is refused as too long to be accurate.
- A `linear` of 1 or more is refused, and no other slip in a decimal is. A list that also repeats a number, such as `linear=2,2`, is refused for the repeat first.
- Waves higher than a seventh of their length are refused, as they would break. So are unknown or repeated fields, and cargo names that repeat or have a comma, a quote or a control character.
- A study is refused before any rolling if a list repeats a number, if it has over 1,000 variants, or if any variant would be refused alone. If it has several of those mistakes, they're reported in that order, and a trial that's too long comes last.
- Numbers in a list are compared by value, so 0 and -0 are a repeat. `from=0,360` isn't one.
- Only the listed values are tried, and none between them. The chart must say so, as it must of the speeds and courses between its own, and of the trials that weren't run. The CSV has no warnings.
- The summary names only the numbers that it names without lists, so a list of `gm_change`, `linear` or `quadratic` shows just in the chart's last section.
- That section goes by field, whatever the order of the study's lines, and gives all of one `waves` line's lists before the next one's. A lone `waves` line is `waves 1`.
- A count has commas in a sentence, as in "1,000 variants", and none in a table or the CSV.
- Whenever a piece is left out, and only then, the chart must say that it still counts, since a course can be rough with no `#` in the tables that are shown. It doesn't say which piece is the cause.
- An empty or repeated name in `--cargo` is reported before the study is read. A name that no `cargo` line has is reported after the study's own mistakes, except for a trial that's too long. Of several such names, the first is given.
- Spaces around a name in `--cargo` are part of it, so `a, b` is refused. A name may begin with a dash. If the option is given several times, its names make one list.
