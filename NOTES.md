# Notes

## Rules that must always hold
1. A speed and course is marked calm only if every one of its trials stays under the limits, in every variant, and for every piece of cargo, whether it's shown or not.
2. A trial that passes the end of the righting curve is counted as a failure, exactly once, and no other trial is.
3. Every speed and course gets just the number of trials that I asked for in each variant, and they're the very trials that the variant would get as a study alone. Its counts are the sums of the variants' own, and its peaks are the worst of theirs, so adding a value never makes it calmer.
4. Short runs match a plain integrator within tolerance, which is 1% of its peak over two minutes. README.md must tell users of the ships that miss it, and that a sketch's margins are only estimates.
5. The turn that I'm shown leads somewhere calmer, and no smaller turn gets as calm.
6. The same study always gives the same chart, or the same mistake on the same line, whichever line endings it uses.
7. `--cargo` only chooses whose forces are printed. It changes no peak, grade, count or turn, and adds no time.

## Other rules
- The width of a drop at the righting curve's end is between the two tilts as they were written, so 31.8 to 32.3 is half a degree. A `start_tilt` on a narrower drop is refused, as it's past the end.
- A long, sensitive trial needn't end just as one particular integrator says. We aim for it anyway, so that tuning changes no chart.
- A line that ends `name=bay#3 offset=18` is a cargo named `bay` on the centreline, with no warning.
- The righting curve is straight between its points, and the same to both sides. A ship whose first lever isn't positive is refused, since she has no upright roll period.
- A trial starts at rest, heeled to starboard by `start_tilt`, in the full sea. Its peaks and its failure are judged at every step, including the start. A tilt that overflows to something that isn't a number counts as a failure.
- Within a variant, every speed and course meets the same wave trains. Raising `count` keeps the earlier trains and adds more.
- The CSV leaves the peaks blank where any trial failed. Its turn is in degrees, positive to starboard, and blank if no course is calmer. It has none of the summary's warnings.
- A tie between turns goes to starboard, unless only port avoids swinging through failures. The smallest turn is shown even if it swings through some, with a warning. Any failing course between its start and its end counts, even one in the patch that she's leaving.
- Peaks are judged before they're rounded for printing.
- The rose is coloured only on a terminal, and not if NO_COLOR is set.
- A number in a study is 0, or from a millionth to a million in size, so that 32-bit lanes can hold what's made from it. A seed is any whole number from 0 up to 2^63 - 1. A trial that needs over 2^24 steps, about a month at sea, is refused as too long to be accurate.
- A list of `linear` values that repeats a number, such as `linear=2,2`, is refused for the repeat, even if it's also 1 or more.
- Waves higher than a seventh of their length are refused, as they would break. So are unknown or repeated fields, and cargo names that repeat or have a comma, a quote or a control character.
- Mistakes in lists are refused before any rolling. A repeated number is reported first, then too many variants, then a variant that would be refused alone, and last a trial that's too long.
- Numbers in a list are compared by value, so 0 and -0 are a repeat. `from=0,360` isn't one.
- The summary names only the numbers that it names without lists, so a list of `gm_change`, `linear` or `quadratic` shows just in the chart's last section.
- That section goes by field, whatever the order of the study's lines, and gives all of one `waves` line's lists before the next one's. A lone `waves` line is `waves 1`.
- A count has commas in a sentence, as in "1,000 variants", and none in a table or the CSV.
- The chart doesn't say which piece of cargo makes a course rough, if that piece isn't shown.
- An empty or repeated name in `--cargo` is reported before the study is read. A name that no `cargo` line has is reported after the study's own mistakes, except for a trial that's too long. Of several such names, the first is given.
- Spaces around a name in `--cargo` are part of it, so `a, b` is refused. A name may begin with a dash. If the option is given several times, its names make one list.
