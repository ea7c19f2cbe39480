# Reviews

## 2027-01-09, at 09a1752

### Bug: a course is marked calm, though one of its trials passes the tilt limit
Run `rollchart --csv` on this study:

    ship length=350.9 beam=54.4 draught=20.93 roll_period=15.3 gm_change=0
    damping linear=0 quadratic=0.524
    righting tilt=1 lever=0.1425
    righting tilt=2 lever=0.2993
    righting tilt=3 lever=0.4831
    righting tilt=4 lever=0.7032
    righting tilt=5 lever=0.9644
    righting tilt=6 lever=1.2651
    righting tilt=7 lever=1.5956
    righting tilt=8 lever=1.9367
    righting tilt=9 lever=2.2582
    righting tilt=10 lever=2.5171
    righting tilt=11 lever=2.6563
    righting tilt=12 lever=2.6026
    righting tilt=13 lever=2.2659
    waves height=9.53 period=12.6 from=90 spread=0 peakedness=7
    limits tilt=7.9
    chart speeds=0 course_step=30
    trials count=4 minutes=30 seed=83

- **The right answer:** course 120 is rough, with one trial over the limit and a peak of about 8.1 degrees. SPEC.md and rule 1 of NOTES.md allow "calm" only if every trial stays under the limits. The fourth trial (train 3) reaches 8.169 when the program's own `lanes.roll` rolls it to its end. The plain 64-bit integrator of src/plain.tests gives 7.989 with the same steps, 8.112 with 4 times as many, and 8.106 with 64 times. All are over 7.9.
- **What it did:** it printed `0,120,calm,4,0,0,,,,7.823`, with no warning. Course 240 is calm too, and also reaches 8.169 in `lanes.roll`.
- NOTES.md lets a long, sensitive trial differ from one particular integrator. I count this one because every integrator that I tried puts it over the limit.
- It's rare, and this ship is an odd one. Her curve stiffens quickly, and she has no linear damping. Other runs on her and on a 17 m boat gave a count of trials over the limit that was one short, and peaks up to 2% low. One sketch of the boat was out by 26 times its margin. I saw no wrong result in 2 million trials of ordinary merchant ships.

### For the owner to decide
These follow README.md or NOTES.md, but could hurt a user. "The sample" is studies/container-ship.txt.
1. **A decimal comma is read as a list.** `height=6,5` in the sample charts waves of 6 m and of 5 m. It marks 13 speeds and courses calm that aren't at 6.5 m, such as 075 at 6 knots. The summary does say "6 or 5 m". `linear=0,025` is taken as 0 and 25, which the summary doesn't name. Should README.md warn of it, or a value such as `025` be refused?
2. **Values between those listed aren't tried.** With `roll_period=22,26`, the sample is calm on 120 and 300 at 0 knots and on 285 at 3 knots. All three are rough at 24 s. README.md warns of it, and the chart doesn't.
3. **A sheer end to the curve takes minutes, with no message.** Adding `righting tilt=60.001 lever=0` to the large ship takes her from 0.4 s to 161 s, for almost the same chart.
4. **Short runs can miss the 1% tolerance, with no warning.** Of 2,520 drawn two-minute studies, 3 had a peak that moved by over 1% with shorter steps, and the worst by 3.3%. All three were small boats with no damping.
5. **Cargo that's left out can make a course rough, and nothing says why.** With `--cargo bay10-05,bay30-10`, the large ship is rough on 265 at 17 knots and on 250 at 25, with every shown peak under its limit. This is NOTES.md's open question.
6. **Some slips in a study pass for defaults or smaller numbers.** A sample that's cut off at `minutes=3` has 200 calm speeds and courses in place of 143, and only the summary's "3 min" shows it. A line that ends `name=bay#3 offset=18` loses its offset, which in the sample lowered peak forces by up to 0.3% and changed no grade.

### What else I tried, and found right
- 1,172 drawn studies against rolling every trial to its end: boats to large ships, no damping to heavy, curves that end at 8 to 180 degrees, and trials of 12 seconds to 12 hours. I also measured the margins on 3,570 more. Three broke them, which led to the bug.
- 1,400 drawn studies with lists and shuffled lines, against running each variant alone. A separate script checked their counts, peaks, CSV turns, tables of peaks, counts "if one value were known" and `--cargo`.
- 1,500 studies with fields at 0, a millionth or a million, and NaN, CR LF, UTF-16, a name that isn't ASCII, a study twice over, an empty one, a link, a folder, a full disk, the output piped back in, and one core against three. None panicked.
- A million trials, trials of 28 days, 36,000 speeds and courses, 6,000 points on the curve, 100 more seas and 5,000 pieces of cargo. Each took under 6 s.

## 2027-01-09, a second review, at 4dd663f

I found no new bug. The program hasn't changed, so the bug above is still open.

### For the owner to decide
These follow README.md or NOTES.md too, and are numbered on from those above.

7. **A large, slow ship can miss the 1% tolerance too.** README.md warns only of small, quick ships and jagged curves, and NOTES.md's worst for a merchant ship is 2.3%. In this two-minute study, course 175 is printed as rough, at 35.041 degrees. A separate 64-bit integrator gives 28.335, which is calm, with 6,000 steps and with 24,000. That's 24% out. I don't count it as a bug, since NOTES.md says that not every study meets the tolerance.

        ship length=232 beam=29.3 draught=8.9 roll_period=46.1 gm_change=0.53
        damping linear=0.019 quadratic=0.30
        righting tilt=5 lever=0.025
        righting tilt=10 lever=0.064
        righting tilt=15 lever=0.134
        righting tilt=20 lever=0.252
        righting tilt=25 lever=0.382
        righting tilt=30 lever=0.486
        righting tilt=35 lever=0.571
        righting tilt=40 lever=0.636
        waves height=1.2 period=13.6 from=90 spread=5
        waves height=5.2 period=12.8 from=120 spread=5 peakedness=1
        waves height=8.2 period=10.4 from=345 spread=5 peakedness=10
        limits tilt=30
        chart speeds=20 course_step=5
        trials count=1 minutes=2 seed=12

    It's rare, and her GM is only 0.29 m. Of 5 million such trials of large, slow ships, 25 differed from four times as many steps by over 1%, or in whether they failed. Four were printed as rough where the separate integrator fails them, and none was wrongly calm. Should README.md name ships with little GM as well?
8. **A turn with no `!` can swing through failures that lie between the chart's courses.** At 18 knots the sample shows no failure at all, and advises `S30` from 180. With `course_step=1`, 11 of the courses that this turn crosses have failed trials. Eleven of the sample's turns from rough courses cross failures in this way. Speeds have the same gap: 255 is calm at 0 and at 3 knots, and reaches 28 degrees at 1 knot. README.md warns of values between those in a list, but not of these, and the rose fills the gaps in.
9. **At the default `count`, many calm marks are luck.** With `count=1000`, which takes under a second, 41 of the sample's 143 calm speeds and courses aren't calm, and 4 of those have failures. Just swapping its two `waves` lines makes 7 of them rough. README.md says that more trials can find a rarer bad one, but the chart doesn't. Should the default be higher than 32?
10. **Damping that's given as a percentage makes everything calm.** `linear=2.5`, for the sample's 0.025, is accepted, and all 216 speeds and courses are calm, with no failures in place of 357. The summary doesn't name the damping. Should it, or should `linear` over 1 be refused?
11. **One rounded lever near upright can change much of the chart.** The sample's lever at 1 degree is 0.034. Adding that point as 0.03 gives 107 calm speeds and courses, and as 0.04 gives 180, among them 000 at 6 knots, where 20 of the sample's 32 trials fail. README.md says that the first point sets GM, and the summary shows GM.
12. **The count of failures depends on there being 64 waves.** In a scratch copy with 1,024 for each `waves` line, the sample had about 25% more failures, and yet about 15 more calm speeds and courses. That held for each of 6 seeds, at `count=512`. Is 64 enough?

### What else I tried, and found right
- 9.5 million trials of 5,080 drawn merchant ships, against a scratch copy that rolls every trial to its end. They had GM from 0.15 to 10 m, a knuckle at the deck's edge, uneven points, seas with no spread, trials of up to 12 hours, and counts past 256. Every CSV was the same.
- 300 short trials against an integrator written in Python, from the same wave trains. The worst tilt was 0.2% out. Widening the band of wave frequencies made no clear difference to the sample.
- The rose and its labels, 94,000 entries in the tables of turns, and the summary's totals, against the CSVs of 600 studies with 1 to 40 speeds and 1 to 360 courses. Those charts and CSVs were also just what the program printed before `--cargo`, and the released program printed the same charts.
- Longer trials never made a course of the sample calmer, and its peak tilts didn't depend on `course_step`.
- Broken lists and counts, cargo named like an option or a column, odd uses of `--cargo`, and colour on a terminal. Two pasted characters are taken silently, like the slips in 6: a lone CR or U+2028 after a comment hides the next line, and a no-break space after a cargo's name makes its `offset` part of the name.
