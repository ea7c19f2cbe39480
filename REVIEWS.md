# Reviews

## 2027-01-09, at 09a1752

### Bug: a course is marked calm, though one of its trials passes the tilt limit
Run `rollchart --csv` on this study:

    ship length=350.9 beam=54.4 draught=20.93 roll_period=15.3 gm_change=0
    damping linear=0 quadratic=0.524
    righting tilt=1 lever=0.1425
    righting tilt=2 lever=0.2993
    righting tilt=3 lever=0.4831
    righting tilt=4 lever=0.7032
    righting tilt=5 lever=0.9644
    righting tilt=6 lever=1.2651
    righting tilt=7 lever=1.5956
    righting tilt=8 lever=1.9367
    righting tilt=9 lever=2.2582
    righting tilt=10 lever=2.5171
    righting tilt=11 lever=2.6563
    righting tilt=12 lever=2.6026
    righting tilt=13 lever=2.2659
    waves height=9.53 period=12.6 from=90 spread=0 peakedness=7
    limits tilt=7.9
    chart speeds=0 course_step=30
    trials count=4 minutes=30 seed=83

- **The right answer:** course 120 is rough, with one trial over the limit and a peak of about 8.1 degrees. SPEC.md and rule 1 of NOTES.md allow "calm" only if every trial stays under the limits. The fourth trial (train 3) reaches 8.169 when the program's own `lanes.roll` rolls it to its end. The plain 64-bit integrator of src/plain.tests gives 7.989 with the same steps, 8.112 with 4 times as many, and 8.106 with 64 times. All are over 7.9.
- **What it did:** it printed `0,120,calm,4,0,0,,,,7.823`, with no warning. Course 240 is calm too, and also reaches 8.169 in `lanes.roll`.
- NOTES.md lets a long, sensitive trial differ from one particular integrator. I count this one because every integrator that I tried puts it over the limit.
- It's rare, and this ship is an odd one. Her curve stiffens quickly, and she has no linear damping. Other runs on her and on a 17 m boat gave a count of trials over the limit that was one short, and peaks up to 2% low. One sketch of the boat was out by 26 times its margin. I saw no wrong result in 2 million trials of ordinary merchant ships.

### For the owner to decide
These follow README.md or NOTES.md, but could hurt a user. "The sample" is studies/container-ship.txt.
1. **A decimal comma is read as a list.** `height=6,5` in the sample charts waves of 6 m and of 5 m. It marks 13 speeds and courses calm that aren't at 6.5 m, such as 075 at 6 knots. The summary does say "6 or 5 m". `linear=0,025` is taken as 0 and 25, which the summary doesn't name. Should README.md warn of it, or a value such as `025` be refused?
2. **Values between those listed aren't tried.** With `roll_period=22,26`, the sample is calm on 120 and 300 at 0 knots and on 285 at 3 knots. All three are rough at 24 s. README.md warns of it, and the chart doesn't.
3. **A sheer end to the curve takes minutes, with no message.** Adding `righting tilt=60.001 lever=0` to the large ship takes her from 0.4 s to 161 s, for almost the same chart.
4. **Short runs can miss the 1% tolerance, with no warning.** Of 2,520 drawn two-minute studies, 3 had a peak that moved by over 1% with shorter steps, and the worst by 3.3%. All three were small boats with no damping.
5. **Cargo that's left out can make a course rough, and nothing says why.** With `--cargo bay10-05,bay30-10`, the large ship is rough on 265 at 17 knots and on 250 at 25, with every shown peak under its limit. This is NOTES.md's open question.
6. **Some slips in a study pass for defaults or smaller numbers.** A sample that's cut off at `minutes=3` has 200 calm speeds and courses in place of 143, and only the summary's "3 min" shows it. A line that ends `name=bay#3 offset=18` loses its offset, which in the sample lowered peak forces by up to 0.3% and changed no grade.

### What else I tried, and found right
- 1,172 drawn studies against rolling every trial to its end: boats to large ships, no damping to heavy, curves that end at 8 to 180 degrees, and trials of 12 seconds to 12 hours. I also measured the margins on 3,570 more. Three broke them, which led to the bug.
- 1,400 drawn studies with lists and shuffled lines, against running each variant alone. A separate script checked their counts, peaks, CSV turns, tables of peaks, counts "if one value were known" and `--cargo`.
- 1,500 studies with fields at 0, a millionth or a million, and NaN, CR LF, UTF-16, a name that isn't ASCII, a study twice over, an empty one, a link, a folder, a full disk, the output piped back in, and one core against three. None panicked.
- A million trials, trials of 28 days, 36,000 speeds and courses, 6,000 points on the curve, 100 more seas and 5,000 pieces of cargo. Each took under 6 s.
