# Notes

## Rules that must always hold
1. Once the force is over the limit, the press goes no further down until I reset it.
2. I can always back the press off, even when it's overloaded or in the middle of a test.
3. A dip smaller than the threshold that I chose is never called a collapse. Nor is force that I took off myself.
4. When my carton does lose that much of its strength, the test ends there. This yields to rules 3 and 17 in the last tick of a position ramp of 1.8 mm/min or more, if that tick goes 0.000167 mm or less. The curve can't tell a loss from relaxing there, so up to 0.6 N for each ramp goes uncounted. The next ramp that goes further finds the collapse, and a plan whose ramps are all that short finds none.
5. I get my samples in order, and I'm told exactly how many I lost to a full buffer.
6. The deflection that I'm given is the carton's, without the press's own flex.
7. A dent never comes out of a carton.
8. Reloading a carton shows me its stiffness, whatever load my test began under, and the figure is never steeper than the carton, apart from rounding.
9. If my carton buckles and then bears its load again, I'm told. Neither my own unloading nor the final collapse is ever called a buckle.
10. Splitting a force hold in two never changes the curve, the ending or the figures.
11. Asking for a force that's within my limit never overloads the press.
12. A stack's exact bottom load, times my factor, is never more than each counted specimen has really borne.
13. A test only counts for the carton that it was run on, and a collapsed specimen's strength never changes.
14. Joining never moves the press, and never changes a test, its result or its samples.
15. A carton is in one lot at most.
16. Once I stop or retract a press that's testing or retracting, nothing that was queued behind another client's `wait` is carried out. On an idle press, I interrupt no one, even if a test has only just ended and a `wait` has yet to answer.
17. At 1.8 mm/min or more, a carton that only relaxes in position steps is never called buckled or collapsed.
18. The force never rises while the crosshead stands still.

## Other rules

### The press
- It starts at the top, with a new single-wall carton and a limit of 10,000 N. Its sensors have no noise.
- A test goes on when its client disconnects, and a carton goes on relaxing under an idle press. Creep goes with the fourth power of the load.
- A force ramp slows down while the force lags, as it does in slack or in a buckle. Even a falling one waits out a buckle.

### The limit
- A force that equals the limit isn't an overload. The force can pass it by one tick's travel, which is at most 0.1 mm, or 334 N on the stiffest carton. Setting the limit below the present force is an overload, and raising it doesn't clear one.
- A force step whose load is within the limit aims no higher than 0.01 N below the limit, and backs off to there if the force is closer. That holds even if the step before asked for more than the limit. Position steps keep no such margin.
- An overloaded press runs a test that begins by backing off or holding its position. That test ends as `overload` at its first step that would push, which includes a force hold. If the carton relaxes faster than a falling force ramp there, the ramp goes on from the force that's left, so it ends early.

### Reading the curve
- **Pushes.** README.md says what a push is. A force step never pushes while the crosshead is going up, and an overloaded press never pushes at all. Creep keeps a controlled force up to 0.6 N short of its load. So if a push ends within 1 N of its load and of its own highest force, what it lost doesn't count toward a dip.
- **Dips.** A dip falls from the force at which it began, even if the test bore more earlier on, and it's won back as the force returns to there. So a box that's loaded to 4100 N, eased to 4000 N and held there reports a buckle of 4000 N, though a collapse is still judged against 4100 N. Once a dip is over 1 N, later falls belong to it, and bearing a load that I lowered meanwhile isn't a recovery.
- **Buckles.** A dip has to be at least 1% of the test's peak deep, and the force may come back in any kind of step. A dip of 1 N or less has to pass the peak. One that's still there when the test ends isn't a buckle.
- **Stiffness.** A rise counts even below the test's starting load or an earlier peak, until the force comes back to where it began. Small rises add up across a hold, but not across unloading, which gives no stiffness itself. The press unloads in a position ramp that goes up, and all through a falling force ramp, even one that follows a creeping carton down.

### Lots
- A test that ends before it touches the carton gives a strength of 0 N, and so a stack of one box.
- An excluded specimen keeps its number, and still takes up room in its lot.
- A lot that's forgotten and then begun again is a new lot. It's listed last, and counts from 1.

### Commands
- If `carton` or `run` is given a property or a setting twice, the last one counts. `stack` takes each of its settings just once, and anything else is `syntax`.
- A number with too many decimals is `syntax`, and so is one that's too long to read at all, such as 1e99.
- If a line for `exclude`, `include` or `stack` has both kinds of mistake, it's `syntax` and not `range`. `carton` reports its first mistake.
