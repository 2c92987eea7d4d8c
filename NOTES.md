# Notes

## Open questions
- Should a `stop` or `retract` that finds the press idle interrupt a `wait` too? It doesn't, as the ticket's rule has it. That matters if it comes just as a test ends by itself, say from behind a `wait` of its own. Another client's `wait` may not have answered yet. It then lasts out any retraction, and its queued lines are carried out.
- Is it all right that rule 4 yields to rules 3 and 17 in a brisk ramp's last 0.000167 mm? There, the curve can't tell a real loss from relaxing, so neither counts as a dip. That leaves out up to 0.6 N for each ramp. A collapse is then found by the next ramp that goes further, and a plan whose ramps are all that short finds none.

## Rules that must always hold
1. Once the force is over the limit, the press goes no further down until I reset it.
2. I can always back the press off, even when it's overloaded or in the middle of a test.
3. A dip smaller than the threshold that I chose is never called a collapse. Nor is force that I took off myself.
4. When my carton does lose that much of its strength, the test ends there.
5. I get my samples in order, and I'm told exactly how many I lost to a full buffer.
6. The deflection that I'm given is the carton's, without the press's own flex.
7. A dent never comes out of a carton.
8. Reloading a carton shows me its stiffness, whatever load my test began under, and the figure is never steeper than the carton, apart from rounding.
9. If my carton buckles and then bears its load again, I'm told. Neither my own unloading nor the final collapse is ever called a buckle.
10. Splitting a force hold in two never changes the curve, the ending or the figures.
11. Asking for a force that's within my limit never overloads the press.
12. A stack's bottom load, times my factor, is never more than each counted specimen has really borne.
13. A test only counts for the carton that it was run on, and a collapsed specimen's strength never changes.
14. Joining never moves the press, and never changes a test, its result or its samples.
15. A carton is in one lot at most.
16. Once I stop or retract a press that's testing or retracting, nothing that was queued behind another client's `wait` is carried out.
17. At 1.8 mm/min or more, a carton that only relaxes in position steps is never called buckled or collapsed.
18. The force never rises while the crosshead stands still.

## Other rules
- Anyone who reaches the port may drive the press.
- A test goes on when its client disconnects.
- The threshold is a share of that test's own highest force so far.
- A carton gives way when the crosshead comes down on it at 1.8 mm/min or more, and its force doesn't rise. It has then lost all that's between that force and the test's peak, even if it crept there under a lighter load or in a position hold.
- A carton that creeps away faster than the plate comes down has collapsed, once it has lost the threshold.
- The press starts at the top, with a new single-wall carton and a limit of 10,000 N.
- It moves and reads its force every 0.01 s, so the force can pass the limit by one tick's travel. That's at most 0.1 mm, or 334 N on the stiffest carton. A force that equals the limit isn't an overload.
- A force step whose load is within the limit aims no higher than 0.01 N below the limit, and backs off to there if the force is closer. That holds even if the step before asked for more than the limit. Position steps keep no such margin.
- Its frame flexes by 1 mm for each 10,000 N, and its sensors have no noise.
- Setting the limit below the present force is an overload. Raising it doesn't clear one.
- An overloaded press runs a test that begins by backing off or holding its position. That test ends as `overload` at its first step that would push, which includes a force hold.
- If the carton relaxes faster than a falling force ramp on an overloaded press, the ramp goes on from the force that's left. So it ends early, and a reset doesn't put that force back on.
- When a test ends, the crosshead stays where it is, and the carton goes on relaxing under it.
- A force ramp ends within 1 N of its target, so even a falling one waits out a buckle. It slows down while the force lags, as it does in slack or in a buckle.
- The press pushes in a position ramp that goes down, and in a force hold or a rising force ramp unless the crosshead is going up. A falling force ramp only pushes once the carton has sunk over 1 N below it. An overloaded press never pushes.
- A position ramp of 1.8 mm/min or more doesn't push in its last tick, if that goes 0.000167 mm or less. That's as far as any carton creeps in a tick.
- The press unloads in a position ramp that goes up, and all through a falling force ramp, even one that follows a creeping carton down.
- Creep keeps a controlled force up to 0.6 N short of its load. So if a push ends within 1 N of its load and of its own highest force, what it lost doesn't count toward a dip.
- A dip falls from the force at which it began, even if the test bore more earlier on. So a box that's loaded to 4100 N, eased to 4000 N and held there reports a buckle of 4000 N. Whether it has collapsed is still judged against 4100 N.
- Bearing a load that I lowered in the middle of a dip isn't a recovery. Once the carton has lost over 1 N, later falls belong to the same dip, and the force has to get back to within 1 N of where that began.
- A dip that's interrupted is won back as the force returns to where it began, even if that's below the test's peak.
- A dip is reported as a buckle if it was at least 1% of the test's peak deep, and the force then rose back to within 1 N of the peak that it fell from, in any kind of step. A dip of 1 N or less has to pass the peak. One that's still there when the test ends isn't a buckle.
- Stiffness is measured over every rise of at least 20 N in the test's own curve, even one below its starting load or an earlier peak. Unloading gives none, and smaller rises don't add up across it. They do across a hold.
- Samples are only taken during a test: at each interval, and in the tick that it ends by itself. `stop` and `retract` add none.
- Creep goes with the fourth power of the load. A collapsed carton still bears a fifth of its `peak`, so a threshold over 80% is seldom reached.
- A test's peak counts for its specimen in the tick that the test ends, or at the `stop` or `retract` that ends it. One that ends before it touches the carton gives a strength of 0 N, and so a stack of one box.
- A carton that joins a lot brings every test that has ended on it, even while it was in a lot that's now forgotten. They count as they would have if it had been put in with `lot=`. So if it was tested more than once, its line shows the highest peak up to its first collapse, which needn't be the latest `result`.
- Rule 12 is about the exact load. The `load` that's shown is rounded, so it can be up to 0.0005 N more.
- A lot that's forgotten and then begun again is a new lot. It's listed last, and counts from 1.
- An excluded specimen keeps its number, and still takes up room in its lot.
- If `carton` is given `lot=` twice, the last one counts, as with its other properties. `stack` takes each of its settings just once, and anything else is `syntax`.
- If a line for `exclude`, `include` or `stack` has both kinds of mistake, it's `syntax` and not `range`. `carton` reports its first mistake.
- In any command, a number with too many decimals is `syntax`, and so is one that's too long to read at all, such as 1e99.
