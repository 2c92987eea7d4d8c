# Reviews

## 2027-01-08, at a02c1fd

### What I tried
All of it was on the built server, over TCP.
- About 8900 generated tests on generated cartons, with ramps, holds, cycles, limits and retests. Their endings and buckles were checked against the cartons' curves, worked out separately. The checks for a missed collapse or buckle only count for the last 2700. Two collapses came a little late under a force ramp of 0.5 N/s, which README.md allows.
- 25 lots of reports and stacks, against exact arithmetic, with ties, joins and exclusions.
- Six clients racing to join, and three following a test through a buffer of 500.
- Odd spaces and numbers, the longest line, a line cut short, HTTP, a `wait` of 75 s, and clients that close or reset during a `wait`.
- A plan of 700 steps that overflows a buffer of a million (76 MB, and it kept time), and a restart.

### Bug: a brisk position cycle can call a sound carton collapsed or buckled
It takes a carton that creeps, thousands of short cycles, and an unlucky pair of distance and speed. The usual speeds and round distances that I tried were fine.

**A false collapse.** Put in `damp dip=0 lot=A`, and wait for each of these:

    run threshold=2 cycle position 7 6.99 at 59.9 times 5000
    run ramp position 50 at 12.7

- *The right answer:* the first test is `completed`, and the specimen's strength is about 1500 N. That's what `at 60` gives. The carton only relaxes, and has no dip before its peak. Rule 3 rules out a collapse, and README.md says that ramping down at 1.8 mm/min or more avoids a false one. This is 33 times as fast.
- *What it did:* the first test gives `ending=collapse time=86.66 peak=1231.527`, and the same carton then bears 1499.916 N. Its line stays `1 collapsed 1 1231.527 6.876848`, and three such cartons report `mean=1231.527`, which is 18% low.

It also happens with `threshold=10 cycle position 7 6.899999 at 600 times 100000`, at 688.30 s. I didn't get it at the default threshold of 20.

**A false buckle,** with the default settings. Put in `damp dip=0`, and send:

    run cycle position 6 5.99 at 59.9 times 5000; ramp position 50 at 12.7

- *The right answer:* `buckle=none`, as `at 60` gives, since this carton has no buckle.
- *What it did:* `buckle=1083.741 buckle_dip=20.650`.

### For the owner to decide
These follow the rules as they're written, but could hurt a user. I saw each one.
1. **A join to the wrong lot can't be undone without losing that lot.** If the mistyped name is another real lot, the carton counts there. After `exclude`, `join` is still `in_lot`, and `forget` would drop that lot's other specimens too.
2. **A test that never touches the carton counts as 0 N.** After `run ramp position 0 at 100`, a new specimen is `unbroken` at 0.000, and its lot stacks one box high until it's crushed or excluded.
3. **A flattened carton can stay `unbroken`, and `report` leaves it out.** That happens to a `single-wall` with `threshold=85`. It also happens at the default threshold, if it's crushed in stages that each lose under 20% (separate tests to 13, 14.5, 15.8, 16.9 mm and so on).
4. **The speed limits that you accepted earlier now reach the lots, with no warning.** At 600 mm/min, `mailer stiffness=5000` is `collapsed` at 600 N for good, and not 700 N. With `buckle=100 peak=150` too, it's crushed flat and `unbroken` at 30 N. README.md's very slow ramp also marks a sound specimen `collapsed` for good. (That carton then reloads to 2813 N, and not the 2900 N that README.md says it could bear.)
5. **Creep can hide a buckle.** On a `single-wall`, `run ramp force 1790 at 100; ramp force 1500 at 100; hold force for 3000; ramp position 50 at 12.7` gives `buckle=none`. The carton crept through its buckle under the lighter load, so the force never dipped.
6. **A restart loses every lot,** and sample numbers begin at 0 again. A client that reconnects gets `too_early`, and nothing tells it that the server is new.
