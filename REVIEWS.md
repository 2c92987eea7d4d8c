# Reviews

## 2027-01-08, at a02c1fd

### What I tried
All of it was on the built server, over TCP.
- About 8900 generated tests on generated cartons, with ramps, holds, cycles, limits and retests. Their endings and buckles were checked against the cartons' curves, worked out separately. The checks for a missed collapse or buckle only count for the last 2700. Two collapses came a little late under a force ramp of 0.5 N/s, which README.md allows.
- 25 lots of reports and stacks, against exact arithmetic, with ties, joins and exclusions.
- Six clients racing to join, and three following a test through a buffer of 500.
- Odd spaces and numbers, the longest line, a line cut short, HTTP, a `wait` of 75 s, and clients that close or reset during a `wait`.
- A plan of 700 steps that overflows a buffer of a million (76 MB, and it kept time), and a restart.

### Bug: a brisk position cycle can call a sound carton collapsed or buckled
It takes a carton that creeps, thousands of short cycles, and an unlucky pair of distance and speed. The usual speeds and round distances that I tried were fine.

**A false collapse.** Put in `damp dip=0 lot=A`, and wait for each of these:

    run threshold=2 cycle position 7 6.99 at 59.9 times 5000
    run ramp position 50 at 12.7

- *The right answer:* the first test is `completed`, and the specimen's strength is about 1500 N. That's what `at 60` gives. The carton only relaxes, and has no dip before its peak. Rule 3 rules out a collapse, and README.md says that ramping down at 1.8 mm/min or more avoids a false one. This is 33 times as fast.
- *What it did:* the first test gives `ending=collapse time=86.66 peak=1231.527`, and the same carton then bears 1499.916 N. Its line stays `1 collapsed 1 1231.527 6.876848`, and three such cartons report `mean=1231.527`, which is 18% low.

It also happens with `threshold=10 cycle position 7 6.899999 at 600 times 100000`, at 688.30 s. I didn't get it at the default threshold of 20.

**A false buckle,** with the default settings. Put in `damp dip=0`, and send:

    run cycle position 6 5.99 at 59.9 times 5000; ramp position 50 at 12.7

- *The right answer:* `buckle=none`, as `at 60` gives, since this carton has no buckle.
- *What it did:* `buckle=1083.741 buckle_dip=20.650`.

### For the owner to decide
These follow the rules as they're written, but could hurt a user. I saw each one.
1. **A join to the wrong lot can't be undone without losing that lot.** If the mistyped name is another real lot, the carton counts there. After `exclude`, `join` is still `in_lot`, and `forget` would drop that lot's other specimens too.
2. **A test that never touches the carton counts as 0 N.** After `run ramp position 0 at 100`, a new specimen is `unbroken` at 0.000, and its lot stacks one box high until it's crushed or excluded.
3. **A flattened carton can stay `unbroken`, and `report` leaves it out.** That happens to a `single-wall` with `threshold=85`. It also happens at the default threshold, if it's crushed in stages that each lose under 20% (separate tests to 13, 14.5, 15.8, 16.9 mm and so on).
4. **The speed limits that you accepted earlier now reach the lots, with no warning.** At 600 mm/min, `mailer stiffness=5000` is `collapsed` at 600 N for good, and not 700 N. With `buckle=100 peak=150` too, it's crushed flat and `unbroken` at 30 N. README.md's very slow ramp also marks a sound specimen `collapsed` for good. (That carton then reloads to 2813 N, and not the 2900 N that README.md says it could bear.)
5. **Creep can hide a buckle.** On a `single-wall`, `run ramp force 1790 at 100; ramp force 1500 at 100; hold force for 3000; ramp position 50 at 12.7` gives `buckle=none`. The carton crept through its buckle under the lighter load, so the force never dipped.
6. **A restart loses every lot,** and sample numbers begin at 0 again. A client that reconnects gets `too_early`, and nothing tells it that the server is new.

## 2027-01-08, second review, at ef7e7f6

I found no new bug. The one above is still there, and it also happens at the default threshold.

### What I tried
All of it was on the built server, over TCP.
- About 28,000 generated tests on cartons at the ends of their ranges, with loads down to fractions of a newton, a limit of 1 N and the bottom of the stroke. Those under 400 s were checked at every tick, against the carton's curve, the limit and the top speed. I looked for false collapses and buckles there, and not for missed ones.
- From those, 8360 were run again with a force hold split in two, and 11,449 overloads were backed off by a test. No split changed anything, and every back-off completed.
- Fatigue by force cycles, a hold of 61 simulated hours, crushes that were resumed around the buckle, and dips on either side of the threshold.
- A script of 1200 cartons (114 KB) sent at once and half-closed, 3000 pages left unread, 900 clients in `wait`, and 100 that flood the server with `samples`.
- 1.7 million commands on one connection while 9 million samples went through the buffer. Memory stayed at 74 MB.
- Control and space characters around the words, exponents and huge numbers, bad options, a buffer of 1, and a server that was frozen for 5 s.

### The false collapse also happens at the default threshold
Put in `damp stiffness=3000 dip=0 lot=A`, and wait for each of these:

    run interval=100 cycle position 2.6 2.499999 at 600 times 20000
    run ramp position 50 at 12.7

- *The right answer:* the first test is `completed`, as it is with `2.5` for `2.499999`. The carton has no dip before its peak, which is at 2.667 mm, and the crosshead never passes 2.6 mm. So rule 3 rules out a collapse.
- *What it did:* `ending=collapse time=459.18 peak=1217.392`. The same carton then bore 1288 N, and its line stayed `1 collapsed 1 1217.392 2.478261`.

### For the owner to decide
These follow the rules as they're written, but could hurt a user. I saw each one.
1. **Stopping the press starts a waiting client's next test, even if that client has gone.** Send `run ramp force 1000 at 100; hold force for 3600`, `wait 600` and `run ramp position 50 at 12.7` together, and disconnect. A `stop` from a second connection, as README.md advises, gives `ok`. But it also ends the `wait`, so the press comes down and crushes the carton. After `retract`, it goes to the top and then does the same.
2. **A box that's flattened by a light, steady load never collapses.** On a `damp`, `run interval=1000 ramp force 370 at 100; hold force for 1000000` ends as `end_of_stroke` after 61 hours, with the plate 100 mm down. The specimen is `unbroken` at 369.997 N. Its wreck still bears a fifth of `peak`, so at the default threshold it can't collapse under less than a quarter. That's the load of a stack with `factor=4`.
3. **A report mixes different kinds of collapse, with no sign of it.** Two `damp` cartons that are crushed give 1499.901 N each. A third, after `run ramp force 1100 at 50; hold force for 36000`, counts as 1099.837 N, so three identical cartons report `sd=230.977`. Likewise, `threshold=5` fixes a `single-wall` at its buckle of 1799.299 N, though it then bears 2999.809 N.
4. **A new connection can wait many seconds while the server is busy,** so it's a poor way to stop the press. With 20 clients flooding it with `samples`, a newcomer's first reply took 3 s, and with 100 it took 18 s. A connection that was already open was answered within 5 ms. This looks like the server library's way of holding off callers. README.md could say to open the second connection beforehand, and keep it from falling silent.
5. **A fast crush can miss a buckle too.** `run ramp position 50 at 600` on `double-wall stiffness=5000 dip=5` gives `buckle=none`, where `at 12.7` shows a dip of 204.610 N. README.md's warning is only about the peak of a stiff, weak carton, and this peak is right to about 1%.
6. **A result is gone once another client starts a test.** `result` only gives the latest, so a client that asks a moment late gets someone else's, and only `test=` shows it. Its own ending, stiffness and buckle can't be asked for again.
