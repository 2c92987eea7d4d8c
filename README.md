# Carton Crush Tester

A simulated press that lab software drives over TCP. It squeezes made-up cartons by force or by distance, subtracts its own flex, and tells a harmless first buckle from a collapse. From a lot of crushed cartons, it works out how high they can be stacked.

    stet build
    tmp/main --listen 127.0.0.1:9000 --speed 100

`--speed` is simulated seconds for each real one (1 to 1000, and 1 by default). `--buffer` is how many samples are kept (up to a million, and 100,000 by default). All connections share one press and its lots. There's no sign-in, and nothing is saved.

## A session

This crushes one carton, and then cycles a damp one and leaves it under load until it gives way. Send the lines after `>`.

    > carton single-wall
    ok
    > run threshold=20 ramp position 50 at 12.7
    ok test=1 first=0
    > wait 60
    ok state=idle …
    > result
    ok test=1 ending=collapse step=1 time=67.06 peak=2999.809 peak_deflection=11.551236 stiffness=500.0 buckle=1799.299 buckle_dip=143.282
    > samples 300 2
    ok count=2 lost=0 next=302
    300 1 1 30.10 6.371166 6.204845 1663.211
    301 1 1 30.20 6.392333 6.225496 1668.374
    > retract
    ok
    > wait 60
    ok state=idle position=0.000000 deflection=0.000000 force=0.000 limit=10000.000 overload=false samples=671
    > carton damp peak=1600
    ok
    > run interval=1 cycle force 800 100 at 200 times 5; ramp force 1300 at 50; hold force for 3600
    ok test=2 first=671
    > wait 60
    ok state=idle …
    > result
    ok test=2 ending=collapse step=3 time=617.55 peak=1299.757 peak_deflection=8.002617 stiffness=300.0 buckle=997.885 buckle_dip=47.598

## From cartons to a stack

On a new server, this crushes three cartons as lot `A`, and asks how high to stack them at 12 kg a box, with a safety factor of 4.

    > carton single-wall lot=A
    ok specimen=1
    > run ramp position 50 at 12.7
    ok test=1 first=0
    > wait 60
    ok state=idle …
    > retract
    ok
    > wait 60
    ok state=idle …
    > carton single-wall peak=2800 lot=A
    ok specimen=2
    … run, wait, retract and wait, as before …
    > carton single-wall lot=A peak=3300
    ok specimen=3
    … run and wait, as before …
    > specimens A
    ok count=3
    1 collapsed 1 2999.809 11.551236
    2 collapsed 2 2799.983 10.752068
    3 collapsed 3 3299.756 12.751025
    > report A
    ok collapsed=3 mean=3033.183 sd=251.552 min=2799.983 max=3299.756
    > stack A mass=12 factor=4
    ok boxes=6 load=588.399 weakest=2

So they stack six high. The five upper boxes weigh 588.399 N, and four times that is within the 2799.983 N that specimen 2 bore.

If you leave off `lot=`, send `join A` at any time before you put in the next carton, and its crush still counts.

## The protocol

A command is one line of up to 16 KB. Its reply is `ok …` or `error WORD: why`, and a refused command changes nothing. An unknown command, an overlong line or an interrupted `wait` also closes the connection, as does a minute of silence.

Lengths are in mm, forces in N and times in simulated seconds. The *position* is how far the crosshead has come down, and the *deflection* is that less the frame's flex. Both are 0 at the top of a new carton.

| Command | What it does |
|-|-|
| `carton NAME [PROPERTY=VALUE …]` | Puts in a new carton. The press has to be idle, and at the top. With `lot=LOT` among the properties, it becomes that lot's next specimen, and the reply is `ok specimen=N`. |
| `run [SETTING=VALUE …] STEP; STEP …` | Starts a test on an idle press, and gives the numbers of the test and its first sample. |
| `status` | Gives the readings, and whether the press is `idle`, `testing` or `retracting`. |
| `wait SECONDS` | Gives the status once the press is idle, or after 1 to 600 real seconds. Later lines wait too, so use a second connection to stop the press meanwhile. |
| `result` | Gives what the latest test has found so far. |
| `samples FROM COUNT` | Gives up to COUNT samples (at most 1000), from number FROM on. |
| `stop` | Stops the press where it is. |
| `retract` | Ends any test, and backs off to the top. It's never refused. |
| `limit NEWTONS` | Sets the force above which the press is overloaded (1 to 10,000). A force step may ask for the limit itself. The press has to be idle. |
| `reset` | Clears an overload, once the force is within the limit. |

When `stop` or `retract` finds the press testing or retracting, every other connection that's in `wait` gets `error interrupted: …` at once, and is closed. None of its later lines is carried out, even if someone starts a new test straight away. It can reconnect for the result and the samples.

*Connections that aren't in `wait` are untouched.* So a client that polls `status`, or whose `wait` has just ended, can still start a test right after your `stop`. A `stop` or `retract` that finds the press idle interrupts no one.

### Tests

| Step | What it does |
|-|-|
| `ramp MODE TARGET at RATE` | Goes to the target, from wherever the press is. |
| `hold MODE for SECONDS` | Keeps the position or the force, for up to a year. |
| `cycle MODE THERE BACK at RATE times COUNT` | Ramps to one target and then the other, up to a million times. |

A force hold that comes straight after a force ramp, cycle or hold keeps that step's load, even if the carton isn't bearing it just then. So splitting a hold in two only changes the step numbers. One that opens a test, or follows a position step, keeps the force as it is.

MODE is `position` (0 to 100 mm, at up to 600 mm/min) or `force` (0 to 10,000 N, at up to 5000 N/s). The settings are `threshold`, the percentage of its peak that a carton has to lose to have collapsed (1 to 100, and 20 by default), and `interval`, the time between samples (from 0.01, and 0.1 by default).

A result's `ending` is `completed`, `collapse`, `overload`, `end_of_stroke` or `stopped`, or `none` while the test runs. `stiffness` is the steepest rise of at least 20 N anywhere in that test's curve, in N/mm. `buckle` is the force before the first dip that the carton recovered from, by getting back to within 1 N of that force, and `buckle_dip` is how many newtons deep that was. Those three are `none` until they're seen.

### Samples

Each is a line of `number test step time position deflection force`. Numbers start at 0 and run on from test to test. A full buffer drops its oldest, and `lost` says how many of those you've just missed. Ask for `next` to carry on. Reading removes nothing, so several clients can follow a test, and one can reconnect and go on.

### Cartons

| Name | `slack` mm | `stiffness` N/mm | `buckle` N | `dip` % | `peak` N | `creep` mm/min at full load |
|-|-|-|-|-|-|-|
| `mailer` | 1 | 150 | 500 | 0 | 700 | 0.3 |
| `single-wall` | 2 | 500 | 1800 | 8 | 3000 | 0.3 |
| `double-wall` | 3 | 900 | 4200 | 15 | 6500 | 0.2 |
| `damp` | 2 | 300 | 1000 | 5 | 1500 | 1 |
| `crate`, which overloads the press | 0.5 | 5000 | 18,000 | 0 | 20,000 | 0 |
| Allowed | 0–20 | 10–5000 | 100–20,000 | 0–75 | 100–20,000 | 0–1 |

### Lots

A lot's first specimen creates it, and specimens count from 1. LOT is 1 to 32 ASCII letters, digits, `-` or `_`, and case matters. There's room for 100 lots of 100 specimens, and beyond that a `carton` or a `join` is `no_room`.

A specimen is `untested` until a test on it ends, in any way, even by `stop` or `retract`. It's then `unbroken`, until a test on it ends in `collapse`, which makes it `collapsed`. Its *strength* is the highest `peak` of its ended tests, up to and including that first collapse.

These commands work while the press is busy or overloaded, and never move it.

| Command | What it does |
|-|-|
| `join LOT` | Makes the carton that's in the press the lot's next specimen, and gives `ok specimen=N`. Every test that has ended on that carton counts at once, and one that's running counts when it ends. A carton that's already in a lot, even this one, is `in_lot`. If you `forget` that lot, it can join another, where it starts out included. |
| `lots` | Gives `ok count=N`, and then each lot's name on a line, oldest first. |
| `specimens LOT` | Gives `ok count=N`, and then a line of `number state test strength deflection` for each. The test is the earliest with that peak, and the deflection is its `peak_deflection`. All three are `none` until a test has ended. |
| `exclude LOT N` | Sets a spoiled specimen aside. It shows as `excluded`, and reports and stacks leave it out. Its tests are still recorded. |
| `include LOT N` | Undoes that. Repeating either is harmless. |
| `forget LOT` | Removes the lot. If its specimen is in the press, that carton now belongs to no lot, and any test goes on. |
| `report LOT` | Gives `ok collapsed=N mean=… sd=… min=… max=…`, of the collapsed specimens' strengths. `sd` divides by N − 1, and is `none` below two specimens. With no specimen, all four are `none`. |
| `stack LOT mass=KG factor=F` | Gives `ok boxes=N load=… weakest=N`. Both settings are needed, in either order. |

KG is one filled box's mass (0.001 to 1000, with up to three decimals), and F is your safety factor (1 to 20, with up to two). A stack goes by the lowest strength among the collapsed *and* unbroken specimens, so one that was only loaded lightly holds it down until you crush or exclude it. `weakest` is that specimen's number, the lowest on a tie. With fewer than three such specimens, the reply is `error too_few`.

`load` is the weight on the bottom box, at 9.80665 N for each kg above it. `boxes` includes the bottom one, and is the most for which the exact load, times F, isn't over that strength. Forces are shown to the nearest 0.001 N, with halves going up.

A bad name or a missing setting is `syntax`, and a number out of range, including N outside 1 to 100, is `range`. Next come `no_lot` and `no_specimen`, or for `join`, `in_lot` and then `no_room`.

## Where a result can mislead you

The press only knows a carton by its curve, and only calls a collapse when one test loses its threshold. So **a flattened carton can be listed as `unbroken`.** Nothing warns you, and `report` leaves it out, though `stack` counts it at the highest force that it bore. That happens in three ways.

- **The load is light.** A wrecked carton still bears a fifth of its `peak`, so under less than a quarter of that `peak` it can't lose 20%. A `damp` that's held at 370 N is flat after 61 hours, with `ending=end_of_stroke`. *For a light hold, lower the threshold, and take `end_of_stroke` as a sign that the carton may be flat.* With `threshold=15`, that `damp` collapses, but no threshold helps under a fifth of `peak`.
- **The threshold is too high.** For the same reason, a `single-wall` that's crushed with `threshold=85` never collapses. *Keep the threshold under 80.*
- **The crush is split over several tests.** Each is judged against its own peak, so tests that each lose under 20% can flatten a carton between them. *Crush in one test, with as many steps as you like.*

*Before you trust a `report`, look for `unbroken` in `specimens`.* A carton that's already flat won't collapse if you crush it again, so `exclude` it and test a new one.

The speed that you choose matters in three ways too.

- **A slow crush doesn't count strength that creep took earlier.** Below 1.8 mm/min, the press can't tell a weakened carton from one that's relaxing, so it calls the collapse late or never. A single-wall box that's crushed just past its 3000 N peak, held in position for an hour and crushed again at 1 mm/min ends at about 1840 N, and not 2400 N. *After a long hold, crush at 1.8 mm/min or more.*
- **A very slow position ramp can call a sound carton buckled or collapsed.** Any force that's lost while the crosshead comes down is a dip, even if the carton is only relaxing. So `ramp force 2900 at 100; ramp position 10.5 at 0.01` ends in a collapse at 2319 N, on a `single-wall dip=0` that then reloads to about 2813 N. *Ramp down at 1.8 mm/min or more, and to watch a carton relax, use `hold position`.*
- **A fast crush can miss the peak of a stiff, weak carton, or the buckle of a stiff one.** The press reads its force every 0.01 s and refuses no speed for that, so the peak can fall between two readings. At 600 mm/min, `mailer stiffness=5000` shows 600 N, and not 700 N, and a weaker one can be crushed flat with no collapse. A fast force ramp can miss it too. A whole buckle can fall between readings even when the peak is about right: `ramp position 50 at 600` on `double-wall stiffness=5000 dip=5` gives `buckle=none`, where `at 12.7` shows a dip of 204.610 N. *If the peak comes within a few readings of first touching the carton, or you need to know whether a stiff carton buckles, crush a new one more slowly.* At 12.7 mm/min, the force rises by only about 7 N between readings, even on the stiffest.

## What's proved

The proofs cover the press and the figures that it keeps. Getting your command to the right rule, carton or lot, and the answer back to you, is only tested. The numbers are those of the rules in NOTES.md. A *tick* is the 0.01 s from one reading to the next.

**Overload and backing off (1, 2, 11, 18)**
- Once it reads a force over the limit that you set, the press goes no further down until it's reset. A test that overloads the press ends in that same tick.
- A force ramp, cycle or hold whose load is within the limit never trips the overload, on any carton. That it gets to such a load is only tested.
- The force never rises while the crosshead stands still, in a test or on an idle press. So standing still never trips the overload.
- The press never refuses to retract, and then rises at full speed until it's at the top or is stopped. The overload stop never blocks the crosshead from rising. That an overloaded press will run a test that backs off is only tested.
- While the press is overloaded, a test never aims for more than 1 N above the present force, so a reset causes no jolt.
- An idle press that isn't overloaded takes any plan.

**Collapse (3, 4, 17)**

A *dip* is force that's lost while the press *pushes*, which it does in a position ramp that goes down, a force hold or a rising force ramp. A falling force ramp only pushes once the carton has sunk over 1 N below it. A carton *gives way* when the crosshead comes down on it at 1.8 mm/min or more, and its force doesn't rise.
- A test only ends in a collapse if its last force is below its peak by at least your threshold. The carton also has to be giving way, or to have a dip that deep.
- A carton that gives way really can bear no more at that deflection. It isn't just relaxing.
- A dip only grows while the press pushes. So none grows as the crosshead rises, in a position hold, or while the force follows a ramp that eases it off.
- In a position ramp or cycle of 1.8 mm/min or more, however short, a dip only grows if the carton really can bear no more at that deflection. So relaxing there never adds to a buckle or a collapse.
- Losses add up from one push to the next. Only a loss of up to 1 N is dropped, if a force step's push ends within 1 N of its load.
- Once the force is back where a dip began, at most 1 N of that dip still counts.
- A test ends in the tick that its dip reaches the threshold, or that its carton gives way that far below the peak. The crosshead then stays where it is until the next test or retraction, and the result doesn't change.

In other steps, it isn't proved that a dip means damage, either for a collapse or for a buckle. A sound carton's relaxing can count as a dip under a very slow ramp.

Nor is it proved that all damage shows as a dip. Strength that creep takes under a lighter load, or while the press stands still, only counts once the carton gives way. So a slow crush can miss a collapse, and a buckle that the carton crept through can go unreported. The same goes for force that's lost in the last tick of a ramp of 1.8 mm/min or more, if that tick goes no further than a carton can creep (0.000167 mm). So don't crush in ramps that short.

**Ramps and holds (10)**
- A test only moves on from a ramp when it's at the target position, or within 1 N of the target force.
- A force hold aims for the load of the force step before it, from start to end. If it opens a test or follows a position step, it aims for the force that it began with. That the press really keeps to that load, and that a split hold gives the same curve and result, is only tested.

**Samples (5)**
- A test takes one sample at each interval and one when it ends by itself, with that tick's readings. Nothing else adds one.
- The buffer gives back the samples that were put in it, in order. It skips only those that no longer fit, and counts them exactly.

**Deflection and dents (6, 7)**
- The deflection is the position less 1 mm for each 10,000 N. That's within 2 nm of how far the carton is really squeezed. Each sample has that figure, and `peak_deflection` has it from the first tick that read the peak.
- A carton's dent never shrinks, and the carton doesn't touch a plate that's above it.

**Stiffness (8)**
- `stiffness` is the slope of the test's steepest stretch, to the nearest 0.1 N/mm, and is `none` only if there's no stretch. A stretch runs from any reading to the first that's 20 N higher, if the deflection has grown, and the force neither came back to its start nor was taken off in between.
- It's never over 0.1% steeper than the carton. That it isn't too soft either is only tested. Creep makes a rise under a heavy load read soft, by 5% for a damp box that's near its peak at 12.7 mm/min, and by more if it's slower.

**Buckles (9)**
- If a dip is over 1 N and at least 1% of the peak, and the force then gets back to within 1 N of where it fell from, the test reports a buckle.
- A buckle is only reported once the force rises back that far, and it never changes afterward.
- `buckle` is within 1 N of the test's own reading where the dip began, and `buckle_dip` is a depth that a dip really reached.

**Lots and stacks (12 to 15)**
- A test counts as it ends, however it ends, and only for the carton that's in the press. The carton can't be changed during a test, and a new one is an untested specimen, or in no lot. One that's refused changes nothing.
- A specimen's strength is the highest peak of its ended tests up to its first collapse, from the earliest test on a tie. It's never more than the load cell has read on that very carton, and it never changes once the specimen has collapsed or left the press.
- The carton in the press can join a lot just when it's in none and there's room, whatever the press is doing. It becomes a new, included specimen, with the state and strength that its own ended tests give it, even those from a lot that was forgotten.
- Joining changes no other specimen, and nothing about the press, its test, the result or the samples. A join that's refused changes nothing at all.
- A carton is in one lot at most. It only becomes a specimen while it's in no lot, and only leaves a lot once its specimen there is gone.
- Excluding or including changes only that specimen's mark, and forgetting removes only that lot. None of them touches the press or its test.
- A lot gives a stack just when it has at least three collapsed or unbroken specimens that aren't excluded.
- The exact bottom load, times the factor, is within the strength of every such specimen, and one more box would be too much for the weakest. `weakest` is the first with the lowest strength, and `load` is the exact load to the nearest 0.001 N.

**Stopping (16)**
- The press counts an interruption just when a `stop` or `retract` finds it testing or retracting, and nothing else changes that count.
- Once a connection's `wait` has ended as `interrupted`, none of its commands is carried out. That each `wait` notices an interruption, and does so at once, is only tested.

**Crashes**
- No arithmetic or index in this program's own code can fail, apart from counters and a test's clock, which would need thousands of years. Those are checked at run time, as is that each step of a plan has something to do.

## What's only tested

- That an idle, raised press accepts a `carton`, and really puts in a fresh one with the properties that you gave. The proofs are about whichever carton is in the press.
- The shapes of the cartons' curves, and their creep.
- The control loop's rates and smooth changes of mode, and that a test follows its steps in order, gets to the end of each ramp and times each hold.
- That the force's lag behind creep stays within the 1 N that's allowed for it.
- Which force a buckle of 1 N or less is said to have fallen from.
- The order of lots, the numbers of specimens, and the room for a `carton`. So is which error a refused `join` gives.
- A lot's report, apart from the rounding of its mean and of its square root, which is proved.
- Keeping time, and all of the protocol, including that replies show the right numbers and states.
