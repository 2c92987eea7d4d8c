# Carton Crush Tester

This program simulates a press that crushes cardboard cartons, so that a packaging designer can learn how high boxes can be stacked. Lab software drives it over TCP, with one line of text for each command. It squeezes made-up cartons by force or by distance, subtracts its own flex, and tells a harmless first buckle from a collapse.

## From cartons to a stack

Build the server, and start it at 100 times real speed.

    stet build
    tmp/main --listen 127.0.0.1:9000 --speed 100

In a second terminal, connect to it with any program that sends lines over TCP.

    nc 127.0.0.1 9000

If you don't have `nc`, this does the same in bash.

    (cat <&3 & cat >&3) 3<>/dev/tcp/127.0.0.1/9000

Now send each line that follows a `>`, without the `>`. The other lines are the replies, and `…` stands for the rest of a status. If you're silent for a minute, the server hangs up, and you can connect again and carry on.

This crushes three cartons as a *lot* named `A`, and asks how high to stack them at 12 kg a box, with a safety factor of 4.

    > carton single-wall lot=A
    ok specimen=1
    > run ramp position 50 at 12.7
    ok test=1 first=0
    > wait 60
    ok state=idle …
    > retract
    ok
    > wait 60
    ok state=idle …
    > carton single-wall peak=2800 lot=A
    ok specimen=2
    > run ramp position 50 at 12.7
    ok test=2 first=671
    > wait 60
    ok state=idle …
    > retract
    ok
    > wait 60
    ok state=idle …
    > carton single-wall lot=A peak=3300
    ok specimen=3
    > run ramp position 50 at 12.7
    ok test=3 first=1296
    > wait 60
    ok state=idle …
    > specimens A
    ok count=3
    1 collapsed 1 2999.809 11.551236
    2 collapsed 2 2799.983 10.752068
    3 collapsed 3 3299.756 12.751025
    > report A
    ok collapsed=3 mean=3033.183 sd=251.552 min=2799.983 max=3299.756
    > stack A mass=12 factor=4
    ok boxes=6 load=588.399 weakest=2

So they stack six high. The five upper boxes weigh 588.399 N, and four times that is within the 2799.983 N that specimen 2 bore.

If you leave off `lot=`, send `join A` at any time before you put in the next carton, and its crush still counts.

## A closer look at a test

On a new server, this crushes one carton and reads its result and two of its samples. It then cycles a damp one, and leaves it under load until it gives way.

    > carton single-wall
    ok
    > run threshold=20 ramp position 50 at 12.7
    ok test=1 first=0
    > wait 60
    ok state=idle …
    > result
    ok test=1 ending=collapse step=1 time=67.06 peak=2999.809 peak_deflection=11.551236 stiffness=500.0 buckle=1799.299 buckle_dip=143.282
    > samples 300 2
    ok count=2 lost=0 next=302
    300 1 1 30.10 6.371166 6.204845 1663.211
    301 1 1 30.20 6.392333 6.225496 1668.374
    > retract
    ok
    > wait 60
    ok state=idle position=0.000000 deflection=0.000000 force=0.000 limit=10000.000 overload=false samples=671
    > carton damp peak=1600
    ok
    > run interval=1 cycle force 800 100 at 200 times 5; ramp force 1300 at 50; hold force for 3600
    ok test=2 first=671
    > wait 60
    ok state=idle …
    > result
    ok test=2 ending=collapse step=3 time=617.55 peak=1299.757 peak_deflection=8.002617 stiffness=300.0 buckle=997.885 buckle_dip=47.598

## The server

`--speed` is the number of simulated seconds in each real one (1 to 1000, and 1 by default). `--buffer` is how many samples are kept (1 to a million, and 100,000 by default). All connections share one press and its lots. There's no sign-in, so anyone who can reach the port may drive the press. Nothing is saved when the server stops.

## The protocol

A command is one line of up to 16 KB. Its reply is `ok …` or `error WORD: why`, and a refused command changes nothing. An unknown command, an overlong line or an interrupted `wait` also closes the connection, as does a minute of silence.

Lengths are in mm, forces in N and times in simulated seconds. The *position* is how far the crosshead has come down, and the *deflection* is that less the frame's flex. Both are 0 at the top of a new carton.

| Command | What it does |
|-|-|
| `carton NAME [PROPERTY=VALUE …]` | Puts in a new carton. The press has to be idle, and at the top. With `lot=LOT` among the properties, it becomes that lot's next specimen, and the reply is `ok specimen=N`. |
| `run [SETTING=VALUE …] STEP; STEP …` | Starts a test on an idle press, and gives the numbers of the test and its first sample. |
| `status` | Gives the readings, and whether the press is `idle`, `testing` or `retracting`. |
| `wait SECONDS` | Gives the status once the press is idle, or after 1 to 600 real seconds. Later lines wait too, so use a second connection to stop the press meanwhile. |
| `result` | Gives what the latest test has found so far. |
| `samples FROM COUNT` | Gives up to COUNT samples (at most 1000), from number FROM on. |
| `stop` | Stops the press where it is. |
| `retract` | Ends any test, and backs off to the top. It's never refused. |
| `limit NEWTONS` | Sets the force above which the press is overloaded (1 to 10,000). A force step may ask for the limit itself. The press has to be idle. |
| `reset` | Clears an overload, once the force is within the limit. |

When `stop` or `retract` finds the press testing or retracting, every other connection that's in `wait` gets `error interrupted: …` at once, and is closed. None of its later lines is carried out, even if someone starts a new test straight away. It can reconnect for the result and the samples.

*Connections that aren't in `wait` are untouched.* So a client that polls `status`, or whose `wait` has just ended, can still start a test right after your `stop`. A `stop` or `retract` that finds the press idle interrupts no one.

### Tests

| Step | What it does |
|-|-|
| `ramp MODE TARGET at RATE` | Goes to the target, from wherever the press is. |
| `hold MODE for SECONDS` | Keeps the position or the force, for up to a year. |
| `cycle MODE THERE BACK at RATE times COUNT` | Ramps to one target and then the other, up to a million times. |

A force hold that comes straight after a force ramp, cycle or hold keeps that step's load, even if the carton isn't bearing it just then. So splitting a hold in two only changes the step numbers. One that opens a test, or follows a position step, keeps the force as it is.

MODE is `position` (0 to 100 mm, at up to 600 mm/min) or `force` (0 to 10,000 N, at up to 5000 N/s). The settings are `threshold`, the percentage of its peak that a carton has to lose to have collapsed (1 to 100, and 20 by default), and `interval`, the time between samples (from 0.01, and 0.1 by default).

A result's `ending` is `completed`, `collapse`, `overload`, `end_of_stroke` or `stopped`, or `none` while the test runs. `peak` is its highest force, and `peak_deflection` is from the first reading of that force. `stiffness` is the steepest rise of at least 20 N anywhere in that test's curve, in N/mm. `buckle` is the force before the first dip that the carton recovered from, by getting back to within 1 N of that force, and `buckle_dip` is how many newtons deep that was. Those three are `none` until they're seen.

### Samples

Each is a line of `number test step time position deflection force`. Numbers start at 0 and run on from test to test. A full buffer drops its oldest, and `lost` says how many of those you've just missed. Ask for `next` to carry on. Reading removes nothing, so several clients can follow a test, and one can reconnect and go on.

### Cartons

| Name | `slack` mm | `stiffness` N/mm | `buckle` N | `dip` % | `peak` N | `creep` mm/min at full load |
|-|-|-|-|-|-|-|
| `mailer` | 1 | 150 | 500 | 0 | 700 | 0.3 |
| `single-wall` | 2 | 500 | 1800 | 8 | 3000 | 0.3 |
| `double-wall` | 3 | 900 | 4200 | 15 | 6500 | 0.2 |
| `damp` | 2 | 300 | 1000 | 5 | 1500 | 1 |
| `crate`, which overloads the press | 0.5 | 5000 | 18,000 | 0 | 20,000 | 0 |
| Allowed | 0–20 | 10–5000 | 100–20,000 | 0–75 | 100–20,000 | 0–1 |

### Lots

A lot's first specimen creates it, and specimens count from 1. LOT is 1 to 32 ASCII letters, digits, `-` or `_`, and case matters. There's room for 100 lots of 100 specimens, and beyond that a `carton` or a `join` is `no_room`.

A specimen is `untested` until a test on it ends, in any way, even by `stop` or `retract`. It's then `unbroken`, until a test on it ends in `collapse`, which makes it `collapsed`. Its *strength* is the highest `peak` of its ended tests, up to and including that first collapse.

These commands work while the press is busy or overloaded, and never move it.

| Command | What it does |
|-|-|
| `join LOT` | Makes the carton that's in the press the lot's next specimen, and gives `ok specimen=N`. Every test that has ended on that carton counts at once, as if it had been put in with `lot=`, and one that's running counts when it ends. A carton that's already in a lot, even this one, is `in_lot`. If you `forget` that lot, it can join another with all of its tests, and starts out included there. |
| `lots` | Gives `ok count=N`, and then each lot's name on a line, oldest first. |
| `specimens LOT` | Gives `ok count=N`, and then a line of `number state test strength deflection` for each. The test is the earliest with that peak, and the deflection is its `peak_deflection`. All three are `none` until a test has ended. |
| `exclude LOT N` | Sets a spoiled specimen aside. It shows as `excluded`, and reports and stacks leave it out. Its tests are still recorded. |
| `include LOT N` | Undoes that. Repeating either is harmless. |
| `forget LOT` | Removes the lot. If its specimen is in the press, that carton now belongs to no lot, and any test goes on. |
| `report LOT` | Gives `ok collapsed=N mean=… sd=… min=… max=…`, of the collapsed specimens' strengths. `sd` divides by N − 1, and is `none` below two specimens. With no specimen, all four are `none`. |
| `stack LOT mass=KG factor=F` | Gives `ok boxes=N load=… weakest=N`. Both settings are needed, in either order. |

KG is one filled box's mass (0.001 to 1000, with up to three decimals), and F is your safety factor (1 to 20, with up to two). A stack goes by the lowest strength among the collapsed *and* unbroken specimens, so one that was only loaded lightly holds it down until you crush or exclude it. `weakest` is that specimen's number, the lowest on a tie. With fewer than three such specimens, the reply is `error too_few`.

`load` is the weight on the bottom box, at 9.80665 N for each kg above it. `boxes` includes the bottom one, and is the most for which the exact load, times F, isn't over that strength. Forces are shown to the nearest 0.001 N, with halves going up.

A bad name or a missing setting is `syntax`, and a number out of range, including N outside 1 to 100, is `range`. Next come `no_lot` and `no_specimen`, or for `join`, `in_lot` and then `no_room`.

## Where a result can mislead you

The press only knows a carton by its curve, and only calls a collapse when one test loses its threshold. So **a flattened carton can be listed as `unbroken`.** Nothing warns you, and `report` leaves it out, though `stack` counts it at the highest force that it bore. That happens in three ways.

- **The load is light.** A wrecked carton still bears a fifth of its `peak`, so under less than a quarter of that `peak` it can't lose 20%. A `damp` that's held at 370 N is flat after 61 hours, with `ending=end_of_stroke`. *For a light hold, lower the threshold, and take `end_of_stroke` as a sign that the carton may be flat.* With `threshold=15`, that `damp` collapses, but no threshold helps under a fifth of `peak`.
- **The threshold is too high.** For the same reason, a `single-wall` that's crushed with `threshold=85` never collapses. *Keep the threshold under 80.*
- **The crush is split over several tests.** Each is judged against its own peak, so tests that each lose under 20% can flatten a carton between them. *Crush in one test, with as many steps as you like.*

*Before you trust a `report`, look for `unbroken` in `specimens`.* A carton that's already flat won't collapse if you crush it again, so `exclude` it and test a new one.

The speed that you choose matters in three ways too.

- **A slow crush doesn't count strength that creep took earlier.** Below 1.8 mm/min, the press can't tell a weakened carton from one that's relaxing, so it calls the collapse late or never. A single-wall box that's crushed just past its 3000 N peak, held in position for an hour and crushed again at 1 mm/min ends at about 1840 N, and not 2400 N. *After a long hold, crush at 1.8 mm/min or more.*
- **A very slow position ramp can call a sound carton buckled or collapsed.** Any force that's lost while the crosshead comes down is a dip, even if the carton is only relaxing. So `ramp force 2900 at 100; ramp position 10.5 at 0.01` ends in a collapse at 2319 N, on a `single-wall dip=0` that then reloads to about 2813 N. *Ramp down at 1.8 mm/min or more, and to watch a carton relax, use `hold position`.*
- **A fast crush can miss the peak of a stiff, weak carton, or the buckle of a stiff one.** The press reads its force every 0.01 s and refuses no speed for that, so the peak can fall between two readings. At 600 mm/min, `mailer stiffness=5000` shows 600 N, and not 700 N, and a weaker one can be crushed flat with no collapse. A fast force ramp can miss it too. A whole buckle can fall between readings even when the peak is about right: `ramp position 50 at 600` on `double-wall stiffness=5000 dip=5` gives `buckle=none`, where `at 12.7` shows a dip of 204.610 N. *If the peak comes within a few readings of first touching the carton, or you need to know whether a stiff carton buckles, crush a new one more slowly.* At 12.7 mm/min, the force rises by only about 7 N between readings, even on the stiffest.

## What's proved

The compiler proves these rules of the press and its figures, for every carton and plan. A *tick* is the 0.01 s from one reading to the next.

**Overload**
- Once the press reads a force over your limit, it goes no further down until it's reset, and a test that overloads it ends in that tick. While it's overloaded, no test aims for more than 1 N above the present force, so a reset causes no jolt.
- A force step whose load is within the limit never overloads the press. Nor does standing still, since the force never rises then.
- The press never refuses to retract, and then rises at full speed until it's at the top or is stopped. When it's idle and not overloaded, it takes any plan.

**Collapses and buckles**

The press *pushes* in a position ramp that goes down, a force hold or a rising force ramp. A falling force ramp only pushes once the carton has sunk over 1 N below it. A *dip* is the force that's been lost in pushes, and not won back. A carton *gives way* when the crosshead comes down on it at 1.8 mm/min or more, and its force doesn't rise.
- A test ends as soon as a dip reaches your threshold, or the carton gives way that far below the test's peak. Nothing else is called a collapse. Once any test has ended, the crosshead stays still until the next test or retraction, and the result doesn't change.
- Force that you take off yourself is never a dip. Losses add up from one push to the next, apart from up to 1 N when a push ends on its load. Once the force is back where a dip began, at most 1 N of it still counts.
- If a carton gives way, or its dip grows in a position ramp of 1.8 mm/min or more, it really can bear no more. It isn't just relaxing.
- If a dip is over 1 N and at least 1% of the peak, and the force gets back to within 1 N of where it fell from, the test reports a buckle. None is reported until the force rises back that far, and it never changes. Its depth is one that a dip really reached, and if that's over 1 N, its force is within 1 N of the reading where the dip began.

It isn't proved that every dip is damage, or that all damage shows as a dip. Strength that creep takes under a lighter load or a still crosshead only counts once the carton gives way, so a buckle that it crept through can go unreported. A ramp of 1.8 mm/min or more also doesn't push in its last tick, if that goes 0.000167 mm or less, so don't crush in ramps that short.

**Steps and readings**
- A test only moves on from a ramp at its target position, or within 1 N of its target force. A force hold aims for the load of a force step before it, or else for the force that it began with.
- A test takes one sample at each interval and one when it ends by itself, and nothing else adds any. The buffer gives them back in order, and counts exactly those that it has lost.
- The deflection is the position less 1 mm for each 10,000 N, which is within 2 nm of how far the carton is really squeezed. A dent never shrinks.
- `stiffness` is the slope of the test's steepest uninterrupted rise of 20 N, and is never over 0.1% steeper than the carton.

**Lots and stacks**
- A test counts as it ends, and only for the carton that it was run on. A specimen's strength is its highest peak up to its first collapse. That's never more than it really bore, and never changes once it has collapsed or left the press.
- The carton in the press can join a lot just when it's in none and there's room, and it brings its own tests. It's never in two. Joining, excluding, including and forgetting change only what they name, and never touch the press or its test.
- A lot gives a stack just when it has three or more collapsed or unbroken specimens. The exact bottom load, times your factor, is within the strength of each, and one more box would be too much for the weakest.

**Interruptions and crashes**
- The press counts an interruption just when a `stop` or `retract` finds it busy. Once a `wait` has ended as `interrupted`, none of that connection's later commands is carried out.
- No arithmetic or index in this program's own code can fail, apart from counters and clocks that would need thousands of years. That each step of a plan has something to do is checked at run time.

## What's only tested

- Getting your command to the right rule, carton or lot, and the right answer back to you, is only tested. So are keeping time, and that each `wait` notices an interruption at once.
- So are the cartons' curves and creep, and that `carton` really puts in a fresh one with the properties that you gave.
- Tests show that a plan follows its steps in order, at their rates and with no jolt between them. They also show that it reaches each target, keeps each load to within 1 N, times each hold, and gives the same result if a force hold is split in two.
- That an overloaded press will run a test that backs off is only tested.
- So are the force that's reported for a buckle of 1 N or less, and that `stiffness` isn't too soft. Creep does make it read soft under a heavy load, by 5% for a damp box that's near its peak at 12.7 mm/min, and by more if it's slower.
- Tests cover the order of lots, the numbers of specimens, the room for a `carton`, and which error a refused `join` gives. They also cover a lot's report, of which only the rounding is proved.
