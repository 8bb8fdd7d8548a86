# Reviews

## 2027-01-06, of c52206a

Three bugs. None of them puts a customer outside the limits or gives a wrong figure.

### What I tried
- 1,200 invented feeders against a solver of my own, with and without `--road-order`, and with
  spurs, cuts and kept customers. Every stage was safe, every customer's printed voltage agreed, the
  moves were the same, and the list was in road order exactly when that was safe.
- 12,000 small feeders against every safe plan that their options allow. No cure was missed.
- Odd names and numbers, CR LF, UTF-16, a link, a pipe, the report as input, the same feeder twice,
  a full disk and the ends of the options' ranges. A file that's cut off inside its last number is
  read as it stands.
- 8,760 times of day, 20,000 customers, 100,000 poles, 90 equal customers and long plans.
- Balanced lines with up to 50 times a phase's impedance in the neutral. The sweep gave up only
  where the line was under 200 V already.

### Bug 1: `--road-order` can make the drive longer
```
source p0 240
limits 216 253
times milking
wire w 0.25 0.27 0.32 0.28
span p0 p1 ABC w 0.2
span p1 p2 ABC w 0.1
span p2 p3 ABC w 0.2
span p3 p4 ABC w 0.3
customer Hall p1 C 0.95 7
customer Shop p2 C 0.95 4
customer Barn p3 A 0.95 5
customer Farm p4 A 0.95 6
customer Dairy p4 A 0.95 5
```
Without the option, the list is Farm (p4), Dairy (p4), Shop (p2). That's out to the end and home
again, 1.6 km. Road order isn't safe here, since Shop can't go first.

**Right answer:** a safe list that's no worse to drive, such as that one. The ticket's complaint is
that a plan "sends me up the line, back toward the source, and up again".

**What it did:** with `--road-order`, the list is Farm (p4), Shop (p2), Dairy (p4). That's up, back
and up again, 2.6 km, with two visits to p4, and it still isn't in road order. Of 67 plans that
couldn't be in road order, the option made 12 longer to drive. This does follow NOTES.md's rule about
stretches, but neither NOTES.md nor README.md warns that the option can make things worse.

### Bug 2: a plan can have a visit that isn't worth making
```
source p0 240
limits 230 253
times milking
wire w 0.25 0.27 0.32 0.28
span p0 p1 ABC w 0.1
span p1 p2 ABC w 0.5
customer Hall p1 B 0.95 5
customer Shop p1 A 0.95 1
customer Barn p1 A 0.95 1
customer Cottage p2 A 0.95 2
customer Shed p2 C 0.95 1
customer Farm p2 A 0.95 8
```
The feeder starts with an excess of 20.6 V and an imbalance of 45.7 A. So by NOTES.md, a second move
has to gain 1.03 V or 2.29 A over the best plan of one move.

| Options | Plan | Excess V | Imbalance A |
|-|-|-|-|
| `--moves 1` | Cottage to C | 3.79 | 31.4 |
| `--moves 2` | Farm to B, Hall to C | 3.64 | 28.7 |
| none | Farm to B, Hall to A | 2.94 | 30.8 |

**Right answer:** a plan whose extra move gains enough, as the second row's does.

**What it did:** with no options it printed the last row, whose extra move gains only 0.85 V and
0.65 A, and leaves Farm outside the limits. It's rare: one of the 9,000 feeders that I checked for it.

### Bug 3: a long plan takes minutes, even at `--width 1`
A line of 200 customers who are all on A, as after it's been rebuilt from one phase to three:
```sh
awk 'BEGIN {
  print "source p0 240\nlimits 216 253\ntimes a b c d\nwire w 0.25 0.27 0.32 0.28"
  for (i = 1; i <= 200; i++) {
    print "span p" (i - 1), "p" i, "ABC w 0.001"
    print "customer c" i, "p" i, "A 0.95 0.1 0.4 0.2 0.3"
  }
}' > tmp/long.feeder
tmp/main --width 1 --moves 80 tmp/long.feeder
```
**Right answer:** the plan in seconds. There are at most 400 moves to try at each step, and the first
ten steps take under a second.

**What it did:** 20 moves took 2 s, 40 took 26 s, 60 took 104 s and 80 took 320 s, on four cores.
This comes last because SPEC.md asks for short plans.

### For the owner to decide
1. **Should the report warn when the list isn't in road order?** This is NOTES.md's open question,
   and I'd say yes. On bug 1's feeder you drive past Shop on the way to move 1. Moving it then takes
   Farm and Dairy from 201.8 V to 194.1 V, and nothing in the report says not to.
2. **May a better balance cost some voltage?** You ruled that the limits come before balance, but
   NOTES.md lets a plan give up less excess than a move has to gain. On one feeder, `--moves 1` left
   10.9 V and 32.0 A. The usual four allowed gave two moves, which left 12.0 V and 24.7 A.
3. **The minutes when a service hangs disconnected aren't checked.** You've settled that, and this is
   what it costs: in 3 of 536 plans a neighbour went outside the limits then, at worst from 217.0 V
   to 214.8 V with a limit of 216 V.

## 2027-01-06, second review, of 3b32800

Two more bugs, both rare, and both in which plan is chosen. Neither pushes a customer outside the
limits or gives a wrong figure. The program hasn't changed since the review above.

### What I tried
- Over 40,000 invented feeders of 4 to 45 customers, with the plans scored by a solver of my own.
  I asked of various batches whether one more move would pay, and whether more moves, more width,
  `--spurs`, `--cuts`, `keep` lines or another order of customers made the plan better or worse.
- Lines of 7,200 and 12,700 V, and separate lines from one source, which can't affect each other.
- 39 unbalanced feeders whose sweep gave up. Newton's method, raising the load from nothing, found
  that each one really collapses.
- `--spurs`, `--cuts 20` and `--moves 8` on over 60 feeders of 120 customers, which took 2 s at most.
- Names in other scripts, Latin-1, NULs, a byte order mark in mid-file, tiny loads, and options that
  are repeated, empty or misspelt.
- 40 runs at once, a link to the program, closed standard streams, a hostile PYTHONPATH, a pause of
  70 s, and the file replaced during a run. Killing the Python helper gives a message and no report,
  with exit code 101, which README.md doesn't list.

### Bug 1: a customer on another line can block a safe cure
```
source tx 7200
limits 6840 7560
times noon
wire w 0.25 0.27 0.32 0.28
span tx east ABC w 20
span tx west A w 18.6
customer Farm east A 0.9 130
customer Dairy east A 0.9 140
customer Solar west A 0.95 -313
```
**Right answer:** move Dairy to B, which takes Farm and Dairy from 6501.8 V to 6941.9 and 6992.5 V,
inside the limits. Solar is too high already, but the two lines meet only at the source, which is
perfect, so no move on the east line can change its voltage. README.md says that the safety check
never refuses a good move.

**What it did:** "No moves are suggested", with all three still outside, and the same with `--spurs`
or `--width 1000`. With Solar at -312 or -314 kW it does suggest that move. About one in 10,000
feeders of this shape had a good move refused at 7,200 V, and none of 480,000 at 240 V.

### Bug 2: a plan can give up more voltage for balance than NOTES.md allows
```
source p0 240
limits 234 253
times noon evening
wire main 0.25 0.27 0.32 0.28
wire thin 0.64 0.3 0.64 0.3
wire big 0.12 0.08 0.12 0.08
span p0 p1 ABC main 0.06
span p1 p2 ABC main 0.03
span p2 p3 ABC main 0.03
span p1 p4 ABC thin 0.04
span p4 lane B thin 0.09
span p3 p6 AB main 0.03
span p6 p7 AB big 0.05
customer Farm lane B 0.9 -3 9
customer Hall p1 A 0.95 3 3
customer Shop p4 C 0.95 6.5 0.5
customer Dairy p2 B 0.85 7 6
customer Barn p4 B 0.95 7 2.5
customer House p7 A 1 2 2
customer Shed p2 B 0.9 2.1 1.1
```
The feeder starts with an excess of 7.00 V and an imbalance of 36.5 A, so a move has to gain 0.35 V
or 1.82 A.

| Options | Plan | Excess V | Imbalance A |
|-|-|-|-|
| `--spurs --moves 2` | Dairy to A, Barn to A | 2.72 | 39.2 |
| `--spurs --moves 3` | Shed to A, spur lane to C | 3.21 | 24.1 |
| `--spurs` | spur lane to C | 3.15 | 29.3 |

**Right answer:** with more moves allowed, a plan that's less than 0.35 V behind the first row.
That's the most that NOTES.md lets a better balance cost, since the limits come first.

**What it did:** the second row is 0.49 V behind, and the third 0.43 V. The first review's second
question is whether to allow such a trade at all, and this goes past what's allowed. I saw it on 2
of 7,700 feeders, at worst 2.8 V behind where 2.4 V was allowed.

### For the owner to decide
1. **Should a move that brings a customer inside the limits always be worth the visit?** Today that
   holds only for the last customer, so trouble elsewhere can hide the dim farm. Farm and Dairy had
   212.4 V at milking, and one safe move gave them 227.2 and 235.4 V. But eight houses on another
   line had 200.3 V all day, so that move gained under 5%, and the report said "No moves are
   suggested". In 55 of 4,811 plans that left someone outside with moves to spare, one more safe move
   would have brought in a voltage that was over 3 V too low.
2. **Should a plan be allowed to load one phase of the source more heavily?** You've settled that
   balance there doesn't count, but README.md doesn't say that no current is checked against a fuse
   or a rating. Take two 6 kW farms on A down the line, and 12 kW on each of B and C at the source's
   pole, with everyone inside the limits. The plan took the source from 55, 53 and 53 A to 27, 79 and
   53 A. Of 4,373 feeders with nobody outside, 39 had their highest current there raised by over 25%.
3. **Should "STILL OUTSIDE" suggest a wider search?** README.md says that the best plan may be
   missed, and that can be the cure. With 14 customers, the usual search made three moves and left
   two of them outside, the lowest at 222.3 V with a limit of 231 V. `--width 100` cured everyone in
   four moves, and took no longer. That happened in 2 of 3,974 plans that left someone outside.
