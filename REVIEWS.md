# Reviews

## 2027-01-06, of c52206a

Three bugs. None of them puts a customer outside the limits or gives a wrong figure.

### What I tried
- 1,200 invented feeders against a solver of my own, with and without `--road-order`, and with
  spurs, cuts and kept customers. Every stage was safe, every customer's printed voltage agreed, the
  moves were the same, and the list was in road order exactly when that was safe.
- 12,000 small feeders against every safe plan that their options allow. No cure was missed.
- Odd names and numbers, CR LF, UTF-16, a link, a pipe, the report as input, the same feeder twice,
  a full disk and the ends of the options' ranges. A file that's cut off inside its last number is
  read as it stands.
- 8,760 times of day, 20,000 customers, 100,000 poles, 90 equal customers and long plans.
- Balanced lines with up to 50 times a phase's impedance in the neutral. The sweep gave up only
  where the line was under 200 V already.

### Bug 1: `--road-order` can make the drive longer
```
source p0 240
limits 216 253
times milking
wire w 0.25 0.27 0.32 0.28
span p0 p1 ABC w 0.2
span p1 p2 ABC w 0.1
span p2 p3 ABC w 0.2
span p3 p4 ABC w 0.3
customer Hall p1 C 0.95 7
customer Shop p2 C 0.95 4
customer Barn p3 A 0.95 5
customer Farm p4 A 0.95 6
customer Dairy p4 A 0.95 5
```
Without the option, the list is Farm (p4), Dairy (p4), Shop (p2). That's out to the end and home
again, 1.6 km. Road order isn't safe here, since Shop can't go first.

**Right answer:** a safe list that's no worse to drive, such as that one. The ticket's complaint is
that a plan "sends me up the line, back toward the source, and up again".

**What it did:** with `--road-order`, the list is Farm (p4), Shop (p2), Dairy (p4). That's up, back
and up again, 2.6 km, with two visits to p4, and it still isn't in road order. Of 67 plans that
couldn't be in road order, the option made 12 longer to drive. This does follow NOTES.md's rule about
stretches, but neither NOTES.md nor README.md warns that the option can make things worse.

### Bug 2: a plan can have a visit that isn't worth making
```
source p0 240
limits 230 253
times milking
wire w 0.25 0.27 0.32 0.28
span p0 p1 ABC w 0.1
span p1 p2 ABC w 0.5
customer Hall p1 B 0.95 5
customer Shop p1 A 0.95 1
customer Barn p1 A 0.95 1
customer Cottage p2 A 0.95 2
customer Shed p2 C 0.95 1
customer Farm p2 A 0.95 8
```
The feeder starts with an excess of 20.6 V and an imbalance of 45.7 A. So by NOTES.md, a second move
has to gain 1.03 V or 2.29 A over the best plan of one move.

| Options | Plan | Excess V | Imbalance A |
|-|-|-|-|
| `--moves 1` | Cottage to C | 3.79 | 31.4 |
| `--moves 2` | Farm to B, Hall to C | 3.64 | 28.7 |
| none | Farm to B, Hall to A | 2.94 | 30.8 |

**Right answer:** a plan whose extra move gains enough, as the second row's does.

**What it did:** with no options it printed the last row, whose extra move gains only 0.85 V and
0.65 A, and leaves Farm outside the limits. It's rare: one of the 9,000 feeders that I checked for it.

### Bug 3: a long plan takes minutes, even at `--width 1`
A line of 200 customers who are all on A, as after it's been rebuilt from one phase to three:
```sh
awk 'BEGIN {
  print "source p0 240\nlimits 216 253\ntimes a b c d\nwire w 0.25 0.27 0.32 0.28"
  for (i = 1; i <= 200; i++) {
    print "span p" (i - 1), "p" i, "ABC w 0.001"
    print "customer c" i, "p" i, "A 0.95 0.1 0.4 0.2 0.3"
  }
}' > tmp/long.feeder
tmp/main --width 1 --moves 80 tmp/long.feeder
```
**Right answer:** the plan in seconds. There are at most 400 moves to try at each step, and the first
ten steps take under a second.

**What it did:** 20 moves took 2 s, 40 took 26 s, 60 took 104 s and 80 took 320 s, on four cores.
This comes last because SPEC.md asks for short plans.

### For the owner to decide
1. **Should the report warn when the list isn't in road order?** This is NOTES.md's open question,
   and I'd say yes. On bug 1's feeder you drive past Shop on the way to move 1. Moving it then takes
   Farm and Dairy from 201.8 V to 194.1 V, and nothing in the report says not to.
2. **May a better balance cost some voltage?** You ruled that the limits come before balance, but
   NOTES.md lets a plan give up less excess than a move has to gain. On one feeder, `--moves 1` left
   10.9 V and 32.0 A. The usual four allowed gave two moves, which left 12.0 V and 24.7 A.
3. **The minutes when a service hangs disconnected aren't checked.** You've settled that, and this is
   what it costs: in 3 of 536 plans a neighbour went outside the limits then, at worst from 217.0 V
   to 214.8 V with a limit of 216 V.
