# loudenough

Adjusts the power of transmitters that interfere with one another until each just meets its quality target, easing newcomers in and withdrawing those that can't fit. You report each link's measured ratio of signal to interference, and it returns power levels, admissions and timed withdrawals. It needs to know nothing about the paths between the links, reads no clock, and does no input or output.

## Using it
Add the package with `stet add PATH/TO/THIS/FOLDER radio/loudenough`, and make one controller for all the links that can hear each other, directly or by way of others.

```stet
import radio/loudenough { Controller, Settings }

fn main() {
  var control = Controller.new(Settings { margin: 3, must_have_margin: true })
  control.join("beacon", levels: [-12, -9, -6, -3, 0, 3], target: 10)

  for _ in 0..5 {
    round = control.advance()
    for name in round.admitted { Console.print("{name} is admitted") }
    for name, power in round.powers {
      level = power else continue  // A link with no power has to be silent.
      Console.print("{name} sends at {level} dBm")

      // Set that power, and measure. This pretends that the ratio is the power plus 17 dB.
      _ = control.report(name, round.number, level + 17)
    }
  }
}
```
The beacon climbs from -12 to -3 dBm, is admitted, and stays there. demo/main.stet is a longer program, with four radios in a simulated hall. Build it with `stet build demo/main.stet`.

| Call | What it does |
|-|-|
| `join(name, levels, target, zones)` | Adds a link, which stays silent until a round gives it a power. No two adjacent levels may be further apart than the margin. `zones` may be left out. |
| `set_levels(name, levels)` | Gives a link new levels, in any order, from the next round on. Refuses an unknown name, and a list that `join` would refuse. |
| `advance()` | Decides the next round, and returns its `number`, `powers`, `admitted` and `withdrawn`. |
| `report(name, round, ratio)` | Records a measurement. It's *fresh* only if it was taken at the latest round's powers, so make rounds long enough to measure. Returns false if it's late or the link is silent. |
| `status(name)` | Returns `:waiting`, `:newcomer`, `:established` or `:withdrawn(retry_round)`. |
| `leave(name)` | Forgets a link. |

Powers and ratios are `Decibels`, with two decimal places. `from_float` converts a float in decibels, and `from_ratio` a plain ratio, or a power in milliwatts. Time is counted in rounds.

## Changing a link's levels
A transmitter that runs hot, goes onto its battery or is recalibrated needn't leave and join again:

```stet
control.set_levels("beacon", [-12, -9, -6])            // It has lost its top levels.
round = control.advance()                              // It drops from -3 to -6 dBm.
control.set_levels("beacon", [-12, -9, -6, -3, 0, 3])  // It may use them again.
```
The last list that's accepted in a round counts, whether it comes before or after the link's report. From then on every rule goes by the new levels. The link keeps its target, zones, place in the order and rests. It also keeps its status and count toward a stall, apart from one kind of pause below.

- If its present power is among the new levels, it carries on from there.
- If not, it's *displaced*. Unless it's withdrawn, the next round puts it on the nearest level, however far that is, or the lower of two. That's its only move in that round, and a newcomer isn't admitted in it.
- If it's silent, it stays so for as long as it would have, and then starts at its new lowest level.

**A displaced link rises only if it has a fresh measurement, and its protected neighbors can bear the rise** or it's being rescued. Otherwise it takes the nearest level below. If there's none, it *pauses*: it has no power for one round, and then starts at its lowest level. So an established link or a newcomer can be silent without being withdrawn. A pause counts as a round on the air with no measurement, and its end can hurt a neighbor as any start can.

- **An established link becomes a newcomer as it pauses,** if some other protected neighbor can't bear the rise to its lowest level, whether or not the link reported. It starts its count toward a stall afresh and has to be admitted again, so it's the one to go if they no longer fit. That isn't a withdrawal, and only `status` shows it.
- **A report that's taken while a neighbor is pausing** may be too good to last. It doesn't admit the link, or make it drop, even to give way. For all else it counts as usual.

## Zones
Without zones, every link is taken to hear every other, so one weak link can hold back a whole site. A link may join with a list of *zones*, which are names such as rooms or channels, and keeps them until it leaves. Names match exactly, and order and repeats don't matter.

Two links are *neighbors* if they share a zone, or if either has none. Each link is its own neighbor, and a neighbor's neighbor needn't be one. Every rule below looks only at a link's neighbors.

For rooms that hear only the rooms next to them, **make a zone for each wall between two rooms,** and put the links of both rooms in it. Here the office, the hall and the lab are in a row:

```stet
control.join("printer", levels, 10, zones: ["office/hall"])             // in the office
control.join("door", levels, 10, zones: ["office/hall", "hall/lab"])    // in the hall
control.join("scale", levels, 10, zones: ["hall/lab"])                  // in the lab
control.join("mower", levels, 10, zones: ["shed"])                      // far from them all
```
The door is a neighbor of the printer and the scale, which aren't neighbors of each other. Don't list a link's own room and the rooms beside it, since the printer and the scale would then share the hall. A room with nothing next to it needs a zone of its own, since a link with none is everyone's neighbor.

Zones have two limits:
- **Links that do interfere but share no zone aren't protected from each other.** Either can take the other below its target, and an established one can be withdrawn while the newcomer that drowned it stays. If in doubt, have them share a zone.
- **A newcomer can still disturb a link beyond its neighbors, by way of a neighbor's rescue.** A start in the office can take the door below its target, and the door's rescue then rises whatever the scale can bear. The office's newcomer isn't sent away for the scale's sake, and doesn't keep the scale from being withdrawn.

## How it decides
A displaced link moves as described above, in place of the moves here.

- **An established link** is scaled toward the lowest level that gives it its target plus the margin, by at most the margin in a round, unless it gives way.
- **A newcomer** starts at its lowest level and rises one level a round, until it has its target and margin and is admitted.
- **A stalled newcomer *waits* if its last report was *good*,** which means that it met its target, and with `must_have_margin` its margin too. It waits in any round in which it doesn't report, is displaced, or reports while a neighbor is pausing. It doesn't count as stalled then, until its count toward a stall reaches twice `patience`.
- **Rises are limited** to what every protected neighbor could bear in the worst case. That counts the rise that the neighbor really makes, which its own neighbors may limit. So a link at its highest level with less than a step to spare holds back every newcomer among its neighbors, however distant. So can two links with unlike steps, if neither can bear the other's.
- **An established link is *at risk*** if it was last measured below its target, or may have fallen below it since, as long as it keeps its protection. Of its neighbors, newcomers then don't start, rise or get admitted, and established links gain margin no faster than it rises itself. A link that's measured below its target is *rescued*: it alone rises whatever the others can bear.
- **A link that goes quiet loses its protection** after `patience` unmeasured rounds in a row, and no longer holds the others back. If it's at risk, a newcomer may be drowning it. So the newcomers among its neighbors all withdraw at that point, and it stays protected until it has gone unmeasured for `patience` rounds in a row with no neighbor on the air as a newcomer. A dead receiver thus holds newcomers back for at most twice `patience` rounds.
- **A link *gives way*** in a round in which an established neighbor was just measured below its target at its highest level, and none of its own neighbors withdraws. It then aims for its bare target. One that meets its target drops as far as it can spare, allowing for the widest rise among its neighbors. A rescue stops at the first level that gives the bare target. Both move by at most the margin, and an unmeasured link keeps its power.
- **Withdrawals** are decided in three steps. In the last two, stalled links are taken in turn, the furthest below its target first.
  1. An established link that needs room, as when it stalls, sends away the newcomers among its neighbors.
  2. Each other stalled newcomer withdraws, unless at least half of the stalled newcomers among its neighbors already do. Those that are being admitted are left out.
  3. Each stalled established link that was just measured below its target, and has no newcomer as a neighbor, withdraws unless a neighbor already does.
- **A withdrawal** stops its neighbors from rising in that round, and gives them their patience again. A link that makes no progress waits only so long for its neighbors to go first, and then goes however well it ranks. A withdrawn link comes back by itself as a newcomer.

| Setting | Default | Meaning |
|-|-|-|
| `margin` | none | How far above its target a link aims, in dB. It should also cover the noise in your measurements. |
| `must_have_margin` | false | If false, a newcomer that meets its bare target and can get no further is admitted. Set it if measurements are noisy or paths fade. It covers only the newcomer's own margin, and not its neighbors'. |
| `patience`, `least_progress` | 10, 0.5 | A link has stalled if its ratio gains less than `least_progress` dB in `patience` rounds. Allow for very fine steps, rare reports, and low levels that a receiver can't tell apart. |
| `first_rest`, `longest_rest` | 40, 1280 | A withdrawal lasts between half and all of a limit, which starts at `first_rest` rounds and doubles with each failure up to `longest_rest`. |
| `seed` | 0 | Decides the lengths of rests. |

Nothing can predict what a link's lowest level will do to the others, so a start can take an established link below its target until it's rescued or the newcomer withdraws. Give links as low a lowest level as you can. If a receiver hears nothing, report `from_ratio(0.0)`, since a link that stays unmeasured loses its protection.

Giving way has a price and a limit. While the saved link has little to spare, its neighbors may go without their margins, since it can't bear their rises. And a link that stalls can still be withdrawn when some choice of powers would have served everyone, since stalls are counted as usual, and each link gives up only what its own measurement shows that it can spare.

## How long a round takes
With no zones, or all links in one, a round takes about 0.1 ms for 1,000 links, and up to 0.1 s for 100,000. Among 100,000 links that are each in up to four zones of about a dozen, it takes 0.04 to 0.4 s, and about half a second if they all stall at once. It took 3 s with those zones scattered at random, steps of under 0.1 dB and little to spare anywhere, or 4 s with every link displaced upward, by 3,000 different amounts that each hold back the next.

**A round with a withdrawal is slower if the links have many different sets of large zones,** since it counts the neighbors of each set. The work goes with the number of sets, times the zones in each, times the links in a zone or a 64th of all the links, whichever is less. With many small zones each, it can also go with the number of sets times the number of links. So twice the links can take four times as long:

| Links | Each link's zones | No withdrawal | One withdraws | All stall at once |
|-|-|-|-|-|
| 100,000 | 8 drawn from 79 | 0.2 s | 1 s | 3 s |
| 200,000 | 8 drawn from 79 | 0.3 s | 3 s | 11 s |
| 100,000 | 16 drawn from 79 | 0.3 s | 3 s | 7 s |
| 100,000 | 32 drawn from 3,200 | 0.5 s | 2 s | 16 s |
| 1,000 | 400 in a row, from its own number on | 0.05 s | 0.05 s | 0.07 s |

**Any round's work also grows with the square of a link's number of zones,** so give one that hears everything none. It shows most when one link holds back all the others. That takes 0.4 s in the last site above, and 6 s with 1,600 zones each.

Each `leave` looks at every link, and takes 2 to 4 ms among 100,000. For a link that's pausing it also looks at the zones of all the others that are, which took 25 ms with 100,000 of them in four zones each.

## What's proved
These hold for any levels, zones, settings and measurements. Most are claims on `advance`, in the terms of src/rules.stet, and those about many rounds are in proved.stet.

The rules share two gaps:
- **A start isn't a rise,** and nor is the end of a pause, so no limit on rises covers them. Either can take a neighbor below its target. A link can come back from a pause at a higher power than before, without having been measured. Levels that it's given during the pause don't make it a newcomer, however high they are.
- **The rules go by the ratios that you report,** even when those are about to change. A displaced link can be withdrawn on a measurement at its old power. One that's taken while a neighbor is pausing still counts toward the link's progress and what it has to spare.

**Powers**
- A link's power is always one of the last levels that were accepted for it, or it's silent.
- A link starts at its lowest level, and a newcomer never skips a level on its way up.
- A link on the air with no fresh measurement never raises its power. Unless it's displaced, it keeps it or is withdrawn. A late measurement changes nothing, and each is fresh for only one round.
- A link that isn't displaced, and stays on the air, moves by at most the margin, and only toward its *aim*. That's its target plus the margin, or its bare target when it gives way. Going by its measurement, it never rises past the first level that gives its aim, or drops to one that doesn't. It doesn't rise in a round in which a neighbor withdraws.
- If such a link is measured, it does rise as far as those limits allow, with two exceptions. It rises less if a neighbor can't bear that much, unless it's being rescued. And a newcomer doesn't rise while a neighbor is at risk.
- A measured, established link that isn't displaced drops as far as those limits allow, unless some neighbor's rise in that round could use up the power. But it doesn't drop at all on a report that was taken while a neighbor was pausing.
- Going by its measurement, a link that drops without being displaced still meets its target, even if all of its interference comes from the neighbor that rises most.

**Changing levels**
- `set_levels` refuses just an unknown name and a list that `join` would refuse. A refused call changes nothing, and nor does one that gives a link the levels that it has. Any other changes only that link's levels.
- A displaced link that isn't withdrawn goes to its nearest level, or the lower of two. It forgoes a rise only if it's unmeasured, or it isn't being rescued and some other neighbor can't bear that much. It then takes the nearest level below, or pauses if there's none. No other link pauses, and a pause lasts one round.
- An established link becomes a newcomer exactly when it pauses and some other neighbor can't bear the rise to its lowest level.

**Protection**
- Only a link that's being rescued rises by more than a protected neighbor can bear.
  - A link is *protected* if it's established, and hasn't lost its protection by going unmeasured.
  - What it has *to spare* is how far it's above its target, allowing for every neighbor's rise since it was measured. A link that's at risk has nothing to spare.
  - It can *bear* what it has to spare, plus its own rise or less its own drop. If it's displaced and drops by more than it has to spare, it can bear nothing.
- A newcomer that isn't displaced never rises during a neighbor's rescue.
- A link comes to be at risk only if it's measured below its target, a neighbor starts, a neighbor rises by more than it can bear, or it's displaced and drops by more than it has to spare.
- A link that stays established loses its protection exactly when it has gone unmeasured for `patience` rounds in a row, which for a link at risk also have to be free of newcomers among its neighbors. One that's still in the pause that made it a newcomer doesn't count. Whatever the others do, it has lost it after twice `patience` unmeasured rounds.

**Admission**
- `join` refuses just a name that's in use, an empty list of levels, and a gap that's wider than the margin. The link has just the zones that it was given, and starts in the first round in which no neighbor is at risk.
- A newcomer is admitted only on a fresh, good report, taken at a level that it still has, with no neighbor pausing. It's always admitted if such a report has its margin and no neighbor is at risk. Without `must_have_margin`, its bare target does as well, once it's at its highest level.

**Withdrawal**
- An established link is withdrawn only if it was just measured below its target, it has stalled, and no neighbor is on the air as a newcomer. A neighbor may become one by pausing in that same round.
- A newcomer is withdrawn only if it has stalled, or an established neighbor needs room. It always goes if one needs room. A link *needs room* if it's measured below its target and has stalled or is at its highest level, or if it's at risk and has gone unmeasured for `patience` rounds.
- A newcomer whose last report was good is withdrawn only if an established neighbor needs room, if it reports while a neighbor is at risk, or if it has gone twice `patience` rounds without progress.
- A stall takes `patience` rounds without progress. *Progress* is a link's first measurement since it began trying, a gain of `least_progress` over its last progress, or a fade of more than the margin at a higher power than any of its earlier progress. So a link that's displaced downward can stall while it climbs back.
- No newcomer keeps trying for ever, whatever the others do. Within 2 × n × `patience` rounds it makes progress, is admitted or is withdrawn, where n is the most neighbors that it has had, counting itself. Progress can't go on for ever either, however often its levels change, though the proved limit on that is too large to plan by.
- An established link that's below its target has n × `patience` rounds to make progress, meet its target or be withdrawn. But that counts only the rounds in which it's measured with no neighbor on the air as a newcomer. So one that can't fit can stay for ever, if it stops reporting or a newcomer is on the air whenever it reports.
- A round lists exactly the links that it admits and those that it withdraws, each once, and `was_established` is right.
- A rest lasts between half and all of its limit, which grows as the table above says and starts over on admission. The link stays silent until its retry round, and is back in the first round from then on in which no neighbor is at risk.

## What's only tested
- That links end up where they should, since the proofs know nothing of how powers turn into ratios. In simulated rooms of up to five links with steady paths, links that all fit with their margins are all admitted, and settle on exactly the lowest powers that a separate search finds. That isn't a guarantee: links with unlike steps can get stuck short of their margins, and keep out one that fits.
- That the limit on rises keeps true ratios at their targets, in simulated rooms with lost reports, fades, changes of levels and links that run out of power. It assumes that paths hold still between a measurement and the next.
- That a zone for each wall protects links and lets more of them in, in a simulated row of eight rooms.
- That links that no chain of neighbors connects get the answers that separate controllers would give, apart from the lengths of rests, and that links that are all neighbors get the answers that they would with no zones. These are checked on generated histories.
- That giving way saves a link. In simulated rooms of up to six links, one with a single level rides out fades that its neighbors' margins can make up for.
- That links with little to spare rise together when each can keep up with the others, and that an unmeasured link isn't taken to have less to spare than it does. Every power is checked against a plain model, on generated histories with zones and changes of levels.
- Which of the stalled links go first, and that none has its last chance too soon. These are checked against a plain model, on generated histories.
- That a newcomer that stalls at its bare target, below its highest level, is admitted, even if it reports only once in `patience` rounds.
- That a link that's admitted or drops meets its true target once every pause is over, and that one that stays established through a pause costs no measured neighbor its target. These are checked in simulated rooms.
- That if levels never change and every link reports in every round, the answers are those of the version before newcomers could wait. These are checked against a checksum of 20,000 drawn rounds.
- That the lengths of rests differ from link to link, which failure a refused call gives, and the conversions from floats.
- That the package can be added to a project with no error. test/add.sh adds it to an empty one. slow/install.sh also upgrades to it, proves it and runs the first example above, starting with nothing proved. That takes about five minutes, so run it by hand after a change to the code or its proofs.

The proofs take some of the standard library's claims on trust, and don't cover time or memory. test/large.stet and test/overlapping.stet run sites of up to 100,000 links, and print their times. It hasn't been tried on real radios.
