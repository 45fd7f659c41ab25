# loudenough

When radios or acoustic beacons share a space, turning one up makes all the others harder to hear. This Stet package chooses their powers, so that each is just loud enough. It eases new ones in, and silences those that can't fit for a while. You tell it only how well each one is heard. It needs no map of the space, reads no clock, and does no input or output.

It hasn't been tried on real radios, so read [its limits](#limits) before you rely on it.

## A first program
A *link* is a transmitter and its receiver. Its *levels* are the powers that the transmitter permits, and a *step* is the gap between two adjacent levels. Its *ratio* is how far its signal is above the interference and noise at the receiver, and its *target* is the ratio that it needs. It aims a little higher than that, by the *margin*, in case of a *fade*, which is a loss of signal on its path. All of these are in decibels.

The package works in *rounds*. In each, you ask it for the powers, set them, and report each link's ratio. A link starts as a *newcomer* at its lowest level, and climbs until it's *admitted*. From then on it's *established*.

Make a project, and add the package to it:

    stet new app tool empty
    cd app
    stet add PATH/TO/THIS/FOLDER radio/loudenough

Put this in src/main.stet:

```stet
import radio/loudenough { Controller, Settings }

fn main() {
  var control = Controller.new(Settings { margin: 3, must_have_margin: true })
  control.join("beacon", levels: [-12, -9, -6, -3, 0, 3], target: 10)

  for _ in 0..5 {
    round = control.advance()
    for name in round.admitted { Console.print("{name} is admitted") }
    for name, power in round.powers {
      level = power else continue  // A link with no power has to be silent.
      Console.print("{name} sends at {level} dBm")

      // Set that power, and measure. This pretends that the ratio is the power plus 17 dB.
      _ = control.report(name, round.number, level + 17)
    }
  }
}
```
Then `stet run src/main.stet` prints:

    beacon sends at -12.00 dBm
    beacon sends at -9.00 dBm
    beacon sends at -6.00 dBm
    beacon sends at -3.00 dBm
    beacon is admitted
    beacon sends at -3.00 dBm

For a longer program, with four radios in a simulated hall, run `stet run demo/main.stet` in this folder.

## The calls
Make one controller for all the links that can hear each other, directly or by way of others.

| Call | What it does |
|-|-|
| `join(name, levels, target)` | It adds a link, which stays silent until a round gives it a power. No step may be wider than the margin. It can also take `zones`, which the next section explains. |
| `advance()` | It decides the next round, and returns its `number`, the `powers`, and the links that are `admitted` and `withdrawn`. A link that's *withdrawn* has to be silent for a *rest*, and then comes back by itself as a newcomer. |
| `report(name, round, ratio)` | It records a ratio. Only a *fresh* report counts, which is one that was measured at the latest round's powers, so make rounds long enough to measure. It returns false if the report is late or the link is silent. |
| `status(name)` | It returns `:waiting` until the link first starts, and then `:newcomer`, `:established` or `:withdrawn(retry_round)`. |
| `set_levels(name, levels)` | It gives a link new levels, from the next round on. |
| `leave(name)` | It forgets a link. |

Powers and ratios are `Decibels`, with two decimal places. `from_float` converts a float in decibels, and `from_ratio` converts a plain ratio, or a power in milliwatts. If a receiver hears nothing, report `from_ratio(0.0)`, and don't just leave the report out.

| Setting | Default | Meaning |
|-|-|-|
| `margin` | none | A link aims this far above its target. It should cover the noise in your measurements. |
| `must_have_margin` | false | If this is false, a newcomer that meets its target and can get no further is admitted without its margin. Set it if measurements are noisy or paths fade. It covers only the newcomer's own margin, and not those of the others. |
| `patience`, `least_progress` | 10, 0.5 | A link has *stalled* if its ratio gains less than `least_progress` dB in `patience` rounds. Allow for very fine steps and rare reports. |
| `first_rest`, `longest_rest` | 40, 1280 | A rest lasts between half and all of a limit, which starts at `first_rest` rounds and doubles with each failure, up to `longest_rest`. |
| `seed` | 0 | It decides the lengths of rests. |

## Zones
Unless you say otherwise, every link is taken to hear every other, so one weak link can hold back a whole site. To avoid that, have each link join with a list of *zones*, which are names such as rooms or channels. Two links are *neighbors* if they share a zone, or if either has none. Every rule below looks only at a link's neighbors, which include the link itself.

For rooms that hear only the rooms next to them, **make a zone for each wall between two rooms,** and put the links of both rooms in it. Here the office, the hall and the lab are in a row:

```stet
control.join("printer", levels, 10, zones: ["office/hall"])             // in the office
control.join("door", levels, 10, zones: ["office/hall", "hall/lab"])    // in the hall
control.join("scale", levels, 10, zones: ["hall/lab"])                  // in the lab
control.join("mower", levels, 10, zones: ["shed"])                      // far from them all
```
The door is a neighbor of the printer and the scale, which aren't neighbors of each other. They would be if each listed its own room and those beside it, since they'd share the hall. The mower needs a zone of its own, or it would be everyone's neighbor.

## How it decides
This is an outline, and NOTES.md has the exact rules.

**Links climb carefully.** A newcomer rises one level a round, and an established link moves toward its target plus the margin. An established link is *protected*, until it has gone without a report for `patience` rounds, or up to twice that. Its *headroom* is how far it's above its target, and it can *bear* a neighbor's rise of that much, plus its own rise or less its own drop. Rises are limited to what every protected neighbor can bear.

**A link in trouble comes first.** An established link is *short* if it has just reported less than its target. It's then *rescued*, which means that it rises whatever the others can bear. A protected link is *at risk* if it was short at its last report, or may have fallen below its target since. It then has no headroom, and newcomers among its neighbors don't start, rise or get admitted. If it's short at its highest level, its neighbors *give way*, and aim for their targets with no margin.

**Newcomers are withdrawn first.** An established link *needs room* if it's short and has stalled or is at its highest level, or if it's at risk and has gone unmeasured for `patience` rounds. The newcomers among its neighbors then all withdraw. Otherwise the worse half of the stalled newcomers go. Only when no newcomer is left beside them do stalled established links go, one at a time.

## Changing a link's levels
A transmitter that runs hot or is recalibrated needn't leave and join again:

```stet
control.set_levels("beacon", [-12, -9, -6])            // It has lost its top levels.
round = control.advance()                              // It drops from -3 to -6 dBm.
control.set_levels("beacon", [-12, -9, -6, -3, 0, 3])  // It may use them again.
```
A link whose power isn't among its new levels is *displaced*, and the next round puts it on the nearest, or the lower of two. It may rise to get there only if it has a fresh report, and is being rescued or its neighbors can bear the rise. Otherwise it takes the nearest level below. If there's none, it *pauses*: it has no power for one round, and then starts at its lowest level.

An established link is *demoted* as it pauses, if some other neighbor can't bear the rise to its lowest level. It's then a newcomer again, so it's the one to go if they no longer fit. That isn't a withdrawal, and only `status` shows it.

A newcomer is admitted only on a *sound* report, which is a fresh one that's taken at a level that it still has, while no neighbor is pausing. The report also has to be *good*, which means that it meets the target, and with `must_have_margin` the margin too.

## Limits
**Links don't always end up where they could.**
- After a fade or a start, links that mostly hear each other can stay far above the lowest powers that would do, since neither can drop alone. A fade of 6 dB for ten rounds left one pair 30 dB too loud for good. That can cost a third link its place.
- Links that take turns to report can hold each other back for ever, even with equal steps. So can two links with unlike steps, if neither can bear the other's.
- A link at its highest level with less than a step of headroom can keep out every newcomer among its neighbors for ever, however distant they are. It can also leave the others without their margins.
- A link that stalls can be withdrawn when some choice of powers would have served everyone.
- A crowd in one room can take hundreds of rounds or more to admit its first link. In a room where only one fits, that took 511 rounds with 100 links, and 1,658 with 1,000. With 3,000, none was admitted in 20,000 rounds.
- A link that reports no signal on more than `patience` of its lowest levels is withdrawn at every retry, since each starts from the bottom. So a lowest level can be too low.
- An established link that can't fit can stay for ever, if it stops reporting or a neighbor is a newcomer whenever it reports.

**A link can be taken below its target.**
- Nothing can predict what a link's lowest level will do to the others, so a start can take a neighbor below its target. Give each link the lowest level at which it can still be heard.
- The end of a pause is a start too, and the link may come back louder than before. Levels that it's given during the pause don't demote it, however high they are, and can cost a neighbor its place.
- A link doesn't rise while a neighbor withdraws, so its neighbors' withdrawals can put off its rescue for dozens of rounds, above all if it has no zones.
- Links that interfere but share no zone aren't protected from each other, so an established one can be withdrawn while the newcomer that drowned it stays. If in doubt, have them share a zone.
- A newcomer can hurt a link beyond its neighbors. A start in the office can make the door short, and the door's rescue can then cost the scale its place.

**It goes by the ratios that you report,** even when those are about to change.
- A displaced link can be withdrawn on a report from its old power. One that's displaced downward can stall while it climbs back.
- A report that's taken while a neighbor is pausing still counts toward the link's headroom, and can put off its stall.
- With noisy reports, powers sit above the lowest that would do.

**Some large sites are slow.** That goes for links with many zones or large ones, and for emptying a site. The next section gives the times.

## How long a round takes
With no zones, or all links in one, a round takes about 0.1 ms for 1,000 links, and up to 0.1 s for 100,000. Among 100,000 links that are each in up to four zones of about a dozen, it takes 0.04 to 0.4 s, and about half a second if they all stall at once. It took 3 s with those zones scattered at random, steps of under 0.1 dB and little headroom anywhere. It took 4 s with every link displaced upward, by 3,000 different amounts that each hold back the next.

**A round with a withdrawal is slower if the links have many different sets of large zones,** since it counts the neighbors of each set. Twice the links can then take four times as long:

| Links | Each link's zones | No withdrawal | One withdraws | All stall at once |
|-|-|-|-|-|
| 100,000 | 8 drawn from 79 | 0.2 s | 1 s | 3 s |
| 200,000 | 8 drawn from 79 | 0.3 s | 3 s | 11 s |
| 100,000 | 16 drawn from 79 | 0.3 s | 3 s | 7 s |
| 100,000 | 32 drawn from 3,200 | 0.5 s | 2 s | 16 s |
| 1,000 | 400 in a row, from its own number on | 0.05 s | 0.05 s | 0.07 s |

**Any round's work grows with the square of a link's number of zones,** so give none to a link that hears everything. It shows most when one link holds back all the others. That takes 0.4 s in the last site above, and 6 s with 1,600 zones each.

**Each `leave` looks at every link,** and takes 2 to 4 ms among 100,000, so emptying such a site took about four minutes. For a link that's pausing it took 25 ms, with 100,000 pausing in four zones each.

## What's proved
The compiler proves these for any levels, zones, settings and reports. src/promises.stet states the promises about one round under the same headings, and proved.stet has those about many rounds. A start doesn't count as a rise here, and nor does the end of a pause.

**Powers**
- A link's power is always one of the last levels that were accepted for it, or it's silent.
- A link starts at its lowest level, and a newcomer never skips a level on its way up.
- A link with no fresh report never raises its power. Unless it's displaced, it keeps it or is withdrawn. A late report changes nothing, and each is fresh for only one round.
- A link that isn't displaced or withdrawn moves by at most the margin, and only toward its *aim*, which is its target plus the margin unless it gives way. Going by its report, it never rises past the first level that gives its aim, or drops to one that doesn't. It doesn't rise while a neighbor withdraws.
- If it has reported, it rises as far as those limits allow, with two exceptions. It rises less if a neighbor can't bear that much, unless it's being rescued. And a newcomer doesn't rise while a neighbor is at risk.
- An established link with a sound report drops as far as those limits allow, unless a neighbor's rise could use up that power.
- Going by its report, a link that drops without being displaced still meets its target, even if all of its interference comes from the neighbor that rises most.

**Changing levels**
- `set_levels` refuses just an unknown name and a list that `join` would refuse. A refused call changes nothing, and nor does one that repeats the link's levels. Any other changes only that link's levels.
- A displaced link that isn't withdrawn goes to its nearest level, takes the one below or pauses, just as described above. No other link pauses, and a pause lasts one round.
- An established link is demoted exactly when it pauses and some other protected neighbor can't bear the rise to its lowest level.
- While a neighbor is pausing, a link isn't admitted, and drops only if it's displaced.

**Protection**
- Only a rescue rises by more than a protected neighbor can bear. The headroom of a link that misses a report allows for every neighbor's rise since its last.
- A newcomer that isn't displaced never rises while a neighbor is at risk.
- A link comes to be at risk only if it's short, a neighbor starts or rises by more than it can bear, or it's displaced and drops by more than its headroom.
- A link that stays established loses its protection exactly when it has gone unmeasured for `patience` rounds in a row. If it's at risk, no neighbor may be a newcomer in those rounds, apart from one that's still in the pause that demoted it. Whatever the others do, it has lost its protection after twice `patience` unmeasured rounds.

**Admission**
- `join` refuses just a name that's in use, an empty list of levels, and a step that's wider than the margin. The link has just the zones that it was given, and starts in the first round in which no neighbor is at risk.
- A newcomer is admitted only on a sound, good report, while no neighbor is at risk. It always is then, if it has its margin or is at its highest level.
- A round lists exactly the links that it admits, each once.

**Withdrawal**
- An established link is withdrawn only if it's short, it has stalled, and no neighbor is a newcomer. A neighbor may be demoted in that same round.
- A newcomer is withdrawn only if it has stalled or a neighbor needs room, and always if one needs room.
- A newcomer whose last report was good is withdrawn only if a neighbor needs room, if it reports while a neighbor is at risk, or if it has gone twice `patience` rounds without progress. *Progress* is a link's first report since it began trying, a gain of `least_progress` over its last progress, or a fade of more than the margin at a higher power than any of its earlier progress.
- A stall takes `patience` rounds without progress.
- No newcomer keeps trying for ever. Within 2 × n × `patience` rounds it makes progress, is admitted or is withdrawn, where n is the most neighbors that it has had. Progress can't go on for ever either, though the proved limit on that is too large to plan by.
- An established link that's below its target has n × `patience` rounds to make progress, meet its target or be withdrawn. That counts only the rounds in which it reports and no neighbor is a newcomer.
- A round lists exactly the links that it withdraws, each once, and `was_established` is right.

**Rests**
- A rest lasts between half and all of its limit, which grows as the settings say, and starts over on admission.
- The link stays silent until its retry round, and is back in the first round from then on in which no neighbor is at risk.

The proofs take some of the standard library's claims on trust, and don't cover time or memory.

## What's only tested
The proofs know nothing of how powers turn into ratios, so these are tested in simulated rooms:
- In rooms of up to five links with steady paths, links that all fit with their margins are all admitted, and settle on the lowest powers that a separate search finds. The limits above show that this isn't a guarantee.
- The limit on rises keeps true ratios at their targets, despite lost reports, fades and changes of levels. That assumes that paths hold still from one report to the next.
- A link that's admitted or drops meets its true target once every pause is over, and one that stays established through a pause costs no measured neighbor its target.
- Giving way lets a link with a single level ride out the fades that its neighbors' margins can make up for.
- A zone for each wall protects links, and lets more of them in.

These are tested on generated histories, or on chosen cases:
- Every power is the one that a plain model gives. That covers links that rise together, and the headroom of a link that misses a report.
- The stalled links that go first are the ones that a plain model names.
- A newcomer that stalls with its target but no margin, below its highest level, is admitted, even if it reports only once in `patience` rounds.
- Links that no chain of neighbors connects get the answers of separate controllers, apart from the lengths of rests. Links that are all neighbors get the answers that they would with no zones.
- The answers in 40,000 drawn rounds are those that earlier versions gave.
- Rests differ from link to link, a refused call gives the right failure, and floats are converted correctly.

To run the proofs and tests, use `stet prove --thorough` and `stet test --thorough --scripts`. The scripts add the package to an empty project, and time sites of up to 100,000 links. After a change to the code or its proofs, also run slow/install.sh, which takes about eight minutes. It upgrades to the package, proves it and a user's claims from scratch, and runs the first program above.
