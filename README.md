# loudenough

Adjusts the power of transmitters that interfere with one another until each just meets its quality target, easing newcomers in and withdrawing those that can't fit. You report each link's measured ratio of signal to interference, and it returns power levels, admissions and timed withdrawals. It needs to know nothing about the paths between the links, reads no clock, and does no input or output.

## Using it
Add the package with `stet add PATH/TO/THIS/FOLDER radio/loudenough`, and make one controller for the links that share a space.

```stet
import radio/loudenough { Controller, Settings }

fn main() {
  var control = Controller.new(Settings { margin: 3, must_have_margin: true })
  control.join("beacon", levels: [-12, -9, -6, -3, 0, 3], target: 10)

  for _ in 0..5 {
    round = control.advance()
    for name in round.admitted { Console.print("{name} is admitted") }
    for name, power in round.powers {
      level = power else continue  // A link with no power has to be silent.
      Console.print("{name} sends at {level} dBm")

      // Set that power, and measure. This pretends that the ratio is the power plus 17 dB.
      _ = control.report(name, round.number, level + 17)
    }
  }
}
```
The beacon climbs from -12 to -3 dBm, is admitted, and stays there. demo/main.stet is a longer program, with four radios in a simulated hall. Build it with `stet build demo/main.stet`.

| Call | What it does |
|-|-|
| `join(name, levels, target)` | Adds a link, which stays silent until a round gives it a power. No two neighboring levels may be further apart than the margin. |
| `advance()` | Decides the next round, and returns its `number`, `powers`, `admitted` and `withdrawn`. |
| `report(name, round, ratio)` | Records a measurement. It's *fresh* only if it was taken at the latest round's powers, so make rounds long enough to measure. Returns false if it's late or the link is silent. |
| `status(name)` | Returns `:waiting`, `:newcomer`, `:established` or `:withdrawn(retry_round)`. |
| `leave(name)` | Forgets a link. |

Powers and ratios are `Decibels`, with two decimal places. `from_float` converts a float in decibels, and `from_ratio` a plain ratio, or a power in milliwatts. Time is counted in rounds.

## How it decides
- **An established link** is scaled toward the lowest level that gives it its target plus the margin, by at most the margin in a round, unless the links give way.
- **A newcomer** starts at its lowest level and rises one level a round, until it has its target and margin and is admitted.
- **Rises are limited** to what every established link could bear in the worst case. So a link at its highest level with less than a step to spare holds back every newcomer, however distant. So can two links with unlike steps, if neither can bear the other's.
- **An established link is *at risk*** if it was last measured below its target, or may have fallen below it since, as long as it keeps its protection. Newcomers then don't start, rise or get admitted, and established links gain margin no faster than it rises itself. A link that's measured below its target is *rescued*: it alone rises whatever the others can bear.
- **A link that goes quiet loses its protection** after `patience` unmeasured rounds in a row, and no longer holds the others back. If it's at risk, a newcomer may be drowning it. So the newcomers all withdraw at that point, and it stays protected until it has gone unmeasured for `patience` rounds in a row with no newcomer on the air. A dead receiver thus holds newcomers back for at most twice `patience` rounds.
- **The links *give way*** in a round in which an established link was just measured below its target at its highest level, and no link withdraws. Established links then aim for their bare targets. One that meets its target drops as far as it can spare, allowing for the round's widest rise. A rescue stops at the first level that gives the bare target. Both move by at most the margin, and an unmeasured link keeps its power.
- **When newcomers stall,** the worse half of them withdraw. When an established link stalls, all the newcomers do. Only when there are none does an established link withdraw, the furthest below its target first. A link that makes no progress waits only so long for others to go first, and then goes however well it ranks. A withdrawn link comes back by itself as a newcomer.

| Setting | Default | Meaning |
|-|-|-|
| `margin` | none | How far above its target a link aims, in dB. It should also cover the noise in your measurements. |
| `must_have_margin` | false | If false, a newcomer that meets its bare target and can get no further is admitted. Set it if measurements are noisy or paths fade. It covers only the newcomer's own margin, and not its neighbors'. |
| `patience`, `least_progress` | 10, 0.5 | A link has stalled if its ratio gains less than `least_progress` dB in `patience` rounds. Allow for very fine steps, rare reports, and low levels that a receiver can't tell apart. |
| `first_rest`, `longest_rest` | 40, 1280 | A withdrawal lasts between half and all of a limit, which starts at `first_rest` rounds and doubles with each failure up to `longest_rest`. |
| `seed` | 0 | Decides the lengths of rests. |

Nothing can predict what a link's lowest level will do to the others, so a start can take an established link below its target until it's rescued or the newcomer withdraws. Give links as low a lowest level as you can. If a receiver hears nothing, report `from_ratio(0.0)`, since a link that stays unmeasured loses its protection.

Giving way has a price and a limit. While the saved link has little to spare, the others may go without their margins, since it can't bear their rises. And a link that stalls can still be withdrawn when some choice of powers would have served everyone, since stalls are counted as usual, and each link gives up only what its own measurement shows that it can spare.

A round takes about 0.1 ms for 1,000 links, and 40 ms for 100,000. Each `leave` also looks at every link, and takes about 1 ms among 100,000.

## What's proved
These hold for any levels, settings and measurements. Most are claims on `advance`, in the terms of src/rules.stet, and those about many rounds are in proved.stet.

**Powers**
- A link's power is always one of the levels that it joined with, or it's silent.
- A newcomer starts at its lowest level, and rises by at most one level in a round.
- A link on the air with no fresh measurement keeps its power or falls silent. A late measurement changes nothing, and none is fresh for two rounds.
- A link that stays on the air moves by at most the margin, and only toward its *aim*. That's its bare target in just the rounds in which the links give way, and otherwise its target and margin. Going by its measurement, it never rises past the first level that gives its aim, or drops to one that doesn't. Nobody rises in a round that has a withdrawal.
- In any other round, an established link that's measured below its target rises as far as those limits allow. So does any other measured link, unless some other link can't bear that much, or it's a newcomer and a link is at risk.
- An established link drops as far as those limits allow, unless some link's rise in that round could use up the power.
- Going by its measurement, a link that drops still meets its target, even if all of its interference comes from the link that rises most.

**Protection**
- Of the links on the air, only one that's being rescued rises by more than a protected link can bear. A newcomer never rises during a rescue. A link is *protected* if it's established, and hasn't lost its protection by going unmeasured. It can *bear* what it has to spare plus its own change. What it has to spare allows for every change of power since it was measured, and is nothing if it's at risk.
- A link comes to be at risk only if it's measured below its target, or another link starts, or rises by more than it has to spare.
- A link loses its protection exactly when it has gone unmeasured for `patience` rounds in a row, which for a link at risk also have to be free of newcomers. Whatever the others do, it has lost it after twice `patience` unmeasured rounds.

**Admission**
- `join` refuses just a name that's in use, an empty list of levels, and a gap that's wider than the margin. The link starts in the first round in which no link is at risk.
- A newcomer is admitted only on a fresh measurement that meets its target, and with `must_have_margin` its margin too. If no link is at risk, it always is when it has its margin, or when it's at its highest level and the bare target is allowed.

**Withdrawal**
- An established link is withdrawn only if it was just measured below its target, it has stalled, and no newcomer is on the air.
- A newcomer is withdrawn only if it has stalled, or an established link needs room, and in that case they all are. A link *needs room* if it's measured below its target and has stalled or is at its highest level, or if it's at risk and has gone unmeasured for `patience` rounds.
- A stall takes `patience` rounds without progress. *Progress* is a link's first measurement since it began trying, a gain of `least_progress` over its last progress, or a fade of more than the margin in a link that has risen since.
- No link keeps trying for ever, whatever the others do. If the controller never has more than n links, then within n × `patience` rounds a link makes progress, is admitted or is withdrawn, or if it's established, meets its target. For an established link that leaves out the rounds in which it's unmeasured, and those in which the newcomers all withdraw. Progress can't go on for ever either, though the proved limit on that is too large to plan by.
- A round lists exactly the links that it admits and those that it silences, each once, and `was_established` is right.
- A rest lasts between half and all of its limit, which grows as the table above says and starts over on admission. The link stays silent until its retry round, and is back in the first round from then on in which no link is at risk.

## What's only tested
- That links end up where they should, since the proofs know nothing of how powers turn into ratios. In simulated rooms of up to five links with steady paths, links that all fit with their margins are all admitted, and settle on exactly the lowest powers that a separate search finds. That isn't a guarantee: links with unlike steps can get stuck short of their margins, and keep out one that fits.
- That the limit on rises keeps true ratios at their targets, in simulated rooms with lost reports, fades and links that run out of power. It assumes that paths hold still between a measurement and the next.
- That giving way saves a link. In simulated rooms of up to six links, one with a single level rides out fades that its neighbors' margins can make up for.
- That links with little to spare rise together when each can keep up with the others, and that an unmeasured link isn't taken to have less to spare than it does.
- Which of the stalled links go first, and that none has its last chance too soon. These are checked against a plain model, on generated histories.
- That a newcomer that stalls at its bare target, below its highest level, is admitted and not withdrawn.
- That the lengths of rests differ from link to link, which failure a refused call gives, and the conversions from floats.

The proofs take some of the standard library's claims on trust, and don't cover time or memory. It hasn't been tried on real radios.
