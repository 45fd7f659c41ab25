# Reviews
The four bugs below have since been fixed. So have two of the gaps: a drop during a neighbor's pause, and admission at an old power. The other gaps stay.

## 2027-01-09, of 66dda40
**What was tried,** through a caller that isn't committed:
- 375,000 drawn rounds in simulated rooms of up to seven links, with zones, unlike steps, varied settings, lost and late reports, leaving, and changes of levels. A separate checker found no breach of the rules on permitted levels, steps, unmeasured links, admission, the order of withdrawals, retry rounds or rule 5.
- The ends of the ranges of powers, ratios and settings, refused calls, and the conversions from floats. Nothing panicked or gave a wrong answer.
- Pauses beside newcomers and established links, levels that are lost and given back, sites of up to 100,000 links with large zones that overlap, the demo and test/add.sh.

Below, the margin is 3 dB, every target is 10 dB, there are no zones and the other settings are the defaults, unless a case says otherwise.

### Bugs
**1. A working link that pauses can lose its place for good to a newcomer that doesn't fit.**
- *Input.* "old" joins with the single level 0, and is admitted in round 2. "new" then joins with the whole levels from 0 to 30. With "old" at power o and "new" at n, "old" measures o + min(13, 19 − n), or o + 13 while "new" is silent. "new" measures n − 1 − o, or n + 14 while "old" is silent. So they can't both fit. In round 4, call `set_levels("old", [0.25])`, and lose that one report of "old".
- *Right answer.* "old" stays, and "new" stalls and withdraws. SPEC.md has newcomers withdraw before any established link, and the ticket is there so that a recalibrated link keeps its place. That's what happens with just the change, or just the lost report: "new" is withdrawn in round 23 and at every retry, and "old" is never withdrawn in 3,000 rounds. NOTES.md gives the price of a pause as a silent round and a start.
- *What it did.* "old" pauses in round 5, so "new" measures 16 and is admitted in round 6, where it measures 0.75. "new" then rises from 2 to 12, and **"old" is withdrawn in round 20**. It fails every retry up to round 3,000.
- *It also happens with no report lost.* Add a third link with the single level 0, which is admitted with "old" and then reports 10.1. "new" is admitted in round 6, and "old" is withdrawn in round 21. Without the change, "new" is withdrawn in round 14 and "old" stays.

**2. One withdrawal makes a round take minutes, if links are in several large zones.**
- *Input.* Set `patience` to 2. Join 100,000 links with the whole levels from 0 to 7, each in 8 zones drawn at random from 79, as for radios that hop among channels. Call `advance` three times. Between the calls, every link but one reports 13, and that one reports nothing, so the third call withdraws it.
- *Right answer.* A round of a few seconds at most. README.md offers channels as zones, gives 3 or 4 s as its slowest round, and warns only that the work grows with the square of a link's number of zones. The two rounds before take 0.2 to 0.3 s, and with no zones the third takes 0.03 s.
- *What it did.* The third call took **179 s**. It took 5 s with 20,000 links and 1 s with 10,000, so it grows with about the square of the number of links. With 100,000 links in just 4 zones out of 40, it took 5.6 s.

### For the owner to decide
These follow README.md or NOTES.md, but could hurt a user. Each was seen.
- **A pause can take a neighbor below its target, when the rise that it avoids wouldn't have.** "a" and "p" are established with the single level 0, and report 13 and 10.1. "b" is established at 10, and measures its power plus 3 less the power of "a", or its power plus 20 while "a" is silent. Give "a" the level 0.25. It pauses for the sake of "p", so "b" measures 30, and drops to 7 just as "a" comes back. "b" then measures 9.75, where the ticket's direct move would leave it 12.75. "p" gets the 0.25 dB anyway, a round later. This bears on the open question in NOTES.md.
- **A newcomer that loses its top levels for one round can be withdrawn while it climbs steadily.** Alone, with the levels 0 to 30, it measures its power less 12. Give it 0 to 8 in round 21, at power 20, and 0 to 30 in round 22. It gains 1 dB in every round from there, but is withdrawn in round 32, and isn't admitted until round 90. Leaving and joining again in round 22 gets it admitted in round 49.
- **A displaced link is judged on a measurement at its old power.** A newcomer that reports 13 at power 10 and is given 0 to 2 is admitted at power 2, where it would measure 5. And in the ticket's case 2, giving the radio 0 to 30 back in the round of its 11th short report doesn't stop its withdrawal, though one rise would meet its target.
- **An established link that can't fit can stay for ever.** It has one level and reports 5 every 25th round, beside a hopeless newcomer, with rests of one round. It was never withdrawn in 20,000 rounds. With the default rests it went within 400, even among 300 such newcomers.
- **A newcomer can cost a link beyond its neighbors its place.** In README.md's row of rooms, the printer's start costs the door 8 dB, and the door's rescue takes the scale, which has one level, below its target. The printer was admitted, and the scale withdrawn.
- **A link with nothing to spare keeps out a newcomer that it can't even hear.** Beside a link with one level that reports 10.5, a newcomer that needs to rise was never admitted in 5,000 rounds.
- **Emptying a large site takes minutes.** Calling `leave` for each of 100,000 links took about four minutes, and for each of 10,000 under 2 s.

## 2027-01-09, of 90b4d97
The code is the same as in the review above, so its bugs are still open. This one looked elsewhere.

**What was tried,** through callers that aren't committed:
- Where links end up after 1,000 to 3,000 rounds, in over 200,000 runs of simulated rooms of 2 to 50 links, with reports that all arrive, are lost or take turns. In the rooms of up to six links, no established link kept falling below its target without a withdrawal. Links that all fit with their margins were all admitted if they reported in every round, or lost one report in ten.
- Crowds of up to 3,000 newcomers in one room, ties, grids of zones, and links with up to 10,000 zones.
- The version before `set_levels` (82d5868), which gave the same answers in 300,000 drawn rounds, in about the same time.
- `from_float` on every hundredth from -100 to 99.99, and `from_ratio` on powers of ten, which were all exact.

Below, the margin is 3 dB, every target is 10 dB, there are no zones and the other settings are the defaults, unless a case says otherwise.

### Bugs
**1. A newcomer that meets its target in every report is never admitted, if it reports every third or fourth round.**
- *Input.* "old" joins with the single level 0, and is admitted in round 2. "new" then joins with the whole levels from 0 to 30. "old" reports in every round: 13, or 10.5 while "new" is on the air, so "new" can't rise. "new" reports 12 in its first round on the air, and in every third round after that.
- *Right answer.* "new" is admitted on its bare target, since both links meet their targets. README.md says that without `must_have_margin` "a newcomer that meets its bare target and can get no further is admitted", and that one that stalls there "is admitted and not withdrawn". NOTES.md says that such a link fits. It is admitted, in round 14, if it reports in every round, every second round or even every fifth.
- *What it did.* **"new" was withdrawn in round 14 and at every retry**, 25 times in 20,000 rounds, though all 100 of its reports were 12. Every fourth or sixth round is as bad. README.md's advice to allow for rare reports in `patience` doesn't help: it still fails with 100, and with 11 so does every second round.
- *It also happens* to a link that's alone, and reports 12 at any power. And if "new" reports in every round, losing just its report of round 13 gets it withdrawn, and puts off its admission from round 14 to 57.

**2. A round's time grows faster than README.md says with a link's number of zones.** This is minor, and may be the same fault as bug 2 of the review above.
- *Input.* Set `patience` to 2. Join 1,000 links with the whole levels from 0 to 7, and put link i in the z zones from i to i + z − 1. Call `advance` four times. Between the calls, link 0 reports nothing and the others report 5.
- *Right answer.* Doubling z takes at most about four times as long, since README.md says that the work grows with its square.
- *What it did.* The fourth call took 0.23 s with 50 zones each, 1.8 s with 100, 12 s with 200 and **69 s** with 400.

### For the owner to decide
These follow README.md or NOTES.md, but could hurt a user. Each was seen.
- **A short fade can leave links at full power for good.** "a" and "b" have the whole levels from 0 to 30. Each measures 13.5 plus its own power less the other's, so both are admitted at 0. Take 6 dB off the ratio of "a" in rounds 10 to 19. Both are at 30 by round 21, and still are in round 5,000, since neither can drop alone. It happens with noise too: a fade of 6 dB for 8 rounds took one pair from 18 and 19 to 41 and 42. Of the drawn pairs that fit, 3% with steps of 1 dB and 9% with steps of 3 dB stayed 10 dB or more above the lowest powers that would do. README.md says that links settle on those powers, and doesn't say that they may not return to them.
- **A hopeless newcomer can cost a neighbor its place for good, with steady paths and no report lost.** "b" and "c" are like that pair, but with 10.5 for 13.5. "a" has the single level 0, and measures 10.5 less the higher of their powers. All three are admitted at 0, and would stay. In round 20 a newcomer with one level starts, reports 0, and costs "b" and "c" 1 dB. Their rescues take both to 3, and the newcomer goes in round 22. They never come down, so "a" is withdrawn in round 32, and isn't admitted again in 5,000 rounds. It was rare in drawn rooms: at most 9 in 2,000.
- **Links that take turns to report can hold each other back for ever, even with equal steps.** Three links have the levels 0, 3, … 30, and one of them reports in each round. Each measures its power plus 13, or plus 12.5 from round 10. Two of them never rise, and they keep out a newcomer that joins in round 20 and needs one step, for all of 5,000 rounds. If all report in every round, it's admitted in round 23. Where reports took turns every 2 to 4 rounds, a quarter of the drawn rooms of four links with these steps left a link out, though all fit with their margins. Some of those may be bug 1. README.md warns only of unlike steps.
- **Other links' withdrawals can put off a rescue for dozens of rounds.** "hub" has no zones and the whole levels from 0 to 30, and is established at 0. In each round from 3 to 12, eight newcomers with one level start in a new zone that they share, and always report 5. From round 13 "hub" measures its power plus 9, so one step would save it. It's below its target for 41 rounds, where without them it's one.
- **A large crowd can keep a room empty.** Each link has the whole levels from 0 to 30, and is as loud at every receiver as at its own, so just one fits. With 100 links the first was admitted in round 511, and with 1,000 in round 1,658. With 3,000, none was in 20,000 rounds.
