# Reviews

## 2027-01-09, of 66dda40
**What was tried,** through a caller that isn't committed:
- 375,000 drawn rounds in simulated rooms of up to seven links, with zones, unlike steps, varied settings, lost and late reports, leaving, and changes of levels. A separate checker found no breach of the rules on permitted levels, steps, unmeasured links, admission, the order of withdrawals, retry rounds or rule 5.
- The ends of the ranges of powers, ratios and settings, refused calls, and the conversions from floats. Nothing panicked or gave a wrong answer.
- Pauses beside newcomers and established links, levels that are lost and given back, sites of up to 100,000 links with large zones that overlap, the demo and test/add.sh.

Below, the margin is 3 dB, every target is 10 dB, there are no zones and the other settings are the defaults, unless a case says otherwise.

### Bugs
**1. A working link that pauses can lose its place for good to a newcomer that doesn't fit.**
- *Input.* "old" joins with the single level 0, and is admitted in round 2. "new" then joins with the whole levels from 0 to 30. With "old" at power o and "new" at n, "old" measures o + min(13, 19 − n), or o + 13 while "new" is silent. "new" measures n − 1 − o, or n + 14 while "old" is silent. So they can't both fit. In round 4, call `set_levels("old", [0.25])`, and lose that one report of "old".
- *Right answer.* "old" stays, and "new" stalls and withdraws. SPEC.md has newcomers withdraw before any established link, and the ticket is there so that a recalibrated link keeps its place. That's what happens with just the change, or just the lost report: "new" is withdrawn in round 23 and at every retry, and "old" is never withdrawn in 3,000 rounds. NOTES.md gives the price of a pause as a silent round and a start.
- *What it did.* "old" pauses in round 5, so "new" measures 16 and is admitted in round 6, where it measures 0.75. "new" then rises from 2 to 12, and **"old" is withdrawn in round 20**. It fails every retry up to round 3,000.
- *It also happens with no report lost.* Add a third link with the single level 0, which is admitted with "old" and then reports 10.1. "new" is admitted in round 6, and "old" is withdrawn in round 21. Without the change, "new" is withdrawn in round 14 and "old" stays.

**2. One withdrawal makes a round take minutes, if links are in several large zones.**
- *Input.* Set `patience` to 2. Join 100,000 links with the whole levels from 0 to 7, each in 8 zones drawn at random from 79, as for radios that hop among channels. Call `advance` three times. Between the calls, every link but one reports 13, and that one reports nothing, so the third call withdraws it.
- *Right answer.* A round of a few seconds at most. README.md offers channels as zones, gives 3 or 4 s as its slowest round, and warns only that the work grows with the square of a link's number of zones. The two rounds before take 0.2 to 0.3 s, and with no zones the third takes 0.03 s.
- *What it did.* The third call took **179 s**. It took 5 s with 20,000 links and 1 s with 10,000, so it grows with about the square of the number of links. With 100,000 links in just 4 zones out of 40, it took 5.6 s.

### For the owner to decide
These follow README.md or NOTES.md, but could hurt a user. Each was seen.
- **A pause can take a neighbor below its target, when the rise that it avoids wouldn't have.** "a" and "p" are established with the single level 0, and report 13 and 10.1. "b" is established at 10, and measures its power plus 3 less the power of "a", or its power plus 20 while "a" is silent. Give "a" the level 0.25. It pauses for the sake of "p", so "b" measures 30, and drops to 7 just as "a" comes back. "b" then measures 9.75, where the ticket's direct move would leave it 12.75. "p" gets the 0.25 dB anyway, a round later. This bears on the open question in NOTES.md.
- **A newcomer that loses its top levels for one round can be withdrawn while it climbs steadily.** Alone, with the levels 0 to 30, it measures its power less 12. Give it 0 to 8 in round 21, at power 20, and 0 to 30 in round 22. It gains 1 dB in every round from there, but is withdrawn in round 32, and isn't admitted until round 90. Leaving and joining again in round 22 gets it admitted in round 49.
- **A displaced link is judged on a measurement at its old power.** A newcomer that reports 13 at power 10 and is given 0 to 2 is admitted at power 2, where it would measure 5. And in the ticket's case 2, giving the radio 0 to 30 back in the round of its 11th short report doesn't stop its withdrawal, though one rise would meet its target.
- **An established link that can't fit can stay for ever.** It has one level and reports 5 every 25th round, beside a hopeless newcomer, with rests of one round. It was never withdrawn in 20,000 rounds. With the default rests it went within 400, even among 300 such newcomers.
- **A newcomer can cost a link beyond its neighbors its place.** In README.md's row of rooms, the printer's start costs the door 8 dB, and the door's rescue takes the scale, which has one level, below its target. The printer was admitted, and the scale withdrawn.
- **A link with nothing to spare keeps out a newcomer that it can't even hear.** Beside a link with one level that reports 10.5, a newcomer that needs to rise was never admitted in 5,000 rounds.
- **Emptying a large site takes minutes.** Calling `leave` for each of 100,000 links took about four minutes, and for each of 10,000 under 2 s.
