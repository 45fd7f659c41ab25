# Notes

## Open questions about the spec
**Does a neighbor's withdrawal lengthen a newcomer's wait?** It stops waiting after twice `patience` rounds without progress. Those are taken to be its count toward a stall, which a neighbor's withdrawal starts again. Otherwise a newcomer that had been given its patience again would be withdrawn for one missed report.

**Does a newcomer that reports wait, if a neighbor is also at risk?** A pause or a displacement bars its admission, though the risk would have too. It's taken to wait. If only the risk bars it, it doesn't.

**Can a report that's taken during a pause make another link give way?** Such a report "makes no link drop". That's taken to mean the link that reported. A link that's short at its highest level even in the silence still has its neighbors give way, and those that have no pausing neighbor drop.

**Does a link that becomes a newcomer as it pauses keep a quiet neighbor protected?** Rule 10 counts rounds with no newcomer on the air, and a pause otherwise counts as being on the air. This one is taken not to, since a silent link drowns nothing. If it did, a series of them could keep a dead receiver protected for longer than the twice `patience` rounds that README.md promises.

## Rules that must always hold
Two links are *neighbors* if they share a zone, or if either has none. Each link is its own neighbor, and a neighbor's neighbor needn't be one. Links that aren't neighbors are taken not to hear each other.

A link is *displaced* if it's on the air at a power that isn't among the levels that it has just been given. A link that *pauses* is silent for one round, and then starts at its lowest level. That isn't a withdrawal, and the rules that look at its neighbors or count rounds take it to be on the air and unmeasured. Rule 10 makes an exception for a pause in which a link became a newcomer.

1. A link is never told to use a power that isn't one of its permitted levels, which are the last list that was accepted for it. A withdrawn link is silent, and has no power at all.
2. A newcomer starts at its lowest level, and rises by at most one level in a round. If it's displaced, that's the first new level above its power.
3. A link with no fresh measurement never raises its power. A silent link can't be measured, so it comes on unmeasured at its lowest level.
4. No established link is withdrawn while a neighbor is on the air as a newcomer. One that becomes a newcomer in that round doesn't undo the withdrawal.
5. Of all its neighbors' changes of power, only a start or a rescue takes an established link below its target, or further below, as long as that link is being measured. Easing a newcomer up never does, and nor does gaining margin. Its own drop when it's displaced may.
6. A newcomer is admitted only on a fresh report that meets its target, taken at a level that it still has, with no neighbor pausing. It always is if that report has its margin too and no neighbor is at risk. An established link that meets its target is never withdrawn.
7. A link that can't fit doesn't keep trying for ever, whatever happens elsewhere, and however often its levels change. It's withdrawn for a stated time, and stays silent until then. Where this disagrees with rule 4, rule 4 wins.
8. A link *gives way* in any round in which an established neighbor was just measured below its target at its highest level, and none of the link's own neighbors withdraws. If it's established, measured and not displaced, it then moves toward its bare target, as far as it may. No link drops on a report that was taken while a neighbor was pausing, unless it's displaced.
9. Giving way never takes a link below its target, going by its measurement.
10. A link that goes quiet while at risk stays protected until it has had `patience` rounds in a row with no neighbor on the air as a newcomer, and no longer.
11. Only a rescue rises by more than a protected neighbor can bear. What a neighbor can bear counts the rise that it really makes.
12. Links that no chain of neighbors ever connects never affect each other. Each group gets the answers that a controller of its own would give, apart from the drawn lengths of rests.
13. If all links are neighbors, every answer is what it would be with no zones.
14. A clean copy of the package can be added to a project as README.md says, with no error and no step beforehand.
15. The package never stops a program, except where it says so explicitly.
16. A displaced link that isn't withdrawn goes to its nearest new level, or the lower of two, and makes no other move in that round. Where this disagrees with rule 3, 5 or 11, that rule wins.
17. A change of levels leaves a link its status, target, zones, place in the order, count toward a stall and rests, apart from rule 19. One that's refused, or gives the levels that the link already has, changes no answer.
18. A report is *good* if it meets the link's target, and with `must_have_margin` its margin too. A stalled newcomer whose last report since it became one was good *waits* in any round in which it doesn't report, reports while a neighbor is pausing, or is displaced, until it has gone twice `patience` rounds without progress. It doesn't count as stalled then, though an established neighbor that needs room still sends it away.
19. An established link becomes a newcomer as it pauses, if the rise to its new lowest level is more than some other protected neighbor can bear in that round, whether or not it reported. It starts its count toward a stall afresh, and has to be admitted again. Any other link that pauses keeps its status.

## Other rules that a user would notice
- Zones' names match exactly, and their order and repeats don't matter. Any text is a name, even an empty one. A link keeps its zones until it leaves.
- A link with nothing to spare may keep out neighbors that would fit, for ever and however distant they are, since rule 5 assumes the worst.
- A link that can meet its target but not its margin fits, so `must_have_margin` is false by default. That setting covers only the newcomer's own margin, and admitting a link may still use up its neighbors'.
- An established link that can't fit stays at least until it's measured below its target with no neighbor on the air as a newcomer. If it reports rarely and rests are very short, it can stay for ever.
- A link doesn't rise in a round in which a neighbor withdraws, unless it's displaced, and it gets its whole patience again.
- A link that makes no progress waits for only as many more withdrawals of neighbors as there were other neighbors left on the air at the first. That's its *last chance*: it gets no more patience, and goes at its next stall even if others are worse.
- All the newcomers among an established link's neighbors withdraw at once if it's measured below its target at its highest level, or is at risk and has gone unmeasured for `patience` rounds.
- Stalled newcomers that an established link sends away count toward the half that spares another stalled newcomer, both as stalled neighbors and as ones that withdraw. Those that hadn't stalled count as neither.
- An established link is never withdrawn for going unmeasured. Once it has lost its protection it keeps its power, but no longer holds the others back.
- A link that isn't at risk loses its protection after `patience` unmeasured rounds, even if a newcomer starts just then.
- A round isn't free of newcomers if a neighbor was on the air as one for any of it, even one that then left.
- A newcomer's rounds count toward a stall even when it's unmeasured or held back.
- A fade of more than the margin starts a climbing link's count toward a stall again, if its power is higher than at any progress since it began trying.
- A link keeps spare power that its neighbors' rises in this round could use up, so with noisy measurements powers sit above the lowest that would do.
- Among stalled links that are equally far below their targets, the last to join withdraws first.
- Admission sets a link's rest back to `first_rest`.
- A report still counts if another link then leaves in that round, so a link can be withdrawn just as the cause of its stall has gone.
- A link that becomes a newcomer as it pauses is in neither of the round's lists, and only `status` shows it. Its pause counts toward its stall, and like any newcomer it can be withdrawn before it's back.
- What a neighbor can bear of that link's rise counts the neighbor's own move in that round, even a drop that it chose. Levels that a link is given during its pause aren't checked against it.
- If a pausing link leaves, the reports that came before that still count as taken during its pause, and later ones don't.
- A displaced link's report still counts toward its stall and its protection. So it can be withdrawn in that round, on a measurement at its old power.
- A link that's measured below its target above its new highest level counts as being at its highest level.
- A displaced link's drop comes out of what it has to spare. If that leaves less than nothing, only a rescue rises beside it, and it's at risk until it's measured again.
- If a link reports twice in a round, the last report counts.
- Conversions from floats round down. No signal counts as -10,000 dB, and no interference as 10,000 dB.
