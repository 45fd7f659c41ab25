# Notes
README.md explains the terms that are used here. A link is *active* if it's a newcomer or established. It's *on the air* if it's active and isn't pausing. Its *bare target* is its target with no margin.

## Rules that must always hold
1. **Levels.** A link is never told to use a power that isn't one of its permitted levels, which are the last list that was accepted for it. A withdrawn link is silent, and has no power at all.
2. **Climbing.** A newcomer starts at its lowest level, and rises by at most one level in a round. If it's displaced, that's the first new level above its power.
3. **Fresh reports.** A link with no fresh report never raises its power. A silent link can't be measured, so it comes on unmeasured at its lowest level.
4. **Protection.** Only a rescue rises by more than a protected neighbor can bear, counting the rise that the neighbor really makes. So as long as an established link is being measured, no neighbor takes it below its target, or further below, except by a start or a rescue. Its own drop when it's displaced may.
5. **Quiet links.** A link that goes quiet while at risk stays protected until it has had `patience` rounds in a row with no neighbor as a newcomer, and no longer. A newcomer that's pausing counts, but a link that's still in the pause that demoted it doesn't. That link can't have drowned anything, and a series of them could keep a dead receiver protected for longer than twice `patience`.
6. **Giving way.** A link gives way in any round in which an established neighbor has just reported less than its target at its highest level, and none of the link's own neighbors withdraws. If it's established, has reported and isn't displaced, it then moves toward its bare target as far as it may, and never below it, going by its report.
7. **Pauses.** A link that pauses is silent for one round, and then starts at its lowest level. That isn't a withdrawal, and the rules that look at its neighbors or count rounds take it to be active and unmeasured. No link drops on a report that it took while a neighbor was pausing, unless it's displaced. That holds back only the link that reported: if it's short at its highest level, its neighbors still give way, and those with no pausing neighbor drop.
8. **Admission.** A newcomer is admitted only on a sound report that meets its target. It always is if that report has its margin too and no neighbor is at risk.
9. **Waiting for a report.** A stalled newcomer whose last report since it became one was good waits in any round in which it has no sound report, even if a neighbor is also at risk. If only that risk bars its admission, it doesn't wait. While it waits it doesn't count as stalled, though an established neighbor that needs room still sends it away. It stops waiting when its count toward a stall reaches twice `patience`, and a neighbor's withdrawal starts that count again, as it does any other.
10. **Newcomers go first.** No established link is withdrawn while a neighbor is a newcomer, or if it meets its target. A neighbor that's demoted in that same round doesn't undo the withdrawal.
11. **No endless trying.** A link that can't fit doesn't keep trying for ever, whatever happens elsewhere, and however often its levels change. It's withdrawn for a stated time, and stays silent until then. Where this disagrees with rule 10, rule 10 wins.
12. **Displacement.** A displaced link that isn't withdrawn goes to its nearest new level, or the lower of two, and makes no other move in that round. Where this disagrees with rule 3 or 4, that rule wins.
13. **Changes of levels.** A change of levels leaves a link its target, zones, place in the order and rests. It keeps its status and its count toward a stall too, unless it's demoted. An established link is demoted as it pauses, if the rise to its new lowest level is more than some other protected neighbor can bear in that round, whether or not it reported. It then starts its count toward a stall afresh, and has to be admitted again. A change that's refused, or gives the levels that the link already has, alters no answer.
14. **Zones.** Zones decide only which links are neighbors. If all are, every answer is what it would be with no zones. Links that no chain of neighbors ever connects get the answers that separate controllers would give, apart from the drawn lengths of rests.
15. **The package.** It can be added to a project as README.md says, with no error and no step beforehand. It never stops a program, except where it says so explicitly.

## Other rules that a user would notice
**Zones and reports**
- Zones' names match exactly, and their order and repeats don't matter. Any text is a name, even an empty one. A link keeps its zones until it leaves.
- If a link reports twice in a round, the last report counts.
- A report still counts if another link then leaves in that round, so a link can be withdrawn just as the cause of its stall has gone.
- Conversions from floats round down. No signal counts as -10,000 dB, and no interference as 10,000 dB.

**Powers and protection**
- A link that gives way drops as far as its report allows, less the widest rise among its neighbors. If it's short itself, its rescue stops at the first level that gives its bare target.
- The established neighbors of a link that's at risk gain margin no faster than it rises itself.
- A link that has lost its protection keeps its power, and no longer holds the others back. It's never withdrawn for going unmeasured.
- A link that isn't at risk loses its protection after `patience` unmeasured rounds, even if a newcomer starts just then.
- A round isn't free of newcomers if a neighbor was one for any of it, even one that then left.

**Withdrawals**
- They're decided in three steps. In the last two, stalled links are taken in turn, the furthest below its target first, and in a tie the last to join.
  1. An established link that needs room sends away the newcomers among its neighbors.
  2. Each other stalled newcomer withdraws, unless at least half of the stalled newcomers among its neighbors already do. Those that are being admitted, or wait for a report, are left out. Those that were sent away count, both as stalled and as withdrawing, but only if they had stalled.
  3. Each stalled link that's short, and has no newcomer as a neighbor, withdraws unless a neighbor already does.
- A withdrawal gives the neighbors that stay their whole patience again. A link that makes no progress waits for only as many more withdrawals of neighbors as there were other active neighbors left at the first. That's its *last chance*: it gets no more patience, and goes at its next stall even if others are worse.
- A newcomer's rounds count toward a stall even when it's unmeasured or held back.

**Changes of levels**
- Levels may be given in any order. The last list that's accepted in a round counts, whether it comes before or after the link's report.
- A link whose power is among its new levels carries on from there. A silent link stays so for as long as it would have, and then starts at its new lowest level.
- A displaced link goes to its nearest level however far that is, and even if a neighbor withdraws in that round. Its report still counts toward its stall and its protection.
- A link that's short above its new highest level counts as being at its highest level.
- A displaced link's drop comes out of its headroom. If that leaves less than nothing, only a rescue rises beside it, and it's at risk until it's measured again.
- A demoted link's pause counts toward its stall, and like any newcomer it can be withdrawn before it's back.
- What a neighbor can bear of a demoted link's rise counts the neighbor's own move in that round, even a drop that it chose.
- If a pausing link leaves, the reports that came before that still count as taken during its pause, and later ones don't.
