# Notes

## Open questions about the spec
None.

## Rules that must always hold
1. A link is never told to use a power that isn't one of its permitted levels. A withdrawn link is silent, and has no power at all.
2. A newcomer starts at its lowest level, and rises by at most one level in a round.
3. A link with no fresh measurement never raises its power. A silent link can't be measured, so it comes on unmeasured at its lowest level.
4. No established link is withdrawn while a newcomer is on the air.
5. Of all changes of power, only a start or a rescue takes an established link below its target, or further below, as long as that link is being measured. Easing a newcomer up never does, and nor does gaining margin.
6. A newcomer is admitted only if it meets its target, and always if it has its margin too and no established link is at risk. An established link that meets its target is never withdrawn.
7. A link that can't fit doesn't keep trying for ever. It's withdrawn for a stated time, and stays silent until then. Where this disagrees with rule 4, rule 4 wins.
8. The links *give way* in any round in which an established link was just measured below its target at its highest level, and no link withdraws. Every measured established link then moves toward its bare target, as far as it may.
9. Giving way never takes a link below its target, going by its measurement.
10. A link that goes quiet while at risk stays protected until it has had `patience` rounds in a row free of newcomers, and no longer.

## Other rules that a user would notice
- A link with nothing to spare may keep out newcomers that would fit, for ever and however distant they are, since rule 5 assumes the worst.
- A link that can meet its target but not its margin fits, so `must_have_margin` is false by default. That setting covers only the newcomer's own margin, and admitting a link may still use up its neighbors'.
- An established link that can't fit stays at least until it's measured below its target with no newcomer on the air. If it reports rarely and rests are very short, it can stay for ever.
- Nobody rises in a round in which a link withdraws, and the links that stay get their whole patience again.
- A link that makes no progress waits for only as many more withdrawals as there were other links left on the air at the first. That's its *last chance*: it gets no more patience, and goes at its next stall even if others are worse.
- All the newcomers withdraw at once if an established link is measured below its target at its highest level, or is at risk and has gone unmeasured for `patience` rounds.
- An established link is never withdrawn for going unmeasured. Once it has lost its protection it keeps its power, but no longer holds the others back.
- A link that isn't at risk loses its protection after `patience` unmeasured rounds, even if a newcomer starts just then.
- A round isn't free of newcomers if one was on the air for any of it, even one that then left.
- A newcomer's rounds count toward a stall even when it's unmeasured or held back.
- A fade of more than the margin starts a climbing link's count toward a stall again.
- A link keeps spare power that this round's rises could use up, so with noisy measurements powers sit above the lowest that would do.
- Among stalled links that are equally far below their targets, the last to join withdraws first.
- Admission sets a link's rest back to `first_rest`.
- A report still counts if another link then leaves in that round, so a link can be withdrawn just as the cause of its stall has gone.
- If a link reports twice in a round, the last report counts.
- Conversions from floats round down. No signal counts as -10,000 dB, and no interference as 10,000 dB.
