# Notes

## Open questions about the spec
- **Is a withdrawn link silent?** The spec says that power is always a permitted level, and also that links withdraw. Here a withdrawn link is off the air and has no power at all, since even its lowest level may be what drowns another link.
- **May a silent link come on the air unmeasured?** The spec says that a link with no fresh measurement never raises its power, but a silent link can't be measured. Here it comes on at its lowest level, and goes no higher until it's measured.
- **Does a link fit if it can meet its target, but not the margin?** By default it does, since the spec withdraws links when the targets can't all be met. But admitting it can drive its neighbors to their highest levels, where noise or a fade can cost one of them its place. `must_have_margin` gives the other reading.

## Rules that must always hold
1. A link is never told to use a power that isn't one of its permitted levels.
2. A newcomer starts at its lowest level, and rises by at most one level in a round.
3. A link with no fresh measurement never raises its power.
4. No established link is withdrawn while a newcomer is on the air.
5. Easing a newcomer up never takes an established link below its target.
6. A newcomer is admitted only if it meets its target, and always if it has its margin too and no established link is at risk. An established link that meets its target is never withdrawn.
7. A link that can't fit doesn't keep trying for ever. It's withdrawn for a stated time, and stays silent until then.
