# Notes

## Open questions for the owner
- **Does one county's failure void the others?** Here it doesn't. Each county has its own schedules and its own draw, and balance is judged within it. Once the seed is out anyone can work out every county's result, so voiding a good one would amount to drawing it twice.
- **What happens after "no draw"?** Here that is final. A coordinator can announce a new lottery with other limits, and the officers submit again. Nothing stops a new lottery for villages that already have a draw, but every lottery stays on the public list, so it would be seen.
- **Should neighbors across a county line start together?** Here they needn't, since schedules are made within a county.
- **What is a wave's size?** Here balance counts its households, and capacity counts its villages.
- **May profiles be public after closing?** Here they are, with their coordinates, since nobody could check the draw without them. They hold only village totals, and don't name the officer.

## Rules that always hold
1. In a county that has a draw, every village lands in exactly one wave.
2. Nearby villages start in the same wave.
3. The chosen schedule meets the balance limits and the wave capacities, or no draw is issued.
4. The limits, the capacities and the seed are fixed before any profile comes in, and never change.
5. Until closing, nobody is shown the seed, and only its own officer is shown a profile.
6. Once the seed is revealed, no profile changes and no draw is repeated.
7. Anyone can redo the draw from what is published, and gets the same waves and chances.
