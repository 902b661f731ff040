# Notes

## Open questions for the owner
- **Does one county's failure void the others?** Here it doesn't. Each county has its own schedules and its own draw, and balance is judged within it. Once the seed is out anyone can work out every county's result, so voiding a good one would amount to drawing it twice.
- **What happens after "no draw"?** Here that is final. A coordinator can announce a new lottery with other limits, and the officers submit again. Nothing stops a new lottery for villages that already have a draw, but every lottery stays on the public list, so it would be seen.
- **Should neighbors across a county line start together?** Here they needn't, since schedules are made within a county.
- **What is a wave's size?** Here balance counts its households, and capacity counts its villages.
- **May profiles be public after closing?** Here they are, with their coordinates, since nobody could check the draw without them. They hold only village totals, and don't name the officer.
- **Should closing leave auditors time to record the seals?** Here a coordinator may close at the very deadline, and then nobody has a record that could show a swap. The audit warns of that, but still passes. The plan could fix a wait, such as a day.
- **Should large groups be dealt first?** Here all groups are shuffled alike, so few schedules are kept when groups nearly fill a wave. With 12 waves of 12 equal villages, and 12 groups of 10, about 5 in 10,000 meet a `size_gap` of 10, and spare capacity doesn't help. So 1,000 schedules give no draw more often than not. Dealing by size would mend that, but changes the published method.
- **Should anyone check profiles before they're final?** Here nobody does. One officer can leave a county with no draw, by adding villages beyond its capacity just before the deadline. A village that's entered under two codes counts twice, and can land in two waves if that's in two counties.
- **May a coordinator override an officer?** Here they can dismiss one, appoint themselves and replace a profile before the deadline. The public sees only a new seal. And a coordinator can't be removed.
- **Must "sealed" hold against the server's operator?** Here it doesn't, since profiles and the service's secret are on its disk unencrypted. Any coordinator's secret is accepted, even an empty one, and an operator who can guess it can foresee the draw.

## Rules that always hold
1. In a county that has a draw, every village lands in exactly one wave.
2. A group is just the villages that chains of nearby pairs join, and they start in the same wave.
3. The chosen schedule meets the balance limits and the wave capacities, or no draw is issued. A county has no draw only if no generated schedule meets them, and the reason given is true.
4. The limits, the capacities and the seed are fixed before any profile comes in, and never change.
5. Until closing, nobody is shown the seed, and only its own officer is shown a profile. Nobody else learns more of either than its hash. Closing waits for the deadline.
6. Once a lottery is no longer shown as open, no profile changes, whatever the clock says. Once the seed is revealed, no draw is repeated.
7. Anyone can redo the draw from what is published, and gets the same waves and chances. Each profile matches its seal, and each secret its commitment.

## Other rules
- A plan can't be amended or canceled, and a coordinator's secret can't be used for two lotteries. A lottery whose secret is lost stays sealed.
- A lottery is locked just after its deadline, by the server's clock, and only then shows `awaiting_secret`. That's final, even if the clock was ahead. Until the lock is saved it shows `open`, but refuses profiles and can be closed.
- Any coordinator may manage any lottery, but closing needs its secret.
- Anyone can make an account, which has no rights until it's appointed. Its name can't look like an email address, since nothing here could confirm one. Accounts aren't deleted, and an officer who loses a password makes a new one.
- A dismissed officer's profiles stay in the lottery. The county's other officers may then replace or withdraw them, but not read them.
- A village is accepted even if the county's capacities are used up, so that early submission gives no advantage. If there are still too many at closing, the county has no draw.
- A code is 1 to 64 lower-case letters, digits or hyphens.
- Coordinates have at most six decimal places, and lie in a box around Kenya: 5°S to 5.5°N, and 33.5°E to 42°E. A village has 1 to 100,000 households.
- A chance of going first is among the kept schedules. It can be 0 or 1, as when a group is too large for the first wave, and the draw is still issued.
- The size limit applies even if the capacities differ, so a plan with a small first wave needs a wide `size_gap`.
