# Notes

## Open questions for the owner
- **Should method 2 fall back on the shuffled order when it keeps nothing?** Here it doesn't, as the ticket says. It mends the ticket's county, but leaves some others with no draw on any seed, though method 1 would draw them. With two equal waves and a `size_gap` of 10, groups of 3, 3, 2, 2 and 2 equal villages keep none of 1,000 schedules, where method 1 keeps about 200. So do two pairs of 100-household villages with a lone one of 400, where it keeps about 650. A fallback would be a method 3.

## Rules that always hold
1. In a county that has a draw, every village lands in exactly one wave.
2. A group is just the villages that chains of nearby pairs join within one county, and they start in the same wave.
3. The chosen schedule meets the balance limits and the wave capacities, or no draw is issued. A county has no draw only if no generated schedule meets them, and the reason given is true.
4. The limits, the capacities, the wait, the method and the seed are fixed before any profile comes in, and never change. Every lottery is closed and drawn on the terms that it was announced with.
5. Until closing, nobody is shown the seed, and only its own officer is shown a profile. Nobody else learns more of either than its hash. Closing waits for the deadline.
6. Once a lottery is no longer shown as open, no profile changes, whatever the clock says. Once the seed is revealed, no draw is repeated.
7. Anyone can redo the draw from what is published, and gets the same waves and chances. Each profile matches its seal, and each secret its commitment.
8. A new lottery's seed is never revealed until its seals have been final for the whole of its `audit_seconds`. That counts from the lock, and `closes_from` never changes.
9. A new lottery has a wait and method 2, and its coordinator's secret isn't empty.

## Other rules
- A plan can't be amended or canceled, and a coordinator's secret can't be used for two lotteries. A lottery whose secret is lost stays sealed.
- A lottery is locked just after its deadline, by the server's clock, and only then shows `awaiting_secret`. That's final, even if the clock was ahead. Until the lock is saved it shows `open`, but refuses profiles.
- `audit_seconds` is a whole number from 1 to 2,592,000, and 86,400 if it's left out. A null is refused. Closing before the lock, or before `closes_from`, gets `too_early` whatever the secret.
- Method 2 deals the groups with the most villages first, but only in a county whose capacities are all equal.
- A lottery from before there was a wait has method 1, and no `audit_seconds` or `closes_from`. It closes from its deadline, even before its lock or by an empty secret.
- Counties stand alone. Balance is judged within each, and one's "no draw" doesn't void the others.
- "No draw" is final. A coordinator can announce a new lottery, even for villages that have a draw, but every lottery stays on the public list.
- A wave's size counts its households, and its capacity counts its villages.
- Profiles are public after closing, with their coordinates. They don't name the officer.
- Nobody approves profiles. So an officer can overfill a county, which then has no draw, or enter a village under two codes, which then counts twice.
- Before the deadline, a coordinator can dismiss an officer, appoint themselves and replace a profile. The public sees only a new seal. A coordinator can't be removed.
- The server's operator is trusted not to read its disk.
- Any coordinator may manage any lottery, but closing needs its secret.
- Anyone can make an account, which has no rights until it's appointed. Its name can't look like an email address, since nothing here could confirm one. Accounts aren't deleted, and an officer who loses a password makes a new one.
- A dismissed officer's profiles stay in the lottery. The county's other officers may then replace or withdraw them, but not read them.
- A village is accepted even if the county's capacities are used up, so that early submission gives no advantage. If there are still too many at closing, the county has no draw.
- A code is 1 to 64 lower-case letters, digits or hyphens.
- Coordinates have at most six decimal places, and lie in a box around Kenya: 5°S to 5.5°N, and 33.5°E to 42°E. A village has 1 to 100,000 households.
- A chance of going first is among the kept schedules. It can be 0 or 1, as when a group is too large for the first wave, and the draw is still issued.
- The size limit applies even if the capacities differ, so a plan with a small first wave needs a wide `size_gap`.
