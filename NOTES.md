# Notes

## Open questions for the owner
None.

## Rules that always hold
1. In a county that has a draw, every village lands in exactly one wave.
2. A group is just the villages that chains of nearby pairs join within one county, by the distance of the draw's tier, and they start in the same wave.
3. A draw meets the distance, the capacities and the balance limits of the tier that it shows. A county is drawn from the first try that keeps at least `min_kept` schedules, and from no other. It has no draw only if there's no such try, and the reason given is true.
4. Every tier's terms, `min_kept`, the wait, the method and the seed are fixed before any profile comes in, and never change. Every lottery is closed and drawn on the terms that it was announced with.
5. Until closing, nobody is shown the seed, and only its own officer is shown a profile. Nobody else learns more of either than its hash. Closing waits for the deadline.
6. Once a lottery is no longer shown as open, no profile changes, whatever the clock says. Once the seed is revealed, no draw is repeated.
7. Every published count is true. Anyone can redo the draw from what is published, and gets the same tries, waves and chances. Each profile matches its seal, and each secret its commitment.
8. A new lottery's seed is never revealed until its seals have been final for the whole of its `audit_seconds`. That counts from the lock, and `closes_from` never changes.
9. A new lottery has a wait, a `min_kept`, its fallbacks filled in and method 3, and its coordinator's secret isn't empty.
10. A village's `wave` and `chance_first` in the list are those of its county's published draw. Both are shown if it has one, and neither otherwise.
11. Paging through a search gives each of its results once, in the order of their codes.
12. The audit exits with 0 only if a full record, the draw and the list all agree.
13. After a reset, that coordinator's earlier password and tokens never work again, unless the password is set again.
14. Until closing, no search gives away anything of a name. Only codes match, for every caller.

## Other rules
- A plan can't be amended or canceled, and a coordinator's secret can't be used for two lotteries. A lottery whose secret is lost stays sealed.
- A lottery is locked just after its deadline, by the server's clock, and only then shows `awaiting_secret`. That's final, even if the clock was ahead. Until the lock is saved it shows `open`, but refuses profiles.
- A record that shows any sign of closing is too late, even if it was begun too early. One from an earlier audit, which read the stage only once, is full if that was `awaiting_secret`, and it holds no opened profile and no outcome.
- `audit_seconds` is a whole number from 1 to 2,592,000, and 86,400 if it's left out. A null is refused. Closing before the lock, or before `closes_from`, gets `too_early` whatever the secret.
- A null is refused for `min_kept`, for `fallbacks` and for a fallback's fields. Tiers are compared for sameness after they're filled in.
- `min_kept` counts a schedule as often as it comes up, so it doesn't promise that many different ones.
- Extra places may take a wave's capacity past 5,000. A county still has at most 5,000 villages.
- A lottery with method 1 or 2 gets one try on its plan's own terms, and shows no `min_kept`, `fallbacks`, `tier` or `tries`. Method 2 deals the groups with the most villages first, but only in a county whose capacities are all equal.
- A lottery from before there was a wait has method 1, and no `audit_seconds` or `closes_from`. It closes from its deadline, even before its lock or by an empty secret.
- Counties stand alone. Balance is judged within each, and one's "no draw" doesn't void the others.
- "No draw" is final. A coordinator can announce a new lottery, even for villages that have a draw, but every lottery stays on the public list.
- A wave's size counts its households, and its capacity counts its villages.
- Profiles are public after closing, with their coordinates. They don't name the officer.
- A search matches only what the list shows, so names match from closing on, even while the draw is pending. Each page is answered as things stand then, so a search that's paged across closing has to start again to find earlier names.
- A `q` that has only what a search ignores, such as a lone combining accent, matches every village.
- Nobody approves profiles. So an officer can overfill a county, which then falls to a later tier or has no draw, or enter a village under two codes, which then counts twice.
- Before the deadline, a coordinator can dismiss an officer, appoint themselves and replace a profile. The public sees only a new seal. A coordinator can't be removed.
- Only the value `1` of `COORDINATOR_RESET` resets. With any other, even `true`, it's an ordinary start.
- The server's operator is trusted not to read its disk.
- Any coordinator may manage any lottery, but closing needs its secret.
- Anyone can make an account, which has no rights until it's appointed. Its name can't look like an email address, since nothing here could confirm one. Accounts aren't deleted, and an officer who loses a password makes a new one.
- A dismissed officer's profiles stay in the lottery. The county's other officers may then replace or withdraw them, but not read them.
- A village is accepted even if the county's capacities are used up, so that early submission gives no advantage. If there are still too many for every tier at closing, the county has no draw.
- A code is 1 to 64 lower-case letters, digits or hyphens.
- Coordinates have at most six decimal places, and lie in a box around Kenya: 5°S to 5.5°N, and 33.5°E to 42°E. A village has 1 to 100,000 households.
- A chance of going first is among the schedules that the last try kept. It can be 0 or 1, as when a group is too large for the first wave, and the draw is still issued.
- The size limit applies even if the capacities differ, so a plan with a small first wave needs a wide `size_gap`.
