# Notes

## Open questions for the owner
None.

## Rules that always hold
1. A new lottery has a wait, a `min_kept`, its fallbacks filled in and method 3, and its coordinator's secret isn't empty. Every lottery's plan, method and seed are fixed before any profile comes in, and it's closed and drawn on those.
2. Until closing, nobody is shown the seed, and only its own officer is shown a profile. Nobody else learns more of either than its hash, so a search matches only codes, for every caller.
3. Once a lottery is no longer shown as open, no profile changes, whatever the clock says.
4. A seed is never revealed before the deadline, nor until the seals have been final for the whole of any wait that the plan has. The wait counts from the lock, and `closes_from` never changes.
5. A county is drawn from the first try that keeps at least `min_kept` schedules, and from no other. It has no draw only if there's no such try, and the reason given is true. No draw is repeated.
6. In a draw, every village lands in exactly one wave, and the waves meet the capacities and the balance limits of the tier that it shows.
7. A group is just the villages that chains of nearby pairs join within one county, by the distance of the draw's tier, and they start in the same wave.
8. Every published count is true. Anyone can redo the draw from what is published, and gets the same tries, waves and chances. Each profile matches its seal, and each secret its commitment.
9. A village's `wave` and `chance_first` in the list are those of its county's published draw. Both are shown if it has one, and neither otherwise.
10. Paging through a search gives each of its results once, in the order of their codes.
11. The audit's check exits with 0 only if a full record, the draw and the list all agree.
12. After a reset, that coordinator's earlier password and tokens never work again, unless the password is set again.

## Other rules
### Plans
- A lottery can't be canceled, and a coordinator's secret can't be used for two.
- A null is refused for `audit_seconds`, `min_kept`, `fallbacks` and a fallback's fields, and so is a fraction of a second in the wait. Tiers are compared for sameness after they're filled in.
- `min_kept` counts a schedule as often as it comes up, so it doesn't promise that many different ones.
- Extra places may take a wave's capacity past 5,000.
- The size limit applies even if the capacities differ, so a plan with a small first wave needs a wide `size_gap`.

### Profiles
- A code is 1 to 64 lower-case letters, digits or hyphens. A name is one line of 1 to 200 bytes.
- Coordinates have at most six decimal places, and lie in a box around Kenya: 5°S to 5.5°N, and 33.5°E to 42°E. A village has 1 to 100,000 households.
- A village is accepted even if the county's capacities are used up, so that early submission gives no advantage, and nobody approves profiles. So an officer can overfill a county, which then falls to a later tier or has no draw, or enter a village under two codes, which then counts twice.
- A dismissed officer's profiles stay in the lottery. The county's other officers may then replace or withdraw them, but not read them. So before the deadline, a coordinator can dismiss an officer, appoint themselves and replace a profile, and the public sees only a new seal.
- A published profile has its coordinates, and doesn't name its officer.

### The lock, closing and the draw
- A lottery is locked just after its deadline. Until the lock is saved it shows `open`, but refuses profiles.
- A lottery with no wait can close even before its lock, or by an empty secret. Any other gets `too_early` before its lock.
- Counties stand alone, so one's "no draw" doesn't void the others.
- A coordinator can announce a new lottery, even for villages that have a draw, but every lottery stays on the public list.
- A draw is issued even if a village's chance of going first is 0 or 1, as when its group is too large for the first wave.

### Lists and searches
- A list's `limit` is 1 to 1,000, and 100 if it's left out. A `from` that is no cursor gives the first page.
- Names match from closing on, even while the draw is pending. Each page is answered as things stand then, so a search that's paged across closing has to start again to find earlier names.
- A `q` that has only what a search ignores, such as a lone combining accent, matches every village.

### The audit
- A record that shows any sign of closing is too late, even if it was begun too early. One from an earlier audit, which read the stage only once, is full if that was `awaiting_secret`, and it holds no opened profile and no outcome.

### Accounts
- Anyone can make an account, which has no rights until it's appointed. Its name can't look like an email address, since nothing here could confirm one. Accounts aren't deleted, and an officer who loses a password makes a new one.
- Any coordinator may manage any lottery, but closing needs its secret. A coordinator can't be removed.
- Only the value `1` of `COORDINATOR_RESET` resets. With any other, even `true`, it's an ordinary start.
