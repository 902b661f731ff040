# Reviews

## 2027-01-08, of 9880566
**No bug found.**

### What was tried, on the built service
- **Draws.** 250 random lotteries with 518 counties, with ties, villages at exactly the distance, zero limits and every tier, order and reason for no draw. The audit confirmed them all.
- **Search.** About 2,000 paged searches matched a separate filter, and every list matched its draw. Also odd names (`+`, `%`, `&`, quotes, accents, 200 bytes), bad queries, and a cursor used after a restart.
- **Input.** Deadlines up to the year 9999, with offsets and a leap second, the corners of the map, huge numbers, and odd secrets and account names.
- **Callers.** Strangers, a colleague's profile, repeated requests, a coordinator's name that someone had already taken, four writers racing for the same codes through the deadline, and eight closings at once.
- **Storage.** A kill just after closing, twelve restarts during the largest draw, data behind a link, and the stored lotteries of methods 1 to 3. With a data file cut short or missing, the service refuses to start.
- **Size.** A county at all three limits was drawn in 55 s. 47 counties of 5,000 villages, with 100 schedules, were drawn in 4 s and 230 MB after a kill. The README's example runs.

Not tried: a full disk, a changed clock, and the largest county through all eight tries.

### For the owner to decide
Each of these was seen, and could hurt someone. None is counted as a bug, since all but 6 and 9 are stated limits, and those two are beyond what the service promises or can know.

1. **A coordinator can run a lottery again.** The same six villages were entered in two lotteries, and got different waves. Both stay listed, and nothing says which one counts. Should a later lottery have to name the one that it replaces?
2. **One officer can cost a county its draw, or have a village counted twice.** A seventh village under capacities [3, 3] gave `too_many_villages`, for good. The same name and coordinates under two codes were accepted and counted twice, though grouping kept them in one wave. Should anyone be warned before the deadline?
3. **Before closing, a search by name finds nothing, and doesn't say why.** With Ng'iya submitted, `q=iya` gave 200 and no items, just as if it weren't in. The ticket has officers use this search, so one could enter the village again, as in 2. This is the open question in NOTES.md. Should the reply say that names weren't searched?
4. **A coordinator can rewrite or remove profiles before the deadline.** One dismissed the officer, appointed themselves, replaced one profile, withdrew another and put the officer back. The withdrawn village got no wave, and the audit passed, saying that it hadn't compared the earlier record's seals. Should such changes be public?
5. **The audit misses two things.**
   - A record that's finished too late gets no warning. With the list of seals delayed until after closing, `audit.py record` saved the stage `awaiting_secret` beside opened profiles and waves. `check` then printed only "drawn, as published", though that record can't show a swap made at closing. METHOD.md leaves it to the auditor to finish before `closes_from`.
   - It ignores the list's waves and chances, which are what residents read. A copy of a lottery with every listed wave reversed and every listed chance 0 passed.
6. **Restoring a backup can repeat a draw.** A copy of the data was taken with five villages in. A sixth came in, and the county was drawn. With the copy put back, the same secret closed the lottery again, without the sixth village and with two others in different waves. The service can't know of this. Should there be a rule for restoring?
7. **A county can get no draw though a balanced schedule exists.** Four lone villages have 100 households each, of which 0, 0, 90 and 30 are poor, and equal phone coverage. The capacities are [2, 3] and the limits 100/5/5. The last village alone in wave 1 would pass, but the dealing always splits them two and two, so all 100,000 schedules were discarded. Likewise, twelve equal villages under [3, 9] and a `size_gap` of 10 got no draw, with no warning before closing.
8. **A village can have no chance of going first.** A pair and a lone village under [1, 2] got chances of 0, 0 and 1. A `min_kept` of 500 was met by 732 copies of the one possible schedule.
9. **The audit is slow, and silent while it works.** For 650 villages and 10,000 schedules it took 14 s, and the service 0.4 s. At that rate, the largest county would take 18 minutes or more for each try.
10. **Secrecy rests on the operator.** Names can be read in the data files, and a coordinator's secret of one newline was accepted.

## 2027-01-08, of ce34e2a
**No bug found.** The code is the same as above, so this review looked where that one didn't.

### What was tried, on the built service
- **A disk that refuses writes,** by a limit on the process's file size, at a submission, the lock, closing and the saving of a draw. Callers got 507, the lock and the draw were saved once the limit was lifted, and the wait counted from that lock.
- **A changed clock,** in the simulator only: a year ahead and back, and three hours back while a lottery was open and while its draws were pending.
- **Storage.** 70,000 corrections and withdrawals by eight writers, through twelve kills, lost nothing that was acknowledged. Also SIGTERM and SIGINT during a draw, a second process on the same data, and one officer using up a 128 MB memory limit, after which another could still submit and be drawn.
- **Upgrading straight from the first build** (5cfd79b), with lotteries open, past their deadline, mid-draw and drawn. All four passed the audit. An earlier build then refused the data and left it usable.
- **Size.** The largest county got its draw from the eighth try in 356 s, and the slowest answer meanwhile took 40 ms. 47 counties of 650 villages, with 100,000 schedules, took 47 s, and didn't hold up a small lottery. Of 30 submissions racing for a county's last ten places, ten got in. Also 1,000 lotteries with one deadline, and 100 readers at once.
- **Requests.** An idempotency key used again with another path, body or caller, a cursor from another list, HEAD, encoded paths, exponents, repeated JSON keys, bad UTF-8, and dismissing and reappointing an officer. The log held no sealed name, secret, password or token, and a secret that was sent too early wasn't stored.

Not tried: a disk that's really full, the machine's real clock changing, and a real proxy.

### For the owner to decide
Each of these was seen, and could hurt someone. None is counted as a bug, since each is a stated limit, the server library's way, or beyond what the service promises. The numbers go on from those above.

11. **A coordinator's leaked password works for good.** Restarting with a new `COORDINATOR_PASSWORD` changed nothing and logged no warning: the old one got 200 and the new one 401. After a second coordinator was added, the first could still dismiss the officer of the second's lottery, appoint themselves and withdraw a village. Should there be a way to change a password, or remove a coordinator?
12. **One typo can cost a county its draw.** Of 24 villages with 100 households, one was entered with 1,000. With four waves of 8, and the README's limits and fallbacks, the county got `no_schedule_kept`. Only that officer could see the number while it could be corrected. Should a plan be able to bound a village's households?
13. **A clock that's briefly ahead can freeze a lottery.** Five seconds at a year ahead locked an open one. With the clock right again it refused profiles, and its `closes_from` stayed a year away. NOTES.md says that the lock is final, but not that closing is put off too. The only way on is a new lottery, with every profile entered again.
14. **Auditors can be left with no usable record.**
    - `audit.py record` before the deadline exits with 0 and says nothing. The warning comes only from `check`, when it's too late for another record. With a profile changed after the record, `check` warned, and still exited with 0.
    - With no record at all, `check` prints just what a full audit does.
    - A service that was stopped just after the lock, for the whole wait, could be closed as soon as it started. Should downtime count toward the wait?
15. **A published chance can be far from the real one.** With `schedules` 1, six identical villages under [3, 3] were shown chances of 1, 0, 0, 0, 1 and 1, though each had an even chance before the seed was known. Any try that keeps just one schedule shows only 0 and 1, and `min_kept` is 1 if it's left out. Should that default be higher?
16. **A resident can type a name rightly and find nothing.** `Ng’iya`, with the curly apostrophe that many phones type, didn't find `Ng'iya`, nor did a straight one find a curly one. `Mũthiga` didn't find the same name stored with a combining tilde. The ticket asks for exact matching, and a name can't be mended after the deadline. Should those forms match each other?
17. **Neighbors across a county line can start in different waves.** Two villages at the same coordinates, in two counties, got waves 1 and 2. Does the evaluation need them together?
18. **A secret that isn't text seals a lottery for good.** A commitment to 32 raw bytes, as from hashing a key file, was accepted. They weren't UTF-8, so closing couldn't take them, and their hex got `wrong_secret`. A secret of 70,000 bytes got 413. A secret can't be tried until the wait is over.
19. **Wrong passwords from a shared address keep an officer from logging in.** While a stranger guessed at one name, the right password got 429 from the same address, and 200 from another. Callers behind a proxy share its address unless `STET_BEHIND_PROXY` is set, which the README doesn't mention.
20. **Restoring data under a running service can lose a profile that got a receipt.** With the data folder swapped for an earlier copy, one more profile got 201 before writes were refused, and it was gone after a restart. With a data file overwritten in place, three got 201, and the next start refused the data as damaged. The README doesn't say to stop the service first.
