# Reviews

## 2027-01-08, of 9880566
**No bug found.**

### What was tried, on the built service
- **Draws.** 250 random lotteries with 518 counties, with ties, villages at exactly the distance, zero limits and every tier, order and reason for no draw. The audit confirmed them all.
- **Search.** About 2,000 paged searches matched a separate filter, and every list matched its draw. Also odd names (`+`, `%`, `&`, quotes, accents, 200 bytes), bad queries, and a cursor used after a restart.
- **Input.** Deadlines up to the year 9999, with offsets and a leap second, the corners of the map, huge numbers, and odd secrets and account names.
- **Callers.** Strangers, a colleague's profile, repeated requests, a coordinator's name that someone had already taken, four writers racing for the same codes through the deadline, and eight closings at once.
- **Storage.** A kill just after closing, twelve restarts during the largest draw, data behind a link, and the stored lotteries of methods 1 to 3. With a data file cut short or missing, the service refuses to start.
- **Size.** A county at all three limits was drawn in 55 s. 47 counties of 5,000 villages, with 100 schedules, were drawn in 4 s and 230 MB after a kill. The README's example runs.

Not tried: a full disk, a changed clock, and the largest county through all eight tries.

### For the owner to decide
Each of these was seen, and could hurt someone. None is counted as a bug, since all but 6 and 9 are stated limits, and those two are beyond what the service promises or can know.

1. **A coordinator can run a lottery again.** The same six villages were entered in two lotteries, and got different waves. Both stay listed, and nothing says which one counts. Should a later lottery have to name the one that it replaces?
2. **One officer can cost a county its draw, or have a village counted twice.** A seventh village under capacities [3, 3] gave `too_many_villages`, for good. The same name and coordinates under two codes were accepted and counted twice, though grouping kept them in one wave. Should anyone be warned before the deadline?
3. **Before closing, a search by name finds nothing, and doesn't say why.** With Ng'iya submitted, `q=iya` gave 200 and no items, just as if it weren't in. The ticket has officers use this search, so one could enter the village again, as in 2. This is the open question in NOTES.md. Should the reply say that names weren't searched?
4. **A coordinator can rewrite or remove profiles before the deadline.** One dismissed the officer, appointed themselves, replaced one profile, withdrew another and put the officer back. The withdrawn village got no wave, and the audit passed, saying that it hadn't compared the earlier record's seals. Should such changes be public?
5. **The audit misses two things.**
   - A record that's finished too late gets no warning. With the list of seals delayed until after closing, `audit.py record` saved the stage `awaiting_secret` beside opened profiles and waves. `check` then printed only "drawn, as published", though that record can't show a swap made at closing. METHOD.md leaves it to the auditor to finish before `closes_from`.
   - It ignores the list's waves and chances, which are what residents read. A copy of a lottery with every listed wave reversed and every listed chance 0 passed.
6. **Restoring a backup can repeat a draw.** A copy of the data was taken with five villages in. A sixth came in, and the county was drawn. With the copy put back, the same secret closed the lottery again, without the sixth village and with two others in different waves. The service can't know of this. Should there be a rule for restoring?
7. **A county can get no draw though a balanced schedule exists.** Four lone villages have 100 households each, of which 0, 0, 90 and 30 are poor, and equal phone coverage. The capacities are [2, 3] and the limits 100/5/5. The last village alone in wave 1 would pass, but the dealing always splits them two and two, so all 100,000 schedules were discarded. Likewise, twelve equal villages under [3, 9] and a `size_gap` of 10 got no draw, with no warning before closing.
8. **A village can have no chance of going first.** A pair and a lone village under [1, 2] got chances of 0, 0 and 1. A `min_kept` of 500 was met by 732 copies of the one possible schedule.
9. **The audit is slow, and silent while it works.** For 650 villages and 10,000 schedules it took 14 s, and the service 0.4 s. At that rate, the largest county would take 18 minutes or more for each try.
10. **Secrecy rests on the operator.** Names can be read in the data files, and a coordinator's secret of one newline was accepted.
