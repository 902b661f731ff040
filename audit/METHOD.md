# How a draw is made

This is all that you need to redo a draw. audit.py follows it. Text is UTF-8, a hash is SHA-256, and a hash that's used as text is in lower-case hex.

There are three methods. The steps below are those of method 3, and the earlier two follow them. Follow the one that the lottery shows as `method`. Where a lottery or a record gives none, it's 1. Don't confirm a lottery whose method is any other, or isn't the one in your record.

## Before closing
- **Tiers.** The plan's own `nearby_meters` and `limits` are tier 0, which has no extra places. Its `fallbacks` are tiers 1 to 3, each published with its `nearby_meters`, `limits` and `extra_places`. In a tier, every wave's capacity is the county's own plus the extra places. The fallbacks and `min_kept` are part of the plan, so they have to be those in your record.
- **Commitments.** `service_commitment` and `coordinator_commitment` are the hashes of two secrets. They're published with the plan.
- **Seals.** A profile's seal is the hash of `SALT/LOTTERY/COUNTY/CODE/LATITUDE/LONGITUDE/HOUSEHOLDS/POOR/PHONE/NAME`, with the coordinates in whole millionths of a degree. Each submission gets a new random salt. Check that no part but the name has a slash, or one seal could stand for two profiles.
- **Codes.** Check that each village's code is listed just once in the whole lottery.

Save the plan, the method, the commitments and the seals between the deadline and closing: read the lottery until its `stage` is `awaiting_secret`, list the seals, and read it again. Finish before its `closes_from`, which is the earliest that it can close. A lottery with no `audit_seconds` can close at its deadline.

Your record is **full** only if the lottery showed `awaiting_secret` both before and after you read the seals, and the record holds no opened profile and no outcome. Without a full record, a check can't rule out a swapped profile.

## At closing
The **seed** is the hash of the service's secret followed by the coordinator's. Then each county goes through the tiers by itself, in order.

- A county with fewer villages than waves gets no try.
- A tier is skipped if its capacities add up to less than the number of villages.
- Any other tier gets two **tries** if the county's capacities are all equal: `largest_first`, and then `shuffled`. If they differ, it gets only `shuffled`.
- The first try that keeps at least `min_kept` schedules is the last.

### A try
It uses its own tier's distance, capacities and limits. Every try uses the same dice labels.

1. **Group.** Two villages are nearby if the straight line between them is at most `nearby_meters`, taking a degree of latitude or longitude as 111 km. A group is all the villages that a chain of nearby pairs joins. It's named by its lowest code, in ASCII order, and groups are listed in the order of their names.
2. **Generate** schedules 0 to `schedules` − 1, all of them. For schedule N, take the dice labeled `SEED/COUNTY/N`. Shuffle the groups, and then the waves. Give each group in turn to the wave that has the fewest households so far, of those with room for the whole group. A tie goes to the earliest in the shuffled order.
   - In a `shuffled` try, the groups take their turns in their shuffled order.
   - In a `largest_first` try, the groups with the most villages go first, and those with equally many keep their shuffled order.
3. **Discard** a schedule that has any of these faults, in exact arithmetic. Count it once, under the first in this list that it has in any wave or pair of waves.
   - `no_room`: no wave had room for a group.
   - `empty_wave`: a wave has no village.
   - `size_gap`: two waves' households differ by more than that limit, as a percentage of the larger number.
   - `poverty_gap`: their shares of poor households differ by more than that limit, in percentage points.
   - `phone_gap`: their shares of households with a phone differ by more than that limit, in percentage points.
4. **Keep** the rest. A schedule that comes up twice is kept twice.

### The outcome
Every outcome lists the `tries` that were made, in order. Each has its `tier` and `order`, the number of villages in its `largest_group`, how many schedules it `kept`, and all five counts of those that it `discarded`. The six counts add up to `schedules`.

If the last try kept enough, the draw shows its `tier`, and the groups and `schedules_kept` are that try's alone.

- **The choice.** Take the first roll of the dice labeled `SEED/COUNTY/choice`, modulo the number kept. That's the position, from 0, of the chosen schedule among the kept ones.
- **The chances.** A village's `times_first` is how many of the kept schedules have it in wave 1. Its `chance_first` is that over `schedules_kept`, rounded half up to six places.

Otherwise there's no draw, for the first of these reasons that applies:

1. `too_few_villages`: there are fewer villages than waves.
2. `too_many_villages`: every tier was skipped.
3. `no_schedule_kept`: no try kept any.
4. `too_few_kept`.

### The list
Residents read a county's list of villages, so check that it gives each one the draw's `wave` and `chance_first`, and gives neither where there's no draw. Read the list before the draw. If the draw finished in between, read the list again.

## Methods 1 and 2
Their plans have no `fallbacks` or `min_kept`, and their outcomes show no `tier` or `tries`. They make at most one try, in tier 0, and one kept schedule is enough.

- In **method 1**, it's `shuffled`.
- In **method 2**, it's `largest_first` if the county's capacities are all equal, and otherwise `shuffled`.

## Dice
The key is the 32-byte hash of the label. Block C, from 0, is the hash of the key followed by C as 8 big-endian bytes. Each block gives four rolls, of 8 big-endian bytes each.

To shuffle a list, take each position I from the last down to 1, and swap its item with the one at the next roll modulo I + 1.
