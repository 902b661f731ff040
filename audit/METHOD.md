# How a draw is made

This is all that you need to redo a draw. audit.py follows it. Text is UTF-8, a hash is SHA-256, and a hash that's used as text is in lower-case hex.

There are three methods. Follow the one that the lottery shows as `method`. Where a lottery or a record gives none, it's 1. Don't confirm a lottery whose method is any other, or isn't the one in your record.

## Before closing
- **Commitments.** `service_commitment` and `coordinator_commitment` are the hashes of two secrets. They're published with the plan.
- **Seals.** A profile's seal is the hash of `SALT/LOTTERY/COUNTY/CODE/LATITUDE/LONGITUDE/HOUSEHOLDS/POOR/PHONE/NAME`, with the coordinates in whole millionths of a degree. Each submission gets a new random salt. Check that no part but the name has a slash, or one seal could stand for two profiles.
- **Codes.** Check that each village's code is listed just once in the whole lottery.

Save the plan, the method, the commitments and the seals between the deadline and closing: read the lottery until its `stage` is `awaiting_secret`, and then list the seals. Finish before its `closes_from`, which is the earliest that it can close. A lottery with no `audit_seconds` can close at its deadline. Without your own copy, a check shows only that the service's account agrees with itself.

## At closing
The **seed** is the hash of the service's secret followed by the coordinator's. Then, in each county:

1. **Count.** There's no draw if there are fewer villages than waves (`too_few_villages`), or more than the capacities add up to (`too_many_villages`).
2. **Group.** Two villages are nearby if the straight line between them is at most `nearby_meters`, taking a degree of latitude or longitude as 111 km. A group is all the villages that a chain of nearby pairs joins. It's named by its lowest code, in ASCII order, and groups are listed in the order of their names.
3. **Generate** schedules 0 to `schedules` − 1. For schedule N, take the dice labeled `SEED/COUNTY/N`. Shuffle the groups, and then the waves. Give each group in turn to the wave that has the fewest households so far, of those with room for the whole group. A tie goes to the earliest in the shuffled order. If no wave has room, discard the schedule.
   - In **method 1**, the groups take their turns in their shuffled order.
   - In **method 2**, if the county's capacities are all equal, the groups with the most villages go first, and those with equally many keep their shuffled order. If the capacities differ, it's the same as method 1.
   - **Method 3** tries method 2's order (`largest_first`) where the capacities are equal, and then, unless that keeps a schedule, method 1's (`shuffled`). It lists these as `tries`.
4. **Keep** a schedule if no wave is empty, and for every two waves, in exact arithmetic:
   - their households differ by at most `size_gap` percent of the larger number,
   - their shares of poor households differ by at most `poverty_gap` percentage points,
   - their shares of households with a phone differ by at most `phone_gap` percentage points.

   A schedule that comes up twice is kept twice. If none is kept, there's no draw (`no_schedule_kept`).
5. **Draw.** Take the first roll of the dice labeled `SEED/COUNTY/choice`, modulo the number kept. That's the position, from 0, of the chosen schedule among the kept ones.
6. **Publish chances.** A village's `times_first` is how many kept schedules have it in wave 1. Its `chance_first` is that over `schedules_kept`, rounded half up to six places.

## Dice
The key is the 32-byte hash of the label. Block C, from 0, is the hash of the key followed by C as 8 big-endian bytes. Each block gives four rolls, of 8 big-endian bytes each.

To shuffle a list, take each position I from the last down to 1, and swap its item with the one at the next roll modulo I + 1.
