# Stipend Rollout Lottery

This HTTP service draws the order in which villages start receiving a stipend. A Kenyan program can enroll only some villages each quarter, so each county's villages start in **waves**, one after another.

The waves should be comparable, because the villages that are still waiting show what would have happened without the stipend. If the first wave were much poorer than the second, nobody could tell the stipend's effect from that difference. So the service generates many ways to fill the waves, keeps those whose waves are alike in size, poverty and phone coverage, and draws one. Nearby villages start together. The service publishes the waves, each village's chance of going first, and all that anyone needs to redo the draw.

## How a lottery goes
A **coordinator** runs the lottery, field **officers** describe the villages, and anyone can act as an **auditor**, who checks the result.

1. **The coordinator announces a plan,** which fixes the counties, their waves, how alike those must be, and a deadline. It can never change. The coordinator and the service each choose a secret and publish its SHA-256 hash. That hash is a **commitment**: it hides the secret, but no other secret will fit it later.
2. **Officers submit profiles,** in the counties that the coordinator appoints them to. A **profile** gives a village's name, its position, its number of households, and how many of those are poor or have a phone. For now, the public sees only the village's **code**, which is a short id that the officer chooses, and its **seal**. A seal is a hash of the profile and of a random **salt**, which stops anyone from testing guesses. It keeps the profile hidden, and shows later that it wasn't swapped.
3. **At the deadline the lottery is locked,** and no profile can change. A **wait** follows, in which auditors save a **record** of the plan, the commitments and the seals.
4. **The coordinator closes the lottery** after the wait, by revealing their secret. The two secrets make the **seed**, from which all of the draw's random numbers come, so neither side could foresee the draw alone. The profiles and salts become public.
5. **The service draws each county.** Anyone can then look a village up to see when it starts, and auditors can redo the draw and compare it with their records.

## Running a lottery
Build the service and start it, with a name and a password for its first coordinator:

    stet build
    COORDINATOR_NAME=wanjiru COORDINATOR_PASSWORD='a long phrase' tmp/main

Then run this whole lottery in another terminal, from the same folder. It needs bash, curl, jq, GNU date and Python 3.10 or later. Run it all at once, since its deadline is only five seconds away.

```sh
api=http://127.0.0.1:8080
coordinator=$(curl -s $api/login --json '{"name":"wanjiru","password":"a long phrase"}' | jq -r .token)
officer=$(curl -s $api/join --json '{"name":"otieno","password":"another long phrase"}' | jq -r .token)

# Announce the plan.
secret=$(python3 -c 'import secrets; print(secrets.token_hex())')  # Without it there's no closing.
lottery=$api/lotteries/$(curl -s $api/lotteries --oauth2-bearer $coordinator --json '{
  "coordinator_commitment": "'$(printf %s $secret | sha256sum | cut -c-64)'",
  "plan": {
    "title": "Siaya pilot", "deadline": "'$(date -u -d '5 seconds' +%FT%TZ)'",
    "audit_seconds": 3, "nearby_meters": 1000, "schedules": 10000,
    "limits": {"size_gap": 10, "poverty_gap": 5, "phone_gap": 5},
    "min_kept": 100,
    "fallbacks": [
      {"extra_places": 1},
      {"nearby_meters": 500, "limits": {"size_gap": 20, "poverty_gap": 10, "phone_gap": 10}}
    ],
    "counties": [{"code": "siaya", "capacities": [3, 3]}]
  }}' | jq -r .id)

# Appoint an officer, who submits six profiles and gets their seals.
curl -s -X PUT $lottery/counties/siaya/officers/otieno --oauth2-bearer $coordinator
for n in 1 2 3 4 5 6; do
  curl -s -X PUT $lottery/counties/siaya/villages/v$n --oauth2-bearer $officer --json '{
    "name": "Village '$n'", "latitude": 0.06, "longitude": 34.2'$n',
    "households": 10'$n', "poor_households": '$n'0, "phone_households": 7'$n'}' | jq -r .seal
done

# After the deadline, record the seals.
sleep 6
audit/audit.py record $lottery > tmp/record.json

# After the wait, close the lottery and read the draw.
sleep 3
curl -s $lottery/close --oauth2-bearer $coordinator --json '{"coordinator_secret":"'$secret'"}' | jq .revealed
sleep 2
curl -s $lottery/counties/siaya/draw | jq -c '{tier}, .tries[], .villages[]'

# Check the draw, and look a village up.
audit/audit.py check $lottery tmp/record.json
curl -sG $lottery/counties/siaya/villages --data-urlencode 'q=village 3' |
  jq -c '.items[] | {code, name: .profile.name, wave, chance_first}'
```

The audit prints `siaya: drawn, as published`, and the last line gives Village 3's wave and its chance of going first. Those vary from run to run, as the secrets do.

In a real lottery, keep the secret safe, since the lottery can't be closed without it. It has to be UTF-8 text that fits in a request of 64 KiB, so commit to text like the example's, and not to a key file's raw bytes.

## The plan
| Field | What it says |
|-|-|
| `title` | The lottery's name |
| `deadline` | When profiles stop being taken |
| `audit_seconds` | How long the wait is: 1 to 2,592,000 (30 days), or 86,400 if it's left out |
| `counties` | Each county's `code` and `capacities`. A **capacity** is the most villages that a wave can enroll, and there's one for each wave |
| `nearby_meters` | How close two villages must be to start together. A **group** is all the villages that a chain of such pairs joins |
| `limits` | The three **balance limits**, which say how far any two of a county's waves may differ. `size_gap` limits the difference in households, as a percentage of the larger wave's. `poverty_gap` and `phone_gap` limit the difference in the share of households that are poor, or have a phone, in percentage points |
| `schedules` | How many schedules to generate. A **schedule** is one way to put a county's groups into its waves |
| `min_kept` | The fewest balanced schedules to draw from: 1 to `schedules`, or 1 if it's left out |
| `fallbacks` | Up to three other sets of terms, for a county that can't be drawn on the plan's own. There are none if it's left out |

A lottery shows its plan and its `stage`, which is `open` until the lock, then `awaiting_secret`, and at last `closed`. Once locked, it also shows `closes_from`, which is the time of its lock plus the wait. Until then, closing gets 409 `too_early`.

## How a county is drawn
To generate a schedule, the service shuffles the groups and **deals** them: each in turn goes to the wave that has the fewest households, of those with room for it. The schedule is **kept** if every group finds room, no wave is empty and the waves are within the balance limits. Otherwise it's **discarded**. The seed then picks one of the kept schedules.

A village's `chance_first` is the share of the kept schedules that have it in the first wave, which is its `times_first` over the draw's `schedules_kept`. With few kept schedules that chance is rough, and with just one it's always 0 or 1, so set `min_kept` well above 1.

[audit/METHOD.md](audit/METHOD.md) gives every step exactly. A lottery's `method` says which version of those steps it follows, and a new lottery has method 3.

### Fallbacks and tries
Each set of terms is a **tier**. The plan's own are tier 0, and its `fallbacks` are tiers 1 to 3. A fallback may give `limits` (all three), `nearby_meters` and `extra_places`, which adds 0 to 5,000 places to every wave. What it leaves out comes from tier 0, and not from the tier before. No two tiers may have the same terms.

A **try** generates all of the plan's schedules on one tier's terms. Each county goes through the tiers in order, and skips those with too few places. Where its capacities are all equal, a tier gets two tries: `largest_first`, which deals the groups with the most villages first, and then `shuffled`, which deals them as they were shuffled. Where they differ it gets only `shuffled`, since large groups would fill a small first wave and shut lone villages out of it. There, balance is rare if groups nearly fill the waves.

The draw comes from the first try that keeps `min_kept` schedules, and shows its `tier`. With or without a draw, `tries` lists each try's `tier`, `order`, `largest_group`, `kept` and `discarded`. A discarded schedule counts under the first that it fails of `no_room`, `empty_wave`, `size_gap`, `poverty_gap` and `phone_gap`.

### When there's no draw
If no try keeps enough, the county gets no draw, for good. The reason is `too_few_villages`, `too_many_villages`, `no_schedule_kept` or `too_few_kept`. So ask for many schedules, announce fallbacks, and leave some spare capacity. With (waves − 1) × (villages in the largest group − 1) spare places, every group finds room in every schedule. The waves still have to balance.

One wrong number in a profile, such as 1,000 households for 100, can cost a county its draw. Only its own officer can see a profile while it can still be corrected, so have officers reread theirs before the deadline.

## Looking a village up
Given a `q`, a county's list of villages has only those whose code or name contains it. **Until closing, only codes match,** for every caller, since a name is part of the sealed profile. Each page of a search says so by `names_searched`, which is false until closing and true from then on. An empty `q` is the same as none, and one of more than 200 bytes, as it's sent, gets 400. Results are in the order of their codes, and `limit` counts results. Send the same `q` with each page.

A search ignores case and accents in Latin letters, however an accent is encoded, and treats ' ‘ and ’ as one character. Some other characters match their plain forms too, such as ŋ, ø, æ and dashes. There are no wildcards, and an apostrophe or a space can't be left out. Names are stored, sealed and shown as they were sent.

In other alphabets, case is ignored. So are the accents of modern Greek and Cyrillic, though й doesn't match и, and the optional vowel marks of Arabic and Hebrew. Other marks have to match, in the same encoding, and nothing is transliterated.

Once a county has a draw, each item of its list shows `wave` and `chance_first`, with or without `q`, and whatever the lottery's method.

## Auditing
An auditor needs only Python and the one file audit/audit.py, which shares no code with the service. Run `audit.py record` during the wait, and `audit.py check` after the draws, with any number of records. `check` compares the records with what's published, redoes each draw, and names the county and the village if the list's wave or chance isn't the draw's.

Only a **full** record can show that no profile was swapped. A record is full only if the lottery showed `awaiting_secret` both before and after its seals were read, and it holds no opened profile.

| Exit status | `record` | `check` |
|-|-|-|
| 0 | The record is full | Everything agrees, and at least one record is full |
| 2 | It's still printed, and standard error says whether it's too early or too late. If it's too early, take another | Everything agrees, but no record is full, so a swapped profile can't be ruled out |
| 1 | The lottery couldn't be read | Something disagrees, couldn't be read or isn't published yet |

The audit is far slower than the service, and prints nothing while it works. It took 14 seconds for 650 villages and 10,000 schedules, which the service drew in 0.4.

## Routes
`COUNTY` stands for `/lotteries/:id/counties/:county`. A list takes `?limit=` and `?from=`, and returns `items`, with a `next` cursor if there are more.

| Route | Who | What |
|-|-|-|
| `POST /join`, `/login`, `/logout` | anyone | Accounts and bearer tokens |
| `POST /lotteries` | coordinator | Announce a plan |
| `GET /lotteries`, `/lotteries/:id` | anyone | Plan, method, commitments and stage (`open`, `awaiting_secret`, `closed`). Once locked, `closes_from`, and once closed, the seed |
| `GET COUNTY/officers` | coordinator | List the officers |
| `PUT`, `DELETE COUNTY/officers/:name` | coordinator | Appoint or dismiss one |
| `PUT`, `GET`, `DELETE COUNTY/villages/:code` | officer | Submit or correct, reread, or withdraw their own profile |
| `GET COUNTY/villages` | anyone | Codes and seals, and once closed, profiles and salts. Once drawn, waves and chances. `?q=` searches it |
| `POST /lotteries/:id/close` | coordinator | Reveal the seed, which starts the draws |
| `GET COUNTY/draw` | anyone | `pending`, `drawn` with its tier, waves and chances, or `no_draw` with a reason. Both list the tries |

## Operating the service
The service listens on `HOST` and `PORT` (127.0.0.1:8080), and keeps its data in the folder `DATA` (data/). To add another coordinator, start it with another name. Behind a proxy, set `STET_BEHIND_PROXY` (to `https`, if the proxy serves HTTPS), or all callers share one address for the limit on wrong passwords.

### Size and speed
A plan may have 47 counties, each with 24 waves, 5,000 villages and 100,000 schedules. A county at all three limits takes about 45 seconds a try, and about six minutes if it needs all eight. The service keeps answering meanwhile, but other draws may wait their turn, and a restart begins an unfinished county again.

### Downtime and the clock
A service that was down at the deadline locks the lottery when it starts, and still gives the whole wait. Downtime after the lock doesn't lengthen the wait.

Keep the server's clock right. One that's ahead, even briefly, can lock a lottery for good, and put off its closing by as much as the clock was ahead.

### Backups and upgrades
Stop the service before restoring its data, or it may lose a profile that it has just accepted, or damage the data. A lottery that's restored from before its closing can be closed and drawn again. Back up the data before upgrading, since an earlier build may refuse what this one saves.

Lotteries that were announced with an earlier method keep their terms. They get one try, and show no `min_kept`, `fallbacks`, `tier` or `tries`. In method 2, that's the first of the tries described above. In method 1 it's always `shuffled`, and there's no wait, so the lottery has no `audit_seconds` or `closes_from` and can close from its deadline. An audit.py from before method 3 doesn't confirm that method.

### A leaked or lost password
An ordinary start adds the coordinator in `COORDINATOR_NAME` if that name is new. It never changes an account that exists, whatever `COORDINATOR_PASSWORD` says. To replace a coordinator's password, stop the service and start it like this:

    COORDINATOR_RESET=1 COORDINATOR_NAME=wanjiru COORDINATOR_PASSWORD='a newer long phrase' tmp/main

Before it answers any request, it sets that password, signs the coordinator out everywhere and says so in its log. They keep their rights and appointments, and nobody else is affected. If the name is missing or isn't a coordinator's, or the password is missing or would be refused at joining, it says why, changes no account and exits with 2.

Leave `COORDINATOR_RESET=1` out of later starts, or each will sign them out again. A reset doesn't undo what was done with the old password, so look over each county's officers and villages. Restoring an earlier backup brings back the old password and tokens, so reset again after that.

## What is proved and what is tested
`stet prove --thorough` proves claims about the code, which then hold for every input. `stet test --thorough --scripts` runs the tests, which try only some inputs. The scripts in slow/ try the largest ones, and are run by hand.

### Proved
**The draw** (src/draw.stet, tries.stet, methods.stet, balance.stet, village.stet and dealing.stet)
- The tries are those described above, in that order, each on its own tier's terms. A county is drawn from the first that keeps `min_kept` schedules, and from no other. It has no draw only if there's no such try, and the reason given is true.
- A draw meets the distance, capacities and limits of the tier that it shows. Each village is in exactly one wave. A group is just the villages that chains of nearby pairs join, and those with the same `group` share a wave.
- Every schedule that places all the groups is checked against its tier's capacities and limits, without rounding. It's kept if it passes, and otherwise counts once, under its first fault. With the spare places advised under "When there's no draw", every schedule places all the groups.
- Each try's `largest_group`, `kept` and `discarded` are true, and the kept and discarded add up to the plan's `schedules`.
- `largest_first` sorts the shuffled groups so that those with the most villages come first, and ties keep their order. `shuffled` doesn't sort them.
- The waves are those of the kept schedule that the seed's roll picks. `schedules_kept` and `times_first` count the schedules that the last try kept.

It isn't proved that the draw is fair. The distance formula and the random numbers are only tested. So is the dealing: that the groups take their turns in that order, which wave each gets, and that a schedule counts as `no_room` only when a group fits nowhere. And `no_schedule_kept` means that none of the generated schedules qualified, not that none could.

**What's stored and shown** (src/publishing.stet, results.stet, village_list.stet and lotteries.stet)
- A lottery shows its stored plan, method and `closes_from`.
- A county's stored outcome is made as above. That it was made from the stored plan, method and seed, and all of the county's profiles, is checked each time one is saved.
- The draw's reply shows the stored outcome, with each chance rounded to the nearest millionth. Only method 3 shows the tier and the tries.
- Each village on a page of the list has the `wave` and `chance_first` that the draw's own reply gives it, and has neither if that's `pending` or `no_draw`. That each listed village is found in the draw is checked on every call.
- A page has `names_searched` just if `q` isn't empty, and it's true just if the lottery has closed.
- A village matches a search if its code contains `q` or, after closing, its name does, and not otherwise. `q` and the name are first put in a plain form. That this ignores the right differences is only tested, and so is that the pages list all of the county's matches, and no other village.

**Every route and job** (src/state.stet and state_rules.stet). Each of these is also checked on every save.
- Only a coordinator announces, appoints, dismisses and closes.
- A new lottery has a wait, a `min_kept`, its fallbacks filled in and method 3, and its coordinator's secret isn't empty.
- A lottery's plan, fallbacks, method and seed never change. A seed is revealed once, no earlier than the deadline, by the secret that was committed to.
- If a plan has a wait, the lock sets `closes_from` to its own time plus that wait, and nothing else sets or changes it. The seed is revealed only after the lock, and no earlier than `closes_from`.
- No profile changes once the server's clock reaches the deadline. Nor does one, whatever the clock says, once the lottery is no longer shown as `open`.
- No outcome is replaced or removed.
- Only a county's officers change its profiles, and never those of a colleague who still serves.
- A profile is saved with its own seal, in one of the plan's counties. That the seal covers every part of the profile is only tested.

**What's accepted** (src/profiles.stet and lotteries.stet)
- A submission or a withdrawal that keeps those rules is accepted, unless another county has the code or there's nothing to withdraw. The profile is stored as it was sent. Saving it can still be refused, if the county has 5,000 villages already.
- From `closes_from` on, the right secret closes a lottery. If it has no wait, that's from its deadline on.

**What's hidden until closing** (src/access.stet, profiles.stet, village_list.stet and privacy.stet)
- A stored profile is opened only for its own officer, and the list of villages has no profiles or salts. Whether a village matches a search depends on its code alone.
- When someone rereads, submits or withdraws a profile, asks for the draw or is refused a closing, the reply gives away nothing of another officer's profile or of the service's secret. That the public seal and the `code_taken` refusal give nothing away isn't proved.
- A lottery shows nothing of the service's secret but its hash.

The proofs trust the server library's sign-in and storage. They don't cover restoring a backup, after which a lottery can be closed and drawn again. That each route hands the real caller and request to the proved code, and sends back its answer, is only tested. No proof rules out a call failing with a server error, as on a full disk.

### Checked on every save, and not proved
- A village's code is in only one of a lottery's counties, and a county has at most 5,000 villages.
- Whatever made it, an outcome is checked again: a draw for its villages, totals and `min_kept`, and its tier's capacities, limits and distance, and a "no draw" for a reason that fits the number of villages. The tries aren't redone there. A true draw is proved to pass.

### Only tested
**The draw**
- The distance that "nearby" rests on is within half a percent of the true one.
- The random numbers, the dealing, the seals and the hashes follow [the method](audit/METHOD.md), since the audit gets the same answers.
- Villages go first as often as their chances say.
- The largest county gets its draw from the eighth try, while the service answers (slow/largest.py).

**From announcing to closing**
- A bad `min_kept` or fallback gets 400, as do two tiers with the same terms. A plan that gives no wait gets a day.
- A lottery moves to `awaiting_secret` at its deadline, or at the next start, and by then its last profile is saved.
- Closing too early gets `too_early` whatever the secret.
- Closing starts every county's draw, and survives races, crashes and disk faults.

**Looking a village up**
- A search ignores the case and accents of every Latin letter, and which apostrophe is typed.
- Paging through a search gives each result once, in order, with a `next` only if there are more, even in the largest county (slow/largest_search.py). A `q` that's too long gets 400.

**The audit**
- The audit exits with 0 only with a full record, whenever the lottery locks or closes among its requests.
- The audit names a village whose listed wave or chance is wrong, missing, or shown without a draw. It never calls an honest draw false for finishing during the check.
- With a full record, the audit notices a changed plan, method, profile or draw, a wrong tier or count, a missing try, an unknown method, a seal that could stand for two profiles, and a village that's listed twice.

**Accounts**
- Whoever can sign up can be appointed.
- Logging out ends just that token.
- A reset ends one coordinator's earlier password and tokens, and nobody else's, through restarts, crashes and disk faults. It takes just the passwords that joining does, and one that's refused changes no account.

**Every route**
- Handlers pass on the real caller and request.
- No route gives away a profile, a salt or the service's secret before closing. Two servers that differ only in those are sent the same reads and writes on every route, including searches for a sealed name, and their replies are compared, apart from ids, cursors, dates and the public hashes.
- Generated requests break no rule and get no 500, in lotteries that are open, ready to close and closed.

**Upgrades**
- Lotteries that earlier builds stored with method 1 or 2, at each stage, show the same plan, close and are drawn as they were, and pass the audit with the records taken then.
- A method 3 lottery that an earlier build drew can be searched, keeps its draw and passes the audit. Stored lotteries of every method list their waves and chances.

### Not covered
- Profiles aren't encrypted on the server's disk, and its operator is trusted not to read it. One who did could also foresee the draw if the coordinator's secret is shared or can be guessed. An empty secret is refused at announcement, but no other weak secret can be detected.
- A full record takes the service's word for the stage. The audit checks the whole list as it was sent to the auditor, and not a search's results or what anyone else is sent.
- The wait goes by the server's clock, and includes the time that the lock takes to save, so a very short one may leave no time for a record.
- Nothing checks what a reply's timing gives away, that a profile is truthful, or that one village wasn't entered under two codes.

[NOTES.md](NOTES.md) has the rules that must always hold, and the other limits that the owner has accepted.
