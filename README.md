# Stipend Rollout Lottery

An HTTP service that draws which villages start receiving a stipend in which wave.

1. A coordinator announces a plan: each county's wave capacities, the balance limits and a deadline. The coordinator and the service each commit to a secret.
2. Field officers submit village profiles. The public sees only each one's code and seal.
3. After the deadline the coordinator reveals their secret, and the two secrets make the seed.
4. In each county, the service groups nearby villages, generates schedules, keeps the balanced ones and draws one. It publishes the waves, each village's chance of going first, and all that's needed to [redo the draw](audit/METHOD.md).

## Running it

    stet build
    COORDINATOR_NAME=wanjiru COORDINATOR_PASSWORD='a long phrase' tmp/main

It listens on `HOST` and `PORT` (127.0.0.1:8080), and keeps its data in the folder `DATA` (data/). To add another coordinator, start it with another name. Here is a whole lottery, with curl, jq and GNU date:

```sh
api=http://127.0.0.1:8080
coordinator=$(curl -s $api/login --json '{"name":"wanjiru","password":"a long phrase"}' | jq -r .token)
officer=$(curl -s $api/join --json '{"name":"otieno","password":"another long phrase"}' | jq -r .token)

secret=$(python3 -c 'import secrets; print(secrets.token_hex())')  # Without it there's no closing.
lottery=$api/lotteries/$(curl -s $api/lotteries --oauth2-bearer $coordinator --json '{
  "coordinator_commitment": "'$(printf %s $secret | sha256sum | cut -c-64)'",
  "plan": {
    "title": "Siaya pilot", "deadline": "'$(date -u -d '5 seconds' +%FT%TZ)'",
    "nearby_meters": 1000, "schedules": 10000,
    "limits": {"size_gap": 10, "poverty_gap": 5, "phone_gap": 5},
    "counties": [{"code": "siaya", "capacities": [3, 3]}]
  }}' | jq -r .id)

curl -s -X PUT $lottery/counties/siaya/officers/otieno --oauth2-bearer $coordinator
for n in 1 2 3 4 5 6; do
  curl -s -X PUT $lottery/counties/siaya/villages/v$n --oauth2-bearer $officer --json '{
    "name": "Village '$n'", "latitude": 0.06, "longitude": 34.2'$n',
    "households": 10'$n', "poor_households": '$n'0, "phone_households": 7'$n'}' | jq -r .seal
done

sleep 6
audit/audit.py record $lottery > tmp/record.json
curl -s $lottery/close --oauth2-bearer $coordinator --json '{"coordinator_secret":"'$secret'"}' | jq .revealed
sleep 2
curl -s $lottery/counties/siaya/draw | jq -c '.villages[]'
audit/audit.py check $lottery tmp/record.json
```

A county that can't meet its plan gets no draw, for good. So leave some spare capacity, above all where groups are large, and ask for many schedules.

## Routes
`COUNTY` stands for `/lotteries/:id/counties/:county`. A list takes `?limit=` and `?from=`, and returns `items`, with a `next` cursor if there are more.

| Route | Who | What |
|-|-|-|
| `POST /join`, `/login`, `/logout` | anyone | Accounts and bearer tokens |
| `POST /lotteries` | coordinator | Announce a plan |
| `GET /lotteries`, `/lotteries/:id` | anyone | Plan, commitments and stage (`open`, `awaiting_secret`, `closed`), and once closed, the seed |
| `GET COUNTY/officers` | coordinator | List the officers |
| `PUT`, `DELETE COUNTY/officers/:name` | coordinator | Appoint or dismiss one |
| `PUT`, `GET`, `DELETE COUNTY/villages/:code` | officer | Submit or correct, reread, or withdraw their own profile |
| `GET COUNTY/villages` | anyone | Codes and seals, and once closed, profiles and salts |
| `POST /lotteries/:id/close` | coordinator | Reveal the seed, which starts the draws |
| `GET COUNTY/draw` | anyone | `pending`, `drawn` with waves and chances, or `no_draw` with a reason |

A plan may have 47 counties, each with 24 waves, 5,000 villages and 100,000 schedules. A county at all three limits takes about a minute to draw.

## How sure it is
**Proved**
- Whenever a county's draw is issued, each village that it was given is in exactly one wave, and nearby villages share theirs.
- Every schedule is checked against the capacities and the balance limits before it's kept. That check is exact, it uses the waves' true totals, and no schedule can be issued without passing it.
- No route or job can change a plan or a seed, change a profile after the deadline or the reveal, or replace or remove a county's outcome.
- Only a county's officers change its profiles, and never those of a colleague who still serves.
- A stored profile is opened only for its own officer, or after the reveal.

The proofs trust the server library's sign-in and storage.

**Checked on every save:** only a coordinator announces, appoints and closes, and a draw comes after the reveal and lists exactly its county's stored villages. A village's code is in only one of a lottery's counties.

**Only tested**
- The distance that "nearby" rests on is within half a percent of the true one.
- The draw is given the stored plan and profiles, and its reply shows what was stored.
- A draw is issued if any generated schedule qualifies, the choice is fair, and the chances are right. The audit, which shares no code with the service, gets the same answers.
- No reply shows the seed early, closing waits for the deadline, and it survives races, crashes and disk faults.

**Not covered:** profiles aren't encrypted on the server's disk, so its operator could read them, and could foresee the draw if the coordinator shared their secret. Nothing checks that a profile is truthful, or that one village wasn't entered under two codes.
