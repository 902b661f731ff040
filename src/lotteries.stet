// The routes that announce a lottery, show it and close it, and the step that locks it.
import error
import json { Json }
import server/http { Anyone, Created, Reply, Request, Response, Staff }
import server/jobs
import server/saved_state { Tx }
import server/verbs { Verbs }
import ./methods { Method, newest_method }
import ./paging { Listing, PageWanted }
import ./plan { Plan }
import ./results
import ./seed { Hash, Revealed, Seed, commits_to_empty_secret, hash_of, new_secret }
import ./state { Lottery, Stage, State, database }

pub fn add_routes(edit router: http.Router<Text>) {
  router.write("POST /lotteries", announce)
  router.read("GET /lotteries", list)
  router.read("GET /lotteries/:id", show)
  router.write("POST /lotteries/:id/close", close)
  router.background(() => {
    jobs.when_due(database, state => state.lotteries.times(it => it.locks), lock)
  })
}

pub data LotteryView is Json {
  id: Text,
  stage: Stage,
  closes_from: Moment?,
  method: Method,
  plan: Plan,
  coordinator_commitment: Hash,
  service_commitment: Hash,
  revealed: Revealed?,
}

pub fn view_of(id: Str, lottery: Lottery) -> LotteryView {
  // Auditors record the seals once a lottery isn't shown as open. So from then on it takes no
  // profile, whatever time a change has read from the clock.
  claim if result.stage is not :open {
    every moment: Moment { not lottery.takes_profiles(moment) }
  }

  // The terms that are shown are those that it's closed and drawn on.
  claim result.plan == lottery.plan
    and result.method == lottery.method
    and result.closes_from == lottery.closes_from

  LotteryView {
    id,
    stage: lottery.stage(),
    closes_from: lottery.closes_from,
    method: lottery.method,
    plan: lottery.plan,
    coordinator_commitment: lottery.seed.coordinator_commitment,
    service_commitment: lottery.seed.service_commitment(),
    revealed: lottery.seed.revealed(),
  }
}

data Announcement is Json { plan: Plan, coordinator_commitment: Hash }

fn announce(coordinator: Staff<Text>, request: Request, new: Announcement) -> Response {
  database.write(request, coordinator, (state, tx) => {
    error.check(tx.now < new.plan.deadline, "The deadline has to be in the future.")
    if commits_to_empty_secret(new.coordinator_commitment) {
      fail error.bad_request("The coordinator's secret is empty.", code: "empty_secret")
    }

    id = tx.new_id()
    lottery = Lottery {
      plan: new.plan.filled_in(),
      seed: Seed(new.coordinator_commitment, new_secret()),
      method: newest_method,
    }

    if state.lotteries.has_conflict(id, lottery) {
      fail error.conflict("Each lottery needs a secret of its own.", code: "secret_reused")
    }

    state.lotteries.insert(id, lottery)
    Created(view_of(id, lottery)).respond()
  })
}

fn list(_: Anyone, request: Request, wanted: PageWanted) -> Listing<LotteryView> {
  database.read(request, state => {
    page =
      state.lotteries.all().page(wanted.from, wanted.limit, (id, lottery) => view_of(id, lottery))
    Listing { items: page.items, next: page.next }
  })
}

fn show(_: Anyone, id: Str) -> LotteryView {
  view_of(id, error.found(database.state().lotteries.get(id)))
}

fn lock(edit state: State, edit tx: Tx, id: Str) {
  tx.allow_when_full()
  var lottery = state.lotteries.get(id) else panic("a row that's due is there")
  if lottery.stage() is not :open { panic("only an open lottery is due") }

  // If the clock has just been set back, nothing is saved, and the step is tried again.
  if tx.now < lottery.plan.deadline { return }
  lottery.lock(tx.now)
  state.lotteries.put(id, lottery)
}

data Closing is Json { coordinator_secret: Text }

fn close(coordinator: Staff<Text>, request: Request, id: Str, closing: Closing) -> Response {
  database.write(request, coordinator, (state, tx) => {
    lottery = reveal_seed(edit state, id, closing.coordinator_secret, tx.now)
    results.queue_draws(edit tx, id, lottery.plan)
    http.json_of(200, view_of(id, lottery))
  })
}

// Returns the lottery, now closed.
pub inline fn reveal_seed(
  edit state: State,
  id: Str,
  coordinator_secret: Str,
  now: Moment,
) -> Lottery {
  // The right secret closes a lottery, once: from `closes_from` on, or if it was announced without
  // a wait, from the deadline on.
  claim succeeds
    == ((old state).lotteries.row(id) is some(was)
      and now >= was.plan.deadline
      and (was.plan.audit_seconds is none
        or (was.is_locked and was.closes_from is some(end) and now >= end))
      and not was.seed.is_revealed()
      and hash_of(coordinator_secret) == was.seed.coordinator_commitment)
  claim if succeeds {
    result.seed.is_revealed() and state.lotteries.row(id) == result
  }

  var lottery = error.found(state.lotteries.get(id))
  if lottery.seed.is_revealed() {
    fail error.conflict("The seed is already revealed.", code: "already_closed")
  }

  if now < lottery.plan.deadline {
    fail error.conflict("The deadline hasn't come yet.", code: "too_early")
  }

  if lottery.waits_for_auditors(now) {
    fail error.conflict("The auditors' time to record the seals isn't over.", code: "too_early")
  }

  if not lottery.seed.reveal_with(coordinator_secret) {
    fail error.bad_request("That secret doesn't match the commitment.", code: "wrong_secret")
  }

  state.lotteries.put(id, lottery)
  lottery
}
