// The stored data, and the rules that every change to it has to follow.
part publishing

import server/saved_state { Tx }
import server/store
import ./access
import ./draw { Inputs, Outcome, Report }
import ./envelope { Envelope, VillageKey }
import ./finished { Finished }
import ./methods { Method }
import ./plan { Plan, max_villages_per_county }
import ./seed { Seed, commits_to_empty_secret }
import ./village { Profile, Village }

pub const coordinator_role = 1

// It's locked by a change at its deadline, which is saved after every profile that was in time.
pub data Lottery {
  plan: Plan,
  seed: Seed,
  is_locked: Bool = false,
  method: Method = 1,  // The default is for those that were saved before there was another.
  closes_from: Moment? = none,  // Set by the lock, if the plan has a wait.
}

pub type Stage = open | awaiting_secret | closed

// This doesn't go by the clock, which can be set back, or pass the deadline while a profile is
// still on its way to the disk.
pub fn Lottery.stage(self) -> Stage {
  claim (result is :closed) == @seed.is_revealed()

  if @seed.is_revealed() { return :closed }
  if @is_locked { :awaiting_secret } else { :open }
}

pub fn Lottery.takes_profiles(self, now: Moment) -> Bool {
  not @is_locked and not @seed.is_revealed() and now < @plan.deadline
}

pub fn Lottery.lock(edit self, now: Moment) {
  // However late the lock is, auditors get the whole wait after it, and no more.
  claim if @plan.audit_seconds is some(wait) {
    every moment: Moment {
      @waits_for_auditors(moment) == (moment < now + Duration.from_seconds(wait))
    }
  }

  @is_locked = true
  if @plan.audit_seconds is some(seconds) { @closes_from = now + Duration.from_seconds(seconds) }
}

// A lottery that was announced without a wait owes none.
pub fn Lottery.waits_for_auditors(self, now: Moment) -> Bool {
  if @plan.audit_seconds is none { return false }
  not (@is_locked and @closes_from is some(end) and now >= end)
}

// A secret that two lotteries shared would be public as soon as one of them closed.
pub data LotteryIndexes { commitment: store.Index<Text>, locks: store.Due }

pub LotteryIndexes is store.Indexes<Text, Lottery> {
  fn add_keys(edit self, _id: Text, lottery: Lottery) {
    @commitment.add_unique(lottery.seed.coordinator_commitment)
    if lottery.stage() is :open { @locks.add(lottery.plan.deadline) }
  }
}

pub data Officer { name: Text }

// A village that was entered in two counties would land in two waves.
pub data EnvelopeIndexes { code: store.Index<(Text, Text)> }

pub EnvelopeIndexes is store.Indexes<VillageKey, Envelope> {
  fn add_keys(edit self, key: VillageKey, _envelope: Envelope) {
    (id, _, code) = key
    @code.add_unique((id, code))
  }
}

pub type State {
  pub lotteries: store.Table<Text, Lottery, store.InMemory, LotteryIndexes> = store.Table(),

  // By lottery, county and member.
  pub officers: store.Table<(Text, Text, Text), Officer> = store.Table(),

  pub envelopes: store.Table<VillageKey, Envelope, store.InMemory, EnvelopeIndexes> = store.Table(),

  // By lottery and county. Only `publish` adds to it.
  pub readonly outcomes: store.Table<(Text, Text), Report> = store.Table(),
}

pub State is store.Tables

pub fn State.lottery_with_county(self, id: Str, county: Str) -> Lottery? {
  lottery = try @lotteries.get(id)
  if lottery.plan.county(county) is none { none } else { lottery }
}

pub fn State.takes_profiles(self, id: Str, now: Moment) -> Bool {
  @lotteries.get(id) is some(lottery) and lottery.takes_profiles(now)
}

pub fn State.is_officer(self, id: Str, county: Str, member_id: Str) -> Bool {
  @officers.has((id, county, member_id))
}

pub const database = saved_state.Database<State>.new()

pub State is saved_state.Stored {
  keeps_members = true
  keeps_jobs = true

  fn rules(before: State, after: State, edit tx: Tx) {
    State { lotteries, officers, envelopes, outcomes } = after

    plans_are_fixed = lotteries.all_changes(before.lotteries, (_, earlier, later) => {
      earlier is none or earlier?.plan == later?.plan
    })

    kept_plans = tx.keeps_rule("a lottery's plan is never changed or removed", plans_are_fixed)
    proved require kept_plans

    is_filled_in = lotteries.all_changes(before.lotteries, (_, earlier, later) => {
      lottery = later else return true
      earlier is not none or lottery.plan.is_filled_in()
    })

    kept_terms = tx.keeps_rule("a new lottery's min_kept and fallbacks are filled in", is_filled_in)
    proved require kept_terms

    methods_are_fixed = lotteries.all_changes(before.lotteries, (_, earlier, later) => {
      lottery = later else return true
      lottery.method == (earlier?.method else 3)
    })

    kept_methods =
      tx.keeps_rule("a new lottery has method 3, and no method changes", methods_are_fixed)
    proved require kept_methods

    seeds_are_fixed = lotteries.all_changes(before.lotteries, (_, earlier, later) => {
      was = earlier else return true
      later is some(lottery) and was.seed.may_become(lottery.seed)
    })

    kept_seeds = tx.keeps_rule("a seed is never replaced, and is revealed once", seeds_are_fixed)
    proved require kept_seeds

    has_secret = lotteries.all_changes(before.lotteries, (_, earlier, later) => {
      lottery = later else return true
      earlier is not none or not commits_to_empty_secret(lottery.seed.coordinator_commitment)
    })

    kept_secrets = tx.keeps_rule("a new lottery's secret isn't empty", has_secret)
    proved require kept_secrets

    waits_for_deadline = lotteries.all_changes(before.lotteries, (_, earlier, later) => {
      lottery = later else return true
      not lottery.seed.is_revealed() or (earlier is not none and tx.now >= lottery.plan.deadline)
    })

    kept_deadline = tx.keeps_rule("a seed stays hidden until the deadline", waits_for_deadline)
    proved require kept_deadline

    locks_are_final = lotteries.all_changes(before.lotteries, (_, earlier, later) => {
      lottery = later else return true
      if earlier?.is_locked == true {
        lottery.is_locked
      } else {
        not lottery.is_locked or tx.now >= lottery.plan.deadline
      }
    })

    kept_locks = tx.keeps_rule("a lottery is locked from its deadline, for good", locks_are_final)
    proved require kept_locks

    has_wait = lotteries.all_changes(before.lotteries, (_, earlier, later) => {
      lottery = later else return true
      earlier is not none or lottery.plan.audit_seconds is not none
    })

    kept_waits = tx.keeps_rule("a new lottery has a wait", has_wait)
    proved require kept_waits

    counts_from_lock = lotteries.all_changes(before.lotteries, (_, earlier, later) => {
      lottery = later else return true
      locks_now = lottery.is_locked and earlier?.is_locked != true
      if locks_now and lottery.plan.audit_seconds is some(seconds) {
        lottery.closes_from == tx.now + Duration.from_seconds(seconds)
      } else {
        lottery.closes_from == earlier?.closes_from
      }
    })

    kept_closes_from =
      tx.keeps_rule("the wait counts from the lock, and its end never changes", counts_from_lock)
    proved require kept_closes_from

    has_waited = lotteries.all_changes(before.lotteries, (_, earlier, later) => {
      lottery = later else return true
      if not lottery.seed.is_revealed() or lottery.plan.audit_seconds is none { return true }
      earlier is some(was) and was.is_locked and was.closes_from is some(end) and tx.now >= end
    })

    kept_audit_time = tx.keeps_rule("a seed stays hidden for the whole wait", has_waited)
    proved require kept_audit_time

    only_locks = lotteries.all_changes(before.lotteries, (_, earlier, later) => {
      earlier is some(was)
        and later == Lottery { ..was, is_locked: true, closes_from: later?.closes_from }
    })

    same_officers = officers.all_changes(before.officers, (_, _, _) => false)
    kept_roles = tx.keeps_rule(
      "only a coordinator runs a lottery",
      tx.role >= coordinator_role or (only_locks and same_officers),
    )
    proved require kept_roles

    only_while_open = envelopes.all_changes(before.envelopes, ((id, _, _), _, _) => {
      lotteries.get(id) is some(lottery)
        and lottery.stage() is :open
        and tx.now < lottery.plan.deadline
    })

    kept_profiles =
      tx.keeps_rule("profiles change only in time, and while shown as open", only_while_open)
    proved require kept_profiles

    by_officers = envelopes.all_changes(before.envelopes, ((id, county, _), earlier, later) => {
      author = earlier?.contents.owner else tx.user_id
      before.is_officer(id, county, tx.user_id)
        and (author == tx.user_id or not before.is_officer(id, county, author))
        and (later is none or later?.contents.owner == tx.user_id)
    })

    kept_authors =
      tx.keeps_rule("officers submit as themselves, and not over a colleague", by_officers)
    proved require kept_authors

    seals_are_true = envelopes.all_changes(before.envelopes, (key, _, later) => {
      saved = later else return true
      access.has_true_seal(tx, key, saved)
    })

    kept_seals = tx.keeps_rule("a seal is that of the profile stored with it", seals_are_true)
    proved require kept_seals

    // A village in any other county would land in no wave.
    in_the_plan = envelopes.all_changes(before.envelopes, ((id, county, _), _, _) => {
      lotteries.get(id) is some(lottery) and lottery.plan.counties.any(it => it.code == county)
    })

    kept_counties = tx.keeps_rule("a village is in one of its plan's counties", in_the_plan)
    proved require kept_counties

    within_quota = envelopes.all_changes(before.envelopes, ((id, county, _), _, _) => {
      envelopes.count_under((id, county)) <= max_villages_per_county
    })

    tx.guard_rule(
      "a county keeps to its quota",
      within_quota,
      message: "This county has too many villages.",
    )

    outcomes_are_final = outcomes.all_old_rows(before.outcomes, _ => false)
    kept_outcomes = tx.keeps_rule("a draw is never repeated or removed", outcomes_are_final)
    proved require kept_outcomes

    outcomes_fit = outcomes.all_changes(before.outcomes, ((id, county), _, later) => {
      report = later else return true
      after.may_publish(id, county, report.outcome)
    })

    tx.guard_rule(
      "an outcome follows the reveal, and fits the stored plan and profiles",
      outcomes_fit,
    )
  }
}
