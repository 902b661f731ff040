// The stored data, and the rules that every change to it has to follow.
part publishing, state_rules

import server/saved_state { Tx }
import server/store
import ./access
import ./draw { Inputs, Outcome, Report }
import ./envelope { Envelope, VillageKey }
import ./finished { Finished }
import ./methods { Method }
import ./plan { Plan, max_villages_per_county }
import ./seed { Seed, commits_to_empty_secret }
import ./village { Profile, Village }

pub const coordinator_role = 1

// It's locked by a change at its deadline, which is saved after every profile that was in time.
pub data Lottery {
  plan: Plan,
  seed: Seed,
  is_locked: Bool = false,
  method: Method = 1,  // The default is for those that were saved before there was another.
  closes_from: Moment? = none,  // Set by the lock, if the plan has a wait.
}

pub type Stage = open | awaiting_secret | closed

// This doesn't go by the clock, which can be set back, or pass the deadline while a profile is
// still on its way to the disk.
pub fn Lottery.stage(self) -> Stage {
  claim (result is :closed) == @seed.is_revealed()

  if @seed.is_revealed() { return :closed }
  if @is_locked { :awaiting_secret } else { :open }
}

pub fn Lottery.takes_profiles(self, now: Moment) -> Bool {
  not @is_locked and not @seed.is_revealed() and now < @plan.deadline
}

pub fn Lottery.lock(edit self, now: Moment) {
  // However late the lock is, auditors get the whole wait after it, and no more.
  claim if @plan.audit_seconds is some(wait) {
    every moment: Moment {
      @waits_for_auditors(moment) == (moment < now + Duration.from_seconds(wait))
    }
  }

  @is_locked = true
  if @plan.audit_seconds is some(seconds) { @closes_from = now + Duration.from_seconds(seconds) }
}

// A lottery that was announced without a wait owes none.
pub fn Lottery.waits_for_auditors(self, now: Moment) -> Bool {
  if @plan.audit_seconds is none { return false }
  not (@is_locked and @closes_from is some(end) and now >= end)
}

// A secret that two lotteries shared would be public as soon as one of them closed.
pub data LotteryIndexes { commitment: store.Index<Text>, locks: store.Due }

pub LotteryIndexes is store.Indexes<Text, Lottery> {
  fn add_keys(edit self, _id: Text, lottery: Lottery) {
    @commitment.add_unique(lottery.seed.coordinator_commitment)
    if lottery.stage() is :open { @locks.add(lottery.plan.deadline) }
  }
}

pub data Officer { name: Text }

// A village that was entered in two counties would land in two waves.
pub data EnvelopeIndexes { code: store.Index<(Text, Text)> }

pub EnvelopeIndexes is store.Indexes<VillageKey, Envelope> {
  fn add_keys(edit self, key: VillageKey, _envelope: Envelope) {
    (id, _, code) = key
    @code.add_unique((id, code))
  }
}

pub type State {
  pub lotteries: store.Table<Text, Lottery, store.InMemory, LotteryIndexes> = store.Table(),

  // By lottery, county and member.
  pub officers: store.Table<(Text, Text, Text), Officer> = store.Table(),

  pub envelopes: store.Table<VillageKey, Envelope, store.InMemory, EnvelopeIndexes> = store.Table(),

  // By lottery and county. Only `publish` adds to it.
  pub readonly outcomes: store.Table<(Text, Text), Report> = store.Table(),
}

pub State is store.Tables

pub fn State.lottery_with_county(self, id: Str, county: Str) -> Lottery? {
  lottery = try @lotteries.get(id)
  if lottery.plan.county(county) is none { none } else { lottery }
}

pub fn State.takes_profiles(self, id: Str, now: Moment) -> Bool {
  @lotteries.get(id) is some(lottery) and lottery.takes_profiles(now)
}

pub fn State.is_officer(self, id: Str, county: Str, member_id: Str) -> Bool {
  @officers.has((id, county, member_id))
}

pub const database = saved_state.Database<State>.new()

pub State is saved_state.Stored {
  keeps_members = true
  keeps_jobs = true

  // Lists every rule by subject, and state_rules.stet spells each one out. A `proved require`
  // covers the routes only if it's in this function, and not in one that this calls.
  fn rules(before: State, after: State, edit tx: Tx) {
    change = Change { before, after }

    // A new lottery
    starts_filled_in = tx.keeps_rule(
      "a new lottery's min_kept and fallbacks are filled in",
      change.starts_filled_in(),
    )
    proved require starts_filled_in
    starts_with_wait = tx.keeps_rule("a new lottery has a wait", change.starts_with_wait())
    proved require starts_with_wait
    starts_with_method_3 =
      tx.keeps_rule("a new lottery has method 3", change.starts_with_method_3())
    proved require starts_with_method_3
    starts_with_secret =
      tx.keeps_rule("a new lottery's secret isn't empty", change.starts_with_secret())
    proved require starts_with_secret

    // A lottery's terms
    plan_is_fixed =
      tx.keeps_rule("a lottery's plan is never changed or removed", change.plan_is_fixed())
    proved require plan_is_fixed
    method_is_fixed = tx.keeps_rule("a lottery's method never changes", change.method_is_fixed())
    proved require method_is_fixed

    // The seed
    seed_is_fixed =
      tx.keeps_rule("a seed is never replaced, and is revealed once", change.seed_is_fixed())
    proved require seed_is_fixed
    seed_awaits_deadline =
      tx.keeps_rule("a seed stays hidden until the deadline", change.seed_awaits_deadline(tx))
    proved require seed_awaits_deadline
    seed_awaits_auditors =
      tx.keeps_rule("a seed stays hidden for the whole wait", change.seed_awaits_auditors(tx))
    proved require seed_awaits_auditors

    // The lock and the wait
    lock_is_final =
      tx.keeps_rule("a lottery is locked from its deadline, for good", change.lock_is_final(tx))
    proved require lock_is_final
    wait_is_fixed = tx.keeps_rule(
      "the wait counts from the lock, and its end never changes",
      change.wait_is_fixed(tx),
    )
    proved require wait_is_fixed

    // Who may make a change
    by_coordinator = tx.keeps_rule("only a coordinator runs a lottery", change.by_coordinator(tx))
    proved require by_coordinator
    by_officer = tx.keeps_rule(
      "officers submit as themselves, and not over a colleague",
      change.by_officer(tx),
    )
    proved require by_officer

    // Profiles
    only_while_open = tx.keeps_rule(
      "profiles change only in time, and while shown as open",
      change.only_while_open(tx),
    )
    proved require only_while_open
    seals_are_true =
      tx.keeps_rule("a seal is that of the profile stored with it", change.seals_are_true(tx))
    proved require seals_are_true
    in_the_plan = tx.keeps_rule("a village is in one of its plan's counties", change.in_the_plan())
    proved require in_the_plan
    tx.guard_rule(
      "a county keeps to its quota",
      change.within_quota(),
      message: "This county has too many villages.",
    )

    // Outcomes
    outcomes_are_final =
      tx.keeps_rule("a draw is never repeated or removed", change.outcomes_are_final())
    proved require outcomes_are_final
    tx.guard_rule(
      "an outcome follows the reveal, and fits the stored plan and profiles",
      change.outcomes_fit(),
    )
  }
}
