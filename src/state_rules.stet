// What each rule in `State.rules` asks of a change, under the same subjects and in the same order.
part of state

type Change { before: read State, after: read State }

fn Change.all_new_lotteries(self, holds: fn(Lottery) -> Bool) -> Bool {
  @after.lotteries.all_changes(@before.lotteries, (_, earlier, later) => {
    lottery = later else return true
    earlier is not none or holds(lottery)
  })
}

// A new lottery

fn Change.starts_filled_in(self) -> Bool { @all_new_lotteries(new => new.plan.is_filled_in()) }

fn Change.starts_with_wait(self) -> Bool {
  @all_new_lotteries(new => new.plan.audit_seconds is not none)
}

// This checks `newest_method`, so it has a number of its own.
fn Change.starts_with_method_3(self) -> Bool { @all_new_lotteries(new => new.method == 3) }

fn Change.starts_with_secret(self) -> Bool {
  @all_new_lotteries(new => not commits_to_empty_secret(new.seed.coordinator_commitment))
}

// A lottery's terms

fn Change.plan_is_fixed(self) -> Bool {
  @after.lotteries.all_changes(@before.lotteries, (_, earlier, later) => {
    earlier is none or earlier?.plan == later?.plan
  })
}

fn Change.method_is_fixed(self) -> Bool {
  @after.lotteries.all_changes(@before.lotteries, (_, earlier, later) => {
    earlier is none or earlier?.method == later?.method
  })
}

// The seed

fn Change.seed_is_fixed(self) -> Bool {
  @after.lotteries.all_changes(@before.lotteries, (_, earlier, later) => {
    was = earlier else return true
    later is some(lottery) and was.seed.may_become(lottery.seed)
  })
}

fn Change.seed_awaits_deadline(self, tx: Tx) -> Bool {
  @after.lotteries.all_changes(@before.lotteries, (_, earlier, later) => {
    lottery = later else return true
    not lottery.seed.is_revealed() or (earlier is not none and tx.now >= lottery.plan.deadline)
  })
}

fn Change.seed_awaits_auditors(self, tx: Tx) -> Bool {
  @after.lotteries.all_changes(@before.lotteries, (_, earlier, later) => {
    lottery = later else return true
    if not lottery.seed.is_revealed() or lottery.plan.audit_seconds is none { return true }
    earlier is some(was) and was.is_locked and was.closes_from is some(end) and tx.now >= end
  })
}

// The lock and the wait

fn Change.lock_is_final(self, tx: Tx) -> Bool {
  @after.lotteries.all_changes(@before.lotteries, (_, earlier, later) => {
    lottery = later else return true
    if earlier?.is_locked == true {
      lottery.is_locked
    } else {
      not lottery.is_locked or tx.now >= lottery.plan.deadline
    }
  })
}

fn Change.wait_is_fixed(self, tx: Tx) -> Bool {
  @after.lotteries.all_changes(@before.lotteries, (_, earlier, later) => {
    lottery = later else return true
    locks_now = lottery.is_locked and earlier?.is_locked != true
    if locks_now and lottery.plan.audit_seconds is some(seconds) {
      lottery.closes_from == tx.now + Duration.from_seconds(seconds)
    } else {
      lottery.closes_from == earlier?.closes_from
    }
  })
}

// Who may make a change

fn Change.by_coordinator(self, tx: Tx) -> Bool {
  only_locks = @after.lotteries.all_changes(@before.lotteries, (_, earlier, later) => {
    earlier is some(was)
      and later == Lottery { ..was, is_locked: true, closes_from: later?.closes_from }
  })

  same_officers = @after.officers.all_changes(@before.officers, (_, _, _) => false)
  tx.role >= coordinator_role or (only_locks and same_officers)
}

fn Change.by_officer(self, tx: Tx) -> Bool {
  @after.envelopes.all_changes(@before.envelopes, ((id, county, _), earlier, later) => {
    author = earlier?.contents.owner else tx.user_id
    @before.is_officer(id, county, tx.user_id)
      and (author == tx.user_id or not @before.is_officer(id, county, author))
      and (later is none or later?.contents.owner == tx.user_id)
  })
}

// Profiles

fn Change.only_while_open(self, tx: Tx) -> Bool {
  @after.envelopes.all_changes(@before.envelopes, ((id, _, _), _, _) => {
    @after.lotteries.get(id) is some(lottery)
      and lottery.stage() is :open
      and tx.now < lottery.plan.deadline
  })
}

fn Change.seals_are_true(self, tx: Tx) -> Bool {
  @after.envelopes.all_changes(@before.envelopes, (key, _, later) => {
    saved = later else return true
    access.has_true_seal(tx, key, saved)
  })
}

// A village in any other county would land in no wave.
fn Change.in_the_plan(self) -> Bool {
  @after.envelopes.all_changes(@before.envelopes, ((id, county, _), _, _) => {
    @after.lotteries.get(id) is some(lottery) and lottery.plan.counties.any(it => it.code == county)
  })
}

fn Change.within_quota(self) -> Bool {
  @after.envelopes.all_changes(@before.envelopes, ((id, county, _), _, _) => {
    @after.envelopes.count_under((id, county)) <= max_villages_per_county
  })
}

// Outcomes

fn Change.outcomes_are_final(self) -> Bool {
  @after.outcomes.all_old_rows(@before.outcomes, _ => false)
}

fn Change.outcomes_fit(self) -> Bool {
  @after.outcomes.all_changes(@before.outcomes, ((id, county), _, later) => {
    report = later else return true
    @after.may_publish(id, county, report.outcome)
  })
}
