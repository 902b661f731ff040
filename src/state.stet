// The stored data, and the rules that every change to it has to follow.
import server/saved_state { Tx }
import server/store
import ./plan { Plan }

pub const coordinator_role = 1

pub data Lottery { plan: Plan }

pub type State { pub lotteries: store.Table<Text, Lottery> = store.Table() }
pub State is store.Tables

pub const database = saved_state.Database<State>.new()

pub State is saved_state.Stored {
  keeps_members = true

  fn rules(before: State, after: State, edit tx: Tx) {
    State { lotteries } = after

    plans_are_fixed = lotteries.all_changes(before.lotteries, (_, earlier, later) => {
      earlier is none or earlier?.plan == later?.plan
    })

    tx.guard_rule("a lottery's plan is never changed or removed", plans_are_fixed)
  }
}
