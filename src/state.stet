// The stored data, and the rules that every change to it has to pass.
import server/saved_state { Tx }
import server/store
import ./access
import ./combination { Combination, Record, RecordIndexes }
import ./extensions { Extension, ExtensionIndexes }
import ./milestones { Milestone }
import ./policy { Policy }
import ./waiver { Hold, HoldIndexes, Waiver, WaiverIndexes }

pub type State {
  pub policy: Policy = policy.initial,
  pub milestones: store.Table<Text, Milestone> = store.Table(),
  pub builds: store.Table<Text, Int> = store.Table(),  // Each build's number, by its name.
  pub records: store.Table<Combination, Record, store.InMemory, RecordIndexes> = store.Table(),
  pub waivers: store.Table<Text, Waiver, store.InMemory, WaiverIndexes> = store.Table(),
  pub holds: store.Table<(Text, Combination), Hold, store.InMemory, HoldIndexes> = store.Table(),
  pub extensions: store.Table<Text, Extension, store.InMemory, ExtensionIndexes> = store.Table(),
}

pub State is store.Tables

pub const database = saved_state.Database<State>.new()

pub State is saved_state.Stored {
  keeps_members = true

  fn rules(before: State, after: State, edit tx: Tx) {
    // A new table won't compile until it's listed here.
    State { policy: _, milestones, builds: _, records: _, waivers: _, holds: _, extensions: _ } =
      after

    tx.guard_rule(
      "only an admin sets the policy",
      after.policy == before.policy or access.is_admin(tx),
    )

    by_lead = access.is_lead(tx)
    tx.guard_rule(
      "only a lead sets a milestone",
      milestones.all_changes(before.milestones, (_, _, _) => by_lead),
    )
  }
}
