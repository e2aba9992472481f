// The stored data, and the list of rules that every change to it has to pass.
import server/saved_state { Tx }
import server/store
import ./changes
import ./combination { Combination, Record, RecordIndexes }
import ./extensions { Extension, ExtensionIndexes }
import ./ledger { day_of }
import ./milestones { Milestone }
import ./policy { Policy }
import ./replacements { Replacement, ReplacementIndexes }
import ./rules
import ./takeover { Takeover }
import ./waiver { Hold, HoldIndexes, Waiver, WaiverIndexes }

pub type State {
  pub policy: Policy = policy.initial,
  pub milestones: store.Table<Text, Milestone> = store.Table(),
  pub builds: store.Table<Text, Int> = store.Table(),  // Each build's number, by its name.
  pub records: store.Table<Combination, Record, store.InMemory, RecordIndexes> = store.Table(),
  pub waivers: store.Table<Text, Waiver, store.InMemory, WaiverIndexes> = store.Table(),
  pub holds: store.Table<(Text, Combination), Hold, store.InMemory, HoldIndexes> = store.Table(),
  pub extensions: store.Table<Text, Extension, store.InMemory, ExtensionIndexes> = store.Table(),
  pub replacements: store.Table<Text, Replacement, store.InMemory, ReplacementIndexes> =
    store.Table(),

  // Keyed by the successor, and then the predecessor.
  pub takeovers: store.Table<(Combination, Combination), Takeover> = store.Table(),
}

pub State is store.Tables

pub const database = saved_state.Database<State>.new()

pub State is saved_state.Stored {
  keeps_members = true

  // Each rule is checked on every change. One that has a `proved require` is also proved of every
  // route and job. Only the first that's broken is reported, so the tests depend on their order.
  fn rules(before: State, after: State, edit tx: Tx) {
    // A new table won't compile until it's listed here, as a reminder to give it rules.
    State {
      policy: _,
      milestones: _,
      builds: _,
      records: _,
      waivers: _,
      holds: _,
      extensions: _,
      replacements: _,
      takeovers: _,
    } = after

    today = day_of(tx.now)
    taken_over = changes.new_predecessors(before, after)  // It may be the whole farm.

    // ---- The policy and the milestones
    tx.guard_rule("only an admin sets the policy", rules.admin_sets_policy(before, after, tx))
    tx.guard_rule("only a lead sets a milestone", rules.lead_sets_milestones(before, after, tx))

    // ---- What a waiver holds
    kept_trimming =
      tx.keeps_rule("only what has recovered is trimmed", rules.trims_have_recovered(before, after))
    proved require kept_trimming

    kept_holds = tx.keeps_rule(
      "a waiver only loses what's trimmed, split off or forgotten",
      rules.holds_end_for_cause(before, after),
    )
    proved require kept_holds

    kept_scope = tx.keeps_rule(
      "a waiver only holds what it was requested for, and successors",
      rules.holds_stay_in_scope(before, after, today),
    )
    proved require kept_scope

    kept_empty = tx.keeps_rule(
      "a waiver that has ended holds nothing",
      rules.ended_waivers_are_empty(before, after),
    )
    proved require kept_empty

    // ---- Replacements and takeovers
    tx.guard_rule(
      "only a lead declares a replacement, and it stays as declared",
      rules.lead_declares_once(before, after, tx),
    )

    tx.guard_rule(
      "a combination only takes over from a predecessor",
      rules.takeovers_have_paths(before, after),
    )

    kept_days = tx.keeps_rule(
      "a successor has at least its predecessor's days",
      rules.successors_inherit_days(before, after, today),
    )
    proved require kept_days

    tx.guard_rule(
      "a successor only joins its nearest predecessors' waivers, and none that trimmed one",
      rules.successors_follow_nearest(before, after, taken_over),
    )

    // ---- Excused days
    kept_counts =
      tx.keeps_rule("a saved count never goes down", rules.saved_counts_stay(before, after))
    proved require kept_counts

    tx.guard_rule(
      "no change loses or invents a day",
      changes.counts_exactly(before, after, taken_over, today),
    )

    // ---- Results
    tx.guard_rule(
      "only a machine reports results",
      rules.machine_reports_results(before, after, tx),
    )

    kept_order = tx.keeps_rule(
      "builds keep the order that they arrived in",
      rules.builds_stay_in_order(before, after),
    )
    proved require kept_order

    kept_failures =
      tx.keeps_rule("only a later build improves on a result", rules.failures_stay(before, after))
    proved require kept_failures

    kept_tolerance = tx.keeps_rule(
      "a score over the tolerance is never saved as a pass",
      rules.passes_are_real(before, after),
    )
    proved require kept_tolerance

    // ---- Forgetting, retiring and coming back
    tx.guard_rule(
      "only a lead forgets a combination, and only a machine brings it back",
      rules.lead_forgets_and_machine_restores(before, after, tx),
    )

    kept_listed =
      tx.keeps_rule("only what's retired is forgotten", rules.forgotten_were_retired(before, after))
    proved require kept_listed

    tx.guard_rule(
      "no waiver holds what's forgotten",
      rules.forgotten_are_in_no_waiver(before, after),
    )

    tx.guard_rule(
      "only a lead or a newer successor retires a combination, until its result changes",
      rules.retired_for_cause(before, after, taken_over, tx),
    )

    kept_away = tx.keeps_rule(
      "only a change to its latest result brings a combination back",
      rules.back_for_cause(before, after),
    )
    proved require kept_away

    // ---- A waiver's terms, and how it ends
    kept_limits = tx.keeps_rule("a waiver keeps its stated limit", rules.limits_stay(before, after))
    proved require kept_limits

    tx.guard_rule(
      "only its owner or a lead ends a waiver early",
      rules.waivers_end_for_cause(before, after, today, tx),
    )

    tx.guard_rule("a waiver that has ended stays as it is", rules.ended_waivers_stay(before, after))
    tx.guard_rule("only a lead grants more time", rules.lead_grants_time(before, after, tx))

    kept_terms = tx.keeps_rule(
      "more time takes an approved extension or a moved milestone",
      rules.terms_are_granted(before, after, today),
    )
    proved require kept_terms

    // ---- Extensions
    kept_requests = tx.keeps_rule(
      "an extension stays as its sender asked for it",
      rules.extensions_stay_as_asked(before, after, tx),
    )
    proved require kept_requests

    kept_second_opinion = tx.keeps_rule(
      "another lead approves an extension",
      rules.another_lead_approves(before, after, tx),
    )
    proved require kept_second_opinion

    kept_in_time = tx.keeps_rule(
      "an extension lapses with its waiver",
      rules.extensions_are_in_time(before, after, today),
    )
    proved require kept_in_time
  }
}
