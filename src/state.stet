// The stored data, and the rules that every change to it has to pass.
import server/saved_state { Tx }
import server/store
import ./access
import ./changes
import ./combination { Combination, Record, RecordIndexes }
import ./extensions { Extension, ExtensionIndexes }
import ./ledger { day_of }
import ./milestones { Milestone }
import ./policy { Policy }
import ./replacements { Replacement, ReplacementIndexes }
import ./takeover { Takeover }
import ./waiver { Hold, HoldIndexes, Waiver, WaiverIndexes }

pub type State {
  pub policy: Policy = policy.initial,
  pub milestones: store.Table<Text, Milestone> = store.Table(),
  pub builds: store.Table<Text, Int> = store.Table(),  // Each build's number, by its name.
  pub records: store.Table<Combination, Record, store.InMemory, RecordIndexes> = store.Table(),
  pub waivers: store.Table<Text, Waiver, store.InMemory, WaiverIndexes> = store.Table(),
  pub holds: store.Table<(Text, Combination), Hold, store.InMemory, HoldIndexes> = store.Table(),
  pub extensions: store.Table<Text, Extension, store.InMemory, ExtensionIndexes> = store.Table(),
  pub replacements: store.Table<Text, Replacement, store.InMemory, ReplacementIndexes> =
    store.Table(),

  // Keyed by the successor, and then the predecessor.
  pub takeovers: store.Table<(Combination, Combination), Takeover> = store.Table(),
}

pub State is store.Tables

pub const database = saved_state.Database<State>.new()

pub State is saved_state.Stored {
  keeps_members = true

  fn rules(before: State, after: State, edit tx: Tx) {
    // A new table won't compile until it's listed here.
    State {
      policy: _,
      milestones,
      builds,
      records,
      waivers,
      holds,
      extensions: requests,
      replacements: declared,
      takeovers,
    } = after

    tx.guard_rule(
      "only an admin sets the policy",
      after.policy == before.policy or access.is_admin(tx),
    )

    by_lead = access.is_lead(tx)
    tx.guard_rule(
      "only a lead sets a milestone",
      milestones.all_changes(before.milestones, (_, _, _) => by_lead),
    )

    counts_stay = records.all_changes(before.records, (_, was, now) => {
      earlier = was else return true
      now is some(later) and later.tally.total() >= earlier.tally.total()
    })

    kept_counts = tx.keeps_rule("a saved count never goes down", counts_stay)
    proved require kept_counts

    today = day_of(tx.now)
    days_go_along = takeovers.all_changes(before.takeovers, ((successor, predecessor), _, _) => {
      records.get(successor) is some(record)
        and record.tally.total() >= ledger.count_on(before, predecessor, today).total()
    })

    kept_days = tx.keeps_rule("a successor has at least its predecessor's days", days_go_along)
    proved require kept_days

    taken_over = changes.new_takeovers(before, after)
    tx.guard_rule(
      "no change loses or invents a day",
      changes.counts_exactly(before, after, taken_over, today),
    )

    by_machine = access.is_machine(tx)
    tx.guard_rule(
      "only a machine reports results",
      by_machine
        or records.all_changes(before.records, (_, was, now) => was?.history == now?.history),
    )

    // A lead who's declaring a replacement retires only what that does.
    by_hand = by_lead and declared.size() == before.replacements.size()
    overtaken = changes.overtaken(after, taken_over)
    retired_by_lead = records.all_changes(before.records, (combination, was, now) => {
      later = now else return true
      not later.is_retired
        or (was is some(earlier)
          and later.history.outcomes.first() == earlier.history.outcomes.first()
          and (earlier.is_retired or by_hand or overtaken.has(combination)))
    })

    tx.guard_rule(
      "only a lead or a newer successor retires a combination, until its result changes",
      retired_by_lead,
    )

    tx.guard_rule(
      "only a lead forgets a combination, and only a machine brings it back",
      records.all_changes(before.records, (_, was, now) => {
        is_forgotten = now?.is_forgotten == some(true)
        is_forgotten == (was?.is_forgotten == some(true))
          or if is_forgotten { by_lead } else { by_machine }
      }),
    )

    // Takeovers follow from coming back, so a result that's no news can't retire anything either.
    back_for_cause = records.all_changes(before.records, (_, was, now) => {
      earlier = was else return true
      now is some(later) and changes.comes_back_for_cause(earlier, later)
    })

    kept_away =
      tx.keeps_rule("only a change to its latest result brings a combination back", back_for_cause)
    proved require kept_away

    only_retired = records.all_changes(before.records, (_, was, now) => {
      later = now else return true
      not later.is_forgotten or was?.is_retired == some(true)
    })

    kept_listed = tx.keeps_rule("only what's retired is forgotten", only_retired)
    proved require kept_listed

    in_no_waiver = records.all_changes(before.records, (combination, _, now) => {
      now?.is_forgotten != some(true) or ledger.waivers_holding(after, combination).is_empty()
    })

    joins_no_waiver = holds.all_changes(before.holds, ((_, combination), _, now) => {
      now is none or not changes.is_forgotten(after, combination)
    })

    tx.guard_rule("no waiver holds what's forgotten", in_no_waiver and joins_no_waiver)

    // A new build that got an old number would have its failures taken for late results.
    builds_in_order = builds.all_changes(before.builds, (_, was, now) => {
      was is none and now == before.builds.size() and builds.size() == before.builds.size() + 1
    })

    kept_order = tx.keeps_rule("builds keep the order that they arrived in", builds_in_order)
    proved require kept_order

    failures_stay = records.all_changes(before.records, (_, was, now) => {
      earlier = was else return true
      now is some(later) and changes.keeps_latest(earlier.history, later.history)
    })

    kept_failures = tx.keeps_rule("only a later build improves on a result", failures_stay)
    proved require kept_failures

    passes_are_real = records.all_changes(before.records, (_, was, now) => {
      later = now else return true
      changes.passes_are_within(before.policy.tolerance, was, later)
    })

    kept_tolerance =
      tx.keeps_rule("a score over the tolerance is never saved as a pass", passes_are_real)
    proved require kept_tolerance

    limits_stay = waivers.all_changes(before.waivers, (_, was, now) => {
      earlier = was else return true
      now is some(later) and later.terms.limit == earlier.terms.limit
    })

    kept_limits = tx.keeps_rule("a waiver keeps its stated limit", limits_stay)
    proved require kept_limits

    only_recovered = holds.all_changes(before.holds, ((_, combination), was, now) => {
      now != some(:trimmed)
        or was == now
        or (records.get(combination) is some(record)
          and record.history.has_recovered(after.policy.passes_to_trim))
    })

    kept_trimming = tx.keeps_rule("only what has recovered is trimmed", only_recovered)
    proved require kept_trimming

    holds_stay = holds.all_changes(before.holds, ((id, combination), was, _) => {
      was != some(:held) or changes.is_accounted_for(before, after, id, combination)
    })

    kept_holds =
      tx.keeps_rule("a waiver only loses what's trimmed, split off or forgotten", holds_stay)
    proved require kept_holds

    ends_for_cause = waivers.all_changes(before.waivers, (_, was, now) => {
      later = now else return true
      match later.status {
        :open | :recovered => true  // The rules on holds see that all of it was trimmed.
        :expired => today >= later.terms.expires_on
        :withdrawn => by_lead or was?.owner == tx.user_id
      }
    })

    tx.guard_rule("only its owner or a lead ends a waiver early", ends_for_cause)

    // A combination's waivers are found by their holds, so one that kept a hold would still excuse.
    ends_empty = waivers.all_changes(before.waivers, (id, _, now) => {
      now?.status == some(:open) or holds.count_by(it => it.held_by, id) == 0
    })

    kept_empty = tx.keeps_rule("a waiver that has ended holds nothing", ends_empty)
    proved require kept_empty

    tx.guard_rule(
      "a waiver that has ended stays as it is",
      waivers.all_old_rows(before.waivers, waiver => waiver.status is :open),
    )

    tx.guard_rule(
      "only a lead grants more time",
      by_lead or waivers.all_changes(before.waivers, (id, _, now) => {
        now is some(waiver) and not changes.grants_more_time(before, id, waiver)
      }),
    )

    gains_nothing = holds.all_changes(before.holds, ((id, combination), was, now) => {
      now != some(:held) or was == now or changes.may_take_on(before, after, id, combination, today)
    })

    kept_scope =
      tx.keeps_rule("a waiver only holds what it was requested for, and successors", gains_nothing)
    proved require kept_scope

    terms_are_granted = waivers.all_changes(before.waivers, (id, was, now) => {
      later = now else return true
      earlier = was else return changes.starts_fairly(before, later, today)
      changes.is_granted(before, after, id, earlier, later, today)
    })

    kept_terms =
      tx.keeps_rule("more time takes an approved extension or a moved milestone", terms_are_granted)
    proved require kept_terms

    // Without this, a lead could ask in another's name, or edit another's request and approve that.
    requests_stay = requests.all_changes(before.extensions, (_, was, now) => {
      later = now else return false
      earlier = was else return later.decision is :pending and later.requested_by == tx.user_id
      later == earlier or Extension { ..later, decision: :pending } == earlier
    })

    kept_requests = tx.keeps_rule("an extension stays as its sender asked for it", requests_stay)
    proved require kept_requests

    second_opinion = requests.all_changes(before.extensions, (_, was, now) => {
      request = now else return true
      was == now
        or request.decision is not :approved(_)
        or (by_lead and tx.user_id != request.requested_by)
    })

    kept_second_opinion = tx.keeps_rule("another lead approves an extension", second_opinion)
    proved require kept_second_opinion

    in_time = requests.all_changes(before.extensions, (_, was, now) => {
      request = now else return true
      was == now
        or (before.waivers.get(request.waiver) is some(waiver) and waiver.status_on(today) is :open)
    })

    kept_in_time = tx.keeps_rule("an extension lapses with its waiver", in_time)
    proved require kept_in_time

    tx.guard_rule(
      "only a lead declares a replacement, and it stays as declared",
      declared.all_changes(before.replacements, (_, was, now) => {
        was is none and by_lead and now?.declared_by == tx.user_id
      }),
    )

    tx.guard_rule(
      "a combination only takes over from a predecessor",
      takeovers.all_changes(before.takeovers, ((successor, predecessor), _, now) => {
        now is some(taken)
          and changes.may_take_over(before, after, successor, predecessor, taken.path)
      }),
    )

    tx.guard_rule(
      "a successor only joins its nearest predecessors' waivers, and none that trimmed one",
      holds.all_changes(before.holds, ((id, successor), was, _) => {
        if was is not none or not before.waivers.has(id) { return true }
        taken_over.get(successor) is some(taken) and changes.follows_nearest(before, id, taken)
      }),
    )
  }
}
