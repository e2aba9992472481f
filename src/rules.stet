// A function for each rule in `State.rules`, in the same order, which says whether a change keeps
// it. The longer tests that they make of a row are in changes.stet.
import time { DayNumber }
import server/saved_state { Tx }
import ./access
import ./changes { PredecessorsBySuccessor }
import ./extensions { Extension }
import ./ledger
import ./state { State }

// ---- The policy and the milestones

pub fn admin_sets_policy(before: State, after: State, tx: Tx) -> Bool {
  after.policy == before.policy or access.is_admin(tx)
}

pub fn lead_sets_milestones(before: State, after: State, tx: Tx) -> Bool {
  by_lead = access.is_lead(tx)
  after.milestones.all_changes(before.milestones, (_, _, _) => by_lead)
}

// ---- What a waiver holds

pub fn trims_have_recovered(before: State, after: State) -> Bool {
  after.holds.all_changes(before.holds, ((_, combination), was, now) => {
    now != some(:trimmed)
      or was == now
      or (after.records.get(combination) is some(record)
        and record.history.has_recovered(after.policy.passes_to_trim))
  })
}

pub fn holds_end_for_cause(before: State, after: State) -> Bool {
  after.holds.all_changes(before.holds, ((id, combination), was, _) => {
    was != some(:held) or changes.is_accounted_for(before, after, id, combination)
  })
}

pub fn holds_stay_in_scope(before: State, after: State, today: DayNumber) -> Bool {
  after.holds.all_changes(before.holds, ((id, combination), was, now) => {
    now != some(:held)
      or was == now
      or changes.waiver_may_hold(before, after, id, combination, today)
  })
}

// A combination's waivers are found by their holds, so one that kept a hold would still excuse.
pub fn ended_waivers_are_empty(before: State, after: State) -> Bool {
  after.waivers.all_changes(before.waivers, (id, _, now) => {
    now?.status == some(:open) or after.holds.count_by(it => it.held_by, id) == 0
  })
}

// ---- Replacements and takeovers

pub fn lead_declares_once(before: State, after: State, tx: Tx) -> Bool {
  by_lead = access.is_lead(tx)
  after.replacements.all_changes(before.replacements, (_, was, now) => {
    was is none and by_lead and now?.declared_by == tx.user_id
  })
}

pub fn takeovers_have_paths(before: State, after: State) -> Bool {
  after.takeovers.all_changes(before.takeovers, ((successor, predecessor), _, now) => {
    now is some(takeover)
      and changes.path_justifies_takeover(before, after, successor, predecessor, takeover.path)
  })
}

pub fn successors_inherit_days(before: State, after: State, today: DayNumber) -> Bool {
  after.takeovers.all_changes(before.takeovers, ((successor, predecessor), _, _) => {
    after.records.get(successor) is some(record)
      and record.tally.total() >= ledger.count_on(before, predecessor, today).total()
  })
}

pub fn successors_follow_nearest(
  before: State,
  after: State,
  taken_over: PredecessorsBySuccessor,
) -> Bool {
  after.holds.all_changes(before.holds, ((id, successor), was, _) => {
    if was is not none or not before.waivers.has(id) { return true }
    taken_over.get(successor) is some(predecessors)
      and changes.follows_nearest(before, id, predecessors)
  })
}

// ---- Excused days

pub fn saved_counts_stay(before: State, after: State) -> Bool {
  after.records.all_changes(before.records, (_, was, now) => {
    earlier = was else return true
    now is some(later) and later.tally.total() >= earlier.tally.total()
  })
}

// The other rule on days is `changes.counts_exactly`.

// ---- Results

pub fn machine_reports_results(before: State, after: State, tx: Tx) -> Bool {
  access.is_machine(tx)
    or after.records.all_changes(before.records, (_, was, now) => was?.history == now?.history)
}

// A new build that got an old number would have its failures taken for late results.
pub fn builds_stay_in_order(before: State, after: State) -> Bool {
  after.builds.all_changes(before.builds, (_, was, now) => {
    was is none and now == before.builds.size() and after.builds.size() == before.builds.size() + 1
  })
}

pub fn failures_stay(before: State, after: State) -> Bool {
  after.records.all_changes(before.records, (_, was, now) => {
    earlier = was else return true
    now is some(later) and changes.keeps_latest(earlier.history, later.history)
  })
}

pub fn passes_are_real(before: State, after: State) -> Bool {
  after.records.all_changes(before.records, (_, was, now) => {
    later = now else return true
    changes.passes_are_within(before.policy.tolerance, was, later)
  })
}

// ---- Forgetting, retiring and coming back

pub fn lead_forgets_and_machine_restores(before: State, after: State, tx: Tx) -> Bool {
  (by_lead, by_machine) = (access.is_lead(tx), access.is_machine(tx))
  after.records.all_changes(before.records, (_, was, now) => {
    is_forgotten = now?.is_forgotten == some(true)
    is_forgotten == (was?.is_forgotten == some(true))
      or if is_forgotten { by_lead } else { by_machine }
  })
}

pub fn forgotten_were_retired(before: State, after: State) -> Bool {
  after.records.all_changes(before.records, (_, was, now) => {
    later = now else return true
    not later.is_forgotten or was?.is_retired == some(true)
  })
}

pub fn forgotten_are_in_no_waiver(before: State, after: State) -> Bool {
  in_no_waiver = after.records.all_changes(before.records, (combination, _, now) => {
    now?.is_forgotten != some(true) or ledger.waivers_holding(after, combination).is_empty()
  })

  joins_no_waiver = after.holds.all_changes(before.holds, ((_, combination), _, now) => {
    now is none or not changes.is_forgotten(after, combination)
  })

  in_no_waiver and joins_no_waiver
}

pub fn retired_for_cause(
  before: State,
  after: State,
  taken_over: PredecessorsBySuccessor,
  tx: Tx,
) -> Bool {
  // A lead who's declaring a replacement retires only what that does.
  by_hand = access.is_lead(tx) and after.replacements.size() == before.replacements.size()
  overtaken = changes.overtaken(after, taken_over)
  after.records.all_changes(before.records, (combination, was, now) => {
    later = now else return true
    not later.is_retired
      or (was is some(earlier)
        and later.history.latest() == earlier.history.latest()
        and (earlier.is_retired or by_hand or overtaken.has(combination)))
  })
}

// Takeovers follow from coming back, so a result that's no news can't retire anything either.
pub fn back_for_cause(before: State, after: State) -> Bool {
  after.records.all_changes(before.records, (_, was, now) => {
    earlier = was else return true
    now is some(later) and changes.comes_back_for_cause(earlier, later)
  })
}

// ---- A waiver's terms, and how it ends

pub fn limits_stay(before: State, after: State) -> Bool {
  after.waivers.all_changes(before.waivers, (_, was, now) => {
    earlier = was else return true
    now is some(later) and later.terms.limit == earlier.terms.limit
  })
}

pub fn waivers_end_for_cause(before: State, after: State, today: DayNumber, tx: Tx) -> Bool {
  by_lead = access.is_lead(tx)
  after.waivers.all_changes(before.waivers, (_, was, now) => {
    later = now else return true
    match later.status {
      :open | :recovered => true  // The rules on holds see that all of it was trimmed.
      :expired => today >= later.terms.expires_on
      :withdrawn => by_lead or was?.owner == tx.user_id
    }
  })
}

pub fn ended_waivers_stay(before: State, after: State) -> Bool {
  after.waivers.all_old_rows(before.waivers, waiver => waiver.status is :open)
}

pub fn lead_grants_time(before: State, after: State, tx: Tx) -> Bool {
  access.is_lead(tx) or after.waivers.all_changes(before.waivers, (id, _, now) => {
    now is some(waiver) and not changes.grants_more_time(before, id, waiver)
  })
}

pub fn terms_are_granted(before: State, after: State, today: DayNumber) -> Bool {
  after.waivers.all_changes(before.waivers, (id, was, now) => {
    later = now else return true
    earlier = was else return changes.starts_fairly(before, later, today)
    changes.is_granted(before, after, id, earlier, later, today)
  })
}

// ---- Extensions

// Without this, a lead could ask in another's name, or edit another's request and approve that.
pub fn extensions_stay_as_asked(before: State, after: State, tx: Tx) -> Bool {
  after.extensions.all_changes(before.extensions, (_, was, now) => {
    later = now else return false
    earlier = was else return later.decision is :pending and later.requested_by == tx.user_id
    later == earlier or Extension { ..later, decision: :pending } == earlier
  })
}

pub fn another_lead_approves(before: State, after: State, tx: Tx) -> Bool {
  by_lead = access.is_lead(tx)
  after.extensions.all_changes(before.extensions, (_, was, now) => {
    request = now else return true
    was == now
      or request.decision is not :approved(_)
      or (by_lead and tx.user_id != request.requested_by)
  })
}

pub fn extensions_are_in_time(before: State, after: State, today: DayNumber) -> Bool {
  after.extensions.all_changes(before.extensions, (_, was, now) => {
    request = now else return true
    was == now
      or (before.waivers.get(request.waiver) is some(waiver) and waiver.status_on(today) is :open)
  })
}
