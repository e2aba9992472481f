// The longer tests that `State.rules` makes of a change. Handlers don't call these, so that one
// slip can't get into both a route and its check.
import time { DayNumber }
import ./combination { Combination, Record }
import ./ledger
import ./state { State }
import ./tally { Tally }
import ./waiver { Waiver, held_by }

// Whether a combination that the waiver held is still there, or was trimmed, or was released as the
// waiver expired or was withdrawn, or has moved to a part that's just been split from it.
pub fn is_accounted_for(before: State, after: State, id: Str, combination: Combination) -> Bool {
  match after.holds.get((id, combination)) {
    some(:held) | some(:trimmed) => true
    some(:released) => after.waivers.get(id)?.status is some(:expired) | some(:withdrawn)
    none => ledger.waivers_holding(after, combination).any(part => {
      not before.waivers.has(part) and after.waivers.get(part)?.split_from == id
    })
  }
}

// Compares a waiver with what it was, or with the one that it's split from, or else with the
// policy.
pub fn grants_more_time(before: State, id: Str, waiver: Waiver) -> Bool {
  source = before.waivers.get(id) else before.waivers.get(waiver.split_from else id)
  earlier = source else return waiver.terms.allowance > before.policy.free_days
  waiver.terms.expires_on > earlier.terms.expires_on
    or waiver.terms.allowance > earlier.terms.allowance
}

// The days since a count was saved are worked out from the current score and waivers. This catches
// a change that edits those without `ledger.settle`, or that settles halfway through its edits.
pub fn counts_exactly(before: State, after: State, today: DayNumber) -> Bool {
  touched_combinations(before, after, today).all(combination => {
    earlier = before.records.get(combination) else Record { tally: Tally(today) }
    later = after.records.get(combination) else return false

    // A count that was dated later would stand still until then.
    if later.tally != earlier.tally and later.tally.day != today { return false }

    terms = ledger.terms_of(after, ledger.waivers_holding(after, combination))
    (was, now) =
      (ledger.tally_on(before, combination, earlier, today), later.tally_on(today, terms))
    is_excused = later.is_failing() and later.blocking_reason(today, terms) is none
    now.days_before == was.days_before and now.counts_day == (was.counts_day or is_excused)
  })
}

fn touched_combinations(before: State, after: State, today: DayNumber) -> Set<Combination> {
  var touched = Set<Combination>()
  _ = after.records.all_changes(before.records, (combination, _, _) => {
    touched.add(combination)
    true
  })

  _ = after.holds.all_changes(before.holds, ((_, combination), _, _) => {
    touched.add(combination)
    true
  })

  _ = after.waivers.all_changes(before.waivers, (id, was, now) => {
    is_alike = was is some(earlier)
      and now is some(later)
      and earlier.terms.is_same_through(later.terms, today)
    if not is_alike { touched.extend(held_by(after, id)) }
    true
  })

  touched
}
