// The longer tests that `State.rules` makes of a change. Handlers don't call these, so that one
// slip can't get into both a route and its check.
import time { DayNumber }
import ./combination { Combination, Record }
import ./history { History }
import ./ledger
import ./policy { Score }
import ./state { State }
import ./tally { Tally }
import ./until { Until }
import ./waiver { Waiver, held_by }

// Whether the latest result is from a later build than it was, or else is no better.
pub fn keeps_latest(earlier: History, later: History) -> Bool {
  was = earlier.latest() else return true
  now = later.latest() else return false
  now.build > was.build
    or (now.build == was.build and now.score >= was.score and (was.passed or not now.passed))
}

// Whether it's still as retired and as forgotten as it was, or else has another latest result.
pub fn comes_back_for_cause(earlier: Record, later: Record) -> Bool {
  ((later.is_retired or not earlier.is_retired)
      and (later.is_forgotten or not earlier.is_forgotten))
    or later.history.latest() != earlier.history.latest()
}

// A pass that was saved earlier may have been judged by another tolerance.
pub fn passes_are_within(tolerance: Score, was: Record?, later: Record) -> Bool {
  later.history.outcomes.all(outcome => {
    not outcome.passed
      or outcome.score <= tolerance
      or (was is some(earlier) and earlier.history.outcomes.has(outcome))
  })
}

// Whether a combination that the waiver held is still there, or was trimmed, or was released as the
// waiver expired or was withdrawn, or has been forgotten, which is no recovery, or has moved to a
// part that's just been split from it.
pub fn is_accounted_for(before: State, after: State, id: Str, combination: Combination) -> Bool {
  match after.holds.get((id, combination)) {
    some(:held) | some(:trimmed) => true
    some(:released) => after.waivers.get(id)?.status is some(:expired) | some(:withdrawn)
    none if is_forgotten(after, combination) => {
      status = after.waivers.get(id)?.status
      status == before.waivers.get(id)?.status or status == some(:withdrawn)
    }
    none => ledger.waivers_holding(after, combination).any(part => {
      not before.waivers.has(part) and after.waivers.get(part)?.split_from == id
    })
  }
}

fn is_listed(state: State, combination: Combination) -> Bool {
  state.records.get(combination) is some(record) and not record.is_forgotten
}

pub fn is_forgotten(state: State, combination: Combination) -> Bool {
  state.records.get(combination) is some(record) and record.is_forgotten
}

// A waiver that's in force takes on only the successor of a combination that it holds, and not one
// that it has trimmed. A new one takes on any, but a part that's split off takes it from its
// source.
pub fn waiver_may_hold(
  before: State,
  after: State,
  id: Str,
  combination: Combination,
  today: DayNumber,
) -> Bool {
  if before.waivers.get(id) is some(existing) {
    return existing.status_on(today) is :open
      and not before.holds.has((id, combination))
      and held_a_predecessor(before, after, id, combination)
  }

  taker = after.waivers.get(id) else return false
  source = taker.split_from else return true
  before.holds.get((source, combination)) == some(:held)
    and not after.holds.has((source, combination))
}

fn held_a_predecessor(before: State, after: State, id: Str, successor: Combination) -> Bool {
  claim result == any predecessor: Combination {
    after.takeovers.row((successor, predecessor)) is not none
      and before.holds.row((id, predecessor)) == some(:held)
  }

  // `under` gives no other taker, but the proof doesn't know that.
  after.takeovers.all()
    .under(successor)
    .keys()
    .any(
      ((taker, predecessor)) => taker == successor
        and before.holds.get((id, predecessor)) == some(:held)
    )
}

// A new waiver has the free days at most, unless it's split from one in force, whose terms it
// keeps.
pub fn starts_fairly(before: State, new: Waiver, today: DayNumber) -> Bool {
  source_id = new.split_from else return new.terms.allowance <= before.policy.free_days
  source = before.waivers.get(source_id) else return false
  source.status_on(today) is :open
    and new.terms == source.terms
    and new.milestone == source.milestone
}

// Whether the waiver's terms are as they were, or are what its milestone's date or an extension
// that's just been approved gives it. Neither can revive a waiver whose day has come.
pub fn is_granted(
  before: State,
  after: State,
  id: Str,
  earlier: Waiver,
  later: Waiver,
  today: DayNumber,
) -> Bool {
  if later.terms == earlier.terms and later.milestone == earlier.milestone { return true }
  if earlier.status_on(today) is not :open { return false }

  follows = earlier.milestone is some(name) and ends_at_milestone(after, later, name)
  if follows and later.terms.allowance == earlier.terms.allowance { return true }

  later.terms.allowance <= before.policy.max_days
    and before.extensions.all_with_key(it => it.pending_for, id).keys().any(asked => {
      after.extensions.get(asked) is some(extension)
        and extension.decision is :approved(_)
        and ends_at(after, later, extension.until)
    })
}

fn ends_at(state: State, waiver: Waiver, until: Until) -> Bool {
  match until {
    :date(date) => waiver.milestone is none and waiver.terms.expires_on == date.day_number()
    :milestone(name) => ends_at_milestone(state, waiver, name)
  }
}

fn ends_at_milestone(state: State, waiver: Waiver, name: Str) -> Bool {
  waiver.milestone == name
    and state.milestones.get(name) is some(milestone)
    and waiver.terms.expires_on == milestone.date.day_number()
}

// Compares a waiver with what it was, or with the one that it's split from, or else with the
// policy.
pub fn grants_more_time(before: State, id: Str, waiver: Waiver) -> Bool {
  source = before.waivers.get(id) else before.waivers.get(waiver.split_from else id)
  earlier = source else return waiver.terms.allowance > before.policy.free_days
  waiver.terms.expires_on > earlier.terms.expires_on
    or waiver.terms.allowance > earlier.terms.allowance
}

// Whether the path leads from the successor back to the predecessor, past no other combination that
// was listed, and either the successor is newly listed or the path's first replacement is new.
pub fn path_justifies_takeover(
  before: State,
  after: State,
  successor: Combination,
  predecessor: Combination,
  path: [Text],
) -> Bool {
  var reached = successor
  for at, id in path {
    if at > 0 and is_listed(before, reached) { return false }
    declared = after.replacements.get(id) else return false
    if declared.gpu is some(gpu) and gpu != reached.gpu { return false }
    edit name = if declared.field is :driver { reached.driver } else { reached.scene }
    if name != declared.to { return false }
    name = declared.from
  }

  first = path.first() else return false
  not (before.replacements.has(first) and is_listed(before, successor))
    and successor != predecessor
    and is_listed(after, successor)
    and before.records.has(predecessor)
    and reached == predecessor
}

// A predecessor, and how many replacements away it is.
pub data PredecessorDistance { predecessor: Combination, distance: Int }

// Each combination that takes over in a change, with those that it takes over from.
pub type PredecessorsBySuccessor = Map<Combination, List<PredecessorDistance>>

pub fn new_predecessors(before: State, after: State) -> PredecessorsBySuccessor {
  var found = PredecessorsBySuccessor()
  _ = after.takeovers.all_changes(before.takeovers, ((successor, predecessor), _, now) => {
    if now is some(takeover) {
      found.get_or_insert(successor, [])
        .push(PredecessorDistance { predecessor, distance: takeover.path.size })
    }

    true
  })

  found
}

// Whether the waiver held one of the nearest of these, and had trimmed none of the nearest. Those
// that were forgotten are left out.
pub fn follows_nearest(before: State, id: Str, predecessors: [PredecessorDistance]) -> Bool {
  listed = predecessors.filter(it => is_listed(before, it.predecessor))
  fewest = listed.map(it => it.distance).min()
  holds =
    listed.filter(it => it.distance == fewest).map(it => before.holds.get((id, it.predecessor)))
  holds.has(some(:held)) and not holds.has(some(:trimmed))
}

// Each combination that's taken over in this change by one that has a result from a later build.
pub fn overtaken(after: State, taken_over: PredecessorsBySuccessor) -> Set<Combination> {
  var found = Set<Combination>()
  for successor, predecessors in taken_over {
    newest = latest_build(after, successor) else continue
    for it in predecessors {
      if latest_build(after, it.predecessor) is some(build) and build < newest {
        found.add(it.predecessor)
      }
    }
  }

  found
}

fn latest_build(state: State, combination: Combination) -> Int? {
  (try state.records.get(combination)).history.latest()?.build
}

// The days since a count was saved are worked out from the current score and waivers. This catches
// a change that edits those without `ledger.settle`, or that settles halfway through its edits.
pub fn counts_exactly(
  before: State,
  after: State,
  taken_over: PredecessorsBySuccessor,
  today: DayNumber,
) -> Bool {
  var touched = touched_combinations(before, after, today)
  touched.extend(taken_over.keys())
  touched.all(combination => {
    earlier = before.records.get(combination) else Record { tally: Tally(today) }
    later = after.records.get(combination) else return false

    // A count that was dated later would stand still until then.
    if later.tally != earlier.tally and later.tally.day != today { return false }

    terms = ledger.terms_of(after, ledger.waivers_holding(after, combination))
    now = later.tally_on(today, terms)
    is_excused = later.is_failing() and later.blocking_reason(today, terms) is none

    // Its own count before the change, and those that it takes over.
    var counts: List<Tally> = [ledger.tally_on(before, combination, earlier, today)]
    if taken_over.get(combination) is some(predecessors) {
      counts += predecessors.map(it => ledger.count_on(before, it.predecessor, today))
    }

    counts.map(was => was.days_before).max() == now.days_before
      and now.counts_day == (is_excused or counts.any(was => was.counts_day))
  })
}

fn touched_combinations(before: State, after: State, today: DayNumber) -> Set<Combination> {
  var touched = Set<Combination>()
  _ = after.records.all_changes(before.records, (combination, _, _) => {
    touched.add(combination)
    true
  })

  _ = after.holds.all_changes(before.holds, ((_, combination), _, _) => {
    touched.add(combination)
    true
  })

  _ = after.waivers.all_changes(before.waivers, (id, was, now) => {
    is_alike = was is some(earlier)
      and now is some(later)
      and earlier.terms.is_same_through(later.terms, today)
    if not is_alike { touched.extend(held_by(after, id)) }
    true
  })

  touched
}
