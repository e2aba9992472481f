// Joins each combination's record to the waivers that hold it.
import error
import time { DayNumber }
import ./combination { Combination, Record }
import ./history { History, Outcome }
import ./state { State }
import ./tally { Tally }
import ./terms { Terms }

// Days are UTC's.
pub fn day_of(moment: Moment) -> DayNumber { time.date(moment).day_number() }

pub fn waivers_holding(state: State, combination: Combination) -> List<Text> {
  claim every id: Text {
    result.has(id) == (state.holds.row((id, combination)) == some(:held))
  }

  state.holds.all_with_key(it => it.held, combination).keys().map(((id, _)) => id)
}

pub fn terms_of(state: State, ids: [Text]) -> List<Terms> {
  claim result.size == ids.size
  claim every at, id in ids {
    state.waivers.row(id) is some(waiver) and identical(result[at], waiver.terms)
  }

  ids.map(id => state.waivers.read(id, waiver => waiver.terms) else panic("a hold has its waiver"))
}

pub fn record_of(state: State, combination: Combination) -> Record {
  state.records.get(combination) else panic("a combination that has been reported keeps its record")
}

// Whether a build has reported the combination, and it hasn't been forgotten since.
pub fn is_listed(state: State, combination: Combination) -> Bool {
  state.records.read(combination, record => record.is_forgotten) == some(false)
}

// Fails unless each of these is listed, so that a misspelling doesn't go unnoticed.
pub fn check_listed(state: State, chosen: [Combination]) {
  if chosen.find_where(combination => not is_listed(state, combination)) is some(at) {
    fail error.conflict("no build has reported combinations[{at}]", code: "unknown_combination")
  }
}

// Saves the days that these combinations have been excused so far. Call this before changing their
// scores, their waivers or those waivers' terms, or the change would apply to the past as well.
pub fn settle(edit state: State, chosen: [Combination], today: DayNumber) {
  for combination in chosen {
    invariant only_counts_or_retires(old state, state)

    var record = state.records.get(combination) else continue
    record.tally = tally_on(state, combination, record, today)
    state.records.put(combination, record)
  }
}

// Saves a result, and returns the combination's history with it. Its count has to be settled.
// Only a change to its latest result brings back one that's retired or forgotten.
pub fn add_outcome(
  edit state: State,
  combination: Combination,
  outcome: Outcome,
  today: DayNumber,
) -> History {
  var record = state.records.get(combination) else Record { tally: Tally(today) }
  latest = record.history.latest()
  record.history.record(outcome)
  if record.history.latest() != latest {
    record.is_forgotten = false
    record.is_retired = false
  }

  state.records.put(combination, record)
  record.history
}

pub fn retire(edit state: State, chosen: [Combination], today: DayNumber) {
  settle(edit state, chosen, today)
  for combination in chosen {
    invariant only_counts_or_retires(old state, state)

    _ = state.records.update(combination, record => { record.is_retired = true })
  }
}

pub fn tally_on(state: State, combination: Combination, record: Record, day: DayNumber) -> Tally {
  record.tally_on(day, terms_of(state, waivers_holding(state, combination)))
}

// A combination that hasn't been reported has had no days.
pub fn count_on(state: State, combination: Combination, day: DayNumber) -> Tally {
  record = state.records.get(combination) else return Tally(day)
  tally_on(state, combination, record, day)
}

// All that may have happened to the records is that counts have grown and combinations have been
// retired. That's true of settling, retiring and taking over.
pub spec fn only_counts_or_retires(before: State, after: State) -> Bool {
  loses_nothing(before, after)
    and keeps_histories(before, after)
    and brings_nothing_back(before, after)
}

// The half of that which is also true of saving results. The other half isn't, since a result
// changes a history, and may bring a combination back.
pub spec fn loses_nothing(before: State, after: State) -> Bool {
  keeps_counts(before, after) and forgets_nothing(before, after)
}

// Every combination still has its record, and a count that's at least what it was.
spec fn keeps_counts(before: State, after: State) -> Bool {
  every key: Combination {
    if before.records.row(key) is some(earlier) {
      after.records.row(key) is some(later) and later.tally.total() >= earlier.tally.total()
    }
  }
}

spec fn keeps_histories(before: State, after: State) -> Bool {
  every key: Combination {
    identical(after.records.row(key)?.history, before.records.row(key)?.history)
  }
}

spec fn forgets_nothing(before: State, after: State) -> Bool {
  every key: Combination {
    if after.records.row(key) is some(later) and later.is_forgotten {
      before.records.row(key) is some(earlier) and earlier.is_forgotten
    }
  }
}

spec fn brings_nothing_back(before: State, after: State) -> Bool {
  every key: Combination {
    if before.records.row(key) is some(earlier) and after.records.row(key) is some(later) {
      (later.is_retired or not earlier.is_retired)
        and (later.is_forgotten or not earlier.is_forgotten)
    }
  }
}
