// Waivers, and the combinations that they hold.
import error
import json { Json }
import time { Date, DayNumber }
import server/saved_state { Tx }
import server/store
import ./combination { Combination }
import ./ledger
import ./state { State }
import ./terms { Terms }

const max_open_waivers = 5_000
const max_overlap = 10

pub type Title = Text where 1 <= it.char_count() <= 200
pub type Choice = List<Combination> where 1 <= it.size <= 1_000

pub type Status = open | expired | withdrawn | recovered
pub Status is Json

pub data Waiver {
  title: Title,
  owner: Text,
  terms: Terms,
  milestone: Text?,  // If it has one, its expiry follows that date.
  status: Status = :open,
  split_from: Text? = none,
}

// A waiver ends when its day comes, even if that hasn't been saved yet.
pub fn Waiver.status_on(self, day: DayNumber) -> Status {
  if @status is :open and day >= @terms.expires_on { :expired } else { @status }
}

pub data WaiverIndexes { status: store.Index<Text>, expires: store.Due, follows: store.Index<Text> }

pub WaiverIndexes is store.Indexes<Text, Waiver> {
  fn add_keys(edit self, _id: Text, waiver: Waiver) {
    @status.add(waiver.status.name)
    if waiver.status is :open {
      @expires.add(Date.from_day_number(waiver.terms.expires_on).start_of_day())
      if waiver.milestone is some(name) { @follows.add(name) }
    }
  }
}

// One combination's place in one waiver. It's trimmed if the test recovers, and otherwise released
// when the waiver ends.
pub type Hold = held | trimmed | released
pub Hold is Json

pub data HoldIndexes { held: store.Index<Combination>, held_by: store.Index<Text> }

pub HoldIndexes is store.Indexes<(Text, Combination), Hold> {
  fn add_keys(edit self, key: (Text, Combination), hold: Hold) {
    if hold is :held {
      @held.add(key.1)
      @held_by.add(key.0)
    }
  }
}

pub fn open(edit state: State, id: Str, waiver: Waiver, chosen: [Combination], today: DayNumber) {
  ledger.check_listed(state, chosen)
  insert(edit state, id, waiver)
  ledger.settle(edit state, chosen, today)
  for at, combination in chosen {
    invariant every key: (Text, Combination) {
      state.holds.row(key) == (old state).holds.row(key)
        or (key.0 == id and state.holds.row(key) == some(:held))
    }

    state.holds.put((id, combination), :held)
    if state.holds.count_by(it => it.held, combination) > max_overlap {
      fail error.conflict("combinations[{at}] is in {max_overlap} waivers already", code: "quota")
    }
  }
}

fn insert(edit state: State, id: Str, waiver: Waiver) {
  if state.waivers.count_by(it => it.status, Status.open.name) >= max_open_waivers {
    fail error.conflict("there may be {max_open_waivers} open waivers at most", code: "quota")
  }

  state.waivers.insert(id, waiver)
}

pub fn is_open(state: State, id: Str, today: DayNumber) -> Bool {
  state.waivers.read(id, waiver => waiver.status_on(today)) == some(:open)
}

// Fails unless there's such a waiver, and it's still in force.
pub fn find_open(state: State, id: Str, today: DayNumber) -> Waiver {
  waiver = error.found(state.waivers.get(id))
  if waiver.status_on(today) is not :open {
    fail error.conflict("the waiver has ended", code: "waiver_ended")
  }

  waiver
}

pub fn held_by(state: State, id: Str) -> List<Combination> {
  claim every key: Combination {
    result.has(key) == (state.holds.row((id, key)) == some(:held))
  }

  state.holds.all_with_key(it => it.held_by, id).keys().map(((_, combination)) => combination)
}

// Moves some of a waiver's combinations to a new one. The terms stay the same, so no count changes.
pub fn split(edit state: State, id: Str, new_id: Str, title: Title, moved: [Combination]) {
  original = error.found(state.waivers.get(id))
  for at, combination in moved {
    if state.holds.get((id, combination)) != some(:held) {
      fail error.conflict("the waiver doesn't hold combinations[{at}]", code: "not_held")
    }
  }

  insert(edit state, new_id, Waiver { ..original, title, split_from: id })
  for combination in moved {
    invariant every key: (Text, Combination) {
      state.holds.row(key) == (old state).holds.row(key)
        or ((key.0 == id or key.0 == new_id)
          and (old state).holds.row((id, key.1)) == some(:held)
          and state.holds.row((id, key.1)) is none
          and state.holds.row((new_id, key.1)) == some(:held))
    }

    state.holds.remove((id, combination))
    state.holds.put((new_id, combination), :held)
  }

  if state.holds.count_by(it => it.held_by, id) == 0 {
    fail error.conflict("a split has to leave a combination behind", code: "nothing_left")
  }
}

// Gives a milestone's waivers its new date. Those that have expired stay so.
pub fn follow_milestone(edit state: State, name: Str, expires_on: DayNumber, today: DayNumber) {
  require expires_on > today  // So only days to come are affected, and no count needs settling.

  for id in state.waivers.all_with_key(it => it.follows, name).keys() {
    invariant every key: Text {
      identical(state.waivers.row(key), (old state).waivers.row(key))
        or ((old state).waivers.row(key) is some(was)
          and was.milestone == name
          and was.status_on(today) is :open
          and identical(
            state.waivers.row(key),
            some(Waiver { ..was, terms: Terms { ..was.terms, expires_on } }),
          ))
    }

    _ = state.waivers.update(id, waiver => {
      if waiver.status_on(today) is :open { waiver.terms.expires_on = expires_on }
    })
  }
}

pub fn close(edit state: State, id: Str, ending: Status, today: DayNumber) {
  require state.waivers.has(id)
  claim state.holds.rows_with(it => it.held_by, id).size() == 0

  held = held_by(state, id)
  ledger.settle(edit state, held, today)
  for at, combination in held {
    invariant every key: (Text, Combination) {
      state.holds.row(key)
        == if key.0 == id and held[..at].has(key.1) {
          some(:released)
        } else {
          (old state).holds.row(key)
        }
    }

    invariant trims_only_recovered(old state, state)

    state.holds.put((id, combination), :released)
  }

  // These lead the prover from the rows to the index, which is otherwise a long search.
  prove every combination: Combination { state.holds.row((id, combination)) != some(:held) }
  prove every key: (Text, Combination) { not state.holds.rows_with(it => it.held_by, id).has(key) }

  _ = state.waivers.update(id, waiver => { waiver.status = ending })
}

// A waiver stops excusing on time whether or not this has run. Saving that makes it final, even if
// the clock is set back.
pub fn expire(edit state: State, edit tx: Tx, id: Str) {
  close(edit state, id, :expired, ledger.day_of(tx.now))
}

// Takes each candidate out of its waivers if it has the run of passes that the policy requires.
// Returns those that some waiver lost. Their counts have to be settled.
pub fn trim(edit state: State, candidates: [Combination], today: DayNumber) -> List<Combination> {
  claim trims_only_recovered(old state, state)
  claim only_trims(old state, state)

  var trimmed = Set<Combination>()
  for combination in candidates {
    invariant only_trims(old state, state)

    history = ledger.record_of(state, combination).history
    if not history.has_recovered(state.policy.passes_to_trim) { continue }

    for id in ledger.waivers_holding(state, combination) {
      invariant trims_only_recovered(old state, state)
      invariant only_trims(old state, state)

      if not is_open(state, id, today) { continue }
      state.holds.put((id, combination), :trimmed)
      trimmed.add(combination)
      if state.holds.count_by(it => it.held_by, id) == 0 {
        _ = state.waivers.update(id, waiver => { waiver.status = :recovered })
      }
    }
  }

  trimmed.keys()
}

spec fn trims_only_recovered(before: State, after: State) -> Bool {
  every key: (Text, Combination) {
    if after.holds.row(key) == some(:trimmed) and before.holds.row(key) != some(:trimmed) {
      after.records.row(key.1) is some(record)
        and record.history.has_recovered(after.policy.passes_to_trim)
    }
  }
}

// No hold has changed except by being trimmed, and no waiver except by recovering, with nothing
// left.
spec fn only_trims(before: State, after: State) -> Bool {
  (every key: (Text, Combination) {
    after.holds.row(key) == before.holds.row(key) or after.holds.row(key) == some(:trimmed)
  })
    and (every id: Text {
      identical(after.waivers.row(id), before.waivers.row(id))
        or (after.holds.rows_with(it => it.held_by, id).size() == 0
          and before.waivers.row(id) is some(was)
          and identical(after.waivers.row(id), some(Waiver { ..was, status: :recovered })))
    })
}
