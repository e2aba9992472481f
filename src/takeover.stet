// A combination takes over from its predecessors, which are those that replacements lead back to.
import time { DayNumber }
import ./combination { Combination }
import ./ledger
import ./replacements { Replacement }
import ./state { State }
import ./waiver

pub data Takeover {
  // The ids of the replacements that lead from a successor back to a predecessor, in that order.
  // It's saved so that `State.rules` can check a takeover without searching again.
  path: List<Text>,

  // The rules only see a row that changes, and a forgotten successor may come back by the same
  // path.
  times: Int = 1,
}

data Handover { successor: Combination, predecessor: Combination, path: List<Text> }

// Has each combination that a batch adds, or brings back from being forgotten, take over from all
// its predecessors. `before` is the state that the request found, and `state` has the batch's
// results.
pub fn after_batch(before: State, edit state: State, added: [Combination], today: DayNumber) {
  handovers = added.flat_map(successor => search(before, successor, steps_back(before, successor)))
  hand_over(before, edit state, handovers, today)
}

// Has each listed combination take over from the predecessors that a replacement leads back to.
// `before` is the state that the request found, and `state` has the replacement. Returns how many
// took over.
pub fn after_declaring(
  before: State,
  edit state: State,
  id: Str,
  declared: Replacement,
  today: DayNumber,
) -> Int {
  var handovers = List<Handover>(), successors = 0
  for row in before.records.all() {
    successor = row.key()
    reaches = declared.back_from(successor) else continue
    if row.value().is_forgotten { continue }
    found = search(state, successor, [Step { replacement: id, reaches }])
    if not found.is_empty() { successors += 1 }
    handovers += found
  }

  hand_over(before, edit state, handovers, today)
  successors
}

// One replacement, followed back. `previous` is the position of the step that led to it.
data Step { replacement: Text, reaches: Combination, previous: Int? = none }

fn steps_back(state: State, combination: Combination, previous: Int? = none) -> List<Step> {
  replacements.leading_from(state, combination)
    .map(((replacement, reaches)) => Step { replacement, reaches, previous })
}

// Goes on from these first steps, stopping at each combination that's listed. One that's forgotten
// is a predecessor too, as it has days of its own. But it's been handed none since, so the search
// goes on past it.
fn search(state: State, successor: Combination, take steps: List<Step>) -> List<Handover> {
  var found = List<Handover>(), seen = Set.of([successor]), at = 0
  while at < steps.size {
    reached = steps[at].reaches
    if seen.add(reached) {
      if state.records.has(reached) {
        found.push(Handover { successor, predecessor: reached, path: path_to(steps, at) })
      }

      if not ledger.is_listed(state, reached) { steps += steps_back(state, reached, at) }
    }

    at += 1
  }

  found
}

fn path_to(steps: [Step], last: Int) -> List<Text> {
  var path = List<Text>(), next: Int? = last
  while next is some(at) {
    path.push(steps[at].replacement)
    next = steps[at].previous
  }

  path.reversed()
}

fn hand_over(before: State, edit state: State, handovers: [Handover], today: DayNumber) {
  // **Nothing as new as its successor is retired,** and nothing but a predecessor.
  claim every key: Combination {
    if is_retired(state, key) and not is_retired(old state, key) {
      any handover in handovers {
        handover.predecessor == key and has_later_result(old state, handover.successor, key)
      }
    }
  }

  claim only_hands_over(before, old state, state, today)

  // Both of these settle, which mustn't happen once a count or a hold has changed.
  ledger.settle(edit state, handovers.map(handover => handover.successor), today)
  outdated = handovers.filter(handover => handover.retires(state))
  ledger.retire(edit state, outdated.map(handover => handover.predecessor), today)

  spec retired = state
  for handover in handovers {
    invariant only_hands_over(before, old state, state, today)
    invariant every key: Combination { is_retired(state, key) == is_retired(retired, key) }

    inherit(before, edit state, handover, today)
  }
}

// Whether the predecessor is still tested, though its successor has a result from a later build.
fn Handover.retires(self, state: State) -> Bool {
  record = ledger.record_of(state, @predecessor)
  not record.is_retired and record.history.ends_before(ledger.record_of(state, @successor).history)
}

// Days and waivers come from `before`, so the order of a request's handovers makes no difference.
// The successor's count has to be settled.
fn inherit(before: State, edit state: State, handover: Handover, today: DayNumber) {
  claim only_hands_over(before, old state, state, today)

  Handover { successor, predecessor, path } = handover
  times = (before.takeovers.get((successor, predecessor))?.times else 0) + 1
  state.takeovers.put((successor, predecessor), Takeover { path, times })

  var record = ledger.record_of(state, successor)
  record.tally = record.tally.merged(ledger.count_on(before, predecessor, today))
  state.records.put(successor, record)

  for id in ledger.waivers_holding(before, predecessor) {
    invariant every key: (Text, Combination) {
      state.holds.row(key) == (old state).holds.row(key) or has_joined(before, state, key, today)
    }

    // One that was trimmed from the waiver still has its row, and stays out.
    if waiver.is_open(before, id, today) and not before.holds.has((id, successor)) {
      state.holds.put((id, successor), :held)
    }
  }
}

spec fn is_retired(state: State, key: Combination) -> Bool {
  state.records.row(key) is some(record) and record.is_retired
}

spec fn has_later_result(state: State, one: Combination, other: Combination) -> Bool {
  state.records.row(one) is some(newer)
    and state.records.row(other) is some(older)
    and newer.history.outcomes.first() is some(later)
    and older.history.outcomes.first() is some(earlier)
    and later.build > earlier.build
}

// Between `start` and `end`, no result has changed, no count has fallen and nothing is forgotten.
// Each new takeover has its predecessor's days, and each new hold comes from a takeover.
spec fn only_hands_over(before: State, start: State, end: State, today: DayNumber) -> Bool {
  ledger.keeps_counts(start, end)
    and ledger.keeps_histories(start, end)
    and ledger.forgets_nothing(start, end)
    and (every pair: (Combination, Combination) {
      end.takeovers.row(pair) == start.takeovers.row(pair)
        or (end.takeovers.row(pair) is not none
          and end.records.row(pair.0) is some(record)
          and record.tally.total() >= ledger.count_on(before, pair.1, today).total())
    })
    and (every key: (Text, Combination) {
      end.holds.row(key) == start.holds.row(key) or has_joined(before, end, key, today)
    })
}

spec fn has_joined(
  before: State,
  after: State,
  key: (Text, Combination),
  today: DayNumber,
) -> Bool {
  after.holds.row(key) == some(:held)
    and before.holds.row(key) is none
    and before.waivers.row(key.0) is some(joined)
    and joined.status_on(today) is :open
    and any predecessor: Combination {
      after.takeovers.row((key.1, predecessor)) is not none
        and before.holds.row((key.0, predecessor)) == some(:held)
    }
}

// Every combination that this one has taken over from, in order.
pub fn replaced_by(state: State, successor: Combination) -> List<Combination> {
  state.takeovers.all().under(successor).keys().map(((_, predecessor)) => predecessor)
}
