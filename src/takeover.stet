// A combination takes over from its predecessors, which are those that replacements lead back to.
import time { DayNumber }
import ./combination { Combination }
import ./ledger
import ./replacements { Replacement }
import ./state { State }
import ./waiver

// The row that's saved once a successor has taken over from a predecessor.
pub data Takeover {
  // The ids of the replacements that lead from a successor back to a predecessor, in that order.
  // It's saved so that `State.rules` can check a takeover without searching again.
  path: List<Text>,

  // The rules only see a row that changes, and a forgotten successor may come back by the same
  // path.
  times: Int = 1,
}

// `path` is one of the shortest.
data Predecessor { combination: Combination, path: List<Text> }

// A combination that's about to take over, with all that it takes over from in this request.
data Successor { combination: Combination, predecessors: List<Predecessor> }

// Has each combination that a batch adds, or brings back from being forgotten, take over from all
// its predecessors. `before` is the state that the request found, and `state` has the batch's
// results.
pub fn after_batch(before: State, edit state: State, added: [Combination], today: DayNumber) {
  successors = added.filter_map(it => search(before, it, steps_back(before, it)))
  hand_over(before, edit state, successors, today)
}

// Has each listed combination take over from the predecessors that a replacement leads back to.
// `before` is the state that the request found, and `state` has the replacement. Returns how many
// took over.
pub fn after_declaring(
  before: State,
  edit state: State,
  id: Str,
  declared: Replacement,
  today: DayNumber,
) -> Int {
  var successors = List<Successor>()
  for row in before.records.all() {
    combination = row.key()
    reaches = declared.back_from(combination) else continue
    if row.value().is_forgotten { continue }
    successors.push(search(state, combination, [Step { replacement: id, reaches }]) else continue)
  }

  hand_over(before, edit state, successors, today)
  successors.size
}

// One replacement, followed back. `previous` is the position of the step that led to it.
data Step { replacement: Text, reaches: Combination, previous: Int? = none }

fn steps_back(state: State, combination: Combination, previous: Int? = none) -> List<Step> {
  replacements.leading_from(state, combination)
    .map(((replacement, reaches)) => Step { replacement, reaches, previous })
}

// Goes on from these first steps, stopping at each combination that's listed. One that's forgotten
// is a predecessor too, as it has days of its own. But it's been handed none since, so the search
// goes on past it. Returns none if there are no predecessors.
fn search(state: State, successor: Combination, take steps: List<Step>) -> Successor? {
  var found = List<Predecessor>(), seen = Set.of([successor]), at = 0
  while at < steps.size {
    reached = steps[at].reaches
    if seen.add(reached) {
      if state.records.has(reached) {
        found.push(Predecessor { combination: reached, path: path_to(steps, at) })
      }

      if not ledger.is_listed(state, reached) { steps += steps_back(state, reached, at) }
    }

    at += 1
  }

  if found.is_empty() { none } else { Successor { combination: successor, predecessors: found } }
}

fn path_to(steps: [Step], last: Int) -> List<Text> {
  var path = List<Text>(), next: Int? = last
  while next is some(at) {
    path.push(steps[at].replacement)
    next = steps[at].previous
  }

  path.reversed()
}

fn hand_over(before: State, edit state: State, successors: [Successor], today: DayNumber) {
  // **Nothing as new as its successor is retired,** and nothing but a predecessor.
  claim every key: Combination {
    if is_retired(state, key) and not is_retired(old state, key) {
      any successor in successors { successor.is_overtaken(old state, key) }
    }
  }

  claim only_hands_over(before, old state, state, today)

  // Both of these settle, which mustn't happen once a count or a hold has changed.
  ledger.settle(edit state, successors.map(successor => successor.combination), today)
  overtaken = successors.flat_map(successor => successor.overtaken(state))
  ledger.retire(edit state, overtaken, today)

  for successor in successors {
    invariant only_hands_over(before, old state, state, today)

    inherit(before, edit state, successor, today)
  }
}

// The predecessors that are still tested, though their successor has a result from a later build.
fn Successor.overtaken(self, state: State) -> List<Combination> {
  claim every key in result { @is_overtaken(state, key) }

  newer = ledger.record_of(state, @combination).history
  @predecessors.map(predecessor => predecessor.combination).filter(predecessor => {
    record = ledger.record_of(state, predecessor)
    not record.is_retired and record.history.ends_before(newer)
  })
}

// Days and waivers come from `before`, so the order of a request's successors makes no difference.
// The successor's count has to be settled.
fn inherit(before: State, edit state: State, successor: Successor, today: DayNumber) {
  claim only_hands_over(before, old state, state, today)
  claim every key: Combination { is_retired(state, key) == is_retired(old state, key) }

  // **It joins just the waivers that its nearest predecessors hand on,** and loses none.
  claim every key: (Text, Combination) {
    state.holds.row(key)
      == if successor.joins(before, key, today) { some(:held) } else { (old state).holds.row(key) }
  }

  for at, predecessor in successor.predecessors {
    invariant every done in successor.predecessors[..at] {
      state.takeovers.row((successor.combination, done.combination)) is not none
    }

    inherit_days(before, edit state, successor.combination, predecessor, today)
  }

  ids = successor.waivers(before)
  for at, id in ids {
    invariant every key: (Text, Combination) {
      state.holds.row(key)
        == if successor.joins(before, key, today) and ids[..at].has(key.0) {
          some(:held)
        } else {
          (old state).holds.row(key)
        }
    }

    // One that was trimmed from the waiver still has its row, and stays out.
    if waiver.is_open(before, id, today) and not before.holds.has((id, successor.combination)) {
      state.holds.put((id, successor.combination), :held)
    }
  }
}

fn inherit_days(
  before: State,
  edit state: State,
  successor: Combination,
  predecessor: Predecessor,
  today: DayNumber,
) {
  pair = (successor, predecessor.combination)
  times = (before.takeovers.get(pair)?.times else 0) + 1
  state.takeovers.put(pair, Takeover { path: predecessor.path, times })

  var record = ledger.record_of(state, successor)
  record.tally = record.tally.merged(ledger.count_on(before, predecessor.combination, today))
  state.records.put(successor, record)
}

// The waivers that hold one of the nearest predecessors, and have trimmed none of them. One that's
// further back may still be held for a defect that has been fixed since.
fn Successor.waivers(self, state: State) -> List<Text> {
  claim every id: Text { result.has(id) == @hands_on(state, id) }

  nearest = @nearest(state)
  var holding = Set<Text>()
  for at, combination in nearest {
    invariant every id: Text {
      holding.has(id) == any done in nearest[..at] { state.holds.row((id, done)) == some(:held) }
    }

    holding.extend(ledger.waivers_holding(state, combination))
  }

  holding.keys().filter(id => not nearest.any(it => state.holds.get((id, it)) == some(:trimmed)))
}

// Of the predecessors that aren't forgotten, those that are the fewest replacements away.
fn Successor.nearest(self, state: State) -> List<Combination> {
  claim every key: Combination { result.has(key) == @is_nearest(state, key) }

  listed = @predecessors.filter(predecessor => ledger.is_listed(state, predecessor.combination))
  closest = listed.min_by(predecessor => predecessor.path.size) else return []
  prove every other in @predecessors {
    if is_listed(state, other.combination) { closest.path.size <= other.path.size }
  }

  nearest = listed.filter(predecessor => predecessor.path.size == closest.path.size)
  prove every one in nearest { @predecessors.has(one) and is_listed(state, one.combination) }

  nearest.map(predecessor => predecessor.combination)
}

spec fn Successor.is_nearest(self, state: State, key: Combination) -> Bool {
  is_listed(state, key) and any one in @predecessors {
    one.combination == key and every other in @predecessors {
      if is_listed(state, other.combination) { one.path.size <= other.path.size }
    }
  }
}

spec fn Successor.hands_on(self, state: State, id: Text) -> Bool {
  (any key: Combination {
    @is_nearest(state, key) and state.holds.row((id, key)) == some(:held)
  })
    and not any key: Combination {
      @is_nearest(state, key) and state.holds.row((id, key)) == some(:trimmed)
    }
}

spec fn Successor.joins(self, before: State, key: (Text, Combination), today: DayNumber) -> Bool {
  key.1 == @combination
    and @hands_on(before, key.0)
    and before.holds.row(key) is none
    and before.waivers.row(key.0) is some(joined)
    and joined.status_on(today) is :open
}

spec fn is_listed(state: State, key: Combination) -> Bool {
  state.records.row(key) is some(record) and not record.is_forgotten
}

spec fn Successor.is_overtaken(self, state: State, key: Combination) -> Bool {
  (any predecessor in @predecessors { predecessor.combination == key })
    and has_later_result(state, @combination, key)
}

spec fn is_retired(state: State, key: Combination) -> Bool {
  state.records.row(key) is some(record) and record.is_retired
}

spec fn has_later_result(state: State, one: Combination, other: Combination) -> Bool {
  state.records.row(one) is some(newer)
    and state.records.row(other) is some(older)
    and newer.history.latest() is some(later)
    and older.history.latest() is some(earlier)
    and later.build > earlier.build
}

// Between `start` and `end`, the records have only gained days or been retired. Each new takeover
// has its predecessor's days, and each new hold comes from a takeover.
spec fn only_hands_over(before: State, start: State, end: State, today: DayNumber) -> Bool {
  ledger.only_counts_or_retires(start, end)
    and (every pair: (Combination, Combination) {
      end.takeovers.row(pair) == start.takeovers.row(pair)
        or (end.takeovers.row(pair) is not none
          and end.records.row(pair.0) is some(record)
          and record.tally.total() >= ledger.count_on(before, pair.1, today).total())
    })
    and (every key: (Text, Combination) {
      end.holds.row(key) == start.holds.row(key) or has_joined(before, end, key, today)
    })
}

spec fn has_joined(
  before: State,
  after: State,
  key: (Text, Combination),
  today: DayNumber,
) -> Bool {
  after.holds.row(key) == some(:held)
    and before.holds.row(key) is none
    and before.waivers.row(key.0) is some(joined)
    and joined.status_on(today) is :open
    and any predecessor: Combination {
      after.takeovers.row((key.1, predecessor)) is not none
        and before.holds.row((key.0, predecessor)) == some(:held)
    }
}

// Every combination that this one has taken over from, in order.
pub fn taken_over_from(state: State, successor: Combination) -> List<Combination> {
  state.takeovers.all().under(successor).keys().map(((_, predecessor)) => predecessor)
}
