// A combination takes over from its predecessors, which are those that replacements lead back to.
import time { DayNumber }
import ./combination { Combination }
import ./ledger
import ./replacements { Replacement }
import ./state { State }
import ./waiver

// The ids of the replacements that lead from a successor back to a predecessor, in that order. It's
// saved so that `State.rules` can check a takeover without searching again.
pub data Takeover { path: List<Text> }

data Handover { successor: Combination, predecessors: Map<Combination, Takeover> }

// Has each combination that a batch was the first to report take over from all its predecessors.
// `before` is the state that the request found, and `state` has the batch's results.
pub fn after_batch(before: State, edit state: State, named: [Combination], today: DayNumber) {
  new = Set.of(named.filter(combination => not before.records.has(combination)))
  handovers = new.filter_map(successor => search(before, successor, steps_back(before, successor)))
  hand_over(before, edit state, handovers, today)
}

// Has each reported combination take over from the predecessors that a replacement leads back to,
// once that has been stored. Returns how many did.
pub fn after_declaring(edit state: State, id: Str, declared: Replacement, today: DayNumber) -> Int {
  before = copy state
  var handovers = List<Handover>()
  for row in before.records.all() {
    successor = row.key()
    reaches = declared.back_from(successor) else continue
    handovers.push(search(before, successor, [Step { replacement: id, reaches }]) else continue)
  }

  hand_over(before, edit state, handovers, today)
  handovers.size
}

// One replacement, followed back. `previous` is the position of the step that led to it.
data Step { replacement: Text, reaches: Combination, previous: Int? = none }

fn steps_back(state: State, combination: Combination, previous: Int? = none) -> List<Step> {
  replacements.leading_from(state, combination)
    .map(((replacement, reaches)) => Step { replacement, reaches, previous })
}

// Goes on from these first steps, stopping at each combination that has been reported. Returns none
// if it finds no predecessor.
fn search(state: State, successor: Combination, take steps: List<Step>) -> Handover? {
  var predecessors = Map<Combination, Takeover>(), seen = Set.of([successor]), at = 0
  while at < steps.size {
    reached = steps[at].reaches
    if seen.add(reached) {
      if state.records.has(reached) {
        predecessors[reached] = Takeover { path: path_to(steps, at) }
      } else {
        steps += steps_back(state, reached, at)
      }
    }

    at += 1
  }

  if predecessors.is_empty() { none } else { Handover { successor, predecessors } }
}

fn path_to(steps: [Step], last: Int) -> List<Text> {
  var path = List<Text>(), next: Int? = last
  while next is some(at) {
    path.push(steps[at].replacement)
    next = steps[at].previous
  }

  path.reversed()
}

// Days and waivers come from `before`, so the days are settled, and the order of the handovers
// makes no difference.
fn hand_over(before: State, edit state: State, handovers: [Handover], today: DayNumber) {
  // This comes first because it settles, which mustn't happen once a count or a hold has changed.
  ledger.retire(edit state, outdated(state, handovers), today)

  for handover in handovers {
    successor = handover.successor
    var tally = ledger.count_on(before, successor, today)
    for predecessor, takeover in handover.predecessors {
      tally = tally.merged(ledger.count_on(before, predecessor, today))
      state.takeovers.put((successor, predecessor), takeover)
      for id in ledger.waivers_holding(before, predecessor) {
        // One that was trimmed from the waiver still has its row, and stays out.
        if waiver.is_open(before, id, today) and not before.holds.has((id, successor)) {
          state.holds.put((id, successor), :held)
        }
      }
    }

    _ = state.records.update(successor, record => { record.tally = tally })
  }
}

// The predecessors that are still tested, though a successor has a result from a later build.
fn outdated(state: State, handovers: [Handover]) -> List<Combination> {
  var found = List<Combination>()
  for handover in handovers {
    newest = ledger.record_of(state, handover.successor).history
    for predecessor, _ in handover.predecessors {
      record = ledger.record_of(state, predecessor)
      if not record.is_retired and record.history.ends_before(newest) { found.push(predecessor) }
    }
  }

  found
}

// Every combination that this one has taken over from, in order.
pub fn replaced_by(state: State, successor: Combination) -> List<Combination> {
  state.takeovers.all().under(successor).keys().map(((_, predecessor)) => predecessor)
}
