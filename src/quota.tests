// Which batches are refused for room. These pass a small limit, and test/ has the real one.
import ./combination { Combination }
import ./forgetting
import ./ledger
import ./replacements { Replacement }
import ./results { Result, receive }
import ./samples { Spot, Third, fog_551, on_rtx, water_551 }

const update = Replacement { field: :driver, from: "551", to: "552", gpu: none, declared_by: "lee" }

fn failures(combinations: [Combination]) -> List<Result> {
  combinations.map(combination => Result { combination, score: 0.5 })
}

// A change that fails isn't saved, so this tries the batch on a copy.
fn expect_refusal(state: State, build: Str, batch: [Result], limit: Int) {
  var discarded = copy state
  expect receive(edit discarded, build, batch, 0, limit) fails error.Error { status: 409, .. }
}

type Scene = fog | water | sky | snow | rain | fire
type Turn = report(Scene, Scene, passes: Bool) | retire(Scene) | forget

test "with no replacement, a batch is refused just if it adds one and too many would be tested" (
  turns: List<Turn>,
) {
  limit = 3
  var state = State {}, known = Set<Scene>(), tested = Set<Scene>()
  for build, turn in turns {
    match turn {
      :report(first, second, passes) => {
        named = Set.of([first, second])
        batch = [first, second].map(scene => Result {
          combination: on_rtx(scene.name),
          score: if passes { 0.0 } else { 0.5 },
        })

        if known.has_all(named) or tested.union(named).size <= limit {
          _ = receive(edit state, "{build}", batch, 0, limit)
          known.add_all(named)
          tested.add_all(named)
        } else {
          expect_refusal(state, "{build}", batch, limit)
        }
      }
      :retire(scene) => {
        ledger.retire(edit state, [on_rtx(scene.name)], 0)
        tested.retain(other => other != scene)
      }
      :forget => {
        expect forgetting.forget_driver(edit state, "551", 0) == known.size - tested.size
        known = copy tested
      }
    }
  }
}

test "what a batch retires makes room for that same batch" {
  old_ones = ["fog", "water"].map(scene => on_rtx(scene))
  new_ones = old_ones.map(combination => Combination { ..combination, driver: "552" })
  var state = State {}
  _ = receive(edit state, "1", failures(old_ones), 0, limit: 2)
  state.replacements.insert("update", update)

  // Side by side, they retire nothing.
  both = failures([old_ones[0], new_ones[0]])
  expect_refusal(state, "2", both, limit: 2)
  expect receive(edit state, "2", failures(new_ones), 0, limit: 2).failed == 2
}

// A batch may be for one of the two builds before the newest.
type Move =
  | report(spots: [Spot; 3], last: Third, back: Third, passes: Bool)
  | retire_and_forget(Spot)

fn those_where(state: State, is_wanted: fn(Record) -> Bool) -> Set<Combination> {
  Set.of(state.records.all().keys().filter(key => is_wanted(ledger.record_of(state, key))))
}

test "a batch is refused just if it leaves too many, and adds more than it retires" (
  moves: [Move; 15],
) {
  limit = 3
  var state = State {}
  first_ones = List.filled_by(3, scene => { Spot { scene, driver: 0 }.combination() })
  _ = receive(edit state, "0", failures(first_ones), 0, limit)

  // These give some successors two predecessors, and some predecessors two successors.
  for (from, to) in [("0", "1"), ("0", "2"), ("1", "2")] {
    state.replacements.insert("{from}-{to}", Replacement { ..update, from, to })
  }

  for move in moves {
    match move {
      :report(spots, last, back, passes) => {
        build = "{max(state.builds.size() - back, 0)}"
        batch = spots[..last + 1].map(spot => Result {
          combination: spot.combination(),
          score: if passes { 0.0 } else { 0.5 },
        })

        // What the batch would do if there were no quota.
        var roomy = copy state
        _ = receive(edit roomy, build, batch, 0, max_combinations)
        tested = those_where(roomy, record => not record.is_retired)
        added = tested.difference(those_where(state, record => not record.is_forgotten))
        retired = those_where(state, record => not record.is_retired).difference(tested)

        if tested.size > limit and added.size > retired.size {
          expect_refusal(state, build, batch, limit)
        } else {
          _ = receive(edit state, build, batch, 0, limit)
          expect state.records.all().to_list() == roomy.records.all().to_list()
        }
      }
      :retire_and_forget(spot) => {
        ledger.retire(edit state, [spot.combination()], 0)
        _ = forgetting.forget_driver(edit state, spot.combination().driver, 0)
      }
    }
  }
}

test "a farm that's over the quota still switches drivers, and grows no further" {
  old_ones = ["fog", "water", "sky"].map(scene => on_rtx(scene))
  new_ones = old_ones.map(combination => Combination { ..combination, driver: "552" })
  var state = State {}
  _ = receive(edit state, "1", failures(old_ones), 0, limit: 3)
  state.replacements.insert("update", update)
  _ = receive(edit state, "2", failures(new_ones[..1]), 0, limit: 3)
  _ = receive(edit state, "2", failures(old_ones[..1]), 0, limit: 3)

  expect receive(edit state, "2", failures(new_ones[1..]), 0, limit: 3).failed == 2
  expect_refusal(state, "2", failures([on_rtx("snow")]), limit: 3)
}

test "a retired combination comes back to a full farm, and a forgotten one needs room" {
  var state = State {}
  _ = receive(edit state, "1", failures([fog_551]), 0, limit: 1)
  ledger.retire(edit state, [fog_551], 0)
  _ = receive(edit state, "2", failures([water_551]), 0, limit: 1)

  var discarded = copy state
  expect receive(edit discarded, "3", failures([fog_551]), 0, limit: 1).failed == 1
  _ = forgetting.forget_driver(edit state, "551", 0)
  expect_refusal(state, "3", failures([fog_551]), limit: 1)

  expect receive(edit state, "3", failures([fog_551]), 0, limit: 2).failed == 1
}
