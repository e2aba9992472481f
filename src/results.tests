import server/scenarios
import ./api
import ./farm {
  consecutive_passes, excused_days, latest_score, listed, report, status, waive, with_failures,
}
import ./forgetting
import ./replacements
import ./samples { Spot, Third, fog_551, on_rtx, sky_551, water_551 }
import ./studio { with_team }

test "a score at the tolerance passes, and one above it fails" with scenarios {
  with_team(team => {
    receipt = report(team, 1, [(fog_551, 0.01), (water_551, 0.010001), (sky_551, 0.0)])
    expect receipt.int_at("passed") == 2 and receipt.int_at("failed") == 1
    expect consecutive_passes(team, fog_551) == 1
    expect consecutive_passes(team, water_551) == 0
    expect api.submit(team.machine, 2, [(fog_551, -1.0)]).status() == 400
  })
}

test "builds are ordered by when they first reported, and not by name" with scenarios {
  with_team(team => {
    _ = report(team, 999_999, [(fog_551, 0.0)])
    _ = report(team, 2, [(fog_551, 0.5), (water_551, 0.5)])
    expect report(team, 999_999, [(water_551, 0.0)]).int_at("superseded") == 1
    for combination in [fog_551, water_551] { expect latest_score(team, combination) == 0.5 }
  })
}

test "a batch that's refused takes no place among the builds" with scenarios {
  with_team(team => {
    refusal = api.submit(team.machine, 1, [(fog_551, 0.0), (sky_551, -1.0)])
    expect refusal.status() == 400 and refusal.text_at("field") == "results[1].score"
    expect listed(team) == ""

    _ = report(team, 2, [(fog_551, 0.04)])
    expect report(team, 1, [(fog_551, 0.0)]).int_at("superseded") == 0
    expect status(team, fog_551) == "passing"
  })
}

test "only a machine with a live key reports scores" with scenarios {
  with_team(team => {
    expect api.submit(team.root, 1, [(fog_551, 0.0)]).status() == 401
    _ = team.root.delete("/machines/{team.root.get("/machines").text_at("machines.0.id")}")
    expect api.submit(team.machine, 1, [(fog_551, 0.0)]).status() == 401
  })
}

test "combinations are filtered and paged" with scenarios {
  with_team(team => {
    _ = report(team, 1, [(water_551, 0.0), (fog_551, 0.0)])
    expect team.machine.get("/combinations?gpu=arc").int_at("items.size") == 0
    first = team.machine.get("/combinations?gpu=rtx&driver=551&quality=high&limit=1")
    expect first.text_at("items.0.combination.scene") == "fog"
    second = team.machine.get("/combinations?limit=1&from={first.text_at("next")}")
    expect second.text_at("items.0.combination.scene") == "water"
      and second.json_at("next") == "null"
  })
}

test "three passes in a row trim a combination from every waiver, and leave the others"
    with scenarios {
  with_failures(team => {
    both = waive(team, [fog_551, water_551], "2027-03-20")
    only_fog = waive(team, [fog_551], "2027-03-20")
    for at, score in [0.0, 0.0, 0.04, 0.0, 0.0] {
      expect report(team, 2 + at, [(fog_551, score)]).int_at("trimmed.size") == 0
    }

    receipt = report(team, 7, [(fog_551, 0.0), (water_551, 0.0)])
    expect receipt.json_at("trimmed") == json.encode([fog_551])
    expect team.pat.get("/waivers/{only_fog}").text_at("status") == "recovered"
    shown = team.pat.get("/waivers/{both}")
    expect shown.text_at("status") == "open"
    expect shown.text_at("combinations.0.hold") == "trimmed"
    expect shown.text_at("combinations.1.hold") == "held"

    // A relapse blocks at once, and the earlier days still count.
    _ = report(team, 8, [(fog_551, 0.04)])
    expect status(team, fog_551) == "no_waiver"
    expect excused_days(team, fog_551) == 1
  })
}

test "repeats of one build, or a build that also failed, trim nothing" with scenarios {
  with_failures(team => {
    _ = waive(team, [fog_551], "2027-03-20")
    for build in [2, 3, 3, 3] { _ = report(team, build, [(fog_551, 0.0)]) }
    _ = report(team, 4, [(fog_551, 0.0), (fog_551, 0.04)])
    expect status(team, fog_551) == "excused"
  })
}

test "a score that its own batch overrules doesn't use up a day" with scenarios {
  with_failures(team => {
    _ = report(team, 2, [(fog_551, 0.9)])
    _ = waive(team, [fog_551], "2027-03-20")
    (first, second) = each((0.04, 0.9), (0.9, 0.04))
    _ = report(team, 3, [(fog_551, first), (fog_551, second)])
    expect status(team, fog_551) == "over_limit"
    expect excused_days(team, fog_551) == 0
  })
}

type Scene = fog | water | sky | snow | rain | fire
type Turn = report(Scene, Scene, passes: Bool) | retire(Scene) | forget

test "with no replacement, a batch is refused just if it adds one and too many would be tested" (
  turns: List<Turn>,
) {
  quota = 3
  var state = State {}, known = Set<Scene>(), tested = Set<Scene>()
  for build, turn in turns {
    match turn {
      :report(first, second, passes) => {
        named = Set.of([first, second])
        batch = [first, second].map(scene => Result {
          combination: on_rtx(scene.name),
          score: if passes { 0.0 } else { 0.5 },
        })

        if known.has_all(named) or tested.union(named).size <= quota {
          _ = receive(edit state, "{build}", batch, 0, quota)
          known.add_all(named)
          tested.add_all(named)
        } else {
          var discarded = copy state
          expect receive(edit discarded, "{build}", batch, 0, quota) fails error.Error {
            status: 409,
            ..,
          }
        }
      }
      :retire(scene) => {
        ledger.retire(edit state, [on_rtx(scene.name)], 0)
        tested.retain(other => other != scene)
      }
      :forget => {
        expect forgetting.forget_driver(edit state, "551", 0) == known.size - tested.size
        known = copy tested
      }
    }
  }
}

const update = replacements.Replacement {
  field: :driver,
  from: "551",
  to: "552",
  gpu: none,
  declared_by: "lee",
}

test "what a batch retires makes room for that same batch" {
  old_ones = ["fog", "water"].map(scene => on_rtx(scene))
  new_ones = old_ones.map(combination => Combination { ..combination, driver: "552" })
  var state = State {}
  _ = receive(edit state, "1", failures(old_ones), 0, quota: 2)
  state.replacements.insert("update", update)

  // Side by side, they retire nothing.
  var discarded = copy state
  both = failures([old_ones[0], new_ones[0]])
  expect receive(edit discarded, "2", both, 0, quota: 2) fails error.Error { status: 409, .. }
  expect receive(edit state, "2", failures(new_ones), 0, quota: 2).failed == 2
}

// A batch may be for one of the two builds before the newest.
type Move =
  | report(spots: [Spot; 3], last: Third, back: Third, passes: Bool)
  | retire_and_forget(Spot)

fn those_where(state: State, is_wanted: fn(Record) -> Bool) -> Set<Combination> {
  Set.of(state.records.all().keys().filter(key => is_wanted(ledger.record_of(state, key))))
}

test "a batch is refused just if it leaves too many, and adds more than it retires" (
  moves: [Move; 15],
) {
  quota = 3
  var state = State {}
  _ = receive(
    edit state,
    "0",
    failures(List.filled_by(3, scene => { Spot { scene, driver: 0 }.combination() })),
    0,
    quota,
  )

  // These give some successors two predecessors, and some predecessors two successors.
  for (from, to) in [("0", "1"), ("0", "2"), ("1", "2")] {
    state.replacements.insert("{from}-{to}", replacements.Replacement { ..update, from, to })
  }

  for move in moves {
    match move {
      :report(spots, last, back, passes) => {
        build = "{max(state.builds.size() - back, 0)}"
        batch = spots[..last + 1].map(spot => Result {
          combination: spot.combination(),
          score: if passes { 0.0 } else { 0.5 },
        })

        // What the batch would do if there were no quota.
        var roomy = copy state
        _ = receive(edit roomy, build, batch, 0, max_combinations)
        tested = those_where(roomy, record => not record.is_retired)
        added = tested.difference(those_where(state, record => not record.is_forgotten))
        retired = those_where(state, record => not record.is_retired).difference(tested)

        if tested.size > quota and added.size > retired.size {
          var discarded = copy state
          expect receive(edit discarded, build, batch, 0, quota) fails error.Error {
            status: 409,
            ..,
          }
        } else {
          _ = receive(edit state, build, batch, 0, quota)
          expect state.records.all().to_list() == roomy.records.all().to_list()
        }
      }
      :retire_and_forget(spot) => {
        ledger.retire(edit state, [spot.combination()], 0)
        _ = forgetting.forget_driver(edit state, spot.combination().driver, 0)
      }
    }
  }
}

test "a farm that's over the quota still switches drivers, and grows no further" {
  old_ones = ["fog", "water", "sky"].map(scene => on_rtx(scene))
  new_ones = old_ones.map(combination => Combination { ..combination, driver: "552" })
  var state = State {}
  _ = receive(edit state, "1", failures(old_ones), 0, quota: 3)
  state.replacements.insert("update", update)
  _ = receive(edit state, "2", failures(new_ones[..1]), 0, quota: 3)
  _ = receive(edit state, "2", failures(old_ones[..1]), 0, quota: 3)

  expect receive(edit state, "2", failures(new_ones[1..]), 0, quota: 3).failed == 2
  expect receive(edit state, "2", failures([on_rtx("snow")]), 0, quota: 3) fails error.Error {
    status: 409,
    ..,
  }
}

test "a retired combination comes back to a full farm, and a forgotten one needs room" {
  (fog, water) = (fog_551, water_551)
  var state = State {}
  _ = receive(edit state, "1", failures([fog]), 0, quota: 1)
  ledger.retire(edit state, [fog], 0)
  _ = receive(edit state, "2", failures([water]), 0, quota: 1)

  var discarded = copy state
  expect receive(edit discarded, "3", failures([fog]), 0, quota: 1).failed == 1
  _ = forgetting.forget_driver(edit state, "551", 0)
  discarded = copy state
  expect receive(edit discarded, "3", failures([fog]), 0, quota: 1) fails error.Error {
    status: 409,
    ..,
  }

  expect receive(edit state, "3", failures([fog]), 0, quota: 2).failed == 1
}

fn failures(combinations: [Combination]) -> List<Result> {
  combinations.map(combination => Result { combination, score: 0.5 })
}
