import server/scenarios
import ./drivers
import ./forgetting
import ./replacements
import ./samples { Spot, Third, fog_551, on_rtx, water_551 }
import ./studio { add_machine, log_in, report, standing, status, waive, with_failures, with_server }

test "a score at the tolerance passes, and one above it fails" with scenarios {
  with_server(() => {
    machine = add_machine(log_in("root"))
    receipt = report(machine, 1, [("fog", 0.01), ("water", 0.010001), ("sky", 0.0)])
    expect receipt.int_at("passed") == 2 and receipt.int_at("failed") == 1
    expect standing(machine, "fog", "consecutive_passes") == "1"
    expect standing(machine, "water", "consecutive_passes") == "0"
    expect report(machine, 2, [("fog", -1.0)]).status() == 400
  })
}

test "builds are ordered by when they first reported, and not by name" with scenarios {
  with_server(() => {
    machine = add_machine(log_in("root"))
    _ = report(machine, 999_999, [("fog", 0.0)])
    _ = report(machine, 2, [("fog", 0.5), ("water", 0.5)])
    expect report(machine, 999_999, [("water", 0.0)]).int_at("superseded") == 1
    for scene in ["fog", "water"] { expect standing(machine, scene, "score") == "0.5" }
  })
}

test "a batch that's refused takes no place among the builds" with scenarios {
  studio.with_team(team => {
    refusal = report(team.machine, 1, [("fog", 0.0), ("sky", -1.0)])
    expect refusal.status() == 400 and refusal.text_at("field") == "results[1].score"
    expect drivers.listed(team) == ""

    expect report(team.machine, 2, [("fog", 0.04)]).status() == 200
    expect report(team.machine, 1, [("fog", 0.0)]).int_at("superseded") == 0
    expect status(team.pat, "fog") == "passing"
  })
}

test "only a machine with a live key reports scores" with scenarios {
  with_server(() => {
    root = log_in("root")
    machine = add_machine(root)
    expect report(root, 1, [("fog", 0.0)]).status() == 401
    _ = root.delete("/machines/{root.get("/machines").text_at("machines.0.id")}")
    expect report(machine, 1, [("fog", 0.0)]).status() == 401
  })
}

test "combinations are filtered and paged" with scenarios {
  with_server(() => {
    machine = add_machine(log_in("root"))
    _ = report(machine, 1, [("water", 0.0), ("fog", 0.0)])
    expect machine.get("/combinations?gpu=arc").int_at("items.size") == 0
    first = machine.get("/combinations?gpu=rtx&driver=551&quality=high&limit=1")
    expect first.text_at("items.0.combination.scene") == "fog"
    second = machine.get("/combinations?limit=1&from={first.text_at("next")}")
    expect second.text_at("items.0.combination.scene") == "water"
      and second.json_at("next") == "null"
  })
}

test "three passes in a row trim a combination from every waiver, and leave the others"
    with scenarios {
  with_failures(team => {
    both = waive(team.pat, ["fog", "water"], "2027-03-20")
    only_fog = waive(team.pat, ["fog"], "2027-03-20")
    for at, score in [0.0, 0.0, 0.1, 0.0, 0.0] {
      expect report(team.machine, 2 + at, [("fog", score)]).int_at("trimmed.size") == 0
    }

    receipt = report(team.machine, 7, [("fog", 0.0), ("water", 0.0)])
    expect receipt.json_at("trimmed") == studio.choice(["fog"])
    expect team.pat.get("/waivers/{only_fog}").text_at("status") == "recovered"
    shown = team.pat.get("/waivers/{both}")
    expect shown.text_at("status") == "open"
    expect shown.text_at("combinations.0.hold") == "trimmed"
    expect shown.text_at("combinations.1.hold") == "held"

    // A relapse blocks at once, and the earlier days still count.
    _ = report(team.machine, 8, [("fog", 0.1)])
    expect status(team.pat, "fog") == "no_waiver"
    expect standing(team.pat, "fog", "excused_days") == "1"
  })
}

test "repeats of one build, or a build that also failed, trim nothing" with scenarios {
  with_failures(team => {
    _ = waive(team.pat, ["fog"], "2027-03-20")
    for build in [2, 3, 3, 3] { _ = report(team.machine, build, [("fog", 0.0)]) }
    _ = report(team.machine, 4, [("fog", 0.0), ("fog", 0.1)])
    expect status(team.pat, "fog") == "excused"
  })
}

test "a retired combination doesn't block until it's reported again, and keeps its count"
    with scenarios {
  with_failures(team => {
    _ = waive(team.pat, ["fog"], "2027-03-05")
    scenarios.wait(scenarios.day)
    both = "\{\"combinations\":{studio.choice(["fog", "water"])}}"
    expect team.pat.post("/combinations/retire", both).status() == 403
    expect team.lee.post("/combinations/retire", both).status() == 204
    expect status(team.pat, "water") == "retired"
    expect team.pat.get("/blockers/today").int_at("blocking") == 0

    scenarios.wait(5 * scenarios.day)
    _ = report(team.machine, 2, [("fog", 0.1)])
    expect status(team.pat, "fog") == "no_waiver"
    expect standing(team.pat, "fog", "excused_days") == "2"
  })
}

test "a score that its own batch overrules doesn't use up a day" with scenarios {
  with_failures(team => {
    _ = report(team.machine, 2, [("fog", 0.9)])
    _ = waive(team.pat, ["fog"], "2027-03-20")
    (first, second) = each((0.1, 0.9), (0.9, 0.1))
    expect report(team.machine, 3, [("fog", first), ("fog", second)]).status() == 200
    expect status(team.pat, "fog") == "over_limit"
    expect standing(team.pat, "fog", "excused_days") == "0"
  })
}

type Scene = fog | water | sky | snow | rain | fire
type Turn = report(Scene, Scene, passes: Bool) | retire(Scene) | forget

test "with no replacement, a batch is refused just if it adds one and too many would be tested" (
  turns: List<Turn>,
) {
  quota = 3
  var state = State {}, known = Set<Scene>(), tested = Set<Scene>()
  for build, turn in turns {
    match turn {
      :report(first, second, passes) => {
        named = Set.of([first, second])
        batch = [first, second].map(scene => Result {
          combination: on_rtx(scene.name),
          score: if passes { 0.0 } else { 0.5 },
        })

        if known.has_all(named) or tested.union(named).size <= quota {
          _ = receive(edit state, "{build}", batch, 0, quota)
          known.add_all(named)
          tested.add_all(named)
        } else {
          var discarded = copy state
          expect receive(edit discarded, "{build}", batch, 0, quota) fails error.Error {
            status: 409,
            ..,
          }
        }
      }
      :retire(scene) => {
        ledger.retire(edit state, [on_rtx(scene.name)], 0)
        tested.retain(other => other != scene)
      }
      :forget => {
        expect forgetting.forget_driver(edit state, "551", 0) == known.size - tested.size
        known = copy tested
      }
    }
  }
}

const update = replacements.Replacement {
  field: :driver,
  from: "551",
  to: "552",
  gpu: none,
  declared_by: "lee",
}

test "what a batch retires makes room for that same batch" {
  old_ones = ["fog", "water"].map(scene => on_rtx(scene))
  new_ones = old_ones.map(combination => Combination { ..combination, driver: "552" })
  var state = State {}
  _ = receive(edit state, "1", failures(old_ones), 0, quota: 2)
  state.replacements.insert("update", update)

  // Side by side, they retire nothing.
  var discarded = copy state
  both = failures([old_ones[0], new_ones[0]])
  expect receive(edit discarded, "2", both, 0, quota: 2) fails error.Error { status: 409, .. }
  expect receive(edit state, "2", failures(new_ones), 0, quota: 2).failed == 2
}

// A batch may be for one of the two builds before the newest.
type Move =
  | report(spots: [Spot; 3], last: Third, back: Third, passes: Bool)
  | retire_and_forget(Spot)

fn those_where(state: State, is_wanted: fn(Record) -> Bool) -> Set<Combination> {
  Set.of(state.records.all().keys().filter(key => is_wanted(ledger.record_of(state, key))))
}

test "a batch is refused just if it leaves too many, and adds more than it retires" (
  moves: [Move; 15],
) {
  quota = 3
  var state = State {}
  _ = receive(
    edit state,
    "0",
    failures(List.filled_by(3, scene => { Spot { scene, driver: 0 }.combination() })),
    0,
    quota,
  )

  // These give some successors two predecessors, and some predecessors two successors.
  for (from, to) in [("0", "1"), ("0", "2"), ("1", "2")] {
    state.replacements.insert("{from}-{to}", replacements.Replacement { ..update, from, to })
  }

  for move in moves {
    match move {
      :report(spots, last, back, passes) => {
        build = "{max(state.builds.size() - back, 0)}"
        batch = spots[..last + 1].map(spot => Result {
          combination: spot.combination(),
          score: if passes { 0.0 } else { 0.5 },
        })

        // What the batch would do if there were no quota.
        var roomy = copy state
        _ = receive(edit roomy, build, batch, 0, max_combinations)
        tested = those_where(roomy, record => not record.is_retired)
        added = tested.difference(those_where(state, record => not record.is_forgotten))
        retired = those_where(state, record => not record.is_retired).difference(tested)

        if tested.size > quota and added.size > retired.size {
          var discarded = copy state
          expect receive(edit discarded, build, batch, 0, quota) fails error.Error {
            status: 409,
            ..,
          }
        } else {
          _ = receive(edit state, build, batch, 0, quota)
          expect state.records.all().to_list() == roomy.records.all().to_list()
        }
      }
      :retire_and_forget(spot) => {
        ledger.retire(edit state, [spot.combination()], 0)
        _ = forgetting.forget_driver(edit state, spot.combination().driver, 0)
      }
    }
  }
}

test "a farm that's over the quota still switches drivers, and grows no further" {
  old_ones = ["fog", "water", "sky"].map(scene => on_rtx(scene))
  new_ones = old_ones.map(combination => Combination { ..combination, driver: "552" })
  var state = State {}
  _ = receive(edit state, "1", failures(old_ones), 0, quota: 3)
  state.replacements.insert("update", update)
  _ = receive(edit state, "2", failures(new_ones[..1]), 0, quota: 3)
  _ = receive(edit state, "2", failures(old_ones[..1]), 0, quota: 3)

  expect receive(edit state, "2", failures(new_ones[1..]), 0, quota: 3).failed == 2
  expect receive(edit state, "2", failures([on_rtx("snow")]), 0, quota: 3) fails error.Error {
    status: 409,
    ..,
  }
}

test "a retired combination comes back to a full farm, and a forgotten one needs room" {
  (fog, water) = (fog_551, water_551)
  var state = State {}
  _ = receive(edit state, "1", failures([fog]), 0, quota: 1)
  ledger.retire(edit state, [fog], 0)
  _ = receive(edit state, "2", failures([water]), 0, quota: 1)

  var discarded = copy state
  expect receive(edit discarded, "3", failures([fog]), 0, quota: 1).failed == 1
  _ = forgetting.forget_driver(edit state, "551", 0)
  discarded = copy state
  expect receive(edit discarded, "3", failures([fog]), 0, quota: 1) fails error.Error {
    status: 409,
    ..,
  }

  expect receive(edit state, "3", failures([fog]), 0, quota: 2).failed == 1
}

fn failures(combinations: [Combination]) -> List<Result> {
  combinations.map(combination => Result { combination, score: 0.5 })
}
