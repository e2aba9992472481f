// Which predecessors a successor finds, and whose waivers it joins. The numbered cases are those of
// the ticket on five faults around a driver switch.
import json
import server/scenarios
import ./api
import ./farm {
  clear_away, listed, name_at, replace, replaces, report, retire, standing, waive, waivers,
  with_new_driver,
}
import ./forgetting
import ./history
import ./samples { Spot, Third, fog_551, fog_552, fog_553, mist_551, mist_552, on_rtx, sky_551 }
import ./studio { Team, wait_days, with_team }
import ./tally
import ./terms

// Fog/552 was tried and forgotten. Fog/551 has since used up its days, under the waiver whose id
// the scene is given.
fn with_forgotten_trial(scene: fn(Team, Str)) {
  with_team(hired => {
    var team = copy hired
    _ = report(team, 1, [(fog_552, 0.04)])
    retire(team, [fog_552])
    expect clear_away(team, "552") == 1
    _ = report(team, 2, [(fog_551, 0.04)])
    id = waive(team, [fog_551])
    wait_days(edit team, 20)
    scene(team, id)
  })
}

test "4: the way back goes on past a forgotten driver" with scenarios {
  with_forgotten_trial((team, a) => {
    _ = replace(team, "driver", "551", "552")
    _ = replace(team, "driver", "552", "553")
    _ = report(team, 3, [(fog_553, 0.04)])
    expect standing(team, fog_553) == "out_of_days 14" and waivers(team, fog_553) == [a]
    expect replaces(team, fog_553) == [fog_551, fog_552]
    expect standing(team, fog_551) == "retired 14" and listed(team) == "fog/551, fog/553"

    expect api.request_waiver(team.pat, [fog_553]).status() == 201
    expect standing(team, fog_553) == "out_of_days 14"
  })
}

test "a replacement that's declared late leads past a forgotten driver too" with scenarios {
  with_forgotten_trial((team, a) => {
    _ = report(team, 3, [(fog_553, 0.04)])
    expect replace(team, "driver", "551", "552") == 0
    expect replace(team, "driver", "552", "553") == 1
    expect standing(team, fog_553) == "out_of_days 14" and waivers(team, fog_553) == [a]
    expect replaces(team, fog_553) == [fog_551, fog_552] and standing(team, fog_551) == "retired 14"
  })
}

// Fog/552 passes builds 2 to 4, which trims it, and then fog is renamed.
fn fix_and_rename(team: Team) {
  receipts = [2, 3, 4].map(build => report(team, build, [(fog_552, 0.0)]))
  expect receipts[2].int_at("trimmed.size") == 1
  _ = replace(team, "scene", "fog", "mist")
}

test "5: a scene that's renamed after a fix blocks when it regresses" with scenarios {
  with_new_driver(days: 1, (team, _) => {
    fix_and_rename(team)
    _ = report(team, 5, [(mist_552, 0.04)])
    expect standing(team, mist_552) == "no_waiver 1" and waivers(team, mist_552).is_empty()
    expect replaces(team, mist_552) == [fog_551, fog_552]
    for old_name in [fog_551, fog_552] { expect standing(team, old_name) == "retired 1" }
  })
}

test "5: it blocks even if the waiver holds another predecessor that's as near" with scenarios {
  with_new_driver(days: 1, (team, a) => {
    fix_and_rename(team)
    _ = report(team, 5, [(mist_551, 0.04)])
    expect standing(team, mist_551) == "excused 1" and waivers(team, mist_551) == [a]

    _ = report(team, 5, [(mist_552, 0.04)])
    expect standing(team, mist_552) == "no_waiver 1" and waivers(team, mist_552).is_empty()
    expect replaces(team, mist_552) == [fog_552, mist_551]
  })
}

test "6: a scene that's renamed while it fails keeps a waiver that trimmed an older driver"
    with scenarios {
  with_new_driver(days: 1, (team, a) => {
    _ = report(team, 2, [(fog_552, 0.04)])
    for build in 3..=5 { _ = report(team, build, [(fog_551, 0.0)]) }
    expect waivers(team, fog_551).is_empty()

    _ = replace(team, "scene", "fog", "mist")
    _ = report(team, 6, [(mist_552, 0.04)])
    expect standing(team, mist_552) == "excused 1" and waivers(team, mist_552) == [a]
  })
}

test "a trim keeps a successor out of that waiver, but not out of a part that's split from it"
    with scenarios {
  with_team(team => {
    _ = report(team, 1, [(fog_551, 0.04), (sky_551, 0.04)])
    a = waive(team, [fog_551, sky_551])
    _ = replace(team, "driver", "551", "552")
    receipts = [2, 3, 4].map(build => report(team, build, [(fog_552, 0.0)]))
    expect receipts[2].json_at("trimmed") == json.encode([fog_552])

    b = api.request_split(team.pat, a, [fog_551]).text_at("id")
    expect replace(team, "driver", "551", "552") == 1
    _ = report(team, 5, [(fog_552, 0.04)])
    expect standing(team, fog_552) == "excused 1" and waivers(team, fog_552) == [b]

    shown = team.pat.get("/waivers/{a}")
    expect name_at(shown, "combinations.0") == "fog/552"
    expect shown.text_at("combinations.0.hold") == "trimmed"
  })
}

// These three show the rule's limit, which README.md gives.
test "a trim doesn't keep a successor out once what was trimmed is forgotten" with scenarios {
  with_new_driver(days: 1, (team, a) => {
    fix_and_rename(team)
    retire(team, [fog_552])
    expect clear_away(team, "552") == 1
    _ = report(team, 5, [(mist_552, 0.04)])
    expect standing(team, mist_552) == "excused 1" and waivers(team, mist_552) == [a]
  })
}

test "a replacement that's declared again only weighs those that it leads back to" with scenarios {
  with_new_driver(days: 1, (team, a) => {
    fix_and_rename(team)
    _ = report(team, 5, [(mist_552, 0.04)])
    expect replace(team, "scene", "fog", "mist") == 1 and waivers(team, mist_552).is_empty()
    _ = replace(team, "driver", "551", "552")
    expect standing(team, mist_552) == "excused 1" and waivers(team, mist_552) == [a]
  })
}

test "a trim doesn't keep a successor out if the waiver holds one that's nearer" with scenarios {
  with_new_driver(days: 1, (team, a) => {
    fix_and_rename(team)
    _ = report(team, 5, [(mist_551, 0.04)])
    for from in ["551", "552"] { _ = replace(team, "driver", from, "553") }

    mist_553 = on_rtx("mist", "553")
    _ = report(team, 6, [(mist_553, 0.04)])
    expect replaces(team, mist_553).has(fog_552) and waivers(team, mist_553) == [a]
  })
}

type Event = report(Spot) | declare(replacements.Field, from: Third, to: Third)

const last_day = 20

fn apply(edit state: State, build: Int, event: Event) {
  before = copy state
  match event {
    :report(spot) => {
      combination = spot.combination()
      outcome = history.Outcome { build, score: 0.5, passed: false }
      _ = ledger.add_outcome(edit state, combination, outcome, last_day)
      if not ledger.is_listed(before, combination) {
        after_batch(before, edit state, [combination], last_day)
      }
    }
    :declare(field, from, to) => {
      declared = Replacement { field, from: "{from}", to: "{to}", gpu: none, declared_by: "lee" }
      state.replacements.insert("{build}", declared)
      _ = after_declaring(before, edit state, "{build}", declared, last_day)
    }
  }
}

// A combination that has had this many days, and has been retired since.
fn retired_after(days: Int) -> combination.Record {
  waived = terms.Terms { limit: 1.0, expires_on: days, allowance: 14 }
  var record = combination.Record { tally: tally.Tally(0).as_of(last_day, 0.5, [waived]) }
  record.history.record(history.Outcome { build: 0, score: 0.5, passed: false })
  record.is_retired = true
  record
}

test "whatever is declared and reported next, forgetting gives nothing fresh days" (
  known: [(Spot, Third); 4],
  driver: Third,
  events: [Event; 12],
) {
  var kept = State {}
  for (spot, days) in known { kept.records.put(spot.combination(), retired_after(days)) }
  var cleared = copy kept
  _ = forgetting.forget_driver(edit cleared, "{driver}", last_day)

  for at, event in events {
    apply(edit kept, 1 + at, event)
    apply(edit cleared, 1 + at, event)
    for key in kept.records.all().keys().filter(key => ledger.is_listed(cleared, key)) {
      expect ledger.count_on(cleared, key, last_day).total()
        >= ledger.count_on(kept, key, last_day).total()
    }
  }
}
