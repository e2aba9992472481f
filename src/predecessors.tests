// Which predecessors the way back from a successor leads to.
import server/scenarios
import ./api
import ./combination { Record }
import ./farm {
  clear_away, excused_days, listed, replace, replaces, report, retire, standing, waive, waivers,
  with_known_defect, with_new_driver,
}
import ./forgetting
import ./history { Outcome }
import ./ledger
import ./replacements { Field, Replacement }
import ./samples { Spot, Third, fog_551, fog_552, fog_553, mist_552, on_rtx }
import ./state { State }
import ./studio { Team, wait_days, with_team }
import ./takeover
import ./tally { Tally }
import ./terms { Terms }

test "a scene that's renamed as the driver changes finds its predecessor" with scenarios {
  with_new_driver(days: 10, (team, a) => {
    _ = replace(team, "scene", "fog", "mist")
    _ = report(team, 2, [(mist_552, 0.04)])
    expect standing(team, mist_552) == "excused 10" and waivers(team, mist_552) == [a]
    expect replaces(team, mist_552) == [fog_551] and standing(team, fog_551) == "retired 10"
  })
}

test "a loop of replacements doesn't make a combination its own predecessor" with scenarios {
  with_known_defect(days: 10, (team, _) => {
    _ = report(team, 2, [(mist_552, 0.04)])
    expect replace(team, "driver", "551", "552") == 0
    expect replace(team, "driver", "552", "551") == 0
    expect replaces(team, fog_551).is_empty()
  })
}

test "a new combination takes the days of the nearest that was reported on each way back"
    with scenarios {
  with_known_defect(days: 10, (team, _) => {
    _ = report(team, 2, [(mist_552, 0.04)])
    for (from, to) in [("551", "552"), ("552", "553"), ("552", "551")] {
      _ = replace(team, "driver", from, to)
    }

    _ = replace(team, "scene", "mist", "fog")

    // fog/552 hadn't been reported before this request, so fog/553 looks past it.
    _ = report(team, 3, [(fog_552, 0.06), (fog_553, 0.06)])
    for successor in [fog_552, fog_553] {
      expect replaces(team, successor) == [fog_551, mist_552]
      expect excused_days(team, successor) == 10
    }

    // Now fog/553 ends that way back. The other goes through mist/554 and mist/553.
    _ = replace(team, "driver", "553", "554")
    fog_554 = on_rtx("fog", "554")
    _ = report(team, 4, [(fog_554, 0.06)])
    expect replaces(team, fog_554) == [fog_553, mist_552]
  })
}

// Fog/552 was tried and forgotten. Fog/551 has since used up its days, under the waiver whose id
// the scene is given.
fn with_forgotten_trial(scene: fn(Team, Str)) {
  with_team(hired => {
    var team = copy hired
    _ = report(team, 1, [(fog_552, 0.04)])
    retire(team, [fog_552])
    expect clear_away(team, "552") == 1
    _ = report(team, 2, [(fog_551, 0.04)])
    id = waive(team, [fog_551])
    wait_days(edit team, 20)
    scene(team, id)
  })
}

test "the way back goes on past a forgotten driver" with scenarios {
  with_forgotten_trial((team, a) => {
    _ = replace(team, "driver", "551", "552")
    _ = replace(team, "driver", "552", "553")
    _ = report(team, 3, [(fog_553, 0.04)])
    expect standing(team, fog_553) == "out_of_days 14" and waivers(team, fog_553) == [a]
    expect replaces(team, fog_553) == [fog_551, fog_552]
    expect standing(team, fog_551) == "retired 14" and listed(team) == "fog/551, fog/553"

    expect api.request_waiver(team.pat, [fog_553]).status() == 201
    expect standing(team, fog_553) == "out_of_days 14"
  })
}

test "a replacement that's declared late leads past a forgotten driver too" with scenarios {
  with_forgotten_trial((team, a) => {
    _ = report(team, 3, [(fog_553, 0.04)])
    expect replace(team, "driver", "551", "552") == 0
    expect replace(team, "driver", "552", "553") == 1
    expect standing(team, fog_553) == "out_of_days 14" and waivers(team, fog_553) == [a]
    expect replaces(team, fog_553) == [fog_551, fog_552] and standing(team, fog_551) == "retired 14"
  })
}

type Event = report(Spot) | declare(Field, from: Third, to: Third)

const last_day = 20

fn apply(edit state: State, build: Int, event: Event) {
  before = copy state
  match event {
    :report(spot) => {
      combination = spot.combination()
      outcome = Outcome { build, score: 0.5, passed: false }
      _ = ledger.add_outcome(edit state, combination, outcome, last_day)
      if not ledger.is_listed(before, combination) {
        takeover.after_batch(before, edit state, [combination], last_day)
      }
    }
    :declare(field, from, to) => {
      declared = Replacement { field, from: "{from}", to: "{to}", gpu: none, declared_by: "lee" }
      state.replacements.insert("{build}", declared)
      _ = takeover.after_declaring(before, edit state, "{build}", declared, last_day)
    }
  }
}

// A combination that has had this many days, and has been retired since.
fn retired_after(days: Int) -> Record {
  waived = Terms { limit: 1.0, expires_on: days, allowance: 14 }
  var record = Record { tally: Tally(0).as_of(last_day, 0.5, [waived]) }
  record.history.record(Outcome { build: 0, score: 0.5, passed: false })
  record.is_retired = true
  record
}

test "whatever is declared and reported next, forgetting gives nothing fresh days" (
  known: [(Spot, Third); 4],
  driver: Third,
  events: [Event; 12],
) {
  var kept = State {}
  for (spot, days) in known { kept.records.put(spot.combination(), retired_after(days)) }
  var cleared = copy kept
  _ = forgetting.forget_driver(edit cleared, "{driver}", last_day)

  for at, event in events {
    apply(edit kept, 1 + at, event)
    apply(edit cleared, 1 + at, event)
    for key in kept.records.all().keys().filter(key => ledger.is_listed(cleared, key)) {
      expect ledger.count_on(cleared, key, last_day).total()
        >= ledger.count_on(kept, key, last_day).total()
    }
  }
}
