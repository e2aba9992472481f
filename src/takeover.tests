// Which predecessors a successor finds, and whose waivers it joins. The numbered cases are those of
// the ticket on five faults around a driver switch.
import server/scenarios
import ./drivers {
  clear_away, fog_551, fog_552, fog_553, listed, replace, replaces, report, retire, standing,
  wait_days, waive, waivers,
}
import ./forgetting
import ./history
import ./tally
import ./terms
import ./studio { Team, with_team }

// Fog/552 was tried and forgotten. Fog/551 has since used up its days, under the waiver whose id
// the scene is given.
fn with_forgotten_trial(scene: fn(Team, Str)) {
  with_team(hired => {
    var team = copy hired
    _ = report(team, 1, [(fog_552, 0.04)])
    expect retire(team, [fog_552]).status() == 204 and clear_away(team, "552") == 1
    _ = report(team, 2, [(fog_551, 0.04)])
    id = waive(team, fog_551)
    wait_days(edit team, 20)
    scene(team, id)
  })
}

test "4: the way back goes on past a forgotten driver" with scenarios {
  with_forgotten_trial((team, a) => {
    _ = replace(team, "driver", "551", "552")
    _ = replace(team, "driver", "552", "553")
    _ = report(team, 3, [(fog_553, 0.04)])
    expect standing(team, fog_553) == "out_of_days 14" and waivers(team, fog_553) == [a]
    expect replaces(team, fog_553) == [fog_551, fog_552]
    expect standing(team, fog_551) == "retired 14" and listed(team) == "fog/551, fog/553"

    expect drivers.request_waiver(team, fog_553).status() == 201
    expect standing(team, fog_553) == "out_of_days 14"
  })
}

test "a replacement that's declared late leads past a forgotten driver too" with scenarios {
  with_forgotten_trial((team, a) => {
    _ = report(team, 3, [(fog_553, 0.04)])
    expect replace(team, "driver", "551", "552") == 0
    expect replace(team, "driver", "552", "553") == 1
    expect standing(team, fog_553) == "out_of_days 14" and waivers(team, fog_553) == [a]
    expect replaces(team, fog_553) == [fog_551, fog_552] and standing(team, fog_551) == "retired 14"
  })
}

type Third = Int where 0 <= it <= 2

// One of three scenes, on one of three drivers.
data Spot { scene: Third, driver: Third }

fn Spot.combination(self) -> Combination {
  Combination { ..fog_551, scene: "{@scene}", driver: "{@driver}" }
}

type Event = report(Spot) | declare(replacements.Field, from: Third, to: Third)

const last_day = 20

fn apply(edit state: State, build: Int, event: Event) {
  before = copy state
  match event {
    :report(spot) => {
      combination = spot.combination()
      outcome = history.Outcome { build, score: 0.5, passed: false }
      _ = ledger.add_outcome(edit state, combination, outcome, last_day)
      if not ledger.is_listed(before, combination) {
        after_batch(before, edit state, [combination], last_day)
      }
    }
    :declare(field, from, to) => {
      declared = Replacement { field, from: "{from}", to: "{to}", gpu: none, declared_by: "lee" }
      state.replacements.insert("{build}", declared)
      _ = after_declaring(before, edit state, "{build}", declared, last_day)
    }
  }
}

// A combination that has had this many days, and has been retired since.
fn retired_after(days: Int) -> combination.Record {
  waived = terms.Terms { limit: 1.0, expires_on: days, allowance: 14 }
  var record = combination.Record { tally: tally.Tally(0).as_of(last_day, 0.5, [waived]) }
  record.history.record(history.Outcome { build: 0, score: 0.5, passed: false })
  record.is_retired = true
  record
}

test "whatever is declared and reported next, forgetting gives nothing fresh days" (
  known: [(Spot, Third); 4],
  driver: Third,
  events: [Event; 12],
) {
  var kept = State {}
  for (spot, days) in known { kept.records.put(spot.combination(), retired_after(days)) }
  var cleared = copy kept
  _ = forgetting.forget_driver(edit cleared, "{driver}", last_day)

  for at, event in events {
    apply(edit kept, 1 + at, event)
    apply(edit cleared, 1 + at, event)
    for key in kept.records.all().keys().filter(key => ledger.is_listed(cleared, key)) {
      expect ledger.count_on(cleared, key, last_day).total()
        >= ledger.count_on(kept, key, last_day).total()
    }
  }
}
