import server/scenarios
import ./api
import ./farm {
  clear_away, listed, name_at, replace, replaces, report, retire, standing, waive, waivers,
  with_new_driver,
}
import ./history
import ./samples { fog_551, fog_552, fog_553, sky_551, sky_552 }
import ./studio { Team, wait_days }
import ./terms

// As `with_new_driver` on 10 March, and sky/551 has passed build 1.
fn with_passing_sky(scene: fn(edit Team, Str)) {
  with_new_driver(days: 10, (team, id) => {
    _ = report(team, 1, [(sky_551, 0.0)])
    scene(edit team, id)
  })
}

// A waiver's status, and all that it lists.
fn shown(team: Team, id: Str) -> Text {
  reply = team.pat.get("/waivers/{id}")
  entries = List.filled_by(reply.int_at("combinations.size"), at => {
    "{name_at(reply, "combinations.{at}")} {reply.text_at("combinations.{at}.hold")}"
  })

  "{reply.text_at("status")} [{entries.join(", ")}]"
}

test "after a switch, the old driver is gone from the lists" with scenarios {
  with_passing_sky((team, a) => {
    _ = report(team, 2, [(fog_552, 0.04), (sky_552, 0.0)])
    expect api.request_forgetting(team.lee, "551").body == `{"forgotten":2}`
    scenarios.kill()
    scenarios.start([])

    expect listed(team) == "fog/552, sky/552" and shown(team, a) == "open [fog/552 held]"
    expect standing(team, fog_552) == "excused 10" and replaces(team, fog_552) == [fog_551]
    expect clear_away(team, "551") == 0
  })
}

test "what's still tested on the old driver is left alone" with scenarios {
  with_passing_sky((team, a) => {
    _ = report(team, 2, [(sky_552, 0.0)])
    expect clear_away(team, "551") == 1
    expect listed(team) == "fog/551, sky/552"
    expect standing(team, fog_551) == "excused 10" and waivers(team, fog_551) == [a]
  })
}

test "a waiver that's left holding nothing is withdrawn" with scenarios {
  with_passing_sky((team, a) => {
    for build in 2..=4 { _ = report(team, build, [(fog_552, 0.0)]) }
    expect shown(team, a) == "open [fog/551 held, fog/552 trimmed]"
    expect api.request_extension(team.pat, a, :date("2027-07-01")).status() == 201

    expect clear_away(team, "551") == 1
    expect shown(team, a) == "withdrawn [fog/552 trimmed]"
    expect team.pat.get("/extensions").text_at("items.0.status") == "lapsed"
    expect standing(team, sky_551) == "passing 0"
  })
}

test "a forgotten combination is unknown until it's reported again" with scenarios {
  with_passing_sky((team, _) => {
    _ = report(team, 2, [(sky_552, 0.0)])
    expect clear_away(team, "551") == 1
    for refusal in [
      api.request_waiver(team.pat, [sky_551]),
      api.request_retirement(team.lee, [sky_551]),
    ] {
      expect refusal.status() == 409 and refusal.text_at("error") == "unknown_combination"
    }

    _ = report(team, 3, [(sky_551, 0.04)])
    expect listed(team) == "fog/551, sky/551, sky/552" and standing(team, sky_551) == "no_waiver 0"
  })
}

test "forgetting takes a lead and a name, even one that no build has reported" with scenarios {
  with_passing_sky((team, _) => {
    _ = report(team, 2, [(sky_552, 0.0)])
    expect api.request_forgetting(team.pat, "551").status() == 403
    expect team.lee.post("/combinations/forget", "\{}").status() == 400
    expect api.request_forgetting(team.lee, "D 1").status() == 400
    expect clear_away(team, "550") == 0
    expect standing(team, sky_551) == "retired 0"
  })
}

test "a waiver that has ended stops listing what's forgotten, and keeps its status" with scenarios {
  with_passing_sky((team, expired) => {
    (withdrawn, recovered) = (waive(team, [fog_551]), waive(team, [sky_551]))
    _ = team.pat.delete("/waivers/{withdrawn}")
    for build in 2..=3 { _ = report(team, build, [(sky_551, 0.0)]) }
    wait_days(edit team, 83)
    _ = report(team, 4, [(fog_552, 0.04), (sky_552, 0.0)])
    expect shown(team, expired) == "expired [fog/551 released]"
    expect shown(team, recovered) == "recovered [sky/551 trimmed]"

    expect clear_away(team, "551") == 2
    expect [expired, withdrawn, recovered].map(id => shown(team, id))
      == ["expired []", "withdrawn []", "recovered []"]
  })
}

test "a waiver whose day has come isn't withdrawn, though its expiry isn't saved yet" {
  var state = State {}
  _ = ledger.add_outcome(
    edit state,
    fog_551,
    history.Outcome { build: 0, score: 0.04, passed: false },
    0,
  )
  until_5 = terms.Terms { limit: 0.05, expires_on: 5, allowance: 14 }
  row = waiver.Waiver { title: "Banding", owner: "pat", terms: until_5, milestone: none }
  waiver.open(edit state, "a", row, [fog_551], 0)
  ledger.retire(edit state, [fog_551], 0)

  (today, expected): (Int, waiver.Status) = each((4, :withdrawn), (5, :expired))
  expect forget_driver(edit state, "551", today) == 1
  expect state.waivers.get("a")?.status_on(today) == some(expected)
}

test "retiring and forgetting a combination loses its waivers, and none of its days"
    with scenarios {
  with_passing_sky((team, a) => {
    retire(team, [fog_551])
    expect clear_away(team, "551") == 1
    wait_days(edit team, 2)
    _ = report(team, 2, [(fog_551, 0.04)])
    expect standing(team, fog_551) == "no_waiver 10" and shown(team, a) == "withdrawn []"

    _ = waive(team, [fog_551])
    wait_days(edit team, 4)
    expect standing(team, fog_551) == "out_of_days 14"
  })
}

test "forgetting a predecessor gives its successor no fresh days" with scenarios {
  with_passing_sky((team, _) => {
    retire(team, [fog_551, sky_551])
    expect clear_away(team, "551") == 2
    _ = report(team, 2, [(fog_552, 0.04), (fog_553, 0.04)])
    expect standing(team, fog_552) == "no_waiver 10" and replaces(team, fog_552) == [fog_551]

    expect replace(team, "driver", "551", "553") == 1
    expect standing(team, fog_553) == "no_waiver 10"
    expect listed(team) == "fog/552, fog/553"
  })
}

test "pages pass over what's forgotten" with scenarios {
  with_passing_sky((team, _) => {
    _ = report(team, 2, [(fog_552, 0.04), (sky_552, 0.0)])
    _ = clear_away(team, "551")
    first = team.machine.get("/combinations?limit=1")
    second = team.machine.get("/combinations?limit=1&from={first.text_at("next")}")
    expect name_at(first, "items.0") == "fog/552" and name_at(second, "items.0") == "sky/552"
    expect team.machine.get("/combinations?driver=551").body == `{"items":[],"next":null}`
  })
}

test "after a rollback, a forgotten combination takes over as it's reported again" with scenarios {
  with_passing_sky((team, _) => {
    _ = report(team, 2, [(sky_552, 0.04)])
    b = waive(team, [sky_552])
    expect clear_away(team, "551") == 1
    wait_days(edit team, 2)
    expect replace(team, "driver", "552", "551") == 0
    expect standing(team, sky_552) == "excused 3" and shown(team, b) == "open [sky/552 held]"

    _ = report(team, 3, [(sky_551, 0.04)])
    expect standing(team, sky_551) == "excused 3" and waivers(team, sky_551) == [b]
    expect replaces(team, sky_551) == [sky_552] and standing(team, sky_552) == "retired 3"
  })
}

test "a forgotten combination that comes back takes over again by the same replacement"
    with scenarios {
  with_passing_sky((team, a) => {
    _ = report(team, 2, [(fog_552, 0.04)])
    retire(team, [fog_552])
    expect clear_away(team, "552") == 1
    _ = report(team, 3, [(fog_551, 0.04)])
    wait_days(edit team, 3)

    _ = report(team, 4, [(fog_552, 0.04)])
    expect standing(team, fog_552) == "excused 13" and waivers(team, fog_552) == [a]
    expect replaces(team, fog_552) == [fog_551] and standing(team, fog_551) == "retired 13"
  })
}

test "a forgotten combination comes back with its own days, even to a waiver that once trimmed it"
    with scenarios {
  with_passing_sky((team, a) => {
    _ = report(team, 2, [(fog_552, 0.04)])
    wait_days(edit team, 2)
    for build in 3..=5 { _ = report(team, build, [(fog_552, 0.0)]) }
    retire(team, [fog_552])
    expect clear_away(team, "552") == 1 and shown(team, a) == "open [fog/551 held]"

    _ = report(team, 6, [(fog_552, 0.04)])
    expect shown(team, a) == "open [fog/551 held, fog/552 held]"
    expect standing(team, fog_552) == "excused 12" and standing(team, fog_551) == "retired 10"
  })
}
