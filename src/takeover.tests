// What a successor gets from its predecessors, and whose waivers it joins. predecessors.tests has
// how they're found.
import json
import server/scenarios
import ./api
import ./farm {
  clear_away, name_at, replace, replaces, report, retire, standing, waive, waivers,
  with_known_defect, with_new_driver,
}
import ./samples { fog_551, fog_552, mist_551, mist_552, on_rtx, sky_551 }
import ./studio { Team, wait_days, with_team }

test "a successor is judged and trimmed on its own results, and stays trimmed" with scenarios {
  with_new_driver(days: 10, (team, a) => {
    _ = report(team, 2, [(fog_552, 0.06)])
    expect standing(team, fog_552) == "over_limit 10"
    receipts = [3, 4, 5].map(build => report(team, build, [(fog_552, 0.0)]))
    expect receipts.map(receipt => receipt.int_at("trimmed.size")) == [0, 0, 1]
    expect team.pat.get("/waivers/{a}").text_at("status") == "open"
    expect waivers(team, fog_551) == [a]

    expect replace(team, "driver", "551", "552") == 1
    expect team.pat.get("/waivers/{a}").text_at("combinations.1.hold") == "trimmed"
    expect waivers(team, fog_552).is_empty() and replaces(team, fog_552) == [fog_551]
  })
}

test "a successor's late result retires nothing newer" with scenarios {
  with_new_driver(days: 10, (team, _) => {
    _ = report(team, 2, [(fog_551, 0.06)])
    _ = report(team, each(1, 2), [(fog_552, 0.0)])
    expect standing(team, fog_551) == "over_limit 10" and standing(team, fog_552) == "passing 10"
  })
}

test "a batch that trims a predecessor still hands on its waiver" with scenarios {
  with_new_driver(days: 10, (team, a) => {
    for build in 2..=3 { _ = report(team, build, [(fog_551, 0.0)]) }
    receipt = report(team, 4, [(fog_551, 0.0), (fog_552, 0.04)])
    expect receipt.json_at("trimmed") == json.encode([fog_551])
    expect standing(team, fog_552) == "excused 10" and waivers(team, fog_552) == [a]
    expect team.pat.get("/waivers/{a}").text_at("status") == "open"
  })
}

test "a day that a predecessor only gains in the same batch isn't handed on" with scenarios {
  with_known_defect(days: 10, (team, _) => {
    _ = report(team, 2, [(fog_551, 0.06)])
    wait_days(edit team, 1)
    _ = replace(team, "driver", "551", "552")
    _ = report(team, 3, [(fog_551, 0.04), (fog_552, 0.06)])
    expect standing(team, fog_551) == "excused 11" and standing(team, fog_552) == "over_limit 10"
  })
}

test "taking over may put a combination in more than ten waivers" with scenarios {
  with_known_defect(days: 10, (team, _) => {
    _ = report(team, 2, [(mist_552, 0.04)])
    for _ in 0..10 { _ = waive(team, [mist_552]) }
    _ = replace(team, "driver", "551", "552")
    _ = replace(team, "scene", "mist", "fog")
    _ = report(team, 3, [(fog_552, 0.04)])
    expect waivers(team, fog_552).size == 11
  })
}

test "a trim keeps a successor out of that waiver, but not out of a part that's split from it"
    with scenarios {
  with_team(team => {
    _ = report(team, 1, [(fog_551, 0.04), (sky_551, 0.04)])
    a = waive(team, [fog_551, sky_551])
    _ = replace(team, "driver", "551", "552")
    receipts = [2, 3, 4].map(build => report(team, build, [(fog_552, 0.0)]))
    expect receipts[2].json_at("trimmed") == json.encode([fog_552])

    b = api.request_split(team.pat, a, [fog_551]).text_at("id")
    expect replace(team, "driver", "551", "552") == 1
    _ = report(team, 5, [(fog_552, 0.04)])
    expect standing(team, fog_552) == "excused 1" and waivers(team, fog_552) == [b]

    shown = team.pat.get("/waivers/{a}")
    expect name_at(shown, "combinations.0") == "fog/552"
    expect shown.text_at("combinations.0.hold") == "trimmed"
  })
}

// Fog/552 passes builds 2 to 4, which trims it, and then fog is renamed.
fn fix_and_rename(team: Team) {
  receipts = [2, 3, 4].map(build => report(team, build, [(fog_552, 0.0)]))
  expect receipts[2].int_at("trimmed.size") == 1
  _ = replace(team, "scene", "fog", "mist")
}

test "a scene that's renamed after a fix blocks when it regresses" with scenarios {
  with_new_driver(days: 1, (team, _) => {
    fix_and_rename(team)
    _ = report(team, 5, [(mist_552, 0.04)])
    expect standing(team, mist_552) == "no_waiver 1" and waivers(team, mist_552).is_empty()
    expect replaces(team, mist_552) == [fog_551, fog_552]
    for old_name in [fog_551, fog_552] { expect standing(team, old_name) == "retired 1" }
  })
}

test "a renamed scene blocks even if the waiver holds another predecessor that's as near"
    with scenarios {
  with_new_driver(days: 1, (team, a) => {
    fix_and_rename(team)
    _ = report(team, 5, [(mist_551, 0.04)])
    expect standing(team, mist_551) == "excused 1" and waivers(team, mist_551) == [a]

    _ = report(team, 5, [(mist_552, 0.04)])
    expect standing(team, mist_552) == "no_waiver 1" and waivers(team, mist_552).is_empty()
    expect replaces(team, mist_552) == [fog_552, mist_551]
  })
}

test "a scene that's renamed while it fails keeps a waiver that trimmed an older driver"
    with scenarios {
  with_new_driver(days: 1, (team, a) => {
    _ = report(team, 2, [(fog_552, 0.04)])
    for build in 3..=5 { _ = report(team, build, [(fog_551, 0.0)]) }
    expect waivers(team, fog_551).is_empty()

    _ = replace(team, "scene", "fog", "mist")
    _ = report(team, 6, [(mist_552, 0.04)])
    expect standing(team, mist_552) == "excused 1" and waivers(team, mist_552) == [a]
  })
}

// These three show the rule's limit, which README.md gives.
test "a trim doesn't keep a successor out once what was trimmed is forgotten" with scenarios {
  with_new_driver(days: 1, (team, a) => {
    fix_and_rename(team)
    retire(team, [fog_552])
    expect clear_away(team, "552") == 1
    _ = report(team, 5, [(mist_552, 0.04)])
    expect standing(team, mist_552) == "excused 1" and waivers(team, mist_552) == [a]
  })
}

test "a replacement that's declared again only weighs those that it leads back to" with scenarios {
  with_new_driver(days: 1, (team, a) => {
    fix_and_rename(team)
    _ = report(team, 5, [(mist_552, 0.04)])
    expect replace(team, "scene", "fog", "mist") == 1 and waivers(team, mist_552).is_empty()
    _ = replace(team, "driver", "551", "552")
    expect standing(team, mist_552) == "excused 1" and waivers(team, mist_552) == [a]
  })
}

test "a trim doesn't keep a successor out if the waiver holds one that's nearer" with scenarios {
  with_new_driver(days: 1, (team, a) => {
    fix_and_rename(team)
    _ = report(team, 5, [(mist_551, 0.04)])
    for from in ["551", "552"] { _ = replace(team, "driver", from, "553") }

    mist_553 = on_rtx("mist", "553")
    _ = report(team, 6, [(mist_553, 0.04)])
    expect replaces(team, mist_553).has(fog_552) and waivers(team, mist_553) == [a]
  })
}
