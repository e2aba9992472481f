// The numbered cases are those of the ticket that asked for replacements.
import json
import server/scenarios
import ./api
import ./farm {
  blockers, excused_days, replace, replaces, report, standing, waive, waivers, with_known_defect,
  with_new_driver,
}
import ./samples { fog_551, fog_552, fog_553, mist_552, on_rtx }
import ./studio { wait_days }

test "1: a replacement that's declared ahead carries a known defect over" with scenarios {
  with_known_defect(days: 10, (team, a) => {
    expect replace(team, "driver", "551", "552") == 0
    expect standing(team, fog_551) == "excused 10"
    scenarios.kill()
    scenarios.start([])

    _ = report(team, 2, [(fog_552, 0.04)])
    expect blockers(team) == 0
    expect standing(team, fog_552) == "excused 10" and waivers(team, fog_552) == [a]
    expect replaces(team, fog_552) == [fog_551] and standing(team, fog_551) == "retired 10"
    shown = team.pat.get("/waivers/{a}")
    expect shown.json_at("combinations.0.replaces") == "[]"
    expect shown.json_at("combinations.1.replaces") == json.encode([fog_551])

    wait_days(edit team, 4)
    expect standing(team, fog_552) == "excused 14"
    wait_days(edit team, 1)
    expect blockers(team) == 1
    expect standing(team, fog_552) == "out_of_days 14" and standing(team, fog_551) == "retired 10"
    expect team.pat.get("/blockers/today").json_at("items.0.replaces") == json.encode([fog_551])
  })
}

test "2: a successor is judged and trimmed on its own results, and stays trimmed" with scenarios {
  with_new_driver(days: 10, (team, a) => {
    _ = report(team, 2, [(fog_552, 0.06)])
    expect standing(team, fog_552) == "over_limit 10"
    receipts = [3, 4, 5].map(build => report(team, build, [(fog_552, 0.0)]))
    expect receipts.map(receipt => receipt.int_at("trimmed.size")) == [0, 0, 1]
    expect team.pat.get("/waivers/{a}").text_at("status") == "open"
    expect waivers(team, fog_551) == [a]

    expect replace(team, "driver", "551", "552") == 1
    expect team.pat.get("/waivers/{a}").text_at("combinations.1.hold") == "trimmed"
    expect waivers(team, fog_552).is_empty() and replaces(team, fog_552) == [fog_551]
  })
}

test "3: a replacement that's declared late takes back the fresh days" with scenarios {
  with_known_defect(days: 10, (team, a) => {
    wait_days(edit team, 10)
    _ = report(team, 2, [(fog_552, 0.04)])
    b = waive(team, [fog_552])
    wait_days(edit team, 2)
    expect standing(team, fog_552) == "excused 3" and standing(team, fog_551) == "out_of_days 14"

    expect replace(team, "driver", "551", "552") == 1
    expect team.pat.get("/replacements").int_at("items.0.handed_over") == 1
    expect standing(team, fog_551) == "retired 14"
    expect standing(team, fog_552) == "out_of_days 15" and waivers(team, fog_552) == [a, b]
  })
}

test "4: two drivers run side by side, until declaring again finishes the switch" with scenarios {
  with_new_driver(days: 10, (team, _) => {
    _ = report(team, 2, [(fog_552, 0.04), (fog_551, 0.04)])
    expect standing(team, fog_551) == "excused 10" and standing(team, fog_552) == "excused 10"
    _ = report(team, 3, [(fog_552, 0.04)])
    expect standing(team, fog_551) == "excused 10"
    expect replace(team, "driver", "551", "552") == 1
    expect standing(team, fog_551) == "retired 10"
  })
}

test "5: a scene that's renamed as the driver changes finds its predecessor" with scenarios {
  with_new_driver(days: 10, (team, a) => {
    _ = replace(team, "scene", "fog", "mist")
    _ = report(team, 2, [(mist_552, 0.04)])
    expect standing(team, mist_552) == "excused 10" and waivers(team, mist_552) == [a]
    expect replaces(team, mist_552) == [fog_551] and standing(team, fog_551) == "retired 10"
  })
}

test "6: a rollback takes the days that were used on the newer driver" with scenarios {
  with_new_driver(days: 10, (team, _) => {
    _ = report(team, 2, [(fog_552, 0.04)])
    wait_days(edit team, 3)
    _ = report(team, 3, [(fog_551, 0.04)])
    expect standing(team, fog_551) == "excused 11"
    expect replace(team, "driver", "552", "551") == 1
    expect standing(team, fog_551) == "excused 13" and standing(team, fog_552) == "retired 13"
  })
}

test "a loop of replacements doesn't make a combination its own predecessor" with scenarios {
  with_known_defect(days: 10, (team, _) => {
    _ = report(team, 2, [(mist_552, 0.04)])
    expect replace(team, "driver", "551", "552") == 0
    expect replace(team, "driver", "552", "551") == 0
    expect replaces(team, fog_551).is_empty()
  })
}

test "a successor's late result retires nothing newer" with scenarios {
  with_new_driver(days: 10, (team, _) => {
    _ = report(team, 2, [(fog_551, 0.06)])
    _ = report(team, each(1, 2), [(fog_552, 0.0)])
    expect standing(team, fog_551) == "over_limit 10" and standing(team, fog_552) == "passing 10"
  })
}

test "a batch that trims a predecessor still hands on its waiver" with scenarios {
  with_new_driver(days: 10, (team, a) => {
    for build in 2..=3 { _ = report(team, build, [(fog_551, 0.0)]) }
    receipt = report(team, 4, [(fog_551, 0.0), (fog_552, 0.04)])
    expect receipt.json_at("trimmed") == json.encode([fog_551])
    expect standing(team, fog_552) == "excused 10" and waivers(team, fog_552) == [a]
    expect team.pat.get("/waivers/{a}").text_at("status") == "open"
  })
}

test "a day that a predecessor only gains in the same batch isn't handed on" with scenarios {
  with_known_defect(days: 10, (team, _) => {
    _ = report(team, 2, [(fog_551, 0.06)])
    wait_days(edit team, 1)
    _ = replace(team, "driver", "551", "552")
    _ = report(team, 3, [(fog_551, 0.04), (fog_552, 0.06)])
    expect standing(team, fog_551) == "excused 11" and standing(team, fog_552) == "over_limit 10"
  })
}

test "taking over may put a combination in more than ten waivers" with scenarios {
  with_known_defect(days: 10, (team, _) => {
    _ = report(team, 2, [(mist_552, 0.04)])
    for _ in 0..10 { _ = waive(team, [mist_552]) }
    _ = replace(team, "driver", "551", "552")
    _ = replace(team, "scene", "mist", "fog")
    _ = report(team, 3, [(fog_552, 0.04)])
    expect waivers(team, fog_552).size == 11
  })
}

test "a new combination takes the days of the nearest that was reported on each way back"
    with scenarios {
  with_known_defect(days: 10, (team, _) => {
    _ = report(team, 2, [(mist_552, 0.04)])
    for (from, to) in [("551", "552"), ("552", "553"), ("552", "551")] {
      _ = replace(team, "driver", from, to)
    }

    _ = replace(team, "scene", "mist", "fog")

    // fog/552 hadn't been reported before this request, so fog/553 looks past it.
    _ = report(team, 3, [(fog_552, 0.06), (fog_553, 0.06)])
    for successor in [fog_552, fog_553] {
      expect replaces(team, successor) == [fog_551, mist_552]
      expect excused_days(team, successor) == 10
    }

    // Now fog/553 ends that way back. The other goes through mist/554 and mist/553.
    _ = replace(team, "driver", "553", "554")
    fog_554 = on_rtx("fog", "554")
    _ = report(team, 4, [(fog_554, 0.06)])
    expect replaces(team, fog_554) == [fog_553, mist_552]
  })
}

test "7: a replacement for one card leaves the others alone" with scenarios {
  with_known_defect(days: 10, (team, _) => {
    (arc_551, arc_552) =
      (Combination { ..fog_551, gpu: "arc" }, Combination { ..fog_552, gpu: "arc" })
    _ = report(team, 2, [(arc_551, 0.04)])
    _ = replace(team, "driver", "551", "552", gpu: "rtx")
    _ = report(team, 3, [(arc_552, 0.04)])
    for on_arc in [arc_551, arc_552] {
      expect standing(team, on_arc) == "no_waiver 0" and replaces(team, on_arc).is_empty()
    }

    _ = report(team, 3, [(fog_552, 0.04)])
    expect replaces(team, fog_552) == [fog_551]
  })
}

test "7: a replacement takes a lead, two names, and something to replace" with scenarios {
  with_known_defect(days: 10, (team, _) => {
    accepted = api.request_replacement(team.lee, "driver", "551", "552", gpu: "rtx")
    expect accepted.status() == 201

    expect api.request_replacement(team.pat, "driver", "551", "552").status() == 403
    expect api.request_replacement(team.lee, "driver", "551", "551").status() == 400
    expect api.request_replacement(team.lee, "driver", "550", "550").status() == 400
    expect api.request_replacement(team.lee, "gpu", "rtx", "arc").status() == 400
    expect api.request_replacement(team.lee, "scene", "fog", "Mist").status() == 400
    for unknown in [
      api.request_replacement(team.lee, "driver", "550", "552"),
      api.request_replacement(team.lee, "driver", "551", "552", gpu: "gtx"),
      api.request_replacement(team.lee, "scene", "551", "552"),
    ] {
      expect unknown.status() == 409 and unknown.text_at("error") == "unknown_combination"
    }

    expect team.pat.get("/replacements").json_at("items") == "[{accepted.body}]"
  })
}

test "replacements are listed as they were declared, oldest first, in pages" with scenarios {
  with_known_defect(days: 10, (team, _) => {
    first = api.request_replacement(team.lee, "scene", "fog", "mist", gpu: "rtx")
    expect first.body
      == json.object()
        .put("id", first.text_at("id"))
        .put("field", "scene")
        .put("from", "fog")
        .put("to", "mist")
        .put("gpu", "rtx")
        .put("declared_by", team.pat.get("/members").text_at("members.1.id"))
        .put("handed_over", 0)
        .finish()

    second = api.request_replacement(team.lee, "driver", "551", "552")
    again = api.request_replacement(team.lee, "driver", "551", "552")
    page = team.pat.get("/replacements?limit=2")
    expect page.json_at("items") == "[{first.body},{second.body}]"
    rest = team.pat.get("/replacements?limit=2&from={page.text_at("next")}")
    expect rest.json_at("items") == "[{again.body}]" and rest.json_at("next") == "null"
  })
}
