// Declaring a replacement: ahead, late, again or in reverse, and who may.
import json
import server/scenarios
import ./api
import ./farm {
  blockers, replace, replaces, report, standing, waive, waivers, with_known_defect, with_new_driver,
}
import ./samples { fog_551, fog_552 }
import ./studio { wait_days }

test "a replacement that's declared ahead carries a known defect over" with scenarios {
  with_known_defect(days: 10, (team, a) => {
    expect replace(team, "driver", "551", "552") == 0
    expect standing(team, fog_551) == "excused 10"
    scenarios.kill()
    scenarios.start([])

    _ = report(team, 2, [(fog_552, 0.04)])
    expect blockers(team) == 0
    expect standing(team, fog_552) == "excused 10" and waivers(team, fog_552) == [a]
    expect replaces(team, fog_552) == [fog_551] and standing(team, fog_551) == "retired 10"
    shown = team.pat.get("/waivers/{a}")
    expect shown.json_at("combinations.0.replaces") == "[]"
    expect shown.json_at("combinations.1.replaces") == json.encode([fog_551])

    wait_days(edit team, 4)
    expect standing(team, fog_552) == "excused 14"
    wait_days(edit team, 1)
    expect blockers(team) == 1
    expect standing(team, fog_552) == "out_of_days 14" and standing(team, fog_551) == "retired 10"
    expect team.pat.get("/blockers/today").json_at("items.0.replaces") == json.encode([fog_551])
  })
}

test "a replacement that's declared late takes back the fresh days" with scenarios {
  with_known_defect(days: 10, (team, a) => {
    wait_days(edit team, 10)
    _ = report(team, 2, [(fog_552, 0.04)])
    b = waive(team, [fog_552])
    wait_days(edit team, 2)
    expect standing(team, fog_552) == "excused 3" and standing(team, fog_551) == "out_of_days 14"

    expect replace(team, "driver", "551", "552") == 1
    expect team.pat.get("/replacements").int_at("items.0.handed_over") == 1
    expect standing(team, fog_551) == "retired 14"
    expect standing(team, fog_552) == "out_of_days 15" and waivers(team, fog_552) == [a, b]
  })
}

test "two drivers run side by side, until declaring again finishes the switch" with scenarios {
  with_new_driver(days: 10, (team, _) => {
    _ = report(team, 2, [(fog_552, 0.04), (fog_551, 0.04)])
    expect standing(team, fog_551) == "excused 10" and standing(team, fog_552) == "excused 10"
    _ = report(team, 3, [(fog_552, 0.04)])
    expect standing(team, fog_551) == "excused 10"
    expect replace(team, "driver", "551", "552") == 1
    expect standing(team, fog_551) == "retired 10"
  })
}

test "a rollback takes the days that were used on the newer driver" with scenarios {
  with_new_driver(days: 10, (team, _) => {
    _ = report(team, 2, [(fog_552, 0.04)])
    wait_days(edit team, 3)
    _ = report(team, 3, [(fog_551, 0.04)])
    expect standing(team, fog_551) == "excused 11"
    expect replace(team, "driver", "552", "551") == 1
    expect standing(team, fog_551) == "excused 13" and standing(team, fog_552) == "retired 13"
  })
}

test "a replacement for one card leaves the others alone" with scenarios {
  with_known_defect(days: 10, (team, _) => {
    (arc_551, arc_552) =
      (Combination { ..fog_551, gpu: "arc" }, Combination { ..fog_552, gpu: "arc" })
    _ = report(team, 2, [(arc_551, 0.04)])
    _ = replace(team, "driver", "551", "552", gpu: "rtx")
    _ = report(team, 3, [(arc_552, 0.04)])
    for on_arc in [arc_551, arc_552] {
      expect standing(team, on_arc) == "no_waiver 0" and replaces(team, on_arc).is_empty()
    }

    _ = report(team, 3, [(fog_552, 0.04)])
    expect replaces(team, fog_552) == [fog_551]
  })
}

test "a replacement takes a lead, two names, and something to replace" with scenarios {
  with_known_defect(days: 10, (team, _) => {
    accepted = api.request_replacement(team.lee, "driver", "551", "552", gpu: "rtx")
    expect accepted.status() == 201

    expect api.request_replacement(team.pat, "driver", "551", "552").status() == 403
    expect api.request_replacement(team.lee, "driver", "551", "551").status() == 400
    expect api.request_replacement(team.lee, "driver", "550", "550").status() == 400
    expect api.request_replacement(team.lee, "gpu", "rtx", "arc").status() == 400
    expect api.request_replacement(team.lee, "scene", "fog", "Mist").status() == 400
    for unknown in [
      api.request_replacement(team.lee, "driver", "550", "552"),
      api.request_replacement(team.lee, "driver", "551", "552", gpu: "gtx"),
      api.request_replacement(team.lee, "scene", "551", "552"),
    ] {
      expect unknown.status() == 409 and unknown.text_at("error") == "unknown_combination"
    }

    expect team.pat.get("/replacements").json_at("items") == "[{accepted.body}]"
  })
}

test "replacements are listed as they were declared, oldest first, in pages" with scenarios {
  with_known_defect(days: 10, (team, _) => {
    first = api.request_replacement(team.lee, "scene", "fog", "mist", gpu: "rtx")
    expect first.body
      == json.object()
        .put("id", first.text_at("id"))
        .put("field", "scene")
        .put("from", "fog")
        .put("to", "mist")
        .put("gpu", "rtx")
        .put("declared_by", team.pat.get("/members").text_at("members.1.id"))
        .put("handed_over", 0)
        .finish()

    second = api.request_replacement(team.lee, "driver", "551", "552")
    again = api.request_replacement(team.lee, "driver", "551", "552")
    page = team.pat.get("/replacements?limit=2")
    expect page.json_at("items") == "[{first.body},{second.body}]"
    rest = team.pat.get("/replacements?limit=2&from={page.text_at("next")}")
    expect rest.json_at("items") == "[{again.body}]" and rest.json_at("next") == "null"
  })
}
