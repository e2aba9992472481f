import server/scenarios
import ./api
import ./farm {
  consecutive_passes, excused_days, latest_score, listed, report, status, waive, with_failures,
}
import ./samples { fog_551, sky_551, water_551 }
import ./studio { with_team }

test "a score at the tolerance passes, and one above it fails" with scenarios {
  with_team(team => {
    receipt = report(team, 1, [(fog_551, 0.01), (water_551, 0.010001), (sky_551, 0.0)])
    expect receipt.int_at("passed") == 2 and receipt.int_at("failed") == 1
    expect consecutive_passes(team, fog_551) == 1
    expect consecutive_passes(team, water_551) == 0
    expect api.submit(team.machine, 2, [(fog_551, -1.0)]).status() == 400
  })
}

test "builds are ordered by when they first reported, and not by name" with scenarios {
  with_team(team => {
    _ = report(team, 999_999, [(fog_551, 0.0)])
    _ = report(team, 2, [(fog_551, 0.5), (water_551, 0.5)])
    expect report(team, 999_999, [(water_551, 0.0)]).int_at("superseded") == 1
    for combination in [fog_551, water_551] { expect latest_score(team, combination) == 0.5 }
  })
}

test "a batch that's refused takes no place among the builds" with scenarios {
  with_team(team => {
    refusal = api.submit(team.machine, 1, [(fog_551, 0.0), (sky_551, -1.0)])
    expect refusal.status() == 400 and refusal.text_at("field") == "results[1].score"
    expect listed(team) == ""

    _ = report(team, 2, [(fog_551, 0.04)])
    expect report(team, 1, [(fog_551, 0.0)]).int_at("superseded") == 0
    expect status(team, fog_551) == "passing"
  })
}

test "only a machine with a live key reports scores" with scenarios {
  with_team(team => {
    expect api.submit(team.root, 1, [(fog_551, 0.0)]).status() == 401
    _ = team.root.delete("/machines/{team.root.get("/machines").text_at("machines.0.id")}")
    expect api.submit(team.machine, 1, [(fog_551, 0.0)]).status() == 401
  })
}

test "a score that its own batch overrules doesn't use up a day" with scenarios {
  with_failures(team => {
    _ = report(team, 2, [(fog_551, 0.9)])
    _ = waive(team, [fog_551], "2027-03-20")
    (first, second) = each((0.04, 0.9), (0.9, 0.04))
    _ = report(team, 3, [(fog_551, first), (fog_551, second)])
    expect status(team, fog_551) == "over_limit"
    expect excused_days(team, fog_551) == 0
  })
}
