import server/scenarios
import ./api
import ./farm { excused_days, report, standing, status, waive, with_failures }
import ./samples { fog_551, sky_551, water_551 }
import ./studio { with_team }

test "a retired combination doesn't block until it's reported again, and keeps its count"
    with scenarios {
  with_failures(team => {
    _ = waive(team, [fog_551], "2027-03-05")
    scenarios.wait(scenarios.day)
    expect api.request_retirement(team.pat, [fog_551, water_551]).status() == 403
    expect api.request_retirement(team.lee, [fog_551, water_551]).status() == 204
    expect status(team, water_551) == "retired"
    expect team.pat.get("/blockers/today").int_at("blocking") == 0

    scenarios.wait(5 * scenarios.day)
    _ = report(team, 2, [(fog_551, 0.04)])
    expect status(team, fog_551) == "no_waiver"
    expect excused_days(team, fog_551) == 2
  })
}

test "a retirement that names an unknown combination retires none" with scenarios {
  with_team(team => {
    _ = report(team, 1, [(fog_551, 0.04)])
    refusal = api.request_retirement(team.lee, [fog_551, sky_551])
    expect refusal.status() == 409 and refusal.text_at("error") == "unknown_combination"
    expect refusal.text_at("message").contains("combinations[1]")
    expect standing(team, fog_551) == "no_waiver 0"
  })
}
