import server/scenarios
import ./api
import ./farm { report, standing }
import ./samples { fog_551, sky_551 }
import ./studio { with_team }

test "a retirement that names an unknown combination retires none" with scenarios {
  with_team(team => {
    _ = report(team, 1, [(fog_551, 0.04)])
    refusal = api.request_retirement(team.lee, [fog_551, sky_551])
    expect refusal.status() == 409 and refusal.text_at("error") == "unknown_combination"
    expect refusal.text_at("message").contains("combinations[1]")
    expect standing(team, fog_551) == "no_waiver 0"
  })
}
