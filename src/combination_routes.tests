import server/scenarios
import ./farm { report }
import ./samples { fog_551, water_551 }
import ./studio { with_team }

test "combinations are filtered and paged" with scenarios {
  with_team(team => {
    _ = report(team, 1, [(water_551, 0.0), (fog_551, 0.0)])
    expect team.machine.get("/combinations?gpu=arc").int_at("items.size") == 0
    first = team.machine.get("/combinations?gpu=rtx&driver=551&quality=high&limit=1")
    expect first.text_at("items.0.combination.scene") == "fog"
    second = team.machine.get("/combinations?limit=1&from={first.text_at("next")}")
    expect second.text_at("items.0.combination.scene") == "water"
      and second.json_at("next") == "null"
  })
}
