// Which predecessors a successor finds, and whose waivers it joins. The numbered cases are those of
// the ticket on five faults around a driver switch.
import server/scenarios
import ./drivers {
  clear_away, fog_551, fog_552, fog_553, listed, replace, replaces, report, retire, standing,
  wait_days, waive, waivers,
}
import ./studio { Team, with_team }

// Fog/552 was tried and forgotten. Fog/551 has since used up its days, under the waiver whose id
// the scene is given.
fn with_forgotten_trial(scene: fn(Team, Str)) {
  with_team(hired => {
    var team = copy hired
    _ = report(team, 1, [(fog_552, 0.04)])
    expect retire(team, [fog_552]).status() == 204 and clear_away(team, "552") == 1
    _ = report(team, 2, [(fog_551, 0.04)])
    id = waive(team, fog_551)
    wait_days(edit team, 20)
    scene(team, id)
  })
}

test "4: the way back goes on past a forgotten driver" with scenarios {
  with_forgotten_trial((team, a) => {
    _ = replace(team, "driver", "551", "552")
    _ = replace(team, "driver", "552", "553")
    _ = report(team, 3, [(fog_553, 0.04)])
    expect standing(team, fog_553) == "out_of_days 14" and waivers(team, fog_553) == [a]
    expect replaces(team, fog_553) == [fog_551, fog_552]
    expect standing(team, fog_551) == "retired 14" and listed(team) == "fog/551, fog/553"

    expect drivers.request_waiver(team, fog_553).status() == 201
    expect standing(team, fog_553) == "out_of_days 14"
  })
}

test "a replacement that's declared late leads past a forgotten driver too" with scenarios {
  with_forgotten_trial((team, a) => {
    _ = report(team, 3, [(fog_553, 0.04)])
    expect replace(team, "driver", "551", "552") == 0
    expect replace(team, "driver", "552", "553") == 1
    expect standing(team, fog_553) == "out_of_days 14" and waivers(team, fog_553) == [a]
    expect replaces(team, fog_553) == [fog_551, fog_552] and standing(team, fog_551) == "retired 14"
  })
}
