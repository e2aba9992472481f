// Results that arrive late or twice, for combinations that are retired or forgotten.
import server/scenarios { Reply }
import ./farm {
  blockers, clear_away, consecutive_passes, listed, replace, report, retire, standing, waivers,
  with_new_driver,
}
import ./samples { fog_551, fog_552, on_rtx, sky_551, sky_552 }
import ./studio { Team, with_team }

const sea_551 = on_rtx("sea")

// How many results passed, failed and were superseded.
fn counts(receipt: Reply) -> List<Int> {
  ["passed", "failed", "superseded"].map(field => receipt.int_at(field))
}

// Build 2 has begun to report. Build 3 gives fog/552 this score, and then Lee gives up on 552.
fn abandon_552(team: Team, score: F64) {
  _ = report(team, 1, [(fog_551, 0.0)])
  _ = replace(team, "driver", "551", "552")
  _ = report(team, 2, [(sky_551, 0.0)])
  _ = report(team, 3, [(fog_552, score)])
  retire(team, [fog_552])
  expect clear_away(team, "552") == 1
}

test "a late batch is saved, though it names what's forgotten and its predecessor" with scenarios {
  with_team(team => {
    abandon_552(team, 0.04)
    expect counts(report(team, 2, [(fog_551, 0.0), (fog_552, 0.04), (sea_551, 0.9)])) == [1, 2, 1]
    expect listed(team) == "fog/551, sea/551, sky/551"
    expect [fog_551, sea_551, sky_551].map(combination => standing(team, combination))
      == ["passing 0", "no_waiver 0", "passing 0"]
  })
}

test "a late pass on a forgotten driver unblocks nothing" with scenarios {
  with_team(team => {
    abandon_552(team, 0.0)
    _ = report(team, 2, [(fog_551, 0.9)])
    expect blockers(team) == 1

    expect counts(report(team, 2, [(fog_552, 0.0)])) == [1, 0, 1]
    expect blockers(team) == 1 and standing(team, fog_551) == "no_waiver 0"
    expect listed(team) == "fog/551, sky/551"
  })
}

test "a retry leaves a combination forgotten, and a worse score brings it back" with scenarios {
  with_new_driver(days: 1, (team, a) => {
    _ = report(team, 2, [(fog_552, 0.04)])
    expect clear_away(team, "551") == 1

    expect counts(report(team, 1, [(fog_551, 0.04)])) == [0, 1, 0]
    expect listed(team) == "fog/552" and blockers(team) == 0
    expect standing(team, fog_552) == "excused 1" and waivers(team, fog_552) == [a]

    _ = report(team, 1, [(fog_551, 0.06)])
    expect listed(team) == "fog/551, fog/552" and standing(team, fog_551) == "no_waiver 1"
  })
}

test "a late pass leaves a combination forgotten, and a worse failure doesn't" with scenarios {
  with_new_driver(days: 10, (team, _) => {
    _ = report(team, 1, [(sky_551, 0.0)])
    _ = report(team, 2, [(sky_551, 0.04)])
    _ = report(team, 3, [(sky_552, 0.0)])
    expect clear_away(team, "551") == 1
    expect report(team, 1, [(sky_551, 0.0)]).int_at("superseded") == 1
    expect listed(team) == "fog/551, sky/552"

    _ = report(team, 2, [(sky_551, 0.05)])
    expect standing(team, sky_551) == "no_waiver 0"
  })
}

test "what's retired by hand stays so until a later build reports it" with scenarios {
  with_team(team => {
    _ = report(team, 1, [(sky_551, 0.0)])
    _ = report(team, 2, [(fog_551, 0.04)])
    retire(team, [fog_551])
    expect counts(report(team, 1, [(fog_551, 0.0)])) == [1, 0, 1]
    expect standing(team, fog_551) == "retired 0"

    _ = report(team, 3, [(fog_551, 0.04)])
    expect standing(team, fog_551) == "no_waiver 0"
  })
}

test "a late failure is saved for what stays forgotten, and breaks its run of passes"
    with scenarios {
  with_team(team => {
    for build in 1..=3 { _ = report(team, build, [(fog_551, 0.0)]) }
    retire(team, [fog_551])
    _ = clear_away(team, "551")
    _ = report(team, 2, [(fog_551, 0.9)])
    expect listed(team) == ""

    _ = report(team, 4, [(fog_551, 0.0)])
    expect consecutive_passes(team, fog_551) == 2
  })
}

test "a repeat is worse if it now fails by a lower tolerance, whatever its score" with scenarios {
  with_team(team => {
    _ = report(team, 1, [(fog_551, 0.01)])
    retire(team, [fog_551])
    _ = report(team, 1, [(fog_551, 0.01)])
    expect standing(team, fog_551) == "retired 0"

    strict = `{"tolerance":0,"passes_to_trim":3,"free_days":14,"max_days":90}`
    expect team.root.put("/policy", strict).status() == 200
    _ = report(team, 1, [(fog_551, each(0.005, 0.01))])
    expect standing(team, fog_551) == "no_waiver 0"
  })
}
