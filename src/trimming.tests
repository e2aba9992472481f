// When a run of passes takes a combination out of its waivers.
import json
import server/scenarios
import ./farm {
  excused_days, report, retire, standing, status, waive, with_failures, with_known_defect,
}
import ./samples { fog_551, sky_551, water_551 }

test "three passes in a row trim a combination from every waiver, and leave the others"
    with scenarios {
  with_failures(team => {
    both = waive(team, [fog_551, water_551], "2027-03-20")
    only_fog = waive(team, [fog_551], "2027-03-20")
    for at, score in [0.0, 0.0, 0.04, 0.0, 0.0] {
      expect report(team, 2 + at, [(fog_551, score)]).int_at("trimmed.size") == 0
    }

    receipt = report(team, 7, [(fog_551, 0.0), (water_551, 0.0)])
    expect receipt.json_at("trimmed") == json.encode([fog_551])
    expect team.pat.get("/waivers/{only_fog}").text_at("status") == "recovered"
    shown = team.pat.get("/waivers/{both}")
    expect shown.text_at("status") == "open"
    expect shown.text_at("combinations.0.hold") == "trimmed"
    expect shown.text_at("combinations.1.hold") == "held"

    // A relapse blocks at once, and the earlier days still count.
    _ = report(team, 8, [(fog_551, 0.04)])
    expect status(team, fog_551) == "no_waiver"
    expect excused_days(team, fog_551) == 1
  })
}

test "repeats of one build, or a build that also failed, trim nothing" with scenarios {
  with_failures(team => {
    _ = waive(team, [fog_551], "2027-03-20")
    for build in [2, 3, 3, 3] { _ = report(team, build, [(fog_551, 0.0)]) }
    _ = report(team, 4, [(fog_551, 0.0), (fog_551, 0.04)])
    expect status(team, fog_551) == "excused"
  })
}

test "a late pass trims what's retired, and leaves it retired" with scenarios {
  with_known_defect(days: 1, (team, a) => {
    _ = report(team, 2, [(sky_551, 0.0)])
    for build in 3..=4 { _ = report(team, build, [(fog_551, 0.0)]) }
    retire(team, [fog_551])

    receipt = report(team, 2, [(fog_551, 0.0)])
    expect receipt.int_at("superseded") == 1
      and receipt.json_at("trimmed") == json.encode([fog_551])
    expect standing(team, fog_551) == "retired 1"
    expect team.pat.get("/waivers/{a}").text_at("status") == "recovered"
  })
}
