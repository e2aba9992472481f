import server/scenarios { day, wait }
import ./api
import ./farm { report, waive, with_failures }
import ./samples { fog_551, on_rtx, water_551 }
import ./studio { with_team }

test "today's blockers are the failures that nothing excuses" with scenarios {
  with_failures(team => {
    first = team.machine.get("/blockers/today?limit=1")
    expect first.int_at("blocking") == 2 and first.int_at("items.size") == 1
    second = team.machine.get("/blockers/today?from={first.text_at("next")}")
    expect second.text_at("items.0.combination.scene") == "water"

    _ = waive(team, [fog_551], "2027-03-02")
    _ = report(team, 2, [(water_551, 0.0)])
    clear = team.machine.get("/blockers/today")
    expect clear.json_at("is_blocked") == "false" and clear.int_at("excused") == 1

    wait(day)
    expect team.machine.get("/blockers/today").json_at("is_blocked") == "true"
  })
}

test "a release is blocked by the waivers that expire by its day" with scenarios {
  with_failures(team => {
    _ = api.set_release(team.lee, "beta", "2027-03-10")
    expect api.request_waiver(team.pat, [fog_551], :milestone("beta")).status() == 201
    _ = waive(team, [water_551], "2027-03-11")
    expect team.pat.get("/blockers/today").int_at("blocking") == 0

    forecast = team.pat.get("/blockers/release")
    expect forecast.int_at("blocking") == 1 and forecast.int_at("excused") == 1
    expect forecast.text_at("items.0.reason") == "waiver_expired"
    expect forecast.int_at("items.0.excused_days") == 9
  })
}

test "a release is blocked by what will have run out of days" with scenarios {
  with_failures(team => {
    _ = waive(team, [fog_551, water_551], "2028-01-01")
    _ = api.set_release(team.lee, "beta", "2027-03-14")
    expect team.pat.get("/blockers/release").int_at("blocking") == 0
    _ = api.set_release(team.lee, "beta", "2027-03-15")
    expect team.pat.get("/blockers/release").text_at("items.1.reason") == "out_of_days"
  })
}

test "the next release is the earliest that hasn't passed" with scenarios {
  with_failures(team => {
    _ = team.lee.put("/milestones/art-lock", `{"date":"2027-03-02","is_release":false}`)
    expect team.pat.get("/blockers/release").text_at("error") == "no_release"

    _ = api.set_release(team.lee, "gold", "2027-04-01")
    _ = api.set_release(team.lee, "preview", "2027-03-03")
    wait(2 * day)
    expect team.pat.get("/blockers/release").text_at("release") == "preview"
    wait(day)
    expect team.pat.get("/blockers/release").text_at("release") == "gold"
  })
}

test "of two releases on one day, the next is the first by name" with scenarios {
  with_team(team => {
    for name in ["gold", "beta"] {
      expect api.set_release(team.lee, name, "2027-04-01").status() == 200
    }

    expect team.pat.get("/blockers/release").text_at("release") == "beta"
  })
}

type Mark = passing | excused | blocking

test "the pages list each blocker once, whatever lies between them" (marks: [Mark; 6])
    with scenarios {
  with_team(team => {
    scenes = ["a", "b", "c", "d", "e", "f"]
    _ = api.set_release(team.lee, "beta", "2027-03-05")
    var blockers = List<Text>()
    for at, mark in marks {
      _ = report(team, 1, [(on_rtx(scenes[at]), if mark is :passing { 0.0 } else { 0.04 })])
      if mark is :excused { _ = waive(team, [on_rtx(scenes[at])], "2027-03-10") }
      if mark is :blocking { blockers.push(scenes[at]) }
    }

    for path in ["/blockers/today", "/blockers/release"] {
      for limit in 1..=3 {
        var listed = List<Text>(), from = ""
        loop {
          page = team.machine.get("{path}?limit={limit}&from={from}")
          expect page.int_at("blocking") == blockers.size
          expect page.int_at("excused") == marks.count(mark => mark is :excused)
          expect page.int_at("items.size") == min(limit, blockers.size - listed.size)
          for at in 0..page.int_at("items.size") {
            listed.push(page.text_at("items.{at}.combination.scene"))
          }

          expect (page.json_at("next") == "null") == (listed.size == blockers.size)
          if listed.size == blockers.size { break }
          from = page.text_at("next")
        }

        expect listed == blockers
      }
    }
  })
}
