import server/scenarios { day, kill, move_clock, start, wait }
import ./api
import ./farm { excused_days, report, status, waive, with_failures }
import ./samples { fog_551, on_rtx, water_551 }
import ./studio

test "a waiver excuses the chosen combinations, up to its limit" with scenarios {
  with_failures(team => {
    id = waive(team, [fog_551], "2027-03-10")
    expect status(team, fog_551) == "excused" and status(team, water_551) == "no_waiver"

    _ = report(team, 2, [(fog_551, 0.05)])
    expect status(team, fog_551) == "excused"
    _ = report(team, 3, [(fog_551, 0.0500001)])
    expect team.lee.get("/waivers/{id}").text_at("combinations.0.reason") == "over_limit"
  })
}

test "days count once, and only while a combination is excused" with scenarios {
  with_failures(team => {
    wait(2 * day)
    for _ in 0..2 { _ = waive(team, [fog_551], "2027-03-20") }
    expect excused_days(team, fog_551) == 1

    wait(2 * day)
    _ = report(team, 2, [(fog_551, 0.9)])
    wait(3 * day)
    _ = report(team, 3, [(fog_551, 0.04)])
    expect excused_days(team, fog_551) == 4
  })
}

test "overlapping waivers can't outlast the free days" with scenarios {
  with_failures(team => {
    _ = waive(team, [fog_551], "2027-03-11")
    wait(9 * day)
    expect api.request_waiver(team.lee, [fog_551, water_551], :date("9999-12-31")).status() == 201
    wait(4 * day)
    expect status(team, fog_551) == "excused"
    wait(day)
    expect status(team, fog_551) == "out_of_days" and status(team, water_551) == "excused"
    expect excused_days(team, fog_551) == 14
    expect team.pat.get("/waivers?status=open").int_at("items.size") == 1
  })
}

test "a waiver needs known combinations and an end that's to come" with scenarios {
  with_failures(team => {
    soon = api.End.date("2027-03-02")
    expect api.request_waiver(team.pat, [fog_551, on_rtx("typo")], soon).text_at("error")
      == "unknown_combination"
    expect api.request_waiver(team.pat, [], soon).status() == 400
    expect api.request_waiver(team.pat, [fog_551], :date("2027-03-01")).text_at("error")
      == "past_date"
    expect api.request_waiver(team.pat, [fog_551], :milestone("x")).text_at("error")
      == "unknown_milestone"
    expect api.request_waiver(team.machine, [fog_551], soon).status() == 401
    expect status(team, fog_551) == "no_waiver"

    for _ in 0..10 {
      expect api.request_waiver(team.pat, [fog_551, fog_551], soon).status() == 201
    }

    expect api.request_waiver(team.pat, [fog_551], soon).text_at("error") == "quota"
  })
}

test "withdrawing a waiver and making another keeps the count" with scenarios {
  with_failures(team => {
    id = waive(team, [fog_551], "2027-03-20")
    wait(3 * day)
    expect studio.hire(team.root, "sam", "programmer").delete("/waivers/{id}").status() == 403
    expect team.lee.delete("/waivers/{id}").status() == 204
    expect team.pat.delete("/waivers/{id}").text_at("error") == "waiver_ended"
    expect status(team, fog_551) == "no_waiver"

    wait(3 * day)
    _ = waive(team, [fog_551], "2027-03-20")
    expect excused_days(team, fog_551) == 5
  })
}

test "days count and waivers expire while the server is down" with scenarios {
  with_failures(team => {
    id = waive(team, [fog_551], "2027-03-05")
    kill()
    wait(9 * day)
    start([])
    expect team.pat.get("/waivers/{id}").text_at("status") == "expired"
    expect excused_days(team, fog_551) == 4
  })
}

test "a waiver stops excusing on its day, even if that can't be saved" with scenarios {
  with_failures(team => {
    id = waive(team, [fog_551, water_551], "2027-03-03")
    scenarios.set_disk_fault(:full)
    wait(2 * day)
    expect team.pat.get("/waivers/{id}").text_at("status") == "expired"
    today = team.machine.get("/blockers/today")
    expect today.json_at("is_blocked") == "true" and today.int_at("blocking") == 2
    expect today.text_at("items.0.reason") == "waiver_expired"
    expect today.int_at("items.0.excused_days") == 2
  })
}

test "setting the clock back doesn't revive a waiver or lower a count" with scenarios {
  with_failures(team => {
    id = waive(team, [fog_551], "2027-03-05")
    wait(4 * day)
    move_clock(-3 * day)
    shown = team.pat.get("/waivers/{id}")
    expect shown.text_at("status") == "expired"
      and shown.text_at("combinations.0.hold") == "released"
    expect status(team, fog_551) == "no_waiver"
    expect excused_days(team, fog_551) == 4
  })
}

test "renaming and splitting keep the count and the terms" with scenarios {
  with_failures(team => {
    id = waive(team, [fog_551, water_551])
    wait(13 * day)
    expect team.pat.patch("/waivers/{id}", `{"title":"All new"}`).text_at("title") == "All new"
    expect team.pat.patch("/waivers/{id}", `{"title":"Looser","limit":9}`).status() == 400

    part = api.request_split(team.pat, id, [fog_551])
    expect part.text_at("expires_on") == "2027-06-01" and part.json_at("limit") == "0.05"
    expect part.int_at("combinations.0.excused_days") == 14
    expect team.pat.get("/waivers/{id}").int_at("combinations.size") == 1

    wait(day)
    for combination in [fog_551, water_551] { expect status(team, combination) == "out_of_days" }
  })
}

test "a split moves some of what's held, and not all of it" with scenarios {
  with_failures(team => {
    id = api.request_waiver(team.lee, [fog_551], :date("2027-06-01")).text_at("id")
    expect api.request_split(team.pat, id, [fog_551]).status() == 403
    expect team.pat.patch("/waivers/{id}", `{"title":"Mine"}`).status() == 403
    expect api.request_split(team.lee, id, [water_551]).text_at("error") == "not_held"
    expect api.request_split(team.lee, id, [fog_551]).text_at("error") == "nothing_left"
    expect team.lee.get("/waivers").int_at("items.size") == 1
  })
}

test "renaming a large waiver doesn't store a copy of it" with scenarios {
  with_failures(team => {
    many = List.filled_by(100, number => on_rtx("scene-{number}"))
    _ = report(team, 2, many.map(combination => (combination, 0.04)))
    id = waive(team, many)
    pat = team.pat.with_header("idempotency-key", "rename")
    expect pat.patch("/waivers/{id}", `{"title":"First"}`).status() == 200
    expect team.pat.patch("/waivers/{id}", `{"title":"Second"}`).status() == 200

    // A repeat gets what was stored, and undoes nothing.
    stored = pat.patch("/waivers/{id}", `{"title":"First"}`)
    expect stored.text_at("title") == "First" and stored.body.size < 500
    expect team.pat.get("/waivers/{id}").text_at("title") == "Second"
  })
}
