import server/scenarios { day, kill, move_clock, start, wait }
import ./studio { report, request_waiver, standing, status, waive, with_failures }

test "a waiver excuses the chosen combinations, up to its limit" with scenarios {
  with_failures(team => {
    id = waive(team.pat, ["fog"], "2027-03-10")
    expect status(team.pat, "fog") == "excused" and status(team.pat, "water") == "no_waiver"

    _ = report(team.machine, 2, [("fog", 0.2)])
    expect status(team.pat, "fog") == "excused"
    _ = report(team.machine, 3, [("fog", 0.2000001)])
    expect team.lee.get("/waivers/{id}").text_at("combinations.0.reason") == "over_limit"
  })
}

test "days count once, and only while a combination is excused" with scenarios {
  with_failures(team => {
    wait(2 * day)
    for _ in 0..2 { _ = waive(team.pat, ["fog"], "2027-03-20") }
    expect standing(team.pat, "fog", "excused_days") == "1"

    wait(2 * day)
    _ = report(team.machine, 2, [("fog", 0.9)])
    wait(3 * day)
    _ = report(team.machine, 3, [("fog", 0.1)])
    expect standing(team.pat, "fog", "excused_days") == "4"
  })
}

test "overlapping waivers can't outlast the free days" with scenarios {
  with_failures(team => {
    _ = waive(team.pat, ["fog"], "2027-03-11")
    wait(9 * day)
    _ = waive(team.lee, ["fog", "water"], "9999-12-31")
    wait(4 * day)
    expect status(team.pat, "fog") == "excused"
    wait(day)
    expect status(team.pat, "fog") == "out_of_days" and status(team.pat, "water") == "excused"
    expect standing(team.pat, "fog", "excused_days") == "14"
    expect team.pat.get("/waivers?status=open").int_at("items.size") == 1
  })
}

test "a waiver needs known combinations and an end that's to come" with scenarios {
  with_failures(team => {
    soon = `{"date":"2027-03-02"}`
    expect request_waiver(team.pat, ["fog", "typo"], soon).text_at("error") == "unknown_combination"
    expect request_waiver(team.pat, [], soon).status() == 400
    expect request_waiver(team.pat, ["fog"], `{"date":"2027-03-01"}`).text_at("error")
      == "past_date"
    expect request_waiver(team.pat, ["fog"], `{"milestone":"x"}`).text_at("error")
      == "unknown_milestone"
    expect request_waiver(team.machine, ["fog"], soon).status() == 401
    expect status(team.pat, "fog") == "no_waiver"

    for _ in 0..10 {
      expect request_waiver(team.pat, ["fog", "fog"], soon).status() == 201
    }

    expect request_waiver(team.pat, ["fog"], soon).text_at("error") == "quota"
  })
}

test "withdrawing a waiver and making another keeps the count" with scenarios {
  with_failures(team => {
    id = waive(team.pat, ["fog"], "2027-03-20")
    wait(3 * day)
    expect studio.hire(team.root, "sam", "programmer").delete("/waivers/{id}").status() == 403
    expect team.lee.delete("/waivers/{id}").status() == 204
    expect team.pat.delete("/waivers/{id}").text_at("error") == "waiver_ended"
    expect status(team.pat, "fog") == "no_waiver"

    wait(3 * day)
    _ = waive(team.pat, ["fog"], "2027-03-20")
    expect standing(team.pat, "fog", "excused_days") == "5"
  })
}

test "days count and waivers expire while the server is down" with scenarios {
  with_failures(team => {
    id = waive(team.pat, ["fog"], "2027-03-05")
    kill()
    wait(9 * day)
    start([])
    expect team.pat.get("/waivers/{id}").text_at("status") == "expired"
    expect standing(team.pat, "fog", "excused_days") == "4"
  })
}

test "a waiver stops excusing on its day, even if that can't be saved" with scenarios {
  with_failures(team => {
    id = waive(team.pat, ["fog", "water"], "2027-03-03")
    scenarios.set_disk_fault(:full)
    wait(2 * day)
    expect team.pat.get("/waivers/{id}").text_at("status") == "expired"
    today = team.machine.get("/blockers/today")
    expect today.json_at("is_blocked") == "true" and today.int_at("blocking") == 2
    expect today.text_at("items.0.reason") == "waiver_expired"
    expect today.int_at("items.0.excused_days") == 2
  })
}

test "setting the clock back doesn't revive a waiver or lower a count" with scenarios {
  with_failures(team => {
    id = waive(team.pat, ["fog"], "2027-03-05")
    wait(4 * day)
    move_clock(-3 * day)
    shown = team.pat.get("/waivers/{id}")
    expect shown.text_at("status") == "expired"
      and shown.text_at("combinations.0.hold") == "released"
    expect status(team.pat, "fog") == "no_waiver"
    expect standing(team.pat, "fog", "excused_days") == "4"
  })
}

test "renaming and splitting keep the count and the terms" with scenarios {
  with_failures(team => {
    id = waive(team.pat, ["fog", "water"], "2027-06-01")
    wait(13 * day)
    expect team.pat.patch("/waivers/{id}", `{"title":"All new"}`).text_at("title") == "All new"
    expect team.pat.patch("/waivers/{id}", `{"title":"Looser","limit":9}`).status() == 400

    part = studio.split(team.pat, id, ["fog"])
    expect part.text_at("expires_on") == "2027-06-01" and part.json_at("limit") == "0.2"
    expect part.int_at("combinations.0.excused_days") == 14
    expect team.pat.get("/waivers/{id}").int_at("combinations.size") == 1

    wait(day)
    for scene in ["fog", "water"] { expect status(team.pat, scene) == "out_of_days" }
  })
}

test "a split moves some of what's held, and not all of it" with scenarios {
  with_failures(team => {
    id = waive(team.lee, ["fog"], "2027-06-01")
    expect studio.split(team.pat, id, ["fog"]).status() == 403
    expect team.pat.patch("/waivers/{id}", `{"title":"Mine"}`).status() == 403
    expect studio.split(team.lee, id, ["water"]).text_at("error") == "not_held"
    expect studio.split(team.lee, id, ["fog"]).text_at("error") == "nothing_left"
    expect team.lee.get("/waivers").int_at("items.size") == 1
  })
}

test "renaming a large waiver doesn't store a copy of it" with scenarios {
  with_failures(team => {
    scenes = List.filled_by(100, number => "scene-{number}")
    _ = report(team.machine, 2, scenes.map(scene => (scene[..], 0.1)))
    id = waive(team.pat, scenes.map(scene => scene[..]), "2027-06-01")
    pat = team.pat.with_header("idempotency-key", "rename")
    expect pat.patch("/waivers/{id}", `{"title":"First"}`).status() == 200
    expect team.pat.patch("/waivers/{id}", `{"title":"Second"}`).status() == 200

    // A repeat gets what was stored, and undoes nothing.
    stored = pat.patch("/waivers/{id}", `{"title":"First"}`)
    expect stored.text_at("title") == "First" and stored.body.size < 500
    expect team.pat.get("/waivers/{id}").text_at("title") == "Second"
  })
}
