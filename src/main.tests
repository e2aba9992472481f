// Tests of the whole server: faults, races, access and generated requests.
import json
import tasks
import server/access_test { Customer }
import server/request_search
import server/scenarios { Reply, day, wait }
import ./api
import ./farm { consecutive_passes, excused_days, report, retire, status, waive, with_failures }
import ./samples { fog_551, fog_552, on_rtx, water_551 }
import ./studio { Team, with_server }

fn act(team: Team, id: Str, turn: Int) -> Reply {
  pat = team.pat.with_header("idempotency-key", "key-{turn}")
  match turn {
    0 => api.request_split(pat, id, [fog_551])
    1 => api.request_waiver(pat, [fog_551], :date("2027-04-01"))
    else => api.submit(team.machine, 2, [(fog_551, 0.045), (water_551, 0.0)])
  }
}

test "whatever fails or races, retries leave one of each change and the same count" with scenarios {
  set_time_limit(5m)
  with_failures(team => {
    id = waive(team, [fog_551, water_551], "2027-03-20")
    wait(2 * day)
    replies = simulate(() => tasks.map_index(3, turn => act(team, id, turn)))
    saved = team.pat.get("/waivers")
    for reply in replies {
      if reply.end is :status(201) { expect saved.contains(reply.text_at("id")) }
    }

    expect tasks.map_index(3, turn => act(team, id, turn).status()) == [201, 201, 200]
    expect team.pat.get("/waivers").int_at("items.size") == 3
    expect consecutive_passes(team, water_551) == 1
    for combination in [fog_551, water_551] { expect excused_days(team, combination) == 3 }
  })
}

fn switch_driver(team: Team, turn: Int) -> Reply {
  if turn == 0 {
    api.request_replacement(team.lee.with_header("idempotency-key", "key"), "driver", "551", "552")
  } else {
    api.submit(team.machine, 2, [(fog_552, 0.04)])
  }
}

test "a replacement that races with the new driver's first batch ends the same either way"
    with scenarios {
  set_time_limit(5m)
  with_failures(team => {
    id = waive(team, [fog_551], "2027-03-20")
    wait(2 * day)
    _ = simulate(() => tasks.map_index(2, turn => switch_driver(team, turn)))
    expect tasks.map_index(2, turn => switch_driver(team, turn).status()) == [201, 200]

    expect team.pat.get("/replacements").int_at("items.size") == 1
    shown = team.pat.get("/combinations?scene=fog")
    for at, status in ["retired", "excused"] {
      expect shown.text_at("items.{at}.status") == status
      expect shown.int_at("items.{at}.excused_days") == 3
      expect shown.json_at("items.{at}.waivers") == json.encode([id])
    }
  })
}

fn forget_or_report(team: Team, turn: Int) -> Reply {
  if turn == 0 {
    api.request_forgetting(team.lee.with_header("idempotency-key", "key"), "551")
  } else {
    api.submit(team.machine, 2, [(fog_551, 0.04)])
  }
}

test "forgetting that races with a result never hides it, and takes all or nothing" with scenarios {
  set_time_limit(5m)
  with_failures(team => {
    id = waive(team, [fog_551, water_551], "2027-03-20")
    wait(2 * day)
    retire(team, [fog_551, water_551])
    _ = simulate(() => tasks.map_index(2, turn => forget_or_report(team, turn)))
    replies = tasks.map_index(2, turn => forget_or_report(team, turn))
    expect replies.map(reply => reply.status()) == [200, 200]

    shown = team.pat.get("/waivers/{id}")
    outcome = (
      replies[0].int_at("forgotten"),
      status(team, fog_551),
      shown.text_at("status"),
      shown.int_at("combinations.size"),
    )

    expect outcome is (2, "no_waiver", "withdrawn", 0) | (1, "excused", "open", 1)
    expect team.pat.get("/combinations").int_at("items.size") == 1
    expect excused_days(team, fog_551) == 3
  })
}

// Some people of the one studio, who have used each route that needs a well-formed request.
fn set_up_team(name: Str) -> Customer {
  root = studio.log_in("root")
  (lead, programmer) =
    (studio.hire(root, "{name}-lead", "lead"), studio.hire(root, name, "programmer"))
  _ = studio.add_member(root, "{name}-spare", "lead")
  password = "{name}-spare password"
  unchanged = json.object().put("password", password).put("new_password", password)
  _ = studio.log_in("{name}-spare").post("/password", unchanged.finish())
  machine = studio.add_machine(root)

  (fog, water) = (on_rtx("{name}-fog"), on_rtx("{name}-water"))
  (retired, forgotten) = (on_rtx("{name}-old"), on_rtx("{name}-older"))
  _ = api.set_release(lead, "{name}-beta", "2027-04-01")
  _ = api.submit(machine, 1, [(fog, 0.04), (water, 0.04), (retired, 0.04), (forgotten, 0.04)])
  _ = api.request_retirement(lead, [forgotten])
  _ = api.request_forgetting(lead, "551")
  _ = api.request_retirement(lead, [retired])
  id = api.request_waiver(programmer, [fog, water], :date("2027-03-03")).text_at("id")
  part = api.request_split(programmer, id, [fog]).text_at("id")
  asked = api.request_extension(programmer, id, :date("2027-03-09")).text_at("id")
  _ = lead.post("/extensions/{asked}/approve", "")
  _ = api.request_extension(programmer, part, :date("2027-03-09"))
  _ = api.request_replacement(lead, "scene", fog.scene, "{name}-mist", gpu: "rtx")

  // `leavers` may use whatever is shared, which here is everything, so these go in `refused`.
  leaver_id = studio.add_member(root, "{name}-leaver", "admin").text_at("id")
  (leaver, old_machine) = (studio.log_in("{name}-leaver"), studio.add_machine(root))
  expect root.put("/members/{leaver_id}", `{"role":"admin","is_disabled":true}`).status() == 200
  machines = root.get("/machines")
  newest = machines.text_at("machines.{machines.int_at("machines.size") - 1}.id")
  expect root.delete("/machines/{newest}").status() == 204

  Customer {
    people: [root, lead, programmer, machine],
    refused: [
      (root, "POST /builds/*"),
      (lead, "/machines/*"),
      (lead, "POST PUT /members/*"),
      (lead, "PUT /policy"),
      (programmer, "POST PUT DELETE /* except /waivers/* /login /logout /password"),
      (machine, "/* except /builds/* /blockers/* /combinations /login /healthz"),
      (leaver, "/* except /login /healthz"),
      (old_machine, "/* except /login /healthz"),
    ],
  }
}

test "strangers see nothing, and each role is kept to its own routes" with scenarios {
  set_time_limit(5m)
  access_test.run(with_server, set_up_team, [:shared("/*")])
}

test "no sequence of requests breaks a rule" (seed: request_search.Seed) with scenarios {
  set_time_limit(5m)
  request_search.run(with_server, seed, set_up_team)
}

// Sends a write that has to work. A reply is stored along with its idempotency key, so one that
// grew with the data would let small requests fill the memory.
fn write_cheaply(by: scenarios.TestClient, route: Str, body: Str = "") -> Reply {
  (method, path) = route.cut(' ')
  reply = by.new_request(method, path else "", body).send()
  expect reply.status() < 300
  expect reply.body.size <= 400 + 4 * body.size
  reply
}

test "a write's reply grows with what was sent, and not with what's stored" with scenarios {
  studio.with_team(team => {
    many = List.filled_by(100, number => on_rtx("scene-{number}"))
    until = `{"milestone":"gold"}`
    _ = report(team, 1, many.map(combination => (combination, 0.04)))
    _ = api.set_release(team.lee, "gold", "2027-04-01")
    id = api.request_waiver(team.pat, many, :milestone("gold")).text_at("id")

    one = "\"combinations\":{json.encode([many[0]])}"
    passing =
      json.object().put("results", [api.Scored { combination: many[0], score: 0.0 }]).finish()
    terms = "\"title\":\"t\",\"limit\":1,\"until\":{until}"
    _ = write_cheaply(team.pat, "POST /waivers", "\{{terms},{one}}")
    _ = write_cheaply(team.pat, "POST /waivers/{id}/split", "\{\"title\":\"t\",{one}}")
    _ = write_cheaply(team.pat, "PATCH /waivers/{id}", `{"title":"t"}`)
    for decision in ["approve", "deny"] {
      wanted = "\{\"reason\":\"r\",\"until\":{until}}"
      asked = write_cheaply(team.pat, "POST /waivers/{id}/extensions", wanted).text_at("id")
      _ = write_cheaply(team.lee, "POST /extensions/{asked}/{decision}")
    }

    for build in 2..=4 {
      _ = write_cheaply(team.machine, "POST /builds/{build}/results", passing)
    }

    update = `{"field":"driver","from":"551","to":"552"}`
    _ = write_cheaply(team.lee, "POST /replacements", update)
    _ = write_cheaply(team.lee, "POST /combinations/retire", "\{{one}}")
    _ = write_cheaply(team.lee, "POST /combinations/forget", `{"driver":"551"}`)
    _ = write_cheaply(team.lee, "PUT /milestones/gold", `{"date":"2027-05-01","is_release":true}`)
    _ = write_cheaply(team.root, "PUT /policy", team.root.get("/policy").body)
    _ = write_cheaply(team.pat, "DELETE /waivers/{id}")
  })
}
