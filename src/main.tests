// Tests of the whole server: faults, races, access and generated requests.
import json
import tasks
import server/access_test { Customer }
import server/request_search
import server/scenarios { Reply, day, wait }
import ./samples { fog_552, on_rtx }
import ./studio { Team, report, standing, waive, with_failures, with_server }

fn act(team: Team, id: Str, turn: Int) -> Reply {
  pat = team.pat.with_header("idempotency-key", "key-{turn}")
  match turn {
    0 => studio.split(pat, id, ["fog"])
    1 => studio.request_waiver(pat, ["fog"], `{"date":"2027-04-01"}`)
    else => report(team.machine, 2, [("fog", 0.15), ("water", 0.0)])
  }
}

test "whatever fails or races, retries leave one of each change and the same count" with scenarios {
  set_time_limit(5m)
  with_failures(team => {
    id = waive(team.pat, ["fog", "water"], "2027-03-20")
    wait(2 * day)
    replies = simulate(() => tasks.map_index(3, turn => act(team, id, turn)))
    saved = team.pat.get("/waivers")
    for reply in replies {
      if reply.end is :status(201) { expect saved.contains(reply.text_at("id")) }
    }

    expect tasks.map_index(3, turn => act(team, id, turn).status()) == [201, 201, 200]
    expect team.pat.get("/waivers").int_at("items.size") == 3
    expect standing(team.pat, "water", "consecutive_passes") == "1"
    for scene in ["fog", "water"] { expect standing(team.pat, scene, "excused_days") == "3" }
  })
}

fn switch_driver(team: Team, turn: Int) -> Reply {
  if turn == 0 {
    studio.replace(team.lee.with_header("idempotency-key", "key"), "driver", "551", "552")
  } else {
    studio.submit(team.machine, 2, [studio.Scored { combination: fog_552, score: 0.1 }])
  }
}

test "a replacement that races with the new driver's first batch ends the same either way"
    with scenarios {
  set_time_limit(5m)
  with_failures(team => {
    id = waive(team.pat, ["fog"], "2027-03-20")
    wait(2 * day)
    _ = simulate(() => tasks.map_index(2, turn => switch_driver(team, turn)))
    expect tasks.map_index(2, turn => switch_driver(team, turn).status()) == [201, 200]

    expect team.pat.get("/replacements").int_at("items.size") == 1
    shown = team.pat.get("/combinations?scene=fog")
    for at, status in ["retired", "excused"] {
      expect shown.text_at("items.{at}.status") == status
      expect shown.int_at("items.{at}.excused_days") == 3
      expect shown.json_at("items.{at}.waivers") == json.encode([id])
    }
  })
}

fn forget_or_report(team: Team, turn: Int) -> Reply {
  if turn == 0 {
    studio.forget(team.lee.with_header("idempotency-key", "key"), "551")
  } else {
    report(team.machine, 2, [("fog", 0.1)])
  }
}

test "forgetting that races with a result never hides it, and takes all or nothing" with scenarios {
  set_time_limit(5m)
  with_failures(team => {
    id = waive(team.pat, ["fog", "water"], "2027-03-20")
    wait(2 * day)
    _ = team.lee.post(
      "/combinations/retire",
      "\{\"combinations\":{studio.choice(["fog", "water"])}}",
    )
    _ = simulate(() => tasks.map_index(2, turn => forget_or_report(team, turn)))
    replies = tasks.map_index(2, turn => forget_or_report(team, turn))
    expect replies.map(reply => reply.status()) == [200, 200]

    shown = team.pat.get("/waivers/{id}")
    outcome = (
      replies[0].int_at("forgotten"),
      studio.status(team.pat, "fog"),
      shown.text_at("status"),
      shown.int_at("combinations.size"),
    )

    expect outcome is (2, "no_waiver", "withdrawn", 0) | (1, "excused", "open", 1)
    expect team.pat.get("/combinations").int_at("items.size") == 1
    expect standing(team.pat, "fog", "excused_days") == "3"
  })
}

// Some people of the one studio, who have used each route that needs a well-formed request.
fn set_up_team(name: Str) -> Customer {
  root = studio.log_in("root")
  (lead, programmer) =
    (studio.hire(root, "{name}-lead", "lead"), studio.hire(root, name, "programmer"))
  _ = studio.add_member(root, "{name}-spare", "lead")
  password = "{name}-spare password"
  unchanged = json.object().put("password", password).put("new_password", password)
  _ = studio.log_in("{name}-spare").post("/password", unchanged.finish())
  machine = studio.add_machine(root)

  (fog, water, old_scene) = ("{name}-fog", "{name}-water", "{name}-old")
  _ = studio.set_release(lead, "{name}-beta", "2027-04-01")
  older_scene = "{name}-older"
  _ = report(machine, 1, [(fog, 0.1), (water, 0.1), (old_scene, 0.1), (older_scene, 0.1)])
  _ = lead.post("/combinations/retire", "\{\"combinations\":{studio.choice([older_scene])}}")
  _ = studio.forget(lead, "551")
  _ = lead.post("/combinations/retire", "\{\"combinations\":{studio.choice([old_scene])}}")
  id = waive(programmer, [fog, water], "2027-03-03")
  part = studio.split(programmer, id, [fog]).text_at("id")
  asked = studio.ask_to_extend(programmer, id, "2027-03-09").text_at("id")
  _ = lead.post("/extensions/{asked}/approve", "")
  _ = studio.ask_to_extend(programmer, part, "2027-03-09")
  _ = studio.replace(lead, "scene", fog, "{name}-mist", gpu: "rtx")

  // `leavers` may use whatever is shared, which here is everything, so these go in `refused`.
  leaver_id = studio.add_member(root, "{name}-leaver", "admin").text_at("id")
  (leaver, old_machine) = (studio.log_in("{name}-leaver"), studio.add_machine(root))
  expect root.put("/members/{leaver_id}", `{"role":"admin","is_disabled":true}`).status() == 200
  machines = root.get("/machines")
  newest = machines.text_at("machines.{machines.int_at("machines.size") - 1}.id")
  expect root.delete("/machines/{newest}").status() == 204

  Customer {
    people: [root, lead, programmer, machine],
    refused: [
      (root, "POST /builds/*"),
      (lead, "/machines/*"),
      (lead, "POST PUT /members/*"),
      (lead, "PUT /policy"),
      (programmer, "POST PUT DELETE /* except /waivers/* /login /logout /password"),
      (machine, "/* except /builds/* /blockers/* /combinations /login /healthz"),
      (leaver, "/* except /login /healthz"),
      (old_machine, "/* except /login /healthz"),
    ],
  }
}

test "strangers see nothing, and each role is kept to its own routes" with scenarios {
  set_time_limit(5m)
  access_test.run(with_server, set_up_team, [:shared("/*")])
}

test "no sequence of requests breaks a rule" (seed: request_search.Seed) with scenarios {
  set_time_limit(5m)
  request_search.run(with_server, seed, set_up_team)
}

// Sends a write that has to work. A reply is stored along with its idempotency key, so one that
// grew with the data would let small requests fill the memory.
fn write_cheaply(by: scenarios.TestClient, route: Str, body: Str = "") -> Reply {
  (method, path) = route.cut(' ')
  reply = by.new_request(method, path else "", body).send()
  expect reply.status() < 300
  expect reply.body.size <= 400 + 4 * body.size
  reply
}

test "a write's reply grows with what was sent, and not with what's stored" with scenarios {
  studio.with_team(team => {
    scenes = List.filled_by(100, number => "scene-{number}")
    until = `{"milestone":"gold"}`
    _ = report(team.machine, 1, scenes.map(scene => (scene[..], 0.1)))
    _ = studio.set_release(team.lee, "gold", "2027-04-01")
    id = studio.request_waiver(team.pat, scenes.map(scene => scene[..]), until).text_at("id")

    one = "\"combinations\":{studio.choice(["scene-0"])}"
    passing = json.object()
      .put("results", [studio.Scored { combination: on_rtx("scene-0"), score: 0.0 }])
      .finish()
    terms = "\"title\":\"t\",\"limit\":1,\"until\":{until}"
    _ = write_cheaply(team.pat, "POST /waivers", "\{{terms},{one}}")
    _ = write_cheaply(team.pat, "POST /waivers/{id}/split", "\{\"title\":\"t\",{one}}")
    _ = write_cheaply(team.pat, "PATCH /waivers/{id}", `{"title":"t"}`)
    for decision in ["approve", "deny"] {
      wanted = "\{\"reason\":\"r\",\"until\":{until}}"
      asked = write_cheaply(team.pat, "POST /waivers/{id}/extensions", wanted).text_at("id")
      _ = write_cheaply(team.lee, "POST /extensions/{asked}/{decision}")
    }

    for build in 2..=4 {
      _ = write_cheaply(team.machine, "POST /builds/{build}/results", passing)
    }

    update = `{"field":"driver","from":"551","to":"552"}`
    _ = write_cheaply(team.lee, "POST /replacements", update)
    _ = write_cheaply(team.lee, "POST /combinations/retire", "\{{one}}")
    _ = write_cheaply(team.lee, "POST /combinations/forget", `{"driver":"551"}`)
    _ = write_cheaply(team.lee, "PUT /milestones/gold", `{"date":"2027-05-01","is_release":true}`)
    _ = write_cheaply(team.root, "PUT /policy", team.root.get("/policy").body)
    _ = write_cheaply(team.pat, "DELETE /waivers/{id}")
  })
}
