// Helpers for the tests that run the real server on a simulated network, disk and clock. Each
// begins on 2027-03-01, just after 09:00 UTC.
import json
import server/scenarios { TestClient, anonymous, as_user }
import ./combination { Combination }
import ./main
import ./samples { on_rtx }

pub fn with_server(scene: fn()) {
  scenarios.run(main.main, settings: ["ADMIN_NAME=root", "ADMIN_PASSWORD=root password"], scene)
}

pub fn log_in(name: Str) -> TestClient {
  as_user(name)
    .with_login(anonymous().post("/login", "name={name}&password={name}+password", :form))
}

pub fn set_release(lead: TestClient, name: Str, date: Str) -> scenarios.Reply {
  lead.put("/milestones/{name}", json.object().put("date", date).put("is_release", true).finish())
}

pub fn add_member(admin: TestClient, name: Str, role: Str) -> scenarios.Reply {
  member = json.object().put("name", name).put("password", "{name} password").put("role", role)
  admin.post("/members", member.finish())
}

pub fn hire(admin: TestClient, name: Str, role: Str) -> TestClient {
  expect add_member(admin, name, role).status() == 201
  log_in(name)
}

pub fn add_machine(admin: TestClient) -> TestClient {
  as_user("machine").with_login(admin.post("/machines", `{"label":"farm"}`), token_at: "key")
}

pub data Scored is json.Json { combination: Combination, score: F64 }

pub fn submit(machine: TestClient, build: Int, results: List<Scored>) -> scenarios.Reply {
  machine.post("/builds/{build}/results", json.object().put("results", results).finish())
}

pub fn report(machine: TestClient, build: Int, scores: [(Str, F64)]) -> scenarios.Reply {
  results = scores.map(((scene, score)) => Scored { combination: on_rtx(scene), score })
  submit(machine, build, results)
}

// One field of what the server says about a combination, as JSON.
pub fn standing(client: TestClient, scene: Str, field: Str) -> Text {
  client.get("/combinations?scene={scene}").json_at("items.0.{field}")
}

// Why a combination blocks, or its status if it doesn't.
pub fn status(client: TestClient, scene: Str) -> Text {
  reply = client.get("/combinations?scene={scene}")
  shown = reply.text_at("items.0.status")
  if shown == "blocking" { reply.text_at("items.0.reason") } else { shown }
}

// Lee is a lead, and Pat is a programmer.
pub data Team { root: TestClient, lee: TestClient, pat: TestClient, machine: TestClient }

pub fn with_team(scene: fn(Team)) {
  with_server(() => {
    root = log_in("root")
    (lee, pat) = (hire(root, "lee", "lead"), hire(root, "pat", "programmer"))
    scene(Team { root, lee, pat, machine: add_machine(root) })
  })
}

// Runs a scene in which fog and water have failed build 1, with a score of 0.1.
pub fn with_failures(scene: fn(Team)) {
  with_team(team => {
    expect report(team.machine, 1, [("fog", 0.1), ("water", 0.1)]).status() == 200
    scene(team)
  })
}

pub fn choice(scenes: [Str]) -> Text { json.encode(scenes.map(scene => on_rtx(scene))) }

// `until` is JSON.
pub fn request_waiver(
  by: TestClient,
  scenes: [Str],
  until: Str,
  limit: F64 = 0.2,
) -> scenarios.Reply {
  terms = "\"limit\":{limit},\"until\":{until}"
  by.post("/waivers", "\{\"title\":\"Banding\",{terms},\"combinations\":{choice(scenes)}}")
}

// Makes a waiver, and returns its id.
pub fn waive(by: TestClient, scenes: [Str], date: Str, limit: F64 = 0.2) -> Text {
  request_waiver(by, scenes, json.object().put("date", date).finish(), limit).text_at("id")
}

pub fn split(by: TestClient, id: Str, scenes: [Str]) -> scenarios.Reply {
  part = json.object().put("title", "Part").put("combinations", scenes.map(scene => on_rtx(scene)))
  by.post("/waivers/{id}/split", part.finish())
}

pub fn ask_to_extend(by: TestClient, id: Str, date: Str) -> scenarios.Reply {
  wanted = json.object()
    .put("reason", "Driver fix is late")
    .object("until", json.object().put("date", date))
  by.post("/waivers/{id}/extensions", wanted.finish())
}

pub fn forget(by: TestClient, driver: Str) -> scenarios.Reply {
  by.post("/combinations/forget", json.object().put("driver", driver).finish())
}

pub fn replace(
  by: TestClient,
  field: Str,
  from: Str,
  to: Str,
  gpu: Str? = none,
) -> scenarios.Reply {
  var wanted = json.object().put("field", field).put("from", from).put("to", to)
  if gpu is some(card) { wanted = wanted.put("gpu", card) }
  by.post("/replacements", wanted.finish())
}
