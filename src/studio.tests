// Helpers for the tests that run the real server on a simulated network, disk and clock. Each
// begins on 2027-03-01, just after 09:00 UTC.
import json
import server/scenarios { TestClient, anonymous, as_user }
import ./combination { Combination }
import ./main

pub fn with_server(scene: fn()) {
  scenarios.run(main.main, settings: ["ADMIN_NAME=root", "ADMIN_PASSWORD=root password"], scene)
}

pub fn log_in(name: Str) -> TestClient {
  as_user(name)
    .with_login(anonymous().post("/login", "name={name}&password={name}+password", :form))
}

pub fn set_release(lead: TestClient, name: Str, date: Str) -> scenarios.Reply {
  lead.put("/milestones/{name}", json.object().put("date", date).put("is_release", true).finish())
}

pub fn add_member(admin: TestClient, name: Str, role: Str) -> scenarios.Reply {
  member = json.object().put("name", name).put("password", "{name} password").put("role", role)
  admin.post("/members", member.finish())
}

pub fn hire(admin: TestClient, name: Str, role: Str) -> TestClient {
  expect add_member(admin, name, role).status() == 201
  log_in(name)
}

pub fn add_machine(admin: TestClient) -> TestClient {
  as_user("machine").with_login(admin.post("/machines", `{"label":"farm"}`), token_at: "key")
}

// The tests' combinations differ only in their scenes.
pub fn on_rtx(scene: Str) -> Combination {
  Combination { scene, gpu: "rtx", driver: "551.23", quality: "high" }
}

data Scored is json.Json { combination: Combination, score: F64 }

pub fn report(machine: TestClient, build: Int, scores: [(Str, F64)]) -> scenarios.Reply {
  results = scores.map(((scene, score)) => Scored { combination: on_rtx(scene), score })
  machine.post("/builds/{build}/results", json.object().put("results", results).finish())
}

// One field of what the server says about a combination, as JSON.
pub fn standing(client: TestClient, scene: Str, field: Str) -> Text {
  client.get("/combinations?scene={scene}").json_at("items.0.{field}")
}
