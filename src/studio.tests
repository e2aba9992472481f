// Runs the real server on a simulated network, disk and clock, and signs its people in. Each test
// begins on 2027-03-01, just after 09:00 UTC.
import json
import server/scenarios { TestClient, anonymous, as_user }
import ./main

pub fn with_server(scene: fn()) {
  scenarios.run(main.main, settings: ["ADMIN_NAME=root", "ADMIN_PASSWORD=root password"], scene)
}

pub fn log_in(name: Str) -> TestClient {
  as_user(name)
    .with_login(anonymous().post("/login", "name={name}&password={name}+password", :form))
}

pub fn add_member(admin: TestClient, name: Str, role: Str) -> scenarios.Reply {
  member = json.object().put("name", name).put("password", "{name} password").put("role", role)
  admin.post("/members", member.finish())
}

pub fn hire(admin: TestClient, name: Str, role: Str) -> TestClient {
  expect add_member(admin, name, role).status() == 201
  log_in(name)
}

pub fn add_machine(admin: TestClient) -> TestClient {
  as_user("machine").with_login(admin.post("/machines", `{"label":"farm"}`), token_at: "key")
}

// Lee is a lead, and Pat is a programmer.
pub data Team { root: TestClient, lee: TestClient, pat: TestClient, machine: TestClient }

pub fn with_team(scene: fn(Team)) {
  with_server(() => {
    root = log_in("root")
    (lee, pat) = (hire(root, "lee", "lead"), hire(root, "pat", "programmer"))
    scene(Team { root, lee, pat, machine: add_machine(root) })
  })
}

// Lets days pass, and signs in again, since sessions end.
pub fn wait_days(edit team: Team, days: Int) {
  scenarios.wait(days * scenarios.day)
  team = Team { ..team, root: log_in("root"), lee: log_in("lee"), pat: log_in("pat") }
}
