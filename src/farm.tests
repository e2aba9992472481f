// What tests do on a running server and read back from it. Each step is taken by the usual member
// of the team, and has to succeed. For any other request, see api.tests.
import json
import server/scenarios { Reply }
import ./api
import ./combination { Combination }
import ./samples { fog_551, water_551 }
import ./studio { Team, wait_days, with_team }

// ---- Steps

// Returns the receipt.
pub fn report(team: Team, build: Int, scores: [(Combination, F64)]) -> Reply {
  receipt = api.submit(team.machine, build, scores)
  expect receipt.status() == 200
  receipt
}

// Pat opens a waiver with a limit of 0.05. Returns its id.
pub fn waive(team: Team, combinations: List<Combination>, until: Str = api.usual_end) -> Text {
  api.request_waiver(team.pat, combinations, :date(until)).text_at("id")
}

// Lee declares a replacement. Returns how many combinations took over at once.
pub fn replace(team: Team, field: Str, from: Str, to: Str, gpu: Str? = none) -> Int {
  reply = api.request_replacement(team.lee, field, from, to, gpu)
  expect reply.status() == 201
  reply.int_at("handed_over")
}

pub fn retire(team: Team, combinations: List<Combination>) {
  expect api.request_retirement(team.lee, combinations).status() == 204
}

// Lee forgets a driver. Returns how many combinations that forgot.
pub fn clear_away(team: Team, driver: Str) -> Int {
  reply = api.request_forgetting(team.lee, driver)
  expect reply.status() == 200
  reply.int_at("forgotten")
}

// ---- What the server shows

fn look_up(team: Team, wanted: Combination) -> Reply {
  Combination { scene, gpu, driver, quality } = wanted
  team.machine.get("/combinations?scene={scene}&gpu={gpu}&driver={driver}&quality={quality}")
}

// Why a combination blocks, or its status if it doesn't.
pub fn status(team: Team, combination: Combination) -> Text {
  reply = look_up(team, combination)
  shown = reply.text_at("items.0.status")
  if shown == "blocking" { reply.text_at("items.0.reason") } else { shown }
}

pub fn excused_days(team: Team, combination: Combination) -> Int {
  look_up(team, combination).int_at("items.0.excused_days")
}

// Both of those, as in "no_waiver 3".
pub fn standing(team: Team, combination: Combination) -> Text {
  "{status(team, combination)} {excused_days(team, combination)}"
}

pub fn latest_score(team: Team, combination: Combination) -> F64 {
  json.decode<F64>(look_up(team, combination).json_at("items.0.score"))
}

pub fn consecutive_passes(team: Team, combination: Combination) -> Int {
  look_up(team, combination).int_at("items.0.consecutive_passes")
}

pub fn replaces(team: Team, combination: Combination) -> List<Combination> {
  json.decode<List<Combination>>(look_up(team, combination).json_at("items.0.replaces"))
}

pub fn waivers(team: Team, combination: Combination) -> List<Text> {
  json.decode<List<Text>>(look_up(team, combination).json_at("items.0.waivers"))
}

// The scene and driver of an entry in a reply, as in "fog/551".
pub fn name_at(reply: Reply, path: Str) -> Text {
  "{reply.text_at("{path}.combination.scene")}/{reply.text_at("{path}.combination.driver")}"
}

pub fn listed(team: Team) -> Text {
  reply = team.machine.get("/combinations")
  List.filled_by(reply.int_at("items.size"), at => name_at(reply, "items.{at}")).join(", ")
}

pub fn blockers(team: Team) -> Int { team.machine.get("/blockers/today").int_at("blocking") }

// ---- Where tests begin

// Fog/551 and water/551 have failed build 1, with a score of 0.04.
pub fn with_failures(scene: fn(Team)) {
  with_team(team => {
    _ = report(team, 1, [(fog_551, 0.04), (water_551, 0.04)])
    scene(team)
  })
}

// Fog/551 has failed build 1 with a score of 0.04, and has had this many days, counting today,
// under the waiver whose id the scene is given. So with 10 days, it's 10 March.
pub fn with_known_defect(days: Int, scene: fn(edit Team, Str)) {
  with_team(hired => {
    var team = copy hired
    _ = report(team, 1, [(fog_551, 0.04)])
    id = waive(team, [fog_551])
    wait_days(edit team, days - 1)
    scene(edit team, id)
  })
}

// The same, just after Lee has declared that 552 replaces 551.
pub fn with_new_driver(days: Int, scene: fn(edit Team, Str)) {
  with_known_defect(days, (team, id) => {
    _ = replace(team, "driver", "551", "552")
    scene(edit team, id)
  })
}
