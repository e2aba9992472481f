// Helpers for the tests whose combinations are on several drivers.
import json
import server/scenarios { Reply }
import ./combination { Combination }
import ./studio { Scored, Team }

pub fn report(team: Team, build: Int, scores: [(Combination, F64)]) -> Reply {
  results = scores.map(((combination, score)) => Scored { combination, score })
  receipt = studio.submit(team.machine, build, results)
  expect receipt.status() == 200
  receipt
}

pub fn request_waiver(team: Team, combination: Combination) -> Reply {
  wanted = json.object()
    .put("title", "Banding")
    .put("limit", 0.05)
    .object("until", json.object().put("date", "2027-06-01"))
    .put("combinations", [combination])
  team.pat.post("/waivers", wanted.finish())
}

pub fn waive(team: Team, combination: Combination) -> Text {
  request_waiver(team, combination).text_at("id")
}

// Lets days pass, and signs in again, since sessions end.
pub fn wait_days(edit team: Team, days: Int) {
  scenarios.wait(days * scenarios.day)
  team = Team { ..team, pat: studio.log_in("pat"), lee: studio.log_in("lee") }
}

// Lee declares a replacement. Returns how many combinations took over at once.
pub fn replace(team: Team, field: Str, from: Str, to: Str, gpu: Str? = none) -> Int {
  reply = studio.replace(team.lee, field, from, to, gpu)
  expect reply.status() == 201
  reply.int_at("handed_over")
}

pub fn look_up(team: Team, wanted: Combination) -> Reply {
  Combination { scene, gpu, driver, quality } = wanted
  team.machine.get("/combinations?scene={scene}&gpu={gpu}&driver={driver}&quality={quality}")
}

// Why a combination blocks, or else its status, and then its excused days.
pub fn standing(team: Team, combination: Combination) -> Text {
  reply = look_up(team, combination)
  status = reply.text_at("items.0.status")
  shown = if status == "blocking" { reply.text_at("items.0.reason") } else { status }
  "{shown} {reply.int_at("items.0.excused_days")}"
}

pub fn replaces(team: Team, combination: Combination) -> List<Combination> {
  json.decode<List<Combination>>(look_up(team, combination).json_at("items.0.replaces"))
}

pub fn waivers(team: Team, combination: Combination) -> List<Text> {
  json.decode<List<Text>>(look_up(team, combination).json_at("items.0.waivers"))
}

// Lee forgets a driver. Returns how many combinations that forgot.
pub fn clear_away(team: Team, driver: Str) -> Int {
  reply = studio.forget(team.lee, driver)
  expect reply.status() == 200
  reply.int_at("forgotten")
}

pub fn retire(team: Team, combinations: List<Combination>) -> Reply {
  team.lee.post("/combinations/retire", json.object().put("combinations", combinations).finish())
}

pub fn name_at(reply: Reply, path: Str) -> Text {
  "{reply.text_at("{path}.combination.scene")}/{reply.text_at("{path}.combination.driver")}"
}

pub fn listed(team: Team) -> Text {
  reply = team.machine.get("/combinations")
  List.filled_by(reply.int_at("items.size"), at => name_at(reply, "items.{at}")).join(", ")
}

pub fn blockers(team: Team) -> Int { team.machine.get("/blockers/today").int_at("blocking") }
