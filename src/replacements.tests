// The numbered cases are those of the ticket that asked for replacements.
import json
import server/scenarios { Reply, TestClient }
import ./studio { Scored, Team }

const fog_551 = Combination { scene: "fog", gpu: "rtx", driver: "551", quality: "high" }

fn report(team: Team, build: Int, scores: [(Combination, F64)]) -> Reply {
  results = scores.map(((combination, score)) => Scored { combination, score })
  receipt = studio.submit(team.machine, build, results)
  expect receipt.status() == 200
  receipt
}

fn waive(team: Team, combination: Combination) -> Text {
  wanted = json.object()
    .put("title", "Banding")
    .put("limit", 0.05)
    .object("until", json.object().put("date", "2027-06-01"))
    .put("combinations", [combination])
  team.pat.post("/waivers", wanted.finish()).text_at("id")
}

// Lets days pass, and signs in again, since sessions end.
fn wait_days(edit team: Team, days: Int) {
  scenarios.wait(days * scenarios.day)
  team = Team { ..team, pat: studio.log_in("pat"), lee: studio.log_in("lee") }
}

// Begins on 10 March, when fog/551 has had 10 days under the waiver whose id the scene is given.
fn with_known_defect(scene: fn(edit Team, Str)) {
  studio.with_team(hired => {
    var team = copy hired
    _ = report(team, 1, [(fog_551, 0.04)])
    id = waive(team, fog_551)
    wait_days(edit team, 9)
    scene(edit team, id)
  })
}

test "7: a replacement takes a lead, two names, and something to replace" with scenarios {
  with_known_defect((team, _) => {
    accepted = studio.replace(team.lee, "driver", "551", "552", gpu: "rtx")
    expect accepted.status() == 201

    expect studio.replace(team.pat, "driver", "551", "552").status() == 403
    expect studio.replace(team.lee, "driver", "551", "551").status() == 400
    expect studio.replace(team.lee, "driver", "550", "550").status() == 400
    expect studio.replace(team.lee, "gpu", "rtx", "arc").status() == 400
    expect studio.replace(team.lee, "scene", "fog", "Mist").status() == 400
    for unknown in [
      studio.replace(team.lee, "driver", "550", "552"),
      studio.replace(team.lee, "driver", "551", "552", gpu: "gtx"),
      studio.replace(team.lee, "scene", "551", "552"),
    ] {
      expect unknown.status() == 409 and unknown.text_at("error") == "unknown_combination"
    }

    expect team.pat.get("/replacements").json_at("items") == "[{accepted.body}]"
  })
}

test "replacements are listed as they were declared, oldest first, in pages" with scenarios {
  with_known_defect((team, _) => {
    first = studio.replace(team.lee, "scene", "fog", "mist", gpu: "rtx")
    expect first.body
      == json.object()
        .put("id", first.text_at("id"))
        .put("field", "scene")
        .put("from", "fog")
        .put("to", "mist")
        .put("gpu", "rtx")
        .put("declared_by", team.pat.get("/members").text_at("members.1.id"))
        .put("handed_over", 0)
        .finish()

    second = studio.replace(team.lee, "driver", "551", "552")
    again = studio.replace(team.lee, "driver", "551", "552")
    page = team.pat.get("/replacements?limit=2")
    expect page.json_at("items") == "[{first.body},{second.body}]"
    rest = team.pat.get("/replacements?limit=2&from={page.text_at("next")}")
    expect rest.json_at("items") == "[{again.body}]" and rest.json_at("next") == "null"
  })
}
