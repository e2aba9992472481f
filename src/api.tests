// The requests that have a body, as any client may send them. Each returns the reply unchecked, so
// these suit a test of what's refused.
import json
import server/scenarios { Reply, TestClient }
import ./combination { Combination }

pub data Scored is json.Json { combination: Combination, score: F64 }

pub type End = date(Text) | milestone(Text)
pub End is json.Json

pub const usual_end = "2027-06-01"
pub const usual_limit = 0.05

pub fn submit(by: TestClient, build: Int, scores: [(Combination, F64)]) -> Reply {
  results = scores.map(((combination, score)) => Scored { combination, score })
  by.post("/builds/{build}/results", json.object().put("results", results).finish())
}

pub fn request_waiver(
  by: TestClient,
  combinations: List<Combination>,
  until: End = :date(usual_end),
  limit: F64 = usual_limit,
) -> Reply {
  wanted = json.object()
    .put("title", "Banding")
    .put("limit", limit)
    .put("until", until)
    .put("combinations", combinations)
  by.post("/waivers", wanted.finish())
}

pub fn request_split(by: TestClient, id: Str, combinations: List<Combination>) -> Reply {
  part = json.object().put("title", "Part").put("combinations", combinations)
  by.post("/waivers/{id}/split", part.finish())
}

pub fn request_extension(by: TestClient, id: Str, until: End) -> Reply {
  wanted = json.object().put("reason", "Driver fix is late").put("until", until)
  by.post("/waivers/{id}/extensions", wanted.finish())
}

pub fn request_retirement(by: TestClient, combinations: List<Combination>) -> Reply {
  by.post("/combinations/retire", json.object().put("combinations", combinations).finish())
}

pub fn request_forgetting(by: TestClient, driver: Str) -> Reply {
  by.post("/combinations/forget", json.object().put("driver", driver).finish())
}

pub fn request_replacement(
  by: TestClient,
  field: Str,
  from: Str,
  to: Str,
  gpu: Str? = none,
) -> Reply {
  var wanted = json.object().put("field", field).put("from", from).put("to", to)
  if gpu is some(card) { wanted = wanted.put("gpu", card) }
  by.post("/replacements", wanted.finish())
}

pub fn set_release(by: TestClient, name: Str, date: Str) -> Reply {
  by.put("/milestones/{name}", json.object().put("date", date).put("is_release", true).finish())
}
