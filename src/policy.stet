// The studio's thresholds. A change applies to what's reported, requested or approved afterward, so
// it never rewrites a result or a day that has been counted.
import json { Json }
import server/http { Request, Response, SignedIn }
import server/verbs { Verbs }
import ./access { Admin }
import ./state { database }

// How far a rendered scene is from its approved picture, by whatever measure the studio uses.
pub type Score = F64 where it >= 0.0

pub const longest_run = 20

pub type RunLength = Int where 1 <= it <= longest_run
pub type Allowance = Int where 0 <= it <= 36_500

pub data Policy {
  tolerance: Score,  // The worst score that passes.
  passes_to_trim: RunLength,
  free_days: Allowance,  // How many excused days a combination may have without a lead's approval.
  max_days: Allowance,   // How many it may have with one.
} where free_days <= max_days, "free_days can't be more than max_days"

pub Policy is Json

pub const initial = Policy { tolerance: 0.01, passes_to_trim: 3, free_days: 14, max_days: 90 }

pub fn add_routes(edit router: http.Router<Text>) {
  router.read("GET /policy", show)

  // allow(mass-assignment): an admin sets the whole policy.
  router.write("PUT /policy", set)
}

fn show(_: SignedIn<Text>) -> Policy { database.state().policy }

fn set(admin: Admin, request: Request, wanted: Policy) -> Response {
  database.write(request, admin, (state, _) => {
    state.policy = wanted
    http.json_of(200, wanted)
  })
}
