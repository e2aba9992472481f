// A service that excuses failing image tests for a while, and says what blocks a build or a
// release. NOTES.md lists what must never happen, and README.md says what stops each of those
// things.
import cores
import settings
import system
import server/auth
import server/config
import server/http
import server/members
import server/saved_state
import ./access { Role }
import ./accounts
import ./blockers
import ./combination_routes
import ./extensions
import ./forgetting
import ./machines
import ./milestones
import ./policy
import ./replacements
import ./results
import ./retiring
import ./state { database }
import ./waiver_routes

fn add_routes(edit router: http.Router<Text>) {
  accounts.add_routes(edit router)
  machines.add_routes(edit router)
  milestones.add_routes(edit router)
  policy.add_routes(edit router)

  // These may walk every combination, which takes longer than a request's usual share of a core.
  router.with(http.Options { slow: :finish }, group => {
    blockers.add_routes(edit group)
    combination_routes.add_routes(edit group)
  })

  // These are sent up to 1,000 combinations at a time. But one request may hand over or forget the
  // whole farm, and a waiver may grow to any size by its successors, so they're given all that they
  // need.
  large = http.Options { max_body: 1 << 20, cpu: 60s, memory: system.no_limit }
  router.with(large, group => {
    extensions.add_routes(edit group)
    forgetting.add_routes(edit group)
    replacements.add_routes(edit group)
    results.add_routes(edit group)
    retiring.add_routes(edit group)
    waiver_routes.add_routes(edit group)
  })

  router.health("/healthz", () => true)
}

fn sign_in(request: http.SignInRequest) -> auth.SignIn<Text> {
  members.identify_caller(request, database.members())
}

pub fn main() {
  system.private_file_modes()  // so that this machine's other users can't read what it saves
  host = settings.host("HOST") else "127.0.0.1"
  port = settings.port("PORT") else 8080
  http_config = http.Config {
    max_body: 65_536,
    staff_role: Role.admin.rank,
    logged_params: ["id", "name"],
  }

  // Check the settings first, since opening the data may upgrade it, and that can't be undone.
  http_config.validate(host)
  with saved_state.Store =
      database.open(saved_state.Options { max_change_bytes: system.no_limit }) {
    members.add_admin_from_env("ADMIN_NAME", "ADMIN_PASSWORD", database, role: Role.admin.rank)
    cores.each(config.core_count(port), _ => {
      http.serve(
        host,
        port,
        http_config,
        sign_in,
        http.coded_errors,
        add_routes,
        store: database.upkeep(),
      )
    })
  }
}
