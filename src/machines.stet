// Build machines sign in with keys. A key belongs to the studio, so it outlasts whoever made it.
import json { Json }
import server/account
import server/api_keys
import server/http { Created, Request, Response }
import server/members
import server/verbs { Verbs }
import ./access { Admin }
import ./state { database }

const team = "build-machines"
const max_machines = 1_000

pub fn add_routes(edit router: http.Router<Text>) {
  router.read("GET /machines", list)
  router.with(members.slow, group => group.write("POST /machines", add))
  router.write("DELETE /machines/:id", revoke)
}

data Machines is Json { machines: List<api_keys.Key> }

fn list(_: Admin) -> Machines {
  Machines { machines: api_keys.list(database.members(), :team(team)) }
}

data NewMachine is Json { label: Text, password: account.Password? }

// Ten minutes after logging in, the admin has to send their password to do this.
fn add(admin: access.KeyMaker, request: Request, new: NewMachine) -> Response {
  api_keys.create(
    request,
    admin.caller,
    new.password,
    new.label,
    database,
    password_grace: 10m,
    (_, _, key) => Created(key).respond(),
    rights: :team(team),
    max_keys: max_machines,
  )
}

fn revoke(admin: Admin, request: Request, id: Str) -> Response {
  database.write(request, admin, (_, tx) => {
    api_keys.revoke(edit tx, :team(team), id)
    http.empty(204)
  })
}
