// The studio's people. Nobody joins by themselves: an admin adds them, and gives them a role.
import error
import json { Json }
import server/account
import server/http { Anyone, Created, NoLimit, Request, Response, SignedIn }
import server/members
import server/verbs { Verbs }
import ./access { Admin, Role }
import ./state { database }

pub fn add_routes(edit router: http.Router<Text>) {
  router.write("POST /logout", log_out)
  router.read("GET /members", list)
  router.write("PUT /members/:id", set_access)

  // These hash a password, so they get a longer time limit.
  router.with(members.slow, group => {
    group.write("POST /login", log_in)
    group.write("POST /password", change_password)
    group.write("POST /members", add)
  })
}

// server/members limits guessing by itself.
fn log_in(_: Anyone<NoLimit>, request: Request) -> Response {
  members.log_in_by_name(request, database)
}

fn log_out(caller: SignedIn<Text>, request: Request) -> Response {
  members.log_out(request, caller, database)
}

data MemberView is Json { id: Text, name: Text, role: Role, is_disabled: Bool }
data MemberList is Json { members: List<MemberView> }

fn view(member: members.Member) -> MemberView {
  role = Role.all.first_where(role => role.rank == member.role) else panic("only ranks are saved")
  MemberView { id: member.id, name: member.name, role, is_disabled: member.disabled }
}

fn list(_: SignedIn<Text>) -> MemberList {
  MemberList { members: database.members().list().items.map(member => view(member)) }
}

data Passwords is Json { password: account.Password, new_password: account.Password }

fn change_password(caller: SignedIn<Text>, request: Request, sent: Passwords) -> Response {
  members.new_password(request, caller, sent.password, sent.new_password, database, (_, member) => {
    http.json_of(200, view(member))
  })
}

data NewMember is Json { name: Text, password: Text, role: Role }

fn add(admin: Admin, request: Request, new: NewMember) -> Response {
  hash = members.hash_password(new.password, database)
  database.write(request, admin, (_, tx) => {
    id = members.add_account(edit tx, new.name, hash, database).id
    members.set_role(edit tx, id, new.role.rank, members.as_staff(admin), database)
    Created(view(error.found(tx.members.get(id)))).respond()
  })
}

data Access is Json { role: Role, is_disabled: Bool }

// Someone who leaves is disabled and not removed, so that their id still has a name.
fn set_access(admin: Admin, request: Request, id: Str, wanted: Access) -> Response {
  database.write(request, admin, (_, tx) => {
    if not access.may_set_access(tx, id) {
      fail error.forbidden("another admin has to change your access", code: "own_access")
    }

    // `as_staff` doesn't cover other admins, and so one who had left would stay for good.
    permission = members.allowed_by_app()
    if wanted.is_disabled {
      members.disable(edit tx, id, permission, database)
    } else {
      members.enable(edit tx, id, permission, database)
    }

    members.set_role(edit tx, id, wanted.role.rank, permission, database)
    http.json_of(200, view(error.found(tx.members.get(id))))
  })
}
