import json
import tasks
import server/scenarios { anonymous }
import ./access { Role }
import ./api
import ./studio { add_member, hire, with_server, with_team }

test "only an admin adds people" with scenarios {
  with_server(() => {
    root = studio.log_in("root")
    lee = hire(root, "lee", "lead")
    expect add_member(lee, "pat", "programmer").status() == 403
    expect add_member(anonymous(), "pat", "programmer").status() == 401
    expect add_member(root, "lee", "programmer").status() == 409
    expect lee.get("/members").text_at("members.1.role") == "lead"
  })
}

test "a change of access applies to a session that has begun" with scenarios {
  with_server(() => {
    root = studio.log_in("root")
    path = "/members/{add_member(root, "pat", "programmer").text_at("id")}"
    pat = studio.log_in("pat")
    expect api.set_release(pat, "beta", "2027-04-01").status() == 403
    expect pat.put(path, `{"role":"lead","is_disabled":false}`).status() == 403

    expect root.put(path, `{"role":"lead","is_disabled":false}`).status() == 200
    expect api.set_release(pat, "beta", "2027-04-01").status() == 200

    expect root.put(path, `{"role":"lead","is_disabled":true}`).status() == 200
    expect pat.get("/milestones").status() == 401
  })
}

test "a member replaces the password that the admin gave them" with scenarios {
  with_server(() => {
    pat = hire(studio.log_in("root"), "pat", "programmer")
    changed = pat.post("/password", `{"password":"pat password","new_password":"only mine now"}`)
    expect changed.status() == 200
    expect anonymous().post("/login", "name=pat&password=pat+password", :form).status() == 401
    expect anonymous().post("/login", "name=pat&password=only+mine+now", :form).status() == 200
  })
}

test "logging out ends that member's session, and nobody else's" with scenarios {
  with_team(team => {
    sam = hire(team.root, "sam", "programmer")
    expect team.pat.post("/logout", "").status() == 204
    expect team.pat.get("/policy").status() == 401 and sam.get("/policy").status() == 200
  })
}

test "an admin who leaves is shut out" with scenarios {
  with_server(() => {
    root = studio.log_in("root")
    path = "/members/{add_member(root, "ada", "admin").text_at("id")}"
    ada = studio.log_in("ada")
    expect root.put(path, `{"role":"admin","is_disabled":true}`).status() == 200
    lax = `{"tolerance":1000,"passes_to_trim":1,"free_days":36500,"max_days":36500}`
    expect ada.put("/policy", lax).status() == 401
  })
}

fn access_of(role: Role, is_disabled: Bool) -> Text {
  json.object().put("role", role).put("is_disabled", is_disabled).finish()
}

test "whatever access a member has, an admin can replace it with any other" with scenarios {
  (was, was_disabled) = (each(Role.all), each(false, true))
  (role, is_disabled) = (each(Role.all), each(false, true))
  with_server(() => {
    root = studio.log_in("root")
    path = "/members/{add_member(root, "sam", "programmer").text_at("id")}"
    expect root.put(path, access_of(was, was_disabled)).status() == 200
    expect root.put(path, access_of(role, is_disabled)).status() == 200

    login = anonymous().post("/login", "name=sam&password=sam+password", :form)
    if is_disabled {
      expect login.status() == 403
    } else {
      sam = scenarios.as_user("sam").with_login(login)
      expect sam.get("/machines").status() == if role is :admin { 200 } else { 403 }
      expect api.set_release(sam, "beta", "2027-04-01").status()
        == if role is :programmer { 403 } else { 200 }
    }
  })
}

test "an admin is left, even if two remove themselves and each other at once" with scenarios {
  removal = each(access_of(:admin, true), access_of(:lead, false))
  with_server(() => {
    root = studio.log_in("root")
    admins = [root, hire(root, "ada", "admin")]
    ids = [0, 1].map(at => root.get("/members").text_at("members.{at}.id"))
    for at, admin in admins {
      expect admin.put("/members/{ids[at]}", removal).status() == 403
    }

    calls = [0, 1].map(at => admins[at].new_request("PUT", "/members/{ids[1 - at]}", removal))
    saved = simulate(only: [], () => tasks.map_index(2, at => calls[at].send().status() == 200))
    expect saved[0] != saved[1]
    for at, admin in admins { expect (admin.get("/machines").status() == 200) == saved[at] }
  })
}
