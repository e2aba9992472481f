import server/scenarios { anonymous, day, kill, start, wait }
import ./api
import ./farm { status, with_failures }
import ./samples { fog_551 }
import ./stories { play }
import ./studio { log_in, with_server }

test "milestones are listed by date, and outlast a crash" with scenarios {
  with_server(() => {
    root = log_in("root")
    expect api.set_release(root, "alpha", "2027-03-02").status() == 200
    expect api.set_release(root, "beta", "2027-04-01").status() == 200
    expect api.set_release(root, "alpha", "2027-05-01").status() == 200

    kill()
    start([])
    listed = root.get("/milestones")
    expect listed.int_at("milestones.size") == 2
    expect listed.text_at("milestones.0.name") == "beta"
    expect listed.text_at("milestones.1.date") == "2027-05-01"
    expect anonymous().get("/milestones").status() == 401
  })
}

test "a milestone is set for a day after today" with scenarios {
  with_server(() => {
    root = log_in("root")
    expect api.set_release(root, "beta", "2027-03-01").text_at("error") == "past_date"
    expect api.set_release(root, "beta", "2027-02-30").status() == 400
  })
}

test "a waiver follows its milestone, but a slip doesn't buy more days" with scenarios {
  with_failures(team => {
    _ = api.set_release(team.lee, "beta", "2027-03-05")
    id = api.request_waiver(team.pat, [fog_551], :milestone("beta")).text_at("id")
    _ = api.set_release(team.lee, "beta", "2027-06-01")
    expect team.pat.get("/waivers/{id}").text_at("expires_on") == "2027-06-01"
    wait(13 * day)
    expect status(team, fog_551) == "excused"
    wait(day)
    expect status(team, fog_551) == "out_of_days"
  })
}

test "moving a milestone doesn't revive the waivers that it ended" with scenarios {
  with_failures(team => {
    _ = api.set_release(team.lee, "beta", "2027-06-01")
    id = api.request_waiver(team.pat, [fog_551], :milestone("beta")).text_at("id")
    _ = api.set_release(team.lee, "beta", "2027-03-02")
    wait(day)
    expect api.set_release(team.lee, "beta", "2027-06-01").status() == 200
    expect team.pat.get("/waivers/{id}").text_at("status") == "expired"
  })
}

// Generated stories seldom have the steps of the next three in the right order.
test "both parts of a split follow the milestone" with scenarios {
  play([:waive(:all, true, none), :change(0, :split(:only(:fog))), :move_release(1), :wait(0)])
}

test "a waiver follows the milestone that it's extended to, until it's extended to a date"
    with scenarios {
  play([
    :waive(:all, true, 1),
    :change(0, :extend(none)),
    :move_release(1),
    :change(0, :extend(1)),
    :move_release(6),
    :wait(1),
  ])
}

test "an extension isn't approved once its milestone has moved before the waiver's end"
    with scenarios {
  play([:waive(:all, true, 2), :change(0, :ask(none)), :move_release(1), :change(0, :decide(true))])
}
