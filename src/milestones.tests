import server/scenarios { anonymous, kill, start }
import ./studio { log_in, set_release, with_server }

test "milestones are listed by date, and outlast a crash" with scenarios {
  with_server(() => {
    root = log_in("root")
    expect set_release(root, "alpha", "2027-03-02").status() == 200
    expect set_release(root, "beta", "2027-04-01").status() == 200
    expect set_release(root, "alpha", "2027-05-01").status() == 200

    kill()
    start([])
    listed = root.get("/milestones")
    expect listed.int_at("milestones.size") == 2
    expect listed.text_at("milestones.0.name") == "beta"
    expect listed.text_at("milestones.1.date") == "2027-05-01"
    expect anonymous().get("/milestones").status() == 401
  })
}

test "a milestone is set for a day after today" with scenarios {
  with_server(() => {
    root = log_in("root")
    expect set_release(root, "beta", "2027-03-01").text_at("error") == "past_date"
    expect set_release(root, "beta", "2027-02-30").status() == 400
  })
}
