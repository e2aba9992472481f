import tasks
import server/scenarios { day, wait }
import ./api
import ./farm { excused_days, report, status, waive, with_failures }
import ./samples { fog_551 }
import ./studio { with_team }

test "an approved extension goes past the free days, as far as the maximum" with scenarios {
  with_failures(team => {
    _ = team.root.put("/policy", `{"tolerance":0,"passes_to_trim":3,"free_days":2,"max_days":5}`)
    id = waive(team, [fog_551], "2027-03-10")
    asked = api.request_extension(team.pat, id, :date("2027-06-01")).text_at("id")
    wait(4 * day)
    expect status(team, fog_551) == "out_of_days"
    expect team.lee.get("/extensions?status=pending").text_at("items.0.id") == asked

    // The two days on which it was blocking aren't counted afterward.
    expect team.lee.post("/extensions/{asked}/approve", "").text_at("status") == "approved"
    expect status(team, fog_551) == "excused" and excused_days(team, fog_551) == 3
    expect team.pat.get("/waivers/{id}").text_at("expires_on") == "2027-06-01"

    wait(3 * day)
    again = api.request_extension(team.pat, id, :date("2028-06-01")).text_at("id")
    expect team.lee.post("/extensions/{again}/approve", "").status() == 200
    expect status(team, fog_551) == "out_of_days"
  })
}

test "an extension needs a lead who didn't ask for it" with scenarios {
  with_failures(team => {
    id = api.request_waiver(team.lee, [fog_551], :date("2027-03-10")).text_at("id")
    expect api.request_extension(team.pat, id, :date("2027-04-01")).status() == 403
    asked = api.request_extension(team.lee, id, :date("2027-04-01")).text_at("id")
    expect team.pat.post("/extensions/{asked}/approve", "").status() == 403
    expect team.lee.post("/extensions/{asked}/approve", "").text_at("error") == "own_extension"
    expect team.root.post("/extensions/{asked}/approve", "").status() == 200
  })
}

test "a denied or lapsed request changes nothing" with scenarios {
  with_failures(team => {
    id = waive(team, [fog_551], "2027-03-03")
    expect api.request_extension(team.pat, id, :date("2027-03-02")).text_at("error")
      == "ends_sooner"
    denied = api.request_extension(team.pat, id, :date("2027-04-01")).text_at("id")
    expect api.request_extension(team.pat, id, :date("2027-05-01")).text_at("error")
      == "already_pending"
    expect team.lee.post("/extensions/{denied}/deny", "").text_at("status") == "denied"
    expect team.lee.post("/extensions/{denied}/approve", "").text_at("error") == "already_decided"

    late = api.request_extension(team.pat, id, :date("2027-04-01")).text_at("id")
    wait(2 * day)
    expect team.lee.post("/extensions/{late}/approve", "").text_at("error") == "waiver_ended"
    expect team.lee.get("/extensions?status=lapsed").text_at("items.0.id") == late
    expect status(team, fog_551) == "no_waiver"
  })
}

test "a lead takes back a request by denying it, and the list says who decided each"
    with scenarios {
  with_team(team => {
    _ = report(team, 1, [(fog_551, 0.04)])
    id = api.request_waiver(team.lee, [fog_551]).text_at("id")
    first = api.request_extension(team.lee, id, :date("2027-07-01")).text_at("id")
    expect team.lee.post("/extensions/{first}/deny", "").status() == 200
    second = api.request_extension(team.lee, id, :date("2027-07-01")).text_at("id")
    expect team.root.post("/extensions/{second}/approve", "").status() == 200

    members = team.pat.get("/members")
    (root, lee) = (members.text_at("members.0.id"), members.text_at("members.1.id"))
    for (decision, asked, decider) in [("denied", first, lee), ("approved", second, root)] {
      page = team.pat.get("/extensions?status={decision}")
      expect page.int_at("items.size") == 1 and page.text_at("items.0.id") == asked
      expect page.text_at("items.0.decided_by") == decider
    }
  })
}

test "when two leads decide at once, one decision stands" with scenarios {
  with_failures(team => {
    id = waive(team, [fog_551], "2027-03-03")
    asked = api.request_extension(team.pat, id, :date("2027-04-01")).text_at("id")
    calls = [
      team.lee.new_request("POST", "/extensions/{asked}/approve", ""),
      team.root.new_request("POST", "/extensions/{asked}/deny", ""),
    ]

    statuses = simulate(only: [], () => tasks.map_index(2, i => calls[i].send().status()))
    expect statuses.has(200) and statuses.has(409)
    expected = if statuses[0] == 200 { "2027-04-01" } else { "2027-03-03" }
    expect team.pat.get("/waivers/{id}").text_at("expires_on") == expected
  })
}

test "a request that has lapsed can't be denied" with scenarios {
  with_failures(team => {
    id = waive(team, [fog_551], "2027-03-03")
    asked = api.request_extension(team.pat, id, :date("2027-04-01")).text_at("id")
    wait(2 * day)
    denial = team.lee.post("/extensions/{asked}/deny", "")
    expect denial.status() == 409 and denial.text_at("error") == "waiver_ended"
    expect team.lee.get("/extensions").text_at("items.0.status") == "lapsed"
  })
}
