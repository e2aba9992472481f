import server/scenarios
import ./studio { hire, log_in, with_server }

test "an admin sets the policy, within its bounds" with scenarios {
  with_server(() => {
    root = log_in("root")
    lee = hire(root, "lee", "lead")
    strict = `{"tolerance":0,"passes_to_trim":5,"free_days":0,"max_days":30}`
    expect lee.put("/policy", strict).status() == 403
    expect lee.get("/policy").int_at("free_days") == 14
    expect root.put("/policy", strict.replace(`"free_days":0`, `"free_days":31`)).status() == 400
    expect root.put("/policy", strict.replace("5", "0")).status() == 400
    expect root.put("/policy", strict).status() == 200
    expect lee.get("/policy").int_at("free_days") == 0
  })
}
