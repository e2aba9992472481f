import server/scenarios
import ./studio { hire, log_in, with_server }

test "only an admin makes a key, and it doesn't stand in for a person" with scenarios {
  with_server(() => {
    root = log_in("root")
    expect hire(root, "lee", "lead").post("/machines", `{"label":"mine"}`).status() == 403

    machine = studio.add_machine(root)
    expect machine.get("/members").status() == 401

    id = root.get("/machines").text_at("machines.0.id")
    expect root.delete("/machines/{id}").status() == 204
    expect root.get("/machines").int_at("machines.size") == 0
  })
}
