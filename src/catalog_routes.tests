import server/scenarios { anonymous, kill, start }
import ./scenes { hire, sign_in_as, sign_up, with_server }

with scenarios

test "only a manager adds a branch, and it survives a crash" {
  with_server(() => {
    body = `{"name":"North"}`
    expect anonymous().put("/branches/north", body).status() == 401
    expect sign_up("ann").put("/branches/north", body).status() == 403
    expect sign_in_as("owner").put("/branches/North", body).status() == 404
    expect sign_in_as("owner").put("/branches/north", body).text_at("code") == "north"

    kill()
    start([])
    expect sign_in_as("ann").get("/branches").json_at("branches")
      == `[{"code":"north","name":"North"}]`
  })
}

test "managers price and rank the classes, which are listed from the lowest" {
  with_server(() => {
    (max, al) = (hire("max", "manager"), hire("al", "agent"))
    expect scenes.put_class(al, "van", 3, 9_000).status() == 403
    expect scenes.put_class(max, "van", 3, -1).status() == 400
    expect scenes.put_class(max, "van", 1, 9_000).status() == 200
    expect scenes.put_class(max, "compact", 2, 4_000).status() == 200
    expect al.get("/classes").text_at("classes.0.code") == "van"

    expect scenes.put_class(max, "van", 3, 9_500).status() == 200
    expect al.get("/classes").int_at("classes.1.daily_cents") == 9_500
  })
}
