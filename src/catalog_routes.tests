import server/scenarios { anonymous, kill, start }
import ./scenes { sign_in_as, sign_up, with_server }

with scenarios

test "only a manager adds a branch, and it survives a crash" {
  with_server(() => {
    body = `{"name":"North"}`
    expect anonymous().put("/branches/north", body).status() == 401
    expect sign_up("ann").put("/branches/north", body).status() == 403
    expect sign_in_as("owner").put("/branches/North", body).status() == 404
    expect sign_in_as("owner").put("/branches/north", body).text_at("code") == "north"

    kill()
    start([])
    expect sign_in_as("ann").get("/branches").json_at("branches")
      == `[{"code":"north","name":"North"}]`
  })
}
