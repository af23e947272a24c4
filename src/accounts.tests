import server/scenarios
import ./scenes { appoint, hire, sign_in_as, sign_up, with_server }

with scenarios

test "managers appoint staff, and only the owner demotes a manager" {
  with_server(() => {
    (max, al, ann) = (hire("max", "manager"), hire("al", "agent"), sign_up("ann"))
    expect appoint(ann, "ann", "agent") == 403
    expect appoint(al, "ann", "agent") == 403
    expect appoint(max, "ann", "owner") == 400
    expect max.put("/members/nobody/role", `{"role":"agent"}`).status() == 404

    expect appoint(max, "ann", "manager") == 204
    expect ann.put("/branches/north", `{"name":"North"}`).status() == 200
    expect appoint(max, "ann", "customer") == 403
    expect appoint(sign_in_as("owner"), "ann", "customer") == 204
    expect ann.put("/branches/north", `{"name":"North"}`).status() == 403
  })
}
