// Signing up, logging in and out, and appointing staff.
import json { Json }
import server/http { Anyone, NoLimit, Request, Response, SignedIn }
import server/members
import server/verbs { Verbs }
import ./access { Manager }
import ./state { database }

pub fn add_routes(edit router: http.Router<Text>) {
  router.write("POST /logout", log_out)
  router.write("PUT /members/:id/role", set_role)

  // These hash a password, so they get a longer time limit.
  router.with(members.slow, group => {
    group.write("POST /join", join)
    group.write("POST /login", log_in)
  })
}

// server/members limits the rate of these two itself.
fn join(_: Anyone<NoLimit>, request: Request) -> Response {
  members.sign_up_by_name(request, database)
}

fn log_in(_: Anyone<NoLimit>, request: Request) -> Response {
  members.log_in_by_name(request, database)
}

fn log_out(caller: SignedIn<Text>, request: Request) -> Response {
  members.log_out(request, caller, database)
}

table Role | level: Int {
  customer | access.customer_role
  agent    | access.agent_role
  manager  | access.manager_role
}

data RoleForm is Json { role: Role }

// Everyone joins as a customer. The library refuses to edit a member whose role isn't below the
// caller's own.
fn set_role(caller: Manager, request: Request, id: Str, form: RoleForm) -> Response {
  database.write(request, caller, (_, tx) => {
    members.set_role(edit tx, id, form.role.level, members.as_staff(caller), database)

    // A repeated request mustn't show what the old role could see.
    tx.withhold_stored_responses(id)
    http.empty(204)
  })
}

// The name that a member joined with. Look it up after reading the row that has their id, or they
// may not have joined yet.
pub fn name_of(id: Str) -> Text {
  database.members().get(id)?.name else panic("an account is never deleted")
}
