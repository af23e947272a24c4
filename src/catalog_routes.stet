// The routes for branches, which managers set up and everyone can list.
import json { Json }
import server/http { Request, Response, SignedIn }
import server/verbs { Verbs }
import ./access { Manager }
import ./fleet { Branch, Code, Name }
import ./state { database }

pub fn add_routes(edit router: http.Router<Text>) {
  router.read("GET /branches", list_branches)
  router.write("PUT /branches/:code", put_branch)
}

data BranchForm is Json { name: Name }
data BranchView is Json { code: Text, name: Text }
data Branches is Json { branches: List<BranchView> }

fn list_branches(_: SignedIn<Text>, request: Request) -> Branches {
  database.read(request, state => {
    rows = state.fleet.branches.all().to_list()
    Branches { branches: rows.map(((code, branch)) => BranchView { code, name: branch.name }) }
  })
}

fn put_branch(caller: Manager, request: Request, code: Code, form: BranchForm) -> Response {
  database.write(request, caller, (state, _) => {
    state.fleet.branches.put(code, Branch { name: form.name })
    http.json_of(200, BranchView { code, name: form.name })
  })
}
