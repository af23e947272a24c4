// The routes for branches and classes, which managers set up and everyone can list.
import json { Json }
import server/http { Request, Response, SignedIn }
import server/verbs { Verbs }
import ./access { Manager }
import ./dispatch
import ./fleet { Branch, Class, Code, Name }
import ./pricing { Cents, Rates }
import ./state { database }

pub fn add_routes(edit router: http.Router<Text>) {
  router.read("GET /branches", list_branches)
  router.write("PUT /branches/:code", put_branch)
  router.read("GET /classes", list_classes)
  router.write("PUT /classes/:code", put_class)
}

data BranchForm is Json { name: Name }
data BranchView is Json { code: Text, name: Text }
data Branches is Json { branches: List<BranchView> }

fn list_branches(_: SignedIn<Text>, request: Request) -> Branches {
  database.read(request, state => {
    rows = state.fleet.branches.all().to_list()
    Branches { branches: rows.map(((code, branch)) => BranchView { code, name: branch.name }) }
  })
}

fn put_branch(caller: Manager, request: Request, code: Code, form: BranchForm) -> Response {
  database.write(request, caller, (state, _) => {
    state.fleet.branches.put(code, Branch { name: form.name })
    http.json_of(200, BranchView { code, name: form.name })
  })
}

data ClassForm is Json { name: Name, rank: Int, daily_cents: Cents, one_way_cents: Cents }
data ClassView is Json { code: Text, name: Text, rank: Int, daily_cents: Int, one_way_cents: Int }
data Classes is Json { classes: List<ClassView> }

fn class_view(code: Str, class: Class) -> ClassView {
  Rates { daily_cents, one_way_cents } = class.rates
  ClassView { code, name: class.name, rank: class.rank, daily_cents, one_way_cents }
}

fn list_classes(_: SignedIn<Text>, request: Request) -> Classes {
  database.read(request, state => {
    views = state.fleet.classes.all().map(row => class_view(row.key(), row.value()))
    Classes { classes: views.sorted_by(view => view.rank) }
  })
}

fn put_class(caller: Manager, request: Request, code: Code, form: ClassForm) -> Response {
  rates = Rates { daily_cents: form.daily_cents, one_way_cents: form.one_way_cents }
  class = Class { name: form.name, rank: form.rank, rates }
  database.write(request, caller, (state, tx) => {
    dispatch.set_class(edit state.fleet, code, class, tx.now)
    http.json_of(200, class_view(code, class))
  })
}
