// The routes for vehicles, and for the stock that they make up.
import error
import json { Json }
import server/http { Created, Reply, Request, Response }
import server/verbs { Verbs }
import ./access { Agent, Manager }
import ./dispatch
import ./fleet { Code, Plate, Vehicle }
import ./paging { Paging }
import ./state { database }
import ./stock { Pool }

pub fn add_routes(edit router: http.Router<Text>) {
  router.read("GET /vehicles", list)
  router.write("POST /vehicles", add)
  router.write("DELETE /vehicles/:plate", retire)
  router.read("GET /stock/:branch/:class", show_stock)
}

data VehicleView is Json { plate: Text, class: Text, status: Text, branch: Text? }
data Vehicles is Json { vehicles: List<VehicleView>, next: Text? }

fn view(plate: Str, vehicle: Vehicle) -> VehicleView {
  status = match vehicle.place {
    :parked(_) => "ready"
    :cleaning(_, _) => "cleaning"
    :out(_) => "out"
  }

  VehicleView { plate, class: vehicle.class, status, branch: vehicle.pool()?.branch }
}

fn list(_: Agent, request: Request, paging: Paging) -> Vehicles {
  database.read(request, state => {
    page =
      state.fleet.vehicles.all().page(paging.cursor, paging.limit, (plate, row) => view(plate, row))
    Vehicles { vehicles: page.items, next: page.next }
  })
}

data NewVehicle is Json { plate: Plate, class: Code, branch: Code }

fn add(caller: Manager, request: Request, new: NewVehicle) -> Response {
  database.write(request, caller, (state, tx) => {
    _ = state.fleet.named_class(new.class)
    state.fleet.check_branch("branch", new.branch)
    dispatch.add_vehicle(
      edit state.fleet,
      new.plate,
      Pool { branch: new.branch, class: new.class },
      tx.now,
    )
    vehicle = state.fleet.vehicles.get(new.plate) else panic("it was just added")
    Created(view(new.plate, vehicle)).respond()
  })
}

fn retire(caller: Manager, request: Request, plate: Plate) -> Response {
  database.write(request, caller, (state, tx) => {
    dispatch.retire_vehicle(edit state.fleet, plate, tx.now)
    http.empty(204)
  })
}

data LevelView is Json { from: Moment, stock: Int }
data Stock is Json { levels: List<LevelView> }

fn show_stock(_: Agent, request: Request, branch: Code, class: Code) -> Stock {
  now = Clock.now()
  database.read(request, state => {
    if not state.fleet.branches.has(branch) or not state.fleet.classes.has(class) {
      fail error.not_found()
    }

    timeline = state.fleet.timeline(Pool { branch, class }, :promised, now)
    Stock {
      levels: timeline.levels().map(level => LevelView { from: level.from, stock: level.stock }),
    }
  })
}
