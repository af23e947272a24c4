// The stored data, and the rules that every change to it has to pass.
import server/saved_state { Tx }
import server/store
import ./access
import ./fleet { Fleet }

pub type State { pub fleet: Fleet = Fleet {} }
pub State is store.Tables

pub const database = saved_state.Database<State>.new()

pub State is saved_state.Stored {
  keeps_members = true

  // This runs after every change, whichever route or job made it. If a rule is broken, nothing is
  // saved. state.tests breaks each one on purpose.
  fn rules(before: State, after: State, edit tx: Tx) {
    // A new table won't compile until it's listed here.
    State { fleet: Fleet { branches, classes, vehicles } } = after

    is_manager = tx.role >= access.manager_role
    only_managers = branches.all_changes(before.fleet.branches, (_, _, _) => is_manager)
      and classes.all_changes(before.fleet.classes, (_, _, _) => is_manager)
    tx.guard_rule("only a manager changes the catalog", only_managers)

    // An agent moves vehicles, but doesn't add or remove them.
    same_vehicles = vehicles.all_changes(before.fleet.vehicles, (_, was, now) => {
      is_manager or was?.class == now?.class
    })

    tx.guard_rule("only a manager adds or retires a vehicle", same_vehicles)
  }
}
