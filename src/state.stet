// The stored data, and the rules that every change to it has to follow.
import server/rules
import server/saved_state
import server/store
import ./names { Site }
import ./rejection { Rejection }
import ./routes { Route }

const max_routes = 100_000

pub type State { pub readonly routes: store.Table<(Site, Site), Route> = store.Table() }

pub State is store.Tables

pub const database = saved_state.Database<State>.new()

pub fn State.new() -> State { State {} }

pub State is saved_state.Stored {
  fn rules(_before: State, _after: State, edit _tx: saved_state.Tx) {}
}

// Makes one change, and returns once it's on disk. A change that's rejected leaves no trace.
pub fn save<T: Copy + Owned>(apply: saved_state.Edit<State, T, Rejection>) -> T {
  database.change(rules.no_caller(), apply)
}

// ## Routes

// Adds a route, or replaces the one between the same sites.
pub fn State.load_route(edit self, route: Route) {
  ends = (route.sender, route.receiver)
  if @routes.size() >= max_routes and not @routes.has(ends) { fail Rejection.full }
  @routes.put(ends, route)
}

pub fn State.remove_route(edit self, sender: Site, receiver: Site) {
  if not @routes.has((sender, receiver)) { fail Rejection.noroute }
  @routes.remove((sender, receiver))
}
