// The stored data, and the rules that every change to it has to follow.
import server/rules
import server/saved_state
import server/store
import ./bandwidth_test { Order, Test, TestId }
import ./names { Name, Site }
import ./rejection { Rejection }
import ./routes { Route }

const max_routes = 100_000
const max_unfinished_tests = 10_000

pub data TestIndexes {
  label: store.Index<Name>,
  route: store.Index<(Site, Site)>,  // the tests that still need each route
}

pub TestIndexes is store.Indexes<TestId, Test> {
  fn add_keys(edit self, _id: TestId, test: Test) {
    @label.add_unique(test.order.label)
    @route.add((test.order.sender, test.order.receiver))
  }
}

pub type State {
  pub readonly routes: store.Table<(Site, Site), Route> = store.Table(),
  pub readonly tests: store.Table<TestId, Test, store.InMemory, TestIndexes> = store.Table(),
  tests_ever_queued: Int = 0,
}

pub State is store.Tables

pub const database = saved_state.Database<State>.new()

pub fn State.new() -> State { State {} }

pub State is saved_state.Stored {
  fn rules(_before: State, _after: State, edit _tx: saved_state.Tx) {}
}

// Makes one change, and returns once it's on disk. A change that's rejected leaves no trace.
pub fn save<T: Copy + Owned>(apply: saved_state.Edit<State, T, Rejection>) -> T {
  database.change(rules.no_caller(), apply)
}

// ## Routes

// Adds a route, or replaces the one between the same sites.
pub fn State.load_route(edit self, route: Route) {
  ends = (route.sender, route.receiver)
  if @routes.size() >= max_routes and not @routes.has(ends) { fail Rejection.full }
  @routes.put(ends, route)
}

pub fn State.remove_route(edit self, sender: Site, receiver: Site) {
  if not @routes.has((sender, receiver)) { fail Rejection.noroute }
  if @tests.count_by(it => it.route, (sender, receiver)) > 0 { fail Rejection.used }
  @routes.remove((sender, receiver))
}

// ## Tests

pub fn State.test(self, id: TestId) -> Test { @tests.get(id) else fail Rejection.missing }

// Repeating an order returns the test that it queued, for as long as that test is kept.
pub fn State.queue(edit self, order: Order, now: Moment) -> TestId {
  if @tests.find(it => it.label, order.label) is some((id, test)) {
    if test.order != order { fail Rejection.conflict }
    return id
  }

  if not @routes.has((order.sender, order.receiver)) { fail Rejection.noroute }
  if @tests.size() >= max_unfinished_tests { fail Rejection.full }
  @tests_ever_queued += 1
  id = TestId(@tests_ever_queued)
  @tests.insert(id, Test(order, now))
  id
}

pub fn State.cancel(edit self, id: TestId) {
  if not @tests.has(id) { fail Rejection.missing }
  @tests.remove(id)
}
