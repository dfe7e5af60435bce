// Which tests get a slot, and when. These use the helpers in state.tests.
import random

// ## Slots

test "a test waits until both of its agents are ready" {
  var state = State.new()
  state.add_test("a b x", 10)
  for ready in ["", "a", "b", "a c"] { expect state.started(ready, 0) == [] }
  expect state.started("a b", 5) == [1]
  expect state.test(TestId(1)).stage is :running(run)
    and run.slot == Slot { start: at(7), end: at(17) }
}

test "tests that share a link or a site take turns" {
  var state = State.new()
  state.add_test("a b x y", 10)
  state.add_test(each("c d z y", "a c z", "c a z", "b c z", "c b z", "b a z"), 10)
  expect state.started("a b c d", 0) == [1]
  expect state.started("a b c d", 11) == []
  expect state.started("a b c d", 12) == [2]
}

test "tests that share nothing run together, even if a link is called after a site" {
  var state = State.new()
  state.add_test("a b x", 10)
  state.add_test("c d a", 10)
  expect state.started("a b c d", 0) == [1, 2]
}

test "a replaced route applies from the next slot on, and a slot keeps the links that it had" {
  var state = State.new()
  state.add_test("a b x", 10)
  expect state.started("a b", 0) == [1]
  state.add_route("a b y")
  state.add_test("c d x", 10)
  expect state.started("c d", 11) == []

  state.fail_attempt(TestId(1), "a", 1, at(11))
  state.add_test("e f y", 10, 11)
  expect state.started("a b c d e f", 12) == [2, 1]
}

test "a site has nothing to do once it has reported, or the run is requeued or canceled" {
  var state = State.new()
  state.add_test("a b x", 10)
  expect state.started("a b", 0) == [1]
  _ = state.add_report(TestId(1), Report { site: "a", attempt: 1, bytes: 9, ms: 3_000 }, at(5))
  expect state.assignment("a", at(5)) is none
  expect state.assignment("b", at(5))?.peer == "a"

  if each(true, false) {
    state.cancel(TestId(1))
  } else {
    state.fail_attempt(TestId(1), "a", 1, at(5))
  }

  expect state.assignment("b", at(5)) is none
}

test "a canceled test's slot stays reserved" {
  var state = State.new()
  state.add_test("a b x", 10)
  state.add_test("c d x", 10)
  expect state.started("a b", 0) == [1]
  state.cancel(TestId(1))
  expect state.started("c d", 11) == []
  expect state.started("c d", 12) == [2]
}

test "a clock that's set back doesn't lead to a slot inside an earlier one" {
  var state = State.new()
  state.add_test("a b x", 10)
  expect state.started("a b", 100) == [1]
  expect state.started("a b", 500) == []
  state.add_test("c d x", 10)
  expect state.started("c d", 105) == []
}

// ## Taking turns

test "an older test whose agent isn't ready holds up nobody" {
  var state = State.new()
  state.add_test("a b x", 10)
  state.add_test("c d x", 10)
  expect state.started("a c d", 0) == [2]
}

test "a newer test passes a blocked one only if it ends by that one's turn" {
  seconds: bandwidth_test.Seconds = each(9, 10, 11)
  var state = State.new()
  state.add_test("a b x", 10)
  state.add_test("c d x y", 10)
  state.add_test("e f y", seconds)
  expect state.started("a b c d e f", 0) == if seconds <= 10 { [1, 3] } else { [1] }
}

test "a long route isn't starved by tests that keep each of its links busy in turn" {
  var state = State.new()
  state.add_test("a b x", 10)
  expect state.started("a b", 0) == [1]
  state.add_test("c d y", 10, 6)
  expect state.started("c d", 6) == [2]

  state.add_test("e f x y", 10, 7)
  state.add_test("a b x", 10, 8)
  state.add_test("c d y", 10, 8)
  expect state.started("a b c d e f", 12) == []
  expect state.started("a b c d e f", 18) == [3]
  expect state.started("a b c d e f", 30) == [4, 5]
}

test "a requeued test goes behind one that was queued at the same moment, or by a faster clock" {
  var state = State.new()
  state.add_test("a b x", 10)
  expect state.started("a b", 0) == [1]
  state.add_test("a b x", 10, each(72, 9_000))
  match each("failed", "inconsistent", "unreported") {
    "failed" => state.fail_attempt(TestId(1), "a", 1, at(72))
    "inconsistent" => for site in sites("a b") {
      _ = state.add_report(TestId(1), Report { site, attempt: 1, bytes: 0, ms: 10_000 }, at(72))
    }
    else => state.time_out_runs(at(72))
  }

  expect state.started("a b", 72) == [2]
  expect state.started("a b", 84) == [1]
}

// ## Drawn tests, edits and pauses

// A test in a small network, in which most tests share something with some other.
data Planned { sender: Int, receiver: Int, links: List<Int>, seconds: Int, queued: Int }

fn Planned.clashes(self, other: Planned) -> Bool {
  ends: List<Int> = [other.sender, other.receiver]
  ends.has(@sender) or ends.has(@receiver) or @links.any(link => other.links.has(link))
}

fn draw_plans(edit rng: random.Rng) -> List<Planned> {
  links = List.filled_by(8 * 8, _ => Set.of([rng.below(6), rng.below(6)]).keys())
  var plans = List<Planned>(), queued = 0
  for _ in 0..20 {
    sender = rng.below(8)
    receiver = (sender + 1 + rng.below(7)) % 8
    queued += rng.below(4)
    seconds = 1 + rng.below(12)
    plans.push(Planned { sender, receiver, links: links[sender * 8 + receiver], seconds, queued })
  }

  plans
}

// The model: each test starts two seconds after every older one that it clashes with has ended, and
// that one's agents have had time to end their pause.
fn starts_in_strict_order(plans: [Planned], pause: Int) -> List<Int> {
  var starts = List<Int>()
  for index, plan in plans {
    var free = plan.queued
    for older in 0..index {
      if plan.clashes(plans[older]) {
        free = max(free, starts[older] + plans[older].seconds + pause)
      }
    }

    starts.push(free + 2)
  }

  starts
}

// What an engineer does while the plans run. A link goes by its number, and a plan by its index.
type Edit =
  | relink(link: Int, new_name: Link)
  | rename_by_hand(link: Int, new_name: Link)
  | resend_route(plan: Int)

data TimedEdit { time: Int, change: Edit }

// The server, and what its engineers know of it.
type Network {
  state: State,
  link_names: List<Link>,       // what each link is called now
  sent_paths: List<Text> = [],  // the route of each plan so far, as it was sent with its test
}

// The routes are loaded first, since one that's new during its sites' slot can move turns.
fn Network.new(plans: [Planned]) -> Network {
  var network = Network { state: State.new(), link_names: List.filled_by(6, i => name("{i}")) }
  for plan in plans { network.state.add_route(network.path_of(plan)) }
  network
}

fn Network.path_of(self, plan: Planned) -> Text {
  links = plan.links.map(link => "{@link_names[link]}").join(" ")
  "{plan.sender} {plan.receiver} {links}"
}

fn Network.queue(edit self, plan: Planned, now: Int) {
  path = @path_of(plan)
  @state.add_test(path, plan.seconds, now)
  @sent_paths.push(path)
}

// A link is only given a name that no link has.
fn Network.make_edit(edit self, change: Edit, now: Int) {
  match change {
    :relink(link, new_name) => if not @link_names.has(new_name) {
      _ = @state.rename_link(@link_names[link], new_name) catch :missing { return }
      @link_names[link] = new_name
    }
    :rename_by_hand(link, new_name) => if not @link_names.has(new_name) {
      @state.rename_by_hand(@link_names[link], new_name, now)
      @link_names[link] = new_name
    }
    :resend_route(plan) => if @sent_paths.get(plan) is some(path) {
      @state.add_route(path, now) catch _ {}  // It may be taken or refused.
    }
  }
}

// Sends a ROUTE for each route that has the link.
fn State.rename_by_hand(edit self, old_name: Link, new_name: Link, now: Int) {
  for route in @routes.all().values().filter(it => it.links.has(old_name)) {
    @load_route(route.with_link_renamed(old_name, new_name), at(now))
  }
}

// An agent in `pauses` pauses for each of its slots, until that many seconds after its end. The
// others are always ready.
fn Network.give_slots(edit self, pauses: Map<Site, Int>, now: Int) {
  var ready = sites("0 1 2 3 4 5 6 7"), paused = Set<Site>()
  for site, pause in pauses {
    if @state.calendar.latest_slot_end(site) is some(end) and now < end.seconds() + pause {
      ready.swap_remove(site)
      paused.add(site)
    }
  }

  @state.give_slots(ready, now, paused)
}

// Runs the queue for long enough to give every test a slot, and returns those.
fn slots_given(
  plans: [Planned],
  edits: [TimedEdit] = [],
  pauses: Map<Site, Int> = Map(),
) -> List<Slot> {
  var network = Network(plans)
  for now in 0..600 {
    for plan in plans.filter(it => it.queued == now) { network.queue(plan, now) }
    for timed in edits.filter(it => it.time == now) { network.make_edit(timed.change, now) }
    network.give_slots(pauses, now)
  }

  network.state.tests.all().values().map(test => {
    :running(run) = test.stage else panic("a test never got a slot")
    run.slot
  })
}

// A plan's links are the real circuits, whatever they were called.
fn expect_circuits_unshared(plans: [Planned], slots: [Slot]) {
  for index, slot in slots {
    for older in 0..index {
      if plans[index].clashes(plans[older]) {
        expect slots[older].end <= slot.start or slot.end <= slots[older].start
      }
    }
  }
}

fn expect_strict_order_or_sooner(plans: [Planned], slots: [Slot], pause: Int = 0) {
  latest_starts = starts_in_strict_order(plans, pause)
  for index, slot in slots { expect slot.start <= at(latest_starts[index]) }
}

test "slots that share anything never overlap, and none is later than in strict order" (seed: u64) {
  var rng = random.new(seed)
  plans = draw_plans(edit rng)
  slots = slots_given(plans)
  expect_circuits_unshared(plans, slots)
  expect_strict_order_or_sooner(plans, slots)
}

test "agents that pause for their slots delay a test by no more than their pauses" (seed: u64) {
  var rng = random.new(seed)
  plans = draw_plans(edit rng)
  longest = rng.below(11)
  var pauses = Map<Site, Int>()
  for _ in 0..12 { pauses[name("{rng.below(8)}")] = rng.below(longest + 1) }

  expect_strict_order_or_sooner(plans, slots_given(plans, pauses: pauses), longest)
}

// Draws edits for the first 100 seconds. `draw` makes one from its index.
fn draw_edits(
  edit rng: random.Rng,
  count: Int,
  draw: fn(edit random.Rng, Int) -> Edit,
) -> List<TimedEdit> {
  List.filled_by(count, i => TimedEdit { time: rng.below(100), change: draw(edit rng, i) })
}

fn draw_new_name(edit rng: random.Rng, index: Int) -> Edit {
  :relink(rng.below(6), name("new-{index}"))
}

test "giving links names that were never used moves no slot" (seed: u64) {
  var rng = random.new(seed)
  plans = draw_plans(edit rng)
  expect slots_given(plans, draw_edits(edit rng, 40, draw_new_name)) == slots_given(plans)
}

test "slots on one circuit never overlap, however the links pass their names around" (seed: u64) {
  var rng = random.new(seed)
  plans = draw_plans(edit rng)
  renames = draw_edits(edit rng, 200, (it, _) => :relink(it.below(6), name("{it.below(8)}")))
  expect_circuits_unshared(plans, slots_given(plans, renames))
}

test "slots on one circuit never overlap, whichever old route lines are sent again" (seed: u64) {
  var rng = random.new(seed)
  plans = draw_plans(edit rng)
  resends = draw_edits(edit rng, 100, (it, _) => :resend_route(it.below(plans.size)))
  renames = draw_edits(edit rng, 40, draw_new_name)
  expect_circuits_unshared(plans, slots_given(plans, renames + resends))
}

test "slots on one circuit never overlap, whether it's renamed by ROUTE or by RELINK" (seed: u64) {
  var rng = random.new(seed)
  plans = draw_plans(edit rng)
  renames = draw_edits(edit rng, 40, (it, index) => {
    (link, new_name) = (it.below(6), name("new-{index}"))
    if it.below(2) == 0 { :rename_by_hand(link, new_name) } else { :relink(link, new_name) }
  })

  expect_circuits_unshared(plans, slots_given(plans, renames))
}
