// Runs drawn steps on the State and on a plain model of README.md and NOTES.md, and compares them
// after each. The model has no calendar, waitlist or index. Times are in seconds.
import random
import server/saved_state
import ./bandwidth_test { Order, Seconds, TestId }
import ./names { Label, Name }
import ./presence { RollCall }
import ./protocol
import ./rejection { Rejection }
import ./reports { Count, Report }
import ./routes { Route }
import ./series { Plan }
import ./state { State }

const all_sites: List<Name> = ["a", "b", "c", "d", "e", "f", "g"]
const all_links: List<Name> = ["a", "v", "w", "x", "y", "z"]  // One is called after a site.

type Step =
  | tick
  | set_clock(Int)
  | set_agents(ready: Set<Name>, paused: Set<Name>)
  | route(Route)
  | relink(old_name: Name, new_name: Name)
  | queue(Order)
  | cancel(Int)
  | confirm(Int)
  | report(id: Int, site: Name, attempt: Int, bytes: Count)
  | give_up(id: Int, site: Name, attempt: Int)
  | repeat(name: Name, plan: Plan)
  | stop(Name)

// ## The model

data Booking { id: Int, attempt: Int, path: Route, start: Int, end: Int }

data Job {
  id: Int,
  order: Order,
  attempt: Int = 0,
  booking: Booking? = none,  // This is none while it waits.
  bytes: Map<Name, Int> = Map(),
  fault: Text? = none,
  series: Name? = none,
  tries: Int? = none,
  is_abandoned: Bool = false,
  promised_turn: Int? = none,  // the earliest that it has had, with these agents and routes
}

// A series, which has dealt with every second up to `seen`.
data Standing { plan: Plan, seen: Int, queued: Int = 0, skipped: Int = 0 }

data Model {
  now: Int = 1_000,
  ready: Set<Name> = Set(),
  paused: Set<Name> = Set(),
  routes: Map<(Name, Name), Route> = Map(),
  jobs: List<Job> = [],              // in order of waiting
  bookings: List<Booking> = [],      // every slot that was ever given
  joined: Set<(Int, Name)> = Set(),  // the links that each of those slots has reserved since
  retired: Set<Name> = Set(),
  series: Map<Name, Standing> = Map(),
  last_id: Int = 0,
}

fn has_end(path: Route, site: Name) -> Bool { site == path.sender or site == path.receiver }

fn clash(one: Route, other: Route) -> Bool {
  has_end(one, other.sender)
    or has_end(one, other.receiver)
    or one.links.any(link => other.links.has(link))
}

fn Job.is_finished(self) -> Bool { @bytes.size == 2 or @is_abandoned }

fn Model.path(self, job: Job) -> Route { @routes[(job.order.sender, job.order.receiver)] }

fn Model.end_in_fault(edit self, id: Int, fault: Str) {
  job = @jobs.remove(@jobs.find_where(it => it.id == id) else panic("no such job"))
  if job.tries == job.attempt { return @jobs.push(Job { ..job, fault, is_abandoned: true }) }
  @jobs.push(Job { ..job, fault, booking: none, bytes: Map(), promised_turn: none })
}

fn Model.queue_rounds(edit self) {
  var rounds = List<(Int, Name)>()
  for name in @series.keys() {
    edit standing = @series[name]
    while standing.seen < @now {
      standing.seen += 1
      if standing.is_due(standing.seen) { rounds.push((standing.seen, name)) }
    }
  }

  for (due, name) in rounds.sorted() {
    label = Label.of("{name}@{due}") else panic("not a label")
    is_skipped = rounds.any(other => other.1 == name and other.0 > due)
      or @jobs.any(
        job => job.order.label == label or (job.series == name and not job.is_finished())
      )
    if is_skipped {
      @series[name].skipped += 1
      continue
    }

    @series[name].queued += 1
    @last_id += 1
    Plan { sender, receiver, seconds, tries, .. } = @series[name].plan
    order = Order { label, sender, receiver, seconds }
    @jobs.push(Job { id: @last_id, order, series: name, tries })
  }
}

fn Standing.is_due(self, second: Int) -> Bool { second % @plan.period == @plan.offset }

fn Standing.next_due(self) -> Int {
  var second = @seen + 1
  while not @is_due(second) { second += 1 }
  second
}

fn Model.counts_for_turns(self, site: Name) -> Bool {
  @ready.has(site)
    or (@paused.has(site)
      and @latest_slot(site) is some(index)
      and @now < @bookings[index].end + 10)
}

// A test's turn: when it would get its slot, if none ever passed an older one.
data Turn { index: Int, path: Route, from: Int, until: Int }

fn Model.turns(self) -> List<Turn> {
  var turns = List<Turn>()
  for index, job in @jobs {
    if job.booking is not none { continue }
    if not @counts_for_turns(job.order.sender) or not @counts_for_turns(job.order.receiver) {
      continue
    }

    path = @path(job)
    var from = @free_at(path)
    for older in turns {
      if clash(path, older.path) { from = max(from, older.until) }
    }

    turns.push(Turn { index, path, from, until: from + 2 + job.order.seconds })
  }

  turns
}

fn Model.free_at(self, path: Route) -> Int {
  var free = @now
  for index, booking in @bookings {
    if booking.end > free and @clashes_with_booking(path, index) { free = booking.end }
  }

  free
}

fn Model.has_booked(self, link: Name, index: Int) -> Bool {
  @bookings[index].path.links.has(link) or @joined.has((index, link))
}

fn Model.clashes_with_booking(self, path: Route, index: Int) -> Bool {
  clash(path, @bookings[index].path) or path.links.any(link => @has_booked(link, index))
}

// Returns its place among the bookings.
fn Model.latest_slot(self, site: Name) -> Int? {
  @bookings.find_last_where(booking => has_end(booking.path, site))
}

fn Model.load(edit self, path: Route) {
  if path.links.any(link => @retired.has(link)) { fail Rejection.renamed }
  ends = (path.sender, path.receiver)
  added = path.links.filter(link => @routes.get(ends)?.links.has(link) != true)
  if @latest_slot(path.sender) is some(index)
      and @latest_slot(path.receiver) == index
      and @bookings[index].end > @now {
    for link in added { @joined.add((index, link)) }
    @forget_turns()
  }

  if @routes.has(ends) { @forget_turns() }
  @routes[ends] = path
}

fn Model.relink(edit self, old_name: Name, new_name: Name) {
  if not @routes.any((_, path) => path.links.has(old_name)) { fail Rejection.missing }
  if @routes.any((_, path) => path.links.has(new_name)) { fail Rejection.conflict }
  @retired.add(old_name)
  @retired.swap_remove(new_name)

  // Turns stay as they were, unless the new name is still reserved from an earlier use.
  for index, booking in copy @bookings {
    if booking.end > @now and @has_booked(new_name, index) { @forget_turns() }
    if @has_booked(old_name, index) { @joined.add((index, new_name)) }
  }

  for path in @routes.values() {
    place = path.links.find(old_name) else continue
    var links = copy path.links
    links[place] = new_name
    @routes[(path.sender, path.receiver)] = Route { ..path, links }
  }
}

// Returns the oldest test that can start now without making an older one miss its turn.
fn Model.next_to_start(self) -> Turn? {
  turns = @turns()
  for place, turn in turns {
    if not @ready.has(turn.path.sender) or not @ready.has(turn.path.receiver) { continue }
    end = @now + 2 + @jobs[turn.index].order.seconds
    is_in_the_way = turns[..place].any(older => clash(turn.path, older.path) and older.from < end)
    if @free_at(turn.path) == @now and not is_in_the_way { return turn }
  }

  none
}

fn Model.tick(edit self) {
  // Turns move when one has come with an agent still paused, and when a pause stops counting.
  is_missed = @turns().any(it => it.from == @now and @paused.any(site => has_end(it.path, site)))
  counted = @paused.count(site => @counts_for_turns(site))
  @now += 1
  if is_missed or @paused.count(site => @counts_for_turns(site)) < counted { @forget_turns() }

  overdue =
    @jobs.filter(job => job.booking is some(it) and it.end + 60 <= @now and not job.is_finished())
  for id in overdue.map(job => job.id).sorted() { @end_in_fault(id, "unreported") }
  @queue_rounds()

  // Whatever has been queued, started, requeued or canceled since, no turn has been put off.
  for turn in @turns() {
    if @jobs[turn.index].promised_turn is some(promised) { expect turn.from <= promised }
    @jobs[turn.index].promised_turn = turn.from
  }

  while @next_to_start() is some(turn) {
    edit job = @jobs[turn.index]
    job.attempt += 1
    (start, end) = (@now + 2, @now + 2 + job.order.seconds)
    booking = Booking { id: job.id, attempt: job.attempt, path: turn.path, start, end }
    job.booking = booking
    for index, other in @bookings {
      if other.end + 2 > start and end + 2 > other.start {
        expect not @clashes_with_booking(turn.path, index)
      }
    }

    @bookings.push(booking)
  }
}

fn Model.forget_turns(edit self) {
  for edit job in @jobs { job.promised_turn = none }
}

fn Model.find(self, id: Int) -> Int {
  @jobs.find_where(job => job.id == id) else fail Rejection.missing
}

fn Job.run_by(self, site: Name, attempt: Int) -> Booking {
  if site != @order.sender and site != @order.receiver { fail Rejection.foreign }
  if attempt != @attempt or @is_abandoned { fail Rejection.stale }
  @booking else fail Rejection.stale
}

fn Model.take_step(edit self, step: Step) {
  match step {
    :tick => @tick()
    :set_clock(now) => {
      @now = now
      @forget_turns()
    }
    :set_agents(ready, paused) => {
      @ready = ready
      @paused = paused
      @forget_turns()
    }
    :route(path) => @load(path)
    :relink(old_name, new_name) => @relink(old_name, new_name)
    :queue(order) => {
      if not @routes.has((order.sender, order.receiver)) { fail Rejection.noroute }
      @last_id += 1
      @jobs.push(Job { id: @last_id, order })
    }
    :cancel(id) => {
      if @jobs[@find(id)].is_finished() { fail Rejection.complete }
      @jobs.retain(job => job.id != id)
    }
    :confirm(id) => {
      if not @jobs[@find(id)].is_finished() { fail Rejection.unfinished }
      @jobs.retain(job => job.id != id)
    }
    :report(id, site, attempt, bytes) => {
      index = @find(id)
      edit job = @jobs[index]
      booking = job.run_by(site, attempt)
      if job.bytes.get(site) is some(earlier) {
        if earlier != bytes { fail Rejection.conflict }
        return
      }

      if @now < booking.start { fail Rejection.early }

      // Every report here is of the test's whole length.
      if @now < booking.end and job.order.seconds > @now - booking.start + 1 {
        fail Rejection.early
      }

      job.bytes[site] = bytes
      if job.bytes.size == 2 {
        (sent, received) = (job.bytes[job.order.sender], job.bytes[job.order.receiver])
        if sent != received {
          @end_in_fault(id, if received > sent { "excess" } else { "loss" })
        }
      }
    }
    :give_up(id, site, attempt) => {
      job = @jobs[@find(id)]
      _ = job.run_by(site, attempt)
      if job.is_finished() { fail Rejection.complete }
      @end_in_fault(id, "failed")
    }
    :repeat(name, plan) => {
      if @series.get_or_insert(name, Standing { plan, seen: @now }).plan != plan {
        fail Rejection.conflict
      }
    }
    :stop(name) => if @series.swap_remove(name) is none { fail Rejection.missing }
  }
}

// What SHOW has to say.
fn Job.line(self) -> Text {
  Order { label, sender, receiver, seconds, .. } = @order
  head = "{@id} {label} {sender} {receiver} {seconds}"
  run = @booking else return "{head} waiting {@attempt} {@fault else ""}".trim_end()
  if not @is_finished() { return "{head} running {@attempt} {run.start} {run.end}" }
  measured = [sender, receiver].map(site => {
    if @bytes.get(site) is some(bytes) { "{bytes} {seconds * 1_000}" } else { "- -" }
  })

  stage = if @is_abandoned {
    "abandoned {@attempt} {@fault else ""}"
  } else {
    "complete {@attempt}"
  }

  "{head} {stage} {run.start} {run.end} {measured.join(" ")} {run.path.links.join(" ")}"
}

// The slot that a site has to be told of.
fn Model.booking_for(self, site: Name) -> Booking? {
  booking = try @bookings.last_where(it => has_end(it.path, site))
  is_due =
    @jobs.any(job => job.booking == booking and not job.is_abandoned and not job.bytes.has(site))
  if is_due and @now < booking.end { booking } else { none }
}

// ## The comparison

// Takes a step that the model has just taken.
fn take_step(edit real: State, step: Step, model: Model) {
  now = Moment.from_seconds(model.now)
  match step {
    :tick => {
      real.time_out_runs(now)
      real.queue_rounds(now)
      roll_call = RollCall { taken_at: now, ready: model.ready, paused: model.paused }
      real.dispatch(roll_call.lineup(real.calendar), now)
    }
    :set_clock(_) | :set_agents(_, _) => {}
    :route(path) => real.load_route(path, now)
    :relink(old_name, new_name) => {
      count = real.rename_link(old_name, new_name)
      expect count == model.routes.count((_, path) => path.links.has(new_name))
    }
    :queue(order) => _ = real.queue(order, now)
    :cancel(id) => real.cancel(TestId(id))
    :confirm(id) => real.confirm(TestId(id))
    :report(id, site, attempt, bytes) => {
      ms = 1_000 * (real.tests.get(TestId(id))?.order.seconds else 1)
      _ = real.add_report(TestId(id), Report { site, attempt, bytes, ms }, now)
    }
    :give_up(id, site, attempt) => real.fail_attempt(TestId(id), site, attempt, now)
    :repeat(name, plan) => real.add_series(name, plan, now)
    :stop(name) => real.stop_series(name)
  }
}

fn refusal_of(action: fn() fails Rejection) -> Rejection? {
  action() catch reason { return reason }
  none
}

fn compare(edit real: State, edit model: Model, step: Step) {
  before = copy real
  expected = refusal_of(() => model.take_step(step))
  expect refusal_of(() => take_step(edit real, step, model)) == expected

  now = Moment.from_seconds(model.now)
  var tx = saved_state.fake_tx("", now)
  saved_state.run_rules(before, real, edit tx)
  expect tx.broken_rule is none

  expect real.tests.all().to_list().map(((id, test)) => protocol.describe(id, test))
    == model.jobs.sorted_by(job => job.id).map(job => job.line())
  expect real.routes.all().to_map() == model.routes
  expect real.series.size() == model.series.size
  for name, standing in model.series {
    expect real.series.get(name) is some(row)
      and (row.next_due, row.queued, row.skipped)
        == (standing.next_due(), standing.queued, standing.skipped)
  }

  for site in all_sites {
    (told, booking) = (real.assignment(site, now), model.booking_for(site))
    expect (told is none) == (booking is none)
    if told is some(it) and booking is some(run) {
      expect (Int(it.test), it.attempt) == (run.id, run.attempt)
      expect (it.slot.start.seconds(), it.slot.end.seconds()) == (run.start, run.end)
      expect (run.path.sender, run.path.receiver)
        == if it.is_sender { (site, it.peer) } else { (it.peer, site) }
    }
  }
}

// ## Drawing steps

fn pick<T: Copy>(edit rng: random.Rng, choices: [T]) -> T { choices[rng.below(choices.size)] }

fn draw_route(edit rng: random.Rng, sender: Name, receiver: Name) -> Route {
  links = Set.of(List.filled_by(1 + rng.below(3), _ => pick(edit rng, all_links)))
  Route { sender, receiver, links: links.keys() }
}

// Most steps that name a test are valid. The rest have the wrong id, site or attempt.
fn draw_step(edit rng: random.Rng, model: Model) -> Step {
  path = pick(edit rng, model.routes.values())
  runs = model.jobs.filter_map(job => job.booking)
  run = rng.choice(runs) else Booking { id: 1, attempt: 1, path, start: 0, end: 0 }
  any_id = 1 + rng.below(model.last_id + 1)
  id = if rng.below(12) == 0 { any_id } else { run.id }
  attempt = if rng.below(12) == 0 { rng.below(run.attempt + 2) } else { run.attempt }
  site = if rng.below(12) == 0 {
    pick(edit rng, all_sites)
  } else {
    pick(edit rng, [run.path.sender, run.path.receiver])
  }

  match rng.below(100) {
    0..=39 => :tick
    40..=54 => {
      label = Name.of("t{model.last_id}") else panic("not a name")
      seconds: Seconds = 1 + rng.below(12)
      :queue(Order { label, sender: path.sender, receiver: path.receiver, seconds })
    }
    55..=79 => :report(id, site, attempt, if rng.below(5) == 0 { 500 } else { 1_000 })
    80..=82 => :give_up(id, site, attempt)
    83..=86 => :cancel(if rng.below(2) == 0 { any_id } else { id })
    87..=93 => :confirm(id)
    94 => :route(draw_route(edit rng, path.sender, path.receiver))
    95 => :route(draw_route(edit rng, path.receiver, path.sender))
    96..=98 => {
      ready = Set.of(all_sites.filter(_ => rng.below(6) > 0))
      :set_agents(ready, Set.of(all_sites.filter(it => not ready.has(it) and rng.below(3) > 0)))
    }
    else => :set_clock(model.now + pick(edit rng, [-20, 60]))
  }
}

fn draw_series_step(edit rng: random.Rng, model: Model) -> Step {
  name = pick(edit rng, all_sites)
  if rng.below(3) == 0 { return :stop(name) }
  if rng.below(2) == 0 and model.series.get(name) is some(it) { return :repeat(name, it.plan) }

  Route { sender, receiver, .. } = pick(edit rng, model.routes.values())
  seconds = 1 + rng.below(4)
  period = seconds + 2 + rng.below(20)
  (offset, tries) = (rng.below(period), 1 + rng.below(3))
  :repeat(name, Plan { sender, receiver, seconds, period, offset, tries })
}

// A link may be given a name that's new, or one that another link had before.
fn draw_relink(edit rng: random.Rng) -> Step {
  names = all_links + ["b", "p", "q"]
  old_name = pick(edit rng, names)
  :relink(old_name, pick(edit rng, names.filter(name => name != old_name)))
}

test "the queue agrees with a plain model, and finishes once every agent does its part" (
  seed: u64,
) {
  set_time_limit(120s)
  var rng = random.new(seed), real = State.new(), model = Model { ready: Set.of(all_sites) }
  for _ in 0..12 {
    sender = pick(edit rng, all_sites)
    receiver = pick(edit rng, all_sites.filter(site => site != sender))
    compare(edit real, edit model, :route(draw_route(edit rng, sender, receiver)))
  }

  has_series = each(false, true)
  has_renames = each(false, true)
  for _ in 0..300 {
    compare(edit real, edit model, draw_step(edit rng, model))
    if has_series and rng.below(10) == 0 {
      compare(edit real, edit model, draw_series_step(edit rng, model))
    }

    if has_renames and rng.below(5) == 0 { compare(edit real, edit model, draw_relink(edit rng)) }
  }

  for name in model.series.keys() { compare(edit real, edit model, :stop(name)) }

  // From the end of the last slot, even one test at a time would only take 14 seconds each.
  compare(edit real, edit model, :set_agents(Set.of(all_sites), Set()))
  last_end = model.bookings.map(booking => booking.end).max() else model.now
  limit = max(last_end, model.now) + 14 * (model.jobs.size + 1)
  while model.jobs.any(job => not job.is_finished()) {
    expect model.now < limit
    compare(edit real, edit model, :tick)
    for job in copy model.jobs {
      if job.booking is some(run) and run.start <= model.now {
        for site in [run.path.sender, run.path.receiver] {
          step: Step = if job.is_finished() {
            :confirm(job.id)
          } else {
            :report(job.id, site, run.attempt, 1_000)
          }

          compare(edit real, edit model, step)
        }
      }
    }
  }
}
