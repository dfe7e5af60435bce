// The helpers that the tests in scenes/ share. A scene runs the real main on a simulated network,
// disk and clock. One that begins "whatever fails" runs many times, with a different fault inside
// `simulate`: a crash, a power loss, a full disk or a failed sync, at each write in turn.
import server/scenarios { checkpoint, close, start, wait, write_bytes, write_bytes_until }

with scenarios

// ## The server and its clients

// Each client has a connection of the same name.
pub const clients: List<(Text, callers.Role)> = [
  ("ann", :engineer),
  ("bob", :engineer),
  ("a", :agent),
  ("b", :agent),
  ("c", :agent),
  ("d", :agent),
  ("vault", :archive),
  ("mirror", :archive),
]

pub fn token_of(name: Str) -> Text { "the-test-token-of-{name}" }

// Starts the server, with Ann signed in.
pub fn with_server(scenario: fn()) {
  tokens = clients.map(((name, role)) => "{role.name}/{name}:{token_of(name)}").join(",")
  scenarios.run(main, settings: ["--listen", "127.0.0.1:8090", "TOKENS={tokens}"], () => {
    sign_in("ann")
    scenario()
  })
}

pub fn sign_in(name: Str) {
  expect send(name, "HELLO {token_of(name)}").starts_with("OK ")
}

pub fn reconnect(name: Str) {
  close(name)
  sign_in(name)
}

// `stop` is `kill` or `power_loss`.
pub fn restart_after(stop: fn(), down_for: Duration = 0s) {
  stop()
  wait(down_for)
  start([])
  reconnect("ann")
}

// ## Lines and listings

// Sends a line on the named connection, which stays open. Returns what arrives within a second.
pub fn send(connection: Str, line: Str) -> Text {
  write_bytes(connection, "{line}\n", 1s).bytes().utf8_lossy().trim_end()
}

pub fn receive(connection: Str) -> Text {
  write_bytes(connection, "", 1s).bytes().utf8_lossy().trim_end()
}

// Sends the lines all at once, and returns a reply for each.
pub fn send_all(connection: Str, lines: [Text]) -> List<Text> {
  reply = write_bytes_until(connection, "{lines.join("\n")}\n", 10s, so_far => {
    so_far.bytes().count(byte => byte == '\n') >= lines.size
  })

  reply.bytes().utf8_lossy().lines().map(line => "{line}")
}

pub fn number(word: Str) -> Int { word.to_int() else panic("not a number") }

// Returns a listing's lines, once it has checked their count.
pub fn page(connection: Str, request: Str) -> List<Text> {
  lines = send(connection, request).lines().map(line => "{line}")
  expect lines[0] == "OK {lines.size - 1}"
  copy lines[1..]
}

// Has Ann ask for each page in turn, by the first few words of the last line, until one is empty.
pub fn all_pages(command: Str, key_words: Int) -> List<List<Text>> {
  var pages: List<List<Text>> = [page("ann", command)]
  while pages[pages.size - 1].last() is some(line) {
    expect pages.size < 10
    key = line.words().list()[..key_words].join(" ")
    pages.push(page("ann", "{command} {key}"))
  }

  pages
}

// ## Time

pub const year = 365 * 24h

pub fn current_second() -> Int { checkpoint().at / 1_000 }

pub fn time_until(second: Int) -> Duration {
  Duration.from_ms(max(second * 1_000 - checkpoint().at, 0))
}

pub fn wait_until(second: Int) { wait(time_until(second)) }

// ## Slots

pub data Assignment { test: Int, attempt: Int, part: Text, start: Int, end: Int }

pub fn parse_assignment(line: Str) -> Assignment? {
  ["RUN", id, attempt, role, peer, from, to] = line.words().list() else return none
  Assignment {
    test: number(id),
    attempt: number(attempt),
    part: "{role} {peer}",
    start: number(from),
    end: number(to),
  }
}

pub fn make_ready(sites: Str) {
  for site in sites.words() {
    sign_in(site)
    expect send(site, "READY") == "OK"
  }
}

// Loads a route, given as "SENDER RECEIVER LINK…", and queues a test on it.
pub fn queue(label: Str, path: Str, seconds: Int = 10) {
  words = path.words().list()
  expect send("ann", "ROUTE {path}") == "OK"
  expect send("ann", "QUEUE {label} {words[0]} {words[1]} {seconds}").starts_with("OK ")
}

// Waits for an agent to be sent a slot.
pub fn assignment(site: Str) -> Assignment {
  line = write_bytes(site, "", 100s).bytes().utf8_lossy()
  parse_assignment(line) else panic("expected a RUN line")
}

// Waits for a sender and its receiver to be sent the same slot, with one to two seconds' notice. It
// has to start `within` that many seconds, if that's given.
pub fn expect_run(id: Int, ends: Str = "a b", attempt: Int = 1, within: Int? = none) -> Assignment {
  [sender, receiver] = ends.words().list() else panic("a run has two ends")
  asked_at = current_second()
  run = assignment(sender)
  expect (run.test, run.attempt) == (id, attempt)
  expect assignment(receiver) == Assignment { ..run, part: "receive {sender}" }
  expect current_second() < run.start <= current_second() + 2
  if within is some(seconds) { expect run.start <= asked_at + seconds }
  run
}

// Sends a line, and returns the slots that the agent has been sent since it last listened.
pub fn runs_heard(site: Str, line: Str = "PING") -> List<Assignment> {
  lines = send(site, line).lines().map(it => "{it}")
  expect lines.count(it => it.starts_with("OK")) == 1
  lines.filter_map(it => parse_assignment(it))
}

// A RUN line that hadn't been read would come before the reply.
pub fn expect_no_run() {
  for site in ["a", "b"] { expect send(site, "PING") == "OK" }
}

// Lets this much real time pass, while Ann, a and b send PING. No RUN line may have come by the
// end.
pub fn keep_alive(time: Duration) {
  until = Clock.monotonic() + time
  loop {
    is_over = Clock.monotonic() >= until
    expect send("ann", "PING") == "OK"
    expect_no_run()
    if is_over { return }
    wait(min(max(until - Clock.monotonic(), 0s), 1m))
  }
}

// ## Runs

// Gives test 1 a slot from a to b, and returns once that has started.
pub fn begin_run(links: Str = "x y", seconds: Int = 10) -> Assignment {
  make_ready("a b")
  queue("t", "a b {links}", seconds)
  run = expect_run(1)
  wait_until(run.start)
  run
}

// The same, but returns a second before the slot ends, when all ten seconds may be reported.
pub fn run_to_last_second() -> Assignment {
  run = begin_run()
  wait_until(run.end - 1)
  run
}

// Has a and b run a test to completion, each reporting 1,000 bytes. Returns its slot as a result
// gives it.
pub fn complete_run(id: Int, ends: Str = "a b") -> Text {
  run = expect_run(id, ends)
  wait_until(run.end)
  report = "REPORT {id} 1 1000 {1_000 * (run.end - run.start)}"
  expect send("a", report) == "OK running"
  expect send("b", report) == "OK complete"
  "{run.start} {run.end}"
}

// ## Common beginnings

// The routes from a to b and from c to d both cross link k.
pub fn with_shared_link(scenario: fn()) {
  with_server(() => {
    for ends in ["a b", "c d"] { expect send("ann", "ROUTE {ends} k") == "OK" }
    scenario()
  })
}

// Starts a server whose own start is long past, with a route from a to b and both agents ready.
pub fn with_settled_server(scenario: fn()) {
  with_server(() => {
    wait(61s)
    expect send("ann", "ROUTE a b x") == "OK"
    make_ready("a b")
    scenario()
  })
}

// Begins on a settled server five seconds before t, which is a multiple of 100.
pub fn before_due_time(scenario: fn(Int)) {
  with_settled_server(() => {
    t = (current_second() + 6).round_up(100)
    keep_alive(time_until(t - 5))
    scenario(t)
  })
}

// ## Settings
// This scene is here because only this file can name `main`.

test "the server won't start with a token that has no role" {
  settings: List<Str> = ["TOKENS=oslo:{token_of("oslo")}"]
  scenarios.run(main, autostart: false, settings: settings, () => {
    since = checkpoint()
    start(["--listen", "127.0.0.1:8090"])
    expect since.exit_codes() == [2]
  })
}
