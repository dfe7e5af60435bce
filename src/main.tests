// These tests run the real main on a simulated network, disk and clock.
import server/scenarios { power_loss, send_sigterm, start, write_bytes }

with scenarios

fn with_server(scenario: fn()) {
  scenarios.run(main, settings: ["--listen", "127.0.0.1:8090"], scenario)
}

// Sends a line on the named connection, which stays open. Returns what arrives within a second.
fn send(connection: Str, line: Str) -> Text {
  write_bytes(connection, "{line}\n", 1s).bytes().utf8_lossy().trim_end()
}

fn receive(connection: Str) -> Text {
  write_bytes(connection, "", 1s).bytes().utf8_lossy().trim_end()
}

// ## Connections

test "a line that isn't a command closes the connection, and the lines after it aren't run" {
  with_server(() => {
    reply = write_bytes("stranger", "EHLO\nROUTE a b x\n", 1s)
    expect reply.bytes() == "ERR unknown\n"
    expect reply.is_closed()
    expect send("ann", "ROUTES") == "OK 0"
  })
}

test "a client is told why its connection ends" {
  with_server(() => {
    expect send("wordy", "x".repeat(5_000)) == "BYE long"
    expect send("ann", "PING") == "OK"
    send_sigterm()
    expect receive("ann") == "BYE shutdown"
  })
}

// ## Routes

test "routes are loaded, replaced and removed, and survive a power failure" {
  with_server(() => {
    for line in ["ROUTE a b x", "ROUTE b a x", "ROUTE a c y", "ROUTE a b x z", "UNROUTE a c"] {
      expect send("ann", line) == "OK"
    }

    power_loss()
    start([])
    expect send("bob", "ROUTES") == "OK 2\na b x z\nb a x"
    expect send("bob", "ROUTES a b") == "OK 1\nb a x"
    expect send("bob", "UNROUTE a c") == "ERR noroute"
  })
}

test "a route needs two sites, and 1 to 32 different links" {
  with_server(() => {
    links = List.filled_by(33, i => "link-{i}")
    for line in ["a a x", "a b", "a b x y x", "a B x", "a b é", "a b {links.join(" ")}"] {
      expect send("ann", "ROUTE {line}") == "ERR bad"
    }

    expect send("ann", "ROUTE a b {links[..32].join(" ")}") == "OK"
  })
}
