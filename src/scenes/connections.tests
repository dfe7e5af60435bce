// Signing in, how a line is read, and how a connection ends.
import net
import server/scenarios { checkpoint, send_sigterm, wait, write_bytes }
import ../callers
import ../main {
  clients, make_ready, page, queue, receive, send, sign_in, token_of, with_server, with_shared_link,
}

with scenarios

test "a client that doesn't sign in is disconnected, and its later lines aren't run" {
  with_server(() => {
    for (line, refusal) in [
      ("ROUTES", "unknown"),
      ("HELLO", "unknown"),
      ("HELLO guess", "denied"),
    ] {
      reply = write_bytes(line, "{line}\nHELLO {token_of("bob")}\nROUTE a b x\n", 1s)
      expect reply.bytes() == "ERR {refusal}\n"
      expect reply.is_closed()
    }

    expect send("ann", "ROUTES") == "OK 0"
  })
}

// Each form of each command, who may send it, and the reply from a server that's empty.
const commands: List<(Text, callers.Role, Text)> = [
  ("ROUTE a b x", :engineer, "OK"),
  ("UNROUTE a b", :engineer, "ERR noroute"),
  ("RELINK x y", :engineer, "ERR missing"),
  ("ROUTES", :engineer, "OK 0"),
  ("ROUTES a b", :engineer, "OK 0"),
  ("QUEUE t a b 10", :engineer, "ERR noroute"),
  ("CANCEL 1", :engineer, "ERR missing"),
  ("SHOW 1", :engineer, "ERR missing"),
  ("TESTS", :engineer, "OK 0"),
  ("TESTS 1", :engineer, "OK 0"),
  ("REPEAT m a b 10 100 0 2", :engineer, "ERR noroute"),
  ("STOP m", :engineer, "ERR missing"),
  ("SERIES", :engineer, "OK 0"),
  ("SERIES m", :engineer, "OK 0"),
  ("SITES", :engineer, "OK 0"),
  ("READY", :agent, "OK"),
  ("PAUSE", :agent, "OK"),
  ("REPORT 1 1 1000 10000", :agent, "ERR missing"),
  ("FAIL 1 1", :agent, "ERR missing"),
  ("RESULTS", :archive, "OK 0"),
  ("CONFIRM 1", :archive, "ERR missing"),
]

test "a line that isn't one of the role's commands closes the connection" {
  (line, role, answer) = commands[each(0..commands.size)]
  with_server(() => {
    others = clients.filter(((name, its_role)) => name != "ann" and its_role != role)
    for (name, _) in others {
      sign_in(name)
      reply = write_bytes(name, "{line}\nPING\n", 1s)
      expect reply.bytes() == "ERR unknown\n"
      expect reply.is_closed()
    }

    reply = write_bytes("stranger", "{line}\nPING\n", 1s)
    expect reply.bytes() == "ERR unknown\n"
    expect reply.is_closed()
    expect send("ann", "ROUTES") == "OK 0"

    (name, _) = clients.last_where(client => client.1 == role) else panic("each role has a client")
    sign_in(name)
    expect send(name, "{line}\nPING") == "{answer}\nOK"
  })
}

test "extra spaces and leading zeros are allowed, but a number can't have a sign" {
  with_shared_link(() => {
    make_ready("a b c d")
    expect send("ann", "  ROUTE\ta  c   m\r") == "OK"
    expect page("ann", "ROUTES") == ["a b k", "a c m", "c d k"]

    expect send("a", "PAUSE") == "OK"
    for seconds in ["010", "10"] { expect send("ann", "QUEUE t a c {seconds}") == "OK 1" }
    expect send("ann", "SHOW 01") == "OK 1 t a c 10 waiting 0"
    expect send("ann", "QUEUE u a c +10") == "ERR bad"
  })
}

test "an empty line, a command in lower case or a word too many closes the connection" {
  with_shared_link(() => {
    make_ready("a b c d")
    reply = write_bytes("ann", "{each("", "ping", "PING now")}\nPING\n", 1s)
    expect reply.bytes() == "ERR unknown\n"
    expect reply.is_closed()
  })
}

test "a client can't sign in again, to take another role" {
  with_server(() => {
    name = each("bob", "a", "vault")
    sign_in(name)
    reply = write_bytes(name, "HELLO {token_of("ann")}\nROUTES\n", 1s)
    expect reply.bytes() == "ERR unknown\n"
    expect reply.is_closed()
  })
}

test "no token, right or wrong, reaches a reply, the log or the disk" {
  with_server(() => {
    since = checkpoint()
    expect send("eve", "HELLO {token_of("eve")}") == "ERR denied"
    expect send("bob", "HELLO {token_of("bob")}") == "OK engineer bob"
    queue("t", "a b x")
    expect send("bob", "HELLO {token_of("bob")}") == "ERR unknown"
    expect since.places_reached(token_of("")) == []
    expect scenarios.count_writes_containing(token_of("")) == 0
  })
}

test "a public address that keeps guessing is told to try later, but a real token still works" {
  with_server(() => {
    // A scene's clients are local. This is more answers than the server's questions will need.
    stranger = net.PeerKey { network: 7, subnet: 7, is_public: true }
    for _ in 0..200 { Net.peer_key.answer_next(stranger) }

    replies = List.filled_by(40, i => send("guess {i}", "HELLO guess-{i}"))
    expect replies[..30].all(reply => reply == "ERR denied") and replies.has("ERR later")
    expect send("bob", "HELLO {token_of("bob")}") == "OK engineer bob"
  })
}

test "a client is told why its connection ends" {
  with_server(() => {
    expect send("wordy", "x".repeat(5_000)) == "BYE long"
    expect send("ann", "PING") == "OK"
    send_sigterm()
    expect receive("ann") == "BYE shutdown"
  })
}

test "an idle agent is disconnected, even while it's being sent slots" {
  with_server(() => {
    make_ready("a b")
    wait(105s)
    for label in ["t", "u"] { queue(label, "a b x") }
    wait(20s)
    for site in ["a", "b"] {
      expect receive(site).lines() is [_, second, "BYE idle"] and second.starts_with("RUN 2 1 ")
    }

    expect send("ann", "SITES") == "OK 0"
  })
}
