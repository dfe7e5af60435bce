// Sending a slot to both agents, and keeping it reserved.
import server/scenarios { close, power_loss, set_disk_fault, wait }
import ../main {
  Assignment, assignment, current_second, make_ready, parse_assignment, queue, receive,
  restart_after, send, sign_in, token_of, wait_until, with_server,
}

with scenarios

test "both agents are sent the same slot before it starts, and only once both are ready" {
  with_server(() => {
    make_ready("a")
    sign_in("b")
    queue("t", "a b x")
    wait(5s)
    expect receive("a") == "" and receive("b") == ""
    expect send("ann", "SITES") == "OK 1\na"

    expect send("b", "READY") == "OK"
    (sender, receiver) = (assignment("a"), assignment("b"))
    expect sender.test == 1 and sender.attempt == 1 and sender.part == "send b"
    expect receiver == Assignment { ..sender, part: "receive a" }
    expect current_second() < sender.start and sender.end == sender.start + 10
    expect send("ann", "SHOW 1") == "OK 1 t a b 10 running 1 {sender.start} {sender.end}"

    wait(3s)
    expect receive("a") == "" and receive("b") == ""
  })
}

test "a slot stays reserved until its end, though its agents disconnect or the power fails" {
  with_server(() => {
    make_ready("a b")
    queue("first", "a b x", 30)  // This outlasts the wait after a restart.
    first = assignment("a")
    queue("second", "c d x")
    if each(true, false) { restart_after(power_loss) }
    for site in ["a", "b"] { close(site) }

    make_ready("c d")
    second = assignment("c")
    expect second.test == 2 and second.start == first.end + 2
  })
}

test "an agent that reconnects is sent its slot again, unless that has ended" {
  with_server(() => {
    make_ready("a b")
    queue("t", "a b x")
    run = assignment("a")
    close("a")
    expect send("a", "HELLO {token_of("a")}") == "OK agent a\nRUN 1 1 send b {run.start} {run.end}"

    wait_until(run.end)
    close("a")
    expect send("a", "HELLO {token_of("a")}") == "OK agent a"
  })
}

test "no slot is sent while it can't be saved" {
  with_server(() => {
    make_ready("a")
    queue("t", "a b x")
    set_disk_fault(:full)
    make_ready("b")
    expect send("ann", "QUEUE u a b 10") == "ERR down"
    wait(5s)
    expect receive("a") == ""

    set_disk_fault(:ok)
    expect assignment("a").attempt == 1
  })
}

test "whatever fails, a slot that an agent has heard of is its peer's too, and stays reserved" {
  with_server(() => {
    make_ready("a b")
    expect send("ann", "ROUTE c d x") == "OK"
    expect send("ann", "ROUTE a b x") == "OK"
    heard = simulate(() => {
      _ = send("ann", "QUEUE first a b 100")
      wait(1s)
      receive("a")
    })

    restart_after(power_loss)
    expect send("ann", "QUEUE second c d 10").starts_with("OK ")
    if heard.lines().filter_map(line => parse_assignment(line)).first() is some(first) {
      expect send("newer b", "HELLO {token_of("b")}")
        == "OK agent b\nRUN 1 1 receive a {first.start} {first.end}"
      make_ready("c d")
      wait_until(first.end - 30)
      expect assignment("c").start >= first.end
    }
  })
}
