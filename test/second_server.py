#!/usr/bin/env python3
# Starts a second server on data that's in use.
from harness import PORT, Server, sign_in

AGENTS = [f"agent/{site}" for site in "abcd"]

with Server(AGENTS) as server:
    engineer, agents = sign_in(), [sign_in(owner) for owner in AGENTS]
    assert all(engineer.ask(f"ROUTE {ends} k") == "OK" for ends in ["a b", "c d"])
    assert all(agent.ask("READY") == "OK" for agent in agents)

    second = server.launch(PORT + 1)
    try:
        assert second.wait(60) == 3
    finally:
        second.kill()

    assert engineer.ask("QUEUE t a b 10") == "OK 1"
    server.shut_down()
