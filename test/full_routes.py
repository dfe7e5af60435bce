#!/usr/bin/env python3
# Fills the built server with the longest routes, and renames a link that 10,000 of them have.
import time

from harness import Server, sign_in, with_many_engineers

MAX_ROUTES, MAX_RENAMED, MAX_LINKS = 100_000, 10_000, 32
OLD, NEW, SPARE = (name.ljust(64, "l") for name in ["old", "new", "spare"])
SITES = ["000".ljust(64, "a"), "000".ljust(64, "b")]
AGENTS = [f"agent/{site}" for site in SITES]


def ends(i):
    return f"{i // 1000:03}".ljust(64, "a") + " " + f"{i % 1000:03}".ljust(64, "b")


# Every tenth route has the shared link, and route 1 is one too many. The others' names are the same
# up to their last few bytes, so they're slow to tell apart.
def route(i, shared):
    links = [f"{OLD[:-5]}{(i + 500 * place) % 20_000:05}" for place in range(MAX_LINKS)]
    if i % 10 == 0 or i == 1:
        links[i // 10 % MAX_LINKS] = shared
    return f"{ends(i)} {' '.join(links)}"


def load(engineer, i):
    assert engineer.ask(f"ROUTE {route(i, OLD)}") == "OK"


def check_routes(shared):
    expected = (route(i, shared) for i in range(MAX_ROUTES) if i != 1)
    listed = sign_in().all_pages("ROUTES", key_words=2)
    assert all(line == want for line, want in zip(listed, expected, strict=True))


with Server(AGENTS) as server:
    with_many_engineers(range(MAX_ROUTES), load)

    engineer = sign_in()
    assert engineer.ask(f"RELINK {OLD} {NEW}") == "ERR full"
    assert engineer.ask(f"UNROUTE {ends(1)}") == "OK"

    # A rename takes longest if the link has a reservation to carry over.
    assert engineer.ask(f"QUEUE t {ends(0)} 86400") == "OK 1"
    agents = [sign_in(owner) for owner in AGENTS]
    assert all(agent.ask("READY") == "OK" for agent in agents)
    assert all(agent.read().startswith("RUN 1 1 ") for agent in agents)
    began = time.time()
    assert engineer.ask(f"RELINK {OLD} {NEW}") == f"OK {MAX_RENAMED}"
    took = time.time() - began

    # The server is killed partway through another rename, which may or may not have been saved.
    engineer.send(f"RELINK {NEW} {SPARE}")
    time.sleep(0.9 * took)
    server.kill()
    server.start()
    assert sign_in().ask(f"RELINK {NEW} {SPARE}") in [f"OK {MAX_RENAMED}", "ERR missing"]
    check_routes(SPARE)
    print(f"{MAX_RENAMED} of {MAX_ROUTES - 1} routes were renamed in {took:.2f} s")

    # A route takes longest if all of its links are new, and its sites are in a slot.
    engineer = sign_in()
    fresh = " ".join(f"{OLD[:-5]}n{place:04}" for place in range(MAX_LINKS))
    began = time.time()
    assert engineer.ask(f"ROUTE {SITES[1]} {SITES[0]} {fresh}") == "OK"
    print(f"{MAX_LINKS} links joined a slot in {time.time() - began:.3f} s")
    assert engineer.ask(f"ROUTE {route(1, OLD)}") == "ERR renamed"
    assert engineer.ask(f"ROUTE {route(1, SPARE)}") == "ERR full"

    server.shut_down()
