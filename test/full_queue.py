#!/usr/bin/env python3
# Fills the built server's queue with tests on the longest routes, and runs some of them with real
# agents on real sockets. Tests of behavior, races and failures are in src/scenes/.
import itertools
import random
import time
from concurrent.futures import ThreadPoolExecutor

from harness import Server, sign_in, with_many_engineers

SITES = [f"site-{i}".ljust(64, "s") for i in range(200)]
LINKS = [f"link-{i}".ljust(64, "l") for i in range(20_000)]
MAX_TESTS, MAX_LINKS = 10_000, 32


# Returns each test's sites and links, by its id.
def fill_queue():
    rng = random.Random(1)
    pairs = rng.sample(list(itertools.permutations(SITES, 2)), MAX_TESTS)
    paths = [[*pair, *rng.sample(LINKS, MAX_LINKS)] for pair in pairs]

    def queue(engineer, index):
        path = paths[index]
        assert engineer.ask(f"ROUTE {' '.join(path)}") == "OK"
        status, test = engineer.ask(f"QUEUE t{index} {path[0]} {path[1]} 1").split()
        assert status == "OK"
        return test, path

    queued = dict(with_many_engineers(range(MAX_TESTS), queue))
    assert sign_in().ask(f"QUEUE one-more {paths[0][0]} {paths[0][1]} 1") == "ERR full"
    return queued


# Plays a site's agent for ten seconds, and returns the slots that it was sent.
def run_agent(site):
    agent, slots = sign_in(f"agent/{site}"), []
    assert agent.ask("READY") == "OK"
    pause_at = time.time() + 10
    while time.time() < pause_at + 3 or agent.runs:
        time.sleep(0.2)
        assert agent.ask("PING" if time.time() < pause_at else "PAUSE") == "OK"
        if not agent.runs:
            continue
        _, test, attempt, _, _, start, end = agent.runs[0].split()
        if time.time() >= int(end):
            assert agent.ask(f"REPORT {test} {attempt} 125000000 1000").startswith("OK ")
            agent.runs.pop(0)
            slots.append((test, int(start), int(end)))
    return slots


def check_slots(slots, paths):
    for slot in slots:
        assert slots.count(slot) == 2, f"{slot} didn't go to both ends"
    for (a, a_start, a_end), (b, b_start, b_end) in itertools.combinations(set(slots), 2):
        if a_start < b_end and b_start < a_end:
            assert not set(paths[a]) & set(paths[b]), f"tests {a} and {b} overlap"


def archive_all():
    archive, archived = sign_in("archive/vault"), set()
    while results := archive.listing("RESULTS"):
        for result in results:
            test = result.split()[0]
            assert archive.ask(f"CONFIRM {test}") == "OK"
            archived.add(test)
    return archived


with Server(["archive/vault"] + [f"agent/{site}" for site in SITES]) as server:
    paths = fill_queue()
    assert len(paths) == MAX_TESTS
    with ThreadPoolExecutor(len(SITES)) as pool:
        slots = [slot for runs in pool.map(run_agent, SITES) for slot in runs]
    assert slots
    check_slots(slots, paths)

    server.kill()
    server.start()
    assert archive_all() == {test for test, _, _ in slots}
    print(f"{len(slots) // 2} tests were run and archived")

    server.shut_down()
