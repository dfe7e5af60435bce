#!/usr/bin/env python3
# Fills the built server's queue with tests on the longest routes, and runs some of them with real
# agents on real sockets. Tests of behavior, races and failures are in src/scenes/.
import itertools
import os
import random
import secrets
import socket
import subprocess
import time
from concurrent.futures import ThreadPoolExecutor

SITES = [f"site-{i}".ljust(64, "s") for i in range(200)]
LINKS = [f"link-{i}".ljust(64, "l") for i in range(20_000)]
MAX_TESTS, MAX_LINKS = 10_000, 32
OWNERS = ["engineer/ann", "archive/vault"] + [f"agent/{site}" for site in SITES]
TOKENS = {owner: secrets.token_hex(16) for owner in OWNERS}
PORT = int(os.environ["PORT"])


class Client:
    def __init__(self, owner):
        self.socket = socket.create_connection(("127.0.0.1", PORT), timeout=60)
        self.lines = self.socket.makefile()
        self.runs = []
        assert self.ask(f"HELLO {TOKENS[owner]}")[0] == "OK"

    def ask(self, line):
        self.socket.sendall(f"{line}\n".encode())
        while (reply := self.lines.readline().split())[0] == "RUN":
            self.runs.append(reply[1:])
        return reply

    def listing(self, line):
        return [self.lines.readline().split() for _ in range(int(self.ask(line)[1]))]


def start_server():
    tokens = ",".join(f"{owner}:{token}" for owner, token in TOKENS.items())
    command = [os.environ["PROGRAM"], "--listen", f"127.0.0.1:{PORT}"]
    server = subprocess.Popen(command, env={**os.environ, "TOKENS": tokens}, stdout=subprocess.PIPE)
    assert server.stdout.readline().startswith(b"listening on")
    return server


# Returns each test's sites and links, by its id.
def fill_queue():
    rng = random.Random(1)
    pairs = rng.sample(list(itertools.permutations(SITES, 2)), MAX_TESTS)
    paths = [[*pair, *rng.sample(LINKS, MAX_LINKS)] for pair in pairs]

    def queue(indexes):
        engineer, queued = Client("engineer/ann"), {}
        for index in indexes:
            path = paths[index]
            assert engineer.ask(f"ROUTE {' '.join(path)}") == ["OK"]
            status, test = engineer.ask(f"QUEUE t{index} {path[0]} {path[1]} 1")
            assert status == "OK"
            queued[test] = path
        return queued

    with ThreadPoolExecutor(50) as pool:
        parts = list(pool.map(queue, [range(i, MAX_TESTS, 50) for i in range(50)]))

    refusal = Client("engineer/ann").ask(f"QUEUE one-more {paths[0][0]} {paths[0][1]} 1")
    assert refusal == ["ERR", "full"]
    return {test: path for part in parts for test, path in part.items()}


# Plays a site's agent for ten seconds, and returns the slots that it was sent.
def run_agent(site):
    agent, reported = Client(f"agent/{site}"), 0
    assert agent.ask("READY") == ["OK"]
    pause_at = time.time() + 10
    while time.time() < pause_at + 3 or reported < len(agent.runs):
        time.sleep(0.2)
        assert agent.ask("PING" if time.time() < pause_at else "PAUSE") == ["OK"]
        if reported < len(agent.runs) and time.time() >= int(agent.runs[reported][5]):
            test, attempt = agent.runs[reported][:2]
            assert agent.ask(f"REPORT {test} {attempt} 125000000 1000")[0] == "OK"
            reported += 1
    return [(test, int(start), int(end)) for test, _, _, _, start, end in agent.runs]


def check_slots(slots, paths):
    for slot in slots:
        assert slots.count(slot) == 2, f"{slot} didn't go to both ends"
    for (a, a_start, a_end), (b, b_start, b_end) in itertools.combinations(set(slots), 2):
        if a_start < b_end and b_start < a_end:
            assert not set(paths[a]) & set(paths[b]), f"tests {a} and {b} overlap"


def archive_all():
    archive, archived = Client("archive/vault"), set()
    while results := archive.listing("RESULTS"):
        for result in results:
            assert archive.ask(f"CONFIRM {result[0]}") == ["OK"]
            archived.add(result[0])
    return archived


server = start_server()
try:
    paths = fill_queue()
    assert len(paths) == MAX_TESTS
    with ThreadPoolExecutor(len(SITES)) as pool:
        slots = [slot for runs in pool.map(run_agent, SITES) for slot in runs]
    assert slots
    check_slots(slots, paths)

    server.kill()
    server.wait()
    server = start_server()
    assert archive_all() == {test for test, _, _ in slots}
    print(f"{len(slots) // 2} tests were run and archived")

    server.terminate()
    assert server.wait(10) == 0
finally:
    server.kill()
