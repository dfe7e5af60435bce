#!/usr/bin/env python3
# Fills the built server with the longest routes, and renames a link that 10,000 of them have.
import os
import secrets
import socket
import subprocess
import time
from concurrent.futures import ThreadPoolExecutor

MAX_ROUTES, MAX_RENAMED, MAX_LINKS = 100_000, 10_000, 32
OLD, NEW, SPARE = (name.ljust(64, "l") for name in ["old", "new", "spare"])
SITES = ["000".ljust(64, "a"), "000".ljust(64, "b")]
OWNERS = ["engineer/ann"] + [f"agent/{site}" for site in SITES]
TOKENS = {owner: secrets.token_hex(16) for owner in OWNERS}
PORT = int(os.environ["PORT"])


class Client:
    def __init__(self, owner="engineer/ann"):
        self.socket = socket.create_connection(("127.0.0.1", PORT), timeout=60)
        self.lines = self.socket.makefile()
        assert self.ask(f"HELLO {TOKENS[owner]}").startswith("OK ")

    def read(self):
        return self.lines.readline().strip()

    def send(self, line):
        self.socket.sendall(f"{line}\n".encode())

    def ask(self, line):
        self.send(line)
        return self.read()

    def routes(self):
        after = ""
        while page := [self.read() for _ in range(int(self.ask(f"ROUTES {after}").split()[1]))]:
            yield from page
            after = " ".join(page[-1].split()[:2])


def start_server():
    command = [os.environ["PROGRAM"], "--listen", f"127.0.0.1:{PORT}"]
    tokens = ",".join(f"{owner}:{token}" for owner, token in TOKENS.items())
    server = subprocess.Popen(command, env={**os.environ, "TOKENS": tokens}, stdout=subprocess.PIPE)
    assert server.stdout.readline().startswith(b"listening on")
    return server


def ends(i):
    return f"{i // 1000:03}".ljust(64, "a") + " " + f"{i % 1000:03}".ljust(64, "b")


# Every tenth route has the shared link, and route 1 is one too many. The others' names are the same
# up to their last few bytes, so they're slow to tell apart.
def route(i, shared):
    links = [f"{OLD[:-5]}{(i + 500 * place) % 20_000:05}" for place in range(MAX_LINKS)]
    if i % 10 == 0 or i == 1:
        links[i // 10 % MAX_LINKS] = shared
    return f"{ends(i)} {' '.join(links)}"


def load(indexes):
    engineer = Client()
    for i in indexes:
        assert engineer.ask(f"ROUTE {route(i, OLD)}") == "OK"


def check_routes(shared):
    expected = (route(i, shared) for i in range(MAX_ROUTES) if i != 1)
    assert all(line == want for line, want in zip(Client().routes(), expected, strict=True))


server = start_server()
try:
    with ThreadPoolExecutor(50) as pool:
        list(pool.map(load, [range(i, MAX_ROUTES, 50) for i in range(50)]))

    engineer = Client()
    assert engineer.ask(f"RELINK {OLD} {NEW}") == "ERR full"
    assert engineer.ask(f"UNROUTE {ends(1)}") == "OK"

    # A rename takes longest if the link has a reservation to carry over.
    assert engineer.ask(f"QUEUE t {ends(0)} 86400") == "OK 1"
    agents = [Client(f"agent/{site}") for site in SITES]
    assert all(agent.ask("READY") == "OK" for agent in agents)
    assert all(agent.read().startswith("RUN 1 1 ") for agent in agents)
    began = time.time()
    assert engineer.ask(f"RELINK {OLD} {NEW}") == f"OK {MAX_RENAMED}"
    took = time.time() - began

    # The server is killed partway through another rename, which may or may not have been saved.
    engineer.send(f"RELINK {NEW} {SPARE}")
    time.sleep(0.9 * took)
    server.kill()
    server.wait()
    server = start_server()
    assert Client().ask(f"RELINK {NEW} {SPARE}") in [f"OK {MAX_RENAMED}", "ERR missing"]
    check_routes(SPARE)
    print(f"{MAX_RENAMED} of {MAX_ROUTES - 1} routes were renamed in {took:.2f} s")

    # A route takes longest if all of its links are new, and its sites are in a slot.
    engineer = Client()
    fresh = " ".join(f"{OLD[:-5]}n{place:04}" for place in range(MAX_LINKS))
    began = time.time()
    assert engineer.ask(f"ROUTE {SITES[1]} {SITES[0]} {fresh}") == "OK"
    print(f"{MAX_LINKS} links joined a slot in {time.time() - began:.3f} s")
    assert engineer.ask(f"ROUTE {route(1, OLD)}") == "ERR renamed"
    assert engineer.ask(f"ROUTE {route(1, SPARE)}") == "ERR full"

    server.terminate()
    assert server.wait(10) == 0
finally:
    server.kill()
