#!/usr/bin/env python3
# Fills the built server with series of the longest names, which all come due in the same second.
import os
import secrets
import socket
import subprocess
import time
from concurrent.futures import ThreadPoolExecutor

NAMES = [f"{i:05}".ljust(64, "m") for i in range(10_000)]
ENDS = f"{'a' * 64} {'b' * 64}"
PERIOD = 2_678_400
TOKEN = secrets.token_hex(16)
PORT = int(os.environ["PORT"])


class Engineer:
    def __init__(self):
        self.socket = socket.create_connection(("127.0.0.1", PORT), timeout=60)
        self.lines = self.socket.makefile()
        assert self.ask(f"HELLO {TOKEN}")[0] == "OK"

    def ask(self, line):
        self.socket.sendall(f"{line}\n".encode())
        return self.lines.readline().split()

    def listing(self, line):
        return [self.lines.readline().split() for _ in range(int(self.ask(line)[1]))]

    def all_pages(self, command):
        lines = self.listing(command)
        while lines and (page := self.listing(f"{command} {lines[-1][0]}")):
            lines += page
        return lines


def start_server():
    command = [os.environ["PROGRAM"], "--listen", f"127.0.0.1:{PORT}"]
    env = {**os.environ, "TOKENS": f"engineer/ann:{TOKEN}"}
    server = subprocess.Popen(command, env=env, stdout=subprocess.PIPE)
    assert server.stdout.readline().startswith(b"listening on")
    return server


def send_all(lines):
    def send(part):
        engineer = Engineer()
        for line in part:
            assert engineer.ask(line) == ["OK"]

    with ThreadPoolExecutor(50) as pool:
        list(pool.map(send, [lines[i::50] for i in range(50)]))


def save_all(due):
    send_all([f"REPEAT {name} {ENDS} 86400 {PERIOD} {due % PERIOD} 9" for name in NAMES])


server = start_server()
try:
    engineer = Engineer()
    assert engineer.ask(f"ROUTE {ENDS} x") == ["OK"]

    # A trial shows how long this machine takes to save them all.
    began = time.time()
    save_all(int(began) - 1)
    assert engineer.ask(f"REPEAT one-more {ENDS} 1 3 0 1") == ["ERR", "full"]
    assert engineer.ask(f"UNROUTE {ENDS}") == ["ERR", "used"]
    send_all([f"STOP {name}" for name in NAMES])

    due = int(time.time() + 2 * (time.time() - began)) + 10
    save_all(due)
    assert time.time() < due, "the series weren't all saved in time"
    while not engineer.listing("TESTS"):
        assert time.time() < due + 2, "the rounds are late"
        time.sleep(0.02)
    delay = time.time() - due
    assert 0 <= delay < 2, f"the rounds came after {delay} s"

    server.kill()
    server.wait()
    server = start_server()
    engineer = Engineer()
    assert [line[1] for line in engineer.all_pages("TESTS")] == [f"{name}@{due}" for name in NAMES]
    progress = [line[7:] for line in engineer.all_pages("SERIES")]
    assert progress == [[str(due + PERIOD), "1", "0"]] * len(NAMES)
    print(f"{len(NAMES)} rounds were queued in {delay:.2f} s")

    server.terminate()
    assert server.wait(10) == 0
finally:
    server.kill()
