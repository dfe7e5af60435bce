#!/usr/bin/env python3
# Fills the built server with series of the longest names, which all come due in the same second.
import time

from harness import Server, sign_in, with_many_engineers

NAMES = [f"{i:05}".ljust(64, "m") for i in range(10_000)]
ENDS = f"{'a' * 64} {'b' * 64}"
PERIOD = 2_678_400


def send_all(lines):
    replies = with_many_engineers(lines, lambda engineer, line: engineer.ask(line))
    assert replies == ["OK"] * len(lines)


def save_all(due):
    send_all([f"REPEAT {name} {ENDS} 86400 {PERIOD} {due % PERIOD} 9" for name in NAMES])


with Server() as server:
    engineer = sign_in()
    assert engineer.ask(f"ROUTE {ENDS} x") == "OK"

    # A trial shows how long this machine takes to save them all.
    began = time.time()
    save_all(int(began) - 1)
    assert engineer.ask(f"REPEAT one-more {ENDS} 1 3 0 1") == "ERR full"
    assert engineer.ask(f"UNROUTE {ENDS}") == "ERR used"
    send_all([f"STOP {name}" for name in NAMES])

    due = int(time.time() + 2 * (time.time() - began)) + 10
    save_all(due)
    assert time.time() < due, "the series weren't all saved in time"
    while not engineer.listing("TESTS"):
        assert time.time() < due + 2, "the rounds are late"
        time.sleep(0.02)
    delay = time.time() - due
    assert 0 <= delay < 2, f"the rounds came after {delay} s"

    server.kill()
    server.start()
    engineer = sign_in()
    labels = [line.split()[1] for line in engineer.all_pages("TESTS")]
    assert labels == [f"{name}@{due}" for name in NAMES]
    progress = [line.split()[7:] for line in engineer.all_pages("SERIES")]
    assert progress == [[str(due + PERIOD), "1", "0"]] * len(NAMES)
    print(f"{len(NAMES)} rounds were queued in {delay:.2f} s")

    server.shut_down()
