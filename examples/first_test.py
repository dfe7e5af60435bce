#!/usr/bin/env python3
# Takes one test from a route to a confirmed result, on a server that's started as README.md shows.
# It plays all four clients, and prints each line that they send (>) and receive (<).
import socket
import sys
import time

PORT = int(sys.argv[1]) if len(sys.argv) > 1 else 7400


class Client:
    def __init__(self, name):
        self.name = name
        self.socket = socket.create_connection(("127.0.0.1", PORT))
        self.lines = self.socket.makefile()
        self.ask(f"HELLO {name}-0123456789abcdef")

    def read(self):
        line = self.lines.readline().strip()
        print(f"{self.name:6} < {line}")
        if not line or line.startswith("ERR"):
            sys.exit("The example can't go on.")
        return line

    def ask(self, line):
        print(f"{self.name:6} > {line}")
        self.socket.sendall(f"{line}\n".encode())
        return self.read()


agents = [Client("oslo"), Client("bergen")]
for agent in agents:
    agent.ask("READY")

engineer = Client("ann")
engineer.ask("ROUTE oslo bergen core-1 west-2")
engineer.ask("QUEUE first oslo bergen 3")

# Both agents are sent the slot. Real ones would measure the path from its start to its end.
for agent in agents:
    _, test, attempt, _, _, start, end = agent.read().split()
time.sleep(max(int(end) - time.time(), 0))
for agent, byte_count in zip(agents, [375_000_000, 374_000_000]):
    agent.ask(f"REPORT {test} {attempt} {byte_count} 3000")

archive = Client("vault")
for _ in range(int(archive.ask("RESULTS").split()[1])):
    archive.read()
archive.ask(f"CONFIRM {test}")
