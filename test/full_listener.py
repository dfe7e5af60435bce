#!/usr/bin/env python3
# Gives the built server only a few file descriptors, and uses up its connections.
import resource
import time

from harness import ENGINEER, Client, Server, token_of

MAX_FILES = 128


def limit_files():
    resource.setrlimit(resource.RLIMIT_NOFILE, (MAX_FILES, MAX_FILES))


with Server(preexec_fn=limit_files):
    # Strangers who never sign in lose their places to clients who do, within five seconds.
    strangers = [Client() for _ in range(MAX_FILES // 2)]
    time.sleep(6)
    clients = []
    while (reply := (client := Client()).ask(f"HELLO {token_of(ENGINEER)}")) == "OK engineer ann":
        clients.append(client)
        assert len(clients) < MAX_FILES
    assert len(clients) > len(strangers)

    # The next is turned away, while those who got in stay, and can still save.
    assert reply == "BYE full"
    for client in clients:
        assert client.ask("ROUTE a b x") == "OK"
    print(f"{len(clients)} clients got in")
