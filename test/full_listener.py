#!/usr/bin/env python3
# Gives the built server only a few file descriptors, and uses up its connections.
import os
import resource
import secrets
import socket
import subprocess
import time

MAX_FILES = 128
PORT = int(os.environ["PORT"])
TOKEN = secrets.token_hex(16)


def start_server():
    server = subprocess.Popen(
        [os.environ["PROGRAM"], "--listen", f"127.0.0.1:{PORT}"],
        env={**os.environ, "TOKENS": f"engineer/ann:{TOKEN}"},
        stdout=subprocess.PIPE,
        preexec_fn=lambda: resource.setrlimit(resource.RLIMIT_NOFILE, (MAX_FILES, MAX_FILES)),
    )
    assert server.stdout.readline().startswith(b"listening on")
    return server


def connect():
    return socket.create_connection(("127.0.0.1", PORT), timeout=60)


def ask(client, line):
    client.sendall(f"{line}\n".encode())
    return client.makefile().readline().strip()


server = start_server()
try:
    # Strangers who never sign in lose their places to clients who do, within five seconds.
    strangers = [connect() for _ in range(MAX_FILES // 2)]
    time.sleep(6)
    clients = []
    while (reply := ask(client := connect(), f"HELLO {TOKEN}")) == "OK engineer ann":
        clients.append(client)
        assert len(clients) < MAX_FILES
    assert len(clients) > len(strangers)

    # The next is turned away, while those who got in stay, and can still save.
    assert reply == "BYE full"
    for client in clients:
        assert ask(client, "ROUTE a b x") == "OK"
    print(f"{len(clients)} clients got in")
finally:
    server.kill()
