# What the scripts here share: starting the built server, and talking to it. With no #! line, this
# isn't run as a script itself.
import os
import secrets
import socket
import subprocess
from concurrent.futures import ThreadPoolExecutor

PORT = int(os.environ["PORT"])
ENGINEER = "engineer/ann"
SECRET = secrets.token_hex(16)


def token_of(owner):
    return f"{SECRET}-{owner.replace('/', '-')}"


# A server with a token for ENGINEER and for each of `others`. Use it in a `with`, which starts it,
# and kills it at the end. `options` are for Popen.
class Server:
    def __init__(self, others=(), **options):
        tokens = ",".join(f"{owner}:{token_of(owner)}" for owner in [ENGINEER, *others])
        self.options = {"env": {**os.environ, "TOKENS": tokens}, **options}

    def __enter__(self):
        self.start()
        return self

    def __exit__(self, *_):
        self.kill()

    def launch(self, port):
        command = [os.environ["PROGRAM"], "--listen", f"127.0.0.1:{port}"]
        return subprocess.Popen(command, stdout=subprocess.PIPE, **self.options)

    def start(self):
        self.process = self.launch(PORT)
        assert self.process.stdout.readline().startswith(b"listening on")

    def kill(self):
        self.process.kill()
        self.process.wait()

    def shut_down(self):
        self.process.terminate()
        assert self.process.wait(10) == 0


# A connection. Every line that it returns is a string, with no newline.
class Client:
    def __init__(self):
        self.socket = socket.create_connection(("127.0.0.1", PORT), timeout=60)
        self.lines = self.socket.makefile()
        self.runs = []  # the RUN lines that came before a reply

    def send(self, line):
        self.socket.sendall(f"{line}\n".encode())

    def read(self):
        return self.lines.readline().strip()

    def ask(self, line):
        self.send(line)
        while (reply := self.read()).startswith("RUN "):
            self.runs.append(reply)
        return reply

    def listing(self, line):
        status, count = self.ask(line).split()
        assert status == "OK"
        return [self.read() for _ in range(int(count))]

    # Yields the lines of every page. It asks for the next by the first few words of the last line.
    def all_pages(self, command, key_words=1):
        after = ""
        while page := self.listing(f"{command} {after}"):
            yield from page
            after = " ".join(page[-1].split()[:key_words])


def sign_in(owner=ENGINEER):
    client = Client()
    assert client.ask(f"HELLO {token_of(owner)}") == f"OK {owner.replace('/', ' ')}"
    return client


# Has 50 engineers share out the items, so that their changes are saved together. Calls
# `act(engineer, item)` for each, and returns the results in no particular order.
def with_many_engineers(items, act):
    def take_share(first):
        engineer = sign_in()
        return [act(engineer, item) for item in items[first::50]]

    with ThreadPoolExecutor(50) as pool:
        return [result for share in pool.map(take_share, range(50)) for result in share]
