#!/usr/bin/env python3
# Runs README.md's example with its tokens, and checks that it prints what README.md shows.
import os
import re
import subprocess
import sys
import textwrap
from pathlib import Path

from harness import PORT, Server

TOP = Path(__file__).resolve().parent.parent
README = (TOP / "README.md").read_text()


def without_times(text):
    return re.sub(r"\b\d{10}\b", "TIME", text)


tokens = re.search(r"export TOKENS=(\S+)", README)[1]
shown = textwrap.dedent("".join(re.findall(r"(?m)^    \w+ +[<>] .*\n", README)))
with Server(env={**os.environ, "TOKENS": tokens}):
    command = [sys.executable, TOP / "examples/first_test.py", str(PORT)]
    printed = subprocess.check_output(command, text=True, timeout=60)
    assert without_times(printed) == without_times(shown), printed
