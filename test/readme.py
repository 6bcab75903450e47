#!/usr/bin/env python3
"""Runs the example in README.md on other ports, and checks the output that it shows."""
import os
import re
import signal
from pathlib import Path

from harness import GATEWAY_PORT, PORT, PROGRAM, PROJECT, running


def blocks(language):
    readme = (PROJECT / "README.md").read_text()
    return "".join(re.findall(f"^```{language}\n(.*?)^```", readme, re.M | re.S))


Path("tmp").mkdir()
Path("tmp/main").symlink_to(PROGRAM)
Path("demo").symlink_to(PROJECT / "demo")
ports = {"7000": str(PORT), "7001": str(GATEWAY_PORT)}
example = re.sub("700[01]", lambda port: ports[port[0]], blocks("sh"))

with running("sh", "-ec", example, process_group=0) as shell:
    try:
        assert shell.wait(120) == 0
    except BaseException:
        os.killpg(shell.pid, signal.SIGKILL)  # The server may have outlived the shell.
        raise
    said = shell.stdout.read()
assert blocks("text") in said and said.endswith("The files are the same.\n"), said
