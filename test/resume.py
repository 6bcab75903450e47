#!/usr/bin/env python3
"""Drops and resumes the built program's calls over real sockets, up to the largest file."""
import contextlib
import os
import random
import select
import socket
import threading
from concurrent.futures import ThreadPoolExecutor
from pathlib import Path

from harness import GATEWAY_PORT, MAX_FILE_SIZE, PORT, calling, ferry, offer, serving

QUOTA = "--quota", "64"  # The largest file takes all of it.
# Each command, the folder that its file comes from, and the one that it goes to.
VERBS = (["put"], ".", "files"), (["get", "--into", "back"], "files", "back")


@contextlib.contextmanager
def relayed(listener, limit, scrollback=None):
    """Takes a call, passes up to `limit` bytes of it, and then holds it until the block ends.

    Before it reads anything, it shows each end its `scrollback`, and it adds to that what it passes.
    """
    with listener.accept()[0] as near, socket.create_connection(("127.0.0.1", PORT)) as far:
        shown = dict(zip((near, far), scrollback or (bytearray(), bytearray())))
        for end, earlier in shown.items():
            end.sendall(earlier)
        while limit > 0:
            source = select.select([near, far], [], [], 60)[0][0]
            if not (data := source.recv(min(limit, 65536))):
                break
            sink = far if source is near else near
            sink.sendall(data)
            shown[sink] += data
            limit -= len(data)
        yield


def check_whole(folder, name, contents):
    assert os.listdir(folder) == [name] and Path(folder, name).read_bytes() == contents


def check_redialing(listener, command, source, target):
    contents = offer(source, "long", 1_000_000)
    with serving(*QUOTA), calling(*command, "long", "--redial", "2", port=GATEWAY_PORT) as caller:
        for _ in range(3):
            with relayed(listener, 400_000):
                pass
        said, complaints = caller.communicate(timeout=60)
    assert caller.returncode == 0 and said.count("resuming long at") == 2, (said, complaints)
    assert complaints.splitlines() == [
        f"redialing ({count} of 2): the connection was closed" for count in (1, 2)
    ], complaints
    check_whole(target, "long", contents)


def check_largest_after_kills(listener, command, source, target):
    """The file takes the whole quota, and nearly all of it comes from the part."""
    contents = offer(source, "largest", MAX_FILE_SIZE)
    with serving(*QUOTA) as server, calling(*command, "largest", port=GATEWAY_PORT) as caller:
        with relayed(listener, MAX_FILE_SIZE):
            for process in server, caller:
                process.kill()
                process.wait()
    [part] = Path(target).iterdir()
    kept = part.stat().st_size
    assert part.name.startswith(".") and kept > 0.9 * MAX_FILE_SIZE
    with serving(*QUOTA):
        assert f"resuming largest at {kept:,} of 67,108,864 bytes\n" in ferry(*command, "largest")
    check_whole(target, "largest", contents)


def check_longest_scrollback(listener, command, source, target):
    """Both ends of a redial are shown all of the call that dropped, which was nearly 64 MiB."""
    contents = offer(source, "shown", MAX_FILE_SIZE)
    scrollback = bytearray(), bytearray()
    with serving(*QUOTA), calling(*command, "shown", "--redial", "1", port=GATEWAY_PORT) as caller:
        for _ in range(2):
            with relayed(listener, MAX_FILE_SIZE, scrollback):
                pass
        said, complaints = caller.communicate(timeout=60)
    assert caller.returncode == 0 and "resuming shown at" in said, (said, complaints)
    assert " 0 resent" in said, said
    check_whole(target, "shown", contents)


def check_race():
    """Callers send different files under one name, all at once."""
    files = [random.Random(number).randbytes(2_000_000) for number in range(8)]
    ready = threading.Barrier(len(files))

    def put(number):
        os.mkdir(f"racer-{number}")
        Path(f"racer-{number}/prize").write_bytes(files[number])
        ready.wait()
        with calling("put", f"racer-{number}/prize") as caller:
            return caller.communicate(timeout=120)[1]

    with serving(*QUOTA), ThreadPoolExecutor(len(files)) as pool:
        complaints = list(pool.map(put, range(len(files))))
    assert complaints.count('"prize": the server already has a file of that name\n') == 7, complaints
    check_whole("files", "prize", files[complaints.index("")])


def clear():
    for folder in "files", "back":
        os.makedirs(folder, exist_ok=True)
        for path in Path(folder).iterdir():
            path.unlink()


with socket.create_server(("127.0.0.1", GATEWAY_PORT)) as gateway:
    gateway.settimeout(60)
    for check in check_redialing, check_largest_after_kills, check_longest_scrollback:
        for verb in VERBS:
            clear()
            check(gateway, *verb)
clear()
check_race()
