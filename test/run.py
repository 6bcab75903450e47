#!/usr/bin/env python3
"""Runs the built program over real sockets: through gateways, at its largest, and with a crowd."""
import os
import re
import sys
from concurrent.futures import ThreadPoolExecutor
from pathlib import Path

from harness import GATEWAY_PORT, MAX_FILE_SIZE, PORT, PROJECT, ferry, offer, running, serving

QUOTA = 1 << 30


def ferry_through(flags, *arguments):
    command = sys.executable, PROJECT / "demo" / "gateway.py", str(GATEWAY_PORT), str(PORT)
    with running(*command, *flags.split()) as gateway:
        assert gateway.stdout.readline() == "ready\n"
        return ferry(*arguments, port=GATEWAY_PORT)


def round_trip(name, size, call=ferry):
    contents = offer(".", name, size)
    reports = call("put", name), call("get", name, "--into", "back")
    assert Path("files", name).read_bytes() == contents == Path("back", name).read_bytes()
    return reports


def skip_both_ways(name, call=ferry):
    def stamps():
        stats = Path("files", name).stat(), Path("back", name).stat()
        return [(stat.st_ino, stat.st_mtime_ns, stat.st_ctime_ns) for stat in stats]

    before = stamps()
    for said in call("put", name), call("get", name, "--into", "back"):
        assert said.splitlines()[2:] == [f"skipped {name}: it's already there"], said
    assert stamps() == before


def check_modes():
    """Neither folder is there until ferry makes it, and the umask is 0 at both ends."""
    def mode(path):
        return Path(path).stat().st_mode & 0o7777

    round_trip("private", 500, lambda *words: ferry(*words, umask=0))
    assert mode("files") == mode("back") == 0o700
    assert mode("files/private") == mode("back/private") == 0o600

    fetched = Path("back/private")
    fetched.write_text("old")
    fetched.chmod(0o755)
    ferry("get", "private", "--into", "back", umask=0)
    assert fetched.read_bytes() == Path("private").read_bytes() and mode(fetched) == 0o755


def check_awkward_gateway():
    flags = "--seven-bit --no-controls --cut 80 --later 7e"
    for report in round_trip("awkward", 100_000, lambda *words: ferry_through(flags, *words)):
        assert "3 resent, 1 renegotiation\n" in report, report
        assert report.endswith("up to 80 bytes, unsafe bytes: 00-09 0b-0c 0e-1f 7e-ff\n"), report
    skip_both_ways("awkward", lambda *words: ferry_through(flags, *words))


def check_real_terminal():
    if sys.platform != "linux":
        return  # Other systems have other special characters.
    sent, _ = round_trip("cooked", 100_000, lambda *words: ferry_through("--tty", *words))
    # These are the terminal's own editing, signal and flow control characters.
    assert re.search("to the server: .* unsafe bytes: 03-04 11 13 15-17 1a 1c 7f\n", sent), sent


def check_largest_file():
    round_trip("largest", MAX_FILE_SIZE)
    skip_both_ways("largest")
    for path in "largest", "files/largest":
        with open(path, "ab") as file:
            file.write(b"!")
    assert "too large" in ferry("put", "largest", exit_code=1)
    assert "over 64 MiB" in ferry("get", "largest", "--into", "back", exit_code=1)


def check_crowd():
    with ThreadPoolExecutor(10) as pool:
        list(pool.map(lambda number: round_trip(f"crowd-{number}", 50_000), range(50)))
        list(pool.map(lambda number: skip_both_ways(f"crowd-{number % 5}"), range(50)))


def check_links_and_pipes():
    contents = bytes(range(256)) * 10
    Path("files/fw.bin").write_bytes(contents)
    Path("out.bin").write_text("x")
    for name, target in ("latest", "fw.bin"), ("out", "../out.bin"), ("gone", "../gone.bin"):
        os.symlink(target, f"files/{name}")
    os.mkfifo("files/pipe")
    said = ferry("get", "out", "gone", "pipe", "latest", "--into", "back", exit_code=1)
    for name in "out", "gone", "pipe":
        assert f"\"{name}\": there's no such file\n" in said, said
        assert not Path("back", name).exists()
    assert Path("back/latest").read_bytes() == contents


def check_skipping_links_and_pipes():
    round_trip("v2", 100_000)
    for folder in ".", "files", "back":
        Path(folder, "relative").symlink_to("v2")
        Path(folder, "absolute").symlink_to(Path(folder, "v2").resolve())
    for name in "relative", "absolute":
        skip_both_ways(name)
        assert Path("files", name).is_symlink() and Path("back", name).is_symlink()

    # The link `out` leads to these same bytes, but they're outside the server's folder.
    for name, contents in ("out", "x"), ("gone", "x"), ("pipe", ""):
        Path(name).write_text(contents)
        said = ferry("put", name, exit_code=1)
        assert said.endswith(f'"{name}": the server already has a file of that name\n'), said

    # Reading a pipe would never end, and saving over one is refused.
    Path("files/piped").touch()
    os.mkfifo("back/piped")
    assert "skipped" not in ferry("get", "piped", "--into", "back", exit_code=1)


def check_links_in_the_way():
    """Only the real runtime prints advice of its own when a link leads out of a folder."""
    here = Path.cwd().resolve()
    for path in "copy", "linked/same", "elsewhere/linked/same":
        Path(path).parent.mkdir(parents=True, exist_ok=True)
        Path(path).write_text("apple")
    Path("linked/sub").mkdir()
    Path("linked/old").write_text("old")
    for path, target in ("alias", "linked"), ("linked/up", ".."), ("linked/next", "../copy"):
        os.symlink(target, path)
    inside = ["same", "sub/../same", f"{here}/linked/same", f"{here}//linked/sub/.././same"]
    others = ["old", "lost", "sub", "l", "../copy", "../lost", "../linked/same", "next", "up/copy", "/"]
    others += [f"{here}/copy", f"{here}/elsewhere/linked/same", f"{here}/linked/../linked/same"]
    Path("files/l").write_text("apple")
    for folder in "linked", "alias", "./alias/", f"{here}/alias":
        for target in inside + others + [f"{here}/alias/same"]:
            os.symlink(target, "linked/l")
            is_skipped = target in inside or (target not in others and folder != "linked")
            said = ferry("get", "l", "--into", folder, exit_code=0 if is_skipped else 1)
            assert said.splitlines()[2:] == [
                "skipped l: it's already there"
                if is_skipped
                else "\"l\": it's a symbolic link, which get doesn't replace"
            ], (folder, target, said)
            os.unlink("linked/l")


def check_fullest_folder():
    """The largest file takes the last of the quota, beside as many long names as fit."""
    used = sum(max(entry.lstat().st_size, 4096) for entry in Path("files").iterdir())
    for number in range((QUOTA - used - MAX_FILE_SIZE) // 4096):
        if number % 1000 == 0:
            (empty := Path(f"empty-{number}")).touch()
        os.link(empty, f"files/{number:0255}")  # Links are quicker to make than files.
    round_trip("last", MAX_FILE_SIZE)
    assert "no room" in ferry("put", "empty-0", exit_code=1)
    skip_both_ways("last")


with serving(umask=0) as server:
    check_modes()
    check_awkward_gateway()
    check_real_terminal()
    check_largest_file()
    check_crowd()
    check_links_and_pipes()
    check_skipping_links_and_pipes()
    check_links_in_the_way()
    check_fullest_folder()
    server.terminate()
    assert server.wait(10) == 0
