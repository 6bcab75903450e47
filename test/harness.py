"""How the scripts beside this one run the built program, as a server and as a caller."""
import contextlib
import os
import random
import subprocess
from pathlib import Path

PROGRAM, PORT = os.environ["PROGRAM"], int(os.environ["PORT"])
GATEWAY_PORT = PORT + 1
PROJECT = Path(__file__).resolve().parent.parent
MAX_FILE_SIZE = 64 << 20


@contextlib.contextmanager
def running(*command, **options):
    """Starts a process, and kills it if it outlives the block."""
    with subprocess.Popen(command, stdout=subprocess.PIPE, text=True, **options) as process:
        try:
            yield process
        finally:
            process.kill()


@contextlib.contextmanager
def serving(*flags, **options):
    """Serves the folder `files`, from before the block begins."""
    command = PROGRAM, "serve", "--listen", f"127.0.0.1:{PORT}", "--root", "files", *flags
    with running(*command, **options) as server:
        assert server.stdout.readline().startswith("listening")
        yield server


def calling(*arguments, port=PORT, **options):
    """Starts a `put` or a `get`."""
    command = PROGRAM, *arguments, "--server", f"127.0.0.1:{port}"
    return running(*command, stderr=subprocess.PIPE, **options)


def ferry(*arguments, exit_code=0, **options):
    """Runs a `put` or a `get` to its end, and returns its output followed by its complaints."""
    with calling(*arguments, **options) as caller:
        said, complaints = caller.communicate(timeout=120)
    assert caller.returncode == exit_code, (arguments, said, complaints)
    return said + complaints


def offer(folder, name, size):
    """Writes a file of random bytes, and returns them."""
    contents = random.Random(name).randbytes(size)
    Path(folder, name).write_bytes(contents)
    return contents
