#!/usr/bin/env python3
# Runs the built program, $PROGRAM, on real cache files, with real locks, kills and clocks.
import itertools
import os
import pathlib
import resource
import string
import subprocess
import tempfile
import threading
import time

from stand_in import make_server

words = ["at", "cab", "cat", "cats", "cot"]
server = make_server(words, int(os.environ["PORT"]))
threading.Thread(target=server.serve_forever, daemon=True).start()
temporary = tempfile.TemporaryDirectory()
folder = pathlib.Path(temporary.name)


def start(sketch, cache, options="--budget 10 --rate 1000", max_file_size=None):
    def limit_files():
        resource.setrlimit(resource.RLIMIT_FSIZE, (max_file_size, max_file_size))

    (folder / "sketch").write_text(sketch)
    server.asked.clear()
    return subprocess.Popen(
        [os.path.abspath(os.environ["PROGRAM"]), "sketch", "--cache", cache, *options.split()],
        cwd=folder,
        env={**os.environ, "DICTIONARY_URL": f"http://127.0.0.1:{server.server_port}"},
        stdout=subprocess.PIPE,
        stderr=subprocess.PIPE,
        text=True,
        preexec_fn=None if max_file_size is None else limit_files,
    )


def crossfill(*arguments, **limits):
    """Returns the exit code and the first line that's printed."""
    run = start(*arguments, **limits)
    output, _ = run.communicate(timeout=60)
    return run.returncode, output.split("\n")[0]


# The service holds the second request open, and its run is killed.
times, is_held, is_killed = [], threading.Event(), threading.Event()


def hold_second():
    times.append(time.monotonic())
    if len(times) == 2:
        is_held.set()
        is_killed.wait(60)


server.before_answer = hold_second
first = start("..#...#....", "killed")
try:
    assert is_held.wait(60)
    assert crossfill("..#...#....", "killed") == (2, "") and server.asked == []
finally:
    first.kill()
    first.wait()
    is_killed.set()

# With the one that was cut off, the killed run's requests fill this run's limit.
assert crossfill("..#...#....", "killed", "--budget 2 --rate 2 --per 1s") == (0, "AT#CAB#CATS")
assert server.asked == ["...", "...."] and times[2] - times[0] >= 1, times
server.before_answer = lambda: None

# Wherever the file runs out of room, only the last request is paid for again.
assert crossfill("..#...", "whole") == (0, "AT#CAB")
for size in range(0, (folder / "whole").stat().st_size, 3):
    assert crossfill("..#...", f"full{size}", max_file_size=size) == (5, ""), size
    asked = list(server.asked)
    assert crossfill("..#...", f"full{size}") == (0, "AT#CAB")
    assert not set(asked[:-1]) & set(server.asked), size

# Only a regular file will do, though a link may lead to it.
os.mkfifo(folder / "pipe")
for name in ["pipe", "/dev/null", ".", "sketch"]:
    assert crossfill("CA.", name) == (2, "") and server.asked == [], name
(folder / "link").symlink_to("whole")
assert crossfill("..", "link", "--budget 1 --rate 1000 --max-age 0s") == (0, "AT")
assert (folder / "link").is_symlink() and crossfill("..#...", "whole", "--budget 0") == (0, "AT#CAB")

# An answer of nearly 16 MB, with no word twice, is saved, read back and replaced.
every_five = ("".join(word) for word in itertools.product(string.ascii_lowercase, repeat=5))
words[:] = itertools.islice(every_five, 16 * 2**20 // len('"abcde", ') - 2)
assert crossfill(".....", "large")[0] == 0
size = (folder / "large").stat().st_size
assert crossfill("CRAN.", "large", "--budget 0")[0] == 0
assert crossfill(".....", "large", "--budget 1 --rate 1000 --max-age 0s")[0] == 0
assert (folder / "large").stat().st_size < size + 100

# A save doesn't take longer for all that's in the file already.
words[:] = [a + b + "s" for a in string.ascii_lowercase for b in string.ascii_lowercase][:300]
sketch = "#".join(word[:2] + "." for word in words)
assert crossfill(sketch, "large", "--budget 600 --rate 1000")[0] == 0 and len(server.asked) == 300
assert crossfill(sketch, "large", "--budget 0")[0] == 0
