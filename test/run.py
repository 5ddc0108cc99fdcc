#!/usr/bin/env python3
# Runs the built program, $PROGRAM, against the stand-in service on a real socket.
import os
import random
import subprocess
import sys
import threading

from stand_in import make_server

words = []
server = make_server(words, int(os.environ["PORT"]))
threading.Thread(target=server.serve_forever, daemon=True).start()


def crossfill(rows, dictionary, budget, seconds=60, output=subprocess.PIPE, banned=()):
    bans = [f"--ban={','.join(banned[at:at + 5000])}" for at in range(0, len(banned), 5000)]
    words[:] = dictionary
    server.asked.clear()
    run = subprocess.run(
        [os.environ["PROGRAM"], "--budget", str(budget), "--rate", "1000", *bans],
        input="\n".join(rows),
        env={**os.environ, "DICTIONARY_URL": f"http://127.0.0.1:{server.server_port}"},
        stdout=output,
        stderr=subprocess.PIPE,
        text=True,
        timeout=seconds,
    )
    assert len(set(server.asked)) == len(server.asked) <= budget, server.asked
    return run


def entries_of(rows):
    lines = rows + ["".join(column) for column in zip(*rows)]
    return [entry for line in lines for entry in line.split("#") if len(entry) > 1]


def expect_fill(rows, dictionary, budget, seconds=60, banned=()):
    run = crossfill(rows, dictionary, budget, seconds, banned=banned)
    assert run.returncode == 0, run
    fill = run.stdout.split("\n\n")[0].split("\n")
    assert [len(row) for row in fill] == [len(row) for row in rows], fill
    for sketched, filled in zip("".join(rows), "".join(fill)):
        assert filled.isalpha() if sketched == "." else filled == sketched, fill
    entries = entries_of(fill)
    assert set(entries) <= {word.upper() for word in dictionary} - {word.upper() for word in banned}, fill
    assert len(set(entries)) == len(entries), fill
    return entries


english = "cab cat cow ten win ox".split()
expect_fill(["CA.", ".#.", ".IN"], english, budget=2)
assert crossfill(["QA.", ".#.", ".IN"], english, budget=9).returncode == 1
assert crossfill(["...", ".##"], english, budget=1).returncode == 3

# Nobody is reading this pipe, so the fill is lost.
reader, writer = os.pipe()
os.close(reader)
assert crossfill(["CA.", ".#.", ".IN"], english, budget=2, output=writer).returncode == 5

# An answer may have 16 MB, and one that has more isn't worth another request.
longest = 16 * 2**20 // len('"cat", ') - 2
expect_fill(["..."], ["cat"] * longest, budget=9)
assert crossfill(["..."], ["cat"] * (longest + 1), budget=9).returncode == 4 and server.asked == ["..."]

# Trying every order of the nineteen words would never end.
row = ["#".join(["..."] * 20)]
twenty = [letter + "at" for letter in "abcdefghijklmnopqrst"]
expect_fill(row, twenty, budget=10, seconds=10)
assert crossfill(row, twenty[:19], budget=10, seconds=10).returncode == 1

# Random words in which letters are about as common as they are in English.
chance = random.Random(1)
letters = "e" * 12 + "taoins" * 7 + "hrdl" * 5 + "cumwfgyp" * 2 + "bvkjxqz"


def random_words(count, length):
    return ["".join(chance.choices(letters, k=length)) for _ in range(count)]


# A blank newspaper grid, from a dictionary of 500,000 words, with one request for each length.
top = """
    ....#....#.....
    ....#....#.....
    ....#....#.....
    .......#.......
    ###...#...#....
    .......#....###
    .....#....#....
    ....#.....#....
""".split()
newspaper = top + [row[::-1] for row in reversed(top[:-1])]
lengths = {len(entry) for entry in entries_of(newspaper)}
large = [word for length in lengths for word in random_words(500_000 // len(lengths), length)]
used = expect_fill(newspaper, large, budget=len(lengths))

# The same with that fill's words banned, along with 50,000 others.
expect_fill(newspaper, large, budget=len(lengths), banned=used + sorted(set(large))[::5][:50_000])

# A grid of 100 by 100, with some 4,000 slots. Most have four letters, so 3,000 such words are too few.
vast = ["".join("#" if (x + y) % 5 == 0 and 1 < x + y < 197 else "." for x in range(100)) for y in range(100)]
too_few = [word for length in range(2, 6) for word in random_words(3000, length)]
assert crossfill(vast, too_few, budget=9).returncode == 1
expect_fill(vast, too_few + random_words(3000, 4), budget=9)

# A grid with wide corners, where an early word that leads nowhere takes very long to rule out.
top = """
    .......#.......
    .......#.......
    .......#.......
    ....#.....#....
    ###...#........
    .....#....#....
    ........#...###
    ...#.......#...
""".split()
wide = top + [row[::-1] for row in reversed(top[:-1])]


def drawn_words(seed):
    chance.seed(seed)
    return sorted({word for length in [1, 3, 4, 5, 6, 7, 8, 9] for word in random_words(6000, length)})


# Whichever words are drawn, it's filled in good time, and in the same way twice. So is a sketch that
# keeps two of that fill's entries as its theme. slow/seeds.sh passes more seeds.
for seed in map(int, sys.argv[1:] or [1, 7]):
    drawn = drawn_words(seed)
    used = expect_fill(wide, drawn, budget=200, seconds=30)
    assert expect_fill(wide, drawn, budget=200, seconds=30) == used, seed
    theme = iter(entry for entry in used if len(entry) == 8)
    themed = [row.replace("." * 8, next(theme)) if "." * 8 in row else row for row in wide[:7]]
    expect_fill(themed + wide[7:], drawn, budget=200, seconds=30)
