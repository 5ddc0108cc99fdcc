# What the scripts that fill whole grids share: random words, and a check of a fill.
from launch import ProgramTest

# Letters are about as common here as they are in English.
letters = "e" * 12 + "taoins" * 7 + "hrdl" * 5 + "cumwfgyp" * 2 + "bvkjxqz"


def random_words(chance, count, lengths):
    """Returns `count` words of each length."""
    return ["".join(chance.choices(letters, k=length)) for length in lengths for _ in range(count)]


def symmetric_grid(top):
    """Returns the rows of a grid that looks the same upside down, given those down to its middle."""
    rows = top.split()
    return rows + [row[::-1] for row in reversed(rows[:-1])]


def entries_of(rows):
    lines = rows + ["".join(column) for column in zip(*rows)]
    return [entry for line in lines for entry in line.split("#") if len(entry) > 1]


class FillTest(ProgramTest):
    def run_on(self, rows, words, banned=(), **settings):
        self.service.words = words

        # The system limits the size of one argument.
        bans = [f"--ban={','.join(banned[at:at + 5000])}" for at in range(0, len(banned), 5000)]
        return self.crossfill("\n".join(rows), " ".join(bans), **settings)

    def expect_exit(self, code, rows, words, **settings):
        run = self.run_on(rows, words, **settings)
        self.assertEqual(run.returncode, code, run)

    def expect_fill(self, rows, words, banned=(), **settings):
        """Returns the fill's entries."""
        run = self.run_on(rows, words, banned, **settings)
        self.assertEqual(run.returncode, 0, run)
        fill = run.stdout.split("\n\n")[0].split("\n")
        self.assertEqual([len(row) for row in fill], [len(row) for row in rows], fill)
        for sketched, filled in zip("".join(rows), "".join(fill)):
            self.assertTrue(filled.isalpha() if sketched == "." else filled == sketched, fill)

        entries = entries_of(fill)
        allowed = {word.upper() for word in words} - {word.upper() for word in banned}
        self.assertEqual(set(entries) - allowed, set(), fill)
        self.assertEqual(len(set(entries)), len(entries), fill)
        return entries
