#!/usr/bin/env python3
# Runs README.md's example, on the built program and a free port.
import pathlib
import subprocess
import textwrap
import unittest

from launch import program

top = pathlib.Path(__file__).resolve().parent.parent


class Example(unittest.TestCase):
    def test_it_prints_what_the_readme_shows(self):
        readme = (top / "README.md").read_text()
        [line] = [line for line in readme.splitlines() if line.startswith("    python3 ")]
        command = [{"8080": "0", "out/crossfill": program}.get(word, word) for word in line.split()]
        run = subprocess.run(command, cwd=top, capture_output=True, text=True, timeout=60)
        self.assertEqual(run.returncode, 0, run)
        for shown in [(top / command[-1]).read_text(), run.stderr + run.stdout]:
            self.assertIn(f"\n\n{textwrap.indent(shown, '    ')}\n", readme)


unittest.main()
