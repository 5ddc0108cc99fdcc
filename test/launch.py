# How the scripts here launch the built program, $PROGRAM.
import os
import pathlib
import resource
import subprocess
import tempfile
import unittest

from stand_in import StandIn

program = os.path.abspath(os.environ["PROGRAM"])


class ProgramTest(unittest.TestCase):
    """Gives each test its own stand-in `service` on a real socket, and an empty `folder` to run in."""

    def setUp(self):
        self.service = StandIn([])
        self.service.start()
        self.addCleanup(self.service.stop)
        temporary = tempfile.TemporaryDirectory()
        self.addCleanup(temporary.cleanup)
        self.folder = pathlib.Path(temporary.name)

    def start(self, sketch, options="", budget=10, rate=1000, output=subprocess.PIPE, max_file_size=None):
        """Starts a run with the sketch piped in. The service forgets what earlier runs asked."""

        def limit_files():
            resource.setrlimit(resource.RLIMIT_FSIZE, (max_file_size, max_file_size))

        reader, writer = os.pipe()
        self.service.asked.clear()
        run = subprocess.Popen(
            [program, "--budget", str(budget), "--rate", str(rate), *options.split()],
            cwd=self.folder,
            env={**os.environ, "DICTIONARY_URL": self.service.url},
            stdin=reader,
            stdout=output,
            stderr=subprocess.PIPE,
            text=True,
            preexec_fn=None if max_file_size is None else limit_files,
        )
        self.addCleanup(run.kill)
        os.close(reader)
        with open(writer, "w") as pipe:
            pipe.write(sketch)
        return run

    def crossfill(self, sketch, options="", budget=10, seconds=60, **settings):
        """Runs the program to its end, and checks that it kept to the budget and asked nothing twice."""
        run = self.start(sketch, options, budget, **settings)
        output, errors = run.communicate(timeout=seconds)
        asked = self.service.asked
        self.assertTrue(len(set(asked)) == len(asked) <= budget, asked)
        return subprocess.CompletedProcess("crossfill", run.returncode, output, errors)
