#!/usr/bin/env python3
# Runs the built program on real cache files, with real locks, kills and clocks.
import itertools
import os
import string
import threading
import time
import unittest

from launch import ProgramTest


class CacheFiles(ProgramTest):
    def setUp(self):
        super().setUp()
        self.service.words = ["at", "cab", "cat", "cats", "cot"]

    def expect(self, code, first_line, sketch, options, **settings):
        run = self.crossfill(sketch, options, **settings)
        self.assertEqual((run.returncode, run.stdout.split("\n")[0]), (code, first_line), run)

    def expect_success(self, sketch, options, **settings):
        run = self.crossfill(sketch, options, **settings)
        self.assertEqual(run.returncode, 0, run)

    def size_of(self, name):
        return (self.folder / name).stat().st_size

    def save_large_answer(self):
        """Saves an answer of nearly 16 MB, with no word twice, in the file `large`."""
        every_five = ("".join(word) for word in itertools.product(string.ascii_lowercase, repeat=5))
        self.service.words = list(itertools.islice(every_five, 16 * 2**20 // len('"abcde", ') - 2))
        self.expect_success(".....", "--cache large")

    def test_a_run_keeps_others_out_until_it_is_killed_and_its_requests_still_count(self):
        times, is_held, is_killed = [], threading.Event(), threading.Event()

        def hold_second():
            times.append(time.monotonic())
            if len(times) == 2:
                is_held.set()
                is_killed.wait(60)

        self.service.before_answer = hold_second
        self.addCleanup(is_killed.set)
        first = self.start("..#...#....", "--cache saved")
        self.assertTrue(is_held.wait(60))
        self.expect(2, "", "..#...#....", "--cache saved")
        self.assertEqual(self.service.asked, [])
        first.kill()
        first.communicate()
        is_killed.set()

        # With the one that was cut off, the killed run's requests fill this run's limit.
        self.expect(0, "AT#CAB#CATS", "..#...#....", "--cache saved --per 1s", budget=2, rate=2)
        self.assertEqual(self.service.asked, ["...", "...."])
        self.assertGreaterEqual(times[2] - times[0], 1)

    def test_wherever_the_file_runs_out_of_room_only_the_last_request_is_paid_for_again(self):
        self.expect(0, "AT#CAB", "..#...", "--cache whole")
        for size in range(0, self.size_of("whole"), 3):
            with self.subTest(size=size):
                self.expect(5, "", "..#...", f"--cache full{size}", max_file_size=size)
                asked = list(self.service.asked)
                self.expect(0, "AT#CAB", "..#...", f"--cache full{size}")
                self.assertEqual(set(asked[:-1]) & set(self.service.asked), set())

    def test_only_a_regular_file_that_is_a_cache_will_do(self):
        os.mkfifo(self.folder / "pipe")
        (self.folder / "sketch").write_text("CA.")
        for name in ["pipe", "/dev/null", ".", "sketch"]:
            with self.subTest(name=name):
                self.expect(2, "", "CA.", f"sketch --cache {name}")
                self.assertEqual(self.service.asked, [])

    def test_a_link_may_lead_to_the_file_and_still_does_once_that_is_tidied(self):
        self.expect(0, "AT#CAB", "..#...", "--cache saved")
        (self.folder / "link").symlink_to("saved")
        self.expect(0, "AT", "..", "--cache link --max-age 0s", budget=1)
        self.assertTrue((self.folder / "link").is_symlink())
        self.expect(0, "AT#CAB", "..#...", "--cache saved", budget=0)

    def test_the_largest_answer_is_saved_read_back_and_replaced(self):
        self.save_large_answer()
        size = self.size_of("large")
        self.expect_success("CRAN.", "--cache large", budget=0)
        self.expect_success(".....", "--cache large --max-age 0s", budget=1)
        self.assertLess(self.size_of("large"), size + 100)

    def test_a_save_takes_no_longer_for_all_that_is_in_the_file(self):
        self.save_large_answer()
        pairs = [a + b for a in string.ascii_lowercase for b in string.ascii_lowercase][:300]
        self.service.words = [pair + "s" for pair in pairs]
        sketch = "#".join(pair + "." for pair in pairs)
        self.expect_success(sketch, "--cache large", budget=600)
        self.assertEqual(len(self.service.asked), 300)
        self.expect_success(sketch, "--cache large", budget=0)


unittest.main()
