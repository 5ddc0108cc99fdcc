#!/usr/bin/env python3
# Runs the built program on single sketches, up to the largest grids, dictionaries and answers.
import os
import random
import unittest

from fills import FillTest, entries_of, random_words, symmetric_grid

ring = ["CA.", ".#.", ".IN"]
english = "cab cat cow ten win ox".split()


class SmallGrids(FillTest):
    def test_a_grid_is_filled(self):
        self.expect_fill(ring, english, budget=2)

    def test_a_grid_with_no_fill_exits_with_1(self):
        self.expect_exit(1, ["QA.", ".#.", ".IN"], english, budget=9)

    def test_a_spent_budget_exits_with_3(self):
        self.expect_exit(3, ["...", ".##"], english, budget=1)

    def test_a_fill_that_nobody_reads_exits_with_5(self):
        reader, writer = os.pipe()
        os.close(reader)
        self.addCleanup(os.close, writer)
        self.expect_exit(5, ring, english, budget=2, output=writer)

    def test_an_answer_may_have_16_mb_and_a_larger_one_is_not_asked_for_again(self):
        longest = 16 * 2**20 // len('"cat", ') - 2
        self.expect_fill(["..."], ["cat"] * longest, budget=9)
        self.expect_exit(4, ["..."], ["cat"] * (longest + 1), budget=9)
        self.assertEqual(self.service.asked, ["..."])

    # Trying every order of the nineteen words would never end.
    def test_twenty_slots_need_twenty_words(self):
        row = ["#".join(["..."] * 20)]
        twenty = [letter + "at" for letter in "abcdefghijklmnopqrst"]
        self.expect_fill(row, twenty, budget=10, seconds=10)
        self.expect_exit(1, row, twenty[:19], budget=10, seconds=10)


newspaper = symmetric_grid("""
    ....#....#.....
    ....#....#.....
    ....#....#.....
    .......#.......
    ###...#...#....
    .......#....###
    .....#....#....
    ....#.....#....
""")

# This has some 4,000 slots. Most have four letters, so 3,000 such words are too few.
vast = ["".join("#" if (x + y) % 5 == 0 and 1 < x + y < 197 else "." for x in range(100)) for y in range(100)]


class LargeGrids(FillTest):
    @classmethod
    def setUpClass(cls):
        chance = random.Random(1)
        cls.lengths = {len(entry) for entry in entries_of(newspaper)}
        cls.large = random_words(chance, 500_000 // len(cls.lengths), cls.lengths)
        cls.too_few = random_words(chance, 3000, range(2, 6))
        cls.enough = cls.too_few + random_words(chance, 3000, [4])

    def test_a_newspaper_grid_takes_one_request_for_each_length_even_with_50_000_words_banned(self):
        used = self.expect_fill(newspaper, self.large, budget=len(self.lengths))
        banned = used + sorted(set(self.large))[::5][:50_000]
        self.expect_fill(newspaper, self.large, banned, budget=len(self.lengths))

    def test_a_grid_of_100_by_100_is_filled_if_there_are_enough_words(self):
        self.expect_exit(1, vast, self.too_few, budget=9)
        self.expect_fill(vast, self.enough, budget=9)


unittest.main()
