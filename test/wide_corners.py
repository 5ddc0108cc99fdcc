#!/usr/bin/env python3
# Runs the built program on a grid where an early word that leads nowhere takes very long to rule
# out. Each of $SEEDS draws a dictionary for it, and slow/seeds.sh names more of them.
import os
import random
import unittest

from fills import FillTest, random_words, symmetric_grid

seeds = [int(seed) for seed in os.environ.get("SEEDS", "1 7").split()]

wide = symmetric_grid("""
    .......#.......
    .......#.......
    .......#.......
    ....#.....#....
    ###...#........
    .....#....#....
    ........#...###
    ...#.......#...
""")


def themed_with(entries):
    """Returns the grid with the two entries of eight letters in its top half fixed."""
    theme = iter(entry for entry in entries if len(entry) == 8)
    return [row.replace("." * 8, next(theme)) if "." * 8 in row else row for row in wide[:7]] + wide[7:]


class WideCorners(FillTest):
    def test_it_is_filled_in_good_time_and_the_same_way_twice_and_with_a_theme(self):
        for seed in seeds:
            with self.subTest(seed=seed):
                words = sorted(set(random_words(random.Random(seed), 6000, [1, 3, 4, 5, 6, 7, 8, 9])))
                used = self.expect_fill(wide, words, budget=200, seconds=30)
                self.assertEqual(self.expect_fill(wide, words, budget=200, seconds=30), used)
                self.expect_fill(themed_with(used), words, budget=200, seconds=30)


unittest.main()
