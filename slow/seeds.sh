#!/bin/sh
# Runs test/wide_corners.py on ten drawn dictionaries, which takes about a minute. From the
# project's top:
#
#     stet build && PROGRAM=tmp/main slow/seeds.sh
SEEDS="1 2 3 4 5 6 7 8 9 10" exec python3 "$(dirname "$0")/../test/wide_corners.py"
