#!/bin/sh
# Runs test/run.py on ten drawn dictionaries, which takes about a minute. From the project's top:
#
#     stet build && PROGRAM=tmp/main slow/seeds.sh
PORT=0 exec python3 "$(dirname "$0")/../test/run.py" 1 2 3 4 5 6 7 8 9 10
