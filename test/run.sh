#!/bin/sh
set -e
test "$(echo 'C..' | "$PROGRAM")" = '1 across C..'
