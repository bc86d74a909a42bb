#!/bin/sh
# --help ends the process before main returns, so it's tried on the built program, $PROGRAM.
set -e
"$PROGRAM" --help > help.txt
test "$(head -n 1 help.txt)" = "usage: crops FILE"
