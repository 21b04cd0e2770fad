#!/bin/sh
# Tries the built game, $PROGRAM. It runs in an empty folder.
set -e

"$PROGRAM" < /dev/null > out
grep -q Admiral out
