#!/bin/sh
# Runs test/large_copy.py with a holiday on every date that's allowed, in a database of its own.
# Build the program first, and run this from the project's top.
set -e
DATA=$(mktemp -d)
trap 'rm -rf "$DATA"' EXIT
export DATA PROGRAM="${PROGRAM:-tmp/main}" PORT="${PORT:-8125}"
sh kit/bin/with-database test/large_copy.py 401767 10000
