#!/bin/sh
# Runs test/new_hotel.py on hotels of 100,000 stays, in a database of its own.
# Build the program first, and run this from the project's top.
set -e
DATA=$(mktemp -d)
trap 'rm -rf "$DATA"' EXIT
export DATA PROGRAM="${PROGRAM:-tmp/main}" PORT="${PORT:-8124}"
sh kit/bin/with-database test/new_hotel.py 100000
