#!/bin/sh
# Runs test/full_hotel.py on the largest hotel that's allowed, in a database of its own.
# Build the program first, and run this from the project's top.
set -e
DATA=$(mktemp -d)
trap 'rm -rf "$DATA"' EXIT
export DATA PROGRAM="${PROGRAM:-tmp/main}" PORT="${PORT:-8123}"
sh kit/bin/with-database test/full_hotel.py largest
