#!/bin/sh
# Runs the check that's too slow for the gate. Call it from the project's top.
set -e
stet build
stet build slow/full_memory.stet --dev -o tmp/full_memory
data=$(mktemp -d)
trap 'rm -r "$data"' EXIT
export PORT="${PORT:-8099}"
PROGRAM="$PWD/tmp/main" DATA="$data/data" URL="http://127.0.0.1:$PORT" tmp/full_memory
