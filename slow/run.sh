#!/bin/sh
# Runs the checks that are too slow for the gate. Call it from the project's top.
set -e
stet build
stet build slow/full_memory.stet --dev -o tmp/full_memory
stet build test/busy_beach.stet --dev -o tmp/busy_beach
data=$(mktemp -d)
trap 'rm -r "$data"' EXIT
export PORT="${PORT:-8099}"
export PROGRAM="$PWD/tmp/main" URL="http://127.0.0.1:$PORT"
DATA="$data/quiet" tmp/full_memory
DATA="$data/busy" MEMORY=128M SONDES=2 tmp/busy_beach
