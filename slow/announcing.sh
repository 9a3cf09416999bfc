#!/bin/sh
# Runs test/announcing.py at its full size. Run `stet build` first, and nothing beside it.
set -e
project=$(cd "$(dirname "$0")/.." && pwd)
folder=$(mktemp -d)
trap 'rm -r "$folder"' EXIT
cd "$folder"
export SCALE=100 NOISE=0
PROGRAM="$project/tmp/main" PORT="${PORT:-8080}" "$project/test/announcing.py" "$@"
