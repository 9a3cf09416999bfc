#!/bin/sh
# Runs test/large_category.py with all of its shapes. Run `stet build` first.
set -e
project=$(cd "$(dirname "$0")/.." && pwd)
folder=$(mktemp -d)
trap 'rm -r "$folder"' EXIT
cd "$folder"
ALL_SHAPES=1 PROGRAM="$project/tmp/main" PORT="${PORT:-8080}" "$project/test/large_category.py"
