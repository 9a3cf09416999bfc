#!/bin/sh
# Runs test/reading_with_many_spellings.py with 20,000 stories. Run `stet build` first, and nothing beside it.
set -e
project=$(cd "$(dirname "$0")/.." && pwd)
folder=$(mktemp -d)
trap 'rm -r "$folder"' EXIT
cd "$folder"
export STORIES=20000 NOISE=0
PROGRAM="$project/tmp/main" PORT="${PORT:-8080}" "$project/test/reading_with_many_spellings.py"
