#!/bin/sh
# Runs test/spellings.py with 20,000 stories, which takes some minutes. Run `stet build` first.
set -e
project=$(cd "$(dirname "$0")/.." && pwd)
folder=$(mktemp -d)
trap 'rm -r "$folder"' EXIT
cd "$folder"
STORIES=20000 PROGRAM="$project/tmp/main" PORT="${PORT:-8080}" "$project/test/spellings.py"
