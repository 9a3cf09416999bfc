#!/bin/sh
# Runs test/preview_limits.py with 20,000 stories, which takes some minutes. Run `stet build` first.
set -e
project=$(cd "$(dirname "$0")/.." && pwd)
folder=$(mktemp -d)
trap 'rm -r "$folder"' EXIT
cd "$folder"
export PREVIEW_TIME_LIMIT=15s  # A volunteer is waiting for each page.
STORIES=20000 PROGRAM="$project/tmp/main" PORT="${PORT:-8080}" "$project/test/preview_limits.py"
