#!/bin/sh
# Runs one of the scripts in test/ at its full size, which takes some minutes, as in
# `slow/full_size.sh announcing`. Any more arguments are the script's. Run `stet build` first, and
# nothing beside it.
set -e
script=$1
case $script in
  announcing) export SCALE=100 ;;
  changes | reading_with_many_spellings) export STORIES=20000 ;;
  large_category) export ALL_SHAPES=1 ;;
  preview_limits) export STORIES=20000 PREVIEW_TIME_LIMIT=15s ;;  # A volunteer is waiting.
  *)
    echo "Name announcing, changes, large_category, preview_limits or reading_with_many_spellings." >&2
    exit 2
    ;;
esac
shift

project=$(cd "$(dirname "$0")/.." && pwd)
folder=$(mktemp -d)
trap 'rm -r "$folder"' EXIT
cd "$folder"
NOISE=0 PROGRAM="$project/tmp/main" PORT="${PORT:-8080}" "$project/test/$script.py" "$@"
