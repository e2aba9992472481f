#!/bin/sh
# Runs test/full_farm.py with the longest names, so that one change writes over 100 MB. It takes
# about two minutes. Run it from the project's top.
set -e
stet build
top=$PWD
scratch=$(mktemp -d)
trap 'rm -rf "$scratch"' EXIT
cd "$scratch"
export PORT="${PORT:-8091}"
PROGRAM="$top/tmp/main" URL="http://127.0.0.1:$PORT" "$top/test/full_farm.py" 64
