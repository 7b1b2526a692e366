#!/bin/sh
# Runs scripts that are too slow for the gate, on the built server. From the project's top:
#   slow/run slow/*.stet
set -e
stet build
export PROGRAM="$PWD/tmp/main" PORT="${PORT:-8095}"
export URL="http://127.0.0.1:$PORT"
work=$(mktemp -d)
trap 'rm -rf "$work"' EXIT
for script in "$@"; do
  stet build "$script" --dev -o "$work/script"
  (cd "$work" && rm -rf data && ./script)
  echo "$script passed"
done
