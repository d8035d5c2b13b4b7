#!/bin/sh
# Runs test/many_fields.py with 30 varieties in every one of the 3,000 fields. It takes about two
# minutes, so the gate leaves it out.
set -e
cd "$(dirname "$0")/.."
stet build
project=$PWD
folder=$(mktemp -d)
trap 'rm -rf "$folder"' EXIT
cd "$folder"
export PORT="${PORT:-8090}"
PROGRAM="$project/tmp/main" URL="http://127.0.0.1:$PORT" "$project/test/many_fields.py" --full
