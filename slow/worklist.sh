#!/bin/sh
# Runs test/run.py with 100,000 done orders and 2,000 open ones, and with about as many tests on one
# sample as a request can name. Run `stet build` first.
set -e
top=$(cd "$(dirname "$0")/.." && pwd)
folder=$(mktemp -d)
trap 'rm -rf "$folder"' EXIT
cd "$folder"
export PROGRAM="$top/tmp/main" PORT="${PORT:-8091}"
OPEN_ORDERS=2000 TESTS=9000 WORKLIST_SECONDS=0.25 python3 "$top/test/run.py"
