#!/bin/sh
# Runs test/run.stet with a statement of 50,000 people, which takes too long for the gate. Run this
# from the project's top.
set -e
stet build
stet build test/run.stet --dev -o tmp/run

top=$PWD
scratch=$(mktemp -d)
trap 'rm -rf "$scratch"' EXIT
cd "$scratch"
port=${PORT:-8099}
SHARERS=50000 PROGRAM="$top/tmp/main" PORT=$port URL="http://127.0.0.1:$port" "$top/tmp/run"
