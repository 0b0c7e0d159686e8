#!/bin/sh
# Runs the checks that take minutes, which the gate leaves out. Run it from the project's top, after
# `stet build`. Each gets a new development database.
set -e
export PROGRAM="$PWD/tmp/main" PORT="${PORT:-8099}" SKIP_FILE=/dev/stderr PYTHONPATH=test
data=$(mktemp -d)
trap 'rm -rf "$data"' EXIT

# The other teams have five million modes.
DATA="$data/crowded" OTHER_TEAMS=20 kit/bin/with-database test/crowded_service.py
DATA="$data/longest" kit/bin/with-database slow/longest_save.py
