#!/bin/sh
# Runs any script in slow/ or test/, in an empty folder, as the test runner would.
#
#     stet build && slow/run.sh tmp/main slow/largest_chain.py
set -e
program=$(realpath "$1")
script=$(realpath "$2")
tests=$(realpath "$(dirname "$0")/../test")
shift 2
folder=$(mktemp -d)
trap 'rm -r "$folder"' EXIT
cd "$folder"
PROGRAM=$program PORT=${PORT:-9100} PYTHONPATH=$tests python3 "$script" "$@"
