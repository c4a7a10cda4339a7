#!/bin/sh
# Undoes the largest promotion that there can be, and then undoes that.
#
#     stet build && slow/undo.sh tmp/main
set -e
program=$(realpath "$1")
script=$(realpath "$(dirname "$0")/../test/largest.py")
folder=$(mktemp -d)
trap 'rm -r "$folder"' EXIT
cd "$folder"
PROGRAM=$program PORT=${PORT:-9100} python3 "$script" --undo
