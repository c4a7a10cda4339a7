#!/bin/sh
# Undoes the largest promotion that there can be, and then undoes that.
#
#     stet build && slow/undo.sh tmp/main
here=$(dirname "$0")
exec "$here/run.sh" "$1" "$here/../test/largest.py" --undo
