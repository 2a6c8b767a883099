#!/bin/sh
# The longest period that a report covers, with every day at its quota. Run it in an empty folder,
# with the built server's path in PROGRAM.
set -e
export PORT="${PORT:-8099}"
URL="http://127.0.0.1:$PORT" exec "$(dirname "$0")/../test/largest_inputs.py" 124
