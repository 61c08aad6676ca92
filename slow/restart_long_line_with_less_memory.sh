#!/bin/sh
# Runs test/restart_with_less_memory.py on a longer line.
# Run it in an empty folder, with PROGRAM and PORT set.
LIMITS="128M 76M 88M" exec "$(dirname "$0")/../test/restart_with_less_memory.py"
