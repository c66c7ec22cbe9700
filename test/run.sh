#!/bin/sh
# Checks that the built program, $PROGRAM, starts.
set -e
"$PROGRAM" --help | grep -q usage
