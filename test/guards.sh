#!/bin/sh
# Checks that none of the package's guards needs a claim to show that it can't fail. One that does
# passes `stet prove` here, but can still stop the release of a game that reaches it. This covers
# every call, including any that test/release.sh doesn't make.
set -eu

report=$(stet check targetlock.stet -v 2>&1) || { echo "$report"; exit 1; }

# The report has a line for each guard that's left. A release only allows those on a counter.
if echo "$report" | grep '\.stet:[0-9]*:[0-9]*: ' | grep -v "because it's on a counter"; then
  exit 1
fi
