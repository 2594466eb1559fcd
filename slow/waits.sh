#!/bin/sh
# Runs slow/waits.stet in an optimized build. Run it from the package's folder, on an idle machine.
set -eu
work=$(mktemp -d)
trap 'rm -rf "$work"' EXIT

stet build slow/waits.stet -o "$work/waits"
STET_CORES=4 "$work/waits"
