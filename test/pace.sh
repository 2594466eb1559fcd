#!/bin/sh
# Checks, in an optimized build, that hubs don't make suggestions slow, and that circles are quick.
set -eu
work=$(mktemp -d)
trap 'rm -rf "$work"' EXIT

stet build pace/main.stet -o "$work/pace"
STET_CORES=1 "$work/pace"
