#!/bin/sh
# Checks, in an optimized build, that hubs and tags don't make suggestions slow, and that cliques and
# circles are quick. An argument names another program of pace/ to run instead.
set -eu
work=$(mktemp -d)
trap 'rm -rf "$work"' EXIT

stet build "pace/${1:-main}.stet" -o "$work/pace"
STET_CORES=1 "$work/pace"
