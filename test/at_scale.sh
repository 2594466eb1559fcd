#!/bin/sh
# Compares every call's answers with a plain version's on large networks, in an optimized build.
# Then expects the same answers, in the same order, on any number of cores and without AVX-512.
# Its arguments are passed on to scale/main.stet.
set -eu
work=$(mktemp -d)
trap 'rm -rf "$work"' EXIT

stet build scale/main.stet -o "$work/wide"
stet build scale/main.stet --no-avx512 -o "$work/narrow"

"$work/wide" --compare "$@" > "$work/expected"
STET_CORES=4 "$work/wide" "$@" > "$work/four_cores"
STET_CORES=1 "$work/narrow" "$@" > "$work/one_core"
test -s "$work/expected"
diff "$work/expected" "$work/four_cores"
diff "$work/expected" "$work/one_core"
