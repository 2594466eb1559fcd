#!/bin/sh
# Compares the answers, apart from circles, with a plain version's on large networks, in an
# optimized build. Then expects the same answers, in the same order, on any number of cores and
# without AVX-512. Its arguments are passed on to scale/main.stet.
set -eu
work=$(mktemp -d)
trap 'rm -rf "$work"' EXIT

stet build scale/main.stet -o "$work/wide"
stet build scale/main.stet --no-avx512 -o "$work/narrow"

# A misspelled option mustn't pass for the check that it was meant to ask for.
for arguments in --larger "--compare largest" "links.txt --compare"; do
  status=0
  "$work/wide" $arguments > "$work/refused" 2> "$work/usage" || status=$?
  test "$status" = 2 || { echo "scale $arguments exited with $status" >&2; exit 1; }
  test ! -s "$work/refused"
  grep -q "^usage: " "$work/usage"
done

"$work/wide" --compare "$@" > "$work/expected"
STET_CORES=4 "$work/wide" "$@" > "$work/four_cores"
STET_CORES=1 "$work/narrow" "$@" > "$work/one_core"
test -s "$work/expected"
diff "$work/expected" "$work/four_cores"
diff "$work/expected" "$work/one_core"
