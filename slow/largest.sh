#!/bin/sh
# Does what test/at_scale.sh does, for the largest dense core and millions of links. Run it from the
# package's folder.
set -e
test/at_scale.sh --largest
test/at_scale.sh --largest --circles
test/at_scale.sh --largest --suggest-in
