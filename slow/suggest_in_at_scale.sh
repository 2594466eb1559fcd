#!/bin/sh
# Does for the suggestions for circles what test/at_scale.sh does for the other answers. Run it from
# the package's folder.
exec test/at_scale.sh --suggest-in
