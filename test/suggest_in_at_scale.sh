#!/bin/sh
# Does for the suggestions for circles what test/at_scale.sh does for the other answers.
exec test/at_scale.sh --suggest-in
