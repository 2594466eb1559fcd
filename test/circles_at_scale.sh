#!/bin/sh
# Does for circles what test/at_scale.sh does for the other answers.
exec test/at_scale.sh --circles
