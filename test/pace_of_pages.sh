#!/bin/sh
# Checks that circles are quick where users follow many of the same pages.
exec test/pace.sh pages
