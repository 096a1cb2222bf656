#!/bin/sh
# The example of streaming and saving prints what README.md says it does.
set -eu

test "$(stet run demo/streaming.stet)" = "rail 1 forms
rail 1 falls asleep
rail 1 wakes"
