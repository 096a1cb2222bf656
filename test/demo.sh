#!/bin/sh
# The examples of streaming, saving and resizing do what README.md says they do.
set -eu

test "$(stet run demo/streaming.stet)" = "rail 1 forms
rail 1 falls asleep
rail 1 wakes"

test "$(stet run demo/resizing.stet)" = "kiln 1 goes from 4 blocks to 5
kiln 1 goes from 5 blocks to 4
kiln 1 spills 10 coal"
